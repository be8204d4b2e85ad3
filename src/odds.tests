import ./samples
import ./table_reader

fn evidence_of(readings: [(Str, Str)]) -> Evidence {
  Evidence { readings: Map.of(readings, ((name, outcome)) => (copy name, Reading { outcome })) }
}

fn shares(readings: [(Str, Str)]) -> Text {
  odds = weigh(table_reader.read(samples.small), evidence_of(readings))
  listed = odds.suspects.map(it => "{it.fault.name} {it.share.to_fixed(3)}, ")
  "{listed.join("")}unlisted {odds.unlisted.to_fixed(3)}"
}

test "with no evidence, the faults have the table's weights" {
  expect shares([]) == "supply 0.380, capacitor 0.285, motor 0.190, splice 0.095, unlisted 0.050"
}

// The joint chances are .038, .2565, .019, .0095 and .05 × .18 = .009, which add up to .332.
test "a symptom shifts the odds" {
  expect shares([("hums", "yes")])
    == "capacitor 0.773, supply 0.114, motor 0.057, splice 0.029, unlisted 0.027"
}

test "a fault that can't give a reading is ruled out" {
  expect shares([("insulation", "bad")]) == "motor 0.655, splice 0.328, unlisted 0.017"
  expect shares([("insulation", "bad"), ("volts", "dead")]) == "unlisted 1.000"
}

test "hundreds of unlikely readings still leave odds that add up" {
  var text = "", evidence = Evidence {}
  for i in 0..200 {
    text.add("symptom s{i} 1: S\ntest t{i} 1 live: T\noutcome a 99\noutcome b 1\n")
    evidence.readings["s{i}"] = Reading { outcome: "yes" }
    evidence.readings["t{i}"] = Reading { outcome: "b" }
  }

  known = table_reader.read(text + "fault f 1 down: F\nreads t0 a 98 b 2\nfix: X\ncheck t0 a")
  odds = weigh(known, evidence)
  expect odds.suspects.size == 1 and odds.unlisted == 1.0 and odds.gain(known, "t0") == 0
}

fn doubt(odds: Odds) -> F64 {
  all_shares = odds.suspects.map(it => it.share) + [odds.unlisted]
  -all_shares.filter(p => p > 0.0).sum(p => p * p.ln()) / 2.0.ln()
}

// The plain way to find a gain is to weigh the faults again for each outcome.
test "a gain is the expected fall in doubt about the fault" {
  known = table_reader.read(samples.small.replace("bad 100", "bad 85 good 15"))
  evidence = evidence_of([("hums", each("yes", "no")), ("volts", each("dead", "normal"))])
  name = each("capacitor", "insulation", "splice")
  before = weigh(known, evidence)

  var doubt_after = 0.0
  for outcome, usual in known.usual[name] {
    var likelihood = before.unlisted * (0.008 * F64(usual) + 0.1)
    for suspect in before.suspects {
      percent = if suspect.fault.effects.get(name) is some(own) {
        own.get(outcome) else 0
      } else {
        usual
      }

      likelihood += suspect.share * F64(percent) / 100.0
    }

    var more = copy evidence
    more.readings[name] = Reading { outcome }
    doubt_after += likelihood * doubt(weigh(known, more))
  }

  expect (F64(before.gain(known, name)) - (doubt(before) - doubt_after) * 1e6).abs() <= 1.0
}
