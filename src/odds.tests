import random
import ./call { Call }
import ./dialogue { Dialogue }
import ./protocol { Command }
import /test/helpers/samples
import ./table_reader

fn evidence_of(readings: [(Str, Str)]) -> Evidence {
  Evidence { readings: Map.of(readings, ((name, outcome)) => (copy name, Reading { outcome })) }
}

fn shares(readings: [(Str, Str)]) -> Text {
  odds = weigh(table_reader.read(samples.small), evidence_of(readings))
  listed = odds.suspects.map(it => "{it.fault.name} {it.share.to_fixed(3)}, ")
  "{listed.join("")}unlisted {odds.unlisted.to_fixed(3)}"
}

test "with no evidence, the faults have the table's weights" {
  expect shares([]) == "supply 0.380, capacitor 0.285, motor 0.190, splice 0.095, unlisted 0.050"
}

// The joint chances are .038, .2565, .019, .0095 and .05 × .18 = .009, which add up to .332.
test "a symptom shifts the odds" {
  expect shares([("hums", "yes")])
    == "capacitor 0.773, supply 0.114, motor 0.057, splice 0.029, unlisted 0.027"
}

test "a fault that can't give a reading is ruled out" {
  expect shares([("insulation", "bad")]) == "motor 0.655, splice 0.328, unlisted 0.017"
  expect shares([("insulation", "bad"), ("volts", "dead")]) == "unlisted 1.000"
}

test "hundreds of unlikely readings still leave odds that add up" {
  var text = "", evidence = Evidence {}
  for i in 0..200 {
    text.add("symptom s{i} 1: S\ntest t{i} 1 live: T\noutcome a 99\noutcome b 1\n")
    evidence.readings["s{i}"] = Reading { outcome: "yes" }
    evidence.readings["t{i}"] = Reading { outcome: "b" }
  }

  known = table_reader.read(text + "fault f 1 down: F\nreads t0 a 98 b 2\nfix: X\ncheck t0 a")
  odds = weigh(known, evidence)
  expect odds.suspects.size == 1 and odds.unlisted == 1.0 and odds.gain(known, "t0") == 0
}

fn doubt(odds: Odds) -> F64 {
  all_shares = odds.suspects.map(it => it.share) + [odds.unlisted]
  -all_shares.filter(p => p > 0.0).sum(p => p * p.ln()) / 2.0.ln()
}

// The plain way to find a gain is to weigh the faults again for each outcome.
test "a gain is the expected fall in doubt about the fault" {
  known = table_reader.read(samples.small.replace("bad 100", "bad 85 good 15"))
  evidence = evidence_of([("hums", each("yes", "no")), ("volts", each("dead", "normal"))])
  name = each("capacitor", "insulation", "splice")
  before = weigh(known, evidence)

  var doubt_after = 0.0
  for outcome, usual in known.usual[name] {
    var likelihood = before.unlisted * (0.008 * F64(usual) + 0.1)
    for suspect in before.suspects {
      percent = if suspect.fault.effects.get(name) is some(own) {
        own.get(outcome) else 0
      } else {
        usual
      }

      likelihood += suspect.share * F64(percent) / 100.0
    }

    var more = copy evidence
    more.readings[name] = Reading { outcome }
    doubt_after += likelihood * doubt(weigh(known, more))
  }

  expect (F64(before.gain(known, name)) - (doubt(before) - doubt_after) * 1e6).abs() <= 1.0
}

// ## A plain version, from NOTES.md, with no logarithms and no lumping

// The faults are numbered as in the table, and the unlisted one comes last.
fn plain_chance(known: FaultTable, at: Int, name: Str, outcome: Str) -> F64 {
  usual = known.usual[name]
  fault = known.faults.get(at) else return 0.8 * F64(usual[outcome]) / 100.0 + 0.2 / F64(usual.size)
  F64((fault.effects.get(name) else usual).get(outcome) else 0) / 100.0
}

// For each fault, the chance that it's the trouble and gives this evidence.
fn plain_joints(known: FaultTable, evidence: Evidence) -> List<F64> {
  all_weights = known.faults.sum(fault => F64(fault.weight))
  var joints = known.faults.map(fault => if evidence.cleared.has(fault.name) {
    0.0
  } else {
    0.95 * F64(fault.weight) / all_weights
  })

  joints.push(0.05)
  for at in 0..joints.size {
    for name, reading in evidence.readings {
      joints[at] *= plain_chance(known, at, name, reading.outcome)
    }
  }

  joints
}

fn plain_doubt(joints: [F64]) -> F64 {
  -joints.filter(p => p > 0.0).map(p => p / joints.sum()).sum(p => p * p.log2())
}

fn plain_gain(known: FaultTable, evidence: Evidence, name: Str) -> F64 {
  before = plain_joints(known, evidence)
  var gain = plain_doubt(before)
  for outcome, _ in known.usual[name] {
    after = List.filled_by(before.size, at => before[at] * plain_chance(known, at, name, outcome))
    gain -= after.sum() / before.sum() * plain_doubt(after)
  }

  gain
}

fn is_near(a: F64, b: F64) -> Bool { (a - b).abs() <= 1e-9 * b }

test "on any small table, the odds and the gains agree with the plain version" (seed: u64) {
  var rng = random.new(seed), evidence = Evidence {}
  known = table_reader.read(samples.random_table(edit rng))
  for name, usual in known.usual {
    if rng.below(3) == 0 {
      evidence.readings[name] = Reading { outcome: usual.keys()[rng.below(usual.size)] }
    }
  }

  if rng.below(4) == 0 { evidence.cleared.add("f0") }
  weighed = weigh(known, evidence)
  joints = plain_joints(known, evidence)
  var down = 0.0
  for at, fault in known.faults {
    share = weighed.suspects.first_where(it => it.fault.name == fault.name)?.share else 0.0
    expect is_near(share, joints[at] / joints.sum())
    if fault.place is :down { down += joints[at] / joints.sum() }
  }

  expect is_near(weighed.unlisted, joints[known.faults.size] / joints.sum())
  expect is_near(weighed.down_share(), down)
  for each in known.tests {
    expected = plain_gain(known, evidence, each.name) * 1e6
    expect (F64(weighed.gain(known, each.name)) - expected).abs() <= 0.501
  }
}

test "on any small table, a reading's chance without a fault agrees with the plain version" (
  seed: u64,
) {
  var rng = random.new(seed)
  known = table_reader.read(samples.random_table(edit rng))
  fault = known.faults[rng.below(known.faults.size)]
  others = Evidence { cleared: Set.of([fault.name]) }
  for name, usual in known.usual {
    for outcome, _ in usual {
      readings = evidence_of([(name, outcome)]).readings
      expected = plain_joints(known, Evidence { ..others, readings }).sum()
        / plain_joints(known, others).sum()
      expect is_near(chance_without(known, fault, name, outcome), expected)
    }
  }
}

// How often a fault gives all the readings, whatever its weight. A small table's chances are whole
// 3,000ths, so a tie is exact.
fn plain_frequency(known: FaultTable, at: Int, evidence: Evidence) -> Int {
  var frequency = 1
  for name, reading in evidence.readings {
    parts = (plain_chance(known, at, name, reading.outcome) * 3_000.0).round()
    frequency *= parts.to_int() else panic("a chance is a number")
  }

  frequency
}

test "on any small table, NOFIT needs an unlisted fault to be likelier and to fit no worse" (
  seed: u64,
) {
  var rng = random.new(seed)
  known = table_reader.read(samples.random_table(edit rng))

  // With no time, every step is a verdict. With the pump out, any test can be read.
  var commands: List<Command> = [:tools([]), :time(0)]
  if rng.below(3) == 0 { commands += [:repaired("f0"), :reading("t0", "b"), :reopen] }
  commands += [:pump_up, :symptom("hums", rng.below(2) == 0)]
  for _ in 0..8 {
    name = "t{rng.below(4)}"
    outcome = ["a", "b", "c"][rng.below(3)]
    commands.push(if rng.below(3) == 0 { :skip(name) } else { :reading(name, outcome) })
  }

  var dialogue = Dialogue(known, Call())
  for command in commands {
    _ = dialogue.respond(command, "")
    if dialogue.call.minutes_left is none or dialogue.call.repair is not none { continue }
    evidence = dialogue.call.evidence
    to_beat = plain_frequency(known, known.faults.size, evidence)
    var is_explained = false
    for at, fault in known.faults {
      if not evidence.cleared.has(fault.name) and plain_frequency(known, at, evidence) > to_beat {
        is_explained = true
      }
    }

    expect dialogue.respond(:next, "next").headline.starts_with("NOFIT")
      == (weigh(known, evidence).unlisted > 0.5 and not is_explained)
  }
}
