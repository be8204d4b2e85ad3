// Weighs the faults against the evidence by Bayes' rule, and says how much a test would tell. It
// assumes that there's one fault, and that the readings are independent once that's known.
//
// The listed faults have a rival, which stands for every fault that the table leaves out. Without
// it, the last fault standing would look certain however badly it fitted, and nothing would be
// worth measuring to confirm it.
import big
import ./fault_table { percent_of, Chances, Fault, FaultTable }

const unlisted_prior = 0.05

// An unlisted fault upsets this share of the readings, which then have any outcome.
const upset_percent = 20
const unlisted_upset = F64(upset_percent) / 100.0

pub data Reading { outcome: Text, measured: Text? = none }

// All that the odds depend on.
pub data Evidence {
  readings: Map<Text, Reading> = Map(),  // By the name of the symptom or test.
  cleared: Set<Text> = Set(),            // The faults that a repair has ruled out.
}

// Whether two sets of evidence have the same readings, except perhaps under this name.
pub spec fn Evidence.differs_only_in(self, name: Str, before: Evidence) -> Bool {
  identical(@cleared, before.cleared) and every other: Text {
    other == name or @readings.get(other) == before.readings.get(other)
  }
}

pub data Suspect { fault: Fault, share: F64 }

// The shares add up to 1.
pub data Odds {
  suspects: List<Suspect>,  // The faults that aren't ruled out, likeliest first.
  unlisted: F64,
}

// Expected information, in millionths of a bit.
pub type Gain = Int where 0 <= it <= 10_000_000

pub fn rules_out(known: FaultTable, fault: Fault, name: Str, reading: Reading) -> Bool {
  percent_of(known.chances(fault, name), reading.outcome) == 0
}

pub spec fn could_give(known: FaultTable, fault: Fault, evidence: Evidence) -> Bool {
  every name, reading in evidence.readings {
    (fault.effects.get(name) else known.usual.get(name)) is some(chances)
      and chances.get(reading.outcome) is some(percent)
      and percent > 0
  }
}

// Whether every listed fault is ruled out, by a reading or by a repair.
pub spec fn none_fits(known: FaultTable, evidence: Evidence) -> Bool {
  every fault in known.faults {
    not could_give(known, fault, evidence) or evidence.cleared.has(fault.name)
  }
}

pub spec fn Odds.is_likeliest(self, suspect: Suspect) -> Bool {
  every other in @suspects { not (other.share > suspect.share) }
}

fn fits(known: FaultTable, evidence: Evidence, fault: Fault) -> Bool {
  not evidence.cleared.has(fault.name)
    and not evidence.readings.any((name, reading) => rules_out(known, fault, name, reading))
}

pub fn weigh(known: FaultTable, evidence: Evidence) -> Odds {
  // **Fitting.** Every suspect is a listed fault that could have given every reading.
  claim every suspect in result.suspects {
    could_give(known, suspect.fault, evidence)
      and not evidence.cleared.has(suspect.fault.name)
      and any fault in known.faults { identical(fault, suspect.fault) }
  }

  // No such fault is dropped, unless a repair has ruled it out.
  claim every fault in known.faults {
    if could_give(known, fault, evidence) and not evidence.cleared.has(fault.name) {
      any suspect in result.suspects { identical(suspect.fault, fault) }
    }
  }

  claim result.suspects.is_empty() == none_fits(known, evidence)
  claim if result.suspects.first() is some(first) { result.is_likeliest(first) }

  faults = known.faults.filter(fault => fits(known, evidence, fault))

  // These are logarithms, since a product of hundreds of small chances would round to zero.
  scores = faults.map(fault => score(known, evidence, fault))
  unlisted = unlisted_score(known, evidence)
  var top = unlisted
  for each in scores { top = max(top, each) }

  total = scores.sum(each => (each - top).exp()) + (unlisted - top).exp()
  suspects = List.filled_by(faults.size, i => Suspect {
    fault: faults[i],
    share: (scores[i] - top).exp() / total,
  })

  Odds { suspects: suspects.sorted_by(it => -it.share), unlisted: (unlisted - top).exp() / total }
}

fn score(known: FaultTable, evidence: Evidence, fault: Fault) -> F64 {
  var total = (F64(fault.weight) * prior_per_weight(known)).ln()
  for name, reading in evidence.readings {
    total += chance(known, fault, name, reading.outcome).ln()
  }

  total
}

fn unlisted_score(known: FaultTable, evidence: Evidence) -> F64 {
  var total = unlisted_prior.ln()
  for name, reading in evidence.readings {
    total += unlisted_chance(known, name, reading.outcome).ln()
  }

  total
}

fn prior_per_weight(known: FaultTable) -> F64 {
  total_weight: Int = known.faults.sum(it => it.weight)
  (1.0 - unlisted_prior) / F64(total_weight)
}

pub fn chance(known: FaultTable, fault: Fault, name: Str, outcome: Str) -> F64 {
  F64(percent_of(known.chances(fault, name), outcome)) / 100.0
}

// The chance of an outcome if the trouble is anything but this fault, before any other evidence.
pub fn chance_without(known: FaultTable, fault: Fault, name: Str, outcome: Str) -> F64 {
  scale = prior_per_weight(known)
  var joint = unlisted_prior * unlisted_chance(known, name, outcome)
  for other in known.faults {
    if other.name == fault.name { continue }
    joint += F64(other.weight) * scale * chance(known, other, name, outcome)
  }

  joint / (1.0 - F64(fault.weight) * scale)
}

fn unlisted_chance(known: FaultTable, name: Str, outcome: Str) -> F64 {
  usual = known.usual[name]
  (1.0 - unlisted_upset) * F64(usual[outcome]) / 100.0 + unlisted_upset / F64(usual.size)
}

// Whether a fault would give all the readings together more often than an unlisted one would,
// however rare it is. This uses whole numbers, since rounding would turn some ties into wins.
pub fn explains_better(known: FaultTable, evidence: Evidence, fault: Fault) -> Bool {
  var listed = big.Integer.from_int(1), unlisted = big.Integer.from_int(1)
  for name, reading in evidence.readings {
    // These are chance() and unlisted_chance(), each times 10,000 and the number of outcomes.
    usual = known.usual[name]
    listed =
      listed.mul_int(100 * usual.size * percent_of(known.chances(fault, name), reading.outcome))
    unlisted = unlisted.mul_int(
      (100 - upset_percent) * usual.size * usual[reading.outcome] + 100 * upset_percent
    )
  }

  listed.compare(unlisted) > 0
}

// The chance that the trouble is down the well. An unlisted fault doesn't count toward it.
pub fn Odds.down_share(self) -> F64 {
  @suspects.filter(it => it.fault.place is :down).sum(it => it.share)
}

// How much a test is expected to reduce the doubt about the fault. That's the doubt about its
// outcome, less the doubt that would be left if the fault were known.
pub fn Odds.gain(self, known: FaultTable, test_name: Str) -> Gain {
  // The faults that don't affect the test are lumped together, which saves most of the work.
  var groups = List<(F64, Chances)>(), unaffected = 0.0
  for suspect in @suspects {
    if suspect.fault.effects.get(test_name) is some(chances) {
      groups.push((suspect.share, chances))
    } else {
      unaffected += suspect.share
    }
  }

  groups.push((unaffected, known.usual[test_name]))

  var bits = 0.0
  for outcome, _ in known.usual[test_name] {
    if_unlisted = unlisted_chance(known, test_name, outcome)
    var overall = @unlisted * if_unlisted
    bits -= @unlisted * entropy_term(if_unlisted)
    for (share, chances) in groups {
      if_group = F64(percent_of(chances, outcome)) / 100.0
      overall += share * if_group
      bits -= share * entropy_term(if_group)
    }

    bits += entropy_term(overall)
  }

  (bits * 1e6).round().to_int(0, 10_000_000) else panic("a gain is from 0 to log2(outcomes) bits")
}

fn entropy_term(p: F64) -> F64 {
  if p > 0.0 { -p * p.log2() } else { 0.0 }
}
