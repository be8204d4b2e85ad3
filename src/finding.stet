// What the evidence comes to: a likely cause and the readings that bear on it, or no listed fault.
import ./fault_table { Fault, FaultTable }
import ./odds { Evidence, Odds, Reading, Suspect }

// A reading bears on a fault if that makes it at least this many times more, or less, likely.
const min_clue_ratio = 1.05

pub data Clue {
  name: Text,
  reading: Reading,
  with_fault: F64,      // The reading's chance under the fault in question.
  without_fault: F64,   // Its chance under any other.
  hurts_a_rival: Bool,  // Whether it's at most half as likely under some other listed fault.
}

// Returns none if the readings fit no listed fault. They don't if they rule them all out, or if an
// unlisted fault is likelier than all of them together and none explains the readings better.
pub fn likely_cause(known: FaultTable, evidence: Evidence, weighed: Odds) -> Suspect? {
  claim if result is some(cause) { identical(cause, weighed.suspects[0]) }
  claim (result is none)
    == (weighed.suspects.is_empty()
      or (weighed.unlisted > 0.5 and every suspect in weighed.suspects {
        not odds.explains_better(known, evidence, suspect.fault)
      }))

  if weighed.unlisted > 0.5
      and not weighed.suspects.any(it => odds.explains_better(known, evidence, it.fault)) {
    return none
  }

  weighed.suspects.first()
}

// The readings for and against a fault, with the strongest support first.
pub fn clues(known: FaultTable, evidence: Evidence, fault: Fault) -> List<Clue> {
  all_clues = evidence.readings.map((name, reading) => {
    with_fault = odds.chance(known, fault, name, reading.outcome)
    Clue {
      name,
      reading,
      with_fault,
      without_fault: odds.chance_without(known, fault, name, reading.outcome),
      hurts_a_rival: known.faults.any(
        rival => odds.chance(known, rival, name, reading.outcome) <= with_fault / 2.0
      ),
    }
  })

  all_clues.filter(clue => clue.supports() or clue.opposes()).sorted_by(clue => -clue.ratio())
}

// Among many faults, eliminating one shifts the odds only a little, but such readings may be all
// the support that a cause has.
pub fn Clue.supports(self) -> Bool {
  @ratio() >= min_clue_ratio or (@ratio() > 1.0 and @hurts_a_rival)
}

fn Clue.opposes(self) -> Bool { @ratio() <= 1.0 / min_clue_ratio }

fn Clue.ratio(self) -> F64 { @with_fault / @without_fault }

// The name of the first reading that rules a fault out.
pub fn objection(known: FaultTable, evidence: Evidence, fault: Fault) -> Text? {
  for name, reading in evidence.readings {
    if odds.rules_out(known, fault, name, reading) { return name }
  }

  none
}
