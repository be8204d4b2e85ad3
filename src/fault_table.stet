// A repairer's table of faults, symptoms and tests. table_reader.stet builds it from his text.

pub const max_minutes = 100_000

pub type Percent = Int where 0 <= it <= 100
pub type Minutes = Int where 0 <= it <= max_minutes
pub type TestMinutes = Int where 1 <= it <= max_minutes
pub type Weight = Int where 1 <= it <= 1_000_000

// How often each outcome occurs. They add up to 100, and one that's left out never occurs.
pub type Chances = Map<Text, Percent>

pub fn percent_of(chances: Chances, outcome: Str) -> Percent { chances.get(outcome) else 0 }

// What has to be true of the pump while a test is done.
pub type Condition =
  | anytime   // It's safe with the power on or off.
  | live      // The power is on.
  | isolated  // The power is off.
  | lifted    // The power is off and the pump is out of the well.

pub type Place = surface | down

// A measurement has this outcome from this value up to the next band.
pub data Band { outcome: Text, from: F64 }

pub data Test {
  name: Text,
  minutes: TestMinutes,
  condition: Condition,
  tools: List<Text>,
  instruction: Text,
  outcomes: List<Text>,
  bands: List<Band>,  // In rising order. It's empty if the test doesn't give a number.
}

pub data Symptom {
  name: Text,
  description: Text,
  is_history: Bool,  // It's about how the trouble began, so no repair can make it go away.
}

pub data Fault {
  name: Text,
  weight: Weight,  // How common it is, beside the other faults.
  place: Place,
  description: Text,
  effects: Map<Text, Chances>,  // For each symptom or test that it affects.
  fix: Text,
  check_test: Test,
  good_outcome: Text,  // What check_test gives once the fault is repaired.
}

pub data FaultTable {
  symptoms: List<Symptom> = [],
  tests: List<Test> = [],
  faults: List<Fault> = [],

  // For every symptom and test, its chances under a fault that doesn't affect it. A symptom's
  // outcomes are "yes" and "no".
  usual: Map<Text, Chances> = Map(),
}

pub fn FaultTable.find_test(self, name: Str) -> read Test? {
  @tests.first_where(it => it.name == name)
}

pub fn FaultTable.find_fault(self, name: Str) -> read Fault? {
  @faults.first_where(it => it.name == name)
}

pub fn FaultTable.has_symptom(self, name: Str) -> Bool { @symptoms.any(it => it.name == name) }

// An outcome is bad if some fault is checked by its test, and no check would pass with it.
pub fn FaultTable.is_bad(self, test_name: Str, outcome: Str) -> Bool {
  claim result == @is_bad_outcome(test_name, outcome)

  @faults.any(it => it.check_test.name == test_name)
    and not @faults.any(it => it.check_test.name == test_name and it.good_outcome == outcome)
}

pub spec fn FaultTable.is_bad_outcome(self, test_name: Str, outcome: Str) -> Bool {
  opaque
  (any fault in @faults { fault.check_test.name == test_name }) and every fault in @faults {
    fault.check_test.name != test_name or fault.good_outcome != outcome
  }
}

// How a symptom or a test comes out under a fault.
pub fn FaultTable.chances(self, fault: Fault, name: Str) -> read Chances {
  if fault.effects.get(name) is some(chances) { chances } else { @usual[name] }
}

// Every tool that some test needs.
pub fn FaultTable.tools(self) -> List<Text> { Set.of(@tests.flat_map(it => it.tools)).keys() }

// The values that a reading may have, in words.
pub fn Test.choices(self) -> Text {
  if @bands.is_empty() { return "one of {@outcomes.join(", ")}" }
  "a number, or one of {@bands.map(band => "{band.outcome} (from {band.from})").join(", ")}"
}

pub fn Test.needs_power_off(self) -> Bool { @condition is :isolated | :lifted }
