// What the repairer has said about one call. All of it is saved.
import server/store
import ./fault_table { Fault, FaultTable, Minutes, Test }
import ./odds { Evidence, Reading }
import ./reply { Refusal }

const max_number_size = 40  // A measurement is saved as he typed it.

// Until he goes on, the check's reading is kept apart from the evidence, which is about the well
// before the repair.
pub data Repair { fault: Text, check: Check = :awaited }

pub type Check = awaited | skipped | passed(Reading) | failed(Reading)

// The symptoms and tests that he has answered or passed over in this trial. The answers themselves
// are in the evidence.
pub data Trial { dealt_with: Set<Text> }

pub type Call {
  pub tools: Set<Text>? = none,       // This is none until he has said what's on the truck.
  pub minutes_left: Minutes? = none,  // This is none if there's no limit.
  pub lift_minutes: Minutes = 180,
  pub readonly is_lifted: Bool = false,
  pub readonly evidence: Evidence = Evidence {},
  pub readonly skipped: Set<Text> = Set(),
  pub readonly repair: Repair? = none,

  // Whether he has switched off, and isn't known to have switched on since. This only orders the
  // tests. It's no confirmation, and never permits one.
  pub is_power_cut: Bool = false,

  // The tests that have read bad, which a trial covers. This is none until his first repair, since
  // a reading that he corrects or withdraws before then doesn't count.
  pub readonly bad_tests: Set<Text>? = none,
  pub readonly trial: Trial? = none,
}
  claim if @is_lifted and @repair is some(repair) { repair.check is :awaited }
  claim if @trial is not none { @repair is none and not @is_lifted }

pub Call is store.Row

// A line that UNDO can take back, and the call as it stood just before.
pub data Undoable { line: Text, before: Call }

pub fn Call.new() -> Call { Call {} }

pub fn Call.repaired_fault(self, known: FaultTable) -> Fault? {
  repair = try @repair
  known.find_fault(repair.fault) else panic("a repair names a fault in the call's table")
}

pub fn Call.has_dealt_with(self, wanted: Test) -> Bool {
  @evidence.readings.has(wanted.name) or @skipped.has(wanted.name)
}

pub fn Call.has_read_bad(self, name: Str) -> Bool { @bad_tests is some(names) and names.has(name) }

pub fn Call.is_due_in_trial(self, name: Str) -> Bool {
  @trial is some(current) and not current.dealt_with.has(name)
}

// His latest answer for a symptom or a test, if he gave it in this trial and hasn't withdrawn it.
pub fn Call.trial_answer(self, name: Str) -> Reading? {
  current = try @trial
  if current.dealt_with.has(name) { @evidence.readings.get(name) } else { none }
}

pub fn Call.has_tool(self, name: Str) -> Bool { @tools is some(truck) and truck.has(name) }

pub fn Call.has_tools_for(self, wanted: Test) -> Bool { wanted.tools.all(name => @has_tool(name)) }

pub fn Call.has_time_for(self, minutes: Minutes) -> Bool {
  if @minutes_left is some(left) { minutes <= left } else { true }
}

// With none, he doesn't know whether the symptom is there, and that's no evidence.
pub fn Call.note_symptom(edit self, known: FaultTable, name: Str, is_present: Bool?) {
  if not known.has_symptom(name) { fail Refusal(:missing, "The table has no symptom {name}.") }
  if is_present is some(answer) {
    @evidence.readings[name] = Reading { outcome: if answer { "yes" } else { "no" } }
  } else {
    @evidence.readings.swap_remove(name)
  }

  @note_in_trial(name)
}

// A second reading of a test corrects the first, so it takes no more time and isn't counted twice.
pub fn Call.record(edit self, tested: Test, value: Str) {
  reading = interpret(tested, value)
  if not @evidence.readings.has(tested.name) {
    if tested.condition is :lifted and not @is_lifted {
      fail Refusal(:order, "{tested.name} needs the pump out of the well. Send PUMP UP first.")
    }

    @spend(tested.minutes)
  }

  @note_reading(tested, reading)
  @note_in_trial(tested.name)
}

fn Call.note_reading(edit self, tested: Test, take reading: Reading) {
  @evidence.readings[tested.name] = reading
  @skipped.swap_remove(tested.name)
}

// This also withdraws any reading of the test.
pub fn Call.skip(edit self, tested: Test) {
  // **Skipping.** The evidence has nothing of this test, and is otherwise as it was.
  claim not @evidence.readings.has(tested.name)
  claim @evidence.differs_only_in(tested.name, old @evidence)

  @evidence.readings.swap_remove(tested.name)
  @skipped.add(tested.name)
  @note_in_trial(tested.name)
}

fn Call.note_in_trial(edit self, name: Str) {
  if edit @trial is some(current) { current.dealt_with.add(name) }
}

pub fn Call.lift(edit self, known: FaultTable) {
  @end_repair_or_trial(known, stands_by_repair: false)
  if not @is_lifted { @spend(@lift_minutes) }
  @is_lifted = true
}

pub fn Call.lower(edit self) { @is_lifted = false }

// Redoing the same repair doesn't end it, and only forgets its check.
pub fn Call.note_repair(edit self, known: FaultTable, fault: Fault) {
  claim @repair == Repair { fault: fault.name, check: :awaited }

  if @repair?.fault != fault.name { @end_repair_or_trial(known, stands_by_repair: false) }
  @evidence.cleared.swap_remove(fault.name)
  @repair = Repair { fault: fault.name }
}

// With no value, the check is skipped.
pub fn Call.record_check(edit self, fault: Fault, tested: Test, value: Str?) {
  require @repair is some(repair) and repair.fault == fault.name

  // **Checking.** It passes exactly when he reads the fault's own check and gets the good outcome.
  claim if succeeds {
    (@repair is some(Repair { check: :passed(_), .. }))
      == (value is some(given) and interpret(fault.check_test, given).outcome == fault.good_outcome)
  }

  claim if fails { identical(self, old self) }
  claim identical(@evidence, old @evidence)

  if tested.name != fault.check_test.name {
    fail Refusal(:order, "That isn't the repair's check. Send REOPEN to go back to testing.")
  }

  if @is_lifted {
    fail Refusal(:order, "Put the pump back in the well, and send PUMP DOWN first.")
  }

  var check = Check.skipped
  if value is some(given) {
    reading = interpret(fault.check_test, given)
    check = if reading.outcome == fault.good_outcome { :passed(reading) } else { :failed(reading) }
  }

  @repair = Repair { fault: fault.name, check }
}

// Goes back to testing. That's how he says that a repair is sound, though its check failed.
pub fn Call.reopen(edit self, known: FaultTable) {
  @end_repair_or_trial(known, stands_by_repair: true)
}

// The check that has just passed is the trial's first answer. During a trial, this does nothing.
pub fn Call.start_trial(edit self, known: FaultTable) {
  if @trial is not none { return }
  if @repair is some(Repair { check: :passed(_), .. }) and @repaired_fault(known) is some(fault) {
    @reopen(known)
    @trial = Trial { dealt_with: Set.of([fault.check_test.name]) }
  } else {
    fail Refusal(:order, "A trial needs a repair that has passed its check.")
  }
}

// This is the only way that either ends.
fn Call.end_repair_or_trial(edit self, known: FaultTable, stands_by_repair: Bool) {
  claim @repair is none and @trial is none

  @trial = none
  if @repaired_fault(known) is some(fault) and @repair.take() is some(ended) {
    match ended.check {
      :awaited | :skipped => @drop_readings_affected_by(fault)
      :passed(reading) => {
        @drop_readings_affected_by(fault)
        @rule_out(fault, reading)
      }

      // The repair changed nothing. If it's sound, whatever else is wrong gave the check's reading.
      :failed(reading) => if stands_by_repair { @rule_out(fault, reading) }
    }
  }
}

// Once a fault may be gone, what he had seen of its symptoms and tests is out of date.
fn Call.drop_readings_affected_by(edit self, fault: Fault) {
  @evidence.readings.retain((name, _) => not fault.effects.has(name))
}

// The reading of its check then counts like any other.
fn Call.rule_out(edit self, fault: Fault, take check_reading: Reading) {
  @evidence.cleared.add(fault.name)
  @note_reading(fault.check_test, check_reading)
}

// From his first repair on, this adds each test whose reading now stands bad. In a call that was
// saved before these were kept, a fault that's been ruled out is a sign of an earlier repair.
pub fn Call.note_bad_tests(edit self, known: FaultTable) {
  claim @differs_only_in_bad_tests(old self)
  claim (@bad_tests is none)
    == (old @bad_tests is none and @repair is none and @evidence.cleared.is_empty())
  claim if @bad_tests is not none {
    every name: Text {
      @has_read_bad(name) == ((old self).has_read_bad(name) or @stands_bad(known, name))
    }
  }

  if @bad_tests is none and @repair is none and @evidence.cleared.is_empty() { return }

  var names = @bad_tests else Set<Text>()
  for name, reading in @evidence.readings {
    invariant every other: Text {
      names.has(other)
        == (@has_read_bad(other)
          or (not _rest.has(other)
            and @evidence.readings.get(other) is some(seen)
            and known.is_bad_outcome(other, seen.outcome)))
    }

    if known.is_bad(name, reading.outcome) { names.add(name) }
  }

  if @repair is some(Repair { check: :failed(reading), .. })
      and @repaired_fault(known) is some(fault)
      and known.is_bad(fault.check_test.name, reading.outcome) {
    names.add(fault.check_test.name)
  }

  @bad_tests = names
}

// Work that he does unasked may take longer than he had left.
fn Call.spend(edit self, minutes: Minutes) {
  if @minutes_left is some(left) { @minutes_left = max(left - minutes, 0) }
}

// The value is an outcome's name, or a measurement that falls in an outcome's band.
fn interpret(tested: Test, value: Str) -> Reading {
  claim if succeeds { means(tested, value, result.outcome) }
  claim fails
    == not (tested.outcomes.has(value)
      or (value.size <= 40
        and value.to_float() is some(number)
        and any band in tested.bands { band.from <= number }))

  if tested.outcomes.has(value) { return Reading { outcome: value } }
  if value.size <= max_number_size
      and value.to_float() is some(number)
      and tested.bands.last_where(it => it.from <= number) is some(band) {
    return Reading { outcome: band.outcome, measured: value }
  }

  fail Refusal(:value, "{tested.name} takes {tested.choices()}.")
}

pub spec fn Call.differs_only_in_bad_tests(self, before: Call) -> Bool {
  identical(self, Call { ..before, bad_tests: @bad_tests })
}

// Whether a test has a bad reading, in the evidence or as the check of his repair.
pub spec fn Call.stands_bad(self, known: FaultTable, name: Str) -> Bool {
  opaque
  (@evidence.readings.get(name) is some(reading) and known.is_bad_outcome(name, reading.outcome))
    or (@repair is some(Repair { fault: repaired, check: :failed(failed) })
      and known.find_fault(repaired) is some(fault)
      and fault.check_test.name == name
      and known.is_bad_outcome(name, failed.outcome))
}

// Whether a value names this outcome, or is a number whose last band to be reached has it.
pub spec fn means(tested: Test, value: Str, outcome: Str) -> Bool {
  if tested.outcomes.has(value) { return outcome == value }
  value.to_float() is some(number) and any i, band in tested.bands {
    band.outcome == outcome
      and band.from <= number
      and every later in i + 1..tested.bands.size { not (tested.bands[later].from <= number) }
  }
}
