// One connection's side of a call: what each command changes, and how it's answered.
import ./call { Call, Repair, Undoable }
import ./fault_table { Condition, FaultTable, Test }
import ./odds
import ./planner
import ./power { Power }
import ./protocol { Command }
import ./reply { Refusal, Reply }
import ./report
import ./rules/power_rules
import ./rules/reply_rules { is_worded_as }
import ./trial
import ./wording

pub type Dialogue {
  pub readonly known: FaultTable,
  pub readonly call: Call,
  pub readonly latest: Undoable? = none,
  pub readonly power: Power = :unconfirmed,

  // What he had confirmed before that latest line, if it can still be trusted. Taking a line back
  // can't undo what he may have done at the switch.
  pub readonly earlier_power: Power = :unconfirmed,
}
  claim if @power is :off { @call.is_power_cut }
  claim if @earlier_power is :off {
    @power is :off and @latest is some(undoable) and undoable.before.is_power_cut
  }

pub fn Dialogue.new(
  take known: FaultTable,
  take call: Call,
  take latest: Undoable? = none,
) -> Dialogue {
  // **Reconnecting.** Every connection begins here, whatever was confirmed before.
  claim result.power is :unconfirmed and result.earlier_power is :unconfirmed

  // The call is as it was saved, and no test that has read bad is lost.
  claim result.call.differs_only_in_bad_tests(old call) and identical(result.latest, old latest)
  claim every name: Text {
    if (old call).has_read_bad(name) { result.call.has_read_bad(name) }
  }

  call.note_bad_tests(known)  // This only changes a call that was saved before those were kept.
  Dialogue { known, call, latest }
}

pub fn Dialogue.respond(edit self, command: Command, line: Str) -> Reply {
  spec reply = if succeeds { some(result) } else { none }
  claim power_rules.hold_for_command(old self, command, reply, self)

  // **Skipping.** SKIP leaves no reading of the test, and nothing else in the evidence changes.
  claim if command is :skip(name) and (old @call).repair is none {
    succeeds == any each in @known.tests { each.name == name }
      and if succeeds {
        @call.skipped.has(name) and not @call.evidence.readings.has(name)
      }
  }

  // Nor does skipping a repair's check fail it. Only a reading does.
  claim if succeeds and @call.repair is some(Repair { check: :failed(_), .. }) {
    command is :reading(_, _) or (command is not :skip(_) and @call.repair == (old @call).repair)
  }

  // What he reads or sees is taken down as he gave it.
  claim if succeeds and command is :reading(name, value) and (old @call).repair is none {
    @known.find_test(name) is some(tested)
      and @call.evidence.readings.get(name) is some(reading)
      and call.means(tested, value, reading.outcome)
  }

  // So is a check. If it fails and he stands by his repair, the trouble gave that reading.
  claim if succeeds
      and command is :reading(name, value)
      and @call.repair
        is some(Repair { fault: repaired, check: :failed(reading) | :passed(reading) }) {
    @known.find_fault(repaired) is some(fault)
      and fault.check_test.name == name
      and call.means(fault.check_test, value, reading.outcome)
  }

  claim if succeeds
      and command is :reopen
      and (old @call).repair is some(Repair { fault: repaired, check: :failed(reading) }) {
    @known.find_fault(repaired) is some(fault)
      and @call.evidence.readings.get(fault.check_test.name) == reading
  }

  claim if succeeds and command is :symptom(name, is_present) {
    match is_present {
      some(answer) => @call.evidence.readings.get(name) is some(reading)
        and reading.outcome == if answer { "yes" } else { "no" }
      none => not @call.evidence.readings.has(name)
    }
  }

  // **Size.** Every reading is saved, so it's one of the table's names or a short number.
  claim if succeeds and command is :reading(name, value) {
    value.size <= 40
      or (@known.find_test(name) is some(tested) and tested.outcomes.has(value))
      or (@call.repaired_fault(@known) is some(fault) and fault.check_test.outcomes.has(value))
  }

  // A command changes only what it's about, and one that's refused leaves the call as it was.
  claim if succeeds { may_change_evidence(command, @known, old @call, @call) }
  claim if succeeds { may_change_job(command, old @call, @call) }
  claim identical(@known, old @known)
  claim if fails { identical(@call, old @call) }

  // A pass comes only from a good reading of the check, given after the latest REPAIRED. A later
  // reading or a skip replaces it.
  claim if succeeds and has_passed(@call) {
    (old @call).repair is some(before) and @call.repair?.fault == before.fault and match command {
      :reading(name, value) => is_good_check(@known, before.fault, name, value)
      :skip(_) | :repaired(_) | :pump_up | :reopen | :trial => false
      else => before.check is :passed(_)
    }
  }

  claim if command is :reading(name, value)
      and (old @call).repair is some(repair)
      and is_good_check(@known, repair.fault, name, value) {
    if succeeds { has_passed(@call) }
  }

  // **Going on.** A fault whose repair passed its check is ruled out once that repair no longer
  // stands, whatever ended it. It stays so until he says that he has repaired it again.
  claim if succeeds
      and (old @call).repair is some(Repair { fault: name, check: :passed(_) })
      and @call.repair?.fault != name {
    @call.evidence.cleared.has(name)
  }

  // Unless its check failed, nothing that he saw of what it affects outlasts a repair, whatever
  // ended it. Only a check that passed is kept.
  claim if succeeds
      and (old @call).repair is some(Repair { fault: repaired, check })
      and check is not :failed(_)
      and @call.repair?.fault != repaired {
    @known.find_fault(repaired) is some(fault) and every name: Text {
      if fault.effects.has(name) and @call.evidence.readings.get(name) is some(reading) {
        name == fault.check_test.name and check == :passed(reading)
      }
    }
  }

  claim every name in (old @call).evidence.cleared {
    @call.evidence.cleared.has(name) or (command is :repaired(again) and again == name)
  }

  // **Repairing.** A repair of any listed fault is taken down, wherever the pump is.
  claim if command is :repaired(name) {
    succeeds == any fault in @known.faults { fault.name == name }
      and if succeeds {
        @call.repair is some(repair) and repair.fault == name and repair.check is :awaited
      }
  }

  // It stands until he says otherwise, and until then he isn't told to lift the pump.
  claim if succeeds and command is not :repaired(_) | :reopen | :pump_up | :trial {
    @call.repair?.fault == (old @call).repair?.fault
  }

  // **Trial.** One starts only from a check that stands passed, and lasts until he ends it.
  claim if command is :trial {
    succeeds == ((old @call).trial is not none or has_passed(old @call))
  }

  claim if succeeds {
    (@call.trial is not none)
      == (command is :trial
        or ((old @call).trial is not none and command is not :reopen | :pump_up | :repaired(_)))
  }

  // Its answers are the ones that he has given in it.
  claim if succeeds and @call.trial is not none {
    every name: Text { is_his_answer(name, command, @known, old @call, @call) }
  }

  // It covers each test that stands bad at his first repair or later, and no other.
  claim if succeeds {
    (@call.bad_tests is none)
      == ((old @call).bad_tests is none
        and @call.repair is none
        and @call.evidence.cleared.is_empty())
  }

  claim if succeeds {
    every name: Text {
      @call.has_read_bad(name)
        == ((old @call).has_read_bad(name)
          or (@call.bad_tests is not none and @call.stands_bad(@known, name)))
    }
  }

  // **Undoing.** UNDO goes back to just before the latest accepted line that wasn't a question.
  claim if succeeds and command is not :next | :odds {
    @latest is some(kept) and kept.line == line and identical(kept.before, old @call)
  } else {
    identical(@latest, old @latest) and @call.differs_only_in_bad_tests(old @call)
  }

  claim if succeeds {
    reply_rules.hold(result, self, reply_rules.gets_a_step(command, @call))
  }

  undoable: Undoable? = if command.can_be_undone() {
    Undoable { line, before: @call }
  } else {
    none
  }

  confirmed = @power
  @apply(command)
  if undoable is not none {
    may_have_switched_on = confirmed is :off and @power is not :off
    @earlier_power = if may_have_switched_on { :unconfirmed } else { confirmed }
    @latest = undoable
  }

  @call.note_bad_tests(@known)
  @reply_to(command)
}

pub fn Dialogue.undo(edit self) -> Reply {
  // **Undoing.** The call is just as it was before that line, and nothing more can be taken back.
  claim if old @latest is some(kept) {
    succeeds and identical(@call, kept.before) and result.details.last() == "UNDONE " + kept.line
  } else {
    fails and identical(self, old self)
  }

  claim @latest is none and identical(@known, old @known)

  claim power_rules.hold_for_undo(old self, self, succeeds)
  claim if succeeds { reply_rules.hold(result, self, is_step: true) }

  undone = @latest.take() else fail Refusal(:order, "There's nothing to take back.")
  @call = undone.before
  @power = replace(edit @earlier_power, :unconfirmed)

  var reply = @prompt()
  reply.details.push("UNDONE {undone.line}")
  reply
}

// For when the power may be back on, as after a line that couldn't be understood. Not even UNDO
// brings the confirmation back.
pub fn Dialogue.cancel_confirmation(edit self) {
  claim @power is :unconfirmed and @earlier_power is :unconfirmed

  @power = :unconfirmed
  @earlier_power = :unconfirmed
}

fn Dialogue.apply(edit self, command: Command) {
  // These are among respond's claims, and are much quicker to prove here.
  claim if succeeds { may_change_evidence(command, @known, old @call, @call) }
  claim if succeeds { may_change_job(command, old @call, @call) }
  claim if succeeds and @call.trial is not none {
    every name: Text { is_his_answer(name, command, @known, old @call, @call) }
  }

  match command {
    :symptom(name, is_present) => {
      // A well that isn't running hides its symptoms, so a trial's answer is like a live reading.
      is_live = is_present is not none
        and @call.trial is not none
        and trial.symptoms(@known).any(it => it.name == name)
      if is_live { @note_work(:live) }
      if is_live and is_present is some(false) and @power is not :on {
        fail Refusal(
          :order,
          "The well has to be running to show that. If it is, send POWER ON and answer again. If not, send NEXT.",
        )
      }

      @call.note_symptom(@known, name, is_present)
      if is_live { @call.is_power_cut = false }
    }
    :tools(names) => @call.tools = Set.of(names)
    :time(minutes) => @call.minutes_left = minutes
    :lift_time(minutes) => @call.lift_minutes = minutes
    :reading(name, value) => {
      match @known.find_test(name)?.condition {
        some(condition) => @note_work(condition)
        none => @cancel_confirmation()  // He may have meant any test.
      }

      @record(@test_named(name), value)
      if @test_named(name).condition is :live { @call.is_power_cut = false }
    }
    :skip(name) => @record(@test_named(name), none)
    :power_off => {
      @power = :off
      @call.is_power_cut = true
    }
    :power_on => {
      @cancel_confirmation()
      @power = :on
      @call.is_power_cut = false
    }
    :pump_up => {
      if @power is :on { @power = :unconfirmed }  // He must have switched off to lift it.
      @call.lift(@known)
    }
    :pump_down => @call.lower()
    :repaired(name) => {
      @cancel_confirmation()  // He may well have switched on to try it.
      fault = @known.find_fault(name) else fail Refusal(:missing, "The table has no fault {name}.")
      @call.note_repair(@known, fault)
      @call.is_power_cut = false
    }
    :reopen => @call.reopen(@known)
    :trial => @call.start_trial(@known)
    :next | :odds => {}
  }
}

// A confirmation stands only if he could have done such work without switching.
fn Dialogue.note_work(edit self, condition: Condition) {
  if not @power.allows(condition) { @power = :unconfirmed }
  if not @earlier_power.allows(condition) { @earlier_power = :unconfirmed }
}

// With no value, the test is skipped.
fn Dialogue.record(edit self, tested: Test, value: Str?) {
  if @call.repaired_fault(@known) is some(fault) {
    @call.record_check(fault, tested, value)
  } else if value is some(given) {
    @call.record(tested, given)
  } else {
    @call.skip(tested)
  }
}

fn Dialogue.reply_to(edit self, command: Command) -> Reply {
  claim identical(@call, old @call) and identical(@known, old @known)

  match command {
    :symptom(_, _) if @call.trial is not none => @prompt()
    :symptom(_, _) | :time(_) | :lift_time(_) => Reply { headline: "OK" }
    :tools(names) => wording.tools_noted(@known, names)
    :odds => report.odds_list(odds.weigh(@known, @call.evidence))
    :reading(_, _)
      | :skip(_)
      | :power_off
      | :power_on
      | :pump_up
      | :pump_down
      | :repaired(_)
      | :reopen
      | :trial
      | :next => @prompt()
  }
}

fn Dialogue.prompt(edit self) -> Reply {
  // The planner is told the truth about the power, so what's put into words is safe too.
  claim before wording.measure(asked, _) {
    if asked.condition is :isolated | :lifted { old @power is :off }
  }

  claim before report.lift(_, _) { old @power is :off }

  claim reply_rules.hold(result, self, is_step: true)

  // It was the step before it cancelled his confirmation, too.
  claim is_worded_as(planner.next_step(@known, @call, old @power), result, @call)

  step = planner.next_step(@known, @call, @power)
  reply = match step {
    :list_tools => wording.list_tools(@known)
    :isolate => wording.isolate()
    :energize(wanted) => wording.energize(wanted)
    :measure(wanted) => wording.measure(wanted, @purpose_of_tests())
    :lift => report.lift(@known, @call)
    :lower => wording.lower()
    :conclude => report.conclusion(@known, @call, @power)
    :judge_repair(fault, check) => report.repair(@known, @call, @power, fault, check)
    :energize_to_ask(symptom) => wording.energize_to_ask(symptom)
    :ask(symptom) => wording.ask(symptom)
    :judge_trial => report.trial_verdict(@known, @call)
  }

  // Taking each kind of step in turn keeps these proofs short.
  prove is_worded_as(step, reply, @call) by { cases step }
  proof reply_rules.headline_tells_the_step(step, reply, @call)
  prove reply_rules.is_sound_verdict(reply, @known, @call) by { cases step }
  prove step is :conclude | :judge_repair(_, _) or report.gives_no_orders(reply.details) by {
    cases step
  }

  proof planner.cancelling_keeps_the_step(@known, @call, @power)

  // Once he's told to switch the power, he may have done so, whatever he sends next.
  if step is :energize(_) | :energize_to_ask(_) {
    @cancel_confirmation()
  } else if step is :isolate or reply.details.has(wording.isolate_line) {
    @power = :unconfirmed
  }

  reply
}

fn Dialogue.purpose_of_tests(self) -> wording.Purpose {
  if @call.trial is not none {
    :retesting
  } else if @call.repair is not none {
    :checking
  } else {
    :finding
  }
}

fn Dialogue.test_named(self, name: Str) -> Test {
  @known.find_test(name) else fail Refusal(:missing, "The table has no test {name}.")
}

// ## Terms for the claims

// How each command may change the evidence. Only a check that was read counts against a fault, and
// only until he repairs that fault again.
spec fn may_change_evidence(
  command: Command,
  known: FaultTable,
  before: Call,
  after: Call,
) -> Bool {
  (was, now) = (before.evidence, after.evidence)
  if before.repair is some(Repair { fault: name, check })
      and check is not :failed(_)
      and goes_on_from(command, name) {
    has_fresh_readings = known.find_fault(name) is some(repaired) and every other: Text {
      if other == repaired.check_test.name and check is :passed(reading) {
        now.readings.get(other) == reading
      } else if repaired.effects.has(other) {
        not now.readings.has(other)
      } else {
        now.readings.get(other) == was.readings.get(other)
      }
    }

    return has_fresh_readings and every fault: Text {
      now.cleared.has(fault)
        == ((was.cleared.has(fault) or (fault == name and check is :passed(_)))
          and not (command is :repaired(next) and next == fault))
    }
  }

  match command {
    :symptom(name, _) => now.differs_only_in(name, was)
    :reading(name, _) | :skip(name) if before.repair is none => now.differs_only_in(name, was)
    :repaired(name) => {
      identical(now.readings, was.readings) and every fault: Text {
        now.cleared.has(fault) == (was.cleared.has(fault) and fault != name)
      }
    }
    :reopen if before.repair is some(Repair { fault: name, check: :failed(_) }) => {
      keeps_other_readings = known.find_fault(name) is some(repaired) and every other: Text {
        other == repaired.check_test.name or now.readings.get(other) == was.readings.get(other)
      }

      keeps_other_readings and every fault: Text {
        now.cleared.has(fault) == (was.cleared.has(fault) or fault == name)
      }
    }
    else => identical(now, was)
  }
}

spec fn goes_on_from(command: Command, fault_name: Str) -> Bool {
  command is :reopen | :pump_up | :trial or (command is :repaired(name) and name != fault_name)
}

// What the planner takes for his truck, his time, the pump's place and his skips is what he said.
spec fn may_change_job(command: Command, before: Call, after: Call) -> Bool {
  has_his_tools = if command is :tools(names) {
    after.tools is some(truck) and every tool: Text { truck.has(tool) == names.has(tool) }
  } else {
    identical(after.tools, before.tools)
  }

  has_his_time = match command {
    :time(minutes) => after.minutes_left == minutes
    :reading(_, _) | :pump_up => true  // These use some up.
    else => after.minutes_left == before.minutes_left
  }

  has_his_tools
    and has_his_time
    and after.lift_minutes
      == (if command is :lift_time(minutes) { minutes } else { before.lift_minutes })
    and after.is_lifted == (command is :pump_up or (before.is_lifted and command is not :pump_down))
    and every name in after.skipped {
      before.skipped.has(name) or (command is :skip(given) and given == name)
    }
    and every name in before.skipped {
      after.skipped.has(name) or after.evidence.readings.has(name)
    }
}

// A trial starts with no answer but the check. Then a symptom or a test is dealt with only by a
// command that names it, and its answer is what that command left in the evidence.
spec fn is_his_answer(
  name: Str,
  command: Command,
  known: FaultTable,
  before: Call,
  after: Call,
) -> Bool {
  is_given = if before.trial is none {
    before.repaired_fault(known) is some(fault) and fault.check_test.name == name
  } else {
    command is :symptom(given, _) | :reading(given, _) | :skip(given) and given == name
  }

  if is_given {
    not after.is_due_in_trial(name)
      and after.trial_answer(name) == after.evidence.readings.get(name)
  } else {
    after.is_due_in_trial(name) == (before.trial is none or before.is_due_in_trial(name))
      and after.trial_answer(name) == before.trial_answer(name)
  }
}

spec fn has_passed(call: Call) -> Bool {
  call.repair is some(repair) and repair.check is :passed(_)
}

spec fn is_good_check(known: FaultTable, fault_name: Str, test_name: Str, value: Str) -> Bool {
  known.find_fault(fault_name) is some(fault)
    and fault.check_test.name == test_name
    and call.means(fault.check_test, value, fault.good_outcome)
}
