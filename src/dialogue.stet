// One connection's side of a call: what each command changes, and how it's answered.
import ./call { Call, Undoable }
import ./fault_table { Condition, FaultTable, Test }
import ./odds
import ./planner
import ./power { Power }
import ./protocol { Command }
import ./reply { Refusal, Reply }
import ./report
import ./rules/evidence_rules
import ./rules/power_rules
import ./rules/repair_rules
import ./rules/reply_rules { is_worded_as }
import ./rules/trial_rules
import ./rules/undo_rules
import ./trial
import ./wording

pub type Dialogue {
  pub readonly known: FaultTable,
  pub readonly call: Call,
  pub readonly latest: Undoable? = none,
  pub readonly power: Power = :unconfirmed,

  // What he had confirmed before that latest line, if it can still be trusted. Taking a line back
  // can't undo what he may have done at the switch.
  pub readonly earlier_power: Power = :unconfirmed,
}
  claim if @power is :off { @call.is_power_cut }
  claim if @earlier_power is :off {
    @power is :off and @latest is some(undoable) and undoable.before.is_power_cut
  }

pub fn Dialogue.new(
  take known: FaultTable,
  take call: Call,
  take latest: Undoable? = none,
) -> Dialogue {
  // **Reconnecting.** Every connection begins here, whatever was confirmed before.
  claim result.power is :unconfirmed and result.earlier_power is :unconfirmed

  // The call is as it was saved, and no test that has read bad is lost.
  claim result.call.differs_only_in_bad_tests(old call) and identical(result.latest, old latest)
  claim every name: Text {
    if (old call).has_read_bad(name) { result.call.has_read_bad(name) }
  }

  call.note_bad_tests(known)  // This only changes a call that was saved before those were kept.
  Dialogue { known, call, latest }
}

pub fn Dialogue.respond(edit self, command: Command, line: Str) -> Reply {
  // Each file in rules/ has all that's claimed of its subject.
  spec reply = if succeeds { some(result) } else { none }
  claim power_rules.hold_for_command(old self, command, reply, self)
  claim evidence_rules.hold_for_command(@known, old @call, command, succeeds, @call)
  claim repair_rules.hold_for_command(@known, old @call, command, succeeds, @call)
  claim trial_rules.hold_for_command(@known, old @call, command, succeeds, @call)
  claim undo_rules.hold_for_command(old self, command, line, succeeds, self)
  claim if succeeds {
    reply_rules.hold(result, self, reply_rules.gets_a_step(command, @call))
  }

  claim identical(@known, old @known)

  undoable: Undoable? = if command.can_be_undone() {
    Undoable { line, before: @call }
  } else {
    none
  }

  confirmed = @power
  @apply(command)
  if undoable is not none {
    may_have_switched_on = confirmed is :off and @power is not :off
    @earlier_power = if may_have_switched_on { :unconfirmed } else { confirmed }
    @latest = undoable
  }

  @call.note_bad_tests(@known)
  @reply_to(command)
}

pub fn Dialogue.undo(edit self) -> Reply {
  spec answer = if succeeds { some(result) } else { none }
  claim undo_rules.hold_for_undo(old self, answer, self)
  claim power_rules.hold_for_undo(old self, succeeds, self)
  claim if succeeds { reply_rules.hold(result, self, is_step: true) }
  claim identical(@known, old @known)

  undone = @latest.take() else fail Refusal(:order, "There's nothing to take back.")
  @call = undone.before
  @power = replace(edit @earlier_power, :unconfirmed)

  var reply = @prompt()
  reply.details.push("UNDONE {undone.line}")
  reply
}

// For when the power may be back on, as after a line that couldn't be understood. Not even UNDO
// brings the confirmation back.
pub fn Dialogue.cancel_confirmation(edit self) {
  claim @power is :unconfirmed and @earlier_power is :unconfirmed

  @power = :unconfirmed
  @earlier_power = :unconfirmed
}

fn Dialogue.apply(edit self, command: Command) {
  // These are among respond's claims, and are much quicker to prove here.
  claim if succeeds {
    evidence_rules.may_change_evidence(old @call, command, @call)
  }

  claim if succeeds { evidence_rules.may_change_job(old @call, command, @call) }
  claim if succeeds {
    repair_rules.may_change_evidence(@known, old @call, command, @call)
  }

  claim if succeeds and @call.trial is not none {
    every name: Text {
      trial_rules.is_his_answer(name, @known, old @call, command, @call)
    }
  }

  match command {
    :symptom(name, is_present) => {
      // A well that isn't running hides its symptoms, so a trial's answer is like a live reading.
      is_live = is_present is not none
        and @call.trial is not none
        and trial.symptoms(@known).any(it => it.name == name)
      if is_live { @note_work(:live) }
      if is_live and is_present is some(false) and @power is not :on {
        fail Refusal(
          :order,
          "The well has to be running to show that. If it is, send POWER ON and answer again. If not, send NEXT.",
        )
      }

      @call.note_symptom(@known, name, is_present)
      if is_live { @call.is_power_cut = false }
    }
    :tools(names) => @call.tools = Set.of(names)
    :time(minutes) => @call.minutes_left = minutes
    :lift_time(minutes) => @call.lift_minutes = minutes
    :reading(name, value) => {
      match @known.find_test(name)?.condition {
        some(condition) => @note_work(condition)
        none => @cancel_confirmation()  // He may have meant any test.
      }

      @record(@test_named(name), value)
      if @test_named(name).condition is :live { @call.is_power_cut = false }
    }
    :skip(name) => @record(@test_named(name), none)
    :power_off => {
      @power = :off
      @call.is_power_cut = true
    }
    :power_on => {
      @cancel_confirmation()
      @power = :on
      @call.is_power_cut = false
    }
    :pump_up => {
      if @power is :on { @power = :unconfirmed }  // He must have switched off to lift it.
      @call.lift(@known)
    }
    :pump_down => @call.lower()
    :repaired(name) => {
      @cancel_confirmation()  // He may well have switched on to try it.
      fault = @known.find_fault(name) else fail Refusal(:missing, "The table has no fault {name}.")
      @call.note_repair(@known, fault)
      @call.is_power_cut = false
    }
    :reopen => @call.reopen(@known)
    :trial => @call.start_trial(@known)
    :next | :odds => {}
  }
}

// A confirmation stands only if he could have done such work without switching.
fn Dialogue.note_work(edit self, condition: Condition) {
  if not @power.allows(condition) { @power = :unconfirmed }
  if not @earlier_power.allows(condition) { @earlier_power = :unconfirmed }
}

// With no value, the test is skipped.
fn Dialogue.record(edit self, tested: Test, value: Str?) {
  if @call.repaired_fault(@known) is some(fault) {
    @call.record_check(fault, tested, value)
  } else if value is some(given) {
    @call.record(tested, given)
  } else {
    @call.skip(tested)
  }
}

fn Dialogue.reply_to(edit self, command: Command) -> Reply {
  claim reply_rules.hold(result, self, reply_rules.gets_a_step(command, @call))
  claim identical(@call, old @call) and identical(@known, old @known)

  match command {
    :symptom(_, _) if @call.trial is not none => @prompt()
    :symptom(_, _) | :time(_) | :lift_time(_) => Reply { headline: "OK" }
    :tools(names) => wording.tools_noted(@known, names)
    :odds => report.odds_list(odds.weigh(@known, @call.evidence))
    :reading(_, _)
      | :skip(_)
      | :power_off
      | :power_on
      | :pump_up
      | :pump_down
      | :repaired(_)
      | :reopen
      | :trial
      | :next => @prompt()
  }
}

fn Dialogue.prompt(edit self) -> Reply {
  // The planner is told the truth about the power, so what's put into words is safe too.
  claim before wording.measure(asked, _) {
    if asked.condition is :isolated | :lifted { old @power is :off }
  }

  claim before report.lift(_, _) { old @power is :off }

  claim reply_rules.hold(result, self, is_step: true)

  // It was the step before it cancelled his confirmation, too.
  claim is_worded_as(planner.next_step(@known, @call, old @power), result, @call)

  step = planner.next_step(@known, @call, @power)
  reply = match step {
    :list_tools => wording.list_tools(@known)
    :isolate => wording.isolate()
    :energize(wanted) => wording.energize(wanted)
    :measure(wanted) => wording.measure(wanted, @purpose_of_tests())
    :lift => report.lift(@known, @call)
    :lower => wording.lower()
    :conclude => report.conclusion(@known, @call, @power)
    :judge_repair(fault, check) => report.repair(@known, @call, @power, fault, check)
    :energize_to_ask(symptom) => wording.energize_to_ask(symptom)
    :ask(symptom) => wording.ask(symptom)
    :judge_trial => report.trial_verdict(@known, @call)
  }

  // Taking each kind of step in turn keeps these proofs short.
  prove is_worded_as(step, reply, @call) by { cases step }
  proof reply_rules.headline_tells_the_step(step, reply, @call)
  prove reply_rules.is_sound_diagnosis(reply, @known, @call) by { cases step }
  prove repair_rules.hold_for_reply(reply, @call, is_step: true) by { cases step }
  prove trial_rules.hold_for_reply(reply, @known, @call) by { cases step }
  prove step is :conclude | :judge_repair(_, _) or report.gives_no_orders(reply.details) by {
    cases step
  }

  proof planner.cancelling_keeps_the_step(@known, @call, @power)

  // Once he's told to switch the power, he may have done so, whatever he sends next.
  if step is :energize(_) | :energize_to_ask(_) {
    @cancel_confirmation()
  } else if step is :isolate or reply.details.has(wording.isolate_line) {
    @power = :unconfirmed
  }

  reply
}

fn Dialogue.purpose_of_tests(self) -> wording.Purpose {
  if @call.trial is not none {
    :retesting
  } else if @call.repair is not none {
    :checking
  } else {
    :finding
  }
}

fn Dialogue.test_named(self, name: Str) -> Test {
  @known.find_test(name) else fail Refusal(:missing, "The table has no test {name}.")
}
