// One connection's side of a call: what each command changes, and how it's answered.
import ./call { Call, Undoable }
import ./fault_table { FaultTable, Test }
import ./odds
import ./planner
import ./power { Confirmation, Sign }
import ./protocol { Command }
import ./reply { Refusal, Reply }
import ./report
import ./rules/evidence_rules
import ./rules/power_rules
import ./rules/repair_rules
import ./rules/reply_rules { is_worded_as }
import ./rules/trial_rules
import ./rules/undo_rules
import ./trial
import ./wording

pub type Dialogue {
  pub readonly known: FaultTable,
  pub readonly call: Call,
  pub readonly latest: Undoable? = none,
  pub readonly confirmed: Confirmation = Confirmation(),
}
  claim if @confirmed.now is :off { @call.is_power_cut }
  claim if @confirmed.earlier is :off { @latest is some(undoable) and undoable.before.is_power_cut }

pub fn Dialogue.new(
  take known: FaultTable,
  take call: Call,
  take latest: Undoable? = none,
) -> Dialogue {
  // **Reconnecting.** Every connection begins here, whatever was confirmed before.
  claim result.confirmed.now is :unconfirmed and result.confirmed.earlier is :unconfirmed

  // The call is as it was saved, and no test that has read bad is lost.
  claim result.call.differs_only_in_bad_tests(old call) and identical(result.latest, old latest)
  claim every name: Text {
    if (old call).has_read_bad(name) { result.call.has_read_bad(name) }
  }

  call.note_bad_tests(known)  // This only changes a call that was saved before those were kept.
  Dialogue { known, call, latest }
}

pub fn Dialogue.respond(edit self, command: Command, line: Str) -> Reply {
  // Each file in rules/ gathers the claims on one subject, for commands, UNDO and their replies.
  spec reply = if succeeds { some(result) } else { none }
  claim power_rules.hold_for_command(old self, command, reply, self)
  claim evidence_rules.hold_for_command(@known, old @call, command, succeeds, @call)
  claim repair_rules.hold_for_command(@known, old @call, command, succeeds, @call)
  claim trial_rules.hold_for_command(@known, old @call, command, succeeds, @call)
  claim undo_rules.hold_for_command(old self, command, line, succeeds, self)
  claim if succeeds {
    reply_rules.hold(result, self, reply_rules.gets_a_step(command, @call))
  }

  claim identical(@known, old @known)

  if command.can_be_undone() { @take_down(command, line) }
  @call.note_bad_tests(@known)
  @reply_to(command)
}

pub fn Dialogue.undo(edit self) -> Reply {
  spec answer = if succeeds { some(result) } else { none }
  claim undo_rules.hold_for_undo(old self, answer, self)
  claim power_rules.hold_for_undo(old self, succeeds, self)
  claim if succeeds { reply_rules.hold(result, self, is_step: true) }
  claim identical(@known, old @known)

  undone = @latest.take() else fail Refusal(:order, "There's nothing to take back.")
  @call = undone.before
  @confirmed.undo()

  var reply = @prompt()
  reply.details.push("UNDONE {undone.line}")
  reply
}

// For a line that couldn't be understood, which may have meant POWER ON.
pub fn Dialogue.cancel_confirmation(edit self) {
  claim @confirmed.now is :unconfirmed and @confirmed.earlier is :unconfirmed

  @confirmed.cancel()
}

// Even if the line is refused, it may show that he has been to the switch.
fn Dialogue.take_down(edit self, command: Command, line: Str) {
  // These are among respond's claims, and are much quicker to prove here.
  claim evidence_rules.hold_for_command(@known, old @call, command, succeeds, @call)
  claim repair_rules.hold_for_command(@known, old @call, command, succeeds, @call)
  claim if succeeds {
    trial_rules.has_his_answers(@known, old @call, command, @call)
  }

  undoable = Undoable { line, before: @call }
  tested = if command is :reading(name, _) | :skip(name) { @known.find_test(name) } else { none }
  sign = @sign_of(command, tested)
  @apply(command, tested, sign) catch refusal {
    @confirmed.note_refused(sign)
    fail refusal
  }

  @confirmed.note_accepted(sign)
  @call.is_power_cut = sign.leaves_power_cut(@call.is_power_cut)
  @latest = undoable
}

// Here and in apply, `tested` is the test that the command names, if the table has it.
fn Dialogue.sign_of(self, command: Command, tested: Test?) -> Sign {
  match command {
    :power_off => :switched_off
    :power_on => :switched_on
    :pump_up => :worked(:lifted)
    :repaired(_) => :may_have_switched  // He may well have switched on to try it.

    // If the table has no such test, he may have meant any.
    :reading(_, _) => if tested is some(listed) {
      :worked(listed.condition)
    } else {
      :may_have_switched
    }

    // A well that isn't running hides its symptoms, so a trial's answer is a live reading too.
    :symptom(name, some(_)) if trial.covers_symptom(@known, @call, name) => :worked(:live)
    :symptom(_, _)
      | :tools(_)
      | :time(_)
      | :lift_time(_)
      | :skip(_)
      | :pump_down
      | :reopen
      | :trial
      | :next
      | :odds => :nothing
  }
}

// This changes only the call, and leaves the power to take_down.
fn Dialogue.apply(edit self, command: Command, tested: Test?, sign: Sign) {
  match command {
    :symptom(_, some(false)) if sign is :worked(:live) and @confirmed.now is not :on =>
      fail Refusal(
        :order,
        "The well has to be running to show that. If it is, send POWER ON and answer again. If not, send NEXT.",
      )
    :symptom(name, is_present) => @call.note_symptom(@known, name, is_present)
    :tools(names) => @call.tools = Set.of(names)
    :time(minutes) => @call.minutes_left = minutes
    :lift_time(minutes) => @call.lift_minutes = minutes
    :reading(name, value) => @record(tested else fail no_test(name), value)
    :skip(name) => @record(tested else fail no_test(name), none)
    :pump_up => @call.lift(@known)
    :pump_down => @call.lower()
    :repaired(name) => {
      fault = @known.find_fault(name) else fail Refusal(:missing, "The table has no fault {name}.")
      @call.note_repair(@known, fault)
    }
    :reopen => @call.reopen(@known)
    :trial => @call.start_trial(@known)
    :power_off | :power_on | :next | :odds => {}
  }
}

fn no_test(name: Str) -> Refusal { Refusal(:missing, "The table has no test {name}.") }

// With no value, the test is skipped.
fn Dialogue.record(edit self, tested: Test, value: Str?) {
  if @call.repaired_fault(@known) is some(fault) {
    @call.record_check(fault, tested, value)
  } else if value is some(given) {
    @call.record(tested, given)
  } else {
    @call.skip(tested)
  }
}

fn Dialogue.reply_to(edit self, command: Command) -> Reply {
  claim reply_rules.hold(result, self, reply_rules.gets_a_step(command, @call))
  claim identical(@call, old @call) and identical(@known, old @known)

  match command {
    :symptom(_, _) if @call.trial is not none => @prompt()
    :symptom(_, _) | :time(_) | :lift_time(_) => Reply { headline: "OK" }
    :tools(names) => wording.tools_noted(@known, names)
    :odds => report.odds_list(odds.weigh(@known, @call.evidence))
    :reading(_, _)
      | :skip(_)
      | :power_off
      | :power_on
      | :pump_up
      | :pump_down
      | :repaired(_)
      | :reopen
      | :trial
      | :next => @prompt()
  }
}

fn Dialogue.prompt(edit self) -> Reply {
  // The planner is told the truth about the power, so what's put into words is safe too.
  claim before wording.measure(asked, _) {
    if asked.condition is :isolated | :lifted { old @confirmed.now is :off }
  }

  claim before report.lift(_, _) { old @confirmed.now is :off }

  claim reply_rules.hold(result, self, is_step: true)

  // Only being told to switch on takes his POWER OFF away.
  claim if old @confirmed.now is :off { @confirmed.now is :off or result.says("ENERGIZE") }

  // It was the step before it cancelled his confirmation, too.
  claim is_worded_as(planner.next_step(@known, @call, old @confirmed.now), result, @call)

  step = planner.next_step(@known, @call, @confirmed.now)
  reply = match step {
    :list_tools => wording.list_tools(@known)
    :isolate => wording.isolate()
    :energize(wanted) => wording.energize(wanted)
    :measure(wanted) => wording.measure(wanted, @purpose_of_tests())
    :lift => report.lift(@known, @call)
    :lower => wording.lower()
    :conclude => report.conclusion(@known, @call, @confirmed.now)
    :judge_repair(fault, check) => report.repair(@known, @call, @confirmed.now, fault, check)
    :energize_to_ask(symptom) => wording.energize_to_ask(symptom)
    :ask(symptom) => wording.ask(symptom)
    :judge_trial => report.trial_verdict(@known, @call)
  }

  // Taking each kind of step in turn keeps these proofs short.
  prove is_worded_as(step, reply, @call) by { cases step }
  proof reply_rules.headline_tells_the_step(step, reply, @call)
  prove reply_rules.is_sound_diagnosis(reply, @known, @call) by { cases step }
  prove repair_rules.hold_for_reply(reply, @call, is_step: true)
  prove trial_rules.hold_for_reply(reply, @known, @call)
  prove (reply.switch is some(:on)) == reply.says("ENERGIZE") by { cases step }
  prove step is :conclude | :judge_repair(_, _) or report.gives_no_orders(reply.details) by {
    cases step
  }

  proof planner.cancelling_keeps_the_step(@known, @call, @confirmed.now)

  // Once he's told to switch the power, he may have done so, whatever he sends next.
  match reply.switch {
    some(:on) => @confirmed.cancel()
    some(:off) => @confirmed.note_told_to_isolate()
    none => {}
  }

  reply
}

fn Dialogue.purpose_of_tests(self) -> wording.Purpose {
  if @call.trial is not none {
    :retesting
  } else if @call.repair is not none {
    :checking
  } else {
    :finding
  }
}
