// What a dialogue's commands, UNDO and replies claim about the power. Dialogue.new claims that it
// starts unconfirmed, and planner.next_step claims which steps need it on or off.
import ../call { Call }
import ../dialogue { Dialogue }
import ../fault_table { FaultTable }
import ../protocol { Command }
import ../reply { Reply }

// The reply is none if the command was refused.
pub spec fn hold_for_command(
  before: Dialogue,
  command: Command,
  reply: Reply?,
  after: Dialogue,
) -> Bool {
  is_off_only_on_his_word(before, command, after)
    and is_on_only_on_his_word(before, command, after)
    and stays_off_through_a_symptom(before, command, reply, after)
    and keeps_what_undo_may_confirm(before, command, reply, after)
    and if reply is not none {
      groups_isolated_tests(before, command, after)
        and takes_a_no_only_while_on(before, command, after)
    }
}

pub spec fn hold_for_reply(reply: Reply, after: Dialogue) -> Bool {
  // He's told to move the pump, or to make or redo a repair, only with the power confirmed off.
  is_safe = if reply.says("LIFT")
      or reply.says("LOWER")
      or reply.adds("FIX")
      or reply.adds("Redo") {
    after.confirmed.now is :off
  }

  // Once he's told to switch on or off, what he had confirmed counts for nothing.
  switching_cancels = if reply.says("ENERGIZE") or reply.says("ISOLATE") or reply.adds("ISOLATE") {
    after.confirmed.now is :unconfirmed
  }

  // UNDO can't bring back a confirmation from before he was told to switch on.
  energizing_is_final = if reply.says("ENERGIZE") { after.confirmed.earlier is :unconfirmed }

  is_safe and switching_cancels and energizing_is_final
}

// UNDO confirms only what he had before that line, and never revives a POWER OFF.
pub spec fn hold_for_undo(before: Dialogue, is_accepted: Bool, after: Dialogue) -> Bool {
  (if is_accepted {
    after.confirmed.now is :unconfirmed or after.confirmed.now == before.confirmed.earlier
  }) and if after.confirmed.now is :off { before.confirmed.now is :off }
}

// Only POWER OFF confirms that the power is off. That outlasts only what he could have sent without
// switching on, even if it's refused.
spec fn is_off_only_on_his_word(before: Dialogue, command: Command, after: Dialogue) -> Bool {
  if after.confirmed.now is :off {
    (command is :power_off or before.confirmed.now is :off)
      and needs_no_power(command, before.known, before.call)
  }
}

// Only POWER ON confirms that it's on, and work that needs it off cancels that.
spec fn is_on_only_on_his_word(before: Dialogue, command: Command, after: Dialogue) -> Bool {
  if after.confirmed.now is :on {
    (command is :power_on
        or (before.confirmed.now is :on and command is not :power_off | :pump_up | :repaired(_)))
      and if command is :reading(name, _) {
        any tested in before.known.tests {
          tested.name == name and tested.condition is :anytime | :live
        }
      }
  }
}

// A symptom that needs no power leaves POWER OFF, unless the reply tells him to switch on.
spec fn stays_off_through_a_symptom(
  before: Dialogue,
  command: Command,
  reply: Reply?,
  after: Dialogue,
) -> Bool {
  if before.confirmed.now is :off
      and command is :symptom(_, _)
      and needs_no_power(command, before.known, before.call) {
    after.confirmed.now is :off or (reply is some(step) and step.says("ENERGIZE"))
  }
}

// What's kept for UNDO is nothing, or what he had confirmed before the line that it would take
// back.
spec fn keeps_what_undo_may_confirm(
  before: Dialogue,
  command: Command,
  reply: Reply?,
  after: Dialogue,
) -> Bool {
  is_new_line = reply is not none and command is not :next | :odds
  after.confirmed.earlier is :unconfirmed
    or after.confirmed.earlier
      == if is_new_line { before.confirmed.now } else { before.confirmed.earlier }
}

// The power counts as cut from POWER OFF until POWER ON, a live reading, a repair or a trial's
// answer about the running well.
spec fn groups_isolated_tests(before: Dialogue, command: Command, after: Dialogue) -> Bool {
  after.call.is_power_cut == match command {
    :power_off => true
    :power_on | :repaired(_) => false
    :reading(name, _) if before.known.find_test(name)?.condition is some(:live) => false
    :symptom(_, _) if not needs_no_power(command, before.known, before.call) => false
    else => before.call.is_power_cut
  }
}

// In a trial, he gave each NO of a covered symptom with the power confirmed on.
spec fn takes_a_no_only_while_on(before: Dialogue, command: Command, after: Dialogue) -> Bool {
  if command is :symptom(name, some(false)) and after.call.trial is not none {
    before.confirmed.now is :on
      or every each in before.known.symptoms { each.name != name or each.is_history }
  }
}

// Whether he could know this with the power locked off. A new command has to be put on one side.
spec fn needs_no_power(command: Command, known: FaultTable, call: Call) -> Bool {
  match command {
    :reading(name, _) => any tested in known.tests {
      tested.name == name and tested.condition is not :live
    }
    :symptom(name, some(_)) => call.trial is none
      or every each in known.symptoms { each.name != name or each.is_history }
    :power_on | :repaired(_) => false
    :symptom(_, none)
      | :tools(_)
      | :time(_)
      | :lift_time(_)
      | :skip(_)
      | :power_off
      | :pump_up
      | :pump_down
      | :reopen
      | :trial
      | :next
      | :odds => true
  }
}
