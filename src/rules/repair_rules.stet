// What a dialogue claims about a repair: how it's taken down, checked and ended. Asking for its
// check is claimed in planner.next_step.
import ../call { Call, Repair }
import ../fault_table { FaultTable }
import ../protocol { Command }
import ../reply { Reply }

pub spec fn hold_for_command(
  known: FaultTable,
  before: Call,
  command: Command,
  is_accepted: Bool,
  after: Call,
) -> Bool {
  takes_down_any_listed_repair(known, command, is_accepted, after)
    and keeps_faults_ruled_out(before, command, after)
    and if is_accepted {
      stands_until_he_ends_it(before, command, after)
        and takes_down_the_check(known, command, after)
        and passes_on_a_good_reading(known, before, command, after)
        and fails_only_on_a_reading(before, command, after)
        and leaves_nothing_out_of_date(known, before, after)
        and counts_a_failed_check_at_reopen(known, before, command, after)
        and may_change_evidence(known, before, command, after)
    }
}

pub spec fn hold_for_reply(reply: Reply, call: Call, is_step: Bool) -> Bool {
  // A repair that's called good has passed its check.
  is_fixed_soundly = if reply.says("FIXED") {
    has_passed(call) and call.repair is some(repair) and reply.says("FIXED " + repair.fault + ":")
  }

  // If the check has passed, he's told so.
  tells_of_a_pass = if is_step and call.tools is not none and has_passed(call) {
    reply.says("FIXED")
  }

  // While a repair stands, he isn't told to lift the pump.
  has_no_lift = if reply.says("LIFT") { call.repair is none }

  is_fixed_soundly and tells_of_a_pass and has_no_lift
}

// ## Repairing

// That's so wherever the pump is.
spec fn takes_down_any_listed_repair(
  known: FaultTable,
  command: Command,
  is_accepted: Bool,
  after: Call,
) -> Bool {
  if command is :repaired(name) {
    is_accepted == any fault in known.faults { fault.name == name }
      and if is_accepted {
        after.repair is some(repair) and repair.fault == name and repair.check is :awaited
      }
  }
}

spec fn stands_until_he_ends_it(before: Call, command: Command, after: Call) -> Bool {
  if command is not :repaired(_) | :reopen | :pump_up | :trial {
    after.repair?.fault == before.repair?.fault
  }
}

// ## Checking

// A reading that passes or fails is of the fault's own check, and has the outcome that he gave.
spec fn takes_down_the_check(known: FaultTable, command: Command, after: Call) -> Bool {
  if command is :reading(name, value)
      and after.repair
        is some(Repair { fault: repaired, check: :failed(reading) | :passed(reading) }) {
    known.find_fault(repaired) is some(fault)
      and fault.check_test.name == name
      and call.means(fault.check_test, value, reading.outcome)
  }
}

spec fn passes_on_a_good_reading(
  known: FaultTable,
  before: Call,
  command: Command,
  after: Call,
) -> Bool {
  good_reading_passes = if command is :reading(name, value)
      and before.repair is some(repair)
      and is_good_check(known, repair.fault, name, value) {
    has_passed(after)
  }

  // A pass comes only from such a reading, given after the latest REPAIRED. A later reading or a
  // skip replaces it.
  nothing_else_passes = if has_passed(after) {
    before.repair is some(repair) and after.repair?.fault == repair.fault and match command {
      :reading(name, value) => is_good_check(known, repair.fault, name, value)
      :skip(_) | :repaired(_) | :pump_up | :reopen | :trial => false
      else => repair.check is :passed(_)
    }
  }

  good_reading_passes and nothing_else_passes
}

// So skipping the check doesn't fail it.
spec fn fails_only_on_a_reading(before: Call, command: Command, after: Call) -> Bool {
  if after.repair is some(Repair { check: :failed(_), .. }) {
    command is :reading(_, _) or (command is not :skip(_) and after.repair == before.repair)
  }
}

pub spec fn has_passed(call: Call) -> Bool {
  call.repair is some(repair) and repair.check is :passed(_)
}

spec fn is_good_check(known: FaultTable, fault_name: Str, test_name: Str, value: Str) -> Bool {
  known.find_fault(fault_name) is some(fault)
    and fault.check_test.name == test_name
    and call.means(fault.check_test, value, fault.good_outcome)
}

// ## Going on

// Unless its check failed, nothing that he saw of what it affects outlasts a repair, whatever ended
// it. Only a check that passed is kept, and that rules its fault out.
spec fn leaves_nothing_out_of_date(known: FaultTable, before: Call, after: Call) -> Bool {
  if before.repair is some(Repair { fault: repaired, check })
      and check is not :failed(_)
      and after.repair?.fault != repaired {
    (if check is :passed(_) { after.evidence.cleared.has(repaired) })
      and known.find_fault(repaired) is some(fault)
      and every name: Text {
        if fault.effects.has(name) and after.evidence.readings.get(name) is some(reading) {
          name == fault.check_test.name and check == :passed(reading)
        }
      }
  }
}

// A fault stays ruled out until he says that he has repaired it again.
spec fn keeps_faults_ruled_out(before: Call, command: Command, after: Call) -> Bool {
  every name in before.evidence.cleared {
    after.evidence.cleared.has(name) or (command is :repaired(again) and again == name)
  }
}

// If the check fails and he stands by his repair, the trouble gave that reading.
spec fn counts_a_failed_check_at_reopen(
  known: FaultTable,
  before: Call,
  command: Command,
  after: Call,
) -> Bool {
  if command is :reopen
      and before.repair is some(Repair { fault: repaired, check: :failed(reading) }) {
    known.find_fault(repaired) is some(fault)
      and after.evidence.readings.get(fault.check_test.name) == reading
  }
}

// All that the commands which end a repair may do to the evidence. Only a check that was read
// counts against a fault, and only until he repairs that fault again.
spec fn may_change_evidence(
  known: FaultTable,
  before: Call,
  command: Command,
  after: Call,
) -> Bool {
  (was, now) = (before.evidence, after.evidence)
  if before.repair is some(Repair { fault: name, check })
      and check is not :failed(_)
      and goes_on_from(command, name) {
    has_fresh_readings = known.find_fault(name) is some(repaired) and every other: Text {
      if other == repaired.check_test.name and check is :passed(reading) {
        now.readings.get(other) == reading
      } else if repaired.effects.has(other) {
        not now.readings.has(other)
      } else {
        now.readings.get(other) == was.readings.get(other)
      }
    }

    return has_fresh_readings and every fault: Text {
      now.cleared.has(fault)
        == ((was.cleared.has(fault) or (fault == name and check is :passed(_)))
          and not (command is :repaired(next) and next == fault))
    }
  }

  match command {
    :repaired(name) => {
      identical(now.readings, was.readings) and every fault: Text {
        now.cleared.has(fault) == (was.cleared.has(fault) and fault != name)
      }
    }
    :reopen if before.repair is some(Repair { fault: name, check: :failed(_) }) => {
      keeps_other_readings = known.find_fault(name) is some(repaired) and every other: Text {
        other == repaired.check_test.name or now.readings.get(other) == was.readings.get(other)
      }

      keeps_other_readings and every fault: Text {
        now.cleared.has(fault) == (was.cleared.has(fault) or fault == name)
      }
    }
    :reopen | :pump_up | :trial => identical(now, was)
    else => true  // See evidence_rules.may_change_evidence.
  }
}

spec fn goes_on_from(command: Command, fault_name: Str) -> Bool {
  command is :reopen | :pump_up | :trial or (command is :repaired(name) and name != fault_name)
}
