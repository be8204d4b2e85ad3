// What a dialogue claims about taking down what he says: his symptoms, readings and skips, and his
// truck, his time and the pump's place. repair_rules.stet has what a repair does to the evidence.
import ../call { Call }
import ../fault_table { FaultTable }
import ../protocol { Command }

pub spec fn hold_for_command(
  known: FaultTable,
  before: Call,
  command: Command,
  is_accepted: Bool,
  after: Call,
) -> Bool {
  accepts_any_listed_skip(known, before, command, is_accepted)
    and if is_accepted {
      takes_it_down(known, before, command, after)
        and saves_only_short_readings(known, command, after)
        and may_change_evidence(before, command, after)
        and may_change_job(before, command, after)
    } else {
      identical(after, before)
    }
}

spec fn accepts_any_listed_skip(
  known: FaultTable,
  before: Call,
  command: Command,
  is_accepted: Bool,
) -> Bool {
  if command is :skip(name) and before.repair is none {
    is_accepted == any each in known.tests { each.name == name }
  }
}

// What he reads or sees is taken down as he gave it, and SKIP leaves no reading of the test.
spec fn takes_it_down(known: FaultTable, before: Call, command: Command, after: Call) -> Bool {
  readings = after.evidence.readings
  match command {
    :symptom(name, some(answer)) => readings.get(name) is some(reading)
      and reading.outcome == if answer { "yes" } else { "no" }
    :symptom(name, none) => not readings.has(name)
    :reading(name, value) if before.repair is none => known.find_test(name) is some(tested)
      and readings.get(name) is some(reading)
      and call.means(tested, value, reading.outcome)
    :skip(name) if before.repair is none => after.skipped.has(name) and not readings.has(name)
    else => true
  }
}

// Every reading is saved, so it's one of the table's names or a short number.
spec fn saves_only_short_readings(known: FaultTable, command: Command, after: Call) -> Bool {
  if command is :reading(name, value) {
    value.size <= 40
      or (known.find_test(name) is some(tested) and tested.outcomes.has(value))
      or (after.repaired_fault(known) is some(fault) and fault.check_test.outcomes.has(value))
  }
}

// A command changes only the evidence that it names, and a repair's check changes none.
spec fn may_change_evidence(before: Call, command: Command, after: Call) -> Bool {
  (was, now) = (before.evidence, after.evidence)
  match command {
    :symptom(name, _) => now.differs_only_in(name, was)
    :reading(name, _) | :skip(name) if before.repair is none => now.differs_only_in(name, was)
    :repaired(_) | :reopen | :pump_up | :trial => true  // See repair_rules.may_change_evidence.
    else => identical(now, was)
  }
}

// What the planner takes for his truck, his time, the pump's place and his skips is what he said.
spec fn may_change_job(before: Call, command: Command, after: Call) -> Bool {
  has_his_tools = if command is :tools(names) {
    after.tools is some(truck) and every tool: Text { truck.has(tool) == names.has(tool) }
  } else {
    identical(after.tools, before.tools)
  }

  has_his_time = match command {
    :time(minutes) => after.minutes_left == minutes
    :reading(_, _) | :pump_up => true  // These use some up.
    else => after.minutes_left == before.minutes_left
  }

  has_his_tools
    and has_his_time
    and after.lift_minutes
      == (if command is :lift_time(minutes) { minutes } else { before.lift_minutes })
    and after.is_lifted == (command is :pump_up or (before.is_lifted and command is not :pump_down))
    and every name in after.skipped {
      before.skipped.has(name) or (command is :skip(given) and given == name)
    }
    and every name in before.skipped {
      after.skipped.has(name) or after.evidence.readings.has(name)
    }
}
