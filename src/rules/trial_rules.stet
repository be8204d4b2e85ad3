// What a dialogue claims about a trial. The order of its steps is claimed in planner.next_step, and
// what its answers have to do with the power is in power_rules.stet.
import ../call { Call }
import ../fault_table { FaultTable }
import ../protocol { Command }
import ../reply { Reply }
import ../trial
import ./repair_rules

pub spec fn hold_for_command(
  known: FaultTable,
  before: Call,
  command: Command,
  is_accepted: Bool,
  after: Call,
) -> Bool {
  starts_only_from_a_pass(before, command, is_accepted)
    and if is_accepted {
      lasts_until_he_ends_it(before, command, after)
        and covers_each_bad_test(known, before, after)
        and has_his_answers(known, before, command, after)
    }
}

pub spec fn hold_for_reply(reply: Reply, known: FaultTable, call: Call) -> Bool {
  follows_his_answers = if reply.says("WORKING")
      or reply.says("NOTWORKING")
      or reply.says("UNPROVEN") {
    call.trial is not none
      and reply.says("WORKING") == trial.is_all_good(known, call)
      and reply.says("NOTWORKING")
        == (trial.has_bad_reading(known, call) or trial.has_symptom_left(known, call))
  }

  follows_his_answers and if reply.says("LIFT") { call.trial is none }
}

spec fn starts_only_from_a_pass(before: Call, command: Command, is_accepted: Bool) -> Bool {
  if command is :trial {
    is_accepted == (before.trial is not none or repair_rules.has_passed(before))
  }
}

spec fn lasts_until_he_ends_it(before: Call, command: Command, after: Call) -> Bool {
  (after.trial is not none)
    == (command is :trial
      or (before.trial is not none and command is not :reopen | :pump_up | :repaired(_)))
}

// A trial covers each test that stands bad at his first repair or later, and no other.
spec fn covers_each_bad_test(known: FaultTable, before: Call, after: Call) -> Bool {
  is_before_any_repair =
    before.bad_tests is none and after.repair is none and after.evidence.cleared.is_empty()
  (after.bad_tests is none) == is_before_any_repair and every name: Text {
    after.has_read_bad(name)
      == (before.has_read_bad(name)
        or (after.bad_tests is not none and after.stands_bad(known, name)))
  }
}

pub spec fn has_his_answers(
  known: FaultTable,
  before: Call,
  command: Command,
  after: Call,
) -> Bool {
  if after.trial is not none {
    every name: Text { is_his_answer(name, known, before, command, after) }
  }
}

// A trial starts with no answer but the check. Then a symptom or a test is dealt with only by a
// command that names it, and its answer is what that command left in the evidence.
spec fn is_his_answer(
  name: Str,
  known: FaultTable,
  before: Call,
  command: Command,
  after: Call,
) -> Bool {
  is_given = if before.trial is none {
    before.repaired_fault(known) is some(fault) and fault.check_test.name == name
  } else {
    command is :symptom(given, _) | :reading(given, _) | :skip(given) and given == name
  }

  if is_given {
    not after.is_due_in_trial(name)
      and after.trial_answer(name) == after.evidence.readings.get(name)
  } else {
    after.is_due_in_trial(name) == (before.trial is none or before.is_due_in_trial(name))
      and after.trial_answer(name) == before.trial_answer(name)
  }
}
