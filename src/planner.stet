// Chooses what the repairer is asked to do next.
import ./call { Call, Check }
import ./fault_table { Condition, Fault, FaultTable, Symptom, Test }
import ./odds { Gain, Odds }
import ./power { Power }
import ./trial

// A test is worthwhile if it's expected to tell a twentieth of a bit. A test that would settle a
// doubt of 1 in 170 tells about that much.
const worthwhile_gain = 50_000

// Once one fault at the surface is this likely, repairing it is a better test than any other. The
// listed faults start with 95% between them, so it takes some evidence to get here.
const settled_share = 0.96

// The trouble has to be this likely to be down the well before the pump is lifted.
const lift_share = 0.8

pub type Step =
  | list_tools  // Until then, the tests that need tools would look exhausted.
  | isolate
  | energize(Test)
  | measure(Test)
  | lift
  | lower  // A repair is checked with the pump back in the well.
  | conclude
  | judge_repair(Fault, Check)
  | energize_to_ask(Symptom)
  | ask(Symptom)
  | judge_trial

data Candidate { test: Test, gain: Gain }

pub fn next_step(known: FaultTable, call: Call, power: Power) -> Step {
  // **Isolation.** Nothing that needs the power off is asked for until that's confirmed.
  claim if result is :measure(asked) and asked.condition is :isolated | :lifted { power is :off }
  claim if result is :lift | :lower { power is :off }
  claim if result is :energize(asked) {
    asked.condition is :live or (asked.condition is :anytime and is_proving_a_repair(call))
  }

  // Nor is a test that needs the power on, or one that he has no tools for.
  claim if result is :measure(asked) and asked.condition is :live { power is :on }
  claim if asked_for(result) is some(asked) { is_on_truck(call, asked) }

  // A repair isn't judged by a well that can't run, unless the test needs the power off.
  claim if is_proving_a_repair(call) and result is :measure(asked) {
    power is :on or asked.condition is :isolated | :lifted
  }

  // He's never asked to power a pump that's out of the well.
  claim if call.is_lifted and asked_for(result) is some(asked) { asked.condition is not :live }
  claim if call.is_lifted { result is not :energize(_) | :energize_to_ask(_) | :ask(_) }

  // **Lifting.** No worthwhile surface check is left that he has the tools for, however long it is.
  claim if result is :lift {
    every each in known.tests {
      if each.condition is not :lifted and is_on_truck(call, each) and is_untried(call, each) {
        odds.weigh(known, call.evidence).gain(known, each.name) < 50_000
      }
    }
  }

  claim if result is :lift { odds.weigh(known, call.evidence).down_share() >= 0.8 }

  // **Choice.** His tools come first. Then testing goes on until the readings have settled it.
  claim (result is :list_tools) == (call.tools is none)
  claim if call.tools is not none and call.repair is none and call.trial is none {
    rated = odds.weigh(known, call.evidence)
    if leaves_no_doubt(rated) {
      result is :conclude
    } else {
      is_right_choice(result, rate_tests(known, rated), call, power, rated.down_share() >= 0.8)
    }
  }

  // **Checking.** After a repair, the pump goes back if it's out.
  claim if call.tools is not none and call.repair is not none and call.is_lifted {
    if power is :off { result is :lower } else { result is :isolate }
  }

  // Then the check is asked for if he can do it, and nothing else is.
  claim if call.tools is not none and call.repair is some(repair) and not call.is_lifted {
    any fault in known.faults {
      fault.name == repair.fault
        and if repair.check is :awaited and is_on_truck(call, fault.check_test) {
          leads_to_check(result, fault.check_test, power)
        } else {
          result is :judge_repair(judged, _) and identical(judged, fault)
        }
    }
  }

  // A repair is judged by its own check.
  claim if result is :judge_repair(fault, check) {
    call.repair is some(repair) and repair.fault == fault.name and repair.check == check
  }

  // **Trial.** It has steps of its own, and no others.
  claim if call.tools is not none and call.trial is not none {
    is_right_trial_step(result, known, call, power)
  }

  claim if result is :energize_to_ask(_) | :ask(_) | :judge_trial { call.trial is not none }

  if call.tools is none { return :list_tools }
  if call.trial is not none { return trial_step(known, call, power) }
  if call.repair is some(repair) and call.repaired_fault(known) is some(fault) {
    if call.is_lifted {
      return if power is :off { :lower } else { :isolate }
    }

    // The check is asked for even if his time has run out, since the job isn't done without it.
    can_check = repair.check is :awaited and call.has_tools_for(fault.check_test)
    return if can_check {
      request_after_repair(fault.check_test, power)
    } else {
      :judge_repair(fault, repair.check)
    }
  }

  weighed = odds.weigh(known, call.evidence)
  if is_settled(weighed) { return :conclude }
  choose(rate_tests(known, weighed), call, power, is_likely_down(weighed))
}

// The isolated tests come first, since all the rest needs the well running. Like a check, a retest
// is asked for even if his time has run out.
fn trial_step(known: FaultTable, call: Call, power: Power) -> Step {
  claim is_right_trial_step(result, known, call, power)

  if trial.test_items(known, call).any(it => it.is_bad) { return :judge_trial }
  due = trial.tests(known, call)
    .filter(it => call.is_due_in_trial(it.name) and call.has_tools_for(it))
  prove every each in due {
    needs_retest(call, each) and any listed in known.tests { identical(listed, each) }
  }

  prove every each in known.tests {
    if needs_retest(call, each) {
      any it in due { identical(it, each) }
    }
  }

  if due.first_where(it => it.needs_power_off()) is some(wanted) { return request(wanted, power) }
  if trial.symptoms(known).first_where(it => call.is_due_in_trial(it.name)) is some(symptom) {
    return if power is :on { :ask(symptom) } else { :energize_to_ask(symptom) }
  }

  if trial.symptom_items(known, call).any(it => it.is_bad) { return :judge_trial }
  wanted = due.first() else return :judge_trial
  request_after_repair(wanted, power)
}

// He's never sent to cut the power for nothing: once it's off, there's work that needed that.
pub proof fn isolating_is_needed(known: FaultTable, call: Call, power: Power) {
  claim if next_step(known, call, power) is :isolate {
    then = next_step(known, with_power_cut(call), :off)
    power is not :off
      and (then is :lift | :lower
        or (then is :measure(asked) and asked.condition is :isolated | :lifted))
  }
}

// A step that may tell him to switch is the same once that has cancelled his confirmation.
pub proof fn cancelling_keeps_the_step(known: FaultTable, call: Call, power: Power) {
  claim if next_step(known, call, power) is :isolate
      | :energize(_)
      | :energize_to_ask(_)
      | :conclude
      | :judge_repair(_, _) {
    identical(next_step(known, call, :unconfirmed), next_step(known, call, power))
  }
}

pub fn is_likely_down(weighed: Odds) -> Bool { weighed.down_share() >= lift_share }

// What would let him do more tests that are worthwhile.
pub data Shortfall { tools: List<Text> = [], is_short_of_time: Bool = false }

pub fn shortfall(known: FaultTable, call: Call, weighed: Odds) -> Shortfall {
  // Every tool that he lacks for a worthwhile test is named.
  claim if not leaves_no_doubt(weighed) {
    every each in rate_tests(known, weighed) {
      if is_worthwhile(call, each) {
        every tool in each.test.tools {
          (call.tools is some(truck) and truck.has(tool)) or result.tools.has(tool)
        }
      }
    }
  }

  if is_settled(weighed) { return Shortfall {} }
  wanted = rate_tests(known, weighed).filter(it => it.is_worthwhile(call))
  prove every each in rate_tests(known, weighed) {
    if is_worthwhile(call, each) { is_among(wanted, each) }
  }

  needed = wanted.flat_map(it => it.test.tools)
  prove every each in wanted {
    every tool in each.test.tools { needed.has(tool) }
  }

  tools = needed.filter(name => not call.has_tool(name))
  named = Set.of(tools).keys()
  prove every tool in tools { named.has(tool) }
  Shortfall {
    tools: named,
    is_short_of_time: wanted.any(it => not call.has_time_for(it.test.minutes)),
  }
}

// If every listed fault is ruled out, no test has anything to tell either.
fn is_settled(weighed: Odds) -> Bool {
  weighed.suspects.is_empty()
    or weighed.suspects.any(it => it.fault.place is :surface and it.share >= settled_share)
}

fn rate_tests(known: FaultTable, weighed: Odds) -> List<Candidate> {
  // Every test in the table is a candidate, with its own gain.
  claim result.size == known.tests.size
  claim every i, each in known.tests {
    identical(result[i].test, each) and result[i].gain == weighed.gain(known, each.name)
  }

  known.tests.map(it => Candidate { test: it, gain: weighed.gain(known, it.name) })
}

fn choose(candidates: [Candidate], call: Call, power: Power, is_down: Bool) -> Step {
  claim is_right_choice(result, candidates, call, power, is_down)

  // The test is one that he can afford, and no other that he can afford tells more per
  // hour. While the power is cut, any that needs it off beats all that don't.
  claim if asked_for(result) is some(asked) {
    any best in candidates {
      identical(best.test, asked)
        and is_worthwhile_with_tools_and_time(call, best)
        and every other in candidates {
          if is_worthwhile_with_tools_and_time(call, other) { not beats(other, best, call) }
        }
    }
  }

  // He isn't told to stop or to lift while there's such a test.
  claim if result is :conclude | :lift {
    not any each in candidates { is_worthwhile_with_tools_and_time(call, each) }
  }

  // **Grouping.** The power stays off for as long as one of them needs it off.
  claim if any each in candidates {
    is_worthwhile_with_tools_and_time(call, each) and is_in_group(each, call)
  } {
    if power is :off {
      result is :measure(asked) and asked.condition is :isolated | :lifted
    } else {
      result is :isolate
    }
  }

  with_tools = candidates.filter(it => it.is_worthwhile(call) and call.has_tools_for(it.test))
  prove every each in with_tools {
    is_among(candidates, each) and is_worthwhile_with_tools(call, each)
  }

  prove if not with_tools.is_empty() { is_worthwhile_with_tools(call, with_tools[0]) }
  with_tools_and_time = with_tools.filter(it => call.has_time_for(it.test.minutes))
  prove every each in with_tools_and_time { is_worthwhile_with_tools_and_time(call, each) }
  prove every each in candidates {
    if is_worthwhile_with_tools_and_time(call, each) { is_among(with_tools_and_time, each) }
  }

  if best_of(with_tools_and_time, call) is some(best) {
    prove is_among(candidates, best) and is_worthwhile_with_tools_and_time(call, best)
    prove every other in candidates {
      if is_worthwhile_with_tools_and_time(call, other) { not beats(other, best, call) }
    }

    return request(best.test, power)
  }

  // A worthwhile check that he has no time for still holds up the lift.
  should_lift = is_down
    and not call.is_lifted
    and with_tools.is_empty()
    and call.has_time_for(call.lift_minutes)
  if not should_lift { :conclude } else if power is :off { :lift } else { :isolate }
}

// While the power is cut, the tests that need it off come first, so it's cut only once for them.
fn best_of(candidates: [Candidate], call: Call) -> Candidate? {
  claim (result is none) == candidates.is_empty()
  claim if result is some(best) {
    is_among(candidates, best) and every other in candidates { not beats(other, best, call) }
  }

  group = candidates.filter(it => call.is_power_cut and it.test.needs_power_off())
  group.max_by(it => it.gain_per_hour()) else candidates.max_by(it => it.gain_per_hour())
}

fn request(wanted: Test, power: Power) -> Step {
  if power.allows(wanted.condition) {
    :measure(wanted)
  } else if wanted.needs_power_off() {
    :isolate
  } else {
    :energize(wanted)
  }
}

// A repair may not show until the pump has run, so here even an anytime test needs the power on.
fn request_after_repair(wanted: Test, power: Power) -> Step {
  if wanted.needs_power_off() { return request(wanted, power) }
  if power is :on { :measure(wanted) } else { :energize(wanted) }
}

// This goes by the test alone, whatever tools and time he has.
fn Candidate.is_worthwhile(self, call: Call) -> Bool {
  @gain >= worthwhile_gain
    and not call.has_dealt_with(@test)
    and is_possible(@test.condition, call.is_lifted)
}

// A pump that's out of the well is never powered.
table is_possible(condition: Condition, is_lifted: Bool) -> Bool {
  :live   | true  => false
  :lifted | false => false
  _       | _     => true
}

fn Candidate.gain_per_hour(self) -> Int { @gain * 60 / @test.minutes }

// ## Terms for the claims, which share no code or constants with what they check

spec fn with_power_cut(call: Call) -> Call {
  var cut = copy call
  cut.is_power_cut = true
  cut
}

spec fn leaves_no_doubt(weighed: Odds) -> Bool {
  weighed.suspects.is_empty()
    or any suspect in weighed.suspects { suspect.fault.place is :surface and suspect.share >= 0.96 }
}

// The best test that he can do. Failing that, the lift if it's due, and otherwise the conclusion.
spec fn is_right_choice(
  step: Step,
  candidates: [Candidate],
  call: Call,
  power: Power,
  is_down: Bool,
) -> Bool {
  if any each in candidates { is_worthwhile_with_tools_and_time(call, each) } {
    any best in candidates {
      is_best(best, candidates, call) and leads_to(step, best.test, power)
    }
  } else if is_down and is_ready_to_lift(candidates, call) {
    if power is :off { step is :lift } else { step is :isolate }
  } else {
    step is :conclude
  }
}

spec fn is_best(best: Candidate, candidates: [Candidate], call: Call) -> Bool {
  is_worthwhile_with_tools_and_time(call, best) and every other in candidates {
    if is_worthwhile_with_tools_and_time(call, other) { not beats(other, best, call) }
  }
}

// The step is the test itself, or else the switching that it needs first.
spec fn leads_to(step: Step, wanted: Test, power: Power) -> Bool {
  if wanted.condition is :isolated | :lifted and power is not :off {
    step is :isolate
  } else if wanted.condition is :live and power is not :on {
    step is :energize(asked) and identical(asked, wanted)
  } else {
    step is :measure(asked) and identical(asked, wanted)
  }
}

// This is like leads_to, but a check that doesn't need the power off needs it on.
spec fn leads_to_check(step: Step, wanted: Test, power: Power) -> Bool {
  if wanted.condition is :anytime and power is not :on {
    step is :energize(asked) and identical(asked, wanted)
  } else {
    leads_to(step, wanted, power)
  }
}

spec fn is_proving_a_repair(call: Call) -> Bool {
  call.repair is not none or call.trial is not none
}

// The isolated tests, the symptoms and then the other tests, unless a bad answer cuts them short.
spec fn is_right_trial_step(step: Step, known: FaultTable, call: Call, power: Power) -> Bool {
  if trial.has_bad_reading(known, call) {
    step is :judge_trial
  } else if any each in known.tests {
    needs_retest(call, each) and each.condition is :isolated | :lifted
  } {
    any each in known.tests {
      needs_retest(call, each)
        and each.condition is :isolated | :lifted
        and leads_to(step, each, power)
    }
  } else if any each in known.symptoms { needs_asking(call, each) } {
    step is :ask(asked) | :energize_to_ask(asked)
      and (step is :ask(_)) == (power is :on)
      and any each in known.symptoms { each == asked and needs_asking(call, each) }
  } else if not trial.has_symptom_left(known, call)
      and any each in known.tests { needs_retest(call, each) } {
    step is :measure(asked) | :energize(asked)
      and (step is :measure(_)) == (power is :on)
      and any each in known.tests { identical(each, asked) and needs_retest(call, each) }
  } else {
    step is :judge_trial
  }
}

spec fn needs_retest(call: Call, wanted: Test) -> Bool {
  call.has_read_bad(wanted.name) and call.is_due_in_trial(wanted.name) and is_on_truck(call, wanted)
}

spec fn needs_asking(call: Call, symptom: Symptom) -> Bool {
  not symptom.is_history and call.is_due_in_trial(symptom.name)
}

spec fn is_ready_to_lift(candidates: [Candidate], call: Call) -> Bool {
  not call.is_lifted
    and is_in_time(call, call.lift_minutes)
    and every each in candidates { not is_worthwhile_with_tools(call, each) }
}

spec fn asked_for(step: Step) -> Test? {
  if step is :measure(asked) | :energize(asked) { asked } else { none }
}

spec fn is_on_truck(call: Call, wanted: Test) -> Bool {
  every tool in wanted.tools { call.tools is some(truck) and truck.has(tool) }
}

spec fn is_untried(call: Call, wanted: Test) -> Bool {
  not call.evidence.readings.has(wanted.name) and not call.skipped.has(wanted.name)
}

spec fn is_in_time(call: Call, minutes: Int) -> Bool {
  if call.minutes_left is some(left) { minutes <= left } else { true }
}

// It would tell enough, he hasn't dealt with it, and the pump is in the right place for it. Only
// the next two take in his tools and his time.
spec fn is_worthwhile(call: Call, candidate: Candidate) -> Bool {
  wanted = candidate.test
  candidate.gain >= 50_000
    and is_untried(call, wanted)
    and wanted.condition != if call.is_lifted { Condition.live } else { Condition.lifted }
}

spec fn is_worthwhile_with_tools(call: Call, candidate: Candidate) -> Bool {
  is_worthwhile(call, candidate) and is_on_truck(call, candidate.test)
}

spec fn is_worthwhile_with_tools_and_time(call: Call, candidate: Candidate) -> Bool {
  is_worthwhile_with_tools(call, candidate) and is_in_time(call, candidate.test.minutes)
}

spec fn is_among(candidates: [Candidate], wanted: Candidate) -> Bool {
  any each in candidates { identical(each, wanted) }
}

spec fn is_in_group(candidate: Candidate, call: Call) -> Bool {
  call.is_power_cut and candidate.test.condition is :isolated | :lifted
}

spec fn beats(a: Candidate, b: Candidate, call: Call) -> Bool {
  if is_in_group(a, call) != is_in_group(b, call) { return is_in_group(a, call) }
  a.gain * 60 / a.test.minutes > b.gain * 60 / b.test.minutes
}
