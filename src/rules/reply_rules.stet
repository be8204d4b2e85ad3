// What's claimed of every reply, whether it answers a command or UNDO. That includes what
// the other files here say of replies, and the rules for a cause, which only a reply gives.
import ../call { Call }
import ../dialogue { Dialogue }
import ../fault_table { FaultTable }
import ../odds
import ../planner { Step }
import ../power { Power }
import ../protocol { Command }
import ../reply { Reply }
import ../report
import ./power_rules
import ./repair_rules
import ./trial_rules

// The dialogue is as the reply left it. A reply that isn't a step is an OK or the odds.
pub spec fn hold(reply: Reply, after: Dialogue, is_step: Bool) -> Bool {
  power_rules.hold_for_reply(reply, after)
    and repair_rules.hold_for_reply(reply, after.call, is_step)
    and trial_rules.hold_for_reply(reply, after.known, after.call)
    and is_sound_diagnosis(reply, after.known, after.call)
    and if is_step {
      is_next_step(reply, after.known, after.call, after.confirmed.now)
    }
}

spec fn is_next_step(reply: Reply, known: FaultTable, call: Call, power: Power) -> Bool {
  // It's the planner's step for the call and the power as they now stand. So asking again gets the
  // same step, even once a confirmation has been cancelled by it.
  is_planned = is_worded_as(planner.next_step(known, call, power), reply, call)

  // If no fault fits, he's told so.
  tells_of_a_misfit = if call.tools is not none
      and call.repair is none
      and call.trial is none
      and odds.none_fits(known, call.evidence) {
    reply.says("NOFIT")
  }

  is_planned and tells_of_a_misfit
}

pub spec fn gets_a_step(command: Command, call: Call) -> Bool {
  if command is :symptom(_, _) { return call.trial is not none }
  command is not :tools(_) | :time(_) | :lift_time(_) | :odds
}

pub spec fn is_worded_as(step: Step, reply: Reply, call: Call) -> Bool {
  match step {
    :list_tools => reply.says("TOOLS")
    :isolate => reply.says("ISOLATE")
    :energize(wanted) => reply.says("ENERGIZE " + wanted.name + ":")
    :measure(wanted) if call.trial is not none => reply.names("RETEST", wanted.name)
    :measure(wanted) => reply.names(if call.repair is none { "TEST" } else { "CHECK" }, wanted.name)
    :lift => reply.says("LIFT")
    :lower => reply.says("LOWER")
    :conclude => reply.says("CAUSE") or reply.says("UNSURE") or reply.says("NOFIT")
    :judge_repair(_, _) => reply.says("FIXED") or reply.says("NOTFIXED") or reply.says("UNCHECKED")
    :energize_to_ask(symptom) => reply.says("ENERGIZE " + symptom.name + ":")
    :ask(symptom) => reply.says("ASK " + symptom.name + ":")
    :judge_trial => reply.says("WORKING") or reply.says("NOTWORKING") or reply.says("UNPROVEN")
  }
}

// No two kinds of step are worded alike.
pub proof fn headline_tells_the_step(step: Step, reply: Reply, call: Call) {
  require is_worded_as(step, reply, call)
  claim reply.says("ISOLATE") == (step is :isolate)
  claim reply.says("ENERGIZE") == (step is :energize(_) | :energize_to_ask(_))
  claim reply.says("LIFT") == (step is :lift)
  claim reply.says("LOWER") == (step is :lower)
  claim (reply.says("CAUSE") or reply.says("UNSURE") or reply.says("NOFIT")) == (step is :conclude)
  claim if reply.says("FIXED") { step is :judge_repair(_, _) }
  claim (reply.says("WORKING") or reply.says("NOTWORKING") or reply.says("UNPROVEN"))
    == (step is :judge_trial)
}

// A cause fits his readings, no repair has ruled out a cause or the reason for a lift, and NOFIT
// isn't said while a suspect explains the readings better than an unlisted fault.
pub spec fn is_sound_diagnosis(reply: Reply, known: FaultTable, call: Call) -> Bool {
  if reply.says("CAUSE") or reply.says("UNSURE") {
    report.names_the_likeliest(reply, known, call.evidence, odds.weigh(known, call.evidence))
  } else if reply.says("NOFIT") {
    every suspect in odds.weigh(known, call.evidence).suspects {
      not odds.explains_better(known, call.evidence, suspect.fault)
    }
  } else if reply.says("LIFT") {
    reply.details.first() is some(line) and any fault in known.faults {
      line.starts_with("FAULT " + fault.name + " ") and not call.evidence.cleared.has(fault.name)
    }
  } else {
    true
  }
}
