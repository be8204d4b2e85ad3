// Puts what the server has found into words.
import ./call { Call, Check }
import ./fault_table { Fault, FaultTable }
import ./finding
import ./odds { Evidence, Odds, Reading, Suspect }
import ./planner { Shortfall }
import ./power { Power }
import ./reply { Reply, Switch }
import ./trial { Item }
import ./wording

const cause_share = 0.8   // A fault that's less likely than this is only a best guess.
const rival_share = 0.05  // A fault that's at least this likely is named beside the cause.

pub fn conclusion(known: FaultTable, call: Call, power: Power) -> Reply {
  spec rated = odds.weigh(known, call.evidence)
  claim result.says("NOFIT")
    == (odds.none_fits(known, call.evidence)
      or (rated.unlisted > 0.5 and every suspect in rated.suspects {
        not odds.explains_better(known, call.evidence, suspect.fault)
      }))

  claim result.says("CAUSE") or result.says("UNSURE") or result.says("NOFIT")
  claim if not result.says("NOFIT") { names_the_likeliest(result, known, call.evidence, rated) }

  // It's the cause, and not just a guess, if it's 80% likely and some reading supports it.
  claim if not result.says("NOFIT") and rated.suspects.first() is some(first) {
    result.says("CAUSE")
      == (first.share >= 0.8
        and finding.clues(known, call.evidence, first.fault).any(clue => clue.supports()))
  }

  // He's told to hold, and not how to fix it, if that would mean lifting the pump.
  claim if not result.says("NOFIT")
      and rated.suspects.first() is some(first)
      and first.fault.place is :down
      and not call.is_lifted {
    gives_no_orders(result.details)
  }

  claim suits_the_power(result.details, result.switch, power)

  weighed = odds.weigh(known, call.evidence)
  lacking = shortfall_lines(planner.shortfall(known, call, weighed))
  cause = finding.likely_cause(known, call.evidence, weighed) else return Reply {
    headline: "NOFIT: The readings fit no listed fault.",
    details: misfit_lines(known, call.evidence, weighed) + lacking,
  }

  is_supported = finding.clues(known, call.evidence, cause.fault).any(clue => clue.supports())
  advice = advice_on(cause.fault, call, power, weighed)
  Reply {
    headline: "{if is_supported and cause.share >= cause_share { "CAUSE" } else { "UNSURE" }} {describe(cause)}",
    details: clue_lines(known, call.evidence, cause.fault)
      + rival_lines(weighed, cause.fault)
      + lacking
      + advice.lines,
    switch: advice.switch,
  }
}

// The fault in the headline is a listed one that could have given every reading, and none is
// likelier.
pub spec fn names_the_likeliest(
  reply: Reply,
  known: FaultTable,
  evidence: Evidence,
  weighed: Odds,
) -> Bool {
  weighed.suspects.first() is some(named)
    and (reply.names("CAUSE", named.fault.name) or reply.names("UNSURE", named.fault.name))
    and odds.could_give(known, named.fault, evidence)
    and not evidence.cleared.has(named.fault.name)
    and weighed.is_likeliest(named)
    and any fault in known.faults { identical(fault, named.fault) }
}

pub spec fn gives_no_orders(lines: [Text]) -> Bool {
  every line in lines {
    not line.starts_with("FIX") and not line.starts_with("Redo") and not line.starts_with("ISOLATE")
  }
}

// He's told to repair only while the power is confirmed off, and to isolate only while it isn't.
// The switch is set exactly when a line tells him to isolate.
spec fn suits_the_power(lines: [Text], switch: Switch?, power: Power) -> Bool {
  has_the_right_lines = every line in lines {
    if power is :off {
      not line.starts_with("ISOLATE")
    } else {
      not line.starts_with("FIX")
        and not line.starts_with("Redo")
        and (line == wording.isolate_line or not line.starts_with("ISOLATE"))
    }
  }

  has_the_right_lines
    and if any line in lines { line.starts_with("ISOLATE") } {
      switch is some(:off)
    } else {
      switch is none
    }
}

// The lines that end a verdict.
data Advice { lines: List<Text>, switch: Switch? = none }

// This takes the place of advice on a repair, until the power is confirmed off.
fn isolate_first(then: Text) -> Advice {
  Advice { lines: [wording.isolate_line, then], switch: :off }
}

// The repair of a fault down the well would mean lifting the pump, and only the planner says when.
fn advice_on(fault: Fault, call: Call, power: Power, weighed: Odds) -> Advice {
  claim suits_the_power(result.lines, result.switch, power)
  claim if fault.place is :down and not call.is_lifted { gives_no_orders(result.lines) }

  if fault.place is :surface or call.is_lifted {
    if power is not :off { return isolate_first("Then send POWER OFF, for the repair.") }
    return Advice {
      lines: ["FIX: {fault.fix}", "Then send REPAIRED {fault.name}, for a check of the repair."],
    }
  }

  reason: Text = if planner.is_likely_down(weighed) {
    "There isn't TIME to finish the surface checks and lift it."
  } else {
    "The trouble is only {percent(weighed.down_share())} likely to be down the well."
  }

  Advice { lines: ["HOLD: Don't lift the pump yet. {reason}"] }
}

// This gives the case for lifting, since that takes hours.
pub fn lift(known: FaultTable, call: Call) -> Reply {
  claim result.says("LIFT")

  // The fault that it's made from is a suspect, and is down the well.
  claim result.details.first() is some(line)
    and any suspect in odds.weigh(known, call.evidence).suspects {
      suspect.fault.place is :down and line.starts_with("FAULT " + suspect.fault.name + " ")
    }

  claim gives_no_orders(result.details)

  weighed = odds.weigh(known, call.evidence)
  leader = weighed.suspects.first_where(it => it.fault.place is :down)
    else panic("a listed fault is likely to be down the well")
  Reply {
    headline: "LIFT {call.lift_minutes} min: The trouble is {percent(weighed.down_share())} likely to be down the well.",
    details: ["FAULT {describe(leader)}"]
      + clue_lines(known, call.evidence, leader.fault)
      + rival_lines(weighed, leader.fault)
      + shortfall_lines(planner.shortfall(known, call, weighed))
      + ["Lift the pump, and then send PUMP UP."],
  }
}

pub fn repair(known: FaultTable, call: Call, power: Power, fault: Fault, check: Check) -> Reply {
  claim if check is :passed(_) { result.says("FIXED " + fault.name + ":") }
  claim result.says("FIXED") == (check is :passed(_))
  claim result.says("NOTFIXED") == (check is :failed(_))
  claim result.says("UNCHECKED") == (check is :awaited | :skipped)
  claim suits_the_power(result.details, result.switch, power)

  subject = "{fault.name}: {fault.description}"
  tested = fault.check_test
  match check {
    :passed(reading) => Reply {
      headline: "FIXED {subject}",
      details: clue_lines(known, call.evidence, fault) + [
        "PASSED {reading_text(tested.name, reading)}",
        "Send TRIAL, to see whether the well works.",
      ],
    }
    :failed(reading) => {
      advice = advice_to_redo(fault, power)
      Reply {
        headline: "NOTFIXED {subject}",
        details: ["FAILED {reading_text(tested.name, reading)}: It should be {fault.good_outcome}."]
          + advice.lines,
        switch: advice.switch,
      }
    }
    :awaited | :skipped => Reply {
      headline: "UNCHECKED {subject}",
      details: tested.tools
          .filter(name => not call.has_tool(name))
          .map(name => "LACKING {name}: The check needs this tool.")
        + ["Send REPAIRED {fault.name} again when you can check the repair."],
    }
  }
}

fn advice_to_redo(fault: Fault, power: Power) -> Advice {
  otherwise = "Or if it's sound, send REOPEN."
  if power is not :off {
    return isolate_first("Then send POWER OFF, to redo the repair. {otherwise}")
  }

  Advice { lines: ["Redo the repair and send REPAIRED {fault.name}. {otherwise}"] }
}

pub fn trial_verdict(known: FaultTable, call: Call) -> Reply {
  claim result.says("WORKING") == trial.is_all_good(known, call)
  claim result.says("NOTWORKING")
    == (trial.has_bad_reading(known, call) or trial.has_symptom_left(known, call))
  claim result.says("WORKING") or result.says("NOTWORKING") or result.says("UNPROVEN")
  claim gives_no_orders(result.details)

  lines = trial.items(known, call).map(item => item_line(item))
    + trial.lacking_tools(known, call).map(name => "LACKING {name}: A retest needs this tool.")
  match trial.verdict(known, call) {
    :working => Reply {
      headline: "WORKING: The well has passed its trial.",
      details: lines + ["Send CLOSE to end the call."],
    }
    :not_working => Reply {
      headline: "NOTWORKING: Something is still wrong with the well.",
      details: lines + ["Send REOPEN to look for the fault."],
    }
    :unproven => Reply {
      headline: "UNPROVEN: The trial found nothing wrong, but doesn't show that the well works.",
      details: lines + ["You can still answer anything that's OPEN, or send REOPEN or CLOSE."],
    }
  }
}

fn item_line(item: Item) -> Text {
  claim result.starts_with("GOOD") or result.starts_with("BAD") or result.starts_with("OPEN")

  answer = item.answer else return "OPEN {item.name}"
  "{if item.is_bad { "BAD" } else { "GOOD" }} {reading_text(item.name, answer)}"
}

fn clue_lines(known: FaultTable, evidence: Evidence, fault: Fault) -> List<Text> {
  claim gives_no_orders(result)

  finding.clues(known, evidence, fault).map(clue => {
    side = if clue.supports() { "FOR" } else { "AGAINST" }
    chances = "{percent(clue.with_fault)} with this fault, {percent(clue.without_fault)} without"
    "{side} {reading_text(clue.name, clue.reading)}: {chances}"
  })
}

fn rival_lines(weighed: Odds, named: Fault) -> List<Text> {
  claim gives_no_orders(result)

  rivals = weighed.suspects.filter(it => it.fault.name != named.name and it.share >= rival_share)
  var lines = rivals.map(rival => "ALSO {describe(rival)}")
  if weighed.unlisted >= rival_share { lines.push(unlisted_line(weighed)) }
  lines
}

fn misfit_lines(known: FaultTable, evidence: Evidence, weighed: Odds) -> List<Text> {
  claim gives_no_orders(result)

  var lines = weighed.suspects.map(suspect => "UNLIKELY {describe(suspect)}")
  for fault in known.faults {
    if finding.objection(known, evidence, fault) is some(name) {
      lines.push("NOT {fault.name}: Ruled out by {reading_text(name, evidence.readings[name])}")
    } else if evidence.cleared.has(fault.name) {
      lines.push("NOT {fault.name}: Already repaired")
    }
  }

  lines
}

fn shortfall_lines(shortfall: Shortfall) -> List<Text> {
  claim gives_no_orders(result)

  var lines = shortfall.tools.map(name => "LACKING {name}: A worthwhile test needs this tool.")
  if shortfall.is_short_of_time { lines.push("SHORT: A worthwhile test needs more TIME.") }
  lines
}

fn reading_text(name: Str, reading: Reading) -> Text {
  if reading.measured is some(number) {
    "{name} {reading.outcome} ({number})"
  } else {
    "{name} {reading.outcome}"
  }
}

pub fn odds_list(weighed: Odds) -> Reply {
  claim result.headline == "ODDS" and gives_no_orders(result.details)

  listed = weighed.suspects.map(suspect => "FAULT {describe(suspect)}")
  Reply { headline: "ODDS", details: listed + [unlisted_line(weighed)] }
}

fn describe(suspect: Suspect) -> Text {
  fault = suspect.fault
  "{fault.name} {percent(suspect.share)} {fault.place.name}: {fault.description}"
}

fn unlisted_line(weighed: Odds) -> Text {
  "UNLISTED {percent(weighed.unlisted)}: A fault that isn't in the table"
}

// Rounding never makes a share look certain or impossible.
fn percent(share: F64) -> Text {
  if share < 0.01 { "<1%" } else if share > 0.99 { ">99%" } else { "{(share * 100.0).round()}%" }
}

expect [0.004, 0.376, 0.996].map(share => percent(share)) == ["<1%", "38%", ">99%"]
