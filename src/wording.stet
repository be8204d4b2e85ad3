// Puts the server's answers and requests into words. Its findings are in report.stet.
import ./fault_table { FaultTable, Symptom, Test }
import ./protocol
import ./reply { Reply }

pub fn help() -> Reply {
  Reply {
    headline: "OK",
    details: protocol.commands.map(((form, purpose)) => "{form.pad_end(29)}{purpose}"),
  }
}

pub fn call_opened(code: Str, known: FaultTable) -> Reply {
  symptoms = known.symptoms.map(symptom => "SYMPTOM {symptom.name}: {symptom.description}")
  Reply { headline: "CALL {code}", details: symptoms + ["TOOLS {known.tools().join(" ")}".trim()] }
}

// A misspelled tool would silently rule tests out, so this points out the names that no test uses.
pub fn tools_noted(known: FaultTable, names: [Text]) -> Reply {
  used = known.tools()
  Reply {
    headline: "OK",
    details: names
      .filter(name => not used.has(name))
      .map(name => "UNUSED {name}: No test needs it."),
  }
}

// ## Steps

pub fn list_tools(known: FaultTable) -> Reply {
  Reply {
    headline: "TOOLS: Send TOOLS and what's on the truck.",
    details: known.tools().map(name => "TOOL {name}"),
  }
}

// This is a step's headline, and also a verdict's detail when a repair has to wait for it.
pub const isolate_line: Str = "ISOLATE: Switch the pump's power off, lock it out and prove it dead."

// This names no test, so that he isn't tempted to start on one.
pub fn isolate() -> Reply {
  Reply { headline: isolate_line, details: ["Then send POWER OFF."], switch: :off }
}

const switch_on_line: Str = "Remake any connections, get everyone clear and switch on."

pub fn energize(wanted: Test) -> Reply {
  claim result.says("ENERGIZE " + wanted.name + ":")

  Reply {
    headline: "ENERGIZE {wanted.name}: This test needs the power on.",
    details: [switch_on_line, "Then send POWER ON. Or send SKIP {wanted.name}."],
    switch: :on,
  }
}

pub fn energize_to_ask(symptom: Symptom) -> Reply {
  claim result.says("ENERGIZE " + symptom.name + ":")

  Reply {
    headline: "ENERGIZE {symptom.name}: The well has to be running, to look for this symptom.",
    details: [switch_on_line, "Then send POWER ON. Or send SYMPTOM {symptom.name} UNKNOWN."],
    switch: :on,
  }
}

pub fn ask(symptom: Symptom) -> Reply {
  claim result.says("ASK " + symptom.name + ":")

  Reply {
    headline: "ASK {symptom.name}: {symptom.description}",
    details: ["Send SYMPTOM {symptom.name} and YES, NO or UNKNOWN, as the well is now."],
  }
}

pub fn lower() -> Reply {
  Reply {
    headline: "LOWER: Put the pump back in the well, for the check of the repair.",
    details: ["Then send PUMP DOWN."],
  }
}

pub table Purpose | word: Str {
  finding         | "TEST"
  checking        | "CHECK"
  retesting       | "RETEST"
}

pub fn measure(wanted: Test, purpose: Purpose) -> Reply {
  claim match purpose {
    :finding => result.names("TEST", wanted.name)
    :checking => result.names("CHECK", wanted.name)
    :retesting => result.names("RETEST", wanted.name)
  }

  Reply {
    headline: "{purpose.word} {wanted.name} {wanted.minutes} min: {wanted.instruction}",
    details: ["Send READ {wanted.name} and {wanted.choices()}. Or send SKIP {wanted.name}."],
  }
}
