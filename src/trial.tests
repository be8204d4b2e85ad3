import ./dialogue { Dialogue }
import ./protocol
import ./reply { Reply }
import ./samples
import ./table_reader

const symptom_names: List<Text> = ["no-water", "weak-flow", "trips", "short-cycles", "sputters"]
const all_absent: List<Text> = symptom_names.map(name => "GOOD {name} no")

fn Dialogue.answer(edit self, line: Str) -> Reply {
  :command(command) = protocol.parse(line) else panic("{line} needs a connection")
  @respond(command) catch refusal { refusal.reply() }
}

// The reply's headline up to its colon, or a refusal's first two words.
fn Dialogue.say(edit self, line: Str) -> Text {
  headline = @answer(line).headline
  if headline.starts_with("ERR") { return headline.words().list()[..2].join(" ") }
  headline.cut(':').0
}

// The reply's headline and details up to their colons, without the advice that ends it.
fn Dialogue.verdict(edit self, line: Str) -> List<Text> {
  reply = @answer(line)
  ([reply.headline] + reply.details[..reply.details.size - 1]).map(it => copy it.cut(':').0)
}

// Sends lines that have to be accepted, and returns what `say` does for the last.
fn Dialogue.go(edit self, lines: [Str]) -> Text {
  var last = ""
  for line in lines {
    last = @say(line)
    expect not last.starts_with("ERR")
  }

  last
}

// Says NO to each symptom of the sample as it's asked for, and returns what `say` does at the end.
fn Dialogue.five_noes(edit self) -> Text {
  var step = @say("NEXT")
  for name in symptom_names {
    expect step == "ASK {name}"
    step = @say("SYMPTOM {name} no")
  }

  step
}

fn call_about(text: Str) -> Dialogue { Dialogue(table_reader.read(text), Call()) }

fn checking_a_new_capacitor() -> Dialogue {
  var dialogue = call_about(samples.submersible())
  step = dialogue.go([
    "SYMPTOM no-water yes",
    "SYMPTOM trips yes",
    "SYMPTOM storm yes",
    "TOOLS meter clamp megger",
    "POWER OFF",
    "READ capacitor 31",
    "REPAIRED start-capacitor",
    "POWER ON",
  ])
  expect step == "CHECK amps 8 min"
  dialogue
}

fn trying_a_new_capacitor() -> Dialogue {
  var dialogue = checking_a_new_capacitor()
  expect dialogue.go(["READ amps 10.4", "TRIAL"]) == "ASK no-water"
  dialogue
}

// ## Starting and ending

test "a trial needs a repair whose check stands passed" {
  var dialogue = checking_a_new_capacitor()
  lines: List<Str> = each(
    [],
    ["READ amps 40"],
    ["READ amps 10", "SKIP amps"],
    ["READ amps 10", "REPAIRED start-capacitor"],
    ["READ amps 10", "REOPEN"],
  )
  _ = dialogue.go(lines)
  before = dialogue.call
  expect dialogue.say("TRIAL") == "ERR order" and dialogue.call == before
}

test "it goes on from the repair as REOPEN does, and during one TRIAL only repeats the step" {
  var reopened = checking_a_new_capacitor(), dialogue = trying_a_new_capacitor()
  _ = reopened.go(["READ amps 10.4", "REOPEN"])
  expect dialogue.call.evidence == reopened.call.evidence
  expect dialogue.say("SYMPTOM no-water no") == "ASK weak-flow"
  expect dialogue.say("TRIAL") == "ASK weak-flow"
}

test "REOPEN, PUMP UP or REPAIRED ends it, and its answers stay as evidence" {
  var dialogue = trying_a_new_capacitor()
  expect dialogue.say("REPAIRED nothing") == "ERR missing"
  expect dialogue.go(["POWER ON", "SYMPTOM no-water yes"]) == "ASK weak-flow"
  odds = dialogue.answer("ODDS")
  _ = dialogue.go([each("REOPEN", "PUMP UP", "REPAIRED no-supply")])
  expect dialogue.answer("ODDS") == odds
  expect dialogue.say("TRIAL") == "ERR order" and dialogue.say("SYMPTOM trips no") == "OK"
}

test "the next trial starts afresh" {
  var dialogue = trying_a_new_capacitor()
  expect dialogue.five_noes() == "WORKING"
  _ = dialogue.go(["REPAIRED pressure-switch", "POWER ON", "READ switch-volts 240", "TRIAL"])
  expect dialogue.five_noes() == "WORKING"
}

// ## Symptoms

test "the well works once every symptom but the storm is found absent" {
  var dialogue = trying_a_new_capacitor()
  expect dialogue.answer("NEXT").headline == "ASK no-water: No water at all"
  expect dialogue.five_noes() == "WORKING"
  expect dialogue.answer("TRIAL").details == all_absent + ["Send CLOSE to end the call."]
  expect dialogue.say("TRIAL") == "WORKING"
}

test "a symptom that's still there leads on to the second fault" {
  var dialogue = trying_a_new_capacitor()
  _ = dialogue.go(["SYMPTOM no-water no", "SYMPTOM weak-flow no", "SYMPTOM trips no"])
  expect dialogue.say("SYMPTOM short-cycles yes") == "ASK sputters"
  expect dialogue.verdict("SYMPTOM sputters no") == [
    "NOTWORKING",
    "GOOD no-water no",
    "GOOD weak-flow no",
    "GOOD trips no",
    "BAD short-cycles yes",
    "GOOD sputters no",
  ]
  expect dialogue.answer("NEXT").details.last() == "Send REOPEN to look for the fault."

  cause = dialogue.verdict("REOPEN")
  expect cause[0] == "CAUSE waterlogged-tank 98% surface" and cause.has("ISOLATE")
}

test "his latest answer stands, and history has no say" {
  var dialogue = trying_a_new_capacitor()
  _ = dialogue.five_noes()
  expect dialogue.say("SYMPTOM storm yes") == "WORKING"
  expect dialogue.say("SYMPTOM trips yes") == "NOTWORKING"
  expect dialogue.say("SYMPTOM trips unknown") == "UNPROVEN"
  expect dialogue.verdict("NEXT")[3] == "OPEN trips"
  expect dialogue.say("SYMPTOM trips no") == "WORKING"
}

test "only a NO of a covered symptom has to wait for the power to be confirmed on" {
  var dialogue = trying_a_new_capacitor()
  expect dialogue.say("POWER OFF") == "ENERGIZE no-water" and dialogue.power is :unconfirmed
  expect dialogue.say(each("SYMPTOM no-water no", "SYMPTOM sputters no")) == "ERR order"
  expect dialogue.say("SYMPTOM nothing no") == "ERR missing"
  expect dialogue.say("SYMPTOM storm no") == "ENERGIZE no-water"
  expect dialogue.say("SYMPTOM no-water unknown") == "ENERGIZE weak-flow"
  expect dialogue.say("SYMPTOM weak-flow yes") == "ENERGIZE trips"
  expect dialogue.say("POWER ON") == "ASK trips"
}
