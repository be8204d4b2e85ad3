// Takes lines back, mostly in calls about the table that comes with the program.
import random
import /test/helpers/conversation { head, submersible_after, Conversation }
import /test/helpers/samples { new_capacitor, new_motor, opening, pick }
import ./call { Call }
import ./fault_table { FaultTable }
import ./reply { Reply }
import ./wording

// Sends UNDO, which has to name this line.
fn take_back(edit dialogue: Conversation, line: Str) -> Reply {
  reply = dialogue.answer("UNDO")
  expect reply.details.last() == "UNDONE {line}"
  reply
}

expect wording.help().details.any(line => line.starts_with("UNDO "))

test "a new call has nothing to take back, and his tools or POWER OFF can be" {
  var fresh = submersible_after([]), dialogue = submersible_after(opening)
  expect fresh.say("UNDO") == "ERR order"
  expect head(take_back(edit dialogue, "tools meter clamp megger").headline) == "TOOLS"
  _ = dialogue.say("TOOLS meter clamp megger")
  expect dialogue.say("POWER OFF") == "TEST capacitor 10 min"
  expect head(take_back(edit dialogue, "power off").headline) == "ISOLATE"
}

test "taking back REOPEN makes the fault that it ruled out a suspect again" {
  var dialogue = submersible_after(new_capacitor)
  expect dialogue.say("READ amps 20") == "NOTFIXED start-capacitor"
  _ = dialogue.say("REOPEN")
  expect not dialogue.answer("ODDS").text().contains("start-capacitor")
  expect head(take_back(edit dialogue, "reopen").headline) == "NOTFIXED start-capacitor"
  expect dialogue.answer("ODDS").details[0].starts_with("FAULT start-capacitor 97%")
}

test "a line that changed nothing is the one taken back, and is repeated in his own words" {
  (line, repeated) = each(
    (" Symptom\tTRIPS ", "symptom trips"),
    ("LIFT  0180", "lift 0180"),
    ("TIME Any", "time any"),
    ("PUMP DOWN", "pump down"),
    ("REOPEN", "reopen"),
  )
  var dialogue = submersible_after(opening + [line])
  _ = take_back(edit dialogue, repeated)
  expect dialogue.call() == submersible_after(opening).call()
}

test "UNDO passes over questions and refused lines, which give it nothing more to take back" {
  var dialogue = submersible_after(opening + ["SKIP flow"])
  passed_over = each("NEXT", "ODDS", "TRIAL", "READ amps lots", "REPAIRED nothing", "UNDO 2")
  _ = dialogue.say(passed_over)
  _ = take_back(edit dialogue, "skip flow")
  _ = dialogue.say(passed_over)
  expect dialogue.say("UNDO") == "ERR order"
    and dialogue.call() == submersible_after(opening).call()
}

// ## Carrying on from there

test "UNDO gives back a reading's time, and goes back only one line" {
  var dialogue = submersible_after(opening + ["TIME 10", "POWER OFF"])
  expect dialogue.say("READ  Capacitor 31") == "CAUSE start-capacitor 97% surface"
  undone = dialogue.answer("UNDO")
  expect head(undone.headline) == "TEST capacitor 10 min"
  expect dialogue.say("UNDO") == "ERR order"

  next = dialogue.answer("NEXT")
  expect undone == Reply { ..next, details: next.details + ["UNDONE read capacitor 31"] }
}

test "UNDO brings back a reading that was replaced or withdrawn" {
  var dialogue = submersible_after(opening + ["POWER OFF", "READ capacitor 31"])
  for slip in ["read capacitor 130", "skip capacitor"] {
    expect dialogue.say(slip) == "TEST windings 12 min"
    cause = take_back(edit dialogue, slip)
    expect head(cause.headline) == "CAUSE start-capacitor 97% surface"
    expect cause.details[0].starts_with("FOR capacitor weak (31):")
    expect cause.details.has("FIX: Replace the start capacitor and its relay")
  }
}

test "a REOPEN in place of TRIAL doesn't cost him the check, if he takes it back" {
  var dialogue = submersible_after(new_capacitor + ["READ amps 10.4"])
  expect dialogue.say("REOPEN") == "TEST tank-gauge 2 min"
  expect dialogue.say("TRIAL") == "ERR order"
  fixed = take_back(edit dialogue, "reopen")
  expect head(fixed.headline) == "FIXED start-capacitor"
  expect fixed.details[0].starts_with("FOR capacitor weak (31):")
  expect dialogue.say("TRIAL") == "ASK no-water"
}

test "UNDO brings back what he dropped by going on from an unchecked repair" {
  var dialogue = submersible_after(new_motor + ["SKIP amps", "REOPEN"])
  expect head(take_back(edit dialogue, "reopen").headline) == "UNCHECKED burnt-motor"
  expect dialogue.answer("ODDS").details[0].starts_with("FAULT burnt-motor >99%")
}

test "a stray PUMP UP that he takes back costs no time" {
  var dialogue = submersible_after(
    opening + [
      "READ tank-gauge 0",
      "POWER OFF",
      "READ windings 0.2",
      "READ insulation 0.1",
      "POWER ON",
      "READ amps 40",
      "TIME 200",
    ]
  )
  expect dialogue.say("POWER OFF") == "LIFT 180 min"
  expect dialogue.say("PUMP UP") == "TEST motor-alone 15 min"
  expect head(take_back(edit dialogue, "pump up").headline) == "LIFT 180 min"
}

test "a mistyped reading that he takes back adds no retest to a trial" {
  var dialogue = submersible_after(new_capacitor + ["READ amps 10.4", "TRIAL"])
  expect dialogue.say("READ supply-volts 24") == "NOTWORKING"
  expect head(take_back(edit dialogue, "read supply-volts 24").headline) == "ASK no-water"

  names = ["no-water", "weak-flow", "trips", "short-cycles", "sputters"]
  for name in names[..4] { _ = dialogue.say("SYMPTOM {name} no") }

  verdict = dialogue.answer("SYMPTOM sputters no")
  expect head(verdict.headline) == "WORKING"
  expect verdict.details == names.map(name => "GOOD {name} no") + ["Send CLOSE to end the call."]
}

// ## The power

test "taking back a line that may mean he switched on doesn't confirm that the power is off" {
  slip = each("power on", "read supply-volts 24", "repaired waterlogged-tank")
  var dialogue = submersible_after(opening + ["POWER OFF", slip])
  expect head(take_back(edit dialogue, slip).headline) == "ISOLATE"
  expect dialogue.say("POWER OFF") == "TEST capacitor 10 min"
}

test "UNDO brings back no POWER OFF once he has been told to switch on" {
  var dialogue = submersible_after(opening + ["SKIP tank-gauge", "POWER OFF"])
  expect dialogue.say("TOOLS clamp") == "OK"
  expect dialogue.say("NEXT") == "ENERGIZE amps"
  expect head(take_back(edit dialogue, "tools clamp").headline) == "ISOLATE"
}

test "UNDO brings back no POWER OFF after a trial's answer, even one that was refused" {
  var dialogue = submersible_after(new_motor + ["READ amps 10", "TRIAL", "POWER OFF", "TIME 100"])
  (answer, reply, undone) = each(
    ("SYMPTOM trips yes", "ISOLATE", "symptom trips yes"),
    ("SYMPTOM trips no", "ERR order", "time 100"),
  )
  expect dialogue.say(answer) == reply
  expect head(take_back(edit dialogue, undone).headline) == "ISOLATE"
  expect dialogue.say("POWER OFF") == "RETEST insulation 15 min"
  for line in ["SYMPTOM storm yes", "SYMPTOM sputters unknown"] {
    expect dialogue.say(line) == "RETEST insulation 15 min"
  }
}

test "UNDO doesn't tell him to make a repair on a confirmation from before ENERGIZE" {
  var dialogue = submersible_after(opening + ["POWER OFF", "READ capacitor 31"])
  expect dialogue.say("REPAIRED start-capacitor") == "ENERGIZE amps"
  cause = take_back(edit dialogue, "repaired start-capacitor")
  expect head(cause.headline) == "CAUSE start-capacitor 97% surface"
  expect cause.details.has(wording.isolate_line) and not cause.text().contains("FIX")
}

test "UNDO brings back no POWER OFF that a refused line has cancelled" {
  var dialogue = submersible_after(opening + ["POWER OFF", "TIME 100"])
  expect dialogue.say(each("READ amps lots", "READ apms 9", "REPAIRED nothing")).starts_with("ERR")
  expect head(take_back(edit dialogue, "time 100").headline) == "ISOLATE"
}

test "taking back a slip that ended a trial goes on with it, without his saying POWER ON twice" {
  var dialogue =
    submersible_after(new_capacitor + ["READ amps 10.4", "TRIAL", "SYMPTOM no-water no"])
  (slip, step) = each(
    ("pump up", "TEST tank-gauge 2 min"),
    ("repaired waterlogged-tank", "UNCHECKED waterlogged-tank"),
    ("repaired cut-cable", "ISOLATE"),
  )
  expect dialogue.say(slip) == step and dialogue.power() is :unconfirmed
  expect head(take_back(edit dialogue, slip).headline) == "ASK weak-flow"
}

test "UNDO brings back no POWER ON after ENERGIZE, or a refused line that would have cancelled it" {
  (slip, since, step) = each(
    ("power off", "ODDS", "ENERGIZE no-water"),
    ("pump up", "READ capacitor lots", "ENERGIZE no-water"),
    ("pump up", "REPAIRED nothing", "ENERGIZE no-water"),
    ("pump up", "READ amps lots", "ASK no-water"),
    ("pump up", "NEXT", "ASK no-water"),
  )
  var dialogue = submersible_after(new_capacitor + ["READ amps 10.4", "TRIAL", slip])
  _ = dialogue.say(since)
  expect head(take_back(edit dialogue, slip).headline) == step
}

// ## Wandering calls

// Half of his lines lead toward a trial, and the rest are slips.
fn next_line(known: FaultTable, call: Call, edit rng: random.Rng) -> Text {
  fault = known.faults[rng.below(known.faults.size)]
  tested = known.tests[rng.below(known.tests.size)]
  symptom = known.symptoms[rng.below(known.symptoms.size)]
  reading = "read {tested.name} {pick(edit rng, tested.outcomes + ["lots"])}"
  if rng.below(2) == 0 {
    return pick(edit rng, [
      reading,
      "skip {tested.name}",
      "symptom {symptom.name} {pick(edit rng, ["yes", "no", "unknown"])}",
      "repaired {pick(edit rng, [fault.name, "nothing"])}",
      pick(edit rng, ["power off", "power on"]),
      pick(edit rng, ["pump up", "pump down", "reopen", "trial"]),
      pick(edit rng, ["tools meter", "tools meter clamp megger", "time 300", "lift 20"]),
      pick(edit rng, ["next", "odds"]),
    ])
  }

  if call.trial is not none {
    return pick(edit rng, ["power on", "symptom {symptom.name} no"])
  }

  repaired = call.repaired_fault(known)
    else return pick(edit rng, ["power off", reading, "repaired {fault.name}"])
  pick(edit rng, ["pump down", "read {repaired.check_test.name} {repaired.good_outcome}", "trial"])
}

fn needs_power_off(known: FaultTable, reply: Reply) -> Bool {
  step = head(reply.headline)
  match step.words().list() {
    ["TEST" | "CHECK" | "RETEST", name, ..] =>
      known.find_test(name)?.condition is some(:isolated | :lifted)
    ["LIFT" | "LOWER", ..] => true
    else => reply.details.any(line => line.starts_with("FIX") or line.starts_with("Redo"))
  }
}

test "however he wanders, the call is as if he'd never sent what he took back, and he's safe" (
  seed: u64,
) {
  var rng = random.new(seed)
  fresh = Conversation(
    if rng.below(2) == 0 { samples.submersible() } else { samples.random_table(edit rng) }
  )
  known = fresh.known()
  var dialogue = copy fresh
  var standing: List<Text> = ["tools meter clamp megger"], can_undo = true
  var is_off = false   // Whether he has said so, with no word since of switching on.
  var was_off = false  // The same, before his latest line.
  _ = dialogue.say(standing[0])
  for _ in 0..60 {
    if rng.below(12) == 0 {
      dialogue = dialogue.resumed()
      is_off = false
    }

    line: Text = if rng.below(5) == 0 {
      "undo"
    } else {
      next_line(known, dialogue.call(), edit rng)
    }

    reply = dialogue.answer(line)
    is_refused = reply.headline.starts_with("ERR")
    if line == "undo" { expect is_refused != can_undo }
    if is_refused { continue }

    if line == "undo" {
      can_undo = false
      undone = standing.pop() else panic("he has sent a line")
      is_off = is_off and was_off

      var careful = copy fresh
      careful.tell(standing)
      expect dialogue.call() == careful.call()
      expect dialogue.power() is :unconfirmed or dialogue.power() == careful.power()
      next = dialogue.answer("next")
      expect reply == Reply { ..next, details: next.details + ["UNDONE {undone}"] }
    } else if line is not "next" | "odds" {
      standing.push(line)
      can_undo = true
      was_off = is_off
    }

    if line == "power off" { is_off = true }
    if line == "power on" or reply.headline.starts_with("ENERGIZE") { is_off = false }
    if needs_power_off(known, reply) { expect is_off }
  }
}
