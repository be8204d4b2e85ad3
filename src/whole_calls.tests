// Plays whole calls, mostly against the table that comes with the program, and watches only what's
// said.
import random
import /test/helpers/conversation { head, submersible_after, Conversation }
import /test/helpers/samples { lifted_motor, new_motor, opening, pick }
import ./fault_table { Chances, Fault, FaultTable }
import ./reply { Reply }

const full_truck: Str = "TOOLS meter clamp megger sounder tire-gauge"

fn first_two_words(line: Str) -> (Text, Text) {
  (first, rest) = head(line).cut(' ')
  (first, (rest else "").cut(' ').0)
}

fn likeliest(chances: Chances) -> Text {
  chances.entry_list().max_by(entry => entry.value)?.key else panic("there's an outcome")
}

// Plays a repairer who sends only what the last reply asked for, and gets this fault's typical
// readings. His repair shows only once the power is on, unless its check needs that off. Returns
// the first two words of each reply.
fn obey(take dialogue: Conversation, fault: Fault) -> List<(Text, Text)> {
  known = copy dialogue.known()
  var replies = List<(Text, Text)>()
  for symptom in known.symptoms {
    _ = dialogue.say("SYMPTOM {symptom.name} {likeliest(known.chances(fault, symptom.name))}")
  }

  _ = dialogue.say(full_truck)
  var line: Text = "NEXT", is_running = false
  for _ in 0..50 {
    (word, name) = first_two_words(dialogue.say(line))
    replies.push((word, name))
    if word is "ISOLATE" | "ENERGIZE" | "CAUSE" | "UNSURE" { is_running = word == "ENERGIZE" }
    line = match word {
      "ISOLATE" => "POWER OFF"
      "ENERGIZE" => "POWER ON"
      "TEST" => "READ {name} {likeliest(known.chances(fault, name))}"
      "LIFT" => "PUMP UP"
      "LOWER" => "PUMP DOWN"
      "CAUSE" | "UNSURE" => "REPAIRED {name}"
      "CHECK" if is_running or known.find_test(name)?.condition is some(:isolated) =>
        "READ {name} {fault.good_outcome}"
      "CHECK" => "READ {name} {likeliest(known.chances(fault, name))}"
      else => break
    }
  }

  replies
}

test "each fault's typical readings lead to it, with a lift only if it's down the well" {
  dialogue = submersible_after([])
  fault = dialogue.known().faults[each(0..10)]
  replies = obey(dialogue, fault)
  expect replies.has(("CAUSE", fault.name)) and replies.last() == ("FIXED", fault.name)
  expect replies.count(it => it.0 == "LIFT") == if fault.place is :down { 1 } else { 0 }
}

test "on any small table, doing as he's told ends the call, with one lift at most" (seed: u64) {
  var rng = random.new(seed)
  dialogue = Conversation(samples.random_table(edit rng))
  faults = dialogue.known().faults
  words = obey(dialogue, faults[rng.below(faults.size)]).map(it => it.0)
  expect words.last() is some("FIXED" | "NOFIT")
  expect words.count(word => word == "LIFT") <= 1
}

test "once he's told to switch on, skipping that test doesn't lead to lifting a live pump" {
  var dialogue = submersible_after([])
  for name in ["no-water", "trips"] { _ = dialogue.say("SYMPTOM {name} yes") }
  for name in ["weak-flow", "short-cycles", "sputters", "storm"] {
    _ = dialogue.say("SYMPTOM {name} no")
  }

  dialogue.tell([full_truck, "POWER OFF", "READ capacitor good", "READ windings shorted"])
  expect dialogue.say("READ buried-cable sound") == "ENERGIZE amps"
  expect dialogue.say("SKIP amps") == "ISOLATE"
  expect dialogue.say("POWER OFF") == "LIFT 180 min"
}

test "a check that found the supply dead isn't forgotten, and doesn't lead to a lift" {
  var dialogue = submersible_after([])
  for name in ["no-water", "trips", "storm"] { _ = dialogue.say("SYMPTOM {name} yes") }
  dialogue.tell([
    full_truck,
    "READ capacitor good",
    "READ windings open",
    "READ buried-cable sound",
  ])
  dialogue.tell(["SKIP amps", "REPAIRED no-supply", "POWER ON"])
  expect dialogue.say("READ supply-volts 0") == "NOTFIXED no-supply"
  expect dialogue.say("REOPEN") == "NOFIT"
  expect dialogue.say("POWER OFF") == "NOFIT"
}

// ## Repairs and the power

const isolate: Str = "ISOLATE: Switch the pump's power off, lock it out and prove it dead."

fn testing_a_live_switch() -> Conversation {
  submersible_after([
    "SYMPTOM no-water yes",
    "TOOLS meter clamp",
    "POWER ON",
    "READ switch-volts 0",
    "READ supply-volts 240",
  ])
}

test "he's told to isolate a live switch, and only then to replace it" {
  var dialogue = testing_a_live_switch()
  live = dialogue.answer("READ amps 0")
  expect head(live.headline) == "CAUSE pressure-switch >99% surface"
  expect live.details[..4].all(line => line.starts_with("FOR "))
  expect live.details[4..] == [isolate, "Then send POWER OFF, for the repair."]

  dead = dialogue.answer("POWER OFF")
  expect dead.headline == live.headline and dead.details[..4] == live.details[..4]
  expect dead.details[4..] == [
    "FIX: Replace the switch, and clear its nipple",
    "Then send REPAIRED pressure-switch, for a check of the repair.",
  ]

  var resumed = dialogue.resumed()
  expect resumed.answer("NEXT") == live
}

test "a best guess's fix, and the advice to redo a repair, wait for the power to be off" {
  var dialogue = testing_a_live_switch()
  _ = dialogue.say("READ amps 0")
  guess = dialogue.answer("SKIP supply-volts")
  expect head(guess.headline) == "UNSURE pressure-switch 60% surface"
  expect guess.details.has(isolate) and not guess.details.any(line => line.starts_with("FIX"))
  expect dialogue.say("REPAIRED pressure-switch") == "ENERGIZE switch-volts"

  _ = dialogue.say("POWER ON")
  failed = "FAILED switch-volts dead (0): It should be present."
  live = dialogue.answer("READ switch-volts 0")
  expect head(live.headline) == "NOTFIXED pressure-switch"
  expect live.details
    == [failed, isolate, "Then send POWER OFF, to redo the repair. Or if it's sound, send REOPEN."]
  expect dialogue.answer("POWER OFF") == Reply {
    headline: live.headline,
    details: [
      failed,
      "Redo the repair and send REPAIRED pressure-switch. Or if it's sound, send REOPEN.",
    ],
  }
}

test "a mended drop pipe is checked only once the pump has had power to fill the tank" {
  var dialogue = submersible_after([
    "TOOLS",
    "READ tank-gauge 0",
    "PUMP UP",
    "POWER OFF",
    "READ drop-pipe split",
    "REPAIRED split-pipe",
  ])
  expect dialogue.say("POWER OFF") == "LOWER"
  expect dialogue.say("PUMP DOWN") == "ENERGIZE tank-gauge"
  expect dialogue.say("POWER ON") == "CHECK tank-gauge 2 min"
  expect dialogue.say("READ tank-gauge 50") == "FIXED split-pipe"
}

test "a check that he reads without waiting for the power still counts" {
  var dialogue = submersible_after(["TOOLS sounder"])
  expect dialogue.say("REPAIRED low-water") == "ENERGIZE water-level"
  expect dialogue.say("READ water-level 40") == "FIXED low-water"
}

test "a pump that's put back with no REPAIRED counts as unrepaired" {
  var dialogue = submersible_after(lifted_motor)
  expect dialogue.say("PUMP DOWN") == "LIFT 180 min"
  expect dialogue.say("REPAIRED burnt-motor") == "ENERGIZE amps"
}

// ## Going on from a repair that passed its check

fn odds_of(edit dialogue: Conversation) -> List<Text> {
  dialogue.answer("ODDS").details.map(line => head(line))
}

// The capacitor's is the only reading here that the motor doesn't affect.
fn motor_fixed_without_a_megger() -> Conversation {
  var dialogue = submersible_after([
    "SYMPTOM no-water yes",
    "SYMPTOM trips yes",
    "TOOLS meter clamp",
    "POWER OFF",
    "READ capacitor 120",
    "READ windings 0.2",
    "POWER ON",
    "READ amps 40",
    "POWER OFF",
    "PUMP UP",
    "READ motor-alone faulty",
    "REPAIRED burnt-motor",
    "POWER OFF",
    "PUMP DOWN",
    "POWER ON",
  ])
  expect dialogue.say("READ amps 10") == "FIXED burnt-motor"
  dialogue
}

test "a new motor isn't lifted on the old one's readings" {
  var dialogue = motor_fixed_without_a_megger()
  expect dialogue.say("REOPEN") == "TEST tank-gauge 2 min"
  expect dialogue.call().evidence.readings.keys() == ["capacitor", "amps"]

  odds = odds_of(edit dialogue)
  expect odds[..2] == ["FAULT waterlogged-tank 46% surface", "FAULT split-pipe 19% down"]
  expect not odds.any(line => line.contains("burnt-motor"))
  expect dialogue.say("POWER OFF") == "TEST windings 12 min"
}

test "a new motor isn't blamed if he lifts it himself" {
  var dialogue = motor_fixed_without_a_megger()
  _ = dialogue.say("PUMP UP")
  expect dialogue.say("POWER OFF") == "TEST drop-pipe 10 min"
}

test "after a second repair, neither fault is a suspect, and the first one's check may go too" {
  var dialogue = motor_fixed_without_a_megger()
  dialogue.tell(["REPAIRED pressure-switch", "POWER ON"])
  expect dialogue.say("READ switch-volts 240") == "FIXED pressure-switch"
  expect dialogue.say("REOPEN") == "TEST tank-gauge 2 min"
  expect dialogue.call().evidence.readings.keys() == ["capacitor", "switch-volts"]

  odds = odds_of(edit dialogue)
  expect odds[..2] == ["FAULT waterlogged-tank 26% surface", "FAULT low-water 17% surface"]
  expect not odds.any(line => line.contains("burnt-motor") or line.contains("pressure-switch"))
}

test "a reading that the repaired fault doesn't affect still counts" {
  var dialogue = submersible_after([
    "TOOLS meter tire-gauge",
    "POWER ON",
    "READ supply-volts 0",
    "POWER OFF",
    "REPAIRED waterlogged-tank",
    "POWER OFF",
  ])
  expect dialogue.say("READ tank-air 28") == "FIXED waterlogged-tank"

  verdict = dialogue.answer("REOPEN")
  expect head(verdict.headline) == "CAUSE no-supply 97% surface"
  expect verdict.details.has("FIX: Trace the feed back to the breaker, and mend it")
}

test "a dropped reading takes its time again, and his skips and his time stay" {
  var dialogue = submersible_after([
    "TOOLS meter clamp",
    "TIME 100",
    "SKIP flow",
    "SKIP amps",
    "READ capacitor 31",
    "REPAIRED start-capacitor",
    "READ amps 10",
    "REOPEN",
  ])
  expect dialogue.call().skipped.keys() == ["flow"] and dialogue.call().minutes_left == 90
  dialogue.tell(["READ capacitor 120", "READ amps 11"])
  expect dialogue.call().minutes_left == 80
}

test "he hasn't gone on if he repairs the same fault, or one that isn't listed" {
  var dialogue = motor_fixed_without_a_megger()
  before = dialogue.answer("ODDS")
  expect dialogue.say("REPAIRED nothing") == "ERR missing"
  expect dialogue.say("NEXT") == "FIXED burnt-motor"
  expect dialogue.say("REPAIRED burnt-motor") == "ENERGIZE amps"
  expect dialogue.answer("ODDS") == before

  // The pass counts for nothing now, so it neither clears the motor nor stays as a reading.
  _ = dialogue.say("REOPEN")
  expect dialogue.call().evidence.cleared.is_empty()
  expect dialogue.call().evidence.readings.keys() == ["capacitor"]
}

test "a fault that he has gone on from is a suspect again once he has repaired it again" {
  var dialogue = motor_fixed_without_a_megger()
  dialogue.tell(["REOPEN", "SKIP amps"])
  expect not dialogue.answer("ODDS").text().contains("burnt-motor")
  _ = dialogue.say("REPAIRED burnt-motor")
  expect dialogue.answer("ODDS").text().contains("burnt-motor")
}

// ## Going on from a repair that wasn't checked

test "a new motor whose check he skipped isn't lifted on the old one's readings" {
  var dialogue = submersible_after(new_motor)
  expect dialogue.say("SKIP amps") == "UNCHECKED burnt-motor"
  expect dialogue.say("REOPEN") == "TEST amps 8 min"
  expect dialogue.call().evidence.readings.keys() == ["tank-gauge"]

  odds = odds_of(edit dialogue)
  expect odds[0] == "FAULT start-capacitor 21% surface" and odds.has("FAULT burnt-motor 10% down")
  expect dialogue.say("POWER OFF") == "TEST capacitor 10 min"
}

test "however he goes on from an unchecked repair, his skips and the bad tests stay" {
  left: List<Text> = each(
    [],
    ["TOOLS meter"],
    ["READ amps 10", "SKIP amps"],
    ["READ amps 40", "SKIP amps"],
    ["READ amps 40", "REPAIRED burnt-motor"],
  )
  going_on: Text = each("REOPEN", "PUMP UP", "REPAIRED waterlogged-tank")
  dialogue = submersible_after(["SKIP flow", "SYMPTOM storm no"] + new_motor + left + [going_on])
  expect dialogue.call().evidence.readings.keys() == ["tank-gauge"]
  expect dialogue.call().evidence.cleared.is_empty() and dialogue.call().skipped.keys() == ["flow"]
  expect ["tank-gauge", "amps", "insulation"].all(name => dialogue.call().has_read_bad(name))
}

test "going on from a failed check drops nothing, and nor does repairing the same fault again" {
  lines: List<Text> = each(
    ["READ amps 40", "REOPEN"],
    ["READ amps 40", "PUMP UP"],
    ["READ amps 40", "REPAIRED waterlogged-tank"],
    ["SKIP amps", "REPAIRED burnt-motor"],
  )
  expect submersible_after(new_motor + lines).call().evidence.readings
    == submersible_after(new_motor).call().evidence.readings
}

const two_repairs: List<Text> = opening + [
  "POWER OFF",
  "READ capacitor 130",
  "READ windings 0.2",
  "PUMP UP",
  "READ motor-alone faulty",
  "REPAIRED burnt-motor",
  "REPAIRED chafed-wire",
  "POWER OFF",
  "PUMP DOWN",
]

test "of two repairs in one lift, the first isn't blamed on the readings from before it" {
  var dialogue = submersible_after(two_repairs)
  expect dialogue.say("READ insulation 50") == "FIXED chafed-wire"
  _ = dialogue.say("REOPEN")

  odds = odds_of(edit dialogue)
  expect odds[0] == "FAULT pressure-switch 27% surface" and odds.has("FAULT burnt-motor 3% down")
}

test "of two repairs in one lift, the first is checked once he sends REPAIRED of it again" {
  var dialogue = submersible_after(two_repairs)
  expect dialogue.say("READ insulation 50") == "FIXED chafed-wire"
  expect dialogue.say("REPAIRED burnt-motor") == "ENERGIZE amps"
  expect dialogue.say("POWER ON") == "CHECK amps 8 min"
  expect dialogue.say("READ amps 10") == "FIXED burnt-motor"
  expect dialogue.say("TRIAL") == "ASK no-water"
}

// ## Wandering calls

// What the repairer knows from what he has said and been told.
type Notebook {
  is_off: Bool = false,
  is_lifted: Bool = false,
  tools: List<Text> = [],
  readings: Map<Text, Text> = Map(),
  skipped: Set<Text> = Set(),
  repaired: Text? = none,
  check_reading: Text? = none,
  mended: Set<Text> = Set(),  // The faults whose checks had passed when he went on.
}

fn Notebook.note(edit self, known: FaultTable, line: Str) {
  words = line.words().map(word => copy word)
  match words {
    ["POWER", state] => @is_off = state == "OFF"
    ["PUMP", "UP"] => {
      @go_on(known)
      @is_lifted = true
      @repaired = none
    }
    ["PUMP", "DOWN"] => @is_lifted = false
    ["TOOLS", ..] => @tools = words[1..]
    ["READ", _, outcome] if @repaired is not none => @check_reading = outcome
    ["SKIP", _] if @repaired is not none => @check_reading = none
    ["READ" | "SYMPTOM", name, outcome] => @write_down(name, outcome)
    ["SKIP", name] => {
      @readings.swap_remove(name)
      @skipped.add(name)
    }
    ["REPAIRED", name] => {
      if @repaired != name { @go_on(known) }
      @mended.swap_remove(name)
      @repaired = name
      @check_reading = none
      @is_off = false
    }
    ["REOPEN"] => {
      @go_on(known)
      if @repaired.take() is some(name)
          and known.find_fault(name) is some(fault)
          and @check_reading is some(outcome)
          and outcome != fault.good_outcome {
        @write_down(fault.check_test.name, outcome)
      }
    }
    else => {}
  }
}

fn Notebook.write_down(edit self, name: Str, outcome: Str) {
  @readings[name] = outcome
  @skipped.swap_remove(name)
}

fn Notebook.go_on(edit self, known: FaultTable) {
  if @repaired is some(name)
      and known.find_fault(name) is some(fault)
      and (@check_reading is none or @check_reading == fault.good_outcome) {
    for changed, _ in fault.effects { @readings.swap_remove(changed) }

    if @check_reading is some(outcome) {
      @mended.add(fault.name)
      @write_down(fault.check_test.name, outcome)
    }
  }
}

fn Notebook.judge(self, known: FaultTable, reply: Reply) {
  (word, name) = first_two_words(reply.headline)
  if calls_for_a_repair(reply) { expect @is_off }
  if word is "TEST" | "CHECK" | "ENERGIZE" {
    asked = known.find_test(name) else panic("no such test")
    expect asked.tools.all(tool => @tools.has(tool))
    if asked.condition is :isolated | :lifted { expect @is_off and word != "ENERGIZE" }
    if asked.condition is :live { expect not @is_lifted }
    if asked.condition is :lifted { expect @is_lifted }
    if @repaired is none { expect not @readings.has(name) and not @skipped.has(name) }
  } else if word == "LIFT" {
    expect @is_off and not @is_lifted and @repaired is none
    expect not @mended.has(first_two_words(reply.details[0]).1)
  } else if word == "LOWER" {
    expect @is_off and @is_lifted and @repaired is not none
  } else if word is "CAUSE" | "UNSURE" {
    fault = known.find_fault(name) else panic("no such fault")
    expect not @mended.has(name)
    for tested, outcome in @readings {
      expect known.chances(fault, tested).get(outcome) is some(percent) and percent > 0
    }
  } else if word == "FIXED" {
    expect @repaired == name and @check_reading == known.find_fault(name)?.good_outcome
  }
}

fn calls_for_a_repair(reply: Reply) -> Bool {
  reply.details.any(line => line.starts_with("FIX") or line.starts_with("Redo"))
}

test "however he wanders from what's asked, he's asked for nothing unsafe, impossible or done" (
  seed: u64,
) {
  var rng = random.new(seed)
  wander(samples.submersible(), edit rng)
}

test "on any small table, however he wanders, he's asked for nothing unsafe, impossible or done" (
  seed: u64,
) {
  var rng = random.new(seed)
  table_text = samples.random_table(edit rng)
  wander(table_text, edit rng)
}

fn wander(table_text: Str, edit rng: random.Rng) {
  var dialogue = Conversation(table_text), notebook = Notebook {}
  known = copy dialogue.known()
  fault = known.faults[rng.below(known.faults.size)]
  var word: Text = "TOOLS", name: Text = ""
  for _ in 0..50 {
    stray = known.tests[rng.below(known.tests.size)]
    obedient: Text = match word {
      "TOOLS" => full_truck
      "ISOLATE" => "POWER OFF"
      "ENERGIZE" => "POWER ON"
      "TEST" => "READ {name} {likeliest(known.chances(fault, name))}"
      "CHECK" => "READ {name} {pick(edit rng, known.usual[name].keys())}"
      "LIFT" => "PUMP UP"
      "LOWER" => "PUMP DOWN"
      "CAUSE" | "UNSURE" => "REPAIRED {name}"
      "FIXED" | "NOTFIXED" | "UNCHECKED" => "REOPEN"
      else => "NEXT"
    }

    strays: List<Text> = [
      "POWER ON",
      "POWER OFF",
      "PUMP UP",
      "PUMP DOWN",
      "TOOLS meter",
      "TIME 30",
      "TIME ANY",
      "REOPEN",
      "SYMPTOM {known.symptoms[rng.below(known.symptoms.size)].name} {pick(edit rng, ["yes", "no"])}",
      "SKIP {stray.name}",
      "SKIP {if word is "TEST" | "CHECK" | "ENERGIZE" { name } else { stray.name }}",
      "READ {stray.name} {pick(edit rng, stray.outcomes)}",
      "REPAIRED {fault.name}",
      "REPAIRED {known.faults[rng.below(known.faults.size)].name}",
    ]
    line = if rng.below(4) == 0 { pick(edit rng, strays) } else { obedient }
    reply = dialogue.answer(line)
    word = first_two_words(reply.headline).0
    name = first_two_words(reply.headline).1
    if word != "ERR" { notebook.note(known, line) }
    notebook.judge(known, reply)
    counted =
      dialogue.call().evidence.readings.map((seen, reading) => (copy seen, copy reading.outcome))
    expect Map.of_pairs(counted) == notebook.readings
    if word == "ENERGIZE" { notebook.is_off = false }
    if reply.details.has(isolate) {
      // If he did so now, he'd get the same verdict, with its advice.
      var isolated = copy dialogue
      advised = isolated.answer("POWER OFF")
      expect advised.headline == reply.headline and calls_for_a_repair(advised)
    }

    if word is "TEST" | "CHECK" and known.find_test(name)?.condition is some(:isolated | :lifted) {
      // If he reconnected now, he'd only have to confirm again to be back at this test.
      var resumed = dialogue.resumed()
      expect resumed.say("NEXT") == "ISOLATE"
      expect resumed.say("POWER OFF") == head(reply.headline)
    }
  }
}
