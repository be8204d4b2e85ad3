import random
import /test/helpers/conversation { head, submersible_after, Conversation }
import /test/helpers/samples { new_capacitor, new_motor, pick }
import ./power { Power }
import ./reply { Reply }
import ./wording

const symptom_names: List<Text> = ["no-water", "weak-flow", "trips", "short-cycles", "sputters"]
const all_absent: List<Text> = symptom_names.map(name => "GOOD {name} no")

// The reply's headline and details up to their colons, without the advice that ends it.
fn outline(reply: Reply) -> List<Text> {
  ([reply.headline] + reply.details[..reply.details.size - 1]).map(line => head(line))
}

// Says NO to each symptom of the sample as it's asked for, and returns what `say` does at the end.
fn five_noes(edit dialogue: Conversation) -> Text {
  var step = dialogue.say("NEXT")
  for name in symptom_names {
    expect step == "ASK {name}"
    step = dialogue.say("SYMPTOM {name} no")
  }

  step
}

fn checking_a_new_capacitor() -> Conversation {
  var dialogue = submersible_after([
    "SYMPTOM no-water yes",
    "SYMPTOM trips yes",
    "SYMPTOM storm yes",
    "TOOLS meter clamp megger",
    "POWER OFF",
    "READ capacitor 31",
    "REPAIRED start-capacitor",
  ])
  expect dialogue.say("POWER ON") == "CHECK amps 8 min"
  dialogue
}

fn trying_a_new_capacitor() -> Conversation {
  var dialogue = checking_a_new_capacitor()
  dialogue.tell(["READ amps 10.4"])
  expect dialogue.say("TRIAL") == "ASK no-water"
  dialogue
}

// ## Starting and ending

test "a trial needs a repair whose check stands passed" {
  var dialogue = checking_a_new_capacitor()
  lines: List<Text> = each(
    [],
    ["READ amps 40"],
    ["READ amps 10", "SKIP amps"],
    ["READ amps 10", "REPAIRED start-capacitor"],
    ["READ amps 10", "REOPEN"],
  )
  dialogue.tell(lines)
  before = copy dialogue.call()
  expect dialogue.say("TRIAL") == "ERR order" and dialogue.call() == before
}

test "FIXED tells him to send TRIAL, and HELP lists it" {
  var dialogue = checking_a_new_capacitor()
  fixed = dialogue.answer("READ amps 10.4")
  expect fixed.headline.starts_with("FIXED start-capacitor:")
  expect fixed.details.last() == "Send TRIAL, to see whether the well works."
  expect wording.help().details.any(line => line.starts_with("TRIAL "))
}

test "TRIAL goes on from the repair as REOPEN does, and during a trial only repeats the step" {
  var reopened = checking_a_new_capacitor(), dialogue = trying_a_new_capacitor()
  reopened.tell(["READ amps 10.4", "REOPEN"])
  expect dialogue.call().evidence == reopened.call().evidence
  expect dialogue.say("SYMPTOM no-water no") == "ASK weak-flow"
  expect dialogue.say("TRIAL") == "ASK weak-flow"
}

test "REOPEN, PUMP UP or REPAIRED ends a trial, and its answers stay as evidence" {
  var dialogue = trying_a_new_capacitor()
  expect dialogue.say("REPAIRED nothing") == "ERR missing"
  dialogue.tell(["POWER ON"])
  expect dialogue.say("SYMPTOM no-water yes") == "ASK weak-flow"
  odds = dialogue.answer("ODDS")
  dialogue.tell([each("REOPEN", "PUMP UP", "REPAIRED no-supply")])
  expect dialogue.answer("ODDS") == odds
  expect dialogue.say("TRIAL") == "ERR order" and dialogue.say("SYMPTOM trips no") == "OK"
}

test "a second trial starts with none of the first one's answers" {
  var dialogue = trying_a_new_capacitor()
  expect five_noes(edit dialogue) == "WORKING"
  dialogue.tell(["REPAIRED pressure-switch", "POWER ON", "READ switch-volts 240", "TRIAL"])
  expect five_noes(edit dialogue) == "WORKING"
}

// ## Symptoms

test "the well works once every symptom but the storm is found absent" {
  var dialogue = trying_a_new_capacitor()
  expect dialogue.answer("NEXT").headline == "ASK no-water: No water at all"
  expect five_noes(edit dialogue) == "WORKING"
  expect dialogue.answer("TRIAL").details == all_absent + ["Send CLOSE to end the call."]
  expect dialogue.say("TRIAL") == "WORKING"
}

test "a symptom that's still there in a trial leads on to the second fault" {
  var dialogue = trying_a_new_capacitor()
  dialogue.tell(["SYMPTOM no-water no", "SYMPTOM weak-flow no", "SYMPTOM trips no"])
  expect dialogue.say("SYMPTOM short-cycles yes") == "ASK sputters"
  expect outline(dialogue.answer("SYMPTOM sputters no")) == [
    "NOTWORKING",
    "GOOD no-water no",
    "GOOD weak-flow no",
    "GOOD trips no",
    "BAD short-cycles yes",
    "GOOD sputters no",
  ]
  expect dialogue.answer("NEXT").details.last() == "Send REOPEN to look for the fault."

  cause = outline(dialogue.answer("REOPEN"))
  expect cause[0] == "CAUSE waterlogged-tank 98% surface" and cause.has("ISOLATE")
}

test "his latest answer in a trial stands, and history has no say" {
  var dialogue = trying_a_new_capacitor()
  _ = five_noes(edit dialogue)
  expect dialogue.say("SYMPTOM storm yes") == "WORKING"
  expect dialogue.say("SYMPTOM trips yes") == "NOTWORKING"
  expect dialogue.say("SYMPTOM trips unknown") == "UNPROVEN"
  expect outline(dialogue.answer("NEXT"))[3] == "OPEN trips"
  expect dialogue.say("SYMPTOM trips no") == "WORKING"
}

test "a symptom that's sent with no answer is a YES, which UNDO can take back" {
  var dialogue = submersible_after(new_capacitor + ["READ amps 10.4", "TRIAL"])
  dialogue.tell(symptom_names[..4].map(name => "SYMPTOM {name} no"))
  expect outline(dialogue.answer("SYMPTOM sputters"))
    == ["NOTWORKING"] + all_absent[..4] + ["BAD sputters yes"]
  expect dialogue.say("UNDO") == "ASK sputters"
  expect dialogue.say("SYMPTOM sputters no") == "WORKING"
}

test "only a NO of a covered symptom has to wait for the power to be confirmed on" {
  var dialogue = trying_a_new_capacitor()
  expect dialogue.say("POWER OFF") == "ENERGIZE no-water" and dialogue.power() is :unconfirmed
  expect dialogue.say(each("SYMPTOM no-water no", "SYMPTOM sputters no")) == "ERR order"
  expect dialogue.say("SYMPTOM nothing no") == "ERR missing"
  expect dialogue.say("SYMPTOM storm no") == "ENERGIZE no-water"
  expect dialogue.say("SYMPTOM no-water unknown") == "ENERGIZE weak-flow"
  expect dialogue.say("SYMPTOM weak-flow yes") == "ENERGIZE trips"
  expect dialogue.say("POWER ON") == "ASK trips"
}

const not_running: Str = "ERR order The well has to be running to show that. If it is, send POWER ON and answer again. If not, send NEXT."

test "after a dropout, he's told how to answer the symptom that's still open" {
  var dialogue = trying_a_new_capacitor()
  for name in symptom_names[..4] { _ = dialogue.say("SYMPTOM {name} no") }

  expect dialogue.say("SYMPTOM sputters unknown") == "UNPROVEN"

  var resumed = dialogue.resumed()
  expect resumed.say("NEXT") == "UNPROVEN"
  expect resumed.answer("SYMPTOM sputters no") == Reply { headline: not_running }
  expect resumed.say("POWER ON") == "UNPROVEN"
  expect resumed.say("SYMPTOM sputters no") == "WORKING"
}

// ## Retests

fn with_a_new_motor() -> Conversation {
  var dialogue = submersible_after(new_motor)
  expect dialogue.say("READ amps 10") == "FIXED burnt-motor"
  dialogue
}

const all_open: List<Text> = symptom_names.map(name => "OPEN {name}")

test "a trial has the isolated tests, then the symptoms and then the rest, whatever time is left" {
  var dialogue = with_a_new_motor()
  dialogue.tell(["TIME 0"])
  expect dialogue.say("TRIAL") == "ISOLATE"
  expect dialogue.say("POWER OFF") == "RETEST insulation 15 min"
  expect dialogue.say("READ insulation 50") == "ENERGIZE no-water"
  expect dialogue.say("SYMPTOM no-water no") == "ERR order"
  _ = dialogue.say("POWER ON")
  expect five_noes(edit dialogue) == "RETEST tank-gauge 2 min"
  expect dialogue.say("POWER OFF") == "ENERGIZE tank-gauge"
  expect dialogue.say("POWER ON") == "RETEST tank-gauge 2 min"
  expect outline(dialogue.answer("READ tank-gauge 45"))
    == ["WORKING"]
      + all_absent
      + ["GOOD tank-gauge holding (45)", "GOOD amps normal (10)", "GOOD insulation sound (50)"]
}

test "once he has looked at the running well, an isolated retest needs a new confirmation" {
  var dialogue = with_a_new_motor()
  dialogue.tell(["TRIAL"])
  expect dialogue.say("POWER OFF") == "RETEST insulation 15 min"
  expect dialogue.say("SYMPTOM no-water no") == "ERR order"
  expect dialogue.say("NEXT") == "ISOLATE"
  expect dialogue.say("POWER OFF") == "RETEST insulation 15 min"
  expect dialogue.say("SYMPTOM trips yes") == "ISOLATE"
}

test "while an isolated retest is due, a NO gets the same refusal, even after POWER ON" {
  var dialogue = with_a_new_motor()
  dialogue.tell(["TRIAL", "POWER OFF"])
  expect dialogue.answer("SYMPTOM no-water no") == Reply { headline: not_running }
  expect dialogue.say("POWER ON") == "ISOLATE"
  expect dialogue.answer("SYMPTOM no-water no") == Reply { headline: not_running }
  expect dialogue.say("SKIP insulation") == "ENERGIZE no-water"
  expect dialogue.say("POWER ON") == "ASK no-water"
  expect dialogue.say("SYMPTOM no-water no") == "ASK weak-flow"
}

test "the isolated tests no longer come first once he has answered a trial's question" {
  (answer, step) = each(("unknown", "TEST insulation 15 min"), ("yes", "ENERGIZE switch-volts"))
  var dialogue = with_a_new_motor()
  dialogue.tell(["TRIAL", "POWER OFF", "SYMPTOM no-water {answer}"])
  expect dialogue.say("REOPEN") == step
}

test "history, UNKNOWN and a symptom outside a trial don't cancel POWER OFF" {
  var dialogue = with_a_new_motor()
  dialogue.tell(["POWER OFF", "SYMPTOM no-water no", "SYMPTOM trips yes"])
  for line in ["TRIAL", "SYMPTOM storm yes", "SYMPTOM storm no", "SYMPTOM sputters unknown"] {
    expect dialogue.say(line) == "RETEST insulation 15 min"
  }
}

test "a bad reading ends a trial's questions at once, until it's corrected" {
  var dialogue = with_a_new_motor()
  dialogue.tell(["TRIAL", "POWER OFF"])
  expect outline(dialogue.answer("READ insulation 0.1"))
    == ["NOTWORKING"]
      + all_open
      + ["OPEN tank-gauge", "GOOD amps normal (10)", "BAD insulation grounded (0.1)"]

  (line, step) = each(
    ("REOPEN", "TEST buried-cable 25 min"),
    ("READ insulation 50", "ENERGIZE no-water"),
    ("SKIP insulation", "ENERGIZE no-water"),
  )
  expect dialogue.say(line) == step
}

test "a YES takes the place of the retests of the running well, but not of the isolated ones" {
  var dialogue = with_a_new_motor()
  dialogue.tell(["TRIAL"])
  expect dialogue.say("SYMPTOM no-water yes") == "ISOLATE"
  dialogue.tell(["POWER OFF", "READ insulation 50", "POWER ON"])
  dialogue.tell(["SYMPTOM weak-flow no", "SYMPTOM trips no"])
  expect dialogue.say("SYMPTOM short-cycles no") == "ASK sputters"
  expect dialogue.say("SYMPTOM sputters no") == "NOTWORKING"
  expect dialogue.say("SYMPTOM no-water no") == "RETEST tank-gauge 2 min"
}

test "what he doesn't know, skips or lacks a tool for stays open in a trial" {
  var dialogue = with_a_new_motor()
  dialogue.tell(["TOOLS meter clamp"])
  expect dialogue.say("TRIAL") == "ASK no-water"
  expect dialogue.say("SYMPTOM no-water no") == "ASK weak-flow"

  var resumed = dialogue.resumed()
  expect resumed.say("NEXT") == "ENERGIZE weak-flow"
  resumed.tell(["POWER ON", "SYMPTOM weak-flow no", "SYMPTOM trips no", "SYMPTOM short-cycles no"])
  expect resumed.say("SYMPTOM sputters unknown") == "RETEST tank-gauge 2 min"
  expect outline(resumed.answer("SKIP tank-gauge"))
    == ["UNPROVEN"] + all_absent[..4] + [
      "OPEN sputters",
      "OPEN tank-gauge",
      "GOOD amps normal (10)",
      "OPEN insulation",
      "LACKING megger",
    ]
  resumed.tell(["TOOLS megger"])
  expect resumed.say("NEXT") == "ISOLATE"
}

test "a bad reading from before the trial is no answer, but one that comes unasked is" {
  var dialogue =
    submersible_after(["TOOLS meter tire-gauge", "POWER ON", "READ supply-volts 0", "POWER OFF"])
  dialogue.tell(["REPAIRED waterlogged-tank", "POWER OFF"])
  expect dialogue.say("READ tank-air 28") == "FIXED waterlogged-tank"
  expect dialogue.say("TRIAL") == "ENERGIZE no-water"
  _ = dialogue.say("POWER ON")
  expect outline(dialogue.answer("READ supply-volts 0"))
    == ["NOTWORKING"] + all_open + ["BAD supply-volts dead (0)"]
  expect dialogue.say("REOPEN") == "CAUSE no-supply 97% surface"

  dialogue.tell(["POWER OFF", "REPAIRED no-supply", "POWER ON", "READ supply-volts 240", "TRIAL"])
  expect five_noes(edit dialogue) == "WORKING"
  expect outline(dialogue.answer("NEXT")).last() == "GOOD supply-volts normal (240)"
}

test "a trial asks again for a good reading from before the latest repair" {
  var dialogue = submersible_after([
    "TOOLS meter clamp",
    "READ tank-gauge 0",
    "READ tank-gauge 40",
    "POWER ON",
    "READ switch-volts 0",
    "REPAIRED pressure-switch",
    "POWER ON",
    "READ switch-volts 240",
    "REPAIRED start-capacitor",
    "POWER ON",
    "READ amps 10",
    "TRIAL",
  ])
  expect five_noes(edit dialogue) == "RETEST switch-volts 5 min"
  expect outline(dialogue.answer("READ switch-volts 240"))
    == ["WORKING"] + all_absent + ["GOOD switch-volts present (240)"]
}

test "an unasked reading adds its test to a trial only if it's bad, and takes time as any does" {
  var dialogue = trying_a_new_capacitor()
  _ = five_noes(edit dialogue)
  dialogue.tell(["TIME 100", "READ flow nothing", "READ supply-volts 240"])
  expect dialogue.say("SKIP tank-air") == "WORKING"
  expect outline(dialogue.answer("NEXT")) == ["WORKING"] + all_absent
  expect dialogue.say("READ drop-pipe split") == "ERR order"
  expect dialogue.say("READ supply-volts 100") == "NOTWORKING"
  expect outline(dialogue.answer("SKIP supply-volts"))
    == ["UNPROVEN"] + all_absent + ["OPEN supply-volts"]
  expect dialogue.call().minutes_left == 80
}

test "an unasked good reading counts in a trial whatever the power" {
  var dialogue = with_a_new_motor()
  dialogue.tell(["TRIAL", each("POWER OFF", "NEXT"), "READ tank-gauge 45"])
  dialogue.tell(["POWER OFF", "READ insulation 50", "POWER ON"])
  expect five_noes(edit dialogue) == "WORKING"
}

test "a retest is good with any outcome that some check asks for" {
  var dialogue = Conversation(samples.two_checks)
  dialogue.tell(["TOOLS", "READ t c", "REPAIRED f", "READ t a", "TRIAL", "POWER ON", "READ t b"])
  expect outline(dialogue.answer("SYMPTOM hums no")) == ["WORKING", "GOOD hums no", "GOOD t b"]
}

test "a table with no symptom to look for can't show that the well works" {
  var dialogue = Conversation(
    each("", "symptom storm 5 history: S\n") + """
      test volts 5 live: Measure the supply
        outcome dead 0
        outcome normal 100
      fault fuse 1 surface: The fuse has blown
        reads volts dead 100
        fix: Replace it
        check volts normal
      """
  )
  dialogue.tell(["TOOLS", "READ volts dead", "REPAIRED fuse"])
  expect dialogue.say("READ volts normal") == "FIXED fuse"
  expect outline(dialogue.answer("TRIAL")) == ["UNPROVEN", "GOOD volts normal"]
  expect dialogue.say("REOPEN") == "NOFIT"

  misfit = dialogue.answer("SKIP volts")
  expect misfit.headline.starts_with("NOFIT") and misfit.details == ["NOT fuse: Already repaired"]
}

// ## A plain version, which goes only by what's said

type Model {
  power: Power = :unconfirmed,
  tools: List<Text> = [],
  has_repaired: Bool = false,
  suspect_tests: Set<Text> = Set(),  // Those that stand bad, or that have since the first repair.
  repaired: Text? = none,
  passed: (Text, Text)? = none,  // The check's test and outcome, while its pass stands.
  is_in_trial: Bool = false,
  answers: Map<Text, Text> = Map(),  // One that he has passed over is "open".
}

fn reads_bad(known: FaultTable, name: Str, outcome: Str) -> Bool {
  wanted = known.faults.filter(it => it.check_test.name == name).map(it => it.good_outcome)
  not wanted.is_empty() and not wanted.has(outcome)
}

fn Model.covers(self, known: FaultTable, symptom: Str) -> Bool {
  @is_in_trial and known.symptoms.any(it => it.name == symptom and not it.is_history)
}

fn Model.must_refuse(self, known: FaultTable, words: [Text]) -> Bool {
  match words {
    ["TRIAL"] => not @is_in_trial and @passed is none
    ["SYMPTOM", name, "no"] => @covers(known, name) and @power is not :on
    else => false
  }
}

// Whether he must have switched since his confirmation, to know what this line says.
fn Model.has_switched(self, known: FaultTable, words: [Text]) -> Bool {
  match words {
    ["READ", name, _] =>
      known.find_test(name) is some(tested) and not @power.allows(tested.condition)
    ["SYMPTOM", name, "yes" | "no"] => @covers(known, name) and @power is :off
    else => false
  }
}

fn Model.note(edit self, known: FaultTable, words: [Text]) {
  match words {
    ["POWER", state] => @power = if state == "ON" { :on } else { :off }
    ["TOOLS", ..] => @tools = words[1..]
    ["SYMPTOM", name, word] => @answers[name] = if word == "unknown" { "open" } else { word }
    ["READ", name, outcome] => @note_test(known, name, outcome)
    ["SKIP", name] => @note_test(known, name, "open")
    ["TRIAL"] => if @passed is some((name, outcome)) {
      @answers = Map.of_pairs([(name, outcome)])
      @go_on()
      @is_in_trial = true
    }
    ["REOPEN"] => @go_on()
    ["PUMP", "UP"] => {
      @go_on()
      if @power is :on { @power = :unconfirmed }
    }
    ["REPAIRED", name] => {
      @go_on()
      @repaired = name
      @has_repaired = true
      @power = :unconfirmed
    }
    else => {}
  }
}

fn Model.go_on(edit self) {
  @repaired = none
  @passed = none
  @is_in_trial = false
}

fn Model.note_test(edit self, known: FaultTable, name: Text, outcome: Text) {
  @answers[name] = outcome
  if outcome != "open" and reads_bad(known, name, outcome) {
    @suspect_tests.add(name)
  } else if not @has_repaired {
    @suspect_tests.swap_remove(name)
  }

  if @repaired is some(fault) {
    @passed = if known.find_fault(fault)?.good_outcome == outcome { (name, outcome) } else { none }
  }
}

// What `outline` should give for the next step of a trial.
fn Model.step(self, known: FaultTable) -> List<Text> {
  var lines = List<Text>(), lacking = List<Text>()
  var isolated = List<Text>(), questions = List<Text>(), others = List<Text>()
  var has_yes = false, has_bad_reading = false
  for symptom in known.symptoms.filter(it => not it.is_history) {
    name = symptom.name
    outcome = @answers.get(name) else "open"
    has_yes = has_yes or outcome == "yes"
    lines.push(line_for(name, outcome, outcome == "yes"))
    if not @answers.has(name) {
      questions.push(if @power is :on { "ASK {name}" } else { "ENERGIZE {name}" })
    }
  }

  has_a_symptom = not lines.is_empty()
  for tested in known.tests.filter(it => @suspect_tests.has(it.name)) {
    name = tested.name
    outcome = @answers.get(name) else "open"
    is_bad = outcome != "open" and reads_bad(known, name, outcome)
    has_bad_reading = has_bad_reading or is_bad
    lines.push(line_for(name, outcome, is_bad))
    missing = tested.tools.filter(tool => not @tools.has(tool))
    if outcome == "open" {
      for tool in missing { lacking.push_unique("LACKING {tool}") }
    }

    if @answers.has(name) or not missing.is_empty() { continue }
    retest = "RETEST {name} {tested.minutes} min"
    if tested.condition is :isolated {
      isolated.push(if @power is :off { retest } else { "ISOLATE" })
    } else {
      others.push(if @power is :on { retest } else { "ENERGIZE {name}" })
    }
  }

  if has_yes { others.clear() }
  if not has_bad_reading and (isolated + questions + others).first() is some(step) { return [step] }
  if has_yes or has_bad_reading { return ["NOTWORKING"] + lines + lacking }
  is_working = has_a_symptom and lines.all(line => line.starts_with("GOOD"))
  [if is_working { "WORKING" } else { "UNPROVEN" }] + lines + lacking
}

fn line_for(name: Str, outcome: Str, is_bad: Bool) -> Text {
  if outcome == "open" { return "OPEN {name}" }
  "{if is_bad { "BAD" } else { "GOOD" }} {name} {outcome}"
}

// What he might send after this step. He mostly does as he's told, and his repairs mostly pass.
fn next_line(known: FaultTable, step: Str, edit rng: random.Rng) -> Text {
  fault = known.faults[rng.below(known.faults.size)]
  tested = known.tests[rng.below(known.tests.size)]
  symptom = known.symptoms[rng.below(known.symptoms.size)].name
  any_reading = "READ {tested.name} {pick(edit rng, tested.outcomes)}"
  if rng.below(4) == 0 {
    return pick(edit rng, [
      any_reading,
      "SKIP {tested.name}",
      "SYMPTOM {symptom} {pick(edit rng, ["yes", "no", "unknown"])}",
      "POWER {pick(edit rng, ["ON", "OFF"])}",
      "TOOLS {pick(edit rng, ["", "meter", "meter clamp megger sounder tire-gauge"])}",
      pick(edit rng, [
        "TRIAL",
        "TIME 0",
        "REOPEN",
        "PUMP UP",
        "PUMP DOWN",
        "REPAIRED {fault.name}",
      ]),
    ])
  }

  match step.words().list() {
    ["ISOLATE"] => "POWER OFF"
    ["ENERGIZE", _] => "POWER ON"
    ["LOWER"] => "PUMP DOWN"
    ["FIXED", _] => "TRIAL"
    ["ASK", name] => "SYMPTOM {name} no"
    ["CHECK" | "RETEST", name, ..] => "READ {name} {known.faults.first_where(it => it.check_test.name == name)?.good_outcome else ""}"
    else => pick(edit rng, [any_reading, "REPAIRED {fault.name}"])
  }
}

// If the signal dropped now, a NO would be refused. Some command that the refusal names has to get
// him a step to take, or his answer accepted, since a verdict that's only repeated gets him
// nowhere.
fn expect_no_dead_end(dialogue: Conversation, symptom: Str) {
  var resumed = dialogue.resumed()
  refusal = resumed.answer("SYMPTOM {symptom} no")
  leads_on = ["POWER ON", "NEXT"].any(command => {
    var following = copy resumed
    refusal.headline.contains(command)
      and (following.say(command).cut(' ').0 is "ISOLATE" | "ENERGIZE" | "RETEST" | "ASK"
        or not following.say("SYMPTOM {symptom} no").starts_with("ERR"))
  })

  expect leads_on
  expect refusal == Reply { headline: not_running }
}

test "however he wanders, a trial's steps and verdicts are those of a plain version" (seed: u64) {
  var rng = random.new(seed)
  var dialogue = Conversation(
    if rng.below(2) == 0 { samples.submersible() } else { samples.random_table(edit rng) }
  )
  known = copy dialogue.known()
  var model = Model { tools: ["meter", "clamp", "megger"] }
  var step = dialogue.say("TOOLS meter clamp megger")
  for _ in 0..80 {
    line = next_line(known, step, edit rng)
    words = line.words().map(word => copy word)
    if model.has_switched(known, words) { model.power = :unconfirmed }

    reply = dialogue.answer(line)
    is_refused = reply.headline.starts_with("ERR")
    if words[0] is "TRIAL" | "SYMPTOM" { expect is_refused == model.must_refuse(known, words) }
    if is_refused { continue }
    model.note(known, words)
    step = head(reply.headline)
    if model.is_in_trial and words[0] is not "TOOLS" | "TIME" {
      expected = model.step(known)
      expect step == expected[0]
      expect expected.size == 1 or outline(reply) == expected
    } else {
      expect step.cut(' ').0 is not "ASK" | "RETEST" | "WORKING" | "NOTWORKING" | "UNPROVEN"
    }

    if step.starts_with("ENERGIZE") or reply.text().contains("ISOLATE") {
      model.power = :unconfirmed
    }

    expect dialogue.power() == model.power
    symptom = known.symptoms[rng.below(known.symptoms.size)].name
    if model.covers(known, symptom) { expect_no_dead_end(dialogue, symptom) }
  }
}
