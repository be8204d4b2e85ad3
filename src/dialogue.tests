import /test/helpers/conversation { head, Conversation }
import /test/helpers/samples

fn small_after(lines: [Text]) -> Conversation { Conversation(samples.small, lines) }

test "nothing is asked for until he has listed his tools" {
  var dialogue = small_after([])
  expect dialogue.say("NEXT") == "TOOLS"
  expect dialogue.say("TOOLS meter") == "OK"
  expect dialogue.say("NEXT") == "ENERGIZE volts"
  expect dialogue.answer_text("POWER ON") == """
    TEST volts 5 min: Measure the supply
      Send READ volts and a number, or one of dead (from 0), normal (from 207). Or send SKIP volts.
    """
}

test "an isolated test is offered only while the power is confirmed off" {
  var dialogue = small_after(["TOOLS meter megger", "POWER ON"])
  expect dialogue.say("READ volts 240") == "ISOLATE"
  expect dialogue.say("NEXT") == "ISOLATE"
  expect dialogue.say("POWER OFF") == "TEST capacitor 10 min"
  expect dialogue.say("READ capacitor good") == "TEST insulation 20 min"
  expect dialogue.say("POWER ON") == "ISOLATE"
}

test "a reading that needed the power on cancels the confirmation, even if it's refused" {
  var dialogue = small_after(["TOOLS meter megger", "READ volts 240", "POWER OFF"])
  expect dialogue.say("NEXT") == "TEST capacitor 10 min"
  _ = dialogue.say(each("READ volts 241", "READ volts lots"))
  expect dialogue.say("NEXT") == "ISOLATE"
}

test "once he's told to switch on, an isolated test needs a new confirmation" {
  var dialogue = small_after(["TOOLS meter", "SKIP capacitor"])
  expect dialogue.say("POWER OFF") == "ENERGIZE volts"
  expect dialogue.say("NEXT") == "ENERGIZE volts"
  _ = dialogue.say("TOOLS meter megger")
  expect dialogue.say("SKIP volts") == "ISOLATE"
  expect dialogue.say("POWER OFF") == "TEST insulation 20 min"
}

test "being told to switch on for a repair's check cancels POWER OFF" {
  var dialogue = small_after(["TOOLS meter", "READ volts 240", "REPAIRED supply"])
  expect dialogue.say("POWER OFF") == "ENERGIZE volts"
  expect dialogue.say("REOPEN") == "ISOLATE"
}

test "once he's told to switch off, a live test needs a new confirmation" {
  var dialogue = small_after(["TOOLS megger"])
  expect dialogue.say("POWER ON") == "ISOLATE"
  _ = dialogue.say("TOOLS meter")
  expect dialogue.say("NEXT") == "ENERGIZE volts"
}

test "once a verdict has told him to switch off, a live test needs a new confirmation" {
  var guessed = small_after(["TOOLS"])
  expect guessed.say("POWER ON") == "UNSURE supply 38% surface"
  _ = guessed.say("TOOLS meter")
  expect guessed.say("NEXT") == "ENERGIZE volts"

  var failed = small_after(["TOOLS meter", "REPAIRED capacitor", "READ capacitor bad"])
  expect failed.say("POWER ON") == "NOTFIXED capacitor"
  _ = failed.say("SKIP capacitor")
  expect failed.say("REOPEN") == "ENERGIZE volts"
}

test "a verdict that calls for no repair cancels nothing" {
  (lines, verdict): (List<Text>, Text) = each(
    (["TOOLS megger", "READ insulation bad", "TIME 0"], "UNSURE motor 66% down"),
    (["TOOLS", "READ volts 0", "READ capacitor bad"], "NOFIT"),
    (["TOOLS meter", "REPAIRED supply", "READ volts 240"], "FIXED supply"),
    (["TOOLS meter", "REPAIRED supply", "SKIP volts"], "UNCHECKED supply"),
  )
  var dialogue = small_after(lines)
  expect dialogue.say("POWER ON") == verdict
  expect dialogue.power() is :on and not dialogue.answer_text("NEXT").contains("ISOLATE")
}

test "once he has switched on again, the tests that need the power off no longer come first" {
  var dialogue = small_after(["TOOLS meter"])
  expect dialogue.say("POWER OFF") == "TEST capacitor 10 min"
  expect dialogue.say("POWER ON") == "TEST volts 5 min"
  expect dialogue.say("POWER OFF") == "TEST capacitor 10 min"
  _ = dialogue.say("REPAIRED capacitor")
  expect dialogue.say("REOPEN") == "ENERGIZE volts"
}

test "a skipped test isn't asked for again, and leaves the odds as they were" {
  var dialogue = small_after(["TOOLS meter", "SYMPTOM hums no"])
  before = dialogue.answer_text("ODDS")
  expect dialogue.say("POWER ON") == "TEST volts 5 min"
  expect dialogue.say("SKIP volts") == "ISOLATE"
  expect dialogue.answer_text("ODDS") == before
}

test "a symptom that he withdraws is no evidence, and a test can't be given as a symptom" {
  var dialogue = small_after([])
  before = dialogue.answer_text("ODDS")
  _ = dialogue.say(each("SYMPTOM hums yes", "SYMPTOM hums no"))
  expect dialogue.answer_text("ODDS") != before
  expect dialogue.say("SYMPTOM hums unknown") == "OK"
  expect dialogue.say("SYMPTOM volts yes") == "ERR missing"
  expect dialogue.answer_text("ODDS") == before
}

// A clue's second figure is its chance under the other faults. For the capacitor's reading, only an
// unlisted fault gives it, so that's .05 × .1 / .715.
test "the dialogue ends with a cause and the readings that support it" {
  var dialogue = small_after(["TOOLS meter", "SYMPTOM hums no", "READ volts 238.5", "SKIP splice"])
  _ = dialogue.say("POWER OFF")
  expect dialogue.answer_text("READ capacitor bad") == """
    CAUSE capacitor 89% surface: Bad capacitor
      FOR capacitor bad: >99% with this fault, <1% without
      FOR volts normal (238.5): >99% with this fault, 46% without
      AGAINST hums no: 10% with this fault, 89% without
      UNLISTED 11%: A fault that isn't in the table
      FIX: Replace the capacitor
      Then send REPAIRED capacitor, for a check of the repair.
    """
}

test "once a fault at the surface is nearly certain, no more tests are asked for" {
  var dialogue = small_after(["TOOLS meter megger", "POWER OFF"])
  expect dialogue.say("READ volts 0") == "CAUSE supply 99% surface"
}

test "with no time or tool for a test, the best guess is marked as unsure" {
  var dialogue = small_after(["TOOLS meter", "TIME 4"])
  expect dialogue.answer_text("POWER OFF") == """
    UNSURE supply 38% surface: No supply
      ALSO capacitor 28% surface: Bad capacitor
      ALSO motor 19% down: Burnt motor
      ALSO splice 10% down: Wet splice
      UNLISTED 5%: A fault that isn't in the table
      LACKING megger: A worthwhile test needs this tool.
      SHORT: A worthwhile test needs more TIME.
      FIX: Reset the breaker
      Then send REPAIRED supply, for a check of the repair.
    """
}

test "readings that rule out every fault fit none, until one is corrected" {
  var dialogue = small_after(["TOOLS meter megger", "READ volts 240", "READ capacitor good"])
  expect dialogue.answer_text("READ insulation good") == """
    NOFIT: The readings fit no listed fault.
      NOT supply: Ruled out by volts normal (240)
      NOT capacitor: Ruled out by capacitor good
      NOT motor: Ruled out by insulation good
      NOT splice: Ruled out by insulation good
    """
  expect dialogue.say("READ volts 24") == "CAUSE supply 99% surface"
}

test "once every fault is ruled out he's told so, though tests are left" {
  var dialogue = small_after(["TOOLS meter megger", "POWER OFF", "READ capacitor bad"])
  expect dialogue.say("READ volts 0") == "NOFIT"
}

test "the last fault standing isn't blamed if it fits badly" {
  var dialogue = Conversation(
    samples.small.replace("capacitor bad 100", "capacitor bad 99 good 1"),
    ["TOOLS", "READ volts 240", "READ capacitor good"],
  )
  expect dialogue.answer_text("READ insulation good").starts_with("""
    NOFIT: The readings fit no listed fault.
      UNLIKELY capacitor 7% surface: Bad capacitor
    """)
}

const rare_fuse: Str = """
  test volts 5 live: Measure the supply
    outcome dead 0
    outcome normal 100
  test gauge 5 anytime: Read the gauge
    outcome low 5
    outcome holding 95
  fault tank 999 surface: The tank has lost its air
    reads gauge low 90 holding 10
    fix: Recharge it
    check gauge holding
  fault fuse 1 surface: The fuse has blown
    reads volts dead 100
    fix: Replace it
    check volts normal
  """

test "a reading that's typical of a rare fault fits it" {
  var dialogue = Conversation(rare_fuse, ["TOOLS"])
  expect dialogue.answer_text("READ volts dead") == """
    UNSURE fuse 16% surface: The fuse has blown
      FOR volts dead: >99% with this fault, <1% without
      UNLISTED 84%: A fault that isn't in the table
      ISOLATE: Switch the pump's power off, lock it out and prove it dead.
      Then send POWER OFF, for the repair.
    """
}

// An unlisted fault reads dead 10% of the time.
test "a reading fits a rare fault only if that gives it more often than an unlisted one does" {
  (dead, verdict) = each((5, "NOFIT"), (10, "NOFIT"), (11, "UNSURE fuse 2% surface"))
  var dialogue =
    Conversation(rare_fuse.replace("dead 100", "dead {dead} normal {100 - dead}"), ["TOOLS"])
  expect dialogue.say("READ volts dead") == verdict
}

// An unlisted fault shows each symptom half the time, and .25 × 1 = .5 × .5.
test "a fault is compared with an unlisted one on all the readings together, and exactly" {
  (last_percent, verdict) = each((25, "NOFIT"), (26, "UNSURE fuse 2% surface"))
  var symptoms = "", rows = ""
  for i in 0..200 {
    symptoms.add("symptom s{i} 50: S\n")
    rows.add("shows s{i} {if i == 199 { last_percent } else if i < 100 { 100 } else { 25 }}\n")
  }

  fuse = rare_fuse.replace("dead 100", "dead 10 normal 90")
  var dialogue = Conversation("{symptoms}{fuse}\n{rows}")
  for i in 0..200 { _ = dialogue.say("SYMPTOM s{i}") }
  _ = dialogue.say("TOOLS")
  expect dialogue.say("READ volts dead") == verdict
}

test "the guess is the likeliest fault, though a rarer one fits, unless a repair rules that out" {
  rarer = "fault wire 1 surface: W\nreads volts dead 11 normal 89\nfix: X\ncheck volts normal"
  text = rare_fuse.replace("fuse 1", "fuse 5").replace("dead 100", "dead 5 normal 95")
  var dialogue = Conversation("{text}\n{rarer}", ["TOOLS"])
  expect dialogue.say("READ volts dead") == "UNSURE fuse 4% surface"
  dialogue.tell(["REPAIRED wire", "READ volts dead"])
  expect dialogue.say("REOPEN") == "NOFIT"
}

test "the pump is lifted with the power off, and then tested" {
  var dialogue = small_after(["TOOLS megger", "TIME 150", "LIFT 120", "READ insulation bad"])
  expect dialogue.say("NEXT") == "ISOLATE"
  expect dialogue.answer_text("POWER OFF") == """
    LIFT 120 min: The trouble is 98% likely to be down the well.
      FAULT motor 66% down: Burnt motor
      FOR insulation bad: >99% with this fault, 12% without
      ALSO splice 33% down: Wet splice
      Lift the pump, and then send PUMP UP.
    """
  expect dialogue.say("READ splice wet") == "ERR order"
  expect dialogue.say("PUMP UP") == "TEST splice 10 min"
  expect dialogue.say("PUMP UP") == "TEST splice 10 min"
  expect dialogue.call().minutes_left == 10
  expect dialogue.say("POWER ON") == "ISOLATE"
  expect dialogue.say("READ splice wet") == "CAUSE splice >99% down"
  expect dialogue.answer_text("POWER OFF").contains("FIX: Remake the splice")
}

test "the case for a lift is a fault down the well, even if one at the surface leads" {
  var text = "test t 5 anytime: T\noutcome good 100\noutcome bad 0\n"
  for head in ["fuse 12 surface", "d0 11 down"] + List.filled_by(7, i => "d{i + 1} 10 down") {
    text.add("fault {head}: F\nreads t bad 100\nfix: X\ncheck t good\n")
  }

  var dialogue = Conversation(text, ["TOOLS", "READ t bad"])
  expect dialogue.answer_text("POWER OFF").starts_with("""
    LIFT 180 min: The trouble is 87% likely to be down the well.
      FAULT d0 12% down: F
      FOR t bad: >99% with this fault, 95% without
      ALSO fuse 13% surface: F
      ALSO d1 11% down: F
    """)
}

test "the pump stays down if the trouble may well be at the surface" {
  var dialogue = Conversation(samples.small.replace("motor 20", "motor 100"), ["TOOLS"])
  expect dialogue.answer_text("POWER OFF")
    .ends_with("HOLD: Don't lift the pump yet. The trouble is only 58% likely to be down the well.")
}

test "the pump stays down if there's no time to lift it" {
  var dialogue = small_after(["TOOLS megger", "READ insulation bad", "TIME 179"])
  expect dialogue.answer_text("POWER OFF").ends_with(
    "HOLD: Don't lift the pump yet. There isn't TIME to finish the surface checks and lift it."
  )
  _ = dialogue.say("TIME 180")
  expect dialogue.say("NEXT") == "LIFT 180 min"
}

fn repaired_capacitor() -> Conversation {
  small_after(["TOOLS meter megger", "TIME 0", "SYMPTOM hums", "POWER OFF", "REPAIRED capacitor"])
}

test "a repair is checked, after the power has been confirmed again" {
  var dialogue = repaired_capacitor()
  expect dialogue.say("NEXT") == "ISOLATE"
  expect dialogue.say("POWER OFF") == "CHECK capacitor 10 min"
  expect dialogue.say("READ insulation good") == "ERR order"
  expect dialogue.answer_text("READ capacitor good") == """
    FIXED capacitor: Bad capacitor
      FOR hums yes: 90% with this fault, 11% without
      PASSED capacitor good
      Send TRIAL, to see whether the well works.
    """
}

test "a failed check clears the fault only once he says that the repair is sound" {
  var dialogue = repaired_capacitor()
  expect dialogue.say("READ capacitor bad") == "NOTFIXED capacitor"
  expect dialogue.answer_text("ODDS").contains("FAULT capacitor")
  expect dialogue.answer_text("REOPEN") == """
    NOFIT: The readings fit no listed fault.
      NOT supply: Ruled out by capacitor bad
      NOT capacitor: Already repaired
      NOT motor: Ruled out by capacitor bad
      NOT splice: Ruled out by capacitor bad
    """
  expect dialogue.say("SKIP capacitor") == "UNSURE supply 50% surface"
  expect not dialogue.answer_text("ODDS").contains("FAULT capacitor")
}

test "a failed check's reading replaces an earlier reading or skip of its test" {
  var dialogue = small_after(["TOOLS meter", each("READ volts 240", "SKIP volts")])
  dialogue.tell(["REPAIRED supply", "READ volts 3"])
  expect dialogue.answer_text("REOPEN").contains("NOT motor: Ruled out by volts dead (3)")
  expect dialogue.call().skipped.is_empty()
}

test "a pass is lost if its reading is corrected or withdrawn, or the repair is redone" {
  var dialogue = repaired_capacitor()
  expect dialogue.say("READ capacitor good") == "FIXED capacitor"
  (line, verdict) = each(
    ("READ capacitor bad", "NOTFIXED capacitor"),
    ("SKIP capacitor", "UNCHECKED capacitor"),
    ("REPAIRED capacitor", "ISOLATE"),
    ("REPAIRED motor", "ISOLATE"),
  )
  expect dialogue.say(line) == verdict
}

test "a fault that was cleared is a suspect again once he has redone its repair" {
  var dialogue = repaired_capacitor()
  before = dialogue.answer_text("ODDS")
  dialogue.tell(["READ capacitor bad", "REOPEN", "SKIP capacitor"])
  expect dialogue.say("REPAIRED nothing") == "ERR missing"
  expect not dialogue.answer_text("ODDS").contains("FAULT capacitor")
  _ = dialogue.say("REPAIRED capacitor")
  expect dialogue.answer_text("ODDS") == before

  // The hum was from before the repair.
  expect dialogue.say("REOPEN") == "UNSURE supply 38% surface"
  expect dialogue.answer_text("ODDS") == small_after([]).answer_text("ODDS")
}

test "a check that's skipped, or that he has no tool for, is neither a pass nor evidence" {
  var dialogue = repaired_capacitor()
  before = dialogue.answer_text("ODDS")
  _ = dialogue.say(each("SKIP capacitor", "TOOLS megger"))
  expect dialogue.say("POWER OFF") == "UNCHECKED capacitor"
  expect dialogue.answer_text("ODDS") == before
  _ = dialogue.say("REOPEN")
  expect dialogue.answer_text("ODDS") == small_after([]).answer_text("ODDS")
}

test "a reading from before the repair doesn't pass its check, and nor does a lifted pump" {
  var dialogue = small_after(["TOOLS meter", "READ volts 240", "PUMP UP"])
  expect dialogue.say("REPAIRED supply") == "ISOLATE"
  expect dialogue.say(each("READ volts 240", "SKIP volts")) == "ERR order"
  expect dialogue.say("PUMP DOWN") == "ENERGIZE volts"
  expect dialogue.say("PUMP UP") == "ISOLATE"
}

test "once he has repaired a lifted pump, he's told to lower it and check it, and not to lift it" {
  var dialogue = small_after(["TOOLS megger", "READ insulation bad", "POWER OFF", "PUMP UP"])
  expect dialogue.answer_text("READ splice wet").contains("Then send REPAIRED splice")
  expect dialogue.say("REPAIRED splice") == "ISOLATE"
  expect dialogue.say("POWER OFF") == "LOWER"
  expect dialogue.say("PUMP DOWN") == "CHECK insulation 20 min"
  expect dialogue.say("READ insulation good") == "FIXED splice"
}

test "after a lift, the power isn't taken to be still on" {
  var dialogue = small_after(["TOOLS meter"])
  expect dialogue.say("POWER ON") == "TEST volts 5 min"
  _ = dialogue.say("PUMP UP")
  expect dialogue.say("PUMP DOWN") == "ENERGIZE volts"
}

test "a fault isn't named as the cause just because it's the only one listed" {
  var dialogue = Conversation(samples.small.cut_text("fault capacitor").0, ["TOOLS meter"])
  expect dialogue.say("POWER ON") == "TEST volts 5 min"
  expect dialogue.say("SKIP volts") == "UNSURE supply 95% surface"
  expect dialogue.say("READ volts 0") == "CAUSE supply >99% surface"
}

test "a cause that's found by elimination is supported by the readings that eliminated the rest" {
  var text = ""
  for i in 0..40 {
    text.add("test t{i} 1 anytime: T\noutcome good 100\noutcome bad 0\n")
    text.add("fault f{i} 1 surface: F\nreads t{i} bad 100\nfix: X\ncheck t{i} good\n")
  }

  var dialogue = Conversation(text)
  for i in 1..40 { _ = dialogue.say("READ t{i} good") }
  _ = dialogue.say("TOOLS")
  expect dialogue.say("SKIP t0") == "CAUSE f0 97% surface"
  expect dialogue.answer_text("NEXT").count("FOR") == 39
}

// A hum makes the only listed fault unlikely, and doesn't rule it out.
const hardly_hums: Str = """
  symptom hums 50: It hums
  test volts 5 anytime: Measure the supply
    outcome dead 0
    outcome normal 100
  fault supply 1 surface: No supply
    shows hums 1
    reads volts dead 100
    fix: Reset the breaker
    check volts normal
  """

test "while a worthwhile test is left, he isn't told that nothing fits" {
  var dialogue = Conversation(hardly_hums, ["TOOLS", "SYMPTOM hums"])
  expect dialogue.answer_text("ODDS").contains("UNLISTED 72%")
  expect dialogue.say("NEXT") == "TEST volts 5 min"
  expect dialogue.say("SKIP volts") == "NOFIT"
}

// What the reply says that he's short of, such as "LACKING meter".
fn wants(reply: Reply) -> List<Text> {
  reply.details.map(line => head(line)).filter(it => it.starts_with("LACKING") or it == "SHORT")
}

test "he's told once of each tool that a worthwhile test needs, and of no other" {
  var dialogue = small_after(["TOOLS"])
  expect wants(dialogue.answer("NEXT")) == ["LACKING meter", "LACKING megger"]
  expect wants(dialogue.answer("SKIP insulation")) == ["LACKING meter"]
}

test "a lift, a misfit and an unchecked repair each name the tool that he lacks" {
  var lifting = Conversation(samples.small.replace("motor 20", "motor 900"), ["TOOLS megger"])
  expect lifting.say("SKIP insulation") == "ISOLATE"
  expect lifting.say("POWER OFF") == "LIFT 180 min"
  expect wants(lifting.answer("NEXT")) == ["LACKING meter"]

  var misfit =
    Conversation(hardly_hums.replace("anytime", "anytime meter"), ["TOOLS", "SYMPTOM hums"])
  expect misfit.say("NEXT") == "NOFIT"
  expect wants(misfit.answer("NEXT")) == ["LACKING meter"]

  var repaired = small_after(["TOOLS megger"])
  expect wants(repaired.answer("REPAIRED supply")) == ["LACKING meter"]
}

// ## The tests that have read bad

fn bad_tests(dialogue: Conversation) -> List<Text> {
  dialogue.call().bad_tests.map(it => it.keys().sorted()) else []
}

test "a test has read bad if it stood so at the first repair, or has since" {
  (lines, expected): (List<Text>, List<Text>) = each(
    (["READ volts 0", "READ insulation bad", "REPAIRED motor"], ["insulation", "volts"]),
    (["READ volts 0", "READ volts 240", "REPAIRED motor"], []),
    (["READ volts 0", "SKIP volts", "REPAIRED motor"], []),
    (["READ volts 0", "REPAIRED motor", "REOPEN", "READ volts 240"], ["volts"]),
    (["READ volts 0", "REPAIRED supply", "READ volts 240", "REOPEN"], ["volts"]),
    (["REPAIRED motor", "REOPEN", "READ volts 0", "SKIP volts", "REPAIRED motor"], ["volts"]),
    (["REPAIRED supply", "READ volts 0", "READ volts 240"], ["volts"]),
    (["SYMPTOM hums", "PUMP UP", "READ splice wet", "REPAIRED splice"], []),
  )
  expect bad_tests(small_after(lines)) == expected
}

test "a repair or a reading that's refused adds no test to those that have read bad" {
  var dialogue = small_after(["READ volts 0"])
  expect dialogue.say("REPAIRED nothing") == "ERR missing"
  dialogue.tell(["READ volts 240", "REPAIRED motor"])
  expect dialogue.say("READ capacitor bad") == "ERR order"
  expect bad_tests(dialogue) == []
}

test "a reading that fails one check isn't bad if it would pass another" {
  (outcome, expected): (Text, List<Text>) = each(("b", []), ("c", ["t"]))
  var dialogue = Conversation(samples.two_checks, ["TOOLS", "REPAIRED f"])
  expect dialogue.say("READ t {outcome}") == "NOTFIXED f"
  expect bad_tests(dialogue) == expected
}
