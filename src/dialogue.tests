import /test/helpers/samples
import ./table_reader

fn Dialogue.say(edit self, line: Str) -> Text {
  reply = {
    :command(command, _) = protocol.parse(line) else panic("{line} needs a connection")
    @respond(command, line)
  } catch refusal {
    refusal.reply()
  }

  reply.text().trim_end()
}

// The first two words of the reply, such as "TEST volts".
fn Dialogue.ask(edit self, line: Str) -> Text {
  @say(line).lines()[0].cut(':').0.words().list().first_items(2).join(" ")
}

fn small_after(lines: [Str]) -> Dialogue {
  var dialogue = Dialogue(table_reader.read(samples.small), Call())
  for line in lines { expect not dialogue.say(line).starts_with("ERR") }
  dialogue
}

test "nothing is asked for until he has listed his tools" {
  var dialogue = small_after([])
  expect dialogue.ask("NEXT") == "TOOLS"
  expect dialogue.ask("TOOLS meter") == "OK"
  expect dialogue.ask("NEXT") == "ENERGIZE volts"
  expect dialogue.say("POWER ON") == """
    TEST volts 5 min: Measure the supply
      Send READ volts and a number, or one of dead (from 0), normal (from 207). Or send SKIP volts.
    """
}

test "an isolated test is offered only while the power is confirmed off" {
  var dialogue = small_after(["TOOLS meter megger", "POWER ON"])
  expect dialogue.ask("READ volts 240") == "ISOLATE"
  expect dialogue.ask("NEXT") == "ISOLATE"
  expect dialogue.ask("POWER OFF") == "TEST capacitor"
  expect dialogue.ask("READ capacitor good") == "TEST insulation"
  expect dialogue.ask("POWER ON") == "ISOLATE"
}

test "a reading that needed the power on cancels the confirmation, even if it's refused" {
  var dialogue = small_after(["TOOLS meter megger", "READ volts 240", "POWER OFF"])
  expect dialogue.ask("NEXT") == "TEST capacitor"
  _ = dialogue.say(each("READ volts 241", "READ volts lots"))
  expect dialogue.ask("NEXT") == "ISOLATE"
}

test "once he's told to switch on, an isolated test needs a new confirmation" {
  var dialogue = small_after(["TOOLS meter", "SKIP capacitor"])
  expect dialogue.ask("POWER OFF") == "ENERGIZE volts"
  expect dialogue.ask("NEXT") == "ENERGIZE volts"
  _ = dialogue.say("TOOLS meter megger")
  expect dialogue.ask("SKIP volts") == "ISOLATE"
  expect dialogue.ask("POWER OFF") == "TEST insulation"
}

test "being told to switch on for a repair's check cancels the confirmation too" {
  var dialogue = small_after(["TOOLS meter", "READ volts 240", "REPAIRED supply"])
  expect dialogue.ask("POWER OFF") == "ENERGIZE volts"
  expect dialogue.ask("REOPEN") == "ISOLATE"
}

test "once he's told to switch off, a live test needs a new confirmation" {
  var dialogue = small_after(["TOOLS megger"])
  expect dialogue.ask("POWER ON") == "ISOLATE"
  _ = dialogue.say("TOOLS meter")
  expect dialogue.ask("NEXT") == "ENERGIZE volts"
}

test "once a verdict has told him to switch off, a live test needs a new confirmation too" {
  var guessed = small_after(["TOOLS"])
  expect guessed.ask("POWER ON") == "UNSURE supply"
  _ = guessed.say("TOOLS meter")
  expect guessed.ask("NEXT") == "ENERGIZE volts"

  var failed = small_after(["TOOLS meter", "REPAIRED capacitor", "READ capacitor bad"])
  expect failed.ask("POWER ON") == "NOTFIXED capacitor"
  _ = failed.say("SKIP capacitor")
  expect failed.ask("REOPEN") == "ENERGIZE volts"
}

test "a verdict that calls for no repair cancels nothing" {
  (lines, verdict) = each(
    (["TOOLS megger", "READ insulation bad", "TIME 0"], "UNSURE motor"),
    (["TOOLS", "READ volts 0", "READ capacitor bad"], "NOFIT"),
    (["TOOLS meter", "REPAIRED supply", "READ volts 240"], "FIXED supply"),
    (["TOOLS meter", "REPAIRED supply", "SKIP volts"], "UNCHECKED supply"),
  )
  var dialogue = small_after(lines)
  expect dialogue.ask("POWER ON") == verdict
  expect dialogue.power is :on and not dialogue.say("NEXT").contains("ISOLATE")
}

test "once he has switched on again, the tests that need the power off no longer come first" {
  var dialogue = small_after(["TOOLS meter"])
  expect dialogue.ask("POWER OFF") == "TEST capacitor"
  expect dialogue.ask("POWER ON") == "TEST volts"
  expect dialogue.ask("POWER OFF") == "TEST capacitor"
  _ = dialogue.say("REPAIRED capacitor")
  expect dialogue.ask("REOPEN") == "ENERGIZE volts"
}

test "a skipped test isn't asked for again, and leaves the odds as they were" {
  var dialogue = small_after(["TOOLS meter", "SYMPTOM hums no"])
  before = dialogue.say("ODDS")
  expect dialogue.ask("POWER ON") == "TEST volts"
  expect dialogue.ask("SKIP volts") == "ISOLATE"
  expect dialogue.say("ODDS") == before
}

test "a symptom that he withdraws is no evidence, and a test can't be given as a symptom" {
  var dialogue = small_after([])
  before = dialogue.say("ODDS")
  _ = dialogue.say(each("SYMPTOM hums yes", "SYMPTOM hums no"))
  expect dialogue.say("ODDS") != before
  expect dialogue.ask("SYMPTOM hums unknown") == "OK"
  expect dialogue.ask("SYMPTOM volts yes") == "ERR missing"
  expect dialogue.say("ODDS") == before
}

// A clue's second figure is its chance under the other faults. For the capacitor's reading, only an
// unlisted fault gives it, so that's .05 × .1 / .715.
test "the dialogue ends with a cause and the readings that support it" {
  var dialogue = small_after(["TOOLS meter", "SYMPTOM hums no", "READ volts 238.5", "SKIP splice"])
  _ = dialogue.say("POWER OFF")
  expect dialogue.say("READ capacitor bad") == """
    CAUSE capacitor 89% surface: Bad capacitor
      FOR capacitor bad: >99% with this fault, <1% without
      FOR volts normal (238.5): >99% with this fault, 46% without
      AGAINST hums no: 10% with this fault, 89% without
      UNLISTED 11%: A fault that isn't in the table
      FIX: Replace the capacitor
      Then send REPAIRED capacitor, for a check of the repair.
    """
}

test "once a fault at the surface is nearly certain, no more tests are asked for" {
  var dialogue = small_after(["TOOLS meter megger", "POWER OFF"])
  expect dialogue.ask("READ volts 0") == "CAUSE supply"
}

test "with no time or tool for a test, the best guess is marked as unsure" {
  var dialogue = small_after(["TOOLS meter", "TIME 4"])
  expect dialogue.say("POWER OFF") == """
    UNSURE supply 38% surface: No supply
      ALSO capacitor 28% surface: Bad capacitor
      ALSO motor 19% down: Burnt motor
      ALSO splice 10% down: Wet splice
      UNLISTED 5%: A fault that isn't in the table
      LACKING megger: A worthwhile test needs this tool.
      SHORT: A worthwhile test needs more TIME.
      FIX: Reset the breaker
      Then send REPAIRED supply, for a check of the repair.
    """
}

test "readings that rule out every fault fit none, until one is corrected" {
  var dialogue = small_after(["TOOLS meter megger", "READ volts 240", "READ capacitor good"])
  expect dialogue.say("READ insulation good") == """
    NOFIT: The readings fit no listed fault.
      NOT supply: Ruled out by volts normal (240)
      NOT capacitor: Ruled out by capacitor good
      NOT motor: Ruled out by insulation good
      NOT splice: Ruled out by insulation good
    """
  expect dialogue.ask("READ volts 24") == "CAUSE supply"
}

test "once every fault is ruled out he's told so, though tests are left" {
  var dialogue = small_after(["TOOLS meter megger", "POWER OFF", "READ capacitor bad"])
  expect dialogue.ask("READ volts 0") == "NOFIT"
}

test "the last fault standing isn't blamed if it fits badly" {
  known = table_reader.read(samples.small.replace("capacitor bad 100", "capacitor bad 99 good 1"))
  var dialogue = Dialogue(known, Call())
  for line in ["TOOLS", "READ volts 240", "READ capacitor good"] { _ = dialogue.say(line) }
  expect dialogue.say("READ insulation good").starts_with("""
    NOFIT: The readings fit no listed fault.
      UNLIKELY capacitor 7% surface: Bad capacitor
    """)
}

const rare_fuse: Str = """
  test volts 5 live: Measure the supply
    outcome dead 0
    outcome normal 100
  test gauge 5 anytime: Read the gauge
    outcome low 5
    outcome holding 95
  fault tank 999 surface: The tank has lost its air
    reads gauge low 90 holding 10
    fix: Recharge it
    check gauge holding
  fault fuse 1 surface: The fuse has blown
    reads volts dead 100
    fix: Replace it
    check volts normal
  """

test "a reading that's typical of a rare fault fits it" {
  var dialogue = Dialogue(table_reader.read(rare_fuse), Call())
  _ = dialogue.say("TOOLS")
  expect dialogue.say("READ volts dead") == """
    UNSURE fuse 16% surface: The fuse has blown
      FOR volts dead: >99% with this fault, <1% without
      UNLISTED 84%: A fault that isn't in the table
      ISOLATE: Switch the pump's power off, lock it out and prove it dead.
      Then send POWER OFF, for the repair.
    """
}

// An unlisted fault reads dead 10% of the time.
test "it fits only if the fault gives it more often than an unlisted one does" {
  (dead, verdict) = each((5, "NOFIT"), (10, "NOFIT"), (11, "UNSURE fuse"))
  known = table_reader.read(rare_fuse.replace("dead 100", "dead {dead} normal {100 - dead}"))
  var dialogue = Dialogue(known, Call())
  _ = dialogue.say("TOOLS")
  expect dialogue.ask("READ volts dead") == verdict
}

// An unlisted fault shows each symptom half the time, and .25 × 1 = .5 × .5.
test "the readings are compared together, and exactly, however many there are" {
  (last_percent, verdict) = each((25, "NOFIT"), (26, "UNSURE fuse"))
  var symptoms = "", rows = ""
  for i in 0..200 {
    symptoms.add("symptom s{i} 50: S\n")
    rows.add("shows s{i} {if i == 199 { last_percent } else if i < 100 { 100 } else { 25 }}\n")
  }

  fuse = rare_fuse.replace("dead 100", "dead 10 normal 90")
  var dialogue = Dialogue(table_reader.read("{symptoms}{fuse}\n{rows}"), Call())
  for i in 0..200 { _ = dialogue.say("SYMPTOM s{i}") }
  _ = dialogue.say("TOOLS")
  expect dialogue.ask("READ volts dead") == verdict
}

test "the guess is the likeliest fault, though a rarer one fits, unless a repair rules that out" {
  rarer = "fault wire 1 surface: W\nreads volts dead 11 normal 89\nfix: X\ncheck volts normal"
  text = rare_fuse.replace("fuse 1", "fuse 5").replace("dead 100", "dead 5 normal 95")
  var dialogue = Dialogue(table_reader.read("{text}\n{rarer}"), Call())
  _ = dialogue.say("TOOLS")
  expect dialogue.ask("READ volts dead") == "UNSURE fuse"
  for line in ["REPAIRED wire", "READ volts dead"] { _ = dialogue.say(line) }

  expect dialogue.ask("REOPEN") == "NOFIT"
}

test "the pump is lifted with the power off, and then tested" {
  var dialogue = small_after(["TOOLS megger", "TIME 150", "LIFT 120", "READ insulation bad"])
  expect dialogue.ask("NEXT") == "ISOLATE"
  expect dialogue.say("POWER OFF") == """
    LIFT 120 min: The trouble is 98% likely to be down the well.
      FAULT motor 66% down: Burnt motor
      FOR insulation bad: >99% with this fault, 12% without
      ALSO splice 33% down: Wet splice
      Lift the pump, and then send PUMP UP.
    """
  expect dialogue.ask("READ splice wet") == "ERR order"
  expect dialogue.ask("PUMP UP") == "TEST splice"
  expect dialogue.ask("PUMP UP") == "TEST splice"
  expect dialogue.call.minutes_left == 10
  expect dialogue.ask("POWER ON") == "ISOLATE"
  expect dialogue.ask("READ splice wet") == "CAUSE splice"
  expect dialogue.say("POWER OFF").contains("FIX: Remake the splice")
}

test "the case for a lift is a fault down the well, even if one at the surface leads" {
  var text = "test t 5 anytime: T\noutcome good 100\noutcome bad 0\n"
  for head in ["fuse 12 surface", "d0 11 down"] + List.filled_by(7, i => "d{i + 1} 10 down") {
    text.add("fault {head}: F\nreads t bad 100\nfix: X\ncheck t good\n")
  }

  var dialogue = Dialogue(table_reader.read(text), Call())
  for line in ["TOOLS", "READ t bad"] { _ = dialogue.say(line) }

  expect dialogue.say("POWER OFF").starts_with("""
    LIFT 180 min: The trouble is 87% likely to be down the well.
      FAULT d0 12% down: F
      FOR t bad: >99% with this fault, 95% without
      ALSO fuse 13% surface: F
      ALSO d1 11% down: F
    """)
}

test "the pump stays down if the trouble may well be at the surface" {
  var dialogue = Dialogue(table_reader.read(samples.small.replace("motor 20", "motor 100")), Call())
  _ = dialogue.say("TOOLS")
  expect dialogue.say("POWER OFF")
    .ends_with("HOLD: Don't lift the pump yet. The trouble is only 58% likely to be down the well.")
}

test "the pump stays down if there's no time to lift it" {
  var dialogue = small_after(["TOOLS megger", "READ insulation bad", "TIME 179"])
  expect dialogue.say("POWER OFF").ends_with(
    "HOLD: Don't lift the pump yet. There isn't TIME to finish the surface checks and lift it."
  )
  _ = dialogue.say("TIME 180")
  expect dialogue.ask("NEXT") == "LIFT 180"
}

fn repaired_capacitor() -> Dialogue {
  small_after(["TOOLS meter megger", "TIME 0", "SYMPTOM hums", "POWER OFF", "REPAIRED capacitor"])
}

test "a repair is checked, after the power has been confirmed again" {
  var dialogue = repaired_capacitor()
  expect dialogue.ask("NEXT") == "ISOLATE"
  expect dialogue.ask("POWER OFF") == "CHECK capacitor"
  expect dialogue.ask("READ insulation good") == "ERR order"
  expect dialogue.say("READ capacitor good") == """
    FIXED capacitor: Bad capacitor
      FOR hums yes: 90% with this fault, 11% without
      PASSED capacitor good
      Send TRIAL, to see whether the well works.
    """
}

test "a failed check clears the fault only once he says that the repair is sound" {
  var dialogue = repaired_capacitor()
  expect dialogue.ask("READ capacitor bad") == "NOTFIXED capacitor"
  expect dialogue.say("ODDS").contains("FAULT capacitor")
  expect dialogue.say("REOPEN") == """
    NOFIT: The readings fit no listed fault.
      NOT supply: Ruled out by capacitor bad
      NOT capacitor: Already repaired
      NOT motor: Ruled out by capacitor bad
      NOT splice: Ruled out by capacitor bad
    """
  expect dialogue.ask("SKIP capacitor") == "UNSURE supply"
  expect not dialogue.say("ODDS").contains("FAULT capacitor")
}

test "a failed check's reading replaces an earlier reading or skip of its test" {
  var dialogue = small_after(["TOOLS meter", each("READ volts 240", "SKIP volts")])
  for line in ["REPAIRED supply", "READ volts 3"] { _ = dialogue.say(line) }

  expect dialogue.say("REOPEN").contains("NOT motor: Ruled out by volts dead (3)")
  expect dialogue.call.skipped.is_empty()
}

test "a pass is lost if its reading is corrected or withdrawn, or the repair is redone" {
  var dialogue = repaired_capacitor()
  expect dialogue.ask("READ capacitor good") == "FIXED capacitor"
  (line, verdict) = each(
    ("READ capacitor bad", "NOTFIXED capacitor"),
    ("SKIP capacitor", "UNCHECKED capacitor"),
    ("REPAIRED capacitor", "ISOLATE"),
    ("REPAIRED motor", "ISOLATE"),
  )
  expect dialogue.ask(line) == verdict
}

test "a fault that was cleared is a suspect again once he has redone its repair" {
  var dialogue = repaired_capacitor()
  before = dialogue.say("ODDS")
  for line in ["READ capacitor bad", "REOPEN", "SKIP capacitor"] { _ = dialogue.say(line) }

  expect dialogue.ask("REPAIRED nothing") == "ERR missing"
  expect not dialogue.say("ODDS").contains("FAULT capacitor")
  _ = dialogue.say("REPAIRED capacitor")
  expect dialogue.say("ODDS") == before
  expect dialogue.ask("REOPEN") == "UNSURE supply"  // The hum was from before the repair.
  expect dialogue.say("ODDS") == small_after([]).say("ODDS")
}

test "a check that's skipped, or that he has no tool for, is neither a pass nor evidence" {
  var dialogue = repaired_capacitor()
  before = dialogue.say("ODDS")
  _ = dialogue.say(each("SKIP capacitor", "TOOLS megger"))
  expect dialogue.ask("POWER OFF") == "UNCHECKED capacitor"
  expect dialogue.say("ODDS") == before
  _ = dialogue.say("REOPEN")
  expect dialogue.say("ODDS") == small_after([]).say("ODDS")
}

test "a reading from before the repair doesn't pass its check, and nor does a lifted pump" {
  var dialogue = small_after(["TOOLS meter", "READ volts 240", "PUMP UP"])
  expect dialogue.ask("REPAIRED supply") == "ISOLATE"
  expect dialogue.ask(each("READ volts 240", "SKIP volts")) == "ERR order"
  expect dialogue.ask("PUMP DOWN") == "ENERGIZE volts"
  expect dialogue.ask("PUMP UP") == "ISOLATE"
}

test "once he has repaired a lifted pump, he's told to lower it and check it, and not to lift it" {
  var dialogue = small_after(["TOOLS megger", "READ insulation bad", "POWER OFF", "PUMP UP"])
  expect dialogue.say("READ splice wet").contains("Then send REPAIRED splice")
  expect dialogue.ask("REPAIRED splice") == "ISOLATE"
  expect dialogue.ask("POWER OFF") == "LOWER"
  expect dialogue.ask("PUMP DOWN") == "CHECK insulation"
  expect dialogue.ask("READ insulation good") == "FIXED splice"
}

test "after a lift, the power isn't taken to be still on" {
  var dialogue = small_after(["TOOLS meter"])
  expect dialogue.ask("POWER ON") == "TEST volts"
  _ = dialogue.say("PUMP UP")
  expect dialogue.ask("PUMP DOWN") == "ENERGIZE volts"
}

test "a fault isn't named as the cause just because it's the only one listed" {
  known = table_reader.read(samples.small.cut_text("fault capacitor").0)
  var dialogue = Dialogue(known, Call())
  _ = dialogue.say("TOOLS meter")
  expect dialogue.ask("POWER ON") == "TEST volts"
  expect dialogue.ask("SKIP volts") == "UNSURE supply"
  expect dialogue.ask("READ volts 0") == "CAUSE supply"
}

test "a cause that's found by elimination is supported by the readings that eliminated the rest" {
  var text = ""
  for i in 0..40 {
    text.add("test t{i} 1 anytime: T\noutcome good 100\noutcome bad 0\n")
    text.add("fault f{i} 1 surface: F\nreads t{i} bad 100\nfix: X\ncheck t{i} good\n")
  }

  var dialogue = Dialogue(table_reader.read(text), Call())
  for i in 1..40 { _ = dialogue.say("READ t{i} good") }
  _ = dialogue.say("TOOLS")
  expect dialogue.ask("SKIP t0") == "CAUSE f0"
  expect dialogue.say("NEXT").count("FOR") == 39
}

// A hum makes the only listed fault unlikely, and doesn't rule it out.
const hardly_hums: Str = """
  symptom hums 50: It hums
  test volts 5 anytime: Measure the supply
    outcome dead 0
    outcome normal 100
  fault supply 1 surface: No supply
    shows hums 1
    reads volts dead 100
    fix: Reset the breaker
    check volts normal
  """

test "while a worthwhile test is left, he isn't told that nothing fits" {
  var dialogue = Dialogue(table_reader.read(hardly_hums), Call())
  for line in ["TOOLS", "SYMPTOM hums"] { _ = dialogue.say(line) }

  expect dialogue.say("ODDS").contains("UNLISTED 72%")
  expect dialogue.ask("NEXT") == "TEST volts"
  expect dialogue.ask("SKIP volts") == "NOFIT"
}

// What the reply says that he's short of, such as "LACKING meter".
fn Dialogue.wants(edit self, line: Str) -> List<Text> {
  heads = @say(line).lines().map(detail => copy detail.cut(':').0.trim())
  heads.filter(head => head.starts_with("LACKING") or head == "SHORT")
}

test "he's told once of each tool that a worthwhile test needs, and of no other" {
  var dialogue = small_after(["TOOLS"])
  expect dialogue.wants("NEXT") == ["LACKING meter", "LACKING megger"]
  expect dialogue.wants("SKIP insulation") == ["LACKING meter"]
}

test "a lift, a misfit and an unchecked repair each name the tool that he lacks" {
  var lifting = Dialogue(table_reader.read(samples.small.replace("motor 20", "motor 900")), Call())
  _ = lifting.say("TOOLS megger")
  expect lifting.ask("SKIP insulation") == "ISOLATE"
  expect lifting.ask("POWER OFF") == "LIFT 180"
  expect lifting.wants("NEXT") == ["LACKING meter"]

  var misfit = Dialogue(table_reader.read(hardly_hums.replace("anytime", "anytime meter")), Call())
  for line in ["TOOLS", "SYMPTOM hums"] { _ = misfit.say(line) }

  expect misfit.ask("NEXT") == "NOFIT"
  expect misfit.wants("NEXT") == ["LACKING meter"]

  var repaired = small_after(["TOOLS megger"])
  expect repaired.wants("REPAIRED supply") == ["LACKING meter"]
}

// ## The tests that have read bad

fn Dialogue.bad_tests(self) -> List<Text> { @call.bad_tests.map(it => it.keys().sorted()) else [] }

test "a test has read bad if it stood so at the first repair, or has since" {
  (lines, expected): (List<Text>, List<Text>) = each(
    (["READ volts 0", "READ insulation bad", "REPAIRED motor"], ["insulation", "volts"]),
    (["READ volts 0", "READ volts 240", "REPAIRED motor"], []),
    (["READ volts 0", "SKIP volts", "REPAIRED motor"], []),
    (["READ volts 0", "REPAIRED motor", "REOPEN", "READ volts 240"], ["volts"]),
    (["READ volts 0", "REPAIRED supply", "READ volts 240", "REOPEN"], ["volts"]),
    (["REPAIRED motor", "REOPEN", "READ volts 0", "SKIP volts", "REPAIRED motor"], ["volts"]),
    (["REPAIRED supply", "READ volts 0", "READ volts 240"], ["volts"]),
    (["SYMPTOM hums", "PUMP UP", "READ splice wet", "REPAIRED splice"], []),
  )
  expect small_after(lines).bad_tests() == expected
}

test "a repair or a reading that's refused counts for nothing" {
  var dialogue = small_after(["READ volts 0"])
  expect dialogue.ask("REPAIRED nothing") == "ERR missing"
  for line in ["READ volts 240", "REPAIRED motor"] { _ = dialogue.say(line) }

  expect dialogue.ask("READ capacitor bad") == "ERR order"
  expect dialogue.bad_tests() == []
}

test "a reading that fails one check isn't bad if it would pass another" {
  (outcome, expected): (Text, List<Text>) = each(("b", []), ("c", ["t"]))
  var dialogue = Dialogue(table_reader.read(samples.two_checks), Call())
  for line in ["TOOLS", "REPAIRED f"] { _ = dialogue.say(line) }

  expect dialogue.ask("READ t {outcome}") == "NOTFIXED f"
  expect dialogue.bad_tests() == expected
}
