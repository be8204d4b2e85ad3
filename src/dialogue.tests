import ./samples
import ./table_reader

fn Dialogue.say(edit self, line: Str) -> Text {
  reply = {
    :command(command) = protocol.parse(line) else panic("{line} needs a connection")
    @respond(command)
  } catch refusal {
    refusal.reply()
  }

  reply.text().trim_end()
}

// The first two words of the reply, such as "TEST volts".
fn Dialogue.ask(edit self, line: Str) -> Text {
  @say(line).lines()[0].cut(':').0.words().list().first_items(2).join(" ")
}

fn small_after(lines: [Str]) -> Dialogue {
  var dialogue = Dialogue(table_reader.read(samples.small), Call())
  for line in lines { expect not dialogue.say(line).starts_with("ERR") }
  dialogue
}

test "nothing is asked for until he has listed his tools" {
  var dialogue = small_after([])
  expect dialogue.ask("NEXT") == "TOOLS"
  expect dialogue.ask("TOOLS meter") == "OK"
  expect dialogue.ask("NEXT") == "ENERGIZE volts"
  expect dialogue.say("POWER ON") == """
    TEST volts 5 min: Measure the supply
      Send READ volts and a number, or one of dead (from 0), normal (from 207). Or send SKIP volts.
    """
}

test "an isolated test is offered only while the power is confirmed off" {
  var dialogue = small_after(["TOOLS meter megger", "POWER ON"])
  expect dialogue.ask("READ volts 240") == "ISOLATE"
  expect dialogue.ask("NEXT") == "ISOLATE"
  expect dialogue.ask("POWER OFF") == "TEST capacitor"
  expect dialogue.ask("READ capacitor good") == "TEST insulation"
  expect dialogue.ask("POWER ON") == "ISOLATE"
}

test "a reading that needed the power on cancels the confirmation, even if it's refused" {
  var dialogue = small_after(["TOOLS meter megger", "READ volts 240", "POWER OFF"])
  expect dialogue.ask("NEXT") == "TEST capacitor"
  _ = dialogue.say(each("READ volts 241", "READ volts lots"))
  expect dialogue.ask("NEXT") == "ISOLATE"
}

test "a skipped test isn't asked for again, and leaves the odds as they were" {
  var dialogue = small_after(["TOOLS meter", "SYMPTOM hums no"])
  before = dialogue.say("ODDS")
  expect dialogue.ask("POWER ON") == "TEST volts"
  expect dialogue.ask("SKIP volts") == "ISOLATE"
  expect dialogue.say("ODDS") == before
}

// A clue's second figure is its chance under the other faults. For the capacitor's reading, only an
// unlisted fault gives it, so that's .05 × .1 / .715.
test "the dialogue ends with a cause and the readings that support it" {
  var dialogue = small_after(["TOOLS meter", "SYMPTOM hums no", "READ volts 238.5", "SKIP splice"])
  expect dialogue.say("READ capacitor bad") == """
    CAUSE capacitor 89% surface: Bad capacitor
      FOR capacitor bad: >99% with this fault, <1% without
      FOR volts normal (238.5): >99% with this fault, 46% without
      AGAINST hums no: 10% with this fault, 89% without
      UNLISTED 11%: A fault that isn't in the table
      FIX: Replace the capacitor
    """
}

test "once a fault at the surface is nearly certain, no more tests are asked for" {
  var dialogue = small_after(["TOOLS meter megger", "POWER OFF"])
  expect dialogue.ask("READ volts 0") == "CAUSE supply"
}

test "with no time or tool for a test, the best guess is marked as unsure" {
  var dialogue = small_after(["TOOLS meter", "TIME 4"])
  expect dialogue.say("NEXT") == """
    UNSURE supply 38% surface: No supply
      ALSO capacitor 28% surface: Bad capacitor
      ALSO motor 19% down: Burnt motor
      ALSO splice 10% down: Wet splice
      UNLISTED 5%: A fault that isn't in the table
      LACKING megger: A worthwhile test needs this tool.
      SHORT: A worthwhile test needs more TIME.
      FIX: Reset the breaker
    """
}

test "readings that rule out every fault fit none, until one is corrected" {
  var dialogue = small_after(["TOOLS meter megger", "READ volts 240", "READ capacitor good"])
  expect dialogue.say("READ insulation good") == """
    NOFIT: The readings fit no listed fault.
      NOT supply: Ruled out by volts normal (240)
      NOT capacitor: Ruled out by capacitor good
      NOT motor: Ruled out by insulation good
      NOT splice: Ruled out by insulation good
    """
  expect dialogue.ask("READ volts 24") == "CAUSE supply"
}

test "the last fault standing isn't blamed if it fits badly" {
  known = table_reader.read(samples.small.replace("capacitor bad 100", "capacitor bad 99 good 1"))
  var dialogue = Dialogue(known, Call())
  for line in ["TOOLS", "READ volts 240", "READ capacitor good"] { _ = dialogue.say(line) }
  expect dialogue.say("READ insulation good").starts_with("""
    NOFIT: The readings fit no listed fault.
      UNLIKELY capacitor 7% surface: Bad capacitor
    """)
}
