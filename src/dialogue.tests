import ./samples
import ./table_reader

fn Dialogue.say(edit self, line: Str) -> Text {
  reply = {
    :command(command) = protocol.parse(line) else panic("{line} needs a connection")
    @respond(command)
  } catch refusal {
    refusal.reply()
  }

  reply.text().trim_end()
}

// The first two words of the reply, such as "TEST volts".
fn Dialogue.ask(edit self, line: Str) -> Text {
  @say(line).lines()[0].cut(':').0.words().list().first_items(2).join(" ")
}

fn small_after(lines: [Str]) -> Dialogue {
  var dialogue = Dialogue(table_reader.read(samples.small), Call())
  for line in lines { expect not dialogue.say(line).starts_with("ERR") }
  dialogue
}

test "nothing is asked for until he has listed his tools" {
  var dialogue = small_after([])
  expect dialogue.ask("NEXT") == "TOOLS"
  expect dialogue.ask("TOOLS meter") == "OK"
  expect dialogue.ask("NEXT") == "ENERGIZE volts"
  expect dialogue.say("POWER ON") == """
    TEST volts 5 min: Measure the supply
      Send READ volts and a number, or one of dead (from 0), normal (from 207). Or send SKIP volts.
    """
}

test "an isolated test is offered only while the power is confirmed off" {
  var dialogue = small_after(["TOOLS meter megger", "POWER ON"])
  expect dialogue.ask("READ volts 240") == "ISOLATE"
  expect dialogue.ask("NEXT") == "ISOLATE"
  expect dialogue.ask("POWER OFF") == "TEST capacitor"
  expect dialogue.ask("READ capacitor good") == "TEST insulation"
  expect dialogue.ask("POWER ON") == "ISOLATE"
}

test "a reading that needed the power on cancels the confirmation, even if it's refused" {
  var dialogue = small_after(["TOOLS meter megger", "READ volts 240", "POWER OFF"])
  expect dialogue.ask("NEXT") == "TEST capacitor"
  _ = dialogue.say(each("READ volts 241", "READ volts lots"))
  expect dialogue.ask("NEXT") == "ISOLATE"
}

test "a skipped test isn't asked for again, and leaves the odds as they were" {
  var dialogue = small_after(["TOOLS meter", "SYMPTOM hums no"])
  before = dialogue.say("ODDS")
  expect dialogue.ask("POWER ON") == "TEST volts"
  expect dialogue.ask("SKIP volts") == "ISOLATE"
  expect dialogue.say("ODDS") == before
}
