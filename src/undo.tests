// Takes lines back, in calls about the table that comes with the program.
import ./call { Call }
import ./dialogue { Dialogue }
import ./protocol
import ./reply { Reply }
import ./samples
import ./table_reader
import ./wording

const opening: List<Text> = [
  "SYMPTOM no-water yes",
  "SYMPTOM trips yes",
  "TOOLS meter clamp megger",
]

const repair: List<Text> =
  opening + ["POWER OFF", "READ capacitor 31", "REPAIRED start-capacitor", "POWER ON"]

fn Dialogue.answer(edit self, line: Str) -> Reply {
  {
    match protocol.parse(line) {
      :command(command, text) => @respond(command, text)
      :undo => @undo()
      else => panic("{line} needs a connection")
    }
  } catch refusal {
    refusal.reply()
  }
}

// The headline up to its colon, or a refusal's first two words.
fn head(reply: Reply) -> Text {
  if reply.headline.starts_with("ERR") { return reply.headline.words().list()[..2].join(" ") }
  reply.headline.cut(':').0
}

fn Dialogue.say(edit self, line: Str) -> Text { head(@answer(line)) }

// Sends UNDO, which has to name this line.
fn Dialogue.take_back(edit self, line: Str) -> Reply {
  reply = @answer("UNDO")
  expect reply.details.last() == "UNDONE {line}"
  reply
}

fn call_after(lines: [Text]) -> Dialogue {
  var dialogue = Dialogue(table_reader.read(samples.submersible()), Call())
  for line in lines { expect not dialogue.say(line).starts_with("ERR") }
  dialogue
}

expect wording.help().details.any(line => line.starts_with("UNDO "))

test "a new call has nothing to take back, and his tools or POWER OFF can be" {
  var fresh = call_after([]), dialogue = call_after(opening)
  expect fresh.say("UNDO") == "ERR order"
  expect head(dialogue.take_back("tools meter clamp megger")) == "TOOLS"
  _ = dialogue.say("TOOLS meter clamp megger")
  expect dialogue.say("POWER OFF") == "TEST capacitor 10 min"
  expect head(dialogue.take_back("power off")) == "ISOLATE"
}

test "a fault that REOPEN ruled out is a suspect again" {
  var dialogue = call_after(repair)
  expect dialogue.say("READ amps 20") == "NOTFIXED start-capacitor"
  _ = dialogue.say("REOPEN")
  expect not dialogue.answer("ODDS").text().contains("start-capacitor")
  expect head(dialogue.take_back("reopen")) == "NOTFIXED start-capacitor"
  expect dialogue.answer("ODDS").details[0].starts_with("FAULT start-capacitor 97%")
}

test "a line that changed nothing is the one taken back, and is repeated in his own words" {
  (line, repeated) = each(
    (" Symptom\tTRIPS ", "symptom trips"),
    ("LIFT  0180", "lift 0180"),
    ("TIME Any", "time any"),
    ("PUMP DOWN", "pump down"),
    ("REOPEN", "reopen"),
  )
  var dialogue = call_after(opening + [line])
  _ = dialogue.take_back(repeated)
  expect dialogue.call == call_after(opening).call
}

test "it passes over questions and refused lines, which give it nothing more to take back" {
  var dialogue = call_after(opening + ["SKIP flow"])
  passed_over = each("NEXT", "ODDS", "TRIAL", "READ amps lots", "REPAIRED nothing", "UNDO 2")
  _ = dialogue.say(passed_over)
  _ = dialogue.take_back("skip flow")
  _ = dialogue.say(passed_over)
  expect dialogue.say("UNDO") == "ERR order" and dialogue.call == call_after(opening).call
}
