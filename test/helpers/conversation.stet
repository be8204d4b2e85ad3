// How tests and scripts talk to a dialogue, with no connection. It isn't a .tests file, since a
// script can't import those.
import /src/call { Call }
import /src/dialogue { Dialogue }
import /src/fault_table { FaultTable }
import /src/power { Power }
import /src/protocol
import /src/reply { Reply }
import /src/table_reader
import ./samples

pub data Conversation { dialogue: Dialogue }

// A new call about this table, in which he has sent these lines. Fails if one is refused.
pub fn Conversation.new(table_text: Str, lines: [Text] = []) -> Conversation {
  var opened = Conversation { dialogue: Dialogue(table_reader.read(table_text), Call()) }
  opened.tell(lines)
  opened
}

pub fn submersible_after(lines: [Text]) -> Conversation {
  Conversation(samples.submersible(), lines)
}

// The same call, as a new connection would find it.
pub fn Conversation.resumed(self) -> Conversation {
  Conversation { dialogue: Dialogue(@known(), @call(), @dialogue.latest) }
}

pub fn Conversation.known(self) -> read FaultTable { @dialogue.known }

pub fn Conversation.call(self) -> read Call { @dialogue.call }

pub fn Conversation.power(self) -> Power { @dialogue.confirmed.now }

// Fails if the line is refused.
pub fn Conversation.send(edit self, line: Str) -> Reply {
  match protocol.parse(line) {
    :command(command, text) => @dialogue.respond(command, text)
    :undo => @dialogue.undo()
    else => panic("{line} needs a connection")
  }
}

// Fails if any line is refused.
pub fn Conversation.tell(edit self, lines: [Text]) {
  for line in lines { _ = @send(line) }
}

// The reply, which may be a refusal.
pub fn Conversation.answer(edit self, line: Str) -> Reply {
  @send(line) catch refusal { refusal.reply() }
}

// The whole reply as he would read it, without the empty line that ends it.
pub fn Conversation.answer_text(edit self, line: Str) -> Text { @answer(line).text().trim_end() }

// The head of the reply's headline, such as "TEST volts 5 min" or "ERR order".
pub fn Conversation.say(edit self, line: Str) -> Text { head(@answer(line).headline) }

// A headline or a detail up to its colon, or a refusal's first two words.
pub fn head(line: Str) -> Text {
  if line.starts_with("ERR") { return line.words().list()[..2].join(" ") }
  line.cut(':').0
}
