// What the server sends: a headline, any details indented under it, and then an empty line.

pub data Reply {
  headline: Text,
  details: List<Text> = [],
  switch: Switch? = none,  // Which way its words tell him to switch the power. This isn't sent.
}

pub type Switch = on | off

pub fn Reply.text(self) -> Text {
  var text = "{@headline}\n"
  for detail in @details { text.add("  {detail}\n") }

  text + "\n"
}

// Whether the headline begins with this word.
pub spec fn Reply.says(self, word: [u8]) -> Bool { @headline.starts_with(word) }

// Whether the headline is this word and name, and then more.
pub spec fn Reply.names(self, word: Str, name: Str) -> Bool {
  @headline.starts_with(word + " " + name + " ")
}

// Whether some detail begins with this word.
pub spec fn Reply.adds(self, word: [u8]) -> Bool {
  any line in @details { line.starts_with(word) }
}

expect Reply { headline: "OK", details: ["a", "b"] }.text() == "OK\n  a\n  b\n\n"

// A request that was turned down, and so left the call as it was.
pub data Refusal { reason: Reason, advice: Text }

pub type Reason =
  | unknown  // The line isn't a command.
  | usage    // The command has the wrong arguments.
  | value    // A number or a reading isn't one that's allowed.
  | missing  // There's nothing of that name.
  | order    // Something else has to come first.
  | taken    // This connection no longer has the call.
  | table    // The table of faults has a mistake.
  | long     // The line is too long.
  | full     // The server has no room.
  | down     // The change couldn't be saved.

pub fn Refusal.new(reason: Reason, advice: Str) -> Refusal { Refusal { reason, advice } }

pub fn Refusal.reply(self) -> Reply { Reply { headline: "ERR {@reason.name} {@advice}" } }
