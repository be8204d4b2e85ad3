// Parses a line into a request. README.md describes the commands.
import ./fault_table { Minutes }
import ./reply { Refusal }

pub type Request =
  | nothing
  | open_call
  | resume(code: Text)
  | close
  | help
  | quit
  | undo
  | command(command: Command, line: Text)  // The line is in lower case, with single spaces.

// These need an open call.
pub type Command =
  | symptom(name: Text, is_present: Bool?)
  | tools(List<Text>)
  | time(Minutes?)
  | lift_time(Minutes)
  | reading(test_name: Text, value: Text)
  | skip(test_name: Text)
  | power_off
  | power_on
  | pump_up
  | pump_down
  | repaired(fault_name: Text)
  | reopen
  | trial
  | next
  | odds

pub fn Command.can_be_undone(self) -> Bool { self is not :next | :odds }

// Each command's form, and what it does.
pub const commands: List<(Text, Text)> = [
  ("TABLE", "Open a call. Send the table's lines next, and then END."),
  ("RESUME code", "Go on with a call after reconnecting."),
  ("SYMPTOM name YES|NO|UNKNOWN", "Say whether the well has a symptom."),
  ("TOOLS [name...]", "Say what's on the truck."),
  ("TIME minutes|ANY", "Say how long is left for tests and lifting."),
  ("LIFT minutes", "Say how long this pump takes to lift."),
  ("NEXT", "Ask what to do."),
  ("POWER OFF|ON", "Confirm that the power is off and locked out, or that it's on."),
  ("READ test value", "Give or correct a reading."),
  ("SKIP test", "Pass over a test, or withdraw its reading."),
  ("PUMP UP|DOWN", "Say that the pump is out of the well, or back in it."),
  ("REPAIRED fault", "Say what you repaired, and ask for its check."),
  ("REOPEN", "Go back to testing, without that fault if its check passed or failed."),
  ("TRIAL", "See whether the well works, once a repair has passed its check."),
  ("UNDO", "Take back the last thing that you said about the call."),
  ("ODDS", "List the faults that still fit."),
  ("CLOSE", "End the call, and have the server forget it."),
  ("HELP", "List the commands."),
  ("QUIT", "Hang up, and leave the call open."),
]

pub fn parse(line: [u8]) -> Request {
  text = (line.utf8() else fail not_a_command()).lower_ascii()

  // Replies quote the words of a request, so they mustn't hold a terminal's control codes.
  if text.chars.any(c => c != '\t' and c.is_unsafe_to_print()) { fail not_a_command() }
  match text.words().list() {
    [] => :nothing
    ["table"] => :open_call
    ["resume", code] => :resume(code)
    ["close"] => :close
    ["help"] => :help
    ["quit"] => :quit
    ["undo"] => :undo
    words => :command(parse_command(words), words.join(" "))
  }
}

fn parse_command(words: [Str]) -> Command {
  // Nothing but these very words is taken for a confirmation.
  claim (succeeds and result is :power_off) == (words is ["power", "off"])
  claim (succeeds and result is :power_on) == (words is ["power", "on"])

  match words {
    ["symptom", name] | ["symptom", name, "yes"] => :symptom(name, true)
    ["symptom", name, "no"] => :symptom(name, false)
    ["symptom", name, "unknown"] => :symptom(name, none)
    ["tools", ..] => :tools(words[1..].map(word => copy word))
    ["time", "any"] => :time(none)
    ["time", minutes] => :time(parse_minutes(minutes))
    ["lift", minutes] => :lift_time(parse_minutes(minutes))
    ["read", name, value] => :reading(name, value)
    ["skip", name] => :skip(name)
    ["power", "off"] => :power_off
    ["power", "on"] => :power_on
    ["power", ..] => fail not_a_command()  // That cancels a confirmation.
    ["pump", "up"] => :pump_up
    ["pump", "down"] => :pump_down
    ["repaired", name] => :repaired(name)
    ["reopen"] => :reopen
    ["trial"] => :trial
    ["next"] => :next
    ["odds"] => :odds
    else => fail misuse(words[0])
  }
}

fn parse_minutes(word: Str) -> Minutes {
  if word.parse_digits(10) is some(number) and Minutes.of(number) is some(minutes) {
    return minutes
  }

  fail Refusal(:value, "Minutes are a whole number from 0 to {fault_table.max_minutes}.")
}

fn misuse(word: Str) -> Refusal {
  (form, _) = commands.first_where(it => it.0.cut(' ').0.equals_no_case_ascii(word))
    else return not_a_command()
  Refusal(:usage, "Expected {form}.")
}

fn not_a_command() -> Refusal { Refusal(:unknown, "That isn't a command. HELP lists them.") }

expect parse(" Read  Volts 240") == :command(:reading("volts", "240"), "read volts 240")
expect parse("read volts") fails Refusal { advice: "Expected READ test value.", .. }
expect parse(each("time -1", "time 100001", "time 1.5")) fails Refusal { reason: :value, .. }
expect parse(each("hello", "skip \u{1b}[2J")) fails Refusal { reason: :unknown, .. }
