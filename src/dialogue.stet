// One connection's side of a call: what each command changes, and how it's answered.
import ./call { Call }
import ./fault_table { FaultTable, Test }
import ./odds
import ./protocol { Command }
import ./reply { Refusal, Reply }
import ./wording

pub type Dialogue { pub readonly known: FaultTable, pub readonly call: Call }

pub fn Dialogue.new(take known: FaultTable, take call: Call) -> Dialogue {
  Dialogue { known, call }
}

pub fn Dialogue.respond(edit self, command: Command) -> Reply {
  @apply(command)
  @reply_to(command)
}

fn Dialogue.apply(edit self, command: Command) {
  match command {
    :symptom(name, is_present) => @call.note_symptom(@known, name, is_present)
    :tools(names) => @call.tools = Set.of(names)
    :time(minutes) => @call.minutes_left = minutes
    :reading(name, value) => @call.record(@test_named(name), value)
    :skip(name) => @call.skip(@test_named(name))
    :odds => {}
  }
}

fn Dialogue.reply_to(self, command: Command) -> Reply {
  match command {
    :symptom(_, _) | :time(_) | :reading(_, _) | :skip(_) => Reply { headline: "OK" }
    :tools(names) => wording.tools_noted(@known, names)
    :odds => wording.odds_list(odds.weigh(@known, @call.evidence))
  }
}

fn Dialogue.test_named(self, name: Str) -> Test {
  @known.find_test(name) else fail Refusal(:missing, "The table has no test {name}.")
}
