// Runs the built server with little memory, on calls that have been left for 31 days. Its clock
// can't be moved, so this dates the calls in its store while it's stopped.
import exec
import io
import net
import settings
import server/rules
import server/saved_state
import /src/call { Call }
import /src/dialogue { Dialogue }
import /src/protocol
import /src/state { database }
import /src/table_reader

const sample_file: [u8] = embed "../tables/submersible.txt"
const day = 24h

fn sample() -> Text {
  sample_file.utf8_lossy().trim().trim_prefix("TABLE").trim_suffix("END")
}

fn port() -> net.Port { settings.port("PORT") else panic("PORT isn't set") }

fn start_server(memory: Str) -> exec.Child {
  program = Env.get("PROGRAM") else panic("PROGRAM isn't set")
  command = exec.any_program(program, ["--listen", "127.0.0.1:{port()}"])
  env: List<exec.Variable> = [exec.Variable { name: "STET_MEMORY", value: memory }]
  :started(server) = exec.start(command, exec.Start { env, output: :pipe, error: :inherit })
    else panic("the server didn't start")
  if Exec.stream(server, :output)?.next() is none { panic("the server didn't start") }
  server
}

fn stop_server(server: exec.Child) {
  if exec.stop(server, :term, 10s) is not :exited(0) { panic("the server didn't stop cleanly") }
}

// Returns the headline of the reply, which is empty if the connection was closed without one.
fn ask(request: Str) -> Text {
  client = net.connect("127.0.0.1", port())
  client.add("{request}\n".bytes)
  var reply = ""
  while not reply.ends_with("\n\n") and client.next() is some(bytes) {
    reply.add(bytes.utf8_lossy())
  }

  reply.cut('\n').0
}

fn expect_reply(request: Str, start: Str) {
  headline = ask(request)
  if not headline.starts_with(start) { panic("expected {start}, and got \"{headline}\"") }
}

fn in_a_trial() -> Dialogue {
  var dialogue = Dialogue(table_reader.read(sample()), Call())
  for line in [
    "SYMPTOM no-water yes",
    "SYMPTOM trips yes",
    "TOOLS meter clamp megger",
    "POWER OFF",
    "READ capacitor 31",
    "REPAIRED start-capacitor",
    "POWER ON",
    "READ amps 10.4",
    "TRIAL",
    "SYMPTOM no-water no",
  ] {
    :command(command, text) = protocol.parse(line) else panic("{line} needs a connection")
    _ = dialogue.respond(command, text)
  }

  dialogue
}

// Ten addresses have taken every place, and only the first call was resumed, after 20 days.
fn save_ordinary_calls() {
  (table_text, dialogue) = (sample(), in_a_trial())
  with saved_state.Store = database.open_in("data") {
    database.upkeep().run(() => {
      for batch in 0..250 {
        database.change(rules.no_caller(), (state, tx) => {
          for i in batch * 20..batch * 20 + 20 {
            lease = state.open_call("{i}", table_text, u64(i % 10), tx.now - day * 31)
            state.save_call(lease, dialogue.call, dialogue.latest, tx.now - day * 31)
          }
        })
      }

      _ = database.change(
        rules.no_caller(),
        (state, tx) => state.resume_call("0", tx.now - day * 11),
      )
    })
  }
}

fn backdate(codes: [Text]) {
  with saved_state.Store = database.open_in("data") {
    database.upkeep().run(() => {
      for code in codes {
        _ = database.change(
          rules.no_caller(),
          (state, tx) => state.resume_call(code, tx.now - day * 31),
        )
      }
    })
  }
}

fn ordinary_calls() {
  save_ordinary_calls()
  server = start_server("64M")
  expect_reply("TABLE{sample()}END", "CALL")
  expect_reply("RESUME 0", "ENERGIZE weak-flow")
  stop_server(server)
  io.remove_tree("data")
}

fn large_tables(memory: Str) {
  large = "TABLE{sample()}{("#".repeat(1_023) + "\n").repeat(120)}END"
  filling = start_server(memory)
  var codes = List<Text>()
  while ask(large).strip_prefix("CALL ") is some(code) { codes.push(code) }

  expect_reply(large, "ERR down")
  stop_server(filling)

  backdate(codes)
  server = start_server(memory)
  expect_reply("TABLE{sample()}END", "CALL")
  stop_server(server)
  io.remove_tree("data")
}

fn main() {
  ordinary_calls()
  large_tables("64M")
  large_tables("128M")
}
