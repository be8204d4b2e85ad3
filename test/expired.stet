// Runs the built server with little memory, on calls that have been left for 31 days. Its clock
// can't be moved, so this dates the calls in its store while it's stopped.
import exec
import io
import net
import settings
import tasks
import server/rules
import server/saved_state
import /src/state { database }
import ./helpers/conversation { Conversation }
import ./helpers/samples

const day = 24h

fn port() -> net.Port { settings.port("PORT") else panic("PORT isn't set") }

fn start_server(memory: Str) -> exec.Child {
  program = Env.get("PROGRAM") else panic("PROGRAM isn't set")
  command = exec.any_program(program, ["--listen", "127.0.0.1:{port()}"])
  env: List<exec.Variable> = [exec.Variable { name: "STET_MEMORY", value: memory }]
  :started(server) = exec.start(command, exec.Start { env, output: :pipe, error: :inherit })
    else panic("the server didn't start")
  if Exec.stream(server, :output)?.next() is none { panic("the server didn't start") }
  server
}

fn stop_server(server: exec.Child) {
  if exec.stop(server, :term, 10s) is not :exited(0) { panic("the server didn't stop cleanly") }
}

// Returns the headline of the reply, which is empty if the connection was closed without one.
fn ask(request: Str) -> Text {
  client = net.connect("127.0.0.1", port())
  client.add("{request}\n".bytes)
  var reply = ""
  while not reply.ends_with("\n\n") and client.next() is some(bytes) {
    reply.add(bytes.utf8_lossy())
  }

  reply.cut('\n').0
}

// A table, and what he says about it.
data Job { table_text: Text, lines: List<Text> = [] }

fn ordinary_job() -> Job {
  Job {
    table_text: samples.submersible(),
    lines: samples.new_capacitor + ["READ amps 10.4", "TRIAL", "SYMPTOM no-water no"],
  }
}

// The sample, padded to 125 KiB.
fn large_table() -> Text {
  samples.submersible() + ("#".repeat(1_023) + "\n").repeat(120)
}

// A trial with 400 answers, the longest names and measurements, and the longest line to take back.
fn largest_job() -> Job {
  var table_text = "\n", before = List<Text>(), answers = List<Text>()
  for i in 0..200 {
    (symptom, tested) = ("s{i.zero_pad(39)}", "t{i.zero_pad(39)}")
    table_text.add("symptom {symptom} 50: S\ntest {tested} 1 anytime: T\n")
    table_text.add("outcome bad 1 from 0\noutcome good 99 from 1\n")
    table_text.add("fault f{i} 1 surface: F\nreads {tested} bad 100\nfix: X\ncheck {tested} good\n")
    before.push("READ {tested} bad")
    answers.extend(["SYMPTOM {symptom} no", "READ {tested} {1.zero_pad(40)}"])
  }

  repair: List<Text> = ["REPAIRED f0", "READ t{0.zero_pad(39)} good", "TRIAL", "POWER ON"]
  tools = "TOOLS " + List.filled_by(1_022, i => i.hex(3)).join(" ")
  Job { table_text, lines: before + repair + answers + [tools, tools] }
}

// Ten addresses open this many calls between them. Returns their codes.
fn save_calls(count: Size, job: Job) -> List<Text> {
  dialogue = Conversation(job.table_text, job.lines).dialogue
  codes = List.filled_by(count, i => i.hex(32))
  with saved_state.Store = database.open_in("data") {
    database.upkeep().run(() => {
      _ = tasks.map_index(count, max_tasks: 50, i => {
        database.change(rules.no_caller(), (state, tx) => {
          lease = state.open_call(codes[i], job.table_text, u64(i % 10), tx.now)
          state.save_call(lease, dialogue.call, dialogue.latest, tx.now)
        })
      })
    })

    database.close()  // Or its lock may still be held when the server starts.
  }

  codes
}

// It's as if 31 days had passed, and only the first call had been resumed, after 20.
fn backdate(codes: [Text]) {
  with saved_state.Store = database.open_in("data") {
    database.upkeep().run(() => {
      for batch in codes.chunks(10) {
        database.change(rules.no_caller(), (state, tx) => {
          for code in batch {
            _ = state.resume_call(code, tx.now - day * if code == codes[0] { 11 } else { 31 })
          }
        })
      }
    })

    database.close()  // Or its lock may still be held when the server starts.
  }
}

// The server starts with this many calls of the job, and is sent large tables until it has no room.
data Case {
  count: Size,
  job: Job,
  memory: Text,
  refusal: Text = "ERR down",
  later_memory: Text? = none,  // Its limit after 31 days, if that's been lowered.
  callers: Size = 1,
  new_table: Text,
}

fn check(case: Case) {
  var codes = save_calls(case.count, case.job)
  filling = start_server(case.memory)
  loop {
    headline = ask("TABLE{large_table()}END")
    if headline.starts_with(case.refusal) { break }
    codes.push(headline.strip_prefix("CALL ") else panic("the server is full in the wrong way"))
  }

  stop_server(filling)

  backdate(codes)
  server = start_server(case.later_memory else case.memory)
  for headline in tasks.map_index(case.callers, _ => ask("TABLE{case.new_table}END")) {
    if not headline.starts_with("CALL") { panic("a new call was kept out: {headline}") }
  }

  if ask("RESUME {codes[0]}").cut(' ').0 is "" | "ERR" { panic("a call that was in time is lost") }
  stop_server(server)
  io.remove_tree("data")
}

fn main() {
  ordinary = Case {
    count: 5_000,
    job: ordinary_job(),
    memory: "64M",
    refusal: "ERR full",
    new_table: samples.submersible(),
  }

  large = Case {
    count: 300,
    job: Job { table_text: large_table() },
    memory: "64M",
    new_table: samples.submersible(),
  }

  largest = Case {
    count: 50,
    job: largest_job(),
    memory: "64M",
    new_table: largest_job().table_text,
  }

  for number, case in [
    ordinary,
    large,
    largest,
    Case { ..large, memory: "128M" },
    Case { ..large, later_memory: "58M", new_table: large_table() },
    Case { ..largest, later_memory: "58M", callers: 8, new_table: samples.submersible() },
    Case { ..ordinary, count: 3_000, refusal: "ERR down", callers: 20 },
  ] {
    Console.print("case {number + 1}")
    check(case)
  }
}
