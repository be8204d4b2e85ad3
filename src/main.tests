// These tests run the real main on a simulated network, disk and clock.
import server/scenarios { write_bytes }
import ./samples

with scenarios

fn with_server(scenario: fn()) {
  scenarios.run(main, settings: ["--listen", "127.0.0.1:8090"], scenario)
}

// Sends a line on the named connection, which stays open. Returns the reply, which is empty if
// there wasn't one.
fn send(connection: Str, line: Str) -> Text {
  write_bytes(connection, "{line}\n", 10s).bytes().utf8_lossy().trim_end()
}

// Returns the call's code.
fn open_call(connection: Str) -> Text {
  reply = send(connection, "TABLE\n{samples.small}\nEND")
  reply.lines()[0].strip_prefix("CALL ") else panic("no call was opened: {reply}")
}

test "each table opens a call with a code of its own" {
  with_server(() => {
    code = open_call("ann")
    expect code.size == 32 and code != open_call("bo")
  })
}

test "a stranger's first line closes the connection, and the lines after it aren't run" {
  with_server(() => {
    reply = write_bytes("stranger", "HELLO\nTABLE\nEND\n", 1s)
    expect reply.bytes() == "ERR unknown That isn't a command.\n\n"
    expect reply.is_closed()
  })
}

test "a line or a table that's too long is refused" {
  with_server(() => {
    expect send("ann", "x".repeat(5_000)).starts_with("ERR long")
    expect send("bo", "TABLE\n" + ("#".repeat(1_023) + "\n").repeat(129)).starts_with("ERR long")
  })
}

test "a table with a mistake opens no call, and can be sent again" {
  with_server(() => {
    expect send("ann", "TABLE\nfix it\nEND") == "ERR table Line 1: Expected symptom, test or fault."
    _ = open_call("ann")
  })
}
