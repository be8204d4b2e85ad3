// These tests run the real main on a simulated network, disk and clock.
import tasks
import server/scenarios {
  close, move_clock, power_loss, send_sigterm, set_disk_fault, start, wait, write_bytes,
}
import /test/helpers/conversation { Conversation }
import /test/helpers/samples

with scenarios

fn with_server(scenario: fn()) {
  scenarios.run(main, settings: ["--listen", "127.0.0.1:8090"], scenario)
}

// Sends a line on the named connection, which stays open. Returns the reply, which is empty if
// there wasn't one.
fn send(connection: Str, line: Str) -> Text {
  write_bytes(connection, "{line}\n", 10s).bytes().utf8_lossy().trim_end()
}

// Returns the call's code.
fn open_call(connection: Str, table_text: Str = samples.small) -> Text {
  reply = send(connection, "TABLE\n{table_text}\nEND")
  reply.lines()[0].strip_prefix("CALL ") else panic("no call was opened: {reply}")
}

// Opens a call about the table that comes with the program, and sends lines that have to be
// accepted. Returns the call's code.
fn open_submersible_call(connection: Str, lines: [Text]) -> Text {
  code = open_call(connection, samples.submersible())
  for line in lines { expect not send(connection, line).starts_with("ERR") }
  code
}

// Hangs up and comes back. Returns the reply to RESUME.
fn reconnect(connection: Str, code: Str) -> Text {
  close(connection)
  send(connection, "RESUME {code}")
}

// Likewise, once the server has lost its power and started again.
fn restart_and_resume(connection: Str, code: Str) -> Text {
  power_loss()
  start([])
  reconnect(connection, code)
}

test "each table opens a call with a code of its own" {
  with_server(() => {
    code = open_call("ann")
    expect code.size == 32 and code != open_call("bo")

    // No part of a code tells anything of the rest, or of another's.
    codes = code + List.filled_by(7, _ => open_call("bo")).join("")
    expect Set.of(List.filled_by(32, i => copy codes[i * 8..i * 8 + 8])).size == 32
  })
}

const readme: [u8] = embed "../README.md"

test "the call in README.md runs as shown, apart from its code" {
  text = readme.utf8_lossy()
  example = text.cut_text("```text\n").1?.cut_text("\n```").0 else panic("there's an example")
  turns = example.split_text("\n\n> ").list()
  expect turns.last() == "CLOSE\nOK"
  with_server(() => {
    opened = send("ann", "TABLE\n{samples.submersible()}\nEND")
    expect opened.starts_with("CALL ") and opened.cut('\n').1 == turns[0].cut('\n').1
    for turn in turns[1..] {
      (line, reply) = turn.cut('\n')
      expect reply == send("ann", line)
    }
  })
}

test "a stranger's first line closes the connection, and the lines after it aren't run" {
  with_server(() => {
    reply = write_bytes("stranger", "HELLO\nTABLE\nEND\n", 1s)
    expect reply.bytes() == "ERR unknown That isn't a command. HELP lists them.\n\n"
    expect reply.is_closed()
  })
}

test "a line or a table that's too long is refused" {
  with_server(() => {
    expect send("ann", "x".repeat(5_000)).starts_with("ERR long")
    expect send("bo", "TABLE\n" + ("#".repeat(1_023) + "\n").repeat(129)).starts_with("ERR long")
  })
}

test "a line may have 4,096 bytes, and no more" {
  with_server(() => {
    expect send("ann", "HELP".pad_end(4_096)).starts_with("OK\n  TABLE")
    expect send("ann", "HELP".pad_end(4_097)).starts_with("ERR long")
  })
}

test "a table may have 128 KiB, and no more" {
  with_server(() => {
    (size, expected) = each((131_072, "CALL"), (131_073, "ERR long"))
    padded = ("#".repeat(1_023) + "\n").repeat(127) + samples.small + "\n"
    filler = "#".repeat(size - padded.size - 1) + "\n"
    expect send("ann", "TABLE\n{padded}{filler}END").starts_with(expected)
  })
}

test "a table that isn't UTF-8 is refused, and such a line isn't a command" {
  with_server(() => {
    reply = write_bytes("ann", concat(["TABLE\n", [0xff], "\nEND\n", [0xff], "\n"]), 1s)
    expect reply.bytes()
      .utf8_lossy()
      .starts_with("ERR table The table isn't UTF-8 text.\n\nERR unknown")
  })
}

test "a connection is closed after an hour's silence, and not before" {
  with_server(() => {
    _ = open_call("ann")
    wait(59m + 50s)
    expect not write_bytes("ann", "", 1s).is_closed()
    wait(20s)
    expect write_bytes("ann", "", 1s).is_closed()
  })
}

test "a table has two minutes to arrive, however steadily it comes" {
  with_server(() => {
    (seconds, is_opened) = each((115, true), (125, false))
    _ = write_bytes("ann", "TABLE\n", 5s)
    for _ in 1..seconds / 5 { _ = write_bytes("ann", "# more\n", 5s) }

    expect send("ann", "{samples.small}\nEND").starts_with("CALL") == is_opened
  })
}

test "a table with a mistake opens no call, and can be sent again" {
  with_server(() => {
    expect send("ann", "TABLE\nfix it\nEND") == "ERR table Line 2: Expected symptom, test or fault."
    _ = open_call("ann")
  })
}

test "symptoms and readings shift the odds, and a slip leaves the call open" {
  with_server(() => {
    expect send("ann", "ODDS") == "ERR order Open a call first, by TABLE or RESUME."
    _ = open_call("ann")
    expect send("ann", "TOOLS meter meger") == "OK\n  UNUSED meger: No test needs it."
    expect send("ann", "symptom hums") == "OK"
    expect send("ann", "RAED volts 240").starts_with("ERR unknown")
    expect send("ann", "READ amps 9") == "ERR missing The table has no test amps."
    expect send("ann", "READ volts lots")
      == "ERR value volts takes a number, or one of dead (from 0), normal (from 207)."
    _ = send("ann", "READ volts 240")
    expect send("ann", "ODDS") == """
      ODDS
        FAULT capacitor 88% surface: Bad capacitor
        FAULT motor 6% down: Burnt motor
        FAULT splice 3% down: Wet splice
        UNLISTED 3%: A fault that isn't in the table
      """
    expect send("ann", "QUIT") == "BYE"
  })
}

// Opens a call and takes it as far as the offer of a test that needs isolation.
fn open_isolated_call(connection: Str) -> Text {
  code = open_call(connection)
  expect send(connection, "TOOLS meter megger") == "OK"
  expect send(connection, "READ volts 240").starts_with("ISOLATE")
  expect send(connection, "POWER OFF").starts_with("TEST capacitor")
  code
}

test "a garbled line cancels the confirmation, since it may have meant POWER ON" {
  with_server(() => {
    _ = open_isolated_call("ann")
    expect send("ann", each("POWR ON", "POWER ONN", "POWER", "POWER OFF NO"))
      .starts_with("ERR unknown")
    expect send("ann", "NEXT").starts_with("ISOLATE")
  })
}

test "a garbled reading or repair cancels the confirmation, since he may have switched on for it" {
  with_server(() => {
    _ = open_isolated_call("ann")
    line = each("READ volts 240 V", "READ volts", "READ votls 240", "REPAIRED", "REPAIRED the fuse")
    expect send("ann", line).starts_with("ERR")
    expect send("ann", "NEXT").starts_with("ISOLATE")
  })
}

test "a line that says nothing about the power leaves the confirmation" {
  with_server(() => {
    _ = open_isolated_call("ann")
    _ = send("ann", each("", "HELP", "ODDS", "TIME soon", "READ capacitor 5", "SKIP nothing"))
    expect send("ann", "NEXT").starts_with("TEST capacitor")
  })
}

test "in a trial, a symptom that isn't in the table cancels nothing, but a garbled one does" {
  with_server(() => {
    _ = open_submersible_call("ann", samples.new_motor + ["READ amps 10", "TRIAL"])
    retest = send("ann", "POWER OFF")
    expect retest.starts_with("RETEST insulation 15 min:")
    expect send("ann", "SYMPTOM nowater no").starts_with("ERR missing")
    expect send("ann", "NEXT") == retest
    expect send("ann", "SYMPTOM no water no").starts_with("ERR usage")
    expect send("ann", "NEXT").starts_with("ISOLATE:")
  })
}

test "a confirmation doesn't carry over to the next call" {
  with_server(() => {
    _ = open_isolated_call("ann")
    _ = open_isolated_call("ann")
  })
}

test "reconnecting keeps the readings and cancels the confirmation, however it comes about" {
  with_server(() => {
    code = open_isolated_call("ann")
    odds = send("ann", "ODDS")
    resumed = match each("hang up", "silence", "power loss", "restart", "same connection") {
      "silence" => {
        wait(2h)
        reconnect("ann", code)
      }
      "power loss" => restart_and_resume("ann", code)
      "restart" => {
        send_sigterm()
        start([])
        reconnect("ann", code)
      }
      "same connection" => {
        expect send("ann", "RESUME {code}").starts_with("ISOLATE")
        reconnect("ann", code)
      }
      else => reconnect("ann", code)
    }

    expect resumed.starts_with("ISOLATE")
    expect send("ann", "ODDS") == odds
    expect send("ann", "POWER OFF").starts_with("TEST capacitor")
  })
}

test "after a reconnect or a garbled line, he has to confirm again to be told the fix" {
  with_server(() => {
    code = open_isolated_call("ann")
    with_fix = send("ann", "READ capacitor bad")
    expect with_fix.contains("FIX: Replace the capacitor")
    verdict = if each(true, false) {
      reconnect("ann", code)
    } else {
      _ = send("ann", "POWR ON")
      send("ann", "NEXT")
    }

    expect verdict.starts_with("CAUSE capacitor") and not verdict.contains("FIX")
    expect verdict.ends_with("Then send POWER OFF, for the repair.")
    expect send("ann", "POWER OFF") == with_fix
  })
}

test "a dropped connection or a garbled line doesn't split the tests that need the power off" {
  with_server(() => {
    code = open_call("ann")
    _ = send("ann", "TOOLS meter megger")
    expect send("ann", "POWER OFF").starts_with("TEST capacitor")
    if each(true, false) {
      expect reconnect("ann", code).starts_with("ISOLATE")
    } else {
      expect send("ann", "RAED capacitor good").starts_with("ERR unknown")
      expect send("ann", "NEXT").starts_with("ISOLATE")
    }

    expect send("ann", "POWER OFF").starts_with("TEST capacitor")
  })
}

test "a restart after any command loses nothing of the call but the confirmation" {
  lines: List<Text> = [
    "TOOLS meter megger",
    "TIME 4",
    "TIME 200",
    "LIFT 120",
    "SYMPTOM hums no",
    "READ volts 240",
    "SKIP capacitor",
    "READ insulation bad",
    "PUMP UP",
    "READ splice wet",
    "REPAIRED splice",
    "PUMP DOWN",
    "READ insulation bad",
    "REOPEN",
    "REPAIRED motor",
    "READ insulation good",
  ]
  with_server(() => {
    code = open_call("ann")
    var twin = Conversation(samples.small)  // It's never saved.
    for line in lines {
      for each_line in ["POWER OFF", line, "POWER OFF", "ODDS"] {
        expect send("ann", each_line) == twin.send(each_line).text().trim_end()
      }

      twin.dialogue.cancel_confirmation()
      expect restart_and_resume("ann", code) == twin.send("NEXT").text().trim_end()
    }

    expect send("ann", "NEXT").starts_with("FIXED motor")
  })
}

test "a trial survives a restart, which cancels the confirmation, and can always be closed" {
  with_server(() => {
    code = open_isolated_call("ann")
    for line in ["READ capacitor bad", "READ volts 0", "REPAIRED supply", "READ volts 240"] {
      _ = send("ann", line)
    }

    for (line, step, resumed_step) in [
      ("TRIAL", "ISOLATE", "ISOLATE"),
      ("POWER OFF", "RETEST capacitor", "ISOLATE"),
      ("READ capacitor good", "ENERGIZE hums", "ENERGIZE hums"),
      ("POWER ON", "ASK hums", "ENERGIZE hums"),
    ] {
      expect send("ann", line).starts_with(step)
      expect restart_and_resume("ann", code).starts_with(resumed_step)
    }

    expect send("ann", "SYMPTOM hums no").starts_with("ERR order")
    if each(true, false) {
      _ = send("ann", "POWER ON")
      verdict = send("ann", "SYMPTOM hums no")
      expect verdict == """
        WORKING: The well has passed its trial.
          GOOD hums no
          GOOD volts normal (240)
          GOOD capacitor good
          Send CLOSE to end the call.
        """
      expect send("ann", "RESUME {code}") == verdict
    }

    expect send("ann", "CLOSE") == "OK"
  })
}

test "once a call is resumed, the old connection gets no tests and changes nothing" {
  with_server(() => {
    code = open_isolated_call("old")
    expect send("new", "RESUME {code}").starts_with("ISOLATE")
    odds = send("new", "ODDS")
    for line in ["NEXT", "POWER OFF", "READ capacitor bad", "UNDO", "CLOSE"] {
      expect send("old", line).starts_with("ERR taken")
    }

    _ = send("new", "RESUME {code}")
    expect send("new", "ODDS") == odds
  })
}

test "of connections that resume a call at once, exactly one has it" {
  with_server(() => {
    code = open_isolated_call("ann")
    simulate(only: [], () => {
      _ = tasks.map_index(3, i => send("client-{i}", "RESUME {code}"))
      replies = tasks.map_index(3, i => send("client-{i}", "POWER OFF"))
      expect replies.count(reply => reply.starts_with("TEST capacitor")) == 1
      expect replies.count(reply => reply.starts_with("ERR")) == 2
    })
  })
}

test "a reading that races a resume is either refused or seen by the new connection" {
  with_server(() => {
    code = open_isolated_call("old")
    simulate(only: [], () => {
      (answer, _) =
        tasks.all(() => send("old", "READ capacitor good"), () => send("new", "RESUME {code}"))
      offered = if answer.starts_with("ERR taken") { "TEST capacitor" } else { "TEST insulation" }
      expect send("new", "POWER OFF").starts_with(offered)
    })
  })
}

test "whatever fails, a reading that was answered is kept" {
  with_server(() => {
    code = open_isolated_call("before")
    answer = simulate(() => send("before", "READ capacitor good"))
    expect send("after", "RESUME {code}").starts_with("ISOLATE")
    offer = send("after", "POWER OFF")
    expect offer.starts_with("TEST insulation")
      or (offer.starts_with("TEST capacitor") and not answer.starts_with("TEST"))
  })
}

test "a reading that can't be saved ends the connection, and isn't counted" {
  with_server(() => {
    code = open_isolated_call("before")
    set_disk_fault(:full)
    reply = write_bytes("before", "READ capacitor good\nNEXT\n", 10s)
    expect reply.bytes() == "ERR down That may not have been saved. Connect again.\n\n"
    expect reply.is_closed()

    set_disk_fault(:ok)
    _ = send("after", "RESUME {code}")
    expect send("after", "POWER OFF").starts_with("TEST capacitor")
  })
}

const day = 24h

test "an address whose calls have expired has room at once, even if they expire as its table comes" {
  set_time_limit(120s)
  with_server(() => {
    codes = List.filled_by(500, _ => open_call("ann"))
    move_clock(day * 20)
    expect send("ann", "RESUME {codes[7]}").starts_with("TOOLS")
    expect send("ann", "TABLE\n{samples.small}\nEND").starts_with("ERR full")

    _ = write_bytes("ann", "TABLE\n", 1s)
    move_clock(day * 11)
    expect send("ann", "{samples.small}\nEND").starts_with("CALL")
    expect send("ann", "RESUME {codes[7]}").starts_with("TOOLS")
    expect send("ann", "RESUME {codes[499]}").starts_with("ERR missing")
  })
}

test "an expired call that's resumed while others open theirs is either kept whole or gone" {
  with_server(() => {
    codes = List.filled_by(40, _ => open_call("ann"))
    move_clock(day * 31)
    simulate(only: [], () => {
      (opened, resumed) = tasks.all(
        () => tasks.map_index(2, i => open_call("client-{i}")),
        () => send("ann", "RESUME {codes[39]}"),
      )
      expect resumed.starts_with("TOOLS") or resumed.starts_with("ERR missing")
      expect send("ann", "RESUME {codes[39]}") == resumed
      for code in opened { expect send("bo", "RESUME {code}").starts_with("TOOLS") }
    })
  })
}

test "whatever fails while calls are forgotten, one that's in time is kept, and a new one opens" {
  with_server(() => {
    codes = List.filled_by(3, _ => open_call("ann"))
    move_clock(day * 20)
    _ = send("ann", "RESUME {codes[0]}")
    move_clock(day * 11)
    _ = simulate(() => send("ann", "TABLE\n{samples.small}\nEND"))
    _ = open_call("bo")
    expect send("bo", "RESUME {codes[0]}").starts_with("TOOLS")
    expect send("bo", "RESUME {codes[2]}").starts_with("ERR missing")
  })
}

test "a table gets ERR down while expired calls can't be forgotten, and a call once they can" {
  with_server(() => {
    _ = open_call("ann")
    move_clock(day * 31)
    set_disk_fault(:full)
    expect send("ann", "TABLE\n{samples.small}\nEND").starts_with("ERR down")
    set_disk_fault(:ok)
    _ = open_call("bo")
  })
}

test "a closed call can't be resumed" {
  with_server(() => {
    code = open_call("ann")
    expect send("ann", "CLOSE") == "OK"
    expect send("ann", "NEXT").starts_with("ERR order")
    expect send("ann", "RESUME {code}") == "ERR missing No open call has that code."
  })
}

test "someone without a call's code is told the same whether or not it exists" {
  with_server(() => {
    code: Text = if each(true, false) { open_isolated_call("ann") } else { "0".repeat(32) }
    near_miss = code[..31] + if code.ends_with("0") { "1" } else { "0" }
    for guess in [near_miss, code[..31], code[..1], code + "0"] {
      expect send("eve", "RESUME {guess}") == "ERR missing No open call has that code."
    }

    for line in ["NEXT", "ODDS", "POWER OFF", "UNDO", "CLOSE"] {
      expect send("eve", line) == "ERR order Open a call first, by TABLE or RESUME."
    }

    own_code = open_call("eve")
    expect send("eve", "ODDS") == """
      ODDS
        FAULT supply 38% surface: No supply
        FAULT capacitor 28% surface: Bad capacitor
        FAULT motor 19% down: Burnt motor
        FAULT splice 10% down: Wet splice
        UNLISTED 5%: A fault that isn't in the table
      """
    expect send("eve's phone", "RESUME {own_code}").starts_with("TOOLS")
    expect send("eve", "NEXT") == "ERR taken This call has been resumed elsewhere, or has ended."
  })
}

test "after a TABLE or a RESUME that's refused, commands don't reach the last call" {
  with_server(() => {
    _ = open_isolated_call("ann")
    expect send("ann", each("TABLE\nEND", "RESUME nothing")).starts_with("ERR")
    expect send("ann", "NEXT").starts_with("ERR order")
  })
}

test "a TABLE in the wrong form leaves the connection its call, and cancels the confirmation" {
  with_server(() => {
    _ = open_submersible_call("ann", samples.opening + ["POWER OFF"])
    expect send("ann", "TABLE smith") == "ERR usage Expected TABLE."
    expect send("ann", "NEXT").starts_with("ISOLATE:")
    expect send("ann", "POWER OFF").starts_with("TEST capacitor 10 min:")
  })
}

// ## Taking a line back

test "a line can be taken back after a restart, and only once" {
  with_server(() => {
    code = open_submersible_call("ann", ["TOOLS"])
    expect send("ann", "READ tank-gauge 45").starts_with("ENERGIZE flow:")
    for line in ["ODDS", "NEXT", "HELP"] { _ = send("ann", line) }

    expect send("ann", "READ tank-gauge high").starts_with("ERR value")
    _ = restart_and_resume("ann", code)
    undone = send("ann", "UNDO")
    expect undone.starts_with("TEST tank-gauge 2 min:")
    expect undone == restart_and_resume("ann", code) + "\n  UNDONE read tank-gauge 45"
    expect send("ann", "UNDO").starts_with("ERR order")
  })
}

test "after a restart, a line that changed nothing is still the one that's taken back" {
  with_server(() => {
    code = open_isolated_call("ann")
    _ = send("ann", "READ capacitor bad")
    odds = send("ann", "ODDS")
    line = each("read capacitor bad", "power off", "time any")
    _ = send("ann", line)
    _ = restart_and_resume("ann", code)
    expect send("ann", "UNDO").ends_with("UNDONE {line}")
    expect send("ann", "ODDS") == odds
  })
}

test "UNDO brings back no confirmation from before a reconnect or a garbled line" {
  with_server(() => {
    code = open_call("ann")
    (confirmation, step) = each(("POWER OFF", "ISOLATE"), ("POWER ON", "ENERGIZE volts"))
    for line in ["TOOLS meter", confirmation, "TIME 100"] { _ = send("ann", line) }

    _ = send("ann", each("RESUME {code}", "POWR ON", "UNDO 2"))
    undone = send("ann", "UNDO")
    expect undone.starts_with(step) and undone.ends_with("UNDONE time 100")
  })
}

test "UNDO doesn't reach a call that he has closed or left" {
  with_server(() => {
    _ = open_isolated_call("ann")
    _ = send("ann", each("CLOSE", "TABLE\n{samples.small}\nEND", "RESUME nothing"))
    expect send("ann", "UNDO").starts_with("ERR order")
  })
}

test "an UNDO that races a resume takes back one line between the two connections" {
  with_server(() => {
    code = open_isolated_call("old")
    odds = send("old", "ODDS")
    _ = send("old", "READ capacitor good")
    simulate(only: [], () => {
      (first, _) = tasks.all(() => send("old", "UNDO"), () => send("new", "RESUME {code}"))
      second = send("new", "UNDO")
      if first.starts_with("ERR taken") {
        expect second.ends_with("UNDONE read capacitor good")
      } else {
        expect first.ends_with("UNDONE read capacitor good") and second.starts_with("ERR order")
      }

      expect send("new", "ODDS") == odds
    })
  })
}

test "whatever fails, an UNDO that's sent again takes back no more" {
  with_server(() => {
    code = open_isolated_call("before")
    odds = send("before", "ODDS")
    _ = send("before", "READ capacitor good")
    answer = simulate(() => send("before", "UNDO"))
    _ = send("after", "RESUME {code}")
    again = send("after", "UNDO")
    expect again.starts_with("ERR order")
      or (again.ends_with("UNDONE read capacitor good") and not answer.contains("UNDONE"))
    expect send("after", "ODDS") == odds
  })
}
