// Handles one connection.
import error
import net
import tasks
import server/listener
import ./expiry
import ./protocol
import ./reply { Refusal, Reply }
import ./sessions { Session }
import ./wording

const max_line_size = 4_096
const max_table_size = 128 << 10

pub const options: listener.Options = listener.Options {
  idle_timeout: 1h,  // A test takes a while, and a call can be resumed after a longer silence.
  request_read_timeout: 2m,
  shutdown_timeout: 4s,
  files_per_connection: 0,
  memory_per_connection: 1 << 20,
  limits: tasks.Limits { cpu: :per_slice(10s), memory: 16 << 20 },
}

pub fn handle_connection(edit connection: listener.Connection) {
  var session: Session? = none
  loop {
    connection.mark_idle()  // A shutdown doesn't wait for a connection that is between requests.
    line = connection.read_line(max_line_size)
    reply = {
      match protocol.parse(line) {
        :nothing => continue
        :quit => return connection.send(Reply { headline: "BYE" }.text())
        :help => wording.help()
        :open_call => {
          session = none          // If this is refused, later commands mustn't reach the last call.
          _ = expiry.make_room()  // Or there may not be memory even to read his table.
          opened = sessions.open(read_table(edit connection), connection.source())
          introduction = opened.introduction()
          session = opened
          introduction
        }
        :resume(code) => {
          session = none
          var resumed = sessions.resume(code)
          prompt = resumed.run(:next, "next")
          session = resumed
          prompt
        }
        :close => {
          (session.take() else fail no_call()).close()
          Reply { headline: "OK" }
        }
        :undo => {
          edit open = session else fail no_call()
          open.undo()
        }
        :command(command, text) => {
          edit open = session else fail no_call()
          open.run(command, text)
        }
      }
    } catch e {
      match e {
        listener.EndReason(reason) => fail reason
        Refusal(refusal) => {
          if edit session is some(open) {
            if refusal.reason is :unknown | :usage { open.cancel_confirmation() }
          } else if refusal.reason is :unknown {
            // Without a call, the client may be speaking another protocol, so its later lines
            // mustn't run as commands. With one, it's a slip of the repairer's thumb.
            return connection.send(refusal.reply().text())
          }

          refusal.reply()
        }
        error.Error(failure) => {
          Log.line("can't save a change: {failure}")
          refusal = Refusal(:down, "That may not have been saved. Connect again.")
          return connection.send(refusal.reply().text())
        }
      }
    }

    connection.send(reply.text())
  }
}

fn no_call() -> Refusal { Refusal(:order, "Open a call first, by TABLE or RESUME.") }

// Reads the lines between TABLE and END.
fn read_table(edit connection: listener.Connection) -> Text {
  var bytes = List<u8>()
  loop {
    line = connection.read_line(max_line_size)
    if line.trim().equals_no_case_ascii("END") { break }
    if bytes.size + line.size >= max_table_size { fail listener.EndReason.too_long }
    bytes.extend(line)
    bytes.push('\n')
  }

  text = bytes.into_text() else fail Refusal(:table, "The table isn't UTF-8 text.")
  "\n{text}"  // The empty line stands for TABLE, so that line numbers match his file's.
}

pub fn send_goodbye(socket: net.Conn, reason: listener.EndReason) {
  refusal = match reason {
    :full => Refusal(:full, "The server is busy. Try again later.")
    :too_long =>
      Refusal(:long, "A line may have {max_line_size} bytes, and a table {max_table_size}.")
    :draining | :idle | :stopped(_) | :closed | :aborted => return
  }

  _ = Net.write(socket, refusal.reply().text())
}
