// pump --listen HOST:PORT [--data DIR]
//
// A troubleshooting dialogue for a well repairer. README.md describes the protocol.
import cli
import net
import system
import tasks
import server/listener
import server/saved_state
import ./dialogue
import ./expiry
import ./report
import ./sessions
import ./state { database }
import ./talk
import ./wording

// No request for a test, a lift or a switch is worded anywhere but where the power is kept.
claim never uses wording.energize except [dialogue.Dialogue.prompt]
claim never uses wording.energize_to_ask except [dialogue.Dialogue.prompt]
claim never uses wording.isolate except [dialogue.Dialogue.prompt]
claim never uses wording.lower except [dialogue.Dialogue.prompt]
claim never uses wording.measure except [dialogue.Dialogue.prompt]
claim never uses report.lift except [dialogue.Dialogue.prompt]

// Nor is a verdict given anywhere but where the planner has called for it.
claim never uses report.conclusion except [dialogue.Dialogue.prompt]
claim never uses report.repair except [dialogue.Dialogue.prompt]
claim never uses report.trial_verdict except [dialogue.Dialogue.prompt]

// Every command goes by way of the check that its connection still has the call.
claim never uses dialogue.Dialogue.respond except [sessions.Session.run]
claim never uses dialogue.Dialogue.undo except [sessions.Session.undo]

data Options is cli.Cli {
  listen: net.Address,  // where clients connect
  data: cli.File?,      // the folder that holds the open calls (data by default)
}

fn run_listener(address: net.Address) {
  has_listened = listener.serve(
    address.host,
    address.port,
    talk.options,
    port => Console.line("listening on {address.line_with_port(port)}"),
    connection => talk.handle_connection(edit connection),
    talk.send_goodbye,
    background: expiry.serve_room_requests,
  )
  if not has_listened { tasks.quit(1) }
}

fn main() {
  system.private_file_modes()  // so that this machine's other users can't read the calls' codes
  options = cli.read<Options>("pump")
  data: Path = options.data?.path() else "data"
  with saved_state.Store = database.open_in(data, saved_state.Options {}),
      expiry.SharedRoomRequest = expiry.RoomRequest() {
    database.upkeep().run(() => run_listener(options.listen))
  }
}
