// Ties a connection's dialogue to the saved call. A change gets its reply only once it's on disk.
import codec
import error
import server/rules
import ./call { Call }
import ./dialogue { Dialogue }
import ./expiry
import ./protocol { Command }
import ./reply { Reply }
import ./state { database, Lease }
import ./table_reader
import ./wording

pub type Session { lease: Lease, dialogue: Dialogue }

pub fn open(table_text: Str, source: u64) -> Session {
  claim if succeeds { result.dialogue.confirmed.now is :unconfirmed }

  // More calls may have expired while his table was on its way.
  if not expiry.make_room() { fail error.unavailable("expired calls are in the way") }
  known = table_reader.read(table_text)
  code = codec.hex(Random.bytes(16))
  lease = database.change(
    rules.no_caller(),
    (state, tx) => state.open_call(code, table_text, source, tx.now),
  )
  Session { lease, dialogue: Dialogue(known, Call()) }
}

pub fn resume(code: Str) -> Session {
  claim if succeeds { result.dialogue.confirmed.now is :unconfirmed }

  resumed = database.change(rules.no_caller(), (state, tx) => {
    tx.allow_when_full()
    state.resume_call(code, tx.now)
  })

  known = table_reader.read(resumed.table_text) catch _ { panic("a saved table can be read") }
  Session { lease: resumed.lease, dialogue: Dialogue(known, resumed.call, resumed.latest) }
}

pub fn Session.introduction(self) -> Reply { wording.call_opened(@lease.code, @dialogue.known) }

// If this fails to save, the session is ahead of the disk, and has to be dropped.
pub fn Session.run(edit self, command: Command, line: Str) -> Reply {
  // No command is run for a connection that has lost the call.
  claim before Dialogue.respond(_, _, _) { state.State.check_lease(_, old @lease) returned _ }

  database.state().check_lease(@lease)
  reply = @dialogue.respond(command, line)

  // Even a line that changed nothing is saved, or a later UNDO would take back the one before it.
  if command.can_be_undone() { @save() }
  reply
}

// As with run, the session has to be dropped if this fails to save.
pub fn Session.undo(edit self) -> Reply {
  claim before Dialogue.undo(_) { state.State.check_lease(_, old @lease) returned _ }

  database.state().check_lease(@lease)
  reply = @dialogue.undo()
  @save()
  reply
}

fn Session.save(self) {
  database.change(
    rules.no_caller(),
    (state, tx) => state.save_call(@lease, @dialogue.call, @dialogue.latest, tx.now),
  )
}

pub fn Session.cancel_confirmation(edit self) { @dialogue.cancel_confirmation() }

pub fn Session.close(take self) {
  database.change(rules.no_caller(), (state, _) => state.close_call(@lease))
}
