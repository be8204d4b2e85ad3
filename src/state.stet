// What's saved: each open call, under its code.
import server/saved_state
import server/store
import ./call { Call }
import ./reply { Refusal }

// A call's table is large and never changes, so it's kept apart.
data SavedTable { text: Text }

data SavedCall {
  call: Call,
  turn: Int,  // How many times it has been resumed.
}

pub type State {
  tables: store.Table<Text, SavedTable> = store.Table(),
  calls: store.Table<Text, SavedCall> = store.Table(),
}

pub State is store.Tables

pub const database = saved_state.Database<State>.new()

pub State is saved_state.Stored {
  fn rules(_before: State, _after: State, edit _tx: saved_state.Tx) {}
}

// One connection's right to a call, which lasts until the call is next resumed. Only one connection
// may have it, or one could go on offering isolated tests after the other had said POWER ON.
pub data Lease { code: Text, turn: Int }

pub fn State.open_call(edit self, code: Str, table_text: Str) -> Lease {
  @tables.insert(code, SavedTable { text: table_text })
  @calls.insert(code, SavedCall { call: Call(), turn: 0 })
  Lease { code, turn: 0 }
}

pub data Resumed { lease: Lease, table_text: Text, call: Call }

pub fn State.resume_call(edit self, code: Str) -> Resumed {
  saved = @calls.get(code) else fail Refusal(:missing, "No open call has that code.")
  table_text = @tables.get(code)?.text else panic("every call has its table")
  lease = Lease { code, turn: saved.turn + 1 }
  @calls.put(code, SavedCall { ..saved, turn: lease.turn })
  Resumed { lease, table_text, call: saved.call }
}

pub fn State.check_lease(self, lease: Lease) {
  if @calls.get(lease.code)?.turn != lease.turn {
    fail Refusal(:taken, "This call has been resumed elsewhere, or has ended.")
  }
}

pub fn State.save_call(edit self, lease: Lease, call: Call) {
  @check_lease(lease)
  @calls.put(lease.code, SavedCall { call, turn: lease.turn })
}

pub fn State.close_call(edit self, lease: Lease) {
  @check_lease(lease)
  @calls.remove(lease.code)
  @tables.remove(lease.code)
}
