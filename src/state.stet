// What's saved: each open call, under its code.
import server/saved_state
import server/store
import ./call { Call }

// A call's table is large and never changes, so it's kept apart.
data SavedTable { text: Text }

data SavedCall { call: Call }

pub type State {
  tables: store.Table<Text, SavedTable> = store.Table(),
  calls: store.Table<Text, SavedCall> = store.Table(),
}

pub State is store.Tables

pub const database = saved_state.Database<State>.new()

pub State is saved_state.Stored {
  fn rules(_before: State, _after: State, edit _tx: saved_state.Tx) {}
}

pub fn State.open_call(edit self, code: Str, table_text: Str) {
  @tables.insert(code, SavedTable { text: table_text })
  @calls.insert(code, SavedCall { call: Call() })
}

pub fn State.save_call(edit self, code: Str, call: Call) { @calls.put(code, SavedCall { call }) }
