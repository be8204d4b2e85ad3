// What's saved: each open call, under its code.
import server/saved_state
import server/store

data SavedTable { text: Text }

pub type State { tables: store.Table<Text, SavedTable> = store.Table() }

pub State is store.Tables

pub const database = saved_state.Database<State>.new()

pub State is saved_state.Stored {
  fn rules(_before: State, _after: State, edit _tx: saved_state.Tx) {}
}

pub fn State.open_call(edit self, code: Str, table_text: Str) {
  @tables.insert(code, SavedTable { text: table_text })
}
