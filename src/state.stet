// What's saved: each open call, under its code.
import server/saved_state
import server/store
import ./call { Call, Undoable }
import ./reply { Refusal }

const max_calls = 5_000
const max_calls_per_source = 500
const kept_for = 24h * 30  // after a call was last changed or resumed

// A call's table is large and never changes, so it's kept apart.
data SavedTable { text: Text }

data SavedCall {
  call: Call,
  turn: Int,    // How many times it has been resumed.
  source: u64,  // Stands for the address that opened it.
  used: Moment,
  latest: Undoable? = none,
}

data CallIndexes { source: store.Index<u64>, used: store.Index<Moment> }

CallIndexes is store.Indexes<Text, SavedCall> {
  fn add_keys(edit self, _code: Text, saved: SavedCall) {
    @source.add(saved.source)
    @used.add(saved.used)
  }
}

pub type State {
  tables: store.Table<Text, SavedTable> = store.Table(),
  calls: store.Table<Text, SavedCall, store.InMemory, CallIndexes> = store.Table(),
}

pub State is store.Tables

pub const database = saved_state.Database<State>.new()

pub State is saved_state.Stored {
  fn rules(before: State, after: State, edit tx: saved_state.Tx) {
    // Or else a connection that had lost a call could have it again, with its old confirmation.
    turns_advance = after.calls.all_changes(before.calls, (_, was, now) => {
      if was is some(earlier) and now is some(later) { later.turn >= earlier.turn } else { true }
    })

    kept_turns_advance = tx.keeps_rule("a call's turn never goes back", turns_advance)
    proved require kept_turns_advance
  }
}

// One connection's right to a call, which lasts until the call is next resumed. Only one connection
// may have it, or one could go on offering isolated tests after the other had said POWER ON.
pub data Lease { code: Text, turn: Int }

spec fn State.is_current(self, lease: Lease) -> Bool {
  @calls.get(lease.code) is some(saved) and saved.turn == lease.turn
}

spec fn State.has_expired(self, code: Str, now: Moment) -> Bool {
  @calls.get(code) is some(saved) and saved.used < now - 24h * 30
}

// Returns their codes, up to the limit.
pub fn State.expired_calls(self, now: Moment, limit: Size) -> List<Text> {
  claim result.size <= limit and every code in result { @has_expired(code, now) }
  claim if result.is_empty() and limit > 0 {
    every code: Text { not @has_expired(code, now) }
  }

  @calls.all_by(it => it.used).before(now - kept_for).limit(limit).keys()
}

pub fn State.forget_expired_calls(edit self, now: Moment, limit: Size) {
  claim every code in (old self).expired_calls(now, limit) {
    not @calls.has(code) and not @tables.has(code)
  }

  // A call that hasn't expired is kept, with its table.
  claim every code: Text {
    (old self).has_expired(code, now)
      or (identical(@calls.get(code), (old @calls).get(code))
        and identical(@tables.get(code), (old @tables).get(code)))
  }

  for code in @expired_calls(now, limit) { @remove(code) }
}

// allow(slow-guard): the code is looked up just once
pub fn State.open_call(edit self, code: Str, table_text: Str, source: u64, now: Moment) -> Lease {
  require not @calls.has(code)  // A code is 128 random bits.

  if @calls.size() >= max_calls
      or @calls.count_by(it => it.source, source) >= max_calls_per_source {
    fail Refusal(:full, "Too many calls are open. CLOSE the ones that are finished.")
  }

  @tables.insert(code, SavedTable { text: table_text })
  @calls.insert(code, SavedCall { call: Call(), turn: 0, source, used: now })
  Lease { code, turn: 0 }
}

pub data Resumed { lease: Lease, table_text: Text, call: Call, latest: Undoable? }

pub fn State.resume_call(edit self, code: Str, now: Moment) -> Resumed {
  // Its code gets him the call as it was saved, on a turn that no earlier lease had.
  claim succeeds == (old @calls).has(code)
  claim if succeeds and (old @calls).get(code) is some(was) {
    identical(result.call, was.call)
      and identical(result.latest, was.latest)
      and result.lease.code == code
      and result.lease.turn > was.turn
      and @is_current(result.lease)
  }

  saved = @calls.get(code) else fail Refusal(:missing, "No open call has that code.")
  table_text = @tables.get(code)?.text else panic("every call has its table")
  lease = Lease { code, turn: saved.turn + 1 }
  @calls.put(code, SavedCall { ..saved, turn: lease.turn, used: now })
  Resumed { lease, table_text, call: saved.call, latest: saved.latest }
}

pub fn State.check_lease(self, lease: Lease) {
  claim succeeds == @is_current(lease)

  if @calls.get(lease.code)?.turn != lease.turn {
    fail Refusal(:taken, "This call has been resumed elsewhere, or has ended.")
  }
}

pub fn State.save_call(edit self, lease: Lease, call: Call, latest: Undoable?, now: Moment) {
  claim succeeds == (old self).is_current(lease)
  claim if succeeds {
    @is_current(lease)
      and @calls.get(lease.code) is some(saved)
      and identical(saved.call, call)
      and identical(saved.latest, latest)
  }

  claim if fails { identical(self, old self) }
  claim every other: Text {
    other == lease.code or identical(@calls.get(other), (old @calls).get(other))
  }

  @check_lease(lease)
  _ = @calls.update(lease.code, saved => { saved = SavedCall { ..saved, call, latest, used: now } })
}

pub fn State.close_call(edit self, lease: Lease) {
  claim succeeds == (old self).is_current(lease)
  claim if succeeds {
    not @calls.has(lease.code) and not @tables.has(lease.code)
  } else {
    identical(self, old self)
  }

  claim every other: Text {
    other == lease.code or identical(@calls.get(other), (old @calls).get(other))
  }

  @check_lease(lease)
  @remove(lease.code)
}

fn State.remove(edit self, code: Str) {
  @calls.remove(code)
  @tables.remove(code)
}

// ## A call is private to whoever has its code

type Answer = resumed(Resumed) | refused(Refusal)

fn answer_to_resume(take state: State, code: Str, now: Moment) -> Answer {
  // allow(lost-edit): this is a dry run, and only its answer matters
  :resumed(state.resume_call(code, now) catch refusal { return :refused(refusal) })
}

fn answer_to_check(state: State, lease: Lease) -> Refusal? {
  state.check_lease(lease) catch refusal { return refusal }
  none
}

// Whether someone else has a call, and what it holds, makes no difference to what a code or a lease
// gets. Nothing calls this, and it's here to be proved.
pub fn keeps_calls_apart(
  state: State,
  lease: Lease,
  other: Resumed,
  source: u64,
  now: Moment,
) -> ProofOnly<Bool> fails nothing {
  claim result

  if other.lease.code == lease.code { return proof_only(true) }
  var changed = copy state
  changed.calls.put(other.lease.code, SavedCall {
    call: other.call,
    turn: other.lease.turn,
    source,
    used: now,
    latest: other.latest,
  })

  changed.tables.put(other.lease.code, SavedTable { text: other.table_text })
  before = (answer_to_check(state, lease), answer_to_resume(copy state, lease.code, now))
  after = (answer_to_check(changed, lease), answer_to_resume(changed, lease.code, now))
  proof_only(identical(before, after))
}
