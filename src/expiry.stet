// Forgets the calls that have expired, when a new one needs their memory and their places.
//
// One background task does that for every connection. On a full server, a connection's own task
// may be stopped for the memory that it takes to remove even one large call.
import tasks
import server/rules
import ./state { database }

const calls_per_change = 32  // Removing them all at once could take more memory than is left.
const news = tasks.Notify.new()

pub type Demand { is_waiting: Bool = false }

pub shared port RoomWanted = Demand { get, set }

pub fn Demand.new() -> Demand { Demand {} }

fn Demand.get(self) -> Bool { @is_waiting }

fn Demand.set(edit self, is_waiting: Bool) {
  @is_waiting = is_waiting
  news.wake_all()
}

// Waits until the calls that have expired are gone. Returns false if that couldn't be saved.
pub fn make_room() -> Bool {
  now = Clock.now()
  if not has_expired_call(now) { return true }
  RoomWanted.set(true)
  news.wait_until(() => not RoomWanted.get()) and not has_expired_call(now)
}

// This runs until the server stops.
pub fn forget_on_demand() {
  while news.wait_until(() => RoomWanted.get()) {
    forget_expired_calls() catch failure { Log.line("can't forget expired calls: {failure}") }
    RoomWanted.set(false)
  }
}

fn forget_expired_calls() {
  loop {
    now = Clock.now()
    if not has_expired_call(now) { return }
    database.change(rules.no_caller(), (state, tx) => {
      tx.allow_when_full()
      state.forget_expired_calls(now, calls_per_change)
    })
  }
}

fn has_expired_call(now: Moment) -> Bool { not database.state().expired_calls(now, 1).is_empty() }
