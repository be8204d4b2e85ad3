// Forgets the calls that have expired, when a new one needs their memory and their places.
//
// One background task does that for every connection. On a full server, a connection's own task
// may be stopped for the memory that it takes to remove even one large call.
import tasks
import server/rules
import ./state { database }

const calls_per_change = 32  // Removing them all at once could take more memory than is left.

// A connection makes this request, and the background task clears it once it has done what it can.
pub type RoomRequest { is_pending: Bool = false }

pub shared port SharedRoomRequest = RoomRequest { get_pending, set_pending }

const room_request_changed = tasks.Notify.new()

pub fn RoomRequest.new() -> RoomRequest { RoomRequest {} }

fn RoomRequest.get_pending(self) -> Bool { @is_pending }

fn RoomRequest.set_pending(edit self, is_pending: Bool) {
  @is_pending = is_pending
  room_request_changed.wake_all()
}

// Waits until the calls that have expired are gone. Returns false if that couldn't be saved.
pub fn make_room() -> Bool {
  now = Clock.now()
  if not has_expired_call(now) { return true }
  SharedRoomRequest.set_pending(true)
  room_request_changed.wait_until(() => not SharedRoomRequest.get_pending())
    and not has_expired_call(now)
}

// This runs until the server stops.
pub fn serve_room_requests() {
  while room_request_changed.wait_until(() => SharedRoomRequest.get_pending()) {
    forget_expired_calls() catch failure { Log.line("can't forget expired calls: {failure}") }
    SharedRoomRequest.set_pending(false)
  }
}

fn forget_expired_calls() {
  loop {
    now = Clock.now()
    if not has_expired_call(now) { return }
    database.change(rules.no_caller(), (state, tx) => {
      tx.allow_when_full()
      state.forget_expired_calls(now, calls_per_change)
    })
  }
}

fn has_expired_call(now: Moment) -> Bool { not database.state().expired_calls(now, 1).is_empty() }
