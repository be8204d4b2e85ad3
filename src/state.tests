const start = Moment.epoch()

test "one address can't take all the room, and closing a call frees its place" {
  var state = State {}
  for i in 0..500 { _ = state.open_call("a{i}", "", 1, start) }

  expect state.open_call("more", "", 1, start) fails Refusal {
    reason: :full,
    advice: "Too many calls are open. CLOSE the ones that are finished.",
  }

  _ = state.open_call("other", "", 2, start)
  state.close_call(Lease { code: "a0", turn: 0 })
  _ = state.open_call("more", "", 1, start)
}

test "a full server has room again once its calls have been left for 30 days" {
  var state = State {}
  for i in 0..5_000 { _ = state.open_call("a{i}", "", u64(i), start) }

  state.forget_expired_calls(start + 720h, 5_000)
  expect state.open_call("more", "", 9_999, start + 720h) fails Refusal { reason: :full, .. }
  _ = state.resume_call("a0", start + 1h)
  state.save_call(Lease { code: "a1", turn: 0 }, Call(), none, start + 1h)
  state.forget_expired_calls(start + 721h, 5_000)
  _ = state.open_call("more", "", 9_999, start + 721h)
  expect state.calls.all().keys() == ["a0", "a1", "more"]
  expect state.tables.all().keys() == ["a0", "a1", "more"]
}

test "only the latest lease can save or close a call" {
  var state = State {}
  first = state.open_call("a", "", 1, start)
  second = state.resume_call("a", start).lease
  latest = state.resume_call("a", start).lease
  for stale in [first, second] {
    expect state.save_call(stale, Call(), none, start) fails Refusal { reason: :taken, .. }
    expect state.close_call(stale) fails Refusal { reason: :taken, .. }
  }

  state.save_call(latest, Call(), none, start)
  state.close_call(latest)
  expect state.save_call(latest, Call(), none, start) fails Refusal { reason: :taken, .. }
}
