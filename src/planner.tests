import ./fault_table { Condition, TestMinutes }

fn candidate(
  name: Str,
  condition: Condition,
  minutes: TestMinutes,
  gain: Gain,
  tools: List<Text> = [],
) -> Candidate {
  Candidate {
    test: Test { name, minutes, condition, tools, instruction: "", outcomes: [], bands: [] },
    gain,
  }
}

fn call_with(tools: [Text]) -> Call {
  var call = Call()
  call.tools = Set.of(tools)
  call
}

fn chosen(candidates: [Candidate], call: Call, power: Power, is_down: Bool = false) -> Text {
  match choose(candidates, call, power, is_down) {
    :measure(wanted) => wanted.name
    :energize(wanted) => "energize for {wanted.name}"
    other => "{other}".trim_prefix(":")
  }
}

test "the test that tells most per minute is chosen, and of equals the first" {
  candidates = [
    candidate("slow", :anytime, 30, 900_000),
    candidate("quick", :anytime, 5, 200_000),
    candidate("equal", :anytime, 10, 400_000),
  ]
  expect chosen(candidates, call_with([]), each(Power.all)) == "quick"
}

test "a test is passed over if it tells too little, or he lacks a tool or the time" {
  candidates = [
    candidate("trivial", :anytime, 1, 49_999),
    candidate("ohms", :anytime, 2, 900_000, ["meter", "leads"]),
    candidate("long", :anytime, 20, 900_000),
    candidate("short", :anytime, 10, 50_000),
  ]
  expect chosen(candidates, call_with(["meter", "leads"]), :on) == "ohms"

  var call = call_with(["meter"])
  for (minutes, name) in [(20, "long"), (19, "short"), (10, "short"), (9, "conclude")] {
    call.minutes_left = minutes
    expect chosen(candidates, call, :on) == name
  }
}

test "the power is confirmed before a test that depends on it" {
  for (condition, power, expected) in [
    (Condition.isolated, Power.unconfirmed, "isolate"),
    (:isolated, :on, "isolate"),
    (:isolated, :off, "only"),
    (:live, :unconfirmed, "energize for only"),
    (:live, :off, "energize for only"),
    (:live, :on, "only"),
  ] {
    expect chosen([candidate("only", condition, 5, 500_000)], call_with([]), power) == expected
  }
}

test "while the power is off, the tests that need it come before a better one that doesn't" {
  candidates = [
    candidate("first", :isolated, 5, 900_000),
    candidate("amps", :live, 5, 800_000),
    candidate("second", :isolated, 5, 100_000),
  ]
  var call = call_with([])
  call.skip(candidates[0].test)
  expect chosen(candidates, call, :on) == "amps"
  call.is_power_cut = true
  expect chosen(candidates, call, :off) == "second"
  expect chosen(candidates, call, :unconfirmed) == "isolate"
  call.skip(candidates[2].test)
  expect chosen(candidates, call, :off) == "energize for amps"
}

test "the faintest worthwhile surface check comes before the best test of the lifted pump" {
  candidates = [
    candidate("motor", :lifted, 1, 1_000_000),
    candidate("faint", :anytime, 500, 50_000),
  ]
  var call = call_with([])
  expect chosen(candidates, call, :off, is_down: true) == "faint"

  call.minutes_left = 499
  expect chosen(candidates, call, :off, is_down: true) == "conclude"

  call.skip(candidates[1].test)
  expect chosen(candidates, call, :off, is_down: true) == "lift"
  expect chosen(candidates, call, each(Power.on, Power.unconfirmed), is_down: true) == "isolate"
  expect chosen(candidates, call, :off, is_down: false) == "conclude"
}

test "with the pump out of the well, he's never asked to power it" {
  var call = call_with([])
  call.lift(FaultTable {})
  expect chosen([candidate("amps", :live, 5, 900_000)], call, each(Power.all), is_down: true)
    == "conclude"
}
