import /test/helpers/samples

fn mistake_in(text: Str) -> Text {
  _ = read(text) catch refusal { return refusal.advice }
  "accepted"
}

// What's wrong with the small table once `from` is replaced by `to`.
fn mistake_with(from: Str, to: Str) -> Text { mistake_in(samples.small.replace(from, to)) }

test "a table is read with its chances, bands and checks" {
  small = read(samples.small)
  expect (small.symptoms.size, small.tests.size, small.faults.size) == (1, 4, 4)
  expect small.usual["hums"]["no"] == 90
  expect small.tests[0].bands[1] == Band { outcome: "normal", from: 207.0 }
  expect small.tests[2].condition == :isolated and small.tests[2].tools == ["megger"]
  expect small.faults[1].effects["hums"]["yes"] == 90
  expect small.faults[3].place == :down and small.faults[3].check_test.name == "insulation"
}

test "comments, capitals and the order of entries make no difference" {
  (symptom, rest) = samples.small.cut('\n')
  moved = "# A comment\n\n{rest else ""}\n{symptom}".replace("test volts 5", "TEST\tVolts  5")
  expect read(moved) == read(samples.small)
}

test "a symptom may be marked as history, which changes nothing else in the table" {
  var marked = read(samples.small.replace("hums 10", each("hums 10 history", "hums 10 HISTORY")))
  expect marked.symptoms[0].is_history
  marked.symptoms[0].is_history = false
  expect marked == read(samples.small)
}

test "a mistake is refused with its line" {
  for (from, to, advice) in [
    ("symptom hums 10", "sign hums 10", "Line 1: Expected symptom, test or fault."),
    ("hums 10", "hums 101", "Line 1: A percentage is from 0 to 100."),
    ("hums 10", "hums 10 past", "Line 1: Expected symptom NAME PERCENT [history]: TEXT."),
    ("hums 10", "hums 10 history x", "Line 1: Expected symptom NAME PERCENT [history]: TEXT."),
    ("hums 10", "9hums 10", "Line 1: A name is a letter and up to 39 letters, digits or hyphens."),
    (": The motor hums", "", "Line 1: Expected a colon and some text."),
    ("motor hums", "motor\u{1b}[2J", "Line 1: It has a control character."),
    ("test volts", "test hums", "Line 2: The name hums is used twice."),
    ("volts 5", "volts 0", "Line 2: A test takes from 1 to 100000 minutes."),
    ("volts 5", "volts -5", "Line 2: -5 isn't a whole number in range."),
    ("normal 100", "normal 99", "Line 2: The percentages add up to 99, and not to 100."),
    (" from 207", "", "Line 2: Either every outcome has a from, or none has."),
    ("from 207", "from 0", "Line 4: Each outcome must start above the one before."),
    ("from 207", "from nan", "Line 4: nan isn't a number."),
    ("10 isolated", "10 isolate", "Line 5: The condition is anytime, live, isolated or lifted."),
    ("outcome wet 0", "", "Line 11: A test has from 2 to 20 outcomes."),
    ("supply 40", "supply 0", "Line 14: A weight is from 1 to 1000000."),
    ("40 surface", "40 up", "Line 14: The place is surface or down."),
    ("fix: Reset the breaker", "", "Line 14: A fault has exactly one fix row."),
    ("volts dead 100", "amps dead 100", "Line 15: There's no test amps."),
    ("volts dead 100", "volts low 100", "Line 15: volts has no outcome low."),
    ("volts dead 100", "volts dead", "Line 15: Expected reads TEST OUTCOME PERCENT..."),
    ("dead 100", "dead 50 dead 50", "Line 15: The name dead is used twice."),
    ("dead 100", "dead 90", "Line 15: The percentages add up to 90, and not to 100."),
    ("volts normal", "volts fine", "Line 17: volts has no outcome fine."),
    ("volts normal", "splice dry", "Line 17: A repair is checked with the pump back in the well."),
    (
      "volts normal",
      "volts dead",
      "Line 17: The fault doesn't make dead rarer, so this checks nothing.",
    ),
    (
      "volts normal",
      "capacitor good",
      "Line 17: The fault doesn't make good rarer, so this checks nothing.",
    ),
    ("shows hums", "shows volts", "Line 19: There's no symptom volts."),
    ("fault motor", "fault supply", "Line 23: The name supply is used twice."),
    ("splice wet", "insulation bad", "Line 29: This fault already has a row for insulation."),
  ] {
    expect mistake_with(from, to) == advice
  }

  expect mistake_with("live meter", "live" + " x".repeat(21)) == "Line 2: A test may need 20 tools."
  expect read("") fails Refusal { advice: "The table lists no faults.", .. }
  expect read("symptom a 1: A\n".repeat(201)) fails Refusal {
    advice: "Line 201: A table may have 200 symptoms.",
    ..,
  }
}

// The small table, with this many more of an entry. Each gets its number in place of the #.
fn with_more(count: Size, entry: Str) -> Text {
  samples.small + List.filled_by(count, i => "\n" + entry.replace("#", "{i}")).join("")
}

test "a table may have 200 each of symptoms, tests and faults, and no more" {
  (kind, room, entry) = each(
    ("symptoms", 199, "symptom s# 5: S"),
    ("tests", 196, "test t# 5 live: T\noutcome a 50\noutcome b 50"),
    ("faults", 196, "fault f# 1 down: F\nreads volts dead 100\nfix: X\ncheck volts normal"),
  )
  expect read(with_more(room, entry)) succeeds
  expect mistake_in(with_more(room + 1, entry)).ends_with("A table may have 200 {kind}.")
}

test "a test may have 20 outcomes and 20 tools, and no more" {
  outcomes = List.filled_by(19, i => "\noutcome o{i} 0")
  expect mistake_with("wet 0", "wet 0" + outcomes[..18].join("")) == "accepted"
  expect mistake_with("wet 0", "wet 0" + outcomes.join(""))
    == "Line 11: A test has from 2 to 20 outcomes."

  tools = List.filled_by(21, i => " tool{i}")
  expect mistake_with("live meter", "live" + tools[..20].join("")) == "accepted"
  expect mistake_with("live meter", "live" + tools.join("")) == "Line 2: A test may need 20 tools."
}

test "a table with any one word missing or changed is read or refused, and never panics" {
  words = samples.small.split(' ').list()
  at = each(0..words.size)
  changed = words[..at].join(" ") + " {each("", ":", "\n", "\n:\n")} " + words[at + 1..].join(" ")
  _ = read(changed) catch refusal {
    expect refusal.reason == :table
    return
  }
}
