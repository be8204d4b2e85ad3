import ./dialogue { Dialogue }
import /test/helpers/conversation { Conversation }
import /test/helpers/samples
import ./table_reader

fn sample_test(name: Str) -> Test {
  table_reader.read(samples.small).find_test(name) else panic("the sample has no such test")
}

test "a measurement gets the outcome of its band, which includes its lower edge" {
  volts = sample_test("volts")
  for (value, outcome) in [("0", "dead"), ("206.9", "dead"), ("207", "normal"), ("480", "normal")] {
    expect interpret(volts, value) == Reading { outcome, measured: value }
  }

  expect interpret(volts, "dead") == Reading { outcome: "dead" }
  expect interpret(volts, each("-1", "nan", "inf", "1e999", "240v")) fails Refusal {
    reason: :value,
    ..,
  }

  expect interpret(sample_test("capacitor"), "5") fails Refusal { reason: :value, .. }
}

test "a measurement may have 40 characters, and no more" {
  volts = sample_test("volts")
  expect interpret(volts, "240".pad_start(40, '0')).outcome == "normal"
  expect interpret(volts, "240".pad_start(each(41, 4_000), '0')) fails Refusal {
    reason: :value,
    ..,
  }
}

test "a corrected reading replaces the first, and takes no more time" {
  var call = Call { minutes_left: 12 }
  call.record(sample_test("volts"), "24")
  call.record(sample_test("volts"), "240")
  expect call.evidence.readings.values() == [Reading { outcome: "normal", measured: "240" }]
  expect call.minutes_left == 7

  call.record(sample_test("capacitor"), "good")
  expect call.minutes_left == 0
}

test "a test that was skipped takes its time when it's done, and may need the pump out" {
  var call = Call { minutes_left: 12 }
  for name in ["volts", "splice"] { call.skip(sample_test(name)) }

  expect call.record(sample_test("splice"), "wet") fails Refusal { reason: :order, .. }
  call.record(sample_test("volts"), "240")
  expect call.minutes_left == 7 and call.skipped.keys() == ["splice"]
}

test "a skipped test leaves no evidence, even if it had been read" {
  var call = Call()
  if each(false, true) { call.record(sample_test("volts"), "dead") }
  call.skip(sample_test("volts"))
  expect call.evidence == Evidence {}
}

fn resumed_after(take call: Call, lines: [Text]) -> Call {
  var resumed = Conversation { dialogue: Dialogue(table_reader.read(samples.small), call) }
  resumed.tell(lines)
  resumed.call()
}

test "a call that was saved before bad tests were kept goes by the readings that it still has" {
  (before, after, expected): (List<Text>, List<Text>, List<Text>) = each(
    (["READ volts 0"], ["REPAIRED motor"], ["volts"]),
    (["READ volts 0"], ["READ volts 240", "REPAIRED motor"], []),
    (["READ volts 0", "REPAIRED supply", "READ volts 240"], ["REOPEN"], ["volts"]),
    (["READ volts 0", "REPAIRED supply", "READ volts 240", "REOPEN"], [], []),
    (["REPAIRED supply", "READ volts 0"], ["READ volts 240"], ["volts"]),
    (["REPAIRED supply", "READ volts 0", "REOPEN"], ["SKIP volts"], ["volts"]),
  )
  saved = Call { ..resumed_after(Call(), before), bad_tests: none }
  expect resumed_after(saved, after).bad_tests == Set.of(expected)
}
