// Holds each figure in NOTES.md at its edge, by a pair of tables that fall just to each side of it.
import /test/helpers/conversation { Conversation }

// The last reply, once he has sent these lines.
fn reply_to(table_text: Str, lines: [Text]) -> Text {
  var dialogue = Conversation(table_text, ["TOOLS"] + lines[..lines.size - 1])
  dialogue.send(lines[lines.size - 1]).text()
}

// Fault a has this weight in a million, and b has the rest. The probe tells them apart, and an
// unlisted fault hums half the time.
fn two_faults(weight: Int, place: Str, hum: Int, rival_hum: Int) -> Text {
  """
    symptom hums 50: It hums
    test probe 5 anytime: Probe it
      outcome good 100
      outcome bad 0
    fault a {weight} {place}: A
      shows hums {hum}
      reads probe bad 100
      fix: Mend a
      check probe good
    fault b {1_000_000 - weight} surface: B
      shows hums {rival_hum}
      reads probe bad 1 good 99
      fix: Mend b
      check probe good
    """
}

// With no evidence, a has 95% of its weight, and .8 / .95 = .8421053.
test "a lift needs the trouble to be 80% likely to be down the well" {
  (weight, expected) = each((842_105, "UNSURE a"), (842_106, "LIFT"))
  expect reply_to(two_faults(weight, "down", 50, 50), ["SKIP probe", "POWER OFF"])
    .starts_with(expected)
}

// Once it hums, a has .95w of .95w + .475(1 - w) + .025, which is 80% when w = .4 / .57 = .7017544.
test "a cause is 80% likely" {
  (weight, expected) = each((701_754, "UNSURE a"), (701_755, "CAUSE a"))
  expect reply_to(two_faults(weight, "surface", 100, 50), ["SYMPTOM hums", "SKIP probe"])
    .starts_with(expected)
}

// That share is 96% when w = .48 / .494 = .9716599.
test "testing stops once a fault at the surface is 96% likely, but not for one down the well" {
  (weight, place, expected) = each(
    (971_659, "surface", "TEST probe"),
    (971_660, "surface", "CAUSE a"),
    (971_660, "down", "TEST probe"),
  )
  expect reply_to(two_faults(weight, place, 100, 50), ["SYMPTOM hums", "NEXT"])
    .starts_with(expected)
}

// An unlisted fault has .05 × .5 = .025, and the listed ones .95(.03w + .02(1 - w)). Those are
// equal when w = .006 / .0095 = .6315789.
test "the readings fit no listed fault once an unlisted one is over 50% likely" {
  (weight, expected) = each((631_578, "NOFIT"), (631_579, "UNSURE a"))
  expect reply_to(two_faults(weight, "surface", 3, 2), ["SYMPTOM hums", "SKIP probe"])
    .starts_with(expected)
}

// The line about the hum, in a verdict on a.
fn clue_line(table_text: Str) -> Text {
  verdict = reply_to(table_text, ["SYMPTOM hums", "REPAIRED a", "READ probe good"])
  expect verdict.starts_with("FIXED a")
  verdict.lines().first_where(line => line.contains("hums"))?.cut(':').0.trim() else "unlisted"
}

// Without a, the hum's chance is (.025 + .95(1 - w)r) / (1 - .95w). With r = .6, that's .6 / 1.05
// when w = .8684211, and with r = .4, it's .4 × 1.05 when w = .7894737.
test "a reading is listed if the fault changes its chance by a factor of 1.05" {
  (weight, hum, expected) = each(
    (868_421, 60, "unlisted"),
    (868_422, 60, "FOR hums yes"),
    (789_473, 40, "unlisted"),
    (789_474, 40, "AGAINST hums yes"),
  )
  expect clue_line(two_faults(weight, "surface", hum, hum)) == expected
}

// Here b is so rare that without a, the chance of a hum is about a half.
test "a rise of under 1.05 is listed if the reading is at most half as likely under another fault" {
  (hum, rival_hum, expected) =
    each((52, 26, "FOR hums yes"), (52, 27, "unlisted"), (49, 1, "unlisted"))
  expect clue_line(two_faults(999_999, "surface", hum, rival_hum)) == expected
}

// With no evidence, b has 95% of its weight, and .05 / .95 = .0526316.
test "a rival is named if it's 5% likely" {
  (rival_weight, is_named) = each((52_631, false), (52_632, true))
  verdict = reply_to(two_faults(1_000_000 - rival_weight, "surface", 50, 50), ["SKIP probe"])
  expect verdict.contains("ALSO b") == is_named
}

// An unlisted fault has .025, and the listed ones .95(.51w + .49(1 - w)), so it's 5% when w = .5.
test "an unlisted fault is named beside the cause if it's 5% likely" {
  (weight, is_named) = each((499_999, true), (500_001, false))
  verdict = reply_to(two_faults(weight, "surface", 51, 49), ["SYMPTOM hums", "SKIP probe"])
  expect verdict.contains("UNLISTED") == is_named
}

test "once testing has stopped, he isn't told that it needs more time" {
  (weight, is_short) = each((971_659, true), (971_660, false))
  verdict = reply_to(two_faults(weight, "surface", 100, 50), ["SYMPTOM hums", "TIME 4", "NEXT"])
  expect verdict.contains("SHORT") == is_short
}
