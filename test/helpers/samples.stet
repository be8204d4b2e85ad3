// Tables and calls for the tests and scripts.
import random

const file: [u8] = embed "../../tables/submersible.txt"

// The table that comes with the program.
pub fn submersible() -> Text {
  file.utf8_lossy().trim().trim_prefix("TABLE").trim_suffix("END")
}

// Each of these calls is about that table, and goes on from the opening.
pub const opening: List<Text> = [
  "SYMPTOM no-water yes",
  "SYMPTOM trips yes",
  "TOOLS meter clamp megger",
]

// A new capacitor or a new motor stops where he's asked for its check, which is of the amps.
pub const new_capacitor: List<Text> =
  opening + ["POWER OFF", "READ capacitor 31", "REPAIRED start-capacitor", "POWER ON"]

pub const lifted_motor: List<Text> = opening + [
  "READ tank-gauge 0",
  "POWER OFF",
  "READ windings 0.2",
  "READ insulation 0.1",
  "POWER ON",
  "READ amps 40",
  "POWER OFF",
  "PUMP UP",
  "READ motor-alone faulty",
]

pub const new_motor: List<Text> =
  lifted_motor + ["REPAIRED burnt-motor", "POWER OFF", "PUMP DOWN", "POWER ON"]

// This is small enough to work out by hand.
pub const small: Str = """
  symptom hums 10: The motor hums
  test volts 5 live meter: Measure the supply
    outcome dead 0 from 0
    outcome normal 100 from 207
  test capacitor 10 isolated meter: Test the capacitor
    outcome good 100
    outcome bad 0
  test insulation 20 isolated megger: Test the insulation
    outcome good 100
    outcome bad 0
  test splice 10 lifted: Look at the splice
    outcome dry 100
    outcome wet 0
  fault supply 40 surface: No supply
    reads volts dead 100
    fix: Reset the breaker
    check volts normal
  fault capacitor 30 surface: Bad capacitor
    shows hums 90
    reads capacitor bad 100
    fix: Replace the capacitor
    check capacitor good
  fault motor 20 down: Burnt motor
    reads insulation bad 100
    fix: Replace the motor
    check insulation good
  fault splice 10 down: Wet splice
    reads insulation bad 100
    reads splice wet 100
    fix: Remake the splice
    check insulation good
  """

// Either of two outcomes passes some fault's check.
pub const two_checks: Str = """
  symptom hums 10: The motor hums
  test t 5 anytime: T
    outcome a 50
    outcome b 50
    outcome c 0
  fault f 1 surface: F
    reads t c 100
    fix: X
    check t a
  fault g 1 surface: G
    reads t c 100
    fix: X
    check t b
  """

// A small table whose figures are often at their extremes, or tie.
pub fn random_table(edit rng: random.Rng) -> Text {
  percents = [0, 1, 30, 50, 90, 100]
  var text = "symptom hums {percents[rng.below(6)]}: S\n"
  for i in 0..4 {
    // Every repair is checked by t0, so that isn't lifted, and usually gives a.
    condition = ["anytime", "live", "isolated", "lifted"][rng.below(if i == 0 { 3 } else { 4 })]
    tool = ["", "meter", "megger"][rng.below(3)]
    (a, b, c) = if i == 0 { (95, 5, 0) } else { random_chances(edit rng) }
    text.add("test t{i} {[1, 5, 40][rng.below(3)]} {condition} {tool}: T\n")
    text.add("outcome a {a}\noutcome b {b}\noutcome c {c}\n")
  }

  for i in 0..1 + rng.below(4) {
    text.add(
      "fault f{i} {[1, 10, 1_000_000][rng.below(3)]} {["surface", "down"][rng.below(2)]}: F\n"
    )
    if rng.below(2) == 0 { text.add("shows hums {percents[rng.below(6)]}\n") }
    good = percents[rng.below(5)]
    text.add("reads t0 a {good} b {100 - good}\nfix: X\ncheck t0 a\n")
    for j in 1..4 {
      (a, b, c) = random_chances(edit rng)
      if rng.below(2) == 0 { text.add("reads t{j} a {a} b {b} c {c}\n") }
    }
  }

  text
}

pub fn pick(edit rng: random.Rng, choices: [Text]) -> Text {
  rng.choice(choices) else panic("there's a choice")
}

fn random_chances(edit rng: random.Rng) -> (Int, Int, Int) {
  a = [0, 1, 50, 98, 100][rng.below(5)]
  b = (100 - a) * rng.below(3) / 2
  (a, b, 100 - a - b)
}
