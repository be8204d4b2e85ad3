// Tables for the tests.

// This is small enough to work out by hand.
pub const small: Str = """
  symptom hums 10: The motor hums
  test volts 5 live meter: Measure the supply
    outcome dead 0 from 0
    outcome normal 100 from 207
  test capacitor 10 isolated meter: Test the capacitor
    outcome good 100
    outcome bad 0
  test insulation 20 isolated megger: Test the insulation
    outcome good 100
    outcome bad 0
  test splice 10 lifted: Look at the splice
    outcome dry 100
    outcome wet 0
  fault supply 40 surface: No supply
    reads volts dead 100
    fix: Reset the breaker
    check volts normal
  fault capacitor 30 surface: Bad capacitor
    shows hums 90
    reads capacitor bad 100
    fix: Replace the capacitor
    check capacitor good
  fault motor 20 down: Burnt motor
    reads insulation bad 100
    fix: Replace the motor
    check insulation good
  fault splice 10 down: Wet splice
    reads insulation bad 100
    reads splice wet 100
    fix: Remake the splice
    check insulation good
  """
