TABLE
# A 1.5 hp, 230 V, three-wire submersible pump with a control box and a pressure tank.
# The figures are made up for illustration. Put in your own, and your motor's.

symptom no-water 50: No water at all
symptom weak-flow 10: Water comes, but weakly
symptom trips 3: The breaker or the overload trips
symptom short-cycles 2: The pump starts and stops every few seconds
symptom sputters 2: The taps spit air
symptom storm 5 history: It began after a lightning storm

test tank-gauge 2 anytime: Read the tank's gauge, in psi
  outcome below-cut-in 85 from 0
  outcome holding 15 from 30

test supply-volts 5 live meter: Measure across the line side of the pressure switch, in volts
  outcome dead 0 from 0
  outcome low 2 from 50
  outcome normal 98 from 207

test switch-volts 5 live meter: With a tap open, measure across the load side of the switch, in volts
  outcome dead 1 from 0
  outcome present 99 from 50

test amps 8 live clamp: Clamp the yellow lead while the pump is called for, in amps
  outcome none 1 from 0
  outcome light 3 from 1
  outcome normal 94 from 8
  outcome heavy 2 from 13

test flow 15 live: Run a hose into a bucket for ten minutes, and note how it goes
  outcome nothing 88
  outcome weak 8
  outcome fades 2
  outcome full 2

test tank-air 15 isolated tire-gauge: Drain the tank and read its air valve, in psi
  outcome flat 3 from 0
  outcome charged 97 from 20

test capacitor 10 isolated meter: Discharge the start capacitor and measure it, in microfarads
  outcome weak 2 from 0
  outcome good 98 from 100

test windings 12 isolated meter: At the well head, measure from black to yellow, in ohms
  outcome shorted 1 from 0
  outcome normal 98 from 1.5
  outcome open 1 from 6

test insulation 15 isolated megger: At the well head, measure from each lead to ground, in megohms
  outcome grounded 2 from 0
  outcome sound 98 from 0.5

test buried-cable 25 isolated megger: Part the cable at the well head, and test the buried run, in megohms
  outcome grounded 1 from 0
  outcome sound 99 from 0.5

test water-level 25 anytime sounder: Sound the well, for the feet of water above the pump
  outcome low 3 from 0
  outcome ample 97 from 10

test drop-pipe 10 lifted: Look over the drop pipe and its joints
  outcome split 0
  outcome sound 100

test motor-alone 15 lifted meter: Cut the splice and test the motor at its own leads
  outcome faulty 1
  outcome sound 99

test impellers 20 lifted: Take off the pump end, turn it by hand and look inside
  outcome worn 4
  outcome sound 96

fault no-supply 12 surface: No power reaches the pressure switch
  shows no-water 99
  shows storm 30
  reads supply-volts dead 90 low 10
  reads switch-volts dead 92 present 8
  reads amps none 92 heavy 8
  reads flow nothing 98 weak 2
  fix: Trace the feed back to the breaker, and mend it
  check supply-volts normal

fault pressure-switch 18 surface: The pressure switch doesn't close
  shows no-water 95
  reads switch-volts dead 95 present 5
  reads amps none 95 normal 5
  reads flow nothing 95 full 5
  fix: Replace the switch, and clear its nipple
  check switch-volts present

fault start-capacitor 20 surface: The start capacitor has failed
  shows no-water 95
  shows trips 70
  shows storm 25
  reads amps none 10 heavy 90
  reads flow nothing 98 full 2
  reads capacitor weak 96 good 4
  fix: Replace the start capacitor and its relay
  check amps normal

fault waterlogged-tank 12 surface: The pressure tank has lost its air
  shows no-water 3
  shows short-cycles 95
  reads tank-gauge below-cut-in 15 holding 85
  reads flow weak 10 full 90
  reads tank-air flat 97 charged 3
  fix: Recharge the tank, or replace it if water comes from its air valve
  check tank-air charged

fault cut-cable 5 surface: The buried cable is damaged
  shows no-water 90
  shows trips 85
  reads amps none 40 normal 10 heavy 50
  reads insulation grounded 90 sound 10
  reads buried-cable grounded 97 sound 3
  fix: Dig up the damaged run and splice it
  check buried-cable sound

fault low-water 8 surface: The water is drawn down to the pump
  shows weak-flow 70
  shows sputters 85
  reads amps light 75 normal 25
  reads flow nothing 15 weak 15 fades 70
  reads water-level low 92 ample 8
  fix: Rest the well, and throttle the pump to what the well yields
  check water-level ample

fault burnt-motor 10 down: The motor has burnt out
  shows no-water 99
  shows trips 80
  shows storm 40
  reads amps none 30 heavy 70
  reads flow nothing 100
  reads windings shorted 55 normal 10 open 35
  reads insulation grounded 80 sound 20
  reads motor-alone faulty 98 sound 2
  fix: Replace the motor
  check amps normal

fault chafed-wire 6 down: The drop cable has worn through
  shows no-water 85
  shows trips 70
  reads amps none 50 normal 10 heavy 40
  reads windings shorted 10 normal 45 open 45
  reads insulation grounded 92 sound 8
  fix: Replace the drop cable, and fit guards and a torque arrestor
  check insulation sound

fault split-pipe 5 down: The drop pipe leaks
  shows weak-flow 65
  shows sputters 60
  reads flow nothing 35 weak 65
  reads tank-gauge below-cut-in 97 holding 3
  reads drop-pipe split 97 sound 3
  fix: Replace the split length of pipe
  check tank-gauge holding

fault worn-pump 4 down: The impellers are worn or stripped
  shows weak-flow 70
  reads amps light 88 normal 12
  reads flow nothing 30 weak 70
  reads impellers worn 96 sound 4
  fix: Replace the pump end
  check amps normal
END
