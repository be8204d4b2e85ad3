// Chooses what the repairer is asked to do next.
import ./call { Call, Check }
import ./fault_table { Condition, Fault, FaultTable, Test }
import ./odds { Gain, Odds }
import ./power { Power }

// A test is worth doing if it's expected to tell a twentieth of a bit. A test that would settle a
// doubt of 1 in 170 tells about that much.
const worthwhile_gain = 50_000

// Once one fault at the surface is this likely, repairing it is a better test than any other.
const settled_share = 0.95

// The trouble has to be this likely to be down the well before the pump is lifted.
const lift_share = 0.8

pub type Step =
  | list_tools  // Until then, the tests that need tools would look exhausted.
  | isolate
  | energize(Test)
  | measure(Test)
  | lift
  | conclude
  | judge_repair(Fault, Check)

data Candidate { test: Test, gain: Gain }

pub fn next_step(known: FaultTable, call: Call, power: Power) -> Step {
  if call.tools is none { return :list_tools }
  if call.repair is some(repair) and call.repaired_fault(known) is some(fault) {
    // The check is asked for even if his time has run out, since the job isn't done without it.
    can_check = repair.check is :awaited and call.has_tools_for(fault.check_test)
    return if can_check {
      request(fault.check_test, power)
    } else {
      :judge_repair(fault, repair.check)
    }
  }

  weighed = odds.weigh(known, call.evidence)
  if is_settled(weighed) { return :conclude }
  choose(rate_tests(known, weighed), call, power, is_likely_down(weighed))
}

pub fn is_likely_down(weighed: Odds) -> Bool { weighed.down_share() >= lift_share }

// What would let him do more tests that are worth doing.
pub data Shortfall { tools: List<Text> = [], is_short_of_time: Bool = false }

pub fn shortfall(known: FaultTable, call: Call, weighed: Odds) -> Shortfall {
  if is_settled(weighed) { return Shortfall {} }
  wanted = rate_tests(known, weighed).filter(it => it.is_worth_doing(call))
  tools = wanted.flat_map(it => it.test.tools).filter(name => not call.has_tool(name))
  Shortfall {
    tools: Set.of(tools).keys(),
    is_short_of_time: wanted.any(it => not call.has_time_for(it.test.minutes)),
  }
}

fn is_settled(weighed: Odds) -> Bool {
  weighed.suspects.any(it => it.fault.place is :surface and it.share >= settled_share)
}

fn rate_tests(known: FaultTable, weighed: Odds) -> List<Candidate> {
  known.tests.map(it => Candidate { test: it, gain: weighed.gain(known, it.name) })
}

fn choose(candidates: [Candidate], call: Call, power: Power, is_down: Bool) -> Step {
  useful = candidates.filter(it => it.is_useful(call))
  affordable = useful.filter(it => call.has_time_for(it.test.minutes))
  if best_of(affordable, power) is some(best) { return request(best.test, power) }

  // A useful check that he has no time for still holds up the lift.
  should_lift =
    is_down and not call.is_lifted and useful.is_empty() and call.has_time_for(call.lift_minutes)
  if not should_lift { :conclude } else if power is :off { :lift } else { :isolate }
}

// While the power is off, the tests that need that come first, so that it's cut only once for them.
fn best_of(candidates: [Candidate], power: Power) -> Candidate? {
  group = candidates.filter(it => power is :off and it.test.needs_power_off())
  group.max_by(it => it.gain_per_hour()) else candidates.max_by(it => it.gain_per_hour())
}

// Every request for a test is made here.
fn request(wanted: Test, power: Power) -> Step {
  if power.allows(wanted.condition) {
    :measure(wanted)
  } else if wanted.needs_power_off() {
    :isolate
  } else {
    :energize(wanted)
  }
}

fn Candidate.is_useful(self, call: Call) -> Bool {
  @is_worth_doing(call) and call.has_tools_for(@test)
}

fn Candidate.is_worth_doing(self, call: Call) -> Bool {
  @gain >= worthwhile_gain
    and not call.has_dealt_with(@test)
    and is_possible(@test.condition, call.is_lifted)
}

// A pump that's out of the well is never powered.
table is_possible(condition: Condition, is_lifted: Bool) -> Bool {
  :live   | true  => false
  :lifted | false => false
  _       | _     => true
}

fn Candidate.gain_per_hour(self) -> Int { @gain * 60 / @test.minutes }
