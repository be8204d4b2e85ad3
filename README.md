# Before Pulling the Pump

A TCP dialogue for a well repairer. He sends a table of faults, symptoms and tests, and describes the call and his truck. The server asks for the test that tells most per minute, groups the ones that need the power off, and exhausts the worthwhile surface checks before it has him lift the pump. It ends with a likely cause, the readings that support it and a check of the repair, or says that no listed fault fits.

## Running it
    stet build
    tmp/main --listen 127.0.0.1:7000 --data data

Any client that sends lines will do. In bash, this sends the sample table and then lets you type:

    exec 3<>/dev/tcp/127.0.0.1/7000; cat <&3 & cat tables/submersible.txt - >&3

The server answers with the call's code, and the table's symptoms and tools. Here's the rest of a call, with `>` before what's typed, and with the `OK` replies, the hints and the last reply's repeated readings left out:

    > SYMPTOM no-water yes
    > SYMPTOM trips yes
    > TOOLS meter clamp megger
    > TIME 300
    > NEXT
    ISOLATE: Switch the pump's power off, lock it out and prove it dead.
    > POWER OFF
    TEST capacitor 10 min: Discharge the start capacitor and measure it, in microfarads
    > READ capacitor 31
    CAUSE start-capacitor 97% surface: The start capacitor has failed
      FOR capacitor weak (31): 96% with this fault, 3% without
      FOR trips yes: 70% with this fault, 22% without
      FOR no-water yes: 95% with this fault, 70% without
      FIX: Replace the start capacitor and its relay
    > REPAIRED start-capacitor
    ENERGIZE amps: This test needs the power on.
    > POWER ON
    CHECK amps 8 min: Clamp the yellow lead while the pump is called for, in amps
    > READ amps 10.4
    FIXED start-capacitor: The start capacitor has failed
      PASSED amps normal (10.4)
    > CLOSE

The sample's figures are made up. The server knows only what it's told, so it can't tell that the power is really off. There's no sign-in or encryption: anyone who can reach the port can open a call, and anyone who has a call's code can take it over.

## The protocol
A request is one line, in upper or lower case. A reply is a headline, any details indented under it, and an empty line.

| Request | Meaning |
|-|-|
| `TABLE`, the table's lines, `END` | Open a call. The reply is `CALL code`. |
| `RESUME code` | Go on with a call, even after the server restarts. The power has to be confirmed again. |
| `SYMPTOM name YES\|NO\|UNKNOWN` | A symptom that isn't mentioned is no evidence. |
| `TOOLS [name...]` | All that's on the truck. This has to come before any test is asked for. |
| `TIME minutes\|ANY` | The time that's left, which tests and lifting use up. It starts as `ANY`. |
| `LIFT minutes` | How long this pump takes to lift. It starts as 180. |
| `NEXT` | Ask for the next step. `RESUME` and the next six requests are answered with it too. |
| `POWER OFF\|ON` | Confirm the state of the power. |
| `READ test value` | Give or correct a reading, as a number or an outcome's name. |
| `SKIP test` | Pass over a test, or withdraw its reading. |
| `PUMP UP\|DOWN` | The pump is out of the well, or back in it. |
| `REPAIRED fault` | Ask for the check of a repair. |
| `REOPEN` | Go back to testing. If the check failed, that fault is ruled out. |
| `ODDS`, `HELP` | List the faults that still fit, or the commands. |
| `CLOSE`, `QUIT` | End the call and forget it, or hang up and leave it open. |

| Step | Meaning |
|-|-|
| `TOOLS` | List your tools. |
| `ISOLATE`, `ENERGIZE` | Switch the power off or on, and confirm it. |
| `TEST`, `CHECK` | Take this reading, to find the fault or to check its repair. |
| `LIFT` | Lift the pump. The details give the reasons. |
| `CAUSE`, `UNSURE` | The likely cause, or only the best guess, with the readings `FOR` and `AGAINST` it. Then comes its `FIX`, or `HOLD` if the pump should stay down for now. |
| `NOFIT` | The readings fit no listed fault. |
| `FIXED`, `NOTFIXED`, `UNCHECKED` | The repair's check passed, failed or wasn't done. |

A request that's refused gets `ERR`, a word from src/reply.stet, and advice. After `ERR down` or no reply, reconnect, `RESUME` and send it again. A repeated reading isn't counted twice.

## The table
    TABLE
    # symptom NAME PERCENT: TEXT
    symptom trips 3: The breaker trips

    # test NAME MINUTES CONDITION [TOOL...]: TEXT
    test capacitor 10 isolated meter: Measure the start capacitor, in microfarads
      outcome weak 2 from 0
      outcome good 98 from 100

    # fault NAME WEIGHT PLACE: TEXT
    fault start-capacitor 20 surface: The start capacitor has failed
      shows trips 70
      reads capacitor weak 96 good 4
      fix: Replace it
      check capacitor good
    END

- The percentages on a symptom and on a test's outcomes are the usual ones, under a fault that doesn't affect it. A fault's `shows` and `reads` rows replace them. A test's add up to 100, and an outcome at 0 or left out rules the fault out.
- With `from`, a test takes a number, which has the last outcome whose `from` it reaches.
- The condition is `anytime`, `live` (power on), `isolated` (power off) or `lifted` (power off and pump out).
- The weight is how common the fault is beside the others, and the place is `surface` or `down`.
- `check` names a test that the fault affects, and the outcome that shows it's repaired.

## What's proved and what's tested
These are proved:
- A test that needs isolation, a repair's check included, is asked for only while the power is confirmed off, and so is a lift.
- A dialogue starts with the power unconfirmed. Only `POWER OFF` confirms that it's off, and `POWER ON` or `REPAIRED` cancels that. That each connection gets a new dialogue, and that `RESUME` shuts out the old one, are only tested.
- A lift is asked for only if the trouble is rated at least 80% likely to be down the well, and no surface check that's rated worthwhile is left, unless it was skipped or needs a tool that he lacks.
- No test is asked for that needs a tool he lacks, or that would power a lifted pump.
- Given the tests' ratings, the one chosen to find the fault is worthwhile, untried and within his time, and no other such test tells more per hour. But while the power is off, those that need it off come first.
- Skipping a test leaves no reading of it in the evidence, and the rest of the evidence as it was.
- The cause is picked from the listed faults that could have given every reading. If there are none, no cause is picked.
- A repair's check is recorded as passed exactly when its reading has the outcome that the table calls good.

The rest is only tested. That includes the arithmetic of the odds and ratings, which is compared with hand calculations and a plain version, as well as reading tables, commands and measurements, passing each command to the right rule, the replies' wording, and that answered readings survive a crash. test/largest.py runs the built server with the largest table, and with 50 calls at once.
