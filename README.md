# Before Pulling the Pump

Lifting a pump from a deep well takes hours, so you want to be sure that the trouble is down there. This is a TCP server that helps a well repairer find out.

You send it a table of faults, symptoms and tests, and describe the call and the tools on your truck. It asks for the test that tells most per minute, and groups the tests that need the power off. It has you do every worthwhile surface check that you can before you lift the pump. It ends with a likely cause and the readings that support it, or says that no listed fault fits. After your repair, it asks for a check, and offers a trial run of the well.

## Running a call
Build the server and start it. It keeps the open calls in the folder `data`.

    stet build
    tmp/main --listen 127.0.0.1:7000 --data data

Any client that sends lines will do. In a second terminal, this line of bash sends the sample table and then lets you type. The sample's figures are made up, so put in your own before you rely on it.

    exec 3<>/dev/tcp/127.0.0.1/7000; cat <&3 & cat tables/submersible.txt - >&3

Here is a whole call, from the server's answer to the table. Type each line that's marked with `>`, without the mark. Your call will have a different code. Keep it, since you need it to go on after a dropped connection.

```text
CALL f6a3625ae91dd831a2c73ed76bf980c2
  SYMPTOM no-water: No water at all
  SYMPTOM weak-flow: Water comes, but weakly
  SYMPTOM trips: The breaker or the overload trips
  SYMPTOM short-cycles: The pump starts and stops every few seconds
  SYMPTOM sputters: The taps spit air
  SYMPTOM storm: It began after a lightning storm
  TOOLS meter clamp tire-gauge megger sounder

> SYMPTOM no-water yes
OK

> SYMPTOM trips yes
OK

> TOOLS meter clamp megger
OK

> TIME 300
OK

> NEXT
ISOLATE: Switch the pump's power off, lock it out and prove it dead.
  Then send POWER OFF.

> POWER OFF
TEST capacitor 10 min: Discharge the start capacitor and measure it, in microfarads
  Send READ capacitor and a number, or one of weak (from 0), good (from 100). Or send SKIP capacitor.

> READ capacitor 31
CAUSE start-capacitor 97% surface: The start capacitor has failed
  FOR capacitor weak (31): 96% with this fault, 3% without
  FOR trips yes: 70% with this fault, 22% without
  FOR no-water yes: 95% with this fault, 70% without
  FIX: Replace the start capacitor and its relay
  Then send REPAIRED start-capacitor, for a check of the repair.

> REPAIRED start-capacitor
ENERGIZE amps: This test needs the power on.
  Remake any connections, get everyone clear and switch on.
  Then send POWER ON. Or send SKIP amps.

> POWER ON
CHECK amps 8 min: Clamp the yellow lead while the pump is called for, in amps
  Send READ amps and a number, or one of none (from 0), light (from 1), normal (from 8), heavy (from 13). Or send SKIP amps.

> READ amps 10.4
FIXED start-capacitor: The start capacitor has failed
  FOR capacitor weak (31): 96% with this fault, 3% without
  FOR trips yes: 70% with this fault, 22% without
  FOR no-water yes: 95% with this fault, 70% without
  PASSED amps normal (10.4)
  Send TRIAL, to see whether the well works.

> TRIAL
ASK no-water: No water at all
  Send SYMPTOM no-water and YES, NO or UNKNOWN, as the well is now.

> SYMPTOM no-water no
ASK weak-flow: Water comes, but weakly
  Send SYMPTOM weak-flow and YES, NO or UNKNOWN, as the well is now.

> SYMPTOM weak-flow no
ASK trips: The breaker or the overload trips
  Send SYMPTOM trips and YES, NO or UNKNOWN, as the well is now.

> SYMPTOM trips no
ASK short-cycles: The pump starts and stops every few seconds
  Send SYMPTOM short-cycles and YES, NO or UNKNOWN, as the well is now.

> SYMPTOM short-cycles no
ASK sputters: The taps spit air
  Send SYMPTOM sputters and YES, NO or UNKNOWN, as the well is now.

> SYMPTOM sputters no
WORKING: The well has passed its trial.
  GOOD no-water no
  GOOD weak-flow no
  GOOD trips no
  GOOD short-cycles no
  GOOD sputters no
  Send CLOSE to end the call.

> CLOSE
OK
```

## The protocol
A request is one line, in upper or lower case. A reply is a headline, any details indented under it, and an empty line.

| Request | Meaning |
|-|-|
| `TABLE`, the table's lines, `END` | Open a call. The reply is `CALL code`. |
| `RESUME code` | Go on with a call, even after the server restarts. Any earlier connection loses it. |
| `SYMPTOM name YES\|NO\|UNKNOWN` | Say whether the well has a symptom. One that isn't mentioned is no evidence. |
| `TOOLS [name...]` | List all that's on the truck. Until you do, you get no other step and no verdict. |
| `TIME minutes\|ANY` | Say how much time is left, which tests and lifting use up. It starts as `ANY`. |
| `LIFT minutes` | Say how long this pump takes to lift. It starts as 180. |
| `NEXT` | Ask for the next step. `RESUME` and the next eight requests are answered with it too, and in a trial so is `SYMPTOM`. |
| `POWER OFF\|ON` | Confirm the state of the power. |
| `READ test value` | Give or correct a reading, as a number or an outcome's name. |
| `SKIP test` | Pass over a test, or withdraw its reading. |
| `PUMP UP\|DOWN` | Say that the pump is out of the well, or back in it. |
| `REPAIRED fault` | Ask for the check of a repair. If the pump is out, send this before `PUMP DOWN`. |
| `REOPEN` | Go back to testing, after a repair or a trial. |
| `TRIAL` | Once a repair's check has passed, see whether the well works. During a trial, this repeats the step. |
| `UNDO` | Take back your latest line. The step's last detail repeats it, as in `UNDONE read capacitor 31`. |
| `ODDS`, `HELP` | List the faults that still fit, or the commands. |
| `CLOSE`, `QUIT` | End the call and forget it, or hang up and leave it open. |

| Step | Meaning |
|-|-|
| `TOOLS` | List your tools. |
| `ISOLATE`, `ENERGIZE` | Switch the power off or on, and confirm it. |
| `TEST`, `CHECK`, `RETEST` | Take this reading, to find the fault, to check its repair or for a trial. |
| `ASK` | Say whether the running well has this symptom now. |
| `LIFT` | Lift the pump. The details give the likeliest fault down the well, and the readings that bear on it. |
| `LOWER` | Put the pump back, so that its repair can be checked. |
| `CAUSE`, `UNSURE` | This is the likely cause, or only the best guess, with the readings `FOR` and `AGAINST` it. Then comes its `FIX`, or `HOLD` if the pump should stay down for now. |
| `NOFIT` | The readings fit no listed fault: an unlisted one is over 50% likely, and no suspect would give them more often than it would. |
| `FIXED`, `NOTFIXED`, `UNCHECKED` | The repair's check passed, failed or wasn't done. |
| `WORKING`, `NOTWORKING`, `UNPROVEN` | This is the trial's verdict. The details list each item as `GOOD`, `BAD` or `OPEN`, and then any tool that you're `LACKING` for an open one. |

A request that's refused gets `ERR`, one of these words, and advice. It leaves the call as it was, though it may cancel your confirmation of the power.

| Word | Meaning |
|-|-|
| `unknown` | The line isn't a command. |
| `usage` | The command has the wrong form. |
| `value` | The number or the reading isn't one that's allowed. |
| `missing` | The table has nothing of that name, or no open call has that code. |
| `order` | Something else has to come first. |
| `taken` | The call has been resumed on another connection, or has ended. |
| `table` | The table has a mistake. |
| `long` | The line or the table is too long. |
| `full` | Too many calls or connections are open. |
| `down` | The line may or may not have been saved, because of trouble with the server's disk or memory. |

After `ERR down` or no reply, reconnect, `RESUME` and send the line again. A repeated reading isn't counted twice, and a repeated `UNDO` takes back no more. But if a line arrived both times, `UNDO` takes back only the second.

### The power
The server knows only what it's told, so it can't tell that the power is really off. It asks for work that needs isolation only while your `POWER OFF` stands. That includes a verdict's `FIX`, and its advice to redo a repair. Until then the verdict has an `ISOLATE` line in their place, and `POWER OFF` gets the same verdict with its advice. `REPAIRED` is accepted whatever the power.

A confirmation is cancelled by whatever suggests that you've been to the switch since, even a line that's refused:
- `POWER OFF` is cancelled by `POWER ON`, by a reading of a `live` test, and by a trial's `YES` or `NO` of a symptom that it covers.
- `POWER ON` is cancelled by `POWER OFF`, by `PUMP UP`, by a reading of a test that needs the power off, and by being told `ISOLATE`, as a step or in a verdict.
- Both are cancelled by `RESUME`, by `REPAIRED`, by being told `ENERGIZE`, by a reading of a test that isn't in the table, and by a line that gets `ERR unknown` or `ERR usage`.

Apart from `UNDO`, nothing else cancels one. **A symptom that isn't in the table, such as a misspelled one, cancels no confirmation, so if you've switched on, say so with `POWER ON`.**

### After a repair
If the check fails, you can redo the repair and send `REPAIRED` again. If you're sure that the repair is sound, send `REOPEN`. That fault is then ruled out, and the check's reading counts like any other.

If the check passes, `TRIAL`, `REOPEN`, `PUMP UP` or `REPAIRED` of another fault goes on to look for further trouble. The repaired fault is then ruled out, and the check's reading counts like any other. The earlier symptoms and readings that the fault's `shows` and `reads` rows name are dropped, since the repair has changed them. Those tests may be asked for again, and take their time again. **If such a symptom is still there, give it again afterwards.** Everything else that you've said stays.

If the check was skipped or withdrawn, is still awaited or lacks its tool, `REOPEN`, `PUMP UP` or `REPAIRED` of another fault drops the same symptoms and readings. But the fault stays a suspect, since nothing has cleared it.

A fault that a check has ruled out is a suspect again once you say `REPAIRED` of it, unless a reading rules it out.

### A trial
`FIXED` rests on one reading, so a trial looks at the whole well. It covers every symptom that isn't `history`, and every test that has read bad, as the readings stood at your first `REPAIRED` or at any time since. A reading is bad if some `check` row names its test, and none names that outcome.
- It asks for the isolated tests, then the symptoms and then the other tests, whatever time is left. The last two need the power confirmed on.
- Until it is, `NO` of a covered symptom is refused, with advice to send `POWER ON` and answer again. The wording is the same while an isolated retest is due. `POWER ON` then gets `ISOLATE`, so do or skip that retest first.
- Only answers given in this trial count, and the check that has just passed is one. You can give them unasked, and the latest stands. `UNKNOWN`, `SKIP` or a missing tool leaves an item open.
- A bad reading gets `NOTWORKING` at once, and a `YES` gets it after the symptoms. `WORKING` needs every item good, with a symptom among them. Anything else is `UNPROVEN`.
- `REOPEN`, `PUMP UP` or `REPAIRED` ends the trial, and its answers stay as evidence. Another trial needs another passed check.

### Taking a line back
`UNDO` takes back your latest accepted `SYMPTOM`, `TOOLS`, `TIME`, `LIFT`, `POWER`, `READ`, `SKIP`, `PUMP`, `REPAIRED`, `REOPEN` or `TRIAL`, even one that changed nothing. Your readings, your time, the faults that were ruled out and any trial go back to how they stood just before it.
- It passes over `NEXT`, `ODDS`, `HELP`, `RESUME` and refused lines, and works after a restart. `CLOSE` can't be taken back.
- It goes back one line only. With nothing to take back, it gets `ERR order` and cancels no confirmation.
- **It never brings back a `POWER OFF` that has been cancelled,** since the power may really be on. The power stays confirmed off only if it was so before that line, and has been ever since.
- It does bring back a `POWER ON` from before that line, even after `ISOLATE`, unless you've since resumed, been told `ENERGIZE`, or sent a refused line that cancels it. So if you really have switched off, say so.

## The table
    TABLE
    # symptom NAME PERCENT [history]: TEXT
    symptom trips 3: The breaker trips
    symptom storm 5 history: It began after a lightning storm

    # test NAME MINUTES CONDITION [TOOL...]: TEXT
    test capacitor 10 isolated meter: Measure the start capacitor, in microfarads
      outcome weak 2 from 0
      outcome good 98 from 100

    # fault NAME WEIGHT PLACE: TEXT
    fault start-capacitor 20 surface: The start capacitor has failed
      shows trips 70
      reads capacitor weak 96 good 4
      fix: Replace it
      check capacitor good
    END

- The percentages on a symptom and on a test's outcomes are the usual ones, under a fault that doesn't affect it. A fault's `shows` and `reads` rows replace them. A test's add up to 100, and an outcome at 0 or left out rules the fault out.
- `history` marks a symptom that no repair can make go away. A trial leaves it out, but it's evidence like any other.
- With `from`, a test takes a number, which has the last outcome whose `from` it reaches.
- The condition is `anytime`, `live` (power on), `isolated` (power off) or `lifted` (power off and pump out). As a repair's check or a retest, an `anytime` test is asked for only with the power on, since the pump may have to run first.
- The weight is how common the fault is beside the others, and the place is `surface` or `down`.
- `check` names a test that the fault affects, and the outcome that shows it's repaired.

## Limits
In a call:
- A repair's check uses up none of your time.
- Of two repairs in one lift, only the second is checked, unless you then send `REPAIRED` of the first again.
- `WORKING` ignores a test that no `check` row names, however bad its reading.
- `SYMPTOM name` with no answer means `YES`.

On the server:
- There's no sign-in or encryption. Anyone who can reach the port can open a call, and anyone who has a call's code can take it over.
- There's room for 5,000 calls, and for 500 from one address, so ten addresses can take every place. An address's 500 calls are counted afresh after a restart.
- A call expires 30 days after it was last changed or resumed. It can still be resumed until anyone next sends `TABLE`, even one that's then refused.
- Open calls are held in memory, at up to about 610 KB each, so 5,000 of the largest need about 4.4 GB. Once memory is short, a request that adds data gets `ERR down`. Any line that `UNDO` could take back may add some.
- A server that's restarted with too little memory for its saved calls answers nobody, even if they've expired. One that was filled at 64 MB was silent at 50 MB, and took calls again at 64 MB.

## What's proved
`stet prove` shows that these hold for any table and any call. The proofs start once a table and a command have been read, follow a call on one connection, and take the odds and the time that's left as given. They assume that Stet's store works, and say nothing of a command that panics, which ends its connection with no reply. Most of the claims are in src/rules/ and src/planner.stet.

- **The power.** You're asked to do an isolated test, move the pump, or make or redo a repair only while your `POWER OFF` stands. It never outlasts `RESUME`, `ENERGIZE`, `POWER ON`, `REPAIRED`, a live reading or a trial's `YES` or `NO` of a covered symptom, and `UNDO` never brings it back. A live test is asked for only with the power confirmed on and the pump in the well.
- **The next test.** Until the readings settle it, you're asked for the worthwhile test that tells most per minute, of those that your tools and time allow. Those that need the power off come first while it's cut.
- **The lift.** You're told `LIFT` only if the trouble is 80% likely to be down the well, and you've done or skipped every worthwhile surface check that you have the tools for.
- **Your readings.** A symptom or a reading that's accepted is taken down as you gave it. A skip is never taken for evidence, and a refused line leaves the call as it was, apart from the confirmation of the power.
- **The cause.** The fault that's named could have given every reading, no repair has ruled it out, and no listed fault is rated likelier. If every fault is ruled out while you're testing, you're told `NOFIT`.
- **The repair.** `FIXED` needs a good reading of that fault's check, given since your latest `REPAIRED`. Going on from a passed or an unchecked repair drops the earlier readings that its fault affects, and no others.
- **The trial.** Its verdict follows only from your answers in that trial and the check that led to it. `WORKING` needs every covered test to read good, and every covered symptom to be found absent with the power confirmed on.
- **`UNDO`.** It puts the call back exactly as it was before your latest line, apart from the confirmation of the power, and goes back no further. Its reply keeps the same rules as any other.
- **Saved calls.** Only the connection that last opened or resumed a call can use it. Other calls make no difference to what `RESUME` finds for a code. Making room removes only calls that have expired.

## What's only tested
`stet test --scripts` tries the rest on examples, on generated calls, on simulated failures and on the built server at its largest sizes.

- **The arithmetic.** Tests check the odds, how much a test would tell, which readings support a cause, whether a suspect fits better than an unlisted fault, and the time that work uses up.
- **Reading your lines.** Tests check how tables, commands and numbers are read, that a valid reading is accepted, and that a garbled line cancels a confirmation.
- **Getting on with the job.** Tests check that `POWER OFF` and `POWER ON` do confirm the power, that a verdict has its advice or its `ISOLATE` line, that `UNDO` brings a confirmation back when it should, that a bad check gets `NOTFIXED`, and that a check's result stands until you change it.
- **The replies.** Tests check their wording and details, the order of equal tests and of a trial's items of one kind, and the limits on sizes and times.
- **Connections and the disk.** Tests check that a call carries on after a crash or `RESUME` with all that was answered, that `TABLE` or `RESUME` drops a connection's last call, and what happens when connections race. They also check that codes are random, what a stranger is told, that expired calls make room in time, and which tests are covered in a call from before there were trials.
