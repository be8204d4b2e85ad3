# Before Pulling the Pump

Lifting a pump from a deep well takes hours, so you want to be sure that the trouble is down there. This is a TCP server that helps a well repairer find out.

You send it a table of faults, symptoms and tests, and describe the call and the tools on your truck. It asks for the test that tells most per minute, and groups the tests that need the power off. It has you do every worthwhile surface check that you can before you lift the pump. It ends with a likely cause and the readings that support it, or says that no listed fault fits. After your repair, it asks for a check, and offers a trial run of the well.

## Running a call
Build the server and start it. It keeps the open calls in the folder `data`.

    stet build
    tmp/main --listen 127.0.0.1:7000 --data data

Any client that sends lines will do. In a second terminal, this line of bash sends the sample table and then lets you type. The sample's figures are made up, so put in your own before you rely on it.

    exec 3<>/dev/tcp/127.0.0.1/7000; cat <&3 & cat tables/submersible.txt - >&3

Here is a whole call, from the server's answer to the table. Type each line that's marked with `>`, without the mark. Your call will have a different code. Keep it, since you need it to go on after a dropped connection.

```text
CALL f6a3625ae91dd831a2c73ed76bf980c2
  SYMPTOM no-water: No water at all
  SYMPTOM weak-flow: Water comes, but weakly
  SYMPTOM trips: The breaker or the overload trips
  SYMPTOM short-cycles: The pump starts and stops every few seconds
  SYMPTOM sputters: The taps spit air
  SYMPTOM storm: It began after a lightning storm
  TOOLS meter clamp tire-gauge megger sounder

> SYMPTOM no-water yes
OK

> SYMPTOM trips yes
OK

> TOOLS meter clamp megger
OK

> TIME 300
OK

> NEXT
ISOLATE: Switch the pump's power off, lock it out and prove it dead.
  Then send POWER OFF.

> POWER OFF
TEST capacitor 10 min: Discharge the start capacitor and measure it, in microfarads
  Send READ capacitor and a number, or one of weak (from 0), good (from 100). Or send SKIP capacitor.

> READ capacitor 31
CAUSE start-capacitor 97% surface: The start capacitor has failed
  FOR capacitor weak (31): 96% with this fault, 3% without
  FOR trips yes: 70% with this fault, 22% without
  FOR no-water yes: 95% with this fault, 70% without
  FIX: Replace the start capacitor and its relay
  Then send REPAIRED start-capacitor, for a check of the repair.

> REPAIRED start-capacitor
ENERGIZE amps: This test needs the power on.
  Remake any connections, get everyone clear and switch on.
  Then send POWER ON. Or send SKIP amps.

> POWER ON
CHECK amps 8 min: Clamp the yellow lead while the pump is called for, in amps
  Send READ amps and a number, or one of none (from 0), light (from 1), normal (from 8), heavy (from 13). Or send SKIP amps.

> READ amps 10.4
FIXED start-capacitor: The start capacitor has failed
  FOR capacitor weak (31): 96% with this fault, 3% without
  FOR trips yes: 70% with this fault, 22% without
  FOR no-water yes: 95% with this fault, 70% without
  PASSED amps normal (10.4)
  Send TRIAL, to see whether the well works.

> TRIAL
ASK no-water: No water at all
  Send SYMPTOM no-water and YES, NO or UNKNOWN, as the well is now.

> SYMPTOM no-water no
ASK weak-flow: Water comes, but weakly
  Send SYMPTOM weak-flow and YES, NO or UNKNOWN, as the well is now.

> SYMPTOM weak-flow no
ASK trips: The breaker or the overload trips
  Send SYMPTOM trips and YES, NO or UNKNOWN, as the well is now.

> SYMPTOM trips no
ASK short-cycles: The pump starts and stops every few seconds
  Send SYMPTOM short-cycles and YES, NO or UNKNOWN, as the well is now.

> SYMPTOM short-cycles no
ASK sputters: The taps spit air
  Send SYMPTOM sputters and YES, NO or UNKNOWN, as the well is now.

> SYMPTOM sputters no
WORKING: The well has passed its trial.
  GOOD no-water no
  GOOD weak-flow no
  GOOD trips no
  GOOD short-cycles no
  GOOD sputters no
  Send CLOSE to end the call.

> CLOSE
OK
```

## The protocol
A request is one line, in upper or lower case. A reply is a headline, any details indented under it, and an empty line.

| Request | Meaning |
|-|-|
| `TABLE`, the table's lines, `END` | Open a call. The reply is `CALL code`. |
| `RESUME code` | Go on with a call, even after the server restarts. Any earlier connection loses it. |
| `SYMPTOM name YES\|NO\|UNKNOWN` | Say whether the well has a symptom. One that isn't mentioned is no evidence. |
| `TOOLS [name...]` | List all that's on the truck. Until you do, you get no other step and no verdict. |
| `TIME minutes\|ANY` | Say how much time is left, which tests and lifting use up. It starts as `ANY`. |
| `LIFT minutes` | Say how long this pump takes to lift. It starts as 180. |
| `NEXT` | Ask for the next step. `RESUME` and the next eight requests are answered with it too, and in a trial so is `SYMPTOM`. |
| `POWER OFF\|ON` | Confirm the state of the power. |
| `READ test value` | Give or correct a reading, as a number or an outcome's name. |
| `SKIP test` | Pass over a test, or withdraw its reading. |
| `PUMP UP\|DOWN` | Say that the pump is out of the well, or back in it. |
| `REPAIRED fault` | Ask for the check of a repair. If the pump is out, send this before `PUMP DOWN`. |
| `REOPEN` | Go back to testing, after a repair or a trial. |
| `TRIAL` | Once a repair's check has passed, see whether the well works. During a trial, this repeats the step. |
| `UNDO` | Take back your latest line. The step's last detail repeats it, as in `UNDONE read capacitor 31`. |
| `ODDS`, `HELP` | List the faults that still fit, or the commands. |
| `CLOSE`, `QUIT` | End the call and forget it, or hang up and leave it open. |

| Step | Meaning |
|-|-|
| `TOOLS` | List your tools. |
| `ISOLATE`, `ENERGIZE` | Switch the power off or on, and confirm it. |
| `TEST`, `CHECK`, `RETEST` | Take this reading, to find the fault, to check its repair or for a trial. |
| `ASK` | Say whether the running well has this symptom now. |
| `LIFT` | Lift the pump. The details give the likeliest fault down the well, and the readings that bear on it. |
| `LOWER` | Put the pump back, so that its repair can be checked. |
| `CAUSE`, `UNSURE` | This is the likely cause, or only the best guess, with the readings `FOR` and `AGAINST` it. Then comes its `FIX`, or `HOLD` if the pump should stay down for now. |
| `NOFIT` | The readings fit no listed fault: an unlisted one is over 50% likely, and no suspect would give them more often than it would. |
| `FIXED`, `NOTFIXED`, `UNCHECKED` | The repair's check passed, failed or wasn't done. |
| `WORKING`, `NOTWORKING`, `UNPROVEN` | This is the trial's verdict. The details list each item as `GOOD`, `BAD` or `OPEN`, and then any tool that you're `LACKING` for an open one. |

A request that's refused gets `ERR`, one of these words, and advice. It leaves the call as it was, though it may cancel your confirmation of the power.

| Word | Meaning |
|-|-|
| `unknown` | The line isn't a command. |
| `usage` | The command has the wrong form. |
| `value` | The number or the reading isn't one that's allowed. |
| `missing` | The table has nothing of that name, or no open call has that code. |
| `order` | Something else has to come first. |
| `taken` | The call has been resumed on another connection, or has ended. |
| `table` | The table has a mistake. |
| `long` | The line or the table is too long. |
| `full` | Too many calls or connections are open. |
| `down` | The line may or may not have been saved, because of trouble with the server's disk or memory. |

After `ERR down` or no reply, reconnect, `RESUME` and send the line again. A repeated reading isn't counted twice, and a repeated `UNDO` takes back no more. But if a line arrived both times, `UNDO` takes back only the second.

### The power
The server knows only what it's told, so it can't tell that the power is really off. It asks for work that needs isolation only while your `POWER OFF` stands. Likewise, a verdict gives its `FIX`, or its advice to redo a repair, only then. Otherwise it has an `ISOLATE` line in their place, and `POWER OFF` gets the same verdict with its advice. `REPAIRED` is accepted whatever the power.

A confirmation is cancelled by whatever suggests that you've been to the switch since, even a line that's refused:
- `POWER OFF` is cancelled by `POWER ON`, by a reading of a `live` test, and by a trial's `YES` or `NO` of a symptom that it covers.
- `POWER ON` is cancelled by `POWER OFF`, by `PUMP UP`, by a reading of a test that needs the power off, and by being told `ISOLATE`, as a step or in a verdict.
- Both are cancelled by `RESUME`, by `REPAIRED`, by being told `ENERGIZE`, by a reading of a test that isn't in the table, and by a line that gets `ERR unknown` or `ERR usage`.

Apart from `UNDO`, nothing else cancels one. **A symptom that isn't in the table, such as a misspelled one, cancels no confirmation, so if you've switched on, say so with `POWER ON`.**

### After a repair
If the check fails, you can redo the repair and send `REPAIRED` again. If you're sure that the repair is sound, send `REOPEN`. That fault is then ruled out, and the check's reading counts like any other.

If the check passes, `TRIAL`, `REOPEN`, `PUMP UP` or `REPAIRED` of another fault goes on to look for further trouble. The repaired fault is then ruled out, and the check's reading counts like any other. The earlier symptoms and readings that the fault's `shows` and `reads` rows name are dropped, since the repair has changed them. Those tests may be asked for again, and take their time again. **If such a symptom is still there, give it again afterwards.** Everything else that you've said stays.

If the check was skipped or withdrawn, is still awaited or lacks its tool, `REOPEN`, `PUMP UP` or `REPAIRED` of another fault drops the same symptoms and readings. But the fault stays a suspect, since nothing has cleared it.

A fault that a check has ruled out is a suspect again once you say `REPAIRED` of it, unless a reading rules it out.

### A trial
`FIXED` rests on one reading, so a trial looks at the whole well. It covers every symptom that isn't `history`, and every test that has read bad, as the readings stood at your first `REPAIRED` or at any time since. A reading is bad if some `check` row names its test, and none names that outcome.
- It asks for the isolated tests, then the symptoms and then the other tests, whatever time is left. The last two need the power confirmed on.
- Until it is, `NO` of a covered symptom is refused, with advice to send `POWER ON` and answer again. The wording is the same while an isolated retest is due. `POWER ON` then gets `ISOLATE`, so do or skip that retest first.
- Only answers given in this trial count, and the check that has just passed is one. You can give them unasked, and the latest stands. `UNKNOWN`, `SKIP` or a missing tool leaves an item open.
- A bad reading gets `NOTWORKING` at once, and a `YES` gets it after the symptoms. `WORKING` needs every item good, with a symptom among them. Anything else is `UNPROVEN`.
- `REOPEN`, `PUMP UP` or `REPAIRED` ends the trial, and its answers stay as evidence. Another trial needs another passed check.

### Taking a line back
`UNDO` takes back your latest accepted `SYMPTOM`, `TOOLS`, `TIME`, `LIFT`, `POWER`, `READ`, `SKIP`, `PUMP`, `REPAIRED`, `REOPEN` or `TRIAL`, even one that changed nothing. Your readings, your time, the faults that were ruled out and any trial go back to how they stood just before it.
- It passes over `NEXT`, `ODDS`, `HELP`, `RESUME` and refused lines, and works after a restart. `CLOSE` can't be taken back.
- It goes back one line only. With nothing to take back, it gets `ERR order` and cancels no confirmation.
- **It never brings back a `POWER OFF` that has been cancelled,** since the power may really be on. The power stays confirmed off only if it was so before that line, and has been ever since.
- It does bring back a `POWER ON` from before that line, even after `ISOLATE`, unless you've since resumed, been told `ENERGIZE`, or sent a refused line that cancels it. So if you really have switched off, say so.

## The table
    TABLE
    # symptom NAME PERCENT [history]: TEXT
    symptom trips 3: The breaker trips
    symptom storm 5 history: It began after a lightning storm

    # test NAME MINUTES CONDITION [TOOL...]: TEXT
    test capacitor 10 isolated meter: Measure the start capacitor, in microfarads
      outcome weak 2 from 0
      outcome good 98 from 100

    # fault NAME WEIGHT PLACE: TEXT
    fault start-capacitor 20 surface: The start capacitor has failed
      shows trips 70
      reads capacitor weak 96 good 4
      fix: Replace it
      check capacitor good
    END

- The percentages on a symptom and on a test's outcomes are the usual ones, under a fault that doesn't affect it. A fault's `shows` and `reads` rows replace them. A test's add up to 100, and an outcome at 0 or left out rules the fault out.
- `history` marks a symptom that no repair can make go away. A trial leaves it out, but it's evidence like any other.
- With `from`, a test takes a number, which has the last outcome whose `from` it reaches.
- The condition is `anytime`, `live` (power on), `isolated` (power off) or `lifted` (power off and pump out). As a repair's check or a retest, an `anytime` test is asked for only with the power on, since the pump may have to run first.
- The weight is how common the fault is beside the others, and the place is `surface` or `down`.
- `check` names a test that the fault affects, and the outcome that shows it's repaired.

## Limits
In a call:
- A repair's check uses up none of your time.
- Of two repairs in one lift, only the second is checked, unless you then send `REPAIRED` of the first again.
- `WORKING` ignores a test that no `check` row names, however bad its reading.
- `SYMPTOM name` with no answer means `YES`.

On the server:
- There's no sign-in or encryption. Anyone who can reach the port can open a call, and anyone who has a call's code can take it over.
- There's room for 5,000 calls, and for 500 from one address, so ten addresses can take every place. An address's 500 calls are counted afresh after a restart.
- A call expires 30 days after it was last changed or resumed. It can still be resumed until anyone next sends `TABLE`, even one that's then refused.
- Open calls are held in memory, at up to about 610 KB each, so 5,000 of the largest need about 4.4 GB. Once memory is short, a request that adds data gets `ERR down`. Any line that `UNDO` could take back may add some.
- A server that's restarted with too little memory for its saved calls answers nobody, even if they've expired. One that was filled at 64 MB was silent at 50 MB, and took calls again at 64 MB.

## What's proved and what's tested
All of this is proved for any table, except where it says "only tested". "He" is the repairer.
- The proofs start once the table and the command have been read. They cover the reply's headline, and the few details that are named here.
- They follow a call on one connection. That `RESUME` carries on with all that he had said, and with the line that `UNDO` would take back, is only tested.
- They say nothing of a command that panics, which ends its connection with no reply.
- `UNDO` has its own part. What the other parts say of how a call changes leaves it out.

**The power.** All of this holds in a trial too.
- A test that needs isolation, a repair's check included, is asked for only while the power is confirmed off, and so is lifting or lowering the pump. One that needs the power on is asked for only while that's confirmed, and never of a lifted pump. So is a check or a retest whose test is `anytime`.
- No reply has a `FIX` line, or the line about redoing a repair, unless the power is confirmed off. After `ISOLATE`, as a step or in a verdict, the power is unconfirmed.
- A call that's opened or resumed starts with the power unconfirmed, and only `POWER OFF` confirms that it's off. `POWER ON` and `REPAIRED` cancel that, as does a reading of a live or an unknown test, and so does being told `ENERGIZE`.
- So does a trial's `YES` or `NO` of a covered symptom, even if it's refused. No other symptom does, unless its reply is `ENERGIZE`.
- `RESUME` takes the call from any earlier connection for good. A command is run only after a check that its connection still has the call.
- Only tested: that `POWER OFF` and `POWER ON` do confirm the power, so that he gets past `ISOLATE` and `ENERGIZE`, and that a verdict has its `ISOLATE` line or its advice.
- Also only tested: that a garbled line cancels a confirmation, that a connection drops its last call and confirmation at `TABLE` or `RESUME`, and what happens when connections race.

**The next step.** These take as given the faults' odds, how much each test would tell, and the time that's left.
- Once he has listed his tools, he's asked for a test, or to switch the power for it, whenever one is worthwhile, untried, possible with the pump where it is, and within his tools and time. That stops only if a surface fault is 96% likely or every fault is ruled out, or during a check or a trial.
- No other such test tells more per hour, to a millionth of a bit. But from `POWER OFF` until `POWER ON`, a live reading, a trial's `YES` or `NO` of a covered symptom, or `REPAIRED`, those that need the power off come first, even if the confirmation has been cancelled.
- Failing such a test, the lift is called for exactly when the pump is down, the trouble is 80% likely to be down the well, he has time to lift it, and no worthwhile surface check is left, unless he skipped it or lacks a tool for it. A conclusion gives no `FIX` for a fault down the well while the pump is still there.
- The step is `ISOLATE` only if the power isn't confirmed off, and confirming it would lead straight to a test that needs that, or to lifting or lowering the pump.
- The tools, the pump's place and the skips that it goes by are the ones he gave.
- Only tested: that the first of equal tests is chosen, the `LACKING` and `SHORT` lines, and the time that work uses up.

**Skipping.**
- `SKIP` leaves no reading of that test, and the rest of the evidence as it was. Skipping a repair's check neither passes nor fails it, and changes no evidence until he goes on.
- A `SYMPTOM` that's accepted records the outcome that he gave, and changes no other. So does a `READ`, outside a repair's check. That a valid one is accepted is only tested.
- A command that's refused leaves the call as it was, though it may cancel the confirmation of the power.

**The cause.**
- `CAUSE` and `UNSURE` name a listed fault that could have given every reading, and that no repair has ruled out. No other listed fault is rated likelier. Only a test's latest reading counts, and a check's counts only from `REOPEN` after it has failed, or once he has gone on from its pass.
- It's `CAUSE` exactly when that fault is rated 80% likely and has a supporting reading. Finding the supporting readings is only tested.
- If every fault is ruled out, the step is `NOFIT`, once he has listed his tools and outside a check or a trial. Any other conclusion is `NOFIT` exactly when an unlisted fault is rated over 50%, and no suspect is found to explain the readings better. That comparison's arithmetic is only tested.

**The repair.**
- `REPAIRED` is accepted of any listed fault. He then gets no `LIFT` until he has sent `REOPEN` or `PUMP UP`. `NOTFIXED` may still tell him to redo a repair that's down the well.
- `FIXED` names the fault that he repaired, and is said only if the latest reading of its own check, given since the latest `REPAIRED` and not withdrawn, has the good outcome. If such a reading is accepted and he has listed his tools, it's said.
- A repair rules its fault out exactly when he sends `REOPEN` after a failed check, or goes on from a passed one. Either adds the check's reading to the evidence, as he gave it. Only `REPAIRED` of that fault makes it a suspect again, and until then it's never named by `CAUSE`, `UNSURE` or a lift's `FAULT` line.
- Going on from a repair whose check has passed, or has no reading, drops the symptoms and readings that the fault affects, and no more. Only the pass itself is kept. A skip is lost only to a reading of that test.
- Only tested: that a check whose reading isn't the good one fails and gets `NOTFIXED`, and that a pass or a failure stands until he changes it or goes on.

**The trial.**
- `TRIAL` is accepted exactly when a check stands passed or a trial is running. Only `REOPEN`, `PUMP UP` or `REPAIRED` ends a trial, and it has no ordinary test, lift or conclusion.
- A trial starts with no answer but the check that has just passed. After that, only a `SYMPTOM`, `READ` or `SKIP` of that name changes an answer. A covered symptom's `NO` is accepted only while the power is confirmed on.
- From his first repair on, a test is covered exactly if it has stood bad, in the evidence or as a check.
- Once he has listed his tools, he's asked for the isolated tests, the symptoms and then the other tests, each until he has answered or passed over it, and a test only if he has its tools. The last two kinds are asked for only with the power confirmed on. The verdict comes when none is left, at once on a bad reading, or in place of the other tests after a `YES`.
- It's `WORKING` exactly when every covered symptom's answer is `NO`, there's at least one, and every covered test's answer is good. It's `NOTWORKING` exactly when one of their answers is bad. A test that no `check` row names is never covered, whatever it reads.
- Only tested: the order within each kind, the verdict's lines, that a symptom and a test never share a name, and which tests a call from before there were trials covers.

**Taking a line back.**
- `UNDO` leaves the whole call, apart from the confirmation of the power, exactly as it was before the latest accepted command other than `NEXT` or `ODDS`. There's then nothing to take back until another is accepted, and an `UNDO` with nothing to take back is refused and changes nothing.
- Its reply is the step from there, with `UNDONE` and that line last. What's proved above of steps and verdicts holds of it too.
- It leaves the power unconfirmed, or as it was confirmed before that line, and off only if it was still confirmed off. It brings back no confirmation from before `RESUME` or `ENERGIZE`, but can bring back a `POWER ON` from before `ISOLATE`.
- Only tested: that a confirmation does come back when it should, the spelling of the repeated line, and that each line is saved for `UNDO` before it's answered.

**Expiry.**
- Making room for a new call removes only calls that have been left for over 30 days, with their tables, and leaves the rest as they were. While any such call is left, the search for them finds one.
- Only tested: that this goes by the server's clock, and that they're all removed before a new call is opened, so that it gets their memory and their places.

**Privacy.** Another call's existence and contents make no difference to what `RESUME` finds for a code, or to whether a connection still has its call. The replies that a stranger gets, and that codes are random, are only tested. `ERR full` does tell that many calls are open.

The proofs about saved calls assume that Stet's store works as it says. That an earlier connection can't get a call back is also checked at every save.

The rest is only tested:
- The arithmetic of the odds and ratings, against hand calculations, and against a plain version on generated tables.
- A trial's steps and verdicts, in full, against a plain version on wandering calls.
- `UNDO`'s whole reply, against `NEXT`'s on wandering calls.
- Reading tables, commands and numbers, and the replies' other details and wording.
- The thresholds and limits in NOTES.md, each on both sides of its edge.
- That all that was answered survives a crash.
- The built server, which test/largest.py runs with the largest table, with the most readings and suspects, with the largest trial and `UNDO`, with 50 calls at once, and with its memory full. test/expired.stet runs it with 64 MB and 128 MB, full of calls that have expired.
