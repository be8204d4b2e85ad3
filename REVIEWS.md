# Reviews

## 2027-01-09, of commit 3936f10

One bug, a small one. I found no way to be asked for isolated work on a cancelled `POWER OFF`.

The cases are new calls on the sample table. "The opening" is `SYMPTOM no-water yes`, `SYMPTOM trips yes`, `TOOLS meter clamp megger`. "The repair" is the opening and then `POWER OFF`, `READ capacitor 31`, `REPAIRED start-capacitor`, `POWER ON`. "The new motor" is the opening and then `READ tank-gauge 0`, `POWER OFF`, `READ windings 0.2`, `READ insulation 0.1`, `POWER ON`, `READ amps 40`, `POWER OFF`, `PUMP UP`, `READ motor-alone faulty`, `REPAIRED burnt-motor`, `POWER OFF`, `PUMP DOWN`, `POWER ON`.

### Bug: a repair's check uses up none of his time
- **Input:** the opening, `READ tank-gauge 0`, `POWER OFF`, `READ capacitor 130`, `READ windings 0.2`, `READ insulation 0.1`, `TIME 180`, `REPAIRED start-capacitor`, `POWER ON` (which gets `CHECK amps 8 min`), `READ amps 40`, `REOPEN`, `POWER OFF`.
- **Right answer:** `CAUSE burnt-motor` with `HOLD`, since 172 minutes are left and the lift takes 180. README.md says that tests use up the time, and NOTES.md that a lift needs time for it. Neither makes a check free, and this is his first reading of the amps. Without `REPAIRED` and `REOPEN`, the same readings do get `HOLD`.
- **What it did:** `LIFT 180 min`.
- **Likewise for rule 4:** `TOOLS meter clamp megger tire-gauge`, `TIME 15`, `REPAIRED waterlogged-tank`, `POWER OFF` (`CHECK tank-air 15 min`), `READ tank-air 28`, `REOPEN` gets `TEST capacitor 10 min`, with no time left.

The test "a dropped reading takes its time again, and his skips and his time stay" expects today's figure. If a check is meant to be free, README.md or NOTES.md should say so.

### For the owner to decide
Each of these follows the rules as they're written, but could hurt.
1. **Answering a symptom in a trial leaves `POWER OFF` standing,** though the answer is about the running well. The new motor, `READ amps 10`, `TRIAL`, `POWER OFF`, `SYMPTOM no-water no` gets "The well has to be running to show that. Send NEXT for the step." If he had switched on to look, or does so now, `NEXT` gets `RETEST insulation` with no `ISOLATE`. So does `SYMPTOM trips yes`. A live reading cancels the confirmation, even if it's refused.
2. **`WORKING` ignores a plainly bad reading if no `check` row names its test.** The repair, `READ amps 10.4`, `TRIAL`, `READ flow nothing`, `READ windings 0.2`, `POWER ON` and five `NO`s get `WORKING`, with no word of the shorted winding. So does `READ capacitor 31`, of the part that he has just replaced.
3. **He can be told to pull a new motor on the old one's readings,** if its check wasn't done. The new motor, `SKIP amps`, `REOPEN`, `POWER OFF` gets `LIFT 180 min`, at over 99%.
4. **"Redo the repair" can mean a second lift, with no surface check first.** `TOOLS meter clamp megger`, `REPAIRED burnt-motor`, `POWER ON`, `READ amps 40`, `POWER OFF` gets that advice, though the capacitor and the buried cable are untested and could give the same reading.
5. **`UNDO` brings back `POWER ON` after `ISOLATE`** (an open question in NOTES.md). The repair and `READ amps 104` get `NOTFIXED`, with `ISOLATE`. `UNDO` gets `CHECK amps`, with no `ENERGIZE`. If he had switched off, he'd read no amps, and fail a good repair.
6. **A line that he sends again after a dropout can't be taken back.** The repair, `READ amps 10.4`, `REOPEN`, `REOPEN`, `UNDO`, `TRIAL` gets `ERR order`. README.md tells him to send it again, and warns of this.
7. **A failed check's reading is lost at `REPAIRED` of another fault.** `TOOLS meter clamp`, `SYMPTOM no-water yes`, `READ switch-volts 0`, `REPAIRED no-supply`, `POWER ON`, `READ supply-volts 0`, `REPAIRED waterlogged-tank`, `REOPEN`, `ODDS` puts pressure-switch first, at 58%, though the dead supply would rule it out.
8. **After `TABLE smith`, his lines still go to the last call,** so a new well's symptoms and readings can be saved in the old well's call.

### What I tried
- About a million lines, in 11,000 wandering calls on the sample and on random tables, against a separate model of the rules that has exact odds. They had `UNDO`, garbled lines, reconnections and 765 kills of the server. The steps agreed, but for three exact ties between faults, where either may be named. The model took checks to be free, as the program does.
- Odd numbers (`nan`, `inf`, `1e999`, `1,000`, `-0`), CRLF, Unicode in a table, a line cut short by a dropout, a reply fed back as commands, and a lift at exactly 80%.
- Tables of 128 KiB packed with `shows` or `reads` rows. A call of 200 answers took under a second.
- A stranger, a wrong code, and four connections racing to `RESUME` and `UNDO`, 100 times. Each time one line was taken back, and one connection kept the call.
- A second server on the same data (refused), data behind a link, and the data cut short. After a clean stop, the server refuses cut data. After a kill, it takes the cut for a torn write, logs that, and starts without what was cut.

## 2027-01-09, second review, of commit e0a29b5

Three bugs: two in the limits on open calls, and a small one in a trial's advice. The code hasn't changed since the review above, so its bug and its cases still stand. "The opening" and "the repair" are as there.

### Bug 1: on a small server, calls that have expired can stop any new call for good
- **Input:** run with `STET_MEMORY=64M`. Open 5,000 calls on the sample table, from ten addresses, and leave each part-way through a trial (the repair, `READ amps 10.4`, `TRIAL`, `SYMPTOM no-water no`). They all fit. Let 31 days pass, and send the sample table.
- **Right answer:** `CALL`, as it is with more memory. NOTES.md says that such calls take the places "for 30 days". At worst, README.md promises `ERR down` when memory is short.
- **What it did:** closed the connection with no reply, at every try.
- **Likewise** with memory filled by tables of 125 KiB: 365 calls at 64M, or 732 at 128M. At 128M the log said `task stopped: Memory`, the old calls were still there, and neither waiting nor a restart helped. At 192M, 256M and 512M the call opened. At 64M, a restart with more memory cleared it.
- **To age the calls,** I wrote the data with a scratch build that dates each call 31 days back and forgets none, and then ran the committed program on it.

### Bug 2: a restart gives an address another 500 calls
- **Input:** from one address, send the sample table until `ERR full`, which comes after 500 calls. Stop the server, start it on the same data, and send the table again from that address.
- **Right answer:** `ERR full`. Its 500 calls are still open, and NOTES.md gives room "for 500 from one address".
- **What it did:** opened 500 more, after each restart. After nine restarts that one address had all 5,000 places, and another address's first `TABLE` got `ERR full`.

### Bug 3: a trial's advice can go round in a circle
- **Input:** the repair, `READ amps 10.4`, `TRIAL`, `NO` for no-water, weak-flow, trips and short-cycles, and `SYMPTOM sputters unknown`. The signal drops, and `RESUME` gets `UNPROVEN`, with "You can still answer anything that's OPEN". Send `SYMPTOM sputters no`, and then `NEXT`.
- **Right answer:** the refusal is right, but it or the step that it points to should tell him to send `POWER ON`. With that, the same `NO` gets `WORKING`.
- **What it did:** "The well has to be running to show that. Send NEXT for the step." `NEXT` gets the same `UNPROVEN`, and the `NO` gets the same refusal. Neither names `POWER ON`, and his well is already running.
- **Likewise** when he corrects a mistaken `YES` under `NOTWORKING`, after a garbled line such as `SYMPTOM sputters n`. There `NEXT` tells him to `REOPEN`, which ends the trial of a sound well.

### For the owner to decide
These go on from the eight above. Each could hurt, though no written rule forbids it.

9. **The sample's check of a mended drop pipe is asked for before the pump has run.** `TOOLS`, `READ tank-gauge 0`, `PUMP UP`, `POWER OFF`, `READ drop-pipe split`, `REPAIRED split-pipe`, `POWER OFF`, `PUMP DOWN` gets `CHECK tank-gauge`, with the power still locked off. The tank can't have filled, so `READ tank-gauge 0` gets `NOTFIXED` and "Redo the repair", which is a second lift. A trial has him switch on for an `anytime` test, but a check doesn't.
10. **Of two repairs made in one lift, the first is forgotten with no word.** The opening, `POWER OFF`, `READ capacitor 130`, `READ windings 0.2`, `PUMP UP`, `READ motor-alone faulty`, `REPAIRED burnt-motor`, `REPAIRED chafed-wire`, `POWER OFF`, `PUMP DOWN`, `READ insulation 50`, `TRIAL`, `POWER ON` and five `NO`s get `WORKING`, with the new motor's amps never checked. With `REOPEN` in place of `TRIAL`, `ODDS` puts burnt-motor first, at 65%.
11. **A lift can come on one reading, with the surface checks asked for once the pump is out.** The opening, `SYMPTOM storm yes`, `POWER OFF`, `READ capacitor 130`, `READ windings 0.2` gets `LIFT 180 min`, at over 99%. After `PUMP UP` and `READ motor-alone sound`, he's asked for the insulation and then the buried cable, which take 40 minutes and needed no lift. The bar of 0.05 bit is the same whatever the lift costs.
12. **A guess gets the same `FIX` as a cause.** Going on from 11, `READ insulation 0.1` and `READ buried-cable 50` get `UNSURE burnt-motor 63%` and `FIX: Replace the motor`, of a motor that has just tested sound. If it's the drop cable (37%), he finds out only after lowering the pump.
13. **`SYMPTOM name` with no answer is taken for `YES`,** which README.md, NOTES.md and `HELP` don't say. So in a trial, `SYMPTOM no-water` sent too soon gets the next `ASK`, and ends in `NOTWORKING`.

### What I tried
- **Upgrades.** 2,400 wandering calls saved by four earlier versions, stopped or killed, and resumed by this one. All kept their odds and went on. One headline changed, from `NOFIT` to `UNSURE`, which a later ticket allows. The version before `UNDO` refuses today's data.
- **Doing as he's told.** 9,000 simulated wells on the sample table, with one fault or two. None looped. Of the 3,000 with one fault and a full truck, 11 had a needless lift, and 4 a second lift.
- **Stopping and failing.** Three stops and three kills with 40 busy callers, writes that fail and then work again, and the data's folder replaced while in use. No line that had been accepted was lost. Also a caller that never reads, and a whole call sent at once.
- **Room.** Eight connections racing for one address's 500 places, all 5,000 taken, a restart with 5,000 large tables or with memory full, and calls expiring together. I didn't measure README.md's 4.4 GB.
- **Tables.** One inside another, the same one twice, wrapped lines, stray colons, names such as `end` and `nan`, and 65,000 junk rows. A file that has a byte-order mark or a comment before `TABLE` gets `ERR unknown`, and its connection is closed.
