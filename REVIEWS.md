# Reviews

## 2027-01-09, of commit 3936f10

One bug, a small one. I found no way to be asked for isolated work on a cancelled `POWER OFF`.

The cases are new calls on the sample table. "The opening" is `SYMPTOM no-water yes`, `SYMPTOM trips yes`, `TOOLS meter clamp megger`. "The repair" is the opening and then `POWER OFF`, `READ capacitor 31`, `REPAIRED start-capacitor`, `POWER ON`. "The new motor" is the opening and then `READ tank-gauge 0`, `POWER OFF`, `READ windings 0.2`, `READ insulation 0.1`, `POWER ON`, `READ amps 40`, `POWER OFF`, `PUMP UP`, `READ motor-alone faulty`, `REPAIRED burnt-motor`, `POWER OFF`, `PUMP DOWN`, `POWER ON`.

### Bug: a repair's check uses up none of his time
- **Input:** the opening, `READ tank-gauge 0`, `POWER OFF`, `READ capacitor 130`, `READ windings 0.2`, `READ insulation 0.1`, `TIME 180`, `REPAIRED start-capacitor`, `POWER ON` (which gets `CHECK amps 8 min`), `READ amps 40`, `REOPEN`, `POWER OFF`.
- **Right answer:** `CAUSE burnt-motor` with `HOLD`, since 172 minutes are left and the lift takes 180. README.md says that tests use up the time, and NOTES.md that a lift needs time for it. Neither makes a check free, and this is his first reading of the amps. Without `REPAIRED` and `REOPEN`, the same readings do get `HOLD`.
- **What it did:** `LIFT 180 min`.
- **Likewise for rule 4:** `TOOLS meter clamp megger tire-gauge`, `TIME 15`, `REPAIRED waterlogged-tank`, `POWER OFF` (`CHECK tank-air 15 min`), `READ tank-air 28`, `REOPEN` gets `TEST capacitor 10 min`, with no time left.

The test "a dropped reading takes its time again, and his skips and his time stay" expects today's figure. If a check is meant to be free, README.md or NOTES.md should say so.

### For the owner to decide
Each of these follows the rules as they're written, but could hurt.
1. **Answering a symptom in a trial leaves `POWER OFF` standing,** though the answer is about the running well. The new motor, `READ amps 10`, `TRIAL`, `POWER OFF`, `SYMPTOM no-water no` gets "The well has to be running to show that. Send NEXT for the step." If he had switched on to look, or does so now, `NEXT` gets `RETEST insulation` with no `ISOLATE`. So does `SYMPTOM trips yes`. A live reading cancels the confirmation, even if it's refused.
2. **`WORKING` ignores a plainly bad reading if no `check` row names its test.** The repair, `READ amps 10.4`, `TRIAL`, `READ flow nothing`, `READ windings 0.2`, `POWER ON` and five `NO`s get `WORKING`, with no word of the shorted winding. So does `READ capacitor 31`, of the part that he has just replaced.
3. **He can be told to pull a new motor on the old one's readings,** if its check wasn't done. The new motor, `SKIP amps`, `REOPEN`, `POWER OFF` gets `LIFT 180 min`, at over 99%.
4. **"Redo the repair" can mean a second lift, with no surface check first.** `TOOLS meter clamp megger`, `REPAIRED burnt-motor`, `POWER ON`, `READ amps 40`, `POWER OFF` gets that advice, though the capacitor and the buried cable are untested and could give the same reading.
5. **`UNDO` brings back `POWER ON` after `ISOLATE`** (an open question in NOTES.md). The repair and `READ amps 104` get `NOTFIXED`, with `ISOLATE`. `UNDO` gets `CHECK amps`, with no `ENERGIZE`. If he had switched off, he'd read no amps, and fail a good repair.
6. **A line that he sends again after a dropout can't be taken back.** The repair, `READ amps 10.4`, `REOPEN`, `REOPEN`, `UNDO`, `TRIAL` gets `ERR order`. README.md tells him to send it again, and warns of this.
7. **A failed check's reading is lost at `REPAIRED` of another fault.** `TOOLS meter clamp`, `SYMPTOM no-water yes`, `READ switch-volts 0`, `REPAIRED no-supply`, `POWER ON`, `READ supply-volts 0`, `REPAIRED waterlogged-tank`, `REOPEN`, `ODDS` puts pressure-switch first, at 58%, though the dead supply would rule it out.
8. **After `TABLE smith`, his lines still go to the last call,** so a new well's symptoms and readings can be saved in the old well's call.

### What I tried
- About a million lines, in 11,000 wandering calls on the sample and on random tables, against a separate model of the rules that has exact odds. They had `UNDO`, garbled lines, reconnections and 765 kills of the server. The steps agreed, but for three exact ties between faults, where either may be named. The model took checks to be free, as the program does.
- Odd numbers (`nan`, `inf`, `1e999`, `1,000`, `-0`), CRLF, Unicode in a table, a line cut short by a dropout, a reply fed back as commands, and a lift at exactly 80%.
- Tables of 128 KiB packed with `shows` or `reads` rows. A call of 200 answers took under a second.
- A stranger, a wrong code, and four connections racing to `RESUME` and `UNDO`, 100 times. Each time one line was taken back, and one connection kept the call.
- A second server on the same data (refused), data behind a link, and the data cut short. After a clean stop, the server refuses cut data. After a kill, it takes the cut for a torn write, logs that, and starts without what was cut.
