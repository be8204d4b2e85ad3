# Notes

## Rules that must always hold
1. I'm never asked to do a test that needs isolation, to lift or lower the pump, or to make or redo a repair, unless I've confirmed that the power is off. That goes for a trial too.
2. My `POWER OFF` counts for nothing once I've reconnected, to the server or the power, been told to switch on, or answered a trial's question about the running well. However it was cancelled, `UNDO` never brings it back. README.md lists all that cancels a confirmation.
3. I'm never told to lift the pump while a worthwhile surface check is left that I have the tools for.
4. While we look for the fault, I'm asked for the most useful test that my tools and time allow, and the tests that need the power off come together.
5. A test that I skip counts neither for nor against any fault.
6. I'm never given a cause that my readings rule out. If they fit no listed fault I'm told so, but never while a suspect explains them better than an unlisted fault does.
7. A repair is called good only when its check has given the expected reading.
8. Once I've gone on from a repair that passed its check, its fault is never given as the cause, or as the reason to lift, unless I say that I've repaired it again.
9. Once I've gone on from a repair that I didn't check, no earlier symptom or reading that its fault affects counts in the odds.
10. I'm told that the well works only if, since my latest repair, I've found every covered symptom absent with the power confirmed on, and read every covered test as good.
11. `UNDO` never takes back more than one line, and that line leaves no trace in the odds, my time or what a trial covers. For rules 7, 8 and 10, I never sent it.
12. Expired calls never keep me from opening a new one. README.md gives the one limit to that, which is a restart with too little memory.

## Other rules
These are the ones that neither SPEC.md nor README.md gives.

### The odds and the verdict
- The odds assume one fault at a time, and readings that are independent once it's known.
- A fault that isn't in the table starts at 5%. It's taken to leave a reading as usual four times in five, and otherwise to give any outcome.
- For `NOFIT`, a suspect is compared with an unlisted fault on all the symptoms and readings together. Weights play no part in that, and a tie is `NOFIT`. If a suspect does better, the verdict is `UNSURE` of the likeliest listed fault, which may be another.
- Under `NOFIT`, a fault that a repair has ruled out gets `NOT name: Already repaired`, after a pass and a failure alike. If a reading rules it out too, that's given instead.
- A cause is 80% likely and has a supporting reading. Anything less is `UNSURE`. A rival that's at least 5% likely is named beside it.
- A reading is listed for or against a fault if the fault changes its chance by a factor of 1.05 or more. A smaller rise counts if the reading is at most half as likely under some other listed fault.

### Tests and the lift
- A test is worthwhile if it's expected to tell at least 0.05 bit, however long it takes. The one that tells most per minute is chosen, and of equals the first in the table. Cost is time alone, and not money.
- Testing stops once a fault at the surface is 96% likely, or every fault is ruled out.
- The tests that need the power off come first from `POWER OFF` until an accepted `POWER ON`, live reading, trial's `YES` or `NO` of a covered symptom, or `REPAIRED`. If anything else cancels the confirmation, I'm asked to confirm again, and may answer `POWER ON`.
- I'm told `ISOLATE` as a step only for work that needs it. That may be a second time, if later readings make another isolated test worthwhile, or for the lift or a check.
- A test that needs the power on is asked for only while that's confirmed, and never while the pump is out.
- I may report a reading that wasn't asked for, and it counts whatever the power, even as a check or in a trial. Refusing it would tempt me to confirm that the power is off when it no longer is.
- A reading or a retest takes its test's time, unless it replaces a reading that's still in the evidence.
- A lift needs the trouble to be 80% likely to be down the well, and time for the lift. I can still lift on my own judgment, and say `PUMP UP`.
- A surface check that I lack a tool for counts as exhausted, and I'm told which tool. So with an empty truck I can be told `LIFT`, with `LACKING meter` among the details. One that I have no time for holds up the lift.

### Repairs and trials
- A pump that's put back with no `REPAIRED` counts as unrepaired, so its lift may be called for again.
- From `REPAIRED` until I go on, I get no `LIFT`, and only the check can be read or skipped, once the pump is back in the well. It's asked for even if my time has run out. `NOTFIXED` may still tell me to redo a repair that's down the well.
- A repair is `FIXED` whenever its check passes, even if its fault was never there. Recharging the tank of a well with a dead supply gets `FIXED`, with the supply's reading under `AGAINST`.
- A check that has passed or failed counts for nothing once I've withdrawn it, or said `REPAIRED` of the same fault. The repair is then unchecked.
- A check's reading that joins the evidence is like any other: it replaces an earlier reading or skip of its test, and going on from a later repair may drop it.
- After a failed check, `REPAIRED` or `PUMP UP` drops the check's reading and rules nothing out, since the repair may have been at fault.
- The symptoms that going on from a repair drops include `history` ones, and those that I gave after `REPAIRED`.
- A trial's verdict names each tool that I lack for an open test once, even if I've also skipped that test.

### Connections and saved calls
- A refused `TABLE` or `RESUME` leaves the connection with no call. But after a line in the wrong form, such as `TABLE smith`, it still has the call that it had.
- A line that isn't a command closes a connection that has no call. So does an hour's silence on any connection, or a table that takes over two minutes to arrive.
- A measurement may have 40 characters, a line 4,096 bytes, and a table 128 KiB, with 200 each of symptoms, tests and faults, and 20 outcomes and 20 tools to a test.
- A call that was saved before there was `UNDO` has nothing to take back.
- A call that was saved before there were trials goes by the readings that it still has, a failed check's included. If it shows no sign of a repair, its next `REPAIRED` counts as the first. It keeps its own table, so a storm that isn't marked there is asked about.
