# Notes

## Open questions about the spec
- **Should a misspelled symptom in a trial cancel `POWER OFF`?** A reading of a test that isn't listed does, since he may have meant a live one. `SYMPTOM nowater no` gets `ERR missing` and cancels nothing, as the ticket names only covered symptoms. So if he had switched on to look, and sends `NEXT` in place of the right name, he can get an isolated `RETEST`.
- **Should a refused `NO` advise `POWER ON` while an isolated retest is still due?** It does, since the ticket wants one wording. But `POWER ON` then gets `ISOLATE`, which cancels it, so the `NO` is refused again until he has done or skipped that retest.

## Rules that must always hold
1. I'm never asked to do a test that needs isolation, or to lift or lower the pump, unless I've confirmed that the power is off.
2. Once I've reconnected, to the server or the power, or been told to switch on, my earlier confirmation counts for nothing.
3. I'm never told to lift the pump while a worthwhile surface check is left that I have the tools for.
4. While we look for the fault, I'm asked for the most useful test that my tools and time allow, and the tests that need the power off come together.
5. A test that I skip counts neither for nor against any fault.
6. I'm never given a cause that my readings rule out. If they fit no listed fault, I'm told so.
7. A repair is called good only when its check has given the expected reading.
8. I'm never told to make or redo a repair unless I've confirmed that the power is off.
9. Once I've gone on from a repair that passed its check, its fault is never given as the cause, or as the reason to lift, unless I say that I've repaired it again.
10. I'm never told that no listed fault fits while a suspect explains my readings better than an unlisted fault does.
11. I'm told that the well works only if, since my latest repair, I've found every covered symptom absent with the power confirmed on, and read every covered test as good.
12. A trial keeps every rule about the power.
13. A line that I've taken back leaves no trace in the odds, my time or what a trial covers. For rules 7, 9 and 11, I never sent it.
14. `UNDO` never takes back more than that one line.
15. `UNDO` never brings back a `POWER OFF` that has been cancelled.
16. Once I've answered a trial's question about the running well, my earlier `POWER OFF` counts for nothing.
17. Once I've gone on from a repair that I didn't check, no earlier symptom or reading that its fault affects counts in the odds.
18. Expired calls never keep me from opening a new one.

## Other rules
- The odds assume one fault at a time, and readings that are independent once it's known.
- A fault that isn't in the table starts at 5%. It's taken to leave a reading as usual four times in five, and otherwise to give any outcome.
- The readings fit no listed fault once an unlisted one is over 50% likely, unless some suspect would give all the symptoms and readings together more often than it would. Weights play no part in that comparison, and a tie is `NOFIT`. If one would, it's `UNSURE` of the likeliest listed fault, which may be another.
- Tests are ranked by the information that they're expected to give per minute. Cost is time alone, and not money.
- A test is worthwhile if it's expected to tell at least 0.05 bit, however long it takes. Of equal tests, the first in the table is chosen.
- Testing stops once a fault at the surface is 96% likely.
- A lift needs the trouble to be 80% likely to be down the well, and time for the lift. He can still lift on his own judgment, and say `PUMP UP`.
- A surface check that he lacks a tool for counts as exhausted, and he's told which tool. So with an empty truck he can be told `LIFT`, with `LACKING meter` among the details. One that he has no time for holds up the lift.
- He may report a reading that wasn't asked for, even of a test that needs isolation. Refusing it would tempt him to confirm that the power is off when it no longer is.
- A cause is 80% likely and has a supporting reading. Anything less is `UNSURE`.
- A rival that's at least 5% likely is named beside the cause.
- A reading is listed for or against a fault if the fault changes its chance by a factor of 1.05 or more. A smaller rise counts if the reading is at most half as likely under some other listed fault.
- The power may be cut a second time, if later readings make another isolated test worthwhile, or for the lift or a check. Reconnecting or a garbled line doesn't end a group of isolated tests: he's asked to confirm again, and may answer `POWER ON`.
- Reconnecting means either the TCP connection or the pump's power. Both cancel the confirmation that the power is off.
- A confirmation is also cancelled by `REPAIRED`, by a line that isn't a command or doesn't have its command's form, and by a reading of a test that isn't listed or couldn't have been done with the power as confirmed.
- A trial's `YES` or `NO` of a covered symptom is taken as a live reading is: it cancels `POWER OFF` even if it's refused or taken back, and ends a group of isolated tests if it's accepted.
- A test that needs the power on is asked for only after `POWER ON`, which `ISOLATE` cancels, as a step or in a verdict, and never while the pump is out.
- A check whose test is `anytime` is asked for only with the power confirmed on, as a retest is. A check that he reads unasked counts whatever the power.
- A repair's check can't be read or skipped while the pump is out. A pump that's put back with no `REPAIRED` counts as unrepaired, so its lift may be called for again.
- A repair's check is asked for even if his time has run out. Until `REOPEN` or `PUMP UP`, no other test can be read or skipped.
- A repair is `FIXED` whenever its check passes, even if its fault was never there. Recharging the tank of a well with a dead supply gets `FIXED`, with the supply's reading under `AGAINST`.
- At `REOPEN`, a failed check's reading replaces any earlier reading of that test. After `REPAIRED` or `PUMP UP` it's dropped, since the repair may have been at fault.
- When he goes on from a passed check, its reading replaces any skip of that test, as any reading does. It's dropped in its turn if he goes on from a second repair whose fault affects that test.
- A check that has passed or failed counts for nothing once he has withdrawn it, or said `REPAIRED` of the same fault. The repair is then unchecked.
- Going on from a passed or an unchecked repair drops the symptoms that its fault affects even if they're `history`, or he gave them after `REPAIRED`.
- A fault that a check has ruled out is a suspect again once he says `REPAIRED` of it, unless a reading rules it out.
- Under `NOFIT`, such a fault gets `NOT name: Already repaired`, after a pass and a failure alike. If a reading rules it out too, that's given instead.
- `TRIAL` needs a repair whose check stands passed, and goes on from it as `REOPEN` does. `REOPEN`, `PUMP UP` or `REPAIRED` ends the trial, so another needs another passed check.
- A trial covers every symptom that isn't marked `history`, and every test that has read bad: as the readings stood at the first `REPAIRED`, or at any time since.
- A call that was saved before there were trials goes by the readings that it still has, a failed check's included. If it shows no sign of a repair, its next `REPAIRED` counts as the first. It keeps its own table, so a storm that isn't marked there is asked about.
- A trial asks for the isolated tests, then the symptoms, and then the other tests. A bad reading gets `NOTWORKING` at once, and a `YES` gets it in place of the other tests.
- An unasked good reading counts in a trial whatever the power.
- A trial's steps and verdict wait until he has listed his tools, as a check's do.
- A retest takes time as any reading does, so it takes none if it replaces a reading that's still in the evidence.
- A trial's verdict names each tool that he lacks for an open test, once, even if he has also skipped that test.
- `UNDO` takes back the latest accepted line that's about the call, other than `NEXT` or `ODDS`, even if it changed nothing. So of a line that he sent twice, it takes back only the second.
- `UNDO` leaves the power confirmed off only if it was so before that line, and has been ever since.
- `UNDO` brings back a `POWER ON` from before that line, even after `ISOLATE`, unless he has since resumed, been told `ENERGIZE`, or sent a refused line that would have cancelled it.
- A call that was saved before there was `UNDO` has nothing to take back. An `UNDO` that gets `ERR order` cancels no confirmation.
- Anyone may open a call, with no sign-in. So ten addresses can take all 5,000 places for 30 days.
- Only the connection that last opened or resumed a call can use it.
- A refused `TABLE` or `RESUME` leaves the connection with no call. But after a line in the wrong form, such as `TABLE smith`, it still has the call that it had.
- A line that isn't a command closes a connection that has no call. So does an hour's silence on any connection, or a table that takes over two minutes to arrive.
- A call expires 30 days after it was last changed or resumed. It can still be resumed until anyone next sends `TABLE`, even one that's then refused.
- There's room for 5,000 calls, and for 500 from one address.
- A measurement may have 40 characters, a line 4,096 bytes, and a table 128 KiB, with 200 each of symptoms, tests and faults, and 20 outcomes and 20 tools to a test.
