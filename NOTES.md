# Notes

## Open questions about the spec
- **"Reconnecting" may mean the TCP connection or the pump's power.** Both cancel the confirmation that the power is off.
- **"Most informative" or "by cost and usefulness"?** Tests are ranked by the information that they're expected to give per minute. Cost is time alone, and not money.
- **Is a surface check that he can't afford exhausted?** One that needs a tool he lacks is, and he's told which tool. One that he has no time for isn't, so it holds up the lift.
- **May he report a reading that wasn't asked for?** Yes, even of a test that needs isolation. Refusing it would tempt him to confirm that the power is off when it no longer is.

## Rules that must always hold
1. I'm never asked to do a test that needs isolation, or to lift the pump, unless I've confirmed that the power is off.
2. Once I've reconnected, to the server or the power, my earlier confirmation counts for nothing.
3. I'm never told to lift the pump while a worthwhile surface check is left that I have the tools for.
4. I'm asked for the most useful test that my tools and time allow, and the tests that need the power off come together.
5. A test that I skip counts neither for nor against any fault.
6. I'm never given a cause that my readings rule out. If they fit no listed fault, I'm told so.
7. A repair is called good only when its check has given the expected reading.
