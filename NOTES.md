# Notes

## Open questions
- **Does a stoppage pause demurrage too?** The spec says that the clock stops for excluded periods, while many charters say "once on demurrage, always on demurrage". A stoppage pauses demurrage by default, which never fires early or overcharges. The terms can choose the other clause.
- **Who is "its owner" in "its owner's correction action"?** We read it as the system that registered the action, and not the shipowner. So each action is registered together with its own correction.
- **What if an action fails?** It may have sent its invoice before it failed, so it counts as fired and isn't run again. The failure goes to the caller. The same holds for a correction.
- **When does the clock stop for good?** The spec doesn't say, but a ship that finished in time mustn't be invoiced. So the completion of cargo work can be logged, and nothing counts after it.

## Rules that must always hold
1. No action fires before its time, as worked out from the stoppage log as it stands now.
2. Overlapping stoppages are counted only once, and time before notice of readiness never counts against laytime.
3. Accrued demurrage never exceeds the cap.
4. An action that has fired is never fired again.
5. If the time of an action that has fired moves, its owner gets a correction. Nobody gets one otherwise.
6. An action whose time has come isn't skipped.
