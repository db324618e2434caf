# Notes

## Open questions
- **Does a stoppage pause demurrage too?** The spec says that the clock stops for excluded periods, while many charters say "once on demurrage, always on demurrage". A stoppage pauses demurrage by default, which never fires early or overcharges. The terms can choose the other clause.
- **Who is "its owner" in "its owner's correction action"?** We read it as the system that registered the action, and not the shipowner. So each action is registered together with its own correction.
- **What if an action fails?** It may have sent its invoice before it failed, so it counts as fired and isn't run again. The failure goes to the caller. The same holds for a correction.
- **When does the clock stop for good?** The spec doesn't say, but a ship that finished in time mustn't be invoiced. So the completion of cargo work can be logged, and nothing counts after it.

## Rules that must always hold
1. No action fires before its time, as worked out from the stoppage log as it stands now.
2. Overlapping stoppages are counted only once, and time before notice of readiness never counts against laytime.
3. Accrued demurrage never exceeds the cap.
4. An action that has fired is never fired again.
5. If the time of an action that has fired moves, its owner gets a correction. So does the owner of a cap action whenever the final demurrage changes. Nobody gets one otherwise.
6. An action whose time has come isn't skipped.
7. A correction isn't sent twice for the same move.
8. With `fire_due_saving`, nothing is sent before it's saved, and each snapshot has the whole stoppage log. So a crash repeats nothing and fires nothing early, and what it may have lost is named.
9. No action or correction begins in a task that's canceled or past its deadline. It stays due.

## Other rules
- A stoppage includes its start but not its end. So laytime that's used up just as a stoppage begins, or just as the work is completed, has run out.
- A stoppage that ends before it starts is refused. One of no length is accepted, and changes nothing.
- Times are taken as they're given, even if they're in the future, so a holiday can be logged ahead. If completion is before notice, nothing counts and nothing fires.
- With no laytime allowed, it runs out at notice. A cap of 0 is reached at expiry, and a rate of 0 never reaches any other.
- Several shifts between two calls of `fire_due` make one correction, or none if they cancel out.
- An expiry action's correction follows the time and not the amount. If it quoted the demurrage so far, a later stoppage that changes only that amount doesn't correct it.
- A snapshot may say that the cap is out of sight without saying what demurrage its owner heard, as older ones do. That owner gets one correction, with the amount as it stands.
- An alarm's name is taken for good. After a restart, one that had fired can only be registered for the same trigger, and its correction waits until it is.
