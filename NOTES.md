# Notes

## Rules that must always hold
1. No action fires before its time, as worked out from the stoppage log as it stands now, and none whose time has come is skipped.
2. Overlapping stoppages are counted only once, and time before notice of readiness never counts against laytime.
3. Accrued demurrage never exceeds the cap, and demurrage and despatch are never both owed.
4. An action that has fired is never fired again, and nothing runs for an alarm while it's removed. So a name that's removed after it fired is refused for every trigger, even after a restart from a later snapshot. A removal touches neither the sheet nor any other alarm.
5. A registered alarm that has fired is corrected when its time moves and, if it's for the cap, when the final demurrage changes. Apart from a follow-up, nothing else corrects it.
6. No correction is sent twice for the same change, and no follow-up is sent early or twice.
7. Once a call to fire succeeds, a registered alarm's owner was last given exactly what's owed by the sheet as it stands: for a settlement, from the settlement time, and for a cap action that has fired, from when the final demurrage has accrued. If an older snapshot doesn't say what was given, this starts with that alarm's next correction.
8. With `fire_due_saving`, nothing is sent before it's saved, and each snapshot has the whole stoppage log. So a crash repeats nothing and fires nothing early, and what it may have lost is named.
9. No send begins in a task that's canceled or past its deadline, even if the signal came while the send or the save before it was computing. It stays due, within the limits that README.md gives under "Shutting down".
10. Each send that may have been lost has its own doubt, which stays listed until someone acknowledges it, even if its alarm is removed. One acknowledgment clears one doubt. Nothing on the list is run again, and the list holds nothing up.
11. A statement has no gap or overlap. Its laytime lines add up to the laytime used, and its demurrage lines, priced and capped, to the demurrage.

## Other rules
- A stoppage includes its start but not its end. So laytime that's used up just as a stoppage begins, or just as the work is completed, has run out.
- A stoppage of no length is accepted, and changes nothing. It covers no time, so no line of a statement names it.
- Times are taken as they're given, even if they're in the future, so a holiday can be logged ahead.
- With no laytime allowed, it runs out at notice. A cap of 0 is reached at expiry, and a rate of 0 never reaches any other.
- Several shifts between two calls of `fire_due` make one correction, or none if they cancel out.
- A snapshot may say that the cap is out of sight without saying what demurrage its owner heard, as older ones do. That owner gets one correction, with the amount as it stands.
- A correction that failed is still followed up, and a follow-up that failed isn't.
- Demurrage is rounded down to the cent, so a cap action's follow-up can be due a little before the completion or the open-ended stoppage that stops it accruing.
- If the sheet is replaced by one whose terms reach another cap at the same time, a lower cap is corrected at once, and a higher one is followed up.
- A settlement's follow-up waits for the completion, even if the amounts stop changing sooner.
- Stoppages that start together are listed by the bytes of their references, so "10" comes before "9", and "Z" before "a".
- A send that returns without failing isn't in doubt, even if a cancel overlapped it. So an action that hides its own failure is never listed.
- A snapshot is saved before a send and not straight after it. So after a crash, the doubts may name a send that did go out, or one whose acknowledgment hadn't been saved yet.
- A doubt's time is the `now` of the call that fired, and not the time that was due. Two doubts can be just alike.
- An alarm can be acknowledged after a restart or a removal without being registered again.
- After a restart, the correction of an alarm that had fired waits until it's registered again.
