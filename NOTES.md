# Notes

## Rules that must always hold
1. No action fires before its time, as worked out from the stoppage log as it stands now.
2. Overlapping stoppages are counted only once, and time before notice of readiness never counts against laytime.
3. Accrued demurrage never exceeds the cap.
4. An action that has fired is never fired again. Once its alarm is removed, its name is refused for every trigger.
5. If the time of an action that has fired moves, its owner gets a correction. So does the owner of a cap action whenever the final demurrage changes. Apart from a follow-up (rules 10 and 13), nobody gets one otherwise, so a change in a statement's lines alone corrects nothing.
6. An action whose time has come isn't skipped.
7. A correction isn't sent twice for the same change.
8. With `fire_due_saving`, nothing is sent before it's saved, and each snapshot has the whole stoppage log. So a crash repeats nothing and fires nothing early, and what it may have lost is named.
9. No action or correction begins in a task that's canceled or past its deadline, even if the signal to cancel came while the send or the save before it was computing. It stays due. But with `fire_due_saving`, unless two saves fit in the 5 s allowed after that, it may be in doubt after a restart instead.
10. Once demurrage has reached its final amount and a call to fire succeeds, the last amount given to each fired cap action's owner is what's owed. An older snapshot doesn't say what was given, so this starts with that alarm's next correction.
11. No follow-up is sent early, or twice.
12. Each send that may have been lost has its own entry, which stays listed until someone acknowledges it, even if its alarm is removed. One acknowledgment clears one entry. Nothing on the list is run again, and the list holds nothing up.
13. Once the settlement time has come and a call to fire succeeds, each settlement alarm's owner was last given exactly what's owed, by the sheet as it stands.
14. Demurrage and despatch are never both owed.
15. A statement has no gap or overlap. Its laytime lines add up to the laytime used, and its demurrage lines, priced and capped, to the demurrage.
16. Nothing runs for an alarm while it's removed. So rules 5, 6, 10 and 13 only promise a send to an alarm that's registered.
17. Removing an alarm changes nothing in the sheet, or for any other alarm.
18. A removed alarm that had fired never sends anything again, even after a restart from a later snapshot.

## Other rules
- An action's owner is the system that registered it, and not the shipowner.
- Completion stops the clock for good, so a ship that finished in time owes no demurrage.
- A stoppage includes its start but not its end. So laytime that's used up just as a stoppage begins, or just as the work is completed, has run out.
- A stoppage that ends before it starts is refused. One of no length is accepted, and changes nothing. It covers no time, so no line of a statement names it.
- Times are taken as they're given, even if they're in the future, so a holiday can be logged ahead. If completion is before notice, nothing counts and nothing fires.
- With no laytime allowed, it runs out at notice. A cap of 0 is reached at expiry, and a rate of 0 never reaches any other.
- Several shifts between two calls of `fire_due` make one correction, or none if they cancel out.
- A snapshot may say that the cap is out of sight without saying what demurrage its owner heard, as older ones do. That owner gets one correction, with the amount as it stands.
- An amount counts as given even if the action or the correction that gave it failed. So a failed correction is still followed up, and a failed follow-up isn't.
- Demurrage is rounded down to the cent, so a cap action's follow-up can be due a little before the completion or the open-ended stoppage that stops it accruing.
- If the sheet is replaced by one whose terms reach another cap at the same time, a lower cap is corrected at once, and a higher one is followed up.
- A settlement's follow-up waits for the completion, even if the amounts stop changing sooner. There's none if a correction has already given both.
- Stoppages that start together are listed by the bytes of their references, so "10" comes before "9", and "Z" before "a".
- A signal that comes in the last millisecond or so before a send, or takes more than eight turns of other tasks to become a cancel, counts as coming during that send.
- A send that returns without failing isn't in doubt, even if a cancel overlapped it. So an action that hides its own failure is never listed.
- A snapshot is saved before a send and not straight after it. So after a crash, the list may name a send that did go out, or one whose acknowledgment hadn't been saved yet.
- An entry's time is the `now` of the call that fired, and not the time that was due. Two entries can be just alike.
- An alarm can be acknowledged after a restart or a removal without being registered again.
- After a restart, the correction of an alarm that had fired waits until it's registered again.
- A name that's registered is refused as in use, even if it has fired.
