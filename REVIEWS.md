# Reviews

## 2027-01-07, at 1439fa6
**No bug was found.**

### What was tried
All of it was through callers outside the project.
- README.md's examples, in a program that adds the package.
- 20,000 random sheets, full of ties and of stoppages that were nested, empty, open, amended or withdrawn. The amounts, lines and causes all matched a separate model that counts minute by minute.
- Snapshots with odd names, microseconds, the largest amounts, terms of 0, the year 0, and a stoppage that ends in 9999. Each read back as it was.
- 40 snapshots that five older versions wrote. All opened and repeated no action, and each was refused wherever it was cut short.
- Killing a process 60 times while it fired 1,500 alarms with `fire_due_saving` and `io.save`. None was sent twice, and all 20 that were lost ended up in `doubts`.
- Removing and registering again after a send and after a failure, clearing the completion, and a `now` that goes back.
- Sizes. Saving and resuming 200,000 stoppages took 0.3 s, firing after each of 5,000 stoppages 3 s, 10,000 failing actions 3 s, and 5,000 alarms with saving 6 s.

### For the owner to decide
README.md or NOTES.md allows each of these, but each could hurt a user. The worst is first. The terms allow 72 hours, at 24,000 a day with a cap of 60,000, and notice is at hour 0.

1. **Once an action has run, registering its name again doesn't put it right,** though the ticket on removal makes no such exception. This is the open question in NOTES.md.
   - *A wrong recipient gives no warning.* A settlement of 28,000 goes to the wrong party at hour 100. It's removed, and registered for the right one. That succeeds, but nothing is sent, nothing is due and nothing is in doubt. When rain from 80 to 95 is logged, the right party gets a correction to 13,000, for an account that they never saw.
   - *The same goes for a send that reached nobody.* A cap invoice fails at 132 with "no such mailbox". It's removed, and registered with a good address. Its status is `:fired`, and the 60,000 isn't billed. Only its doubt shows that, until it's acknowledged.
   - *A wrong trigger is refused, in misleading words.* "invoice" fires on expiry, and is removed. Registering it for the cap says "there's already an alarm named invoice", while removing it again says "there's no alarm named invoice".
2. **A removal isn't saved.** A settlement of 28,000 is agreed by hand and removed. Rain from 80 to 95 is logged, and the call is saved. After a restart, a program that registers its usual alarms sends a correction to 13,000. So each caller has to keep its own record of what was removed.
3. **An invoice can be left wrong, or never sent, unless it waits for settlement.** An expiry action is told 8,000 at hour 80. Rain from 73 to 78 lowers that to 3,000, with no correction. And if the ship completes at 131, owing 59,000, a cap action never fires.
4. **A reference that's used twice silently loses a stoppage.** "rain" is logged from 73 to 78, and then from 79 to 80. At hour 80, 7,000 is owed, where both showers would leave 2,000.
5. **Changing the terms takes a new sheet, which has no notice and no stoppages.** Unless the caller copies them over, the next call corrects by the empty sheet, and saves it over the stoppage log.
6. **A ship that completes before notice is never settled.** Completing at notice earns 36,000 of despatch at 12,000 a day. An hour sooner earns nothing, and no alarm fires to say so.
7. **An invoice that was corrected before follow-ups existed stays short.** Rain from 20 to 30 lowered it to 52,000 at hour 134. Resumed from that version's snapshot, it gets nothing more at hour 200, when 60,000 is owed.
8. **Nothing stops two `Alarms` from resuming one snapshot.** Both sent the invoice for 60,000.
