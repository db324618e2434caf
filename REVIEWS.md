# Reviews

## 2027-01-07, at 1439fa6
**No bug was found.**

### What was tried
All of it was through callers outside the project.
- README.md's examples, in a program that adds the package.
- 20,000 random sheets, full of ties and of stoppages that were nested, empty, open, amended or withdrawn. The amounts, lines and causes all matched a separate model that counts minute by minute.
- Snapshots with odd names, microseconds, the largest amounts, terms of 0, the year 0, and a stoppage that ends in 9999. Each read back as it was.
- 40 snapshots that five older versions wrote. All opened and repeated no action, and each was refused wherever it was cut short.
- Killing a process 60 times while it fired 1,500 alarms with `fire_due_saving` and `io.save`. None was sent twice, and all 20 that were lost ended up in `doubts`.
- Removing and registering again after a send and after a failure, clearing the completion, and a `now` that goes back.
- Sizes. Saving and resuming 200,000 stoppages took 0.3 s, firing after each of 5,000 stoppages 3 s, 10,000 failing actions 3 s, and 5,000 alarms with saving 6 s.

### For the owner to decide
README.md or NOTES.md allows each of these, but each could hurt a user. The worst is first. The terms allow 72 hours, at 24,000 a day with a cap of 60,000, and notice is at hour 0.

1. **Once an action has run, registering its name again doesn't put it right,** though the ticket on removal makes no such exception. This is the open question in NOTES.md.
   - *A wrong recipient gives no warning.* A settlement of 28,000 goes to the wrong party at hour 100. It's removed, and registered for the right one. That succeeds, but nothing is sent, nothing is due and nothing is in doubt. When rain from 80 to 95 is logged, the right party gets a correction to 13,000, for an account that they never saw.
   - *The same goes for a send that reached nobody.* A cap invoice fails at 132 with "no such mailbox". It's removed, and registered with a good address. Its status is `:fired`, and the 60,000 isn't billed. Only its doubt shows that, until it's acknowledged.
   - *A wrong trigger is refused, in misleading words.* "invoice" fires on expiry, and is removed. Registering it for the cap says "there's already an alarm named invoice", while removing it again says "there's no alarm named invoice".
2. **A removal isn't saved.** A settlement of 28,000 is agreed by hand and removed. Rain from 80 to 95 is logged, and the call is saved. After a restart, a program that registers its usual alarms sends a correction to 13,000. So each caller has to keep its own record of what was removed.
3. **An invoice can be left wrong, or never sent, unless it waits for settlement.** An expiry action is told 8,000 at hour 80. Rain from 73 to 78 lowers that to 3,000, with no correction. And if the ship completes at 131, owing 59,000, a cap action never fires.
4. **A reference that's used twice silently loses a stoppage.** "rain" is logged from 73 to 78, and then from 79 to 80. At hour 80, 7,000 is owed, where both showers would leave 2,000.
5. **Changing the terms takes a new sheet, which has no notice and no stoppages.** Unless the caller copies them over, the next call corrects by the empty sheet, and saves it over the stoppage log.
6. **A ship that completes before notice is never settled.** Completing at notice earns 36,000 of despatch at 12,000 a day. An hour sooner earns nothing, and no alarm fires to say so.
7. **An invoice that was corrected before follow-ups existed stays short.** Rain from 20 to 30 lowered it to 52,000 at hour 134. Resumed from that version's snapshot, it gets nothing more at hour 200, when 60,000 is owed.
8. **Nothing stops two `Alarms` from resuming one snapshot.** Both sent the invoice for 60,000.

## 2027-01-07, at b4ac3cb
**No bug was found.** This looked where the review above didn't. It didn't go through what README.md calls proved.

### What was tried
All of it was through built programs outside the project that add the package.
- 3,000 random port calls of 60 steps, with rates that round, times a microsecond apart, changed terms, failing sends, removals and restarts. All 22,827 sends, their order, the names in failures, `next_due` and `doubts` matched a separate model.
- 300 real SIGTERMs during `fire_due_saving` with `io.save`, each followed by a restart. Every action began exactly once, and just those that were cut short were in doubt. Also real deadlines, slow saves, and an action that panics.
- Due times that a stoppage pushes past the year 9999, and the first and last times that there are. They survive restarts, and repeat no correction.
- Snapshots that were reformatted, reordered, given time zones or reached through a link, which all opened. Those that were doubled, or had a repeated key, a null stoppage log or a fraction of a cent, were refused.
- Several port calls in one `Map`, and 1,000 in tasks at once, a third of them cut off by a deadline. Memory stayed flat over 300,000 port calls, and over 300,000 removals.
- `stet release`, of the package and of a program that imports it. Both pass.

### For the owner to decide
Each of these could hurt a user. The worst is first, and the terms are as above.

1. **A shutdown during a slow save can lose an invoice that never began.** Each save takes 3 s, and SIGTERM or a deadline comes 0.2 s into the one before a cap invoice. That save lands, and the invoice doesn't begin. But the call then saves again, and runs out of time. After a restart the invoice is `:fired` and in doubt, and the 60,000 is never billed. With saves of 2 s it's sent. This isn't counted as a bug, since the limit of 5 s is stated and the loss is listed. But README.md says that "a shutdown loses nothing that hadn't begun", and rule 9 that it "stays due", and neither says that two saves have to fit in those 5 s.
2. **With plain `fire_due`, an action can begin after a SIGTERM, and be used up.** The first invoice is sent, and its action then computes for 0.5 s. The signal comes 0.2 s into the call. The second invoice still begins, is cut short at its first wait, and ends up `:fired` and in doubt. Stet only cancels a task at a wait, so this keeps to the letter of rule 9. With a deadline, or with `fire_due_saving` and `io.save`, the second invoice stayed due.
3. **One acknowledgment can clear a lost send that nobody has seen.** A settlement of 28,000 is corrected to 13,000, which fails and is listed. While the desk sends that by hand, a correction to 8,000 fails too, and `doubts` looks just the same. The desk acknowledges, and nothing is left due or in doubt, though the charterer last heard 13,000. A doubt has no time or amount to tell the two apart.
4. **Nobody is alerted when laytime really runs out, once an early alert has been corrected.** The alert fires at hour 72. A strike from 50 to 150 is logged, and a correction at 150 moves it to 172. Nothing runs at 172, unless the caller has registered a new name.
5. **"100,000 alarms and stoppages still takes seconds at most", in the ticket on settlement, holds for `fire_due` but not for every call.** `fire_due_saving` took 5 s for 10,000 alarms, and was stopped after 150 s for 100,000. So was asking for each alarm's `status`, with 100,000 of each. Withdrawing 100,000 stoppages took about a minute, and with that many logged, 100 failing actions took 10 s. No real port call is near these sizes.
