# laytime
A Stet package that runs your actions when a ship's laytime runs out, its demurrage reaches the cap, or its account is settled at completion. A stoppage that's logged late reschedules every pending action. One that has already fired doesn't fire again, and its correction is queued instead.

Add it with `stet add DIR desk/laytime`, and put `may use tasks` below its entry in package.stet. It needs that only to let a cancel arrive, and to see whether one has.

```stet
import desk/laytime { Alarms, Stoppage, Terms }
import runs

fn main() {
  // Actions are later functions, which last as long as this call.
  runs.keeping(() => {
    now = Clock.now()
    var alarms = Alarms.new(Terms { allowed: 72h, daily_rate: 24_000, cap: 60_000 })
    alarms.register(
      "owner's alert",
      :expiry,
      firing => Console.print("Laytime ran out, and {firing.demurrage} is owed."),
      shift => Console.print("Correction: {shift.demurrage} is owed."),
    )

    alarms.sheet.notice = now - 80h
    alarms.fire_due(now)  // Laytime ran out, and 8000.00 is owed.

    alarms.sheet.log_stoppage("rain", Stoppage { from: now - 50h, until: now - 45h })
    alarms.fire_due(now)  // Correction: 3000.00 is owed.
  })
}
```

demo/main.stet replays a longer port call.

## Using it
Keep one `Alarms` for each port call. It reads no clock and starts no task, so call `fire_due` after each change, and again when `next_due` comes.

| Call | What it does |
|-|-|
| `register(name, trigger, action, correction)` | Adds an alarm for `:expiry`, `:cap` or `:settlement`. Both functions may use ports, wait, and fail with an `error.Error`. It fails with `NameTaken` if the name is in use, and with `AlreadyFired` if it's used up. |
| `remove(name)` | Takes an alarm back, so that none of its functions runs. It fails with `NotRegistered` if there's none of that name. |
| `is_removed(name)` | Says whether that name was removed, and hasn't been registered since. |
| `fire_due(now)` | Runs the actions and follow-ups that are due, and the corrections that are queued. |
| `next_due(now)` | Says when there's next something to run, or none if that waits on the sheet. |
| `status(name)` | Returns `:pending(time)`, `:fired`, `:correction_queued` or `:follow_up(time)`. |
| `doubts` | Lists the sends that may have been lost, oldest first. Each has the alarm's `name`, a `send` of `:action` or `:correction`, and what was `given`: the time it was fired `at`, the `demurrage` and the `despatch`. |
| `acknowledge(name)` | Clears that alarm's oldest doubt, and runs nothing. It fails with `NotInDoubt` if there are none. |
| `sheet.notice`, `sheet.completion` | Set these to when notice of readiness was given, and when the cargo work ended. |
| `sheet.log_stoppage(reference, stoppage)` | Logs a stoppage, or replaces the one with that reference, so give each its own. Leave out `until` while it's going on. |
| `sheet.withdraw_stoppage(reference)` | Takes one back. |
| `sheet.expiry()`, `cap_time()`, `settlement_time()`, `laytime_used(at)`, `demurrage(at)`, `despatch(at)` | Work out the times and amounts. |
| `sheet.statement(at)` | Gives the laytime statement as of any moment. |

- New terms take a new sheet, so copy the notice, the completion and the stoppages to it. Otherwise the next call corrects by an empty sheet, and saves that over the stoppage log.
- Demurrage is pro rata, rounded down to the cent. Stoppages pause it, unless the terms say `is_always_on_demurrage: true`.
- Despatch is owed to the charterer for the allowed laytime that's unused at completion, at the terms' daily `despatch_rate`, which is 0 if left out. It's pro rata, rounded down to the cent, and the cap doesn't limit it. If it's too large to hold, it's the largest amount. It's 0 until the *settlement time*, which is the completion. There's no such time while notice or completion is missing, or if completion is before notice.
- An action is corrected when its time moves. If that leaves the cap out of sight, as when the ship turns out to have finished first, a cap action is corrected again each time that the final demurrage changes. Both `was_due` and `due` are then none.
- An expiry action isn't corrected if only the amount changes. In the example above, rain after expiry would lower the 8000.00 with no correction. So take amounts to bill from a settlement or a cap action, or from the sheet.
- A correction gives the amounts so far. If a cap action's gave less than the final demurrage, which is what it comes to in the end by the sheet as it stands, one more correction follows as soon as that has accrued. This *follow-up* gives the final amount, and its `was_due` and `due` are the same: the cap's time, or none. It moves with the sheet, and is saved, canceled and allowed to fail like any correction.
- The action itself never runs again, and an expiry action has no follow-up. To act at a new time of expiry, register an alarm with a new name.
- If an action or a correction fails, `fire_due` stops with `ActionFailed`, and the next call runs the rest. The one that failed isn't run again, as it may have done its work, so put any retries inside it.
- Each send that fails gets its own entry in `doubts`, which stays until you acknowledge it. That holds nothing up, so the correction of a lost invoice still goes out.
- If the task is canceled or past its deadline, `fire_due` fails with `Canceled` before it begins another action or correction, and the rest stay due (for the limit with slow saves, see Restarts). One that's already running is cut short and isn't run again, and joins `doubts` if it fails. So put a send that has to finish inside `as_cleanup`.
- Your other tasks get eight turns before each send, so a signal that cancels your work stops the next one even if nothing else waits. That's enough for `until_signal`, a `race`, or a few tasks that pass the word on. A signal in the last millisecond or so before a send can still be too late, and then cuts it short.

### Removing an alarm
`remove` works whatever the alarm's trigger and status, and runs and saves nothing. From then on the alarm has no status, `next_due` leaves it out, and its action, corrections and follow-ups don't run, even if they're overdue. The other alarms keep their order.

To put right a wrong trigger or recipient, remove the alarm and register its name again. Only the new functions are used, and it counts as the latest to be registered.

**If its action has already fired, even if that failed, use a new name to send it afresh.** No name fires twice, so registering the old one fails with `AlreadyFired` for every trigger, and changes nothing. Its `doubts` stay until you acknowledge them.

A name `is_removed` until it's successfully registered again. Every snapshot has those names, so call `fire_due_saving` after `remove` to make it last through a restart.

### Settlement
A `:settlement` alarm fires at the settlement time, and is told the `demurrage` and the `despatch`, even if both are 0. Within one call, it runs after the alarms for expiry and the cap. It's saved, canceled and put in doubt like any other.

**Amounts are totals. A cap invoice is part of the settlement, and mustn't be billed on top of it.** In the same way, a correction's amounts replace the ones before.

- If its time moves after it has fired, it's corrected at once, with the amounts so far.
- If its time hasn't moved, but either amount at completion differs from what its owner was last given, a follow-up gives both. That's due at the completion, so at once if that has passed, and its `was_due` and `due` are the same.
- Nothing else corrects it. So while it has no time, a change in the amounts sends nothing.

### The statement
A `Statement` has the `laytime_used`, the `demurrage`, the `despatch` and the `lines` that back them. Every action and correction, of any trigger, is given the one as of `now`, as in `firing.statement.lines`. It's a `Frozen` that they share, and `.value` is the whole `Statement`.

- The lines run in order from notice to the statement's moment, or to completion if that's earlier. There are none if that's no time at all, or there's no notice.
- Each `Line` has a `from`, an `until` and a `kind` of `:laytime`, `:stopped` or `:demurrage`. None is empty, and neighbors differ in kind.
- A stopped line's `causes` give the `reference` and `reason` of each stoppage that covers any of it, ordered by the stoppage's own start, and then by reference.
- Demurrage lines go on past the cap. Under `is_always_on_demurrage`, all the time after expiry is demurrage.
- A change in the lines alone corrects nothing.

### Restarts
`fire_due` only remembers in memory. If your program may restart during a port call, save as you fire:

```stet
alarms.fire_due_saving(now, snapshot => io.save("call.json", json.encode(snapshot)))
```

After the restart, resume, and then register the same alarms under the same names, leaving out those that were removed:

```stet
var alarms = Alarms.resume(json.decode_saved<laytime.Snapshot>(io.read("call.json")))
for (name, trigger) in [("invoice", Trigger.cap), ("final", Trigger.settlement)] {
  if not alarms.is_removed(name) { alarms.register(name, trigger, send_bill, send_correction) }
}

for doubt in alarms.doubts { Log.line("check whether {doubt.name} was sent ({doubt.send})") }
```

A firing is saved before it runs, so a crash can't repeat it, but can lose it. The snapshot's `unconfirmed` names that alarm, and resuming adds the send to `doubts`, with its time and amounts. Every snapshot has the doubts as they stand, so call `fire_due_saving` after `acknowledge` to save that.
- A name that had fired carries on as fired. For another trigger, it's refused with `AlreadyFired`.
- Read with `decode_saved`. It refuses a field that it doesn't know, where `decode` would skip it and could lose the stoppage log.
- Only one process should run a port call's alarms at a time.
- Your save has to be durable when it returns, and one that failed mustn't land after a later one, or a restart could resume from an old snapshot.
- Saving gets 5 s in all past a cancel or a deadline. **Unless two saves fit in those 5 s, a send that hadn't begun may be in doubt after the restart, instead of staying due.** The first save records the send, and the second takes that back. So saves of 2 s are safe, but saves of 3 s can lose an invoice.
- Snapshots from before removals were saved still open. No name in them is removed, and their doubts have no time or amounts, so `given` is none.
- Snapshots from before despatch still open, with a `despatch_rate` of 0.
- Snapshots from before follow-ups and doubts still open. Their unconfirmed name joins `doubts` with a `send` of `:unknown`. They don't say what amount was last given. So a correction that was sent back then has no follow-up, and you should check those invoices against `sheet.demurrage`.

## What's proved
The times and amounts:
- The time that counts is exactly the time between notice and completion that no stoppage covers. So overlaps count once, and time before notice never does.
- Demurrage is the daily rate for the time that counts after expiry, or under `is_always_on_demurrage`, for all the time from expiry to completion. It's nothing before expiry, and never exceeds the cap or the final demurrage.
- Despatch is the despatch rate for the laytime that's unused at completion, up to the largest amount, and is nothing until the settlement time. Demurrage and despatch are never both owed.
- A statement has the sheet's figures. Its lines run from notice to its moment or the completion, with no gap or overlap. None is empty, neighbors differ in kind, and each moment is in a line of the right kind.
- Its laytime lines add up to the laytime used, and its demurrage lines, priced and capped, to the demurrage. Which stoppages a line names is only tested.

**The rules below say what an alarm was told, and not what reached anyone.** A *send* is one run of an action or a correction. An alarm counts as told even if the send failed or was lost in a crash, so watch `doubts`. And an alarm is known only by its name. If you register a name for a new recipient after a restart, what went to the old one still counts, and the new one may never be told anything.

Firing:
- No action fires before its time, by the sheet as it stands and the `now` that you pass.
- An `Alarms` never fires an action twice under one name, even if it failed, was removed, or had fired in the snapshot that was resumed.
- Each send is told its alarm's name and trigger, the right times, and the demurrage, the despatch and the statement as of `now`. For an action that waits for the cap, the demurrage is the cap exactly.
- When `fire_due` succeeds, every send that's due for a registered alarm has run. It fails only if a send does, or with `Canceled`.
- `next_due` is the first time at which there's more to do, and `status` agrees with the sheet.

Corrections:
- An alarm is corrected only after it has fired, and only once for each change. Apart from a follow-up, that takes a move in its time or, for the cap, a final demurrage that has changed or that an older snapshot left out.
- A cap alarm is followed up only if it was last told less than the final demurrage, and only once that has accrued.
- A settlement alarm is followed up only if it was last told other amounts than those at completion, and only once the settlement time has come.
- A follow-up gives the final amounts, with `was_due` and `due` the same. An expiry alarm has none.
- Once the final demurrage has accrued and `fire_due` succeeds, each registered cap alarm that has fired was last told that amount, unless an older snapshot doesn't say what it was told.
- Once the settlement time has come and `fire_due` succeeds, each registered settlement alarm has fired, and was last told exactly the demurrage and the despatch that are owed.

Registering and removing:
- `register` fails with `NameTaken` just when the name is registered. Otherwise it fails with `AlreadyFired` just when the name has fired, and is removed or had another trigger. A refusal changes nothing. Nothing but `remove` drops or replaces an alarm.
- `remove` takes away just the alarm that's named, and keeps the others in their order of registration. It runs and saves nothing, and leaves the sheet, the doubts and the record of what was sent as they were. It fails only if the name isn't registered, and then changes nothing.
- A removed alarm stays away until it's registered again. Meanwhile nothing runs for it, it has no status, and `next_due` leaves it out.
- A name `is_removed` from when it's removed until it's successfully registered again. If it had fired, that's for good.

Doubts:
- A send that fails goes on the end of `doubts`, as a new entry with the time and the amounts that it was given. Firing changes the list in no other way.
- Only `acknowledge` takes a doubt off the list. It takes just that alarm's oldest, changes nothing else, runs nothing, and fails only if there are none.

Saving, with `fire_due_saving`:
- All of the above holds, except that it also fails if a save does.
- Each snapshot has the whole sheet, the doubts, the removed names, and what each alarm was last told.
- No send runs until a snapshot has been saved that records it, with its time and amounts, and names its alarm as `unconfirmed`. Only an alarm that was due is named. If the send fails, that call saves nothing more.
- When the call succeeds, the last snapshot is up to date, and has no `unconfirmed`.
- `resume` keeps a snapshot's removed names and its doubts, and adds its unconfirmed send as one more.

### Where the proofs stop
- A proof can't count the calls of a later function. So the rules in laytime.stet are about the helpers `fire`, `correct` and `store`, and proved.stet shows that each calls the function that it's handed exactly once. That they're handed the alarm's own function, or your `save`, and that nothing else calls those, is only tested.
- Each proof is about one call, on one `Alarms`, in a task that isn't canceled. None covers what your own functions do, or two `Alarms` that resume the same snapshot.
- They end at the `Snapshot` that your `save` is given, and begin again at the one that `resume` is given.

## What's only tested
- The order of firing, which alarm a failure names, and the wording of failures.
- The `causes` of a statement's lines, and their order.
- That a snapshot reads back from JSON as it was, and that whole runs repeat nothing, lose no stoppage and end with every lost send in doubt, with simulated crashes and lost replies.
- That over a whole run of late reports and restarts, the final amount is billed once, as soon as it has accrued, and no settlement repeats the one before.
- That over a whole run of removals, whoever is registered is sent the action before any correction, and that a name removed after it fired stays silent through restarts.
- That a new stoppage never brings a time forward, raises the demurrage or lowers the despatch.
- That `Canceled` comes only in a canceled task, that nothing begins in one, and that whatever hadn't begun isn't in doubt and is sent later, even after a restart, as long as two saves fit in 5 s. Real SIGTERMs are tried too, during sends that never wait.
- That the compiler refuses to copy an `Alarms` or to edit its doubts or removed names, and that `fire_due` handles 100,000 alarms and stoppages. `fire_due_saving` saves the whole port call for each alarm that it runs, so thousands take seconds. Each `remove` passes over all the alarms, and each `acknowledge` over all the doubts, so tens of thousands of either take seconds too.

Generated port calls, with failures, removals and restarts, are also compared with a model that counts hour by hour.

## What's checked at run time
The allowed time, both rates and the cap can't be negative. That's checked when `Terms` are made, unless the compiler can prove it. Reading a snapshot checks it too, and refuses a stoppage that ends before it starts.
