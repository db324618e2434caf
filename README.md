# laytime
This Stet package keeps the time sheet of a ship's call at a port, and runs your code when there's someone to alert or something to bill. Reports from a port often come days late. When one changes the times, the package reschedules whatever hasn't run, and sends a correction for whatever has. It never runs an action twice.

## The trade's words
A *charterer* hires a ship from its owner. Their contract, the *terms*, says how long loading or discharging may take, and who pays if it takes more time or less.

- *Laytime* is the time that's allowed for the work. *Expiry* is the moment when it runs out.
- *Notice of readiness* is the ship's word that it's ready for the work. It starts the clock, and no time before it counts.
- A *stoppage* is a period that doesn't count, such as rain or a strike. Stoppages that overlap count once.
- *Completion* is when the work ends. It stops the clock for good.
- *Demurrage* is what the charterer pays for the time that counts after expiry, at a daily rate and up to a *cap*. The *final demurrage* is what that comes to in the end, by the sheet as it stands.
- *Despatch* is what the charterer earns, at another daily rate, for laytime that's unused at completion.
- *Settlement* is the closing of the account at completion, with demurrage, despatch or neither.

The package adds a few words. An *alarm* has a name, a *trigger* that it waits for (`:expiry`, `:cap` or `:settlement`), and two functions of yours. Its *action* runs once, when the trigger's time comes, and its *correction* runs if that has to be put right later. A *send* is one run of either. An alarm's *owner* is the system that registered it, and not the shipowner.

## A port call, from notice to settlement
In your project, run `stet add DIR desk/laytime`, where DIR is this folder, and put `may use tasks` below the new entry in package.stet. The package needs that only to notice when its task is canceled. Then save this as src/main.stet, and run `stet run src/main.stet`.

```stet
import desk/laytime { Alarms, Stoppage, Terms }
import runs

fn main() {
  // The alarms can keep your functions for as long as this call lasts.
  runs.keeping(() => {
    terms = Terms { allowed: 72h, daily_rate: 24_000, cap: 60_000, despatch_rate: 12_000 }
    var alarms = Alarms.new(terms)
    alarms.register(
      "final account",
      :settlement,
      bill => Console.print("Settled: demurrage {bill.demurrage}, despatch {bill.despatch}"),
      bill => Console.print("Corrected: demurrage {bill.demurrage}, despatch {bill.despatch}"),
    )

    // The ship gives notice. Nothing is due yet.
    notice = Clock.now() - 120h
    alarms.sheet.notice = notice
    alarms.fire_due(notice)

    // The work takes 100 hours, which is 28 more than the terms allow.
    alarms.sheet.completion = notice + 100h
    alarms.fire_due(notice + 100h)

    // The next day, the port agent reports that rain had stopped the work for 15 hours.
    alarms.sheet.log_stoppage("rain", Stoppage { from: notice + 80h, until: notice + 95h })
    alarms.fire_due(notice + 120h)
  })
}
```

It prints:

```text
Settled: demurrage 28000.00, despatch 0.00
Corrected: demurrage 13000.00, despatch 0.00
```

Keep one `Alarms` for each port call. It reads no clock and starts no task, so call `fire_due` with the current time after each change, and again when `next_due` comes. demo/main.stet shows that loop, with alarms for expiry and the cap.

## The calls
| Call | What it does |
|-|-|
| `register(name, trigger, action, correction)` | It adds an alarm. Both functions may use ports, wait, and fail with an `error.Error`. It fails with `NameTaken` if the name is registered, or with `AlreadyFired` (see "Removing an alarm"). |
| `fire_due(now)` | It makes the sends that are due: for expiry, then the cap and then settlement, each in the order of registration. |
| `fire_due_saving(now, save)`, `Alarms.resume(snapshot)` | They do the same for a program that may restart (see "Restarts"). |
| `next_due(now)` | It says when there's next something to send, or none if that waits on the sheet. |
| `status(name)` | It returns `:pending(time)`, `:fired`, `:correction_queued` or `:follow_up(time)`, or none if the name isn't registered. |
| `remove(name)`, `is_removed(name)` | They take an alarm back, and say whether one was removed and hasn't been registered since. |
| `doubts`, `acknowledge(name)` | They list the sends that may have been lost, and clear one (see "When a send fails"). |
| `sheet.notice`, `sheet.completion` | You set these two times. |
| `sheet.log_stoppage(reference, stoppage)` | It logs a stoppage, unless that ends before it starts. Leave out `until` while it's going on. **It replaces any that has the same reference,** so give each its own. |
| `sheet.withdraw_stoppage(reference)` | It takes one back. |
| `sheet.expiry()`, `cap_time()`, `settlement_time()` | They work out each trigger's time. It's none while it's *out of sight*, as when there's no notice, a stoppage has no end, or the work finished first. |
| `sheet.laytime_used(at)`, `demurrage(at)`, `despatch(at)`, `statement(at)` | They work out the figures as of any moment. |

## The terms and the amounts
Both amounts are pro rata, and rounded down to the cent. Stoppages pause demurrage, unless the terms say `is_always_on_demurrage: true`. The `despatch_rate` is 0 if you leave it out. Despatch is 0 until the settlement, the cap doesn't limit it, and if it's too large to hold, it's the largest amount.

There's no settlement while notice or completion is missing. If completion is before notice, nothing counts and no action fires.

The allowed time, both rates and the cap can't be negative, which is checked when `Terms` are made. **New terms take a new sheet,** from `TimeSheet.new(terms)`, so copy the notice, the completion and the stoppages to it. Otherwise the next call corrects by an empty sheet, and saves that over your stoppage log.

Every send is given the `demurrage`, the `despatch` and the `statement` as of `now`. **Amounts are totals.** A correction's amounts replace the ones before, and a cap invoice is part of the settlement, so it mustn't be billed on top.

### The statement
A `Statement` has the `laytime_used`, both amounts, and the `lines` that back them. Sends share one as a `Frozen`, so read `firing.statement.lines`, or `.value` for all of it.

The lines run from notice to the statement's moment, or to completion if that's earlier. There are none if that's no time at all, or if there's no notice. Each has a `from`, an `until` and a `kind` of `:laytime`, `:stopped` or `:demurrage`. Demurrage lines go on past the cap, and under `is_always_on_demurrage` they cover all the time after expiry. A stopped line's `causes` give the `reference` and `reason` of each stoppage that covers any of it, ordered by the stoppage's own start and then by reference.

## Corrections
Once an action has fired, it's corrected whenever its time moves. The correction is told the time that it `was_due` and the time that it's now `due`, and either may be none. It gives the amounts so far, which may still be changing, so one more correction can be needed. That's a *follow-up*, which gives the final amounts, with `was_due` and `due` the same. It moves with the sheet, and is like any other correction in all that follows.

- **An expiry alarm** is corrected only when its time moves, and has no follow-up. **So don't bill from it:** rain after expiry lowers the demurrage with no correction. Bill from a settlement or a cap action, or from the sheet. To act at a new time of expiry, register an alarm with a new name.
- **A cap alarm** is also corrected each time that the final demurrage changes while the cap is out of sight, as when the ship turns out to have finished first. If it was last given less than the final demurrage, it's followed up as soon as that has accrued.
- **A settlement alarm** fires even if both amounts are 0. If its time hasn't moved, but an amount at completion differs from what it was last given, it's followed up at the completion, or at once if that has passed. While it has no time, a change in the amounts sends nothing.

A change in a statement's lines alone corrects nothing.

## When a send fails
`fire_due` stops with `ActionFailed`, and the next call runs the rest. The send that failed isn't run again, since it may have done its work, so put any retries inside it.

It gets its own entry at the end of `doubts`, with the alarm's `name`, a `send` of `:action` or `:correction`, and what was `given`: the time it was fired `at`, the `demurrage` and the `despatch`. **Watch that list,** because the package carries on as if the send had arrived, and so corrects even an invoice that was lost. `acknowledge` clears an alarm's oldest doubt, or fails with `NotInDoubt` if it has none.

## Removing an alarm
`remove` works whatever the alarm's status, and fails with `NotRegistered` if there's no such alarm. None of its functions runs after that, even if it's overdue, but its doubts stay listed.

To put right a wrong trigger or recipient, remove the alarm and register its name again. It then counts as the latest to be registered. **If its action has already fired, even if that failed, use a new name,** since the old one is refused with `AlreadyFired` for every trigger.

## Restarts
`fire_due` only remembers in memory. If your program may restart during a port call, save as you fire:

```stet
alarms.fire_due_saving(now, snapshot => io.save("call.json", json.encode(snapshot)))
```

A snapshot has the sheet, what has fired, the doubts and the removed names. Nothing else saves, so call this after `remove` and `acknowledge` too. After the restart, resume, and register the same alarms under the same names, leaving out those that were removed:

```stet
var alarms = Alarms.resume(json.decode_saved<laytime.Snapshot>(io.read("call.json")))
for (name, trigger) in [("invoice", Trigger.cap), ("final", Trigger.settlement)] {
  if not alarms.is_removed(name) { alarms.register(name, trigger, send_bill, send_correction) }
}

for doubt in alarms.doubts { Log.line("check whether {doubt.name} was sent ({doubt.send})") }
```

Each send is saved before it runs, so a crash can't repeat it, but can lose it. The snapshot's `unconfirmed` names that alarm, and resuming adds the send to `doubts`.

- A name that had fired carries on as fired, and is refused with `AlreadyFired` for another trigger. An alarm is known only by its name, so if you register it for a new recipient, they may never be told anything.
- Read with `decode_saved`. It refuses a field that it doesn't know, where `decode` would skip it and could lose the stoppage log. Negative terms and a stoppage that ends before it starts are refused too.
- Only one process should run a port call's alarms at a time.
- Your save has to be durable when it returns. One that failed mustn't land after a later one, or a restart could resume from an old snapshot.

Snapshots from earlier releases still open, but may say less. What they leave out is read like this:
- No name is removed, and the `despatch_rate` is 0.
- A doubt's `given` is none, and an unconfirmed name's `send` is `:unknown`.
- If one doesn't say what amount was last given, a correction that was sent back then has no follow-up. Check those invoices against `sheet.demurrage`.

## Shutting down
If the task is canceled or past its deadline, firing fails with `Canceled` before it begins another send, and the rest stay due. A send that's already running is cut short, isn't run again, and joins `doubts` if it fails. So put one that has to finish inside `as_cleanup`.

- Your other tasks get eight turns before each send, so that a signal can become a cancel even if nothing else waits. That's enough for `until_signal`, a `race`, or a few tasks that pass the word on. A signal that needs more turns, or comes in the last millisecond or so before a send, cuts that send short instead of stopping it.
- Saving gets 5 s in all past a cancel or a deadline. **Unless two saves fit in those 5 s, a send that hadn't begun may be in doubt after the restart, instead of staying due.** The first save records the send, and the second takes that back. So saves of 2 s are safe, but saves of 3 s can lose an invoice.

## Large port calls
`fire_due` handles 100,000 alarms and stoppages. `fire_due_saving` saves the whole port call for each send, so thousands of alarms take seconds. Each `remove` passes over all the alarms, and each `acknowledge` over all the doubts, so tens of thousands of either take seconds too.

## What's proved
These hold for every input, apart from the limits that follow the list.

- **Times and amounts.** The time that counts, each trigger's time, the demurrage and the despatch are as described above. Demurrage never exceeds the cap or the final demurrage, and the two amounts are never both owed.
- **Statements.** The lines have no gap or overlap, none is empty, neighbors differ in kind, and each moment is in a line of the right kind. They add up to the laytime used and, priced and capped, to the demurrage.
- **Firing.** No action fires before its time, by the sheet and the `now` that you pass, or twice under one name, even if it failed, was removed, or had fired in the snapshot that was resumed. Each send is told the right name, trigger, times, amounts and statement, and a cap action is told the cap exactly. A call that succeeds leaves nothing due, and one fails only if a send or a save does, or with `Canceled`. `next_due` and `status` agree with the sheet.
- **Corrections.** One is sent only for the reasons under "Corrections", or because an older snapshot or new terms left a cap alarm's amount unknown or too high, and only once for each change. Once its amounts are final and a call succeeds, each registered settlement alarm was last told what's owed. So was each registered cap alarm that has fired, unless an older snapshot doesn't say what it was told.
- **Registering and removing.** `register`, `remove` and `acknowledge` fail just when this page says, and then change nothing. Only `remove` drops an alarm, and it leaves the sheet, the doubts, and the other alarms and their order as they were. Nothing runs for a removed alarm, and one that had fired stays removed.
- **Doubts.** Each send that fails adds one doubt, with what it was given, and so does a resumed snapshot's unconfirmed send. Only `acknowledge` takes one away.
- **Saving.** No send runs until a snapshot that records it has been saved, and only a send that's due is recorded. If a send fails, that call saves nothing more. Each snapshot has all that "Restarts" lists, `resume` keeps it, and a call that succeeds ends with one that's up to date.

The proofs stop in these places:
- They say what an alarm was told, and not what reached anyone. A send that failed or was lost in a crash counts as told.
- Each is about one call, on one `Alarms`, in a task that isn't canceled. None covers what your own functions do, or two `Alarms` that resume the same snapshot.
- They end at the `Snapshot` that your `save` is given, and begin again at the one that `resume` is given.
- A proof can't count the calls of a function that an alarm keeps. So the claims are about the helpers `fire`, `correct` and `store`, and proved.stet shows that each calls the function that it's handed exactly once. That they're handed the alarm's own function, or your `save`, and that nothing else calls those, is only tested.

## What's only tested
- The order of firing, which alarm a failure names, the wording of failures, and the `causes` of a statement's lines are only tested.
- So is all of "Shutting down", with real SIGTERMs too, and that `Canceled` comes only in a canceled task.
- Snapshots are tested to read back from JSON, and older ones to open. With simulated crashes and lost replies, whole runs repeat nothing, lose no stoppage, and end with every lost send in doubt.
- Over generated runs of late reports, removals and restarts, the final amount is billed once and as soon as it has accrued, and no settlement repeats the one before. Whoever is registered gets the action before any correction, and a name that's removed after it fired stays silent. Such runs are also compared with a model that counts hour by hour.
- A new stoppage is tested never to bring a time forward, raise the demurrage or lower the despatch.
- Scripts run a port call of 100,000 alarms, and check that the compiler refuses to copy an `Alarms`, or to edit its doubts or removed names.

To run the proofs and the tests, use `stet prove --thorough` and `stet test --thorough --scripts`, and `sh slow/readme.sh` runs this page's first example. The public calls are in laytime.stet, and NOTES.md has the rules for rarer cases.
