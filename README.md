# laytime
A Stet package that runs your actions when a ship's laytime runs out, or its demurrage reaches the cap. A stoppage that's logged late reschedules every pending action. One that has already fired doesn't fire again, and its correction is queued instead.

Add it with `stet add DIR desk/laytime`.

```stet
import desk/laytime { Alarms, Stoppage, Terms }
import runs

fn main() {
  // Actions are later functions, which last as long as this call.
  runs.keeping(() => {
    now = Clock.now()
    var alarms = Alarms.new(Terms { allowed: 72h, daily_rate: 24_000, cap: 60_000 })
    alarms.register(
      "owner's alert",
      :expiry,
      firing => Console.print("Laytime ran out, and {firing.demurrage} is owed."),
      shift => Console.print("Correction: {shift.demurrage} is owed."),
    )

    alarms.sheet.notice = now - 80h
    alarms.fire_due(now)  // Laytime ran out, and 8000.00 is owed.

    alarms.sheet.log_stoppage("rain", Stoppage { from: now - 50h, until: now - 45h })
    alarms.fire_due(now)  // Correction: 3000.00 is owed.
  })
}
```

demo/main.stet replays a longer port call.

## Using it
Keep one `Alarms` for each port call. It reads no clock and starts no task, so call `fire_due` after each change, and again when `next_due` comes.

| Call | What it does |
|-|-|
| `register(name, trigger, action, correction)` | Adds an alarm for `:expiry` or `:cap`. Both functions may use ports, wait, and fail with an `error.Error`. |
| `fire_due(now)` | Runs the actions that are due and the corrections that are queued. |
| `next_due(now)` | Says when there's next something to run, or none if that waits on the sheet. |
| `status(name)` | Returns `:pending(time)`, `:fired` or `:correction_queued`. |
| `sheet.notice`, `sheet.completion` | Set these to when notice of readiness was given, and when the cargo work ended. |
| `sheet.log_stoppage(reference, stoppage)` | Logs a stoppage, or amends the one with that reference. Leave out `until` while it's going on. |
| `sheet.withdraw_stoppage(reference)` | Takes one back. |
| `sheet.expiry()`, `cap_time()`, `laytime_used(at)`, `demurrage(at)` | Work out the times and amounts. |

- Demurrage is pro rata, rounded down to the cent. Stoppages pause it, unless the terms say `is_always_on_demurrage: true`.
- If a correction moves a time into the future, nothing runs when that time comes. To act then, register an alarm with a new name.
- If an action or a correction fails, `fire_due` stops with `ActionFailed`, and the next call runs the rest. The one that failed isn't run again, as it may have done its work, so put any retries inside it.

### Restarts
`fire_due` only remembers in memory. If your program may restart during a port call, save as you fire:

```stet
alarms.fire_due_saving(now, snapshot => io.save("call.json", json.encode(snapshot)))
```

After the restart, resume, and then register the same alarms under the same names:

```stet
snapshot = json.decode<laytime.Snapshot>(io.read("call.json"))
if snapshot.unconfirmed is some(name) { Log.line("check whether {name} was sent") }
var alarms = Alarms.resume(snapshot)
```

A firing is saved before it runs, so a crash can't repeat it, but can lose it. `unconfirmed` names the alarm that's in doubt. Only one process should run a port call's alarms at a time.

## What's proved
- The time that counts is exactly the microseconds between notice and completion that no stoppage covers. So overlaps count once, and time before notice never does.
- Demurrage is the daily rate for the time since expiry that counts. It's nothing before expiry, and never exceeds the cap.
- No action fires before its time by the sheet as it stands, and the `now` that you pass.
- An `Alarms` never fires an action twice, or one that had fired in the snapshot that it resumed.
- A correction runs only for an action that has fired and whose time has moved. It's given the old time and the new one.
- When `fire_due` succeeds, every action that's due has fired, and every correction has run. `next_due` is the first time at which there's more to do.

## What's only tested
The order of firing, `register`, `status`, and the rest of what an action or a correction is told. Generated port calls are compared with a model that counts hour by hour. Saving snapshots and reading them back are tested too, with simulated crashes and lost replies.
