import runs
import tasks
import ./helpers { hour, line, stopped, usual }

// Stands for whatever a chartering system sends.
port Outbox {
  send(line: Text)
}

shared type FakeOutbox { lines: List<Text> = [] }

FakeOutbox is Outbox {
  fn send(edit self, line: Text) { @lines.push(line) }
}

with Outbox = FakeOutbox {}

fn hours(time: Moment) -> Int { (time - hour(0)) / 1h }

fn announce(firing: Firing) { Outbox.send("{firing.name} at {hours(firing.due)}") }

fn announce_and_fail(firing: Firing) {
  announce(firing)
  fail error.other("the line dropped")
}

fn retract(shift: Shift) {
  Outbox.send("{shift.name} from {hours_or_never(shift.was_due)} to {hours_or_never(shift.due)}")
}

fn retract_and_fail(shift: Shift) {
  retract(shift)
  fail error.other("the line dropped")
}

fn hours_or_never(time: Moment?) -> Text { time.map(known => "{hours(known)}") else "never" }

// If nothing stops the clock, "alert" is due at hour 82 and "invoice" at hour 142.
fn with_notice_at_ten() -> Alarms {
  var alarms = Alarms.new(usual)
  alarms.register("invoice", :cap, announce, retract)
  alarms.register("alert", :expiry, announce, retract)
  alarms.sheet.notice = hour(10)
  alarms
}

test "each action fires once, when its time comes" {
  runs.keeping(() => {
    var alarms = with_notice_at_ten()
    alarms.fire_due(hour(82) - 1us)
    expect Outbox.lines == [] and alarms.next_due(hour(10)) == hour(82)
    alarms.fire_due(hour(82))
    alarms.fire_due(hour(83))
    expect Outbox.lines == ["alert at 82"] and alarms.next_due(hour(83)) == hour(142)
    expect alarms.status("alert") == :fired and alarms.status("invoice") == :pending(hour(142))
    alarms.fire_due(hour(142))
    expect Outbox.lines == ["alert at 82", "invoice at 142"] and alarms.next_due(hour(142)) is none
  })
}

test "a stoppage that's logged late reschedules every pending action" {
  runs.keeping(() => {
    var alarms = with_notice_at_ten()
    alarms.sheet.log_stoppage("rain", stopped(20, 30))
    alarms.fire_due(hour(91))
    expect Outbox.lines == [] and alarms.next_due(hour(91)) == hour(92)
    expect alarms.next_due(hour(200)) == hour(200)
    alarms.fire_due(hour(200))
    expect Outbox.lines == ["alert at 92", "invoice at 152"]
  })
}

test "an action that's registered late fires, and is told the demurrage so far" {
  runs.keeping(() => {
    var alarms = with_notice_at_ten()
    alarms.fire_due(hour(100))
    alarms.register("broker", :expiry, firing => Outbox.send("{firing.demurrage} so far"), retract)
    alarms.fire_due(hour(100))
    expect Outbox.lines == ["alert at 82", "18000.00 so far"]
  })
}

test "an invoice and its credit note are told the trigger, the times, the amounts and the statement" {
  runs.keeping(() => {
    var alarms = with_notice_at_ten()
    alarms.register(
      "bill",
      :cap,
      firing => {
        expect firing == Firing {
          name: "bill",
          trigger: :cap,
          due: hour(142),
          now: hour(143),
          demurrage: 60_000,
          despatch: 0,
          statement: Frozen.of(Statement {
            laytime_used: 72h,
            demurrage: 60_000,
            despatch: 0,
            lines: [line(:laytime, 10, 82), line(:demurrage, 82, 143)],
          }),
        }

        Outbox.send("invoice")
      },
      shift => {
        expect shift == Shift {
          name: "bill",
          trigger: :cap,
          was_due: hour(142),
          due: hour(152),
          now: hour(145),
          demurrage: 53_000,
          despatch: 0,
          statement: Frozen.of(Statement {
            laytime_used: 72h,
            demurrage: 53_000,
            despatch: 0,
            lines: [
              line(:laytime, 10, 20),
              line(:stopped, 20, 30, ["rain"]),
              line(:laytime, 30, 92),
              line(:demurrage, 92, 145),
            ],
          }),
        }

        Outbox.send("credit note")
      },
    )

    alarms.fire_due(hour(143))
    alarms.sheet.log_stoppage("rain", stopped(20, 30))
    alarms.fire_due(hour(145))
    expect Outbox.lines.has("invoice") and Outbox.lines.has("credit note")
  })
}

test "a name can't be registered twice" {
  runs.keeping(() => {
    var alarms = with_notice_at_ten()
    expect alarms.register("alert", :cap, announce, retract) fails NameTaken { name: "alert" }
    expect alarms.next_due(hour(0)) == hour(82)
  })
}

test "an action that fails is reported, isn't run again, and doesn't lose the others" {
  runs.keeping(() => {
    var alarms = with_notice_at_ten()
    alarms.register("fax", :expiry, announce_and_fail, retract)
    expect alarms.fire_due(hour(200)) fails ActionFailed { name: "fax", is_correction: false, .. }
    expect alarms.next_due(hour(200)) == hour(200)
    alarms.fire_due(hour(200))
    expect Outbox.lines == ["alert at 82", "fax at 82", "invoice at 142"]
  })
}

test "an action that has fired is corrected, and doesn't fire again at its new time" {
  runs.keeping(() => {
    var alarms = with_notice_at_ten()
    alarms.fire_due(hour(85))
    alarms.sheet.log_stoppage("rain", stopped(20, 30))
    expect alarms.status("alert") == :correction_queued and alarms.next_due(hour(86)) == hour(86)
    alarms.fire_due(hour(86))
    expect alarms.status("alert") == :fired and alarms.next_due(hour(86)) == hour(152)
    alarms.fire_due(hour(152))
    expect Outbox.lines == ["alert at 82", "alert from 82 to 92", "invoice at 152"]
  })
}

test "only an action whose time has moved is corrected" {
  runs.keeping(() => {
    var alarms = with_notice_at_ten()
    alarms.fire_due(hour(200))
    alarms.sheet.log_stoppage("before notice", stopped(0, 10))
    alarms.sheet.log_stoppage("after expiry", stopped(100, 105))
    alarms.fire_due(hour(200))
    expect Outbox.lines[2..] == ["invoice from 142 to 147"]
  })
}

test "shifts that are queued together make one correction, or none if they cancel out" {
  runs.keeping(() => {
    var alarms = with_notice_at_ten()
    alarms.fire_due(hour(85))
    alarms.sheet.log_stoppage("rain", stopped(20, 30))
    alarms.sheet.withdraw_stoppage("rain")
    alarms.fire_due(hour(85))
    alarms.sheet.log_stoppage("wind", stopped(20, 22))
    alarms.sheet.log_stoppage("swell", stopped(21, 25))
    alarms.fire_due(hour(85))
    expect Outbox.lines == ["alert at 82", "alert from 82 to 87"]
  })
}

test "a time can go out of sight, and come back" {
  runs.keeping(() => {
    var alarms = with_notice_at_ten()
    alarms.fire_due(hour(85))
    alarms.sheet.log_stoppage("strike", Stoppage { from: hour(80) })
    alarms.fire_due(hour(86))
    alarms.sheet.log_stoppage("strike", stopped(80, 90))
    alarms.fire_due(hour(95))
    expect Outbox.lines == ["alert at 82", "alert from 82 to never", "alert from never to 92"]
  })
}

test "an invoice is corrected for each late stoppage, even once the cap is out of sight" {
  runs.keeping(() => {
    var alarms = with_notice_at_ten()
    alarms.register(
      "bill",
      :cap,
      firing => Outbox.send("pay {firing.demurrage}"),
      shift => Outbox.send("pay {shift.demurrage}"),
    )

    alarms.fire_due(hour(142))
    alarms.sheet.completion = hour(150)
    alarms.sheet.log_stoppage("rain", stopped(20, 30))
    alarms.fire_due(hour(200))
    alarms.sheet.log_stoppage("swell", stopped(40, 60))
    alarms.fire_due(hour(201))
    expect Outbox.lines.filter(line => line.starts_with("pay"))
      == ["pay 60000.00", "pay 58000.00", "pay 38000.00"]
  })
}

test "a correction that fails is reported, and isn't run again" {
  runs.keeping(() => {
    var alarms = with_notice_at_ten()
    alarms.register("fax", :expiry, announce, retract_and_fail)
    alarms.fire_due(hour(85))
    alarms.sheet.log_stoppage("rain", stopped(20, 30))
    expect alarms.fire_due(hour(85)) fails ActionFailed { name: "fax", is_correction: true, .. }
    alarms.fire_due(hour(85))
    expect alarms.status("fax") == :fired
    expect Outbox.lines[2..] == ["alert from 82 to 92", "fax from 82 to 92"]
  })
}

test "a failure says what it's about" {
  cause = error.new(409, "already paid")
  expect "{ActionFailed { name: "fax", is_correction: false, cause }}"
    == "the action of alarm fax failed: {cause}"
  expect "{ActionFailed { name: "fax", is_correction: true, cause }}"
    == "the correction of alarm fax failed: {cause}"
  expect "{Canceled {}}" == "the task was canceled, and the alarms that hadn't run are still due"
  expect "{NameTaken { name: "fax" }}" == "there's already an alarm named fax"
  expect "{AlreadyFired { name: "fax" }}"
    == "the alarm named fax has already fired, so a new name is needed"
  expect "{NotRegistered { name: "fax" }}" == "there's no alarm named fax"
  expect "{NotInDoubt { name: "fax" }}" == "nothing is in doubt for an alarm named fax"
}

test "a loop that sleeps until each time fires on time, with actions that wait" {
  runs.keeping(() => {
    start = Clock.now()
    var alarms = Alarms.new(usual)
    alarms.sheet.notice = start
    for trigger in Trigger.all {
      alarms.register(trigger.name, trigger, firing => {
        _ = tasks.sleep(2h)
        Outbox.send("{firing.name} sent at {(Clock.now() - start) / 1h}")
      }, retract)
    }

    while alarms.next_due(Clock.now()) is some(due) {
      _ = tasks.sleep(due - Clock.now())
      alarms.fire_due(Clock.now())
    }

    expect Outbox.lines == ["expiry sent at 74", "cap sent at 134"]
  })
}
