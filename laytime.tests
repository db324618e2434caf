import runs
import ./hours { hour, stopped }

// Stands for whatever a chartering system sends.
port Outbox {
  send(line: Text)
}

shared type FakeOutbox { lines: List<Text> = [] }

FakeOutbox is Outbox {
  fn send(edit self, line: Text) { @lines.push(line) }
}

with Outbox = FakeOutbox {}

fn hours(time: Moment) -> Int { (time - hour(0)) / 1h }

fn announce(firing: Firing) { Outbox.send("{firing.name} at {hours(firing.due)}") }

// If nothing stops the clock, "alert" is due at hour 82 and "invoice" at hour 142.
fn berthed() -> Alarms {
  var alarms = Alarms.new(Terms { allowed: 72h, daily_rate: 24_000, cap: 60_000 })
  alarms.register("invoice", :cap, announce)
  alarms.register("alert", :expiry, announce)
  alarms.sheet.notice = hour(10)
  alarms
}

test "each action fires once, when its time comes" {
  runs.keeping(() => {
    var alarms = berthed()
    alarms.fire_due(hour(82) - 1us)
    expect Outbox.lines == [] and alarms.next_due(hour(10)) == hour(82)
    alarms.fire_due(hour(82))
    alarms.fire_due(hour(83))
    expect Outbox.lines == ["alert at 82"] and alarms.next_due(hour(83)) == hour(142)
    expect alarms.has_fired("alert") and not alarms.has_fired("invoice")
    alarms.fire_due(hour(142))
    expect Outbox.lines == ["alert at 82", "invoice at 142"] and alarms.next_due(hour(142)) is none
  })
}

test "a stoppage that's logged late reschedules every pending action" {
  runs.keeping(() => {
    var alarms = berthed()
    alarms.sheet.log_stoppage("rain", stopped(20, 30))
    alarms.fire_due(hour(91))
    expect Outbox.lines == [] and alarms.next_due(hour(91)) == hour(92)
    expect alarms.next_due(hour(200)) == hour(200)
    alarms.fire_due(hour(200))
    expect Outbox.lines == ["alert at 92", "invoice at 152"]
  })
}

test "an action that's registered late fires, and is told the demurrage so far" {
  runs.keeping(() => {
    var alarms = berthed()
    alarms.fire_due(hour(100))
    alarms.register("broker", :expiry, firing => Outbox.send("{firing.demurrage} so far"))
    alarms.fire_due(hour(100))
    expect Outbox.lines == ["alert at 82", "18000.00 so far"]
  })
}

test "a name can't be registered twice" {
  runs.keeping(() => {
    var alarms = berthed()
    expect alarms.register("alert", :cap, announce) fails NameTaken { name: "alert" }
    expect alarms.next_due(hour(0)) == hour(82)
  })
}

test "an action that fails is reported, isn't run again, and doesn't lose the others" {
  runs.keeping(() => {
    var alarms = berthed()
    alarms.register("fax", :expiry, firing => {
      announce(firing)
      fail error.other("the line dropped")
    })

    expect alarms.fire_due(hour(200)) fails ActionFailed { name: "fax", .. }
    expect alarms.next_due(hour(200)) == hour(200)
    alarms.fire_due(hour(200))
    expect Outbox.lines == ["alert at 82", "fax at 82", "invoice at 142"]
  })
}
