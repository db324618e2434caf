// The desk can take an alarm back, but not what it has already sent.

import laytime { ActionFailed, Alarms, AlreadyFired, NameTaken, NotRegistered, Trigger }
import runs
import ../helpers { hour, lost, stopped }
import ./desk {
  Desk, FakeDesk, FakeStore, Store, alert_and_invoice, berthed, final_alone, register, restart,
  save, sent,
}

with Desk = FakeDesk {}, Store = FakeStore {}

test "a removed alarm has no status and doesn't fire, and the other still does" {
  runs.keeping(() => {
    var alarms = berthed(alert_and_invoice)
    alarms.remove("alert")
    expect alarms.status("alert") is none and alarms.next_due(hour(10)) == hour(132)
    alarms.fire_due(hour(72))
    expect sent() == []
    alarms.fire_due(hour(132))
    expect sent() == ["invoice 60000.00"]
  })
}

test "a wrong trigger is put right by registering the name again" {
  runs.keeping(() => {
    var alarms = berthed([])
    alarms.register("invoice", :expiry, _ => panic("it was removed"), _ => panic("it was removed"))
    alarms.fire_due(hour(10))
    alarms.remove("invoice")
    register(edit alarms, "invoice", :cap)
    expect alarms.status("invoice") == :pending(hour(132))
    alarms.fire_due(hour(72))
    expect sent() == []
    alarms.fire_due(hour(132))
    expect sent() == ["invoice 60000.00"]
  })
}

test "a name that's registered again fires last, and the others keep their order" {
  runs.keeping(() => {
    var alarms = berthed([("a", :expiry), ("b", :expiry), ("c", :expiry), ("d", :expiry)])
    alarms.remove("a")
    register(edit alarms, "a", :expiry)
    alarms.fire_due(hour(80))
    expect sent() == ["b 8000.00", "c 8000.00", "d 8000.00", "a 8000.00"]
  })
}

test "an overdue action doesn't run once it's removed" {
  runs.keeping(() => {
    var alarms = berthed([("alert", :expiry)])
    expect alarms.next_due(hour(80)) == hour(80)
    alarms.remove("alert")
    expect alarms.next_due(hour(80)) is none
    alarms.fire_due(hour(80))
    expect sent() == []
  })
}

test "a name that isn't registered can't be removed" {
  runs.keeping(() => {
    var alarms = berthed([("alert", :expiry), ("copy", :expiry)])
    expect alarms.remove("nobody") fails NotRegistered { name: "nobody" }
    alarms.remove("alert")
    expect alarms.remove("alert") fails NotRegistered { name: "alert" }
    expect alarms.status("copy") == :pending(hour(72))
  })
}

test "an account that's agreed by hand gets no more corrections" {
  runs.keeping(() => {
    var alarms = berthed([("final", :settlement), ("copy", :settlement)])
    alarms.sheet.completion = hour(100)
    alarms.fire_due(hour(100))
    alarms.sheet.log_stoppage("rain", stopped(80, 95))
    alarms.remove("final")
    alarms.fire_due(hour(120))
    expect sent() == ["final 28000.00", "copy 28000.00", "copy corrected to 13000.00"]
    expect alarms.next_due(hour(120)) is none
  })
}

test "a removed alarm stays away after a restart, and isn't in doubt" {
  runs.keeping(() => {
    var alarms = berthed(alert_and_invoice)
    alarms.remove("alert")
    alarms.fire_due_saving(hour(80), save)
    expect sent() == []

    alarms = restart([])
    for (name, trigger) in alert_and_invoice {
      if not alarms.is_removed(name) { register(edit alarms, name, trigger) }
    }

    alarms.fire_due_saving(hour(132), save)
    expect sent() == ["invoice 60000.00"] and alarms.doubts == [] and restart([]).doubts == []
  })
}

test "after a restart, a name that had fired only carries on for the same trigger" {
  runs.keeping(() => {
    var alarms = berthed([("invoice", :expiry)])
    alarms.fire_due_saving(hour(80), save)
    expect register(edit alarms, "invoice", each(Trigger.all)) fails NameTaken { name: "invoice" }

    alarms = restart([])
    expect not alarms.is_removed("invoice")
    expect register(edit alarms, "invoice", :cap) fails AlreadyFired { name: "invoice" }
    register(edit alarms, "invoice", :expiry)
    alarms.fire_due(hour(81))
    expect sent() == ["invoice 8000.00"]
  })
}

test "an invoice that has gone out on the wrong trigger needs a new name" {
  runs.keeping(() => {
    var alarms = berthed([("invoice", :expiry)])
    alarms.fire_due(hour(72))
    alarms.remove("invoice")
    expect register(edit alarms, "invoice", :cap) fails AlreadyFired { name: "invoice" }
    expect alarms.status("invoice") is none
    register(edit alarms, "second invoice", :cap)
    alarms.fire_due(hour(132))
    expect sent() == ["invoice 0.00", "second invoice 60000.00"]
  })
}

test "a removed alarm's send stays in doubt until it's acknowledged" {
  runs.keeping(() => {
    listed = [lost("fax", :action, 72, 0)]
    var alarms = berthed([])
    register(edit alarms, "fax", :expiry, failing: :action)
    expect alarms.fire_due(hour(72)) fails ActionFailed { name: "fax", .. }
    alarms.remove("fax")
    alarms.fire_due_saving(hour(73), save)
    expect alarms.doubts == listed and restart([]).doubts == listed
    alarms.acknowledge("fax")
    expect alarms.doubts == []
  })
}

test "an invoice that failed can't be sent again under its name, and is listed with its amount" {
  runs.keeping(() => {
    var alarms = berthed([])
    register(edit alarms, "invoice", :cap, failing: :action)
    expect alarms.fire_due(hour(132)) fails ActionFailed { name: "invoice", .. }
    alarms.remove("invoice")
    expect register(edit alarms, "invoice", :cap) fails AlreadyFired { name: "invoice" }
    expect alarms.doubts == [lost("invoice", :action, 132, 60_000, 0)]
  })
}

// Returns what the desk is told if a name can't be registered.
fn refusal(edit alarms: Alarms, name: Str, trigger: Trigger) -> Text? {
  register(edit alarms, name, trigger) catch refused { return "{refused}" }
  none
}

test "a settlement that went to the wrong party needs a new name, and the desk is told so" {
  trigger = each(Trigger.all)
  runs.keeping(() => {
    var alarms = berthed(final_alone)
    alarms.sheet.completion = hour(100)
    alarms.fire_due(hour(100))
    alarms.remove("final")
    expect refusal(edit alarms, "final", trigger)
      == "the alarm named final has already fired, so a new name is needed"
    expect alarms.status("final") is none and alarms.is_removed("final")

    register(edit alarms, "final 2", :settlement)
    alarms.sheet.log_stoppage("rain", stopped(80, 95))
    alarms.fire_due(hour(120))
    expect sent() == ["final 28000.00", "final 2 13000.00"]
  })
}

test "an account that's agreed by hand gets no correction after a restart" {
  runs.keeping(() => {
    var alarms = berthed([("final", :settlement), ("invoice", :cap)])
    alarms.sheet.completion = hour(100)
    alarms.fire_due_saving(hour(100), save)
    for name in ["final", "invoice"] { alarms.remove(name) }
    alarms.sheet.log_stoppage("rain", stopped(80, 95))
    alarms.fire_due_saving(hour(120), save)

    alarms = restart([])
    expect ["final", "invoice", "nobody"].map(name => alarms.is_removed(name))
      == [true, true, false]
    expect register(edit alarms, "final", :settlement) fails AlreadyFired { name: "final" }
    register(edit alarms, "invoice", :cap)
    expect alarms.status("invoice") == :pending(none) and not alarms.is_removed("invoice")
    alarms.fire_due(hour(121))
    expect sent() == ["final 28000.00"]
  })
}
