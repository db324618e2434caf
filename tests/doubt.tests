// A send that may have been lost is remembered until the desk acknowledges it.

import laytime { ActionFailed, Alarms, Doubt, NotInDoubt, Trigger }
import runs
import ../helpers { hour, lost, stopped }
import ./desk { Desk, FakeDesk, FakeStore, NotSaved, Store, berthed, register, restart, save, sent }

with Desk = FakeDesk {}, Store = FakeStore {}

const invoice_and_broker: List<(Text, Trigger)> = [("invoice", :cap), ("broker", :cap)]

fn with_failing_invoice() -> Alarms {
  var alarms = berthed([])
  register(edit alarms, "invoice", :cap, failing: :action)
  register(edit alarms, "broker", :cap)
  alarms
}

test "an invoice that failed stays in doubt until it's acknowledged" {
  runs.keeping(() => {
    listed = [lost("invoice", :action, 132, 60_000)]
    var alarms = with_failing_invoice()
    expect alarms.fire_due_saving(hour(132), save) fails ActionFailed { name: "invoice", .. }
    expect alarms.doubts == listed and restart(invoice_and_broker).doubts == listed
    alarms.fire_due_saving(hour(132), save)
    expect sent() == ["invoice 60000.00", "broker 60000.00"] and alarms.doubts == listed

    alarms = restart(invoice_and_broker)
    expect alarms.doubts == listed
    alarms.sheet.log_stoppage("rain", stopped(20, 30))
    alarms.fire_due_saving(hour(150), save)
    expect alarms.acknowledge("broker") fails NotInDoubt { name: "broker" }
    expect alarms.doubts == listed

    alarms.acknowledge("invoice")
    alarms.fire_due_saving(hour(150), save)
    alarms = restart(invoice_and_broker)
    expect alarms.doubts == []
    expect alarms.acknowledge("invoice") fails NotInDoubt { name: "invoice" }
    expect sent() == [
      "invoice 60000.00",
      "broker 60000.00",
      "invoice corrected to 60000.00",
      "broker corrected to 60000.00",
    ]
  })
}

test "without saving, each lost send is listed, and an acknowledgment clears its alarm's oldest" {
  runs.keeping(() => {
    var alarms = with_failing_invoice()
    register(edit alarms, "fax", :expiry, failing: :both)
    for until in [20, 20, 25, 30] {
      alarms.sheet.log_stoppage("rain", stopped(20, until))
      expect alarms.fire_due(hour(200)) fails ActionFailed { .. }
    }

    expect sent() == [
      "fax 60000.00",
      "invoice 60000.00",
      "fax corrected to 60000.00",
      "fax corrected to 60000.00",
    ]
    invoice = lost("invoice", :action, 200, 60_000)
    correction = lost("fax", :correction, 200, 60_000)
    expect alarms.doubts == [lost("fax", :action, 200, 60_000), invoice, correction, correction]

    alarms.acknowledge("fax")
    expect alarms.doubts == [invoice, correction, correction]
    alarms.acknowledge("fax")
    expect alarms.doubts == [invoice, correction]
  })
}

test "an invoice that went out is only in doubt after a restart, if the last save fails" {
  runs.keeping(() => {
    var alarms = berthed([("invoice", :cap)])
    expect alarms.fire_due_saving(hour(132), snapshot => {
      if not sent().is_empty() { fail NotSaved {} }
      save(snapshot)
    }) fails NotSaved {}

    expect alarms.status("invoice") == :fired and alarms.doubts == []
    alarms = restart([("invoice", :cap)])
    expect alarms.doubts == [lost("invoice", :action, 132, 60_000)]
    alarms.fire_due(hour(133))
    expect sent() == ["invoice 60000.00"]
  })
}

data Crashed {}

test "a correction that a crash may have lost stays in doubt, and is still followed up" {
  runs.keeping(() => {
    listed = [lost("invoice", :correction, 135, 53_000)]
    var alarms = berthed(invoice_and_broker)
    alarms.fire_due_saving(hour(132), save)
    alarms.sheet.log_stoppage("rain", stopped(20, 30))
    expect alarms.fire_due_saving(hour(135), snapshot => {
      save(snapshot)
      fail Crashed {}
    }) fails Crashed {}

    alarms = restart(invoice_and_broker)
    expect alarms.doubts == listed
    for now in [136, 137] { alarms.fire_due_saving(hour(now), save) }
    alarms = restart(invoice_and_broker)
    expect alarms.doubts == listed and alarms.next_due(hour(137)) == hour(142)
    alarms.fire_due_saving(hour(142), save)
    expect sent().filter(line => line.starts_with("invoice"))
      == ["invoice 60000.00", "invoice corrected to 60000.00"]
    expect alarms.doubts == listed
  })
}

// The correction at hour 120 has failed, and swell has been logged since.
fn twice_stopped() -> Alarms {
  var alarms = berthed([])
  register(edit alarms, "final", :settlement, failing: :correction)
  alarms.sheet.completion = hour(100)
  alarms.fire_due_saving(hour(100), save)
  alarms.sheet.log_stoppage("rain", stopped(80, 95))
  expect alarms.fire_due_saving(hour(120), save) fails ActionFailed { .. }
  alarms.sheet.log_stoppage("swell", stopped(95, 100))
  alarms
}

fn both_lost() -> List<Doubt> {
  [lost("final", :correction, 120, 13_000), lost("final", :correction, 121, 8000)]
}

test "a second failed correction is still listed once the first is acknowledged" {
  runs.keeping(() => {
    var alarms = twice_stopped()
    expect alarms.fire_due(hour(121)) fails ActionFailed { .. }
    expect sent() == ["final 28000.00", "final corrected to 13000.00", "final corrected to 8000.00"]
    expect alarms.doubts == both_lost()

    alarms.acknowledge("final")
    expect alarms.doubts == both_lost()[1..]
    alarms.fire_due_saving(hour(122), save)
    alarms = restart([])
    expect alarms.doubts == both_lost()[1..]

    alarms.acknowledge("final")
    expect alarms.doubts == []
    expect alarms.acknowledge("final") fails NotInDoubt { name: "final" }
  })
}

test "a second correction that a crash may have lost has its own entry, with its time and amounts" {
  runs.keeping(() => {
    var alarms = twice_stopped()
    expect alarms.fire_due_saving(hour(121), snapshot => {
      save(snapshot)
      fail Crashed {}
    }) fails Crashed {}

    alarms = restart([])
    expect alarms.doubts == both_lost()
    register(edit alarms, "final", :settlement, failing: :correction)
    alarms.fire_due_saving(hour(122), save)
    expect restart([]).doubts == both_lost()
    expect sent() == ["final 28000.00", "final corrected to 13000.00"]
  })
}
