// An action is corrected whichever way the sheet moves its time, and whenever that's noticed.

import runs
import ../helpers { hour, stopped }
import ./desk { Desk, FakeDesk, alert_and_invoice, berthed, letters, sent }

with Desk = FakeDesk {}

test "a withdrawn stoppage corrects the alert, and then brings the invoice forward" {
  runs.keeping(() => {
    var alarms = berthed(alert_and_invoice)
    alarms.sheet.log_stoppage("rain", stopped(20, 30))
    alarms.fire_due(hour(135))
    expect sent() == ["alert 53000.00"]

    alarms.sheet.withdraw_stoppage("rain")
    alarms.fire_due(hour(136))
    expect sent()[1..] == ["alert corrected to 60000.00", "invoice 60000.00"]
    expect letters("alert")
      == [:action(hour(82), 53_000, 0), :correction(hour(82), hour(72), 60_000, 0)]
    expect letters("invoice") == [:action(hour(132), 60_000, 0)]
    expect alarms.next_due(hour(136)) is none
  })
}

test "an alert is corrected when notice is amended, and again when it's cleared" {
  runs.keeping(() => {
    var alarms = berthed([("alert", :expiry)])
    alarms.fire_due(hour(80))
    alarms.sheet.notice = hour(6)
    alarms.fire_due(hour(81))
    alarms.sheet.notice = none
    alarms.fire_due(hour(82))
    expect letters("alert") == [
      :action(hour(72), 8000, 0),
      :correction(hour(72), hour(78), 3000, 0),
      :correction(hour(78), none, 0, 0),
    ]

    expect Desk.deliveries()[2].statement.lines == []
    expect alarms.status("alert") == :fired and alarms.next_due(hour(82)) is none
  })
}

test "firing at an earlier hour repeats nothing, and corrects with the amount as of then" {
  runs.keeping(() => {
    var alarms = berthed([("invoice", :cap)])
    alarms.fire_due(hour(132))
    alarms.fire_due(hour(100))
    expect letters("invoice") == [:action(hour(132), 60_000, 0)]

    alarms.sheet.log_stoppage("rain", stopped(20, 30))
    alarms.fire_due(hour(100))
    expect letters("invoice")[1..] == [:correction(hour(132), hour(142), 18_000, 0)]
    expect alarms.status("invoice") == :follow_up(hour(142))
  })
}
