// An invoice that's corrected while demurrage is still accruing is followed up with the rest.

import laytime { ActionFailed, Alarms, Money, Terms }
import runs
import ../helpers { hour, lost, sheet_with_notice, stopped, usual }
import ./desk {
  Desk, FakeDesk, FakeStore, Letter, Store, alert_and_invoice, berthed, letters, load, register,
  restart, save,
}

with Desk = FakeDesk {}, Store = FakeStore {}

// Both alarms fire at hour 132, when the cap is reached. Ten hours of rain are then logged.
fn rained_on() -> Alarms {
  var alarms = berthed(alert_and_invoice)
  alarms.fire_due(hour(132))
  alarms.sheet.log_stoppage("rain", stopped(20, 30))
  alarms
}

const first_two: List<Letter> = [
  :action(hour(132), 60_000, 0),
  :correction(hour(132), hour(142), 53_000, 0),
]

test "the rest of a corrected invoice is billed when the cap is reached again" {
  runs.keeping(() => {
    var alarms = rained_on()
    alarms.fire_due(hour(135))
    expect alarms.status("invoice") == :follow_up(hour(142)) and alarms.status("alert") == :fired
    expect alarms.next_due(hour(135)) == hour(142) and alarms.next_due(hour(143)) == hour(143)
    alarms.fire_due(hour(142) - 1us)
    expect letters("invoice") == first_two

    alarms.fire_due(hour(142))
    expect alarms.status("invoice") == :fired and alarms.next_due(hour(142)) is none
    alarms.fire_due(hour(500))
    expect letters("invoice") == first_two + [:correction(hour(142), hour(142), 60_000, 0)]
    expect letters("alert")
      == [:action(hour(72), 60_000, 0), :correction(hour(72), hour(82), 53_000, 0)]
  })
}

test "if the ship completes before the cap, the follow-up comes then" {
  runs.keeping(() => {
    var alarms = rained_on()
    alarms.sheet.completion = hour(140)
    alarms.fire_due(hour(135))
    expect alarms.next_due(hour(135)) == hour(140)
    alarms.fire_due(hour(140))
    expect letters("invoice")[1..]
      == [:correction(hour(132), none, 53_000, 0), :correction(none, none, 58_000, 0)]
  })
}

test "a follow-up comes with the last cent, which may be before the completion" {
  runs.keeping(() => {
    var alarms = berthed([("invoice", :cap)], Terms { ..usual, daily_rate: 0.24, cap: 0.60 })
    alarms.fire_due(hour(132))
    alarms.sheet.log_stoppage("rain", stopped(20, 30))
    alarms.sheet.completion = hour(140) + 30m
    alarms.fire_due(hour(135))
    expect letters("invoice")
      == [:action(hour(132), 0.60, 0), :correction(hour(132), none, 0.53, 0)]
    expect alarms.status("invoice") == :follow_up(hour(140))

    alarms.fire_due(hour(140))
    expect letters("invoice")[2..] == [:correction(none, none, 0.58, 0)]
    alarms.fire_due(hour(141))
    expect letters("invoice").size == 3
  })
}

test "a follow-up moves with the sheet" {
  runs.keeping(() => {
    var alarms = rained_on()
    alarms.fire_due(hour(135))
    alarms.sheet.log_stoppage("swell", stopped(136, 139))
    expect alarms.status("invoice") == :correction_queued
    alarms.fire_due(hour(140))
    alarms.fire_due(hour(142))
    expect letters("invoice")[2..] == [:correction(hour(142), hour(145), 55_000, 0)]
    alarms.fire_due(hour(145))
    expect letters("invoice")[3..] == [:correction(hour(145), hour(145), 60_000, 0)]
  })
}

test "a correction that gives the final amount has no follow-up" {
  runs.keeping(() => {
    var alarms = rained_on()
    alarms.fire_due(hour(135))
    alarms.sheet.log_stoppage("swell", stopped(136, 139))
    alarms.fire_due(hour(150))
    expect alarms.next_due(hour(150)) is none
    alarms.fire_due(hour(500))
    expect letters("invoice")[2..] == [:correction(hour(142), hour(145), 60_000, 0)]
  })
}

test "a follow-up is sent once, whatever restarts come before and after it" {
  runs.keeping(() => {
    var alarms = rained_on()
    for now in [135, 138, 142, 143, 500] {
      if now is 138 | 143 { alarms = restart(alert_and_invoice) }
      alarms.fire_due_saving(hour(now), save)
      expect letters("invoice").size == if now < 142 { 2 } else { 3 }
      expect load().unconfirmed is none and alarms.doubts == []
    }

    expect letters("invoice") == first_two + [:correction(hour(142), hour(142), 60_000, 0)]
  })
}

test "a follow-up that fails isn't run again" {
  runs.keeping(() => {
    var alarms = rained_on()
    alarms.fire_due_saving(hour(135), save)
    alarms = restart([])
    register(edit alarms, "invoice", :cap, failing: :correction)
    expect alarms.status("invoice") == :follow_up(hour(142))
    expect alarms.fire_due(hour(142)) fails ActionFailed {
      name: "invoice",
      is_correction: true,
      ..,
    }

    alarms.fire_due(hour(500))
    expect letters("invoice") == first_two + [:correction(hour(142), hour(142), 60_000, 0)]
    expect alarms.doubts == [lost("invoice", :correction, 142, 60_000)]
  })
}

test "other terms that reach their cap at the same time still correct the amount" {
  (daily_rate, cap) = each((Money(12_000), Money(30_000)), (Money(48_000), Money(120_000)))
  runs.keeping(() => {
    var alarms = rained_on()
    alarms.sheet = sheet_with_notice(hour(0), Terms { ..usual, daily_rate, cap })
    alarms.fire_due(hour(135))
    alarms.fire_due(hour(500))
    expect letters("invoice")[1..] == [:correction(hour(132), hour(132), cap, 0)]
  })
}
