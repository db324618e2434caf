// The account is settled at completion, and put right whenever a late report changes it.

import laytime { ActionFailed, Alarms, Money, Statement, Stoppage, Terms }
import runs
import ../helpers { hour, line, lost, stopped, usual, with_despatch }
import ./desk {
  Desk, FakeDesk, FakeStore, Letter, Store, berthed, final_alone, letters, register, restart, save,
}

with Desk = FakeDesk {}, Store = FakeStore {}

fn completed(completion: Moment, terms: Terms = with_despatch) -> Alarms {
  var alarms = berthed(final_alone, terms)
  alarms.sheet.completion = completion
  alarms
}

test "a ship that finishes before the cap is invoiced, and late rain is credited" {
  runs.keeping(() => {
    var alarms = completed(hour(100))
    register(edit alarms, "alert", :expiry)
    alarms.fire_due(hour(72))
    alarms.fire_due(hour(100) - 1us)
    expect letters("final") == [] and alarms.status("final") == :pending(hour(100))
    alarms.fire_due(hour(100))
    expect letters("final") == [:action(hour(100), 28_000, 0)]

    alarms.sheet.log_stoppage("rain", stopped(80, 95))
    expect alarms.status("final") == :follow_up(hour(100))
    alarms.fire_due(hour(120))
    expect letters("final")[1..] == [:correction(hour(100), hour(100), 13_000, 0)]
    expect Desk.deliveries().last()?.statement.lines == [
      line(:laytime, 0, 72),
      line(:demurrage, 72, 80),
      line(:stopped, 80, 95, ["rain"]),
      line(:demurrage, 95, 100),
    ]

    alarms.fire_due(hour(130))
    expect letters("final").size == 2 and letters("alert") == [:action(hour(72), 0, 0)]
  })
}

fn log_rain_and_strike(edit alarms: Alarms) {
  alarms.sheet.log_stoppage("rain", stopped(10, 24))
  alarms.sheet.log_stoppage("strike", stopped(20, 30))
}

const turned_to_despatch: List<Letter> = [
  :action(hour(80), 8000, 0),
  :correction(hour(80), hour(80), 0, 6000),
]

test "late stoppages turn demurrage into despatch, and one that adds no time sends nothing" {
  runs.keeping(() => {
    var alarms = completed(hour(80))
    alarms.fire_due(hour(80))
    log_rain_and_strike(edit alarms)
    alarms.fire_due(hour(90))
    expect letters("final") == turned_to_despatch
    expect Desk.deliveries().last()?.statement == Statement {
      laytime_used: 60h,
      demurrage: 0,
      despatch: 6000,
      lines: [
        line(:laytime, 0, 10),
        line(:stopped, 10, 30, ["rain", "strike"]),
        line(:laytime, 30, 80),
      ],
    }

    alarms.sheet.log_stoppage("swell", stopped(12, 14))
    alarms.fire_due(hour(90))
    expect letters("final") == turned_to_despatch
    expect alarms.sheet.statement(hour(90)).lines[1]
      == line(:stopped, 10, 30, ["rain", "swell", "strike"])
  })
}

test "a completion that's put off is corrected at once, and followed up when it comes" {
  runs.keeping(() => {
    var alarms = completed(hour(60))
    alarms.fire_due(hour(60))
    alarms.sheet.completion = hour(66)
    alarms.fire_due(hour(62))
    expect alarms.next_due(hour(62)) == hour(66)
    alarms.fire_due(hour(65))
    expect letters("final") == [:action(hour(60), 0, 6000), :correction(hour(60), hour(66), 0, 0)]
    alarms.fire_due(hour(66))
    expect letters("final")[2..] == [:correction(hour(66), hour(66), 0, 3000)]
  })
}

test "while completion is cleared, a change in the amounts sends nothing" {
  runs.keeping(() => {
    var alarms = completed(hour(100))
    alarms.fire_due(hour(100))
    alarms.sheet.completion = none
    alarms.fire_due(hour(101))
    expect alarms.next_due(hour(101)) is none
    alarms.fire_due(hour(110))
    expect letters("final")
      == [:action(hour(100), 28_000, 0), :correction(hour(100), none, 29_000, 0)]
    alarms.sheet.completion = hour(112)
    alarms.fire_due(hour(115))
    expect letters("final")[2..] == [:correction(none, hour(112), 40_000, 0)]
  })
}

test "a settlement runs after the alarms for expiry and the cap" {
  runs.keeping(() => {
    var alarms = completed(hour(150), Terms { ..with_despatch, is_always_on_demurrage: true })
    register(edit alarms, "invoice", :cap)
    register(edit alarms, "alert", :expiry)
    alarms.sheet.log_stoppage("rain", stopped(70, 75))
    alarms.sheet.log_stoppage("swell", stopped(90, 100))
    alarms.fire_due(hour(150))
    expect Desk.deliveries().map(each => (each.name, each.letter)) == [
      ("alert", :action(hour(77), 60_000, 0)),
      ("invoice", :action(hour(137), 60_000, 0)),
      ("final", :action(hour(150), 60_000, 0)),
    ]

    expect Desk.deliveries().all(
      each => each.statement.lines == [
        line(:laytime, 0, 70),
        line(:stopped, 70, 75, ["rain"]),
        line(:laytime, 75, 77),
        line(:demurrage, 77, 150),
      ]
    )
  })
}

test "with no laytime and no cap, the others fire at notice, and the settlement is for nothing" {
  runs.keeping(() => {
    var alarms = completed(hour(10), Terms { ..usual, allowed: 0s, cap: 0 })
    register(edit alarms, "invoice", :cap)
    register(edit alarms, "alert", :expiry)
    alarms.fire_due(hour(0))
    expect Desk.deliveries().map(each => (each.name, each.letter, each.statement.lines))
      == [("alert", :action(hour(0), 0, 0), []), ("invoice", :action(hour(0), 0, 0), [])]

    alarms.fire_due(hour(10))
    expect Desk.deliveries()[2..].map(each => (each.name, each.letter, each.statement.lines))
      == [("final", :action(hour(10), 0, 0), [line(:demurrage, 0, 10)])]
  })
}

test "a settlement fires whatever laytime is left, even if nothing is owed" {
  (completion, despatch) =
    each((hour(72), Money(0)), (hour(72) - 1m, Money.units(833)), (hour(0), Money(36_000)))
  runs.keeping(() => {
    var alarms = completed(completion)
    alarms.fire_due(hour(80))
    expect letters("final") == [:action(completion, 0, despatch)]
    expect Desk.deliveries()[0].statement.lines.is_empty() == (completion == hour(0))
  })
}

test "a stoppage with no end doesn't hold up a settlement" {
  runs.keeping(() => {
    var alarms = completed(hour(60))
    alarms.sheet.log_stoppage("strike", Stoppage { from: hour(50) })
    alarms.fire_due(hour(80))
    expect letters("final") == [:action(hour(60), 0, 11_000)]
  })
}

test "nothing is settled if completion is before notice" {
  runs.keeping(() => {
    var alarms = completed(hour(-1))
    alarms.fire_due(hour(80))
    expect letters("final") == [] and alarms.status("final") == :pending(none)
  })
}

test "across restarts, a settlement and its correction each run once, and a failure is in doubt" {
  is_lost = each(false, true)
  runs.keeping(() => {
    var alarms = completed(hour(80))
    alarms.fire_due_saving(hour(80), save)

    alarms = restart([])
    register(
      edit alarms,
      "final",
      :settlement,
      failing: if is_lost { :correction } else { :neither },
    )
    alarms.fire_due_saving(hour(85), save)
    log_rain_and_strike(edit alarms)
    if is_lost {
      expect alarms.fire_due_saving(hour(90), save) fails ActionFailed {
        name: "final",
        is_correction: true,
        ..,
      }
    } else {
      alarms.fire_due_saving(hour(90), save)
    }

    alarms = restart(final_alone)
    alarms.fire_due_saving(hour(95), save)
    expect letters("final") == turned_to_despatch and alarms.next_due(hour(95)) is none
    expect alarms.doubts == if is_lost { [lost("final", :correction, 90, 0, 6000)] } else { [] }
  })
}
