// Looks at a port call from the side of whoever pays the invoice. It knows nothing of when the
// package thinks that a correction is needed.

import json
import laytime { Alarms, Money, Snapshot, Stoppage, Terms }
import runs
import ../hours { hour }

type Hour = Int where 0 <= it <= 12
type Few = Int where 0 <= it <= 3

// All of these come in long after the cap was reached, at hour 8.
type Report = notice(Hour?) | complete(Hour?) | stop(Few, Hour, Few?) | restart

data Bill { amount: Money, cap_time: Moment? }

port Charterer {
  send(bill: Bill)
}

shared type FakeCharterer { bills: List<Bill> = [] }

FakeCharterer is Charterer {
  fn send(edit self, bill: Bill) { @bills.push(bill) }
}

with Charterer = FakeCharterer {}

fn register_invoice(edit alarms: Alarms) {
  alarms.register(
    "invoice",
    :cap,
    firing => Charterer.send(Bill { amount: firing.demurrage, cap_time: firing.due }),
    shift => Charterer.send(Bill { amount: shift.demurrage, cap_time: shift.due }),
  )
}

test "whatever is reported late, the last bill is for what's owed, and none repeats the one before" (
  is_always_on_demurrage: Bool,
  reports: List<Report>,
) {
  runs.keeping(() => {
    var now = hour(100), saved = ""
    var alarms = Alarms.new(Terms { allowed: 3h, daily_rate: 24, cap: 5, is_always_on_demurrage })
    register_invoice(edit alarms)

    opening: List<Report> = [:notice(0)]
    for report in opening + reports {
      match report {
        :notice(at) => alarms.sheet.notice = at.map(n => hour(n))
        :complete(at) => alarms.sheet.completion = at.map(n => hour(n))
        :stop(reference, from, length) => {
          until = length.map(n => hour(from + n))
          alarms.sheet.log_stoppage("{reference}", Stoppage { from: hour(from), until })
        }
        :restart => {
          alarms = Alarms.resume(json.decode_saved<Snapshot>(saved))
          register_invoice(edit alarms)
        }
      }

      now += 1h
      alarms.fire_due_saving(now, snapshot => saved = json.encode(snapshot))
      expect Charterer.bills.last()?.amount == alarms.sheet.demurrage(now)
    }

    for at in 1..Charterer.bills.size { expect Charterer.bills[at] != Charterer.bills[at - 1] }
  })
}
