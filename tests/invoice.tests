// Looks at a port call from the side of whoever pays the invoice. It knows nothing of when the
// package thinks that a correction is needed.

import laytime { Alarms, Money, Stoppage, Terms }
import runs
import ../helpers { hour }
import ./desk { FakeStore, Store, load, save }

type Hour = Int where 0 <= it <= 12
type Few = Int where 0 <= it <= 3

type Report = notice(Hour?) | complete(Hour?) | stop(Few, Hour, Few?) | restart

data Bill { amount: Money, cap_time: Moment? }
data Account { demurrage: Money, despatch: Money, completion: Moment? }

port Charterer {
  send(bill: Bill)
  settle(account: Account)
}

shared type FakeCharterer { bills: List<Bill> = [], accounts: List<Account> = [] }

FakeCharterer is Charterer {
  fn send(edit self, bill: Bill) { @bills.push(bill) }

  fn settle(edit self, account: Account) { @accounts.push(account) }
}

with Charterer = FakeCharterer {}, Store = FakeStore {}

fn register_invoice(edit alarms: Alarms) {
  alarms.register(
    "invoice",
    :cap,
    firing => Charterer.send(Bill { amount: firing.demurrage, cap_time: firing.due }),
    shift => Charterer.send(Bill { amount: shift.demurrage, cap_time: shift.due }),
  )
}

fn take_in(edit alarms: Alarms, report: Report) {
  match report {
    :notice(at) => alarms.sheet.notice = at.map(n => hour(n))
    :complete(at) => alarms.sheet.completion = at.map(n => hour(n))
    :stop(reference, from, length) => {
      until = length.map(n => hour(from + n))
      alarms.sheet.log_stoppage("{reference}", Stoppage { from: hour(from), until })
    }
    :restart => {
      alarms = Alarms.resume(load())
      register_invoice(edit alarms)
    }
  }
}

// All of these reports come in long after the cap was reached, at hour 8.
test "whatever is reported late, the last bill is for what's owed, and none repeats the one before" (
  is_always_on_demurrage: Bool,
  reports: List<Report>,
) {
  runs.keeping(() => {
    var now = hour(100)
    var alarms = Alarms.new(Terms { allowed: 3h, daily_rate: 24, cap: 5, is_always_on_demurrage })
    register_invoice(edit alarms)

    opening: List<Report> = [:notice(0)]
    for report in opening + reports {
      take_in(edit alarms, report)
      now += 1h
      alarms.fire_due_saving(now, save)
      expect Charterer.bills.last()?.amount == alarms.sheet.demurrage(now)
    }

    for at in 1..Charterer.bills.size { expect Charterer.bills[at] != Charterer.bills[at - 1] }
  })
}

// The desk only fires after a report, and when `next_due` says to. The cap is reached by hour 8. At
// the odd rate, the last cent accrues a little before the clock stops.
test "whenever reports come in, what's owed in the end is billed once, as soon as it has accrued" (
  is_always_on_demurrage: Bool,
  is_odd_rate: Bool,
  reports: List<(Report, Few)>,
) {
  runs.keeping(() => {
    var now = hour(8)
    daily_rate: Money = if is_odd_rate { 25 } else { 24 }
    var alarms = Alarms.new(Terms { allowed: 3h, daily_rate, cap: 5, is_always_on_demurrage })
    register_invoice(edit alarms)

    // Each report is followed by a wait, and the last is long enough for everything.
    var waits: List<(Report, Duration)> = [(:notice(0), 0h)]
    for (report, hours) in reports { waits.push((report, hours * 1h)) }
    waits.push((:restart, 100h))
    for (report, wait) in waits {
      take_in(edit alarms, report)
      alarms.fire_due_saving(now, save)
      owed = alarms.sheet.demurrage(hour(1000))
      now += wait

      if alarms.next_due(now - wait) is some(due) and due <= now {
        bills = Charterer.bills.size
        expect Charterer.bills.last()?.amount != owed
        expect alarms.sheet.demurrage(due - 1us) < owed and alarms.sheet.demurrage(due) == owed
        alarms.fire_due(due - 1us)
        expect Charterer.bills.size == bills

        alarms.fire_due_saving(due, save)
        expect Charterer.bills[bills..]
          == [Bill { amount: owed, cap_time: alarms.sheet.cap_time() }]
      }

      if alarms.sheet.demurrage(now) == owed {
        expect Charterer.bills.last()?.amount == owed and alarms.next_due(now) is none
      }
    }
  })
}

fn register_settlement(edit alarms: Alarms) {
  alarms.register(
    "final",
    :settlement,
    told => Charterer.settle(Account {
      demurrage: told.demurrage,
      despatch: told.despatch,
      completion: told.due,
    }),
    told => Charterer.settle(Account {
      demurrage: told.demurrage,
      despatch: told.despatch,
      completion: told.due,
    }),
  )
}

// After each report, the desk fires and then waits. It only fires again if `next_due` says to.
test "whenever reports come in, the account ends up settled for what's owed, with no repeats" (
  is_always_on_demurrage: Bool,
  completion: Hour,
  reports: List<(Report, Few)>,
) {
  runs.keeping(() => {
    var now = hour(4)
    var alarms = Alarms.new(Terms {
      allowed: 3h,
      daily_rate: 25,
      cap: 5,
      is_always_on_demurrage,
      despatch_rate: 7,
    })

    register_settlement(edit alarms)

    opening: List<(Report, Few)> = [(:notice(0), 0), (:complete(completion), 3)]
    for (report, hours) in opening + reports {
      take_in(edit alarms, report)
      if report == :restart { register_settlement(edit alarms) }
      var next: Moment? = now
      now += hours * 1h
      while next is some(due) and due <= now {
        alarms.fire_due_saving(due, save)
        next = alarms.next_due(due)
      }

      sheet = alarms.sheet
      if sheet.settlement_time() is some(time) and time <= now {
        (demurrage, despatch) = (sheet.demurrage(now), sheet.despatch(now))
        expect Charterer.accounts.last() == Account { demurrage, despatch, completion: time }
      }
    }

    accounts = Charterer.accounts
    expect accounts.all(account => account.demurrage == 0 or account.despatch == 0)
    for at in 1..accounts.size { expect accounts[at] != accounts[at - 1] }
  })
}
