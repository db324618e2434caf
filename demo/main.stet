// Replays a port call in which the agent reports bad weather three days late.

import laytime { Alarms, Firing, Shift, Stoppage, Terms }
import runs
import time

fn march(day: Int, hour: Int) -> Moment {
  start = time.parse("2027-03-01T00:00:00Z") else panic("that's a timestamp")
  start + (day - 1) * 24h + hour * 1h
}

fn alert_owner(firing: Firing) {
  Console.print("{firing.now} To the owner: laytime has run out.")
}

fn issue_invoice(firing: Firing) {
  Console.print("{firing.now} To the charterer: please pay {firing.demurrage}.")
}

fn send_correction(shift: Shift) {
  news = if shift.due is some(due) { "is now {due}" } else { "is no longer known" }
  Console.print("{shift.now} Correction: the time for \"{shift.name}\" {news}.")
}

// Stands for sleeping until each alarm is due, as a real system would.
fn pass_time(edit alarms: Alarms, from: Moment, until: Moment) {
  var now = from
  while alarms.next_due(now) is some(due) and due <= until {
    now = due
    alarms.fire_due(now)
  }
}

fn main() {
  runs.keeping(() => {
    var alarms = Alarms.new(Terms { allowed: 72h, daily_rate: 24_000, cap: 60_000 })
    alarms.register("owner's alert", :expiry, alert_owner, send_correction)
    alarms.register("invoice", :cap, issue_invoice, send_correction)

    Console.print("{march(1, 6)} The master gives notice of readiness.")
    alarms.sheet.notice = march(1, 6)
    pass_time(edit alarms, march(1, 6), march(5, 9))

    Console.print("{march(5, 9)} The agent logs rain and swell on 2 March, for 12 hours in all.")
    alarms.sheet.log_stoppage("rain", Stoppage { from: march(2, 8), until: march(2, 16) })
    alarms.sheet.log_stoppage("swell", Stoppage { from: march(2, 12), until: march(2, 20) })
    pass_time(edit alarms, march(5, 9), march(31, 0))
  })
}
