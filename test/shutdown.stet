// Sends this process a real SIGTERM while an action or a correction is computing. A simulation
// can't show how many waits it takes for that to become a cancel.

import laytime { Alarms, Canceled, Status, Stoppage, Terms }
import runs
import sockets
import unix { Process, ProcessControl }

fn hour(n: Int) -> Moment { Moment.epoch() + n * 1h }

fn compute(time: Duration) {
  start = Clock.monotonic()
  while Clock.monotonic() - start < time {}
}

fn compute_through_signal() {
  compute(300ms)
  if ProcessControl.signal(Process.pid(), :term) is not :done { panic("the signal wasn't sent") }
  compute(700ms)
}

fn fire(edit alarms: Alarms, now: Moment, is_saving: Bool) {
  if is_saving {
    alarms.fire_due_saving(now, _ => {})
  } else {
    alarms.fire_due(now)
  }
}

fn shut_down(is_correction: Bool, is_saving: Bool) {
  var alarms = Alarms.new(Terms { allowed: 72h, daily_rate: 24_000, cap: 60_000 })
  alarms.sheet.notice = hour(0)
  alarms.register(
    "a",
    :cap,
    _ => if not is_correction { compute_through_signal() },
    _ => compute_through_signal(),
  )
  alarms.register(
    "b",
    :cap,
    _ => if not is_correction { panic("an action began after the signal") },
    _ => panic("a correction began after the signal"),
  )

  if is_correction {
    alarms.fire_due(hour(132))
    alarms.sheet.log_stoppage("rain", Stoppage { from: hour(20), until: hour(30) })
  }

  now = if is_correction { hour(150) } else { hour(132) }
  _ = sockets.until_signal([:term], 30s, () => {
    fire(edit alarms, now, is_saving) catch Canceled(_) { return }
    panic("the call should have failed as canceled")
  })

  still_due: Status = if is_correction { :correction_queued } else { :pending(hour(132)) }
  if alarms.status("a") != :fired or alarms.status("b") != still_due {
    panic("only a should have run")
  }

  if not alarms.doubts.is_empty() { panic("nothing should be in doubt") }
}

fn main() {
  runs.keeping(() => {
    for is_correction in [false, true] {
      for is_saving in [false, true] { shut_down(is_correction, is_saving) }
    }
  })
}
