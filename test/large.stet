// Runs a port call that's far larger than a real one. If the times or the statement were worked out
// or copied again for each alarm, this would take many minutes.

import laytime { Alarms, Stoppage, Terms, Trigger }
import runs

const size = 100_000
const usual = Terms { allowed: 72h, daily_rate: 24_000, cap: 60_000 }

port Tally {
  add()
  total() -> Int
}

shared type Counter { calls: Int = 0 }

Counter is Tally {
  fn add(edit self) { @calls += 1 }

  fn total(self) -> Int { @calls }
}

// Each stoppage overlaps the next, so together they hold the clock for size + 1 seconds.
fn log_showers(edit alarms: Alarms, notice: Moment) {
  for number in reverse 0..size {
    from = notice + number * 1s
    alarms.sheet.log_stoppage("{number}", Stoppage { from, until: from + 2s })
  }
}

// These don't touch, so each adds two lines to the statement.
fn log_gusts(edit alarms: Alarms, first: Moment) {
  for number in reverse 0..size {
    from = first + number * 2s
    alarms.sheet.log_stoppage("gust {number}", Stoppage { from, until: from + 1s })
  }
}

fn tally_if(is_right: Bool) {
  if is_right { Tally.add() }
}

// The ship finishes 10 hours early, and then turns out to have saved 100,000 seconds more.
fn settle(notice: Moment) {
  var alarms = Alarms.new(Terms { ..usual, despatch_rate: 8640 })
  alarms.sheet.notice = notice
  alarms.sheet.completion = notice + 62h
  for number in 0..size {
    alarms.register(
      "{number}",
      :settlement,
      firing => tally_if(firing.despatch == 3600 and firing.statement.lines.size == 1),
      shift => tally_if(shift.despatch == 13_600 and shift.statement.lines.size == 2 * size + 1),
    )
  }

  before = Tally.total()
  alarms.fire_due(notice + 62h)
  log_gusts(edit alarms, notice + 1h)
  alarms.fire_due(notice + 70h)
  if Tally.total() != before + 2 * size { panic("each settlement should have been followed up") }
  if alarms.next_due(notice + 70h) is not none { panic("no settlement should be left") }
}

// Each removal passes over all the alarms, to keep their order, so only one in a thousand goes.
fn remove_some(notice: Moment) {
  var alarms = Alarms.new(usual)
  alarms.sheet.notice = notice
  for number in 0..size {
    alarms.register(
      "{number}",
      :expiry,
      _ => {
        if number % 1000 == 0 { panic("a removed alarm shouldn't fire") }
        Tally.add()
      },
      _ => {},
    )
  }

  for number in 0..size by 1000 { alarms.remove("{number}") }
  before = Tally.total()
  alarms.fire_due(notice + 72h)
  if Tally.total() != before + size - size / 1000 { panic("the rest should have fired") }
}

fn main() {
  with Tally = Counter {} {
    runs.keeping(() => {
      notice = Moment.epoch()
      now = notice + 1000h
      var alarms = Alarms.new(usual)
      alarms.sheet.notice = notice
      for number in 0..size {
        alarms.register("{number}", Trigger.all[number % 2], _ => Tally.add(), _ => Tally.add())
      }

      alarms.fire_due(now)
      if Tally.total() != size { panic("each action should have fired once") }

      log_showers(edit alarms, notice)
      if alarms.sheet.expiry() != notice + 72h + (size + 1) * 1s { panic("expiry is wrong") }
      if alarms.next_due(now) != now { panic("corrections should be queued") }

      alarms.fire_due(now)
      if Tally.total() != 2 * size { panic("each action should have been corrected once") }
      if alarms.next_due(now) is not none { panic("nothing should be left") }

      // The work ends before the cap, and the correction comes an hour before that.
      completion = notice + 120h
      alarms.sheet.completion = completion
      alarms.fire_due(completion - 1h)
      follow_up = alarms.next_due(completion - 1h) else panic("follow-ups should be due")
      alarms.fire_due(follow_up)
      if Tally.total() != 3 * size {
        panic("each cap action should have had two more corrections")
      }

      if alarms.next_due(now) is not none { panic("no follow-up should be left") }
      settle(notice)
      remove_some(notice)
    })
  }
}
