// Cancels a call to fire the alarms at each point of its work, which no proof covers.

import error
import laytime { Alarms, Canceled, Doubt, Snapshot, Trigger }
import runs
import sim
import tasks
import ../helpers { hour, lost, stopped, usual }
import ./desk {
  Desk, FakeDesk, FakeStore, Store, berthed, final_alone, letters, restart, save, sent,
}

// An action or a correction that began, and whether it was already too late for it to send.
data Attempt { name: Text, is_hopeless: Bool }

port Attempts {
  note(attempt: Attempt)
  count() -> Int
  lose(name: Text)
}

shared type FakeAttempts { made: List<Attempt> = [], lost: List<Text> = [] }

FakeAttempts is Attempts {
  fn note(edit self, attempt: Attempt) { @made.push(attempt) }

  fn count(self) -> Int { @made.size }

  fn lose(edit self, name: Text) { @lost.push(name) }
}

with Attempts = FakeAttempts {}, Desk = FakeDesk {}, Store = FakeStore {}

fn wait(time: Duration) {
  if tasks.sleep(time) is not :woke { fail error.other("no answer") }
}

// Takes 4 ms, and lands halfway.
fn save_slowly(snapshot: Snapshot) {
  wait(2ms)
  save(snapshot)
  wait(2ms)
}

// Takes 4 ms too. A quiet one keeps its failure to itself.
fn send(name: Text, is_quiet: Bool) {
  Attempts.note(Attempt { name, is_hopeless: tasks.is_canceled() })
  wait(4ms) catch cause {
    if not is_quiet {
      Attempts.lose(name)
      fail cause
    }
  }
}

fn doubt_about(line: Str) -> Doubt {
  if line == "alert corrected" { return lost("alert", :correction, 200, 60_000) }
  lost(line, :action, 200, 60_000)
}

fn register_slow(edit alarms: Alarms, is_quiet: Bool) {
  alarms.register("alert", :expiry, _ => {}, _ => send("alert corrected", is_quiet))
  for name in ["invoice", "broker"] {
    alarms.register(name, :cap, firing => send(firing.name, is_quiet), _ => {})
  }
}

// By hour 200, this has a correction to send and then two actions.
fn behindhand(is_quiet: Bool) -> Alarms {
  var alarms = Alarms.new(usual)
  register_slow(edit alarms, is_quiet)
  alarms.sheet.notice = hour(10)
  alarms.fire_due_saving(hour(85), save_slowly)
  alarms.sheet.log_stoppage("rain", stopped(20, 30))
  alarms
}

type Stop = deadline | cancel

// Keeps calling, as a caller does to run the rest after a failure.
fn stop_after(time: Duration, stop: Stop, work: fn()) {
  match stop {
    :deadline => tasks.limit_waits(time, () => for _ in 0..3 { work() })
    :cancel => tasks.cancel_when(() => for _ in 0..3 { work() }, () => _ = tasks.sleep(time))
  }
}

const once_each =
  ["alert corrected", "invoice", "broker"].map(name => Attempt { name, is_hopeless: false })

test "wherever fire_due is stopped, everything gets one real chance to be sent" {
  sim.set_max_delay(0ms)
  (ms, stop, is_quiet) = (each(0..14), each(Stop.all), each(false, true))
  runs.keeping(() => {
    var alarms = behindhand(is_quiet)
    stop_after(ms * 1ms, stop, () => alarms.fire_due(hour(200)) catch _ {})
    alarms.fire_due(hour(200))
    expect Attempts.made == once_each and alarms.doubts == Attempts.lost.map(doubt_about)
  })
}

test "wherever a shutdown stops fire_due_saving, the restart sends the rest" {
  sim.set_max_delay(0ms)
  (ms, stop, is_quiet) = (each(0..30), each(Stop.all), each(false, true))
  runs.keeping(() => {
    var before = behindhand(is_quiet)
    stop_after(ms * 1ms, stop, () => before.fire_due_saving(hour(200), save_slowly) catch _ {})

    var after = restart([])
    expect after.sheet == before.sheet
    register_slow(edit after, is_quiet)
    after.fire_due_saving(hour(200), save_slowly)
    expect Attempts.made == once_each and after.doubts == Attempts.lost.map(doubt_about)
  })
}

fn past_deadline(work: fn()) {
  tasks.limit_waits(1ms, () => {
    _ = tasks.sleep(1s)
    work()
  })
}

test "a call in a canceled task says so, and leaves nothing in doubt" {
  runs.keeping(() => {
    var alarms = behindhand(is_quiet: false), doubts = List<Text?>()
    past_deadline(() => {
      expect alarms.fire_due(hour(200)) fails Canceled {}
      expect alarms.fire_due_saving(
        hour(200),
        saved => doubts.push(saved.unconfirmed),
      ) fails Canceled {}
    })

    expect doubts == [none] and alarms.doubts == [] and Attempts.made == []
    expect alarms.status("alert") == :correction_queued
  })
}

test "a deadline that has passed doesn't use up an action that couldn't be sent" {
  runs.keeping(() => {
    var alarms = berthed([("invoice", :cap)])
    past_deadline(() => alarms.fire_due(hour(200)) catch _ {})
    expect sent() == []
    alarms.fire_due(hour(200))
    expect letters("invoice") == [:action(hour(132), 60_000, 0)]
  })
}

test "a follow-up stays due in a canceled task" {
  runs.keeping(() => {
    var alarms = berthed([("invoice", :cap)])
    alarms.fire_due(hour(132))
    alarms.sheet.log_stoppage("rain", stopped(20, 30))
    alarms.fire_due_saving(hour(135), save)
    alarms = restart([("invoice", :cap)])
    past_deadline(() => { expect alarms.fire_due(hour(142)) fails Canceled {} })
    expect alarms.status("invoice") == :follow_up(hour(142)) and alarms.doubts == []
    alarms.fire_due(hour(142))
    expect letters("invoice")[2..] == [:correction(hour(142), hour(142), 60_000, 0)]
  })
}

test "a settlement stays due in a canceled task" {
  runs.keeping(() => {
    var alarms = berthed(final_alone)
    alarms.sheet.completion = hour(80)
    past_deadline(() => { expect alarms.fire_due(hour(80)) fails Canceled {} })
    expect sent() == [] and alarms.doubts == [] and alarms.status("final") == :pending(hour(80))
  })
}

test "an invoice that a cancel stops during its save isn't in doubt, and is still due" {
  runs.keeping(() => {
    waiting: List<(Text, Trigger)> = [("invoice", :cap), ("broker", :cap)]
    var alarms = berthed(waiting)
    expect tasks.cancel_when(
      () => alarms.fire_due_saving(hour(132), snapshot => {
        save(snapshot)
        _ = tasks.sleep(2s)
      }),
      () => _ = tasks.sleep(1s),
    ) fails Canceled {}

    expect sent() == [] and alarms.doubts == []
    expect alarms.status("invoice") == :pending(hour(132))
    alarms = restart(waiting)
    expect alarms.doubts == [] and alarms.status("invoice") == :pending(hour(132))
  })
}

test "a save that hangs holds up a canceled task for only 5 s, and nothing is sent" {
  sim.set_max_delay(0ms)
  runs.keeping(() => {
    var alarms = behindhand(is_quiet: false)
    start = Clock.now()
    expect tasks.limit_waits(
      1s,
      () => alarms.fire_due_saving(hour(200), _ => wait(1h)),
    ) fails error.Error { .. }
    expect Clock.now() - start == 6s and Attempts.made == []
  })
}

type Relays = Int where 0 <= it <= 4
type Point = Int where 0 <= it <= 6

// Whoever wakes this calls for a stop, as a signal does. That takes other tasks to become a cancel.
const stop_signal = tasks.Notify.new()

fn wait_for_stop(relays: Int) {
  if relays == 0 {
    _ = stop_signal.wait()
  } else {
    tasks.each_index(1, _ => wait_for_stop(relays - 1))
  }
}

// Stands for a send or a save that never waits. The stop is called for during the one at `point`.
fn work_without_waiting(name: Str, point: Point) {
  if Attempts.count() == point { stop_signal.wake_all() }
  Attempts.note(Attempt { name, is_hopeless: Attempts.count() > point })
}

test "once a stop is called for, no send begins, even if nothing has waited since" (
  point: Point,
  relays: Relays,
  is_saving: Bool,
) {
  runs.keeping(() => {
    var alarms = Alarms.new(usual)
    alarms.sheet.notice = hour(10)
    alarms.register("alert", :expiry, _ => {}, _ => work_without_waiting("alert", point))
    alarms.fire_due(hour(85))
    alarms.sheet.log_stoppage("rain", stopped(20, 30))
    for name in ["invoice", "broker"] {
      alarms.register(name, :cap, firing => work_without_waiting(firing.name, point), _ => {})
    }

    var is_canceled = false
    tasks.cancel_when(
      () => {
        _ = tasks.sleep(1s)
        if is_saving {
          alarms.fire_due_saving(hour(200), _ => work_without_waiting("save", point))
        } else {
          alarms.fire_due(hour(200))
        }
      },
      () => wait_for_stop(relays),
    ) catch Canceled(_) {
      is_canceled = true
    }

    sends = Attempts.made.filter(attempt => attempt.name != "save")
    expect not sends.any(attempt => attempt.is_hopeless)

    // Only the save that ends the call comes after the stop.
    expect Attempts.made.count(attempt => attempt.is_hopeless) <= 1
    expect is_canceled == (sends.size < 3) and alarms.doubts == []
    for name in ["alert", "invoice", "broker"] {
      expect (alarms.status(name) == :fired) == sends.any(attempt => attempt.name == name)
    }
  })
}

test "a send that a deadline stops during its save only stays due if two saves fit in 5 s" {
  sim.set_max_delay(0ms)
  (save_time, is_lost) = each((2s, false), (3s, true))
  runs.keeping(() => {
    var before = berthed([("invoice", :cap)])
    expect tasks.limit_waits(200ms, () => before.fire_due_saving(hour(132), snapshot => {
      wait(save_time)
      save(snapshot)
    })) fails _

    expect sent() == []

    var after = restart([("invoice", :cap)])
    after.fire_due(hour(132))
    if is_lost {
      expect sent() == [] and after.doubts == [lost("invoice", :action, 132, 60_000)]
    } else {
      expect sent() == ["invoice 60000.00"] and after.doubts == []
    }
  })
}
