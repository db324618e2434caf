// What a restart carries on with, whatever crashes.

import error
import laytime { Alarms, Doubt, Send }
import runs
import sim
import ../helpers { hour, lost, stopped, usual }
import ./desk { FakeStore, NotSaved, Store, load, save }

// Unlike the desk's, these sends wait, so a simulation can lose them or crash during them.
port Mail {
  send(line: Text) within 5s -> sent
}

shared type FakeMail { sent: List<Text> = [] }

FakeMail is Mail {
  fn send(edit self, line: Text) -> Mail.send {
    @sent.push(line)
    :sent
  }
}

with Mail = FakeMail {}, Store = FakeStore {}

fn send(line: Text) {
  if Mail.send(line) is not :sent { fail error.other("no answer") }
}

// Starts as a program would. "alert" is due at hour 82 and "invoice" at hour 142.
fn start() -> Alarms {
  var alarms = if Store.load() is none { Alarms.new(usual) } else { Alarms.resume(load()) }
  alarms.sheet.notice = hour(10)
  alarms.register("alert", :expiry, _ => send("alert"), _ => send("alert corrected"))
  alarms.register("invoice", :cap, _ => send("invoice"), _ => send("invoice corrected"))
  alarms
}

test "after a restart, what had fired is corrected and the rest is rescheduled" {
  runs.keeping(() => {
    var before = start()
    before.fire_due_saving(hour(85), save)
    before.sheet.log_stoppage("wind", stopped(100, 101))
    before.fire_due_saving(hour(101), save)
    expect load().unconfirmed is none

    var after = start()
    after.sheet.log_stoppage("rain", stopped(20, 30))
    expect after.status("invoice") == :pending(hour(153))
    after.fire_due_saving(hour(200), save)
    expect Mail.sent == ["alert", "alert corrected", "invoice"]
  })
}

test "an action doesn't run until its firing is saved" {
  runs.keeping(() => {
    var alarms = start()
    Store.save.answer_next(:full)
    expect alarms.fire_due_saving(hour(85), save) fails NotSaved {}
    expect Mail.sent == [] and alarms.status("alert") == :pending(hour(82))
    alarms.fire_due_saving(hour(85), save)
    expect Mail.sent == ["alert"]
  })
}

// Says whether a desk that restarts now would be warned of a send.
fn is_in_doubt(doubt: Doubt) -> Bool { Alarms.resume(load()).doubts.has(doubt) }

// Carries on from the last snapshot.
fn work() {
  runs.keeping(() => {
    var alarms = start()
    alarms.fire_due_saving(hour(200), save)
  })
}

test "whatever crashes, nothing is sent twice, and what may be lost is named" {
  simulate(() => sim.with_crashes(() => {
    work() catch _ {}
  }))

  work()
  for name in ["alert", "invoice"] {
    times = Mail.sent.count(line => line == name)
    expect times == 1 or (times == 0 and is_in_doubt(lost(name, :action, 200, 60_000)))
  }
}

// Takes in a late report of wind, which moves "alert". "broker" is new, and is overdue.
fn report_wind() {
  runs.keeping(() => {
    var alarms = start()
    alarms.register("broker", :expiry, _ => send("broker"), _ => send("broker corrected"))
    alarms.sheet.log_stoppage("wind", stopped(40, 42))
    alarms.fire_due_saving(hour(150), save)
  })
}

test "whatever crashes, no correction is sent twice, and no stoppage is forgotten" {
  // Only the snapshots know of the rain. Without it, "invoice" would be due by hour 150.
  runs.keeping(() => {
    var alarms = start()
    alarms.sheet.log_stoppage("rain", stopped(20, 30))
    alarms.fire_due_saving(hour(95), save)
  })

  simulate(() => sim.with_crashes(() => {
    report_wind() catch _ {}
  }))

  report_wind()
  expect Mail.sent[0] == "alert"
  expect Mail.sent[1..].all(line => line == "alert corrected" or line == "broker")
  for (name, send, news) in [
    ("alert", Send.correction, "alert corrected"),
    ("broker", Send.action, "broker"),
  ] {
    times = Mail.sent.count(line => line == news)
    expect times == 1 or (times == 0 and is_in_doubt(lost(name, send, 150, 56_000)))
  }
}
