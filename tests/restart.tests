import error
import json
import laytime { Alarms, AlreadyFired, Doubt, Money, Send, Snapshot, Stoppage, Terms }
import runs
import sim
import ../helpers { hour, lost, stopped, usual }
import ./desk { FakeStore, NotSaved, Store, load, save }

// Unlike the desk's, these sends wait, so a simulation can lose them or crash during them.
port Mail {
  send(line: Text) within 5s -> sent
}

shared type FakeMail { sent: List<Text> = [] }

FakeMail is Mail {
  fn send(edit self, line: Text) -> Mail.send {
    @sent.push(line)
    :sent
  }
}

with Mail = FakeMail {}, Store = FakeStore {}

fn send(line: Text) {
  if Mail.send(line) is not :sent { fail error.other("no answer") }
}

// Starts as a program would. "alert" is due at hour 82 and "invoice" at hour 142.
fn start() -> Alarms {
  var alarms = if Store.load() is none { Alarms.new(usual) } else { Alarms.resume(load()) }
  alarms.sheet.notice = hour(10)
  alarms.register("alert", :expiry, _ => send("alert"), _ => send("alert corrected"))
  alarms.register("invoice", :cap, _ => send("invoice"), _ => send("invoice corrected"))
  alarms
}

test "after a restart, what had fired is corrected and the rest is rescheduled" {
  runs.keeping(() => {
    var before = start()
    before.fire_due_saving(hour(85), save)
    before.sheet.log_stoppage("wind", stopped(100, 101))
    before.fire_due_saving(hour(101), save)
    expect load().unconfirmed is none

    var after = start()
    after.sheet.log_stoppage("rain", stopped(20, 30))
    expect after.status("invoice") == :pending(hour(153))
    after.fire_due_saving(hour(200), save)
    expect Mail.sent == ["alert", "alert corrected", "invoice"]
  })
}

test "an action doesn't run until its firing is saved" {
  runs.keeping(() => {
    var alarms = start()
    Store.save.answer_next(:full)
    expect alarms.fire_due_saving(hour(85), save) fails NotSaved {}
    expect Mail.sent == [] and alarms.status("alert") == :pending(hour(82))
    alarms.fire_due_saving(hour(85), save)
    expect Mail.sent == ["alert"]
  })
}

test "a name that had fired can't be taken for the other trigger" {
  runs.keeping(() => {
    var before = start()
    before.fire_due_saving(hour(85), save)
    var after = Alarms.resume(load())
    expect after.register("alert", :cap, _ => {}, _ => {}) fails AlreadyFired { name: "alert" }
  })
}

test "any snapshot reads back" (
  terms: Terms,
  notice: Moment?,
  from: Moment,
  length: Duration?,
  now: Moment,
) {
  runs.keeping(() => {
    var alarms = Alarms.new(terms)
    alarms.sheet.notice = notice
    alarms.sheet.log_stoppage("any", Stoppage {
      from,
      until: length.map(time => from + time.abs()),
    })

    for name in ["alert", "mistake"] {
      alarms.register(name, :expiry, _ => {}, _ => {})
    }

    alarms.remove("mistake")
    alarms.fire_due_saving(now, snapshot => {
      expect json.decode_saved<Snapshot>(json.encode(snapshot)) == snapshot
    })
  })
}

// As it was saved at hour 95, with rain from hour 20 to 30 and "alert" fired.
const on_disk = `{"sheet":{`
  + `"terms":{"allowed":259200,"daily_rate":24000.00,"cap":60000.00,"is_always_on_demurrage":false},`
  + `"notice":"1970-01-01T10:00:00.000Z",`
  + `"stoppages":{"rain":{"from":"1970-01-01T20:00:00.000Z","until":"1970-01-02T06:00:00.000Z"}}},`
  + `"fired":{"alert":{"trigger":"expiry","due":"1970-01-04T20:00:00.000Z"}}}`

test "a correction waits until its alarm is registered again, however often it's saved" {
  runs.keeping(() => {
    var bare = Alarms.resume(json.decode_saved<Snapshot>(on_disk))
    bare.sheet.withdraw_stoppage("rain")
    bare.fire_due_saving(hour(96), save)
    expect bare.status("alert") is none and bare.next_due(hour(96)) is none

    var after = start()
    after.fire_due_saving(hour(97), save)
    expect Mail.sent == ["alert corrected"]
  })
}

test "an invoice that was saved with no time and no total is corrected once" {
  runs.keeping(() => {
    _ = Store.save(on_disk.replace(`"fired":{`, `"fired":{"invoice":{"trigger":"cap"},`))
    for now in [200, 201] {
      var alarms = start()
      alarms.sheet.completion = hour(150)
      alarms.fire_due_saving(hour(now), save)
    }

    expect Mail.sent == ["invoice corrected"]
  })
}

test "no name in an older snapshot is removed" {
  runs.keeping(() => {
    expect not Alarms.resume(json.decode_saved<Snapshot>(on_disk)).is_removed("alert")
  })
}

test "a snapshot's despatch rate is 0 if it gives none" {
  (given, rate) = each(("", Money(0)), (`"despatch_rate":1.00,`, Money(1)))
  snapshot = json.decode_saved<Snapshot>(on_disk.replace(`"cap":`, given + `"cap":`))
  runs.keeping(() => {
    expect Alarms.resume(snapshot).sheet.terms.despatch_rate == rate
  })
}

test "a snapshot that breaks a rule, or doesn't say what has fired, is refused" {
  (good, bad) = each(
    (`"until":"1970-01-02`, `"until":"1970-01-01`),
    (`"allowed":`, `"allowed":-`),
    (`"daily_rate":`, `"daily_rate":-`),
    (`"cap":`, `"cap":-`),
    (`"cap":`, `"despatch_rate":-1.00,"cap":`),
    (`,"fired":{"alert":{"trigger":"expiry","due":"1970-01-04T20:00:00.000Z"}}`, ""),
  )

  expect json.try_decode<Snapshot>(on_disk) is not none
  expect json.try_decode<Snapshot>(on_disk.replace(good, bad)) is none
}

test "a snapshot with a damaged name isn't read as if that part were missing" {
  name = each("stoppages", "notice", "until", "is_always_on_demurrage", "due")
  _ = Store.save(on_disk.replace(name, "{name}x"))
  expect load() fails json.Error { .. }
}

// Says whether a desk that restarts now would be warned of a send.
fn is_in_doubt(doubt: Doubt) -> Bool { Alarms.resume(load()).doubts.has(doubt) }

// Carries on from the last snapshot.
fn work() {
  runs.keeping(() => {
    var alarms = start()
    alarms.fire_due_saving(hour(200), save)
  })
}

test "whatever crashes, nothing is sent twice, and what may be lost is named" {
  simulate(() => sim.with_crashes(() => {
    work() catch _ {}
  }))

  work()
  for name in ["alert", "invoice"] {
    times = Mail.sent.count(line => line == name)
    expect times == 1 or (times == 0 and is_in_doubt(lost(name, :action, 200, 60_000)))
  }
}

// Takes in a late report of wind, which moves "alert". "broker" is new, and is overdue.
fn report_wind() {
  runs.keeping(() => {
    var alarms = start()
    alarms.register("broker", :expiry, _ => send("broker"), _ => send("broker corrected"))
    alarms.sheet.log_stoppage("wind", stopped(40, 42))
    alarms.fire_due_saving(hour(150), save)
  })
}

test "whatever crashes, no correction is sent twice, and no stoppage is forgotten" {
  // Only the snapshots know of the rain. Without it, "invoice" would be due by hour 150.
  runs.keeping(() => {
    var alarms = start()
    alarms.sheet.log_stoppage("rain", stopped(20, 30))
    alarms.fire_due_saving(hour(95), save)
  })

  simulate(() => sim.with_crashes(() => {
    report_wind() catch _ {}
  }))

  report_wind()
  expect Mail.sent[0] == "alert"
  expect Mail.sent[1..].all(line => line == "alert corrected" or line == "broker")
  for (name, send, news) in [
    ("alert", Send.correction, "alert corrected"),
    ("broker", Send.action, "broker"),
  ] {
    times = Mail.sent.count(line => line == news)
    expect times == 1 or (times == 0 and is_in_doubt(lost(name, send, 150, 56_000)))
  }
}
