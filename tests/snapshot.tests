// A snapshot's JSON: what's written today, what earlier releases wrote, and what's refused.

import json
import laytime { ActionFailed, Alarms, Doubt, Money, Snapshot, Stoppage, Terms }
import runs
import ../helpers { hour, lost, stopped }
import ./desk {
  Desk, FakeDesk, FakeStore, Store, alert_and_invoice, berthed, final_alone, letters, load,
  register, restart, save, sent,
}

with Desk = FakeDesk {}, Store = FakeStore {}

test "any snapshot reads back" (
  terms: Terms,
  notice: Moment?,
  from: Moment,
  length: Duration?,
  now: Moment,
) {
  runs.keeping(() => {
    var alarms = Alarms.new(terms)
    alarms.sheet.notice = notice
    alarms.sheet.log_stoppage("any", Stoppage {
      from,
      until: length.map(time => from + time.abs()),
    })

    for name in ["alert", "mistake"] {
      alarms.register(name, :expiry, _ => {}, _ => {})
    }

    alarms.remove("mistake")
    alarms.fire_due_saving(now, snapshot => {
      expect json.decode_saved<Snapshot>(json.encode(snapshot)) == snapshot
    })
  })
}

const before_a_correction = `{"sheet":{`
  + `"terms":{"allowed":259200,"daily_rate":24000.00,"cap":60000.00,`
  + `"is_always_on_demurrage":false,"despatch_rate":0.00},`
  + `"notice":"1970-01-01T00:00:00.000Z","completion":"1970-01-05T04:00:00.000Z",`
  + `"stoppages":{"rain":{"from":"1970-01-04T08:00:00.000Z","until":"1970-01-04T23:00:00.000Z",`
  + `"reason":"showers"}}},`
  + `"fired":{"final":{"trigger":"settlement","due":"1970-01-05T04:00:00.000Z",`
  + `"amount":13000.00,"despatch":0.00}},`
  + `"removed":["alert"],`
  + `"doubts":[{"name":"final","send":"action",`
  + `"given":{"at":"1970-01-05T04:00:00.000Z","demurrage":28000.00,"despatch":0.00}}],`
  + `"unconfirmed":"final","unconfirmed_send":"correction",`
  + `"unconfirmed_given":{"at":"1970-01-06T00:00:00.000Z","demurrage":13000.00,"despatch":0.00}}`

test "the snapshot before a correction has this text, and a restart from it lists both sends" {
  runs.keeping(() => {
    var alarms = berthed([("alert", :expiry)]), saved = List<Text>()
    alarms.remove("alert")
    register(edit alarms, "final", :settlement, failing: :action)
    alarms.sheet.completion = hour(100)
    expect alarms.fire_due(hour(100)) fails ActionFailed { name: "final", .. }
    alarms.sheet.log_stoppage("rain", Stoppage { ..stopped(80, 95), reason: "showers" })
    alarms.fire_due_saving(hour(120), snapshot => saved.push(json.encode(snapshot)))
    expect saved[0] == before_a_correction

    _ = Store.save(saved[0])
    alarms = restart([])
    expect alarms.is_removed("alert")
    expect alarms.doubts
      == [lost("final", :action, 100, 28_000), lost("final", :correction, 120, 13_000)]
  })
}

test "the final demurrage is saved as total, so a restart doesn't correct it again" {
  runs.keeping(() => {
    var alarms = berthed([("invoice", :cap)])
    alarms.fire_due(hour(132))
    alarms.sheet.completion = hour(130)
    alarms.fire_due_saving(hour(133), save)
    expect Store.load() is some(text)
      and text.contains(`"invoice":{"trigger":"cap","total":58000.00,"amount":58000.00}`)
    expect restart([("invoice", :cap)]).status("invoice") == :fired
  })
}

// Each of the snapshots below is as an earlier release saved it, on the usual terms.
const older_start = `{"sheet":{`
  + `"terms":{"allowed":259200,"daily_rate":24000.00,"cap":60000.00,"is_always_on_demurrage":false},`

const rain_from_20_to_30 =
  `"stoppages":{"rain":{"from":"1970-01-01T20:00:00.000Z","until":"1970-01-02T06:00:00.000Z"}}},`

// At hour 95, with notice at hour 10, once "alert" had fired.
const earliest = older_start
  + `"notice":"1970-01-01T10:00:00.000Z",`
  + rain_from_20_to_30
  + `"fired":{"alert":{"trigger":"expiry","due":"1970-01-04T20:00:00.000Z"}}}`

// After the corrections at hour 135.
const before_follow_ups = older_start
  + `"notice":"1970-01-01T00:00:00.000Z",`
  + rain_from_20_to_30
  + `"fired":{"alert":{"trigger":"expiry","due":"1970-01-04T10:00:00.000Z"},`
  + `"invoice":{"trigger":"cap","due":"1970-01-06T22:00:00.000Z"}}}`

// Just before the invoice's action.
const before_doubts = older_start
  + `"notice":"1970-01-01T00:00:00.000Z","stoppages":{}},`
  + `"fired":{"invoice":{"trigger":"cap","due":"1970-01-06T12:00:00.000Z"}},"unconfirmed":"invoice"}`

// With completion at hour 60.
const before_despatch = older_start
  + `"notice":"1970-01-01T00:00:00.000Z","completion":"1970-01-03T12:00:00.000Z","stoppages":{}},`
  + `"fired":{},"doubts":[],"unconfirmed_send":"unknown"}`

test "a correction waits until its alarm is registered again, however often it's saved" {
  runs.keeping(() => {
    var bare = Alarms.resume(json.decode_saved<Snapshot>(earliest))
    bare.sheet.withdraw_stoppage("rain")
    bare.fire_due_saving(hour(96), save)
    expect bare.status("alert") is none and bare.next_due(hour(96)) is none

    var after = restart(alert_and_invoice)
    after.fire_due_saving(hour(97), save)
    expect sent() == ["alert corrected to 15000.00"]
  })
}

test "an invoice that was saved with no time and no total is corrected once" {
  runs.keeping(() => {
    _ = Store.save(earliest.replace(`"fired":{`, `"fired":{"invoice":{"trigger":"cap"},`))
    for now in [200, 201] {
      var alarms = restart(alert_and_invoice)
      alarms.sheet.completion = hour(150)
      alarms.fire_due_saving(hour(now), save)
    }

    expect sent() == ["invoice corrected to 58000.00"]
  })
}

test "no name in an older snapshot is removed" {
  runs.keeping(() => {
    expect not Alarms.resume(json.decode_saved<Snapshot>(earliest)).is_removed("alert")
  })
}

test "a snapshot's despatch rate is 0 if it gives none" {
  (given, rate) = each(("", Money(0)), (`"despatch_rate":1.00,`, Money(1)))
  snapshot = json.decode_saved<Snapshot>(earliest.replace(`"cap":`, given + `"cap":`))
  runs.keeping(() => {
    expect Alarms.resume(snapshot).sheet.terms.despatch_rate == rate
  })
}

test "a correction in an older snapshot has no follow-up, but the next one does" {
  runs.keeping(() => {
    _ = Store.save(before_follow_ups)
    var alarms = restart(alert_and_invoice)
    expect alarms.status("invoice") == :fired and alarms.next_due(hour(135)) is none
    alarms.fire_due(hour(142))
    expect Desk.deliveries() == []

    alarms.sheet.log_stoppage("swell", stopped(136, 139))
    alarms.fire_due(hour(143))
    alarms.fire_due(hour(145))
    expect letters("invoice") == [
      :correction(hour(142), hour(145), 58_000, 0),
      :correction(hour(145), hour(145), 60_000, 0),
    ]
  })
}

test "an older snapshot's unconfirmed name is in doubt, even before it's registered again" {
  runs.keeping(() => {
    _ = Store.save(before_doubts)
    var bare = restart([])
    bare.fire_due_saving(hour(133), save)
    expect restart([("invoice", :cap)]).doubts == [Doubt { name: "invoice", send: :unknown }]

    bare.acknowledge("invoice")
    bare.fire_due_saving(hour(133), save)
    expect restart([("invoice", :cap)]).doubts == [] and sent() == []
  })
}

test "an older snapshot's doubts have no time or amounts, and its unconfirmed send is one more" {
  runs.keeping(() => {
    _ = Store.save(
      before_doubts.replace(
        `"unconfirmed":`,
        `"doubts":[{"name":"invoice","send":"correction"}],"unconfirmed_send":"correction","unconfirmed":`,
      )
    )

    doubt = Doubt { name: "invoice", send: :correction, given: none }
    expect restart([("invoice", :cap)]).doubts == [doubt, doubt]
  })
}

test "a port call in an older snapshot is settled with no despatch" {
  runs.keeping(() => {
    _ = Store.save(before_despatch)
    var alarms = restart(final_alone)
    alarms.fire_due(hour(60))
    expect letters("final") == [:action(hour(60), 0, 0)]
  })
}

test "a snapshot that breaks a rule, or doesn't say what has fired, is refused" {
  (good, bad) = each(
    (`"until":"1970-01-02`, `"until":"1970-01-01`),
    (`"allowed":`, `"allowed":-`),
    (`"daily_rate":`, `"daily_rate":-`),
    (`"cap":`, `"cap":-`),
    (`"cap":`, `"despatch_rate":-1.00,"cap":`),
    (`,"fired":{"alert":{"trigger":"expiry","due":"1970-01-04T20:00:00.000Z"}}`, ""),
  )

  expect json.try_decode<Snapshot>(earliest) is not none
  expect json.try_decode<Snapshot>(earliest.replace(good, bad)) is none
}

test "a snapshot with a damaged name isn't read as if that part were missing" {
  name = each("stoppages", "notice", "until", "is_always_on_demurrage", "due")
  _ = Store.save(earliest.replace(name, "{name}x"))
  expect load() fails json.Error { .. }
}
