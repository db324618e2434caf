// A send that may have been lost is remembered until the desk acknowledges it.

import error
import json
import laytime { ActionFailed, Alarms, Snapshot, Terms }
import runs
import ../hours { hour }

port World {
  note(line: Text)
  save(text: Text)
  load() -> Text
}

shared type FakeWorld { lines: List<Text> = [], saved: Text = "" }

FakeWorld is World {
  fn note(edit self, line: Text) { @lines.push(line) }

  fn save(edit self, text: Text) { @saved = text }

  fn load(self) -> Text { @saved }
}

with World = FakeWorld {}

fn save(snapshot: Snapshot) { World.save(json.encode(snapshot)) }

fn load() -> Snapshot { json.decode_saved<Snapshot>(World.load()) }

fn send(line: Text, is_down: Bool) {
  World.note(line)
  if is_down { fail error.other("the mail is down") }
}

// `failing` names the alarm whose action fails.
fn register(edit alarms: Alarms, failing: Str = "") {
  for name in ["invoice", "broker"] {
    is_down = name == failing
    alarms.register(
      name,
      :cap,
      firing => send(firing.name, is_down),
      shift => World.note("{shift.name} corrected to {shift.demurrage}"),
    )
  }
}

// Both alarms are due at hour 132.
fn berthed(failing: Str = "") -> Alarms {
  var alarms = Alarms.new(Terms { allowed: 72h, daily_rate: 24_000, cap: 60_000 })
  register(edit alarms, failing)
  alarms.sheet.notice = hour(0)
  alarms
}

test "an invoice that failed is still in doubt after the next call and a restart" {
  runs.keeping(() => {
    var alarms = berthed(failing: "invoice")
    expect alarms.fire_due_saving(hour(132), save) fails ActionFailed { name: "invoice", .. }
    alarms.fire_due_saving(hour(132), save)
    expect World.lines == ["invoice", "broker"]
    expect load().unconfirmed == "invoice"
  })
}
