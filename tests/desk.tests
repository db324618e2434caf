// The chartering desk that the tests share: alarms that write to it, and a store to restart from.

import error
import json
import laytime { Alarms, Money, Snapshot, Statement, Terms, Trigger }
import ../helpers { hour, usual }

// What an alarm's owner was told: the time, or the old time and the new one, and then the demurrage
// and the despatch.
pub type Letter = action(Moment, Money, Money) | correction(Moment?, Moment?, Money, Money)

pub data Delivery { name: Text, letter: Letter, statement: Statement }

// These never wait, so a send is seen even if it begins in a canceled task.
pub port Desk {
  receive(delivery: Delivery)
  deliveries() -> List<Delivery>
}

pub shared type FakeDesk { pub received: List<Delivery> = [] }

pub FakeDesk is Desk {
  fn receive(edit self, delivery: Delivery) { @received.push(delivery) }

  fn deliveries(self) -> List<Delivery> { @received }
}

// Returns what one alarm's owner has been told.
pub fn letters(name: Str) -> List<Letter> {
  Desk.deliveries().filter(each => each.name == name).map(each => each.letter)
}

// Returns each send's alarm and demurrage, in the order that they went out.
pub fn sent() -> List<Text> {
  Desk.deliveries().map(each => match each.letter {
    :action(_, demurrage, _) => "{each.name} {demurrage}"
    :correction(_, _, demurrage, _) => "{each.name} corrected to {demurrage}"
  })
}

// Keeps the last snapshot. A simulation can lose a save, or its reply.
pub port Store {
  save(text: Text) keeps within 5s -> saved | full
  load() -> Text?
}

pub shared type FakeStore { pub saved: Text? = none }

pub FakeStore is Store {
  fn save(edit self, text: Text) -> Store.save {
    @saved = text
    :saved
  }

  fn load(self) -> Text? { @saved }
}

pub data NotSaved {}

pub fn save(snapshot: Snapshot) {
  if Store.save(json.encode(snapshot)) is not :saved { fail NotSaved {} }
}

pub fn load() -> Snapshot {
  json.decode_saved<Snapshot>(Store.load() else panic("nothing has been saved"))
}

// Which of an alarm's functions fail, after they've written to the desk.
pub type Failing = neither | action | correction | both

pub fn register(edit alarms: Alarms, name: Str, trigger: Trigger, failing: Failing = :neither) {
  alarms.register(
    name,
    trigger,
    firing => {
      letter = Letter.action(firing.due, firing.demurrage, firing.despatch)
      Desk.receive(Delivery { name: firing.name, letter, statement: firing.statement.value })
      if failing is :action | :both { fail error.other("the line dropped") }
    },
    shift => {
      letter = Letter.correction(shift.was_due, shift.due, shift.demurrage, shift.despatch)
      Desk.receive(Delivery { name: shift.name, letter, statement: shift.statement.value })
      if failing is :correction | :both { fail error.other("the line dropped") }
    },
  )
}

pub const alert_and_invoice: List<(Text, Trigger)> = [("alert", :expiry), ("invoice", :cap)]
pub const final_alone: List<(Text, Trigger)> = [("final", :settlement)]

// Starts a port call with notice at hour 0, and registers the alarms that are listed. On the usual
// terms, laytime runs out at hour 72 and the cap is reached at hour 132.
pub fn berthed(waiting: [(Text, Trigger)], terms: Terms = usual) -> Alarms {
  var alarms = Alarms.new(terms)
  alarms.sheet.notice = hour(0)
  for (name, trigger) in waiting { register(edit alarms, name, trigger) }
  alarms
}

// Resumes from the last snapshot, and registers just the alarms that are listed.
pub fn restart(waiting: [(Text, Trigger)]) -> Alarms {
  var alarms = Alarms.resume(load())
  for (name, trigger) in waiting { register(edit alarms, name, trigger) }
  alarms
}
