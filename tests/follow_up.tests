// An invoice that's corrected while demurrage is still accruing is followed up with the rest.

import laytime { Alarms, Money, Shift, Terms }
import runs
import ../hours { hour, stopped }

// What an alarm's owner was told. A correction has the old time and then the new one.
type Letter = action(Money) | correction(Moment?, Moment?, Money)

port Desk {
  send(name: Text, letter: Letter)
}

shared type FakeDesk { letters: Map<Text, List<Letter>> = Map() }

FakeDesk is Desk {
  fn send(edit self, name: Text, letter: Letter) { @letters.get_or_insert(name, []).push(letter) }
}

with Desk = FakeDesk {}

fn correct(shift: Shift) {
  Desk.send(shift.name, :correction(shift.was_due, shift.due, shift.demurrage))
}

fn register(edit alarms: Alarms) {
  alarms.register(
    "alert",
    :expiry,
    firing => Desk.send("alert", :action(firing.demurrage)),
    correct,
  )
  alarms.register(
    "invoice",
    :cap,
    firing => Desk.send("invoice", :action(firing.demurrage)),
    correct,
  )
}

// Both alarms fire at hour 132, when the cap is reached. Ten hours of rain are then logged.
fn rained_on() -> Alarms {
  var alarms = Alarms.new(Terms { allowed: 72h, daily_rate: 24_000, cap: 60_000 })
  register(edit alarms)
  alarms.sheet.notice = hour(0)
  alarms.fire_due(hour(132))
  alarms.sheet.log_stoppage("rain", stopped(20, 30))
  alarms
}

const first_two: List<Letter> = [:action(60_000), :correction(hour(132), hour(142), 53_000)]

test "the rest of a corrected invoice is billed when the cap is reached again" {
  runs.keeping(() => {
    var alarms = rained_on()
    alarms.fire_due(hour(135))
    alarms.fire_due(hour(142) - 1us)
    expect Desk.letters["invoice"] == first_two

    alarms.fire_due(hour(142))
    expect alarms.next_due(hour(142)) is none
    alarms.fire_due(hour(500))
    expect Desk.letters["invoice"] == first_two + [:correction(hour(142), hour(142), 60_000)]
    expect Desk.letters["alert"] == [:action(60_000), :correction(hour(72), hour(82), 53_000)]
  })
}
