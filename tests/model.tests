// Compares the package with a model that's written from the spec, and counts one hour at a time.

import error
import json
import laytime {
  ActionFailed, Alarms, AlreadyFired, Canceled, Cause, Doubt, Firing, Line, LineKind, Money,
  Statement, NameTaken, NotInDoubt, NotRegistered, Send, Shift, Snapshot, Status, Stoppage, Terms,
  Trigger,
}
import runs
import ../helpers { hour, lost }

// The ranges are small, so that steps often overlap and tie.
type Hour = Int where 0 <= it <= 12
type Few = Int where 0 <= it <= 3
type Room = Int where 0 <= it <= 5

// Whatever hasn't happened by this hour never will.
const horizon = 24

// Which of an alarm's functions fails, after it has done its work.
type Flaw = action | correction

// The store takes `room` snapshots and refuses the next. The program may then restart from the
// last.
data Saving { room: Room, restarts: Bool }

type Step =
  | notice(Hour?)
  | complete(Hour?)
  | stop(Few, Hour, Few?)
  | withdraw(Few)
  | register(Trigger, Flaw?)
  | remove(Few)
  | register_again(Few, Trigger, Flaw?)
  | acknowledge(Few)
  | fire(Hour)
  | fire_saving(Hour, Saving)

// Each call of an action or a correction, with the serial of its registration and all that it was
// told, and each save, with the alarm that it leaves in doubt.
type Event = fired(Int, Firing) | corrected(Int, Shift) | saved(Text?)

// How a call to fire the alarms ended.
type Outcome = done | failed(Text, Flaw) | full

// When its owner last heard, they were given `amount` and `despatch`, and the demurrage came to
// `total` in the end. Each registration has its own serial, which tells new functions from old.
data ModelAlarm {
  serial: Int,
  trigger: Trigger,
  flaw: Flaw?,
  has_fired: Bool = false,
  is_removed: Bool = false,
  heard: Moment? = none,
  total: Int = 0,
  amount: Int = 0,
  despatch: Int = 0,
}

// Demurrage is 1 an hour, and despatch is 2.
data Model {
  allowed: Few,
  cap: Few,
  is_always_on_demurrage: Bool,
  notice: Hour? = none,
  completion: Hour? = none,
  stoppages: Map<Int, (Int, Int)> = Map(),
  // Every alarm that there has been, and the numbers of those that are registered, oldest first.
  alarms: List<ModelAlarm> = [],
  registered: List<Int> = [],
  next_serial: Int = 0,
  doubts: List<Doubt> = [],
  events: List<Event> = [],
}

// Returns the laytime used and the demurrage accrued by an hour.
fn Model.totals(self, by: Int) -> (Int, Int) {
  var used = 0, owed = 0
  for each in (@notice else by)..min(by, @completion else by) {
    is_stopped = @stoppages.any((_, (from, until)) => from <= each < until)
    if used < @allowed {
      if not is_stopped { used += 1 }
    } else if owed < @cap and (@is_always_on_demurrage or not is_stopped) {
      owed += 1
    }
  }

  (used, owed)
}

fn Model.settlement(self) -> Int? {
  completion = try @completion
  if completion < try @notice { none } else { completion }
}

fn Model.despatch(self, by: Int) -> Int {
  if @settlement() is some(time) and time <= by { 2 * (@allowed - @totals(time).0) } else { 0 }
}

// Looks at each hour, and joins those of a kind.
fn Model.statement(self, by: Int) -> Statement {
  var lines = List<Line>()
  for each in (@notice else by)..min(by, @completion else by) {
    is_expired = @totals(each).0 == @allowed
    is_stopped = @stoppages.any((_, (from, until)) => from <= each < until)
    kind: LineKind = if is_stopped and not (is_expired and @is_always_on_demurrage) {
      :stopped
    } else if is_expired {
      :demurrage
    } else {
      :laytime
    }

    if lines.last()?.kind != kind {
      lines.push(Line { from: hour(each), until: hour(each), kind })
    }

    lines[lines.size - 1].until += 1h
  }

  for edit line in lines {
    if line.kind == :stopped { line.causes = @causes(line.from, line.until) }
  }

  (used, owed) = @totals(by)
  Statement {
    laytime_used: used * 1h,
    demurrage: Money(owed),
    despatch: Money(@despatch(by)),
    lines,
  }
}

fn Model.causes(self, start: Moment, end: Moment) -> List<Cause> {
  var causes = List<Cause>()
  for first in 0..=12 {
    for reference in 0..=3 {
      (from, until) = @stoppages.get(reference) else continue
      if from == first and max(hour(from), start) < min(hour(until), end) {
        causes.push(Cause { reference: "{reference}", reason: "reason {reference}" })
      }
    }
  }

  causes
}

fn Model.due(self, trigger: Trigger) -> Moment? {
  if trigger == :settlement { return hour(try @settlement()) }
  for each in (try @notice)..=(@completion else horizon) {
    (used, owed) = @totals(each)
    if used == @allowed and (trigger == :expiry or owed == @cap) { return hour(each) }
  }

  none
}

fn Model.status(self, alarm: ModelAlarm) -> Status {
  (due, total) = (@due(alarm.trigger), @totals(horizon).1)
  if not alarm.has_fired { return :pending(due) }
  if alarm.heard != due or (alarm.trigger == :cap and alarm.total != total) {
    return :correction_queued
  }

  if alarm.trigger == :settlement {
    time = @settlement() else return :fired
    if (alarm.amount, alarm.despatch) == (@totals(time).1, @despatch(time)) { return :fired }
    return :follow_up(hour(time))
  }

  if alarm.trigger == :expiry or alarm.amount == total { return :fired }

  var accrued_by = 0
  while @totals(accrued_by).1 < total { accrued_by += 1 }
  :follow_up(hour(accrued_by))
}

// Returns what an alarm's owner is owed at an hour, if anything.
fn Model.news(self, number: Int, at: Int) -> Event? {
  alarm = @alarms[number]
  (name, trigger, now, demurrage) = ("{number}", alarm.trigger, hour(at), Money(@totals(at).1))
  despatch = Money(@despatch(at))
  match @status(alarm) {
    :pending(some(due)) if due <= now => :fired(alarm.serial, Firing {
      name,
      trigger,
      due,
      now,
      demurrage,
      despatch,
      statement: Frozen.of(@statement(at)),
    })
    :correction_queued => {
      :corrected(alarm.serial, Shift {
        name,
        trigger,
        was_due: alarm.heard,
        due: @due(trigger),
        now,
        demurrage,
        despatch,
        statement: Frozen.of(@statement(at)),
      })
    }
    :follow_up(time) if time <= now => {
      due = @due(trigger)
      :corrected(alarm.serial, Shift {
        name,
        trigger,
        was_due: due,
        due,
        now,
        demurrage,
        despatch,
        statement: Frozen.of(@statement(at)),
      })
    }
    else => none
  }
}

fn Model.next_due(self, from: Int) -> Moment? {
  for at in from..=horizon {
    for number in @registered {
      if @news(number, at) is not none { return hour(at) }
    }
  }

  none
}

// Keeps the model as a restart from each save would find it. With no room given, nothing is saved.
data ModelStore { room: Int? = none, kept: List<Model> = [] }

fn ModelStore.is_full(self) -> Bool { @room == @kept.size }

fn Model.save(edit self, edit store: ModelStore, unconfirmed: Doubt?) {
  if store.room is none { return }
  @events.push(:saved(unconfirmed?.name))
  var restarted = self
  if unconfirmed is some(doubt) { restarted.doubts.push(doubt) }
  store.kept.push(restarted)
}

fn Model.fire(edit self, at: Int, edit store: ModelStore) -> Outcome {
  for trigger in [Trigger.expiry, Trigger.cap, Trigger.settlement] {
    for number in copy @registered {
      if @alarms[number].trigger != trigger { continue }
      event = @news(number, at) else continue
      if store.is_full() { return :full }
      @alarms[number].has_fired = true
      @alarms[number].heard = @due(trigger)
      @alarms[number].total = @totals(horizon).1
      @alarms[number].amount = @totals(at).1
      @alarms[number].despatch = @despatch(at)
      send: Send = if event is :fired(_, _) { :action } else { :correction }
      doubt = lost("{number}", send, at, Money(@totals(at).1), Money(@despatch(at)))
      @save(edit store, doubt)
      @events.push(event)
      ran: Flaw = if event is :fired(_, _) { :action } else { :correction }
      if @alarms[number].flaw == ran {
        @doubts.push(doubt)
        return :failed("{number}", ran)
      }
    }
  }

  if store.is_full() { return :full }
  @save(edit store, none)
  :done
}

port Heard {
  note(event: Event)
}

shared type FakeHeard { events: List<Event> = [] }

FakeHeard is Heard {
  fn note(edit self, event: Event) { @events.push(event) }
}

with Heard = FakeHeard {}

fn hear(event: Event, is_failing: Bool) {
  Heard.note(event)
  if is_failing { fail error.other("the line dropped") }
}

fn register(edit alarms: Alarms, number: Int, alarm: ModelAlarm) {
  alarms.register(
    "{number}",
    alarm.trigger,
    firing => hear(:fired(alarm.serial, firing), alarm.flaw == :action),
    shift => hear(:corrected(alarm.serial, shift), alarm.flaw == :correction),
  )
}

// The number is the next one, or an earlier alarm's.
fn try_register(
  edit alarms: Alarms,
  edit model: Model,
  number: Int,
  trigger: Trigger,
  flaw: Flaw?,
) {
  serial = model.next_serial
  model.next_serial += 1
  if number == model.alarms.size { model.alarms.push(ModelAlarm { serial, trigger, flaw }) }
  earlier = model.alarms[number]
  alarm = ModelAlarm { ..earlier, serial, trigger, flaw, is_removed: false }
  if model.registered.has(number) {
    expect register(edit alarms, number, alarm) fails NameTaken { .. }
    return
  }

  if earlier.has_fired and (earlier.is_removed or earlier.trigger != trigger) {
    expect register(edit alarms, number, alarm) fails AlreadyFired { .. }
    return
  }

  register(edit alarms, number, alarm)
  model.alarms[number] = alarm
  model.registered.push(number)
}

data Full {}

fn outcome_of(firing: fn() fails ActionFailed | Canceled | Full) -> Outcome {
  firing() catch problem {
    return match problem {
      ActionFailed(failure) =>
        :failed(failure.name, if failure.is_correction { :correction } else { :action })
      Canceled(_) => panic("nothing cancels this test")
      Full(_) => :full
    }
  }

  :done
}

fn resume(saved: Str, model: Model) -> Alarms {
  var alarms = Alarms.resume(json.decode_saved<Snapshot>(saved))
  for number in model.registered { register(edit alarms, number, model.alarms[number]) }
  alarms
}

fn fire_saving(edit alarms: Alarms, edit model: Model, now: Int, saving: Saving) {
  var kept = List<Text>(), store = ModelStore { room: saving.room }
  outcome = outcome_of(() => alarms.fire_due_saving(hour(now), snapshot => {
    if kept.size == saving.room { fail Full {} }
    Heard.note(:saved(snapshot.unconfirmed))
    kept.push(json.encode(snapshot))
  }))

  expected = model.fire(now, edit store)
  expect outcome == expected and Heard.events == model.events

  // A crash could leave any of the snapshots as the last, so each has to be right.
  for at, saved in kept {
    resumed = resume(saved, model)
    expect resumed.sheet == alarms.sheet
    expect_same_alarms(resumed, store.kept[at])
  }

  if saving.restarts and kept.last() is some(saved) {
    alarms = resume(saved, model)
    model.doubts = store.kept[kept.size - 1].doubts
  }
}

fn expect_same_alarms(alarms: Alarms, model: Model) {
  for number, alarm in model.alarms {
    expected = if model.registered.has(number) { some(model.status(alarm)) } else { none }
    expect alarms.status("{number}") == expected
    expect alarms.is_removed("{number}") == alarm.is_removed
  }

  expect not alarms.is_removed("{model.alarms.size}")
  expect alarms.status("{model.alarms.size}") is none and alarms.doubts == model.doubts
  expect [0, 6].all(from => alarms.next_due(hour(from)) == model.next_due(from))
}

fn take_step(edit alarms: Alarms, edit model: Model, step: Step) {
  match step {
    :notice(at) => {
      alarms.sheet.notice = at.map(n => hour(n))
      model.notice = at
    }
    :complete(at) => {
      alarms.sheet.completion = at.map(n => hour(n))
      model.completion = at
    }
    :stop(reference, from, length) => {
      until = length.map(n => hour(from + n))
      alarms.sheet.log_stoppage("{reference}", Stoppage {
        from: hour(from),
        until,
        reason: "reason {reference}",
      })

      model.stoppages[reference] = (from, from + (length else 1000))
    }
    :withdraw(reference) => if model.stoppages.swap_remove(reference) is not none {
      alarms.sheet.withdraw_stoppage("{reference}")
    }
    :register(trigger, flaw) =>
      try_register(edit alarms, edit model, model.alarms.size, trigger, flaw)
    :remove(number) => if model.registered.find(number) is some(at) {
      alarms.remove("{number}")
      _ = model.registered.remove(at)
      model.alarms[number].is_removed = true
    } else {
      expect alarms.remove("{number}") fails NotRegistered { .. }
    }
    :register_again(number, trigger, flaw) =>
      try_register(edit alarms, edit model, number, trigger, flaw)
    :acknowledge(number) => if model.doubts.map(doubt => doubt.name).find("{number}") is some(at) {
      alarms.acknowledge("{number}")
      _ = model.doubts.remove(at)
    } else {
      expect alarms.acknowledge("{number}") fails NotInDoubt { .. }
    }
    :fire(now) => {
      var no_store = ModelStore {}
      outcome = outcome_of(() => alarms.fire_due(hour(now)))
      expected = model.fire(now, edit no_store)
      expect outcome == expected
    }
    :fire_saving(now, saving) => fire_saving(edit alarms, edit model, now, saving)
  }
}

test "it agrees with the model" (
  allowed: Few,
  cap: Few,
  is_always_on_demurrage: Bool,
  notice: Few,
  steps: List<Step>,
) {
  runs.keeping(() => {
    var model = Model { allowed, cap, is_always_on_demurrage }
    var alarms = Alarms.new(Terms {
      allowed: allowed * 1h,
      daily_rate: 24,
      cap: Money(cap),
      is_always_on_demurrage,
      despatch_rate: 48,
    })

    opening: List<Step> = [
      :notice(notice),
      :register(:settlement, none),
      :register(:cap, none),
      :register(:expiry, none),
    ]
    for step in opening + steps + [:fire(12)] {
      take_step(edit alarms, edit model, step)
      expect Heard.events == model.events
      expect Trigger.all.all(trigger => alarms.sheet.due(trigger) == model.due(trigger))
      expect_same_alarms(alarms, model)
      for each in 0..=horizon {
        (used, owed) = model.totals(each)
        expect alarms.sheet.laytime_used(hour(each)) == used * 1h
        expect alarms.sheet.demurrage(hour(each)) == Money(owed)
        expect alarms.sheet.despatch(hour(each)) == Money(model.despatch(each))
      }

      for each in [2, 7, horizon] {
        expect alarms.sheet.statement(hour(each)) == model.statement(each)
      }
    }
  })
}
