// Compares the package with a model that's written from the spec, and counts one hour at a time.

import error
import laytime { Alarms, Firing, Money, Shift, Status, Stoppage, Terms, Trigger }
import runs
import ../hours { hour }

// The ranges are small, so that steps often overlap and tie.
type Hour = Int where 0 <= it <= 12
type Few = Int where 0 <= it <= 3

// Whatever hasn't happened by this hour never will.
const horizon = 24

// Which of an alarm's functions fails, after it has done its work.
type Flaw = action | correction

type Step =
  | notice(Hour?)
  | complete(Hour?)
  | stop(Few, Hour, Few?)
  | withdraw(Few)
  | register(Trigger, Flaw?)
  | fire(Hour)

// Each call of an action or a correction, with the number of its alarm and all that it was told.
type Event = fired(Int, Firing) | corrected(Int, Shift)

// How a call to fire the alarms ended.
type Outcome = done | failed(Text, Flaw)

data ModelAlarm { trigger: Trigger, flaw: Flaw?, has_fired: Bool = false, heard: Moment? = none }

// Demurrage is 1 an hour.
data Model {
  allowed: Few,
  cap: Few,
  is_always_on_demurrage: Bool,
  notice: Hour? = none,
  completion: Hour? = none,
  stoppages: Map<Int, (Int, Int)> = Map(),
  alarms: List<ModelAlarm> = [],
  events: List<Event> = [],
}

// Returns the laytime used and the demurrage accrued by an hour.
fn Model.totals(self, by: Int) -> (Int, Int) {
  var used = 0, owed = 0
  for each in (@notice else by)..min(by, @completion else by) {
    is_stopped = @stoppages.any((_, (from, until)) => from <= each < until)
    if used < @allowed {
      if not is_stopped { used += 1 }
    } else if owed < @cap and (@is_always_on_demurrage or not is_stopped) {
      owed += 1
    }
  }

  (used, owed)
}

fn Model.due(self, trigger: Trigger) -> Moment? {
  for each in (try @notice)..=(@completion else horizon) {
    (used, owed) = @totals(each)
    if used == @allowed and (trigger == :expiry or owed == @cap) { return hour(each) }
  }

  none
}

fn Model.status(self, alarm: ModelAlarm) -> Status {
  due = @due(alarm.trigger)
  if not alarm.has_fired {
    :pending(due)
  } else if alarm.heard == due {
    :fired
  } else {
    :correction_queued
  }
}

// Returns what an alarm's owner is owed at an hour, if anything.
fn Model.news(self, number: Int, at: Int) -> Event? {
  alarm = @alarms[number]
  (name, trigger, now, demurrage) = ("{number}", alarm.trigger, hour(at), Money(@totals(at).1))
  match @status(alarm) {
    :pending(some(due)) if due <= now =>
      :fired(number, Firing { name, trigger, due, now, demurrage })
    :correction_queued => {
      :corrected(number, Shift {
        name,
        trigger,
        was_due: alarm.heard,
        due: @due(trigger),
        now,
        demurrage,
      })
    }
    else => none
  }
}

fn Model.next_due(self, from: Int) -> Moment? {
  for at in from..=horizon {
    for number in 0..@alarms.size {
      if @news(number, at) is not none { return hour(at) }
    }
  }

  none
}

fn Model.fire(edit self, at: Int) -> Outcome {
  for trigger in [Trigger.expiry, Trigger.cap] {
    for number in 0..@alarms.size {
      if @alarms[number].trigger != trigger { continue }
      event = @news(number, at) else continue
      @alarms[number].has_fired = true
      @alarms[number].heard = @due(trigger)
      @events.push(event)
      ran: Flaw = if event is :fired(_, _) { :action } else { :correction }
      if @alarms[number].flaw == ran { return :failed("{number}", ran) }
    }
  }

  :done
}

port Heard {
  note(event: Event)
}

shared type FakeHeard { events: List<Event> = [] }

FakeHeard is Heard {
  fn note(edit self, event: Event) { @events.push(event) }
}

fn hear(event: Event, is_failing: Bool) {
  Heard.note(event)
  if is_failing { fail error.other("the line dropped") }
}

fn register(edit alarms: Alarms, number: Int, trigger: Trigger, flaw: Flaw?) {
  alarms.register(
    "{number}",
    trigger,
    firing => hear(:fired(number, firing), flaw == :action),
    shift => hear(:corrected(number, shift), flaw == :correction),
  )
}

fn fire(edit alarms: Alarms, now: Moment) -> Outcome {
  alarms.fire_due(now) catch failure {
    return :failed(failure.name, if failure.is_correction { :correction } else { :action })
  }

  :done
}

fn take_step(edit alarms: Alarms, edit model: Model, step: Step) {
  match step {
    :notice(at) => {
      alarms.sheet.notice = at.map(n => hour(n))
      model.notice = at
    }
    :complete(at) => {
      alarms.sheet.completion = at.map(n => hour(n))
      model.completion = at
    }
    :stop(reference, from, length) => {
      until = length.map(n => hour(from + n))
      alarms.sheet.log_stoppage("{reference}", Stoppage { from: hour(from), until })
      model.stoppages[reference] = (from, from + (length else 1000))
    }
    :withdraw(reference) => if model.stoppages.swap_remove(reference) is not none {
      alarms.sheet.withdraw_stoppage("{reference}")
    }
    :register(trigger, flaw) => {
      register(edit alarms, model.alarms.size, trigger, flaw)
      model.alarms.push(ModelAlarm { trigger, flaw })
    }
    :fire(now) => {
      outcome = fire(edit alarms, hour(now))
      expected = model.fire(now)
      expect outcome == expected
    }
  }
}

test "it agrees with the model" (
  allowed: Few,
  cap: Few,
  is_always_on_demurrage: Bool,
  notice: Few,
  steps: List<Step>,
) with Heard = FakeHeard {} {
  runs.keeping(() => {
    var model = Model { allowed, cap, is_always_on_demurrage }
    var alarms = Alarms.new(Terms {
      allowed: allowed * 1h,
      daily_rate: 24,
      cap: Money(cap),
      is_always_on_demurrage,
    })

    opening: List<Step> = [:notice(notice), :register(:cap, none), :register(:expiry, none)]
    for step in opening + steps + [:fire(12)] {
      take_step(edit alarms, edit model, step)
      expect Heard.events == model.events
      expect Trigger.all.all(trigger => alarms.sheet.due(trigger) == model.due(trigger))
      for number, alarm in model.alarms { expect alarms.status("{number}") == model.status(alarm) }
      expect alarms.status("{model.alarms.size}") is none
      expect [0, 6].all(from => alarms.next_due(hour(from)) == model.next_due(from))
      for each in 0..=horizon {
        (used, owed) = model.totals(each)
        expect alarms.sheet.laytime_used(hour(each)) == used * 1h
        expect alarms.sheet.demurrage(hour(each)) == Money(owed)
      }
    }
  })
}
