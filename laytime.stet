// Runs actions when a ship's laytime runs out or its demurrage reaches the cap.
//
// The package reads no clock and starts no task. Keep the sheet up to date, and call `fire_due`
// after each change and whenever `next_due` comes. Actions are later functions, so do all of that
// inside `runs.keeping`.

pub module

must only panic explicitly

import error
import ./clock
import ./sheet
import ./terms

pub type Money = terms.Money
pub type Amount = terms.Amount
pub type Laytime = terms.Laytime
pub type Terms = terms.Terms
pub type Stoppage = clock.Stoppage
pub type TimeSheet = sheet.TimeSheet
pub type Trigger = sheet.Trigger
pub type LogError = sheet.LogError

// What an action is told. The demurrage is what has accrued by `now`.
pub data Firing { name: Text, trigger: Trigger, due: Moment, now: Moment, demurrage: Money }

pub type Action = later fn(Firing) fails error.Error

type Alarm { trigger: Trigger, action: Action }

// The alarms of one port call. It's unique because a copy would fire the same actions again.
pub unique type Alarms {
  // A pending action has no time of its own, so any change to this reschedules them all.
  pub sheet: TimeSheet,
  alarms: Map<Text, Alarm> = Map(),
  fired: Set<Text> = Set(),
}

pub data NameTaken { name: Text }

NameTaken is Shown {
  fn text(self) -> Text { "there's already an alarm named {@name}" }
}

pub data ActionFailed { name: Text, cause: error.Error }

ActionFailed is Shown {
  fn text(self) -> LogLine { "the action of alarm {@name} failed: {@cause}" }
}

pub fn Alarms.new(terms: Terms) -> Alarms { Alarms { sheet: TimeSheet.new(terms) } }

// Registers an action. If its time has already come, the next `fire_due` runs it.
pub fn Alarms.register(edit self, name: Str, trigger: Trigger, take action: Action)
    fails NameTaken {
  if @alarms.has(name) { fail NameTaken { name } }
  @alarms[name] = Alarm { trigger, action }
}

pub fn Alarms.has_fired(self, name: Str) -> Bool { @fired.has(name) }

// Returns when `fire_due` next has something to do, which is `now` if it's overdue. It's none if
// nothing will happen until the sheet changes.
pub fn Alarms.next_due(self, now: Moment) -> Moment? {
  times = Trigger.all.filter_map(trigger => {
    is_awaited = @alarms.any((name, alarm) => alarm.trigger == trigger and not @fired.has(name))
    if is_awaited { @sheet.due(trigger) } else { none }
  })

  max(try times.min(), now)
}

// Runs each action whose time has come: those for expiry and then those for the cap, in the order
// that they were registered.
//
// It stops at the first that fails. That one may have done part of its work, so it counts as fired.
// Call this again to run the rest.
pub fn Alarms.fire_due(edit self, now: Moment) fails ActionFailed uses tasks {
  // No action fires early or twice, and none is skipped.
  claim before fire(_, alarm, _) { (old @sheet).has_reached(alarm.trigger, now) }
  claim before fire(each, _, _) { not (old @fired).has(each) and fire(name: each) never called }
  claim every each: Text {
    @fired.has(each) == ((old @fired).has(each) or fire(name: each) called)
  }

  claim if succeeds {
    every name, alarm in @alarms {
      if @sheet.has_reached(alarm.trigger, now) { @fired.has(name) }
    }
  }

  demurrage = @sheet.demurrage(now)
  for at, trigger in Trigger.all {
    invariant every name, alarm in @alarms {
      if Int(alarm.trigger) < at and @sheet.has_reached(alarm.trigger, now) { @fired.has(name) }
    }

    due = @sheet.due(trigger) else continue
    if due > now { continue }
    spec earlier = @fired
    for name, alarm in @alarms {
      invariant @fired.has_all(earlier)
      invariant every done, each in @alarms {
        if each.trigger == trigger and not _rest.has(done) { @fired.has(done) }
      }

      if alarm.trigger == trigger and @fired.add(name) {
        fire(name, alarm, Firing { name, trigger, due, now, demurrage })
      }
    }
  }
}

fn fire(name: Str, alarm: Alarm, firing: Firing) {
  alarm.action(firing) catch cause { fail ActionFailed { name, cause } }
}
