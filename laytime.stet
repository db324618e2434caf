// Runs actions when a ship's laytime runs out, its demurrage reaches the cap, or its account is
// settled at completion.
//
// The package reads no clock and starts no task. Keep the sheet up to date, and call `fire_due`
// after each change and whenever `next_due` comes. Actions are later functions, so do all of that
// inside `runs.keeping`.

pub module

must only panic explicitly

part corrections, firing, snapshot

import error
import json { Json }
import tasks
import ./clock
import ./sheet
import ./statement
import ./terms

pub type Money = terms.Money
pub type Amount = terms.Amount
pub type Laytime = terms.Laytime
pub type Terms = terms.Terms
pub type Stoppage = clock.Stoppage
pub type TimeSheet = sheet.TimeSheet
pub type Trigger = sheet.Trigger
pub type LogError = sheet.LogError
pub type Statement = statement.Statement
pub type Line = statement.Line
pub type LineKind = statement.LineKind
pub type Cause = statement.Cause

// What an action is told. The amounts are the totals that are owed by `now`. The statement is as of
// `now` too, and all the alarms of a call share it, since it grows with the stoppage log.
pub data Firing {
  name: Text,
  trigger: Trigger,
  due: Moment,
  now: Moment,
  demurrage: Money,
  despatch: Money,
  statement: Frozen<Statement>,
}

// What a correction is told. `was_due` is the time that its owner last heard, and `due` is the time
// by the sheet as it stands. Either is none if no time is in sight. They're the same if it's only
// an amount that has changed, as in a follow-up.
pub data Shift {
  name: Text,
  trigger: Trigger,
  was_due: Moment?,
  due: Moment?,
  now: Moment,
  demurrage: Money,
  despatch: Money,
  statement: Frozen<Statement>,
}

pub type Action = later fn(Firing) fails error.Error
pub type Correction = later fn(Shift) fails error.Error

// A pending action's time is none if it isn't in sight. A follow-up is one more correction, for a
// cap action whose owner was last given less than the final demurrage. It's due once that accrues.
// For a settlement, it's due at completion if either amount then differs from what was last given.
pub type Status = pending(Moment?) | fired | correction_queued | follow_up(Moment)

type Alarm { trigger: Trigger, action: Action, correction: Correction }

// Which of an alarm's functions is meant. Older snapshots don't say.
pub type Send = action | correction | unknown

// The `now` of a send, and the amounts that it gave.
pub data Given { at: Moment, demurrage: Money, despatch: Money }

// One run of an action or a correction that may or may not have done its work, and won't be
// repeated. Older snapshots don't say what it gave.
pub data Doubt { name: Text, send: Send, given: Given? = none }

// The alarms of one port call. It's unique because a copy would fire the same actions again.
pub unique type Alarms {
  // A pending action has no time of its own, so any change to this reschedules them all.
  pub sheet: TimeSheet,
  alarms: Map<Text, Alarm> = Map(),
  fired: Map<Text, Fired> = Map(),
  // The names that were removed, and haven't been registered since.
  removed: Set<Text> = Set(),
  // What may never have been sent, oldest first. Each stays until it's acknowledged.
  pub readonly doubts: List<Doubt> = [],
}
  // A correction compares two times for the same trigger, even after a restart or a removal.
  claim every name, alarm in @alarms {
    if @fired.get(name) is some(heard) { heard.trigger == alarm.trigger }
  }

  // Nothing else drops or replaces an alarm.
  claim every method except [remove] {
    every name, alarm in old @alarms { @alarms.get(name) is some(kept) and identical(kept, alarm) }
  }

  // A removed alarm stays away until it's registered again, and nothing runs for it meanwhile.
  claim every method except [register] {
    every name, _ in @alarms { (old @alarms).has(name) }
  }

  claim every method {
    every name: Text { (old @alarms).has(name) or not is_told(name) }
  }

  claim every name in @removed { not @alarms.has(name) }

  claim every method except [register, remove] { identical(@removed, old @removed) }

  // An alarm that's removed after its action has fired stays removed for good.
  claim every method {
    every name in old @removed {
      if (old @fired).has(name) { @removed.has(name) }
    }
  }

  // An action is recorded if it fires and not otherwise, even if the call then fails. Nothing makes
  // one pending again.
  claim every method {
    every each: Text {
      @fired.has(each) == ((old @fired).has(each) or fire(name: each) called)
    }
  }

  // Each send that fails gets an entry of its own, and nothing else forgets one.
  claim every method except [acknowledge] {
    @doubts.size == (old @doubts).size + if fire failed or correct failed { 1 } else { 0 }
  }

  claim every method except [acknowledge] {
    every doubt in old @doubts { @doubts.has(doubt) }
  }

pub data NameTaken { name: Text }

NameTaken is Shown {
  fn text(self) -> Text { "there's already an alarm named {@name}" }
}

pub data AlreadyFired { name: Text }

AlreadyFired is Shown {
  fn text(self) -> Text {
    "the alarm named {@name} has already fired, so a new name is needed"
  }
}

pub data NotRegistered { name: Text }

NotRegistered is Shown {
  fn text(self) -> Text { "there's no alarm named {@name}" }
}

pub data NotInDoubt { name: Text }

NotInDoubt is Shown {
  fn text(self) -> Text { "nothing is in doubt for an alarm named {@name}" }
}

pub data ActionFailed { name: Text, is_correction: Bool, cause: error.Error }

ActionFailed is Shown {
  fn text(self) -> LogLine {
    if @is_correction { return "the correction of alarm {@name} failed: {@cause}" }
    "the action of alarm {@name} failed: {@cause}"
  }
}

// The task was canceled or passed its deadline. Whatever hadn't begun is still due.
pub data Canceled {}

Canceled is Shown {
  fn text(self) -> Text {
    "the task was canceled, and the alarms that hadn't run are still due"
  }
}

pub fn Alarms.new(terms: Terms) -> Alarms {
  claim result.sheet.terms == terms and result.sheet.stoppages.is_empty()
  claim result.sheet.notice is none and result.sheet.completion is none
  claim result.alarms.is_empty() and result.fired.is_empty() and result.doubts.is_empty()
  claim result.removed.is_empty()

  Alarms { sheet: TimeSheet.new(terms) }
}

// Carries on after a restart. Register the alarms again under the same names, apart from those that
// are removed. Those that had fired won't fire again.
pub fn Alarms.resume(snapshot: Snapshot) -> Alarms {
  claim identical(result.sheet, snapshot.sheet) and identical(result.fired, snapshot.fired)
  claim identical(result.removed, snapshot.removed) and result.alarms.is_empty()
  claim result.doubts == match snapshot.unconfirmed_doubt() {
    some(doubt) => snapshot.doubts + [doubt]
    none => snapshot.doubts
  }

  var doubts = snapshot.doubts
  if snapshot.unconfirmed_doubt() is some(doubt) { doubts.push(doubt) }
  Alarms { sheet: snapshot.sheet, fired: snapshot.fired, removed: snapshot.removed, doubts }
}

// Registers an action, and the correction to run if the sheet shifts it after it has fired. If its
// time has already come, the next `fire_due` runs it. A name that has fired is refused once it's
// removed. Otherwise it carries on after a restart, for the same trigger only, and doesn't fire
// again.
pub fn Alarms.register(
  edit self,
  name: Str,
  trigger: Trigger,
  take action: Action,
  take correction: Correction,
) fails NameTaken | AlreadyFired {
  claim (fails NameTaken) == (old @alarms).has(name)
  claim (fails AlreadyFired)
    == (not (old @alarms).has(name)
      and (old @fired).get(name) is some(heard)
      and ((old @removed).has(name) or heard.trigger != trigger))
  claim if succeeds {
    @alarms.keys() == (old @alarms).keys() + [name]
      and @alarms.get(name) is some(alarm)
      and identical(alarm, Alarm { trigger, action: old action, correction: old correction })
  } else {
    identical(self, old self)
  }

  claim every other: Text {
    @is_removed(other) == ((old self).is_removed(other) and (fails or other != name))
  }

  claim identical(@sheet, old @sheet) and identical(@fired, old @fired) and @doubts == old @doubts

  if @alarms.has(name) { fail NameTaken { name } }
  if @fired.get(name) is some(heard) and (@removed.has(name) or heard.trigger != trigger) {
    fail AlreadyFired { name }
  }

  @removed.swap_remove(name)
  @alarms[name] = Alarm { trigger, action, correction }
}

// Takes an alarm back, so that none of its functions runs. What was already sent isn't forgotten:
// its doubts stay listed, and if its action has fired, the name can't be registered again.
pub fn Alarms.remove(edit self, name: Str) fails NotRegistered {
  claim succeeds == (old @alarms).has(name) and not @alarms.has(name)
  claim if fails { identical(self, old self) }
  claim every other: Text {
    @is_removed(other) == ((old self).is_removed(other) or (succeeds and other == name))
  }

  // The other alarms keep their functions and their order, and nothing else changes.
  claim identical(@alarms.entry_list(), (old @alarms).entry_list().filter(each => each.key != name))
  claim identical(self, Alarms { ..old self, alarms: @alarms, removed: @removed })
  claim fire never called and correct never called and store never called

  if not @alarms.has(name) { fail NotRegistered { name } }

  // `swap_remove` would change the order of firing.
  @alarms.retain((other, _) => other != name)
  @removed.add(name)
}

// Says whether a name was removed and hasn't been registered since. Each snapshot records that.
pub fn Alarms.is_removed(self, name: Str) -> Bool { @removed.has(name) }

// Takes an alarm's oldest entry off the list of doubts, once someone has looked into it. The next
// snapshot records that.
pub fn Alarms.acknowledge(edit self, name: Str) fails NotInDoubt {
  claim succeeds == any doubt in old @doubts { doubt.name == name }
  claim @doubts.size == (old @doubts).size - if succeeds { 1 } else { 0 }
  claim if fails { @doubts == old @doubts }
  claim every at, doubt in old @doubts {
    if doubt.name == name and (old @doubts)[..at].all(earlier => earlier.name != name) {
      @doubts == (old @doubts)[..at] + (old @doubts)[at + 1..]
    }
  }

  claim identical(self, Alarms { ..old self, doubts: @doubts })
  claim fire never called and correct never called

  oldest = @doubts.find_where(doubt => doubt.name == name) else fail NotInDoubt { name }
  _ = @doubts.remove(oldest)
}

// Returns none if no alarm has this name.
pub fn Alarms.status(self, name: Str) -> Status? {
  claim (result is none) == not @alarms.has(name)
  claim if result is some(status) and @alarms.get(name) is some(alarm) {
    match status {
      :pending(due) => not @fired.has(name) and due == @sheet.due(alarm.trigger)
      :fired => @fired.get(name) is some(heard)
        and not heard.is_stale(@sheet)
        and not heard.needs_follow_up(@sheet)
      :correction_queued => @fired.get(name) is some(heard) and heard.is_stale(@sheet)
      :follow_up(due) => @fired.get(name) is some(heard)
        and not heard.is_stale(@sheet)
        and heard.needs_follow_up(@sheet)
        and every at: Moment { (due <= at) == heard.can_follow_up(@sheet, at) }
    }
  }

  alarm = try @alarms.get(name)
  news(@sheet, alarm.trigger).status(@fired.get(name))
}

// Returns when `fire_due` next has something to do, which is `now` if it's overdue or a correction
// is queued. It's none if nothing will happen until the sheet changes.
pub fn Alarms.next_due(self, now: Moment) -> Moment? {
  // A caller who sleeps until then misses nothing, and isn't woken for nothing.
  claim every at: Moment {
    if at >= now {
      (result is some(time) and time <= at)
        == any name, alarm in @alarms { not @is_up_to_date(name, alarm.trigger, at) }
    }
  }

  claim if result is some(time) { time >= now }

  latest = Trigger.all.map(trigger => @awaited_news(trigger))
  @alarms
    .filter_map(
      (name, alarm) => (try latest[Int(alarm.trigger)]).status(@fired.get(name)).next_run(now)
    )
    .min()
}

// News takes several passes over the stoppage log, so this is none if no alarm waits for it.
fn Alarms.awaited_news(self, trigger: Trigger) -> News? {
  if @alarms.any((_, alarm) => alarm.trigger == trigger) { news(@sheet, trigger) } else { none }
}

// Runs each action or follow-up whose time has come, and each correction that's queued. Alarms for
// expiry go first, then those for the cap and then settlements, each in the order of registration.
//
// It stops at the first that fails. That one may have done part of its work, so it isn't run again,
// and joins the doubts. Call this again to run the rest. It also stops if the task is canceled.
pub fn Alarms.fire_due(edit self, now: Moment) fails ActionFailed | Canceled uses tasks {
  claim before Alarms.run_due(alarms, at, _) { at == now and is_first_run(alarms, old self) }
  claim every name: Text {
    @fired.get(name) == (old self).heard_by(name, is_told(name), now)
  }

  claim identical(@sheet, old @sheet) and identical(@alarms, old @alarms)
  claim if succeeds { @are_all_up_to_date(now) }

  claim adds_only_what_failed(old @doubts, @doubts)
  claim fails == (fire failed or correct failed or fail_if_canceled failed)

  @run_due(now, (_, _) => {})
}

// Like `fire_due`, for alarms that have to survive a restart. It saves before each action or
// correction, so that a crash can't repeat one, and again at the end. If a save fails, so does
// this, and what hasn't run stays due. It saves for up to 5 s after a cancel. Unless two saves fit
// in that time, a send that hadn't begun may be in doubt after a restart, instead of staying due.
pub fn Alarms.fire_due_saving<E>(edit self, now: Moment, save: fn(Snapshot) fails E)
    fails ActionFailed | Canceled | E uses tasks {
  claim before Alarms.run_due(alarms, at, _) { at == now and is_first_run(alarms, old self) }
  claim every name: Text {
    @fired.get(name) == (old self).heard_by(name, is_told(name), now)
  }

  claim identical(@sheet, old @sheet) and identical(@alarms, old @alarms)
  claim if succeeds { @are_all_up_to_date(now) }

  // Nothing is sent until the latest snapshot says that it has been.
  claim before fire(name, firing, _) {
    is_saved_as_told(doubt_of_action(name, firing), told_at(old @sheet, firing.trigger, now))
  }

  claim before correct(name, shift, _) {
    is_saved_as_told(doubt_of_correction(name, shift), told_at(old @sheet, shift.trigger, now))
  }

  // Each snapshot has the whole sheet, every doubt and removal, and what each owner has heard or is
  // about to.
  claim before store(snapshot, _) { identical(snapshot.sheet, old @sheet) }
  claim before store(snapshot, _) { snapshot.doubts == old @doubts }
  claim before store(snapshot, _) { identical(snapshot.removed, old @removed) }
  claim before store(snapshot, _) {
    every name: Text {
      snapshot.fired.get(name)
        == (old self).heard_by(name, is_told(name) or snapshot.unconfirmed == name, now)
    }
  }

  // A crash can only lose what was due, and never an action whose time is still to come.
  claim before store(snapshot, _) {
    if snapshot.unconfirmed is some(name) {
      (old @alarms).get(name) is some(alarm)
        and not (old self).is_up_to_date(name, alarm.trigger, now)
    }
  }

  // Nothing is saved after a send that fails, so the snapshot that names it stays the last.
  claim before store(_, _) { not (fire failed or correct failed) }
  claim adds_only_what_failed(old @doubts, @doubts)

  // The last snapshot is up to date, and leaves nothing unconfirmed.
  claim if succeeds or (fails Canceled) {
    last store(snapshot, _) returned _
      and identical(snapshot.fired, @fired)
      and snapshot.unconfirmed is none
  }

  claim fails == (fire failed or correct failed or store failed or fail_if_canceled failed)

  @run_due(now, (alarms, letter) => {
    // A send that's saved and then can't begin takes a second save to put right.
    fail_if_canceled()
    var snapshot = alarms.snapshot()
    snapshot.record_send(letter.doubt(), letter.told())
    store(snapshot, save)
  }) catch Canceled(canceled) {
    // The last snapshot may record something that now won't run.
    store(@snapshot(), save)
    fail canceled
  }

  store(@snapshot(), save)
}

fn Alarms.snapshot(self) -> Snapshot {
  Snapshot { sheet: @sheet, fired: @fired, removed: @removed, doubts: @doubts }
}
