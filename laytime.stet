// Runs actions when a ship's laytime runs out, its demurrage reaches the cap, or its account is
// settled at completion.
//
// The package reads no clock and starts no task. Keep the sheet up to date, and call `fire_due`
// after each change and whenever `next_due` comes. Actions are later functions, so do all of that
// inside `runs.keeping`.

pub module

must only panic explicitly

part corrections, snapshot

import error
import json { Json }
import tasks
import ./clock
import ./sheet
import ./statement
import ./terms

pub type Money = terms.Money
pub type Amount = terms.Amount
pub type Laytime = terms.Laytime
pub type Terms = terms.Terms
pub type Stoppage = clock.Stoppage
pub type TimeSheet = sheet.TimeSheet
pub type Trigger = sheet.Trigger
pub type LogError = sheet.LogError
pub type Statement = statement.Statement
pub type Line = statement.Line
pub type LineKind = statement.LineKind
pub type Cause = statement.Cause

// What an action is told. The amounts are the totals that are owed by `now`. The statement is as of
// `now` too, and all the alarms of a call share it, since it grows with the stoppage log.
pub data Firing {
  name: Text,
  trigger: Trigger,
  due: Moment,
  now: Moment,
  demurrage: Money,
  despatch: Money,
  statement: Frozen<Statement>,
}

// What a correction is told. `was_due` is the time that its owner last heard, and `due` is the time
// by the sheet as it stands. Either is none if no time is in sight. They're the same if it's only
// an amount that has changed, as in a follow-up.
pub data Shift {
  name: Text,
  trigger: Trigger,
  was_due: Moment?,
  due: Moment?,
  now: Moment,
  demurrage: Money,
  despatch: Money,
  statement: Frozen<Statement>,
}

pub type Action = later fn(Firing) fails error.Error
pub type Correction = later fn(Shift) fails error.Error

// A pending action's time is none if it isn't in sight. A follow-up is one more correction, for a
// cap action whose owner was last given less than the final demurrage. It's due once that accrues.
// For a settlement, it's due at completion if either amount then differs from what was last given.
pub type Status = pending(Moment?) | fired | correction_queued | follow_up(Moment)

type Alarm { trigger: Trigger, action: Action, correction: Correction }

// Which of an alarm's functions is meant. Older snapshots don't say.
pub type Send = action | correction | unknown

// The `now` of a send, and the amounts that it gave.
pub data Given { at: Moment, demurrage: Money, despatch: Money }

// One run of an action or a correction that may or may not have done its work, and won't be
// repeated. Older snapshots don't say what it gave.
pub data Doubt { name: Text, send: Send, given: Given? = none }

// The alarms of one port call. It's unique because a copy would fire the same actions again.
pub unique type Alarms {
  // A pending action has no time of its own, so any change to this reschedules them all.
  pub sheet: TimeSheet,
  alarms: Map<Text, Alarm> = Map(),
  fired: Map<Text, Fired> = Map(),
  // The names that were removed, and haven't been registered since.
  removed: Set<Text> = Set(),
  // What may never have been sent, oldest first. Each stays until it's acknowledged.
  pub readonly doubts: List<Doubt> = [],
}
  // A correction compares two times for the same trigger, even after a restart or a removal.
  claim every name, alarm in @alarms {
    if @fired.get(name) is some(heard) { heard.trigger == alarm.trigger }
  }

  // Nothing else drops or replaces an alarm.
  claim every method except [remove] {
    every name, alarm in old @alarms { @alarms.get(name) is some(kept) and identical(kept, alarm) }
  }

  // A removed alarm stays away until it's registered again, and nothing runs for it meanwhile.
  claim every method except [register] {
    every name, _ in @alarms { (old @alarms).has(name) }
  }

  claim every method {
    every name: Text { (old @alarms).has(name) or not is_told(name) }
  }

  claim every name in @removed { not @alarms.has(name) }

  claim every method except [register, remove] { identical(@removed, old @removed) }

  // An alarm that's removed after its action has fired stays removed for good.
  claim every method {
    every name in old @removed {
      if (old @fired).has(name) { @removed.has(name) }
    }
  }

  // An action is recorded if it fires and not otherwise, even if the call then fails. Nothing makes
  // one pending again.
  claim every method {
    every each: Text {
      @fired.has(each) == ((old @fired).has(each) or fire(name: each) called)
    }
  }

  // Each send that fails gets an entry of its own, and nothing else forgets one.
  claim every method except [acknowledge] {
    @doubts.size == (old @doubts).size + if fire failed or correct failed { 1 } else { 0 }
  }

  claim every method except [acknowledge] {
    every doubt in old @doubts { @doubts.has(doubt) }
  }

// The rules on `run_due` cover every action and correction.
claim never uses fire except [Alarms.run_due]
claim never uses correct except [Alarms.run_due]

pub data NameTaken { name: Text }

NameTaken is Shown {
  fn text(self) -> Text { "there's already an alarm named {@name}" }
}

pub data AlreadyFired { name: Text }

AlreadyFired is Shown {
  fn text(self) -> Text {
    "the alarm named {@name} has already fired, so a new name is needed"
  }
}

pub data NotRegistered { name: Text }

NotRegistered is Shown {
  fn text(self) -> Text { "there's no alarm named {@name}" }
}

pub data NotInDoubt { name: Text }

NotInDoubt is Shown {
  fn text(self) -> Text { "nothing is in doubt for an alarm named {@name}" }
}

pub data ActionFailed { name: Text, is_correction: Bool, cause: error.Error }

ActionFailed is Shown {
  fn text(self) -> LogLine {
    if @is_correction { return "the correction of alarm {@name} failed: {@cause}" }
    "the action of alarm {@name} failed: {@cause}"
  }
}

// The task was canceled or passed its deadline. Whatever hadn't begun is still due.
pub data Canceled {}

Canceled is Shown {
  fn text(self) -> Text {
    "the task was canceled, and the alarms that hadn't run are still due"
  }
}

pub fn Alarms.new(terms: Terms) -> Alarms {
  claim result.sheet.terms == terms and result.sheet.stoppages.is_empty()
  claim result.sheet.notice is none and result.sheet.completion is none
  claim result.alarms.is_empty() and result.fired.is_empty() and result.doubts.is_empty()
  claim result.removed.is_empty()

  Alarms { sheet: TimeSheet.new(terms) }
}

// Carries on after a restart. Register the alarms again under the same names, apart from those that
// are removed. Those that had fired won't fire again.
pub fn Alarms.resume(snapshot: Snapshot) -> Alarms {
  claim identical(result.sheet, snapshot.sheet) and identical(result.fired, snapshot.fired)
  claim identical(result.removed, snapshot.removed) and result.alarms.is_empty()
  claim result.doubts == match snapshot.unconfirmed_doubt() {
    some(doubt) => snapshot.doubts + [doubt]
    none => snapshot.doubts
  }

  var doubts = snapshot.doubts
  if snapshot.unconfirmed_doubt() is some(doubt) { doubts.push(doubt) }
  Alarms { sheet: snapshot.sheet, fired: snapshot.fired, removed: snapshot.removed, doubts }
}

// Registers an action, and the correction to run if the sheet shifts it after it has fired. If its
// time has already come, the next `fire_due` runs it. A name that has fired is refused once it's
// removed. Otherwise it carries on after a restart, for the same trigger only, and doesn't fire
// again.
pub fn Alarms.register(
  edit self,
  name: Str,
  trigger: Trigger,
  take action: Action,
  take correction: Correction,
) fails NameTaken | AlreadyFired {
  claim (fails NameTaken) == (old @alarms).has(name)
  claim (fails AlreadyFired)
    == (not (old @alarms).has(name)
      and (old @fired).get(name) is some(heard)
      and ((old @removed).has(name) or heard.trigger != trigger))
  claim if succeeds {
    @alarms.keys() == (old @alarms).keys() + [name]
      and @alarms.get(name) is some(alarm)
      and identical(alarm, Alarm { trigger, action: old action, correction: old correction })
  } else {
    identical(self, old self)
  }

  claim every other: Text {
    @is_removed(other) == ((old self).is_removed(other) and (fails or other != name))
  }

  claim identical(@sheet, old @sheet) and identical(@fired, old @fired) and @doubts == old @doubts

  if @alarms.has(name) { fail NameTaken { name } }
  if @fired.get(name) is some(heard) and (@removed.has(name) or heard.trigger != trigger) {
    fail AlreadyFired { name }
  }

  @removed.swap_remove(name)
  @alarms[name] = Alarm { trigger, action, correction }
}

// Takes an alarm back, so that none of its functions runs. What was already sent isn't forgotten:
// its doubts stay listed, and if its action has fired, the name can't be registered again.
pub fn Alarms.remove(edit self, name: Str) fails NotRegistered {
  claim succeeds == (old @alarms).has(name) and not @alarms.has(name)
  claim if fails { identical(self, old self) }
  claim every other: Text {
    @is_removed(other) == ((old self).is_removed(other) or (succeeds and other == name))
  }

  // The other alarms keep their functions and their order, and nothing else changes.
  claim identical(@alarms.entry_list(), (old @alarms).entry_list().filter(each => each.key != name))
  claim identical(self, Alarms { ..old self, alarms: @alarms, removed: @removed })
  claim fire never called and correct never called and store never called

  if not @alarms.has(name) { fail NotRegistered { name } }

  // `swap_remove` would change the order of firing.
  @alarms.retain((other, _) => other != name)
  @removed.add(name)
}

// Says whether a name was removed and hasn't been registered since. Each snapshot records that.
pub fn Alarms.is_removed(self, name: Str) -> Bool { @removed.has(name) }

// Takes an alarm's oldest entry off the list of doubts, once someone has looked into it. The next
// snapshot records that.
pub fn Alarms.acknowledge(edit self, name: Str) fails NotInDoubt {
  claim succeeds == any doubt in old @doubts { doubt.name == name }
  claim @doubts.size == (old @doubts).size - if succeeds { 1 } else { 0 }
  claim if fails { @doubts == old @doubts }
  claim every at, doubt in old @doubts {
    if doubt.name == name and (old @doubts)[..at].all(earlier => earlier.name != name) {
      @doubts == (old @doubts)[..at] + (old @doubts)[at + 1..]
    }
  }

  claim identical(self, Alarms { ..old self, doubts: @doubts })
  claim fire never called and correct never called

  oldest = @doubts.find_where(doubt => doubt.name == name) else fail NotInDoubt { name }
  _ = @doubts.remove(oldest)
}

// Returns none if no alarm has this name.
pub fn Alarms.status(self, name: Str) -> Status? {
  claim (result is none) == not @alarms.has(name)
  claim if result is some(status) and @alarms.get(name) is some(alarm) {
    match status {
      :pending(due) => not @fired.has(name) and due == @sheet.due(alarm.trigger)
      :fired => @fired.get(name) is some(heard)
        and not heard.is_stale(@sheet)
        and not heard.needs_follow_up(@sheet)
      :correction_queued => @fired.get(name) is some(heard) and heard.is_stale(@sheet)
      :follow_up(due) => @fired.get(name) is some(heard)
        and not heard.is_stale(@sheet)
        and heard.needs_follow_up(@sheet)
        and every at: Moment { (due <= at) == heard.can_follow_up(@sheet, at) }
    }
  }

  alarm = try @alarms.get(name)
  news(@sheet, alarm.trigger).status(@fired.get(name))
}

// Returns when `fire_due` next has something to do, which is `now` if it's overdue or a correction
// is queued. It's none if nothing will happen until the sheet changes.
pub fn Alarms.next_due(self, now: Moment) -> Moment? {
  // A caller who sleeps until then misses nothing, and isn't woken for nothing.
  claim every at: Moment {
    if at >= now {
      (result is some(time) and time <= at)
        == any name, alarm in @alarms { not @is_up_to_date(name, alarm.trigger, at) }
    }
  }

  claim if result is some(time) { time >= now }

  latest = Trigger.all.map(trigger => @awaited_news(trigger))
  @alarms
    .filter_map(
      (name, alarm) => (try latest[Int(alarm.trigger)]).status(@fired.get(name)).next_run(now)
    )
    .min()
}

// News takes several passes over the stoppage log, so this is none if no alarm waits for it.
fn Alarms.awaited_news(self, trigger: Trigger) -> News? {
  if @alarms.any((_, alarm) => alarm.trigger == trigger) { news(@sheet, trigger) } else { none }
}

// Runs each action or follow-up whose time has come, and each correction that's queued. Alarms for
// expiry go first, then those for the cap and then settlements, each in the order of registration.
//
// It stops at the first that fails. That one may have done part of its work, so it isn't run again,
// and joins the doubts. Call this again to run the rest. It also stops if the task is canceled.
pub fn Alarms.fire_due(edit self, now: Moment) fails ActionFailed | Canceled uses tasks {
  claim before Alarms.run_due(alarms, at, _) { at == now and is_first_run(alarms, old self) }
  claim every name: Text {
    @fired.get(name) == (old self).heard_by(name, is_told(name), now)
  }

  claim identical(@sheet, old @sheet) and identical(@alarms, old @alarms)
  claim if succeeds {
    every name, alarm in @alarms { @is_up_to_date(name, alarm.trigger, now) }
  }

  claim adds_only_what_failed(old @doubts, @doubts)
  claim fails == (fire failed or correct failed or fail_if_canceled failed)

  @run_due(now, (_, _, _) => {})
}

// Like `fire_due`, for alarms that have to survive a restart. It saves before each action or
// correction, so that a crash can't repeat one, and again at the end. If a save fails, so does
// this, and what hasn't run stays due. It saves for up to 5 s after a cancel. Unless two saves fit
// in that time, a send that hadn't begun may be in doubt after a restart, instead of staying due.
pub fn Alarms.fire_due_saving<E>(edit self, now: Moment, save: fn(Snapshot) fails E)
    fails ActionFailed | Canceled | E uses tasks {
  claim before Alarms.run_due(alarms, at, _) { at == now and is_first_run(alarms, old self) }
  claim every name: Text {
    @fired.get(name) == (old self).heard_by(name, is_told(name), now)
  }

  claim identical(@sheet, old @sheet) and identical(@alarms, old @alarms)
  claim if succeeds {
    every name, alarm in @alarms { @is_up_to_date(name, alarm.trigger, now) }
  }

  // Nothing is sent until the latest snapshot says that it has been.
  claim before fire(name, firing, _) {
    is_saved_as_told(doubt_of_action(name, firing), told_at(old @sheet, firing.trigger, now))
  }

  claim before correct(name, shift, _) {
    is_saved_as_told(doubt_of_correction(name, shift), told_at(old @sheet, shift.trigger, now))
  }

  // Each snapshot has the whole sheet, every doubt and removal, and what each owner has heard or is
  // about to.
  claim before store(snapshot, _) { identical(snapshot.sheet, old @sheet) }
  claim before store(snapshot, _) { snapshot.doubts == old @doubts }
  claim before store(snapshot, _) { identical(snapshot.removed, old @removed) }
  claim before store(snapshot, _) {
    every name: Text {
      snapshot.fired.get(name)
        == (old self).heard_by(name, is_told(name) or snapshot.unconfirmed == name, now)
    }
  }

  // A crash can only lose what was due, and never an action whose time is still to come.
  claim before store(snapshot, _) {
    if snapshot.unconfirmed is some(name) {
      (old @alarms).get(name) is some(alarm)
        and not (old self).is_up_to_date(name, alarm.trigger, now)
    }
  }

  // Nothing is saved after a send that fails, so the snapshot that names it stays the last.
  claim before store(_, _) { not (fire failed or correct failed) }
  claim adds_only_what_failed(old @doubts, @doubts)

  // The last snapshot is up to date, and leaves nothing unconfirmed.
  claim if succeeds or (fails Canceled) {
    last store(snapshot, _) returned _
      and identical(snapshot.fired, @fired)
      and snapshot.unconfirmed is none
  }

  claim fails == (fire failed or correct failed or store failed or fail_if_canceled failed)

  @run_due(now, (alarms, doubt, told) => {
    // A send that's saved and then can't begin takes a second save to put right.
    fail_if_canceled()
    var snapshot = alarms.snapshot()
    snapshot.record_send(doubt, told)
    store(snapshot, save)
  }) catch Canceled(canceled) {
    // The last snapshot may record something that now won't run.
    store(@snapshot(), save)
    fail canceled
  }

  store(@snapshot(), save)
}

fn Alarms.snapshot(self) -> Snapshot {
  Snapshot { sheet: @sheet, fired: @fired, removed: @removed, doubts: @doubts }
}

// Before each send, `prepare` is shown the doubt that losing it would leave, and the entry that
// will go into `fired`. It stops the run if it fails.
fn Alarms.run_due<E>(edit self, now: Moment, prepare: fn(Alarms, Doubt, Fired) fails E | Canceled)
    fails ActionFailed | Canceled | E {
  // No action fires early or twice.
  claim before fire(each, _, _) {
    (old @alarms).get(each) is some(alarm) and (old @sheet).has_reached(alarm.trigger, now)
  }

  claim before fire(each, _, _) { not (old @fired).has(each) and fire(name: each) never called }

  // Each is told its own name and trigger, and the times, the amounts and the statement by the
  // sheet as it stands.
  claim before fire(each, firing, _) {
    (old @alarms).get(each) is some(alarm)
      and (firing.name, firing.trigger, firing.now) == (each, alarm.trigger, now)
      and firing.due == (old @sheet).due(alarm.trigger)
      and firing.demurrage == (old @sheet).demurrage(now)
      and firing.despatch == (old @sheet).despatch(now)
      and (old @sheet).is_statement(firing.statement.value, now)
  }

  claim before correct(each, shift, _) {
    (old @alarms).get(each) is some(alarm)
      and (shift.name, shift.trigger, shift.now) == (each, alarm.trigger, now)
      and shift.demurrage == (old @sheet).demurrage(now)
      and shift.despatch == (old @sheet).despatch(now)
      and (old @sheet).is_statement(shift.statement.value, now)
  }

  // An invoice that waits for the cap is for the cap exactly, and nobody is quoted more.
  claim before fire(_, firing, _) {
    cap = (old @sheet).terms.cap
    0 <= firing.demurrage <= cap and (firing.trigger != :cap or firing.demurrage == cap)
  }

  claim before correct(_, shift, _) { 0 <= shift.demurrage <= (old @sheet).terms.cap }

  // Only an action that had fired is corrected, and only if there's news for its owner or the rest
  // of their bill has accrued.
  claim before correct(each, shift, _) {
    (old @fired).get(each) is some(heard)
      and (old @alarms).get(each) is some(alarm)
      and shift.was_due == heard.due
      and heard.needs_correction(old @sheet, now)
      and shift.due == (old @sheet).due(alarm.trigger)
      and correct(name: each) never called
  }

  // A follow-up gives the final amounts, so it's never early, and never repeats what was given.
  claim before correct(each, shift, _) {
    if (old @fired).get(each) is some(heard) and not heard.is_stale(old @sheet) {
      shift.was_due == shift.due
        and shift.demurrage == (old @sheet).final_demurrage()
        and match shift.trigger {
          :expiry => false
          :cap => heard.amount is some(given) and given < shift.demurrage
          :settlement => (old @sheet).is_complete(now)
            and (heard.amount != shift.demurrage or heard.despatch != shift.despatch)
        }
    }
  }

  // Once demurrage has stopped accruing, no invoice is left at any other amount.
  claim if succeeds and @sheet.is_final(now) {
    every name, alarm in @alarms {
      if alarm.trigger == :cap and @fired.get(name) is some(heard) and heard.amount is some(given) {
        given == @sheet.demurrage(now)
      }
    }
  }

  // Once the work is complete, every settlement has been sent, and none is left at other amounts.
  claim if succeeds and @sheet.is_complete(now) {
    every name, alarm in @alarms {
      if alarm.trigger == :settlement {
        @fired.get(name) is some(heard)
          and heard.amount == @sheet.demurrage(now)
          and heard.despatch == @sheet.despatch(now)
      }
    }
  }

  // What an owner last heard changes only when they're told, and nobody is skipped.
  claim every each, heard in old @fired { @fired.get(each) == heard or correct(name: each) called }
  claim if succeeds {
    every name, alarm in @alarms { @is_up_to_date(name, alarm.trigger, now) }
  }

  claim adds_only_what_failed(old @doubts, @doubts)
  claim (fails ActionFailed) == (fire failed or correct failed)
  claim identical(@sheet, old @sheet) and identical(@alarms, old @alarms)

  // Most calls have nothing to run, so the statement is only drawn up for the first that does.
  var drawn_up: Frozen<Statement>? = none
  for at, trigger in Trigger.all {
    invariant if drawn_up is some(kept) { @sheet.is_statement(kept.value, now) }
    invariant identical(@doubts, old @doubts) and not (fire failed or correct failed)
    invariant every each: Text {
      @fired.get(each) == (old self).heard_by(each, is_told(each), now)
    }

    invariant every name, alarm in @alarms {
      if Int(alarm.trigger) < at { @is_up_to_date(name, alarm.trigger, now) }
    }

    invariant every name, alarm in @alarms {
      if Int(alarm.trigger) >= at {
        @fired.get(name) == (old @fired).get(name) and correct(name: name) never called
      }
    }

    latest = @awaited_news(trigger) else continue
    due = latest.due()
    for name, alarm in @alarms {
      invariant if drawn_up is some(kept) { @sheet.is_statement(kept.value, now) }
      invariant identical(@doubts, old @doubts) and not (fire failed or correct failed)
      invariant every each: Text {
        @fired.get(each) == (old self).heard_by(each, is_told(each), now)
      }

      invariant every other, each in @alarms {
        if Int(each.trigger) > at or (each.trigger == trigger and _rest.has(other)) {
          @fired.get(other) == (old @fired).get(other) and correct(name: other) never called
        }
      }

      invariant every other, each in @alarms {
        if Int(each.trigger) < at or (each.trigger == trigger and not _rest.has(other)) {
          @is_up_to_date(other, each.trigger, now)
        }
      }

      if alarm.trigger != trigger { continue }
      prove (latest.status(@fired.get(name)).next_run(now) == now)
        == not @is_up_to_date(name, trigger, now)
      if latest.status(@fired.get(name)).next_run(now) != now { continue }
      statement = drawn_up else Frozen.of(@sheet.statement(now))
      drawn_up = statement
      (demurrage, despatch) = (statement.demurrage, statement.despatch)
      told = latest.told(demurrage, despatch)
      prove told == told_at(@sheet, trigger, now)
      proof telling_is_enough(@sheet, trigger, now)
      given = Given { at: now, demurrage, despatch }
      if @fired.get(name) is some(heard) {
        was_due = heard.due
        doubt = Doubt { name, send: :correction, given }
        prepare(self, doubt, told)
        fail_if_canceled()
        @fired[name] = told
        shift = Shift { name, trigger, was_due, due, now, demurrage, despatch, statement }
        correct(name, shift, alarm.correction) catch failure {
          @doubts.push(doubt)
          fail failure
        }
      } else if due is some(time) {
        doubt = Doubt { name, send: :action, given }
        prepare(self, doubt, told)
        fail_if_canceled()
        @fired[name] = told
        firing = Firing { name, trigger, due: time, now, demurrage, despatch, statement }
        fire(name, firing, alarm.action) catch failure {
          @doubts.push(doubt)
          fail failure
        }
      }
    }
  }

  prove every _, alarm in @alarms { Int(alarm.trigger) < Trigger.all.size }
  prove every name, alarm in @alarms { @is_up_to_date(name, alarm.trigger, now) }
  proof stops_at_completion(@sheet, now)
}

// A signal only becomes a cancel while this task waits. That takes two turns of the other tasks, or
// three in a `race`, and one more for each task that passes it on.
const turns_for_a_cancel = 8

// A canceled task can't send anything, so an action that began in one would be used up for nothing.
// `tasks.yield_now` won't do here, as most calls of it give no other task a turn. A claim can't
// name the calls of `tasks.is_canceled`, so when this fails is only tested.
fn fail_if_canceled() {
  for _ in 0..turns_for_a_cancel {
    if not tasks.is_canceled() { _ = tasks.sleep(0s) }
  }

  if tasks.is_canceled() { fail Canceled {} }
}

// A proof can't count the calls of a later function, but it can count a closure's. So this and
// `correct` take the alarm's function as a closure, and proved.stet shows that they call it once.
internal fn fire(name: Str, firing: Firing, action: fn(Firing) fails error.Error) {
  action(firing) catch cause { fail ActionFailed { name, is_correction: false, cause } }
}

internal fn correct(name: Str, shift: Shift, correction: fn(Shift) fails error.Error) {
  correction(shift) catch cause { fail ActionFailed { name, is_correction: true, cause } }
}

// A claim can't name a parameter's calls, so every save goes through this. It's a cleanup because
// a save that a cancel cut short might still land, and record an action that never began.
internal fn store<E>(snapshot: Snapshot, save: fn(Snapshot) fails E) fails E {
  as_cleanup(() => save(snapshot))
}

// The rest is only for proofs.

// `run_due` hasn't been called yet, and the alarms are still as the caller gave them.
spec fn is_first_run(alarms: Alarms, given: Alarms) -> Bool {
  Alarms.run_due never called and identical(alarms, given)
}

spec fn is_told(owner: Str) -> Bool { fire(name: owner) called or correct(name: owner) called }

// What an alarm's owner has last heard: the latest news, if they've just been told it.
spec fn Alarms.heard_by(self, name: Str, is_just_told: Bool, now: Moment) -> Fired? {
  if is_just_told and @alarms.get(name) is some(alarm) {
    return told_at(@sheet, alarm.trigger, now)
  }

  @fired.get(name)
}

spec fn is_saved_as_told(doubt: Doubt, told: Fired) -> Bool {
  last store(snapshot, _) returned _
    and snapshot.unconfirmed_doubt() == doubt
    and snapshot.fired.get(doubt.name) == told
}

spec fn doubt_of_action(name: Str, firing: Firing) -> Doubt {
  given = Given { at: firing.now, demurrage: firing.demurrage, despatch: firing.despatch }
  Doubt { name, send: :action, given }
}

spec fn doubt_of_correction(name: Str, shift: Shift) -> Doubt {
  given = Given { at: shift.now, demurrage: shift.demurrage, despatch: shift.despatch }
  Doubt { name, send: :correction, given }
}

spec fn adds_only_what_failed(earlier: [Doubt], doubts: [Doubt]) -> Bool {
  (fire failed or correct failed or doubts == earlier)
    and (every fire(name, firing, _) failed _ {
      doubts == earlier + [doubt_of_action(name, firing)]
    })
    and (every correct(name, shift, _) failed _ {
      doubts == earlier + [doubt_of_correction(name, shift)]
    })
}

// Either the alarm's owner has nothing more to hear yet, or it's pending and its time hasn't come.
spec fn Alarms.is_up_to_date(self, name: Str, trigger: Trigger, now: Moment) -> Bool {
  match @fired.get(name) {
    some(heard) => not heard.needs_correction(@sheet, now)
    none => not @sheet.has_reached(trigger, now)
  }
}
