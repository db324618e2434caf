// Runs whatever is due, for `fire_due` and `fire_due_saving`.

part of laytime

// The rules on `run_due` cover every action and correction.
claim never uses fire except [Alarms.run_due]
claim never uses correct except [Alarms.run_due]

// What one send is made from.
type Letter { name: Str, owed: Owed, latest: News, now: Moment, statement: Frozen<Statement> }

// Makes each send that's owed, by trigger and then in the order of registration. Each is first
// shown to `prepare`, which may save it, and which stops the run if it fails.
fn Alarms.run_due<E>(edit self, now: Moment, prepare: fn(Alarms, Letter) fails E | Canceled)
    fails ActionFailed | Canceled | E {
  // No action fires early or twice.
  claim before fire(each, _, _) {
    (old @alarms).get(each) is some(alarm) and (old @sheet).has_reached(alarm.trigger, now)
  }

  claim before fire(each, _, _) { not (old @fired).has(each) and fire(name: each) never called }

  // Each send is told the truth.
  claim before fire(each, firing, _) { (old self).is_right_firing(each, firing, now) }
  claim before correct(each, shift, _) { (old self).is_right_shift(each, shift, now) }

  // An invoice that waits for the cap is for the cap exactly, and nobody is quoted more.
  claim before fire(_, firing, _) {
    cap = (old @sheet).terms.cap
    0 <= firing.demurrage <= cap and (firing.trigger != :cap or firing.demurrage == cap)
  }

  claim before correct(_, shift, _) { 0 <= shift.demurrage <= (old @sheet).terms.cap }

  // No correction is sent without a reason, or twice.
  claim before correct(each, shift, _) {
    (old self).has_reason_for(each, shift, now) and correct(name: each) never called
  }

  claim before correct(each, shift, _) {
    if (old @fired).get(each) is some(heard) and not heard.is_stale(old @sheet) {
      heard.is_followed_up_by(shift, old @sheet, now)
    }
  }

  // Once the amounts have stopped changing, nobody is left with any others.
  claim if succeeds and @sheet.is_final(now) { @are_invoices_right(now) }
  claim if succeeds and @sheet.is_complete(now) { @are_settlements_right(now) }

  // What an owner last heard changes only when they're told, and nobody is skipped.
  claim every each, heard in old @fired { @fired.get(each) == heard or correct(name: each) called }
  claim if succeeds { @are_all_up_to_date(now) }
  claim adds_only_what_failed(old @doubts, @doubts)
  claim (fails ActionFailed) == (fire failed or correct failed)
  claim identical(@sheet, old @sheet) and identical(@alarms, old @alarms)

  // Most calls have nothing to run, so the statement is only drawn up for the first that does.
  var drawn_up: Frozen<Statement>? = none
  for round, trigger in Trigger.all {
    invariant @has_run_up_to(round, SpecMap.of(@alarms), old self, now, drawn_up)
    invariant @has_sent_up_to(round, SpecMap.of(@alarms), old self, now)

    latest = @awaited_news(trigger) else continue
    for name, alarm in @alarms {
      invariant @has_run_up_to(round, _rest, old self, now, drawn_up)
      invariant @has_sent_up_to(round, _rest, old self, now)

      if alarm.trigger != trigger { continue }
      prove (latest.owed(@fired.get(name), now) is none) == @is_up_to_date(name, trigger, now)
      owed = latest.owed(@fired.get(name), now) else continue
      statement = drawn_up else Frozen.of(@sheet.statement(now))
      drawn_up = statement
      letter = Letter { name, owed, latest, now, statement }
      prove letter.told() == told_at(@sheet, trigger, now)
      proof telling_is_enough(@sheet, trigger, now)
      prepare(self, letter)
      alarm.send(letter, edit @fired, edit @doubts)
    }
  }

  prove every _, alarm in @alarms { Int(alarm.trigger) < Trigger.all.size }
  prove @are_all_up_to_date(now)
  proof stops_at_completion(@sheet, now)
}

// Makes one send. The order is what keeps it safe:
// 1. The caller has saved it, if it saves at all, so that a crash can't repeat it.
// 2. A cancel may have come during that save, and then the send has to stay due.
// 3. It's recorded before it runs, so that a failure can't repeat it either.
// 4. It runs, and is in doubt if it fails.
fn Alarm.send(self, letter: Letter, edit fired: Map<Text, Fired>, edit doubts: List<Doubt>)
    fails ActionFailed | Canceled {
  fail_if_canceled()
  fired[letter.name] = letter.told()
  @run(letter) catch failure {
    doubts.push(letter.doubt())
    fail failure
  }
}

fn Alarm.run(self, letter: Letter) fails ActionFailed {
  Letter { name, owed, latest, now, statement } = letter
  (trigger, demurrage, despatch) = (@trigger, statement.demurrage, statement.despatch)
  match owed {
    :action(due) => {
      firing = Firing { name, trigger, due, now, demurrage, despatch, statement }
      fire(name, firing, @action)
    }
    :correction(was_due) => {
      due = latest.due()
      shift = Shift { name, trigger, was_due, due, now, demurrage, despatch, statement }
      correct(name, shift, @correction)
    }
  }
}

// Returns what the alarm's owner will have heard.
fn Letter.told(self) -> Fired { @latest.told(@statement.demurrage, @statement.despatch) }

// Returns the doubt that losing this send would leave.
fn Letter.doubt(self) -> Doubt {
  given = Given { at: @now, demurrage: @statement.demurrage, despatch: @statement.despatch }
  Doubt { name: @name, send: if @owed is :action(_) { :action } else { :correction }, given }
}

// A signal only becomes a cancel while this task waits. That takes two turns of the other tasks, or
// three in a `race`, and one more for each task that passes it on.
const turns_for_a_cancel = 8

// A canceled task can't send anything, so an action that began in one would be used up for nothing.
// `tasks.yield_now` won't do here, as most calls of it give no other task a turn. A claim can't
// name the calls of `tasks.is_canceled`, so when this fails is only tested.
fn fail_if_canceled() {
  for _ in 0..turns_for_a_cancel {
    if not tasks.is_canceled() { _ = tasks.sleep(0s) }
  }

  if tasks.is_canceled() { fail Canceled {} }
}

// A proof can't count the calls of a later function, but it can count a closure's. So this and
// `correct` take the alarm's function as a closure, and proved.stet shows that they call it once.
internal fn fire(name: Str, firing: Firing, action: fn(Firing) fails error.Error) {
  action(firing) catch cause { fail ActionFailed { name, is_correction: false, cause } }
}

internal fn correct(name: Str, shift: Shift, correction: fn(Shift) fails error.Error) {
  correction(shift) catch cause { fail ActionFailed { name, is_correction: true, cause } }
}

// A claim can't name a parameter's calls, so every save goes through this. It's a cleanup because
// a save that a cancel cut short might still land, and record an action that never began.
internal fn store<E>(snapshot: Snapshot, save: fn(Snapshot) fails E) fails E {
  as_cleanup(() => save(snapshot))
}

// The rest is only for proofs.

// An action is told its own name and trigger, and the time, the amounts and the statement by the
// sheet as it stands.
spec fn Alarms.is_right_firing(self, name: Str, firing: Firing, now: Moment) -> Bool {
  @alarms.get(name) is some(alarm)
    and (firing.name, firing.trigger, firing.now) == (name, alarm.trigger, now)
    and firing.due == @sheet.due(alarm.trigger)
    and firing.demurrage == @sheet.demurrage(now)
    and firing.despatch == @sheet.despatch(now)
    and @sheet.is_statement(firing.statement.value, now)
}

// The same goes for a correction.
spec fn Alarms.is_right_shift(self, name: Str, shift: Shift, now: Moment) -> Bool {
  @alarms.get(name) is some(alarm)
    and (shift.name, shift.trigger, shift.now) == (name, alarm.trigger, now)
    and shift.due == @sheet.due(alarm.trigger)
    and shift.demurrage == @sheet.demurrage(now)
    and shift.despatch == @sheet.despatch(now)
    and @sheet.is_statement(shift.statement.value, now)
}

// The action has fired, the correction starts from the time that its owner last heard, and there's
// news for them or the rest of their bill has accrued.
spec fn Alarms.has_reason_for(self, name: Str, shift: Shift, now: Moment) -> Bool {
  @fired.get(name) is some(heard)
    and shift.was_due == heard.due
    and heard.needs_correction(@sheet, now)
}

// A follow-up gives the final amounts, so it's never early, and never repeats what was given.
spec fn Fired.is_followed_up_by(self, shift: Shift, sheet: TimeSheet, now: Moment) -> Bool {
  shift.was_due == shift.due
    and shift.demurrage == sheet.final_demurrage()
    and match shift.trigger {
      :expiry => false
      :cap => @amount is some(given) and given < shift.demurrage
      :settlement =>
        sheet.is_complete(now) and (@amount != shift.demurrage or @despatch != shift.despatch)
    }
}

// Each cap action that has fired was last given the demurrage as of `now`, if it's known what it
// was given.
spec fn Alarms.are_invoices_right(self, now: Moment) -> Bool {
  every name, alarm in @alarms {
    if alarm.trigger == :cap and @fired.get(name) is some(heard) and heard.amount is some(given) {
      given == @sheet.demurrage(now)
    }
  }
}

// Every settlement has been sent, and was last given both amounts as of `now`.
spec fn Alarms.are_settlements_right(self, now: Moment) -> Bool {
  every name, alarm in @alarms {
    if alarm.trigger == :settlement {
      @fired.get(name) is some(heard)
        and heard.amount == @sheet.demurrage(now)
        and heard.despatch == @sheet.despatch(now)
    }
  }
}

// `run_due` hasn't been called yet, and the alarms are still as the caller gave them.
spec fn is_first_run(alarms: Alarms, given: Alarms) -> Bool {
  Alarms.run_due never called and identical(alarms, given)
}

spec fn is_told(owner: Str) -> Bool { fire(name: owner) called or correct(name: owner) called }

// A run that began at `start` is in the round for one trigger, with the alarms in `rest` still to
// look at. It has changed nothing but `fired`, and the alarms that it has passed are up to date.
spec fn Alarms.has_run_up_to(
  self,
  round: Int,
  rest: SpecMap<Text, Alarm>,
  start: Alarms,
  now: Moment,
  drawn_up: Frozen<Statement>?,
) -> Bool {
  identical(self, Alarms { ..start, fired: @fired })
    and (if drawn_up is some(kept) { @sheet.is_statement(kept.value, now) })
    and every name, alarm in @alarms {
      if is_passed(alarm.trigger, name, round, rest) {
        @is_up_to_date(name, alarm.trigger, now)
      } else {
        @fired.get(name) == start.fired.get(name)
      }
    }
}

// Nothing in that run has failed, and its sends were recorded, and went to alarms that it has
// passed.
// Keep this apart from `has_run_up_to`: the claims that aren't about calls can't be proved from an
// invariant that is.
spec fn Alarms.has_sent_up_to(
  self,
  round: Int,
  rest: SpecMap<Text, Alarm>,
  start: Alarms,
  now: Moment,
) -> Bool {
  not (fire failed or correct failed or store failed or fail_if_canceled failed)
    and (every each: Text { @fired.get(each) == start.heard_by(each, is_told(each), now) })
    and every name, alarm in @alarms {
      is_passed(alarm.trigger, name, round, rest) or not is_told(name)
    }
}

spec fn is_passed(trigger: Trigger, name: Str, round: Int, rest: SpecMap<Text, Alarm>) -> Bool {
  Int(trigger) < round or (Int(trigger) == round and not rest.has(name))
}

// What an alarm's owner has last heard: the latest news, if they've just been told it.
spec fn Alarms.heard_by(self, name: Str, is_just_told: Bool, now: Moment) -> Fired? {
  if is_just_told and @alarms.get(name) is some(alarm) {
    return told_at(@sheet, alarm.trigger, now)
  }

  @fired.get(name)
}

spec fn is_saved_as_told(doubt: Doubt, told: Fired) -> Bool {
  last store(snapshot, _) returned _
    and snapshot.unconfirmed_doubt() == doubt
    and snapshot.fired.get(doubt.name) == told
}

spec fn doubt_of_action(name: Str, firing: Firing) -> Doubt {
  given = Given { at: firing.now, demurrage: firing.demurrage, despatch: firing.despatch }
  Doubt { name, send: :action, given }
}

spec fn doubt_of_correction(name: Str, shift: Shift) -> Doubt {
  given = Given { at: shift.now, demurrage: shift.demurrage, despatch: shift.despatch }
  Doubt { name, send: :correction, given }
}

spec fn adds_only_what_failed(earlier: [Doubt], doubts: [Doubt]) -> Bool {
  (fire failed or correct failed or doubts == earlier)
    and (every fire(name, firing, _) failed _ {
      doubts == earlier + [doubt_of_action(name, firing)]
    })
    and (every correct(name, shift, _) failed _ {
      doubts == earlier + [doubt_of_correction(name, shift)]
    })
}

// Either the alarm's owner has nothing more to hear yet, or it's pending and its time hasn't come.
spec fn Alarms.is_up_to_date(self, name: Str, trigger: Trigger, now: Moment) -> Bool {
  match @fired.get(name) {
    some(heard) => not heard.needs_correction(@sheet, now)
    none => not @sheet.has_reached(trigger, now)
  }
}

spec fn Alarms.are_all_up_to_date(self, now: Moment) -> Bool {
  every name, alarm in @alarms { @is_up_to_date(name, alarm.trigger, now) }
}
