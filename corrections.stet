// The rules for when an alarm's owner is owed a correction or a follow-up.
//
// Nothing is really queued. What an owner last heard (`Fired`) is compared with what the sheet says
// now (`News`), so a correction is never out of date when it runs.

part of laytime

// An action that has fired, with what its owner last heard.
data Fired {
  trigger: Trigger,
  due: Moment?,
  // The final demurrage, if the alarm is for the cap and that's out of sight. There's then no time
  // to move, but a stoppage still changes what an invoice should have said.
  final_demurrage: Money? = none,
  // The demurrage that was last given, unless the alarm is for expiry. Older snapshots don't say.
  amount: Amount? = none,
  // The despatch that was last given, if the alarm is for settlement.
  despatch: Amount? = none,
}

// Snapshots keep the name that they were first saved with.
Fired is Json { final_demurrage as "total" }

// What the sheet says of a trigger. A settlement has no account while it has no time.
type News = expiry(due: Moment?) | cap(CapNews) | settlement(Account?)

// `accrued_at` is when the demurrage first comes to its final amount.
data CapNews { due: Moment?, final_demurrage: Amount, accrued_at: Moment? }

// The settlement time, and what's owed then.
data Account { due: Moment, demurrage: Amount, despatch: Amount }

fn news(sheet: TimeSheet, trigger: Trigger) -> News {
  claim result.is_true_of(sheet, trigger)

  match trigger {
    :expiry => :expiry(sheet.expiry())
    :cap => :cap(cap_news(sheet))
    :settlement => :settlement(account_of(sheet))
  }
}

fn cap_news(sheet: TimeSheet) -> CapNews {
  if sheet.cap_time() is some(due) {
    return CapNews { due, final_demurrage: sheet.terms.cap, accrued_at: due }
  }

  final_demurrage = sheet.final_demurrage()
  CapNews { due: none, final_demurrage, accrued_at: sheet.time_owing(final_demurrage) }
}

fn account_of(sheet: TimeSheet) -> Account? {
  due = try sheet.settlement_time()
  Account { due, demurrage: sheet.demurrage(due), despatch: sheet.despatch(due) }
}

fn News.due(self) -> Moment? {
  match self {
    :expiry(due) => due
    :cap(cap) => cap.due
    :settlement(account) => account?.due
  }
}

// Returns an alarm's status. `fired` is none if its action hasn't fired.
fn News.status(self, fired: read Fired?) -> Status {
  heard = fired else return :pending(@due())

  // Every alarm is corrected when its time moves. For expiry, that's the only rule.
  if heard.due != @due() { return :correction_queued }
  match self {
    :expiry(_) => :fired
    :cap(cap) => cap_status(heard, cap)
    :settlement(account) => settlement_status(heard, account)
  }
}

fn cap_status(heard: Fired, cap: CapNews) -> Status {
  if cap.due is none and heard.final_demurrage != cap.final_demurrage { return :correction_queued }

  // An older snapshot doesn't say what was given, so there's nothing to follow up.
  given = heard.amount else return :fired

  // A sheet with other terms can lower the cap without moving its time.
  if given > cap.final_demurrage { return :correction_queued }
  if given < cap.final_demurrage and cap.accrued_at is some(time) { return :follow_up(time) }
  :fired
}

fn settlement_status(heard: Fired, account: Account?) -> Status {
  owed = account else return :fired
  is_right = heard.amount == owed.demurrage and heard.despatch == owed.despatch
  if is_right { :fired } else { :follow_up(owed.due) }
}

// Returns when an alarm with this status next runs, which is `now` if that's overdue.
fn Status.next_run(self, now: Moment) -> Moment? {
  match self {
    :pending(due) => due.map(time => max(time, now))
    :follow_up(due) => max(due, now)
    :correction_queued => now
    :fired => none
  }
}

// A send whose time has come. A follow-up is sent as a correction.
type Owed = action(due: Moment) | correction(was_due: Moment?)

// Returns the send that an alarm is owed by `now`, if any.
fn News.owed(self, fired: read Fired?, now: Moment) -> Owed? {
  if fired is some(heard) {
    if @status(heard).next_run(now) == now { :correction(heard.due) } else { none }
  } else {
    if @due() is some(due) and due <= now { :action(due) } else { none }
  }
}

// Returns what an owner has heard, once they're told this news and the amounts so far.
fn News.told(self, demurrage: Amount, despatch: Amount) -> Fired {
  match self {
    :expiry(due) => Fired { trigger: :expiry, due }
    :cap(cap) => Fired {
      trigger: :cap,
      due: cap.due,
      final_demurrage: if cap.due is none { cap.final_demurrage } else { none },
      amount: demurrage,
    }
    :settlement(_) => Fired { trigger: :settlement, due: @due(), amount: demurrage, despatch }
  }
}

// The rest is only for proofs. It states the same rules from the sheet alone, so that the code
// above is checked against something other than itself.

spec fn News.is_true_of(self, sheet: TimeSheet, trigger: Trigger) -> Bool {
  @due() == sheet.due(trigger) and match self {
    :expiry(_) => trigger == :expiry
    :cap(cap) => trigger == :cap and cap.is_true_of(sheet)
    :settlement(none) => trigger == :settlement
    :settlement(some(owed)) => trigger == :settlement
      and owed.demurrage == sheet.demurrage(owed.due)
      and owed.despatch == sheet.despatch(owed.due)
  }
}

spec fn CapNews.is_true_of(self, sheet: TimeSheet) -> Bool {
  @final_demurrage == sheet.final_demurrage()
    and if @final_demurrage > 0 {
      every at: Moment {
        (@accrued_at is some(time) and time <= at) == sheet.is_final(at)
      }
    }
}

// What an owner has heard, if they were told at `now`.
spec fn told_at(sheet: TimeSheet, trigger: Trigger, now: Moment) -> Fired {
  due = sheet.due(trigger)
  Fired {
    trigger,
    due,
    final_demurrage: if trigger == :cap and due is none {
      some(sheet.final_demurrage())
    } else {
      none
    },
    amount: if trigger != :expiry { some(sheet.demurrage(now)) } else { none },
    despatch: if trigger == :settlement { some(sheet.despatch(now)) } else { none },
  }
}

// The time has moved since the owner heard it or, for the cap, the final demurrage has.
spec fn Fired.is_stale(self, sheet: TimeSheet) -> Bool {
  final = sheet.final_demurrage()
  is_final_stale =
    (@due is none and @final_demurrage != final) or (@amount is some(given) and given > final)
  @due != sheet.due(@trigger) or (@trigger == :cap and is_final_stale)
}

// The owner of a cap action was last given less than the final demurrage, or a settlement's owner
// was given something other than the amounts at completion.
spec fn Fired.needs_follow_up(self, sheet: TimeSheet) -> Bool {
  match @trigger {
    :expiry => false
    :cap => @amount is some(given) and given < sheet.final_demurrage()
    :settlement => sheet.settlement_time() is some(time)
      and (@amount != sheet.demurrage(time) or @despatch != sheet.despatch(time))
  }
}

spec fn Fired.can_follow_up(self, sheet: TimeSheet, now: Moment) -> Bool {
  if @trigger == :settlement { sheet.is_complete(now) } else { sheet.is_final(now) }
}

spec fn Fired.needs_correction(self, sheet: TimeSheet, now: Moment) -> Bool {
  opaque
  @is_stale(sheet) or (@needs_follow_up(sheet) and @can_follow_up(sheet, now))
}

// An owner who has just been told has nothing more to hear yet.
proof fn telling_is_enough(sheet: TimeSheet, trigger: Trigger, now: Moment) {
  claim not told_at(sheet, trigger, now).needs_correction(sheet, now)
}

proof fn stops_at_completion(sheet: TimeSheet, now: Moment) {
  claim if sheet.is_complete(now) {
    sheet.settlement_time() is some(time)
      and sheet.demurrage(time) == sheet.demurrage(now)
      and sheet.despatch(time) == sheet.despatch(now)
      and sheet.is_final(now)
  }
}
