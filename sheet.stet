// The time sheet of one port call: the terms, what happened, and what follows from them.
//
// Every answer is worked out from the log as it stands, and none is cached. That's how a stoppage
// that's logged late moves every time that depends on it.

import ./clock { Stoppage }

pub type Laytime = Duration where it >= 0s

// What the charter party agrees.
pub data Terms { allowed: Laytime }

pub type TimeSheet {
  pub terms: Terms,
  // When notice of readiness was given. Nothing counts before then, or while this is none.
  pub notice: Moment? = none,
  // When loading or discharging ended. Nothing counts after that.
  pub completion: Moment? = none,
  // Each stoppage, by the reference that it was logged under.
  pub readonly stoppages: Map<Text, Stoppage> = Map(),
}
  claim every _, stoppage in @stoppages { not is_backward(stoppage) }

pub type LogError = ends_before_it_starts(Text) | no_such_stoppage(Text)

LogError is Shown {
  fn text(self) -> Text {
    match self {
      :ends_before_it_starts(reference) => "stoppage {reference} ends before it starts"
      :no_such_stoppage(reference) => "no stoppage is logged as {reference}"
    }
  }
}

const end_of_time = Moment.epoch() + (1 << 59) * 1us

pub fn TimeSheet.new(terms: Terms) -> TimeSheet { TimeSheet { terms } }

// Logs a stoppage, however long ago it happened. It replaces any that has the same reference, which
// is how to amend one, or to end one that was still going on.
pub fn TimeSheet.log_stoppage(edit self, reference: Str, take stoppage: Stoppage) fails LogError {
  claim fails == (old stoppage.until is some(end) and end < old stoppage.from)
  claim if succeeds { @stoppages.get(reference) == old stoppage } else { identical(self, old self) }
  claim @differs_only_at(reference, old self)

  if is_backward(stoppage) { fail :ends_before_it_starts(reference) }
  @stoppages[reference] = stoppage
}

// Takes back a stoppage that shouldn't have been logged.
pub fn TimeSheet.withdraw_stoppage(edit self, reference: Str) fails LogError {
  claim succeeds == (old @stoppages).has(reference)
  claim not @stoppages.has(reference) and @differs_only_at(reference, old self)

  if not @stoppages.has(reference) { fail :no_such_stoppage(reference) }
  @stoppages.retain((other, _) => other != reference)
}

fn is_backward(stoppage: Stoppage) -> Bool { stoppage.until is some(end) and end < stoppage.from }

// Returns how much of the allowed laytime had been used by a given time.
pub fn TimeSheet.laytime_used(self, at: Moment) -> Duration {
  claim result == min(@counted(at), @terms.allowed)

  notice = @notice else return 0s
  min(clock.time_run(notice, min(at, @end()), @stoppages.values()), @terms.allowed)
}

// Returns when laytime runs out, which may be in the future. It's none if that isn't in sight:
// there's no notice yet, a stoppage with no end holds the clock, or the work was completed in time.
pub fn TimeSheet.expiry(self) -> Moment? {
  claim every at: Moment { (result is some(time) and time <= at) == @is_expired(at) }

  notice = try @notice
  clock.time_up(notice, @end(), @terms.allowed, @stoppages.values())
}

fn TimeSheet.end(self) -> Moment { @completion else end_of_time }

// The rest says what the answers mean, for proofs.

// The time between notice and `at` that no stoppage covers, up to completion.
pub spec fn TimeSheet.counted(self, at: Moment) -> Duration {
  notice = @notice else return 0s
  clock.ticks(notice, min(at, @completion else at), @stoppages.values())
}

pub spec fn TimeSheet.is_expired(self, at: Moment) -> Bool {
  @notice is some(notice)
    and notice <= min(at, @completion else at)
    and @counted(at) >= @terms.allowed
}

spec fn TimeSheet.differs_only_at(self, reference: Str, before: TimeSheet) -> Bool {
  @terms == before.terms
    and @notice == before.notice
    and @completion == before.completion
    and every other: Text {
      other == reference or @stoppages.get(other) == before.stoppages.get(other)
    }
}
