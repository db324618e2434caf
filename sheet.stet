// The time sheet of one port call: the terms, what happened, and what follows from them.
//
// Every answer is worked out from the log as it stands, and none is cached. That's how a stoppage
// that's logged late moves every time that depends on it.

import json { Json }
import ./clock { Stoppage }
import ./statement {
  Line, LineKind, Statement, has_none_of, is_unbroken, joins, lines_between, micros_of,
}
import ./terms { Amount, Money, Terms }

pub type TimeSheet {
  pub readonly terms: Terms,
  // When notice of readiness was given. Nothing counts before then, or while this is none.
  pub notice: Moment? = none,
  // When loading or discharging ended. Nothing counts after that.
  pub completion: Moment? = none,
  // Each stoppage, by the reference that it was logged under.
  pub readonly stoppages: Map<Text, Stoppage> = Map(),
}
  claim every _, stoppage in @stoppages { not is_backward(stoppage) }

pub TimeSheet is Json
pub TimeSheet is Equal

// What an action can wait for, in the order that they happen.
pub type Trigger = expiry | cap | settlement

pub type LogError = ends_before_it_starts(Text) | no_such_stoppage(Text)

LogError is Shown {
  fn text(self) -> Text {
    match self {
      :ends_before_it_starts(reference) => "stoppage {reference} ends before it starts"
      :no_such_stoppage(reference) => "no stoppage is logged as {reference}"
    }
  }
}

// A Moment is at most this far from 1970, which is about 18,000 years. `forever` is far shorter.
const range_of_moments = (1 << 59) * 1us

// The last Moment that there is. It stands for the completion while there's none, so that the clock
// runs on to any time that a caller can ask about.
const end_of_time = Moment.epoch() + range_of_moments

pub fn TimeSheet.new(terms: Terms) -> TimeSheet { TimeSheet { terms } }

// Logs a stoppage, however long ago it happened. It replaces any that has the same reference, which
// is how to amend one, or to end one that was still going on.
pub fn TimeSheet.log_stoppage(edit self, reference: Str, take stoppage: Stoppage) fails LogError {
  claim fails == (old stoppage.until is some(end) and end < old stoppage.from)
  claim if succeeds { @stoppages.get(reference) == old stoppage } else { identical(self, old self) }
  claim @differs_only_at(reference, old self)

  if is_backward(stoppage) { fail :ends_before_it_starts(reference) }
  @stoppages[reference] = stoppage
}

// Takes back a stoppage that shouldn't have been logged.
pub fn TimeSheet.withdraw_stoppage(edit self, reference: Str) fails LogError {
  claim succeeds == (old @stoppages).has(reference)
  claim not @stoppages.has(reference) and @differs_only_at(reference, old self)

  if not @stoppages.has(reference) { fail :no_such_stoppage(reference) }
  @stoppages.retain((other, _) => other != reference)
}

fn is_backward(stoppage: Stoppage) -> Bool { stoppage.until is some(end) and end < stoppage.from }

// Returns how much of the allowed laytime had been used by a given time.
pub fn TimeSheet.laytime_used(self, at: Moment) -> Duration {
  claim result == min(@counted(at), @terms.allowed)

  notice = @notice else return 0s
  min(clock.time_run(notice, min(at, @end()), @stoppages.values()), @terms.allowed)
}

// Returns when laytime runs out, which may be in the future. It's none if that isn't in sight:
// there's no notice yet, a stoppage with no end holds the clock, or the work was completed in time.
pub fn TimeSheet.expiry(self) -> Moment? {
  claim every at: Moment { (result is some(time) and time <= at) == @is_expired(at) }

  notice = try @notice
  clock.time_up(notice, @end(), @terms.allowed, @stoppages.values())
}

// Returns the demurrage that had accrued by a given time.
pub fn TimeSheet.demurrage(self, at: Moment) -> Money {
  claim 0 <= result <= @terms.cap
  claim if not @is_expired(at) { result == 0 }
  claim result.units == min(@terms.uncapped_cents(@overrun(at)), @terms.cap.units)

  (some(notice), some(expiry)) = (@notice, @expiry()) else return 0
  if at < expiry { return 0 }
  until = min(at, @end())
  if @terms.is_always_on_demurrage { return @terms.cost(until - expiry) }
  @terms.cost(clock.time_run(notice, until, @stoppages.values()) - @terms.allowed)
}

// Returns the final demurrage, which is what it comes to in the end, by the sheet as it stands.
internal fn TimeSheet.final_demurrage(self) -> Amount {
  claim every at: Moment { @demurrage(at) <= result } by { overrun_is_longest_at_end(self, at) }
  claim every at: Moment {
    if at >= (@completion else end_of_time) { result == @demurrage(at) }
  }

  @demurrage(@end())
}

// Returns when demurrage reaches the cap. As with `expiry`, it's none if that isn't in sight.
pub fn TimeSheet.cap_time(self) -> Moment? {
  claim every at: Moment { (result is some(time) and time <= at) == @is_capped(at) }

  @time_owing(@terms.cap)
}

// Returns when demurrage first comes to an amount, which is when it would reach a cap of that much.
internal fn TimeSheet.time_owing(self, amount: Amount) -> Moment? {
  claim every at: Moment {
    (result is some(time) and time <= at)
      == (@is_expired(at) and @terms.uncapped_cents(@overrun(at)) >= amount.units)
  }

  needed = try Terms { ..@terms, cap: amount }.time_to_cap()
  if @terms.is_always_on_demurrage {
    expiry = try @expiry()
    return if needed <= @end() - expiry { expiry + needed } else { none }
  }

  total = try Duration.checked_from_micros(@terms.allowed.micros() + needed.micros())
  clock.time_up(try @notice, @end(), total, @stoppages.values())
}

// Returns when the account is settled, which is at completion. It's none while notice or completion
// is missing, or if completion is before notice.
pub fn TimeSheet.settlement_time(self) -> Moment? {
  claim every at: Moment { (result is some(time) and time <= at) == @is_complete(at) }

  (notice, completion) = (try @notice, try @completion)
  if notice <= completion { completion } else { none }
}

// Returns the despatch that's owed by a given time, which is nothing until the settlement time.
pub fn TimeSheet.despatch(self, at: Moment) -> Amount {
  claim result.units == min(@terms.despatch_cents(@time_saved(at)), Int.max_value())

  // Nobody is both rewarded and charged, whenever each is asked for.
  claim every other: Moment { result == 0 or @demurrage(other) == 0 }

  completion = @settlement_time() else return 0
  if at < completion { return 0 }
  @terms.reward(@terms.allowed - @laytime_used(completion))
}

// Returns the statement as of a given time.
pub fn TimeSheet.statement(self, at: Moment) -> Statement {
  claim @is_statement(result, at)

  // Whoever checks the lines comes to the same figures.
  claim micros_of(result.lines, :laytime) == result.laytime_used.micros()
  claim result.demurrage.units == min(
    @terms.daily_rate.units * micros_of(result.lines, :demurrage) / (24h).micros(),
    @terms.cap.units,
  )

  Statement {
    laytime_used: @laytime_used(at),
    demurrage: @demurrage(at),
    despatch: @despatch(at),
    lines: @lines(at),
  }
}

fn TimeSheet.lines(self, at: Moment) -> List<Line> {
  claim @are_lines(result, at)
  claim micros_of(result, :laytime) == @laytime_used(at).micros()
  claim micros_of(result, :demurrage) == @overrun(at).micros()

  notice = @notice else return []
  end = min(at, @end())
  if end <= notice { return [] }

  // The turn is where laytime gives way to demurrage. Laytime runs out while the clock is running,
  // so no stopped line is cut in two there.
  turn = min(@expiry() else end, end)
  proof turns_at(self, notice, turn, end)
  proof clock.adds_up(notice, turn, end, @stoppages.values())

  // Under "once on demurrage, always on demurrage", no stoppage holds the clock after the turn.
  no_stoppages = Map<Text, Stoppage>()
  after_turn = if @terms.is_always_on_demurrage { no_stoppages } else { @stoppages }

  // With no stoppages, the demurrage lines add up to all the time from the turn to the end, which
  // is the overrun under that clause.
  proof clock.runs_through(turn, turn, end, no_stoppages.values())
  laytime = lines_between(notice, turn, :laytime, @stoppages)
  demurrage = lines_between(turn, end, :demurrage, after_turn)

  proof has_none_of(laytime, :laytime, :demurrage, @stoppages.values())
  proof has_none_of(demurrage, :demurrage, :laytime, after_turn.values())

  // The two stretches meet at the turn with lines of different kinds, so together they're unbroken.
  proof joins(laytime, demurrage, notice, turn, end)
  prove every line in demurrage { @is_right(line) }
  laytime + demurrage
}

pub fn TimeSheet.due(self, trigger: Trigger) -> Moment? {
  claim every at: Moment {
    (result is some(time) and time <= at) == @has_reached(trigger, at)
  }

  match trigger {
    :expiry => @expiry()
    :cap => @cap_time()
    :settlement => @settlement_time()
  }
}

fn TimeSheet.end(self) -> Moment { @completion else end_of_time }

// The rest says what the answers mean, for proofs.

// The time between notice and `at` that no stoppage covers, up to completion.
pub spec fn TimeSheet.counted(self, at: Moment) -> Duration {
  notice = @notice else return 0s
  clock.ticks(notice, min(at, @completion else at), @stoppages.values())
}

pub spec fn TimeSheet.is_expired(self, at: Moment) -> Bool {
  @notice is some(notice)
    and notice <= min(at, @completion else at)
    and @counted(at) >= @terms.allowed
}

// The time on demurrage.
pub spec fn TimeSheet.overrun(self, at: Moment) -> Duration {
  if not @is_expired(at) { return 0s }
  if @terms.is_always_on_demurrage and @expiry() is some(expiry) {
    return min(at, @completion else at) - expiry
  }

  @counted(at) - @terms.allowed
}

pub spec fn TimeSheet.is_capped(self, at: Moment) -> Bool {
  @is_expired(at) and @terms.uncapped_cents(@overrun(at)) >= @terms.cap.units
}

pub spec fn TimeSheet.is_complete(self, at: Moment) -> Bool {
  @notice is some(notice) and @completion is some(completion) and notice <= completion <= at
}

// The allowed laytime that was left at completion, once that has come.
pub spec fn TimeSheet.time_saved(self, at: Moment) -> Duration {
  if @is_complete(at) { max(@terms.allowed - @counted(at), 0s) } else { 0s }
}

// Demurrage has reached what it comes to in the end.
internal spec fn TimeSheet.is_final(self, at: Moment) -> Bool {
  @demurrage(at) == @final_demurrage()
}

pub spec fn TimeSheet.has_reached(self, trigger: Trigger, at: Moment) -> Bool {
  match trigger {
    :expiry => @is_expired(at)
    :cap => @is_capped(at)
    :settlement => @is_complete(at)
  }
}

// The figures are the sheet's, and the lines say what each moment was.
pub spec fn TimeSheet.is_statement(self, statement: Statement, at: Moment) -> Bool {
  statement.laytime_used == @laytime_used(at)
    and statement.demurrage == @demurrage(at)
    and statement.despatch == @despatch(at)
    and @are_lines(statement.lines, at)
}

pub spec fn TimeSheet.are_lines(self, lines: [Line], at: Moment) -> Bool {
  opaque
  notice = @notice else return lines.is_empty()
  is_unbroken(lines, notice, min(at, @completion else at))
    and every line in lines { @is_right(line) }
}

spec fn TimeSheet.is_right(self, line: Line) -> Bool {
  every time: Moment {
    if line.from <= time < line.until { line.kind == @kind_at(time) }
  }
}

spec fn TimeSheet.kind_at(self, time: Moment) -> LineKind {
  if @is_expired(time) and @terms.is_always_on_demurrage { return :demurrage }
  if clock.is_stopped(time, @stoppages.values()) { return :stopped }
  if @is_expired(time) { :demurrage } else { :laytime }
}

spec fn TimeSheet.differs_only_at(self, reference: Str, before: TimeSheet) -> Bool {
  @terms == before.terms
    and @notice == before.notice
    and @completion == before.completion
    and every other: Text {
      other == reference or @stoppages.get(other) == before.stoppages.get(other)
    }
}

proof fn overrun_is_longest_at_end(sheet: TimeSheet, at: Moment) {
  claim 0s <= sheet.overrun(at) <= sheet.overrun(sheet.end())
  claim sheet.terms.uncapped_cents(sheet.overrun(at))
    <= sheet.terms.uncapped_cents(sheet.overrun(sheet.end()))

  if sheet.notice is some(notice) {
    clock.never_runs_back(notice, min(at, sheet.end()), sheet.end(), sheet.stoppages.values())
  }
}

// At expiry, just the allowed time has been used, and the clock was running a moment before.
proof fn turns_at(sheet: TimeSheet, notice: Moment, turn: Moment, end: Moment) {
  require sheet.notice == notice and notice < end <= sheet.end()
  require turn == min(sheet.expiry() else end, end)
  claim notice <= turn and sheet.counted(turn) <= sheet.terms.allowed
  claim turn == end or sheet.counted(turn) == sheet.terms.allowed
  claim if notice < turn < end { not clock.is_stopped(turn - 1us, sheet.stoppages.values()) }
}
