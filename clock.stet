// A clock that runs from a start and stands still during stoppages. It knows nothing of charters
// or money. Stoppages may overlap, and be in any order.

// A period in which the clock doesn't run. It includes `from` but not `until`, which is none while
// the stoppage is still going on.
pub data Stoppage { from: Moment, until: Moment? = none, reason: Text = "" }

// Returns how long the clock ran between start and end.
pub fn time_run(start: Moment, end: Moment, stoppages: [Stoppage]) -> Duration {
  claim result == ticks(start, end, stoppages)

  if end <= start { return 0s }

  // The cursor only moves forward, so time that two stoppages share is skipped once.
  var cursor = start, total = 0s
  in_order = stoppages.sorted_by(stoppage => stoppage.from)
  for at, stoppage in in_order {
    invariant start <= cursor <= end and total == ticks(start, cursor, stoppages)
    invariant cursor == end or every done in in_order[..at] { done.is_over_by(cursor) }

    (stop, restart) = stoppage.part_between(cursor, end)
    proof runs_through(start, cursor, stop, stoppages)
    proof stands_through(start, stop, restart, stoppages)
    total += stop - cursor
    cursor = restart
  }

  proof runs_through(start, cursor, end, stoppages)
  total + (end - cursor)
}

// Returns the first moment at which the clock shows `length`, or none if it doesn't by `end`.
pub fn time_up(start: Moment, end: Moment, length: Duration, stoppages: [Stoppage]) -> Moment? {
  require length >= 0s
  claim every at: Moment {
    (result is some(time) and time <= at)
      == (start <= min(at, end) and ticks(start, min(at, end), stoppages) >= length)
  }

  proof every_step_is_forward(start, stoppages)
  if end < start { return none }
  var cursor = start, left = length
  in_order = stoppages.sorted_by(stoppage => stoppage.from)
  for at, stoppage in in_order {
    invariant start <= cursor <= end and (left > 0s or (left == 0s and cursor == start))
    invariant length - left == ticks(start, cursor, stoppages)
    invariant cursor == end or every done in in_order[..at] { done.is_over_by(cursor) }

    (stop, restart) = stoppage.part_between(cursor, end)
    if left <= stop - cursor {
      proof runs_through(start, cursor, cursor + left, stoppages)
      return cursor + left
    }

    proof runs_through(start, cursor, stop, stoppages)
    proof stands_through(start, stop, restart, stoppages)
    left -= stop - cursor
    cursor = restart
  }

  proof runs_through(start, cursor, end, stoppages)
  if left > end - cursor { return none }
  proof runs_through(start, cursor, cursor + left, stoppages)
  cursor + left
}

// Returns where the stoppage begins and ends, leaving out what's before low or after high.
pub fn Stoppage.part_between(self, low: Moment, high: Moment) -> (Moment, Moment) {
  stop = min(max(@from, low), high)
  (stop, min(max(@until else high, stop), high))
}

// The rest is only for proofs.

// What the clock should show, found by looking at every microsecond. One counts if it's at or after
// the start, and no stoppage covers it.
pub spec fn ticks(start: Moment, end: Moment, stoppages: [Stoppage]) -> Duration {
  decreases (end - start).micros()
  claim 0s <= result <= max(end - start, 0s)

  if end <= start { return 0s }
  ticks(start, end - 1us, stoppages) + if is_stopped(end - 1us, stoppages) { 0s } else { 1us }
}

pub spec fn is_stopped(time: Moment, stoppages: [Stoppage]) -> Bool {
  any stoppage in stoppages { stoppage.covers(time) }
}

pub spec fn Stoppage.covers(self, time: Moment) -> Bool { @from <= time and not @is_over_by(time) }

spec fn Stoppage.is_over_by(self, time: Moment) -> Bool { @until is some(end) and end <= time }

proof fn every_step_is_forward(start: Moment, stoppages: [Stoppage]) {
  claim every from: Moment {
    every until: Moment {
      if from <= until {
        ticks(start, from, stoppages) <= ticks(start, until, stoppages)
      }
    }
  } by {
    never_runs_back(start, from, until, stoppages)
  }
}

pub proof fn never_runs_back(start: Moment, from: Moment, until: Moment, stoppages: [Stoppage]) {
  require from <= until
  decreases (until - from).micros()
  claim ticks(start, from, stoppages) <= ticks(start, until, stoppages)

  if from < until { never_runs_back(start, from, until - 1us, stoppages) }
}

pub proof fn adds_up(start: Moment, middle: Moment, end: Moment, stoppages: [Stoppage]) {
  require start <= middle <= end
  decreases (end - middle).micros()
  claim ticks(start, end, stoppages)
    == ticks(start, middle, stoppages) + ticks(middle, end, stoppages)

  if middle < end { adds_up(start, middle, end - 1us, stoppages) }
}

pub proof fn runs_through(start: Moment, from: Moment, until: Moment, stoppages: [Stoppage]) {
  require start <= from <= until
  require every time: Moment {
    if from <= time < until { not is_stopped(time, stoppages) }
  }

  decreases (until - from).micros()
  claim ticks(start, until, stoppages) == ticks(start, from, stoppages) + (until - from)

  if from < until { runs_through(start, from, until - 1us, stoppages) }
}

pub proof fn stands_through(start: Moment, from: Moment, until: Moment, stoppages: [Stoppage]) {
  require start <= from <= until
  require from == until or any each in stoppages { each.covers(from) and each.covers(until - 1us) }
  decreases (until - from).micros()
  claim ticks(start, until, stoppages) == ticks(start, from, stoppages)

  if from < until { stands_through(start, from, until - 1us, stoppages) }
}
