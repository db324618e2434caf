// The laytime statement that backs an invoice, and how a stretch of time is cut into its lines.

import ./clock { Stoppage, is_stopped }
import ./terms { Amount }

// A port call as of some moment. The lines run from notice to then, or to completion if that's
// earlier, with no gap or overlap.
pub data Statement {
  laytime_used: Duration,
  demurrage: Amount,
  despatch: Amount,
  lines: List<Line>,
}

// A line includes `from` but not `until`. Only one that's stopped has causes: the stoppages that
// cover any of it, in order of their own starts and then of their references.
pub data Line { from: Moment, until: Moment, kind: LineKind, causes: List<Cause> = [] }

pub type LineKind = laytime | stopped | demurrage

pub data Cause { reference: Text, reason: Text }

// Returns the lines from start to end. The time that no stoppage covers is of the kind `running`.
pub fn lines_between(
  start: Moment,
  end: Moment,
  running: LineKind,
  log: Map<Text, Stoppage>,
) -> List<Line> {
  require running != :stopped
  claim is_unbroken(result, start, end)
  claim every line in result {
    start <= line.from and line.until <= end and line.fits(running, log.values())
  }

  claim micros_of(result, running) == clock.ticks(start, end, log.values()).micros()

  var lines = List<Line>(), cursor = start
  if end <= start { return lines }

  var in_order = log.entry_list()
  in_order.sort_by(entry => (entry.value.from, entry.key[..]))
  spec stoppages = log.values()
  prove every entry in in_order { stoppages.has(entry.value) }

  for at, entry in in_order {
    invariant start <= cursor <= end and is_unbroken(lines, start, cursor)
    invariant if lines.last() is some(line) { line.kind == :stopped }
    invariant every line in lines {
      start <= line.from and line.until <= cursor and line.fits(running, stoppages)
    }

    invariant micros_of(lines, running) == clock.ticks(start, cursor, stoppages).micros()
    invariant every done in in_order[..at] {
      every time: Moment {
        if cursor <= time < end { not done.value.covers(time) }
      }
    }

    // One that covers none of this time neither breaks a line nor is named in one.
    (first, last) = entry.value.part_between(start, end)
    if first == last { continue }

    (stop, restart) = entry.value.part_between(cursor, end)
    prove every time: Moment {
      if stop <= time < restart { is_stopped(time, stoppages) }
    }

    proof clock.runs_through(start, cursor, stop, stoppages)
    proof clock.stands_through(start, stop, restart, stoppages)
    if cursor < stop {
      lines.push(Line { from: cursor, until: stop, kind: running })
    }

    cause = Cause { reference: entry.key, reason: entry.value.reason }
    if edit lines.last() is some(line) and line.kind == :stopped {
      line.until = restart
      line.causes.push(cause)
    } else {
      lines.push(Line { from: stop, until: restart, kind: :stopped, causes: [cause] })
    }

    cursor = restart
  }

  proof clock.runs_through(start, cursor, end, stoppages)
  if cursor < end { lines.push(Line { from: cursor, until: end, kind: running }) }
  lines
}

// The rest is only for proofs.

// The lines cover the time from start to end exactly. None is empty, and neighbors differ in kind.
pub spec fn is_unbroken(lines: [Line], start: Moment, end: Moment) -> Bool {
  if lines.is_empty() { return end <= start }
  lines[0].from == start
    and lines[lines.size - 1].until == end
    and (every line in lines { line.from < line.until })
    and every at in 1..lines.size {
      lines[at - 1].until == lines[at].from and lines[at - 1].kind != lines[at].kind
    }
}

// What the lines of one kind add up to.
pub spec fn micros_of(lines: [Line], kind: LineKind) -> Int {
  lines.sum(line => if line.kind == kind { (line.until - line.from).micros() } else { 0 })
}

// The line is stopped if stoppages cover all of it, and of the kind `running` if they cover none.
pub spec fn Line.fits(self, running: LineKind, stoppages: [Stoppage]) -> Bool {
  every time: Moment {
    if @from <= time < @until {
      @kind == if is_stopped(time, stoppages) { LineKind.stopped } else { running }
    }
  }
}

pub proof fn has_none_of(lines: [Line], running: LineKind, other: LineKind, stoppages: [Stoppage]) {
  require other != running and other != :stopped
  require every line in lines { line.from < line.until and line.fits(running, stoppages) }
  claim micros_of(lines, other) == 0
}

pub proof fn joins(first: [Line], second: [Line], start: Moment, middle: Moment, end: Moment) {
  require start <= middle <= end
  require is_unbroken(first, start, middle) and is_unbroken(second, middle, end)
  require first.is_empty() or second.is_empty() or first[first.size - 1].kind != second[0].kind
  claim is_unbroken(first + second, start, end)
}
