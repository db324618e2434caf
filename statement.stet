// The laytime statement that backs an invoice, and how a stretch of time is cut into its lines.

import ./clock { Stoppage }
import ./terms { Amount }

// A port call as of some moment. The lines run from notice to then, or to completion if that's
// earlier, with no gap or overlap.
pub data Statement {
  laytime_used: Duration,
  demurrage: Amount,
  despatch: Amount,
  lines: List<Line>,
}

// A line includes `from` but not `until`. Only one that's stopped has causes: the stoppages that
// cover any of it, in order of their own starts and then of their references.
pub data Line { from: Moment, until: Moment, kind: LineKind, causes: List<Cause> = [] }

pub type LineKind = laytime | stopped | demurrage

pub data Cause { reference: Text, reason: Text }

// Returns the lines from start to end. The time that no stoppage covers is of the kind `running`.
pub fn lines_between(
  start: Moment,
  end: Moment,
  running: LineKind,
  log: Map<Text, Stoppage>,
) -> List<Line> {
  require running != :stopped
  claim is_unbroken(result, start, end)
  claim every line in result { line.kind == running or line.kind == :stopped }
  claim micros_of(result, running) == clock.ticks(start, end, log.values()).micros()

  var lines = List<Line>(), cursor = start
  if end <= start { return lines }

  var in_order = log.entry_list()
  in_order.sort_by(entry => (entry.value.from, entry.key[..]))
  for entry in in_order {
    (first, last) = entry.value.part_between(start, end)
    if first == last { continue }

    (stop, restart) = entry.value.part_between(cursor, end)
    if cursor < stop {
      lines.push(Line { from: cursor, until: stop, kind: running })
    }

    cause = Cause { reference: entry.key, reason: entry.value.reason }
    if edit lines.last() is some(line) and line.kind == :stopped {
      line.until = restart
      line.causes.push(cause)
    } else {
      lines.push(Line { from: stop, until: restart, kind: :stopped, causes: [cause] })
    }

    cursor = restart
  }

  if cursor < end { lines.push(Line { from: cursor, until: end, kind: running }) }
  lines
}

// The rest is only for proofs.

// The lines cover the time from start to end exactly. None is empty, and neighbors differ in kind.
pub spec fn is_unbroken(lines: [Line], start: Moment, end: Moment) -> Bool {
  if lines.is_empty() { return end <= start }
  lines[0].from == start
    and lines[lines.size - 1].until == end
    and (every line in lines { line.from < line.until })
    and every at in 1..lines.size {
      lines[at - 1].until == lines[at].from and lines[at - 1].kind != lines[at].kind
    }
}

// What the lines of one kind add up to.
pub spec fn micros_of(lines: [Line], kind: LineKind) -> Int {
  lines.sum(line => if line.kind == kind { (line.until - line.from).micros() } else { 0 })
}
