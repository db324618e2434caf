// Helpers that let the tests count in hours.

import ./clock { Stoppage }
import ./statement { Cause, Line, LineKind }

pub fn hour(n: Int) -> Moment { Moment.epoch() + n * 1h }

pub fn stopped(from: Int, until: Int) -> Stoppage {
  Stoppage { from: hour(from), until: hour(until) }
}

// `causes` has the references of stoppages that give no reason.
pub fn line(kind: LineKind, from: Int, until: Int, causes: [Text] = []) -> Line {
  Line {
    from: hour(from),
    until: hour(until),
    kind,
    causes: causes.map(reference => Cause { reference, reason: "" }),
  }
}
