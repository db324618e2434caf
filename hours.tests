// Helpers that let the tests count in hours.

import ./clock { Stoppage }
import ./laytime { Doubt, Given, Money, Send }
import ./statement { Cause, Line, LineKind }

pub fn hour(n: Int) -> Moment { Moment.epoch() + n * 1h }

pub fn stopped(from: Int, until: Int) -> Stoppage {
  Stoppage { from: hour(from), until: hour(until) }
}

pub fn lost(name: Str, send: Send, at: Int, demurrage: Money, despatch: Money = 0) -> Doubt {
  Doubt { name, send, given: Given { at: hour(at), demurrage, despatch } }
}

// `causes` has the references of stoppages that give no reason.
pub fn line(kind: LineKind, from: Int, until: Int, causes: [Text] = []) -> Line {
  Line {
    from: hour(from),
    until: hour(until),
    kind,
    causes: causes.map(reference => Cause { reference, reason: "" }),
  }
}
