// The terms and the values that the tests share. Times are in hours from the start of 1970.

import ./clock { Stoppage }
import ./laytime { Doubt, Given, Money, Send, Terms, TimeSheet }
import ./statement { Cause, Line, LineKind }

// If nothing stops the clock, laytime runs out 72 hours after notice, and the cap is reached 60
// hours after that.
pub const usual = Terms { allowed: 72h, daily_rate: 24_000, cap: 60_000 }
pub const with_despatch = Terms { ..usual, despatch_rate: 12_000 }

pub fn hour(n: Int) -> Moment { Moment.epoch() + n * 1h }

pub fn sheet_with_notice(notice: Moment, terms: Terms = usual) -> TimeSheet {
  var sheet = TimeSheet.new(terms)
  sheet.notice = notice
  sheet
}

pub fn stopped(from: Int, until: Int) -> Stoppage {
  Stoppage { from: hour(from), until: hour(until) }
}

pub fn lost(name: Str, send: Send, at: Int, demurrage: Money, despatch: Money = 0) -> Doubt {
  Doubt { name, send, given: Given { at: hour(at), demurrage, despatch } }
}

// `causes` has the references of stoppages that give no reason.
pub fn line(kind: LineKind, from: Int, until: Int, causes: [Text] = []) -> Line {
  Line {
    from: hour(from),
    until: hour(until),
    kind,
    causes: causes.map(reference => Cause { reference, reason: "" }),
  }
}
