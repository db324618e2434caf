// Helpers that let the tests count in hours.

import ./clock { Stoppage }

pub fn hour(n: Int) -> Moment { Moment.epoch() + n * 1h }

pub fn stopped(from: Int, until: Int) -> Stoppage {
  Stoppage { from: hour(from), until: hour(until) }
}
