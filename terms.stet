// What the charter party agrees, and what time lost or saved is worth under it.

import time { Seconds }

// An amount in the charter's currency.
pub type Money = Decimal(2)
pub type Amount = Money where it >= 0
pub type Laytime = Seconds where it >= 0s

pub data Terms {
  allowed: Laytime,
  daily_rate: Amount,
  cap: Amount,
  // The clause "once on demurrage, always on demurrage", under which stoppages only hold the clock
  // until laytime has run out.
  is_always_on_demurrage: Bool = false,
  // What the charterer earns for each day of laytime that's unused at completion.
  despatch_rate: Amount = 0,
}

const micros_per_day = 86_400_000_000

// Returns the demurrage for some time: pro rata, rounded down to the cent, and at most the cap.
pub fn Terms.cost(self, time: Duration) -> Money {
  require time >= 0s
  claim result.units == min(@uncapped_cents(time), @cap.units)

  cents = i128(@daily_rate.units) * time.micros() / micros_per_day
  if cents < @cap.units { Money.units(Int(cents)) } else { @cap }
}

// Returns the despatch for some unused laytime: pro rata, and rounded down to the cent. No cap
// limits it, so it's the largest amount if it's too large to hold.
pub fn Terms.reward(self, time: Duration) -> Amount {
  require time >= 0s
  claim result.units == min(@despatch_cents(time), Int.max_value())

  cents = i128(@despatch_rate.units) * time.micros() / micros_per_day
  Money.units(Int(min(cents, Int.max_value())))
}

// Returns the shortest time that costs as much as the cap, or none if no Duration does.
pub fn Terms.time_to_cap(self) -> Duration? {
  claim if result is some(needed) { needed >= 0s }
  claim every time: Duration {
    if time >= 0s {
      (result is some(needed) and needed <= time) == (@uncapped_cents(time) >= @cap.units)
    }
  }

  if @cap == 0 { return 0s }
  if @daily_rate == 0 { return none }
  micros = try @cap.units.mul_div(micros_per_day, @daily_rate.units, :ceiling)
  Duration.checked_from_micros(micros)
}

pub spec fn Terms.uncapped_cents(self, time: Duration) -> Int {
  @daily_rate.units * time.micros() / (24 * 60 * 60 * 1_000_000)
}

pub spec fn Terms.despatch_cents(self, time: Duration) -> Int {
  @despatch_rate.units * time.micros() / (24 * 60 * 60 * 1_000_000)
}
