import ./helpers { usual, with_despatch }

test "demurrage is pro rata, up to the cap" {
  expect usual.cost(0s) == 0 and usual.cost(90m) == 1500 and usual.cost(1000h) == 60_000
  expect usual.time_to_cap() == 60h
}

test "part of a cent isn't charged, so the cap isn't reached early" {
  terms = Terms { ..usual, daily_rate: 7, cap: 1 }
  expect terms.time_to_cap() == 12_342_857_143us
  expect terms.cost(12_342_857_142us) == 0.99 and terms.cost(12_342_857_143us) == 1
}

test "a cap of nothing is reached at once, and a rate of nothing reaches no other" {
  expect Terms { ..usual, daily_rate: 0, cap: 0 }.time_to_cap() == 0s
  expect Terms { ..usual, daily_rate: 0 }.time_to_cap() is none
}

test "the largest amounts don't overflow" {
  most = Money.units(Int.max_value())
  expect Terms { ..usual, daily_rate: most }.cost(forever) == 60_000
  expect Terms { ..usual, daily_rate: most, cap: most }.time_to_cap() == 24h
  expect Terms { ..usual, daily_rate: 0.01, cap: most }.time_to_cap() is none
}

test "despatch is pro rata, rounded down and not capped, and is nothing unless it's agreed" {
  expect with_despatch.reward(0s) == 0 and with_despatch.reward(2m) == 16.66
  expect with_despatch.reward(240h) == 120_000
  expect usual.reward(72h) == 0
}

test "despatch that's too large to hold is the largest amount" {
  most = Money.units(Int.max_value())
  terms = Terms { ..usual, despatch_rate: most }
  expect terms.reward(24h - 1us) < most and terms.reward(24h) == most
  expect terms.reward(24h + 1us) == most and terms.reward(forever) == most
}
