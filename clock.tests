import ./helpers { hour, stopped }

test "overlapping stoppages are counted once, in any order" {
  stoppages = [stopped(6, 10), stopped(2, 8), stopped(3, 4), stopped(2, 8)]
  expect time_run(hour(0), hour(12), stoppages) == 4h
  expect time_up(hour(0), hour(99), 4h, stoppages) == hour(12)
}

test "nothing before the start matters" {
  stoppages = [stopped(0, 3), stopped(8, 12)]
  expect time_run(hour(10), hour(5), stoppages) == 0s
  expect time_run(hour(10), hour(15), stoppages) == 3h
  expect time_up(hour(10), hour(99), 3h, stoppages) == hour(15)
  expect time_up(hour(10), hour(9), 0s, stoppages) is none
}

test "time that runs out just as a stoppage begins isn't put off by it" {
  expect time_up(hour(0), hour(99), 5h, [stopped(5, 9)]) == hour(5)
  expect time_up(hour(0), hour(99), 5h + 1us, [stopped(5, 9)]) == hour(9) + 1us
  expect time_up(hour(6), hour(99), 0s, [stopped(5, 9)]) == hour(6)
}

test "a stoppage with no end holds the clock" {
  strike = [Stoppage { from: hour(2) }]
  expect time_run(hour(0), hour(1000), strike) == 2h
  expect time_up(hour(0), hour(1000), 3h, strike) is none
}

test "time isn't up if the end comes first" {
  expect time_up(hour(0), hour(5), 5h, []) == hour(5)
  expect time_up(hour(0), hour(5), 5h + 1us, []) is none
}
