import ./hours { hour, stopped }

// Notice is given at hour 10, so laytime runs out at hour 82 if nothing stops it.
fn berthed() -> TimeSheet {
  TimeSheet { terms: Terms { allowed: 72h }, notice: hour(10) }
}

test "nothing counts until notice is given" {
  var sheet = TimeSheet.new(Terms { allowed: 72h })
  expect sheet.expiry() is none and sheet.laytime_used(hour(500)) == 0s
  sheet.notice = hour(10)
  expect sheet.expiry() == hour(82)
  expect sheet.laytime_used(hour(9)) == 0s and sheet.laytime_used(hour(11)) == 1h
  expect sheet.laytime_used(hour(500)) == 72h
}

test "only the part of a stoppage that's after notice puts expiry off" {
  var sheet = berthed()
  sheet.log_stoppage("fog", stopped(0, 13))
  expect sheet.expiry() == hour(85)
}

test "a stoppage can be left open, ended and withdrawn" {
  var sheet = berthed()
  sheet.log_stoppage("strike", Stoppage { from: hour(20) })
  expect sheet.expiry() is none
  sheet.log_stoppage("strike", stopped(20, 44))
  expect sheet.expiry() == hour(106)
  sheet.withdraw_stoppage("strike")
  expect sheet.expiry() == hour(82)
  expect sheet.withdraw_stoppage("strike") fails :no_such_stoppage("strike")
}

test "a backward amendment is refused, and the stoppage stays as it was" {
  var sheet = berthed()
  sheet.log_stoppage("rain", stopped(20, 22))
  expect sheet.log_stoppage("rain", stopped(22, 20)) fails :ends_before_it_starts("rain")
  expect sheet.expiry() == hour(84)
}

test "laytime doesn't run out if the work is completed in time" {
  var sheet = berthed()
  sheet.completion = hour(81)
  expect sheet.expiry() is none and sheet.laytime_used(hour(500)) == 71h
  sheet.completion = hour(82)
  expect sheet.expiry() == hour(82)
}

test "laytime that outlasts the calendar never runs out" {
  var sheet = berthed()
  sheet.terms.allowed = 20_000 * 366 * 24h
  expect sheet.expiry() is none
}
