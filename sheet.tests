// With notice at hour 10 and no stoppage, laytime runs out at 82 and the cap is reached at 142.

import ./helpers { hour, sheet_with_notice, stopped, usual, with_despatch }

test "nothing counts until notice is given" {
  var sheet = TimeSheet.new(usual)
  expect sheet.expiry() is none and sheet.laytime_used(hour(500)) == 0s
  sheet.notice = hour(10)
  expect sheet.expiry() == hour(82)
  expect sheet.laytime_used(hour(9)) == 0s and sheet.laytime_used(hour(11)) == 1h
  expect sheet.laytime_used(hour(500)) == 72h
}

test "only the part of a stoppage that's after notice puts expiry off" {
  var sheet = sheet_with_notice(hour(10))
  sheet.log_stoppage("fog", stopped(0, 13))
  expect sheet.expiry() == hour(85)
}

test "a stoppage can be left open, ended and withdrawn" {
  var sheet = sheet_with_notice(hour(10))
  sheet.log_stoppage("strike", Stoppage { from: hour(20) })
  expect sheet.expiry() is none
  sheet.log_stoppage("strike", stopped(20, 44))
  expect sheet.expiry() == hour(106)
  sheet.withdraw_stoppage("strike")
  expect sheet.expiry() == hour(82)
  expect sheet.withdraw_stoppage("strike") fails :no_such_stoppage("strike")
}

test "a backward amendment is refused, and the stoppage stays as it was" {
  var sheet = sheet_with_notice(hour(10))
  sheet.log_stoppage("rain", stopped(20, 22))
  expect sheet.log_stoppage("rain", stopped(22, 20)) fails :ends_before_it_starts("rain")
  expect sheet.expiry() == hour(84)
}

test "laytime doesn't run out if the work is completed in time" {
  var sheet = sheet_with_notice(hour(10))
  sheet.completion = hour(81)
  expect sheet.expiry() is none and sheet.laytime_used(hour(500)) == 71h
  sheet.completion = hour(82)
  expect sheet.expiry() == hour(82)
}

test "laytime that outlasts the calendar never runs out" {
  var sheet = sheet_with_notice(hour(10))
  sheet.terms.allowed = 20_000 * 366 * 24h
  expect sheet.expiry() is none
}

test "no time is later than the end of time" (time: Moment) {
  expect time <= end_of_time and end_of_time + 1us == end_of_time
}

test "demurrage accrues from expiry to the cap" {
  sheet = sheet_with_notice(hour(10))
  expect sheet.demurrage(hour(82)) == 0 and sheet.demurrage(hour(106)) == 24_000
  expect sheet.cap_time() == hour(142)
  expect sheet.demurrage(hour(142) - 1us) == 59_999.99 and sheet.demurrage(hour(9999)) == 60_000
}

test "a stoppage pauses demurrage, unless the terms say otherwise" {
  var sheet = sheet_with_notice(hour(10))
  sheet.log_stoppage("storm", stopped(90, 100))
  expect sheet.demurrage(hour(106)) == 14_000 and sheet.cap_time() == hour(152)
  sheet.terms.is_always_on_demurrage = true
  expect sheet.demurrage(hour(106)) == 24_000 and sheet.cap_time() == hour(142)

  // One that begins within laytime holds the clock to its end under either clause.
  sheet.log_stoppage("storm", stopped(80, 100))
  expect sheet.expiry() == hour(102) and sheet.cap_time() == hour(162)
}

test "demurrage ends when the work is completed" {
  var sheet = sheet_with_notice(hour(10))
  sheet.terms.is_always_on_demurrage = each(false, true)
  sheet.completion = hour(94)
  expect sheet.demurrage(hour(9999)) == 12_000 and sheet.cap_time() is none
}

test "despatch is owed from completion, for the laytime that's left" {
  var sheet = sheet_with_notice(hour(10), with_despatch)
  expect sheet.settlement_time() is none and sheet.despatch(hour(20)) == 0
  sheet.completion = hour(70)
  expect sheet.settlement_time() == hour(70) and sheet.despatch(hour(70) - 1us) == 0
  expect sheet.despatch(hour(70)) == 6000 and sheet.despatch(hour(9999)) == 6000
  sheet.log_stoppage("rain", stopped(68, 99))
  expect sheet.despatch(hour(70)) == 7000
}

test "there's no settlement or despatch without notice, or if completion is before it" {
  var sheet = sheet_with_notice(hour(10), with_despatch)
  sheet.notice = each(none, some(hour(10) + 1us))
  sheet.completion = hour(10)
  expect sheet.settlement_time() is none and sheet.despatch(hour(9999)) == 0
}

// Any terms and any times, to the microsecond and to the ends of the calendar.
test "a new stoppage never costs the charterer, and one that adds no time changes nothing" (
  terms: Terms,
  notice: Moment,
  completion: Moment?,
  periods: List<(Moment, Moment)>,
  at: Moment,
) {
  var sheet = TimeSheet { terms, notice, completion }
  for number, (one, other) in periods {
    stoppage = Stoppage { from: min(one, other), until: max(one, other) }
    before = sheet.answers(at)
    sheet.log_stoppage("{number}", stoppage)
    after = sheet.answers(at)
    expect after.used <= before.used and after.owed <= before.owed
    expect after.earned >= before.earned
    expect is_no_sooner(after.expiry, before.expiry) and is_no_sooner(after.cap, before.cap)

    sheet.log_stoppage("{number} again", stoppage)
    sheet.log_stoppage("{number} of no length", Stoppage { from: at, until: at })
    sheet.log_stoppage("{number} before notice", Stoppage { from: min(one, notice), until: notice })
    expect sheet.answers(at) == after
  }
}

data Answers { used: Duration, owed: Money, earned: Money, expiry: Moment?, cap: Moment? }

fn TimeSheet.answers(self, at: Moment) -> Answers {
  Answers {
    used: @laytime_used(at),
    owed: @demurrage(at),
    earned: @despatch(at),
    expiry: @expiry(),
    cap: @cap_time(),
  }
}

fn is_no_sooner(time: Moment?, other: Moment?) -> Bool {
  known = time else return true
  other is some(earlier) and earlier <= known
}

test "a refusal names the stoppage" {
  expect "{LogError.ends_before_it_starts("rain")}" == "stoppage rain ends before it starts"
  expect "{LogError.no_such_stoppage("rain")}" == "no stoppage is logged as rain"
}
