import laytime { Cause, LineKind, Statement, Stoppage, Terms, TimeSheet }
import ../helpers { hour, line, sheet_with_notice, stopped, with_despatch }

test "stoppages that touch make one line, which starts no sooner than notice" {
  var sheet = sheet_with_notice(hour(0), with_despatch)
  sheet.log_stoppage("fog", stopped(-5, 3))
  sheet.log_stoppage("rain", stopped(3, 6))
  sheet.log_stoppage("check", stopped(10, 10))
  expect sheet.statement(hour(20)) == Statement {
    laytime_used: 14h,
    demurrage: 0,
    despatch: 0,
    lines: [line(:stopped, 0, 6, ["fog", "rain"]), line(:laytime, 6, 20)],
  }

  expect sheet.statement(hour(0)).lines == []
}

test "there are no lines without notice, or if the work was completed by then" {
  var sheet = sheet_with_notice(hour(0), with_despatch)
  sheet.notice = each(none, some(hour(5)), some(hour(6)))
  sheet.completion = hour(5)
  expect sheet.statement(hour(80)).lines == []
}

test "a stopped line names just the stoppages that cover it, by their own starts and references" {
  var sheet = sheet_with_notice(hour(0), with_despatch)
  sheet.log_stoppage("b", Stoppage { from: hour(-1), until: hour(2), reason: "swell" })
  sheet.log_stoppage("a", Stoppage { from: hour(-1), until: hour(1), reason: "fog" })
  sheet.log_stoppage("c", Stoppage { from: hour(-2), reason: "strike" })
  sheet.log_stoppage("over by notice", stopped(-3, 0))
  sheet.log_stoppage("of no length", stopped(4, 4))
  sheet.log_stoppage("still to come", stopped(9, 12))
  expect sheet.statement(hour(9)).lines.map(only => only.causes) == [
    [
      Cause { reference: "c", reason: "strike" },
      Cause { reference: "a", reason: "fog" },
      Cause { reference: "b", reason: "swell" },
    ],
  ]
}

test "stoppages that start together are named in the order of their references' bytes" {
  var sheet = sheet_with_notice(hour(0))
  for (reference, until) in [("a", 11), ("9", 12), ("Z", 13), ("10", 14)] {
    sheet.log_stoppage(reference, stopped(10, until))
  }

  expect sheet.statement(hour(20)).lines.filter(each => each.kind == :stopped)
    == [line(:stopped, 10, 14, ["10", "9", "Z", "a"])]
}

test "demurrage lines go on past the cap, and the terms say whether a stoppage breaks them" {
  is_always_on_demurrage = each(false, true)
  var sheet = sheet_with_notice(hour(0), Terms { ..with_despatch, is_always_on_demurrage })
  sheet.log_stoppage("rain", stopped(72, 80))
  statement = sheet.statement(hour(500))
  expect statement.demurrage == 60_000 and statement.lines[0] == line(:laytime, 0, 72)
  if is_always_on_demurrage {
    expect statement.lines[1..] == [line(:demurrage, 72, 500)]
  } else {
    expect statement.lines[1..] == [line(:stopped, 72, 80, ["rain"]), line(:demurrage, 80, 500)]
  }
}

fn time_of(statement: Statement, kind: LineKind) -> Duration {
  statement.lines.sum(each => if each.kind == kind { (each.until - each.from).micros() } else { 0 })
    * 1us
}

// Any terms and any times, to the microsecond and to the ends of the calendar.
test "whoever checks a statement comes to its figures" (
  terms: Terms,
  notice: Moment,
  completion: Moment?,
  periods: List<(Moment, Moment)>,
  at: Moment,
) {
  var sheet = TimeSheet.new(terms)
  sheet.notice = notice
  sheet.completion = completion
  for number, (one, other) in periods {
    sheet.log_stoppage("{number}", Stoppage { from: min(one, other), until: max(one, other) })
  }

  statement = sheet.statement(at)
  var reached = notice
  for each in statement.lines {
    expect each.from == reached and each.from < each.until
    expect each.causes.is_empty() == (each.kind != :stopped)
    reached = each.until
  }

  expect reached == max(notice, min(at, completion else at))
  expect time_of(statement, :laytime) == statement.laytime_used
  expect terms.cost(time_of(statement, :demurrage)) == statement.demurrage
  expect statement.demurrage == 0 or statement.despatch == 0
}
