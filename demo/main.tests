import system { FakeStdout }

test "the owner is corrected, and the invoice comes 12 hours later" {
  var stdout = FakeStdout.new()
  code = with Console = edit stdout { main() }
  expect code == 0
  expect stdout.out.utf8_lossy().lines() == [
    "2027-03-01T06:00:00.000Z The master gives notice of readiness.",
    "2027-03-04T06:00:00.000Z To the owner: laytime has run out.",
    "2027-03-05T09:00:00.000Z The agent logs rain and swell on 2 March, for 12 hours in all.",
    "2027-03-05T09:00:00.000Z Correction: the time for \"owner's alert\" is now 2027-03-04T18:00:00.000Z.",
    "2027-03-07T06:00:00.000Z To the charterer: please pay 60000.00.",
  ]
}
