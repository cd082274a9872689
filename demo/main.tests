import system { FakeLog, FakeStdout }

test "each alarm rings once" {
  var stdout = FakeStdout.new()
  code = with Console = edit stdout, Log = FakeLog.new() { main() }
  expect code == 0
  expect stdout.out.utf8_lossy().lines() == [
    "After 2027-03-14 01:59:59 EST comes 2027-03-14 03:00:00 EDT",
    "After 2027-11-07 01:59:59 EDT comes 2027-11-07 01:00:00 EST",
    "An alarm for 2027-01-07 06:45:00 rings at 2027-01-07 06:45:00 EST",
    "An alarm for 2027-03-14 02:30:00 rings at 2027-03-14 03:00:00 EDT",
    "An alarm for 2027-11-07 01:30:00 rings at 2027-11-07 01:30:00 EDT",
  ]
}
