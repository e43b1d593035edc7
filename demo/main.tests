import system { FakeLog, FakeStdout }

test "the demo prints its day" {
  var stdout = FakeStdout.new()
  code = with Console = edit stdout, Log = FakeLog.new() { main() }
  expect code == 0
  expect stdout.out.utf8_lossy().lines() == [
    "The day:",
    "  09:00-12:00, 4 events in 3 columns: standup, workshop, interview, review",
    "  12:00-13:00, 1 event in 1 column: lunch",
    "Canceling the workshop would leave of its cluster:",
    "  09:00-09:30, 1 event in 1 column",
    "  10:30-12:00, 2 events in 2 columns",
    "With it canceled, and the review running late:",
    "  09:00-09:30, 1 event in 1 column: standup",
    "  10:30-13:00, 3 events in 2 columns: interview, review, lunch",
  ]
}
