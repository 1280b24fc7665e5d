import system { FakeLog, FakeStdout }

test "the report comes out in order" {
  var stdout = FakeStdout.new()
  code = with Console = edit stdout, Log = FakeLog.new() { main() }
  expect code == 0
  expect stdout.out.utf8_lossy().lines() == [
    "  | Annual report",
    "Waiting for the summary. The signature will be at 5 or later.",
    "Waiting for the summary. The signature will be at 6 to 7.",
    "  | It was a good year.",
    "Waiting for sales. The signature will be at 6.",
    "  | Sales",
    "Waiting for the north. The signature will be at 6.",
    "The south was refused: a fill of 2 is too long for a blank that takes 0 to 1.",
    "  | North: 40",
    "  | South and islands: 30",
    "  | Next year looks fair.",
    "  | Signed, the board",
    "Done. The signature is at 6.",
  ]
}
