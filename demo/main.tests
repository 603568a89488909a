import system { FakeLog, FakeStdout }

test "the demo finds its four faults, and nothing else" {
  var stdout = FakeStdout.new()
  code = with Console = edit stdout, Log = FakeLog.new() { main() }
  expect code == 0
  expect stdout.out.utf8_lossy().lines() == [
    "Faults:",
    "  480-527: links collides with logo (worst at 480: 2304 px²)",
    "  600-679: prices spills past the right of page, carrying total (worst at 600: 80 px)",
    "  768: signup briefly rearranges email, join (2 boxes)",
    "  900-1199: card 4 wraps alone below card 1, card 2, card 3 (worst at 900: a row of 3)",
    "Where the last two cards are:",
    "  320-599: card 3 is above card 4",
    "  600-899: card 3 is beside card 4",
    "  900-1199: card 3 is above card 4",
    "  1200-1440: card 3 is beside card 4",
  ]
}
