import system { FakeLog, FakeStdout }

test "the selected meter keeps its tree alive, and each abandoned part is reported" {
  var stdout = FakeStdout.new()
  with Console = edit stdout, Log = FakeLog.new() { main() }
  expect stdout.out.utf8_lossy().lines() == [
    "station [north main [valve [meter]], south main]",
    "Move the north main under its meter: refused, as a node can't go beneath itself or its own descendant",
    "Move the valve to the south main: nothing is abandoned",
    "Cut the north main: 1 node abandoned (north main)",
    "station [south main [valve [meter]]]",
    "Close the document, with the meter selected: nothing is abandoned",
    "station [south main [valve [meter]]]",
    "Cut the valve: 2 nodes abandoned (station, south main)",
    "Deselect the meter: 2 nodes abandoned (valve, meter)",
  ]
}
