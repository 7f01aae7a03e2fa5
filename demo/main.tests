import system { FakeLog, FakeStdout }

test "the demo prints its counts" {
  var stdout = FakeStdout.new()
  code = with Console = edit stdout, Log = FakeLog.new() { main() }
  expect code == 0
  expect stdout.out.utf8_lossy().lines() == [
    "A bracelet of 6 beads has the cycle index (a1^6 + 3 a1^2 a2^2 + 4 a2^3 + 2 a3^2 + 2 a6) / 12",
    "  In 3 colors: 92",
    "  With 2 beads of each color: 11",
    "A bracelet of 100 beads",
    "  In 2 colors, the count is too large for an Int. It is 6338253001141997061913538748",
    "A turntable of 4 racks with 2 slots each, beside 2 interchangeable spares",
    "  With 7 samples and 3 controls: 24",
    "A plate of 6 wells that can be flipped either way",
    "  The symmetry [5, 4, 3, 2, 1, 0] was missing",
    "  With 4 samples and 2 controls: 6",
    "3 teams of 4",
    "  From 6 seniors and 6 juniors: 5",
    "  From 12 named people: 5775",
  ]
}
