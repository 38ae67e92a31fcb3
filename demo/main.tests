import system { FakeLog, FakeStdout }

test "the demo finds the late shops, and sends the mill's sacks to the bakery" {
  var stdout = FakeStdout.new()
  code = with Console = edit stdout, Log = FakeLog.new() { main() }
  expect code == 0
  expect stdout.out.utf8_lossy().lines() == [
    "Kebab van is 180 from the pub:",
    "  40% move from 22:00 to 0:00",
    "  20% move from 23:00 to 0:00",
    "  40% move from 23:00 to 1:00",
    "Cinema is 210 from the pub:",
    "  40% move from 22:00 to 22:00",
    "  50% move from 23:00 to 19:00",
    "  10% move from 23:00 to 22:00",
    "Bounds ruled out 2 shops.",
    "The cheapest delivery costs 90:",
    "  5 sacks from the dock to the bakery, for 55",
    "  5 sacks from the dock to the canteen, for 15",
    "  10 sacks from the mill to the bakery, for 20",
  ]
}
