import system { FakeLog, FakeStdout }

test "the demo goes through the start-up and its two faults, and draws both screens" {
  var stdout = FakeStdout.new()
  code = with Console = edit stdout, Log = FakeLog.new() { main() }
  expect code == 0
  text = stdout.out.utf8_lossy()
  (log, screens) = text.cut_text("\n\n")
  expect log.lines().map(line => line[12..]) == [
    "warming up",
    "holding fire, as the antenna isn't turning",
    "waiting for the bow mark",
    "tuning",
    "scanning",
    "* a branch jams the antenna for half a second",
    "holding fire, as the antenna isn't turning",
    "scanning",
    "* the transmitter's frequency jumps",
    "tuning",
    "scanning",
  ]

  expect screens is some(drawn) and drawn.count("^") == 2 and drawn.count("░") > 10

  // The quiet sector is shaded on the driver's screen, from 195 to 255 degrees.
  var shaded = 0
  for y, line in (screens else "").lines()[2..] {
    for x, char in line.char_list() {
      if char != '▓' { continue }
      expect 50 <= x < 74 and y >= 12
      shaded += 1
    }
  }

  expect shaded > 100
}
