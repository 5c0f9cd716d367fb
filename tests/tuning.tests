import ../river_radar { Config }
import ../scanner { Width }
import ../simulator { Model, Simulator }
import ./rig { Rig, small, small_model, turn }

test "the receiver follows a drifting transmitter, through a noisy tune level" (seed: u8) {
  var rig = Rig(:transmit)
  rig.scanner = Simulator(Model { ..small_model, drift: 100, drift_period: 6s, seed })
  expect rig.run(small.warm_up + turn * 2)
    == [:warming_up, :stalled, :finding_bow, :tuning, :gathering, :filed(0)]
  _ = rig.run(turn)
  for _ in 0..100 {
    expect rig.run(30ms) == [:filed(0)]
    expect rig.scanner.tuning_error.abs() <= 10
  }
}

test "the receiver is found again after the transmitter jumps" {
  var rig = Rig.running()
  rig.scanner.frequency_shift = each(-400, 300)
  expect rig.run(50ms) == [:tuning, :gathering, :filed(0)]
}

// Returns the number of the last pulse after a jump that files no row. The drift is fastest upward
// at 0s and 120s, and downward at 60s. `wait` sets where the jump comes in the tuner's round.
fn pulses_lost(jump: Int, width: Width, start: Duration, wait: Int, seed: Int) -> Int {
  config = Config { ..small, warm_up: 1ms, cells: 1 }
  var rig = Rig(:transmit, config, Model { ..small_model, warm_up: 1ms, seed })
  rig.scanner.pass(start)
  rig.driver.set_width(width)
  while rig.step() is not :filed(_) {}
  _ = rig.gaps(130 + wait)

  rig.scanner.frequency_shift = jump
  before = rig.scanner.pulse_count
  var lost = 0
  for _ in 0..400 {
    if rig.step() is not :filed(_) { lost = rig.scanner.pulse_count - before }
  }

  lost
}

// With the drift, these stay inside the band.
type Jump = Int where -300 <= it <= 300

test "rows are filed again within 200 pulses of any jump" (
  jump: Jump,
  width: Width,
  start: u8,
  wait: u8,
  seed: Int,
) {
  expect pulses_lost(jump, width, 1s * start, wait, seed) <= 200
}

// The slowest are jumps to the edge of its hearing, with the drift running away from it.
test "rows are filed again within 200 pulses of a jump that has to be climbed" {
  (direction, start) = each((1, 0s), (-1, 60s))
  width = each(100, 1000)
  for size in 20..=32 {
    for wait in 0..16 by 3 {
      expect pulses_lost(direction * size, width, start, wait, 0) <= 200
    }
  }
}

// These took from 206 to 209 pulses when every move was a single step.
test "the slowest climbs that a long search found are within 200 pulses" {
  (jump, start, wait, seed) = each(
    (-28, 60_460ms, 28, 476_030),
    (-30, 57_514ms, 12, 390_107),
    (30, 120_574ms, 13, 344_179),
    (28, 117_562ms, 60, 578_184),
  )
  expect pulses_lost(jump, 1000, start, wait, seed) <= 200
}

test "a transmitter outside the band is reported" {
  var rig = Rig.running()
  rig.scanner.frequency_shift = 1000
  expect rig.run(turn) == [:tuning]
}

// At 32 steps past the end of the band, the simulator's tune level is between 68 and 101.
test "a weak signal is used only if min_tune_level allows it" {
  min_tune_level: u8 = each(64, 110)
  var rig = Rig.running(Config { ..small, min_tune_level }, Model { ..small_model, drift: 0 })
  rig.scanner.frequency_shift = 511 + 32
  _ = rig.run(turn)
  expect rig.run(turn) == [if min_tune_level == 64 { :filed(0) } else { :tuning }]
}
