// Finding and following the transmitter's frequency, on the simulated scanner.
import ../river_radar { Config, Sector }
import ../scanner { Width }
import ../simulator { Model }
import ./rig { Rig, full, small, small_model, small_turn }

test "the receiver follows a drifting transmitter, through a noisy tune level" (seed: u8) {
  var rig = Rig(:transmit, small, Model { ..small_model, drift: 100, drift_period: 6s, seed })
  expect rig.watch(small.warm_up + small_turn * 2)
    == [:warming_up, :stalled, :finding_bow, :tuning, :gathering, :filing]
  rig.run(small_turn)
  for _ in 0..100 {
    expect rig.watch(30ms) == [:filing]
    expect rig.scanner.tuning_error.abs() <= 10
  }
}

test "the receiver is found again after the transmitter jumps" {
  var rig = Rig.running()
  rig.scanner.frequency_shift = each(-400, 300)
  expect rig.watch(50ms) == [:tuning, :gathering, :filing]
}

// Returns a radar whose frequency has just jumped. The drift is fastest upward at 0s and 120s, and
// downward at 60s. `wait` sets where the jump comes in the tuner's round.
fn after_jump(jump: Int, width: Width, start: Duration, wait: Int, seed: Int) -> Rig {
  config = Config { ..small, warm_up: 1ms, fastest_turn: small_turn, cells: 1 }
  var rig = Rig(:transmit, config, Model { ..small_model, warm_up: 1ms, seed })
  rig.scanner.pass(start)
  rig.driver.set_width(width)
  while rig.step() is not :filed(_) {}
  _ = rig.steps(130 + wait)

  rig.scanner.frequency_shift = jump
  rig
}

// Returns the number of the last pulse from now that files no row.
fn Rig.last_lost_pulse(edit self) -> Int {
  before = @scanner.pulse_count
  var lost = 0
  for _ in 0..400 {
    if @step() is not :filed(_) { lost = @scanner.pulse_count - before }
  }

  lost
}

fn pulses_lost(jump: Int, width: Width, start: Duration, wait: Int, seed: Int) -> Int {
  var rig = after_jump(jump, width, start, wait, seed)
  rig.last_lost_pulse()
}

// The same, from the end of a sector that starts `lead` pulses after the jump. To the tuner, one
// that's all round for a time is like one that takes that long to cross.
fn pulses_lost_after_sector(
  jump: Int,
  width: Width,
  start: Duration,
  lead: Int,
  crossing: Duration,
  seed: Int,
) -> Int {
  var rig = after_jump(jump, width, start, 0, seed)
  _ = rig.steps(lead)
  rig.driver.set_quiet_sectors([Sector { first: 0, last: small.bearings - 1 }])
  expect rig.watch(crossing) == [:quiet]
  rig.driver.set_quiet_sectors([])
  rig.last_lost_pulse()
}

// With the drift, these stay inside the band.
type Jump = Int where -300 <= it <= 300

test "rows are filed again within 200 pulses of any jump" (
  jump: Jump,
  width: Width,
  start: u8,
  wait: u8,
  seed: Int,
) {
  expect pulses_lost(jump, width, 1s * start, wait, seed) <= 200
}

// The slowest are jumps to the edge of its hearing, with the drift running away from it.
test "rows are filed again within 200 pulses of a jump that has to be climbed" {
  (direction, start) = each((1, 0s), (-1, 60s))
  width = each(100, 1000)
  for size in 20..=32 {
    for wait in 0..16 by 3 {
      expect pulses_lost(direction * size, width, start, wait, 0) <= 200
    }
  }
}

// These took from 206 to 209 pulses when every move was a single step.
test "the slowest climbs that a long search found are within 200 pulses" {
  (jump, start, wait, seed) = each(
    (-28, 60_460ms, 28, 476_030),
    (-30, 57_514ms, 12, 390_107),
    (30, 120_574ms, 13, 344_179),
    (28, 117_562ms, 60, 578_184),
  )
  expect pulses_lost(jump, 1000, start, wait, seed) <= 200
}

test "a row is filed within 200 pulses of a jump, or of the end of a sector that comes after it" {
  has_sector = each(true, false)
  var rig = Rig.full_size(90s, Config { ..full, cells: 1024 })
  rig.driver.set_width(1000)
  if has_sector {
    rig.driver.set_quiet_sectors([Sector { first: 853, last: 1194 }])
  }

  rig.run_until(115s)
  while rig.step() != :filed(755) {}
  rig.scanner.frequency_shift = 27
  while has_sector and rig.scanner.bearing(2048) != 1195 { _ = rig.step() }
  expect rig.last_lost_pulse() < 200
}

type Lead = Int where 0 <= it <= 200
type Crossing = Int where 1 <= it <= 2500  // In milliseconds, up to a whole turn.

test "rows are filed again within 200 pulses of any sector, wherever it comes after a jump" (
  jump: Jump,
  width: Width,
  start: u8,
  lead: Lead,
  crossing: Crossing,
  seed: Int,
) {
  expect pulses_lost_after_sector(jump, width, 1s * start, lead, 1ms * crossing, seed) <= 200
}

// Drawn cases are seldom slow ones, which need a wide sector and the fastest drift.
test "rows are filed again within 200 pulses of a wide sector, at any point in a search" {
  start = each(58s, 118s)
  jump = each(-430, -300, 300)
  for lead in 16..96 by 8 {
    for crossing in 1800..2500 by 100 {
      expect pulses_lost_after_sector(jump, 1000, start, lead, 1ms * crossing, 0) <= 200
    }
  }
}

// A long search found these. The sector comes just after the tuner has passed the transmitter.
test "rows are filed again within 200 pulses of a wide sector that interrupts a search" {
  (jump, start, lead, crossing, seed) = each(
    (-381, 117_425ms, 37, 2200ms, 559_313),
    (-399, 56_468ms, 39, 2037ms, 647_708),
    (-434, 117_871ms, 32, 2235ms, 738_141),
  )
  expect pulses_lost_after_sector(jump, 1000, start, lead, crossing, seed) <= 200
}

test "a transmitter outside the band is reported" {
  var rig = Rig.running()
  rig.scanner.frequency_shift = 1000
  expect rig.watch(small_turn) == [:tuning]
}

// At 32 steps past the end of the band, the simulator's tune level is between 68 and 101.
test "a weak signal is used only if min_tune_level allows it" {
  min_tune_level: u8 = each(64, 110)
  var rig = Rig.running(Config { ..small, min_tune_level }, Model { ..small_model, drift: 0 })
  rig.scanner.frequency_shift = 511 + 32
  rig.run(small_turn)
  expect rig.watch(small_turn) == [if min_tune_level == 64 { :filing } else { :tuning }]
}
