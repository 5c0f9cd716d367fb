// A row that went partly unheard mustn't pass for open water.
import ../river_radar { Config, Sector }
import ../simulator { Scene }
import ./rig { Rig, full, full_turn, scene_with, small, small_turn }

const cell = 3

test "a jump in frequency as the beam reaches a barge leaves its rows stale for a turn" {
  var rig = Rig.full_size(100s, Config { ..full, bearings: 128 })
  rig.scanner.scene = scene_with(2048, 513, 18, cell)
  while rig.step() != :filed(32) {}
  rig.scanner.frequency_shift = 150
  rig.run(1s)
  expect rig.stale_bearings() == [32, 33]
  rig.run(full_turn)
  expect rig.stale_bearings().is_empty() and rig.shows_echo(32, cell) and rig.shows_echo(33, cell)
}

// Returns a radar that has just filed row 500, for the first time after 100s.
fn at_row_500(scene: Scene = [[]]) -> Rig {
  var rig = Rig.full_size(99s)
  rig.scanner.scene = scene
  rig.run_until(100s)
  while rig.step() != :filed(500) {}
  rig
}

test "a change of width that changes the gap costs the row on each side of its lost step" {
  var rig = at_row_500()
  rig.driver.set_width(1000)
  expect rig.steps(3) == [:filed(500), :gathering, :filed(501)]
  rig.run(1s)
  expect rig.stale_bearings() == [500, 501]
  rig.run(full_turn)
  expect rig.stale_bearings().is_empty()
}

test "a change of width that keeps the gap costs no row" {
  var rig = at_row_500()
  rig.driver.set_width(247)
  for time in [1s, full_turn] {
    expect rig.watch(time) == [:filing] and rig.stale_bearings().is_empty()
  }
}

test "a missed pulse costs two rows, which keep their echoes and turn with the offset" {
  var rig = at_row_500(scene_with(2048, 490, 21, cell))
  expect rig.driver.row(500) is :fresh(_)
  before = rig.scanner.pulse_count
  rig.scanner.fire_delay = 1ms
  expect rig.step() == :missed and rig.scanner.pulse_count == before
  expect rig.driver.row(500) is :stale(_)

  rig.scanner.fire_delay = 0s
  expect rig.steps(3) == [:gathering, :gathering, :filed(501)]
  rig.run(1s)
  expect rig.stale_bearings() == [500, 501]
  expect every bearing in 500..=501 {
    rig.driver.row(bearing) is :stale(echoes) and echoes[cell] > 150
  }

  rig.driver.set_bow_offset(1547)
  _ = rig.step()
  expect rig.stale_bearings() == [0, 2047]
  rig.run(full_turn)
  expect rig.stale_bearings().is_empty()
}

// Each buoy has a distance of its own, so that one run tries them all.
test "a buoy beside a sector is shown, or its row is stale" {
  buoys = List.filled_by(8, at => 845 + at) + List.filled_by(8, at => 1195 + at)
  var rig = Rig.full_size(95s, Config { ..full, cells: buoys.size })
  rig.scanner.scene = List.filled_by(2048, row => buoys.map(buoy => u8(200 * Int(buoy == row))))
  rig.driver.set_quiet_sectors([Sector { first: 853, last: 1194 }])
  for turns in 0..50 {
    rig.run_until(100s + full_turn * turns)
    for at, buoy in buoys {
      if rig.driver.row(buoy) is :fresh(echoes) { expect echoes[at] > 0 }
    }

    expect rig.stale_bearings().all(bearing => 848 <= bearing <= 1198)
  }
}

test "a late step doesn't hide a buoy, and one within the limit costs no row" {
  delay = each(500us, 200us)
  var rig = Rig.full_size(100s)
  rig.scanner.scene = scene_with(2048, 500, 1, cell)
  for _ in 0..50 {
    while rig.step() != :filed(500) {}
    rig.scanner.pass(delay)
    rig.run(1s)
    expect not rig.shows_open_water(500, cell)
    expect rig.stale_bearings().all(bearing => delay == 500us and bearing is 500 | 501)
  }
}

test "a wide row that a sector's margin cuts into is stale, though it isn't quiet" {
  var rig = Rig.full_size(95s, Config { ..full, bearings: 360 })
  rig.scanner.scene = scene_with(3600, 1495, 5, cell)
  rig.run(full_turn)
  expect rig.shows_echo(149, cell)

  rig.driver.set_quiet_sectors([Sector { first: 150, last: 210 }])
  expect every bearing in 149..=211 { rig.driver.is_quiet(bearing) == (150 <= bearing <= 210) }
  for _ in 0..50 {
    rig.run(full_turn)
    stale = rig.stale_bearings()
    expect stale.has(149) and stale.all(bearing => 148 <= bearing <= 212)
  }
}

type Halvings = Int where 0 <= it <= 6
type Lateness = Int where 0 <= it <= 5000
type Slice = Int where 0 <= it < 64

// At any of these widths, three pulses hit a buoy that's 2ms wide.
type NarrowWidth = Int where 1 <= it <= 590

type Upset =
  | shift_frequency(i8)
  | miss_a_pulse
  | be_late(micros: Lateness)
  | set_width(NarrowWidth)
  | set_sector(Slice)

// Each comes with a number of steps to take after it.
type Upsets = List<(Upset, u8)> where it.size <= 12

// Takes a step. Every fresh row that the antenna has left then has to show all of its buoys.
fn Rig.step_among_buoys(edit self) {
  rows = @driver.config.bearings
  antenna = @scanner.bearing(rows)
  _ = @step()
  for buoy in 0..64 {
    row = buoy * rows / 64
    if row != antenna and @driver.row(row) is :fresh(echoes) { expect echoes[buoy] > 0 }
  }
}

// There's a buoy on each 64th of a turn, at a distance of its own.
test "whatever upsets the radar, no buoy is missing from a fresh row" (
  halvings: Halvings,
  upsets: Upsets,
) {
  rows = 64 >> halvings
  var rig = Rig(:transmit, Config { ..small, bearings: rows, cells: 64 })
  rig.scanner.scene = List.filled_by(64, buoy => scene_with(1, 0, 1, buoy)[0])
  while rig.scanner.now < small_turn * 4 { rig.step_among_buoys() }
  expect rig.stale_bearings().is_empty()

  for (upset, steps) in upsets {
    match upset {
      :shift_frequency(shift) => rig.scanner.frequency_shift = shift
      :miss_a_pulse => rig.scanner.fire_delay = 1ms
      :be_late(micros) => rig.scanner.pass(micros * 1us)
      :set_width(width) => rig.driver.set_width(width)
      :set_sector(slice) => {
        bearing = slice * rows / 64
        rig.driver.set_quiet_sectors([Sector { first: bearing, last: bearing }])
      }
    }

    rig.step_among_buoys()
    rig.scanner.fire_delay = 0s

    // A caller who's late on every step just has a lower pulse rate, so one step is prompt.
    for _ in 0..=Int(steps) { rig.step_among_buoys() }
  }
}
