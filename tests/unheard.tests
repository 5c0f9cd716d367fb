// A row that went partly unheard mustn't pass for open water.
import ../river_radar { Config, Sector }
import ./rig { Rig, scene_with, short_rows }

const turn = 2.5s
const cell = 3

fn Rig.shows_echo(self, bearing: Size) -> Bool {
  @driver.row(bearing) is :fresh(echoes) and echoes[cell] > 0
}

fn Rig.shows_open_water(self, bearing: Size) -> Bool {
  @driver.row(bearing) is :fresh(echoes) and echoes[cell] == 0
}

test "a jump in frequency as the beam reaches a barge leaves its rows stale for a turn" {
  var rig = Rig.full_size(100s, Config { ..short_rows, bearings: 128 })
  rig.scanner.scene = scene_with(2048, 513, 18, cell)
  while rig.step() != :filed(32) {}
  rig.scanner.frequency_shift = 150
  _ = rig.run(1s)
  expect rig.stale_bearings() == [32, 33]
  _ = rig.run(turn)
  expect rig.stale_bearings().is_empty() and rig.shows_echo(32) and rig.shows_echo(33)
}

// Each buoy has a distance of its own, so that one run tries them all.
test "a buoy beside a sector is shown, or its row is stale" {
  buoys = List.filled_by(8, at => 845 + at) + List.filled_by(8, at => 1195 + at)
  var rig = Rig.full_size(95s, Config { cells: buoys.size })
  rig.scanner.scene = List.filled_by(2048, row => buoys.map(buoy => u8(200 * Int(buoy == row))))
  rig.driver.set_quiet_sectors([Sector { first: 853, last: 1194 }])
  for turns in 0..50 {
    _ = rig.run(100s + turn * turns - rig.scanner.now)
    for at, buoy in buoys {
      if rig.driver.row(buoy) is :fresh(echoes) { expect echoes[at] > 0 }
    }

    expect rig.stale_bearings().all(bearing => 848 <= bearing <= 1198)
  }
}

test "a late step doesn't hide a buoy, and one within the limit costs no row" {
  delay = each(500us, 200us)
  var rig = Rig.full_size(100s)
  rig.scanner.scene = scene_with(2048, 500, 1, cell)
  for _ in 0..50 {
    while rig.step() != :filed(500) {}
    rig.scanner.pass(delay)
    _ = rig.run(1s)
    expect not rig.shows_open_water(500)
    expect rig.stale_bearings().all(bearing => delay == 500us and bearing is 500 | 501)
  }
}

test "a wide row that a sector's margin cuts into is stale, though it isn't quiet" {
  var rig = Rig.full_size(95s, Config { ..short_rows, bearings: 360 })
  rig.scanner.scene = scene_with(3600, 1495, 5, cell)
  _ = rig.run(turn)
  expect rig.shows_echo(149)

  rig.driver.set_quiet_sectors([Sector { first: 150, last: 210 }])
  expect every bearing in 149..=211 { rig.driver.is_quiet(bearing) == (150 <= bearing <= 210) }
  for _ in 0..50 {
    _ = rig.run(turn)
    stale = rig.stale_bearings()
    expect stale.has(149) and stale.all(bearing => 148 <= bearing <= 212)
  }
}
