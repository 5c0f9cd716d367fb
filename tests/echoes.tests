// Which echoes are shown, and which foreign pulses are dropped.
import ../simulator { ForeignRadar, cell_time }
import ./rig { Rig, scene_with, small, small_turn }

// The bearing and the cell of each echo in the picture.
fn echoes(rig: Rig) -> List<(Int, Int)> {
  var found = List<(Int, Int)>()
  for bearing in 0..small.bearings {
    for cell, strength in rig.fresh_row(bearing) {
      if strength > 0 { found.push((bearing, cell)) }
    }
  }

  found
}

test "a barge is shown where it is, and is gone from there once it has moved" {
  var rig = Rig.running()
  rig.scanner.scene = scene_with(64, 0, 2, 0)
  rig.run(small_turn)
  expect echoes(rig) == [(0, 0), (1, 0)]
  rig.scanner.scene = scene_with(64, 63, 1, 31)
  rig.run(small_turn)
  expect echoes(rig) == [(63, 31)]
}

test "a buoy that fills only half of a bearing is still shown" {
  var rig = Rig.running()
  rig.scanner.scene = scene_with(128, each(40, 41), 1, 7)
  rig.run(small_turn)
  expect echoes(rig) == [(20, 7)]
}

test "a row is finished when its step returns, and an echo needs three pulses" {
  var rig = Rig.running()
  rig.scanner.scene = [[0, 200]]
  for pulses in 1..=600 {
    :filed(bearing) = rig.step() else panic("each pulse files a row")
    expect (rig.fresh_row(bearing)[1] > 150) == (pulses >= 3)
  }
}

// These periods equal the gaps that the driver uses, or divide them, so they line up most often.
test "a steady radar leaves no trace, even when its period is one of our gaps" {
  micros = each(250, 254, 282, 310, 125, 141, 64, 500)
  var rig = Rig.running()
  rig.scanner.foreign_radars = [ForeignRadar { period: micros * 1000, width: 2000 }]
  var hits = 0
  for _ in 0..3000 {
    :filed(bearing) = rig.step() else panic("each pulse files a row")
    expect rig.fresh_row(bearing).all(strength => strength == 0)
    hits += Int(rig.scanner.now.micros() % micros < 2)
  }

  expect hits > 0
}

type Period = Int where 64_000 <= it <= 2_000_000

// Returns the bearings at which a turn shows a barge that's in cell 12 of bearing 9. The picture
// has to have an echo just where three pulses running met the barge or the foreign radar.
fn barge_bearings(period: Period, start: u32) -> List<Int> {
  var rig = Rig.running(), hits_running = 0, bearings = List<Int>()
  rig.scanner.foreign_radars = [ForeignRadar { period, start, width: 2000 }]
  rig.scanner.scene = scene_with(64, 9, 1, 12)
  end = rig.scanner.now + small_turn
  while rig.scanner.now < end {
    :filed(bearing) = rig.step() else panic("each pulse files a row")
    phase = (rig.scanner.now.micros() * 1000 + 12 * cell_time - start).floor_mod(period)
    hits_running = if rig.scanner.bearing(64) == 9 or phase < 2000 { hits_running + 1 } else { 0 }
    if hits_running >= 3 { bearings.push(bearing) }
  }

  bearings.dedup()
  expect echoes(rig) == bearings.map(bearing => (bearing, 12))
  bearings
}

test "a foreign radar can't hide a barge, and can only add to its edge" (
  period: Period,
  start: u32,
) {
  expect barge_bearings(period, start) is [9] | [8, 9] | [9, 10] | [8, 9, 10]
}

test "foreign pulses at a barge's distance widen it, if they come just as the beam reaches it" {
  expect barge_bearings(134_877, 0) == [8, 9]
  expect barge_bearings(134_877, 2000) == [9]
}

test "pulses that point different ways aren't compared" {
  var rig = Rig.running()
  for _ in 0..50 {
    rig.scanner.pass(3ms)
    expect rig.step() == :gathering
  }
}
