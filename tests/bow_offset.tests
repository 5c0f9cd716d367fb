// Setting the bow offset, and then what a radar shows when its scanner is mounted askew.
import random
import ../river_radar { BadOffset, Config, Driver, Mode, Status }
import ../scanner { Pulse, Scanner }
import ../simulator { Model }
import ./rig {
  Rig, bearings, full, full_model, full_turn, scene_with, small, small_model, small_turn,
}

test "a new driver's offset is 0, and any bearing is accepted" {
  var driver = Driver(1)
  expect driver.bow_offset == 0
  for offset in [34, 2047, 0] {
    driver.set_bow_offset(offset)
    expect driver.bow_offset == offset
  }
}

test "an offset outside the picture is refused, and the old one stays" {
  var driver = Driver(1)
  driver.set_bow_offset(34)
  for offset in [2048, -1, Int.max_value(), Int.min_value()] {
    expect driver.set_bow_offset(offset) fails BadOffset { .. }
    expect driver.bow_offset == 34
  }
}

test "with a single bearing, only 0 is accepted" {
  var driver = Driver(1, Config { bearings: 1 })
  driver.set_bow_offset(0)
  expect driver.set_bow_offset(each(1, -1)) fails BadOffset { .. }
  expect driver.bow_offset == 0
}

test "a refusal says what the offset may be" {
  var driver = Driver(1), reason = ""
  driver.set_bow_offset(-11) catch e { reason = "{e}" }
  expect reason == "the bow offset is -11, and has to be from 0 to 2047"
}

const barge_cell = 2

// Returns a radar that has just been switched on, with a barge on these true bearings.
fn askew(mark_bearing: Size, first: Size, last: Size) -> Rig {
  var rig = Rig(:transmit, full, Model { ..full_model, mark_bearing })
  rig.scanner.scene = scene_with(2048, first, bearings(first, last).size, barge_cell)
  rig
}

fn Rig.start(edit self) {
  while @step() is not :filed(_) {}
}

// The rows that show the barge. Every row has to be fresh, and show nothing else.
fn Rig.barge_rows(self) -> List<Int> {
  var rows = List<Int>()
  for bearing in 0..2048 {
    for cell, echo in @fresh_row(bearing) {
      if echo > 0 {
        expect cell == barge_cell
        rows.push(bearing)
      }
    }
  }

  rows
}

// Waits for the first row, and then each step has to file one.
fn Rig.scan_two_turns(edit self) -> List<Int> {
  @start()
  expect @watch(full_turn * 2) == [:filing]
  @barge_rows()
}

test "a mark to starboard draws a barge too far to port, unless the offset is set" {
  (offset, first, last) = each((0, 466, 486), (34, 500, 520))
  var rig = askew(34, 500, 520)
  rig.driver.set_bow_offset(offset)
  expect rig.scan_two_turns() == bearings(first, last)
}

test "a mark to port draws a barge across the bow to starboard, unless the offset is set" {
  (offset, first, last) = each((0, 3, 21), (2037, 2040, 10))
  var rig = askew(2037, 2040, 10)
  rig.driver.set_bow_offset(offset)
  expect rig.scan_two_turns() == bearings(first, last)
}

test "an offset that's set under way applies to the next step, and restarts nothing" {
  var rig = askew(34, 500, 520)
  _ = rig.scan_two_turns()
  while rig.step() != :filed(1000) {}
  rig.driver.set_bow_offset(34)
  before = rig.scanner.pulse_count
  expect rig.step() is :filed(1034 | 1035) and rig.scanner.pulse_count == before + 1
  expect rig.watch(full_turn * 2) == [:filing]
  expect rig.barge_rows() == bearings(500, 520)
}

test "the next step turns the whole picture, so the barge is never drawn by an old offset" {
  var rig = askew(34, 500, 520)
  var drawn = rig.scan_two_turns()
  for (offset, first, last) in [(34, 500, 520), (35, 501, 521), (1572, 2038, 10), (0, 466, 486)] {
    rig.driver.set_bow_offset(offset)
    expect rig.barge_rows() == drawn
    _ = rig.step()
    drawn = rig.barge_rows()
    expect drawn == bearings(first, last)
  }
}

test "the offset outlasts standby, switching off, a stall and a false mark" {
  var rig = askew(34, 500, 520)
  rig.driver.set_bow_offset(34)
  rig.start()
  for mode in [Mode.standby, Mode.off] {
    rig.driver.set_mode(mode)
    expect rig.step() is :standby | :off
    rig.driver.set_mode(:transmit)
    expect rig.scan_two_turns() == bearings(500, 520) and rig.driver.bow_offset == 34
  }

  rig.scanner.is_jammed = true
  expect rig.watch(100ms) == [:filing, :stalled]
  rig.scanner.is_jammed = false
  expect rig.scan_two_turns() == bearings(500, 520) and rig.driver.bow_offset == 34

  rig.scanner.give_false_mark()
  expect rig.step() == :finding_bow
  expect rig.scan_two_turns() == bearings(500, 520) and rig.driver.bow_offset == 34
}

// Passes each call on to the scanner, and keeps the pulse that was asked for.
type Recorder { pulse: Pulse? = none }

Recorder is Scanner {
  forward read, switch, pause

  fn fire(edit self, pulse: Pulse, edit echoes: [u8]) -> Scanner.fire {
    @pulse = pulse
    Scanner.fire(pulse, edit echoes)
  }
}

fn Rig.recorded_step(edit self) -> (Status, Pulse?) {
  var recorder = Recorder {}
  status = with Scanner = edit @scanner, Scanner = edit recorder { @driver.step() }
  (status, recorder.pulse)
}

test "an offset changes no pulse, and only moves each row round" {
  config = Config { ..full, bearings: 1000 }
  var plain = Rig(:transmit, config, full_model), rig = Rig(:transmit, config, full_model)
  rig.driver.set_bow_offset(999)
  var rows = Set<Int>()
  while plain.scanner.now < config.warm_up + full_turn * 5 {
    (status, fired) = plain.recorded_step()
    expect rig.recorded_step()
      == (
        match status {
          :filed(0) => :filed(999)
          :filed(bearing) => :filed(bearing - 1)
          else => status
        },
        fired,
      )

    if status is :filed(bearing) { rows.add(bearing) }
  }

  expect rows.size == 1000
}

type Bearings = Int where 1 <= it <= 64

test "with the right offset, any step files the bearing of the antenna's tick" (
  rows: Bearings,
  mark: u8,
) {
  mark_bearing = Int(mark) % rows
  var rig = Rig.running(
    Config { ..small, bearings: rows, cells: 1 },
    Model { ..small_model, mark_bearing, bearings: rows },
  )

  rig.driver.set_bow_offset(mark_bearing)
  for _ in 0..500 {
    // A tick is `rows` of these parts, and a bearing is 256 of them.
    angle = rig.scanner.bearing(256 * rows)
    tick_start = angle - (angle - mark_bearing * 256).floor_mod(rows)
    expect rig.step() == :filed(tick_start.floor_mod(256 * rows) / 256)
  }
}

// This is README.md's way to find the offset.
test "taking a landmark's row from the offset draws it dead ahead" {
  (mark_bearing, guess) = each((34, 0), (2037, 0), (34, 50))
  var rig = askew(mark_bearing, 0, 0)
  rig.driver.set_bow_offset(guess)
  [drawn_at] = rig.scan_two_turns() else panic("the landmark is in one row")

  rig.driver.set_bow_offset(
    (rig.driver.bow_offset - drawn_at).floor_mod(rig.driver.config.bearings)
  )
  _ = rig.step()
  expect rig.driver.bow_offset == mark_bearing and rig.barge_rows() == [0]
}

test "a new offset before every step costs no row" (seed: Int) {
  var rig = Rig.running(), rng = random.new(seed)
  rig.run(small_turn)
  for _ in 0..600 {
    offset = rng.below(64)
    rig.driver.set_bow_offset(offset)
    from_mark = rig.scanner.bearing(64)
    expect rig.step() == :filed((from_mark + offset) % 64) and rig.stale_bearings().is_empty()
  }
}
