// Which rows are stale. partly_unheard.tests has those whose pass had a break in it.
import ../river_radar { ClockWentBack, Sector }
import ../scanner { Width }
import ../simulator { Model, Simulator }
import ./rig { Rig, small, small_model, small_turn }

// Returns a radar with a whole fresh picture, whose antenna has just reached this bearing.
fn swept_to(bearing: Size) -> Rig {
  var rig = Rig.running()
  rig.run(small_turn)
  while rig.step() != :filed((bearing + 63) % 64) {}
  while rig.step() != :filed(bearing) {}
  expect rig.stale_bearings().is_empty()
  rig
}

// Steps until two rows have been filed. The first was partly unheard, so only the second is fresh.
fn Rig.expect_stale_until_second_row(edit self) {
  var rows = List<Int>()
  while rows.size < 2 {
    expect @stale_bearings().size == 64
    if @step() is :filed(bearing) { rows.push_unique(bearing) }
  }

  expect @stale_bearings().size == 63 and @driver.row(rows[1]) is :fresh(_)
}

test "everything is stale until it has been swept" {
  var rig = Rig(:transmit)
  expect rig.stale_bearings().size == 64
  rig.expect_stale_until_second_row()
}

test "bearings that go by while the program is busy are stale until the next turn" {
  var rig = swept_to(61)
  rig.scanner.pass(10ms)
  rig.run(4ms)
  expect rig.stale_bearings() == [0, 1, 2, 61, 62, 63]
  rig.run(small_turn - 20ms)
  expect rig.stale_bearings() == [0, 1, 2, 61, 62, 63]
  rig.run(20ms)
  expect rig.stale_bearings().is_empty()
}

test "a deaf receiver gives stale rows, and not open water" {
  var rig = swept_to(10)
  rig.scanner.frequency_shift = 1000
  rig.run(9ms)
  expect rig.stale_bearings() == [10, 11, 12, 13]
  rig.run(small_turn)
  expect rig.stale_bearings().size == 64
}

// Row 10 is stale sooner, since the stall broke off its pass.
test "rows age while the antenna is jammed, the oldest first" {
  var rig = swept_to(10)
  rig.scanner.is_jammed = true
  rig.run(small.slowest_turn - small_turn + 7ms)
  expect rig.stale_bearings() == [10, 11, 12, 13]
  rig.run(small_turn)
  expect rig.stale_bearings().size == 64
}

test "rows filed from a jammed antenna's false ticks are stale once the mark is overdue" {
  var rig = swept_to(0)
  overdue_at = rig.scanner.now + small.slowest_turn
  rig.scanner.is_jammed = true
  while rig.scanner.now < overdue_at {
    rig.scanner.miscount(1)
    rig.run(2ms)
  }

  expect rig.step() == :finding_bow
  expect rig.stale_bearings().size == 64
}

test "rows from a miscounted turn don't come back when the bow is found" {
  var rig = swept_to(10)
  goes_back = each(false, true)
  if goes_back { rig.scanner.miscount(-20) } else { rig.miscount(-20) }
  while rig.step() is not :finding_bow {}
  rig.expect_stale_until_second_row()
}

test "a tick count that goes back doesn't make unswept rows fresh again" {
  var rig = swept_to(10)
  rig.scanner.frequency_shift = 1000
  rig.run(9ms)
  expect rig.stale_bearings() == [10, 11, 12, 13]
  rig.scanner.miscount(each(-4, -20))
  _ = rig.step()
  expect rig.driver.row(13) is :stale(_)
}

test "standby makes everything stale at once, and keeps the echoes" {
  var rig = swept_to(10)
  rig.scanner.scene = [[200]]
  rig.run(small_turn)
  rig.driver.set_mode(:standby)
  _ = rig.step()
  expect rig.stale_bearings().size == 64
  expect rig.driver.row(30) is :stale(echoes) and echoes[0] > 150
}

type Stop = standby | off | heater_break

// It's so brief that the rows would still be young enough, and the next mark would still fit.
test "any stop of the motor makes everything stale, until two more marks have come" {
  var rig = swept_to(60)
  match each(Stop.all) {
    :standby => rig.driver.set_mode(:standby)
    :off => rig.driver.set_mode(:off)
    :heater_break => rig.scanner.is_heater_broken = true
  }

  _ = rig.step()
  expect not rig.scanner.power.motor
  expect rig.stale_bearings().size == 64

  rig.driver.set_mode(:transmit)
  rig.scanner.is_heater_broken = false
  while not rig.scanner.power.motor { _ = rig.step() }
  expect rig.watch(small_turn).all(activity => activity is :stalled | :finding_bow)
  rig.expect_stale_until_second_row()
}

test "a failed clock makes everything stale" {
  var rig = swept_to(10)
  rig.scanner = Simulator()
  expect rig.step() fails ClockWentBack {}
  expect not rig.scanner.power.motor
  expect rig.stale_bearings().size == 64
}

type Millis = Int where 0 <= it <= 100
type Events = List<Event> where it.size <= 12
type Bearing = Int where 0 <= it < 64

type Event =
  | run(Millis)
  | be_busy(Millis)
  | jam(Bool)
  | detune(Bool)
  | miss_pulses(Bool)
  | set_sector(Bearing)
  | set_width(Width)
  | set_bow_offset(Bearing)

// The model marks each bearing as the antenna really leaves it, and doesn't count turns. Steps that
// file nothing cost their own bearings, the last row filed before them and the first after.
type Marks {
  mark_bearing: Int,
  antenna: Int,
  first_filed: List<Duration?>,
  is_filed_on_this_pass: Bool = false,
  is_unheard_on_this_pass: Bool = false,
  just_filed: Int? = none,
  read_at: Duration = 0s,
  passed_bow_after: Duration = 0s,
}

fn Marks.move_to(edit self, bearing: Int) {
  while @antenna != bearing {
    if @is_unheard_on_this_pass or not @is_filed_on_this_pass { @first_filed[@antenna] = none }
    @antenna = (@antenna + 1) % 64
    if @antenna == @mark_bearing { @passed_bow_after = @read_at }
    @is_filed_on_this_pass = false
    @is_unheard_on_this_pass = false
  }
}

fn Marks.step(edit self, edit rig: Rig) {
  now = rig.scanner.now
  @move_to(rig.scanner.bearing(64))
  @read_at = now
  if rig.step() is :filed(bearing) {
    expect bearing == @drawn_at(@antenna, rig.driver.bow_offset)
    if not @is_filed_on_this_pass { @first_filed[@antenna] = now }
    @is_filed_on_this_pass = true
    if @just_filed is none { @first_filed[@antenna] = none }
    @just_filed = @antenna
  } else {
    @is_unheard_on_this_pass = true
    if @just_filed.take() is some(bearing) { @first_filed[bearing] = none }
  }
}

// A true bearing is drawn as far out as the offset is.
fn Marks.drawn_at(self, bearing: Int, offset: Int) -> Int {
  (bearing + offset - @mark_bearing).floor_mod(64)
}

fn Marks.is_fresh(self, bearing: Size, now: Duration) -> Bool {
  @first_filed[bearing] is some(time) and now - min(time, @passed_bow_after) <= small.slowest_turn
}

test "the stale bearings are those that a plain model marks" (
  events: Events,
  mark_bearing: Bearing,
) {
  var rig = Rig(:transmit, small, Model { ..small_model, mark_bearing, bearings: 64 })
  var marks = Marks {
    mark_bearing,
    antenna: rig.scanner.bearing(64),
    first_filed: List<Duration?>.filled(64, none),
  }

  while rig.scanner.now < small_turn * 3 { marks.step(edit rig) }
  for event in events {
    match event {
      :run(ms) => for _ in 0..ms * 4 { marks.step(edit rig) }
      :be_busy(ms) => rig.scanner.pass(ms * 1ms)
      :jam(is_jammed) => rig.scanner.is_jammed = is_jammed
      :detune(is_off) => rig.scanner.frequency_shift = if is_off { 1000 } else { 0 }
      :miss_pulses(is_slow) => rig.scanner.fire_delay = if is_slow { 1ms } else { 0s }
      :set_sector(first) => rig.driver.set_quiet_sectors([Sector { first, last: first }])
      :set_width(width) => rig.driver.set_width(width)
      :set_bow_offset(offset) => rig.driver.set_bow_offset(offset)
    }

    now = rig.scanner.now
    marks.step(edit rig)
    expect every bearing in 0..64 {
      row = rig.driver.row(marks.drawn_at(bearing, rig.driver.bow_offset))
      (row is :fresh(_)) == marks.is_fresh(bearing, now)
    }
  }
}
