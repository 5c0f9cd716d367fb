// Setting quiet sectors, and then what a radar does in and beside them. keeping_up.tests has the
// limits on their margins.
import random
import ../river_radar { Config, Driver, Sector, Status }
import ../scanner { Width }
import ../simulator { Model }
import ./rig {
  Activity, Rig, bearings, full, full_model, full_turn, small, small_model, small_turn,
}

fn quiet_bearings(ends: [(Int, Int)]) -> List<Int> {
  var driver = Driver(1, Config { bearings: 8, cells: 1 })
  driver.set_quiet_sectors(ends.map(((first, last)) => Sector { first, last }))
  List.filled_by(8, bearing => bearing).filter(bearing => driver.is_quiet(bearing))
}

test quiet_bearings {
  []               => []
  [(2, 4)]         => [2, 3, 4]
  [(5, 5)]         => [5]
  [(6, 1)]         => [0, 1, 6, 7]
  [(3, 5), (1, 4)] => [1, 2, 3, 4, 5]
  [(0, 7)]         => [0, 1, 2, 3, 4, 5, 6, 7]
  [(4, 3)]         => [0, 1, 2, 3, 4, 5, 6, 7]
}

test "a new driver has no sectors, and each list replaces the one before" {
  var driver = Driver(1)
  expect every bearing in 0..2048 { not driver.is_quiet(bearing) }
  driver.set_quiet_sectors([Sector { first: 1000, last: 1100 }])
  driver.set_quiet_sectors([Sector { first: 5, last: 6 }])
  expect driver.is_quiet(5) and not driver.is_quiet(1050)
  driver.set_quiet_sectors([])
  expect not driver.is_quiet(5)
}

test "a bearing outside the picture is refused, and the old sectors stay" {
  (first, last) = each((5, 2048), (2048, 5), (-1, 5), (5, Int.min_value()))
  bad = Sector { first, last }
  var driver = Driver(1)
  driver.set_quiet_sectors([Sector { first: 1000, last: 1100 }])
  expect driver.set_quiet_sectors([Sector { first: 5, last: 5 }, bad]) fails :outside_picture(_)
  expect driver.is_quiet(1050) and not driver.is_quiet(5)
}

test "nine sectors are refused, and eight are accepted" {
  sectors = List.filled_by(9, at => Sector { first: at, last: at })
  var driver = Driver(1)
  driver.set_quiet_sectors([Sector { first: 1000, last: 1100 }])
  expect driver.set_quiet_sectors(sectors) fails :too_many(9)
  expect driver.is_quiet(1050) and not driver.is_quiet(5)
  driver.set_quiet_sectors(sectors[..8])
  expect driver.is_quiet(7) and not driver.is_quiet(1050)
}

// Returns why this many of one sector are refused.
fn refusal(count: Size, first: Int, last: Int) -> Text {
  var driver = Driver(4711)
  driver.set_quiet_sectors(List.filled(count, Sector { first, last })) catch e { return "{e}" }
  "accepted"
}

test refusal {
  9, 5, 6    => "there are 9 quiet sectors, and the most is 8"
  9, 5, 2048 => "there are 9 quiet sectors, and the most is 8"
  1, 5, 2048 => "the quiet sector 5 to 2048 has a bearing outside the picture"
}

// The transmitter doesn't drift, so that a sector costs no rows beyond its margins.
const steady_model = Model { ..full_model, drift: 0 }
const deck = Sector { first: 1000, last: 1100 }

fn scanning(sectors: [Sector], config: Config = full, turn_time: Duration = full_turn) -> Rig {
  var rig = Rig.running(config, Model { ..steady_model, turn_time })
  rig.driver.set_quiet_sectors(sectors)
  rig
}

// Takes a step, and checks any pulse against where the antenna really points.
fn Rig.safe_step(edit self) -> Status {
  before = @scanner.pulse_count
  status = @step()
  if @scanner.pulse_count > before { @expect_not_quiet(@scanner.bearing(@driver.config.bearings)) }
  if status is :filed(bearing) { @expect_not_quiet(bearing) }
  status
}

// This goes by the sectors themselves, as well as by the driver's word.
fn Rig.expect_not_quiet(self, bearing: Size) {
  rows = @driver.config.bearings
  expect not @driver.is_quiet(bearing)
  for sector in @driver.quiet_sectors {
    expect (bearing - sector.first).floor_mod(rows) > (sector.last - sector.first).floor_mod(rows)
  }
}

fn Rig.run_to(edit self, bearing: Size) {
  while @scanner.bearing(2048) != bearing { _ = @safe_step() }
}

test "a sector costs its own rows and its margins, and so do two that overlap" {
  halves: List<Sector> = [Sector { first: 1000, last: 1060 }, Sector { first: 1040, last: 1100 }]
  var rig = scanning(each([deck], halves))
  rig.run(full_turn * 2)
  expect rig.stale_bearings().filter(bearing => bearing != 995) == bearings(996, 1104)
  expect [999, 1000, 1100, 1101].map(bearing => rig.driver.is_quiet(bearing))
    == [false, true, true, false]
}

test "a sector may cross the bow, or be the bow alone" {
  (first, last, either) = each((2040, 10, 2035), (0, 0, 2043))
  var rig = scanning([Sector { first, last }])
  expect rig.watch(full_turn * 2).all(activity => activity is :quiet | :gathering | :filing)
  expect rig.stale_bearings().filter(bearing => bearing != either)
    == bearings(0, last + 4) + bearings(either + 1, 2047)
}

// Of the last three, one ends at the mark, one starts just after it, and one spans it and the bow.
test "with the right offset, a sector stays on the boat's own bearings" {
  (mark_bearing, first, last) = each((34, 1000, 1100), (34, 10, 33), (34, 35, 60), (2037, 2030, 10))
  var rig = Rig.running(full, Model { ..steady_model, mark_bearing })
  rig.driver.set_quiet_sectors([Sector { first, last }])
  rig.driver.set_bow_offset(mark_bearing)
  end = rig.scanner.now + full_turn * 2
  while rig.scanner.now < end { expect rig.safe_step() is :quiet | :gathering | :filed(_) }

  expect rig.stale_bearings().filter(bearing => bearing != first - 5)
    == bearings(first - 4, last + 4)
}

test "an offset that puts the antenna in a sector holds the very next pulse" {
  var rig = Rig.running(full, Model { ..steady_model, mark_bearing: 34 })
  rig.driver.set_quiet_sectors([deck])
  while rig.step() != :filed(980) {}
  rig.driver.set_bow_offset(34)
  before = rig.scanner.pulse_count
  expect rig.watch(5ms) == [:quiet] and rig.scanner.pulse_count == before
  expect rig.driver.quiet_sectors == [deck]

  rig.driver.set_bow_offset(0)
  expect rig.step() == :gathering and rig.scanner.pulse_count == before + 1
}

test "setting or clearing a sector changes no row by itself" {
  var rig = scanning([])
  rig.scanner.scene = [[200]]
  while rig.step() != :filed(1050) {}
  echoes = copy rig.fresh_row(1020)
  expect echoes[0] > 150
  rig.scanner.scene = [[]]

  rig.driver.set_quiet_sectors([deck])
  before = rig.scanner.pulse_count
  expect rig.step() == :quiet and rig.scanner.pulse_count == before
  while rig.scanner.bearing(2048) != 1021 {
    _ = rig.safe_step()
    expect rig.fresh_row(1020) == echoes
  }

  _ = rig.step()
  expect rig.driver.row(1020) is :stale(kept) and kept == echoes

  rig.run_to(1080)
  rig.driver.set_quiet_sectors([])
  cleared_at = rig.scanner.pulse_count
  expect rig.steps(3) == [:gathering, :gathering, :filed(1080)]
  expect rig.scanner.pulse_count == cleared_at + 3
  while rig.step() != :filed(1020) { expect rig.driver.row(1020) is :stale(_) }
  expect rig.fresh_row(1020) == [0, 0, 0, 0]
}

test "no pulse enters a sector from the fastest antenna, with wide pulses and a late caller" {
  miscounts = each(false, true)
  var rig = scanning([deck], turn_time: 1s), rng = random.new(1)
  rig.driver.set_width(1000)
  while rig.scanner.bearing(2048) >= 100 { _ = rig.step() }
  for _ in 0..20 {
    // The count jumps ahead just after the mark. From bearing 1500 it loses a tick whenever the
    // antenna has moved on since the last reading, so that it never goes back.
    var ahead: i32 = if miscounts { 4 } else { 0 }, bearing = 0, read_tick = 0
    rig.scanner.miscount(ahead)
    before = rig.scanner.pulse_count
    while rig.scanner.bearing(2048) >= bearing {
      bearing = rig.scanner.bearing(2048)
      rig.scanner.pass(rng.below(1001) * 1us)
      tick = rig.scanner.bearing(4096)
      if bearing >= 1500 and ahead > 0 and tick > read_tick {
        rig.scanner.miscount(-1)
        ahead -= 1
      }

      read_tick = tick
      expect rig.safe_step() is :quiet | :gathering | :filed(_)
    }

    expect rig.scanner.pulse_count > before + 500
  }
}

type Bearings = Int where 16 <= it <= 256
type Slack = u16 where it <= 4
type Eighths = Int where -8 <= it <= 8

// How far the small radar's antenna really is past the mark.
fn Rig.ticks_from_mark(self) -> Int {
  model = @scanner.model
  parts = @scanner.bearing(256 * model.bearings) - 256 * model.mark_bearing
  parts.floor_div(model.bearings).floor_mod(256)
}

// The antenna is as fast as it may be, and in each turn the count is right or out by all of the
// slack. The rows are mostly uneven. The mark comes `error` eighths of a bearing past the offset.
fn scan_safely(
  rows: Bearings,
  tick_slack: Slack,
  width: Width,
  start: u8,
  delay: Duration,
  seed: Int,
  offset: Size = 0,
  error: Eighths = 0,
) {
  config = Config { ..small, bearings: rows, tick_slack, cells: 1, fastest_turn: small_turn }

  mark_bearing = (offset * 8 + error).floor_mod(rows * 8)
  var rig = Rig.running(config, Model { ..small_model, mark_bearing, bearings: rows * 8 })
  rig.driver.set_bow_offset(offset)
  var rng = random.new(seed), tick = 0
  first = Int(start) * rows / 256
  rig.driver.set_quiet_sectors([Sector { first, last: (first + rows / 8) % rows }])
  rig.driver.set_width(width)
  before = rig.scanner.pulse_count
  for _ in 0..2000 {
    if rig.ticks_from_mark() < tick { rig.miscount(i32((rng.below(3) - 1) * tick_slack)) }
    tick = rig.ticks_from_mark()
    rig.scanner.pass(rng.below(delay.micros() + 1) * 1us)
    expect rig.safe_step() is :quiet | :gathering | :filed(_)
  }

  expect rig.scanner.pulse_count > before + 500
}

// Each input is tried with a scanner that's straight, one that's askew by just the offset, and one
// whose offset is up to a bearing out.
test "no pulse enters a sector, whatever the rows, slack, width, delay and mounting" (
  rows: Bearings,
  tick_slack: Slack,
  width: Width,
  start: u8,
  delay: u8,
  seed: Int,
  mark: u8,
  error: Eighths,
) {
  askew = Int(mark) * rows / 256
  for (offset, eighths) in [(0, 0), (askew, 0), (askew, Int(error))] {
    scan_safely(rows, tick_slack, width, start, 20us * delay, seed, offset, eighths)
  }
}

// Bearing 25 of 101 starts a third of the way through tick 63.
test "no pulse enters a sector that starts partway through a tick" {
  scan_safely(101, 0, 400, 64, 100us, each(0..8))
}

// The mark is out of 2048 bearings, however many rows there are.
fn scan_ten_turns_safely(rows: Size, sector: Sector, mark_bearing: Size, offset: Size) {
  var rig = Rig.running(Config { ..full, bearings: rows }, Model { ..steady_model, mark_bearing })
  rig.driver.set_quiet_sectors([sector])
  rig.driver.set_bow_offset(offset)
  (start, end) = (rig.scanner.pulse_count, rig.scanner.now + full_turn * 10)
  while rig.scanner.now < end { _ = rig.safe_step() }
  expect rig.scanner.pulse_count > start + 60_000 and rig.driver.quiet_sectors == [sector]
}

test "no pulse enters a sector when the mark comes partway through a wide bearing" {
  scan_ten_turns_safely(360, Sector { first: 150, last: 210 }, 41, each(8, 7))
}

test "no pulse enters a sector wherever the mark comes between two offsets" {
  scan_ten_turns_safely(128, Sector { first: 53, last: 74 }, each(32..=48), each(2, 3))
}

test "a sector all round keeps the motor, the warm-up, the bow and the tuning" {
  var rig = scanning([Sector { first: 0, last: 2047 }])
  before = rig.scanner.pulse_count
  expect rig.gaps(10).all(gap => gap == full.spacing)
  expect rig.watch(full_turn * 2) == [:quiet]
  expect rig.scanner.power.motor and rig.scanner.pulse_count == before
  expect rig.stale_bearings().size == 2048
  rig.driver.set_quiet_sectors([])
  expect rig.steps(3) is [:gathering, :gathering, :filed(_)]
}

// Watches a wall for two turns, with bearing 1 quiet. Returns the rows that were filed, and those
// that ended fresh.
fn rows_beside_bearing_1(rows: Size) -> (List<Int>, List<Int>) {
  var rig = Rig.full_size(90s, Config { ..full, bearings: rows }), filed = Set<Int>()
  rig.scanner.scene = [[200]]
  rig.driver.set_quiet_sectors([Sector { first: 1, last: 1 }])
  rig.run_until(100s)
  while rig.scanner.now < 105s {
    status = rig.safe_step()
    if status is :filed(bearing) { filed.add(bearing) }
    if rows == 3 { expect status == :quiet }
  }

  expect every bearing in 0..rows { rig.driver.is_quiet(bearing) == (bearing == 1) }
  (filed.keys().sorted(), bearings(0, rows - 1).filter(row => rig.driver.row(row) is :fresh(_)))
}

test rows_beside_bearing_1 {
  3 => ([], [])
  4 => ([3], [])
  6 => ([3, 4, 5], [4])
}

test "a held pulse earns no rest" {
  var rig = scanning([Sector { first: 0, last: 2047 }])
  rig.driver.set_width(1000)
  expect rig.watch(1ms) == [:quiet]
  rig.driver.set_quiet_sectors([])
  expect rig.gaps(1)[0] <= full.lead_time + 60us
}

// The tuner's first search starts at the bow, so the second sector is in the middle of it.
test "sectors hold from a cold start, and outlast a stall and switching off" {
  var rig = Rig(:off, full, steady_model)
  sectors = [deck, Sector { first: 8, last: 20 }]
  rig.driver.set_quiet_sectors(sectors[..each(1, 2)])
  expect rig.step() == :off
  for _ in 0..2 {
    rig.driver.set_mode(:transmit)
    expect rig.step() == :warming_up
    while rig.safe_step() is not :filed(_) {}
    rig.run_to(1050)
    expect rig.step() == :quiet

    rig.scanner.is_jammed = true
    rig.run(20ms)
    expect rig.watch(100ms) == [:stalled]
    rig.scanner.is_jammed = false
    rig.driver.set_mode(:off)
    expect rig.step() == :off
  }
}

test "standby and a lost bow come before quiet, and the sectors outlast them" {
  var rig = scanning([Sector { first: 0, last: 2047 }])
  rig.scanner.give_false_mark()
  expect rig.watch(full_turn * 2) == [:finding_bow, :quiet]
  rig.driver.set_mode(:standby)
  expect rig.watch(30ms) == [:standby]
  rig.driver.set_mode(:transmit)
  expect rig.watch(full_turn * 2) == [:stalled, :finding_bow, :quiet]
}

test "an antenna that's too fast stops the firing only while a sector is set" {
  var rig = scanning([], turn_time: 0.9s)
  expect rig.watch(0.9s) == [:filing] and rig.stale_bearings().is_empty()

  rig.driver.set_quiet_sectors([deck])
  before = rig.scanner.pulse_count
  expect rig.gaps(10).all(gap => gap == full.spacing)
  expect rig.watch(1.8s) == [:too_fast]
  expect rig.scanner.power.motor and rig.scanner.pulse_count == before
  expect rig.stale_bearings().size == 2048

  rig.driver.set_quiet_sectors([])
  expect rig.step() == :gathering and rig.scanner.pulse_count == before + 1
}

test "that antenna isn't too fast once the setting allows for it" {
  var rig = scanning([deck], Config { ..full, fastest_turn: 0.8s }, 0.9s)
  activities = rig.watch(1.8s)
  expect activities.has(:quiet) and activities.has(:filing) and not activities.has(:too_fast)
}

// With every step a pause, readings are 250us apart, and a turn is timed as that much longer.
test "a turn is timed from the reading before one mark to the reading that shows the next" {
  (fastest_turn, last) = each((900_250us, Activity.quiet), (900_251us, Activity.too_fast))
  var rig =
    Rig(:transmit, Config { ..full, fastest_turn }, Model { ..steady_model, turn_time: 0.9s })
  rig.driver.set_quiet_sectors([Sector { first: 0, last: 2047 }])
  expect rig.watch(4s) == [:warming_up, :stalled, :finding_bow, last]
}

test "only the latest turn counts, and every other reason comes before too fast" {
  var rig = scanning([Sector { first: 0, last: 2047 }], turn_time: 0.9s)
  rig.scanner.is_jammed = true
  expect rig.watch(150ms) == [:too_fast, :stalled]
  rig.scanner.is_jammed = false
  expect rig.watch(1.8s) == [:stalled, :too_fast, :quiet, :too_fast]

  rig.scanner.give_false_mark()
  expect rig.watch(1.8s) == [:finding_bow, :too_fast]
  rig.driver.set_mode(:standby)
  expect rig.step() == :standby
  rig.driver.set_mode(:off)
  expect rig.step() == :off
  rig.driver.set_mode(:transmit)
  expect rig.step() == :warming_up
}

test "without sectors, the fastest turn changes nothing" {
  var usual = scanning([]), rig = scanning([], Config { ..full, fastest_turn: each(1us, 24h) })
  for _ in 0..10_000 {
    expect rig.step() == usual.step() and rig.scanner.now == usual.scanner.now
  }
}
