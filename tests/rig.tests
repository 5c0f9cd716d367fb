// A driver that's connected to a simulated scanner, for the other tests.
import ../river_radar { Config, Driver, Mode, Status }
import ../scanner { Scanner }
import ../simulator { Model, Scene, Simulator }

// A small, quick radar, which takes 2ms to cross each bearing.
pub const small = Config {
  warm_up: 50ms,
  slowest_turn: 200ms,
  ticks_per_turn: 256,
  bearings: 64,
  cells: 32,
}

pub const small_turn = 128ms

pub const small_model = Model {
  warm_up: 50ms,
  slowest_turn: 200ms,
  turn_time: small_turn,
  ticks_per_turn: 256,
}

// The full-size radar, with the default timing and drift. The short warm-up and short rows only
// make the tests quicker.
pub const full = Config { warm_up: 50ms, cells: 4 }
pub const full_turn = 2.5s
pub const full_model = Model { warm_up: 50ms, turn_time: full_turn }

// The full-size radar's bearings from `first` clockwise to `last`, which may cross the bow. They're
// returned in the picture's order.
pub fn bearings(first: Int, last: Int) -> List<Int> {
  count = (last - first).floor_mod(full.bearings) + 1
  List.filled_by(count, at => (first + at).floor_mod(full.bearings)).sorted()
}

// Returns a scene with one thing in it, on a few of `rows` bearings and at one distance. It may
// cross the bow.
pub fn scene_with(rows: Size, first: Size, count: Size, cell: Size) -> Scene {
  List.filled_by(rows, row => {
    is_there = (row - first).floor_mod(rows) < count
    List.filled_by(cell + 1, at => u8(if is_there and at == cell { 200 } else { 0 }))
  })
}

pub unique data Rig { driver: Driver, scanner: Simulator }

pub fn Rig.new(
  mode: Mode,
  config: Config = small,
  model: Model = small_model,
  serial_number: Int = 1,
) -> Rig {
  var driver = Driver(serial_number, config)
  driver.set_mode(mode)
  Rig { driver, scanner: Simulator(model) }
}

// Returns a radar that has finished starting, with its antenna pointing to starboard.
pub fn Rig.running(config: Config = small, model: Model = small_model) -> Rig {
  var rig = Rig(:transmit, config, model)
  rig.run(config.warm_up + model.turn_time * 11 / 4)
  rig
}

// Returns the full-size radar at this time, with README.md's serial number. It's switched on late,
// so that its short warm-up ends at 90s as the default one does.
pub fn Rig.full_size(time: Duration, config: Config = full) -> Rig {
  var rig = Rig(:transmit, config, full_model, 4711)
  rig.scanner.pass(90s - config.warm_up)
  rig.run_until(time)
  rig
}

test "once it's warm, the full-size radar is just like one with the default warm-up" {
  var rig = Rig.full_size(90s)
  var usual = Rig(:transmit, Config { cells: full.cells }, Model {}, 4711)
  usual.run_until(90s)
  while usual.scanner.now < 100s {
    expect rig.step() == usual.step() and rig.scanner.now == usual.scanner.now
    expect rig.scanner.tuning_error == usual.scanner.tuning_error
  }
}

pub fn Rig.step(edit self) -> Status {
  with Scanner = edit @scanner { @driver.step() }
}

// Takes this many steps, and returns their statuses.
pub fn Rig.steps(edit self, count: Size) -> List<Status> { List.filled_by(count, _ => @step()) }

// A Status, without the bearing of a row that was filed.
pub type Activity =
  | off
  | warming_up
  | standby
  | stalled
  | finding_bow
  | too_fast
  | quiet
  | missed
  | tuning
  | gathering
  | filing

table activity(status: Status) -> Activity {
  :off         => :off
  :warming_up  => :warming_up
  :standby     => :standby
  :stalled     => :stalled
  :finding_bow => :finding_bow
  :too_fast    => :too_fast
  :quiet       => :quiet
  :missed      => :missed
  :tuning      => :tuning
  :gathering   => :gathering
  :filed(_)    => :filing
}

// Steps for this long, and returns what the driver did, in order and without repeats.
pub fn Rig.watch(edit self, time: Duration) -> List<Activity> {
  end = @scanner.now + time
  var activities = List<Activity>()
  while @scanner.now < end { activities.push(activity(@step())) }
  activities.dedup()
  activities
}

pub fn Rig.run(edit self, time: Duration) { @run_until(@scanner.now + time) }

pub fn Rig.run_until(edit self, time: Duration) {
  while @scanner.now < time { _ = @step() }
}

// Takes this many steps, and returns how long each took.
pub fn Rig.gaps(edit self, count: Size) -> List<Duration> {
  var gaps = List<Duration>()
  for _ in 0..count {
    before = @scanner.now
    _ = @step()
    gaps.push(@scanner.now - before)
  }

  gaps
}

// Gains or loses ticks. The antenna really turns through those that are lost, so the count that the
// driver reads doesn't go back.
pub fn Rig.miscount(edit self, ticks: i32) {
  model = @scanner.model
  if ticks < 0 {
    @scanner.pass(model.turn_time * -ticks / model.ticks_per_turn)
  }

  @scanner.miscount(ticks)
}

pub fn Rig.fresh_row(self, bearing: Size) -> [u8] {
  :fresh(echoes) = @driver.row(bearing) else panic("bearing {bearing} is stale")
  echoes
}

pub fn Rig.stale_bearings(self) -> List<Int> {
  List
    .filled_by(@driver.config.bearings, bearing => bearing)
    .filter(bearing => @driver.row(bearing) is :stale(_))
}

pub fn Rig.shows_echo(self, bearing: Size, cell: Size) -> Bool {
  @driver.row(bearing) is :fresh(echoes) and echoes[cell] > 0
}

pub fn Rig.shows_open_water(self, bearing: Size, cell: Size) -> Bool {
  @driver.row(bearing) is :fresh(echoes) and echoes[cell] == 0
}
