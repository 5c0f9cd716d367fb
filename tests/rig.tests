// A driver that's connected to a simulated scanner, for the other tests.
import ../river_radar { Config, Driver, Mode, Status }
import ../scanner { Scanner }
import ../simulator { Model, Simulator }

// A small, quick radar, which takes 2ms to cross each bearing.
pub const small = Config {
  warm_up: 50ms,
  slowest_turn: 200ms,
  ticks_per_turn: 256,
  bearings: 64,
  cells: 32,
}

pub const turn = 128ms

pub const small_model = Model {
  warm_up: 50ms,
  slowest_turn: 200ms,
  turn_time: turn,
  ticks_per_turn: 256,
}

pub const short_rows = Config { cells: 4 }

// Returns a scene with one thing in it, on a few of `rows` bearings and at one distance.
pub fn scene_with(rows: Size, first: Size, count: Size, cell: Size) -> List<List<u8>> {
  List.filled_by(rows, row => {
    List.filled_by(cell + 1, at => if at == cell and first <= row < first + count {
      u8(200)
    } else {
      0
    })
  })
}

pub unique data Rig { driver: Driver, scanner: Simulator }

pub fn Rig.new(mode: Mode, config: Config = small, model: Model = small_model) -> Rig {
  var driver = Driver.new(1, config)
  driver.set_mode(mode)
  Rig { driver, scanner: Simulator(model) }
}

// Returns a radar that has finished starting, with its antenna pointing to starboard.
pub fn Rig.running(config: Config = small, model: Model = small_model) -> Rig {
  var rig = Rig(:transmit, config, model)
  _ = rig.run(config.warm_up + model.turn_time * 11 / 4)
  rig
}

// Returns a radar that has been transmitting from the start until this time, on the default
// scanner. Short rows only make the tests quicker.
pub fn Rig.full_size(time: Duration, config: Config = short_rows, model: Model = Model {}) -> Rig {
  var rig = Rig { driver: Driver.new(4711, config), scanner: Simulator(model) }
  rig.driver.set_mode(:transmit)
  _ = rig.run(time)
  rig
}

pub fn Rig.step(edit self) -> Status {
  with Scanner = edit @scanner { @driver.step() }
}

// Steps for this long, and returns the statuses in order, without repeats. Every bearing is
// reported as 0.
pub fn Rig.run(edit self, time: Duration) -> List<Status> {
  end = @scanner.now + time
  var statuses = List<Status>()
  while @scanner.now < end {
    status = @step()
    statuses.push(if status is :filed(_) { :filed(0) } else { status })
  }

  statuses.dedup()
  statuses
}

// Takes this many steps, and returns how long each took.
pub fn Rig.gaps(edit self, count: Size) -> List<Duration> {
  var gaps = List<Duration>()
  for _ in 0..count {
    before = @scanner.now
    _ = @step()
    gaps.push(@scanner.now - before)
  }

  gaps
}

// Gains or loses ticks. The antenna really turns through those that are lost, so the count that the
// driver reads doesn't go back.
pub fn Rig.miscount(edit self, ticks: i32) {
  model = @scanner.model
  if ticks < 0 {
    @scanner.pass(model.turn_time * -ticks / model.ticks_per_turn)
  }

  @scanner.miscount(ticks)
}

pub fn Rig.fresh_row(self, bearing: Size) -> [u8] {
  :fresh(echoes) = @driver.row(bearing) else panic("bearing {bearing} is stale")
  echoes
}

pub fn Rig.stale_bearings(self) -> List<Int> {
  List
    .filled_by(@driver.config.bearings, bearing => bearing)
    .filter(bearing => @driver.row(bearing) is :stale(_))
}
