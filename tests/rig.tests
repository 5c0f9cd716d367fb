// A driver that's connected to a simulated scanner, for the other tests.
import ../river_radar { Config, Driver, Mode, Status }
import ../scanner { Scanner }
import ../simulator { Simulator }

// The warm-up is short, so that tests are quick.
pub const small = Config { warm_up: 50ms }

pub unique data Rig { driver: Driver, scanner: Simulator }

pub fn Rig.new(mode: Mode, config: Config = small) -> Rig {
  var driver = Driver.new(config)
  driver.set_mode(mode)
  Rig { driver, scanner: Simulator.new() }
}

pub fn Rig.step(edit self) -> Status {
  with Scanner = edit @scanner { @driver.step() }
}

// Steps for this long, and returns the statuses in order, without repeats.
pub fn Rig.run(edit self, time: Duration) -> List<Status> {
  end = @scanner.now + time
  var statuses = List<Status>()
  while @scanner.now < end { statuses.push(@step()) }
  statuses.dedup()
  statuses
}
