// A simulated scanner, for tests and demos. Its public fields are faults that you can cause.

pub module

import ./scanner { Power, Reading, Scanner, Uptime }

pub type Simulator {
  pub readonly now: Uptime = 0s,
  pub readonly power: Power = Power { heater: false },
  pub is_heater_broken: Bool = false,
  has_heater_dropped: Bool = false,
}

pub fn Simulator.new() -> Simulator { Simulator {} }

// Lets time go by, as it does while the driver's program is busy with something else.
pub fn Simulator.pass(edit self, time: Duration) {
  require time >= 0s

  if not @is_heating() { @has_heater_dropped = true }
  @now += time
}

fn Simulator.is_heating(self) -> Bool { @power.heater and not @is_heater_broken }

pub Simulator is Scanner {
  fn read(edit self) -> Reading {
    has_dropped = replace(edit @has_heater_dropped, false)
    Reading { now: @now, is_heater_steady: @is_heating() and not has_dropped }
  }

  fn switch(edit self, power: Power) { @power = power }

  fn pause(edit self, length: Duration) { @pass(length) }
}
