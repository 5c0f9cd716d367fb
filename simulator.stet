// A simulated scanner, for tests and demos. Its public fields are faults that you can cause.

pub module

import ./scanner { Power, Reading, Scanner, Uptime }

// How the scanner is built. The defaults match those of a driver's Config.
pub data Model {
  turn_time: Positive = 2.5s,
  ticks_per_turn: u32 = 4096,
  first_tick: u32 = 0xffff_ff00,  // The count wraps around in the first turn.
}

pub type Positive = Duration where it > 0s

pub type Simulator {
  pub readonly model: Model,
  pub readonly now: Uptime = 0s,
  pub readonly power: Power = Power { heater: false, motor: false },
  pub is_heater_broken: Bool = false,
  pub is_jammed: Bool = false,
  pub is_bow_sensor_broken: Bool = false,
  has_heater_dropped: Bool = false,
  travel: Duration,  // How long the antenna would take to get here from the bow, with whole turns.
  tick_offset: u32,
  bow_mark: u32? = none,
}

// The scanner starts cold, with its antenna pointing astern.
pub fn Simulator.new(model: Model = Model {}) -> Simulator {
  Simulator {
    model,
    travel: model.turn_time / 2,
    tick_offset: model.first_tick -% model.ticks_per_turn / 2,
  }
}

// Lets time go by, as it does while the driver's program is busy with something else.
pub fn Simulator.pass(edit self, time: Duration) {
  require time >= 0s

  if not @is_heating() { @has_heater_dropped = true }
  if @power.motor and not @is_jammed { @turn(time) }
  @now += time
}

// Returns which of this many equal sectors the antenna really points into.
pub fn Simulator.bearing(self, bearings: Size) -> Int {
  (@travel % @model.turn_time) * bearings / @model.turn_time
}

// Makes the tick counter gain or lose ticks.
pub fn Simulator.miscount(edit self, ticks: i32) { @tick_offset = @tick_offset +% u32.wrap(ticks) }

// Reports a bow mark wherever the antenna happens to be.
pub fn Simulator.give_false_mark(edit self) { @bow_mark = @ticks_at(@travel) }

fn Simulator.turn(edit self, time: Duration) {
  start = @travel
  @travel += time
  bow = @travel.round_down(@model.turn_time)
  if bow > start and not @is_bow_sensor_broken { @bow_mark = @ticks_at(bow) }
}

fn Simulator.ticks_at(self, travel: Duration) -> u32 {
  u32.wrap(travel * @model.ticks_per_turn / @model.turn_time) +% @tick_offset
}

fn Simulator.is_heating(self) -> Bool { @power.heater and not @is_heater_broken }

pub Simulator is Scanner {
  fn read(edit self) -> Reading {
    has_dropped = replace(edit @has_heater_dropped, false)
    Reading {
      now: @now,
      is_heater_steady: @is_heating() and not has_dropped,
      ticks: @ticks_at(@travel),
      bow_mark: @bow_mark.take(),
    }
  }

  fn switch(edit self, power: Power) { @power = power }

  fn pause(edit self, length: Duration) { @pass(length) }
}
