// A simulated scanner, for tests and demos. Set its public fields to change what it sees, and
// to cause faults.
// It panics if a pulse would have damaged a real scanner, or put someone in a standing beam.

pub module

import math { tau }
import random
import ./scanner { Power, Pulse, Reading, Scanner, Uptime }

// How the scanner is built. The defaults match those of a driver's Config.
pub data Model {
  warm_up: Positive = 90s,
  stays_warm: Positive = 20ms,  // How long it can go without its heater.
  stall_after: Positive = 20ms,
  slowest_turn: Positive = 4s,
  window: Positive = 100ms,
  pulse_time_limit: Positive = 100us,
  turn_time: Positive = 2.5s,
  ticks_per_turn: u32 = 4096,
  first_tick: u32 = 0xffff_ff00,  // The count wraps around in the first turn.

  // The mark comes just as the antenna enters this bearing, out of this many from the boat's bow.
  mark_bearing: Size = 0,
  bearings: Size = 2048,

  // The transmitter's frequency swings this many tuning steps each side of the middle of the band.
  drift: Int = 200,
  drift_period: Positive = 120s,
  seed: Int = 0,  // For the noise.
} where mark_bearing < bearings, "the mark's bearing is past the last one"

// Another boat's radar. Its times are in nanoseconds.
pub data ForeignRadar { period: Int, width: Int = 300, start: Int = 0, strength: u8 = 255 }
  where 0 < width < period

// An echo takes this many nanoseconds to cross a cell and come back, so a cell is 3 m long.
pub const cell_time = 20

const max_noise = 15

pub type Scene = List<List<u8>> where it.size > 0
pub type Positive = Duration where it > 0s

pub type Simulator {
  pub readonly model: Model,
  pub readonly now: Uptime = 0s,

  // The strength of the true echoes, by bearing from the boat's bow and then by cell. Any number of
  // rows make a full turn, and there's open water beyond the end of each.
  pub scene: Scene = [[]],
  pub foreign_radars: List<ForeignRadar> = [],
  pub readonly power: Power = Power { heater: false, motor: false },
  pub is_heater_broken: Bool = false,
  pub is_jammed: Bool = false,
  pub is_bow_sensor_broken: Bool = false,
  pub fire_delay: Duration = 0s,       // How long a request for a pulse takes to arrive.
  pub frequency_shift: Int = 0,        // In tuning steps, on top of the drift.
  pub readonly tuning_error: Int = 0,  // How far off the receiver was for the latest pulse.
  pub readonly pulse_count: Int = 0,
  recent_pulses: Deque<Pulse> = Deque(),
  recent_width: Int = 0,
  heated_for: Duration = 0s,
  warm_until: Duration = 0s,
  ticked_at: Uptime? = none,
  marked_at: Uptime? = none,
  has_heater_dropped: Bool = false,
  travel: Duration,  // How long the antenna would take to get here from the mark, with whole turns.
  tick_offset: u32,
  rng: random.Rng,
  bow_mark: u32? = none,
}

// The scanner starts cold, with its antenna half a turn from the mark.
pub fn Simulator.new(model: Model = Model {}) -> Simulator {
  Simulator {
    model,
    rng: random.new(model.seed),
    travel: model.turn_time / 2,
    tick_offset: model.first_tick -% model.ticks_per_turn / 2,
  }
}

// Lets time go by, as it does while the driver's program is busy with something else.
pub fn Simulator.pass(edit self, time: Duration) {
  require time >= 0s

  @now += time
  @heat(time)
  if @power.motor and not @is_jammed { @turn(time) }
}

// Returns which of this many equal sectors the antenna really points into, from the boat's bow.
pub fn Simulator.bearing(self, bearings: Size) -> Int {
  // In these units, a microsecond's travel and the mark's bearing are both whole numbers.
  turn = i128(@model.turn_time.micros())
  circle = turn * @model.bearings
  angle = i128(@travel.micros()) * @model.bearings + turn * @model.mark_bearing
  Int(angle % circle * bearings / circle)
}

// Makes the tick count jump forward or back. No driver could tell extra ticks from real ones, so
// they count as movement until the bow mark is late.
pub fn Simulator.miscount(edit self, ticks: i32) {
  @tick_offset = @tick_offset +% u32.wrap(ticks)
  if ticks > 0 { @ticked_at = @now }
}

// Reports a bow mark wherever the antenna happens to be.
pub fn Simulator.give_false_mark(edit self) { @mark(@travel) }

fn Simulator.mark(edit self, travel: Duration) {
  @bow_mark = @ticks_at(travel)
  @marked_at = @now - (@travel - travel)
}

fn Simulator.heat(edit self, time: Duration) {
  if @is_heating() {
    @heated_for += time
    if @heated_for >= @model.warm_up { @warm_until = @now + @model.stays_warm }
  } else {
    @heated_for = 0s
    @has_heater_dropped = true
  }
}

fn Simulator.turn(edit self, time: Duration) {
  @ticked_at = @now
  start = @travel
  @travel += time
  bow = @travel.round_down(@model.turn_time)
  if bow > start and not @is_bow_sensor_broken { @mark(bow) }
}

fn Simulator.ticks_at(self, travel: Duration) -> u32 {
  // As a Duration, the product would be clamped on a long run.
  u32.wrap(i128(travel.micros()) * @model.ticks_per_turn / @model.turn_time.micros())
    +% @tick_offset
}

fn Simulator.is_heating(self) -> Bool { @power.heater and not @is_heater_broken }

fn Simulator.is_recent(self, event: Uptime?, limit: Duration) -> Bool {
  event is some(time) and @now - time <= limit
}

fn Simulator.check_ratings(edit self, pulse: Pulse) {
  if @now >= @warm_until { panic("the transmitter fired while it was cold") }
  if not (@is_recent(@ticked_at, @model.stall_after)
      and @is_recent(@marked_at, @model.slowest_turn)) {
    panic("the transmitter fired while the antenna was stalled")
  }

  while @recent_pulses.first() is some(oldest) and oldest.at < @now - @model.window {
    @recent_width -= oldest.width
    _ = @recent_pulses.pop_front()
  }

  @recent_pulses.push_back(pulse)
  @recent_width += pulse.width
  if @recent_width > @model.pulse_time_limit.micros() * 1000 {
    panic("the transmitter went over its limit on pulse time")
  }
}

// The tuning that would suit the transmitter now.
fn Simulator.frequency(self) -> Int {
  swing =
    F64(@model.drift) * (tau * @now.float_seconds() / @model.drift_period.float_seconds()).sin()
  512 + (swing.round().to_int() else panic("the drift fits in an Int")) + @frequency_shift
}

// How much of a signal the receiver hears. It's half, at 24 steps out of tune.
fn Simulator.received(self, strength: u8) -> u8 {
  u8(Int(strength) * 24 * 24 / (24 * 24 + @tuning_error * @tuning_error))
}

fn Simulator.listen(edit self, edit echoes: [u8]) {
  for edit echo in echoes { echo = u8(@rng.below(max_noise + 1)) }
  for cell, strength in @scene[@bearing(@scene.size)].first_items(echoes.size) {
    echoes[cell] = max(echoes[cell], @received(strength))
  }

  for radar in @foreign_radars {
    // This starts with the radar's latest pulse, which may still be arriving.
    var arrival = -(@now.micros() * 1000 - radar.start).floor_mod(radar.period)
    while arrival < echoes.size * cell_time {
      first = max(0, arrival.ceil_div(cell_time))
      end = min(echoes.size, (arrival + radar.width).ceil_div(cell_time))
      for cell in first..end { echoes[cell] = max(echoes[cell], @received(radar.strength)) }
      arrival += radar.period
    }
  }
}

pub Simulator is Scanner {
  fn read(edit self) -> Reading {
    has_dropped = replace(edit @has_heater_dropped, false)
    Reading {
      now: @now,
      is_heater_steady: @is_heating() and not has_dropped,
      ticks: @ticks_at(@travel),
      bow_mark: @bow_mark.take(),
    }
  }

  fn switch(edit self, power: Power) { @power = power }

  fn fire(edit self, pulse: Pulse, edit echoes: [u8]) -> Scanner.fire {
    @pass(@fire_delay)
    if pulse.at < @now { return :missed }
    @pass(pulse.at - @now)
    @check_ratings(pulse)
    @pulse_count += 1
    @tuning_error = pulse.tuning - @frequency()
    @listen(edit echoes)
    :fired(@received(240) + u8(@rng.below(max_noise + 1)))
  }

  fn pause(edit self, length: Duration) { @pass(length) }
}
