// The safety rules, in terms of all that has passed between the driver and the scanner. The claims
// use these definitions, which are never compiled, and which share nothing with the driver's code.
import ./config { Config, Divisions }
import ./parts/quiet { Sector }
import ./scanner { Pulse, Reading }
import ./sweep { ticks_between }

// The readings go back at least `needed` before `at`, and none since then reports a break.
pub spec fn was_heated(readings: [Reading], at: Duration, needed: Duration) -> Bool {
  spec start = at.micros() - needed.micros()
  readings.size > 0
    and readings[0].now.micros() <= start
    and every reading in readings { reading.is_heater_steady or reading.now.micros() <= start }
}

// The tick count differs between two readings, neither of which is more than `limit` before `at`.
pub spec fn has_ticked(readings: [Reading], at: Duration, limit: Duration) -> Bool {
  any i in 1..readings.size {
    readings[i].ticks != readings[i - 1].ticks
      and readings[i - 1].now.micros() >= at.micros() - limit.micros()
  }
}

// The same, for a bow mark between two readings.
pub spec fn was_marked(readings: [Reading], at: Duration, limit: Duration) -> Bool {
  any i in 1..readings.size {
    readings[i].bow_mark is not none
      and readings[i - 1].now.micros() >= at.micros() - limit.micros()
  }
}

// The total width, in nanoseconds, of the pulses that start from one microsecond to another. Both
// ends count, so it covers every pulse that overlaps a window which starts part of the way through
// a microsecond.
pub spec fn pulse_time(pulses: [Pulse], first: Int, last: Int) -> Int {
  pulses.sum(pulse => if first <= pulse.at.micros() <= last { pulse.width } else { 0 })
}

pub spec fn is_within_limit(pulses: [Pulse], window: Duration, limit: Duration) -> Bool {
  every start: Int {
    pulse_time(pulses, start, start + window.micros()) <= limit.micros() * 1000
  }
}

// The rest that a pulse of this width earns, in microseconds.
pub spec fn rest(width: Int, config: Config) -> Int {
  spec ratio = config.window.micros().ceil_div(config.pulse_time_limit.micros() - 1)
  (width * ratio).ceil_div(1000)
}

// The earliest microsecond at which another pulse may follow these.
pub spec fn next_due(pulses: [Pulse], config: Config) -> Int {
  last = pulses.last() else return 0
  due_after(last, config)
}

pub spec fn due_after(pulse: Pulse, config: Config) -> Int {
  pulse.at.micros() + max(config.spacing.micros(), rest(pulse.width, config))
}

// The pulse is 0 to 60 µs after it's due, or after the lead time if that ends later.
pub spec fn is_on_schedule(pulse: Pulse, earlier: [Pulse], now: Duration, config: Config) -> Bool {
  spec earliest = max(next_due(earlier, config), now.micros() + config.lead_time.micros())
  earliest <= pulse.at.micros() <= earliest + 60
}

// The two gaps between three pulses differ by 4 to 60 µs. proved.stet shows why that's enough.
pub spec fn is_staggered(first: Duration, second: Duration, third: Duration) -> Bool {
  spec change = third.micros() - 2 * second.micros() + first.micros()
  4 <= change <= 60 or -60 <= change <= -4
}

pub spec fn ends_staggered(pulses: [Pulse]) -> Bool {
  spec n = pulses.size
  n >= 3 and is_staggered(pulses[n - 3].at, pulses[n - 2].at, pulses[n - 1].at)
}

// What came of a pulse.
pub spec data Answer {
  step: Int,         // How many readings there had been.
  reading: Reading,  // The one just before the pulse.
  is_tuned: Bool,    // It was fired, and the receiver was in tune.
  echoes: List<u8>,
}

// The last three pulses were all in tune, with the antenna pointing much the same way.
pub spec fn ends_comparable(answers: [Answer], beam_ticks: Int) -> Bool {
  [.., first, second, third] = answers else return false
  first.is_tuned
    and second.is_tuned
    and third.is_tuned
    and ticks_between(first.reading.ticks, third.reading.ticks) <= beam_ticks
}

// The weakest of the last three pulses' echoes at a distance, or 0 if that's below min_echo.
pub spec fn agreed_echo(answers: [Answer], cell: Int, min_echo: u8) -> u8 {
  [.., first, second, third] = answers else return 0
  spec weakest = min(first.echo(cell), min(second.echo(cell), third.echo(cell)))
  if weakest >= min_echo { weakest } else { 0 }
}

spec fn Answer.echo(self, cell: Int) -> u8 { @echoes.get(cell) else 0 }

// Pulse number `i` was fired by this step, which began at least a lead time before it was due.
pub spec fn was_prompt(
  answers: [Answer],
  pulses: [Pulse],
  i: Int,
  step: Int,
  config: Config,
) -> Bool {
  answer = answers.get(i) else return false
  previous = pulses.get(i - 1) else return false
  answer.step == step
    and answer.reading.now.micros() + config.lead_time.micros() <= due_after(previous, config)
}

// The bearing that's this many clockwise from another, round the bow.
pub spec fn turned(bearing: Int, change: Int, bearings: Divisions) -> Size {
  opaque

  spec sum = bearing + change
  claim result < bearings
  claim if 0 <= sum < bearings { result == sum }
  claim if -bearings <= sum < 0 { result == sum + bearings }
  claim if bearings <= sum < 2 * bearings { result == sum - bearings }

  (bearing + change).floor_mod(bearings)
}

// Where a row was, before the offset changed from one value to another.
pub spec fn before_change(bearing: Int, from: Int, to: Int, config: Config) -> Size {
  opaque

  require 0 <= bearing < config.bearings, 0 <= from < config.bearings, 0 <= to < config.bearings
  claim result < config.bearings
    and turned(result, -from, config.bearings) == turned(bearing, -to, config.bearings)

  turned(bearing, from - to, config.bearings)
}

pub spec fn are_in_picture(sectors: [Sector], config: Config) -> Bool {
  every sector in sectors {
    0 <= sector.first < config.bearings and 0 <= sector.last < config.bearings
  }
}

// Going clockwise from some sector's first bearing, this one comes no later than its last.
pub spec fn is_quiet(sectors: [Sector], bearing: Int, config: Config) -> Bool {
  any sector in sectors {
    clockwise(sector.first, bearing, config) <= clockwise(sector.first, sector.last, config)
  }
}

spec fn clockwise(from: Int, to: Int, config: Config) -> Int {
  if from <= to { to - from } else { to - from + config.bearings }
}

// The ticks that the fastest antenna covers in this many microseconds, rounded up.
pub spec fn travel(micros: Int, config: Config) -> Int {
  (micros * config.ticks_per_turn).ceil_div(config.fastest_turn.micros())
}

// Whether any part of a tick is on a bearing.
pub spec fn is_on(tick: Int, bearing: Int, config: Config) -> Bool {
  tick * config.bearings < (bearing + 1) * config.ticks_per_turn
    and bearing * config.ticks_per_turn < (tick + 1) * config.bearings
}

// Whether any tick in a range is on a bearing. The range goes round the bow.
pub spec fn covers(from: Int, to: Int, bearing: Int, config: Config) -> Bool {
  opaque
  any tick in from..=to {
    is_on(tick.floor_mod(config.ticks_per_turn), bearing, config)
  }
}

// Whether a pulse that comes `micros` after a reading of this count could go to a bearing from the
// mark.
pub spec fn could_reach(count: Int, micros: Int, bearing: Int, config: Config) -> Bool {
  covers(
    count - config.tick_slack,
    count + config.tick_slack + travel(micros, config),
    bearing,
    config,
  )
}

// What the driver knows of where a pulse would go.
pub spec data Aim {
  offset: Int,  // The bow offset.
  own: Int,     // The reading's bearing from the mark.
  count: Int,   // The reading's ticks since the mark.
  micros: Int,  // The time from the reading to the pulse.
}

// Whether to hold a pulse. Each sector counts as one bearing wider on each side.
pub spec fn is_held(sectors: [Sector], aim: Aim, config: Config) -> Bool {
  opaque
  any bearing in 0..config.bearings {
    is_quiet(sectors, bearing, config) and is_nearly_exposed(bearing, aim, config)
  }
}

pub spec fn is_nearly_exposed(bearing: Int, aim: Aim, config: Config) -> Bool {
  is_exposed(turned(bearing, -1, config.bearings), aim, config)
    or is_exposed(bearing, aim, config)
    or is_exposed(turned(bearing, 1, config.bearings), aim, config)
}

// Whether a bearing from the bow is the reading's own, or one that the pulse could go to.
pub spec fn is_exposed(bearing: Int, aim: Aim, config: Config) -> Bool {
  bearing == turned(aim.own, aim.offset, config.bearings)
    or could_reach(aim.count, aim.micros, turned(bearing, -aim.offset, config.bearings), config)
}

// Where the antenna really points, which the driver can't know. The angles are from the mark, in as
// many `parts` of a tick as you like.
pub spec data Truth {
  parts: Int,
  at_reading: Int,
  at_pulse: Int,
  error: Int,  // How far the mark really is past the bow offset, in the units of `one_bearing`.
} where parts > 0

pub spec fn Truth.one_bearing(self, config: Config) -> Int { config.ticks_per_turn * @parts }

// The offset is up to a whole bearing out, either way. The count is right to within the slack, and
// the antenna goes forward, no faster than it may.
pub spec fn Truth.is_as_assumed(self, aim: Aim, config: Config) -> Bool {
  @error.abs() <= @one_bearing(config)
    and (@at_reading.floor_div(@parts) - aim.count).abs() <= config.tick_slack
    and 0
      <= (@at_pulse - @at_reading) * config.fastest_turn.micros()
      <= aim.micros * config.ticks_per_turn * @parts
}

// The bearing from the real bow that the pulse goes to.
pub spec fn Truth.bearing_of_pulse(self, offset: Int, config: Config) -> Int {
  spec past_offset = (@at_pulse * config.bearings + @error).floor_div(@one_bearing(config))
  (past_offset + offset).floor_mod(config.bearings)
}

// The microsecond of the reading before the one that showed the latest mark.
pub spec fn before_latest_mark(readings: [Reading]) -> Int? {
  [.., previous, latest] = readings else return none
  if latest.bow_mark is none { return before_latest_mark(readings[..readings.size - 1]) }
  previous.now.micros()
}

// The microseconds from the reading before one mark to the one that showed the next, and latest.
pub spec fn latest_turn(readings: [Reading]) -> Int? {
  latest = readings.last() else return none
  spec earlier = readings[..readings.size - 1]
  if latest.bow_mark is none { return latest_turn(earlier) }
  start = before_latest_mark(earlier) else return none
  latest.now.micros() - start
}

pub spec fn is_too_fast(sectors: [Sector], readings: [Reading], config: Config) -> Bool {
  sectors.size > 0
    and latest_turn(readings) is some(micros)
    and micros < config.fastest_turn.micros()
}
