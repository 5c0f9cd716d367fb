// Laws that are only here for their proofs.
import ./config { Config }
import ./parts/quiet { Sector, wrapping_keeps_a_tick_on }
import ./rules
import ./scanner { Reading, Uptime }
import ./sweep { Sweep, ticks_between }

// A radar that fires at a steady rate. Its times are in nanoseconds.
pub data SteadyRadar { start: Int, period: Int, width: Int }

// Whether that radar's pulse of this number is arriving, `delay` nanoseconds after one of ours.
spec fn is_arriving(radar: SteadyRadar, number: Int, ours: Uptime, delay: Int) -> Bool {
  0 <= ours.micros() * 1000 + delay - (radar.start + number * radar.period) < radar.width
}

// If three of our pulses are staggered, no three pulses of a steady radar come at the same distance
// after them. That holds for any radar with up to 15,625 pulses a second, of up to 2 µs each.
pub proof fn steady_radar_never_lines_up(
  radar: SteadyRadar,
  ours: [Uptime; 3],
  theirs: [Int; 3],
  delay: Int,
) {
  require radar.period >= 64_000, radar.width <= 2000
  require rules.is_staggered(ours[0], ours[1], ours[2])

  claim not (is_arriving(radar, theirs[0], ours[0], delay)
    and is_arriving(radar, theirs[1], ours[1], delay)
    and is_arriving(radar, theirs[2], ours[2], delay))
}

// Whatever the settings, a false mark in a true turn loses the bow, at once or at the next mark.
pub proof fn false_mark_is_noticed(first: u32, false_mark: u32, next: u32, config: Config) {
  require ticks_between(first, false_mark) + ticks_between(false_mark, next)
    == config.ticks_per_turn

  claim Sweep { marks: [first, false_mark] }.bearing(config) is none
    or Sweep { marks: [false_mark, next] }.bearing(config) is none
}

// Between bow marks, no reading can turn the bearing back, or make a stale row fresh.
pub proof fn no_reading_undoes_a_pass(sweep: Sweep, now: Uptime, reading: Reading, config: Config) {
  require reading.bow_mark is none, now <= reading.now

  spec next = sweep.after(reading, config)
  claim if next.bearing(config) is some(to) { sweep.bearing(config) is some(from) and from <= to }
  claim every bearing: Size {
    if next.has_swept(bearing, reading.now, config) { sweep.has_swept(bearing, now, config) }
  }

  if sweep.marks.last() is some(mark) and next.bearing(config) is not none {
    spec from = ticks_between(mark, sweep.ticks)
    spec to = ticks_between(mark, reading.ticks)
    keeps_order(from, to, config.bearings, config.ticks_per_turn)
  }
}

proof fn keeps_order(from: Int, to: Int, bearings: Int, turn: Int) {
  require 0 <= from <= to, bearings > 0, turn > 0

  claim from * bearings / turn <= to * bearings / turn
  claim if from < turn { from * bearings / turn < bearings }
}

// If the antenna moves by no more than a bearing's ticks between two readings, and its mark is
// neither early nor late, it's then on the same bearing or the next.
pub proof fn no_bearing_is_skipped(sweep: Sweep, mark: u32, reading: Reading, config: Config) {
  spec moved = ticks_between(sweep.ticks, reading.ticks)
  spec left = config.ticks_per_turn - ticks_between(mark, sweep.ticks)

  require sweep.marks.last() == mark, left > 0
  require moved * config.bearings <= config.ticks_per_turn
  require match reading.bow_mark {
    some(next) => moved >= left and ticks_between(mark, next) == config.ticks_per_turn
    none => moved < left
  }

  claim if sweep.bearing(config) is some(from) {
    sweep.after(reading, config).bearing(config) is some(to)
      and (to == from or to == from + 1 or (from == config.bearings - 1 and to == 0))
  }

  spec ticks = ticks_between(mark, sweep.ticks)
  if moved < left {
    moves_on_by_at_most_one(ticks, moved, config.bearings, config.ticks_per_turn)
  } else {
    crosses_the_bow(ticks, moved - left, config.bearings, config.ticks_per_turn)
  }
}

proof fn moves_on_by_at_most_one(ticks: Int, moved: Int, bearings: Int, turn: Int) {
  require ticks >= 0, moved >= 0, bearings > 0, turn > 0, moved * bearings <= turn

  claim 0 <= (ticks + moved) * bearings / turn - ticks * bearings / turn <= 1
}

proof fn crosses_the_bow(from: Int, to: Int, bearings: Int, turn: Int) {
  require 0 <= from < turn, to >= 0, bearings > 0, (turn - from + to) * bearings <= turn

  claim from * bearings / turn == bearings - 1 and to * bearings / turn == 0
}

// A pulse that isn't held doesn't go into a quiet sector. The antenna's true angles, at the reading
// and at the pulse, are measured from the mark in as many `parts` of a tick as you like. The mark
// is `offset` bearings from the bow, and `error` more, where a bearing is ticks_per_turn * parts.
pub proof fn no_pulse_enters_a_sector(
  sectors: [Sector],
  offset: Size,
  error: Int,
  bearing: Int,
  count: Int,
  micros: Int,
  parts: Int,
  at_reading: Int,
  at_pulse: Int,
  config: Config,
) {
  require parts > 0, offset < config.bearings
  require not rules.is_held(sectors, offset, bearing, count, micros, config)

  // The offset is up to a whole bearing out, either way.
  spec one_bearing = config.ticks_per_turn * parts

  require error.abs() <= one_bearing

  // The count is right to within the slack, and the antenna goes forward, no faster than it may.
  require (at_reading.floor_div(parts) - count).abs() <= config.tick_slack
  require 0
    <= (at_pulse - at_reading) * config.fastest_turn.micros()
    <= micros * config.ticks_per_turn * parts

  spec really_at = (at_pulse * config.bearings + error).floor_div(one_bearing)
  claim not rules.is_quiet(sectors, (really_at + offset).floor_mod(config.bearings), config)

  spec points_at = (at_pulse * config.bearings).floor_div(one_bearing)
  spec tick = at_pulse.floor_div(parts)
  pulse_is_within_reach(count, micros, parts, at_reading, at_pulse, config)
  angle_is_on_its_bearing(at_pulse, parts, tick, points_at, config)
  wrapping_keeps_a_tick_on(tick, points_at, config)
  error_moves_by_at_most_one(at_pulse * config.bearings, error, one_bearing)
  neighbors_are_clear(sectors, offset, bearing, count, micros, points_at, really_at, config)
}

proof fn pulse_is_within_reach(
  count: Int,
  micros: Int,
  parts: Int,
  at_reading: Int,
  at_pulse: Int,
  config: Config,
) {
  require parts > 0, (at_reading.floor_div(parts) - count).abs() <= config.tick_slack
  require 0
    <= (at_pulse - at_reading) * config.fastest_turn.micros()
    <= micros * config.ticks_per_turn * parts

  claim count - config.tick_slack
    <= at_pulse.floor_div(parts)
    <= count + config.tick_slack + rules.travel(micros, config)

  prove 0 <= at_pulse - at_reading <= rules.travel(micros, config) * parts
}

proof fn error_moves_by_at_most_one(angle: Int, error: Int, one_bearing: Int) {
  require one_bearing > 0, error.abs() <= one_bearing

  claim ((angle + error).floor_div(one_bearing) - angle.floor_div(one_bearing)).abs() <= 1
}

// Both bearings are from the mark, and count on past it.
proof fn neighbors_are_clear(
  sectors: [Sector],
  offset: Size,
  own: Int,
  count: Int,
  micros: Int,
  reached: Int,
  beside: Int,
  config: Config,
) {
  require offset < config.bearings, (beside - reached).abs() <= 1
  require not rules.is_held(sectors, offset, own, count, micros, config)
  require rules.could_reach(count, micros, reached.floor_mod(config.bearings), config)

  claim not rules.is_quiet(sectors, (beside + offset).floor_mod(config.bearings), config)

  turns_add_up(reached + offset, -offset, config)
}

proof fn turns_add_up(bearing: Int, change: Int, config: Config) {
  claim rules.turned(bearing.floor_mod(config.bearings), change, config.bearings)
    == (bearing + change).floor_mod(config.bearings)
}

proof fn angle_is_on_its_bearing(angle: Int, parts: Int, tick: Int, bearing: Int, config: Config) {
  spec turn = config.ticks_per_turn
  spec scaled = angle * config.bearings

  require parts > 0, tick * parts <= angle < (tick + 1) * parts
  require bearing * turn * parts <= scaled < (bearing + 1) * turn * parts

  claim rules.is_on(tick, bearing, config)
}
