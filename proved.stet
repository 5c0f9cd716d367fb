// Five laws that follow from the definitions in rules.stet and sweep.stet. Nothing calls them, and
// their helping steps are elsewhere.

part proved_steps

import ./config { Config }
import ./parts/quiet { Sector, pulse_goes_near_its_aim }
import ./rules { Aim, Truth }
import ./scanner { Reading, Uptime }
import ./sweep { Sweep, ticks_between }

// A radar that fires at a steady rate. Its times are in nanoseconds.
pub data SteadyRadar { start: Int, period: Int, width: Int }

// Whether that radar's pulse of this number is arriving, `delay` nanoseconds after one of ours.
spec fn is_arriving(radar: SteadyRadar, number: Int, ours: Uptime, delay: Int) -> Bool {
  0 <= ours.micros() * 1000 + delay - (radar.start + number * radar.period) < radar.width
}

// If three of our pulses are staggered, no three pulses of a steady radar come at the same distance
// after them. That holds for any radar with up to 15,625 pulses a second, of up to 2 µs each.
pub proof fn steady_radar_never_lines_up(
  radar: SteadyRadar,
  ours: [Uptime; 3],
  theirs: [Int; 3],
  delay: Int,
) {
  require radar.period >= 64_000, radar.width <= 2000
  require rules.is_staggered(ours[0], ours[1], ours[2])

  claim not (is_arriving(radar, theirs[0], ours[0], delay)
    and is_arriving(radar, theirs[1], ours[1], delay)
    and is_arriving(radar, theirs[2], ours[2], delay))
}

// Whatever the settings, a false mark in a true turn loses the bow, at once or at the next mark.
pub proof fn false_mark_is_noticed(first: u32, false_mark: u32, next: u32, config: Config) {
  require ticks_between(first, false_mark) + ticks_between(false_mark, next)
    == config.ticks_per_turn

  claim Sweep { marks: [first, false_mark] }.bearing(config) is none
    or Sweep { marks: [false_mark, next] }.bearing(config) is none
}

// Between bow marks, no reading can turn the bearing back, or make a stale row fresh.
pub proof fn no_reading_undoes_a_pass(sweep: Sweep, now: Uptime, reading: Reading, config: Config) {
  require reading.bow_mark is none, now <= reading.now

  spec next = sweep.after(reading, config)
  claim if next.bearing(config) is some(to) { sweep.bearing(config) is some(from) and from <= to }
  claim every bearing: Size {
    if next.has_swept(bearing, reading.now, config) { sweep.has_swept(bearing, now, config) }
  }

  if sweep.marks.last() is some(mark) and next.bearing(config) is not none {
    spec from = ticks_between(mark, sweep.ticks)
    spec to = ticks_between(mark, reading.ticks)
    keeps_order(from, to, config.bearings, config.ticks_per_turn)
  }
}

// If the antenna moves by no more than a bearing's ticks between two readings, and its mark is
// neither early nor late, it's then on the same bearing or the next.
pub proof fn no_bearing_is_skipped(sweep: Sweep, mark: u32, reading: Reading, config: Config) {
  spec moved = ticks_between(sweep.ticks, reading.ticks)
  spec left = config.ticks_per_turn - ticks_between(mark, sweep.ticks)

  require sweep.marks.last() == mark, left > 0
  require moved * config.bearings <= config.ticks_per_turn
  require match reading.bow_mark {
    some(next) => moved >= left and ticks_between(mark, next) == config.ticks_per_turn
    none => moved < left
  }

  claim if sweep.bearing(config) is some(from) {
    sweep.after(reading, config).bearing(config) is some(to)
      and (to == from or to == from + 1 or (from == config.bearings - 1 and to == 0))
  }

  spec ticks = ticks_between(mark, sweep.ticks)
  if moved < left {
    moves_on_by_at_most_one(ticks, moved, config.bearings, config.ticks_per_turn)
  } else {
    crosses_the_bow(ticks, moved - left, config.bearings, config.ticks_per_turn)
  }
}

// A pulse that isn't held doesn't go into a quiet sector, so long as the antenna and the bow offset
// are as README.md assumes. parts/quiet_proofs.stet has the proof.
pub proof fn no_pulse_enters_a_sector(sectors: [Sector], aim: Aim, truth: Truth, config: Config) {
  require 0 <= aim.offset < config.bearings, truth.is_as_assumed(aim, config)
  require not rules.is_held(sectors, aim, config)

  claim not rules.is_quiet(sectors, truth.bearing_of_pulse(aim.offset, config), config)

  pulse_goes_near_its_aim(aim, truth, config)
}
