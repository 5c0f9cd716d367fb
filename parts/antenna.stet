// Works out whether the antenna is turning, and where it points, from motor ticks and bow marks.
import ../config { Config, Span }
import ../rules
import ../scanner { Reading, Uptime }
import ../sweep { Sweep }

// What's known of the bow. The number is the tick count at the latest mark. One mark isn't trusted
// by itself, since a false one would turn the whole picture.
type Bow = unknown | seen(u32) | confirmed(u32)

data Count { ticks: u32, at: Uptime }

// `turn` counts the bow marks, and `ticks` is the count since the latest. `bearing` is from the
// mark too, with no bow offset.
pub data Position { turn: Int, ticks: u32, bearing: Size }

pub type Antenna {
  latest: Count?,

  // There has been a tick since this time. It's the time of the reading before the one that showed
  // the tick, since the motor may have stopped just after that.
  moved_after: Uptime?,
  pub readonly marked_after: Uptime?,  // The same, for a bow mark.

  // From the reading before the last mark but one, to the reading that showed the last. The turn
  // took no longer than this, so a late caller can't make it seem too fast.
  turn_time: Duration?,
  bow: Bow,
  pub readonly turn: Int,
}

pub fn Antenna.new() -> Antenna {
  Antenna {
    latest: none,
    moved_after: none,
    marked_after: none,
    turn_time: none,
    bow: :unknown,
    turn: 0,
  }
}

// Whether what this says about movement is borne out by these readings.
pub spec fn Antenna.follows(self, readings: [Reading]) -> Bool {
  count = @latest else return readings.size == 0 and @moved_after is none and @marked_after is none
  last = readings.last() else return false
  count.ticks == last.ticks
    and count.at == last.now
    and (if @moved_after is some(time) { rules.has_ticked(readings, time, 0s) })
    and (if @marked_after is some(time) { rules.was_marked(readings, time, 0s) })
    and every i in 1..readings.size {
      readings[i].bow_mark is none or (@marked_after is some(time) and readings[i - 1].now <= time)
    }
}

// Whether this has timed the latest turn as these readings do.
pub spec fn Antenna.has_timed(self, readings: [Reading]) -> Bool {
  @marked_after?.micros() == rules.before_latest_mark(readings)
    and @turn_time?.micros() == rules.latest_turn(readings)
}

// Whether this knows as much of the bow as the sweep does.
pub spec fn Antenna.matches(self, sweep: Sweep, config: Config) -> Bool {
  @position(config)?.bearing == sweep.bearing(config) and match @bow {
    :unknown => sweep.marks.size == 0
    :seen(mark) | :confirmed(mark) => sweep.marks.last() == mark and @latest?.ticks == sweep.ticks
  }
}

pub fn Antenna.observe(edit self, reading: Reading, config: Config) {
  claim every sweep: Sweep {
    if (old self).matches(sweep, config) { @matches(sweep.after(reading, config), config) }
  }

  if @latest is some(count) {
    if count.ticks != reading.ticks { @moved_after = count.at }
    if reading.bow_mark is not none {
      if @marked_after is some(start) { @turn_time = reading.now - start }
      @marked_after = count.at
    }

    // The motor only turns one way, so a count that goes back says nothing of where it points.
    if @bow is :seen(mark) | :confirmed(mark) and reading.ticks -% mark < count.ticks -% mark {
      @bow = :unknown
    }
  }

  @latest = Count { ticks: reading.ticks, at: reading.now }

  if reading.bow_mark is some(mark) {
    @turn += 1
    @bow = match @bow {
      :seen(last) | :confirmed(last) if is_one_turn(mark -% last, config) => :confirmed(mark)
      else => :seen(mark)
    }
  }

  if @bow is :seen(mark) | :confirmed(mark) and is_overdue(reading.ticks -% mark, config) {
    @bow = :unknown
  }
}

fn is_one_turn(ticks: Int, config: Config) -> Bool {
  config.ticks_per_turn - config.tick_slack <= ticks and not is_overdue(ticks, config)
}

fn is_overdue(ticks: Int, config: Config) -> Bool {
  ticks > config.ticks_per_turn + config.tick_slack
}

// Ticks don't say which way the antenna went, and the wind can turn it while its motor is off.
pub fn Antenna.forget_bow(edit self) { @bow = :unknown }

// Whether the motor is certain to have ticked in the time leading up to `at`.
pub fn Antenna.is_turning(self, at: Duration, stall_after: Span) -> Bool {
  @moved_after is some(time) and at - time <= stall_after
}

// Ticks alone don't show that the antenna turns, since a belt can snap and a sensor can chatter.
pub fn Antenna.has_passed_bow(self, at: Duration, slowest_turn: Span) -> Bool {
  @marked_after is some(time) and at - time <= slowest_turn
}

pub fn Antenna.is_too_fast(self, fastest_turn: Span) -> Bool {
  @turn_time is some(time) and time < fastest_turn
}

// Returns none until two bow marks have come a turn apart.
pub fn Antenna.position(self, config: Config) -> Position? {
  claim if result is some(position) { position.bearing < config.bearings }

  :confirmed(mark) = @bow else return none
  count = try @latest
  ticks = count.ticks -% mark

  // A mark may be a few ticks late. Until it comes, the antenna is still on the last bearing.
  bearing = min(Int(ticks), config.ticks_per_turn - 1) * config.bearings / config.ticks_per_turn
  Position { turn: @turn, ticks, bearing }
}
