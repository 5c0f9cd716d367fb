// The safety rules, in terms of all that has passed between the driver and the scanner. The claims
// use these definitions, which are never compiled, and which share nothing with the driver's code.
import ./scanner { Pulse, Reading }

// The readings go back at least `needed` before `at`, and none since then reports a break.
pub spec fn was_heated(readings: [Reading], at: Duration, needed: Duration) -> Bool {
  spec start = at.micros() - needed.micros()
  readings.size > 0
    and readings[0].now.micros() <= start
    and every reading in readings { reading.is_heater_steady or reading.now.micros() <= start }
}

// The tick count differs between two readings, neither of which is more than `limit` before `at`.
pub spec fn has_ticked(readings: [Reading], at: Duration, limit: Duration) -> Bool {
  any i in 1..readings.size {
    readings[i].ticks != readings[i - 1].ticks
      and readings[i - 1].now.micros() >= at.micros() - limit.micros()
  }
}

// The same, for a bow mark between two readings.
pub spec fn was_marked(readings: [Reading], at: Duration, limit: Duration) -> Bool {
  any i in 1..readings.size {
    readings[i].bow_mark is not none
      and readings[i - 1].now.micros() >= at.micros() - limit.micros()
  }
}

// The total width, in nanoseconds, of the pulses that start from one microsecond to another. Both
// ends count, so it covers every pulse that overlaps a window which starts part of the way through
// a microsecond.
pub spec fn pulse_time(pulses: [Pulse], first: Int, last: Int) -> Int {
  pulses.sum(pulse => if first <= pulse.at.micros() <= last { pulse.width } else { 0 })
}

pub spec fn is_within_limit(pulses: [Pulse], window: Duration, limit: Duration) -> Bool {
  every start: Int {
    pulse_time(pulses, start, start + window.micros()) <= limit.micros() * 1000
  }
}

// The two gaps between three pulses differ by 4 to 60 µs. proved.stet shows why that's enough.
pub spec fn is_staggered(first: Duration, second: Duration, third: Duration) -> Bool {
  spec change = third.micros() - 2 * second.micros() + first.micros()
  4 <= change <= 60 or -60 <= change <= -4
}

pub spec fn ends_staggered(pulses: [Pulse]) -> Bool {
  spec n = pulses.size
  n >= 3 and is_staggered(pulses[n - 3].at, pulses[n - 2].at, pulses[n - 1].at)
}
