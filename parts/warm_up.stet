// Decides when the transmitter is warm.
import ../config { Span }
import ../scanner { Reading, Uptime }

pub type WarmUp { steady_since: Uptime? }

// Nothing is known of the time before the first reading, so a driver always starts cold.
pub fn WarmUp.new() -> WarmUp { WarmUp { steady_since: none } }

// Whether this is the right state after these readings.
pub spec fn WarmUp.follows(self, readings: [Reading]) -> Bool {
  since = @steady_since else return readings.size == 0
  readings.size > 0
    and readings[0].now <= since <= readings[readings.size - 1].now
    and every reading in readings { reading.is_heater_steady or reading.now <= since }
    and (readings[0].now == since
      or any reading in readings { not reading.is_heater_steady and reading.now == since })
}

pub fn WarmUp.observe(edit self, reading: Reading) {
  if @steady_since is none or not reading.is_heater_steady { @steady_since = reading.now }
}

pub fn WarmUp.is_done(self, now: Uptime, needed: Span) -> Bool {
  @steady_since is some(since) and now - since >= needed
}
