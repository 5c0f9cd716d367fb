// The hardware that the driver controls. To use a real scanner, provide this port.

pub module

// A time on the scanner's own clock, counted from when it started. The range is 18,000 years.
pub type Uptime = Duration where 0 <= it.micros() <= 1 << 59

pub data Reading {
  now: Uptime,

  // Whether heater current has flowed without a break since the previous reading. The scanner has
  // to remember a break, however short, until it's read.
  is_heater_steady: Bool,

  // Counts the motor's ticks. It may start anywhere, and wraps around.
  ticks: u32,

  // What `ticks` was at the latest bow mark, if there has been one since the previous reading.
  bow_mark: u32?,
}

pub data Power { heater: Bool, motor: Bool }

pub port Scanner {
  read() -> Reading

  // The driver repeats this on every step, whether or not anything has changed.
  switch(power: Power)

  // Returns once this much time has passed.
  pause(length: Duration)
}
