// The hardware that the driver controls. To use a real scanner, provide this port.

pub module

// A time on the scanner's own clock, counted from when it started. The range is 18,000 years.
pub type Uptime = Duration where 0 <= it.micros() <= 1 << 59

pub data Reading {
  now: Uptime,

  // Whether heater current has flowed without a break since the previous reading. The scanner has
  // to remember a break, however short, until it's read.
  is_heater_steady: Bool,
}

pub data Power { heater: Bool }

pub port Scanner {
  read() -> Reading

  // The driver repeats this on every step, whether or not anything has changed.
  switch(power: Power)

  // Returns once this much time has passed.
  pause(length: Duration)
}
