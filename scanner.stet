// The hardware that the driver controls. To use a real scanner, provide this port.

pub module

// A time on the scanner's own clock, counted from when it started. The range is 18,000 years.
pub type Uptime = Duration where 0 <= it.micros() <= 1 << 59

// A pulse's length in nanoseconds. At the widest, it blurs an echo over 150 m.
pub type Width = Int where 1 <= it <= max_width
pub const max_width = 1000

// A setting of the receiver's frequency. The driver searches in steps of 16, so the tune level has
// to be good for at least 8 on each side of its peak, and have no other peak that's good.
pub type Tuning = Int where 0 <= it <= max_tuning
pub const max_tuning = 1023

pub data Reading {
  now: Uptime,

  // Whether heater current has flowed without a break since the previous reading. The scanner has
  // to remember a break, however short, until it's read.
  is_heater_steady: Bool,

  // Counts the motor's ticks. It may start anywhere, and wraps around. If it goes back, the driver
  // stops firing until it has found the bow again.
  ticks: u32,

  // What `ticks` was at the latest bow mark, if there has been one since the previous reading.
  bow_mark: u32?,
}

pub data Power { heater: Bool, motor: Bool }

pub data Pulse { at: Duration, width: Width, tuning: Tuning }

// No operation may suspend its task, as `tasks.sleep` does. To let time pass, poll the hardware or
// the clock in a loop.
pub port Scanner {
  read() -> Reading

  // The driver repeats this on every step, whether or not anything has changed.
  switch(power: Power)

  // Fires at exactly `pulse.at`, and returns afterward. If that time has gone by, it mustn't fire
  // at all, since the driver's checks were for that time and no other. The tune level is how
  // strongly the receiver heard the pulse itself. A pulse that's fired fills all of `echoes` with
  // the strength at each distance, nearest first.
  fire(pulse: Pulse, edit echoes: [u8]) -> fired(tune_level: u8) | missed

  // Returns once this much time has passed.
  pause(length: Duration)
}
