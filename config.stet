// A driver's settings. The defaults suit a small river radar.
import ./parts/stagger

// Nothing in a radar takes a day. The limit keeps sums of times far from overflowing.
pub type Span = Duration where 0s < it <= 24h

// The limit is finer than any radar's resolution, and keeps a picture's size from overflowing.
pub type Divisions = Int where 1 <= it <= 1 << 20

pub data Config {
  // How long the heater has to run, without a break, before the transmitter may fire.
  warm_up: Span = 90s,

  // The antenna counts as stalled if its motor hasn't ticked for this long.
  stall_after: Span = 20ms,

  // Nor does the driver fire if there's been no bow mark for this long, whatever the ticks say. A
  // row that's older than this is stale.
  slowest_turn: Span = 4s,

  // Pulses are kept out of quiet sectors so long as the antenna is never faster than one turn in
  // this time. It has no effect without sectors.
  fastest_turn: Span = 1s,
  ticks_per_turn: Divisions = 4096,

  // How many ticks early or late a bow mark may come.
  tick_slack: u16 = 4,

  // The number of rows in the picture. They run clockwise, and row 0 starts at the bow.
  bearings: Divisions = 2048,

  // The number of distances in a row, from the nearest to the furthest.
  cells: Divisions = 1024,

  // Pulses are only compared if the antenna moved by no more than this between their readings. The
  // pulses themselves can be about twice as far apart, so keep it below half of the beam's width.
  beam_ticks: u16 = 8,

  // An echo that's weaker than this is taken for noise.
  min_echo: u8 = 24,

  // The transmitter is on the air for at most pulse_time_limit in any stretch as long as `window`.
  window: Span = 100ms,
  pulse_time_limit: Span = 100us,

  // The shortest time between two pulses, which staggering makes up to 60us longer. It's also how
  // long a step takes while the driver is waiting.
  spacing: Span = 250us,

  // How long it may take to get from reading the scanner to asking it for a pulse.
  lead_time: Span = 20us,

  // Below this tune level, the receiver is too deaf for its echoes to be used. It has to be at
  // least 64, and well above the scanner's noise.
  min_tune_level: u8 = 128,
}
  where bearings <= ticks_per_turn, "there are more bearings than ticks",
    // Otherwise a false mark astern would pass for the bow.
    2 * Int(tick_slack) < ticks_per_turn, "tick_slack has to be less than half a turn",
    pulse_time_limit > 1us, "pulse_time_limit has no room for the widest pulse",
    // Otherwise noise could pass for being in tune, and a deaf receiver would show open water.
    min_tune_level >= 64, "min_tune_level has to be at least 64, to be clear of the noise",
    // A pulse relies on a tick that's up to two gaps old, so a turning antenna would seem stalled.
    2 * (max(spacing, rest_ratio(window, pulse_time_limit) * 1us) + lead_time + stagger.max_delay)
      < stall_after, "pulses would be too far apart for stall_after"

// The time from one pulse to the next is at least this many times its width. A window can end
// before its last pulse has had its rest, so the limit's last microsecond is set aside for that
// pulse.
pub fn rest_ratio(window: Span, limit: Span) -> Int {
  require limit > 1us

  window.micros().ceil_div(limit.micros() - 1)
}
