// A driver's settings. The defaults suit a small river radar.

// Nothing in a radar takes a day. The limit keeps sums of times far from overflowing.
pub type Span = Duration where 0s < it <= 24h

// The limit is finer than any radar's resolution, and keeps a picture's size from overflowing.
pub type Divisions = Int where 1 <= it <= 1 << 20

pub data Config {
  // How long the heater has to run, without a break, before the transmitter may fire.
  warm_up: Span = 90s,

  // The antenna counts as stalled if its motor hasn't ticked for this long.
  stall_after: Span = 20ms,
  ticks_per_turn: Divisions = 4096,

  // How many ticks early or late a bow mark may come.
  tick_slack: u16 = 4,

  // The number of rows in the picture. They run clockwise, and row 0 starts at the bow.
  bearings: Divisions = 2048,

  // How long a step takes while the driver is waiting.
  spacing: Span = 250us,
} where bearings <= ticks_per_turn, "there are more bearings than ticks"
