// A driver's settings. The defaults suit a small river radar.

// Nothing in a radar takes a day. The limit keeps sums of times far from overflowing.
pub type Span = Duration where 0s < it <= 24h

pub data Config {
  // How long the heater has to run, without a break, before the transmitter may fire.
  warm_up: Span = 90s,

  // How long a step takes while the driver is waiting.
  spacing: Span = 250us,
}
