// Laws that are only here for their proofs.
import ./rules
import ./scanner { Uptime }

// A radar that fires at a steady rate. Its times are in nanoseconds.
pub data SteadyRadar { start: Int, period: Int, width: Int }

// Whether that radar's pulse of this number is arriving, `delay` nanoseconds after one of ours.
spec fn is_heard(radar: SteadyRadar, number: Int, ours: Uptime, delay: Int) -> Bool {
  0 <= ours.micros() * 1000 + delay - (radar.start + number * radar.period) < radar.width
}

// If three of our pulses are staggered, no three pulses of a steady radar come at the same distance
// after them. That holds for any radar with up to 15,625 pulses a second, of up to 2 µs each.
pub proof fn steady_radar_never_lines_up(
  radar: SteadyRadar,
  ours: [Uptime; 3],
  theirs: [Int; 3],
  delay: Int,
) {
  require radar.period >= 64_000, radar.width <= 2000
  require rules.is_staggered(ours[0], ours[1], ours[2])

  claim not (is_heard(radar, theirs[0], ours[0], delay)
    and is_heard(radar, theirs[1], ours[1], delay)
    and is_heard(radar, theirs[2], ours[2], delay))
}
