// Settings that are refused where the Config is made.
import sim
import tasks
import ../river_radar { Config }
import ./rig { small }

test "settings that can't work are refused" {
  sim.allow_panics(1)
  (bearings, limit) = each((257, 100us), (64, 1us), (64, 10us))
  expect tasks.isolated(() => Config { ..small, bearings, pulse_time_limit: limit }) fails _
}

test "tick_slack has to be less than half a turn" {
  sim.allow_panics(1)
  tick_slack: u16 = each(4, 2048, 65_535)
  ticks = 2 * Int(tick_slack)
  expect tasks.isolated(() => Config {
    bearings: 8,
    ticks_per_turn: ticks + 1,
    tick_slack,
  }) succeeds

  expect tasks.isolated(() => Config { bearings: 8, ticks_per_turn: ticks, tick_slack }) fails _
}

test "stall_after has to be longer than two gaps, with their lead time and stagger" {
  sim.allow_panics(1)
  (spacing, two_gaps) = each((250us, 2182us), (2ms, 4160us))
  expect tasks.isolated(() => Config { spacing, stall_after: two_gaps + 1us }) succeeds
  expect tasks.isolated(() => Config { spacing, stall_after: two_gaps }) fails _
}

// test/refused_level.sh checks the reason.
test "a min_tune_level below 64 is refused" {
  sim.allow_panics(1)
  min_tune_level: u8 = each(0, 8, 63)
  expect tasks.isolated(() => Config { min_tune_level }) fails _
}
