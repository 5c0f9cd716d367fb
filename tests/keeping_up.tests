// Checks the limits that README.md gives under "Getting every row", from both sides.
import random
import ../river_radar { Config, Status }
import ../scanner { Width }
import ../simulator { Model }
import ./rig { Rig, small, small_model, turn }

// A program that takes up to `delay` between steps.
unique type Caller { rig: Rig, delay: Duration, rng: random.Rng }

// Returns once the first row has been filed.
fn Caller.new(
  config: Config,
  model: Model,
  width: Width,
  delay: Duration,
  seed: Int = 0,
) -> Caller {
  var caller = Caller { rig: Rig(:transmit, config, model), delay, rng: random.new(seed) }
  caller.rig.driver.set_width(width)
  caller.rig.scanner.fire_delay = config.lead_time
  while caller.step() is not :filed(_) {
    expect caller.rig.scanner.now < config.warm_up + model.turn_time * 2 + 1s
  }

  caller
}

// Swinging from no delay to the longest is the hardest case, so each of those comes often.
fn Caller.step(edit self) -> Status {
  delays = [0s, @delay, @rng.below(@delay.micros() + 1) * 1us]
  @rig.scanner.pass(delays[@rng.below(3)])
  @rig.step()
}

data Losses { unfiled_steps: Int = 0, stale_rows: Int = 0 }

fn Caller.run_turn(edit self) -> Losses {
  end = @rig.scanner.now + @rig.scanner.model.turn_time
  var unfiled_steps = 0
  while @rig.scanner.now < end { unfiled_steps += Int(@step() is not :filed(_)) }

  // Rows are as of the latest reading, so it takes one more to see the end of the turn.
  unfiled_steps += Int(@step() is not :filed(_))
  Losses { unfiled_steps, stale_rows: @rig.stale_bearings().size }
}

type Outcome = every_row | loses_pulses | skips_bearings

// One turn with the default timing. The short warm-up and short rows only make the test quicker.
fn full_size_turn(
  spacing: Duration,
  bearings: Size,
  width: Width,
  turn_time: Duration,
  delay: Duration,
) -> Outcome {
  config = Config { spacing, bearings, warm_up: 50ms, cells: 1 }
  var caller = Caller(config, Model { turn_time, warm_up: 50ms }, width, delay)
  losses = caller.run_turn()
  if losses.unfiled_steps > 0 { return :loses_pulses }
  if losses.stale_rows > 0 { :skips_bearings } else { :every_row }
}

test full_size_turn {
  // These are the rows of README.md's table.
  250us, 2048, 100, 2.5s, 230us   => :every_row
  250us, 2048, 100, 1.25s, 230us  => :every_row
  250us, 2048, 1000, 2.5s, 149us  => :every_row
  250us, 2048, 1000, 1.25s, 0us   => :skips_bearings
  250us, 1024, 1000, 1.25s, 149us => :every_row
  1020us, 2048, 100, 2.5s, 140us  => :every_row
  1020us, 1024, 100, 2.5s, 1000us => :every_row

  // These are the quickest turn for the widest pulse, and the widest pulse for a quick turn.
  250us, 2048, 1000, 2.2s, 0us    => :every_row
  250us, 2048, 544, 1.25s, 0us    => :every_row

  // These are past a limit.
  250us, 2048, 100, 2.5s, 231us   => :loses_pulses
  250us, 2048, 100, 2.5s, 1000us  => :loses_pulses
  250us, 2048, 1000, 2.5s, 200us  => :skips_bearings
  250us, 2048, 1000, 2.15s, 0us   => :skips_bearings
  250us, 2048, 560, 1.25s, 0us    => :skips_bearings
  1020us, 2048, 100, 2.5s, 1000us => :skips_bearings
  1020us, 1024, 100, 2.5s, 1001us => :loses_pulses
}

type Micros = Int where 1 <= it <= 1000
type Bearings = Int where 1 <= it <= 256

// The delay and the other settings are worked out so that every limit is only just met.
test "any caller within the limits gets every row" (
  lead: Micros,
  spare: Micros,
  width: Width,
  bearings: Bearings,
  seed: Int,
) {
  lead_time = lead * 1us
  spacing = lead_time + (spare - 1) * 1us
  gap = max(spacing, (width * 1011).ceil_div(1000) * 1us)
  delay = gap - lead_time
  tick = (gap + 60us + delay).micros().ceil_div(256 / bearings) * 1us
  span = 2 * (gap + 60us) + delay
  beam_ticks = u16(span.micros().ceil_div(tick.micros()))
  slowest_turn = tick * 256 + span

  // A Config also asks for room for the widest pulse.
  stall_after = max(tick + span, 2 * (max(spacing, 1011us) + lead_time + 60us) + 1us)
  config = Config { ..small, lead_time, spacing, bearings, beam_ticks, stall_after, slowest_turn }
  model = Model { ..small_model, turn_time: tick * 256, stall_after, slowest_turn }
  var caller = Caller(config, model, width, delay, seed)
  for _ in 0..3 { expect caller.run_turn() == Losses {} }
}

// Two gaps take about 7 ticks here. The readings span fewer if the first is late and the last
// prompt.
test "past the limit on beam_ticks, an uneven caller has some wider spreads compared" {
  config = Config { bearings: 512, beam_ticks: 4, warm_up: 50ms, cells: 1 }
  var caller = Caller(config, Model { turn_time: 1.25s, warm_up: 50ms }, 1000, 990us)
  var angles = List<Int>(), widest = 0
  for _ in 0..1000 {
    status = caller.step()
    angles.push(caller.rig.scanner.bearing(4096))
    if status is :filed(_) and angles is [.., first, _, third] {
      widest = max(widest, (third - first).floor_mod(4096))
    }
  }

  expect widest == 7
}

test "a change of width that changes the gap costs one pulse" {
  var rig = Rig.running()
  for width in [1000, 100] {
    rig.driver.set_width(width)
    expect List.filled_by(10, _ => rig.step()).count(status => status is not :filed(_)) == 1
  }
}

test "a mark that's early by a whole bearing leaves the last row stale" {
  var rig = Rig.running()
  _ = rig.run(turn)
  rig.miscount(-4)
  _ = rig.run(turn)
  expect rig.stale_bearings() == [63]
}
