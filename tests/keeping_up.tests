// Checks the limits that README.md gives under "Getting every row", from both sides.
import random
import ../river_radar { Config, Sector, Status }
import ../scanner { Width }
import ../simulator { Model }
import ./rig { Rig, full, full_model, small, small_model, small_turn }

// A program that takes up to `delay` between steps.
unique type Caller { rig: Rig, delay: Duration, rng: random.Rng }

// Returns once the first row has been filed.
fn Caller.new(
  config: Config,
  model: Model,
  width: Width,
  delay: Duration,
  seed: Int = 0,
) -> Caller {
  var caller = Caller { rig: Rig(:transmit, config, model), delay, rng: random.new(seed) }
  caller.rig.driver.set_width(width)
  caller.rig.scanner.fire_delay = config.lead_time
  while caller.step() is not :filed(_) {
    expect caller.rig.scanner.now < config.warm_up + model.turn_time * 2 + 1s
  }

  caller
}

// Swinging from no delay to the longest is the hardest case, so each of those comes often.
fn Caller.step(edit self) -> Status {
  delays = [0s, @delay, @rng.below(@delay.micros() + 1) * 1us]
  @rig.scanner.pass(delays[@rng.below(3)])
  @rig.step()
}

data Losses { unfiled_steps: Int = 0, stale_rows: Int = 0 }

fn Caller.run_turn(edit self) -> Losses {
  end = @rig.scanner.now + @rig.scanner.model.turn_time
  var unfiled_steps = 0
  while @rig.scanner.now < end { unfiled_steps += Int(@step() is not :filed(_)) }

  // Rows are as of the latest reading, so it takes one more to see the end of the turn.
  unfiled_steps += Int(@step() is not :filed(_))
  Losses { unfiled_steps, stale_rows: @rig.stale_bearings().size }
}

type Outcome = every_row | loses_pulses | skips_bearings

fn full_size_turn(
  spacing: Duration,
  bearings: Size,
  width: Width,
  turn_time: Duration,
  delay: Duration,
) -> Outcome {
  config = Config { ..full, spacing, bearings }
  var caller = Caller(config, Model { ..full_model, turn_time }, width, delay)
  losses = caller.run_turn()
  if losses.unfiled_steps > 0 { return :loses_pulses }
  if losses.stale_rows > 0 { :skips_bearings } else { :every_row }
}

test full_size_turn {
  // These are the rows of README.md's table.
  250us, 2048, 100, 2.5s, 230us   => :every_row
  250us, 2048, 100, 1.25s, 230us  => :every_row
  250us, 2048, 1000, 2.5s, 149us  => :every_row
  250us, 2048, 1000, 1.25s, 0us   => :skips_bearings
  250us, 1024, 1000, 1.25s, 149us => :every_row
  1020us, 2048, 100, 2.5s, 140us  => :every_row
  1020us, 1024, 100, 2.5s, 1000us => :every_row

  // These are the quickest turn for the widest pulse, and the widest pulse for a quick turn.
  250us, 2048, 1000, 2.2s, 0us    => :every_row
  250us, 2048, 544, 1.25s, 0us    => :every_row

  // These are past a limit.
  250us, 2048, 100, 2.5s, 231us   => :loses_pulses
  250us, 2048, 100, 2.5s, 1000us  => :loses_pulses
  250us, 2048, 1000, 2.5s, 200us  => :skips_bearings
  250us, 2048, 1000, 2.15s, 0us   => :skips_bearings
  250us, 2048, 560, 1.25s, 0us    => :skips_bearings
  1020us, 2048, 100, 2.5s, 1000us => :skips_bearings
  1020us, 1024, 100, 2.5s, 1001us => :loses_pulses
}

type Micros = Int where 1 <= it <= 1000
type Bearings = Int where 1 <= it <= 256

fn gap_for(spacing: Duration, width: Width) -> Duration {
  max(spacing, (width * 1011).ceil_div(1000) * 1us)
}

// The delay and the other settings are worked out so that every limit is only just met.
fn Caller.at_the_limits(
  lead: Micros,
  spare: Micros,
  width: Width,
  bearings: Bearings,
  seed: Int,
) -> Caller {
  lead_time = lead * 1us
  spacing = lead_time + (spare - 1) * 1us
  gap = gap_for(spacing, width)
  delay = gap - lead_time
  tick = (gap + 60us + delay).micros().ceil_div(256 / bearings) * 1us
  span = 2 * (gap + 60us) + delay
  beam_ticks = u16(span.micros().ceil_div(tick.micros()))
  fastest_turn = tick * 256
  slowest_turn = tick * 256 + span

  // A Config also asks for room for the widest pulse.
  stall_after = max(tick + span, 2 * (max(spacing, 1011us) + lead_time + 60us) + 1us)
  config = Config {
    ..small,
    lead_time,
    spacing,
    bearings,
    beam_ticks,
    stall_after,
    slowest_turn,
    fastest_turn,
  }

  model = Model { ..small_model, turn_time: tick * 256, stall_after, slowest_turn }
  Caller(config, model, width, delay, seed)
}

test "any caller within the limits gets every row" (
  lead: Micros,
  spare: Micros,
  width: Width,
  bearings: Bearings,
  seed: Int,
) {
  var caller = Caller.at_the_limits(lead, spare, width, bearings, seed)
  for _ in 0..3 { expect caller.run_turn() == Losses {} }
}

// Each is a first bearing and a length, in 256ths of a turn.
type Arcs = List<(u8, u8)> where it.size <= 3

// The margins are those that README.md gives under "Quiet sectors".
test "any caller within the limits gets every row beyond a sector's margins" (
  lead: Micros,
  spare: Micros,
  width: Width,
  bearings: Bearings,
  seed: Int,
  arcs: Arcs,
) {
  var caller = Caller.at_the_limits(lead, spare, width, bearings, seed)
  config = caller.rig.driver.config
  tick = config.fastest_turn / 256
  gap = gap_for(config.spacing, width)
  travel = (gap + 60us).micros().ceil_div(tick.micros())
  restart = (config.spacing + config.lead_time + gap + 120us + 2 * caller.delay) / tick

  var sectors = List<Sector>(), may_be_lost = Set<Int>()
  for (start, length) in arcs {
    first = Int(start) * bearings / 256
    last = first + Int(length / 4) * bearings / 256
    sectors.push(Sector { first, last: last % bearings })
    from = ((first - 1) * 256).floor_div(bearings) - config.tick_slack - travel
    to = ((last + 2) * 256).ceil_div(bearings) + config.tick_slack + restart
    for at in from..to {
      for next_to in -1..=1 {
        may_be_lost.add((at.floor_mod(256) * bearings / 256 + next_to).floor_mod(bearings))
      }
    }
  }

  caller.rig.driver.set_quiet_sectors(sectors)
  _ = caller.run_turn()
  for _ in 0..2 {
    _ = caller.run_turn()
    expect caller.rig.stale_bearings().all(bearing => may_be_lost.has(bearing))
  }
}

// Returns the most rows that are lost before a sector and after one, over eight sectors and four
// turns.
fn rows_lost(width: Width, turn_time: Duration, delay: Duration) -> (Int, Int) {
  var caller = Caller(full, Model { ..full_model, turn_time }, width, delay)
  caller.rig.driver.set_quiet_sectors(List.filled_by(8, at => Sector {
    first: at * 256 + 100,
    last: at * 256 + 150,
  }))

  var before = 0, after = 0
  for _ in 0..4 {
    _ = caller.run_turn()
    for bearing in caller.rig.stale_bearings() {
      before = max(before, 100 - bearing % 256)
      after = max(after, bearing % 256 - 150)
    }
  }

  (before, after)
}

// These are the rows of README.md's table of margins.
test rows_lost {
  100, 2.5s, 230us  => (5, 4)
  100, 1.25s, 230us => (5, 5)
  1000, 2.5s, 149us => (7, 5)
}

// Two gaps take about 7 ticks here. The readings span fewer if the first is late and the last
// prompt.
test "past the limit on beam_ticks, an uneven caller has some wider spreads compared" {
  config = Config { ..full, bearings: 512, beam_ticks: 4 }
  var caller = Caller(config, Model { ..full_model, turn_time: 1.25s }, 1000, 990us)
  var angles = List<Int>(), widest = 0
  for _ in 0..1000 {
    status = caller.step()
    angles.push(caller.rig.scanner.bearing(4096))
    if status is :filed(_) and angles is [.., first, _, third] {
      widest = max(widest, (third - first).floor_mod(4096))
    }
  }

  expect widest == 7
}

test "a program that's steadily a little slow still gets every row" {
  var rig = Rig.running()
  for count in 0..500 {
    rig.scanner.pass(700us)
    status = rig.step()
    if count >= 2 { expect status is :filed(_) }
  }
}

test "a change of width that changes the gap costs one pulse" {
  var rig = Rig.running()
  for width in [1000, 100] {
    rig.driver.set_width(width)
    expect rig.steps(10).count(status => status is not :filed(_)) == 1
  }
}

test "a mark that's early by a whole bearing leaves the last row stale" {
  var rig = Rig.running()
  rig.run(small_turn)
  rig.miscount(-4)
  rig.run(small_turn)
  expect rig.stale_bearings() == [63]
}
