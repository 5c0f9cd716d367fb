// How strong an echo has to be, and that a weak tune level doesn't pass for open water.
import sim
import tasks
import ../river_radar { Config }
import ../scanner { Pulse, Scanner }
import ./rig { Rig, full, full_turn, small }

const cell = 3

// Gives the driver these exact echoes, without the simulator's noise or its loss from mistuning.
type Scripted { echoes: List<u8> }

Scripted is Scanner {
  forward read, switch, pause

  fn fire(self, pulse: Pulse, edit echoes: [u8]) -> Scanner.fire {
    outcome = Scanner.fire(pulse, edit echoes)
    echoes.copy_from(@echoes)
    outcome
  }
}

test "a faint echo is shown at its weakest strength, if all three pulses reach min_echo" {
  faint: u8 = each(16, 24, 200)
  var rig = Rig.running(Config { ..small, bearings: 1, cells: 5, min_echo: faint })
  for echoes in [
    [faint, 255, faint - 1, 255, 255],
    [faint, faint + 1, 255, faint - 1, 255],
    [faint, 255, 255, 255, faint - 1],
  ] {
    expect rig.fresh_row(0) == [0, 0, 0, 0, 0]
    _ = with Scanner = edit rig.scanner, Scanner = Scripted { echoes } { rig.driver.step() }
  }

  expect rig.fresh_row(0) == [faint, faint + 1, 0, 0, 0]
}

// Surrounds the radar with a wall, and shifts the frequency. No row may then pass for open water.
fn Rig.expect_wall_after_jump(edit self, strength: u8, jump: Int, turns: Int) {
  bearings = @driver.config.bearings
  @scanner.scene = [[0, 0, 0, strength]]
  @run(@scanner.model.turn_time * 9 / 8)
  expect every bearing in 0..bearings { @shows_echo(bearing, cell) }

  @scanner.frequency_shift = jump
  end = @scanner.now + @scanner.model.turn_time * turns
  while @scanner.now < end {
    if @step() is :filed(bearing) { expect not @shows_open_water(bearing, cell) }
  }

  expect every bearing in 0..bearings { not @shows_open_water(bearing, cell) }
}

// Returns a radar that will have had a wall in view for a whole turn at 100s.
fn before_the_wall(config: Config) -> Rig { Rig.full_size(100s - full_turn * 9 / 8, config) }

test "with the lowest min_tune_level, a jump doesn't show a wall as open water" {
  var rig = before_the_wall(Config { ..full, min_tune_level: 64 })
  rig.expect_wall_after_jump(200, each(70, 300), 4)
}

test "with the defaults, a wall of strength 60 outlasts a jump" {
  var rig = before_the_wall(full)
  rig.expect_wall_after_jump(60, each(15, 20, 300), 4)
}

// This is README.md's rule, for the simulator's peak of 240 and noise of 15.
fn faintest_sure_echo(min_echo: u8, min_tune_level: u8) -> Int {
  (Int(min_echo) * 240).ceil_div(Int(min_tune_level) - 15)
}

test faintest_sure_echo {
  24, 128 => 51
  24, 64  => 118
}

// These jumps land on both sides of the edge of the receiver's hearing.
test "an echo that's as strong as README.md asks for survives any tuning that's accepted" {
  (min_echo, min_tune_level) = each((24, 128), (24, 64), (24, 200), (40, 100))
  strength = u8(faintest_sure_echo(u8(min_echo), u8(min_tune_level)))
  config = Config { ..small, cells: 4, min_echo: u8(min_echo), min_tune_level: u8(min_tune_level) }
  for jump in -60..=60 by 3 {
    var rig = Rig.running(config)
    rig.expect_wall_after_jump(strength, jump, 2)
  }
}

// A level that's too near the peak's never tunes at all.
type Level = u8 where it <= 200
type Jump = Int where -400 <= it <= 400

test "no min_tune_level that's accepted shows a wall as open water" (level: Level, jump: Jump) {
  sim.allow_panics(1)
  config = tasks.isolated(() => Config { ..small, min_tune_level: level }) catch _ { return }
  var rig = Rig.running(config)
  rig.expect_wall_after_jump(200, jump, 2)
}
