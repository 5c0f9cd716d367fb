// The simulated scanner by itself.
import ../river_radar { Divisions }
import ../scanner { Power, Scanner }
import ../simulator { Model, Simulator }

fn ticks_in_a_turn(after: Duration, ticks_per_turn: u32) -> u32 {
  model = Model { ticks_per_turn }
  with Scanner = Simulator(model) {
    Scanner.switch(Power { heater: true, motor: true })
    Scanner.pause(after)
    before = Scanner.read().ticks
    Scanner.pause(model.turn_time)
    Scanner.read().ticks -% before
  }
}

test ticks_in_a_turn {
  24h * 14, 1_048_576   => 1_048_576
  24h * 3650, 4096      => 4096
  24h * 6_000_000, 4096 => 4096
}

test "any turn has all of its ticks" (hours: u16, ticks_per_turn: Divisions) {
  expect ticks_in_a_turn(1h * hours, u32(ticks_per_turn)) == ticks_per_turn
}

// Returns the bearing a microsecond before the first mark, and the one at it.
fn bearings_at_the_mark(mark_bearing: Size, bearings: Size, counted_in: Size) -> (Int, Int) {
  var scanner = Simulator(Model { mark_bearing, bearings })
  with Scanner = edit scanner {
    Scanner.switch(Power { heater: true, motor: true })
    Scanner.pause(1.25s - 1us)
    expect Scanner.read().bow_mark is none
  }

  before = scanner.bearing(counted_in)
  scanner.pass(1us)
  with Scanner = edit scanner { expect Scanner.read().bow_mark is not none }
  (before, scanner.bearing(counted_in))
}

test bearings_at_the_mark {
  0, 2048, 2048    => (2047, 0)
  34, 2048, 2048   => (33, 34)
  2037, 2048, 2048 => (2036, 2037)
  34, 2048, 4096   => (67, 68)
  6, 360, 2048     => (34, 34)
}
