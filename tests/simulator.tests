import ../river_radar { Divisions }
import ../scanner { Power, Scanner }
import ../simulator { Model, Simulator }

fn ticks_in_a_turn(after: Duration, ticks_per_turn: u32) -> u32 {
  model = Model { ticks_per_turn }
  with Scanner = Simulator(model) {
    Scanner.switch(Power { heater: true, motor: true })
    Scanner.pause(after)
    before = Scanner.read().ticks
    Scanner.pause(model.turn_time)
    Scanner.read().ticks -% before
  }
}

test ticks_in_a_turn {
  24h * 14, 1_048_576   => 1_048_576
  24h * 3650, 4096      => 4096
  24h * 6_000_000, 4096 => 4096
}

test "any turn has all of its ticks" (hours: u16, ticks_per_turn: Divisions) {
  expect ticks_in_a_turn(1h * hours, u32(ticks_per_turn)) == ticks_per_turn
}
