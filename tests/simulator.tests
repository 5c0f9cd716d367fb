import ../scanner { Power, Scanner }
import ../simulator { Model, Simulator }

test "the simulated motor still ticks after a very long run" {
  (ticks_per_turn, days) = each((u32(1 << 20), 14), (4096, 3650), (4096, 6_000_000))
  var scanner = Simulator(Model { ticks_per_turn })
  with Scanner = edit scanner {
    Scanner.switch(Power { heater: true, motor: true })
    Scanner.pause(24h * days)
    before = Scanner.read().ticks
    Scanner.pause(2.5s)
    expect Scanner.read().ticks -% before == ticks_per_turn
  }
}
