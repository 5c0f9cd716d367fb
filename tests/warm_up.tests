// The heater and the warm-up.
import ../river_radar { Config, Status }
import ../scanner { Reading, Scanner }
import ../simulator { Model }
import ./rig { Rig, small, small_model, small_turn }

test "the heater stays off until it's asked for" {
  var rig = Rig(:off)
  expect rig.watch(100ms) == [:off]
  expect not rig.scanner.power.heater
}

test "the default warm-up takes 90 seconds exactly" {
  var rig = Rig(:standby, Config {})
  expect rig.step() == :warming_up
  rig.scanner.pass(90s - 2 * 250us)
  expect rig.step() == :warming_up
  expect rig.scanner.now == 90s
  expect rig.step() == :standby
}

test "a break between two readings starts the warm-up again" {
  var rig = Rig(:standby)
  expect rig.watch(60ms) == [:warming_up, :standby]
  rig.scanner.is_heater_broken = true
  rig.scanner.pass(1us)
  rig.scanner.is_heater_broken = false
  expect rig.watch(50ms) == [:warming_up]
  expect rig.step() == :standby
}

test "a broken heater never warms up" {
  var rig = Rig(:standby)
  rig.scanner.is_heater_broken = true
  expect rig.watch(200ms) == [:warming_up]
}

test "switching off and on again takes a whole warm-up" {
  var rig = Rig(:standby)
  rig.run(60ms)
  rig.driver.set_mode(:off)
  expect rig.step() == :off
  rig.driver.set_mode(:standby)
  expect rig.watch(50ms) == [:warming_up]
  expect rig.step() == :standby
}

// Reports a steady heater, even while it's switched off.
type StuckSensor {}

StuckSensor is Scanner {
  forward switch, fire, pause

  fn read(self) -> Reading { Reading { ..Scanner.read(), is_heater_steady: true } }
}

fn step_with_stuck_sensor(edit rig: Rig) -> Status {
  with Scanner = edit rig.scanner, Scanner = StuckSensor {} { rig.driver.step() }
}

test "time with the heater switched off isn't warm-up, whatever its sensor says" {
  var rig = Rig(:standby, Config { ..small, warm_up: 1s }, Model { ..small_model, warm_up: 1s })
  rig.run(each(0s, 2s))
  rig.driver.set_mode(:off)
  while rig.scanner.now < 4s { expect step_with_stuck_sensor(edit rig) == :off }

  rig.driver.set_mode(:transmit)
  while step_with_stuck_sensor(edit rig) is not :filed(_) {
    expect rig.scanner.now < 5s + small_turn * 2
  }

  expect rig.scanner.now > 5s + small_turn
}
