import ../river_radar { ClockWentBack, Config }
import ../simulator { Simulator }
import ./rig { Rig }

test "the heater stays off until it's asked for" {
  var rig = Rig(:off)
  expect rig.run(100ms) == [:off]
  expect not rig.scanner.power.heater
}

test "the default warm-up takes 90 seconds exactly" {
  var rig = Rig(:standby, Config {})
  expect rig.step() == :warming_up
  rig.scanner.pass(90s - 2 * 250us)
  expect rig.step() == :warming_up
  expect rig.scanner.now == 90s
  expect rig.step() == :standby
}

test "a break between two readings starts the warm-up again" {
  var rig = Rig(:standby)
  expect rig.run(60ms) == [:warming_up, :standby]
  rig.scanner.is_heater_broken = true
  rig.scanner.pass(1us)
  rig.scanner.is_heater_broken = false
  expect rig.run(50ms) == [:warming_up]
  expect rig.step() == :standby
}

test "a broken heater never warms up" {
  var rig = Rig(:standby)
  rig.scanner.is_heater_broken = true
  expect rig.run(200ms) == [:warming_up]
}

test "switching off and on again takes a whole warm-up" {
  var rig = Rig(:standby)
  _ = rig.run(60ms)
  rig.driver.set_mode(:off)
  expect rig.step() == :off
  rig.driver.set_mode(:standby)
  expect rig.run(50ms) == [:warming_up]
  expect rig.step() == :standby
}

test "a clock that goes back shuts the scanner down for good" {
  var rig = Rig(:standby)
  _ = rig.run(60ms)
  rig.scanner = Simulator.new()
  expect rig.step() fails ClockWentBack {}
  rig.scanner.pass(1s)
  expect rig.step() fails ClockWentBack {}
  expect not rig.scanner.power.heater
}
