// A scanner whose clock goes back.
import ../river_radar { ClockWentBack }
import ../simulator { Simulator }
import ./rig { Rig }

test "a clock that goes back shuts the scanner down for good" {
  var rig = Rig(:standby)
  rig.run(60ms)
  rig.scanner = Simulator.new()
  expect rig.step() fails ClockWentBack {}
  rig.scanner.pass(1s)
  expect rig.step() fails ClockWentBack {}
  expect not rig.scanner.power.heater
}

test "a step that fails says that the clock went back" {
  var rig = Rig.running(), reason = ""
  rig.scanner = Simulator()
  _ = rig.step() catch e { reason = "{e}" }
  expect reason == "the scanner's clock went back, so the driver has shut it down"
}
