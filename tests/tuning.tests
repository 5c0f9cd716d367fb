import ../river_radar { Config }
import ../simulator { Model, Simulator }
import ./rig { Rig, small, small_model, turn }

test "the receiver follows a drifting transmitter, through a noisy tune level" (seed: u8) {
  var rig = Rig(:transmit)
  rig.scanner = Simulator(Model { ..small_model, drift: 100, drift_period: 6s, seed })
  expect rig.run(small.warm_up + turn * 2)
    == [:warming_up, :stalled, :finding_bow, :tuning, :gathering, :filed(0)]
  _ = rig.run(turn)
  for _ in 0..100 {
    expect rig.run(30ms) == [:filed(0)]
    expect rig.scanner.tuning_error.abs() <= 10
  }
}

test "the receiver is found again after the transmitter jumps" {
  var rig = Rig.running()
  rig.scanner.frequency_shift = each(-400, 300)
  expect rig.run(50ms) == [:tuning, :gathering, :filed(0)]
}

test "a transmitter outside the band is reported" {
  var rig = Rig.running()
  rig.scanner.frequency_shift = 1000
  expect rig.run(turn) == [:tuning]
}

// At 36 steps past the end of the band, the simulator's tune level is between 55 and 90.
test "a weak signal is used only if min_tune_level allows it" {
  min_tune_level: u8 = each(50, 100)
  var rig = Rig.running(Config { ..small, min_tune_level }, Model { ..small_model, drift: 0 })
  rig.scanner.frequency_shift = 511 + 36
  _ = rig.run(turn)
  expect rig.run(turn) == [if min_tune_level == 50 { :filed(0) } else { :tuning }]
}
