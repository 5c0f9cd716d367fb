import ./rig { Rig, small, turn }

test "the motor starts after the warm-up, and the bow takes two marks to find" {
  var rig = Rig(:transmit)
  expect rig.run(50ms) == [:warming_up]
  expect not rig.scanner.power.motor
  expect rig.run(turn * 3 / 2) == [:stalled, :finding_bow]
  expect rig.step() == :tuning
}

test "the bearing is the true one, all the way round" {
  var rig = Rig.running()
  for _ in 0..1000 {
    bearing = rig.scanner.bearing(small.bearings)
    expect rig.step() == :filed(bearing)
  }
}

test "a short jam is noticed, and the bearing survives it" {
  var rig = Rig.running()
  rig.scanner.is_jammed = true
  _ = rig.run(small.stall_after)
  expect rig.run(10ms) == [:stalled]
  rig.scanner.is_jammed = false
  expect rig.run(turn) == [:stalled, :gathering, :filed(0)]
}

test "after a long jam, firing waits for the bow mark" {
  var rig = Rig.running()
  rig.scanner.is_jammed = true
  expect rig.run(1s) == [:filed(0), :stalled]
  rig.scanner.is_jammed = false
  expect rig.run(turn) == [:stalled, :finding_bow, :gathering, :filed(0)]
}

test "a sensor that chatters on a jammed antenna doesn't keep the transmitter firing" {
  var rig = Rig.running()
  rig.scanner.is_jammed = true
  for chatter in 0..100 {
    rig.scanner.miscount(1)
    statuses = rig.run(6ms)
    if chatter * 6ms >= small.slowest_turn { expect statuses == [:finding_bow] }
  }
}

test "ticks from early in a long gap between readings don't count as turning" {
  var rig = Rig.running()
  rig.scanner.pass(1ms)
  rig.scanner.is_jammed = true
  rig.scanner.pass(30ms)
  expect rig.step() == :stalled
}

test "a mark may be a little early or late" {
  var rig = Rig.running()
  rig.scanner.miscount(each(-4, 4))
  _ = rig.gaps(2)  // Pulses aren't compared across a count that went back.
  expect rig.run(turn * 2) == [:filed(0)]
}

test "a turn with too many or too few ticks loses the bow, until it's found again" {
  var rig = Rig.running()
  rig.scanner.miscount(each(-5, 5))
  _ = rig.gaps(2)
  expect rig.run(turn * 2) == [:filed(0), :finding_bow, :gathering, :filed(0)]
}

test "a false mark isn't taken for the bow" {
  var rig = Rig.running()
  rig.scanner.give_false_mark()
  expect rig.run(turn * 3 / 2) == [:finding_bow]
  expect rig.run(turn) == [:finding_bow, :gathering, :filed(0)]
}

test "ticks without marks, as from a snapped belt, lose the bow within a turn" {
  var rig = Rig.running()
  rig.scanner.is_bow_sensor_broken = true
  expect rig.run(turn) == [:filed(0), :finding_bow]
  expect rig.run(turn * 3) == [:finding_bow]
}

test "standby stops the motor and forgets the bow" {
  var rig = Rig.running()
  rig.driver.set_mode(:standby)
  expect rig.run(30ms) == [:standby]
  expect not rig.scanner.power.motor
  rig.driver.set_mode(:transmit)
  expect rig.run(turn * 2) == [:stalled, :finding_bow, :gathering, :filed(0)]
}
