// Finding the bow, following the antenna, and noticing when it stalls or miscounts.
import ../river_radar { Config, Status }
import ../simulator { Model }
import ./rig { Rig, full_turn, small, small_model, small_turn }

test "the motor starts after the warm-up, and the bow takes two marks to find" {
  var rig = Rig(:transmit)
  expect rig.watch(50ms) == [:warming_up]
  expect not rig.scanner.power.motor
  expect rig.watch(small_turn * 3 / 2) == [:stalled, :finding_bow]
  expect rig.step() == :tuning
}

test "the bearing is the true one, all the way round" {
  var rig = Rig.running()
  for _ in 0..1000 {
    bearing = rig.scanner.bearing(small.bearings)
    expect rig.step() == :filed(bearing)
  }
}

test "the bearing is true to a tick when rows are uneven, and as the tick count wraps" {
  config = Config { ..small, bearings: each(1, 100, 256) }
  var rig = Rig.running(config, Model { ..small_model, first_tick: u32.wrap(-800) })
  for _ in 0..1000 {
    tick = rig.scanner.bearing(256)
    expect rig.step() == :filed(tick * config.bearings / 256)
  }
}

test "a short jam is noticed, and the bearing survives it" {
  var rig = Rig.running()
  rig.scanner.is_jammed = true
  rig.run(small.stall_after)
  expect rig.watch(10ms) == [:stalled]
  rig.scanner.is_jammed = false
  expect rig.watch(small_turn) == [:stalled, :gathering, :filing]
}

test "after a long jam, firing waits for the bow mark" {
  var rig = Rig.running()
  rig.scanner.is_jammed = true
  expect rig.watch(1s) == [:filing, :stalled]
  rig.scanner.is_jammed = false
  expect rig.watch(small_turn) == [:stalled, :finding_bow, :gathering, :filing]
}

test "a sensor that chatters on a jammed antenna doesn't keep the transmitter firing" {
  var rig = Rig.running()
  rig.scanner.is_jammed = true
  for chatter in 0..100 {
    rig.scanner.miscount(1)
    activities = rig.watch(6ms)
    if chatter * 6ms >= small.slowest_turn { expect activities == [:finding_bow] }
  }
}

test "a tick count that rocks to and fro on a jammed antenna doesn't count as turning" {
  var rig = Rig.running()
  rig.scanner.is_jammed = true
  for rock in 0..20 {
    rig.scanner.miscount(if rock % 2 == 0 { 1 } else { -1 })
    activities = rig.watch(6ms)
    if rock > 0 { expect activities == [:finding_bow] }
  }

  rig.scanner.is_jammed = false
  expect rig.watch(small_turn * 3 / 2) == [:finding_bow]
  expect rig.watch(small_turn) == [:finding_bow, :gathering, :filing]
}

test "ticks from early in a long gap between readings don't count as turning" {
  var rig = Rig.running()
  rig.scanner.pass(1ms)
  rig.scanner.is_jammed = true
  rig.scanner.pass(30ms)
  expect rig.step() == :stalled
}

test "a mark may be a little early or late" {
  var rig = Rig.running()
  rig.miscount(each(-4, 4))
  _ = rig.steps(2)  // The wait for lost ticks spoils the stagger.
  expect rig.watch(small_turn * 2) == [:filing]
}

test "echoes go to the last row while a mark is late, until the slack has run out" {
  tick_slack: u16 = each(4, 7)
  var rig = Rig.running(Config { ..small, tick_slack })
  rig.scanner.is_bow_sensor_broken = true
  while rig.scanner.bearing(256) != 0 { _ = rig.step() }
  rig.scanner.scene = [[200]]
  while rig.scanner.bearing(256) <= tick_slack { expect rig.step() == :filed(63) }
  expect rig.fresh_row(63)[0] > 150 and rig.fresh_row(0)[0] == 0
  expect rig.step() == :finding_bow
}

test "a turn with too many or too few ticks loses the bow, until it's found again" {
  var rig = Rig.running()
  rig.miscount(each(-5, 5))
  _ = rig.steps(2)
  expect rig.watch(small_turn * 2) == [:filing, :finding_bow, :gathering, :filing]
}

test "a false mark isn't taken for the bow" {
  var rig = Rig.running()
  rig.scanner.give_false_mark()
  expect rig.watch(small_turn * 3 / 2) == [:finding_bow]
  expect rig.watch(small_turn) == [:finding_bow, :gathering, :filing]
}

test "a mark that bounces stops the firing until the next true one" {
  var rig = Rig.full_size(100s)
  while rig.step() != :filed(0) {}
  rig.scanner.give_false_mark()
  (bounced_at, before) = (rig.scanner.now, rig.scanner.pulse_count)
  expect rig.step() == :finding_bow and rig.stale_bearings().size == 2048

  var status = Status.finding_bow
  while status is :finding_bow {
    expect rig.scanner.pulse_count == before
    status = rig.step()
  }

  expect (rig.scanner.now - bounced_at - full_turn).abs() < 1ms
  expect [status, rig.step(), rig.step()] == [:gathering, :gathering, :filed(0)]
}

test "ticks without marks, as from a snapped belt, lose the bow within a turn" {
  var rig = Rig.running()
  rig.scanner.is_bow_sensor_broken = true
  expect rig.watch(small_turn) == [:filing, :finding_bow]
  expect rig.watch(small_turn * 3) == [:finding_bow]
}

test "standby stops the motor and forgets the bow" {
  var rig = Rig.running()
  rig.driver.set_mode(:standby)
  expect rig.watch(30ms) == [:standby]
  expect not rig.scanner.power.motor
  rig.driver.set_mode(:transmit)
  expect rig.watch(small_turn * 2) == [:stalled, :finding_bow, :gathering, :filing]
}
