// When pulses are fired, and that no run of faults draws an unsafe one.
import sim
import tasks
import ../river_radar { Config, Driver, Mode }
import ../scanner { Width }
import ../simulator { Model, Simulator }
import ./rig { Rig, small, small_model, small_turn }

test "narrow pulses come at the spacing, and wide ones use nearly all of the limit" {
  (width, shortest_gap) = each((100, 250us), (600, 607us), (1000, 1011us))
  var rig = Rig.running()
  rig.driver.set_width(width)
  _ = rig.step()
  before = rig.scanner.pulse_count
  expect rig.gaps(400).min() == shortest_gap
  expect rig.scanner.pulse_count - before == 400
}

test "a pulse that's asked for too late isn't fired" {
  var rig = Rig.running()
  before = rig.scanner.pulse_count
  rig.scanner.fire_delay = 1ms
  expect rig.watch(10ms) == [:missed]
  expect rig.scanner.pulse_count == before
}

// The lead time only matters once the caller is so late that the next pulse is already due.
test "a scanner that needs all of the lead time is never asked too late" {
  lead_time = each(20us, 400us)
  excess = each(0us, 1us)
  var rig = Rig.running(Config { ..small, lead_time }), missed = 0
  rig.scanner.fire_delay = lead_time + excess
  for micros in 0..600 {
    rig.scanner.pass(micros * 1us)
    missed += Int(rig.step() is :missed)
  }

  expect (missed == 0) == (excess == 0us)
}

test "firing stops at the first reading after the heater fails" {
  var rig = Rig.running()
  before = rig.scanner.pulse_count
  rig.scanner.is_heater_broken = true
  expect rig.watch(small_turn) == [:warming_up]
  expect rig.scanner.pulse_count == before
}

// The test below relies on the simulator to notice.
test "the simulator catches a driver that was given the wrong ratings" {
  sim.allow_panics(1)
  model = each(
    Model { ..small_model, warm_up: 1s },
    Model { ..small_model, stall_after: 15ms },
    Model { ..small_model, pulse_time_limit: 95us },
  )

  fire_until_jammed(small_model)
  expect tasks.isolated(() => fire_until_jammed(model)) fails _
}

fn fire_until_jammed(model: Model) {
  var rig = Rig(:transmit)
  rig.scanner = Simulator(model)
  rig.driver.set_width(1000)
  rig.run(small_turn * 4)
  rig.scanner.is_jammed = true
  rig.run(small_turn)
}

type Millis = Int where 0 <= it <= 300
type Micros = Int where 0 <= it <= 1000
type Events = List<Event> where it.size <= 24

type Event =
  | run(Millis)
  | be_busy(Millis)
  | set_mode(Mode)
  | set_width(Width)
  | break_heater(Bool)
  | jam(Bool)
  | break_bow_sensor(Bool)
  | miscount(i8)
  | give_false_mark
  | delay_firing(Micros)
  | shift_frequency(i8)
  | replace_driver(Width)

// The simulator panics at a pulse that's cold, stalled or over the limit.
fn recover_from(events: [Event]) {
  var rig = Rig.running()
  for event in events {
    match event {
      :run(ms) => rig.run(ms * 1ms)
      :be_busy(ms) => rig.scanner.pass(ms * 1ms)
      :set_mode(mode) => rig.driver.set_mode(mode)
      :set_width(width) => rig.driver.set_width(width)
      :break_heater(is_broken) => rig.scanner.is_heater_broken = is_broken
      :jam(is_jammed) => rig.scanner.is_jammed = is_jammed
      :break_bow_sensor(is_broken) => rig.scanner.is_bow_sensor_broken = is_broken
      :miscount(ticks) => rig.scanner.miscount(ticks)
      :give_false_mark => rig.scanner.give_false_mark()
      :delay_firing(micros) => rig.scanner.fire_delay = micros * 1us
      :shift_frequency(steps) => rig.scanner.frequency_shift = steps
      :replace_driver(width) => {
        rig.driver = Driver(2, small)
        rig.driver.set_mode(:transmit)
        rig.driver.set_width(width)
      }
    }

    rig.run(5ms)
  }

  rig.driver.set_mode(:transmit)
  rig.scanner.is_heater_broken = false
  rig.scanner.is_jammed = false
  rig.scanner.is_bow_sensor_broken = false
  rig.scanner.fire_delay = 0s
  rig.run(small.warm_up + small_turn * 3)

  // After a jump to the edge of its hearing, the tuner climbs back within 200 pulses, which
  // tuning.tests holds it to.
  if events.any(event => event is :shift_frequency(_)) { rig.run(small_turn) }
  expect rig.watch(10ms) == [:filing]
}

test "no run of faults draws an unsafe pulse, and the radar recovers afterward" (events: Events) {
  recover_from(events)
}

test "the radar recovers from a lost bow and a small jump in frequency together" {
  var events: List<Event> = [
    :run(18),
    :break_bow_sensor(false),
    :shift_frequency(0),
    :set_width(909),
    :run(6),
  ]
  events.grow_by(8, :give_false_mark)
  events.append([:shift_frequency(22), :set_mode(:off)])
  recover_from(events)
}
