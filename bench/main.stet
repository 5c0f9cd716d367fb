// Times the driver's own work for each pulse, against a scanner that only replays echoes.
import random
import river_radar { Config, Driver, Sector }
import ../scanner { Power, Pulse, Reading, Scanner, Uptime }

const pulses = 2_000_000  // About ten minutes on the river
const recorded_pulses = 16

// Its motor ticks every 512us, so a turn of 4096 ticks takes about two seconds.
type Replay { recording: List<u8>, now: Uptime = 0s, turn: Int = 0, next: Size = 0 }

Replay is Scanner {
  fn read(edit self) -> Reading {
    ticks = @now / 512us
    is_new_turn = replace(edit @turn, ticks / 4096) != ticks / 4096
    bow_mark = if is_new_turn { some(u32.wrap(@turn * 4096)) } else { none }
    Reading { now: @now, is_heater_steady: true, ticks: u32.wrap(ticks), bow_mark }
  }

  fn switch(self, _power: Power) {}

  fn fire(edit self, pulse: Pulse, edit echoes: [u8]) -> Scanner.fire {
    @now = pulse.at
    @next = (@next + 1) % recorded_pulses
    echoes.copy_from(@recording[@next * echoes.size..(@next + 1) * echoes.size])
    :fired(255)
  }

  fn pause(edit self, length: Duration) { @now += length }
}

// Returns how many of the pulses filed a row.
fn run_pulses(edit driver: Driver) -> Int {
  // This is claimed here and not on Driver.step, where it would bind every user's scanner too.
  claim never allocates

  var rows = 0
  for _ in 0..pulses { rows += Int(driver.step() is :filed(_)) }
  rows
}

fn measure(bearings: Size, cells: Size, sectors: Size) {
  var driver = Driver(1, Config { bearings, cells }), rng = random.new(1)
  driver.set_quiet_sectors(List.filled_by(sectors, at => Sector {
    first: at * 200,
    last: at * 200,
  }))

  driver.set_mode(:transmit)
  with Scanner = Replay { recording: rng.bytes(recorded_pulses * cells) } {
    while driver.step() is not :filed(_) {}

    start = Clock.monotonic()
    rows = run_pulses(edit driver)
    mean_ns = (Clock.monotonic() - start).micros() * 1000 / pulses

    // Reading the clock costs as much as a small step, so the slowest is found in a second run.
    var slowest = 0s, overruns = 0
    for _ in 0..pulses {
      before = Clock.monotonic()
      _ = driver.step()
      time = Clock.monotonic() - before
      slowest = max(slowest, time)
      overruns += Int(time >= driver.config.spacing)
    }

    Console.print(
      "{bearings} bearings of {cells} cells, with {sectors} quiet sectors: {rows} rows from {pulses} steps"
    )
    Console.print("  {mean_ns} ns a step, the slowest {slowest}, and {overruns} over the spacing")
  }
}

fn main() {
  measure(2048, 1024, 0)
  measure(2048, 1024, 8)
  measure(4096, 8192, 0)
}
