// Starts a simulated radar on a river with four other radars about, and draws one turn of it.
import river_radar { Config, Driver, Sector, Status }
import ../scanner { Pulse, Scanner }
import ../simulator { ForeignRadar, Simulator }
import ./river
import ./screen { Screen }

const config = Config { bearings: 1024, cells: 160 }
const wheelhouse = Sector { first: 555, last: 725 }  // 60 degrees, on the port quarter

// Passes each call on to the scanner, and keeps the latest pulse's echoes as they came in.
type Tap { echoes: List<u8> = [] }

Tap is Scanner {
  forward read, switch, pause

  fn fire(edit self, pulse: Pulse, edit echoes: [u8]) -> Scanner.fire {
    outcome = Scanner.fire(pulse, edit echoes)
    @echoes = copy echoes
    outcome
  }
}

unique data Boat { driver: Driver, scanner: Simulator, raw: Screen, doing: Text = "" }

// Runs the radar until this time, and prints each change in what it's doing.
fn Boat.run_until(edit self, end: Duration) {
  while @scanner.now < end {
    var tap = Tap {}
    status = with Scanner = edit @scanner, Scanner = edit tap { @driver.step() }
    @raw.draw(@scanner.bearing(config.bearings), tap.echoes, config.min_echo)
    if describe(status) != @doing {
      @doing = describe(status)
      @say(@doing)
    }
  }
}

fn Boat.say(self, news: Str) {
  Console.print("{@scanner.now.float_seconds().to_fixed(3).pad_start(8)} s  {news}")
}

table describe(status: Status) -> Str {
  :off                              => "off"
  :warming_up                       => "warming up"
  :standby                          => "standing by"
  :stalled                          => "holding fire, as the antenna isn't turning"
  :finding_bow                      => "waiting for the bow mark"
  :too_fast                         => "holding fire, as the antenna is too fast"
  :missed                           => "missed a pulse"
  :tuning                           => "tuning"
  :quiet or :gathering or :filed(_) => "scanning"
}

fn Boat.picture(self) -> Screen {
  var picture = Screen(config.bearings)
  for bearing in 0..config.bearings {
    match @driver.row(bearing) {
      :fresh(echoes) => picture.draw(bearing, echoes, 1)
      :stale(_) => picture.shade(bearing, if @driver.is_quiet(bearing) { '▓' } else { '░' })
    }
  }

  picture
}

fn main() {
  var boat = Boat {
    driver: Driver(4711, config),
    scanner: Simulator(),
    raw: Screen(config.bearings),
  }

  boat.scanner.scene = river.scene(config.bearings, config.cells)
  boat.scanner.foreign_radars =
    [333_333, 280_000, 416_667, 500_010].map(period => ForeignRadar { period })
  boat.driver.set_quiet_sectors([wheelhouse])
  boat.driver.set_mode(:transmit)
  boat.run_until(95s)

  boat.say("* a branch jams the antenna for half a second")
  boat.scanner.is_jammed = true
  boat.run_until(95.5s)
  boat.scanner.is_jammed = false
  boat.run_until(99.25s)

  boat.raw = Screen(config.bearings)
  boat.run_until(100.05s)
  boat.say("* the transmitter's frequency jumps")
  boat.scanner.frequency_shift = 150
  boat.run_until(101.75s)

  Console.print(
    "\n{"Every pulse, as it came in".pad_end(screen.columns)}  The driver's picture (░ is stale, ▓ is quiet)\n"
  )
  cleaned = boat.picture().lines()
  for at, line in boat.raw.lines() { Console.print("{line}  {cleaned[at]}".trim_end()) }
}
