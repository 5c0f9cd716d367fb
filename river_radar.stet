// A driver for a boat's radar. Provide the Scanner port, and call Driver.step in a loop.

pub module

must not panic

import ./config
import ./parts/antenna { Antenna }
import ./parts/warm_up { WarmUp }
import ./scanner { Power, Reading, Scanner, Uptime }

pub type Divisions = config.Divisions

pub type Span = config.Span

pub type Config = config.Config

pub type Mode =
  | off
  | standby  // Keeps the transmitter warm, with the antenna stopped.
  | transmit

// What a step did, or what it's waiting for.
pub type Status =
  | off
  | warming_up
  | standby
  | stalled      // The motor hasn't started yet, or has stopped ticking.
  | finding_bow  // The antenna's bearing isn't known. That takes up to two turns.
  | turning(Size)

// The scanner has probably restarted, so nothing that the driver knows about it can be trusted.
pub data ClockWentBack {}

ClockWentBack is Shown {
  fn text(self) -> Text {
    "the scanner's clock went back, so the driver has shut it down"
  }
}

// It's unique because a copy wouldn't know what the original had since done to the scanner.
pub unique type Driver {
  pub readonly config: Config,
  pub readonly mode: Mode = :off,
  now: Uptime = 0s,
  has_clock_failed: Bool = false,
  warm_up: WarmUp = WarmUp(),
  antenna: Antenna = Antenna(),
}

// Returns a driver that's off.
pub fn Driver.new(config: Config = Config {}) -> Driver { Driver { config } }

// Takes effect on the next step.
pub fn Driver.set_mode(edit self, mode: Mode) { @mode = mode }

// Reads the scanner, and takes it one step towards the driver's mode. Once a step has failed, all
// later ones do, so carry on with a new driver.
pub fn Driver.step(edit self) -> Status fails ClockWentBack uses Scanner {
  reading = Scanner.read()
  if @has_clock_failed or reading.now < @now {
    @has_clock_failed = true
    Scanner.switch(Power { heater: false, motor: false })
    fail ClockWentBack {}
  }

  @observe(reading)
  Scanner.switch(@power())
  Scanner.pause(@config.spacing)
  if @mode is :off { return :off }
  if not @is_warm() { return :warming_up }
  if @mode is :standby { return :standby }
  if not @antenna.is_turning(@now, @config.stall_after) { return :stalled }
  :turning(@antenna.bearing(@config) else return :finding_bow)
}

fn Driver.observe(edit self, reading: Reading) {
  @now = reading.now
  @warm_up.observe(reading)
  @antenna.observe(reading, @config)
  if not @power().motor { @antenna.forget_bow() }
}

fn Driver.power(self) -> Power {
  Power { heater: @mode is not :off, motor: @mode is :transmit and @is_warm() }
}

fn Driver.is_warm(self) -> Bool { @warm_up.is_done(@now, @config.warm_up) }
