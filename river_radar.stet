// A driver for a boat's radar. Provide the Scanner port, and call Driver.step in a loop.
//
// This file has what a user calls. driver/ has the work of a step, and the terms of its claims.

pub module

// The driver has no panic of its own. The stricter `must not panic` would also bind each user's
// scanner, and the simulator panics on purpose.
must only panic explicitly

part driver/promises, driver/record, driver/stepping

import ./config
import ./parts/agreement { Origin, Traces }
import ./parts/antenna { Antenna, Position }
import ./parts/duty { Duty, latest_pulse }
import ./parts/mounting
import ./parts/picture { Picture }
import ./parts/quiet
import ./parts/stagger { Stagger }
import ./parts/tuner { Tuner }
import ./parts/warm_up { WarmUp }
import ./rules { Aim, Answer }
import ./scanner { Power, Pulse, Reading, Scanner, Uptime, Width }
import ./sweep { Sweep }

// The settings, and the types of their fields. config.stet describes each one.
pub type Config = config.Config
pub type Divisions = config.Divisions
pub type Span = config.Span

// A quiet sector, and why a list of them was refused. parts/quiet.stet describes both.
pub type Sector = quiet.Sector
pub type BadSectors = quiet.BadSectors

// Why a bow offset was refused.
pub type BadOffset = mounting.BadOffset

pub type Mode =
  | off
  | standby  // Keeps the transmitter warm, with the antenna stopped.
  | transmit

// What a step did, or what it's waiting for.
pub type Status =
  | off
  | warming_up
  | standby
  | stalled               // The motor hasn't started yet, or has stopped ticking.
  | finding_bow           // The driver is waiting for bow marks, which takes up to two turns.
  | too_fast              // A sector is set, and the latest turn was quicker than fastest_turn.
  | quiet                 // The pulse could have gone into a quiet sector, so it was held.
  | missed                // The pulse was asked for too late. If that's common, raise lead_time.
  | tuning                // It fired, but the receiver wasn't in tune.
  | gathering             // It fired, but doesn't yet have three pulses that can be compared.
  | filed(bearing: Size)  // It fired, and this bearing's row is finished. It may be stale.

// The strength of the echo at each distance, nearest first, with 0 where there's none. A stale row
// has whatever was last filed there, which may be old, or from a pass that was partly unheard.
pub type Row = fresh([u8]) | stale([u8])

// The scanner has probably restarted, so nothing that the driver knows about it can be trusted.
pub data ClockWentBack {}

ClockWentBack is Shown {
  fn text(self) -> Text {
    "the scanner's clock went back, so the driver has shut it down"
  }
}

// It's unique because a copy wouldn't know what the original had since done to the scanner.
pub unique type Driver {
  pub readonly config: Config,
  pub readonly mode: Mode = :off,
  pub readonly width: Width = 100,
  pub readonly quiet_sectors: List<Sector> = [],
  pub readonly bow_offset: Size = 0,
  shown_offset: Size = 0,  // The bow offset as of the latest step.
  now: Uptime = 0s,
  spaced_until: Duration = 0s,
  has_clock_failed: Bool = false,
  warm_up: WarmUp = WarmUp(),
  antenna: Antenna = Antenna(),
  duty: Duty = Duty(),
  stagger: Stagger,
  tuner: Tuner = Tuner(),
  traces: Traces,
  picture: Picture,

  // The record that the claims are about, which takes no room. See driver/record.stet.
  readings: ProofOnly<List<Reading>> = proof_only([]),
  answers: ProofOnly<List<Answer>> = proof_only([]),
  sweep: ProofOnly<Sweep> = proof_only(Sweep {}),
  heating: ProofOnly<List<Reading>> = proof_only([]),  // Since the heater was last switched off.
}
  where picture.bearings == config.bearings,
    picture.cells == config.cells,
    traces.cells() == config.cells
  claim rules.are_in_picture(@quiet_sectors, @config)
  claim @bow_offset < @config.bearings and @shown_offset < @config.bearings

  // Each part of the driver agrees with the record.
  claim @warm_up.follows(@heating) and @antenna.follows(@readings)
  claim @antenna.has_timed(@readings)
  claim @antenna.matches(@sweep, @config)
  claim @picture.matches(@sweep, @antenna.turn)
  claim @sweep.has_started_since(@antenna.marked_after)
  claim if @antenna.marked_after is some(marked) { marked <= @now }
  claim if @readings.last() is some(last) { last.now == @now }
  claim if @heating.last() is some(last) { last.now == @now }
  claim @duty.is_sound(@config) and @traces.follows(@duty.pulses) and @traces.matches(@answers)
  claim max(@spaced_until, @duty.rested_at).micros() == rules.next_due(@duty.pulses, @config)
  claim @answers.size == @duty.pulses.size and @knows_delay_of(@readings.size)

  // Only a step changes the picture or the record, and nothing changes the ratings.
  claim every pub method except [step] {
    identical(self, Driver {
      ..old self,
      mode: @mode,
      width: @width,
      quiet_sectors: @quiet_sectors,
      bow_offset: @bow_offset,
    })
  }
  claim every pub method { @config == old @config }
  claim every pub method except [set_quiet_sectors] { @quiet_sectors == old @quiet_sectors }
  claim every pub method except [set_bow_offset] { @bow_offset == old @bow_offset }

  // The rules on pulses are claimed of a step, so no other method that edits may fire one.
  claim every pub method except [step] { Scanner.fire never called }

// Returns a driver that's off. The serial number picks its pattern of gaps between pulses, so it
// should differ from one boat to the next.
pub fn Driver.new(serial_number: Int, config: Config = Config {}) -> Driver {
  claim result.config == config and result.mode is :off and result.quiet_sectors.is_empty()
  claim result.bow_offset == 0

  Driver {
    config,
    stagger: Stagger(serial_number),
    traces: Traces(config.cells),
    picture: Picture(config.bearings, config.cells),
  }
}

// Takes effect on the next step.
pub fn Driver.set_mode(edit self, mode: Mode) {
  claim @mode == mode and @width == old @width

  @mode = mode
}

// Takes effect on the next pulse. Wider pulses see further, but may have to be further apart.
pub fn Driver.set_width(edit self, width: Width) {
  claim @width == width and @mode == old @mode

  @width = width
}

// Replaces the quiet sectors, from the next step on. There may be up to eight, and they may
// overlap. If they're refused, the old ones stay.
pub fn Driver.set_quiet_sectors(edit self, sectors: [Sector]) fails BadSectors {
  claim succeeds == (sectors.size <= 8 and rules.are_in_picture(sectors, @config))
  claim @quiet_sectors == if succeeds { sectors } else { old @quiet_sectors }
  claim @mode == old @mode and @width == old @width

  quiet.check(sectors, @config.bearings)
  @quiet_sectors = copy sectors
}

// Sets the bearing at which the antenna really points when the mark comes, clockwise from the bow.
// It takes effect on the next step, which turns the whole picture to suit. If it's refused, the old
// one stays.
pub fn Driver.set_bow_offset(edit self, offset: Int) fails BadOffset {
  claim succeeds == (0 <= offset < @config.bearings)
  claim @bow_offset == if succeeds { offset } else { old @bow_offset }
  claim @mode == old @mode and @width == old @width

  last_bearing = @config.bearings - 1
  if not 0 <= offset <= last_bearing { fail BadOffset { offset, last_bearing } }
  @bow_offset = offset
}

// Whether a bearing is in a quiet sector. The margins beside one don't count.
pub fn Driver.is_quiet(self, bearing: Size) -> Bool {
  require bearing < @config.bearings
  claim result == rules.is_quiet(@quiet_sectors, bearing, @config)

  @quiet_sectors.any(sector => sector.has(bearing))
}

// Returns a bearing's row, as of the latest step.
pub fn Driver.row(self, bearing: Size) -> Row {
  require bearing < @config.bearings

  // However the ticks run on, an antenna that has stopped going round leaves no live picture.
  spec is_going_round = rules.was_marked(@readings, @now, @config.slowest_turn)
  claim (result is :fresh(_))
    == (is_going_round and @sweep.has_swept(@from_mark(bearing), @now, @config))

  swept = mounting.from_mark(bearing, @shown_offset, @config.bearings)
  echoes = @picture.row(swept)
  if @is_fresh(swept) { :fresh(echoes) } else { :stale(echoes) }
}

// The bearing is from the mark. While the bow is lost or overdue, any row could have been filed
// under the wrong one.
fn Driver.is_fresh(self, bearing: Size) -> Bool {
  require bearing < @config.bearings

  @antenna.position(@config) is some(position)
    and @antenna.has_passed_bow(@now, @config.slowest_turn)
    and @picture.is_fresh(bearing, position, @now, @config.slowest_turn)
}

// Reads the scanner, and then either fires one pulse or pauses. Once a step has failed, all later
// ones do, so carry on with a new driver.
pub fn Driver.step(edit self) -> Status fails ClockWentBack uses Scanner {
  // The promises on pulses. driver/promises.stet defines their terms, and those below.
  claim before Scanner.fire(pulse, _) { (old self).is_safe_to_fire(pulse) }
  claim before Scanner.fire(pulse, _) { (old self).is_on_time(pulse) }
  claim Scanner.fire never called or @sweep.bearing(@config) is not none
  claim if Scanner.fire called { @staggers_prompt_pulses() }
  claim every Scanner.fire(pulse, _) returned _ { @is_clear_of_sectors(pulse) }
  claim if succeeds and result is :too_fast | :quiet { @was_held_for_cause(result) }
  claim if succeeds { Scanner.fire.calls.size + Scanner.pause.calls.size == 1 }
  claim before Scanner.pause(length) { length == old @config.spacing }

  // The promises on rows. Only the filed one changes, but all turn by any change in the offset.
  claim if succeeds and result is :gathering | :filed(_) { @files_when_comparable(result) }
  claim if succeeds and result is :filed(bearing) { @is_right_row(bearing) }
  claim if succeeds and result is :filed(bearing) { @has_agreed_echoes(bearing, old self) }
  claim if succeeds and result is :filed(bearing) { @is_fresh_unless_unheard(bearing) }
  claim every bearing in 0..@config.bearings {
    (succeeds and result == :filed(bearing))
      or @shown(bearing) == (old self).shown_turned(bearing, @bow_offset)
  }

  // The promises on power. Whatever stopped the motor, the picture mustn't go on looking live.
  claim @mode == old @mode and @width == old @width
  claim last Scanner.switch(power) returned _ and @is_right_power(power)
  claim last Scanner.switch(power) returned _ and (power.motor or @is_all_stale())

  // The promises on the clock. One that has gone back can't be trusted to time a window.
  claim last Scanner.read returned reading
    and fails == (old @has_clock_failed or reading.now < old @now)
  claim if fails { Scanner.fire never called and @is_all_stale() }

  // The rest is bookkeeping for the proofs, which driver/record.stet explains.
  claim Scanner.read.calls.size == 1, Scanner.switch.calls.size == 1, Scanner.fire.calls.size <= 1
  claim fails == @has_clock_failed and @shown_offset == @bow_offset
  claim if succeeds { @has_recorded_reading(old self) }
  claim @has_recorded_pulses(old self)
  claim @has_recorded_answer(succeeds and result is :gathering | :filed(_))
  claim @has_recorded_sweep(if succeeds { some(result) } else { none }, old self)

  @shown_offset = @bow_offset
  reading = Scanner.read()
  if @has_clock_failed or reading.now < @now {
    @has_clock_failed = true
    @forget_bow()
    Scanner.switch(Power { heater: false, motor: false })
    fail ClockWentBack {}
  }

  @observe(reading)
  Scanner.switch(@power())
  status = @fire_or_wait(reading)
  if status is not :filed(_) { @break_off() }
  status
}
