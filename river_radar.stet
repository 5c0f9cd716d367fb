// A driver for a boat's radar. Provide the Scanner port, and call Driver.step in a loop.

pub module

// The driver has no panic of its own. The stricter `must not panic` would also bind each user's
// scanner, and the simulator panics on purpose.
must only panic explicitly

part driver/stepping

import ./config
import ./parts/agreement { Origin, Traces }
import ./parts/antenna { Antenna, Position }
import ./parts/duty { Duty, latest_pulse }
import ./parts/mounting
import ./parts/picture { Picture }
import ./parts/quiet
import ./parts/stagger { Stagger }
import ./parts/tuner { Tuner }
import ./parts/warm_up { WarmUp }
import ./rules { Answer }
import ./scanner { Power, Pulse, Reading, Scanner, Uptime, Width }
import ./sweep { Hearing, Sweep }

// The settings, and the types of their fields. config.stet describes each one.
pub type Config = config.Config
pub type Divisions = config.Divisions
pub type Span = config.Span

// A quiet sector, and why a list of them was refused. parts/quiet.stet describes both.
pub type Sector = quiet.Sector
pub type BadSectors = quiet.BadSectors

// Why a bow offset was refused.
pub type BadOffset = mounting.BadOffset

pub type Mode =
  | off
  | standby  // Keeps the transmitter warm, with the antenna stopped.
  | transmit

// What a step did, or what it's waiting for.
pub type Status =
  | off
  | warming_up
  | standby
  | stalled               // The motor hasn't started yet, or has stopped ticking.
  | finding_bow           // The driver is waiting for bow marks, which takes up to two turns.
  | too_fast              // A sector is set, and the latest turn was quicker than fastest_turn.
  | quiet                 // The pulse could have gone into a quiet sector, so it was held.
  | missed                // The pulse was asked for too late. If that's common, raise lead_time.
  | tuning                // It fired, but the receiver wasn't in tune.
  | gathering             // It fired, but doesn't yet have three pulses that can be compared.
  | filed(bearing: Size)  // It fired, and this bearing's row is finished. It may be stale.

// The strength of the echo at each distance, nearest first, with 0 where there's none. A stale row
// has whatever was last filed there, which may be old, or from a pass that was partly unheard.
pub type Row = fresh([u8]) | stale([u8])

// The scanner has probably restarted, so nothing that the driver knows about it can be trusted.
pub data ClockWentBack {}

ClockWentBack is Shown {
  fn text(self) -> Text {
    "the scanner's clock went back, so the driver has shut it down"
  }
}

// It's unique because a copy wouldn't know what the original had since done to the scanner.
pub unique type Driver {
  pub readonly config: Config,
  pub readonly mode: Mode = :off,
  pub readonly width: Width = 100,
  pub readonly quiet_sectors: List<Sector> = [],
  pub readonly bow_offset: Size = 0,
  shown_offset: Size = 0,  // The bow offset as of the latest step.
  now: Uptime = 0s,
  spaced_until: Duration = 0s,
  has_clock_failed: Bool = false,
  warm_up: WarmUp = WarmUp(),
  antenna: Antenna = Antenna(),
  duty: Duty = Duty(),
  stagger: Stagger,
  tuner: Tuner = Tuner(),
  traces: Traces,
  picture: Picture,
  readings: ProofOnly<List<Reading>> = proof_only([]),
  answers: ProofOnly<List<Answer>> = proof_only([]),
  sweep: ProofOnly<Sweep> = proof_only(Sweep {}),
  hearing: ProofOnly<Hearing> = proof_only(Hearing {}),

  // The readings since the last step that had the heater switched off.
  heating: ProofOnly<List<Reading>> = proof_only([]),
}
  where picture.bearings == config.bearings,
    picture.cells == config.cells,
    traces.cells() == config.cells
  claim rules.are_in_picture(@quiet_sectors, @config)
  claim @bow_offset < @config.bearings and @shown_offset < @config.bearings
  claim @warm_up.follows(@heating) and @antenna.follows(@readings)
  claim @antenna.has_timed(@readings)
  claim @antenna.matches(@sweep, @config) and @picture.matches(@sweep, @antenna.turn)
  claim @picture.has_heard(@hearing)
  claim if @antenna.marked_after is some(marked) { marked <= @now }
  claim every _, time in @sweep.this_turn {
    @antenna.marked_after is some(marked) and marked <= time
  }
  claim if @readings.last() is some(last) { last.now == @now }
  claim if @heating.last() is some(last) { last.now == @now }
  claim @duty.is_sound(@config) and @traces.follows(@duty.pulses) and @traces.matches(@answers)
  claim max(@spaced_until, @duty.rested_at).micros() == rules.next_due(@duty.pulses, @config)
  claim @answers.size == @duty.pulses.size and @knows_latest_delay()

  // Only a step changes the picture or the record, and nothing changes the ratings.
  claim every pub method except [step] {
    identical(self, Driver {
      ..old self,
      mode: @mode,
      width: @width,
      quiet_sectors: @quiet_sectors,
      bow_offset: @bow_offset,
    })
  }
  claim every pub method { @config == old @config }
  claim every pub method except [set_quiet_sectors] { @quiet_sectors == old @quiet_sectors }
  claim every pub method except [set_bow_offset] { @bow_offset == old @bow_offset }

  // The rules on pulses are claimed of a step, so no other method that edits may fire one.
  claim every pub method except [step] { Scanner.fire never called }

// If the latest step fired promptly, its pulse was held back by the stagger's delay and no more.
spec fn Driver.knows_latest_delay(self) -> Bool {
  spec last = @answers.size - 1
  (if @answers.last() is some(answer) { answer.step <= @readings.size })
    and if rules.was_prompt(@answers, @duty.pulses, last, @readings.size, @config) {
      @duty.pulses is [.., previous, latest]
        and latest.at.micros()
          == rules.due_after(previous, @config) + @stagger.latest_delay().micros()
    }
}

// If this reading came a lead time before the pulse was due, only the stagger holds the pulse back.
spec fn Driver.is_only_staggered(self, pulse: Pulse, reading: Reading) -> Bool {
  spec due = rules.next_due(@duty.pulses, @config)
  if reading.now.micros() + @config.lead_time.micros() <= due {
    pulse.at.micros() == due + @stagger.latest_delay().micros()
  }
}

// Whether the rule on quiet sectors holds a pulse at this time, after the latest reading.
spec fn Driver.would_hold(self, at: Duration) -> Bool {
  @sweep.bearing(@config) is some(bearing)
    and rules.is_held(
      @quiet_sectors,
      @bow_offset,
      bearing,
      @sweep.count(),
      at.micros() - @now.micros(),
      @config,
    )
}

// Returns a driver that's off. The serial number picks its pattern of gaps between pulses, so it
// should differ from one boat to the next.
pub fn Driver.new(serial_number: Int, config: Config = Config {}) -> Driver {
  claim result.config == config and result.mode is :off and result.quiet_sectors.is_empty()
  claim result.bow_offset == 0

  Driver {
    config,
    stagger: Stagger(serial_number),
    traces: Traces(config.cells),
    picture: Picture(config.bearings, config.cells),
  }
}

// Takes effect on the next step.
pub fn Driver.set_mode(edit self, mode: Mode) {
  claim @mode == mode and @width == old @width

  @mode = mode
}

// Takes effect on the next pulse. Wider pulses see further, but may have to be further apart.
pub fn Driver.set_width(edit self, width: Width) {
  claim @width == width and @mode == old @mode

  @width = width
}

// Replaces the quiet sectors, from the next step on. There may be up to eight, and they may
// overlap. If they're refused, the old ones stay.
pub fn Driver.set_quiet_sectors(edit self, sectors: [Sector]) fails BadSectors {
  claim succeeds == (sectors.size <= 8 and rules.are_in_picture(sectors, @config))
  claim @quiet_sectors == if succeeds { sectors } else { old @quiet_sectors }
  claim @mode == old @mode and @width == old @width

  quiet.check(sectors, @config.bearings)
  @quiet_sectors = copy sectors
}

// Sets the bearing at which the antenna really points when the mark comes, clockwise from the bow.
// It takes effect on the next step, which turns the whole picture to suit. If it's refused, the old
// one stays.
pub fn Driver.set_bow_offset(edit self, offset: Int) fails BadOffset {
  claim succeeds == (0 <= offset < @config.bearings)
  claim @bow_offset == if succeeds { offset } else { old @bow_offset }
  claim @mode == old @mode and @width == old @width

  last_bearing = @config.bearings - 1
  if not 0 <= offset <= last_bearing { fail BadOffset { offset, last_bearing } }
  @bow_offset = offset
}

// Whether a bearing is in a quiet sector. The margins beside one don't count.
pub fn Driver.is_quiet(self, bearing: Size) -> Bool {
  require bearing < @config.bearings
  claim result == rules.is_quiet(@quiet_sectors, bearing, @config)

  @quiet_sectors.any(sector => sector.has(bearing))
}

// Returns a bearing's row, as of the latest step.
pub fn Driver.row(self, bearing: Size) -> Row {
  require bearing < @config.bearings

  // However the ticks run on, an antenna that has stopped going round leaves no live picture.
  spec is_going_round = rules.was_marked(@readings, @now, @config.slowest_turn)
  spec from_mark = rules.turned(bearing, -@shown_offset, @config)
  claim (result is :fresh(_))
    == (is_going_round
      and @sweep.has_swept(from_mark, @now, @config)
      and not @hearing.partly_unheard.has(from_mark))

  swept = mounting.from_mark(bearing, @shown_offset, @config.bearings)
  echoes = @picture.row(swept)
  if @is_fresh(swept) { :fresh(echoes) } else { :stale(echoes) }
}

// The bearing is from the mark. While the bow is lost or overdue, any row could have been filed
// under the wrong one.
fn Driver.is_fresh(self, bearing: Size) -> Bool {
  require bearing < @config.bearings

  @antenna.position(@config) is some(position)
    and @antenna.has_passed_bow(@now, @config.slowest_turn)
    and @picture.is_fresh(bearing, position, @now, @config.slowest_turn)
}

// Reads the scanner, and then either fires one pulse or pauses. Once a step has failed, all later
// ones do, so carry on with a new driver.
pub fn Driver.step(edit self) -> Status fails ClockWentBack uses Scanner {
  // The record is complete: it has each reading that was accepted, and each pulse.
  claim Scanner.read.calls.size == 1 and Scanner.fire.calls.size <= 1
  claim if succeeds {
    last Scanner.read returned reading and @readings == old @readings + [reading]
  }

  claim if succeeds
      and last Scanner.read returned reading
      and last Scanner.switch(power) returned _ {
    @heating == if power.heater { old @heating + [reading] } else { [] }
  }

  claim @duty.pulses == old @duty.pulses + Scanner.fire.calls.map(call => call.args.pulse)
  claim @answers.size == (old @answers).size + Scanner.fire.calls.size
    and (old @answers).is_prefix_of(@answers)
  claim every Scanner.fire(_, echoes) returned _ {
    spec is_heard = succeeds and result is :gathering | :filed(_)
    @readings.last() is some(reading)
      and @answers.last() == Answer { step: @readings.size, reading, is_heard, echoes }
  }

  claim if last Scanner.read returned reading and last Scanner.switch(power) returned _ {
    spec moved = if power.motor { (old @sweep).after(reading, @config) } else { Sweep {} }
    @sweep
      == if succeeds and result is :filed(bearing) {
        moved.with_row(rules.turned(bearing, -@bow_offset, @config), @now)
      } else {
        moved
      }
  }

  claim if succeeds and last Scanner.read returned reading {
    @hearing
      == if result is :filed(bearing) {
        spec swept = rules.turned(bearing, -@bow_offset, @config)
        spec is_new_pass = reading.bow_mark is not none or not (old @sweep).this_turn.has(swept)
        (old @hearing).with_row(swept, is_new_pass)
      } else {
        (old @hearing).with_nothing()
      }
  }

  // Every pulse is asked for, warm, sent from a turning antenna, and within the limit.
  claim before Scanner.fire(pulse, _) {
    old @mode is :transmit
      and last Scanner.read returned reading
      and rules.was_heated(old @heating + [reading], pulse.at, old @config.warm_up)
      and rules.has_ticked(old @readings + [reading], pulse.at, old @config.stall_after)
      and rules.was_marked(old @readings + [reading], pulse.at, old @config.slowest_turn)
      and rules.is_within_limit(
        old @duty.pulses + [pulse],
        old @config.window,
        old @config.pulse_time_limit,
      )
  }

  // The scanner always gets its lead time, and only the stagger holds back a pulse that's due.
  claim before Scanner.fire(pulse, _) {
    last Scanner.read returned reading
      and pulse.at - reading.now >= old @config.lead_time
      and rules.is_on_schedule(pulse, old @duty.pulses, reading.now, old @config)
      and pulse.width == old @width
  }

  // No pulse is fired that could go into a quiet sector, and no row is filed in one.
  claim every Scanner.fire(pulse, _) returned _ {
    not rules.is_too_fast(@quiet_sectors, @readings, @config) and not @would_hold(pulse.at)
  }

  claim if succeeds and result is :filed(bearing) {
    not rules.is_quiet(@quiet_sectors, bearing, @config)
  }

  // A sector stops a pulse for just those reasons, and only if nothing else would have.
  claim if succeeds and result is :too_fast | :quiet {
    spec earliest = max(@now + @config.lead_time, max(@spaced_until, @duty.rested_at))
    spec at = earliest + @stagger.latest_delay()
    Scanner.fire never called
      and rules.has_ticked(@readings, at, @config.stall_after)
      and rules.was_marked(@readings, at, @config.slowest_turn)
      and @sweep.bearing(@config) is not none
      and (result is :too_fast) == rules.is_too_fast(@quiet_sectors, @readings, @config)
      and (result is :too_fast or @would_hold(at))
  }

  // A step that doesn't fire takes as long as the spacing.
  claim if succeeds { Scanner.fire.calls.size + Scanner.pause.calls.size == 1 }
  claim before Scanner.pause(length) { length == old @config.spacing }

  // A pulse counts as heard only if it was in tune. It then files a row, if and only if it's the
  // last of three that were heard, staggered and sent the same way.
  claim if succeeds and result is :gathering | :filed(_) {
    last Scanner.fire returned :fired(level)
      and level >= @config.min_tune_level
      and (result is :filed(_))
        == (rules.ends_staggered(@duty.pulses)
          and rules.ends_comparable(@answers, @config.beam_ticks))
  }

  // However uneven a caller is, two prompt steps running at one width give staggered pulses.
  claim if Scanner.fire called
      and @duty.pulses is [.., first, second, _]
      and first.width == second.width {
    spec last = @answers.size - 1
    if rules.was_prompt(@answers, @duty.pulses, last - 1, @readings.size - 1, @config)
        and rules.was_prompt(@answers, @duty.pulses, last, @readings.size, @config) {
      rules.ends_staggered(@duty.pulses)
    }
  }

  // That row gains what the three agree on, and keeps nothing from an earlier turn.
  claim if succeeds and result is :filed(bearing) {
    last Scanner.read returned reading and every cell in 0..@config.cells {
      spec is_same_pass = reading.bow_mark is none
        and (old @sweep).this_turn.has(rules.turned(bearing, -@bow_offset, @config))
      spec was_at = rules.before_change(bearing, old @shown_offset, @bow_offset, @config)
      spec kept = if is_same_pass { (old self).shown(was_at)[cell] } else { 0 }
      @shown(bearing)[cell] == max(kept, rules.agreed_echo(@answers, cell, @config.min_echo))
    }
  }

  // No other row's echoes change, but the whole picture turns by any change in the offset.
  claim @shown_offset == @bow_offset
  claim every bearing in 0..@config.bearings {
    spec was_at = rules.before_change(bearing, old @shown_offset, @bow_offset, @config)
    (succeeds and result == :filed(bearing)) or @shown(bearing) == (old self).shown(was_at)
  }

  // Nothing is fired until the bow is found, and a row goes where the ticks and the offset say.
  claim Scanner.fire never called or @sweep.bearing(@config) is not none
  claim if succeeds and result is :filed(bearing) {
    @sweep.bearing(@config) is some(swept) and bearing == rules.turned(swept, @bow_offset, @config)
  }

  // The row that a step reports is fresh by then, unless it went partly unheard. A driver that has
  // shut down has no fresh row.
  claim if succeeds and result is :filed(bearing) {
    bearing < @config.bearings
      and (@row(bearing) is :fresh(_))
        == not @hearing.partly_unheard.has(rules.turned(bearing, -@bow_offset, @config))
  }

  claim if fails {
    every bearing in 0..@config.bearings { @row(bearing) is :stale(_) }
  }

  // Only the caller chooses these.
  claim @mode == old @mode and @width == old @width

  // The heater runs when it's asked for, and the motor once the transmitter is warm too.
  claim Scanner.switch.calls.size == 1
  claim last Scanner.switch(power) returned _
    and power.heater == (succeeds and @mode is not :off)
    and power.motor
      == (succeeds and @mode is :transmit and rules.was_heated(@heating, @now, @config.warm_up))

  // Whatever stopped the motor, the picture mustn't go on looking live.
  claim last Scanner.switch(power) returned _
    and (power.motor or every bearing in 0..@config.bearings { @row(bearing) is :stale(_) })

  // A clock that has gone back can't be trusted to time a window.
  claim last Scanner.read returned reading
    and fails == (old @has_clock_failed or reading.now < old @now)
  claim fails == @has_clock_failed
  claim if fails { Scanner.fire never called }

  @shown_offset = @bow_offset
  reading = Scanner.read()
  if @has_clock_failed or reading.now < @now {
    @has_clock_failed = true
    @forget_bow()
    Scanner.switch(Power { heater: false, motor: false })
    fail ClockWentBack {}
  }

  @observe(reading)
  Scanner.switch(@power())
  status = @fire_or_wait(reading)
  if status is not :filed(_) { @break_off() }
  status
}

// The echoes that a user reads, whether they're fresh or stale.
spec fn Driver.shown(self, bearing: Size) -> [u8] {
  opaque

  require bearing < @config.bearings
  claim result == @picture.row(rules.turned(bearing, -@shown_offset, @config))

  match @row(bearing) {
    :fresh(echoes) | :stale(echoes) => echoes
  }
}
