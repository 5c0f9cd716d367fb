// The work of Driver.step. The claims here are only steps towards the ones on `step` itself.
part of river_radar

// Does the one thing that the step is for, once it has taken in its reading.
fn Driver.fire_or_wait(edit self, reading: Reading) -> Status {
  proved require @readings.last() == reading and @shown_offset == @bow_offset
  proved require @knows_delay_of(@readings.size - 1)

  // Most of the step's claims are proved here first, which keeps each search short.
  claim Scanner.fire.calls.size + Scanner.pause.calls.size == 1
  claim @has_recorded_pulses(old self) and @has_recorded_answer(result is :gathering | :filed(_))
  claim Scanner.fire never called or @sweep.bearing(@config) is not none
  claim if Scanner.fire called { @staggers_prompt_pulses() }
  claim every Scanner.fire(pulse, _) returned _ { @is_clear_of_sectors(pulse) }
  claim if result is :too_fast | :quiet { @was_held_for_cause(result) }
  claim if result is :gathering | :filed(_) { @files_when_comparable(result) }
  claim if result is :filed(bearing) { @is_right_row(bearing) }
  claim if result is :filed(bearing) { @is_fresh_unless_unheard(bearing) }
  claim if result is :filed(bearing) { @adds_to_row(bearing, old self) }
  claim if result is not :filed(_) { @sweep == old @sweep }
  claim every bearing in 0..@config.bearings {
    result == :filed(bearing) or @keeps_row(bearing, old @picture)
  }

  if @mode is :off { return @wait(:off) }
  if not @is_warm() { return @wait(:warming_up) }
  if @mode is :standby { return @wait(:standby) }

  earliest = max(@now + @config.lead_time, max(@spaced_until, @duty.rested_at))
  at = earliest + @stagger.next_delay()
  if not @antenna.is_turning(at, @config.stall_after) { return @wait(:stalled) }
  if not @antenna.has_passed_bow(at, @config.slowest_turn) { return @wait(:finding_bow) }
  position = @antenna.position(@config) else return @wait(:finding_bow)
  if not @quiet_sectors.is_empty() {
    if @antenna.is_too_fast(@config.fastest_turn) { return @wait(:too_fast) }
    if quiet.must_hold(@quiet_sectors, @bow_offset, position, at - @now, @config) {
      @tuner.interrupt()
      return @wait(:quiet)
    }
  }

  // The checks above come to just what the rule on sectors asks.
  prove not rules.is_too_fast(@quiet_sectors, @readings, @config) and not @would_hold(at)
  pulse = Pulse { at, width: @width, tuning: @tuner.tuning() }
  if @transmit(pulse, reading) is some(reason) { return reason }

  // The antenna was read just after the middle pulse, so the three are centered on this bearing.
  :filed(@file_row(position))
}

fn Driver.wait(self, reason: Status) -> Status {
  Scanner.pause(@config.spacing)
  reason
}

// Fires a pulse, and keeps its echoes. Returns why there's no row to file, or none if there is one.
fn Driver.transmit(edit self, pulse: Pulse, reading: Reading) -> Status? {
  proved require @duty.rested_at <= pulse.at <= latest_pulse
  proved require @is_only_staggered(pulse, reading)
  claim result is none | some(:missed | :tuning | :gathering)
  claim if result is none | some(:gathering) {
    (result is none) == @traces.can_be_compared(@config)
  }

  // A pulse counts even if it's missed, so the limit doesn't depend on what the scanner reports.
  @duty.spend(pulse, @config)
  @spaced_until = pulse.at + @config.spacing

  @traces.rotate()
  outcome = Scanner.fire(pulse, edit @traces.newest_echoes())
  is_tuned = outcome is :fired(level) and @tuner.observe(level, @config.min_tune_level)
  @answers = proof_only(
    @answers + [Answer { step: @readings.size, reading, is_tuned, echoes: @traces.newest_echoes() }]
  )
  if outcome is :missed { return :missed }
  if not is_tuned { return :tuning }
  @traces.trust_newest(Origin { at: pulse.at, ticks: reading.ticks })
  if @traces.can_be_compared(@config) { none } else { :gathering }
}

// Adds what the last three pulses agree on to the antenna's row, and returns its bearing from the
// bow.
fn Driver.file_row(edit self, position: Position) -> Size {
  require position.bearing < @config.bearings
  proved require position.turn == @antenna.turn and @sweep.bearing(@config) == position.bearing
  proved require @antenna.has_passed_bow(@now, @config.slowest_turn)
  proved require @traces.can_be_compared(@config) and @shown_offset == @bow_offset
  claim @sweep.bearing(@config) == position.bearing and @from_mark(result) == position.bearing
  claim result == rules.turned(position.bearing, @bow_offset, @config.bearings)
  claim @picture.is_fresh(position.bearing, position, @now, @config.slowest_turn)
    == @sweep.is_unbroken(position.bearing)
  claim every other in 0..@config.bearings { other == result or @keeps_row(other, old @picture) }
  claim @adds_to_row(result, old self)

  @picture.open_row(position, @now)
  @traces.add_to_row(@config.min_echo, edit @picture.row(position.bearing))
  @sweep = proof_only(@sweep.with_row(position.bearing, @now))
  mounting.from_bow(position.bearing, @bow_offset, @config.bearings)
}

// Ends a step that filed nothing, whatever the reason.
fn Driver.break_off(edit self) {
  claim @sweep.bearing(@config) == (old @sweep).bearing(@config)
  claim @sweep.count() == (old @sweep).count()
  claim @sweep == (old @sweep).with_nothing()

  @picture.break_off()
  @sweep = proof_only(@sweep.with_nothing())
}

// Takes in a reading.
fn Driver.observe(edit self, reading: Reading) {
  proved require reading.now >= @now
  claim @sweep
    == if @power().motor {
      (old @sweep).after(reading, @config)
    } else {
      (old @sweep).without_bow()
    }

  @readings = proof_only(@readings + [reading])
  @now = reading.now

  // The heater's sensor could be stuck, so it isn't believed while the heater is switched off.
  if @mode is :off { @warm_up = WarmUp() } else { @warm_up.observe(reading) }
  @heating = proof_only(if @mode is :off { [] } else { @heating + [reading] })
  @antenna.observe(reading, @config)
  @sweep = proof_only(@sweep.after(reading, @config))
  if not @power().motor { @forget_bow() }
}

fn Driver.forget_bow(edit self) {
  @antenna.forget_bow()
  @sweep = proof_only(@sweep.without_bow())
}

fn Driver.power(self) -> Power {
  Power { heater: @mode is not :off, motor: @mode is :transmit and @is_warm() }
}

fn Driver.is_warm(self) -> Bool { @warm_up.is_done(@now, @config.warm_up) }
