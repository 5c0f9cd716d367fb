// The work of Driver.step. The claims here are only steps towards the ones on `step` itself.
part of river_radar

fn Driver.fire_or_wait(edit self, reading: Reading) -> Status {
  proved require reading.now == @now
  proved require if @answers.last() is some(answer) { answer.step < @readings.size }

  if @mode is :off { return @wait(:off) }
  if not @is_warm() { return @wait(:warming_up) }
  if @mode is :standby { return @wait(:standby) }

  earliest = max(@now + @config.lead_time, max(@spaced_until, @duty.rested_at))
  at = earliest + @stagger.next_delay()
  if not @antenna.is_turning(at, @config.stall_after) { return @wait(:stalled) }
  if not @antenna.has_passed_bow(at, @config.slowest_turn) { return @wait(:finding_bow) }
  position = @antenna.position(@config) else return @wait(:finding_bow)
  if not @quiet_sectors.is_empty() {
    if @antenna.is_too_fast(@config.fastest_turn) { return @wait(:too_fast) }
    if quiet.must_hold(@quiet_sectors, @bow_offset, position, at - @now, @config) {
      @tuner.interrupt()
      return @wait(:quiet)
    }
  }

  pulse = Pulse { at, width: @width, tuning: @tuner.tuning() }
  if @transmit(pulse, reading) is some(reason) { return reason }

  // The antenna was read just after the middle pulse, so the three are centered on this bearing.
  @file_row(position)
  :filed(mounting.from_bow(position.bearing, @bow_offset, @config.bearings))
}

fn Driver.wait(self, reason: Status) -> Status {
  Scanner.pause(@config.spacing)
  reason
}

// Fires a pulse, and keeps its echoes. Returns why there's no row to file, or none if there is one.
fn Driver.transmit(edit self, pulse: Pulse, reading: Reading) -> Status? {
  proved require @duty.rested_at <= pulse.at <= latest_pulse
  proved require @is_only_staggered(pulse, reading)

  // A pulse counts even if it's missed, so the limit doesn't depend on what the scanner reports.
  @duty.spend(pulse, @config)
  @spaced_until = pulse.at + @config.spacing

  @traces.rotate()
  outcome = Scanner.fire(pulse, edit @traces.newest_echoes())
  is_tuned = outcome is :fired(level) and @tuner.observe(level, @config.min_tune_level)
  @answers = proof_only(
    @answers + [Answer { step: @readings.size, reading, is_tuned, echoes: @traces.newest_echoes() }]
  )
  if outcome is :missed { return :missed }
  if not is_tuned { return :tuning }
  @traces.trust_newest(Origin { at: pulse.at, ticks: reading.ticks })
  if @traces.can_be_compared(@config) { none } else { :gathering }
}

// Adds what the last three pulses agree on to the antenna's row.
fn Driver.file_row(edit self, position: Position) {
  require position.bearing < @config.bearings
  proved require position.turn == @antenna.turn
  proved require @antenna.has_passed_bow(@now, @config.slowest_turn)
  proved require @sweep.marks.size > 0 and @traces.can_be_compared(@config)
  claim @picture.is_fresh(position.bearing, position, @now, @config.slowest_turn)
    == @sweep.is_unbroken(position.bearing)
  claim every other in 0..@config.bearings {
    other == position.bearing or @picture.row(other) == (old @picture).row(other)
  }

  claim every cell in 0..@config.cells {
    spec is_same_pass = (old @sweep).is_same_pass(position.bearing)
    spec kept = if is_same_pass { (old @picture).row(position.bearing)[cell] } else { 0 }
    @picture.row(position.bearing)[cell]
      == max(kept, rules.agreed_echo(@answers, cell, @config.min_echo))
  }

  @picture.open_row(position, @now)
  @traces.add_to_row(@config.min_echo, edit @picture.row(position.bearing))
  @sweep = proof_only(@sweep.with_row(position.bearing, @now))
}

fn Driver.break_off(edit self) {
  @picture.break_off()
  @sweep = proof_only(@sweep.with_nothing())
}

fn Driver.observe(edit self, reading: Reading) {
  proved require reading.now >= @now

  @readings = proof_only(@readings + [reading])
  @now = reading.now

  // The heater's sensor could be stuck, so it isn't believed while the heater is switched off.
  if @mode is :off { @warm_up = WarmUp() } else { @warm_up.observe(reading) }
  @heating = proof_only(if @mode is :off { [] } else { @heating + [reading] })
  @antenna.observe(reading, @config)
  @sweep = proof_only(@sweep.after(reading, @config))
  if not @power().motor { @forget_bow() }
}

fn Driver.forget_bow(edit self) {
  @antenna.forget_bow()
  @sweep = proof_only(@sweep.without_bow())
}

fn Driver.power(self) -> Power {
  Power { heater: @mode is not :off, motor: @mode is :transmit and @is_warm() }
}

fn Driver.is_warm(self) -> Bool { @warm_up.is_done(@now, @config.warm_up) }
