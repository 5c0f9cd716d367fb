// What Driver.step promises a user, in the order of its claims. The definitions that these rest on
// are in rules.stet and sweep.stet. Unless a comment says otherwise, `self` is the driver after the
// step, and `before` is the driver before it.
part of river_radar

// The pulse is asked for, warm, sent from a turning antenna, and within the limit. Here `self` is
// the driver before the step.
spec fn Driver.is_safe_to_fire(self, pulse: Pulse) -> Bool {
  @mode is :transmit
    and last Scanner.read returned reading
    and rules.was_heated(@heating + [reading], pulse.at, @config.warm_up)
    and rules.has_ticked(@readings + [reading], pulse.at, @config.stall_after)
    and rules.was_marked(@readings + [reading], pulse.at, @config.slowest_turn)
    and rules.is_within_limit(@duty.pulses + [pulse], @config.window, @config.pulse_time_limit)
}

// The scanner always gets its lead time, only the stagger holds back a pulse that's due, and it has
// the width that was set. Here too, `self` is the driver before the step.
spec fn Driver.is_on_time(self, pulse: Pulse) -> Bool {
  last Scanner.read returned reading
    and pulse.at - reading.now >= @config.lead_time
    and rules.is_on_schedule(pulse, @duty.pulses, reading.now, @config)
    and pulse.width == @width
}

// However uneven a caller is, two prompt steps running at one width give staggered pulses.
spec fn Driver.staggers_prompt_pulses(self) -> Bool {
  spec last = @answers.size - 1
  if @duty.pulses is [.., first, second, _]
      and first.width == second.width
      and rules.was_prompt(@answers, @duty.pulses, last - 1, @readings.size - 1, @config)
      and rules.was_prompt(@answers, @duty.pulses, last, @readings.size, @config) {
    rules.ends_staggered(@duty.pulses)
  }
}

// The pulse couldn't go into a quiet sector.
spec fn Driver.is_clear_of_sectors(self, pulse: Pulse) -> Bool {
  not rules.is_too_fast(@quiet_sectors, @readings, @config) and not @would_hold(pulse.at)
}

// A sector stops a pulse for just those two reasons, and only if nothing else would have.
spec fn Driver.was_held_for_cause(self, status: Status) -> Bool {
  spec earliest = max(@now + @config.lead_time, max(@spaced_until, @duty.rested_at))
  spec at = earliest + @stagger.latest_delay()
  Scanner.fire never called
    and rules.has_ticked(@readings, at, @config.stall_after)
    and rules.was_marked(@readings, at, @config.slowest_turn)
    and @sweep.bearing(@config) is not none
    and (status is :too_fast) == rules.is_too_fast(@quiet_sectors, @readings, @config)
    and (status is :too_fast or @would_hold(at))
}

// Whether the rule on quiet sectors holds a pulse at this time, after the latest reading.
spec fn Driver.would_hold(self, at: Duration) -> Bool {
  own = @sweep.bearing(@config) else return false
  spec micros = at.micros() - @now.micros()
  spec aim = Aim { offset: @bow_offset, own, count: @sweep.count(), micros }
  rules.is_held(@quiet_sectors, aim, @config)
}

// A pulse's echoes are used only if it was in tune. It then files a row, if and only if it's the
// last of three that were in tune, staggered and sent the same way.
spec fn Driver.files_when_comparable(self, status: Status) -> Bool {
  last Scanner.fire returned :fired(level)
    and level >= @config.min_tune_level
    and (status is :filed(_))
      == (rules.ends_staggered(@duty.pulses)
        and rules.ends_comparable(@answers, @config.beam_ticks))
}

// A row goes where the ticks and the offset say, and never in a quiet sector.
spec fn Driver.is_right_row(self, bearing: Size) -> Bool {
  @sweep.bearing(@config) is some(swept)
    and bearing == rules.turned(swept, @bow_offset, @config.bearings)
    and not rules.is_quiet(@quiet_sectors, bearing, @config)
}

// The row gains what the three pulses agree on, and keeps nothing from an earlier pass.
spec fn Driver.has_agreed_echoes(self, bearing: Size, before: Driver) -> Bool {
  bearing < @config.bearings
    and before.config == @config
    and last Scanner.read returned reading
    and every cell in 0..@config.cells {
      spec is_same_pass = before.sweep.after(reading, @config).is_same_pass(@from_mark(bearing))
      spec kept = if is_same_pass { before.shown_turned(bearing, @bow_offset)[cell] } else { 0 }
      @shown(bearing)[cell] == max(kept, rules.agreed_echo(@answers, cell, @config.min_echo))
    }
}

// The row that a step reports is fresh by then, unless it went partly unheard.
spec fn Driver.is_fresh_unless_unheard(self, bearing: Size) -> Bool {
  bearing < @config.bearings
    and (@row(bearing) is :fresh(_)) == @sweep.is_unbroken(@from_mark(bearing))
}

// The heater runs when it's asked for, and the motor once the transmitter is warm too. Neither runs
// once the clock has failed.
spec fn Driver.is_right_power(self, power: Power) -> Bool {
  power.heater == (not @has_clock_failed and @mode is not :off)
    and power.motor
      == (not @has_clock_failed
        and @mode is :transmit
        and rules.was_heated(@heating, @now, @config.warm_up))
}

spec fn Driver.is_all_stale(self) -> Bool {
  every bearing in 0..@config.bearings { @row(bearing) is :stale(_) }
}

// A user's bearings are from the bow, and those of the picture and the sweep are from the mark.
spec fn Driver.from_mark(self, bearing: Size) -> Size {
  rules.turned(bearing, -@shown_offset, @config.bearings)
}

// The echoes that a user reads, whether they're fresh or stale.
spec fn Driver.shown(self, bearing: Size) -> [u8] {
  opaque

  require bearing < @config.bearings
  claim result == @picture.row(@from_mark(bearing))

  match @row(bearing) {
    :fresh(echoes) | :stale(echoes) => echoes
  }
}

// The echoes that come to this bearing, when the picture is turned to suit a new offset.
spec fn Driver.shown_turned(self, bearing: Size, offset: Size) -> [u8] {
  require bearing < @config.bearings, offset < @config.bearings

  @shown(rules.before_change(bearing, @shown_offset, offset, @config))
}
