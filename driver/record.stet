// The bookkeeping for the proofs. The promises are stated in terms of a record of all that has
// passed between the driver and the scanner, which is kept in its ProofOnly fields. These say that
// a step adds to that record just what happened. `before` is the driver before the step.
part of river_radar

// The record gains the reading, and the heater's part of it starts again if that's switched off.
spec fn Driver.has_recorded_reading(self, before: Driver) -> Bool {
  last Scanner.read returned reading
    and @readings == before.readings + [reading]
    and if last Scanner.switch(power) returned _ {
      @heating == if power.heater { before.heating + [reading] } else { [] }
    }
}

// It gains any pulse, with one answer for each.
spec fn Driver.has_recorded_pulses(self, before: Driver) -> Bool {
  @duty.pulses == before.duty.pulses + Scanner.fire.calls.map(call => call.args.pulse)
    and @answers.size == before.answers.size + Scanner.fire.calls.size
    and before.answers.is_prefix_of(@answers)
}

// That answer has the step's reading, and the echoes that the scanner gave.
spec fn Driver.has_recorded_answer(self, is_tuned: Bool) -> Bool {
  every Scanner.fire(_, echoes) returned _ {
    @readings.last() is some(reading)
      and @answers.last() == Answer { step: @readings.size, reading, is_tuned, echoes }
  }
}

// The sweep follows the reading, or loses the bow if the motor is off. It then learns whether a row
// was filed, unless the step failed and so has no status.
spec fn Driver.has_recorded_sweep(self, status: Status?, before: Driver) -> Bool {
  if last Scanner.read returned reading and last Scanner.switch(power) returned _ {
    spec moved = if power.motor {
      before.sweep.after(reading, @config)
    } else {
      before.sweep.without_bow()
    }

    @sweep == match status {
      some(:filed(bearing)) => moved.with_row(@from_mark(bearing), @now)
      some(_) => moved.with_nothing()
      none => moved
    }
  }
}

// The rest are terms for Driver's own claims, and for those in stepping.stet.

// No pulse has been fired since this step. If it fired promptly, its pulse was held back by the
// stagger's latest delay and no more.
spec fn Driver.knows_delay_of(self, step: Int) -> Bool {
  spec last = @answers.size - 1
  (if @answers.last() is some(answer) { answer.step <= step })
    and if rules.was_prompt(@answers, @duty.pulses, last, step, @config) {
      @duty.pulses is [.., previous, latest]
        and latest.at.micros()
          == rules.due_after(previous, @config) + @stagger.latest_delay().micros()
    }
}

// If this reading came a lead time before the next pulse was due, only the stagger holds it back.
spec fn Driver.is_only_staggered(self, pulse: Pulse, reading: Reading) -> Bool {
  spec due = rules.next_due(@duty.pulses, @config)
  if reading.now.micros() + @config.lead_time.micros() <= due {
    pulse.at.micros() == due + @stagger.latest_delay().micros()
  }
}

// Whether the row at this bearing from the bow has the echoes that it had in an earlier picture.
spec fn Driver.keeps_row(self, bearing: Size, earlier: Picture) -> Bool {
  spec swept = @from_mark(bearing)
  swept < earlier.bearings and @picture.row(swept) == earlier.row(swept)
}

// Whether that row has been filed, in the sweep and in the picture. Here `before` is the driver
// once it has taken in the step's reading.
spec fn Driver.adds_to_row(self, bearing: Size, before: Driver) -> Bool {
  spec swept = @from_mark(bearing)
  before.config == @config
    and @sweep == before.sweep.with_row(swept, @now)
    and every cell in 0..@config.cells {
      spec kept = if before.sweep.is_same_pass(swept) { before.picture.row(swept)[cell] } else { 0 }
      @picture.row(swept)[cell] == max(kept, rules.agreed_echo(@answers, cell, @config.min_echo))
    }
}
