// What the readings say of where the antenna points. Like rules.stet, this is only for the claims,
// and shares nothing with the driver's code.
import ./config { Config }
import ./scanner { Reading }

pub spec data Sweep {
  // The tick count at each bow mark since the motor was last off, or a mark was last overdue.
  marks: List<u32> = [],
  ticks: u32 = 0,
}

// The count wraps around.
pub spec fn ticks_between(earlier: Int, later: Int) -> Int {
  if earlier <= later { later - earlier } else { later - earlier + (1 << 32) }
}

pub spec fn Sweep.after(self, reading: Reading, config: Config) -> Sweep {
  var next = Sweep { ..self, ticks: reading.ticks }
  if reading.bow_mark is some(mark) { next.marks = @marks + [mark] }
  spec is_overdue = next.marks.last() is some(mark)
    and ticks_between(mark, reading.ticks) > config.ticks_per_turn + config.tick_slack
  if is_overdue { Sweep {} } else { next }
}

// It's known only if the last two marks were a turn apart. While a mark is late, it's the last one.
pub spec fn Sweep.bearing(self, config: Config) -> Int? {
  opaque
  [.., previous, latest] = @marks else return none
  spec error = ticks_between(previous, latest) - config.ticks_per_turn
  if error.abs() > config.tick_slack { return none }
  spec ticks = ticks_between(latest, @ticks)
  if ticks >= config.ticks_per_turn { return config.bearings - 1 }
  ticks * config.bearings / config.ticks_per_turn
}
