// A plain account of where the antenna points, and which bearings it has swept. Like rules.stet,
// this is only for the claims, and shares nothing with the driver's code. Its bearings are counted
// from the mark, with no bow offset.
import ./config { Config }
import ./scanner { Reading, Uptime }

pub spec data Sweep {
  // The tick count at each bow mark since the bow was last lost: by the motor being off, a mark
  // being overdue or the count going back.
  marks: List<u32> = [],
  ticks: u32 = 0,

  // When each bearing was first filed since the latest mark, and in the turn before it.
  this_turn: SpecMap<Int, Uptime> = SpecMap(),
  last_turn: SpecMap<Int, Uptime> = SpecMap(),
}

// The count wraps around.
pub spec fn ticks_between(earlier: Int, later: Int) -> Int {
  if earlier <= later { later - earlier } else { later - earlier + (1 << 32) }
}

pub spec fn Sweep.after(self, reading: Reading, config: Config) -> Sweep {
  spec went_back =
    @marks.last() is some(mark) and ticks_between(mark, reading.ticks) < ticks_between(mark, @ticks)
  spec kept = if went_back { Sweep {} } else { self }
  spec next = if reading.bow_mark is some(mark) {
    Sweep { marks: kept.marks + [mark], ticks: reading.ticks, last_turn: kept.this_turn }
  } else {
    Sweep { ..kept, ticks: reading.ticks }
  }

  spec is_overdue = next.marks.last() is some(mark)
    and ticks_between(mark, reading.ticks) > config.ticks_per_turn + config.tick_slack
  if is_overdue { Sweep {} } else { next }
}

// It's known only if the last two marks were a turn apart. While a mark is late, it's the last one.
pub spec fn Sweep.bearing(self, config: Config) -> Int? {
  opaque
  [.., previous, latest] = @marks else return none
  spec error = ticks_between(previous, latest) - config.ticks_per_turn
  if error.abs() > config.tick_slack { return none }
  spec ticks = ticks_between(latest, @ticks)
  if ticks >= config.ticks_per_turn { return config.bearings - 1 }
  ticks * config.bearings / config.ticks_per_turn
}

// The ticks since the latest mark.
pub spec fn Sweep.count(self) -> Int {
  mark = @marks.last() else return 0
  ticks_between(mark, @ticks)
}

pub spec fn Sweep.with_row(self, bearing: Size, now: Uptime) -> Sweep {
  claim every config: Config { result.bearing(config) == @bearing(config) }

  if @this_turn.has(bearing) { return self }
  Sweep { ..self, this_turn: @this_turn.with_entry(bearing, now) }
}

// Whether a bearing was filed on the antenna's latest pass over it, at most slowest_turn ago.
pub spec fn Sweep.has_swept(self, bearing: Size, now: Uptime, config: Config) -> Bool {
  antenna = @bearing(config) else return false
  spec is_passed = @this_turn.has(bearing) or bearing < antenna
  spec turn = if is_passed { @this_turn } else { @last_turn }
  turn.get(bearing) is some(time) and now - time <= config.slowest_turn
}

// Which rows went partly unheard, on the pass that last filed them.
pub spec data Hearing {
  just_filed: Int? = none,  // The row that the latest step filed, if it filed one.
  partly_unheard: SpecSet<Int> = SpecSet(),
}

// Steps that file nothing cost the last row that was filed before them.
pub spec fn Hearing.with_nothing(self) -> Hearing {
  bearing = @just_filed else return self
  Hearing { partly_unheard: @partly_unheard.with_key(bearing) }
}

// They also cost the first that's filed after them. Only a new pass makes up for either.
pub spec fn Hearing.with_row(self, bearing: Size, is_new_pass: Bool) -> Hearing {
  spec kept = if is_new_pass { @partly_unheard.without(bearing) } else { @partly_unheard }
  Hearing {
    just_filed: bearing,
    partly_unheard: if @just_filed is none { kept.with_key(bearing) } else { kept },
  }
}
