// A plain account of where the antenna points, and which bearings it has swept. Like rules.stet,
// this is only for the claims, and shares nothing with the driver's code. Its bearings are counted
// from the mark, with no bow offset.
import ./config { Config }
import ./scanner { Reading, Uptime }

// What came of the antenna's going over a bearing once.
pub spec data Pass {
  started: Duration,  // When its row was first filed.
  is_unbroken: Bool,  // Otherwise it went partly unheard.
}

pub spec data Sweep {
  // The tick count at each bow mark since the bow was last lost: by the motor being off, a mark
  // being overdue or the count going back.
  marks: List<u32> = [],
  ticks: u32 = 0,

  // The pass over each bearing that's been filed since the latest mark, and in the turn before it.
  this_turn: SpecMap<Int, Pass> = SpecMap(),
  last_turn: SpecMap<Int, Pass> = SpecMap(),
  just_filed: Int? = none,  // The row that the latest step filed, if it filed one.
}

// The count wraps around.
pub spec fn ticks_between(earlier: Int, later: Int) -> Int {
  if earlier <= later { later - earlier } else { later - earlier + (1 << 32) }
}

pub spec fn Sweep.after(self, reading: Reading, config: Config) -> Sweep {
  spec went_back =
    @marks.last() is some(mark) and ticks_between(mark, reading.ticks) < ticks_between(mark, @ticks)
  spec kept = if went_back { @without_bow() } else { self }
  spec next = if reading.bow_mark is some(mark) {
    Sweep {
      marks: kept.marks + [mark],
      ticks: reading.ticks,
      last_turn: kept.this_turn,
      just_filed: @just_filed,
    }
  } else {
    Sweep { ..kept, ticks: reading.ticks }
  }

  spec is_overdue = next.marks.last() is some(mark)
    and ticks_between(mark, reading.ticks) > config.ticks_per_turn + config.tick_slack
  if is_overdue { @without_bow() } else { next }
}

pub spec fn Sweep.without_bow(self) -> Sweep { Sweep { just_filed: @just_filed } }

// It's known only if the last two marks were a turn apart. While a mark is late, it's the last one.
pub spec fn Sweep.bearing(self, config: Config) -> Int? {
  opaque
  [.., previous, latest] = @marks else return none
  spec error = ticks_between(previous, latest) - config.ticks_per_turn
  if error.abs() > config.tick_slack { return none }
  spec ticks = ticks_between(latest, @ticks)
  if ticks >= config.ticks_per_turn { return config.bearings - 1 }
  ticks * config.bearings / config.ticks_per_turn
}

// The ticks since the latest mark.
pub spec fn Sweep.count(self) -> Int {
  mark = @marks.last() else return 0
  ticks_between(mark, @ticks)
}

// Whether each pass of this turn started at or after this time. With no time, there can be none.
pub spec fn Sweep.has_started_since(self, time: Uptime?) -> Bool {
  opaque
  every bearing: Size {
    if @this_turn.get(bearing) is some(pass) { time is some(since) and since <= pass.started }
  }
}

// Whether filing this bearing now would carry on a pass that has already filed it.
pub spec fn Sweep.is_same_pass(self, bearing: Size) -> Bool { @this_turn.has(bearing) }

// After a step that files a row. The first after one that filed nothing has a break in its pass.
pub spec fn Sweep.with_row(self, bearing: Size, now: Uptime) -> Sweep {
  claim every config: Config { result.bearing(config) == @bearing(config) }

  spec so_far = @this_turn.get(bearing) else Pass { started: now, is_unbroken: true }
  spec pass = Pass { ..so_far, is_unbroken: so_far.is_unbroken and @just_filed is not none }
  Sweep { ..self, this_turn: @this_turn.with_entry(bearing, pass), just_filed: bearing }
}

// After a step that files nothing. That breaks the pass of the row before, even if a mark has come
// since.
pub spec fn Sweep.with_nothing(self) -> Sweep {
  claim every config: Config { result.bearing(config) == @bearing(config) }
  claim every time: Uptime? {
    if @has_started_since(time) { result.has_started_since(time) }
  }

  bearing = @just_filed else return self
  Sweep {
    ..self,
    this_turn: with_break(@this_turn, bearing),
    last_turn: with_break(@last_turn, bearing),
    just_filed: none,
  }
}

spec fn with_break(turn: SpecMap<Int, Pass>, bearing: Int) -> SpecMap<Int, Pass> {
  pass = turn.get(bearing) else return turn
  turn.with_entry(bearing, Pass { ..pass, is_unbroken: false })
}

// Whether the antenna's latest pass over a bearing filed it, at most slowest_turn ago, and had no
// break.
pub spec fn Sweep.has_swept(self, bearing: Size, now: Uptime, config: Config) -> Bool {
  antenna = @bearing(config) else return false
  spec is_passed = @this_turn.has(bearing) or bearing < antenna
  spec turn = if is_passed { @this_turn } else { @last_turn }
  turn.get(bearing) is some(pass) and pass.is_unbroken and now - pass.started <= config.slowest_turn
}

// Whether this turn has filed a bearing, with no break so far.
pub spec fn Sweep.is_unbroken(self, bearing: Size) -> Bool {
  @this_turn.get(bearing) is some(pass) and pass.is_unbroken
}
