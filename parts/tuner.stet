// Keeps the receiver tuned to a transmitter whose frequency drifts.
//
// Far from the peak the tune level is only noise, with no slope to climb, so the tuner first
// searches the whole band. After that, it listens just below and just above its best guess in turn,
// and moves towards whichever side was stronger. Both sides are near enough to hear echoes.
import ../scanner { Tuning, max_tuning }

const search_stride = 16
const probe_offset = 3
const pulses_per_move = 16  // Noise averages out over these. It's even, to be fair to both sides.

// From the edge of its hearing, against the drift, single steps could lose over 200 pulses. So a
// climb that has lost pulses for this many rounds running takes one double step.
const rounds_per_double_step = 10

type Center = Int where probe_offset <= it <= max_tuning - probe_offset

// It starts half a stride in, so that neither end of the band is further than that from a try.
data Search {
  next: Center = search_stride / 2,
  best: Center = probe_offset,
  best_level: u8 = 0,
  is_interrupted: Bool = false,
}

data Climb {
  center: Center,
  pulses: Size = 0,
  lean: Int = 0,             // The total of the levels above the center, less those below it.
  has_strong: Bool = false,  // Whether any pulse in this round has reached the least level.
  has_weak: Bool = false,    // Whether any has fallen short of it.
  lossy_rounds: Size = 0,    // How many came just before this round, since any double step.
}
  where pulses < pulses_per_move,
    -255 * pulses <= lean <= 255 * pulses,
    lossy_rounds < rounds_per_double_step

pub type Tuner { state: State }
type State = searching(Search) | climbing(Climb)

pub fn Tuner.new() -> Tuner { Tuner { state: :searching(Search {}) } }

// The setting for the next pulse.
pub fn Tuner.tuning(self) -> Tuning {
  match @state {
    :searching(search) => search.next
    :climbing(climb) => climb.center + climb.side() * probe_offset
  }
}

// Takes the level that a pulse gave at that setting, and returns whether its echoes can be trusted.
pub fn Tuner.observe(edit self, level: u8, min_level: u8) -> Bool {
  claim if result { level >= min_level }

  is_tuned = @state is :climbing(_) and level >= min_level
  @state = match @state {
    :searching(search) => search.after(level, min_level)
    :climbing(climb) => climb.after(level, min_level)
  }

  is_tuned
}

// Notes that a sector has held a pulse. The transmitter may drift so far meanwhile that the climb
// after a search is slow, and the rest of the search on top of that could lose over 200 pulses. So
// this search will stop as soon as it's past the peak.
pub fn Tuner.interrupt(edit self) {
  if edit @state is :searching(search) { search.is_interrupted = true }
}

fn Search.after(self, level: u8, min_level: u8) -> State {
  best = if level > @best_level { @next } else { @best }
  best_level = max(level, @best_level)
  stops_early = @is_interrupted and @best_level >= min_level and level <= @best_level
  if not stops_early and Center.of(@next + search_stride) is some(next) {
    :searching(Search { ..self, next, best, best_level })
  } else if best_level >= min_level {
    :climbing(Climb { center: best })
  } else {
    :searching(Search {})
  }
}

fn Climb.side(self) -> Int {
  if @pulses % 2 == 0 { -1 } else { 1 }
}

fn Climb.after(self, level: u8, min_level: u8) -> State {
  lean = @lean + @side() * level
  has_strong = @has_strong or level >= min_level
  has_weak = @has_weak or level < min_level
  if @pulses + 1 < pulses_per_move {
    :climbing(Climb { ..self, pulses: @pulses + 1, lean, has_strong, has_weak })
  } else if has_strong {
    rounds = if has_weak { @lossy_rounds + 1 } else { 0 }
    steps = if rounds == rounds_per_double_step { 2 } else { 1 }

    // At the end of the band, it stays where it is.
    center = Center.of(@center + lean.sign() * steps) else @center
    :climbing(Climb { center, lossy_rounds: rounds % rounds_per_double_step })
  } else {
    :searching(Search {})
  }
}
