// A row of echoes for each bearing from the mark, with a record of when it was swept.
import ../config { Divisions, Span }
import ../scanner { Uptime }
import ../sweep { Pass, Sweep }
import ./antenna { Position }

// When a row was started, in which turn of the antenna, and whether that pass has had no break.
data Stamp { turn: Int, at: Duration, is_unbroken: Bool }

pub type Picture {
  pub readonly bearings: Divisions,
  pub readonly cells: Divisions,
  echoes: List<u8>,
  stamps: List<Stamp?>,
  just_filed: Size?,  // The row that the latest step filed, if it filed one.
}
  where echoes.size == bearings * cells,
    stamps.size == bearings,
    if just_filed is some(bearing) { bearing < bearings }

pub fn Picture.new(bearings: Divisions, cells: Divisions) -> Picture {
  Picture {
    bearings,
    cells,
    echoes: List.filled(bearings * cells, u8(0)),
    stamps: List<Stamp?>.filled(bearings, none),
    just_filed: none,
  }
}

// Whether the stamps of this turn and the last are the sweep's passes, as far back as it has marks.
pub spec fn Picture.matches(self, sweep: Sweep, turn: Int) -> Bool {
  opaque
  @just_filed == sweep.just_filed and every bearing in 0..@bearings {
    spec stamp = @stamps[bearing]
    (if stamp is some(known) { known.turn <= turn })
      and (if sweep.marks.size >= 1 { sweep.this_turn.get(bearing) == pass_in(turn, stamp) })
      and (if sweep.marks.size >= 2 and not sweep.this_turn.has(bearing) {
        sweep.last_turn.get(bearing) == pass_in(turn - 1, stamp)
      })
  }
}

spec fn pass_in(turn: Int, stamp: Stamp?) -> Pass? {
  known = stamp else return none
  if known.turn == turn { Pass { started: known.at, is_unbroken: known.is_unbroken } } else { none }
}

pub fn Picture.row(self, bearing: Size) -> edit [u8] {
  require bearing < @bearings

  @echoes[bearing * @cells..(bearing + 1) * @cells]
}

// A row is fresh if it's from the antenna's latest pass over its bearing, had no break, and isn't
// too old. That's worked out from its stamp, so skipping any number of bearings takes no work.
pub fn Picture.is_fresh(
  self,
  bearing: Size,
  antenna: Position,
  now: Duration,
  max_age: Span,
) -> Bool {
  require bearing < @bearings

  stamp = @stamps[bearing] else return false
  is_latest = stamp.turn == antenna.turn
    or (i128(stamp.turn) + 1 == antenna.turn and bearing >= antenna.bearing)
  is_latest and stamp.is_unbroken and now - stamp.at <= max_age
}

// Readies a row for more echoes. The first pulse of each pass clears it, and later ones add to it,
// so that a buoy isn't wiped out by a pulse that went just past it.
pub fn Picture.open_row(edit self, position: Position, now: Uptime) {
  require position.bearing < @bearings
  claim every sweep: Sweep {
    if (old self).matches(sweep, position.turn) {
      @matches(sweep.with_row(position.bearing, now), position.turn)
    }
  }

  follows_a_row = @just_filed is not none
  @just_filed = position.bearing
  if edit @stamps[position.bearing] is some(stamp) and stamp.turn == position.turn {
    if not follows_a_row { stamp.is_unbroken = false }
    return
  }

  @stamps[position.bearing] = Stamp { turn: position.turn, at: now, is_unbroken: follows_a_row }
  @row(position.bearing).fill(0)
}

// Records a step that filed nothing. The water that it left unheard may reach back into the last
// row that was filed, and on into the next, so neither can be trusted for this pass.
pub fn Picture.break_off(edit self) {
  claim every sweep: Sweep, turn: Int {
    if (old self).matches(sweep, turn) { @matches(sweep.with_nothing(), turn) }
  }

  bearing = @just_filed.take() else return
  if edit @stamps[bearing] is some(stamp) { stamp.is_unbroken = false }
}
