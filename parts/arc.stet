// A run of bearings that's known to be inside the picture, unlike a Sector, which is a user's
// input.
import ../config { Divisions }
import ../rules
import ./mounting { from_bow }

// It runs clockwise round a picture of this many bearings, with both ends included.
pub data Arc { first: Size, last: Size, bearings: Divisions }
  where first < bearings, last < bearings

pub fn Arc.all_round(bearings: Divisions) -> Arc { Arc { first: 0, last: bearings - 1, bearings } }

// Whether a bearing is on the way clockwise from `first` to `last`, which may cross the bow.
pub fn is_between(bearing: Int, first: Int, last: Int) -> Bool {
  if first <= last { first <= bearing <= last } else { bearing >= first or bearing <= last }
}

pub fn Arc.has(self, bearing: Int) -> Bool { is_between(bearing, @first, @last) }

// Adds one bearing on each side.
pub fn Arc.widened(self) -> Arc {
  claim every bearing in 0..@bearings {
    result.has(bearing)
      == (@has(rules.turned(bearing, -1, @bearings))
        or @has(bearing)
        or @has(rules.turned(bearing, 1, @bearings)))
  }

  end = @bearings - 1
  before = if @first == 0 { end } else { @first - 1 }
  after = if @last == end { 0 } else { @last + 1 }

  // With no room for both, the ends would pass each other.
  if before == after or @has(after) { return Arc.all_round(@bearings) }
  Arc { ..self, first: before, last: after }
}

// Turns an arc from the mark into one from the bow.
pub fn Arc.turned(self, offset: Size) -> Arc {
  require offset < @bearings
  claim every bearing in 0..@bearings {
    result.has(bearing) == @has(rules.turned(bearing, -offset, @bearings))
  }

  Arc {
    ..self,
    first: from_bow(@first, offset, @bearings),
    last: from_bow(@last, offset, @bearings),
  }
}
