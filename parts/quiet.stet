// The sectors that the antenna turns through without firing.

part quiet_proofs

import ../config { Config, Divisions }
import ../rules { Aim, Truth }
import ./antenna { Position }
import ./arc { Arc, is_between }
import ./mounting { from_bow }

// It runs clockwise, with both ends included, so it crosses the bow if `last` is less than `first`.
// It's as the user gave it, so it may be outside the picture until `check` has accepted it.
pub data Sector { first: Int, last: Int }

pub const max_sectors = 8

pub type BadSectors = too_many(count: Size) | outside_picture(Sector)

BadSectors is Shown {
  fn text(self) -> Text {
    match self {
      :too_many(count) => "there are {count} quiet sectors, and the most is {max_sectors}"
      :outside_picture(sector) =>
        "the quiet sector {sector.first} to {sector.last} has a bearing outside the picture"
    }
  }
}

pub fn check(sectors: [Sector], bearings: Size) fails BadSectors {
  if sectors.size > max_sectors { fail :too_many(sectors.size) }
  for sector in sectors {
    if not (0 <= sector.first < bearings and 0 <= sector.last < bearings) {
      fail :outside_picture(sector)
    }
  }
}

pub fn Sector.has(self, bearing: Int) -> Bool { is_between(bearing, @first, @last) }

// Whether to hold a pulse that would come `time` after the antenna was read at this position.
pub fn must_hold(
  sectors: [Sector],
  offset: Size,
  position: Position,
  time: Duration,
  config: Config,
) -> Bool {
  require time >= 0s
  proved require rules.are_in_picture(sectors, config)
  proved require offset < config.bearings and position.bearing < config.bearings
  spec aim = Aim { offset, own: position.bearing, count: position.ticks, micros: time.micros() }
  claim result == rules.is_held(sectors, aim, config)
  claim result
    or not rules.is_quiet(sectors, rules.turned(position.bearing, offset, config.bearings), config)

  if sectors.is_empty() { return false }

  // The offset may be a bearing out. Widening these two comes to the same as widening each sector.
  bearing = from_bow(position.bearing, offset, config.bearings)
  own = Arc { first: bearing, last: bearing, bearings: config.bearings }.widened()
  reached = reach(position.ticks, time, config).turned(offset).widened()
  proof overlap_is_a_shared_bearing(sectors, own, config)
  proof overlap_is_a_shared_bearing(sectors, reached, config)
  sectors.any(sector => sector.overlaps(own) or sector.overlaps(reached))
}

// Two arcs of a circle overlap just if one of them starts inside the other.
fn Sector.overlaps(self, arc: Arc) -> Bool { @has(arc.first) or arc.has(@first) }

// Returns the bearings from the mark that a pulse could go to, `time` after a reading of this
// count.
fn reach(ticks: u32, time: Duration, config: Config) -> Arc {
  require time >= 0s
  claim result.bearings == config.bearings
  claim every bearing in 0..config.bearings {
    result.has(bearing) == rules.could_reach(ticks, time.micros(), bearing, config)
  }

  spec from = Int(ticks) - config.tick_slack
  spec to = Int(ticks) + config.tick_slack + rules.travel(time.micros(), config)
  proof ticks_cover_an_arc(from, to, config)

  bearings = config.bearings
  if time >= config.fastest_turn { return Arc.all_round(bearings) }

  travel = (time.micros() * config.ticks_per_turn).ceil_div(config.fastest_turn.micros())

  // A tick can straddle two bearings, so this runs to the very end of the last one.
  start = Int(ticks) - config.tick_slack
  end = Int(ticks) + config.tick_slack + travel + 1
  first = (start * bearings).floor_div(config.ticks_per_turn)
  last = (end * bearings - 1).floor_div(config.ticks_per_turn)
  prove first == first_bearing(from, config) and last == last_bearing(to, config)
  if last - first >= bearings { return Arc.all_round(bearings) }
  proof wrapping_keeps_an_arc(first, last, bearings)
  Arc { first: first.floor_mod(bearings), last: last.floor_mod(bearings), bearings }
}
