// The sectors that the antenna turns through without firing.
import ../config { Config }
import ./antenna { Position }

// It runs clockwise, with both ends included, so it crosses the bow if `last` is less than `first`.
pub data Sector { first: Int, last: Int }

pub const max_sectors = 8

pub type BadSectors = too_many(count: Size) | outside_picture(Sector)

BadSectors is Shown {
  fn text(self) -> Text {
    match self {
      :too_many(count) => "there are {count} quiet sectors, and the most is {max_sectors}"
      :outside_picture(sector) =>
        "the quiet sector {sector.first} to {sector.last} has a bearing outside the picture"
    }
  }
}

pub fn check(sectors: [Sector], bearings: Size) fails BadSectors {
  if sectors.size > max_sectors { fail :too_many(sectors.size) }
  for sector in sectors {
    if not (0 <= sector.first < bearings and 0 <= sector.last < bearings) {
      fail :outside_picture(sector)
    }
  }
}

pub fn Sector.has(self, bearing: Int) -> Bool {
  if @first <= @last { @first <= bearing <= @last } else { bearing >= @first or bearing <= @last }
}

// Whether to hold a pulse that would come `time` after the antenna was read at this position.
pub fn must_hold(sectors: [Sector], position: Position, time: Duration, config: Config) -> Bool {
  require time >= 0s

  if sectors.is_empty() { return false }
  if time >= config.fastest_turn { return true }  // The antenna could be anywhere by then.
  reach = Reach(position.ticks, time, config)
  sectors.any(sector => sector.has(position.bearing) or reach.meets(sector, config))
}

// The bearings that a pulse could go to. They count on past the bow, both ways, without wrapping.
data Reach { first: Int, last: Int }

fn Reach.new(ticks: Int, time: Duration, config: Config) -> Reach {
  require 0 <= ticks < 1 << 32, 0s <= time < config.fastest_turn

  travel = (time.micros() * config.ticks_per_turn).ceil_div(config.fastest_turn.micros())

  // A tick can straddle two bearings, so this runs to the very end of the last one.
  start = ticks - config.tick_slack
  end = ticks + config.tick_slack + travel + 1
  Reach {
    first: (start * config.bearings).floor_div(config.ticks_per_turn),
    last: (end * config.bearings - 1).floor_div(config.ticks_per_turn),
  }
}

// Two arcs of a circle overlap just if one of them starts inside the other.
fn Reach.meets(self, sector: Sector, config: Config) -> Bool {
  sector.has(@first.floor_mod(config.bearings))
    or (sector.first - @first).floor_mod(config.bearings) <= @last - @first
}
