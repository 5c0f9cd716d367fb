// Why an arc of bearings can stand in for a range of ticks. Until they're wrapped, both count on
// past the bow in each direction.
part of quiet

spec fn first_bearing(tick: Int, config: Config) -> Int {
  (tick * config.bearings).floor_div(config.ticks_per_turn)
}

spec fn last_bearing(tick: Int, config: Config) -> Int {
  ((tick + 1) * config.bearings - 1).floor_div(config.ticks_per_turn)
}

spec fn is_in_arc(first: Int, last: Int, bearing: Int, bearings: Divisions) -> Bool {
  (bearing - first).floor_mod(bearings) <= last - first
}

proof fn ticks_cover_an_arc(from: Int, to: Int, config: Config) {
  require from <= to

  spec first = first_bearing(from, config)
  spec last = last_bearing(to, config)
  claim first <= last
  claim if to - from >= config.ticks_per_turn { last - first >= config.bearings }
  claim every bearing in 0..config.bearings {
    rules.covers(from, to, bearing, config) == is_in_arc(first, last, bearing, config.bearings)
  } by {
    if is_in_arc(first, last, bearing, config.bearings) {
      arc_is_covered(from, to, bearing, config)
    } else {
      prove every tick in from..=to {
        not rules.is_on(tick.floor_mod(config.ticks_per_turn), bearing, config)
      } by {
        covered_is_in_arc(from, to, tick, bearing, config)
      }
    }
  }
}

proof fn arc_is_covered(from: Int, to: Int, bearing: Int, config: Config) {
  spec first = first_bearing(from, config)

  require from <= to, 0 <= bearing < config.bearings
  require is_in_arc(first, last_bearing(to, config), bearing, config.bearings)

  claim rules.covers(from, to, bearing, config)

  spec unwrapped = first + (bearing - first).floor_mod(config.bearings)
  spec tick = max(from, (unwrapped * config.ticks_per_turn).floor_div(config.bearings))
  prove unwrapped * config.ticks_per_turn < (to + 1) * config.bearings
  wrapping_keeps_a_tick_on(tick, unwrapped, config)
  wraps_to(unwrapped, -(bearing - first).floor_div(config.bearings), bearing, config.bearings)
}

proof fn covered_is_in_arc(from: Int, to: Int, tick: Int, bearing: Int, config: Config) {
  spec first = first_bearing(from, config)
  spec last = last_bearing(to, config)

  require from <= tick <= to, rules.is_on(tick.floor_mod(config.ticks_per_turn), bearing, config)

  claim is_in_arc(first, last, bearing, config.bearings)

  spec turns = tick.floor_div(config.ticks_per_turn)
  spec unwrapped = bearing + turns * config.bearings
  prove first <= unwrapped
  prove unwrapped <= last
}

pub proof fn wrapping_keeps_a_tick_on(tick: Int, bearing: Int, config: Config) {
  require rules.is_on(tick, bearing, config)
  claim rules.is_on(
    tick.floor_mod(config.ticks_per_turn),
    bearing.floor_mod(config.bearings),
    config,
  )

  spec turns = tick.floor_div(config.ticks_per_turn)
  spec wrapped = bearing - turns * config.bearings
  prove rules.is_on(tick.floor_mod(config.ticks_per_turn), wrapped, config)
  prove 0 <= wrapped < config.bearings
}

proof fn wraps_to(number: Int, turns: Int, rest: Int, size: Int) {
  require 0 <= rest < size, number == turns * size + rest
  claim number.floor_mod(size) == rest
}

proof fn wrapping_keeps_an_arc(first: Int, last: Int, bearings: Divisions) {
  require 0 <= last - first < bearings

  spec arc = Arc { first: first.floor_mod(bearings), last: last.floor_mod(bearings), bearings }
  claim every bearing in 0..bearings {
    arc.has(bearing) == is_in_arc(first, last, bearing, bearings)
  }
}

proof fn overlap_is_a_shared_bearing(sectors: [Sector], arc: Arc, config: Config) {
  require rules.are_in_picture(sectors, config), arc.bearings == config.bearings
  claim (any sector in sectors { sector.overlaps(arc) }) == any bearing in 0..config.bearings {
    rules.is_quiet(sectors, bearing, config) and arc.has(bearing)
  }

  if sectors.first_where(sector => sector.overlaps(arc)) is some(sector) {
    spec shared = if sector.has(arc.first) { arc.first } else { sector.first }
    prove rules.is_quiet(sectors, shared, config) and arc.has(shared)
  }
}
