// Why no pulse enters a quiet sector, in two halves. The first shows that rules.is_held is enough,
// wherever the antenna really points. The second shows that `must_hold` follows that rule. Until
// they're wrapped, ticks and bearings count on past the bow in each direction.
part of quiet

// The first half. The bearing that a pulse really goes to is exposed, or next to one that is.
pub proof fn pulse_goes_near_its_aim(aim: Aim, truth: Truth, config: Config) {
  require 0 <= aim.offset < config.bearings, truth.is_as_assumed(aim, config)

  claim rules.is_nearly_exposed(truth.bearing_of_pulse(aim.offset, config), aim, config)

  spec one_bearing = truth.one_bearing(config)
  spec angle = truth.at_pulse * config.bearings
  spec reached = angle.floor_div(one_bearing)
  spec tick = truth.at_pulse.floor_div(truth.parts)
  pulse_is_within_reach(aim, truth, config)
  angle_is_on_its_bearing(truth.at_pulse, truth.parts, tick, reached, config)
  wrapping_keeps_a_tick_on(tick, reached, config)
  error_moves_by_at_most_one(angle, truth.error, one_bearing)
  neighbor_is_nearly_exposed(aim, reached, (angle + truth.error).floor_div(one_bearing), config)
}

proof fn pulse_is_within_reach(aim: Aim, truth: Truth, config: Config) {
  require truth.is_as_assumed(aim, config)

  spec travel = rules.travel(aim.micros, config)
  claim aim.count - config.tick_slack
    <= truth.at_pulse.floor_div(truth.parts)
    <= aim.count + config.tick_slack + travel

  whole_ticks_keep_a_limit(truth.at_reading, truth.at_pulse, travel, truth.parts)
}

proof fn whole_ticks_keep_a_limit(from: Int, to: Int, most: Int, parts: Int) {
  require parts > 0, 0 <= to - from <= most * parts

  claim 0 <= to.floor_div(parts) - from.floor_div(parts) <= most
}

proof fn angle_is_on_its_bearing(angle: Int, parts: Int, tick: Int, bearing: Int, config: Config) {
  spec turn = config.ticks_per_turn
  spec scaled = angle * config.bearings

  require parts > 0, tick * parts <= angle < (tick + 1) * parts
  require bearing * turn * parts <= scaled < (bearing + 1) * turn * parts

  claim rules.is_on(tick, bearing, config)
}

proof fn error_moves_by_at_most_one(angle: Int, error: Int, one_bearing: Int) {
  require one_bearing > 0, error.abs() <= one_bearing

  claim ((angle + error).floor_div(one_bearing) - angle.floor_div(one_bearing)).abs() <= 1
}

// Both bearings are from the mark.
proof fn neighbor_is_nearly_exposed(aim: Aim, reached: Int, beside: Int, config: Config) {
  require 0 <= aim.offset < config.bearings, (beside - reached).abs() <= 1
  require rules.could_reach(aim.count, aim.micros, reached.floor_mod(config.bearings), config)

  claim rules.is_nearly_exposed((beside + aim.offset).floor_mod(config.bearings), aim, config)

  turns_add_up(reached + aim.offset, -aim.offset, config)
}

proof fn turns_add_up(bearing: Int, change: Int, config: Config) {
  claim rules.turned(bearing.floor_mod(config.bearings), change, config.bearings)
    == (bearing + change).floor_mod(config.bearings)
}

// The second half. An arc of bearings can stand in for a range of ticks, from the first bearing of
// one tick to the last of another.
spec fn first_bearing(tick: Int, config: Config) -> Int {
  (tick * config.bearings).floor_div(config.ticks_per_turn)
}

spec fn last_bearing(tick: Int, config: Config) -> Int {
  ((tick + 1) * config.bearings - 1).floor_div(config.ticks_per_turn)
}

spec fn is_in_arc(first: Int, last: Int, bearing: Int, bearings: Divisions) -> Bool {
  (bearing - first).floor_mod(bearings) <= last - first
}

proof fn ticks_cover_an_arc(from: Int, to: Int, config: Config) {
  require from <= to

  spec first = first_bearing(from, config)
  spec last = last_bearing(to, config)
  claim first <= last
  claim if to - from >= config.ticks_per_turn { last - first >= config.bearings }
  claim every bearing in 0..config.bearings {
    rules.covers(from, to, bearing, config) == is_in_arc(first, last, bearing, config.bearings)
  } by {
    if is_in_arc(first, last, bearing, config.bearings) {
      arc_is_covered(from, to, bearing, config)
    } else {
      prove every tick in from..=to {
        not rules.is_on(tick.floor_mod(config.ticks_per_turn), bearing, config)
      } by {
        covered_is_in_arc(from, to, tick, bearing, config)
      }
    }
  }
}

proof fn arc_is_covered(from: Int, to: Int, bearing: Int, config: Config) {
  spec first = first_bearing(from, config)

  require from <= to, 0 <= bearing < config.bearings
  require is_in_arc(first, last_bearing(to, config), bearing, config.bearings)

  claim rules.covers(from, to, bearing, config)

  spec unwrapped = first + (bearing - first).floor_mod(config.bearings)
  spec tick = max(from, (unwrapped * config.ticks_per_turn).floor_div(config.bearings))
  prove unwrapped * config.ticks_per_turn < (to + 1) * config.bearings
  wrapping_keeps_a_tick_on(tick, unwrapped, config)
  wraps_to(unwrapped, -(bearing - first).floor_div(config.bearings), bearing, config.bearings)
}

proof fn covered_is_in_arc(from: Int, to: Int, tick: Int, bearing: Int, config: Config) {
  spec first = first_bearing(from, config)
  spec last = last_bearing(to, config)

  require from <= tick <= to, rules.is_on(tick.floor_mod(config.ticks_per_turn), bearing, config)

  claim is_in_arc(first, last, bearing, config.bearings)

  spec turns = tick.floor_div(config.ticks_per_turn)
  spec unwrapped = bearing + turns * config.bearings
  prove first <= unwrapped
  prove unwrapped <= last
}

proof fn wrapping_keeps_a_tick_on(tick: Int, bearing: Int, config: Config) {
  require rules.is_on(tick, bearing, config)
  claim rules.is_on(
    tick.floor_mod(config.ticks_per_turn),
    bearing.floor_mod(config.bearings),
    config,
  )

  spec turns = tick.floor_div(config.ticks_per_turn)
  spec wrapped = bearing - turns * config.bearings
  prove rules.is_on(tick.floor_mod(config.ticks_per_turn), wrapped, config)
  prove 0 <= wrapped < config.bearings
}

proof fn wraps_to(number: Int, turns: Int, rest: Int, size: Int) {
  require 0 <= rest < size, number == turns * size + rest
  claim number.floor_mod(size) == rest
}

proof fn wrapping_keeps_an_arc(first: Int, last: Int, bearings: Divisions) {
  require 0 <= last - first < bearings

  spec arc = Arc { first: first.floor_mod(bearings), last: last.floor_mod(bearings), bearings }
  claim every bearing in 0..bearings {
    arc.has(bearing) == is_in_arc(first, last, bearing, bearings)
  }
}

proof fn overlap_is_a_shared_bearing(sectors: [Sector], arc: Arc, config: Config) {
  require rules.are_in_picture(sectors, config), arc.bearings == config.bearings
  claim (any sector in sectors { sector.overlaps(arc) }) == any bearing in 0..config.bearings {
    rules.is_quiet(sectors, bearing, config) and arc.has(bearing)
  }

  if sectors.first_where(sector => sector.overlaps(arc)) is some(sector) {
    spec shared = if sector.has(arc.first) { arc.first } else { sector.first }
    prove rules.is_quiet(sectors, shared, config) and arc.has(shared)
  }
}
