// The plain version widens each sector, and tries each tick in the range, at each point where a
// bearing could start.
fn plainly_held(
  sectors: [Sector],
  offset: Size,
  position: Position,
  time: Duration,
  config: Config,
) -> Bool {
  var is_avoided = List.filled(config.bearings, false)
  for sector in sectors {
    last = if sector.last < sector.first { sector.last + config.bearings } else { sector.last }
    for bearing in sector.first - 1..=last + 1 {
      is_avoided[bearing.floor_mod(config.bearings)] = true
    }
  }

  var travel = 0
  while config.fastest_turn * travel < time * config.ticks_per_turn { travel += 1 }

  count = Int(position.ticks)
  for tick in count - config.tick_slack..=count + config.tick_slack + travel {
    for part in 0..config.bearings {
      angle = tick.floor_mod(config.ticks_per_turn) * config.bearings + part
      if is_avoided[(angle / config.ticks_per_turn + offset) % config.bearings] { return true }
    }
  }

  is_avoided[(position.bearing + offset) % config.bearings]
}

// The count runs past a turn, as it does while a mark is late.
fn matches_at_every_count(sectors: [Sector], offset: Size, time: Duration, config: Config) -> Bool {
  (turn, bearings) = (config.ticks_per_turn, config.bearings)
  every ticks in 0..=turn + config.tick_slack {
    position = Position {
      turn: 0,
      ticks: u32(ticks),
      bearing: min(ticks, turn - 1) * bearings / turn,
    }

    must_hold(sectors, offset, position, time, config)
      == plainly_held(sectors, offset, position, time, config)
  }
}

test "any one sector of a small radar holds just the pulses that the plain version does" {
  config = Config {
    ticks_per_turn: 12,
    bearings: each(1, 2, 3, 5, 6, 12),
    tick_slack: each(0, 1, 5),
    fastest_turn: 12ms,
  }

  offset = each(0, config.bearings / 2, config.bearings - 1)
  for time in [1us, 1ms, 1001us, 9ms, 11_999us, 12ms, 30ms] {
    for first in 0..config.bearings {
      for last in 0..config.bearings {
        expect matches_at_every_count([Sector { first, last }], offset, time, config)
      }
    }
  }
}

type Bearings = Int where 1 <= it <= 64
type Slack = u16 where it < 8
type Ends = List<(u8, u8)> where it.size <= max_sectors

test "several sectors hold just the pulses that the plain version does" (
  ends: Ends,
  bearings: Bearings,
  tick_slack: Slack,
  micros: u16,
  offset: u8,
) {
  config = Config { ticks_per_turn: 64, bearings, tick_slack }
  sectors = ends.map(((first, size)) => Sector {
    first: first % bearings,
    last: (Int(first) + size % 4) % bearings,
  })

  expect matches_at_every_count(sectors, offset % bearings, 1us * micros, config)
}

test "the largest settings don't overflow" {
  most = 1 << 20
  config = Config { ticks_per_turn: most, bearings: most, tick_slack: 65_535, fastest_turn: 24h }
  position = Position { turn: 0, ticks: u32(most + 65_535), bearing: most - 1 }
  sectors = [Sector { first: most / 2, last: most / 2 }]
  offset = each(0, most - 1)
  expect [1us, 24h - 1us, 24h].map(time => must_hold(sectors, offset, position, time, config))
    == [false, true, true]
}
