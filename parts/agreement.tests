// The plain version asks how strong an echo all the pulses would vouch for.
fn plain_echo(echoes: [u8], min_echo: u8) -> u8 {
  for strength in reverse Int(min_echo)..256 {
    if echoes.all(echo => echo >= strength) { return u8(strength) }
  }

  0
}

test "a row matches the plain version" (cells: List<[u8; 3]>, min_echo: u8, had: u8) {
  var traces = Traces(cells.size), row = List.filled(cells.size, had)
  for pulse in 0..3 {
    traces.rotate()
    traces.newest_echoes().copy_from(cells.map(echoes => echoes[pulse]))
  }

  traces.add_to_row(min_echo, edit row)
  expect row == cells.map(echoes => max(had, plain_echo(echoes, min_echo)))
}

// Each pulse is its time in microseconds and its tick count, or none if it isn't trusted.
fn compares(pulses: [(Int, u32)?]) -> Bool {
  var traces = Traces(1)
  for pulse in pulses {
    traces.rotate()
    if pulse is some((micros, ticks)) { traces.trust_newest(Origin { at: micros * 1us, ticks }) }
  }

  traces.can_be_compared(Config { beam_ticks: 8 })
}

test compares {
  [(0, 0), (250, 0), (504, 8)]           => true
  [(0, 0), (310, 0), (560, 0)]           => true
  [(0, 0xffff_ffff), (250, 0), (504, 1)] => true
  [(0, 0), (250, 0)]                     => false
  [(0, 0), (250, 0), (503, 0)]           => false
  [(0, 0), (250, 0), (561, 0)]           => false
  [(0, 0), (250, 0), (504, 9)]           => false
  [(0, 0), (250, 0), none, (504, 0)]     => false
  [(0, 0), (250, 0), (504, 0), none]     => false
}
