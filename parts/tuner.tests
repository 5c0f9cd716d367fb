// A hill with its top at `peak`. By default, there's flat ground from 64 steps away.
fn level_at(tuning: Tuning, peak: Int, slope: Int) -> u8 {
  u8(max(0, 255 - slope * (tuning - peak).abs()))
}

fn pulse(edit tuner: Tuner, peak: Int, slope: Int = 4) -> Bool {
  tuner.observe(level_at(tuner.tuning(), peak, slope), 128)
}

fn settled(peak: Int, slope: Int = 4) -> Tuner {
  var tuner = Tuner()
  for _ in 0..256 { _ = pulse(edit tuner, peak, slope) }
  tuner
}

// The steepest hill is good for just 8 steps on each side, which is the least that a scanner may
// have.
test "it finds a peak of any width, anywhere in the band" {
  slope = each(1..=15)
  for peak in 0..=max_tuning {
    :climbing(climb) = settled(peak, slope).state else panic("it's still searching for {peak}")
    expect climb.center == peak.clamp(3, 1020)
  }
}

test "it finds the narrowest peak that a scanner may have, at the top of the band" {
  var tuner = Tuner(), is_tuned = false
  for _ in 0..256 {
    is_tuned = tuner.observe(if tuner.tuning() >= 1012 { 255 } else { 0 }, 128)
  }

  expect is_tuned
}

test "it follows a drift across the whole band without losing a pulse" {
  (start, direction) = each((0, 1), (max_tuning, -1))
  var tuner = settled(start)
  for count in 0..=max_tuning * 20 { expect pulse(edit tuner, start + direction * (count / 20)) }
}

test "after a jump it trusts nothing until it has searched again" (from: Tuning, to: Tuning) {
  var tuner = settled(from)
  if (from - to).abs() > 40 {
    for _ in 0..80 { expect not pulse(edit tuner, to) }
  }

  for _ in 0..1000 { _ = pulse(edit tuner, to) }
  expect (tuner.tuning() - to).abs() <= 6
}

test "it keeps searching while the peak is outside the band" {
  var tuner = Tuner()
  for _ in 0..1000 {
    expect not pulse(edit tuner, 1100) and tuner.state is :searching(_)
  }
}

test "an interrupted search stops once it's past the peak" (peak: Tuning, tries: u8) {
  var tuner = Tuner(), count = Int(tries % 64)
  for _ in 0..count { _ = pulse(edit tuner, peak) }
  tuner.interrupt()
  expected = min(64, max(count + 1, max(0, peak - 1) / 16 + 2))
  while tuner.state is :searching(_) {
    expect not pulse(edit tuner, peak)
    count += 1
  }

  expect count == expected
  expect tuner.state is :climbing(climb) and (climb.center - peak).abs() <= 8
}

test "a level of exactly the minimum is enough, once the search is over" {
  var tuner = Tuner()
  for _ in 0..64 { expect not tuner.observe(128, 128) }
  for _ in 0..64 { expect tuner.observe(128, 128) }
}

test "it searches again only after a whole round of 16 weak pulses" {
  strong = each(0, 7, 15)
  var tuner = Tuner { state: :climbing(Climb { center: 500 }) }
  for count in 0..16 {
    _ = tuner.observe(if count == strong { 128 } else { 127 }, 128)
  }

  for _ in 0..16 {
    expect tuner.state is :climbing(_)
    expect not tuner.observe(127, 128)
  }

  expect tuner.state is :searching(_)
}

test "only the tenth round running that loses pulses takes a double step" {
  (clean_round, moved) = each((-1, 22), (9, 21), (10, 21), (19, 21))
  var tuner = Tuner { state: :climbing(Climb { center: 500 }) }
  for round in 0..20 {
    for _ in 0..8 {
      _ = tuner.observe(if round == clean_round { 128 } else { 127 }, 128)
      _ = tuner.observe(200, 128)
    }
  }

  expect tuner.state is :climbing(climb) and climb.center == 500 + moved
}
