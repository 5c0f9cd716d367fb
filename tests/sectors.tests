// Setting quiet sectors, and asking about them.
import ../river_radar { Config, Driver, Sector }

fn quiet_bearings(ends: [(Int, Int)]) -> List<Int> {
  var driver = Driver(1, Config { bearings: 8, cells: 1 })
  driver.set_quiet_sectors(ends.map(((first, last)) => Sector { first, last }))
  List.filled_by(8, bearing => bearing).filter(bearing => driver.is_quiet(bearing))
}

test quiet_bearings {
  []               => []
  [(2, 4)]         => [2, 3, 4]
  [(5, 5)]         => [5]
  [(6, 1)]         => [0, 1, 6, 7]
  [(3, 5), (1, 4)] => [1, 2, 3, 4, 5]
  [(0, 7)]         => [0, 1, 2, 3, 4, 5, 6, 7]
  [(4, 3)]         => [0, 1, 2, 3, 4, 5, 6, 7]
}

test "a new driver has no sectors, and each list replaces the one before" {
  var driver = Driver(1)
  expect every bearing in 0..2048 { not driver.is_quiet(bearing) }
  driver.set_quiet_sectors([Sector { first: 1000, last: 1100 }])
  driver.set_quiet_sectors([Sector { first: 5, last: 6 }])
  expect driver.is_quiet(5) and not driver.is_quiet(1050)
  driver.set_quiet_sectors([])
  expect not driver.is_quiet(5)
}

test "a bearing outside the picture is refused, and the old sectors stay" {
  (first, last) = each((5, 2048), (2048, 5), (-1, 5), (5, Int.min_value()))
  bad = Sector { first, last }
  var driver = Driver(1)
  driver.set_quiet_sectors([Sector { first: 1000, last: 1100 }])
  expect driver.set_quiet_sectors([Sector { first: 5, last: 5 }, bad]) fails :outside_picture(_)
  expect driver.is_quiet(1050) and not driver.is_quiet(5)
}

test "nine sectors are refused, and eight are accepted" {
  sectors = List.filled_by(9, at => Sector { first: at, last: at })
  var driver = Driver(1)
  driver.set_quiet_sectors([Sector { first: 1000, last: 1100 }])
  expect driver.set_quiet_sectors(sectors) fails :too_many(9)
  expect driver.is_quiet(1050) and not driver.is_quiet(5)
  driver.set_quiet_sectors(sectors[..8])
  expect driver.is_quiet(7) and not driver.is_quiet(1050)
}

// Returns why this many of one sector are refused.
fn refusal(count: Size, first: Int, last: Int) -> Text {
  var driver = Driver(4711)
  driver.set_quiet_sectors(List.filled(count, Sector { first, last })) catch e { return "{e}" }
  "accepted"
}

test refusal {
  9, 5, 6    => "there are 9 quiet sectors, and the most is 8"
  9, 5, 2048 => "there are 9 quiet sectors, and the most is 8"
  1, 5, 2048 => "the quiet sector 5 to 2048 has a bearing outside the picture"
}
