// Setting the bow offset, and reading it back.
import ../river_radar { BadOffset, Config, Driver }

test "a new driver's offset is 0, and any bearing is accepted" {
  var driver = Driver(1)
  expect driver.bow_offset == 0
  for offset in [34, 2047, 0] {
    driver.set_bow_offset(offset)
    expect driver.bow_offset == offset
  }
}

test "an offset outside the picture is refused, and the old one stays" {
  var driver = Driver(1)
  driver.set_bow_offset(34)
  for offset in [2048, -1, Int.max_value(), Int.min_value()] {
    expect driver.set_bow_offset(offset) fails BadOffset { .. }
    expect driver.bow_offset == 34
  }
}

test "with a single bearing, only 0 is accepted" {
  var driver = Driver(1, Config { bearings: 1 })
  driver.set_bow_offset(0)
  expect driver.set_bow_offset(each(1, -1)) fails BadOffset { .. }
  expect driver.bow_offset == 0
}

test "a refusal says what the offset may be" {
  var driver = Driver(1), reason = ""
  driver.set_bow_offset(-11) catch e { reason = "{e}" }
  expect reason == "the bow offset is -11, and has to be from 0 to 2047"
}
