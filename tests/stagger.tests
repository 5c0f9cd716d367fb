// The gaps between pulses.
import ./rig { Rig, small_turn }

test "no gap is like the one before, at any width" {
  (width, shortest) = each((100, 250us), (1000, 1011us))
  var rig = Rig.running()
  rig.driver.set_width(width)
  _ = rig.step()
  found = rig.gaps(500)
  expect every i in 1..found.size { (found[i] - found[i - 1]).abs() >= 4us }
  expect Set.of(found.map(gap => (gap - shortest).micros()))
    == Set.of(List.filled_by(16, i => i * 4))
}

test "two boats with different serial numbers don't keep step" {
  [ours, theirs] = [1001, 1002].map(serial_number => {
    var rig = Rig(:transmit, serial_number: serial_number)
    rig.run(small_turn * 3)
    rig.gaps(1000)
  }) else panic("there are two")

  // By chance, a pair of gaps matches about once in 240.
  var matches = 0
  for i in 1..1000 { matches += Int(ours[i - 1..=i] == theirs[i - 1..=i]) }
  expect matches <= 15
}
