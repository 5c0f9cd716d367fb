// What a radar shows when its scanner is mounted askew.
import ../river_radar { Config }
import ../simulator { Model }
import ./rig { Rig }

// The default timing. The short warm-up and short rows only make the tests quicker.
const full = Config { warm_up: 50ms, cells: 4 }
const turn = 2.5s
const barge_cell = 2

// They run clockwise, and are returned in the picture's order.
fn bearings(first: Int, last: Int) -> List<Int> {
  List.filled_by((last - first).floor_mod(2048) + 1, at => (first + at) % 2048).sorted()
}

// Returns a radar that has just been switched on, with a barge on these true bearings.
fn askew(mark_bearing: Size, barge: [Int]) -> Rig {
  var rig = Rig(:transmit, full, Model { warm_up: 50ms, mark_bearing })
  rig.scanner.scene = List.filled_by(2048, bearing => {
    List.filled_by(
      full.cells,
      cell => u8(if cell == barge_cell and barge.has(bearing) { 200 } else { 0 }),
    )
  })

  rig
}

fn Rig.start(edit self) {
  while @step() is not :filed(_) {}
}

// The rows that show the barge. Every row has to be fresh, and show nothing else.
fn Rig.barge_rows(self) -> List<Int> {
  var rows = List<Int>()
  for bearing in 0..2048 {
    for cell, echo in @fresh_row(bearing) {
      if echo > 0 {
        expect cell == barge_cell
        rows.push(bearing)
      }
    }
  }

  rows
}

fn Rig.scan_two_turns(edit self) -> List<Int> {
  @start()
  expect @run(turn * 2) == [:filed(0)]
  @barge_rows()
}

test "a mark to starboard draws a barge too far to port" {
  var rig = askew(34, bearings(500, 520))
  expect rig.scan_two_turns() == bearings(466, 486)
}

test "a mark to port draws a barge across the bow to starboard" {
  var rig = askew(2037, bearings(2040, 10))
  expect rig.scan_two_turns() == bearings(3, 21)
}
