// A bend in a river, as seen from a boat that's heading up it. Distances are in metres, with x to
// starboard and y ahead.
import math { tau }

const cell_length = 3.0
const bank_depth = 35.0  // The radar sees this far into the trees.

data Obstacle { x: F64, y: F64, beam: F64, length: F64 }

const obstacles = [
  Obstacle { x: -45.0, y: 170.0, beam: 20.0, length: 110.0 },  // A barge coming the other way
  Obstacle { x: 10.0, y: -250.0, beam: 20.0, length: 90.0 },   // One that's following
  Obstacle { x: 95.0, y: 90.0, beam: 8.0, length: 8.0 },       // Buoys
  Obstacle { x: 150.0, y: 300.0, beam: 8.0, length: 8.0 },
]

fn is_solid(x: F64, y: F64) -> Bool {
  from_middle = (x - y * y * y / 400_000.0).abs()
  half_width = 150.0 + 15.0 * (y / 70.0).sin()
  half_width <= from_middle <= half_width + bank_depth
    or obstacles.any(
      it => (x - it.x).abs() <= it.beam / 2.0 and (y - it.y).abs() <= it.length / 2.0
    )
}

// Returns the echoes by bearing and then by cell.
pub fn scene(bearings: Size, cells: Size) -> List<List<u8>> {
  List.filled_by(bearings, bearing => {
    angle = tau * (F64(bearing) + 0.5) / F64(bearings)
    (across, ahead) = (angle.sin() * cell_length, angle.cos() * cell_length)
    List.filled_by(cells, cell => if is_solid(across * F64(cell), ahead * F64(cell)) {
      u8(200)
    } else {
      0
    })
  })
}
