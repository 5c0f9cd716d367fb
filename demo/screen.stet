// A round radar screen in text, with the bow at the top. Each Braille character is 2 by 4 dots.
import math { tau }

pub const columns = 48
const lines = columns / 2
const radius = 48.0
const dot_bits: [[u8; 2]; 4] = [[0x01, 0x08], [0x02, 0x10], [0x04, 0x20], [0x40, 0x80]]

pub type Screen { bearings: Size, dots: List<u8>, shades: List<Char?> }

pub fn Screen.new(bearings: Size) -> Screen {
  Screen {
    bearings,
    dots: List.filled(lines * columns, u8(0)),
    shades: List<Char?>.filled(lines * columns, none),
  }
}

// Returns the dot at this fraction of the way to the rim.
fn Screen.dot_at(self, bearing: Size, range: F64) -> (Int, Int) {
  angle = tau * (F64(bearing) + 0.5) / F64(@bearings)
  x = radius * (1.0 + range * angle.sin())
  y = radius * (1.0 - range * angle.cos())
  (x.to_int_clamped(0, 2 * columns - 1), y.to_int_clamped(0, 4 * lines - 1))
}

pub fn Screen.draw(edit self, bearing: Size, echoes: [u8], min_echo: u8) {
  for cell, strength in echoes {
    if strength < min_echo { continue }
    (x, y) = @dot_at(bearing, F64(cell) / F64(echoes.size))
    @dots[y / 4 * columns + x / 2] |= dot_bits[y % 4][x % 2]
  }
}

pub fn Screen.shade(edit self, bearing: Size, shade: Char) {
  for step in 0..columns {
    (x, y) = @dot_at(bearing, F64(step) / F64(columns))
    @shades[y / 4 * columns + x / 2] = shade
  }
}

pub fn Screen.lines(self) -> List<Text> {
  List.filled_by(lines, line => {
    var text = ""
    for column in 0..columns { text.push_char(@char_at(line, column)) }
    text
  })
}

fn Screen.char_at(self, line: Size, column: Size) -> Char {
  at = line * columns + column
  if line == lines / 2 and column == columns / 2 { return '^' }
  if @shades[at] is some(shade) { return shade }
  if @dots[at] == 0 { return ' ' }
  Char.of(0x2800 + u32(@dots[at])) else panic("every Braille pattern is a character")
}
