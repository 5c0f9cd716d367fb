// Keeps an echo only if the last three pulses agree on its distance.
import ../config { Config }
import ../rules { Answer }
import ../scanner { Pulse }
import ./stagger

// When a pulse was fired, and the tick count just before.
pub data Origin { at: Duration, ticks: u32 }

// The origin is none if the echoes can't be trusted, or there are none yet.
type Trace { origin: Origin?, echoes: List<u8> }

pub type Traces { oldest: Trace, middle: Trace, newest: Trace }
  where oldest.echoes.size == newest.echoes.size, middle.echoes.size == newest.echoes.size

pub fn Traces.new(cells: Size) -> Traces {
  blank = Trace { origin: none, echoes: List.filled(cells, u8(0)) }
  Traces { oldest: blank, middle: blank, newest: blank }
}

// Whether each trusted trace has the time of its own pulse, among the last three of these.
pub spec fn Traces.follows(self, pulses: [Pulse]) -> Bool {
  @oldest.is_from(pulses, 3) and @middle.is_from(pulses, 2) and @newest.is_from(pulses, 1)
}

spec fn Trace.is_from(self, pulses: [Pulse], ago: Int) -> Bool {
  if @origin is some(origin) {
    1 <= ago <= pulses.size and pulses[pulses.size - ago].at == origin.at
  }
}

// Whether the traces are trusted just if the last three pulses were in tune, and have their echoes.
pub spec fn Traces.matches(self, answers: [Answer]) -> Bool {
  @oldest.holds(answers, 3) and @middle.holds(answers, 2) and @newest.holds(answers, 1)
}

spec fn Trace.holds(self, answers: [Answer], ago: Int) -> Bool {
  answer = answers.get(answers.size - ago) else return @origin is none
  origin = @origin else return not answer.is_tuned
  answer.is_tuned and answer.echoes == @echoes and answer.reading.ticks == origin.ticks
}

pub fn Traces.cells(self) -> Size { @newest.echoes.size }

// Makes room for the next pulse. The buffers change places, so no echo is copied.
pub fn Traces.rotate(edit self) {
  claim @cells() == (old self).cells()

  swap(edit @oldest, edit @middle)
  swap(edit @middle, edit @newest)
  @newest.origin = none
}

// The buffer that the scanner writes to.
pub fn Traces.newest_echoes(self) -> edit [u8] { @newest.echoes[..] }

pub fn Traces.trust_newest(edit self, origin: Origin) { @newest.origin = origin }

// The pulses have to be staggered, or a foreign radar could line up. They also have to point the
// same way, or they'd disagree about a real barge, and it would be shown as open water.
pub fn Traces.can_be_compared(self, config: Config) -> Bool {
  first = @oldest.origin else return false
  second = @middle.origin else return false
  third = @newest.origin else return false
  stagger.are_staggered(second.at - first.at, third.at - second.at)
    and third.ticks -% first.ticks <= config.beam_ticks
}

// Adds the agreed echoes to a row, wherever they're stronger than what it has.
pub fn Traces.add_to_row(self, min_echo: u8, edit row: [u8]) {
  require row.size == @cells()

  keep_agreed(@oldest.echoes, @middle.echoes, @newest.echoes, min_echo, edit row)
}

simd fn keep_agreed(first: [u8], second: [u8], third: [u8], min_echo: u8, edit row: [u8]) {
  require first.size == row.size, second.size == row.size, third.size == row.size

  // No echo is stronger than it was for any of the pulses, and none that they all had is lost.
  claim every cell in 0..row.size {
    spec echoes = [first[cell], second[cell], third[cell]]
    if echoes.all(echo => echo >= min_echo and echo > (old row)[cell]) {
      echoes.has(row[cell]) and echoes.all(echo => echo >= row[cell])
    } else {
      row[cell] == (old row)[cell]
    }
  }

  for cell in 0..row.size {
    weakest = min(first[cell], min(second[cell], third[cell]))
    row[cell] = max(row[cell], if weakest >= min_echo { weakest } else { 0 })
  }
}
