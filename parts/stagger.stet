// Varies the gaps between pulses, so that another radar's pulses turn up at a different distance
// each time, while a real echo stays put.
import random

const slots = 16
const slot_time = 4us
pub const max_delay = (slots - 1) * slot_time

type Slot = Int where 0 <= it < slots

// The order is random, since two boats that followed one pattern could fall into step.
pub type Stagger { rng: random.Rng, slot: Slot }

pub fn Stagger.new(seed: Int) -> Stagger { Stagger { rng: random.new(seed), slot: 0 } }

pub spec fn Stagger.latest_delay(self) -> Duration { @slot * slot_time }

// Returns the time to add to the next gap. It's never the same twice running.
pub fn Stagger.next_delay(edit self) -> Duration {
  claim 0s <= result <= max_delay and result == @slot * slot_time
  claim are_staggered(old @slot * slot_time, result)

  @slot = (@slot + 1 + @rng.below(slots - 1)) % slots
  @slot * slot_time
}

// Whether two gaps differ by enough to move a foreign pulse, but by too little to bring the next
// one into its place.
pub fn are_staggered(first_gap: Duration, second_gap: Duration) -> Bool {
  slot_time <= (second_gap - first_gap).abs() <= max_delay
}
