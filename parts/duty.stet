// Keeps the total pulse time within its limit, in every window.
//
// Each pulse earns a rest in proportion to its width. That needs no list of recent pulses, and it
// spreads the pulses evenly, where a budget for each window would leave blind sectors once it had
// been spent.
import ../config { Config }
import ../scanner { Pulse }

pub type Duty { pub readonly rested_at: Duration }

pub fn Duty.new() -> Duty { Duty { rested_at: 0s } }

pub fn Duty.spend(edit self, pulse: Pulse, config: Config) {
  proved require pulse.at >= @rested_at

  @rested_at = pulse.at + config.rest_after(pulse.width)
}
