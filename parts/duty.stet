// Keeps the total pulse time within its limit, in every window.
//
// Each pulse earns a rest in proportion to its width. That needs no list of recent pulses, and it
// spreads the pulses evenly, where a budget for each window would leave blind sectors once it had
// been spent.
import ../config { Config, rest_ratio }
import ../rules
import ../scanner { Pulse }

// A Duration is clamped at 2^60 µs, which would cut a rest short. A pulse is within a day of a
// reading, which is by 2^59 µs, and its rest is at most a day. So halfway between those two limits
// is after any pulse, and still has room for its rest.
pub const latest_pulse = ((1 << 59) + (1 << 60)) / 2 * 1us

pub type Duty { pub readonly rested_at: Duration, pub readonly pulses: ProofOnly<List<Pulse>> }

pub fn Duty.new() -> Duty { Duty { rested_at: 0s, pulses: proof_only([]) } }

// The second part is why the first stays true: from any time on, the pulses have earned no more
// rest than they've been given.
pub spec fn Duty.is_sound(self, config: Config) -> Bool {
  spec ratio = rest_ratio(config.window, config.pulse_time_limit)
  rules.is_within_limit(@pulses, config.window, config.pulse_time_limit) and every start: Int {
    rules.pulse_time(@pulses, start, start + config.window.micros()) * ratio
      <= max(0, @rested_at.micros() - start) * 1000
  }
}

pub fn Duty.spend(edit self, pulse: Pulse, config: Config) {
  proved require @rested_at <= pulse.at <= latest_pulse
  proved require @is_sound(config)
  claim @is_sound(config)
  claim @pulses == old @pulses + [pulse]
  claim @rested_at.micros() == pulse.at.micros() + rules.rest(pulse.width, config)

  @pulses = proof_only(@pulses + [pulse])
  rest_ns = pulse.width * rest_ratio(config.window, config.pulse_time_limit)
  @rested_at = pulse.at + rest_ns.ceil_div(1000) * 1us
}
