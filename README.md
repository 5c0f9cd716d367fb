# river_radar
A driver for a boat's radar, as a Stet package. It warms the transmitter up, follows the antenna, keeps the receiver tuned by hill climbing, and staggers its pulses so that other boats' radars leave no streaks. It keeps a picture with one row of echoes for each bearing.

## Using it
Add the package with `stet add PATH boat/river_radar`. Then provide the `Scanner` port, and call `step` in a loop. This program uses the simulated scanner that comes with it:

```stet
import boat/river_radar { Driver }
import boat/river_radar/scanner { Scanner }
import boat/river_radar/simulator { Simulator }

fn main() {
  var scanner = Simulator()
  scanner.scene = [[0, 0, 0, 200]]  // A wall all round, in cell 3

  var driver = Driver(serial_number: 4711)
  driver.set_mode(:transmit)
  with Scanner = edit scanner {
    // This takes about 94 simulated seconds, most of them to warm up.
    while driver.step() is not :filed(512) {}
  }

  match driver.row(512) {
    :fresh(echoes) => Console.print("to starboard: {echoes[..5].map(echo => Int(echo))}")
    :stale(_) => Console.print("nothing is known to starboard")
  }
}
```

| Call | What it does |
|-|-|
| `Driver(serial_number, config)` | Makes a driver that's off. Give each boat its own number. config.stet has the settings, whose defaults give 2048 bearings of 1024 cells, at a byte each. **Set the ratings from your scanner's data sheet.** |
| `set_mode(mode)` | Chooses `:off`, `:standby` (warm, with the antenna stopped) or `:transmit`. |
| `set_width(ns)` | Sets the pulse width, from 1 to 1000 ns. It starts at 100. |
| `step()` | Reads the scanner, and fires one pulse or pauses. Returns `:filed(bearing)` when that row is finished, or else why there's no row. It fails if the scanner's clock goes back. |
| `row(bearing)` | Returns `:fresh(echoes)` or `:stale(echoes)`, as of the latest step. |

For a real scanner, write the four operations in scanner.stet. `fire` has to trigger at exactly the time that it's given, or not at all. Call `step` again within a millisecond or so. A program that falls behind gets stale rows, and never an unsafe pulse.

The demo draws a river with and without the driver's filter, in a terminal 98 columns wide. The benchmark times a step.

    stet build demo/main.stet -o tmp/demo && tmp/demo
    stet build bench/main.stet -o tmp/bench && tmp/bench

On one x86-64 core, a step took about 65 ns with the defaults, and 540 ns with 4096 bearings of 8192 cells. Pulses are at least 250 µs apart by default.

## What's proved
These hold for any readings, any settings and any order of calls, for one driver on a scanner that keeps the promises in scanner.stet. rules.stet has the definitions.
- **Never cold.** A pulse is fired only in transmit mode, only if the readings go back a whole `warm_up` before it, and only if none in that time showed a break in the heater.
- **Never stalled.** A pulse is fired only within `stall_after` of a motor tick, and within `slowest_turn` of a bow mark.
- **Within the limit.** The pulses in any `window`, wherever it starts, add up to at most `pulse_time_limit`, however the width is changed.
- **No streaks.** A row is filed only if the last three pulses were staggered, which is checked on every pulse. No steady radar can line up with three such pulses, if it fires at most 15,625 times a second, for at most 2 µs. The filter adds an echo only at a distance where all three of its inputs reach `min_echo`, and loses none where they all do. That its inputs are the last three pulses' echoes is only tested.
- A row is filed only if the latest pulse was heard in tune, and it's fresh when `step` reports it.
- Once the clock has gone back, nothing more is fired and every row is stale.
- The driver's own code doesn't panic, given valid settings and a bearing that's in range. A step doesn't allocate, which is checked with the benchmark's scanner.

## What's only tested
- That the radar does start firing, and recovers after faults.
- That echoes are filed at their true bearing.
- Which rows are stale, against a plain model that marks each bearing as the antenna passes.
- That the tuner finds the transmitter and follows its drift.

The simulator also checks the first three rules at run time, and panics if a pulse breaks one. Nothing has been tried on real hardware. Two or more foreign radars, or one that staggers its own pulses, can agree by chance and leave a speck.
