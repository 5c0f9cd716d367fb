# river_radar
A driver for a boat's radar, as a Stet package. It warms the transmitter up, follows the antenna, keeps the receiver tuned by hill climbing, and staggers its pulses so that other boats' radars leave no streaks. It keeps a picture with one row of echoes for each bearing.

## Using it
Add the package with `stet add PATH boat/river_radar`. Then provide the `Scanner` port, and call `step` in a loop. This program uses the simulated scanner that comes with it:

```stet
import boat/river_radar { Driver }
import boat/river_radar/scanner { Scanner }
import boat/river_radar/simulator { Simulator }

fn main() {
  var scanner = Simulator()
  scanner.scene = [[0, 0, 0, 200]]  // A wall all round, in cell 3

  var driver = Driver(serial_number: 4711)
  driver.set_mode(:transmit)
  with Scanner = edit scanner {
    // This takes about 94 simulated seconds, most of them to warm up.
    while driver.step() is not :filed(512) {}
  }

  match driver.row(512) {
    :fresh(echoes) => Console.print("to starboard: {echoes[..5].map(echo => Int(echo))}")
    :stale(_) => Console.print("nothing is known to starboard")
  }
}
```

| Call | What it does |
|-|-|
| `Driver(serial_number, config)` | Makes a driver that's off. Give each boat its own number. config.stet has the settings, whose defaults give 2048 bearings of 1024 cells, at a byte each. **Set the ratings from your scanner's data sheet.** |
| `set_mode(mode)` | Chooses `:off`, `:standby` (warm, with the antenna stopped) or `:transmit`. |
| `set_width(ns)` | Sets the pulse width, from 1 to 1000 ns. It starts at 100. |
| `step()` | Reads the scanner, and fires one pulse or pauses. Returns `:filed(bearing)` when that row is finished, or else why there's no row. It fails if the scanner's clock goes back. |
| `row(bearing)` | Returns `:fresh(echoes)` or `:stale(echoes)`, as of the latest step. |

For a real scanner, write the four operations in scanner.stet. `fire` has to trigger at exactly the time that it's given, or not at all. With the default settings, **call `step` again within 230 µs of each pulse** (see "Getting every row"). A program that falls behind gets stale rows, and never an unsafe pulse.

The demo draws a river with and without the driver's filter, in a terminal 98 columns wide. The benchmark times a step.

    stet build demo/main.stet -o tmp/demo && tmp/demo
    stet build bench/main.stet -o tmp/bench && tmp/bench

On one x86-64 core, a step took about 65 ns with the defaults, and 540 ns with 4096 bearings of 8192 cells. Pulses are at least 250 µs apart by default.

## Getting every row
Two times decide whether the picture is whole.
- The **gap** between pulses is `spacing`, or the pulse's rest if that's longer. The rest is the width times `window / (pulse_time_limit - 1 µs)`, with the ratio rounded up, and the answer rounded up to a microsecond. By default, the gap is 250 µs for widths up to 247 ns, and grows to 1011 µs at 1000 ns. Staggering adds up to 60 µs.
- The **delay** is the longest time from a pulse to the next step's reading. It includes the time that `fire` spends listening, as well as your own work.

Once the radar is scanning, and while nothing fails, every step files a row and every row stays fresh if all of these hold:

| Limit | If it isn't met |
|-|-|
| delay ≤ gap - `lead_time` | An uneven delay spoils the stagger, so steps report `:gathering`. A random delay of up to 1 ms leaves most rows stale. Raise `spacing`, and check the next limit. |
| gap + 60 µs + delay ≤ the time to cross a bearing | **Bearings are skipped and go stale, though every step reports `:filed`.** Use fewer bearings, a shorter gap or a slower antenna. |
| 2 × (gap + 60 µs) + delay ≤ the time of `beam_ticks` ticks | Pulses point too far apart to be compared, so steps report `:gathering`. |
| That sum plus a tick's time ≤ `stall_after`, and plus a turn's time ≤ `slowest_turn` | Steps report `:stalled` or `:finding_bow`. |

A bearing is `ticks_per_turn / bearings` ticks wide, rounded down. If the antenna's speed varies, the limits have to hold at each speed. With the other settings at their defaults, they come to this:

| `spacing` | `bearings` | Width | Turn | Longest delay |
|-|-|-|-|-|
| 250 µs | 2048 | 100 ns | 2.5 s or 1.25 s | 230 µs |
| 250 µs | 2048 | 1000 ns | 2.5 s | 149 µs |
| 250 µs | 2048 | 1000 ns | 1.25 s | None will do, as a turn has only about 1,200 pulses |
| 250 µs | 1024 | 1000 ns | 1.25 s | 149 µs |
| 1020 µs | 2048 | 100 ns | 2.5 s | 140 µs |
| 1020 µs | 1024 | 100 ns | 2.5 s | 1000 µs |

Even with no delay, 2048 bearings need a turn of 2.2 s or more at 1000 ns, or a width of at most 544 ns with a 1.25 s turn. The driver isn't told the antenna's speed, so it can't refuse settings that break these limits.

Two things can cost a row even within them. A change of width that changes the gap may cost one step's `:filed`, and a bow mark that comes early leaves stale any last rows that it cut off.

## What's proved
These hold for any readings, any settings and any order of calls, for one driver on a scanner that keeps the promises in scanner.stet. rules.stet has the definitions.
- **Never cold.** A pulse is fired only in transmit mode, only if the readings go back a whole `warm_up` before it, and only if none in that time showed a break in the heater.
- **Never stalled.** A pulse is fired only within `stall_after` of a motor tick, and within `slowest_turn` of a bow mark.
- **Within the limit.** The pulses in any `window`, wherever it starts, add up to at most `pulse_time_limit`, however the width is changed.
- **No streaks.** A row is filed only if the last three pulses were staggered, which is checked on every pulse. No steady radar can line up with three such pulses, if it fires at most 15,625 times a second, for at most 2 µs. The filter adds an echo only at a distance where all three of its inputs reach `min_echo`, and loses none where they all do. That its inputs are the last three pulses' echoes is only tested.
- A row is filed only if the latest pulse was heard in tune, and it's fresh when `step` reports it.
- Once the clock has gone back, nothing more is fired and every row is stale.
- The driver's own code doesn't panic, given valid settings and a bearing that's in range. A step doesn't allocate, which is checked with the benchmark's scanner.

## What's only tested
- That the radar does start firing, and recovers after faults.
- That echoes are filed at their true bearing.
- Which rows are stale, against a plain model that marks each bearing as the antenna passes.
- That the tuner finds the transmitter and follows its drift.

The simulator also checks the first three rules at run time, and panics if a pulse breaks one. Nothing has been tried on real hardware. Two or more foreign radars, or one that staggers its own pulses, can agree by chance and leave a speck.
