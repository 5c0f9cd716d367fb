# river_radar
This Stet package drives a boat's radar, so that a captain can see banks and barges on a dark river. It warms the transmitter up, follows the antenna, keeps the receiver tuned, and staggers its pulses so that other boats' radars leave no streaks. Your program gets a picture with one row of echoes for each bearing from the bow, and each row says whether it's fresh or stale.

The rules that keep the transmitter safe and the picture honest are proved. That the radar starts, tunes and keeps up is only tested, on a simulated scanner. **Nothing has been tried on real hardware.**

## Running it
Make a project with `stet new DIR tool empty`. In that folder, run `stet add PATH boat/river_radar`, where PATH is this package's folder, which can take a minute the first time. Then put this program in src/main.stet, and run `stet run`. It uses the simulated scanner that comes with the package.

```stet
import boat/river_radar { Driver }
import boat/river_radar/scanner { Scanner }
import boat/river_radar/simulator { Simulator }

fn main() {
  var scanner = Simulator()
  scanner.scene = [[0, 0, 0, 200]]  // A wall all round, in cell 3

  var driver = Driver(serial_number: 4711)
  driver.set_mode(:transmit)
  with Scanner = edit scanner {
    // This takes about 94 simulated seconds, most of them to warm up.
    while driver.step() is not :filed(512) {}
  }

  match driver.row(512) {
    :fresh(echoes) => Console.print("to starboard: {echoes[..5].map(echo => Int(echo))}")
    :stale(_) => Console.print("nothing is known to starboard")
  }
}
```

It prints:

```text
to starboard: [0, 0, 0, 196, 0]
```

The wall is in cell 3 of the row to starboard, and the other cells have no echo. These are all of a driver's calls:

- `Driver(serial_number, config)` makes a driver that's off. config.stet describes the settings, whose defaults give 2048 bearings of 1024 cells, at a byte each.
- `step()` reads the scanner, and then fires one pulse or pauses. Call it in a loop. It returns `:filed(bearing)` when that row is finished, even if it's stale, and otherwise says why there's no row. It fails if the scanner's clock goes back.
- `row(bearing)` returns `:fresh(echoes)` or `:stale(echoes)`, as of the latest step.
- `set_mode(mode)` chooses `:off`, `:standby` (warm, with the antenna stopped) or `:transmit`.
- `set_width(ns)` sets the pulse width, from 1 to 1000 ns. It starts at 100.
- `set_bow_offset(offset)` corrects for a scanner that's mounted askew, and `driver.bow_offset` reads it back. It fails with `BadOffset` if the offset is negative or past the last bearing.
- `set_quiet_sectors(sectors)` replaces the sectors that the radar never fires into. It fails with `BadSectors` if there are more than eight, or a bearing is outside the picture.
- `is_quiet(bearing)` says whether a bearing is in a quiet sector, so that a display can shade it.

Each setter works in any mode, and takes effect on the next step. If it fails, the old value stays.

This folder also has a demo, which draws a river with and without the driver's filter in a terminal 98 columns wide, and a benchmark:

    stet build demo/main.stet -o tmp/demo && tmp/demo
    stet build bench/main.stet -o tmp/bench && tmp/bench

On one x86-64 core, a step took about 65 ns with the defaults, and 540 ns with 4096 bearings of 8192 cells. Eight quiet sectors add about a fifth to the first figure.

## Before you go on the water
1. **Provide the `Scanner` port,** whose four operations are in scanner.stet. `fire` has to trigger at exactly the time that it's given, or not at all. The transmitter is taken to stay warm for one gap between pulses and 60 µs more after its heater fails, which is at most 1.1 ms by default. One that doesn't needs an interlock in `fire`.
2. **Don't wait in any of those operations.** A `pause` that calls `tasks.sleep` doesn't compile, and nor does anything else that suspends the task. Poll the hardware or the clock in a loop instead:

       fn pause(self, length: Duration) {
         end = Clock.monotonic() + length
         while Clock.monotonic() < end {}
       }

   A program, but not a package, can also call `clock.Timer.block_core(length)`, though that may oversleep. Either way, no other task runs on that core meanwhile. Do any real waiting between steps, where it counts as your delay.
3. **Set the ratings in `Config` from your scanner's data sheet.** The defaults only suit a small river radar. Set `min_tune_level` well above the scanner's noise, which the driver can't know, or a deaf receiver will pass for one that hears open water. A level below 64 is refused.
4. **Give each boat its own serial number.** Two that share one can fall into step, and draw a ring.
5. **Find the bow offset, and set it on each new driver,** since it starts at 0. Steer so that a small, distant landmark is dead ahead, as sighted along the keel and not by the boat's course. Note the row at the middle of its echo, and take that from the offset:

       driver.set_bow_offset((driver.bow_offset - drawn_at).floor_mod(driver.config.bearings))

   Then nudge it until the landmark is in row 0. Raise it if the landmark is drawn to port, and lower it if it's to starboard.
6. **Set quiet sectors on each new driver,** since it has none, to spare a wheelhouse or a working deck. This one is the 60 degrees astern, with `Sector` imported beside `Driver`:

       driver.set_quiet_sectors([Sector { first: 853, last: 1194 }])

   Measure them from the real bow, and not from an askew picture. Widen each side by at least half of the beam's width, and allow for side lobes, since the driver only knows the middle of the beam. An offset that's more than one bearing out can let pulses in, so until it's trimmed, also widen them by the most that it could be out.
7. **Check what the sectors assume.** The antenna has to turn only clockwise, and never faster than one turn in `fastest_turn`, even for a moment. The tick count since the latest bow mark has to be right to within `tick_slack`.
8. **Call `step` again within 230 µs of each pulse,** with the default settings. For others, check the limits in "Getting every row", which the driver can't check for you. A program that falls behind gets stale rows, and never an unsafe pulse.
9. **Ask `row` whether it's fresh each time that you draw it,** since a row can go stale on the step after it was reported. Redraw every row on the step after a change of offset. Show the status too, since after a jam it's the only warning for up to `slowest_turn`.
10. **To shut down, set `:off` and step once more.**

## What the picture can miss
A row is stale if any of it went unheard on the antenna's latest pass, whether through lost tuning, a missed pulse, a late step or a sector's margin. Steps that file nothing cost the rows that go by meanwhile, and also the last row filed before them and the first after. Those two keep whatever echoes were heard, and stay stale until a later pass files them.

**Even so, a fresh row with no echo isn't proved to be open water.**
- An echo that fewer than three pulses hit is dropped. At 1000 ns, that can be a buoy two bearings wide.
- A caller who's late by much the same time on several steps running still files fresh rows. Their pulses are further apart, and so can miss a wider echo.
- A faint echo can vanish while the receiver is a little out of tune (see "Faint echoes").
- The row that the antenna is on shows only as much as it has swept.

The picture can also show what isn't there. A foreign radar whose pulses are longer than 2 µs can leave streaks. Two or more foreign radars, or one that staggers its own pulses, can agree by chance and leave a speck. Even one steady radar can widen a real barge by a pulse or two.

False or lost ticks aren't noticed until a bow mark is early or overdue. Until then they put fresh rows on the wrong bearings, and can let pulses into a quiet sector. False ones can also hide a stall for up to `slowest_turn`.

## What's proved
These hold for any readings, any settings and any order of calls, for one driver on a scanner that keeps the promises in scanner.stet. The claims are in river_radar.stet, driver/promises.stet and proved.stet. "Getting every row" defines the gap and the delay.

**The transmitter is safe.**
- It fires only in transmit mode, after the heater has been switched on for a whole `warm_up` with no reading that showed a break.
- It fires only within `stall_after` of a motor tick and `slowest_turn` of a bow mark, and after two marks a turn apart.
- The pulses in any `window`, wherever it starts, add up to at most `pulse_time_limit`, however the width is changed.
- No pulse points into a quiet sector, so long as step 7 above holds and the bow offset is at most one bearing out. No row is filed in one. A step reports `:quiet` or `:too_fast` only when the rule in "Quiet sectors" says so, and `:too_fast` if both apply.
- The heater is on unless the mode is `:off`, and the motor is on just when the mode is `:transmit` and the warm-up is over. Once the scanner's clock goes back, both stay off and nothing more is fired.

**The picture is honest.**
- A row is filed only from three pulses running that were staggered, in tune, and within `beam_ticks` by their readings. That's checked on every pulse. No steady radar can line up with three such pulses, if it fires at most 15,625 times a second, for at most 2 µs.
- Each cell gets the weakest of those pulses' echoes, or 0 if that's below `min_echo`. It keeps a stronger echo only from the same pass, and no other row's echoes change.
- A row's bearing is the one that the ticks since the latest mark give, plus the bow offset. While a mark is late, it's the last bearing before the mark. A false mark in a turn with the right number of ticks loses the bow, at once or at the next mark.
- A row is fresh just when the bow is known, a mark came within `slowest_turn`, and the antenna's latest pass over it first filed it within `slowest_turn`, with no step that filed it next to one that filed nothing. Passes go by the ticks, and between marks, only filing a stale row can make it fresh.
- Any step that leaves the motor off makes every row stale, and forgets the bow. A jam doesn't switch the motor off.

**The driver does as it's asked.**
- A pulse has the width that was set. It's timed for a gap after the pulse before or `lead_time` after the step's reading, whichever is later, plus 0 to 60 µs.
- Three steps running that fire at one width are staggered, if no delay is over gap - `lead_time`. The third then files a row, if none reported `:tuning` or `:missed` and they were within `beam_ticks`.
- No bearing is skipped between two readings that are at most a bearing's ticks apart, if the bow mark is on time.
- Sectors and offsets are refused just as described above, and only accepted ones change them. `is_quiet` is true of the sectors' bearings and no others. A new offset turns the whole picture on the next step, with each row's echoes and age, and loses neither the warm-up nor the bow.
- Its own code doesn't panic, given valid settings, memory for the picture, a width and a bearing that are in range, and fewer than 2^63 bow marks. A step doesn't allocate, which is checked with the benchmark's scanner.

The proofs stop at the `Scanner` port. They take its readings as true, and say nothing of how long the code takes to run. A heater that fails after a step's reading doesn't stop that step's pulse. A Config's settings are checked at run time, when it's made.

## What's only tested
These are tested on the simulated scanner, which also panics if a pulse is cold, stalled or over the limit.
- The radar does start firing, and recovers after faults.
- The rule on stale rows is enough. After jumps in frequency, missed pulses, single late steps, changes of width and sectors, every fresh row that the antenna has left shows each buoy in it that's three pulses wide.
- An echo as strong as "Faint echoes" asks for survives a jump in frequency.
- The limits in "Getting every row" give a whole picture, and a sector costs no more than its margins. Uneven callers are tried on each row of the tables below, and on generated settings that only just meet the limits.
- A held step keeps the tuning, a change of offset costs no pulse or tuning, and the steps above find the right offset.
- The bearing that the ticks and the right offset give is where the antenna really points, and the stale rows are those that it really passed.
- The tuner finds the transmitter, follows its drift, and accepts a pulse that's in tune. It moves one step in 16 pulses, or about 220 a second by default, and a faster drift costs rows while it searches again.
- With the default drift and spacing, rows are filed again within 200 pulses of a jump in frequency inside the band, or of the end of the latest sector if that's later. A second jump during the search can cost a few more.

## The arithmetic
### Getting every row
Two times decide whether the picture is whole.
- The **gap** between pulses is `spacing`, or the pulse's rest if that's longer. The rest is the width times `window / (pulse_time_limit - 1 µs)`, with the ratio rounded up, and the answer rounded up to a microsecond. By default, the gap is 250 µs for widths up to 247 ns, and grows to 1011 µs at 1000 ns. Staggering adds up to 60 µs.
- The **delay** is the longest time from a pulse to the next step's reading. It includes the time that `fire` spends listening, as well as your own work.

While nothing fails, a scanning radar files a row on every step and keeps every row fresh if all of these limits hold, apart from what its quiet sectors cost.

| Limit | If it isn't met |
|-|-|
| delay ≤ gap - `lead_time` | An uneven delay spoils the stagger, so steps report `:gathering`. A random delay of up to 1 ms leaves most rows stale. Raise `spacing`, and check the next limit. |
| gap + 60 µs + delay ≤ the time to cross a bearing | **Bearings are skipped and go stale, though every step reports `:filed`.** Use fewer bearings, a shorter gap or a slower antenna. |
| 2 × (gap + 60 µs) + delay ≤ the time of `beam_ticks` ticks | Pulses point too far apart to be compared, so steps report `:gathering`. An uneven caller may still get rows, from pulses up to about twice `beam_ticks` apart, and those can miss a narrow echo. |
| That sum plus a tick's time ≤ `stall_after`, and plus a turn's time ≤ `slowest_turn` | Steps report `:stalled` or `:finding_bow`. |

A bearing is `ticks_per_turn / bearings` ticks wide, rounded down. If the antenna's speed varies, the limits have to hold at each speed. With the other settings at their defaults, they come to this:

| `spacing` | `bearings` | Width | Turn | Longest delay |
|-|-|-|-|-|
| 250 µs | 2048 | 100 ns | 2.5 s or 1.25 s | 230 µs |
| 250 µs | 2048 | 1000 ns | 2.5 s | 149 µs |
| 250 µs | 2048 | 1000 ns | 1.25 s | None will do, as a turn has only about 1,200 pulses |
| 250 µs | 1024 | 1000 ns | 1.25 s | 149 µs |
| 1020 µs | 2048 | 100 ns | 2.5 s | 140 µs |
| 1020 µs | 1024 | 100 ns | 2.5 s | 1000 µs |

Even with no delay, 2048 bearings need a turn of 2.2 s or more at 1000 ns, or a width of at most 544 ns with a 1.25 s turn.

Two things can cost a row even within the limits. A change of width that changes the gap may cost one step's `:filed`, and so the row on each side of that step. A bow mark that comes early leaves stale any rows that it cut off.

### Faint echoes
A pulse's echoes are used only if its tune level is at least `min_tune_level`, which is 128 by default. A receiver that's a little out of tune weakens every echo, and one that falls below `min_echo` is dropped. To survive any tuning that the driver accepts, an echo's strength when in tune has to be at least

    min_echo × peak / (min_tune_level - noise)

Here `peak` is the tune level when exactly in tune, and `noise` is the most that noise adds to it. That takes echoes to fade in step with the tune level. The simulated scanner has a peak of 240 and noise of 15, so **with the defaults, a strength of 60 is enough,** and the least is 51. With a `min_tune_level` of 64, it's 118.

### The bow offset
The offset is the bearing at which the antenna really points when the mark comes, in whole bearings clockwise from the bow. With 2048 bearings, a mark 6 degrees to starboard is 34, and one 2 degrees to port is 2037. It outlasts modes, stalls and a lost bow. A change turns the whole picture, and each row stays as fresh as it was.

To try it, use `Simulator(Model { mark_bearing: 34 })`, whose mark comes just as the antenna enters bearing 34 of 2048. Its scene is from the real bow.

### Quiet sectors
A sector runs clockwise from `first` to `last`, both included. Sectors may cross the bow and overlap. They last until they're replaced, and `[]` clears them.

A pulse's **travel** is the ticks that the antenna would cover from the step's reading to the pulse, at one turn in `fastest_turn` (1 s by default), rounded up. Pulses are held as if each sector were one bearing wider on each side, to allow for the bow offset. So a step reports `:quiet` and fires nothing if its own bearing is quiet or next to a quiet one, or if any tick from `tick_slack` behind the count to `tick_slack` plus the travel ahead is on such a bearing, even in part.

While a sector is set and the latest whole turn took less than `fastest_turn`, steps report `:too_fast` and fire nothing. **That's only a backstop.** The turn is timed from the reading before one mark to the reading that shows the next. So the check is up to a turn late, and misses a gust within a turn, or an excess that's smaller than those gaps between readings.

A sector's own rows go stale as the antenna passes, and a caller within the limits above also loses a margin on each side:
- **Before it,** the margin is one row, then the rows that `tick_slack` and the travel reach, and the last one that's filed. The travel is longest for a gap + 60 µs.
- **After it,** the margin is one row, then the rows that go by in `tick_slack` ticks and in the time to gather three pulses, and the first one that's filed. That time is at most `spacing` + `lead_time` + gap + 120 µs + 2 × delay.

With the default settings, these are the most rows that are lost beside a sector:

| Width | Turn | Delay | Before | After |
|-|-|-|-|-|
| 100 ns | 2.5 s | up to 230 µs | 5 | 4 |
| 100 ns | 1.25 s | up to 230 µs | 5 | 5 |
| 1000 ns | 2.5 s | up to 149 µs | 7 | 5 |

The tuner needs pulses, so it can't follow drift within a sector. If the transmitter has moved too far by the end of one, more rows are lost while steps report `:tuning`.
