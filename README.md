# river_radar
A driver for a boat's radar, as a Stet package. It warms the transmitter up, follows the antenna, keeps the receiver tuned by hill climbing, and staggers its pulses so that other boats' radars leave no streaks. It keeps a picture with one row of echoes for each bearing from the boat's bow, even if the scanner is mounted askew, and never fires into the sectors that you name as quiet.

## Using it
Add the package with `stet add PATH boat/river_radar`. Then provide the `Scanner` port, and call `step` in a loop. This program uses the simulated scanner that comes with it:

```stet
import boat/river_radar { Driver }
import boat/river_radar/scanner { Scanner }
import boat/river_radar/simulator { Simulator }

fn main() {
  var scanner = Simulator()
  scanner.scene = [[0, 0, 0, 200]]  // A wall all round, in cell 3

  var driver = Driver(serial_number: 4711)
  driver.set_mode(:transmit)
  with Scanner = edit scanner {
    // This takes about 94 simulated seconds, most of them to warm up.
    while driver.step() is not :filed(512) {}
  }

  match driver.row(512) {
    :fresh(echoes) => Console.print("to starboard: {echoes[..5].map(echo => Int(echo))}")
    :stale(_) => Console.print("nothing is known to starboard")
  }
}
```

It prints:

```text
to starboard: [0, 0, 0, 196, 0]
```

| Call | What it does |
|-|-|
| `Driver(serial_number, config)` | Makes a driver that's off. Give each boat its own number. config.stet has the settings, whose defaults give 2048 bearings of 1024 cells, at a byte each. **Set the ratings from your scanner's data sheet.** |
| `set_mode(mode)` | Chooses `:off`, `:standby` (warm, with the antenna stopped) or `:transmit`. It takes effect on the next step, so to shut down, set `:off` and step once more. |
| `set_width(ns)` | Sets the pulse width, from 1 to 1000 ns. It starts at 100. |
| `set_bow_offset(offset)` | Corrects for a scanner that's mounted askew, from the next step on, and `driver.bow_offset` reads it back. It fails with `BadOffset` if it's negative or past the last bearing, and the old one then stays. See "The bow offset". |
| `set_quiet_sectors(sectors)` | Replaces the quiet sectors, from the next step on. It fails with `BadSectors` if there are more than eight, or a bearing is outside the picture, and the old ones then stay. See "Quiet sectors". |
| `is_quiet(bearing)` | Returns whether a bearing is in a quiet sector, so that a display can shade it. |
| `step()` | Reads the scanner, and fires one pulse or pauses. Returns `:filed(bearing)` when that row is finished, even if it's stale, or else why there's no row. It fails if the scanner's clock goes back. |
| `row(bearing)` | Returns `:fresh(echoes)` or `:stale(echoes)`, as of the latest step. See "Stale rows". |

For a real scanner, write the four operations in scanner.stet. `fire` has to trigger at exactly the time that it's given, or not at all. With the default settings, **call `step` again within 230 µs of each pulse** (see "Getting every row"). A program that falls behind gets stale rows, and never an unsafe pulse.

The demo draws a river with and without the driver's filter, and with a quiet sector shaded, in a terminal 98 columns wide. The benchmark times a step.

    stet build demo/main.stet -o tmp/demo && tmp/demo
    stet build bench/main.stet -o tmp/bench && tmp/bench

On one x86-64 core, a step took about 65 ns with the defaults, and 540 ns with 4096 bearings of 8192 cells. Eight quiet sectors add about a fifth to the first figure. Pulses are at least 250 µs apart by default.

## Stale rows
A row is stale if any of it went unheard on the antenna's latest pass, whether through lost tuning, a missed pulse, a late step or a sector's margin. Steps that file nothing cost the rows that go by meanwhile, and also the last row filed before them and the first after. Those two keep whatever echoes were heard, and stay stale until they're filed on a later pass.

So a row can go stale on the step after it was reported. **Ask `row` whether it's fresh each time that you draw it.**

## Faint echoes
A pulse's echoes are used only if its tune level is at least `min_tune_level`, which is 128 by default. A level below 64 is refused when the Config is made. **It also has to be well above your scanner's noise,** which the driver can't know, or a deaf receiver will pass for one that hears open water.

A receiver that's a little out of tune weakens every echo, and one that falls below `min_echo` is dropped, though its row stays fresh. To survive any tuning that the driver accepts, an echo's strength when in tune has to be at least

    min_echo × peak / (min_tune_level - noise)

Here `peak` is the tune level when exactly in tune, without noise, and `noise` is the most that noise adds to it. That takes echoes to fade in step with the tune level. The simulated scanner has a peak of 240 and noise of 15, so **with the defaults, a strength of 60 is enough,** and the least is 51. With a `min_tune_level` of 64, it's 118. A fainter echo can vanish with no warning until the tuner has caught up.

## Getting every row
Two times decide whether the picture is whole.
- The **gap** between pulses is `spacing`, or the pulse's rest if that's longer. The rest is the width times `window / (pulse_time_limit - 1 µs)`, with the ratio rounded up, and the answer rounded up to a microsecond. By default, the gap is 250 µs for widths up to 247 ns, and grows to 1011 µs at 1000 ns. Staggering adds up to 60 µs.
- The **delay** is the longest time from a pulse to the next step's reading. It includes the time that `fire` spends listening, as well as your own work.

Once the radar is scanning, and while nothing fails, every step files a row and every row stays fresh if all of these limits hold. That leaves out any quiet sectors, their margins, and the rows that it takes to catch up with drift within a sector.

| Limit | If it isn't met |
|-|-|
| delay ≤ gap - `lead_time` | An uneven delay spoils the stagger, so steps report `:gathering`. A random delay of up to 1 ms leaves most rows stale. Raise `spacing`, and check the next limit. |
| gap + 60 µs + delay ≤ the time to cross a bearing | **Bearings are skipped and go stale, though every step reports `:filed`.** Use fewer bearings, a shorter gap or a slower antenna. |
| 2 × (gap + 60 µs) + delay ≤ the time of `beam_ticks` ticks | Pulses point too far apart to be compared, so steps report `:gathering`. An uneven caller may still get rows, from pulses up to about twice `beam_ticks` apart, and those can miss a narrow echo. |
| That sum plus a tick's time ≤ `stall_after`, and plus a turn's time ≤ `slowest_turn` | Steps report `:stalled` or `:finding_bow`. |

A bearing is `ticks_per_turn / bearings` ticks wide, rounded down. If the antenna's speed varies, the limits have to hold at each speed. With the other settings at their defaults, they come to this:

| `spacing` | `bearings` | Width | Turn | Longest delay |
|-|-|-|-|-|
| 250 µs | 2048 | 100 ns | 2.5 s or 1.25 s | 230 µs |
| 250 µs | 2048 | 1000 ns | 2.5 s | 149 µs |
| 250 µs | 2048 | 1000 ns | 1.25 s | None will do, as a turn has only about 1,200 pulses |
| 250 µs | 1024 | 1000 ns | 1.25 s | 149 µs |
| 1020 µs | 2048 | 100 ns | 2.5 s | 140 µs |
| 1020 µs | 1024 | 100 ns | 2.5 s | 1000 µs |

Even with no delay, 2048 bearings need a turn of 2.2 s or more at 1000 ns, or a width of at most 544 ns with a 1.25 s turn. The driver isn't told the antenna's actual speed, so it can't refuse settings that break these limits.

Two things can cost a row even within them. A change of width that changes the gap may cost one step's `:filed`, and so the rows on each side of that step. A bow mark that comes early leaves stale any rows just before it that it cut off.

## The bow offset
A scanner's mark is seldom exactly in line with the keel. The **bow offset** is the bearing at which the antenna really points when the mark comes, in whole bearings clockwise from the bow. With 2048 bearings, a mark 6 degrees to starboard is 34, and one 2 degrees to port is 2037. Rows and quiet sectors are then both measured from the boat's real bow.

To find it:
1. With the radar scanning, steer so that a small, distant landmark is dead ahead, as sighted along the keel. Go by where the boat points, since a current can carry it another way.
2. Note the row at the middle of the landmark's echo, and take that from the offset, round the bow:

       driver.set_bow_offset((driver.bow_offset - drawn_at).floor_mod(driver.config.bearings))

   With the offset at 0, a landmark that's drawn in row 2014 gives 34, and one in row 11 gives 2037.
3. Nudge it until the landmark is in row 0. Raise the offset if the landmark is drawn to port, and lower it if it's to starboard.
4. Keep the number. It outlasts modes, stalls and a lost bow, but **a new driver's offset is 0,** so set it on each one before switching on.

It can be set in any mode, as often as you like, and costs no pulse, warm-up, bow or tuning. The next step turns the whole picture by the change, and each row stays as fresh as it was. **So redraw every row after that step,** if your display only copies the rows that are reported.

**The offset may be up to one bearing out,** as a trimmed one is when the mark comes partway through a bearing, and the quiet sectors still get no pulse. **One that's further out can let pulses into them.** So until it's trimmed, widen them on each side by the most that it could be out. If you chose their bearings from an askew picture, give them again from the real bow.

To try it, `Simulator(Model { mark_bearing: 34 })` is a scanner whose mark comes just as the antenna enters bearing 34. That's out of the Model's `bearings`, which is 2048 by default. Its scene is from the boat's real bow.

## Quiet sectors
The antenna turns through a quiet sector without firing, to spare a wheelhouse or a working deck. This one is the 60 degrees astern, with `Sector` imported beside `Driver`:

    driver.set_quiet_sectors([Sector { first: 853, last: 1194 }])

A sector runs clockwise from `first` to `last`, both included, and may cross the bow. Sectors may overlap, and can be set in any mode. They last until they're replaced, and `[]` clears them. **A new driver has none,** so set them again on one that takes over.

A pulse's **travel** is the ticks that the antenna would cover from the step's reading to the pulse, at one turn in `fastest_turn` (1 s by default), rounded up. Pulses are held as if each sector were **one bearing wider on each side,** to allow for the bow offset. So the step reports `:quiet` and fires nothing if its own bearing is quiet or next to a quiet one, or if any tick from `tick_slack` behind the count to `tick_slack` plus the travel ahead is on such a bearing, even in part. No row is filed in a sector, so its rows go stale as the antenna passes.

- **Allow for the beam's width yourself.** The driver only knows where the middle of the beam points. Widen each side of a sector by at least half of the beam's width, and allow for any side lobes.
- **The protection assumes** that the bow offset is at most one bearing out, that the antenna only turns clockwise, that it's never faster than `fastest_turn`, even for a moment, and that the count since the latest bow mark is right to within `tick_slack`. False or lost ticks beyond that aren't noticed until a mark is early or overdue, and pulses can go into a sector until then.
- **The check on speed is only a backstop.** While a sector is set and the latest whole turn took less than `fastest_turn`, steps report `:too_fast` and fire nothing. The turn is timed from the reading before one mark to the reading that shows the next. So that's up to a turn late, and misses a gust within a turn, or an excess that's smaller than those gaps between readings.
- **Drift isn't followed within a sector,** since the tuner needs pulses. It carries on from its old setting, and if the transmitter has moved too far by then, more rows are lost while steps report `:tuning`. That takes at most 200 pulses on the simulated scanner, as a jump in frequency does.

Apart from that, a caller within the limits above loses a sector's own rows, and a margin on each side:
- **Before it,** one row, then the rows that `tick_slack` and the travel reach, and the last one that's filed. The travel is longest for a gap + 60 µs.
- **After it,** one row, then the rows that go by in `tick_slack` ticks, and then in the time to gather three pulses. That's at most `spacing` + `lead_time` + gap + 120 µs + 2 × delay. The first row that's filed is lost too.

With the default settings, the most rows that are lost beside a sector are:

| Width | Turn | Delay | Before | After |
|-|-|-|-|-|
| 100 ns | 2.5 s | up to 230 µs | 5 | 4 |
| 100 ns | 1.25 s | up to 230 µs | 5 | 5 |
| 1000 ns | 2.5 s | up to 149 µs | 7 | 5 |

## What's proved
These hold for any readings, any settings and any order of calls, for one driver on a scanner that keeps the promises in scanner.stet. rules.stet and sweep.stet have the definitions.
- **Never cold.** A pulse is fired only in transmit mode, only if the driver has had the heater switched on for a whole `warm_up` before it, and only if no reading in that time showed a break in the heater.
- **Never stalled.** A pulse is fired only within `stall_after` of a motor tick, and within `slowest_turn` of a bow mark.
- **Within the limit.** The pulses in any `window`, wherever it starts, add up to at most `pulse_time_limit`, however the width is changed.
- **Never into a quiet sector.** No pulse is fired when the rule in "Quiet sectors" says to hold it, or while a sector is set and the latest turn was too fast. No row is filed on a quiet bearing. The pulses that are fired point outside every sector, so long as the antenna goes clockwise no faster than `fastest_turn`, the count is right to within `tick_slack`, and the bow offset is at most one bearing out.
- **Quiet only for cause.** A step reports `:quiet` or `:too_fast` only when the rule for it applies, the antenna is turning and the bow is known. If both apply, it reports `:too_fast`, and without sectors it reports neither.
- **The sectors are the caller's.** A list is refused just if it has more than eight, or a bearing outside the picture. Only an accepted list changes them, and `is_quiet` is true of their bearings and no others.
- **The offset is the caller's.** It starts at 0, and is refused just if it's negative or past the last bearing. Only an accepted one changes it. The next step turns the whole picture by the change, with each row's echoes and age, and loses neither the warm-up nor the bow for it.
- **On time.** A pulse has the width that was set. It's timed for a gap after the pulse before or `lead_time` after the step's reading, whichever is later, plus 0 to 60 µs.
- **Only agreed echoes, and all of them.** When a step files a row, each cell gets the weakest of the last three pulses' echoes at that distance, or 0 if that's below `min_echo`. A cell keeps a stronger echo only if that was filed there since the latest bow mark. No other row's echoes change.
- **No streaks from one steady radar.** A row is filed only if those three pulses were staggered, were within `beam_ticks` by their readings, and had a tune level of `min_tune_level` or more. Those are checked on every pulse. No steady radar can line up with three staggered pulses, if it fires at most 15,625 times a second, for at most 2 µs.
- **The row that the ticks give.** Nothing is fired without two bow marks a turn apart. A row's bearing is the one that the ticks since the latest mark give, plus the bow offset, round the bow. While a mark is late, it's the bearing before the offset. A false mark in a turn with the right number of ticks loses the bow, at once or at the next mark.
- **Stale unless filed.** Between bow marks, only filing a stale row can make it fresh. A row is fresh just when all of these hold:
  - The bow is known, and the readings show a mark within `slowest_turn`.
  - At least one pulse filed the row on the antenna's latest pass over it. Passes go by the ticks, and between marks the bearing that they give never goes back.
  - That pass first filed it at most `slowest_turn` ago.
  - In that pass, no step that filed it came just before or just after one that filed nothing.
- **Switching the motor off leaves no live picture.** Any step that leaves it off makes every row stale and forgets the bow. The motor is on just when the mode is `:transmit` and the warm-up is over, and the heater is on unless the mode is `:off`. A jam doesn't switch the motor off, so rows can stay fresh for up to `slowest_turn` after one.
- **A prompt caller's pulses are staggered.** That holds for any three steps running that fire at one width, with no delay over gap - `lead_time`. The third then files a row, if none of them reported `:tuning` or `:missed` and they were within `beam_ticks`.
- **No bearing is skipped** between two readings that are at most a bearing's ticks apart, if the bow mark is on time.
- **A failed clock stops everything.** Once a reading's time is earlier than the one before, the heater and motor are switched off, nothing more is fired and every row is stale.
- **The driver's own code doesn't panic,** given valid settings, memory for the picture, a width and a bearing that are in range, and fewer than 2^63 bow marks. A step doesn't allocate, which is checked with the benchmark's scanner.

**A fresh row with no echo isn't proved to be open water.** An echo that fewer than three pulses hit is dropped, and a faint one may be too (see "Faint echoes"). A caller who's late by much the same time on several steps running still files rows, from pulses that are further apart, and so can miss a wider echo. The row that the antenna is on shows only as much as it has swept.

The proofs stop at the `Scanner` port. They take its readings as true, and say nothing of how long the code takes to run. A heater that fails after a step's reading doesn't stop that step's pulse. False or lost ticks put rows on the wrong bearings until a mark is early or overdue, and false ones can hide a stall for up to `slowest_turn`. A Config's settings are checked at run time, when it's made.

## What's only tested
- That the radar does start firing, and recovers after faults.
- That the rule on stale rows is enough: after jumps in frequency, missed pulses, single late steps, changes of width and sectors, every fresh row that the antenna has left shows each buoy in it that's three pulses wide.
- That an echo as strong as "Faint echoes" asks for survives a jump in frequency, on the simulated scanner.
- That the limits in "Getting every row" together give a whole picture. Uneven callers are tried on each row of its table of delays, and on generated settings that only just meet the limits.
- That a sector costs no more than its margins, on each row of their table and on the same generated settings, and that a held step keeps the tuning.
- That a change of offset costs no pulse or tuning, and that the steps in "The bow offset" find the right one.
- That the bearing which the ticks and the right offset give is where the simulated antenna really points, and that the stale rows are those it really passed.
- That the tuner finds the transmitter, follows its drift, and accepts a pulse that's in tune. It moves one step in 16 pulses, or about 220 a second by default, and a faster drift costs rows while it searches again. After a jump in frequency, rows are filed again within 200 pulses of the jump, or of the end of the latest sector if that's later. That's on the simulated scanner with its default drift and the default spacing. A second jump during the search can cost a few more.

The simulator also checks the first three rules at run time, and panics if a pulse breaks one. Nothing has been tried on real hardware. A foreign radar whose pulses are longer than 2 µs can leave streaks. Two or more foreign radars, or one that staggers its own pulses, can agree by chance and leave a speck. Even one steady radar can widen a real barge by a pulse or two, if its pulses come at the barge's distance.
