# Reviews
These describe the driver as it was at each review. Their bugs have since been fixed, and NOTES.md lists the gaps that remain, as limits that the owner has accepted.

## 2027-01-08, after the bow offset (fb3df4b)
One bug was found, which needs rows much wider than the default. Settings are the defaults, on `Simulator()` with serial number 4711, unless a case says otherwise.

### What was tried
All of it ran in a built program that imports the package.
- README.md's example, the demo and the benchmark.
- Barges at known bearings, on and across the bow, with marks at 34, 1024, 2037 and 2047, both extremes of pulse width and a foreign radar. Offsets and sectors at the ends of Int were refused.
- 48 million pulses on 3,000 random settings, from a scanner of my own with gusts and jams, and a caller that runs late and changes the mode, width, sectors and offset. No pulse went into a sector or came from a stalled antenna, no row was filed further from the antenna than a tick allows, and nothing panicked.
- Jumps in frequency, late callers and sectors that cover only part of a row, and the gaps that README.md names, as below.

### Bug: a row that was mostly unheard is fresh, and shows a barge as open water
- **Input.** Use `Config { bearings: 128 }`, and a scene of 2048 rows with an echo of 200 in cell 3 of rows 513 to 530, which is a barge 3 degrees wide. Transmit until 100 s, and step until the first `:filed(32)` after that. Set `frequency_shift = 150`, and step for 1 s more.
- **The right answer.** Rows 32 and 33, where the barge is, are stale, since the receiver was deaf while the beam crossed it. Rule 5 in NOTES.md says that a deaf receiver's silence is never passed off as the river.
- **What it did.** 86 steps reported `:tuning`. Afterwards **all 128 rows were fresh, and none showed the barge.** It came back in rows 32 and 33 on the next turn. With 64 bearings, it vanishes in the same way. With 2048, the unheard rows are stale, as they should be.
- **It can also last, with no fault at all.** Use 360 bearings, and a scene of 3600 rows with a buoy in rows 1495 to 1499. Row 149 shows it. Set the quiet sector 150 to 210, and row 149 is fresh and empty on every turn, though it isn't quiet and no pulse is sent at the buoy.

### For the owner to decide
1. **With wide rows, a trimmed offset can still let pulses into a quiet sector.** An offset is a whole bearing, and what it leaves over can be more than all of `tick_slack`. Take 360 bearings, `Model { mark_bearing: 41 }` (7.2 degrees) and the sector 150 to 210. README.md's way of trimming gives the offset 8, and 11 pulses a turn then go into the sector's edge. Even the nearest offset let in up to 2 a turn at 360 bearings, and 26 at 128. None went in at 512 or more. Should the driver allow for this, or is it enough that README.md tells the user to?
2. **Ordinary drift costs rows beyond a wide sector's margins,** which rule 7 doesn't allow for, though README.md warns of it. With 1000 ns pulses and the sector 171 to 1876 (all but 60 degrees ahead), 15 turns of 49 lost more than the margins, and the worst lost 96 of the 342 open rows. At 100 ns, the worst lost 11. Sectors of up to 240 degrees lost only their margins. The lost rows are marked stale.
3. **An echo that's narrower than three pulses is shown as open water,** by a caller that's within every limit. At 1000 ns, a buoy two bearings wide was missing from an all-fresh picture on 41 turns of 50. One that's three wide was always shown. The simulator's beam has no width, so a real scanner should do better.
4. **Miscounted ticks put pulses into a sector until the next mark,** as README.md says. Gaining or losing 100 ticks at row 100 put about 208 pulses into the sector 853 to 1194.
5. **A jammed antenna's picture stays fresh for seconds.** No row went stale for 1.5 s after a jam, and the last did at 4 s. Only the status says `:stalled`.
6. **A second jump in frequency, during the tuner's search, can cost rows for more than 200 pulses.** At 94 s, set `frequency_shift` to -230, and 28 steps later to -200. Rows start again 167 pulses after that, but some are lost until pulse 210, and the project's own tests count to the last that's lost. The worst of 100,000 such cases was 223, and in each a first row came within 200.

## 2027-01-08, a second look (73895cf)
One small bug is new. The bug above is still open, and turns out not to need wide rows. Settings are again the defaults, on `Simulator()` with serial number 4711, unless a case says otherwise.

### What was tried
All of it ran in built programs that import the package. Apart from the cases below, nothing went wrong.
- 3.6 million single jumps in frequency, to anywhere in the band and to the edge of the receiver's hearing, at 100 and 1000 ns. In the 2.6 million with no sector, no row was lost after pulse 193.
- Two boats with this driver, on neighboring and extreme serial numbers. They lined up two or three times a turn, as NOTES.md says. Ten steady radars with 1 µs pulses left specks in 6 rows a turn, and no streak.
- The ticket's barge on 500 to 520 and its change of offset under way, on 200 serial numbers, and catching both refusals from outside the package.
- Odd row lengths from 1 cell up to 2^20, 2^20 bearings, a clock that's ten years old, three hours of scanning, and a pause as long as a whole wrap of the tick count.
- Faint echoes, low values of `min_tune_level`, a bouncing mark and a new width on every pulse, and the gaps in README.md that the first review left.

### More on the open bug: it happens with 2048 bearings too
- **Input.** Use a scene of 2048 rows with an echo of 200 in cell 3 of row 850, which is a buoy that fills the row. Set README.md's sector, 853 to 1194, and transmit. From 100 s, read the picture every 2.5 s.
- **The right answer.** Row 850 shows the buoy, as it does on 50 turns of 50 without the sector, or else it's stale (rule 5).
- **What it did.** On 41 turns of 50, **row 850 was fresh and empty,** and no row showed the buoy.
- **One late step does the same, with no sector.** Put the buoy in row 500, and let 500 µs pass just after each turn's first `:filed(500)`. On 50 turns of 50, all 2048 rows were fresh and none showed it. README.md says that a program that falls behind gets stale rows.

### Bug: with a quiet sector, one jump in frequency can cost more than 200 pulses
- **Input.** Set the width to 1000 and the sector 853 to 1194. Transmit until 115 s, and step until the first `:filed(755)` after that. Set `frequency_shift = 27`, and count `pulse_count` until a step files a row.
- **The right answer.** At most 200. NOTES.md and README.md promise that after any jump inside the band, on the simulated scanner with its default drift and spacing, and neither leaves sectors out. Without the sector, it takes 120.
- **What it did.** The first row came at pulse 212, and was row 1282. Some were lost until pulse 229.
- **It's rare, and the lost rows are stale.** With that sector, 26 of 200,000 jumps near the edge of hearing took over 200 pulses to a first row, and the worst took 216. With the sector 683 to 1365, the worst took 277, or 218 at 100 ns.

### For the owner to decide
1. **A receiver that's a little out of tune drops faint echoes, and gives no sign.** Put a barge of strength 30 on rows 500 to 520, where `min_echo` is 24. It shows in all 21 rows. After 100 s, set `frequency_shift = 15` at `:filed(498)`. Every step files a row and every row stays fresh, but the whole barge is gone for that turn. With a jump of 20, one of strength 40 shrinks to 4 rows. Should rule 5 cover echoes this faint?
2. **A `min_tune_level` within the noise passes a deaf receiver off as open water.** NOTES.md says that settings which can't work give stale rows. With 0, a wall all round and a jump of 300 at 100 s, all 2048 rows were fresh and empty on each of the four turns that were watched. With 8, about 880 were. At 20 or more, none were.
3. **Miscounted ticks show a barge on the wrong bearing, in fresh rows,** as README.md says. Gaining 100 ticks at row 100 drew the barge on 500 to 520 in rows 550 to 570, which is 9 degrees out, for 1.8 s. Losing 100 drew it in rows 450 to 470.
4. **A foreign radar with long pulses does leave streaks.** Rule 4 promises none, and the proof stops at 2 µs. One with a period of 280 µs marked 5 rows a turn with 2.5 µs pulses, 35 with 10 µs and 439 with 40 µs, up to 20 of them running. With a period of 333 µs or 1 ms, it marked none.
5. **Two boats that share a serial number, such as the example's 4711, can fall into step.** Started 5 µs apart, they lined up on every pulse for 40 turns, which would draw a ring. Started 1 s apart, they didn't. README.md does say to give each boat its own.
6. **Two things blank the picture, though safely.** Changing between 100 and 1000 ns on every pulse, to watch two ranges at once, filed 1 row in 10,000 steps. A bow mark that bounces, and is seen again at the next reading, stops the firing for a whole turn.
