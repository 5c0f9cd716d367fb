# Reviews

## 2027-01-08, after the bow offset (fb3df4b)
One bug was found, which needs rows much wider than the default. Settings are the defaults, on `Simulator()` with serial number 4711, unless a case says otherwise.

### What was tried
All of it ran in a built program that imports the package.
- README.md's example, the demo and the benchmark.
- Barges at known bearings, on and across the bow, with marks at 34, 1024, 2037 and 2047, both extremes of pulse width and a foreign radar. Offsets and sectors at the ends of Int were refused.
- 48 million pulses on 3,000 random settings, from a scanner of my own with gusts and jams, and a caller that runs late and changes the mode, width, sectors and offset. No pulse went into a sector or came from a stalled antenna, no row was filed further from the antenna than a tick allows, and nothing panicked.
- Jumps in frequency, late callers and sectors that cover only part of a row, and the gaps that README.md names, as below.

### Bug: a row that was mostly unheard is fresh, and shows a barge as open water
- **Input.** Use `Config { bearings: 128 }`, and a scene of 2048 rows with an echo of 200 in cell 3 of rows 513 to 530, which is a barge 3 degrees wide. Transmit until 100 s, and step until the first `:filed(32)` after that. Set `frequency_shift = 150`, and step for 1 s more.
- **The right answer.** Rows 32 and 33, where the barge is, are stale, since the receiver was deaf while the beam crossed it. Rule 5 in NOTES.md says that a deaf receiver's silence is never passed off as the river.
- **What it did.** 86 steps reported `:tuning`. Afterwards **all 128 rows were fresh, and none showed the barge.** It came back in rows 32 and 33 on the next turn. With 64 bearings, it vanishes in the same way. With 2048, the unheard rows are stale, as they should be.
- **It can also last, with no fault at all.** Use 360 bearings, and a scene of 3600 rows with a buoy in rows 1495 to 1499. Row 149 shows it. Set the quiet sector 150 to 210, and row 149 is fresh and empty on every turn, though it isn't quiet and no pulse is sent at the buoy.

### For the owner to decide
1. **With wide rows, a trimmed offset can still let pulses into a quiet sector.** An offset is a whole bearing, and what it leaves over can be more than all of `tick_slack`. Take 360 bearings, `Model { mark_bearing: 41 }` (7.2 degrees) and the sector 150 to 210. README.md's way of trimming gives the offset 8, and 11 pulses a turn then go into the sector's edge. Even the nearest offset let in up to 2 a turn at 360 bearings, and 26 at 128. None went in at 512 or more. Should the driver allow for this, or is it enough that README.md tells the user to?
2. **Ordinary drift costs rows beyond a wide sector's margins,** which rule 7 doesn't allow for, though README.md warns of it. With 1000 ns pulses and the sector 171 to 1876 (all but 60 degrees ahead), 15 turns of 49 lost more than the margins, and the worst lost 96 of the 342 open rows. At 100 ns, the worst lost 11. Sectors of up to 240 degrees lost only their margins. The lost rows are marked stale.
3. **An echo that's narrower than three pulses is shown as open water,** by a caller that's within every limit. At 1000 ns, a buoy two bearings wide was missing from an all-fresh picture on 41 turns of 50. One that's three wide was always shown. The simulator's beam has no width, so a real scanner should do better.
4. **Miscounted ticks put pulses into a sector until the next mark,** as README.md says. Gaining or losing 100 ticks at row 100 put about 208 pulses into the sector 853 to 1194.
5. **A jammed antenna's picture stays fresh for seconds.** No row went stale for 1.5 s after a jam, and the last did at 4 s. Only the status says `:stalled`.
6. **A second jump in frequency, during the tuner's search, can cost rows for more than 200 pulses.** At 94 s, set `frequency_shift` to -230, and 28 steps later to -200. Rows start again 167 pulses after that, but some are lost until pulse 210, and the project's own tests count to the last that's lost. The worst of 100,000 such cases was 223, and in each a first row came within 200.
