# Notes

## Open questions
- **May a change of width cost a row?** One that changes the gap costs a step's `:filed`, and a buoy that just three pulses hit could be lost with it. So the rows on each side of that step go stale, by rule 5, and rule 7 is taken to be about a steady width.
- **Is a row partly unheard if its steps were all late, but still filed?** That takes several steps running that are late by much the same time. The row stays fresh, since only steps that file nothing may cost a row. It's treated as a lower pulse rate, so an echo that's narrower than three of those pulses can be missed.

## Rules that must always hold
1. The transmitter never fires while it's cold.
2. The transmitter never fires while the antenna is stalled.
3. The total pulse time in any window stays within its limit, wherever the window starts.
4. An echo is shown only if consecutive pulses agree on its distance, so another boat's radar leaves no streak, if its pulses are at most 2 µs long.
5. A bearing that wasn't swept is marked stale, and so is a row that went partly unheard on the antenna's latest pass. Old echoes, or a deaf receiver's silence, are never passed off as the river.
6. With the right bow offset, a barge is shown at its true bearing from the boat's real bow and at its true distance, and its row is finished before the next pulse.
7. While nothing fails, a caller that keeps within the limits in README.md gets every row, apart from the quiet sectors, their margins, and those that it takes to catch up with drift within a sector.
8. No pulse is fired while the antenna points into a quiet sector, at any width and however late the caller is, so long as it never turns faster than `fastest_turn`, the bow offset is at most one bearing out, and its count is right to within `tick_slack`.

## Other rules
- A new driver always waits a whole warm-up, and so does any break in the heater, however short. Switching off counts as a break, whatever the heater's sensor says. A new driver knows nothing of an earlier one's pulses.
- The motor runs only in transmit mode, once the transmitter is warm.
- Firing needs two bow marks that are a turn apart, give or take `tick_slack`. A mark that's early, late or missing by the tick count, a count that goes back, or any stop of the motor (for standby, switching off or a break in the heater), makes every row stale and starts that again.
- After `slowest_turn` with no bow mark, nothing is fired and every row is stale until a mark comes that fits. A mark is timed from the reading before it, so a long gap between readings can cause that too.
- A row is stale once the antenna has passed its bearing without filing it, or once it's older than `slowest_turn`. Until the antenna has filed a row or passed it, the row is judged by the pass before.
- Steps that file nothing, for any reason, always cost the last row filed before them and the first after. That includes the first row after the start, and the one step that a change of width can cost.
- A gap of more than `stall_after` between two readings counts as a stall, even if there were ticks in it.
- Wide pulses are spaced further apart to keep within the limit. They're never narrowed or sent in bursts. A missed pulse counts towards the limit.
- Three pulses have to agree, since with two, a radar whose period equals one of our gaps would get through. Another boat with this driver still leaves about three specks a turn.
- If several pulses fall on one bearing, each leaves a finished row, with the strongest agreed echo at each distance so far in that pass. So a bearing may be reported several times running.
- An echo's strength is the weakest of the three pulses', and it's dropped if that's below `min_echo`.
- The tuner searches the whole band at the start, and again after a round of 16 pulses that are all below `min_tune_level`. No row is filed during a search. One that a quiet sector has interrupted stops as soon as it's past a peak of at least that level. A jump that leaves the transmitter barely heard is climbed instead, and a climb that has lost pulses for ten rounds running takes one double step. On the simulated scanner, with its default drift and the default spacing, rows are filed again within 200 pulses of any jump inside the band, or of the end of the latest sector if that's later.
- Settings that break a rule in config.stet, such as a `min_tune_level` below 64, are refused where the Config is made. The compiler gives the reason if it can see the value, and otherwise the program panics with "not a valid Config". Others that can't work, such as a `slowest_turn` that's shorter than a real turn, are accepted and give stale rows. The exception is a `min_tune_level` within a scanner's noise, which the user has to avoid.

### The bow offset
- It's the bearing at which the antenna really points when the mark comes. A step's bearing is the one that its ticks since the mark give, plus the offset, round the bow. So while a mark is late, it's the bearing before the offset.
- It starts at 0, can be set in any mode, and applies from the next step on. Nothing else changes it. One that's negative or past the last bearing is refused, and the old one stays.
- The step after a change turns the whole picture by the difference, and each row keeps its echoes, its age and whether it's fresh. A change costs no pulse, warm-up, bow or tuning.

### Quiet sectors
- A sector runs clockwise from its first bearing to its last, both included. Up to eight replace the earlier ones from the next step on, and nothing else changes them. More than eight, or a bearing outside the picture (a negative one too), is refused, and the old ones stay.
- Sectors are measured from the boat's bow, like the rows, and a change of offset doesn't renumber them. A tick's bearing includes the offset.
- A tick that straddles two bearings is on both. That happens only when `bearings` doesn't divide `ticks_per_turn`.
- Pulses are held as if each sector were one bearing wider on each side, whatever the offset. So one is held just when such a sector has the step's own bearing, or any of the ticks from `tick_slack` behind the count to `tick_slack` plus the travel ahead of it, round the bow. The travel is the ticks from the reading to the pulse at `fastest_turn`, rounded up.
- A turn is timed from the reading before one mark to the reading that shows the next, with or without sectors. While the latest is shorter than `fastest_turn` and any sector is set, nothing is fired.
- The reasons for not firing come in this order: off, warming up, standby, stalled, finding the bow, too fast, quiet. The last two pause like the others, use no pulse time, and keep the motor, warm-up, bow and tuning.
- No row is filed on a quiet bearing. Setting or clearing a sector makes no row fresh or stale by itself.
- With no sectors, `fastest_turn` has no effect. It isn't checked against any other setting.

### Limits that the owner has accepted
- The scanner's ratings are settings, whose defaults suit a small river radar. The user has to set them from the data sheet.
- Firing stops within `stall_after` of the last tick. If ticks keep coming while the antenna stands still, only the missing bow mark shows it, within `slowest_turn`. By default, that's about 70 pulses after a plain jam, and 14,000 with false ticks. Until then, rows are filed where the ticks say.
- The tick count is taken never to go back while the antenna turns well, so one tick back costs up to two turns of picture.
- The transmitter is taken to stay warm for a gap and 60 µs after its heater fails, which is at most 1.1 ms by default. One that doesn't needs an interlock in `fire`.
- If pulses are too far apart for the antenna's speed, skipped bearings go stale while `step` still reports `:filed`. Such settings aren't refused.
- `beam_ticks` is judged at the readings before the pulses. Past README.md's limit, pulses 7 ticks apart can be compared under a setting of 4.
- An echo that fewer than three pulses hit is shown as open water. At 1000 ns, that can be a buoy two bearings wide.
- An echo that's fainter than README.md's "Faint echoes" asks for can vanish from fresh rows while the receiver is a little out of tune.
- Ticks that are gained or lost beyond `tick_slack` put echoes on the wrong bearings, in fresh rows, and pulses into a sector, until a mark is early or overdue.
- A jammed antenna's rows can stay fresh for up to `slowest_turn`, and until then only the status says `:stalled`.
- Drift within a wide sector can cost rows beyond its margins. They're stale.
- A second jump in frequency, during the tuner's search, can cost rows for more than 200 pulses.
- A foreign radar whose pulses are longer than 2 µs can leave streaks.
- Two boats that share a serial number can fall into step, and draw a ring.
- Changing between widths with different gaps on every pulse files almost no rows.
- A bow mark that bounces stops the firing for a whole turn.
