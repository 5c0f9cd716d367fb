# Notes

## Open questions
There are none.

## Rules that must always hold
1. The transmitter never fires while it's cold.
2. The transmitter never fires while the antenna is stalled.
3. The total pulse time in any window stays within its limit, wherever the window starts.
4. An echo is shown only if consecutive pulses agree on its distance, so another boat's radar leaves no streak, if its pulses are at most 2 µs long.
5. A bearing that wasn't swept is marked stale, and so is a row that went partly unheard on the antenna's latest pass. Old echoes, or a deaf receiver's silence, are never passed off as the river. Late steps that still file only lower the pulse rate, and leave their rows fresh.
6. With the right bow offset, a barge is shown at its true bearing from the boat's real bow and at its true distance, and its row is finished before the next pulse.
7. While nothing fails, a caller that keeps within the limits in README.md gets every row, apart from the quiet sectors, their margins, and those that it takes to catch up with drift within a sector. A change of width may cost the row on each side of its lost step.
8. No pulse is fired while the antenna points into a quiet sector, at any width and however late the caller is, so long as it never turns faster than `fastest_turn`, the bow offset is at most one bearing out, and its count is right to within `tick_slack`.

## Other rules
These are the ones that neither SPEC.md nor README.md gives. The owner has accepted the limits here, and those in README.md.

### Firing
- The reasons for not firing come in this order: off, warming up, standby, stalled, finding the bow, too fast, quiet. Each step that doesn't fire pauses for `spacing`, and uses no pulse time. The last two keep the motor, the warm-up, the bow and the tuning.
- A new driver waits a whole warm-up, and knows nothing of an earlier one's pulses. Switching off counts as a break in the heater, whatever its sensor says.
- By default, about 70 pulses are fired after a plain jam, and 14,000 if false ticks keep coming. Until then, rows are filed where the ticks say.
- Wide pulses are never narrowed or sent in bursts. A missed pulse counts towards the limit on pulse time.

### Following the antenna
- The bow is lost at a mark that's early, late or missing by more than `tick_slack`, and at a count that goes back. Every row is then stale, until two marks have come a turn apart and it's filed again. So a mark that bounces stops the firing for a whole turn, and one tick back costs up to two turns of picture.
- A tick or a mark is timed from the reading before it. So a gap of more than `stall_after` between two readings counts as a stall, even if there were ticks in it, and a long gap can make a mark seem overdue.
- After `slowest_turn` with no mark, one that fits the count is enough to start firing again.
- Turns are timed with or without sectors, but `fastest_turn` has no effect without them.

### Rows
- If several pulses fall on one bearing, each leaves a finished row, so a bearing may be reported several times running.
- Until the antenna has filed a row or passed it, the row is judged by the pass before. The first row after the start counts as partly unheard.
- Three pulses have to agree, since with two, a radar whose period equals one of our gaps would get through. Another boat with this driver still leaves about three specks a turn.
- Changing between widths with different gaps on every pulse files almost no rows.
- Setting or clearing a sector makes no row fresh or stale by itself, and a change of offset doesn't renumber the sectors.

### Tuning
- The tuner searches the whole band at the start, and again after a round of 16 pulses that are all below `min_tune_level`. No row is filed during a search. One that a quiet sector has interrupted stops as soon as it's past a peak of at least that level.
- A jump that leaves the transmitter barely heard is climbed instead. A climb that has lost pulses for ten rounds running takes one double step.

### Settings
- Settings that break a rule in config.stet are refused where the Config is made. The compiler gives the reason if it can see the value, and otherwise the program panics with "not a valid Config".
- Others that can't work, such as a `slowest_turn` that's shorter than a real turn, are accepted and give stale rows. `fastest_turn` isn't checked against any other setting.
