# Notes

## Open questions
- **How many pulses have to agree?** SPEC.md says "consecutive pulses". The driver asks for three. With two, a radar whose period equals one of our gaps still gets through, however the gaps vary. With three, another boat with this driver still leaves about three specks a turn. A fourth pulse would cut that, but needs a target to stay in the beam longer.
- **What are the scanner's ratings?** SPEC.md gives no numbers, so each is a setting, with a default that suits a small river radar. Check them against the real scanner's data sheet.
- **How soon is a stall known?** The driver stops firing within `stall_after` of the last tick. If ticks keep coming while the antenna stands still, as with a snapped belt or a chattering sensor, only the missing bow mark shows it, and that takes up to `slowest_turn`. By default, that's about 70 pulses after a plain jam, and 14,000 with false ticks. Fewer would take lower settings, or a sensor on the antenna itself. Until then, rows are filed where the ticks say. They all go stale when the mark is overdue or fails to fit.
- **Can the real tick count go back while the antenna turns well?** The driver assumes not, so one tick back costs up to two turns of picture. Allowing a little would have to keep a jammed antenna's rocking from counting as movement.
- **Does the transmitter stay warm for one gap after its heater fails?** The driver assumes so, since it reads the heater up to a gap and 60 µs before a pulse, which is at most 1.1 ms by default. If not, `fire` needs an interlock.
- **What if several pulses fall on one bearing?** Each leaves a finished row, with the strongest agreed echo at each distance so far in that pass. So a bearing may be reported several times running.
- **Is it enough for skipped bearings to go stale?** If pulses are too far apart for the antenna's speed, `step` still reports `:filed`, and only `row` shows the loss. The driver isn't told that speed, so it doesn't refuse such settings. README.md gives the limits.
- **Should `beam_ticks` be judged at the pulses themselves?** It's judged at the readings before them, so past README.md's limit, pulses 7 ticks apart can be compared under a setting of 4. Estimating the angles from the antenna's speed would close that, but would tighten the limit for every caller.

## Rules that must always hold
1. The transmitter never fires while it's cold.
2. The transmitter never fires while the antenna is stalled.
3. The total pulse time in any window stays within its limit, wherever the window starts.
4. An echo is shown only if consecutive pulses agree on its distance, so another boat's radar leaves no streak.
5. A bearing that wasn't swept is marked stale. Old echoes, or a deaf receiver's silence, are never passed off as the river.
6. A barge is shown at its true bearing and distance, and its row is finished before the next pulse.
7. While nothing fails, a caller that keeps within the limits in README.md gets every row.

## Other rules
- A new driver always waits a whole warm-up, and so does any break in the heater, however short. Switching off counts as a break, whatever the heater's sensor says. A new driver knows nothing of an earlier one's pulses.
- The motor runs only in transmit mode, once the transmitter is warm.
- Firing needs two bow marks that are a turn apart, give or take `tick_slack`. A mark that's early, late or missing by the tick count, a count that goes back, or any stop of the motor (for standby, switching off or a break in the heater), makes every row stale and starts that again.
- After `slowest_turn` with no bow mark, nothing is fired and every row is stale until a mark comes that fits. A mark is timed from the reading before it, so a long gap between readings can cause that too.
- A row is stale once the antenna has passed its bearing without filing it, or once it's older than `slowest_turn`.
- A gap of more than `stall_after` between two readings counts as a stall, even if there were ticks in it.
- Wide pulses are spaced further apart to keep within the limit. They're never narrowed or sent in bursts. A missed pulse counts towards the limit.
- An echo's strength is the weakest of the three pulses', and it's dropped if that's below `min_echo`.
- The tuner searches the whole band at the start, and again after a round of 16 pulses that are all below `min_tune_level`. No row is filed during a search. A jump that leaves the transmitter barely heard is climbed instead, which can cost rows for about 190 pulses.
- Settings that break a rule in config.stet panic where the Config is made, with the reason. Others that can't work, such as a `slowest_turn` that's shorter than a real turn, are accepted and give stale rows.
