# Reviews

## 2027-01-08, at ada0612
Tried on the built program, with simulated logs:
- The 23 given cases, which pass.
- 500 noisy sessions with known turns, sampled every 0.1 to 5 seconds. Of 3,000 turns, one narrow gybe was missed.
- 1,500 wild logs, with and without `--recovery`. None crashed, and the list and the comparison had the same number of turns.
- Odd options, names, headers, times and line ends; logs that were cut short, doubled or linked; and the CSV piped back in.
- A day at 10 Hz, and two hours at 100 Hz. Each took 0.3 seconds.
- Slow recoveries, waves, shifts, and the gaps that README.md and NOTES.md name.

### Bugs, worst first
**1. A tack made before the last one's speed is back can be ranked, at half its real loss.**
This log has two tacks that are steered alike, `g` seconds apart, in a boat that needs 61 seconds to regain its speed:

    awk -v g=55 'BEGIN { print "time,hdg,bsp,twd,tws"; h = 45; v = 6
      for (t = 0; t < 400; t++) {
        d = (t > 60 && t <= 70) - (t > 70 + g && t <= 80 + g)
        h += 9 * d; v = d ? v * 0.95 : v + (6 - v) / 30
        printf "%d,%d,%.2f,90,8\n", t, h, v } }' | tmp/main -

- Right: both are back to back, with no figure. When the second starts, the boat has 5.63 of its 6 knots and is
  still gaining, so the second cuts off the first's recovery. SPEC.md sets such turns apart.
- The program ranks the second at 10.1m. It gives the first "speed not regained", and ends its recovery after
  27 seconds, at 5.04 knots. NOTES.md allows that only if the speed isn't back in 90 seconds and the boat settled,
  and neither is so. With more room between them, the second is back to back again:

  | `g` | First tack | Second tack |
  |-|-|-|
  | 45 | back to back | back to back |
  | 55 | speed not regained | **ranked, 10.1m** |
  | 70 | ranked, 22.7m | back to back |
  | 200 | ranked, 22.7m | ranked, 22.6m |

- It reaches the verdicts. With 12 such tacks in each of two logs, one every 70 seconds and one every 180, `--by log`
  makes the first the benchmark at 10.8m, and calls the second "clearly worse" at 22.5m.

**2. A yaw on a run is listed as a completed gybe if it's beside a gap or either end of the log.**
This is the waves of the sixth case in examples.jsonl, with 7 rows missing:

    awk 'BEGIN { print "time,hdg,bsp,twd,tws"; split("172 179 182 179 172 165 162 165", h)
      for (t = 0; t < 200; t++) if (t < 74 || t > 80) print t "," h[t % 8 + 1] ",8,0,12" }' | tmp/main -

- Right: no turns, as with no gap. NOTES.md says that a gybe so near dead downwind has to change sides by the mean
  heading over 10 seconds, and by that the boat is always on port.
- The program lists a completed gybe of 20° from starboard, at time 82. It has no figure, but it makes a real gybe
  at time 110 back to back. Dropping just the first row of that case also gives a gybe.

**3. README.md understates how far a wind shift moves a figure with `--recovery`.**
Take a *standard tack*, at 1 Hz in a wind from 90°: the heading goes from 45° to 135° between times 60 and 70, as the
speed falls from 8 knots to 4, and the speed is back to 8 at time 90. Shift the wind just after the recovery ends.

- README.md says "about a meter for each degree", whatever the options.
- The program moves the figure by 2 m a degree with `--recovery 40`, and by 4.5 m with 90. It follows the tickets'
  formula, so the next commit corrects README.md, and the rule is left to the owner.

  | `--recovery` | −10° | −3° | No shift | +3° | +10° |
  |-|-|-|-|-|-|
  | 0 | 25.4m | 18.7m | 15.8m | 12.9m | 6.0m |
  | 40 | 36.2m | 22.0m | 15.9m | 9.8m | −4.5m |
  | 90 | 60.4m | 29.3m | 15.9m | 2.6m | −28.6m |

### For the owner to decide
These follow the written rules, or fall where there are none, but could mislead a coach.
- **Is 10° still the right limit for a shift with `--recovery`?** See the table above. At 40 seconds, a 3° shift is
  worth as much as the 6 m between the two tacks in the ticket that asked for the option.
- **The wind after a turn can be one reading, and needn't be steady.** End the standard tack's log at time 110 with
  one wind of 98°, and `--recovery 40` ranks it at −1.2m. With no option, winds of 0° at times 95 to 97 give 25.4m.
- **Passing north can still count as a turn, if the logger takes plain means.** README.md allows it, but SPEC.md says never.
  A tack logged at 1 Hz as 315, 330, 345, 317, 15, 30, 45 in a north wind becomes an aborted tack and a back-to-back
  one, with no warning. The wrong turns were listed for 114 of 500 such sessions, each with six turns through north.
  With a running mean of 9 or 10 seconds, going from 358° to 2° is listed as a gybe and a tack.
- **Spikes in speed aren't left out.** One reading of 40 knots at time 75 takes the standard tack from 15.8m to 3.0m.
  One wind speed of 99.9 among readings of 12 moves it up a band.
- **A late dip isn't charged.** A gybe whose speed starts falling from 8 knots to 5 five seconds after the turning is
  ranked as a gain of 2.9m, with a Lowest of 8.00. With `--recovery 30` it loses 9.1m.
- **Waves on a square run are gybes.** Ten minutes at 179° to the wind, yawing 12° each way every 8 seconds, lists 149
  completed gybes. But a real gybe from 168° to 192° in 10 seconds isn't listed.
- **Two exports of one day can count twice.** examples/practice.csv, with a copy that has its speeds to a tenth, gives
  14 turns and no warning.
- **Some columns are misread with no warning.** A `twa` with no sign, or positive to port, gives "0 turns". Times in
  a spreadsheet's days are read as seconds. If there's both `speed` and `bsp`, `speed` is used, though it may be the GPS's.
- **The open question in NOTES.md.** Two standard tacks with 50 seconds between them are both ranked, but with
  `--recovery 60` neither has a figure.
