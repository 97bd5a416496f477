# Reviews

## 2027-01-08, at ada0612
Tried on the built program, with simulated logs:
- The 23 given cases, which pass.
- 500 noisy sessions with known turns, sampled every 0.1 to 5 seconds. Of 3,000 turns, one narrow gybe was missed.
- 1,500 wild logs, with and without `--recovery`. None crashed, and the list and the comparison had the same number of turns.
- Odd options, names, headers, times and line ends; logs that were cut short, doubled or linked; and the CSV piped back in.
- A day at 10 Hz, and two hours at 100 Hz. Each took 0.3 seconds.
- Slow recoveries, waves, shifts, and the gaps that README.md and NOTES.md name.

### Bugs, worst first
**1. A tack made before the last one's speed is back can be ranked, at half its real loss.**
This log has two tacks that are steered alike, `g` seconds apart, in a boat that needs 61 seconds to regain its speed:

    awk -v g=55 'BEGIN { print "time,hdg,bsp,twd,tws"; h = 45; v = 6
      for (t = 0; t < 400; t++) {
        d = (t > 60 && t <= 70) - (t > 70 + g && t <= 80 + g)
        h += 9 * d; v = d ? v * 0.95 : v + (6 - v) / 30
        printf "%d,%d,%.2f,90,8\n", t, h, v } }' | tmp/main -

- Right: both are back to back, with no figure. When the second starts, the boat has 5.63 of its 6 knots and is
  still gaining, so the second cuts off the first's recovery. SPEC.md sets such turns apart.
- The program ranks the second at 10.1m. It gives the first "speed not regained", and ends its recovery after
  27 seconds, at 5.04 knots. NOTES.md allows that only if the speed isn't back in 90 seconds and the boat settled,
  and neither is so. With more room between them, the second is back to back again:

  | `g` | First tack | Second tack |
  |-|-|-|
  | 45 | back to back | back to back |
  | 55 | speed not regained | **ranked, 10.1m** |
  | 70 | ranked, 22.7m | back to back |
  | 200 | ranked, 22.7m | ranked, 22.6m |

- It reaches the verdicts. With 12 such tacks in each of two logs, one every 70 seconds and one every 180, `--by log`
  makes the first the benchmark at 10.8m, and calls the second "clearly worse" at 22.5m.

**2. A yaw on a run is listed as a completed gybe if it's beside a gap or either end of the log.**
This is the waves of the sixth case in examples.jsonl, with 7 rows missing:

    awk 'BEGIN { print "time,hdg,bsp,twd,tws"; split("172 179 182 179 172 165 162 165", h)
      for (t = 0; t < 200; t++) if (t < 74 || t > 80) print t "," h[t % 8 + 1] ",8,0,12" }' | tmp/main -

- Right: no turns, as with no gap. NOTES.md says that a gybe so near dead downwind has to change sides by the mean
  heading over 10 seconds, and by that the boat is always on port.
- The program lists a completed gybe of 20° from starboard, at time 82. It has no figure, but it makes a real gybe
  at time 110 back to back. Dropping just the first row of that case also gives a gybe.

**3. README.md understates how far a wind shift moves a figure with `--recovery`.**
Take a *standard tack*, at 1 Hz in a wind from 90°: the heading goes from 45° to 135° between times 60 and 70, as the
speed falls from 8 knots to 4, and the speed is back to 8 at time 90. Shift the wind just after the recovery ends.

- README.md says "about a meter for each degree", whatever the options.
- The program moves the figure by 2 m a degree with `--recovery 40`, and by 4.5 m with 90. It follows the tickets'
  formula, so the next commit corrects README.md, and the rule is left to the owner.

  | `--recovery` | −10° | −3° | No shift | +3° | +10° |
  |-|-|-|-|-|-|
  | 0 | 25.4m | 18.7m | 15.8m | 12.9m | 6.0m |
  | 40 | 36.2m | 22.0m | 15.9m | 9.8m | −4.5m |
  | 90 | 60.4m | 29.3m | 15.9m | 2.6m | −28.6m |

### For the owner to decide
These follow the written rules, or fall where there are none, but could mislead a coach.
- **Is 10° still the right limit for a shift with `--recovery`?** See the table above. At 40 seconds, a 3° shift is
  worth as much as the 6 m between the two tacks in the ticket that asked for the option.
- **The wind after a turn can be one reading, and needn't be steady.** End the standard tack's log at time 110 with
  one wind of 98°, and `--recovery 40` ranks it at −1.2m. With no option, winds of 0° at times 95 to 97 give 25.4m.
- **Passing north can still count as a turn, if the logger takes plain means.** README.md allows it, but SPEC.md says never.
  A tack logged at 1 Hz as 315, 330, 345, 317, 15, 30, 45 in a north wind becomes an aborted tack and a back-to-back
  one, with no warning. The wrong turns were listed for 114 of 500 such sessions, each with six turns through north.
  With a running mean of 9 or 10 seconds, going from 358° to 2° is listed as a gybe and a tack.
- **Spikes in speed aren't left out.** One reading of 40 knots at time 75 takes the standard tack from 15.8m to 3.0m.
  One wind speed of 99.9 among readings of 12 moves it up a band.
- **A late dip isn't charged.** A gybe whose speed starts falling from 8 knots to 5 five seconds after the turning is
  ranked as a gain of 2.9m, with a Lowest of 8.00. With `--recovery 30` it loses 9.1m.
- **Waves on a square run are gybes.** Ten minutes at 179° to the wind, yawing 12° each way every 8 seconds, lists 149
  completed gybes. But a real gybe from 168° to 192° in 10 seconds isn't listed.
- **Two exports of one day can count twice.** examples/practice.csv, with a copy that has its speeds to a tenth, gives
  14 turns and no warning.
- **Some columns are misread with no warning.** A `twa` with no sign, or positive to port, gives "0 turns". Times in
  a spreadsheet's days are read as seconds. If there's both `speed` and `bsp`, `speed` is used, though it may be the GPS's.
- **The open question in NOTES.md.** Two standard tacks with 50 seconds between them are both ranked, but with
  `--recovery 60` neither has a figure.

## 2027-01-08, a second review, at 973c29a
This looked where the first didn't, on the built program, with simulated logs:
- Waves together with wind shifts, slow tacks and deep gybes, in about 4,000 generated logs.
- Long spells head to wind or dead downwind, a tack onto a reach, and double penalty circles sampled every 0.1 to 5 seconds.
- Faulty instruments: a noisy compass, a wind that's damped, offset or averaged across north, and a speed that
  sticks or reads differently on each tack. Damping of up to 6 seconds moved a figure by under a meter.
- Quotes in a column that isn't used.
- Awkward hours at 10 to 100 Hz, such as lying at anchor or never settling. The slowest took 6 seconds, and none crashed.

### Bugs, worst first
The numbers go on from the first review's, whose bugs 1 and 2 are still open.

**4. In waves on a run, a wind shift is listed as a completed gybe, and can be ranked.**
The boat holds 172° at 8 knots throughout, yawing 9° each way, and the wind backs by `s` degrees at time 100:

    awk -v s=10 'BEGIN { print "time,hdg,bsp,twd,tws"; split("172 181 172 163", h)
      for (t = 0; t < 203; t++) print t "," h[t % 4 + 1] ",8," (t < 100 ? 0 : -s) ",12" }' | tmp/main -

- Right: no turns, as with `s=0`, which has the very same headings. The boat never changes course, and SPEC.md says
  that a wind shift without a change of heading never counts as a turn. The owner has ruled that a yaw on a run is
  no turn, though it does move the compass.
- The program ranks a completed gybe at time 95 with a loss of 0.0m, which beats any real gybe that lost ground.
  This is far from any gap or end of the log, so it isn't bug 2.
- The slower waves of the sixth case in examples.jsonl give a gybe too, with no figure, for a shift of 9° to 20°.
  So do irregular waves: of 50 ten-minute runs at 172° with yaws of about 4° (rms), 9 had a completed gybe in a wind
  that wandered by 5° (rms). None had one in a steady wind.

**5. A boat that lies head to wind for minutes is ranked as making one tack, if its bow swings meanwhile.**
This one luffs at time 60, lies there for five minutes swinging `y` degrees each way, and then sails off on port:

    awk -v y=15 'BEGIN { print "time,hdg,bsp,twd,tws"; v = 6
      for (t = 0; t < 500; t++) {
        h = t <= 60 ? 45 : t <= 65 ? 9 * t - 495 : t < 365 ? 90 + y * sin((t - 65) * 0.3142) : t < 370 ? 9 * t - 3195 : 135
        v += ((t > 60 && t < 370 ? 0.5 : 6) - v) / 8
        printf "%d,%.1f,%.2f,90,12\n", t, h, v } }' | tmp/main -

- Right: a stalled tack with no rank, as with `y=0` or `y=12`. NOTES.md lets a boat hang within 20° of the wind for
  60 seconds, and says that a tack that stays there is stalled. This one stays for 300, as when a crew changes a sail.
- The program ranks a completed tack with 310 seconds of turning and a loss of 590.9m, which is then its band's
  median. With two minutes in irregular waves that yaw the boat about 6° (rms), 68 of 100 logs were ranked like this.
- Gybes do it too, though their limit is 10 seconds, or 60 from square. Bear away from 150° off the wind to 180°, run
  for ten minutes yawing 9.8° each way every 8 seconds, and come up on the other gybe. That's ranked as one gybe,
  with 610 seconds of turning and a loss of 302.8m.

### For the owner to decide
These follow the written rules, but could mislead a coach. The *standard tack* is the one in bug 3.
- **`--by side` can judge the instruments and not the crew.** A wind direction that's always out by the same angle
  doesn't look like a shift, so there's no warning. Twelve standard tacks, all sailed alike, give:

  | Wind direction is out by | From starboard | From port |
  |-|-|-|
  | 0° | 15.8m | 15.8m |
  | 1° | 13.7m | 17.8m, clearly worse |
  | 3° | 9.6m | 21.9m, clearly worse |
  | 3°, with `--recovery 40` | 3.1m | 28.7m, clearly worse |
  | 20°, as if true and magnetic north were mixed in New Zealand | −25.2m | 54.8m, clearly worse |

  A speed that reads 3% low on port also makes one side clearly worse. At 6%, no tack from starboard has a figure.
  README.md's caution about verdicts names only sea state and wind within a band.
- **A tack onto a reach is ranked with the upwind tacks.** A turn may begin at most 70° from the wind, but may end at
  90°. The standard tack, carried on to 85° as at a mark, is ranked at 45.0m.
- **A speed that sticks makes the best tack of the day.** Held at 8.00 through the standard tack, it gives a gain of 7.9m.
- **One speed of −0.1 knots refuses the whole log,** though a boat that's head to wind can drift astern.
- **A slow tack in big waves can be listed twice,** as an aborted tack and a completed one. With yaws of about 6° (rms),
  that happened to 9 of 100 tacks that took 30 seconds, and to none that took 10.
- **Ditto marks in an unused column swallow the rows between them.** A lone `"` at times 50 and 120 is read as one quoted
  cell. The standard tack is lost, and the only warning is of a gap.
