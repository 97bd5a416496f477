# What Each Tack Cost

Finds a racing yacht's tacks and gybes in its instrument logs, and ranks them by the distance that each
lost before the boat regained speed. It can also compare crews, days and sides.

    stet build -o tmp/tack-cost
    tmp/tack-cost examples/practice.csv

That log is simulated. Its report begins:

    7 turns in 568 samples

    Tacks in 5 to 10 knots, median loss 16.5m
    #  Time                       From  Wind  Speed  Lowest  Angle      Entry     Turning    Recovery   Loss
    1  2027-01-07T13:01:59+13:00  port   9.9   6.76    3.53    75°  5s  -0.5m  10s   4.6m  23s  12.4m  16.5m

    Tacks in 10 to 15 knots, median loss 8.9m
    #  Time                       From       Wind  Speed  Lowest  Angle      Entry    Turning    Recovery   Loss
    1  2027-01-07T13:03:21+13:00  starboard  10.7   6.83    4.32    86°  5s  -0.8m  9s   1.2m  17s   5.2m   5.6m
    2  2027-01-07T13:00:37+13:00  starboard  11.3   7.03    4.63    84°  5s   0.1m  9s   1.3m  20s  10.8m  12.2m

    Gybes in 10 to 15 knots, median loss 3.5m
    #  Time                       From  Wind  Speed  Lowest  Angle      Entry     Turning    Recovery  Loss
    1  2027-01-07T13:08:28+13:00  port  11.6   8.33    6.77    77°  5s   0.4m  14s   0.3m  11s   2.8m  3.5m

    Aborted turns
    Turn  Time                       From  Wind  Speed  Lowest  Angle      Entry     Turning    Recovery  Loss
    tack  2027-01-07T13:04:40+13:00  port  12.3   7.09    4.02    40°  5s  -0.4m  10s   1.6m  21s   6.8m  8.0m

`--band 2` makes the wind bands 2 knots wide, `--csv` prints the list for a spreadsheet, and `-` reads
the log from standard input. The exit code is 1 for a damaged log or logs that overlap, 2 for a wrong
option or a file that can't be read, and 3 if output was lost.

## Longer recoveries
A recovery normally ends when the speed is back. A crew that comes out of a tack low gets its speed back
early, and isn't charged for the ground that it goes on losing. So when crews come out of their turns at
different angles, measure them all for the same time:

    tmp/tack-cost --recovery 40 examples/practice.csv

A recovery that regains its speed in under 40 seconds then runs on to the first sample that's at least 40
seconds after the turning ends, whatever the speed does meanwhile. Any other ends as usual. The option takes
a whole number from 0, the default, to 90. It covers tacks, gybes and aborted turns, and works with several
logs and with the other options.

A longer recovery lets more of the gusts and lulls into each figure, so ask for no more time than the crews
need to get back on course. It can also leave fewer turns with a figure:
- A turn has none if the boat passes a beam reach in the added time, or the log ends or has a gap in it.
- If the next turn starts before the time is up, the recovery ends there, and both are back to back.
- A turn that starts within 25 seconds of the new end is back to back too. So with `--recovery 40`, leave
  at least 65 seconds between finishing one turn and starting the next.

## Several logs
Give several logs, and their turns are ranked in one list, with a column for each turn's log. Each log
is analyzed alone, so their times may overlap or come in any order. The first that's unreadable or
damaged stops the run.

So that no turn counts twice, the run also stops if turns in two logs begin swinging at samples with the
same time and readings, as in two exports of the same sailing. Exports that were rounded or sampled
differently can get past that.

## Comparing
`--by log`, `--by folder` or `--by side` prints a comparison in place of the list, and works with `--band`
and `--csv`. With a folder of simulated logs for each of two crews:

    tmp/tack-cost --by folder examples/red/*.csv examples/blue/*.csv

That begins:

    12 turns in 358 samples from 4 logs

    Tacks in 10 to 15 knots
    Group           Turns  Wind  Entry  Turning  Recovery  Loss   Low   High  Verdict
    examples/blue/      6  12.5   0.0m    -0.4m      4.2m  3.7m  2.8m   4.6m  benchmark
    examples/red/       5  11.0   0.0m     2.7m      6.4m  9.1m  6.6m  11.4m  clearly worse

    Aborted turns
    Group          Turns
    examples/red/      1

A folder is a log's name as given, up to its last `/`, and a side is the one that the turn was from. Wind,
Loss and the phases are each a median, so the phases needn't add up. **Low** to **High** is the likely range
of the median loss: what's left of n losses when n/2 − ¾√n of them, rounded down, are left out at each end.

A group with under 5 turns has no range, and has "too few turns". Of the rest, the one that lost least is
the **benchmark**. Another is "clearly worse" if its Low is above the benchmark's High, and otherwise it's
"too close to call".

The verdict is a rule of thumb. It doesn't allow for sea state, or for wind within a band, so look at the
Wind column too, or try narrower bands.

A difference between sides can come from the instruments: a wind direction that's always 3° out can make
identical tacks lose 9.6m from one side and 21.9m from the other. So whenever `--by side` calls a side clearly
worse, it warns once on standard error to check their calibration. The output and exit code aren't affected.

## The log
It's CSV with a header. Columns may be in any order and case, and others are ignored.

| Column | Or | Holds |
|-|-|-|
| `time` | `timestamp` | seconds, or a time such as `2027-01-07T13:05:00+13:00`, with or without its offset |
| `heading` | `hdg` | degrees |
| `speed` | `bsp` | knots through the water |
| `wind_direction` | `twd` | degrees that the true wind comes from, by the same north as the heading |
| `wind_speed` | `tws` | knots of true wind |

`wind_angle` or `twa`, positive with the wind to starboard, may stand in for `wind_direction`.

A logger that takes plain means writes 180° for 359° and 1°. Brief spikes like that are left out. If
the remaining headings still jump by over 120° three times within 300 seconds, the log is refused as
damaged, with the time of the first of those jumps. A few false headings can still get through, and
may be listed as turns.

## How a turn is measured
The **entry** is the 5 seconds before the heading swings, and **turning** lasts while it does.
**Recovery** lasts until the boat is back to 95% of its speed, and holds that for 5 seconds, or for
longer with `--recovery`. The **loss** is how much further upwind (downwind, for a gybe) the boat would
have been by then, had it carried on as in the 20 steady seconds before the entry. [NOTES.md](NOTES.md)
has the finer rules.

If the next turn starts in under 90 seconds, while the boat is still recovering, both are **back to back**,
and neither is ranked. The speed to regain carries along a series of back-to-back tacks, or of gybes.
A turn may hang near the wind for 60 seconds in all. After that a tack is stalled, and a gybe is no turn.

A loss is measured along the direction midway between the mean winds before and after the maneuver.
If those differ by more than 10°, the turn gets no figure, and the reason is "the wind shifted". A wind
instrument that reads over 10° differently on each tack looks the same as a shift. Within that
limit a shift can still move a figure. For a tack at 8 knots, each degree between the two means can be
worth about a meter, or 2 m with `--recovery 40`, or 4.5 m with `--recovery 90`.

Waves yaw a boat on a run, so an aborted gybe of under 25° isn't counted as a turn. Nor is a completed gybe
of under 40°, unless the log has all of the 10 seconds on each side, and their mean headings are at least 15° apart.

## Limits
- These rules can miss a narrow gybe, and a tack made before full speed can still look cheap.
- Speed and wind readings are trusted, even if offset, spiking or stuck, and the wind afterward may be one reading.
- A tack onto a reach is ranked, and a late dip in speed is only charged with `--recovery`.
- A big yaw can still look like a turn. After minutes dead downwind, the last swings can be a gybe of their own.

## What's proved
The proofs cover the work between reading a log and printing the result. They take every reading that's
kept as true, so a false one can still make a false turn or figure. The samples that are kept are proved
to be in order of time. A gap is more than 5 seconds between two of them.

**False headings** (src/jumps.stet)
- No list is made if the headings that are kept jump by over 120° three times within 300 seconds. No other
  log is refused for its jumps, and the time that's given is where the first such run of jumps begins.

**What counts as a turn** (src/turn_rules.stet). Here the wind is its mean over 10 seconds.
- In every turn the heading swings by 15°, plus 1° for each second of the swing. So whatever the wind
  does, no turn lies within a stretch where headings differ by less than 15°, or change by at most 1° a
  second, even through north.
- Every turn comes within 20° of head to wind, or for a gybe 10° of dead downwind, both by the wind before
  it and by the wind after some part of it. So a change of course that stays clear of those is never listed.
- A completed turn ends with the wind on the other side, and an aborted one on the same side, unless a
  tack ends exactly downwind or a gybe exactly upwind. If the wind is the same before and after, a
  completed turn put the bow or stern right through it.
- No aborted gybe is found or listed unless its heading gets at least 25° from where it began.
- No completed gybe under 40° is found or listed unless its mean heading changed by 15°, from a whole 10 seconds
  before its turning to a whole 10 after.
- No turn includes a swing that begins over 60 seconds after the end of its first.

**Plain turns are never missed** (src/plain_turns.stet). Each is found as a completed turn of the right
kind, with its ends less than 15 seconds out. A turn is plain if all this is true, with no gap:
- The boat's headings differ by less than 15° for 30 seconds before it (or since the log began), and for 30 after.
- It turns at 2° a second or more, between courses over 30° from upwind, or over 20° from downwind, and at most 80°.
- The wind's mean over 10 seconds stays within 10° of one direction, from which those angles are measured.

**Maneuvers** (src/maneuver_rules.stet)
- No sample belongs to two maneuvers, though one may end at the moment that the next begins. Each
  maneuver's phases are in order.
- There's no gap in a maneuver, in the sailing that it's compared with, or in the wind that's averaged for it.
- The entry reaches back 5 seconds, unless a gap, the log's start or the last maneuver is nearer.
- If the speed is regained, the recovery ends then or when the `--recovery` seconds are up, whichever is
  later. So 0 adds no time. Only a beam reach, a gap, the log's end or the next turn cuts the added time short.
- The speed to regain is 95% of the turn's own beforehand. If it's back to back with the last maneuver, of the
  same kind and with no gap between, it's the higher of that and what the last had to regain.
- If the next turn starts under 90 seconds after the turning ends, before the speed is regained and before any
  gap or beam reach, it cuts off the recovery there. Neither turn has a figure or rank when one cuts off the
  other's recovery.
- The same turns are found whatever `--recovery` is.
- A turn is back to back, with no figure or rank, if it starts within 25 seconds of the end of an earlier
  maneuver. Otherwise it's back to back only in the cases that NOTES.md gives, as when the next turn cuts
  off its recovery.

**Losses** (src/loss_rules.stet)
- A turn only has a loss figure if its entry follows 20 seconds with no gap, at 1 knot or more, in which
  headings differ by at most 20°, wind directions by 40° and speeds by a quarter.
- No turn has a figure with a recovery that's shorter than `--recovery`.
- No turn has a figure or a rank if the mean winds before and after it are more than 10° apart. That's only
  given as the reason if no other applies.
- A turn that's found does get a figure, and is ranked if it was completed, when all this is true:
  - It isn't back to back with the one before.
  - It follows steady sailing, as NOTES.md defines it, within 70° of upwind (downwind, for a gybe).
  - It regains its speed in 90 seconds, and sails out any added time, before any gap, beam reach or next turn.
  - The mean winds before and after it are at most 10° apart.
- At the end of each phase, the loss so far is the progress that the steady sailing would have made, less
  the boat's, rounded to 0.1 m. It's measured along the mean of the winds before and after. That proves
  which floating-point formula is used, but not how accurate it is.

**The list** (src/ranking.stet)
- Each turn that's found is listed once, in the right section, and each section's turns are together.
  No aborted or back-to-back turn is ranked.
- A turn is ranked with its own kind, in the band that holds the mean wind speed before it, and never
  above one in that band that lost less.

**Several logs** (src/pool.stet, src/overlaps.stet)
- There's one analysis for each log that's named. The list has just their turns, each with the figures and
  the section that it has in its own analysis, and the order above holds across logs.
- No list or comparison is printed if turns in two logs begin swinging at samples with the same time and
  readings, and only such a pair is ever found to overlap.

**The comparison** (src/comparison_rules.stet, src/medians.stet)
- Every listed turn is counted in exactly one row, that of its section and group, and no row is empty.
- Only a ranked section's rows have figures. Those are the medians of the row's own turns, with halves to even,
  and the rows go by Loss.
- A row has a range just if it has 5 turns or more. It's the range that's described above, and holds the median loss.
- Each verdict follows from the ranges as described above. So no group is called clearly worse unless it and
  the benchmark each have 5 turns or more, and their ranges don't touch.

## What's only tested
- Reading the log's values, and printing messages, the list with its medians and other columns, and the
  comparison with each verdict beside its row.
- That each log's analysis is given the samples of that file alone.
- Reading the options and their defaults, refusing a name that's given twice, and the exit codes.
- Which group a turn is in, which the proofs take as given.
- Dropping compass spikes and headings averaged across north.
- The mean of a run of headings or wind directions, which the proofs take as given.
- That turns which aren't plain are found, such as aborted tacks, aborted gybes of 25° or more and turns
  in quick succession, and where their turning begins and ends.
- That a turn with a pause in it is found only once.
- That a tack which hangs too long is listed as stalled, and that such a gybe is no turn.
- That a boat which holds its course on a run, yawing up to 12° each way, makes no turn when the wind shifts.
- That a recovery outlasts the dip in speed.
- Where a recovery ends if the speed isn't regained and no turn cuts it off, that `--recovery` adds no time
  to it, and which reason is shown for it.
- That the meters agree with hand calculation and with a ghost boat's dead reckoning, and that a crew
  that loses more speed never shows a smaller loss.
- That moving north changes nothing in the analysis, and that a long gap makes two logs of one.
- The order of the sections, of equal losses, and of turns and groups that are set apart.
- That the program finishes and doesn't crash. The proofs are about runs that finish.

All the test logs are simulated.
