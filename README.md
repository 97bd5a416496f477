# What Each Tack Cost

This command helps a sailing coach to compare a yacht's tacks and gybes. It finds each turn in the boat's
instrument log, measures the distance that the turn lost before the boat regained speed, and ranks the turns
by wind strength. It can also compare crews, days and sides.

## Ranking a session's turns
Build the program, and give it a log. This one is simulated:

    stet build -o tmp/tack-cost
    tmp/tack-cost examples/practice.csv

It prints:

    7 turns in 568 samples

    Tacks in 5 to 10 knots, median loss 16.5m
    #  Time                       From  Wind  Speed  Lowest  Angle      Entry     Turning    Recovery   Loss
    1  2027-01-07T13:01:59+13:00  port   9.9   6.76    3.53    75°  5s  -0.5m  10s   4.6m  23s  12.4m  16.5m

    Tacks in 10 to 15 knots, median loss 8.9m
    #  Time                       From       Wind  Speed  Lowest  Angle      Entry    Turning    Recovery   Loss
    1  2027-01-07T13:03:21+13:00  starboard  10.7   6.83    4.32    86°  5s  -0.8m  9s   1.2m  17s   5.2m   5.6m
    2  2027-01-07T13:00:37+13:00  starboard  11.3   7.03    4.63    84°  5s   0.1m  9s   1.3m  20s  10.8m  12.2m

    Gybes in 10 to 15 knots, median loss 3.5m
    #  Time                       From  Wind  Speed  Lowest  Angle      Entry     Turning    Recovery  Loss
    1  2027-01-07T13:08:28+13:00  port  11.6   8.33    6.77    77°  5s   0.4m  14s   0.3m  11s   2.8m  3.5m

    Aborted turns
    Turn  Time                       From  Wind  Speed  Lowest  Angle      Entry     Turning    Recovery  Loss
    tack  2027-01-07T13:04:40+13:00  port  12.3   7.09    4.02    40°  5s  -0.4m  10s   1.6m  21s   6.8m  8.0m

    Back-to-back turns
    Turn  Time                       From       Wind  Speed  Lowest  Angle  Entry  Turning  Recovery  Loss
    tack  2027-01-07T13:06:01+13:00  port       11.8   7.11    4.60    84°     5s       6s        7s     -
    tack  2027-01-07T13:06:14+13:00  starboard  12.9   6.14    4.13    84°     0s      11s       14s     -

    Wind, Speed (beforehand) and Lowest are in knots. Each phase shows how long it took and what it
    lost. A loss is meters upwind for a tack and downwind for a gybe, and a negative one is a gain.

### What the log needs
The log is a CSV file with a header, and a row for each sample, in order of time:

    time,heading,speed,wind_direction,wind_speed
    2027-01-07T13:00:00+13:00,336.9,7.18,19,12.1
    2027-01-07T13:00:01+13:00,339.7,7.17,24,12.2

It needs these five columns, in any order and in upper or lower case. Any others are ignored.

| Column | Or | Holds |
|-|-|-|
| `time` | `timestamp` | seconds, or a time such as `2027-01-07T13:05:00+13:00`, with or without its offset |
| `heading` | `hdg` | degrees |
| `speed` | `bsp` | knots through the water |
| `wind_direction` | `twd` | degrees that the true wind comes from, by the same north as the heading |
| `wind_speed` | `tws` | knots of true wind |

`wind_angle` or `twa`, positive with the wind to starboard, may stand in for `wind_direction`. A column's full
name, on the left, wins over its other one. So if a log has both `speed` and `bsp`, `speed` is used, even if
that's the GPS's.

More than 5 seconds between two samples is a **gap**. The program warns of gaps, and finds and measures
nothing across one.

### How to read the report
Each turn is divided into three phases, which together are its **maneuver**:
- The **entry** is the 5 seconds before the heading swings.
- The **turning** lasts while the heading swings.
- The **recovery** lasts until the boat is back to 95% of its speed, provided that it holds that for 5 seconds.

The **loss** is how much further upwind (downwind, for a gybe) the boat would have been by the end of the
recovery, had it carried on as in the 20 steady seconds before the entry. A negative loss is a gain. Each
phase's column shows how long it took and what it lost.

**Time** is when the heading began to swing, as the log wrote it, and **From** is the tack that the boat was on.
**Wind** and **Speed** are the means over the 20 seconds before the entry, and **Lowest** is the least speed in
the maneuver, all in knots. **Angle** is the furthest that the heading got from where it began, up to 180°.

Tacks and gybes are ranked separately in each band of wind strength, with the smallest loss first. Three
sections hold the turns that aren't ranked:
- **Aborted turns** went back to their old tack, or stalled head to wind.
- **Back-to-back turns** were too close to another turn to have a figure. A turn is back to back if it starts
  within 25 seconds of the last maneuver. If it starts while the boat is still recovering, under 90 seconds
  after the last turning ended, both turns are.
- **Other turns with no loss figure** each show the reason:

| Reason | Meaning |
|-|-|
| no steady sailing before it | There weren't 20 seconds of steady heading, speed and wind before the entry. |
| began on a reach | The boat was over 70° from straight upwind, or from downwind for a gybe. |
| went on to another leg | The boat passed a beam reach before it had recovered, as it does at a mark. |
| speed not regained | The speed wasn't back in 90 seconds, or had settled lower when the log broke off. |
| the log breaks off | A gap or the log's end came before the recovery was over. |
| the wind shifted | The mean winds before and after the maneuver are more than 10° apart. |

[NOTES.md](NOTES.md) has the finer rules.

## Options
| Argument | Effect |
|-|-|
| `--band KNOTS` | It sets the width of the wind bands, which is 5 by default. |
| `--csv` | It prints the list or the comparison for a spreadsheet. |
| `--recovery SECONDS` | It measures recoveries for at least this long: a whole number from 0, the default, to 90. |
| `--by log`, `--by folder` or `--by side` | It prints a comparison in place of the list. |
| `-` in place of a log | It reads the log from standard input. |

The options all work together. The exit code is 1 for a damaged log or logs that overlap, 2 for a wrong option
or a file that can't be read, and 3 if output was lost.

### Longer recoveries
A crew that comes out of a tack low gets its speed back early, and isn't charged for the ground that it goes
on losing. So when crews come out of their turns at different angles, measure them all for the same time:

    tmp/tack-cost --recovery 40 examples/practice.csv

Any turn that regains its speed in under 40 seconds then gets **added time**, up to the first sample that's at
least 40 seconds after the turning ends, whatever the speed does meanwhile. Other recoveries end as usual.

A longer recovery lets more of the gusts and lulls into each figure, so ask for no more time than the crews
need to get back on course. It can also leave fewer turns with a figure:
- A turn has none if the boat passes a beam reach in the added time, or the log ends or has a gap in it.
- If the next turn starts before the time is up, the recovery ends there, and both are back to back.
- A turn that starts within 25 seconds of the new end is back to back too. So with `--recovery 40`, leave
  at least 65 seconds between finishing one turn and starting the next.

### Several logs
If you give several logs, their turns are ranked in one list, with a column for each turn's log. Each log
is analyzed alone, so their times may overlap or come in any order. They're read in the order given, and the
first that's unreadable or damaged stops the run.

So that no turn counts twice, the run also stops if turns in two logs begin swinging at samples with the
same time and readings, as in two exports of the same sailing.

### Comparing crews, days and sides
These two crews each have a folder of simulated logs:

    tmp/tack-cost --by folder examples/red/*.csv examples/blue/*.csv

That prints:

    12 turns in 358 samples from 4 logs

    Tacks in 10 to 15 knots
    Group           Turns  Wind  Entry  Turning  Recovery  Loss   Low   High  Verdict
    examples/blue/      6  12.5   0.0m    -0.4m      4.2m  3.7m  2.8m   4.6m  benchmark
    examples/red/       5  11.0   0.0m     2.7m      6.4m  9.1m  6.6m  11.4m  clearly worse

    Aborted turns
    Group          Turns
    examples/red/      1

    Wind (knots), Loss and its three phases are medians. Low to High is the likely range of the median
    loss. A group is clearly worse if its whole range is above that of the benchmark.

A turn's group is its log's name as given, that name up to its last `/`, or the side in its From column. Wind,
Loss and the phases are each a median, so the phases needn't add up. **Low** to **High** is the likely range
of the median loss: what's left of n losses when n/2 − ¾√n of them, rounded down, are left out at each end.

A group with under 5 turns has no range, and has "too few turns". Of the rest, the one that lost least is
the **benchmark**. Another is "clearly worse" if its Low is above the benchmark's High, and otherwise it's
"too close to call". Turns that aren't ranked are only counted.

## Limits
**Turns can be missed, or found where there were none.**
- Waves yaw a boat on a run, so an aborted gybe of under 25° isn't counted as a turn. Nor is a completed gybe
  of under 40°, unless the log has all of the 10 seconds on each side, and their mean headings are at least
  15° apart. These rules can miss a narrow gybe, and a big yaw can still look like a turn.
- A turn may hang near the wind for 60 seconds in all. After that a tack is stalled, and a gybe is no turn.
  After minutes dead downwind, the last swings can be a gybe of their own.
- A gybe that crosses the wind at under 1° a second may be missed.

**The instruments are trusted.**
- Speed and wind readings are taken as true, even if they're offset, spiking or stuck.
- A logger that takes plain means writes 180° for 359° and 1°. Brief spikes like that are left out. If the
  remaining headings still jump by over 120° three times within 300 seconds, the log is refused as damaged, with
  the time of the first of those jumps. A few false headings can still get through, and may be listed as turns.
- A wind instrument that reads over 10° differently on each tack looks the same as a wind shift.
- A wind direction that's always 3° out can make identical tacks lose 9.6m from one side and 21.9m from the
  other. So whenever `--by side` calls a side clearly worse, it warns once on standard error to check the
  instruments' calibration. The output and exit code aren't affected.

**A figure or a verdict can mislead.**
- A loss is measured along the direction midway between the mean winds before and after the maneuver, and the
  wind afterward may be one reading. A shift of 10° or less can still move a figure. For a tack at 8 knots, each
  degree can be worth about a meter, or 2 m with `--recovery 40`, or 4.5 m with `--recovery 90`.
- Gusts, leeway and current aren't allowed for.
- A tack made before full speed can still look cheap, and a tack onto a reach is ranked with the others.
- A late dip in speed is only charged with `--recovery`.
- Two exports of the same sailing can count twice if they were rounded or sampled differently.
- A comparison's verdict is a rule of thumb. It doesn't allow for sea state, or for wind within a band, so look
  at the Wind column too, or try narrower bands.

## What's proved
The proofs cover the work between reading a log and printing the result, in runs that finish. They take every
reading that's kept as true, so a false one can still make a false turn or figure. The files in src/ that are
named here have the exact terms, and `stet prove` checks them.

- **Only steering makes a turn** (turn_rules.stet). Whatever the wind does, there's no turn where the headings
  differ by less than 15°, or change by at most 1° a second, even through north. Nor is a change of course that
  stays clear of the wind a turn, or a gybe that's too small by the limits above. No turn includes a swing that
  begins after its 60 seconds of hanging.
- **A plain tack or gybe is never missed** (plain_turns.stet). That's one at 2° a second or more, in an even wind
  and with no gap, between two courses that are each held for 30 seconds. They have to be over 30° from upwind,
  or over 20° from downwind, and at most 80°.
- **No sample belongs to two maneuvers,** and no maneuver has a gap (maneuvers.stet, recovery_rules.stet). A
  recovery whose speed is regained ends as described above, and `--recovery` never changes which turns are
  found. A turn is back to back just when it follows the last too soon, or the next cuts off its recovery.
- **A turn has a figure just when it should** (loss_rules.stet, ranking_rules.stet): it isn't back to back, and none
  of the six reasons applies. The figure is the loss that's described above, rounded to 0.1 m. That proves which
  floating-point formula is used, but not how accurate it is.
- **Each turn is listed once,** in the right section and band, and never above one in its band that lost less
  (ranking.stet, pool.stet). It has the same figures and section whichever other logs are given.
- **The comparison counts each turn in one row,** and its medians, ranges and verdicts follow the rules above
  (comparison_rules.stet).
- **Nothing is reported from headings that keep jumping, or from logs that share a turn,** and no other logs
  are found to have those faults (jumps.stet, overlaps.stet).

## What's only tested
`stet test --scripts` runs the tests, all of whose logs are simulated. Nothing but the tests checks these:
- The options and each log's values are read rightly, spikes in the heading are left out, and each log's
  analysis is given that file's samples alone.
- The messages, the exit codes, the list with its medians and other columns, and the comparison are printed
  rightly. That includes the order of the sections, of equal losses, and of what's set apart.
- The mean of some headings or wind directions is right, and so is the group that a turn is in. The proofs take
  both as given.
- Turns that aren't plain, such as aborted turns and those in quick succession, are found with the right start
  and end, and one with a pause in it is found only once.
- A tack that hangs too long is stalled, and such a gybe is no turn.
- A boat that holds its course on a run, yawing up to 12° each way, makes no turn when the wind shifts.
- A recovery outlasts the dip in speed. If the speed isn't regained, it ends at the right place and for the
  right reason.
- The meters agree with hand calculation and with a ghost boat's dead reckoning, and a crew that loses more
  speed never shows a smaller loss.
- Moving north changes nothing in the analysis, and a long gap makes two logs of one.
- The program finishes and doesn't crash.
