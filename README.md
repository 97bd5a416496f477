# What Each Tack Cost

Finds a racing yacht's tacks and gybes in its instrument log, and ranks them by the distance that each
lost before the boat regained speed.

    stet build -o tmp/tack-cost
    tmp/tack-cost examples/practice.csv

That log is simulated. Its report begins:

    7 turns in 568 samples

    Tacks in 5 to 10 knots, median loss 16.5m
    #  Time                       From  Wind  Speed  Lowest  Angle      Entry     Turning    Recovery   Loss
    1  2027-01-07T13:01:59+13:00  port   9.9   6.76    3.53    75°  5s  -0.5m  10s   4.6m  23s  12.4m  16.5m

    Tacks in 10 to 15 knots, median loss 8.9m
    #  Time                       From       Wind  Speed  Lowest  Angle      Entry    Turning    Recovery   Loss
    1  2027-01-07T13:03:21+13:00  starboard  10.7   6.83    4.32    86°  5s  -0.8m  9s   1.2m  17s   5.2m   5.6m
    2  2027-01-07T13:00:37+13:00  starboard  11.3   7.03    4.63    84°  5s   0.1m  9s   1.3m  20s  10.8m  12.2m

    Gybes in 10 to 15 knots, median loss 3.5m
    #  Time                       From  Wind  Speed  Lowest  Angle      Entry     Turning    Recovery  Loss
    1  2027-01-07T13:08:28+13:00  port  11.6   8.33    6.77    77°  5s   0.4m  14s   0.3m  11s   2.8m  3.5m

    Aborted turns
    Turn  Time                       From  Wind  Speed  Lowest  Angle      Entry     Turning    Recovery  Loss
    tack  2027-01-07T13:04:40+13:00  port  12.3   7.09    4.02    40°  5s  -0.4m  10s   1.6m  21s   6.8m  8.0m

`--band 2` makes the wind bands 2 knots wide, `--csv` prints the list for a spreadsheet, and `-` reads
the log from standard input. The exit code is 1 for a damaged log, 2 for a wrong option or a file that
can't be read, and 3 if output was lost.

## The log
It's CSV with a header. Columns may be in any order and case, and others are ignored.

| Column | Or | Holds |
|-|-|-|
| `time` | `timestamp` | seconds, or a time such as `2027-01-07T13:05:00+13:00`, with or without its offset |
| `heading` | `hdg` | degrees |
| `speed` | `bsp` | knots through the water |
| `wind_direction` | `twd` | degrees that the true wind comes from, by the same north as the heading |
| `wind_speed` | `tws` | knots of true wind |

`wind_angle` or `twa`, positive with the wind to starboard, may stand in for `wind_direction`.

## How a turn is measured
The **entry** is the 5 seconds before the heading swings, and **turning** lasts while it does.
**Recovery** lasts until the boat is back to 95% of its speed, and holds that for 5 seconds. The
**loss** is how much further upwind (downwind, for a gybe) the boat would have been by then, had it
carried on as in the 20 steady seconds before the entry. [NOTES.md](NOTES.md) has the finer rules.

## What's proved
For any list of samples:
- The heading really changes by at least 15° in every turn. So a boat that stays within 7° of one
  heading has no turns, whatever the wind does, and even if that heading is north.
- No sample belongs to two maneuvers, and each maneuver's phases are in order.
- A turn only has a loss figure if its entry follows 20 seconds with no gap, at 1 knot or more, in which
  headings differ by at most 20°, wind directions by 40° and speeds by a quarter.
- Each turn that's found is in the list once. No aborted or back-to-back turn is ranked, and none is
  ranked above one in its band that lost less.

## What's only tested
Reading the log and dropping compass spikes; that real turns are found, and rightly called tacks, gybes,
aborted or back to back; where the phases begin and end; that a good turn gets a figure, and the figure
itself, which is compared with hand calculation and dead reckoning; and printing the list. All the test
logs are simulated.
