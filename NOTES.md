# Notes

## Rules that must always hold
1. Neither a wind shift without a change of heading nor the compass passing north counts as a turn.
2. No yaw is listed as a gybe: no aborted one under 25°, and no completed one under 40° unless its mean heading changed by 15°.
3. No turn includes a swing that begins after its 60 seconds of hanging.
4. Nothing is found or measured across a gap.
5. No sample belongs to two maneuvers.
6. A turn with no steady sailing before it gets no loss figure.
7. A turn that meets the other terms for a figure gets one just if the winds before and after it are at most 10° apart.
8. A loss is the progress along the wind that steady sailing would have made, less what the boat made.
9. `--recovery` never changes which turns are found, and no turn has a figure with a shorter recovery than it asks for.
10. Every turn that's found is listed once. An aborted or back-to-back turn is never ranked, and both turns are back to back when one cuts off the other's recovery.
11. A turn has the same figures and section whichever other logs are given with it.
12. Every listed turn is counted in exactly one row of the comparison, and only ranked turns affect its medians and ranges.
13. No group is called clearly worse unless it and the benchmark each have 5 turns or more, and their ranges don't touch.

## Other rules
These are the rules that neither SPEC.md nor README.md gives.

Reading
- NMEA sentences and apparent wind aren't read.
- A log is refused if the name of a column that's used appears twice, in any case.
- A row with a blank or NaN reading, or the same time as the row before, is left out and counted.
- So is a heading that leaps over 25°, and is more than halfway back within 2 seconds. In a slower log it has until the next sample, if the samples on either side of it are on opposite sides of north. A leap is from the last heading that was kept, even over a gap.
- So are the headings within a spin of 270° at over 40° a second, from within 45° of north and back to it. Where a gap or either end of the log cuts a spin off, 15° of it is enough.
- A jump of over 120° is measured the short way round, between neighbors with no gap, and has the later one's time. The 300 seconds run from the first jump to the third, 300 included, even over a gap. The message is about the earliest three, and gives the time as the log wrote it.
- Any other bad row, or a time that goes backward, stops the run. Speeds are 0 to 200 knots, and angles -180° to 360°.

Finding turns
- The heading has to swing by 15°, plus 1° for each second that it takes.
- The swing has to come within 20° of head to wind, or 10° of dead downwind, by the mean wind of both the 10 seconds before it and the 10 after.
- A boat may hang there for exactly 60 seconds from the end of its first swing. Each pause in a gybe has only 10 of them, unless it goes on from within 5° of dead downwind. A swing that begins in time counts whole, and a later one is no part of the turn, though it may begin another. A tack that's still hanging then, or when the log breaks off, is stalled, and its turning ends with the last swing that counted. A gybe is no turn if only the 60 seconds keep its next swing out of it.
- The hanging is over once the boat stays further from the wind for 10 seconds, even if it got there slowly or by a shift. A tack's turning then ends where those seconds begin.
- A gybe has to be more than a yaw. Within 10° of dead downwind, it has to change sides by the mean heading over 10 seconds too, and the limits of 25° and 40° apply to its angle before rounding. A yaw isn't counted, has no samples, cuts off no recovery and makes no other turn back to back.
- Bearing away onto a run, or from head to wind, isn't a turn. But a tack that starts within 20° of the wind counts if it's completed, and the boat sailed clear on its old tack in the 60 seconds before.
- A turn ends at a beam reach at the latest, so a penalty circle is a tack and a gybe.

Measuring
- A span such as 5, 20 or 90 seconds runs on to the first sample that's at least that far away. The entry stops short at a gap, the log's start or the last maneuver.
- In steady sailing the heading stays within 10° of its mean, and the wind within 20°. The speed is at least 1 knot and three quarters of its peak, and its two halves' means are within 5%.
- Regained speed means boat speed, and not progress along the wind. Holding 95% of it means having it at both ends of the 5 seconds, and on average.
- If the speed isn't back in 90 seconds, or by the time the log breaks off, the recovery ends where the boat settled, if it did.
- The winds that a loss is measured between are the means over the 20 seconds before the entry and the 20 after the recovery. The second stops short at a gap, the log's end or the next turn.
- "The wind shifted" is only given as the reason if no other applies.
- An aborted or stalled turn gets a figure on the same terms as any other, and is listed as aborted even if it has none or is back to back.

Back-to-back turns
- A turn is back to back if it follows the last maneuver too soon, even over a gap: its swing starts within 25 seconds of that one's end, or its entry within 20. It's also back to back if the next turn cuts off its recovery, but not if it had fully recovered. The next turn cuts it off by starting at any of these times:
  - Under 90 seconds after the turning ends, before the speed is regained and before any gap or beam reach. The recovery then ends there, even if the boat seemed settled.
  - Within 5 seconds of the end of any other recovery whose speed wasn't regained.
  - Before the added time is up, unless a beam reach or a gap has already ended it. At the very sample where the time is up, the recovery is whole.
- A turn that's back to back with the last maneuver must regain 95% of the higher of two speeds: its own beforehand, and the one that the last maneuver's recovery was judged against. That carries along a series, aborted and stalled turns included, but not across a gap or between a tack and a gybe. The Speed column still shows its own.

Added time
- It ends early at its first sample past a beam reach, by the wind before the maneuver, or at the last before the log breaks off. Its final sample counts, and exactly 90° isn't past.
- The recovery's seconds and meters, the loss, Lowest, the wind afterward and the next turn's entry all use the new end.

Listing
- A turn's wind is rounded to a tenth of a knot before it's banded, and 10.0 is in the band from 10 to 15.
- Equal losses, and turns that are set apart, are in the order of the logs given, then of time.

Several logs
- A log's name is its argument as given, `-` included. CSV has it unaltered, even if a spreadsheet would take it for a formula.
- With two or more logs, the first line ends as in " from 2 logs", the log's column comes before the time, and each warning or error about a log names it.
- A name given twice is a wrong option, and is refused before anything is read. `a.csv` and `./a.csv` are two names.
- Overlaps are looked for once all the logs are read, among turns that are set apart too. Samples are compared as they were read, so 360° is 0°, speeds are to a hundredth of a knot, and a time's offset is allowed for. The message names one such pair of logs, and the time as the first of those wrote it.

Comparing
- A name with no `/` is in the folder `./`.
- The medians are of the figures that the list shows, to a tenth, halves to even.
- A ranked section's rows go by Loss as shown, and the first with a range is the benchmark. Ties, and the other sections' rows, go by each group's first log given, even if that has no turns, or port before starboard.
- Empty rows and sections are left out, and with no turns there's only the first line, or the CSV header.
