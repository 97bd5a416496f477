# Notes

## Open questions
None.

## Rules that must always hold
1. A wind shift without a change of heading never counts as a turn.
2. The compass passing north never counts as a turn.
3. No sample belongs to two maneuvers.
4. A turn with no steady sailing before it gets no loss figure.
5. A loss is the progress along the wind that steady sailing would have made, less what the boat made.
6. Every turn that's found is listed once, and an aborted or back-to-back turn is never ranked.
7. Nothing is found or measured across a gap, which is more than 5 seconds between samples.
8. No turn has a loss figure when the winds before and after it differ by more than 10°.
9. A turn that meets the other terms for a figure, with those winds at most 10° apart, gets one.
10. No aborted gybe is listed with an angle under 25°.
11. A turn has the same figures and section whichever other logs are given with it.
12. Every listed turn is counted in exactly one row of the comparison, and only ranked turns affect its medians and ranges.
13. No group is called clearly worse unless it and the benchmark each have 5 turns or more, and their ranges don't touch.
14. No turn has a loss figure with a recovery shorter than `--recovery`.
15. `--recovery` never changes which turns are found.
16. Without `--recovery`, or with 0, no recovery has added time, so the option has no effect on any list or comparison.
17. Neither turn is ranked when one cuts off the other's recovery.
18. No completed gybe under 40° is listed unless its mean heading changed by 15°.
19. No turn includes a swing that begins after its 60 seconds of hanging.

## Other rules
Reading
- The log is CSV with true wind. NMEA sentences and apparent wind aren't read.
- A log is refused if the name of a column that's used appears twice, in any case.
- A row with a blank or NaN reading, or the same time as the row before, is left out and counted.
- So is a heading that leaps over 25°, and is more than halfway back within 2 seconds. In a slower log it has until the next sample, if the samples on either side of it are on opposite sides of north. A leap is from the last heading that was kept, even over a gap.
- So are the headings within a spin of 270° at over 40° a second, from within 45° of north and back to it. Where a gap or either end of the log cuts a spin off, 15° of it is enough.
- Among the samples that remain, a jump is two neighbors, with no gap between them, whose headings are over 120° apart the short way round. Its time is the later sample's.
- A log is refused if three jumps come within 300 seconds, first to third and 300 included, even with a gap between one jump and the next. The message gives the time of the first jump of the earliest three, as the log wrote it.
- Any other bad row, or a time that goes backward, stops the run. Speeds are 0 to 200 knots, and angles -180° to 360°.

Finding turns
- The heading has to swing by 15°, plus 1° for each second that it takes.
- The swing has to come within 20° of head to wind, or 10° of dead downwind, by the mean wind of both the 10 seconds before it and the 10 after.
- A boat may pause there between swings for 60 seconds in a tack, or 10 in a gybe, and still make one turn. A gybe has 60 too if it goes on from within 5° of dead downwind.
- The whole hang also lasts at most 60 seconds from the end of the turn's first swing. Those are exact, and don't run on to the next sample. A swing that begins by then counts whole, and a later one is no part of the turn, though it may begin another.
- A tack that's still hanging then is stalled, and its turning ends with the last swing that counted. A gybe is no turn if only that limit keeps its next swing out of it.
- Within 10° of dead downwind, a gybe has to change sides by the mean heading over 10 seconds too.
- The hanging is over once the boat stays further than that from the wind for 10 seconds, even if it got there slowly or by a shift. A tack's turning then ends where those seconds begin.
- A turn that goes back to its old tack from there is aborted. A tack that stays there is stalled, and is listed with the aborted turns.
- A tack that the log breaks off in is listed as stalled too, with no figure.
- An aborted gybe whose angle, before rounding, is under 25° isn't a turn. It isn't counted, has no samples, cuts off no recovery and makes no other turn back to back.
- A completed gybe whose angle, before rounding, is under 40° counts only if the mean headings over the 10 seconds before its turning and the 10 after are at least 15° apart. Otherwise it's no turn, just like a small aborted gybe. Nor is it one if a gap or an end of the log cuts short either of those spans.
- Bearing away onto a run, or from head to wind, isn't a turn. But a tack that starts within 20° of the wind counts if it's completed, and the boat sailed clear on its old tack in the 60 seconds before.
- A turn ends at a beam reach at the latest, so a penalty circle is a tack and a gybe.
- These thresholds may miss a very narrow gybe, or one that crosses at under 1° a second or waits square for over a minute.

Measuring
- A span such as 20 or 90 seconds runs on to the first sample that's at least that far away.
- In steady sailing the heading stays within 10° of its mean, and the wind within 20°. The speed is at least 1 knot and three quarters of its peak, and its two halves' means are within 5%.
- Regained speed means boat speed, and not progress along the wind. So a boat that sails low to build speed isn't charged for staying low once the speed is back, except in the time that `--recovery` adds.
- Holding 95% of the speed means having it at both ends of the 5 seconds, and on average. A dip that only starts after that isn't charged to the turn, except in added time.
- Progress is measured along the direction midway between the wind before the maneuver and after it, so that a small shift during the turn isn't credited to the crew. Gusts, leeway and current aren't allowed for.
- Those winds are the means over the 20 seconds before the entry and the 20 after the recovery. The second stops short at a gap, the log's end or the next turn.
- "The wind shifted" is only given as the reason if no other applies. A completed turn then goes with the other turns that have no figure, and an aborted or stalled one stays with the aborted turns.
- A turn is back to back if it starts within 25 seconds of the end of the last maneuver, even with a gap between them, or if the next turn cuts off its recovery. It gets no figure. A recovery is cut off if the speed isn't regained, and the next turn starts within 5 seconds of its end, or if the next turn ends its added time early. A turn that had fully recovered is still ranked.
- If the next turn starts under 90 seconds after the turning ends, before the speed is regained and before any gap or beam reach, the recovery ends there and is cut off, even if the boat seemed settled.
- A turn that's back to back with the last maneuver must regain 95% of the higher of two speeds: its own beforehand, and the one that the last maneuver's recovery was judged against. That carries along a series, aborted and stalled turns included, but not across a gap or between a tack and a gybe. The Speed column still shows its own.
- The entry starts at the last sample that's 5 seconds or more before the swing. If that's within 20 seconds of the last maneuver, the turn is back to back too.
- An aborted turn gets a figure on the same terms as any other. If it's also back to back, it's listed as aborted.
- There's no figure for a turn that starts over 70° from straight upwind or downwind, or that passes a beam reach before it has recovered, as at a mark.
- Nor is there one if the log breaks off first, or the speed isn't back in 90 seconds. The recovery then ends where the boat settled, if it did.

Longer recoveries
- `--recovery SECONDS` is a whole number from 0 to 90, and 0 by default. Any other value is a wrong option.
- If the speed is regained less than SECONDS after the turning ends, the recovery runs on to the first sample that's at least SECONDS after it. That's the added time, and includes that sample. The speed needn't be held in it. No other recovery has any.
- Everything that depends on a recovery's end uses the new one: its seconds and meters, the loss, Lowest, the wind after it, and the next turn's entry and 25 seconds.
- At the first sample of the added time that's past a beam reach, by the wind before the maneuver, the recovery ends with "went on to another leg". Exactly 90° isn't past. The speed was regained, so a turn that starts there or just after doesn't cut it off.
- If a gap or the log's end comes before the time is up, the recovery ends at the last sample before it, with "the log breaks off".
- If the next turn begins swinging before the time is up, the recovery ends there, and both turns are back to back. If it begins at the very sample where the time is up, the recovery is whole.

Listing
- A turn's wind strength is the mean over the 20 seconds before its entry, to a tenth of a knot. 10.0 is in the band from 10 to 15.
- Equal losses, and turns that are set apart, are in the order of the logs given, then of time.
- A turn's time is when the heading began to swing, as the log wrote it. Its angle is the furthest that the heading got from there, up to 180°.

Several logs
- A log's name is its argument as given, `-` included. CSV has it unaltered, even if a spreadsheet would take it for a formula.
- With two or more logs, the first line ends as in " from 2 logs", the list has a column for the log before the time, and each warning or error about a log names it.
- A name given twice is a wrong option, and is refused before anything is read. `a.csv` and `./a.csv` are two names.
- Logs are read in the order given, and the first that's unreadable or damaged stops the run with no list.
- Once all are read, the run stops with 1 if turns in two logs begin swinging at samples with the same time, heading, speed, wind direction and wind speed. Turns that are set apart count too.
- Those are compared as they were read and not as written, so 360° is 0°, speeds are to a hundredth of a knot, and a time's offset is allowed for. The message names one such pair of logs, and the time as the one that it names first wrote it.

Comparing
- A turn's group is its log's name, that name up to and including its last `/` (or `./` if it has none), or the side in its From column.
- The groups' order is that of their first logs given, even if those have no turns, or port before starboard.
- Wind, the three phases and Loss are each the median of the figures that the list shows, to a tenth, halves to even.
- Low and High are the least and greatest of n losses, after n/2 − ¾√n of them, rounded down, are left out at each end. With under 5 turns there's no range.
- A ranked section's rows go by Loss as shown, and ties by the groups' order. The first with a range is the benchmark. Another is "clearly worse" if its Low is above the benchmark's High, and otherwise "too close to call". One with no range has "too few turns".
- The sections of turns set apart only count each group's turns, in the groups' order. Empty rows and sections are left out, and with no turns there's only the first line, or the CSV header.
