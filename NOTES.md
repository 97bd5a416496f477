# Notes

## Open questions
- **What does the team's logger write?** The spec names no format, so the log is CSV with true wind.
  NMEA sentences and apparent wind aren't read.
- **Do the thresholds suit the boat?** The spec gives none, and there was no real log to try.

## Rules that must always hold
1. A wind shift without a change of heading never counts as a turn.
2. The compass passing north never counts as a turn.
3. No sample belongs to two maneuvers.
4. A turn with no steady sailing before it gets no loss figure.
5. A loss is the progress along the wind that steady sailing would have made, less what the boat made.
6. Every turn that's found is listed once, and an aborted or back-to-back turn is never ranked.
