#!/bin/sh
# Runs the built program, $PROGRAM, on a whole day's log at ten samples a second.
set -eu

# A tack every two minutes, each slowing from 8 knots to 4 and taking 20 seconds to get back.
awk 'BEGIN {
  print "time,heading,speed,wind_direction,wind_speed"
  for (i = 0; i < 864000; i++) {
    t = i % 1200 / 10 - 60
    side = int(i / 1200) % 2 ? -1 : 1
    angle = t < 0 ? -45 : t < 10 ? 9 * t - 45 : 45
    speed = t < 0 || t >= 30 ? 8 : t < 10 ? 8 - 0.4 * t : 2 + 0.2 * t
    printf "%.1f,%.1f,%.2f,0,12\n", i / 10, (360 + side * angle) % 360, speed
  }
}' > day.csv

"$PROGRAM" day.csv > report
test "$(head -n 1 report)" = "720 turns in 864,000 samples"
test "$(grep -c '90°.* 15.7m$' report)" = 720

# The tacks are 110 seconds apart, so 85 is the longest recovery that leaves 25 before the next.
# The log ends 49.9 seconds after the last.
"$PROGRAM" --recovery 85 day.csv > report
test "$(grep -c '90°.* 85s  14.6m  15.9m$' report)" = 719
grep -q '^tack  86340.0 .* the log breaks off$' report
"$PROGRAM" --recovery 90 --csv day.csv > report
test "$(grep -c '^Back-to-back turns,.*,5,10,90,' report)" = 718
grep -q '^Back-to-back turns,,86340.0,.*,5,10,49.9,' report

code=0
"$PROGRAM" missing.csv 2> errors || code=$?
test "$code" = 2
grep -q 'no such file or folder' errors

code=0
"$PROGRAM" day.csv > /dev/full 2> errors || code=$?
test "$code" = 3
grep -q 'the output is incomplete' errors

# A name that isn't UTF-8 is still written as given.
name=$(printf 'caf\351.csv')
head -n 1201 day.csv > "$name"
test "$("$PROGRAM" --by log --csv "$name" | LC_ALL=C grep -cF ",$name,1,")" = 1

# A second crew's whole day, at the same times in a little more wind.
mkdir blue
sed 's/,12$/,13/' day.csv > blue/day.csv
"$PROGRAM" day.csv blue/day.csv > report
test "$(head -n 1 report)" = "1,440 turns in 1,728,000 samples from 2 logs"
"$PROGRAM" --by folder day.csv blue/day.csv > report
grep -q '^\./  *720  12.0 .* 15.7m  15.7m  15.7m  benchmark$' report
grep -q '^blue/  *720  13.0 .* 15.7m  15.7m  15.7m  too close to call$' report

code=0
"$PROGRAM" day.csv "$name" > report 2> errors || code=$?
test "$code" = 1
test ! -s report
grep -q 'overlap: both have the turn at time 60.0' errors
