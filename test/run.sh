#!/bin/sh
# Runs the built program, $PROGRAM, as two shifts would, and then on large input.
set -eu
export TZ=UTC

expect_line() {
  grep -qxF -- "$1" out || { echo "expected the line '$1', but got:"; head -n 20 out; exit 1; }
}

tag='18C until SG<1.020; +1/12h to 21; hold stable 48h; drop 2'
cat > tank.csv <<'END'
time,sg
2027-01-01 08:00,1.052
2027-01-03 20:00,1.018
2027-01-05 20:00,1.011
END

# The first shift hands over partway through the stable hold, and the next one finishes it.
left=$("$PROGRAM" remaining "$tag" tank.csv --at '2027-01-06 06:01')
printf '2027-01-06 20:00,1.010\n2027-01-07 20:00,1.010\n' >> tank.csv
"$PROGRAM" follow "$left" - --at '2027-01-07 19:59' < tank.csv > out
expect_line 'At 2027-01-07 19:59: step 1 of 2. The tank should be at 21C.'
"$PROGRAM" follow "$left" - --at '2027-01-07 20:00' < tank.csv > out
expect_line 'At 2027-01-07 20:00: finished. The tank should be at 2C.'

# A reading every minute for a year. Gravity drifts just too fast to be stable for 48 hours, and
# every other reading is a new low, which makes the search for stability work hardest.
awk 'BEGIN {
  split("31 28 31 30 31 30 31 31 30 31 30 31", days)
  print "time,sg"
  for (month = 1; month <= 12; month++)
    for (day = 1; day <= days[month]; day++)
      for (minute = 0; minute < 1440; minute++)
        printf "2027-%02d-%02d %02d:%02d,1.%06d\n", month, day, minute / 60, minute % 60,
          300000 - int((row++) / 2)
}' > year.csv
"$PROGRAM" follow '18C hold stable 48h; drop 2' year.csv --at '2027-12-31 23:59' > out
expect_line 'Readings have been steady for 33h21m, and 48h is needed.'

# A line that's nearly as long as one argument can be.
long=$(awk 'BEGIN { printf "18C"; for (step = 0; step < 12000; step++) printf "; hold 1m" }')
"$PROGRAM" follow "$long" tank.csv --at '2027-01-09 15:59' > out
expect_line 'from 2027-01-09 15:59; 18C hold 1m'
