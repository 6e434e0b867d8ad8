#!/bin/sh
# Runs the built program, $PROGRAM, as two shifts would, and then on large input.
set -eu
export TZ=UTC

expect_line() {
  grep -qxF -- "$1" out || { echo "expected the line '$1', but got:"; head -n 20 out; exit 1; }
}

tag='18C until SG<1.020; +1/12h to 21; hold stable 48h; drop 2'
cat > tank.csv <<'END'
time,sg
2027-01-01 08:00,1.052
2027-01-03 20:00,1.018
2027-01-05 20:00,1.011
END

# The first shift hands over partway through the stable hold, and the next one finishes it.
left=$("$PROGRAM" remaining "$tag" tank.csv --at '2027-01-06 06:01')
printf '2027-01-06 20:00,1.010\n2027-01-07 20:00,1.010\n' >> tank.csv
"$PROGRAM" follow "$left" - --at '2027-01-07 19:59' < tank.csv > out
expect_line 'At 2027-01-07 19:59: step 1 of 2. The tank should be at 21C.'
"$PROGRAM" follow "$left" - --at '2027-01-07 20:00' < tank.csv > out
expect_line 'At 2027-01-07 20:00: finished. The tank should be at 2C.'

# A remaining line that couldn't be saved isn't reported as a success.
if [ -w /dev/full ]; then
  code=0
  "$PROGRAM" remaining "$tag" tank.csv --at '2027-01-06 06:01' > /dev/full 2> out || code=$?
  [ "$code" = 3 ] || { echo "expected exit code 3 for lost output, but got $code"; exit 1; }
fi

# Prints a reading for every minute of a year. Gravity starts at 1 and $1 millionths, and falls by
# a millionth every $2 minutes.
falling_year() {
  awk -v start="$1" -v minutes="$2" 'BEGIN {
    split("31 28 31 30 31 30 31 31 30 31 30 31", days)
    print "time,sg"
    for (month = 1; month <= 12; month++)
      for (day = 1; day <= days[month]; day++)
        for (minute = 0; minute < 1440; minute++)
          printf "2027-%02d-%02d %02d:%02d,%.6f\n", month, day, minute / 60, minute % 60,
            1 + (start - int((row++) / minutes)) / 1000000
  }'
}

# No run below takes over two seconds of CPU time, so this only stops one that has gone wrong.
ulimit -t 15

# Gravity drifts too fast to be stable for 48 hours.
falling_year 300000 2 > year.csv
"$PROGRAM" follow '18C hold stable 48h; drop 2' year.csv --at '2027-12-31 23:59' > out
expect_line 'Readings have been steady for 33h21m, and 48h is needed.'

# Every reading is a new low, and ends a steady run of 100,000 minutes. A search that went back over
# the run at each one took up to a minute. The last two periods are either side of the run's length.
falling_year 499999 1 > year.csv
"$PROGRAM" follow '18C hold stable 200d within 0.1; drop 2' year.csv --at '2027-12-31 23:59' > out
expect_line 'Readings have been steady for 69d10h40m, and 200d is needed.'
"$PROGRAM" follow '18C until stable 100001m within 0.1' year.csv --at '2027-12-31 23:59' > out
expect_line 'Readings have been steady for 69d10h40m, and 69d10h41m is needed.'
"$PROGRAM" follow '18C until stable 100000m within 0.1' year.csv --at '2027-03-11 10:40' > out
expect_line 'At 2027-03-11 10:40: finished. The tank should be at 18C.'

# Smoothing has two seconds for a year, whatever the window's length.
follow_smoothed() (
  ulimit -t 2
  "$PROGRAM" follow "smooth $1; 18C until stable 300d; drop 2" "$2" --at '2027-12-31 23:59' > out
)

follow_smoothed 1m year.csv
expect_line 'It has no smoothed SG, which takes 3 readings in 1m.'
follow_smoothed 6h year.csv
expect_line 'Its smoothed SG is 0.97458, the median of 361 readings in 6h.'
follow_smoothed 180d year.csv
expect_line 'Its smoothed SG is 1.104, the median of 259201 readings in 180d.'
follow_smoothed 3652425d year.csv
expect_line 'Its smoothed SG is 1.2372, the median of 525600 readings in 3652425d.'

# The readings swing between the ends of the range, and so does the median of an odd count.
awk -F, 'NR == 1 { print; next } { print $1 "," (NR % 2 ? "0.800" : "1.499999") }' \
  year.csv > wild.csv
follow_smoothed 180d wild.csv
expect_line 'Its smoothed SG is 0.800, the median of 259201 readings in 180d.'

# Two ditto marks are a year apart, and only the last row between them has a time that stands alone.
{
  printf 'time,sg,note\n2026-12-31 08:00,1.050,"\n'
  sed 's/^/due /' year.csv
  printf '2028-01-01 08:00,1.010,"\n'
} > ditto.csv
code=0
"$PROGRAM" remaining "$tag" ditto.csv --at '2028-01-01 09:00' 2> out || code=$?
[ "$code" = 1 ] || { echo "expected exit code 1 for a hidden row, but got $code"; exit 1; }
grep -qF 'line 2 of the log: a quote opens here' out || { cat out; exit 1; }

# A line that's nearly as long as one argument can be.
long=$(awk 'BEGIN { printf "18C"; for (step = 0; step < 12000; step++) printf "; hold 1m" }')
"$PROGRAM" follow "$long" tank.csv --at '2027-01-09 15:59' > out
expect_line 'from 2027-01-09 15:59; 18C hold 1m'

# Such a line of the longest ramps that can be converted, each of whose 11,100 moves is checked.
long=$(awk 'BEGIN {
  printf "-999F"
  for (pair = 0; pair < 3900; pair++) printf ";+0.18/1m to999;-0.18/1m to-999"
}')
"$PROGRAM" follow "$long" tank.csv --at '2027-01-01 08:01' --scale C > out
expect_line 'At 2027-01-01 08:01: step 2 of 7801. The tank should be at -572.7C.'
tail -n 1 out | cut -d ';' -f 2,3 > start
mv start out
expect_line ' -572.7C +0.1/1m to 537.2; -0.1/1m to -572.8'
