#!/bin/sh
# Runs libraries with many desks through the built program. The limits are on processor time, so
# that a busy machine doesn't fail them.
set -eu

# Takes the seconds that are allowed, the Network line that's expected, and the arguments of `run`.
expect_swapping() {
  seconds=$1 network=$2
  shift 2
  (ulimit -t "$seconds"; exec "$PROGRAM" run "$@") > out
  test "$(tail -n 1 out)" = "Network: $network"
}

# Ninety desks make ten scans a day between them, for a year.
awk 'BEGIN {
  printf "desks"
  for (desk = 0; desk < 90; desk++) printf " b%d", desk
  print ""
  split("31 28 31 30 31 30 31 31 30 31 30 31", days)
  for (month = 1; month <= 12; month++) for (day = 1; day <= days[month]; day++) {
    for (hour = 9; hour < 19; hour++) {
      scan = n % 2 ? "return c" hour : "checkout c" hour " r" hour
      printf "2027-%02d-%02dT%02d:30 b%d %s\n", month, day, hour, (n + hour) % 90, scan
    }
    n++
  }
}' > city
expect_swapping 90 \
  '43,412,959 messages sent, 4,342,804 lost, 3,907,094 repeated, 0 cut off by outages. 17,156 crashes.' \
  city
grep -qxF '== all desks, merged, at 2027-12-31T18:30: 3,650 scans ==' out
test "$(grep -c ': 183 loans, 1 open, 0 overdue days$' out)" = 10

# However many desks there are, and whatever the faults, a message may take 5 microseconds.
"$PROGRAM" generate --days 20 --branches 89 --copies 2000 --cardholders 500 > busy
expect_swapping 12 \
  '2,404,801 messages sent, 240,660 lost, 215,877 repeated, 93,742 cut off by outages. 7,702 crashes.' \
  busy

"$PROGRAM" generate --days 20 --branches 159 --copies 500 --cardholders 500 --seed 2 > calm
expect_swapping 32 \
  '6,430,602 messages sent, 0 lost, 0 repeated, 168,960 cut off by outages. 14 crashes.' \
  calm --loss 0 --repeats 0 --delay 0 --crashes 0

"$PROGRAM" generate --days 20 --branches 119 --copies 1000 --cardholders 500 --seed 3 > stormy
expect_swapping 23 \
  '4,520,308 messages sent, 2,258,691 lost, 1,130,235 repeated, 88,201 cut off by outages. 62,124 crashes.' \
  stormy --loss 50 --repeats 50 --delay 120 --crashes 30
