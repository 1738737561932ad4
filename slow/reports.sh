#!/bin/sh
# Measures the memory that reports take. It needs GNU time, and is run by hand:
#     stet build && PROGRAM=$PWD/tmp/main slow/reports.sh
set -eu
folder=$(mktemp -d)
trap 'rm -r "$folder"' EXIT
cd "$folder"

# Takes the arguments of `run`. Sets `peak` in MB, and leaves the output's headings in `headings`.
measure() {
  command time -o usage -f '%x %M %U' "$PROGRAM" run "$@" | grep -e '^==' -e 'chase\.$' > headings
  read -r code kilobytes seconds < usage
  test "$code" = 0
  peak=$((kilobytes / 1024))
  echo "run $*: $peak MB, $seconds s"
}

# For a year, three desks lend 150 copies a day for 14 days, and each has a report every evening.
awk 'BEGIN {
  print "desks main east van"
  split("main east van", desks)
  split("31 28 31 30 31 30 31 31 30 31 30 31", days)
  for (month = 1; month <= 12; month++) for (day = 1; day <= days[month]; day++) {
    date = sprintf("2027-%02d-%02d", month, day)
    if (n >= 14) for (i = 0; i < 150; i++)
      print date "T09:00", desks[i % 3 + 1], "return c" (n - 14) % 130 "_" i
    for (i = 0; i < 150; i++)
      print date "T10:00", desks[i % 3 + 1], "checkout c" n % 130 "_" i, "r" (n * 150 + i) % 5000
    for (i = 1; i <= 3; i++) print date "T19:00", desks[i], "report"
    n++
  }
}' > daily
measure daily --overdue
test "$(grep -cx 'Nothing to chase.' headings)" = 1096
test "$peak" -lt 500

# Whatever the library and the kind of report, many take hardly more memory than one. Takes how many
# reports to add, and the options of `generate`.
expect_flat_memory() {
  count=$1
  shift
  "$PROGRAM" generate "$@" > library
  last=$(tail -n 1 library | cut -d ' ' -f 1)
  sed '1s/$/ office/' library > one
  { cat one; yes "$last office report" | head -n "$count"; } > many
  for style in --overdue ''; do
    measure one $style
    allowed=$((peak + peak / 4 + 8))
    measure many $style
    test "$(grep -c '^== office' headings)" = "$count"
    test "$peak" -le "$allowed"
  done
}
expect_flat_memory 60 --days 365 --branches 5 --copies 10000 --cardholders 3000
expect_flat_memory 3000 --days 30 --branches 60 --copies 300 --cardholders 100
expect_flat_memory 20000 --days 90
