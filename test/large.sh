#!/bin/sh
# Runs a year of a town's library through the built program, on a perfect network and on a bad one.
set -eu

"$PROGRAM" generate --days 365 --branches 5 --copies 10000 --cardholders 3000 > year
"$PROGRAM" run year --loss 0 --repeats 0 --delay 0 --crashes 0 | grep -v '^Network:' > calm
"$PROGRAM" run year --loss 60 --repeats 60 --delay 600 --crashes 50 | grep -v '^Network:' > stormy
cmp calm stormy

# Every checkout is one loan, and no copy is on loan twice.
checkouts=$(grep -c ' checkout ' year)
test "$checkouts" -gt 10000
test "$(grep -c '^  copy[0-9]*  *out ' calm)" = "$checkouts"
test -z "$(awk '/  on loan / { print $1 }' calm | sort | uniq -d)"

# The chase list has just the loans that are shown as on loan and due before the last day.
last=$(tail -n 1 year | cut -d ' ' -f 1)
expect_chase_list() {
  tr -s ' ' | sed '1,2d; /^$/,$d' > listed
  sed 's/ ([0-9]* renewals*)//' "$1" | awk -v today="${last%T*}" '
    /^[^ ]*: / { cardholder = substr($1, 1, length($1) - 1) }
    /  on loan / && $5 < today { print cardholder, $1, $4, $5, $8, $9, $10 }' |
    LC_ALL=C sort -k 1,1 -k 4,4 -k 2,2 | cmp listed -
  test "$(wc -l < listed)" -gt 500
}
"$PROGRAM" run year --overdue --loss 60 --repeats 60 --delay 600 --crashes 50 | expect_chase_list calm

# Making every scan twice adds a dispute for each, and changes no loan.
loans() { sed -n 's/ *see dispute.*//; /overdue days*$/p' "$1"; }
sed -E '/ (checkout|renew|return) /p' year | "$PROGRAM" run - > doubled
test "$(grep -c 'scanned more than once' doubled)" = "$(grep -cE ' (checkout|renew|return) ' year)"
loans calm > once
loans doubled > twice
test "$(wc -l < once)" -gt "$checkouts"
cmp once twice

# The largest groups that are searched: eight desks each scan a copy, with the same bounds. Half of
# them lend it and half take it back, so every loan can be returned.
awk 'BEGIN {
  print "desks d0 d1 d2 d3 d4 d5 d6 d7"
  bounds = "between 2027-03-01T08:00 and 2027-03-04T18:00"
  for (item = 0; item < 5000; item++) for (desk = 0; desk < 8; desk++) {
    scan = desk < 4 ? "return copy" item : "checkout copy" item " reader" item
    print "2027-03-02T10:00 d" desk, scan, bounds
  }
}' | "$PROGRAM" run - > crowded
test "$(grep -c ': 4 loans, 0 open, 0 overdue days$' crowded)" = 5000
test "$(grep -c '^Dispute' crowded)" = 5000

# Staff void 5,000 of the year's scans, which changes the loans. Then they restore them.
sed '1s/$/ office/' year > staffed
staff() {
  awk -v at="$last" -v step="$1" '$3 ~ /^(checkout|renew|return)$/ {
    number = ++count[$2]
    if (++seen % 10 == 0 && ++made <= 5000) print at, "office", step, $4, $2 "#" number
  }' year
}
{ cat staffed; staff void; } | "$PROGRAM" run - > voided
{ cat staffed; staff void; staff restore; } | "$PROGRAM" run - > restored
test "$(grep -c ' voids ' voided)" = 5000
test "$(grep -c '^  copy[0-9]*  *out ' voided)" = "$((checkouts - $(grep -c ' voids .* checkout to ' voided)))"
test "$(grep -c ' voids .*, overruled$' restored)" = 5000
loans restored | cmp once -
{ cat staffed; staff void; } | "$PROGRAM" run - --overdue | expect_chase_list voided

# They settle each of the year's disputes, and that changes no loan.
disputes=$(grep -c '^Dispute' calm)
test "$disputes" -gt 3000
{
  cat staffed
  awk -v at="$last" '
    /^Dispute/ { printf "\n%s office settle %s", at, $4 }
    /^    [^ ]*#/ { printf " %s", $1 }' calm
} | "$PROGRAM" run - > settled
test "$(grep -c -e '^Dispute' -e 'see dispute' settled)" = 0
test "$(tr -d , < settled | grep -cx "$disputes settled disputes not shown.")" = 1
loans settled | cmp once -

# A report is printed as soon as it's made. To make all of these first would take half an hour.
{ cat staffed; yes "$last office report" | head -n 20000; } > reported
for style in --overdue ''; do
  heading=$(ulimit -t 5; "$PROGRAM" run reported $style | head -n 1)
  test "${heading%%:*}" = "== office at ${last%:*}"
done
