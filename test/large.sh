#!/bin/sh
# Runs large scenarios through the built program. Each check is a function, and they're all called
# at the end. Most begin with one generated year of a town's library.
set -eu

bad_network='--loss 60 --repeats 60 --delay 600 --crashes 50'

# Prints the rows and totals of the report in that file, without their references to disputes.
loans() { sed -n 's/ *see dispute.*//; /overdue days*$/p' "$1"; }

# Reads a chase list. It has to have just the loans that the full report in that file shows as on
# loan and due before the year's last day.
expect_chase_list() {
  tr -s ' ' | sed '1,2d; /^$/,$d' > listed
  sed 's/ ([0-9]* renewals*)//' "$1" | awk -v today="${last%T*}" '
    /^[^ ]*: / { cardholder = substr($1, 1, length($1) - 1) }
    /  on loan / && $5 < today { print cardholder, $1, $4, $5, $8, $9, $10 }' |
    LC_ALL=C sort -k 1,1 -k 4,4 -k 2,2 | cmp listed -
  test "$(wc -l < listed)" -gt 500
}

# Prints the steps in which the office voids or restores 5,000 of the year's scans.
staff() {
  awk -v at="$last" -v step="$1" '$3 ~ /^(checkout|renew|return)$/ {
    number = ++count[$2]
    if (++seen % 10 == 0 && ++made <= 5000) print at, "office", step, $4, $2 "#" number
  }' year
}

# The checks share these. `staffed` is the year with one more desk, the office. `calm` is the year's
# report on a perfect network, and `calm_loans` is that report's loans.
"$PROGRAM" generate --days 365 --branches 5 --copies 10000 --cardholders 3000 > year
sed '1s/$/ office/' year > staffed
"$PROGRAM" run year --loss 0 --repeats 0 --delay 0 --crashes 0 | grep -v '^Network:' > calm
loans calm > calm_loans
last=$(tail -n 1 year | cut -d ' ' -f 1)
checkouts=$(grep -c ' checkout ' year)

faults_change_no_report() {
  "$PROGRAM" run year $bad_network | grep -v '^Network:' > stormy
  cmp calm stormy
}

each_checkout_is_one_loan_and_no_copy_is_out_twice() {
  test "$checkouts" -gt 10000
  test "$(grep -c '^  copy[0-9]*  *out ' calm)" = "$checkouts"
  test -z "$(awk '/  on loan / { print $1 }' calm | sort | uniq -d)"
}

chase_list_agrees_with_the_report() {
  "$PROGRAM" run year --overdue $bad_network | expect_chase_list calm
}

rescans_add_disputes_and_change_no_loan() {
  sed -E '/ (checkout|renew|return) /p' year | "$PROGRAM" run - > doubled
  test "$(grep -c 'scanned more than once' doubled)" = "$(grep -cE ' (checkout|renew|return) ' year)"
  test "$(wc -l < calm_loans)" -gt "$checkouts"
  loans doubled | cmp calm_loans -
}

# Eight desks each scan a copy, with the same bounds. Half of them lend it and half take it back, so
# every loan can be returned.
largest_groups_have_no_surprise() {
  awk 'BEGIN {
    print "desks d0 d1 d2 d3 d4 d5 d6 d7"
    bounds = "between 2027-03-01T08:00 and 2027-03-04T18:00"
    for (item = 0; item < 5000; item++) for (desk = 0; desk < 8; desk++) {
      scan = desk < 4 ? "return copy" item : "checkout copy" item " reader" item
      print "2027-03-02T10:00 d" desk, scan, bounds
    }
  }' | "$PROGRAM" run - > crowded
  test "$(grep -c ': 4 loans, 0 open, 0 overdue days$' crowded)" = 5000
  test "$(grep -c '^Dispute' crowded)" = 5000
}

voids_change_the_loans_and_restores_undo_them() {
  { cat staffed; staff void; } | "$PROGRAM" run - > voided
  test "$(grep -c ' voids ' voided)" = 5000
  cancelled=$(grep -c ' voids .* checkout to ' voided)
  test "$(grep -c '^  copy[0-9]*  *out ' voided)" = "$((checkouts - cancelled))"
  { cat staffed; staff void; } | "$PROGRAM" run - --overdue | expect_chase_list voided

  { cat staffed; staff void; staff restore; } | "$PROGRAM" run - > restored
  test "$(grep -c ' voids .*, overruled$' restored)" = 5000
  loans restored | cmp calm_loans -
}

settling_every_dispute_changes_no_loan() {
  disputes=$(grep -c '^Dispute' calm)
  test "$disputes" -gt 3000
  {
    cat staffed
    awk -v at="$last" '
      /^Dispute/ { printf "\n%s office settle %s", at, $4 }
      /^    [^ ]*#/ { printf " %s", $1 }' calm
  } | "$PROGRAM" run - > settled
  test "$(grep -c -e '^Dispute' -e 'see dispute' settled)" = 0
  test "$(tr -d , < settled | grep -cx "$disputes settled disputes not shown.")" = 1
  loans settled | cmp calm_loans -
}

# To make all of these reports before printing the first would take half an hour.
a_report_is_printed_as_soon_as_it_is_made() {
  { cat staffed; yes "$last office report" | head -n 20000; } > reported
  for style in --overdue ''; do
    heading=$(ulimit -t 5; "$PROGRAM" run reported $style | head -n 1)
    test "${heading%%:*}" = "== office at ${last%:*}"
  done
}

faults_change_no_report
each_checkout_is_one_loan_and_no_copy_is_out_twice
chase_list_agrees_with_the_report
rescans_add_disputes_and_change_no_loan
largest_groups_have_no_surprise
voids_change_the_loans_and_restores_undo_them
settling_every_dispute_changes_no_loan
a_report_is_printed_as_soon_as_it_is_made
