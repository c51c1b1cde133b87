#!/bin/sh
# One sale's debt is repaid 100,000 times, since each delivery but the last is withdrawn. Its return
# goes through them all.
set -eu
. "$(dirname "$0")/helpers.sh"

start_books
start_tables returns
add_rows schemes ASC,unlimited
add_rows sales S1,1700-01-01,ASC,whole,100
add_rows returns R1,2026-01-01,S1,100
awk 'BEGIN {
  for (n = 0; n < 100000; n++) {
    date = sprintf("%d-%02d-%02d", 1701 + n / 336, n / 28 % 12 + 1, n % 28 + 1)
    print "F" n ",ASC," date "," date ",100" >> "certificates.csv"
    print "D" n "," date ",F" n "," date ",whole,100" >> "deliveries.csv"
    if (n > 0) print "W" n "," date ",F" n - 1 ",ASC,1700-01-01," >> "withdrawals.csv"
  }
}'

expect_exit 0 journal . --on 2026-12-31
last=$(tail -n 1 out)
[ "$last" = '2026-01-01,R1,repayment undone,ASC,whole,100.000,D99999' ] ||
  fail "the journal ends with $last"
