#!/bin/sh
# One sale's debt is repaid 100,000 times, since each delivery but the last is withdrawn. Its return
# goes through them all.
set -eu

printf 'scheme,lifetime\nASC,unlimited\n' > schemes.csv
echo 'form,yield_percent,made_from' > forms.csv
echo 'id,date,from,to,input_kg,output_kg,scheme' > processing.csv
printf 'id,date,scheme,form,kg\nS1,1700-01-01,ASC,whole,100\n' > sales.csv
printf 'id,date,sale,kg\nR1,2026-01-01,S1,100\n' > returns.csv
awk 'BEGIN {
  print "farm,scheme,first_day,last_day,approved_kg" > "certificates.csv"
  print "id,date,farm,harvested,form,kg" > "deliveries.csv"
  print "id,date,farm,scheme,first_day,last_day" > "withdrawals.csv"
  for (n = 0; n < 100000; n++) {
    date = sprintf("%d-%02d-%02d", 1701 + n / 336, n / 28 % 12 + 1, n % 28 + 1)
    print "F" n ",ASC," date "," date ",100" > "certificates.csv"
    print "D" n "," date ",F" n "," date ",whole,100" > "deliveries.csv"
    if (n > 0) print "W" n "," date ",F" n - 1 ",ASC,1700-01-01," > "withdrawals.csv"
  }
}'

"$PROGRAM" journal . --on 2026-12-31 | tail -n 1 > out
[ "$(cat out)" = '2026-01-01,R1,repayment undone,ASC,whole,100.000,D99999' ]
