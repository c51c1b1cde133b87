#!/bin/sh
# Runs each command on ten years of a very large plant: 500 farms, and 100,800 each of deliveries,
# runs and sales. It buys twice what it sells, so unused credit piles up until it expires.
set -eu
mkdir books
cd books

printf 'scheme,lifetime\nASC,12 months\nBAP,12 months\n' > schemes.csv
printf 'form,yield_percent,made_from\nheadless,65,whole\npeeled,52,headless\n' > forms.csv
echo 'farm,scheme,first_day,last_day,approved_kg' > certificates.csv
echo 'id,date,farm,scheme,first_day,last_day' > withdrawals.csv
echo 'id,date,farm,harvested,form,kg' > deliveries.csv
echo 'id,date,from,to,input_kg,output_kg,scheme' > processing.csv
echo 'id,date,scheme,form,kg' > sales.csv

awk 'BEGIN {
  for (year = 2017; year < 2027; year++) {
    for (farm = 0; farm < 500; farm++) {
      period = year "-01-01," year "-12-31,50000"
      if (farm % 3 != 0) print "F" farm ",ASC," period >> "certificates.csv"
      if (farm % 3 != 1) print "F" farm ",BAP," period >> "certificates.csv"
    }

    for (month = 1; month <= 12; month++) for (day = 1; day <= 28; day++) {
      date = sprintf("%d-%02d-%02d", year, month, day)
      if (day == 28) print "W" n "," date ",F" month * 3 ",BAP," year "-01-01," date >> "withdrawals.csv"
      for (i = 0; i < 30; i++) {
        scheme = ++n % 2 ? "ASC" : "BAP"
        print "D" n "," date ",F" n % 500 "," date ",whole,1000" >> "deliveries.csv"
        print "P" n "," date ",whole,peeled,750,," scheme >> "processing.csv"
        print "S" n "," date "," scheme ",peeled,260" >> "sales.csv"
      }
    }
  }
}'

"$PROGRAM" balance . --on 2026-12-31 > ../balance
if grep -E 'overdrawn|too little' ../balance; then exit 1; fi

"$PROGRAM" check . ASC peeled 1000 --on 2026-12-31 | grep -q '^Yes'

# The largest order plans a run through every lot, on a day that already has runs and sales.
"$PROGRAM" check . ASC peeled 1000000000 --on 2026-12-28 | tail -n 1 | grep -q '^Warning'

# Every sale is in the journal, in full.
"$PROGRAM" journal . --on 2026-12-31 > ../journal
sold=$(awk -F, '$3 == "sold" { kg += $6 } END { printf "%.0f", kg }' ../journal)
[ "$sold" = $((100800 * 260)) ] || { echo "the journal shows $sold kg sold"; exit 1; }

# Prints the processor time of a command, in milliseconds. A check has to exit with 1 here.
time_of() (
  code=0
  "$PROGRAM" "$@" > ../out || code=$?
  if [ "$1" = check ]; then [ "$code" = 1 ]; else [ "$code" = 0 ]; fi || exit 1
  times > ../times
  awk -F '[ms ]' 'NR == 2 { printf "%.0f", ($1 * 60 + $2) * 1000 }' ../times
)

# A debt that's never repaid doesn't slow down the other schemes' records.
usual=$(time_of balance . --on 2026-12-31)
echo 'Organic,12 months' >> schemes.csv
echo 'S0,2017-01-01,Organic,peeled,10' >> sales.csv
in_debt=$(time_of balance . --on 2026-12-31)
grep -q '^Organic is overdrawn' ../out
[ "$in_debt" -le $((usual * 5 / 2)) ] || { echo "$usual ms, but $in_debt with a debt"; exit 1; }

# A thousand open orders, on every day of a year, add little to that. Most of them need runs.
awk 'NR == 1 { print $0 ",order"; next } { print $0 "," }' sales.csv > ../sales
mv ../sales sales.csv
awk 'BEGIN {
  print "id,due,scheme,form,kg"
  for (n = 0; n < 1000; n++) {
    due = sprintf("2027-%02d-%02d", n / 84 + 1, int(n / 3) % 28 + 1)
    print "O" n "," due "," (n % 2 ? "ASC" : "BAP") "," (n % 3 ? "headless" : "peeled") ",500"
  }
}' > orders.csv

planning=$(time_of orders . --on 2026-12-31)
[ "$(grep -c '^Order' ../out)" = 1000 ]
[ "$planning" -le $((usual * 5 / 2)) ] || { echo "$usual ms, but $planning for orders"; exit 1; }

# The largest order has the longest search for what's free.
quoting=$(time_of check . ASC peeled 1000000000 --on 2026-12-31)
[ "$quoting" -le $((usual * 5 / 2)) ] || { echo "$usual ms, but $quoting for a check"; exit 1; }
free=$(awk '$1 == "Free:" { print $2 }' ../out)
over=$(awk -v kg="$free" 'BEGIN { printf "%.3f", kg + 0.001 }')
"$PROGRAM" check . ASC peeled "$free" --on 2026-12-31 | grep -qE '^(Yes|Not yet)'
"$PROGRAM" check . ASC peeled "$over" --on 2026-12-31 | grep -q '^Promised'

# Part of every sale comes back, years later. Another scheme has sold as often with no credit at all,
# and all of that comes back too, from its oldest debt on.
rm orders.csv
echo 'Unearned,12 months' >> schemes.csv
awk -F, 'BEGIN { print "id,date,sale,kg" } $3 == "ASC" || $3 == "BAP" {
  print "U" NR ",2017-01-01,Unearned,cooked,1," >> "../sales"
  print "R" NR ",2026-12-29," $1 ",100"
  print "R" NR ",2026-12-29,U" NR ",1"
}' sales.csv > returns.csv
cat ../sales >> sales.csv
echo 'cooked,44.5,peeled' >> forms.csv

returning=$(time_of journal . --on 2026-12-31)
[ "$returning" -le $((usual * 5)) ] || { echo "$usual ms, but $returning with returns"; exit 1; }
totals=$(awk -F, '$3 ~ /^returned/ { back += $6 } $3 == "debt canceled" && $4 == "Unearned" { debts++ }
  END { printf "%.0f %d", back, debts }' ../out)
[ "$totals" = "$((100800 * 101)) 100800" ] || { echo "the returns add up to $totals"; exit 1; }
