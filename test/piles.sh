#!/bin/sh
# Times books in which ASC credit never expires and piles up. Selling BAP from them should take about
# as long as selling ASC, and open orders should add little.
set -eu

# Writes books with 30 deliveries a day, $1 in all. Every third is from F, and the rest from G.
# $2 is BAP's lifetime, and $3 lists the certificates. $4 is awk that adds the other rows for a
# delivery n, on the date d, under the scheme s, which is $5.
write_books() {
  printf 'scheme,lifetime\nASC,unlimited\nBAP,%s\nGAP,unlimited\n' "$2" > schemes.csv
  printf 'form,yield_percent,made_from\npeeled,52,whole\ncooked,44.5,peeled\n' > forms.csv
  echo farm,scheme,first_day,last_day,approved_kg > certificates.csv
  printf '%s,2017-01-01,2026-12-31,200000000\n' $3 >> certificates.csv
  echo id,date,farm,scheme,first_day,last_day > withdrawals.csv
  echo id,date,farm,harvested,form,kg > deliveries.csv
  echo id,date,from,to,input_kg,output_kg,scheme > processing.csv
  echo id,date,scheme,form,kg,order > sales.csv
  echo id,date,sale,kg > returns.csv
  echo id,due,scheme,form,kg > orders.csv
  awk -v count="$1" -v s="$5" '
    function sell(form, kg) { print "S" n "," d "," s "," form "," kg "," >> "sales.csv" }
    function peel(kg) { print "P" n "," d ",whole,peeled," kg ",," s >> "processing.csv" }
    BEGIN { for (n = 0; n < count; n++) {
      d = sprintf("%d-%02d-%02d", 2017 + n / 10080, n / 840 % 12 + 1, n / 30 % 28 + 1)
      print "D" n "," d "," (n % 3 ? "G" : "F") "," d ",whole,1000" >> "deliveries.csv"
      '"$4"'
    } }'
}

# Prints the processor time of a command that gives an answer, in milliseconds.
time_of() (
  "$PROGRAM" "$@" --on 2026-12-31 > out || [ $? = 1 ] || exit 1
  times > times
  awk -F '[ms ]' 'NR == 2 { printf "%.0f", ($1 * 60 + $2) * 1000 }' times
)

failed=0

# BAP may take $1 percent of ASC's time. The other arguments are the first four of write_books.
# These runs are short enough for a busy machine to upset one, so it has three tries.
compare_schemes() {
  percent=$1
  shift
  for _ in 1 2 3; do
    write_books "$@" ASC
    asc=$(time_of balance .)
    write_books "$@" BAP
    bap=$(time_of balance .)
    if [ "$bap" -le $((asc * percent / 100)) ]; then return; fi
  done

  echo "$3; $4: $asc ms, but $bap under BAP"
  failed=1
}

compare_schemes 250 50400 unlimited 'F,ASC G,ASC' 'sell("whole", 500)'
grep -q '^BAP is overdrawn by 25200000.000 kg' out

compare_schemes 250 50400 '12 months' 'F,ASC F,BAP G,ASC' 'peel(250); sell("peeled", 130)'
if grep -E 'overdrawn|too little' out; then exit 1; fi

# It shouldn't matter whether BAP's credit is among the pile, after it or before it, nor whether a
# run, a sale or a debt takes it.
returning='sell("whole", 500); if (n >= 12600) print "R," d ",S" n - 12600 ",100" >> "returns.csv"'
for certificates in 'F,BAP G,ASC' 'F,BAP F,GAP G,ASC' 'F,BAP G,ASC G,GAP'; do
  compare_schemes 250 25200 unlimited "$certificates" 'sell("whole", 500)'
  compare_schemes 250 25200 unlimited "$certificates" 'peel(400); sell("peeled", 200)'

  # Only BAP is overdrawn, so each of its returns puts a lot in line and takes it out again. That
  # shifts the lots behind it, and there are four times as many when no sale uses the pile.
  compare_schemes 800 25200 unlimited "$certificates" "$returning"
done

write_books 100800 unlimited 'F,ASC G,ASC' '' ASC
usual=$(time_of balance .)
awk 'BEGIN { for (n = 0; n < 1000; n++) {
  printf "O%d,2027-%02d-%02d,ASC,cooked,500\n", n, n / 84 + 1, int(n / 3) % 28 + 1
} }' >> orders.csv

quoting=$(time_of check . ASC cooked 1000)
grep -q '^Not yet' out
[ "$quoting" -le $((usual * 4)) ] || { echo "$usual ms, but $quoting for a check"; failed=1; }

exit $failed
