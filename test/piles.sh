#!/bin/sh
# Times books in which ASC credit never expires and piles up. Selling BAP from them should take
# about as long as selling ASC, and open orders should add little.
set -eu
. "$(dirname "$0")/helpers.sh"

# Books are sized by their deliveries, of which there are 30 a day on 28 days of each month. When
# each record searched the whole pile, five years took 5 to 20 times as long under BAP. The nine
# cases that vary the pile have half of that, which is quicker and still shows such a search. Orders
# are timed against the ten years that README.md speaks of.
month=840
year=$((12 * month))
five_years=$((5 * year))
thirty_months=$((30 * month))
ten_years=$((10 * year))

# A return comes this many sales after its own. That's halfway through the thirty months, so half of
# the sales have one, and it puts old credit back in line ahead of many lots.
return_lag=$((15 * month))

# write_pile DELIVERIES BAP_LIFETIME FARM,SCHEME... writes books with those certificates and no
# sales. Each delivery is 1,000 kg. Every third is from the farm F, and the rest are from G.
write_pile() {
  deliveries=$1
  bap_lifetime=$2
  shift 2
  certified=$*

  start_books
  start_tables orders returns
  add_rows schemes ASC,unlimited "BAP,$bap_lifetime" GAP,unlimited
  add_rows forms peeled,52,whole cooked,44.5,peeled
  printf '%s,2017-01-01,2026-12-31,200000000\n' "$@" >> certificates.csv
  add_order_column
  awk -v count="$deliveries" -v year="$year" -v month="$month" 'BEGIN {
    for (n = 0; n < count; n++) {
      date = sprintf("%d-%02d-%02d", 2017 + n / year, n / month % 12 + 1, n / 30 % 28 + 1)
      print "D" n "," date "," (n % 3 ? "G" : "F") "," date ",whole,1000"
    }
  }' >> deliveries.csv
}

# These three add a row for each delivery, on its date.

# add_runs SCHEME KG peels that much whole shrimp.
add_runs() {
  awk -F, -v scheme="$1" -v kg="$2" 'NR > 1 {
    print "P" NR - 2 "," $2 ",whole,peeled," kg ",," scheme
  }' deliveries.csv >> processing.csv
}

# add_sales SCHEME FORM KG
add_sales() {
  awk -F, -v scheme="$1" -v form="$2" -v kg="$3" 'NR > 1 {
    print "S" NR - 2 "," $2 "," scheme "," form "," kg
  }' deliveries.csv >> sales.csv
}

# add_returns KG begins once there's a sale that's old enough.
add_returns() {
  awk -F, -v lag="$return_lag" -v kg="$1" 'NR - 2 >= lag {
    print "R," $2 ",S" NR - 2 - lag "," kg
  }' deliveries.csv >> returns.csv
}

# The ways to trade under a scheme. If only F has BAP, that's 333 kg for each delivery, so peeling
# 250 kg stays within it and the others overdraw it.
sell_whole() { add_sales "$1" whole 500; }
peel_250_kg() { add_runs "$1" 250; add_sales "$1" peeled 130; }
peel_400_kg() { add_runs "$1" 400; add_sales "$1" peeled 200; }
sell_and_return() { sell_whole "$1"; add_returns 100; }

# time_trade TRADE SCHEME replaces the books' runs, sales and returns, and times a balance.
time_trade() {
  start_tables processing sales returns
  "$1" "$2"
  add_order_column
  time_of 0 balance . --on 2026-12-31
}

failed=0

# compare_schemes TRADE PERCENT lets BAP take that much of ASC's time. BAP's balance is left in out.
# These runs are short enough for a busy machine to upset one, so it has three tries.
compare_schemes() {
  for _ in 1 2 3; do
    asc_ms=$(time_trade "$1" ASC)
    bap_ms=$(time_trade "$1" BAP)
    if is_within "$bap_ms" "$2" "$asc_ms"; then return; fi
  done

  echo "$certified; $1: $asc_ms ms, but $bap_ms under BAP"
  failed=1
}

# BAP has no credit at all.
write_pile "$five_years" unlimited F,ASC G,ASC
compare_schemes sell_whole 250
expect_line '^BAP is overdrawn by 25200000\.000 kg'

# BAP has all the credit that it needs, but shares it with ASC.
write_pile "$five_years" '12 months' F,ASC F,BAP G,ASC
compare_schemes peel_250_kg 250
expect_nothing_oversold

# It shouldn't matter whether BAP's credit is among the pile, after it or before it, nor whether a
# run, a sale or a debt takes it.
for certificates in 'F,BAP G,ASC' 'F,BAP F,GAP G,ASC' 'F,BAP G,ASC G,GAP'; do
  write_pile "$thirty_months" unlimited $certificates
  compare_schemes sell_whole 250
  compare_schemes peel_400_kg 250

  # Only BAP is overdrawn, so each of its returns puts a lot in line and takes it out again. That
  # shifts the lots behind it, and there are four times as many when no sale uses the pile.
  compare_schemes sell_and_return 800
done

# A check has to answer a thousand open orders, over the next year, that each need a run.
write_pile "$ten_years" unlimited F,ASC G,ASC
usual_ms=$(time_of 0 balance . --on 2026-12-31)
awk 'BEGIN { for (n = 0; n < 1000; n++) {
  printf "O%d,2027-%02d-%02d,ASC,cooked,500\n", n, n / 84 + 1, int(n / 3) % 28 + 1
} }' >> orders.csv

ms=$(time_of 1 check . ASC cooked 1000 --on 2026-12-31)
expect_line '^Not yet'
is_within "$ms" 400 "$usual_ms" || fail "$usual_ms ms, but $ms for a check"

exit $failed
