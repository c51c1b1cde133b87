#!/bin/sh
# Runs each command on ten years of a very large plant: 500 farms, and 100,800 each of deliveries,
# runs and sales. It buys twice what it sells, so unused credit piles up until it expires.
set -eu
. "$(dirname "$0")/helpers.sh"

sales=100800  # That's 30 a day, on 28 days of each month.

write_plant() (
  mkdir plant
  cd plant
  start_books
  add_rows schemes 'ASC,12 months' 'BAP,12 months'
  add_rows forms headless,65,whole peeled,52,headless
  awk 'BEGIN {
    for (year = 2017; year < 2027; year++) {
      for (farm = 0; farm < 500; farm++) {
        period = year "-01-01," year "-12-31,50000"
        if (farm % 3 != 0) print "F" farm ",ASC," period >> "certificates.csv"
        if (farm % 3 != 1) print "F" farm ",BAP," period >> "certificates.csv"
      }

      for (month = 1; month <= 12; month++) for (day = 1; day <= 28; day++) {
        date = sprintf("%d-%02d-%02d", year, month, day)
        if (day == 28) {
          print "W" n "," date ",F" month * 3 ",BAP," year "-01-01," date >> "withdrawals.csv"
        }

        for (i = 0; i < 30; i++) {
          scheme = ++n % 2 ? "ASC" : "BAP"
          print "D" n "," date ",F" n % 500 "," date ",whole,1000" >> "deliveries.csv"
          print "P" n "," date ",whole,peeled,750,," scheme >> "processing.csv"
          print "S" n "," date "," scheme ",peeled,260" >> "sales.csv"
        }
      }
    }
  }'
)

# Each check begins with this, so that it has its own copy of the plant's books to change.
enter_copy() {
  mkdir "$1"
  cp plant/*.csv "$1"
  cd "$1"
}

# A third scheme sells on the first day, and never has any credit.
add_lasting_debt() {
  add_rows schemes 'Organic,12 months'
  add_rows sales S0,2017-01-01,Organic,peeled,10
}

# A thousand open orders, on every day of a year. Most of them need runs.
add_orders() {
  add_order_column
  start_tables orders
  awk 'BEGIN {
    for (n = 0; n < 1000; n++) {
      due = sprintf("2027-%02d-%02d", n / 84 + 1, int(n / 3) % 28 + 1)
      print "O" n "," due "," (n % 2 ? "ASC" : "BAP") "," (n % 3 ? "headless" : "peeled") ",500"
    }
  }' >> orders.csv
}

check_the_answers() (
  enter_copy answers

  expect_exit 0 balance . --on 2026-12-31
  expect_nothing_oversold

  expect_exit 0 check . ASC peeled 1000 --on 2026-12-31
  expect_line '^Yes'

  # The largest order plans a run through every lot, on a day that already has runs and sales.
  expect_exit 1 check . ASC peeled 1000000000 --on 2026-12-28
  tail -n 1 out | grep -q '^Warning' || fail "the largest order has no warning"

  # Every sale is in the journal, in full.
  expect_exit 0 journal . --on 2026-12-31
  sold=$(awk -F, '$3 == "sold" { kg += $6 } END { printf "%.0f", kg }' out)
  [ "$sold" = $((sales * 260)) ] || fail "the journal shows $sold kg sold"
)

# A debt that's never repaid doesn't slow down the other schemes' records.
check_a_lasting_debt() (
  enter_copy debt
  add_lasting_debt

  ms=$(time_of 0 balance . --on 2026-12-31)
  expect_line '^Organic is overdrawn'
  is_within "$ms" 250 "$usual_ms" || fail "$usual_ms ms, but $ms with a debt"
)

# Open orders add little to that.
check_open_orders() (
  enter_copy orders
  add_lasting_debt
  add_orders

  ms=$(time_of 0 orders . --on 2026-12-31)
  [ "$(grep -c '^Order' out)" = 1000 ] || fail "not every order has one turn"
  is_within "$ms" 250 "$usual_ms" || fail "$usual_ms ms, but $ms for orders"
)

# The largest order has the longest search for what's free, and that's right to the gram.
check_what_is_free() (
  enter_copy free
  add_lasting_debt
  add_orders

  ms=$(time_of 1 check . ASC peeled 1000000000 --on 2026-12-31)
  is_within "$ms" 250 "$usual_ms" || fail "$usual_ms ms, but $ms for a check"

  free=$(awk '$1 == "Free:" { print $2 }' out)
  over=$(awk -v kg="$free" 'BEGIN { printf "%.3f", kg + 0.001 }')
  expect_exit 1 check . ASC peeled "$free" --on 2026-12-31
  expect_line '^Not yet'
  expect_exit 1 check . ASC peeled "$over" --on 2026-12-31
  expect_line '^Promised'
)

# 100 kg of every sale come back, years later. Another scheme has sold 1 kg as often with no credit
# at all, and all of that comes back too, from its oldest debt on.
check_returns() (
  enter_copy returns
  add_lasting_debt
  add_rows schemes 'Unearned,12 months'
  add_rows forms cooked,44.5,peeled
  start_tables returns
  awk -F, 'NR > 1 {
    print "U" NR ",2017-01-01,Unearned,cooked,1" >> "sales.csv"
    print "R" NR ",2026-12-29," $1 ",100" >> "returns.csv"
    print "R" NR ",2026-12-29,U" NR ",1" >> "returns.csv"
  }' ../plant/sales.csv
  add_order_column  # There's no order book, so this has to be ignored.

  ms=$(time_of 0 journal . --on 2026-12-31)
  is_within "$ms" 500 "$usual_ms" || fail "$usual_ms ms, but $ms with returns"

  back=$(awk -F, '$3 ~ /^returned/ { kg += $6 } END { printf "%.0f", kg }' out)
  [ "$back" = $((sales * 101)) ] || fail "the returns add up to $back kg"
  canceled=$(grep -c ',debt canceled,Unearned,' out)
  [ "$canceled" = "$sales" ] || fail "$canceled debts were canceled"
)

write_plant
check_the_answers

# The other checks' limits are percentages of this.
usual_ms=$(time_of 0 balance plant --on 2026-12-31)
check_a_lasting_debt
check_open_orders
check_what_is_free
check_returns
