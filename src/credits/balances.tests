import ./samples { certificate, day, deliver, sample_ledger }
import ./schemes { Scheme }

test "a balance shows what's shared, what could be made and what expires next" {
  var ledger = sample_ledger()
  deliver(edit ledger, "D1", "2026-03-01", "dual", 100)
  deliver(edit ledger, "D2", "2026-03-02", "dual", 30, "headless")
  deliver(edit ledger, "D3", "2026-03-02", "asc", 20, "headless")
  deliver(edit ledger, "D4", "2026-03-03", "asc", 7, "headless")
  all = balances(ledger, day("2026-03-03"))
  expect all.map(balance => balance.if_processed_kg) == [100, 122, 97.6, 100, 95, 76]
  expect all[1] == Balance {
    scheme: "ASC",
    form: "headless",
    credit_kg: 57,
    shared_kg: 30,
    if_processed_kg: 122,
    next_expiry: Expiry { last_day: day("2027-03-01"), kg: 50 },
  }

  later = balances(ledger, day("2026-09-02"))
  expect later.map(balance => balance.credit_kg) == [100, 57, 0, 0, 0, 0]
  expect later.all(balance => balance.shared_kg == 0)
  expect balances(ledger, day("2026-03-02")) fails :out_of_order(_, _)
}

test "credit with no lifetime has no expiry" {
  var ledger = Ledger.new()
  date = day("2026-03-01")
  ledger.add_scheme(Scheme { name: "ASC", lifetime: :unlimited })
  ledger.add_certificate(certificate("asc", "ASC", 5, date, date))
  deliver(edit ledger, "D1", "2026-03-01", "asc", 5)
  balance = balances(ledger, end_of_time)[0]
  expect balance.credit_kg == 5 and balance.next_expiry is none
}
