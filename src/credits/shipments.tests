import ./ledger { Ledger }
import ./samples { day, deliver, last_entries, sample_ledger, sell, send_back, withdraw }
import ./weights { Weight }

// The sale "S" takes all 100 kg of D1, which is ASC, and then 40 kg of D2, which is BAP too.
fn ledger_with_sale() -> Ledger {
  var ledger = sample_ledger()
  deliver(edit ledger, "D1", "2026-02-01", "asc", 100)
  deliver(edit ledger, "D2", "2026-03-01", "dual", 40)
  sell(edit ledger, "2026-04-01", "ASC", 140)
  ledger
}

test "the credit that a sale used last comes back first, under all of its schemes" {
  var ledger = ledger_with_sale()
  for kg in [Weight(30), 0, 15, 95] { send_back(edit ledger, "2026-04-02", kg) }
  expect last_entries(ledger, 4) == [
    "2026-04-02 returned 30.000 whole ASC+BAP D2",
    "2026-04-02 returned 10.000 whole ASC+BAP D2",
    "2026-04-02 returned 5.000 whole ASC D1",
    "2026-04-02 returned 95.000 whole ASC D1",
  ]
  expect ledger.credit("ASC", "whole") == 140 and ledger.credit("BAP", "whole") == 40
}

test "a return doesn't renew credit" {
  var ledger = ledger_with_sale()
  for date in ["2026-08-31", "2026-09-01"] { send_back(edit ledger, date, 10) }
  send_back(edit ledger, "2027-02-01", 30)
  expect last_entries(ledger, 5) == [
    "2026-08-31 returned 10.000 whole ASC+BAP D2",
    "2026-09-01 expired 10.000 whole BAP D2",
    "2026-09-01 returned 10.000 whole ASC D2",
    "2027-02-01 returned 20.000 whole ASC D2",
    "2027-02-01 returned without credit 10.000 whole ASC D1",
  ]
  expect ledger.credit("ASC", "whole") == 40 and ledger.credit("BAP", "whole") == 0
}

test "credit doesn't come back under a scheme that's been withdrawn" {
  (withdrawn, spared) = each(("ASC", "BAP"), ("BAP", "ASC"))
  var ledger = ledger_with_sale()
  withdraw(edit ledger, "2026-04-02", "dual", withdrawn, "2026-01-01")
  send_back(edit ledger, "2026-04-02", 40)
  expect ledger.credit(withdrawn, "whole") == 0 and ledger.credit(spared, "whole") == 40
}

test "a later withdrawal takes what came back, and only the rest is owed" {
  var ledger = ledger_with_sale()
  send_back(edit ledger, "2026-04-02", 70)
  withdraw(edit ledger, "2026-04-03", "dual", "ASC", "2026-01-01")
  withdraw(edit ledger, "2026-04-03", "asc", "ASC", "2026-01-01")
  expect last_entries(ledger, 3) == [
    "2026-04-03 withdrawn 40.000 whole ASC D2",
    "2026-04-03 withdrawn 30.000 whole ASC D1",
    "2026-04-03 withdrawn after use 70.000 whole ASC D1",
  ]
  expect ledger.owed("ASC") == 70
}

test "returned credit repays debts, in the order of the schemes' table" {
  var ledger = ledger_with_sale()
  sell(edit ledger, "2026-04-01", "BAP", 25, id: "S2")
  sell(edit ledger, "2026-04-01", "ASC", 25, id: "S3")
  send_back(edit ledger, "2026-04-02", 40)
  expect ledger.owed("ASC") == 0 and ledger.owed("BAP") == 10
}

test "a return needs just one earlier sale with its id, and a refused one changes nothing" {
  var ledger = ledger_with_sale()
  expect send_back(edit ledger, "2026-04-01", 1) fails :no_earlier_sale("S", _)
  expect send_back(edit ledger, "2030-01-01", 1, "s") fails :no_earlier_sale("s", _)
  expect send_back(edit ledger, "2030-01-01", 140.001) fails :returned_too_much("S", _)
  expect ledger.accounts.today == day("2026-04-01")

  sell(edit ledger, "2026-04-05", none, 1)
  send_back(edit ledger, "2026-04-05", 1)
  sell(edit ledger, "2026-04-06", none, 1)
  expect send_back(edit ledger, "2026-04-06", 1) fails :several_sales("S", _)
  expect ledger.credit("ASC", "whole") == 1
}

test "a return from a sale with no scheme changes no credit, but is limited to its weight" {
  var ledger = ledger_with_sale()
  sell(edit ledger, "2026-04-01", none, 5, id: "plain")
  before = copy ledger.accounts.journal
  send_back(edit ledger, "2026-04-02", 5, "plain")
  expect ledger.accounts.journal == before and ledger.credit("ASC", "whole") == 0
  expect send_back(edit ledger, "2026-04-02", 0.001, "plain") fails :returned_too_much("plain", _)
}
