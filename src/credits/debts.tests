import ./samples { deliver, last_entries, sample_ledger, sell, send_back, withdraw }
import ./weights { Weight }

test "what was sold without credit comes back first, and only cancels its debt" {
  var ledger = sample_ledger()
  deliver(edit ledger, "D1", "2026-03-01", "asc", 300)
  sell(edit ledger, "2026-04-01", "ASC", 400)
  send_back(edit ledger, "2026-04-02", 60)
  expect ledger.owed("ASC") == 40
  send_back(edit ledger, "2026-04-03", 340)
  expect last_entries(ledger, 3) == [
    "2026-04-03 returned without credit 40.000 whole ASC -",
    "2026-04-03 debt canceled 40.000 whole ASC -",
    "2026-04-03 returned 300.000 whole ASC D1",
  ]
  expect ledger.owed("ASC") == 0 and ledger.credit("ASC", "whole") == 300
}

test "returning all of a sale leaves no gram owed, however it's split" {
  first = each(Weight(0), 0.001, 33.333, 99.999)
  var ledger = sample_ledger()
  sell(edit ledger, "2026-04-01", "ASC", 100, "peeled")
  send_back(edit ledger, "2026-04-02", first)

  var smaller = sample_ledger()
  sell(edit smaller, "2026-04-01", "ASC", 100 - first, "peeled")
  expect ledger.owed("ASC") == smaller.owed("ASC")

  send_back(edit ledger, "2026-04-02", 100 - first)
  expect ledger.owed("ASC") == 0 and ledger.credit("ASC", "peeled") == 0
}

test "the part whose debt has been repaid comes back last, and undoes that repayment" {
  var ledger = sample_ledger()
  deliver(edit ledger, "D1", "2026-03-01", "asc", 300)
  sell(edit ledger, "2026-04-01", "ASC", 400)
  deliver(edit ledger, "D2", "2026-04-02", "asc", 70)
  send_back(edit ledger, "2026-04-03", 400)
  expect last_entries(ledger, 5) == [
    "2026-04-03 returned without credit 30.000 whole ASC -",
    "2026-04-03 debt canceled 30.000 whole ASC -",
    "2026-04-03 returned 300.000 whole ASC D1",
    "2026-04-03 returned without credit 70.000 whole ASC -",
    "2026-04-03 repayment undone 70.000 whole ASC D2",
  ]
}

test "no more of a return goes to its debt than cancels it" {
  var ledger = sample_ledger()
  deliver(edit ledger, "D1", "2026-03-01", "asc", 0.03, "headless")
  deliver(edit ledger, "D2", "2026-03-01", "asc", 0.01)
  sell(edit ledger, "2026-04-01", "ASC", 0.045, "headless")
  expect ledger.owed("ASC") == 0.014
  send_back(edit ledger, "2026-04-02", 0.01)
  expect ledger.owed("ASC") == 0 and ledger.credit("ASC", "headless") == 0.001
}

// Otherwise the credit that repaid the first sale would back the second, long after it expired.
test "a return doesn't cancel another sale's debt" {
  var ledger = sample_ledger()
  sell(edit ledger, "2026-02-01", "BAP", 100)
  deliver(edit ledger, "D1", "2026-03-01", "bap", 90)
  sell(edit ledger, "2028-01-01", "BAP", 100, id: "S2")
  sell(edit ledger, "2028-01-01", "ASC", 100, id: "S3")
  send_back(edit ledger, "2028-01-02", 100)
  expect ledger.owed("BAP") == 100 and ledger.owed("ASC") == 100
}

test "shrimp whose credit was withdrawn after its sale is no longer owed for once it's back" {
  var ledger = sample_ledger()
  deliver(edit ledger, "D1", "2026-03-01", "dual", 100, "peeled")
  sell(edit ledger, "2026-04-01", "ASC", 100, "peeled")
  withdraw(edit ledger, "2026-04-02", "dual", "ASC", "2026-01-01")
  send_back(edit ledger, "2026-04-02", 48)
  expect last_entries(ledger, 2)
    == ["2026-04-02 returned 48.000 peeled BAP D1", "2026-04-02 debt canceled 92.308 whole ASC -"]
  expect ledger.owed("ASC") == 100 and ledger.credit("ASC", "peeled") == 0
}
