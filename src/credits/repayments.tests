import ./ledger { Ledger }
import ./samples { deliver, last_entries, sample_ledger, sell, send_back, withdraw }
import ./weights { Kg, Weight }

// The sales S1 and S2 each have 100 kg with no credit behind it.
fn ledger_with_two_debts() -> Ledger {
  var ledger = sample_ledger()
  for id in ["S1", "S2"] { sell(edit ledger, "2026-02-01", "ASC", 100, id: id) }
  ledger
}

test "a return undoes its own sale's repayments from the latest, each in its form" {
  var ledger = ledger_with_two_debts()
  deliver(edit ledger, "D1", "2026-03-01", "asc", 39, "headless")
  deliver(edit ledger, "D2", "2026-03-02", "dual", 70)
  deliver(edit ledger, "D3", "2026-03-03", "asc", 70)
  send_back(edit ledger, "2026-04-01", 80, "S1")
  expect last_entries(ledger, 3) == [
    "2026-04-01 returned without credit 80.000 whole ASC -",
    "2026-04-01 repayment undone 40.000 whole ASC+BAP D2",
    "2026-04-01 repayment undone 26.000 headless ASC D1",
  ]
}

// This is the example at the top of debts.stet.
test "if a repayment of two debts is withdrawn, each sale keeps its own part of the new debt" {
  var ledger = ledger_with_two_debts()
  deliver(edit ledger, "D1", "2026-03-01", "asc", 200)
  withdraw(edit ledger, "2026-03-02", "asc", "ASC", "2026-01-01")
  deliver(edit ledger, "D2", "2026-03-03", "dual", 130)

  var other = copy ledger
  send_back(edit ledger, "2026-04-01", 100, "S1")
  expect last_entries(ledger, 3) == [
    "2026-04-01 returned without credit 100.000 whole ASC -",
    "2026-04-01 repayment undone 100.000 whole ASC+BAP D2",
    "2026-04-01 repaid 70.000 whole ASC D2",
  ]

  send_back(edit other, "2026-04-01", 100, "S2")
  expect last_entries(other, 3) == [
    "2026-04-01 returned without credit 100.000 whole ASC -",
    "2026-04-01 debt canceled 70.000 whole ASC -",
    "2026-04-01 repayment undone 30.000 whole ASC+BAP D2",
  ]
}

test "a repayment that has expired doesn't come back, and isn't owed if it's then withdrawn" {
  var ledger = sample_ledger()
  sell(edit ledger, "2026-02-01", "BAP", 100)
  deliver(edit ledger, "D1", "2026-03-01", "bap", 60)
  deliver(edit ledger, "D2", "2026-03-01", "dual", 40)
  send_back(edit ledger, "2026-09-01", 100)
  for farm in ["bap", "dual"] {
    withdraw(edit ledger, "2026-09-02", farm, "BAP", "2026-01-01")
  }

  expect last_entries(ledger, 2) == [
    "2026-09-01 returned without credit 100.000 whole BAP -",
    "2026-09-01 repayment undone 40.000 whole ASC D2",
  ]
  expect ledger.owed("BAP") == 0 and ledger.credit("BAP", "whole") == 0
}

test "a repayment that was withdrawn comes back under its other schemes" {
  var ledger = sample_ledger()
  sell(edit ledger, "2026-02-01", "ASC", 100)
  deliver(edit ledger, "D1", "2026-03-01", "dual", 100)
  withdraw(edit ledger, "2026-03-02", "dual", "ASC", "2026-01-01")
  send_back(edit ledger, "2026-04-01", 100)
  expect last_entries(ledger, 2) == [
    "2026-04-01 repayment undone 100.000 whole BAP D1",
    "2026-04-01 debt canceled 100.000 whole ASC -",
  ]
}

type Row = Int where 0 <= it < 3

test "however returns are split, the credit is what the rest of the sales would have left" (
  rows: List<Row>,
) {
  var left = [Weight(0.04), 0.031, 0.023], ledger = ledger_repaid_for(left)
  for at in rows + [0; 40] + [1; 40] + [2; 40] {
    if left[at] == 0 { continue }
    left[at] -= 0.001
    send_back(edit ledger, "2026-04-01", 0.001, "S{at}")
    expect ledger.credit("ASC", "peeled") == ledger_repaid_for(left).credit("ASC", "peeled")
  }

  expect ledger.credit("ASC", "peeled") == 1
}

// One delivery of 1 kg peeled repays these sales of whole shrimp.
fn ledger_repaid_for(sales: [Weight]) -> Ledger {
  var ledger = sample_ledger()
  for at, kg in sales { sell(edit ledger, "2026-02-01", "ASC", kg, id: "S{at}") }
  deliver(edit ledger, "D1", "2026-03-01", "asc", 1, "peeled")
  ledger
}
