import ./samples { day, deliver, sample_ledger, sell }

fn ask(ledger: Ledger, date: Str, scheme: Str, kg: Weight, form: Str) -> Answer {
  check_order(ledger, Order { date: day(date), scheme, form, kg })
}

fn stocked_ledger() -> Ledger {
  var ledger = sample_ledger()
  deliver(edit ledger, "D1", "2026-03-01", "dual", 100)
  deliver(edit ledger, "D2", "2026-03-01", "dual", 65, "headless")
  deliver(edit ledger, "D3", "2026-03-01", "dual", 10, "peeled")
  ledger
}

test "an order is ready up to the last gram of credit in its form" {
  expect ask(stocked_ledger(), "2026-03-01", "ASC", 10, "peeled").verdict == :ready
  expect ask(stocked_ledger(), "2026-03-01", "ASC", 10.001, "peeled").verdict == :after_processing
  expect ask(stocked_ledger(), "2026-03-01", "ASC", 100.001, "whole").verdict == :short
}

test "the nearest form is processed first, and no more of it than is needed" {
  answer = ask(stocked_ledger(), "2026-03-01", "ASC", 88, "peeled")
  expect answer.verdict == :after_processing and answer.purchases.is_empty()
  expect answer.runs == [
    PlannedRun { from: "headless", input_kg: 65, output_kg: 52 },
    PlannedRun { from: "whole", input_kg: 50, output_kg: 26 },
  ]
}

test "what's missing can be bought in any form that leads to the order's" {
  answer = ask(stocked_ledger(), "2026-03-01", "ASC", 115, "peeled")
  expect answer.verdict == :short and answer.missing_kg == 1
  expect answer.purchases == [
    Purchase { form: "whole", kg: 1.925 },
    Purchase { form: "headless", kg: 1.252 },
    Purchase { form: "peeled", kg: 1 },
  ]
}

test "credit that expires before the order's date doesn't count" {
  expect ask(stocked_ledger(), "2026-08-31", "BAP", 10, "peeled").verdict == :ready
  expect ask(stocked_ledger(), "2026-09-01", "BAP", 10, "peeled").missing_kg == 10
}

test "a debt has to be bought as well" {
  var ledger = sample_ledger()
  sell(edit ledger, "2026-03-01", "ASC", 100)
  expect ask(ledger, "2026-03-01", "ASC", 65, "headless").purchases
    == [Purchase { form: "whole", kg: 200 }, Purchase { form: "headless", kg: 130 }]
}

test "an answer with something to buy gives the other schemes' debts, but not its own" {
  var ledger = sample_ledger()
  sell(edit ledger, "2026-03-01", "BAP", 26, "peeled")
  expect ask(ledger, "2026-03-02", "ASC", 1, "whole").other_debts
    == [Debt { scheme: "BAP", kg: 50 }]
  expect ask(ledger, "2026-03-02", "ASC", 0, "whole").other_debts.is_empty()
  expect ask(ledger, "2026-03-02", "BAP", 1, "whole").other_debts.is_empty()

  // Nothing is missing here, but its own debt has to be bought.
  sell(edit ledger, "2026-03-01", "ASC", 7)
  expect ask(ledger, "2026-03-02", "BAP", 0, "whole").other_debts == [Debt { scheme: "ASC", kg: 7 }]
}

test "an order is refused if it's backdated or names something unknown" {
  expect ask(stocked_ledger(), "2026-02-28", "ASC", 1, "whole") fails :out_of_order(_, _)
  expect ask(stocked_ledger(), "2026-03-01", "MSC", 1, "whole") fails :unknown_scheme("MSC")
  expect ask(stocked_ledger(), "2026-03-01", "ASC", 1, "tails") fails :unknown_form("tails")
}
