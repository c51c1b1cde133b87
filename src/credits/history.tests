import ./samples { certificate, day }

fn sample_history() -> History {
  date = day("2026-03-01")
  History {
    schemes: [Scheme { name: "ASC", lifetime: :months(12) }],
    forms: [Form { name: "peeled", yield: 50, made_from: ["whole"] }],
    certificates: [certificate("F", "ASC", 500)],
    deliveries: [Delivery { id: "D1", date, farm: "F", harvested: date, form: "whole", kg: 100 }],
    runs: [Run { id: "P1", date, from: "whole", to: "peeled", input_kg: 100 }],
    sales: [
      Sale { id: "S2", date: day("2026-04-01"), scheme: "ASC", form: "peeled", kg: 20 },
      Sale { id: "S1", date, scheme: "ASC", form: "peeled", kg: 10 },
    ],
  }
}

test "events are sorted, and a day's delivery can be processed and sold that day" {
  ledger = fold(sample_history())
  expect ledger.accounts.journal.map(entry => "{entry.event else ""} {entry.movement.title()}")
    == ["D1 earned", "P1 processed", "P1 produced", "S1 sold", "S2 sold"]
  expect ledger.credit("ASC", "peeled") == 20
}

test "a fold can stop at a date" {
  expect fold(sample_history(), through: day("2026-03-31")).credit("ASC", "peeled") == 40
  expect fold(sample_history(), through: day("2026-04-01")).credit("ASC", "peeled") == 20
  expect sample_history().goes_past(day("2026-03-31"))
  expect not sample_history().goes_past(day("2026-04-01"))
}

test "a withdrawal comes before the rest of its day" {
  var history = sample_history()
  date = day("2026-03-01")
  history.withdrawals.push(Withdrawal { id: "W1", date, farm: "F", scheme: "ASC", first_day: date })
  expect fold(history).accounts.journal[0].movement == :unearned(:withdrawn)
}

test "a bad record is reported by its place in its table" {
  var history = sample_history()
  history.sales[1].form = "tails"
  expect fold(history) fails Rejected { table: :sales, index: 1, problem: :unknown_form("tails") }
}
