import ./samples { day, deliver, last_entries, sample_ledger }

test "a delivery earns credit under each of its farm's schemes" {
  var ledger = sample_ledger()
  deliver(edit ledger, "D1", "2026-03-01", "dual", 1200)
  deliver(edit ledger, "D2", "2026-03-02", "asc", 100, "headless")
  deliver(edit ledger, "D3", "2026-03-02", "stranger", 100)
  expect ledger.credit("ASC", "whole") == 1000 and ledger.credit("BAP", "whole") == 1000
  expect ledger.credit("ASC", "headless") == 100 and ledger.credit("BAP", "headless") == 0
  expect last_entries(ledger, 9) == [
    "2026-03-01 earned 1000.000 whole ASC+BAP D1",
    "2026-03-01 over approved volume 200.000 whole ASC -",
    "2026-03-01 over approved volume 200.000 whole BAP -",
    "2026-03-02 earned 100.000 headless ASC D2",
    "2026-03-02 not certified 100.000 whole  -",
  ]
}

test "the harvest has to be certified, and not the delivery" {
  var ledger = sample_ledger()
  early = Delivery {
    id: "D1",
    date: day("2026-01-02"),
    farm: "asc",
    harvested: day("2025-12-31"),
    form: "whole",
    kg: 5,
  }

  ledger.record(:delivery(early))
  ledger.record(:delivery(Delivery {
    ..early,
    id: "D2",
    date: day("2027-01-02"),
    harvested: day("2026-12-31"),
    kg: 7,
  }))

  expect ledger.credit("ASC", "whole") == 7
}

test "each scheme's credit expires at the end of its own lifetime" {
  var ledger = sample_ledger()
  deliver(edit ledger, "D1", "2026-03-01", "dual", 100)
  ledger.advance(day("2026-08-31"))
  expect ledger.credit("BAP", "whole") == 100
  ledger.advance(day("2026-09-01"))
  expect ledger.credit("BAP", "whole") == 0 and ledger.credit("ASC", "whole") == 100
  ledger.advance(day("2030-01-01"))
  expect last_entries(ledger, 2)
    == ["2026-09-01 expired 100.000 whole BAP D1", "2027-03-01 expired 100.000 whole ASC D1"]
}

test "a delivery is refused if it's repeated, late or in an unknown form" {
  var ledger = sample_ledger()
  deliver(edit ledger, "D1", "2026-03-01", "asc", 100)
  expect deliver(edit ledger, "D1", "2026-03-02", "asc", 100) fails :duplicate_delivery("D1")
  expect deliver(edit ledger, "D2", "2026-02-28", "asc", 100) fails :out_of_order(_, _)
  expect deliver(edit ledger, "D2", "2026-03-02", "asc", 100, "tails") fails :unknown_form("tails")
}

test "a history that's too heavy to add up is refused" {
  var ledger = sample_ledger()
  ledger.add_form(Form { name: "dust", yield: 0.01, made_from: ["whole"] })
  for number in 0..100 {
    deliver(edit ledger, "D{number}", "2026-03-01", "asc", 1_000_000_000, "dust")
  }

  expect deliver(edit ledger, "last", "2026-03-01", "asc", 0.001) fails :too_much_shrimp
}
