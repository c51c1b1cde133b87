import ./samples { day, deliver, last_entries, process, sample_ledger, sell, withdraw }

test "a delivery earns credit under each of its farm's schemes" {
  var ledger = sample_ledger()
  deliver(edit ledger, "D1", "2026-03-01", "dual", 1200)
  deliver(edit ledger, "D2", "2026-03-02", "asc", 100, "headless")
  deliver(edit ledger, "D3", "2026-03-02", "stranger", 100)
  expect ledger.credit("ASC", "whole") == 1000 and ledger.credit("BAP", "whole") == 1000
  expect ledger.credit("ASC", "headless") == 100 and ledger.credit("BAP", "headless") == 0
  expect last_entries(ledger, 9) == [
    "2026-03-01 earned 1000.000 whole ASC+BAP D1",
    "2026-03-01 over approved volume 200.000 whole ASC -",
    "2026-03-01 over approved volume 200.000 whole BAP -",
    "2026-03-02 earned 100.000 headless ASC D2",
    "2026-03-02 not certified 100.000 whole  -",
  ]
}

test "the harvest has to be certified, and not the delivery" {
  var ledger = sample_ledger()
  early = Delivery {
    id: "D1",
    date: day("2026-01-02"),
    farm: "asc",
    harvested: day("2025-12-31"),
    form: "whole",
    kg: 5,
  }

  ledger.record(:delivery(early))
  ledger.record(:delivery(Delivery {
    ..early,
    id: "D2",
    date: day("2027-01-02"),
    harvested: day("2026-12-31"),
    kg: 7,
  }))

  expect ledger.credit("ASC", "whole") == 7
}

test "each scheme's credit expires at the end of its own lifetime" {
  var ledger = sample_ledger()
  deliver(edit ledger, "D1", "2026-03-01", "dual", 100)
  ledger.advance(day("2026-08-31"))
  expect ledger.credit("BAP", "whole") == 100
  ledger.advance(day("2026-09-01"))
  expect ledger.credit("BAP", "whole") == 0 and ledger.credit("ASC", "whole") == 100
  ledger.advance(day("2030-01-01"))
  expect last_entries(ledger, 2)
    == ["2026-09-01 expired 100.000 whole BAP D1", "2027-03-01 expired 100.000 whole ASC D1"]
}

test "a delivery is refused if it's repeated, late or in an unknown form" {
  var ledger = sample_ledger()
  deliver(edit ledger, "D1", "2026-03-01", "asc", 100)
  expect deliver(edit ledger, "D1", "2026-03-02", "asc", 100) fails :duplicate_delivery("D1")
  expect deliver(edit ledger, "D2", "2026-02-28", "asc", 100) fails :out_of_order(_, _)
  expect deliver(edit ledger, "D2", "2026-03-02", "asc", 100, "tails") fails :unknown_form("tails")
}

test "a history that's too heavy to add up is refused" {
  var ledger = sample_ledger()
  ledger.add_form(Form { name: "dust", yield: 0.01, made_from: ["whole"] })
  for number in 0..100 {
    deliver(edit ledger, "D{number}", "2026-03-01", "asc", 1_000_000_000, "dust")
  }

  expect deliver(edit ledger, "last", "2026-03-01", "asc", 0.001) fails :too_much_shrimp
}

test "a run converts the credit that there is, and may skip a form" {
  var ledger = sample_ledger()
  deliver(edit ledger, "D1", "2026-03-01", "dual", 300)
  process(edit ledger, "2026-03-02", "whole", "headless", 100)
  process(edit ledger, "2026-03-02", "whole", "peeled", 5000)
  for scheme in ["ASC", "BAP"] {
    expect ["whole", "headless", "peeled"].map(form => ledger.credit(scheme, form)) == [0, 65, 104]
  }
}

test "a poor run shrinks the credit, and a good one earns no more than the table gives" {
  var ledger = sample_ledger()
  deliver(edit ledger, "D1", "2026-03-01", "asc", 300)
  process(edit ledger, "2026-03-02", "whole", "headless", 100, output_kg: 70)
  process(edit ledger, "2026-03-02", "whole", "peeled", 1000, output_kg: 450)
  expect ledger.credit("ASC", "headless") == 65 and ledger.credit("ASC", "peeled") == 90
}

test "an output that's the table's to the gram loses nothing, and a gram less is a poor run" {
  (output_kg, credit_kg) = each((Weight(1.156), Kg(1)), (1.155, 0.998))
  var ledger = sample_ledger()
  deliver(edit ledger, "D1", "2026-03-01", "asc", 1)
  deliver(edit ledger, "D2", "2026-03-01", "asc", 0.924)
  process(edit ledger, "2026-03-02", "whole", "peeled", 2.224, output_kg)
  expect ledger.credit("ASC", "peeled") == credit_kg
}

test "a run that names a scheme leaves other credit alone" {
  var ledger = sample_ledger()
  deliver(edit ledger, "D1", "2026-03-01", "asc", 100)
  deliver(edit ledger, "D2", "2026-03-01", "bap", 100)
  process(edit ledger, "2026-03-02", "whole", "headless", 200, scheme: "BAP")
  expect ledger.credit("ASC", "whole") == 100 and ledger.credit("BAP", "headless") == 65
}

test "many tiny runs round down to nothing" {
  var ledger = sample_ledger()
  deliver(edit ledger, "D1", "2026-03-01", "asc", 1)
  for _ in 0..1000 {
    process(edit ledger, "2026-03-02", "whole", "headless", 0.001)
  }

  expect ledger.credit("ASC", "whole") == 0 and ledger.credit("ASC", "headless") == 0
}

test "processing doesn't renew credit" {
  var ledger = sample_ledger()
  deliver(edit ledger, "D1", "2026-03-01", "bap", 100)
  process(edit ledger, "2026-08-31", "whole", "peeled", 100)
  ledger.advance(day("2026-09-01"))
  expect last_entries(ledger, 3) == [
    "2026-08-31 processed 100.000 whole BAP D1",
    "2026-08-31 produced 52.000 peeled BAP D1",
    "2026-09-01 expired 52.000 peeled BAP D1",
  ]
}

test "a run can't go backward, stand still or name an unknown scheme" {
  var ledger = sample_ledger()
  expect process(edit ledger, "2026-03-02", "peeled", "whole", 1) fails :not_made_from(
    "whole",
    "peeled",
  )
  expect process(edit ledger, "2026-03-02", "peeled", "peeled", 1) fails :not_made_from(_, _)
  expect process(
    edit ledger,
    "2026-03-02",
    "whole",
    "peeled",
    1,
    scheme: "asc",
  ) fails :unknown_scheme("asc")
}

test "a kilogram under two schemes is sold under just one" {
  var ledger = sample_ledger()
  deliver(edit ledger, "D1", "2026-03-01", "dual", 100)
  sell(edit ledger, "2026-03-02", "ASC", 70)
  expect ledger.credit("BAP", "whole") == 30
  sell(edit ledger, "2026-03-02", "BAP", 70)
  expect ledger.credit("ASC", "whole") == 0 and ledger.owed("BAP") == 40 and ledger.owed("ASC") == 0
  expect last_entries(ledger, 2)
    == ["2026-03-02 sold 30.000 whole BAP D1", "2026-03-02 sold without credit 40.000 whole BAP -"]
}

test "a sale with no claim uses no credit" {
  var ledger = sample_ledger()
  deliver(edit ledger, "D1", "2026-03-01", "asc", 100)
  sell(edit ledger, "2026-03-02", none, 500)
  expect ledger.credit("ASC", "whole") == 100
  expect sell(edit ledger, "2026-03-02", "ASC+BAP", 5) fails :unknown_scheme(_)
}

test "expired credit backs no sale" {
  var ledger = sample_ledger()
  deliver(edit ledger, "D1", "2026-03-01", "bap", 100)
  sell(edit ledger, "2026-08-31", "BAP", 10)
  sell(edit ledger, "2026-09-01", "BAP", 20)
  expect ledger.owed("BAP") == 20
}

test "a debt never expires, and comes out of the next deliveries" {
  var ledger = sample_ledger()
  sell(edit ledger, "2020-01-01", "ASC", 52, "peeled")
  expect ledger.owed("ASC") == 100
  deliver(edit ledger, "D1", "2026-03-01", "bap", 500)
  deliver(edit ledger, "D2", "2026-03-01", "asc", 60)
  expect ledger.owed("ASC") == 40 and ledger.credit("ASC", "whole") == 0
  deliver(edit ledger, "D3", "2026-03-01", "asc", 65, "headless")
  expect ledger.owed("ASC") == 0 and ledger.credit("ASC", "headless") == 39
  expect last_entries(ledger, 1) == ["2026-03-01 repaid 26.000 headless ASC D3"]
}

test "a sale of credit that wasn't processed is flagged, and repaid at once" {
  var ledger = sample_ledger()
  deliver(edit ledger, "D1", "2026-03-01", "asc", 150)
  sell(edit ledger, "2026-03-02", "ASC", 52, "peeled")
  expect last_entries(ledger, 2) == [
    "2026-03-02 sold without credit 52.000 peeled ASC -",
    "2026-03-02 repaid 100.000 whole ASC D1",
  ]
}

test "a withdrawal follows credit through processing, and spares other harvests and schemes" {
  var ledger = sample_ledger()
  deliver(edit ledger, "D1", "2026-02-28", "dual", 10)
  deliver(edit ledger, "D2", "2026-03-01", "dual", 100)
  process(edit ledger, "2026-03-02", "whole", "headless", 110)
  withdraw(edit ledger, "2026-04-01", "dual", "ASC", "2026-03-01")
  expect last_entries(ledger, 1) == ["2026-04-01 withdrawn 65.000 headless ASC D2"]
  deliver(edit ledger, "D3", "2026-04-02", "dual", 100, "headless")
  expect ledger.credit("ASC", "headless") == 6.5 and ledger.credit("BAP", "headless") == 171.5
}

test "credit that's withdrawn after its sale is owed, once" {
  var ledger = sample_ledger()
  deliver(edit ledger, "D1", "2026-03-01", "dual", 100)
  sell(edit ledger, "2026-03-02", "ASC", 60)
  sell(edit ledger, "2026-03-02", "BAP", 10)
  deliver(edit ledger, "D2", "2026-03-03", "asc", 25)
  withdraw(edit ledger, "2026-04-01", "dual", "ASC", "2026-01-01")
  expect last_entries(ledger, 3) == [
    "2026-04-01 withdrawn 30.000 whole ASC D1",
    "2026-04-01 withdrawn after use 60.000 whole ASC D1",
    "2026-04-01 repaid 25.000 whole ASC D2",
  ]
  withdraw(edit ledger, "2026-04-02", "dual", "ASC", "2026-01-01")
  expect ledger.owed("ASC") == 35 and ledger.owed("BAP") == 0

  // The 60 kg have left the plant, so they don't come back as the other scheme's credit.
  expect ledger.credit("BAP", "whole") == 30
}

test "a repayment can be withdrawn too, even after its credit would have expired" {
  var ledger = sample_ledger()
  sell(edit ledger, "2026-02-01", "BAP", 40)
  deliver(edit ledger, "D1", "2026-03-01", "bap", 100)
  withdraw(edit ledger, "2028-01-01", "bap", "BAP", "2026-03-01", day("2026-03-01"))
  expect ledger.owed("BAP") == 40
}

test "a withdrawal has to name a farm that has a certificate" {
  var ledger = sample_ledger()
  expect withdraw(edit ledger, "2026-04-01", "asc", "BAP", "2026-01-01") fails :never_certified(
    "asc",
    "BAP",
  )
}
