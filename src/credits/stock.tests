import ./samples { day }

fn label(scheme: Str, last_day: Str = "2026-12-31") -> Label {
  Label { scheme, last_day: day(last_day) }
}

fn lot(number: Size, labels: List<Label>, kg: Amount) -> Lot {
  origin = Origin { number, delivery: "D{number}", farm: "Ca Mau", harvested: day("2026-01-01") }
  Lot { origin, labels, kg }
}

fn describe(lots: [Lot]) -> Text {
  lots
    .map(lot => "{lot.origin.delivery} {lot.labels.map(label => label.scheme).join("+")} {lot.kg}")
    .join(", ")
}

fn mixed_stock() -> Stock {
  var stock = Stock.new()
  stock.add(lot(1, [label("ASC"), label("BAP", "2026-06-30")], 100))
  stock.add(lot(3, [label("ASC")], 30))
  stock.add(lot(2, [label("ASC")], 20))
  stock
}

test "credit with the fewest schemes is drawn first, and then the oldest" {
  var stock = mixed_stock()
  expect describe(stock.draw("ASC", 60)) == "D2 ASC 20.000, D3 ASC 30.000, D1 ASC+BAP 10.000"
  expect stock.credit("ASC") == 90
  expect stock.credit("BAP") == 90
}

test "a draw takes what there is, and nothing of another scheme's" {
  var stock = mixed_stock()
  expect describe(stock.draw("BAP", 500)) == "D1 ASC+BAP 100.000"
  expect describe(stock.lots) == "D2 ASC 20.000, D3 ASC 30.000"
}

test "parts of one delivery are joined, and empty lots are dropped" {
  var stock = Stock.new()
  for kg in [Kg(1), 0, 2] { stock.add(lot(1, [label("ASC")], kg)) }
  stock.add(lot(2, [], 5))
  expect describe(stock.lots) == "D1 ASC 3.000"
}

test "a lot outlives one of its labels, and takes its new place in line" {
  var stock = mixed_stock()
  expect stock.lose(:expiry(day("2026-06-30"))).is_empty()
  expect describe(stock.lose(:expiry(day("2026-07-01")))) == "D1 BAP 100.000"
  expect describe(stock.lots) == "D1 ASC 100.000, D2 ASC 20.000, D3 ASC 30.000"
}
