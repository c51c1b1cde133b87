import ./ledger { Ledger }
import ./samples { accept, day, deliver, sample_ledger }

fn shipment(order: Text?, kg: Weight) -> Sale {
  Sale { id: "S", date: day("2026-03-05"), scheme: "ASC", form: "whole", kg, order }
}

fn still_open(ledger: Ledger) -> List<Text> {
  ledger.book.open_orders().map(booking => "{booking.id} {booking.kg}")
}

test "an order is open for its weight less the sales that name it, if that's above zero" {
  var ledger = sample_ledger()
  accept(edit ledger, "O1", "2026-04-01", "ASC", 10)
  accept(edit ledger, "O2", "2026-04-01", "ASC", 5)
  accept(edit ledger, "O3", "2026-04-01", "ASC", 0)
  for sale in [shipment("O1", 4), shipment(none, 1), shipment("O1", 5.999)] {
    ledger.record(:sale(sale))
  }

  expect still_open(ledger) == ["O1 0.001", "O2 5.000"]
  for sale in [shipment("O1", 0.001), shipment("O2", 7), shipment("O2", 1)] {
    ledger.record(:sale(sale))
    expect still_open(ledger).all(order => order == "O2 5.000")
  }

  expect still_open(ledger).is_empty()
}

test "open orders go by due date, and then by row" {
  var ledger = sample_ledger()
  for (id, due) in [
    ("C", "9999-12-31"),
    ("B", "2026-04-01"),
    ("A", "2026-04-01"),
    ("D", "2020-01-01"),
  ] {
    accept(edit ledger, id, due, "ASC", 1)
  }

  expect ledger.book.open_orders().map(booking => booking.id) == ["D", "B", "A", "C"]
}

test "a sale that doesn't fit its order is refused, and changes nothing" {
  var ledger = sample_ledger()
  deliver(edit ledger, "D1", "2026-03-01", "dual", 100)
  accept(edit ledger, "O1", "2026-04-01", "ASC", 10)
  sale = shipment("O1", 4)
  expect ledger.record(:sale(Sale { ..sale, order: "o1" })) fails :unknown_order("o1")
  for other in [
    Sale { ..sale, scheme: "BAP" },
    Sale { ..sale, scheme: none },
    Sale { ..sale, form: "peeled" },
  ] {
    expect ledger.record(:sale(other)) fails :not_as_ordered("O1", "ASC", "whole")
  }

  expect still_open(ledger) == ["O1 10.000"] and ledger.credit("ASC", "whole") == 100
}
