import ./samples { day }
import ./stock { Label, Origin }

fn dual_use(scheme: Str) -> Use {
  origin = Origin { number: 0, delivery: "D1", farm: "dual", harvested: day("2026-03-01") }
  labels = ["ASC", "BAP"].map(name => Label { scheme: name, last_day: day("2026-12-31") })
  Use { scheme, form: "whole", yield: 100, lot: Lot { origin, labels, kg: 10 } }
}

test "a notice takes its label from every use, and recalls those under its scheme once" {
  var uses = Uses.new(), debts = Debts.new()
  for scheme in ["ASC", "BAP"] { _ = uses.add(dual_use(scheme)) }

  (date, first_day) = (day("2026-04-01"), day("2026-01-01"))
  notice = Withdrawal { id: "W", date, farm: "dual", scheme: "BAP", first_day }
  expect uses.withdraw(notice, edit debts).map(use => use.scheme) == ["BAP"]
  expect uses.withdraw(notice, edit debts).is_empty()
  for use in uses.by_farm["dual"] { expect use.lot.labels.map(label => label.scheme) == ["ASC"] }
}
