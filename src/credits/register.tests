import ./samples { certificate, day }

fn register_with(asc_kg: Weight, bap_kg: Weight) -> Register {
  var register = Register.new()
  register.add_scheme(Scheme { name: "ASC", lifetime: :months(12) })
  register.add_scheme(Scheme { name: "BAP", lifetime: :days(10) })
  register.certify(certificate("Ca Mau", "ASC", asc_kg))
  register.certify(certificate("Ca Mau", "BAP", bap_kg))
  register
}

fn Register.deliver(edit self, farm: Str, kg: Weight) -> Earnings {
  origin = Origin { number: 0, delivery: "D1", farm, harvested: day("2026-03-01") }
  @admit(origin, day("2026-03-02"), kg, 100)
}

test "a delivery is split where one scheme's volume runs out" {
  var register = register_with(1000, 60)
  earnings = register.deliver("Ca Mau", 100)
  asc = Label { scheme: "ASC", last_day: day("2027-03-01") }
  bap = Label { scheme: "BAP", last_day: day("2026-03-11") }
  expect earnings.lots.map(lot => lot.kg) == [60, 40]
  expect earnings.lots[0].labels == [asc, bap] and earnings.lots[1].labels == [asc]
  expect earnings.unearned == [Unearned { scheme: "BAP", kg: 40, shortcoming: :over_volume }]
}

test "two schemes' volumes don't add up" {
  var register = register_with(60, 60)
  expect register.deliver("Ca Mau", 100).lots.map(lot => lot.kg) == [60]
}

test "a farm with no certificates earns nothing" {
  var register = register_with(60, 60)
  expect register.deliver("Elsewhere", 100) == Earnings {
    lots: [],
    unearned: [Unearned { scheme: none, kg: 100, shortcoming: :not_certified }],
  }
}

test "a scheme is defined once, before its certificates" {
  var register = register_with(60, 60)
  expect register.add_scheme(Scheme { name: "ASC", lifetime: :unlimited }) fails :duplicate_scheme(
    "ASC"
  )
  expect register.certify(certificate("Ca Mau", "Organic", 5)) fails :unknown_scheme("Organic")
}

test "a farm's spelling is set by its first certificate that's accepted, and has to be matched" {
  var register = register_with(60, 60)
  expect register.certify(certificate("CA MAU", "ASC", 5)) fails :respelled_farm("Ca Mau", "CA MAU")

  expect register.deliver("CA MAU", 100).lots.is_empty()

  expect register.certify(certificate("guayas", "Organic", 5)) fails :unknown_scheme("Organic")

  register.certify(certificate("Guayas", "ASC", 5))
}
