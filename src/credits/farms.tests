import ./samples { certificate, day }

fn certified_for_2026(approved_kg: Weight) -> Standing {
  var standing = Standing.new()
  standing.certify(certificate("Ca Mau", "ASC", approved_kg))
  standing
}

fn withdrawal(first: Str, last_day: Date?) -> Withdrawal {
  Withdrawal {
    id: "W1",
    date: day("2026-08-01"),
    farm: "Ca Mau",
    scheme: "ASC",
    first_day: day(first),
    last_day,
  }
}

test "a certificate covers its first and last days, and no others" {
  var standing = certified_for_2026(1000)
  for harvested in ["2026-01-01", "2026-12-31"] {
    expect standing.admit(day(harvested), 10, 100) == Eligibility { kg: 10, shortcoming: none }
  }

  for harvested in ["2025-12-31", "2027-01-01"] {
    expect standing.admit(day(harvested), 10, 100)
      == Eligibility { kg: 0, shortcoming: :not_certified }
  }
}

test "the approved volume is counted in whole shrimp" {
  var standing = certified_for_2026(1000)
  harvested = day("2026-03-01")
  expect standing.admit(harvested, 520, 65) == Eligibility { kg: 520, shortcoming: none }
  expect standing.admit(harvested, 300, 100) == Eligibility { kg: 200, shortcoming: :over_volume }
  expect standing.admit(harvested, 1, 100) == Eligibility { kg: 0, shortcoming: :over_volume }
}

test "a renewal replaces the certificate that it overlaps" {
  var standing = certified_for_2026(1000)
  standing.certify(certificate("Ca Mau", "ASC", 100, day("2026-12-01"), day("2027-11-30")))
  expect standing.admit(day("2026-12-15"), 500, 100).kg == 100
  expect standing.admit(day("2026-11-30"), 500, 100).kg == 500
}

test "a certificate can't be entered twice" {
  var standing = certified_for_2026(1000)
  again = certificate("Ca Mau", "ASC", 5, last_day: day("2026-06-30"))
  expect standing.certify(again) fails :nested_certificates(_, _)
}

test "a suspended harvest earns nothing, and still uses up volume" {
  var standing = certified_for_2026(100)
  standing.withdraw(withdrawal("2026-06-01", day("2026-06-30")))
  expect standing.admit(day("2026-05-31"), 10, 100).kg == 10
  expect standing.admit(day("2026-06-01"), 10, 100)
    == Eligibility { kg: 0, shortcoming: :withdrawn }
  expect standing.admit(day("2026-06-30"), 10, 100).kg == 0
  expect standing.admit(day("2026-07-01"), 100, 100).kg == 70
}

test "a withdrawal with no last day also covers later certificates" {
  var standing = certified_for_2026(100)
  standing.certify(certificate("Ca Mau", "ASC", 100, day("2027-01-01"), day("2027-12-31")))
  standing.withdraw(withdrawal("2026-06-01", none))
  expect standing.admit(day("2027-02-01"), 10, 100).shortcoming == :withdrawn
}
