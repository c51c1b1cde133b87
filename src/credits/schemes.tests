import ./samples { day }

fn last_day(lifetime: Lifetime, delivered: Str) -> Text { "{lifetime.last_day(day(delivered))}" }

test last_day {
  :days(1), "2026-03-15"    => "2026-03-15"
  :days(90), "2026-01-01"   => "2026-03-31"
  :months(12), "2026-03-15" => "2027-03-14"
  :months(1), "2026-01-31"  => "2026-02-27"
  :months(12), "2028-02-29" => "2029-02-27"
  :months(12), "9999-06-01" => "9999-12-31"
  :unlimited, "2026-03-15"  => "9999-12-31"
}

test "credit can always be used on the day of its delivery" (lifetime: Lifetime, delivered: Date) {
  expect lifetime.last_day(delivered) >= delivered
}

test "a lifetime reads back from its text" (lifetime: Lifetime) {
  expect Lifetime.read("{lifetime}") == lifetime
}

test "a lifetime needs a positive count and a unit" {
  expect Lifetime.read("1 month") == :months(1)
  expect Lifetime.read(each("", "12", "0 days", "-1 days", "1.5 months", "2 moons")) is none
}
