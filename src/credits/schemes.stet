// Certification schemes, and how long their credit lasts.
import csv
import time { Date }
import ./forms { Name }

pub data Scheme { name: Name, lifetime: Lifetime }

pub Scheme is csv.Csv { name as "scheme" }

pub type Count = Int where it >= 1
pub type Lifetime = days(Count) | months(Count) | unlimited

Lifetime is Shown {
  fn text(self) -> Text {
    match self {
      :days(count) => "{count} days"
      :months(count) => "{count} months"
      :unlimited => "unlimited"
    }
  }
}

pub Lifetime is FromText {
  misfit = "must be like '90 days', '12 months' or 'unlimited'"

  fn read(text: Str) -> Lifetime? {
    if text == "unlimited" { return :unlimited }
    (number, unit) = text.cut(' ')
    count = try Count.of(try number.to_int())
    match try unit {
      "day" | "days" => :days(count)
      "month" | "months" => :months(count)
      else => none
    }
  }
}

// The last day of credit that doesn't expire. No date is later.
pub const end_of_time = Date { year: 9999, month: 12, day: 31 }

// The last day on which credit from a delivery can be used. The day of delivery counts as the
// first.
pub fn Lifetime.last_day(self, delivered: Date) -> Date {
  claim result >= delivered

  expiry = match self {
    :days(count) => delivered.plus_days(count)
    :months(count) => delivered.plus_months(count)
    :unlimited => none
  }

  some(date) = expiry else return end_of_time
  date.plus_days(-1) else panic("credit expires after the day of its delivery")
}
