// Certification schemes, and how long their credit lasts.
import time { Date }
import ./forms { Name }

pub data Scheme { name: Name, lifetime: Lifetime }

pub type Count = Int where it >= 1
pub type Lifetime = days(Count) | months(Count) | unlimited

// The last day of credit that doesn't expire. No date is later.
pub const end_of_time = Date { year: 9999, month: 12, day: 31 }

// The last day on which credit from a delivery can be used. The day of delivery counts as the
// first.
pub fn Lifetime.last_day(self, delivered: Date) -> Date {
  expiry = match self {
    :days(count) => delivered.plus_days(count)
    :months(count) => delivered.plus_months(count)
    :unlimited => none
  }

  some(date) = expiry else return end_of_time
  date.plus_days(-1) else panic("credit expires after the day of its delivery")
}
