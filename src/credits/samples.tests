// Helpers that the library's tests share.
import time { Date }
import ./bookings { Booking }
import ./events { Delivery, Return, Run, Sale }
import ./farms { Certificate, Withdrawal }
import ./forms { Form }
import ./ledger { Ledger }
import ./schemes { Scheme }
import ./weights { Weight }

pub fn day(text: Str) -> Date { Date.parse(text) else panic("that isn't a date") }

// It's for all of 2026, unless it's given other days.
pub fn certificate(
  farm: Str,
  scheme: Str,
  approved_kg: Weight,
  first_day: Date = day("2026-01-01"),
  last_day: Date = day("2026-12-31"),
) -> Certificate {
  Certificate { farm, scheme, first_day, last_day, approved_kg }
}

// The farms "asc" and "bap" have those certificates, and "dual" has both. Each is for 1,000 kg in
// 2026.
pub fn sample_ledger() -> Ledger {
  var ledger = Ledger.new()
  ledger.add_scheme(Scheme { name: "ASC", lifetime: :months(12) })
  ledger.add_scheme(Scheme { name: "BAP", lifetime: :months(6) })
  ledger.add_form(Form { name: "headless", yield: 65, made_from: ["whole"] })
  ledger.add_form(Form { name: "peeled", yield: 52, made_from: ["headless"] })
  for (farm, scheme) in [("asc", "ASC"), ("bap", "BAP"), ("dual", "ASC"), ("dual", "BAP")] {
    ledger.add_certificate(certificate(farm, scheme, 1000))
  }

  ledger
}

// Delivers shrimp on the day of its harvest.
pub fn deliver(
  edit ledger: Ledger,
  id: Str,
  date: Str,
  farm: Str,
  kg: Weight,
  form: Str = "whole",
) {
  ledger.record(:delivery(Delivery { id, date: day(date), farm, harvested: day(date), form, kg }))
}

pub fn process(
  edit ledger: Ledger,
  date: Str,
  from: Str,
  to: Str,
  input_kg: Weight,
  output_kg: Weight? = none,
  scheme: Text? = none,
) {
  ledger.record(:run(Run { id: "P", date: day(date), from, to, input_kg, output_kg, scheme }))
}

pub fn sell(
  edit ledger: Ledger,
  date: Str,
  scheme: Text?,
  kg: Weight,
  form: Str = "whole",
  id: Str = "S",
) {
  ledger.record(:sale(Sale { id, date: day(date), scheme, form, kg }))
}

pub fn send_back(edit ledger: Ledger, date: Str, kg: Weight, sale: Str = "S") {
  ledger.record(:returned(Return { id: "R", date: day(date), sale, kg }))
}

pub fn accept(
  edit ledger: Ledger,
  id: Str,
  due: Str,
  scheme: Str,
  kg: Weight,
  form: Str = "whole",
) {
  ledger.add_order(Booking { id, due: day(due), scheme, form, kg })
}

pub fn withdraw(
  edit ledger: Ledger,
  date: Str,
  farm: Str,
  scheme: Str,
  first_day: Str,
  last_day: Date? = none,
) {
  notice = Withdrawal {
    id: "W",
    date: day(date),
    farm,
    scheme,
    first_day: day(first_day),
    last_day,
  }

  ledger.record(:withdrawal(notice))
}

// The journal's last entries, each as a line of text.
pub fn last_entries(ledger: Ledger, count: Size) -> List<Text> {
  ledger.accounts.journal.last_items(count).map(entry => {
    what = "{entry.movement.title()} {entry.kg} {entry.form} {entry.schemes.join("+")}"
    "{entry.date} {what} {entry.delivery else "-"}"
  })
}
