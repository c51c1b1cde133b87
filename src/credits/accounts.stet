// All of a processor's credit on one day, and the journal of how it got there. The ledger checks
// each record before it comes here, so nothing in this module fails.
import time { Date }
import ./forms { Form }
import ./journal { Cause, Entry }
import ./register { Earnings }
import ./stock { Lot, Stock }

pub type Accounts {
  pub readonly today: Date = Date { year: 0, month: 1, day: 1 },
  pub readonly stocks: Map<Text, Stock> = Map(),  // The key is a form.
  pub readonly journal: List<Entry> = [],
}

pub fn Accounts.new() -> Accounts { Accounts {} }

// Moves on to a later day, and expires the credit whose last day has passed.
pub fn Accounts.advance(edit self, date: Date) {
  require date >= @today

  if date == @today { return }

  var expiries = List<Entry>()
  for form, edit stock in @stocks {
    for lot in stock.lose(:expiry(date)) {
      for label in lot.labels {
        expiry = label.last_day.plus_days(1) else panic("its last day is before today")
        cause = Cause { date: expiry, event: none }
        expiries.push(cause.entry(:expired, form, Lot { ..lot, labels: [label] }))
      }
    }
  }

  expiries.sort_by(entry => entry.date)
  @journal.append(expiries)
  @today = date
}

pub fn Accounts.earn(edit self, id: Str, form: Form, earnings: Earnings) {
  cause = Cause { date: @today, event: id }
  for lot in earnings.lots {
    @journal.push(cause.entry(:earned, form.name, lot))
    @stocks.get_or_insert(form.name, Stock.new()).add(lot)
  }

  for part in earnings.unearned {
    @journal.push(cause.bare_entry(:unearned(part.shortcoming), part.scheme, form.name, part.kg))
  }
}
