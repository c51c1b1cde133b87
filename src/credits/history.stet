// Folds a whole history, as tables in any order of dates, into a ledger.
import time { Date }
import ./events { Delivery, Event, Run, Sale }
import ./farms { Certificate, Withdrawal }
import ./forms { Form }
import ./ledger { Ledger }
import ./problem { Problem }
import ./schemes { Scheme, end_of_time }

pub data History {
  schemes: List<Scheme>,
  forms: List<Form> = [],
  certificates: List<Certificate> = [],
  withdrawals: List<Withdrawal> = [],
  deliveries: List<Delivery> = [],
  runs: List<Run> = [],
  sales: List<Sale> = [],
}

pub type Table = schemes | forms | certificates | withdrawals | deliveries | runs | sales

// The record that stopped a fold. `index` is its position in its table, from 0.
pub data Rejected { table: Table, index: Size, problem: Problem }

data Row { table: Table, index: Size, event: Event }

// Records the events that are dated up to `through`. Within a day, withdrawals come first, and then
// deliveries, runs and sales, each in the order of its table.
pub fn fold(history: History, through: Date = end_of_time) -> Ledger {
  var ledger = Ledger.new()
  for index, scheme in history.schemes { at_row(:schemes, index, () => ledger.add_scheme(scheme)) }
  for index, form in history.forms { at_row(:forms, index, () => ledger.add_form(form)) }
  for index, certificate in history.certificates {
    at_row(:certificates, index, () => ledger.add_certificate(certificate))
  }

  for row in history.timeline() {
    if row.event.date() > through { break }
    at_row(row.table, row.index, () => ledger.record(row.event))
  }

  ledger
}

// Whether a fold through `date` would leave any events out.
pub fn History.goes_past(self, date: Date) -> Bool {
  @withdrawals.any(notice => notice.date > date)
    or @deliveries.any(delivery => delivery.date > date)
    or @runs.any(run => run.date > date)
    or @sales.any(sale => sale.date > date)
}

fn at_row(table: Table, index: Size, step: fn() fails Problem) {
  step() catch problem { fail Rejected { table, index, problem } }
}

fn History.timeline(self) -> List<Row> {
  var rows = List<Row>()
  for index, notice in @withdrawals {
    rows.push(Row { table: :withdrawals, index, event: :withdrawal(notice) })
  }

  for index, delivery in @deliveries {
    rows.push(Row { table: :deliveries, index, event: :delivery(delivery) })
  }

  for index, run in @runs { rows.push(Row { table: :runs, index, event: :run(run) }) }
  for index, sale in @sales { rows.push(Row { table: :sales, index, event: :sale(sale) }) }
  rows.sort_by_int(row => row.event.date().day_number())
  rows
}
