// Folds a whole history, as tables in any order of dates, into a ledger.
import time { Date }
import ./bookings { Booking }
import ./events { Delivery, Event, Return, Run, Sale }
import ./farms { Certificate, Withdrawal }
import ./forms { Form }
import ./ledger { Ledger }
import ./problem { Problem }
import ./schemes { Scheme, end_of_time }

pub data History {
  schemes: List<Scheme>,
  forms: List<Form> = [],
  certificates: List<Certificate> = [],
  withdrawals: List<Withdrawal> = [],
  deliveries: List<Delivery> = [],
  runs: List<Run> = [],
  sales: List<Sale> = [],
  orders: List<Booking> = [],
  returns: List<Return> = [],
}

pub type Table =
  | schemes
  | forms
  | certificates
  | withdrawals
  | deliveries
  | runs
  | sales
  | orders
  | returns

// The record that stopped a fold. `index` is its position in its table, from 0.
pub data Rejected { table: Table, index: Size, problem: Problem }

data Row { table: Table, index: Size, event: Event }

pub spec fn History.times_listed(self, event: Event) -> Int {
  match event {
    :withdrawal(notice) => @withdrawals.count_of(notice)
    :returned(returned) => @returns.count_of(returned)
    :delivery(delivery) => @deliveries.count_of(delivery)
    :run(run) => @runs.count_of(run)
    :sale(sale) => @sales.count_of(sale)
  }
}

// Records the events that are dated up to `through`. Within a day, withdrawals come first, and then
// returns, deliveries, runs and sales, each in the order of its table.
pub fn fold(history: History, through: Date = end_of_time) -> Ledger {
  // No row is dropped or recorded twice, so the ledger's claims are about just these tables.
  claim if succeeds { result.register.papers.certificates == history.certificates }
  claim if succeeds {
    every event: Event {
      result.times_recorded(event)
        == if event.date() <= through { history.times_listed(event) } else { 0 }
    }
  }

  var ledger = Ledger.new()
  for index, scheme in history.schemes { at_row(:schemes, index, () => ledger.add_scheme(scheme)) }
  for index, form in history.forms { at_row(:forms, index, () => ledger.add_form(form)) }
  for index, order in history.orders { at_row(:orders, index, () => ledger.add_order(order)) }
  for index, certificate in history.certificates {
    invariant ledger.register.papers.certificates == history.certificates[..index]
    invariant ledger.register.papers.notices == []

    at_row(:certificates, index, () => ledger.add_certificate(certificate))
  }

  rows = history.timeline()
  for at, row in rows {
    invariant ledger.register.papers.certificates == history.certificates
    invariant every done in rows[..at] { done.event.date() <= through }
    invariant every event: Event {
      ledger.times_recorded(event) == rows[..at].count(done => done.event == event)
    }

    if row.event.date() > through { break }
    at_row(row.table, row.index, () => ledger.record(row.event))
  }

  ledger
}

// Whether a fold through `date` would leave any events out.
pub fn History.goes_past(self, date: Date) -> Bool {
  @withdrawals.any(notice => notice.date > date)
    or @returns.any(returned => returned.date > date)
    or @deliveries.any(delivery => delivery.date > date)
    or @runs.any(run => run.date > date)
    or @sales.any(sale => sale.date > date)
}

fn at_row(table: Table, index: Size, step: fn() fails Problem) {
  step() catch problem { fail Rejected { table, index, problem } }
}

fn History.timeline(self) -> List<Row> {
  claim every event: Event {
    result.count(row => row.event == event) == @times_listed(event)
  }

  claim every at, row in result {
    every earlier in result[..at] { earlier.event.date() <= row.event.date() }
  }

  var rows = List<Row>()
  for index, notice in @withdrawals {
    invariant are_rows_of(rows, @withdrawals[..index], [], [], [], [])

    rows.push(Row { table: :withdrawals, index, event: :withdrawal(notice) })
  }

  for index, returned in @returns {
    invariant are_rows_of(rows, @withdrawals, @returns[..index], [], [], [])

    rows.push(Row { table: :returns, index, event: :returned(returned) })
  }

  for index, delivery in @deliveries {
    invariant are_rows_of(rows, @withdrawals, @returns, @deliveries[..index], [], [])

    rows.push(Row { table: :deliveries, index, event: :delivery(delivery) })
  }

  for index, run in @runs {
    invariant are_rows_of(rows, @withdrawals, @returns, @deliveries, @runs[..index], [])

    rows.push(Row { table: :runs, index, event: :run(run) })
  }

  for index, sale in @sales {
    invariant are_rows_of(rows, @withdrawals, @returns, @deliveries, @runs, @sales[..index])

    rows.push(Row { table: :sales, index, event: :sale(sale) })
  }

  rows.sort_by_int(row => row.event.date().day_number())
  rows
}

// Whether the rows have just these records, as many times each.
spec fn are_rows_of(
  rows: [Row],
  notices: [Withdrawal],
  returns: [Return],
  deliveries: [Delivery],
  runs: [Run],
  sales: [Sale],
) -> Bool {
  every event: Event {
    rows.count(row => row.event == event) == match event {
      :withdrawal(notice) => notices.count_of(notice)
      :returned(returned) => returns.count_of(returned)
      :delivery(delivery) => deliveries.count_of(delivery)
      :run(run) => runs.count_of(run)
      :sale(sale) => sales.count_of(sale)
    }
  }
}
