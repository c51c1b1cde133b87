// The command that drives the library in credits/.
import cli
import io
import system
import time { Date }
import ./books { BadFile, Books, load }
import ./credits/orders { Order }
import ./credits/problem { Problem }
import ./credits/quotes { quote_order }
import ./credits/turns { plan_orders }
import ./credits/weights { Weight }
import ./report

// Works out how much shrimp may still be sold as certified, from a folder of CSV files.
type Command =
  | balance(folder: cli.File, When)  // list what may be sold under each scheme
  // say whether an order can carry the claim
  | check(folder: cli.File, scheme: Text, form: Text, kg: Weight, When, Due)
  | journal(folder: cli.File, When)  // list every change to the credit, as CSV
  | orders(folder: cli.File, When)   // answer each open order in turn, and add up what to buy

data When {
  on: Date?,  // the day to answer for, as 2026-12-31 (default: today, in UTC)
}

data Due {
  due: Date?,  // the day on which the order ships (default: the day of --on)
}

Command is cli.Cli
When is cli.Cli { on as "--on DATE" }
Due is cli.Cli { due as "--due DATE" }

fn When.date(self) -> Date { @on else time.date(Clock.now()) }

fn run(command: Command) -> u8 {
  match command {
    :balance(folder, when) => show_balance(load(folder.path()), when.date())
    :check(folder, scheme, form, kg, when, Due { due }) => {
      on = when.date()
      show_quote(load(folder.path()), Order { date: due else on, scheme, form, kg }, on)
    }
    :journal(folder, when) => show_journal(load(folder.path()), when.date())
    :orders(folder, when) => show_orders(load(folder.path()), when.date())
  }
}

fn show_balance(books: Books, date: Date) -> u8 {
  ledger = books.fold(through: date)
  var text = report.balance_report(ledger, date)
  if books.history.goes_past(date) {
    text += report.left_out_note(date) + "\n"
  } else if not ledger.book.open_orders().is_empty() {
    text += report.open_orders_note + "\n"
  }

  io.write_stdout(text)
  0
}

// This folds the whole history, so that an order can't count credit that a later sale has used.
fn show_quote(books: Books, order: Order, on: Date) -> u8 {
  quote = quote_order(books.fold(), order, on)
  io.write_stdout(report.quote_report(order, quote))
  if quote.answer.verdict == :ready { 0 } else { 1 }
}

fn show_orders(books: Books, on: Date) -> u8 {
  books.require_order_book()
  plan = plan_orders(books.fold(), on)
  io.write_stdout(report.plan_report(plan))
  if plan.totals.is_empty() { 0 } else { 1 }
}

fn show_journal(books: Books, date: Date) -> u8 {
  var ledger = books.fold(through: date)
  ledger.advance(date)
  io.write_stdout(report.journal_csv(ledger.accounts.journal))
  if books.history.goes_past(date) { io.print_error(report.left_out_note(date)) }
  0
}

fn complain(exit_code: u8, message: Str) -> u8 {
  io.report(exit_code, "shrimp: {system.unquoted_line(message)}")
}

fn main() -> u8 {
  command = cli.read<Command>("shrimp") catch e { return cli.report(e) }
  run(command) catch e {
    match e {
      BadFile(bad) => complain(2, bad.message)
      Problem(problem) => complain(2, "{problem}")
      io.Error(lost) => complain(3, "the output is incomplete: {lost}")
    }
  }
}
