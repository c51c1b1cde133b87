// Reads a history from a folder of CSV files, and reports each mistake by its file and line.
import csv
import io
import time { Date }
import ./credits/bookings { Booking }
import ./credits/events { Delivery, Return, Run, Sale }
import ./credits/farms { Certificate, Withdrawal }
import ./credits/forms { Form, Name }
import ./credits/history { History, Table, fold }
import ./credits/ledger { Ledger }
import ./credits/schemes { Scheme, end_of_time }
import ./credits/weights { Yield }

pub data BadFile { message: Text }

table file_name(table: Table) -> Str {
  :schemes      => "schemes.csv"
  :forms        => "forms.csv"
  :certificates => "certificates.csv"
  :withdrawals  => "withdrawals.csv"
  :deliveries   => "deliveries.csv"
  :runs         => "processing.csv"
  :sales        => "sales.csv"
  :orders       => "orders.csv"
  :returns      => "returns.csv"
}

data FormRow { form: Name, yield_percent: Yield, made_from: Name }

FormRow is csv.Csv

fn FormRow.to_form(self) -> Form {
  made_from = @made_from.split(';').map(source => Text(source.trim()))
  Form { name: @form, yield: @yield_percent, made_from }
}

// The line on which each record of each table begins.
type Lines = Map<Table, List<Size>>

pub type Books { pub readonly history: History, has_order_book: Bool, lines: Lines }

// Every file and column has to be there, since overlooking a misnamed one could overstate the
// credit. The order book and the returns are the exceptions.
pub fn load(folder: Path) -> Books {
  orders_name = saved_name(folder, :orders)
  refuse_other_capitals(:orders, orders_name)
  returns_name = saved_name(folder, :returns)
  refuse_other_capitals(:returns, returns_name)

  (has_order_book, has_returns) = (orders_name is not none, returns_name is not none)
  var lines = Lines()
  history = History {
    schemes: read_table<Scheme>(folder, :schemes, edit lines),
    forms: read_table<FormRow>(folder, :forms, edit lines).map(row => row.to_form()),
    certificates: read_table<Certificate>(folder, :certificates, edit lines),
    withdrawals: read_table<Withdrawal>(folder, :withdrawals, edit lines),
    deliveries: read_table<Delivery>(folder, :deliveries, edit lines),
    runs: read_table<Run>(folder, :runs, edit lines),
    sales: read_sales(folder, has_order_book, edit lines),
    orders: if has_order_book { read_table<Booking>(folder, :orders, edit lines) } else { [] },
    returns: if has_returns { read_table<Return>(folder, :returns, edit lines) } else { [] },
  }

  Books { history, has_order_book, lines }
}

// The name that a table's file has in the folder: its own if that's there, or else that name in
// other capitals.
fn saved_name(folder: Path, table: Table) -> Text? {
  name = file_name(table)
  names = {
    if io.exists("{folder}/{name}") { return name }
    io.list_names(folder)
  } catch e {
    // If there's no folder, the first file that has to be there says so.
    if e.reason is :missing | :not_folder { return none }
    fail BadFile { message: e.unquoted() }
  }

  try names.first_where(other => other.equals_no_case_ascii(name))
}

// Such a file would otherwise be overlooked.
fn refuse_other_capitals(table: Table, saved_as: Text?) {
  name = file_name(table)
  if saved_as is some(other) and other != name {
    fail BadFile { message: "the folder has no {name}, but has {other}, which has to be renamed" }
  }
}

// With no order book, a column called `order` is the staff's own, like any other that we don't
// know.
fn read_sales(folder: Path, has_order_book: Bool, edit lines: Lines) -> List<Sale> {
  if has_order_book { return read_table<Sale>(folder, :sales, edit lines) }

  var sales = read_table<Sale>(folder, :sales, edit lines, optional: ["order"])
  for edit sale in sales { sale.order = none }
  sales
}

pub fn Books.require_order_book(self) {
  if not @has_order_book {
    fail BadFile { message: "the folder has no {file_name(:orders)}" }
  }
}

pub fn Books.fold(self, through: Date = end_of_time) -> Ledger {
  fold(@history, through) catch e {
    fail BadFile {
      message: "{file_name(e.table)}: {e.problem}, on line {@lines[e.table][e.index]}",
    }
  }
}

fn read_table<T: csv.Csv + Owned>(
  folder: Path,
  table: Table,
  edit lines: Lines,
  optional: [Str] = [],
) -> List<T> {
  name = file_name(table)
  text = io.read_text("{folder}/{name}") catch e { fail BadFile { message: e.unquoted() } }
  parse_table<T>(text, optional, edit lines.get_or_insert(table, [])) catch e {
    fail BadFile { message: "{name}: {e}" }
  }
}

type MissingColumn { name: Text }

MissingColumn is Shown {
  fn text(self) -> Text { "there's no column '{@name}'" }
}

type LineBreak { line: Int }

LineBreak is Shown {
  fn text(self) -> Text {
    "a cell holds a line break (a stray quotation mark may be the cause), on line {@line}"
  }
}

// Whether a line leaves a quotation open, or has a CR inside one. That's valid CSV, but the cell
// can swallow the rows below it. Any other mistake is left for the table's reader to report.
fn has_broken_cell(line: Str) -> Bool {
  if not line.has('"') { return false }
  rows = csv.rows(line, ',') catch e { return e.kind == :unclosed_quote }
  rows.any(row => row.any(cell => cell.has('\r')))
}

fn parse_table<T: csv.Csv + Owned>(text: Str, optional: [Str], edit lines: List<Size>) -> List<T> {
  if text.lines().find_where(has_broken_cell) is some(at) { fail LineBreak { line: at + 1 } }

  var reader = csv.named_reader(text, ','), records = List<T>()
  reader.rename_columns(name => name.trim().lower_ascii())
  for name in csv.column_names<T>() {
    if not reader.names.has(name) and not optional.has(name) { fail MissingColumn { name } }
  }

  while reader.next() {
    if reader.row.all(cell => cell.is_blank()) { continue }  // Spreadsheets export rows like this.
    records.push(reader.decode<T>(csv.RecordOptions { allow_missing: optional, trim_cells: true }))
    lines.push(reader.line)
  }

  records
}
