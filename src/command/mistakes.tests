// Rows that are refused, and names that mustn't be printed as they are.
import server/scenarios { run_command }
import ../main {
  Folder, add_row, demo, demo_with_order_book, every_command, ordered, refusal, sold, with_books,
}

with scenarios

const returned = Folder { ..sold, returns: ["R1,2026-04-10,S1,3000.000"] }

// Each row is added at the end of that file, in books that are otherwise right.
table Mistake   | books: Folder | file: Str          | row: Str                                    | message: Str {
  lifetime      | demo          | "schemes.csv"      | "Organic,1 moon"                            | "lifetime: must be like '90 days', '12 months' or 'unlimited', on line 4"
  scheme        | demo          | "schemes.csv"      | "ASC,1 day"                                 | "the scheme 'ASC' is already defined, on line 4"
  yield         | demo          | "forms.csv"        | "tails,650,whole"                           | "yield_percent: must be more than 0 and at most 100, on line 5"
  heavier       | demo          | "forms.csv"        | "breaded,80,peeled"                         | "'breaded' can't have a higher yield than 'peeled', which it's made from, on line 5"
  period        | demo          | "certificates.csv" | "Ca Mau,BAP,2026-02-01,2026-01-31,5"        | "the last day is before the first, on line 6"
  certificate   | demo          | "certificates.csv" | "Ca Mau,ASC,2026-01-01,2026-12-31,5"        | "'Ca Mau' has certificates under 'ASC' for 2026-01-01 to 2026-12-31 and for 2026-01-01 to 2026-12-31, but one can't lie within the other, on line 6"
  farm          | demo          | "withdrawals.csv"  | "W2,2026-07-01,Ca mau,ASC,2026-01-01,"      | "'Ca mau' has no certificate under 'ASC', on line 3"
  harvest       | demo          | "deliveries.csv"   | "D5,2026-07-01,Ca Mau,2026-07-02,whole,5"   | "the harvest is after the delivery, on line 6"
  delivery      | demo          | "deliveries.csv"   | "\nD1,2026-07-01,Ca Mau,2026-07-01,whole,5" | "the delivery 'D1' is already recorded, on line 7"
  route         | demo          | "processing.csv"   | "P3,2026-07-01,peeled,whole,5,,"            | "'whole' can't be made from 'peeled', on line 4"
  negative      | demo          | "sales.csv"        | "S4,2026-07-01,ASC,whole,-5"                | "kg: must be 0 to 1000000000, on line 5"
  too_fine      | demo          | "sales.csv"        | "S4,2026-07-01,ASC,whole,0.0005"            | "kg: must be a number with at most 3 decimal places, on line 5"
  thousands     | demo          | "sales.csv"        | "S4,2026-07-01,ASC,whole,1,500"             | "a row has a different number of cells than the header, on line 5"
  form          | demo          | "sales.csv"        | "S4,2026-01-01,ASC,tails,5"                 | "unknown form 'tails', on line 5"
  order         | ordered       | "orders.csv"       | "O1,2026-09-01,BAP,whole,0"                 | "the order 'O1' is already in the book, on line 3"
  blank_order   | ordered       | "orders.csv"       | " ,2026-09-01,BAP,whole,5"                  | "id: can't be blank, on line 3"
  order_scheme  | ordered       | "orders.csv"       | "O2,2026-09-01,MSC,whole,5"                 | "unknown scheme 'MSC', on line 3"
  order_form    | ordered       | "orders.csv"       | "O2,2026-09-01,ASC,tails,5"                 | "unknown form 'tails', on line 3"
  unknown_order | ordered       | "sales.csv"        | "S1,2026-06-10,ASC,whole,5,O2"              | "unknown order 'O2', on line 2"
  other_scheme  | ordered       | "sales.csv"        | "S1,2026-06-10,BAP,whole,5,O1"              | "the order 'O1' is for 'whole' under 'ASC', on line 2"
  no_scheme     | ordered       | "sales.csv"        | "S1,2026-06-10,,whole,5,O1"                 | "the order 'O1' is for 'whole' under 'ASC', on line 2"
  other_form    | ordered       | "sales.csv"        | "S1,2026-06-10,ASC,peeled,5,O1"             | "the order 'O1' is for 'whole' under 'ASC', on line 2"
  too_much_back | returned      | "returns.csv"      | "R2,2026-04-20,S1,1000.001"                 | "the sale 'S1' has only 1000.000 kg left to return, on line 3"
  same_day      | returned      | "returns.csv"      | "R2,2026-04-01,S1,100.000"                  | "no sale before 2026-04-01 has the id 'S1', on line 3"
  unknown_sale  | returned      | "returns.csv"      | "R2,2026-04-20,S9,100.000"                  | "no sale before 2026-04-20 has the id 'S9', on line 3"
  negative_back | returned      | "returns.csv"      | "R2,2026-04-20,S1,-1"                       | "kg: must be 0 to 1000000000, on line 3"
}

test "a mistake stops every command, and is reported by its file and line" {
  mistake = each(Mistake.all)
  with_books(mistake.books, () => {
    add_row(mistake.file, mistake.row)
    for command in every_command {
      // With no order book, that's what `orders` complains of.
      if command == "orders books" and mistake.books.orders is none { continue }
      expect run_command(command) == refusal("{mistake.file}: {mistake.message}")
    }
  })
}

test "a sale that a balance leaves out isn't checked against the order book" {
  with_books(ordered, () => {
    add_row("sales.csv", "S1,2026-06-10,ASC,whole,5,O2")
    expect run_command("balance books --on 2026-06-09").exit_code == 0
  })
}

test "no name or id in the files can control the terminal" {
  (control, rest) = each(("\u{1b}", "[2J"), ("\u{9b}", "2J"), ("\u{8}", ""), ("\u{202e}", ""))
  (name, shown) = ("a{control}{rest}b", "a\u{fffd}{rest}b")

  // It names a scheme, a form, a delivery and an order, and begins an overdrawn scheme's name.
  folder = Folder {
    ..demo_with_order_book,
    schemes: demo.schemes + ["\"{name}\",unlimited", "{name}2,unlimited"],
    forms: demo.forms + ["{name},90,whole", "rings,40,{name}"],
    certificates: demo.certificates + ["Ca Mau,{name},2026-01-01,2026-12-31,5"],
    deliveries: demo.deliveries + ["{name},2026-07-01,Ca Mau,2026-07-01,{name},5"],
    sales: demo_with_order_book.sales + ["S4,2026-06-01,{name}2,whole,5,"],
    orders: ["{name},2026-08-01,ASC,whole,8000"],
  }

  with_books(folder, () => {
    for (command, text) in [
      ("balance books", "\n{shown} "),
      ("journal books", ",{shown},earned,"),
      ("check books ASC rings 99999", "Process: 5.000 kg {shown} into"),
      ("check books BAP whole 9000", "Warning: {shown}2 is overdrawn"),
      ("check books ASC whole 9000", "Leaves short: {shown} by"),
      ("orders books", "Order {shown}\n"),
    ] {
      output = run_command("{command} --on 2026-07-01").stdout
      expect not output.contains(control) and output.contains(text)
    }
  })
}
