// These tests run the real main on a simulated machine, whose files are in books/.
import server/scenarios { CommandResult, read_file, run_command, write_file }

with scenarios

// The rows of each file, without its header. If there's an order book, sales have a column for it.
pub data Folder {
  schemes: List<Text> = ["ASC,12 months", "BAP,12 months"],
  forms: List<Text> = ["headless,65.00,whole", "peeled,52.00,headless"],
  certificates: List<Text> = [],
  withdrawals: List<Text> = [],
  deliveries: List<Text> = [],
  processing: List<Text> = [],
  sales: List<Text> = [],
  orders: List<Text>? = none,
  returns: List<Text>? = none,
}

const demo_files = embed "../demo/"

// The files in demo/.
pub const demo = Folder {
  schemes: demo_lines("schemes.csv")[1..],
  forms: demo_lines("forms.csv")[1..],
  certificates: demo_lines("certificates.csv")[1..],
  withdrawals: demo_lines("withdrawals.csv")[1..],
  deliveries: demo_lines("deliveries.csv")[1..],
  processing: demo_lines("processing.csv")[1..],
  sales: demo_lines("sales.csv")[1..],
}

pub const demo_with_order_book = Folder {
  ..demo,
  sales: demo.sales.map(row => "{row},"),
  orders: [],
}

// The demo's schemes, forms and certificates, with no records.
pub const demo_farms = Folder {
  schemes: demo.schemes,
  forms: demo.forms,
  certificates: demo.certificates,
}

// Ca Mau has ASC, Krishna has BAP, and Guayas has both. The first and last have delivered 5 t each.
pub const stocked = Folder {
  schemes: demo.schemes,
  certificates: ["Ca Mau,ASC", "Guayas,ASC", "Guayas,BAP", "Krishna,BAP"].map(
    holder => "{holder},2026-01-01,2026-12-31,50000.000"
  ),
  deliveries: [
    "D1,2026-06-01,Ca Mau,2026-06-01,whole,5000.000",
    "D2,2026-06-02,Guayas,2026-06-02,whole,5000.000",
  ],
  orders: [],
}

pub const asc_order = "O1,2026-08-01,ASC,whole,8000.000"

pub const ordered = Folder { ..stocked, orders: [asc_order] }

// North has ASC, and South has BAP too. The sale S1 takes all of North's delivery and half of
// South's.
pub const sold = Folder {
  certificates: ["North,ASC", "South,ASC", "South,BAP"].map(
    holder => "{holder},2026-01-01,2026-12-31,20000.000"
  ),
  deliveries: [
    "D1,2026-02-01,North,2026-02-01,whole,3000.000",
    "D2,2026-03-01,South,2026-03-01,whole,2000.000",
  ],
  sales: ["S1,2026-04-01,ASC,whole,4000.000"],
  returns: [],
}

fn demo_lines(name: Str) -> List<Text> {
  (_, bytes) =
    demo_files.first_where(((own, _)) => own == name) else panic("the demo has that file")
  (bytes.utf8() else panic("it's text")).lines().map(line => Text(line))
}

fn header_of(name: Str) -> Text {
  match name {
    "orders.csv" => "id,due,scheme,form,kg"
    "returns.csv" => "id,date,sale,kg"
    else => demo_lines(name)[0]
  }
}

fn file_text(header: Str, rows: [Text]) -> Text {
  "{header}\n" + rows.map(row => "{row}\n").join("")
}

// Each file's text, by its name.
fn Folder.files(self) -> Map<Text, Text> {
  tables: List<(Text, List<Text>?)> = [
    ("schemes.csv", @schemes),
    ("forms.csv", @forms),
    ("certificates.csv", @certificates),
    ("withdrawals.csv", @withdrawals),
    ("deliveries.csv", @deliveries),
    ("processing.csv", @processing),
    ("sales.csv", @sales),
    ("orders.csv", @orders),
    ("returns.csv", @returns),
  ]

  var files = Map<Text, Text>()
  for (name, table) in tables {
    rows = table else continue
    added = if name == "sales.csv" and @orders is not none { ",order" } else { "" }
    files[name] = file_text(header_of(name) + added, rows)
  }

  files
}

fn with_files(files: Map<Text, Text>, scene: fn()) {
  scenarios.run(main, autostart: false, () => {
    for name, text in files { write_file("books/{name}", text) }
    scene()
  })
}

pub fn with_books(folder: Folder, scene: fn()) { with_files(folder.files(), scene) }

// Replaces a file's rows, and makes the file if it isn't there.
pub fn set_rows(name: Str, rows: [Text]) {
  text = read_file("books/{name}") else header_of(name)
  write_file("books/{name}", file_text(text.lines()[0], rows))
}

pub fn add_row(name: Str, row: Str) {
  text = read_file("books/{name}") else panic("the books have that file")
  write_file("books/{name}", "{text}{row}\n")
}

pub fn buy_from_bali(kg: Str) {
  add_row("certificates.csv", "Bali,BAP,2026-01-01,2026-12-31,10000")
  add_row("deliveries.csv", "D5,2026-07-01,Bali,2026-06-30,whole,{kg}")
}

const every_command: List<Text> = [
  "balance books",
  "journal books",
  "orders books",
  "check books ASC whole 1",
]

pub const readme_check = "check books BAP peeled 3000 --on 2026-07-01"

pub const warning = "Warning: runs or sales are already recorded on 2026-07-01, so check again after entering these steps.\n"

pub fn refusal(message: Str) -> CommandResult {
  CommandResult { exit_code: 2, stderr: "shrimp: {message}\n" }
}

// Ca Mau delivers 1,000 kg in March and 1,000 kg in August.
const two_harvests = Folder {
  deliveries: [
    "D1,2026-03-02,Ca Mau,2026-03-01,whole,1000.000",
    "D2,2026-08-02,Ca Mau,2026-08-01,whole,1000.000",
  ],
}

const both_deliveries_check = "check books ASC whole 2000 --on 2026-09-01"

test "a reissued certificate is refused by every command, for any date" {
  command = each("check books ASC whole 2000", "balance books", "journal books")
  date = each("2026-09-01", "2025-01-01")
  certificates: List<Text> = [
    "Ca Mau,ASC,2026-01-01,2026-12-31,1000.000",
    "Ca Mau,ASC,2026-07-01,2026-12-31,1000.000",
  ]
  with_books(Folder { ..two_harvests, certificates }, () => {
    expect run_command("{command} --on {date}") == refusal(
      "certificates.csv: 'Ca Mau' has certificates under 'ASC' for 2026-01-01 to 2026-12-31 and for 2026-07-01 to 2026-12-31, but one can't lie within the other, on line 3"
    )
  })
}

test "if the longer certificate is further down, that's the row that's refused" {
  certificates: List<Text> = [
    "Guayas,BAP,2026-07-01,2026-09-30,500.000",
    "Ca Mau,ASC,2026-01-01,2026-12-31,1000.000",
    "Guayas,BAP,2026-01-01,2026-12-31,8000.000",
  ]
  with_books(Folder { ..two_harvests, certificates }, () => {
    expect run_command("balance books --on 2026-04-01") == refusal(
      "certificates.csv: 'Guayas' has certificates under 'BAP' for 2026-07-01 to 2026-09-30 and for 2026-01-01 to 2026-12-31, but one can't lie within the other, on line 4"
    )
  })
}

test "a renewal brings its own volume, and other farms' and schemes' periods don't matter" {
  certificates: List<Text> = [
    "Ca Mau,ASC,2026-01-01,2026-12-31,1000.000",
    "Ca Mau,ASC,2026-07-01,2027-01-01,1000.000",
    "Ca Mau,BAP,2026-07-01,2026-09-30,300.000",
    "Guayas,ASC,2026-07-01,2026-09-30,300.000",
  ]
  expected = """
    Yes: 2000.000 kg whole can carry the ASC claim on 2026-09-01.
    Credit held: 2000.000 kg whole
    """
  with_books(Folder { ..two_harvests, certificates }, () => {
    expect run_command(both_deliveries_check) == CommandResult { stdout: expected + "\n" }
  })
}

test "a reissue can be entered by ending the first row the day before" {
  certificates: List<Text> = [
    "Ca Mau,ASC,2026-01-01,2026-06-30,1000.000",
    "Ca Mau,ASC,2026-07-01,2026-12-31,200.000",
  ]
  expected = """
    No: 2000.000 kg whole can't carry the ASC claim on 2026-09-01.
    Credit held: 1200.000 kg whole
    Missing: 800.000 kg whole
    Buy: 800.000 kg whole
    """
  with_books(Folder { ..two_harvests, certificates }, () => {
    expect run_command(both_deliveries_check)
      == CommandResult { exit_code: 1, stdout: expected + "\n" }
  })
}

test "a farm can't survive its withdrawal under other capitals" {
  message = "the farm 'Ca mau' differs only in capitals from an earlier certificate's 'Ca Mau'"
  certificates: List<Text> = [
    "Ca Mau,ASC,2026-01-01,2026-12-31,1000",
    "Ca mau,ASC,2026-01-01,2026-12-31,1000",
  ]
  with_books(Folder { ..two_harvests, certificates }, () => {
    add_row("deliveries.csv", "D3,2026-03-01,Ca mau,2026-03-01,whole,1000")
    add_row("withdrawals.csv", "W1,2026-04-01,Ca Mau,ASC,2026-01-01,")
    expect run_command("check books ASC whole 1000 --on 2026-09-01")
      == refusal("certificates.csv: {message}, on line 3")
  })
}

const file_names = Folder { orders: [], returns: [] }.files().keys()

test "a spreadsheet's habits are accepted" {
  with_books(demo, () => {
    expected = run_command("balance books")
    write_file(
      "books/schemes.csv",
      "\u{feff}Note, Lifetime ,Scheme\r\nhi,12 months, ASC\r\n,,\r\n,180 days,BAP",
    )
    expect run_command("balance books") == expected
  })
}

test "every file and column has to be there" {
  with_books(demo, () => {
    expect run_command("balance elsewhere")
      == refusal("elsewhere/schemes.csv: no such file or folder")
    write_file("books/sales.csv", each("", "id,date,claim,form,kg\n"))
    result = run_command("balance books")
    expect result.exit_code == 2
      and result.stderr.starts_with("shrimp: sales.csv: there's no column")
  })
}

test "sales need the column 'order' if there's an order book" {
  with_books(demo, () => {
    set_rows("orders.csv", [])
    expect run_command("balance books") == refusal("sales.csv: there's no column 'order'")
  })
}

test "with no order book, the column 'order' is ignored" {
  with_books(demo, () => {
    set_rows("sales.csv", ["S1,2026-03-20,ASC,peeled,4000"])
    expected = run_command("balance books")
    write_file(
      "books/sales.csv",
      "id,date,scheme,form,kg,order\nS1,2026-03-20,ASC,peeled,4000,PO 7\n",
    )
    expect expected.exit_code == 0 and run_command("balance books") == expected
  })
}

test "an order book that's saved as Orders.csv is refused, and not ignored" {
  with_books(demo_farms, () => {
    add_row("deliveries.csv", "D1,2026-03-01,Ca Mau,2026-03-01,whole,1000")
    write_file("books/sales.csv", "id,date,scheme,form,kg,order\n")
    write_file("books/Orders.csv", file_text(header_of("orders.csv"), [
      "O1,2026-07-01,ASC,whole,1000",
    ]))
    expect run_command("check books ASC whole 800 --on 2026-06-01")
      == refusal("the folder has no orders.csv, but has Orders.csv, which has to be renamed")
  })
}

test "no command overlooks a file, in whatever capitals it's saved" (capitals: [Bool; 16]) {
  file = each(file_names)
  var saved_as = ""
  for at, byte in file.bytes {
    saved_as.push(if capitals[at] { byte.upper_ascii() } else { byte })
  }

  if saved_as == file { return }

  var files = demo.files()
  _ = files.swap_remove(file)
  files[saved_as] = ""
  with_files(files, () => {
    for command in every_command {
      result = run_command(command)
      expect result.exit_code == 2 and result.stdout == ""
      expect result.stderr.contains(file)
      if file is "orders.csv" | "returns.csv" { expect result.stderr.contains(saved_as) }
    }
  })
}

test "other capitals don't matter if the file itself is there, and nor do other names" {
  with_books(sold, () => {
    expected = run_command("balance books --on 2026-04-30")
    for name in ["Returns.csv", "old Orders.csv", "Orders.csv.bak"] {
      write_file("books/{name}", "")
    }

    expect run_command("balance books --on 2026-04-30") == expected and expected.exit_code == 0
  })
}

fn line_break_refusal(file: Str, line: Int) -> CommandResult {
  refusal(
    "{file}: a cell holds a line break (a stray quotation mark may be the cause), on line {line}"
  )
}

test "ditto marks in a column of our own are refused, and don't hide a sale" {
  sales = """
    id,date,scheme,form,kg,customer
    S1,2026-03-10,ASC,whole,100,Harbor Foods
    S2,2026-03-11,ASC,whole,100,"
    S3,2026-03-12,ASC,whole,800,"
    """
  with_books(demo_farms, () => {
    add_row("deliveries.csv", "D1,2026-03-01,Ca Mau,2026-03-01,whole,1000")
    write_file("books/sales.csv", sales + "\n")
    expect run_command("check books ASC whole 800 --on 2026-06-01")
      == line_break_refusal("sales.csv", 3)
  })
}

test "a line break is refused in any file or column, by the line where its row begins" {
  file = each(file_names)
  row = each("\"a\nb\",c", "a,\"b\r\n\r\nc\"", "\"a\rb\"", "\"\n\"", "a,\"\nb,\"c\"", "a,\"")
  with_books(Folder { ..stocked, returns: [] }, () => {
    set_rows(file, ["", row])
    expect run_command("balance books") == line_break_refusal(file, 3)
  })
}

test "a line break is refused in a header, but a quoted cell on one line is read" {
  with_books(demo, () => {
    expected = run_command("balance books")
    rows = "ASC,12 months,\"5\"\" trays, iced\"\r\nBAP,\"180 days\",\"\"\r\n"
    write_file("books/schemes.csv", "\u{feff}\"scheme\",lifetime,note\r\n{rows}")
    expect run_command("balance books") == expected

    write_file("books/schemes.csv", "scheme,lifetime,\"our\nnote\"\n{rows}")
    expect run_command("balance books") == line_break_refusal("schemes.csv", 1)
  })
}

const returned = Folder { ..sold, returns: ["R1,2026-04-10,S1,3000.000"] }

// Each row is added at the end of that file, in books that are otherwise right.
table Mistake   | books: Folder | file: Str          | row: Str                                    | message: Str {
  lifetime      | demo          | "schemes.csv"      | "Organic,1 moon"                            | "lifetime: must be like '90 days', '12 months' or 'unlimited', on line 4"
  scheme        | demo          | "schemes.csv"      | "ASC,1 day"                                 | "the scheme 'ASC' is already defined, on line 4"
  yield         | demo          | "forms.csv"        | "tails,650,whole"                           | "yield_percent: must be more than 0 and at most 100, on line 5"
  heavier       | demo          | "forms.csv"        | "breaded,80,peeled"                         | "'breaded' can't have a higher yield than 'peeled', which it's made from, on line 5"
  period        | demo          | "certificates.csv" | "Ca Mau,BAP,2026-02-01,2026-01-31,5"        | "the last day is before the first, on line 6"
  certificate   | demo          | "certificates.csv" | "Ca Mau,ASC,2026-01-01,2026-12-31,5"        | "'Ca Mau' has certificates under 'ASC' for 2026-01-01 to 2026-12-31 and for 2026-01-01 to 2026-12-31, but one can't lie within the other, on line 6"
  farm          | demo          | "withdrawals.csv"  | "W2,2026-07-01,Ca mau,ASC,2026-01-01,"      | "'Ca mau' has no certificate under 'ASC', on line 3"
  harvest       | demo          | "deliveries.csv"   | "D5,2026-07-01,Ca Mau,2026-07-02,whole,5"   | "the harvest is after the delivery, on line 6"
  delivery      | demo          | "deliveries.csv"   | "\nD1,2026-07-01,Ca Mau,2026-07-01,whole,5" | "the delivery 'D1' is already recorded, on line 7"
  route         | demo          | "processing.csv"   | "P3,2026-07-01,peeled,whole,5,,"            | "'whole' can't be made from 'peeled', on line 4"
  negative      | demo          | "sales.csv"        | "S4,2026-07-01,ASC,whole,-5"                | "kg: must be 0 to 1000000000, on line 5"
  too_fine      | demo          | "sales.csv"        | "S4,2026-07-01,ASC,whole,0.0005"            | "kg: must be a number with at most 3 decimal places, on line 5"
  thousands     | demo          | "sales.csv"        | "S4,2026-07-01,ASC,whole,1,500"             | "a row has a different number of cells than the header, on line 5"
  form          | demo          | "sales.csv"        | "S4,2026-01-01,ASC,tails,5"                 | "unknown form 'tails', on line 5"
  order         | ordered       | "orders.csv"       | "O1,2026-09-01,BAP,whole,0"                 | "the order 'O1' is already in the book, on line 3"
  blank_order   | ordered       | "orders.csv"       | " ,2026-09-01,BAP,whole,5"                  | "id: can't be blank, on line 3"
  order_scheme  | ordered       | "orders.csv"       | "O2,2026-09-01,MSC,whole,5"                 | "unknown scheme 'MSC', on line 3"
  order_form    | ordered       | "orders.csv"       | "O2,2026-09-01,ASC,tails,5"                 | "unknown form 'tails', on line 3"
  unknown_order | ordered       | "sales.csv"        | "S1,2026-06-10,ASC,whole,5,O2"              | "unknown order 'O2', on line 2"
  other_scheme  | ordered       | "sales.csv"        | "S1,2026-06-10,BAP,whole,5,O1"              | "the order 'O1' is for 'whole' under 'ASC', on line 2"
  no_scheme     | ordered       | "sales.csv"        | "S1,2026-06-10,,whole,5,O1"                 | "the order 'O1' is for 'whole' under 'ASC', on line 2"
  other_form    | ordered       | "sales.csv"        | "S1,2026-06-10,ASC,peeled,5,O1"             | "the order 'O1' is for 'whole' under 'ASC', on line 2"
  too_much_back | returned      | "returns.csv"      | "R2,2026-04-20,S1,1000.001"                 | "the sale 'S1' has only 1000.000 kg left to return, on line 3"
  same_day      | returned      | "returns.csv"      | "R2,2026-04-01,S1,100.000"                  | "no sale before 2026-04-01 has the id 'S1', on line 3"
  unknown_sale  | returned      | "returns.csv"      | "R2,2026-04-20,S9,100.000"                  | "no sale before 2026-04-20 has the id 'S9', on line 3"
  negative_back | returned      | "returns.csv"      | "R2,2026-04-20,S1,-1"                       | "kg: must be 0 to 1000000000, on line 3"
}

test "a mistake stops every command, and is reported by its file and line" {
  mistake = each(Mistake.all)
  with_books(mistake.books, () => {
    add_row(mistake.file, mistake.row)
    for command in every_command {
      // With no order book, that's what `orders` complains of.
      if command == "orders books" and mistake.books.orders is none { continue }
      expect run_command(command) == refusal("{mistake.file}: {mistake.message}")
    }
  })
}

test "a sale that a balance leaves out isn't checked against the order book" {
  with_books(ordered, () => {
    add_row("sales.csv", "S1,2026-06-10,ASC,whole,5,O2")
    expect run_command("balance books --on 2026-06-09").exit_code == 0
  })
}

test "no name or id in the files can control the terminal" {
  (control, rest) = each(("\u{1b}", "[2J"), ("\u{9b}", "2J"), ("\u{8}", ""), ("\u{202e}", ""))
  (name, shown) = ("a{control}{rest}b", "a\u{fffd}{rest}b")

  // It names a scheme, a form, a delivery and an order, and begins an overdrawn scheme's name.
  folder = Folder {
    ..demo_with_order_book,
    schemes: demo.schemes + ["\"{name}\",unlimited", "{name}2,unlimited"],
    forms: demo.forms + ["{name},90,whole", "rings,40,{name}"],
    certificates: demo.certificates + ["Ca Mau,{name},2026-01-01,2026-12-31,5"],
    deliveries: demo.deliveries + ["{name},2026-07-01,Ca Mau,2026-07-01,{name},5"],
    sales: demo_with_order_book.sales + ["S4,2026-06-01,{name}2,whole,5,"],
    orders: ["{name},2026-08-01,ASC,whole,8000"],
  }

  with_books(folder, () => {
    for (command, text) in [
      ("balance books", "\n{shown} "),
      ("journal books", ",{shown},earned,"),
      ("check books ASC rings 99999", "Process: 5.000 kg {shown} into"),
      ("check books BAP whole 9000", "Warning: {shown}2 is overdrawn"),
      ("check books ASC whole 9000", "Leaves short: {shown} by"),
      ("orders books", "Order {shown}\n"),
    ] {
      output = run_command("{command} --on 2026-07-01").stdout
      expect not output.contains(control) and output.contains(text)
    }
  })
}
