// What the command's tests share. They're in command/, by subject, and run the real main on a
// simulated machine, whose files are in books/.
import server/scenarios { CommandResult, read_file, write_file }

// The rows of each file, without its header. If there's an order book, sales have a column for it.
pub data Folder {
  schemes: List<Text> = ["ASC,12 months", "BAP,12 months"],
  forms: List<Text> = ["headless,65.00,whole", "peeled,52.00,headless"],
  certificates: List<Text> = [],
  withdrawals: List<Text> = [],
  deliveries: List<Text> = [],
  processing: List<Text> = [],
  sales: List<Text> = [],
  orders: List<Text>? = none,
  returns: List<Text>? = none,
}

const demo_files = embed "../demo/"

// The files in demo/.
pub const demo = Folder {
  schemes: demo_lines("schemes.csv")[1..],
  forms: demo_lines("forms.csv")[1..],
  certificates: demo_lines("certificates.csv")[1..],
  withdrawals: demo_lines("withdrawals.csv")[1..],
  deliveries: demo_lines("deliveries.csv")[1..],
  processing: demo_lines("processing.csv")[1..],
  sales: demo_lines("sales.csv")[1..],
}

pub const demo_with_order_book = Folder {
  ..demo,
  sales: demo.sales.map(row => "{row},"),
  orders: [],
}

// The demo's schemes, forms and certificates, with no records.
pub const demo_farms = Folder {
  schemes: demo.schemes,
  forms: demo.forms,
  certificates: demo.certificates,
}

// Ca Mau has ASC, Krishna has BAP, and Guayas has both. The first and last have delivered 5 t each.
pub const stocked = Folder {
  schemes: demo.schemes,
  certificates: ["Ca Mau,ASC", "Guayas,ASC", "Guayas,BAP", "Krishna,BAP"].map(
    holder => "{holder},2026-01-01,2026-12-31,50000.000"
  ),
  deliveries: [
    "D1,2026-06-01,Ca Mau,2026-06-01,whole,5000.000",
    "D2,2026-06-02,Guayas,2026-06-02,whole,5000.000",
  ],
  orders: [],
}

pub const asc_order = "O1,2026-08-01,ASC,whole,8000.000"

pub const ordered = Folder { ..stocked, orders: [asc_order] }

// North has ASC, and South has BAP too. The sale S1 takes all of North's delivery and half of
// South's.
pub const sold = Folder {
  certificates: ["North,ASC", "South,ASC", "South,BAP"].map(
    holder => "{holder},2026-01-01,2026-12-31,20000.000"
  ),
  deliveries: [
    "D1,2026-02-01,North,2026-02-01,whole,3000.000",
    "D2,2026-03-01,South,2026-03-01,whole,2000.000",
  ],
  sales: ["S1,2026-04-01,ASC,whole,4000.000"],
  returns: [],
}

fn demo_lines(name: Str) -> List<Text> {
  (_, bytes) =
    demo_files.first_where(((own, _)) => own == name) else panic("the demo has that file")
  (bytes.utf8() else panic("it's text")).lines().map(line => Text(line))
}

pub fn header_of(name: Str) -> Text {
  match name {
    "orders.csv" => "id,due,scheme,form,kg"
    "returns.csv" => "id,date,sale,kg"
    else => demo_lines(name)[0]
  }
}

pub fn file_text(header: Str, rows: [Text]) -> Text {
  "{header}\n" + rows.map(row => "{row}\n").join("")
}

// Each file's text, by its name.
pub fn Folder.files(self) -> Map<Text, Text> {
  tables: List<(Text, List<Text>?)> = [
    ("schemes.csv", @schemes),
    ("forms.csv", @forms),
    ("certificates.csv", @certificates),
    ("withdrawals.csv", @withdrawals),
    ("deliveries.csv", @deliveries),
    ("processing.csv", @processing),
    ("sales.csv", @sales),
    ("orders.csv", @orders),
    ("returns.csv", @returns),
  ]

  var files = Map<Text, Text>()
  for (name, table) in tables {
    rows = table else continue
    added = if name == "sales.csv" and @orders is not none { ",order" } else { "" }
    files[name] = file_text(header_of(name) + added, rows)
  }

  files
}

pub fn with_files(files: Map<Text, Text>, scene: fn()) {
  scenarios.run(main, autostart: false, () => {
    for name, text in files { write_file("books/{name}", text) }
    scene()
  })
}

pub fn with_books(folder: Folder, scene: fn()) { with_files(folder.files(), scene) }

// Replaces a file's rows, and makes the file if it isn't there.
pub fn set_rows(name: Str, rows: [Text]) {
  text = read_file("books/{name}") else header_of(name)
  write_file("books/{name}", file_text(text.lines()[0], rows))
}

pub fn add_row(name: Str, row: Str) {
  text = read_file("books/{name}") else panic("the books have that file")
  write_file("books/{name}", "{text}{row}\n")
}

pub fn buy_from_bali(kg: Str) {
  add_row("certificates.csv", "Bali,BAP,2026-01-01,2026-12-31,10000")
  add_row("deliveries.csv", "D5,2026-07-01,Bali,2026-06-30,whole,{kg}")
}

pub const every_command: List<Text> = [
  "balance books",
  "journal books",
  "orders books",
  "check books ASC whole 1",
]

pub const readme_check = "check books BAP peeled 3000 --on 2026-07-01"

pub const warning = "Warning: runs or sales are already recorded on 2026-07-01, so check again after entering these steps.\n"

pub fn refusal(message: Str) -> CommandResult {
  CommandResult { exit_code: 2, stderr: "shrimp: {message}\n" }
}
