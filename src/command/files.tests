// How the folder and its files are found and read.
import server/scenarios { CommandResult, run_command, write_file }
import ../main {
  Folder, add_row, demo, demo_farms, every_command, file_text, header_of, refusal, set_rows, sold,
  stocked, with_books, with_files,
}

with scenarios

const file_names = Folder { orders: [], returns: [] }.files().keys()

test "a spreadsheet's habits are accepted" {
  with_books(demo, () => {
    expected = run_command("balance books")
    write_file(
      "books/schemes.csv",
      "\u{feff}Note, Lifetime ,Scheme\r\nhi,12 months, ASC\r\n,,\r\n,180 days,BAP",
    )
    expect run_command("balance books") == expected
  })
}

test "every file and column has to be there" {
  with_books(demo, () => {
    expect run_command("balance elsewhere")
      == refusal("elsewhere/schemes.csv: no such file or folder")
    write_file("books/sales.csv", each("", "id,date,claim,form,kg\n"))
    result = run_command("balance books")
    expect result.exit_code == 2
      and result.stderr.starts_with("shrimp: sales.csv: there's no column")
  })
}

test "sales need the column 'order' if there's an order book" {
  with_books(demo, () => {
    set_rows("orders.csv", [])
    expect run_command("balance books") == refusal("sales.csv: there's no column 'order'")
  })
}

test "with no order book, the column 'order' is ignored" {
  with_books(demo, () => {
    set_rows("sales.csv", ["S1,2026-03-20,ASC,peeled,4000"])
    expected = run_command("balance books")
    write_file(
      "books/sales.csv",
      "id,date,scheme,form,kg,order\nS1,2026-03-20,ASC,peeled,4000,PO 7\n",
    )
    expect expected.exit_code == 0 and run_command("balance books") == expected
  })
}

test "an order book that's saved as Orders.csv is refused, and not ignored" {
  with_books(demo_farms, () => {
    add_row("deliveries.csv", "D1,2026-03-01,Ca Mau,2026-03-01,whole,1000")
    write_file("books/sales.csv", "id,date,scheme,form,kg,order\n")
    write_file("books/Orders.csv", file_text(header_of("orders.csv"), [
      "O1,2026-07-01,ASC,whole,1000",
    ]))
    expect run_command("check books ASC whole 800 --on 2026-06-01")
      == refusal("the folder has no orders.csv, but has Orders.csv, which has to be renamed")
  })
}

test "no command overlooks a file, in whatever capitals it's saved" (capitals: [Bool; 16]) {
  file = each(file_names)
  var saved_as = ""
  for at, byte in file.bytes {
    saved_as.push(if capitals[at] { byte.upper_ascii() } else { byte })
  }

  if saved_as == file { return }

  var files = demo.files()
  _ = files.swap_remove(file)
  files[saved_as] = ""
  with_files(files, () => {
    for command in every_command {
      result = run_command(command)
      expect result.exit_code == 2 and result.stdout == ""
      expect result.stderr.contains(file)
      if file is "orders.csv" | "returns.csv" { expect result.stderr.contains(saved_as) }
    }
  })
}

test "other capitals don't matter if the file itself is there, and nor do other names" {
  with_books(sold, () => {
    expected = run_command("balance books --on 2026-04-30")
    for name in ["Returns.csv", "old Orders.csv", "Orders.csv.bak"] {
      write_file("books/{name}", "")
    }

    expect run_command("balance books --on 2026-04-30") == expected and expected.exit_code == 0
  })
}

fn line_break_refusal(file: Str, line: Int) -> CommandResult {
  refusal(
    "{file}: a cell holds a line break (a stray quotation mark may be the cause), on line {line}"
  )
}

test "ditto marks in a column of our own are refused, and don't hide a sale" {
  sales = """
    id,date,scheme,form,kg,customer
    S1,2026-03-10,ASC,whole,100,Harbor Foods
    S2,2026-03-11,ASC,whole,100,"
    S3,2026-03-12,ASC,whole,800,"
    """
  with_books(demo_farms, () => {
    add_row("deliveries.csv", "D1,2026-03-01,Ca Mau,2026-03-01,whole,1000")
    write_file("books/sales.csv", sales + "\n")
    expect run_command("check books ASC whole 800 --on 2026-06-01")
      == line_break_refusal("sales.csv", 3)
  })
}

test "a line break is refused in any file or column, by the line where its row begins" {
  file = each(file_names)
  row = each("\"a\nb\",c", "a,\"b\r\n\r\nc\"", "\"a\rb\"", "\"\n\"", "a,\"\nb,\"c\"", "a,\"")
  with_books(Folder { ..stocked, returns: [] }, () => {
    set_rows(file, ["", row])
    expect run_command("balance books") == line_break_refusal(file, 3)
  })
}

test "a line break is refused in a header, but a quoted cell on one line is read" {
  with_books(demo, () => {
    expected = run_command("balance books")
    rows = "ASC,12 months,\"5\"\" trays, iced\"\r\nBAP,\"180 days\",\"\"\r\n"
    write_file("books/schemes.csv", "\u{feff}\"scheme\",lifetime,note\r\n{rows}")
    expect run_command("balance books") == expected

    write_file("books/schemes.csv", "scheme,lifetime,\"our\nnote\"\n{rows}")
    expect run_command("balance books") == line_break_refusal("schemes.csv", 1)
  })
}

test "columns may be in any order and case, among quoted cells and blank rows" {
  folder = Folder {
    schemes: demo.schemes,
    certificates: demo.certificates,
    deliveries: ["D1,2026-03-01,Ca Mau,2026-03-01,whole,1000"],
  }

  expected = """
    Yes: 700.000 kg whole can carry the ASC claim on 2026-06-01.
    Credit held: 700.000 kg whole
    """
  with_books(folder, () => {
    lines: List<Text> = [
      "\u{feff}Customer, KG ,Form,Scheme,Date,ID,Order",
      "\"Harbor, East\",100,whole, ASC,2026-03-10,S1,PO 7",
      ",,,,,,",
      "\"5\"\" trays\",200,whole,ASC,2026-03-11,S2,",
    ]
    write_file("books/sales.csv", lines.join("\r\n") + "\r\n")
    expect run_command("check books ASC whole 700 --on 2026-06-01")
      == CommandResult { stdout: expected + "\n" }
  })
}
