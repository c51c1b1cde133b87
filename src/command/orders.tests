// The order book: what `orders` prints, and how open orders change what `check` answers.
import server/scenarios { CommandResult, run_command }
import ../main {
  Folder, add_row, buy_from_bali, demo, demo_with_order_book, ordered, refusal, set_rows, stocked,
  warning, with_books,
}

with scenarios

test "orders take turns by due date, and each scheme's purchases are added up" {
  orders: List<Text> = [
    "O1,2026-08-01,BAP,peeled,1300.000", "O2,2026-07-15,ASC,whole,8000.000",
    "O3,2026-09-01,ASC,headless,650.000",
  ]
  expected = """
    Order O2
    Yes: 8000.000 kg whole can carry the ASC claim on 2026-07-15.
    Credit held: 10000.000 kg whole

    Order O1
    No: 1300.000 kg peeled can't carry the BAP claim on 2026-08-01.
    Credit held: 0.000 kg peeled
    Process: 2000.000 kg whole into 1040.000 kg peeled
    Missing: 260.000 kg peeled
    Buy: 500.002 kg whole, or 325.000 kg headless, or 260.000 kg peeled

    Order O3
    No: 650.000 kg headless can't carry the ASC claim on 2026-09-01.
    Credit held: 0.000 kg headless
    Missing: 650.000 kg headless
    Buy: 1000.000 kg whole, or 650.000 kg headless

    Buy in all: 1000.000 kg whole under ASC, starting by 2026-09-01.
    Buy in all: 500.002 kg whole under BAP, starting by 2026-08-01.
    """
  with_books(Folder { ..stocked, orders }, () => {
    expect run_command("orders books --on 2026-07-01")
      == CommandResult { exit_code: 1, stdout: expected + "\n" }
  })
}

test "an overdue order ships today, and an order with steps warns of an earlier one that day" {
  orders: List<Text> = [
    "O1,2026-07-01,ASC,peeled,520.000", "O2,2026-06-25,ASC,whole,3000.000",
    "O3,2026-06-10,ASC,whole,1000.000",
  ]
  expected = """
    Order O2
    Yes: 1800.000 kg whole can carry the ASC claim on 2026-07-01.
    Credit held: 7680.000 kg whole

    Order O1
    Not yet: 520.000 kg peeled can carry the ASC claim on 2026-07-01 after processing.
    Credit held: 0.000 kg peeled
    Process: 1000.000 kg whole into 520.000 kg peeled
    Warning: another order ships first on 2026-07-01, so check again after entering these steps.
    """
  with_books(Folder { ..stocked, orders }, () => {
    add_row("sales.csv", "S1,2026-06-10,ASC,whole,1020.000,O3")
    add_row("sales.csv", "S2,2026-06-25,ASC,whole,1200.000,O2")
    add_row("sales.csv", "S3,2026-06-26,ASC,whole,100.000,")
    expect run_command("orders books --on 2026-07-01") == CommandResult { stdout: expected + "\n" }
  })
}

test "a debt is bought for only once" {
  orders: List<Text> = [
    "O1,2026-07-10,BAP,whole,100.000", "O2,2026-07-20,ASC,whole,1000.000",
    "O3,2026-07-30,ASC,whole,300.000", "O4,2026-08-10,BAP,whole,200.000",
  ]
  expected = """
    Order O1
    No: 100.000 kg whole can't carry the BAP claim on 2026-07-10.
    Credit held: 0.000 kg whole
    Missing: 100.000 kg whole
    Buy: 100.000 kg whole
    Warning: ASC is overdrawn by 500.000 kg of whole shrimp, and shrimp from a farm that also has ASC repays that first.

    Order O2
    No: 1000.000 kg whole can't carry the ASC claim on 2026-07-20.
    Credit held: 0.000 kg whole
    Missing: 1000.000 kg whole
    Overdrawn: 500.000 kg whole
    Buy: 1500.000 kg whole

    Order O3
    No: 300.000 kg whole can't carry the ASC claim on 2026-07-30.
    Credit held: 0.000 kg whole
    Missing: 300.000 kg whole
    Buy: 300.000 kg whole

    Order O4
    No: 200.000 kg whole can't carry the BAP claim on 2026-08-10.
    Credit held: 0.000 kg whole
    Missing: 200.000 kg whole
    Buy: 200.000 kg whole

    Buy in all: 1800.000 kg whole under ASC, starting by 2026-07-20.
    Buy in all: 300.000 kg whole under BAP, starting by 2026-07-10.
    """
  with_books(Folder { ..stocked, orders }, () => {
    set_rows("deliveries.csv", ["D1,2026-06-01,Ca Mau,2026-06-01,whole,2000.000"])
    add_row("withdrawals.csv", "W1,2026-06-20,Ca Mau,ASC,2026-05-01,")
    add_row("sales.csv", "S1,2026-06-05,ASC,whole,500.000,")
    expect run_command("orders books --on 2026-07-01")
      == CommandResult { exit_code: 1, stdout: expected + "\n" }
  })
}

test "an answer warns about its date only once, and a yes doesn't at all" {
  orders: List<Text> = [
    "O1,2026-07-01,ASC,peeled,52", "O2,2026-07-01,ASC,whole,10", "O3,2026-07-01,ASC,peeled,52",
  ]
  with_books(Folder { ..stocked, orders }, () => {
    add_row("sales.csv", "S1,2026-07-01,ASC,whole,1,")
    output = run_command("orders books --on 2026-07-01").stdout
    expect output.count("Warning") == 2 and output.count(warning) == 2
  })
}

test "'orders' says if none is open, and is refused if it's backdated or has no book" {
  with_books(ordered, () => {
    add_row("sales.csv", "S1,2026-06-10,ASC,whole,8000.000,O1")
    expect run_command("orders books") == CommandResult { stdout: "No open orders.\n" }
    expect run_command("orders books --on 2026-06-09")
      == refusal("the history runs to 2026-06-10, which is after 2026-06-09")
  })

  with_books(demo, () => {
    expect run_command("orders books") == refusal("the folder has no orders.csv")
  })
}

test "an order that needs a later one's credit is told how much is free" {
  orders: List<Text> = ["O1,2026-08-01,ASC,whole,8000.000"]
  expected = """
    Promised: 5000.000 kg whole can carry the BAP claim on 2026-07-01 only with credit that later orders need.
    Credit held: 5000.000 kg whole
    Leaves short: O1 by 3000.000 kg whole, up from 0.000 kg
    Free: 2000.000 kg whole
    """
  with_books(Folder { ..stocked, orders }, () => {
    expect run_command("check books BAP whole 5000 --on 2026-07-01")
      == CommandResult { exit_code: 1, stdout: expected + "\n" }
  })
}

test "an order may have credit that would expire before a later one's day" {
  orders: List<Text> = ["O1,2026-08-15,BAP,whole,2000.000", "O2,2026-07-10,BAP,whole,500.000"]
  expected = """
    Yes: 2500.000 kg whole can carry the BAP claim on 2026-07-30.
    Credit held: 3500.000 kg whole
    """
  with_books(Folder { ..stocked, orders }, () => {
    set_rows("deliveries.csv", [
      "D1,2026-02-01,Krishna,2026-02-01,whole,3000.000",
      "D2,2026-06-20,Krishna,2026-06-20,whole,1000.000",
    ])
    expect run_command("check books BAP whole 2500 --on 2026-07-01 --due 2026-07-30")
      == CommandResult { stdout: expected + "\n" }
  })
}

test "a no stays a no, and lists each later order that it leaves short" {
  orders: List<Text> = [
    "O1,2026-07-10,ASC,whole,2000.000", "O2,2026-08-01,BAP,headless,1300.000",
    "O3,2026-08-20,ASC,whole,1000.000",
  ]
  expected = """
    No: 5200.000 kg peeled can't carry the ASC claim on 2026-07-20.
    Credit held: 0.000 kg peeled
    Process: 8000.000 kg whole into 4160.000 kg peeled
    Missing: 1040.000 kg peeled
    Buy: 2000.002 kg whole, or 1300.000 kg headless, or 1040.000 kg peeled
    Leaves short: O2 by 1300.000 kg headless, up from 0.000 kg
    Leaves short: O3 by 1000.000 kg whole, up from 0.000 kg
    Free: 2600.000 kg peeled
    """
  with_books(Folder { ..stocked, orders }, () => {
    expect run_command("check books ASC peeled 5200 --on 2026-07-01 --due 2026-07-20")
      == CommandResult { exit_code: 1, stdout: expected + "\n" }
  })
}

test "the orders that are left short come before any warning" {
  orders: List<Text> = ["O1,2026-07-05,ASC,whole,6000", "O2,2026-07-06,BAP,whole,4500"]
  expected = """
    Promised: 52.000 kg peeled can carry the ASC claim on 2026-07-05 only with credit that later orders need.
    Credit held: 0.000 kg peeled
    Process: 100.000 kg whole into 52.000 kg peeled
    Leaves short: O2 by 600.000 kg whole, up from 500.000 kg
    Free: 0.000 kg peeled
    Warning: another order ships first on 2026-07-05, so check again after entering these steps.
    """
  with_books(Folder { ..stocked, orders }, () => {
    expect run_command("check books ASC peeled 52 --on 2026-07-01 --due 2026-07-05")
      == CommandResult { exit_code: 1, stdout: expected + "\n" }
  })
}

test "--due needs no order book, can't be before --on, and doesn't excuse an early --on" {
  with_books(demo, () => {
    expect run_command("check books BAP whole 1 --on 2026-07-01 --due 2026-09-01")
      == run_command("check books BAP whole 1 --on 2026-09-01")
    expect run_command("check books BAP whole 1 --on 2026-07-01 --due 2026-06-30")
      == refusal("the order can't be due on 2026-06-30, which is before 2026-07-01")
    expect run_command("check books BAP whole 1 --on 2026-06-14 --due 2026-07-01")
      == refusal("the history runs to 2026-06-15, which is after 2026-06-14")
  })
}

test "the README's order is accepted, shipped in part and canceled" {
  promised = """
    Promised: 2000.000 kg whole can carry the BAP claim on 2026-07-01 only with credit that later orders need.
    Credit held: 5500.000 kg whole
    Leaves short: O1 by 500.000 kg whole, up from 0.000 kg
    Free: 1500.000 kg whole
    """
  with_books(demo_with_order_book, () => {
    answer = run_command("check books BAP whole 4000 --on 2026-07-01 --due 2026-08-01").stdout
    add_row("orders.csv", "O1,2026-08-01,BAP,whole,4000")
    expect run_command("orders books --on 2026-07-01")
      == CommandResult { stdout: "Order O1\n{answer}" }
    expect run_command("check books BAP whole 2000 --on 2026-07-01")
      == CommandResult { exit_code: 1, stdout: promised + "\n" }

    add_row("sales.csv", "S4,2026-08-01,BAP,whole,1500,O1")
    expect run_command("orders books --on 2026-08-01").stdout
      .starts_with("Order O1\nYes: 2500.000 kg")
    set_rows("orders.csv", ["O1,2026-08-01,BAP,whole,1500"])
    expect run_command("orders books --on 2026-08-01").stdout == "No open orders.\n"
  })
}

test "a gram that's left over from an earlier turn's purchase changes a later answer" {
  with_books(demo_with_order_book, () => {
    set_rows("orders.csv", ["O1,2026-07-01,BAP,peeled,3000", "O2,2026-07-02,BAP,cooked,44.5"])
    expect run_command("orders books --on 2026-07-01").stdout
      .contains("or 52.000 kg peeled, or 44.500")

    buy_from_bali("269.233")
    add_row("processing.csv", "P3,2026-07-01,whole,peeled,5769.233,,BAP")
    add_row("sales.csv", "S4,2026-07-01,BAP,peeled,3000,O1")
    expect run_command("orders books --on 2026-07-01").stdout
      .contains("Process: 0.001 kg peeled into 0.000 kg cooked")
  })
}

test "an order isn't open once its sales add up to more than it" {
  folder = Folder {
    schemes: demo.schemes,
    certificates: demo.certificates,
    deliveries: ["D1,2026-03-01,Ca Mau,2026-03-01,whole,1000"],
    sales: ["S1,2026-04-01,ASC,whole,300,O1", "S2,2026-05-01,ASC,whole,250,O1"],
    orders: ["O1,2026-07-01,ASC,whole,500"],
  }

  with_books(folder, () => {
    expect run_command("orders books --on 2026-06-01")
      == CommandResult { stdout: "No open orders.\n" }
  })
}
