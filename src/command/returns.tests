// What a return gives back, and what it does to the debts.
import server/scenarios { CommandResult, run_command }
import ../main { Folder, add_row, demo, demo_farms, refusal, set_rows, sold, with_books }

with scenarios

test "returns give a sale's credit back, beginning with the last that it used" {
  expected = """
    date,record,movement,schemes,form,kg,delivery
    2026-02-01,D1,earned,ASC,whole,3000.000,D1
    2026-03-01,D2,earned,ASC+BAP,whole,2000.000,D2
    2026-04-01,S1,sold,ASC,whole,3000.000,D1
    2026-04-01,S1,sold,ASC,whole,1000.000,D2
    2026-04-10,R1,returned,ASC+BAP,whole,600.000,D2
    2026-04-20,R2,returned,ASC+BAP,whole,400.000,D2
    2026-04-20,R2,returned,ASC,whole,500.000,D1
    """
  answer = """
    Yes: 2000.000 kg whole can carry the BAP claim on 2026-04-20.
    Credit held: 2000.000 kg whole
    """
  returns: List<Text> = ["R2,2026-04-20,S1,900.000", "R1,2026-04-10,S1,600.000"]
  with_books(Folder { ..sold, returns }, () => {
    expect run_command("journal books --on 2026-04-30") == CommandResult { stdout: expected + "\n" }
    expect run_command("check books BAP whole 2000 --on 2026-04-20")
      == CommandResult { stdout: answer + "\n" }
  })
}

test "a return comes before its day's deliveries, runs and sales, and its id may repeat" {
  expected = """
    date,record,movement,schemes,form,kg,delivery
    2026-02-01,D1,earned,ASC,whole,3000.000,D1
    2026-03-01,D2,earned,ASC+BAP,whole,2000.000,D2
    2026-04-01,S1,sold,ASC,whole,3000.000,D1
    2026-04-01,S1,sold,ASC,whole,1000.000,D2
    2026-04-10,R1,returned,ASC+BAP,whole,1000.000,D2
    2026-04-10,R1,returned,ASC,whole,500.000,D1
    2026-04-10,D3,earned,ASC,whole,100.000,D3
    2026-04-10,P1,processed,ASC,whole,500.000,D1
    2026-04-10,P1,processed,ASC,whole,100.000,D3
    2026-04-10,P1,produced,ASC,peeled,260.000,D1
    2026-04-10,P1,produced,ASC,peeled,52.000,D3
    2026-04-10,S3,sold,BAP,whole,2000.000,D2
    """
  returns: List<Text> = ["R1,2026-04-10,S1,1500.000", "R1,2026-04-10,S2,50.000"]
  with_books(Folder { ..sold, returns }, () => {
    add_row("deliveries.csv", "D3,2026-04-10,North,2026-04-10,whole,100.000")
    add_row("processing.csv", "P1,2026-04-10,whole,peeled,600.000,,ASC")
    add_row("sales.csv", "S2,2026-04-02,,whole,50.000\nS3,2026-04-10,BAP,whole,2000.000")
    expect run_command("journal books --on 2026-04-10") == CommandResult { stdout: expected + "\n" }
  })
}

test "a return comes after its day's withdrawals" {
  expected = """
    2026-04-10,W1,withdrawn after use,ASC,whole,1000.000,D2
    2026-04-10,R1,returned,BAP,whole,1000.000,D2
    2026-04-10,R1,debt canceled,ASC,whole,1000.000,
    2026-04-10,R1,returned,ASC,whole,500.000,D1
    """
  returns: List<Text> = ["R1,2026-04-10,S1,1500.000"]
  with_books(Folder { ..sold, returns }, () => {
    add_row("withdrawals.csv", "W1,2026-04-10,South,ASC,2026-01-01,")
    expect run_command("journal books --on 2026-04-10").stdout.ends_with(expected + "\n")
  })
}

test "credit comes back in the sale's form, and a balance leaves later returns out" {
  expected = """
    Credit in kg on 2026-04-30
    scheme  form      may sell    shared  if processed  expires next  last day
    ASC     whole     1000.000  1000.000      1000.000
    ASC     headless     0.000     0.000       650.000
    ASC     peeled     600.500   520.000      1120.500
    BAP     whole     1000.000  1000.000      1000.000
    BAP     headless     0.000     0.000       650.000
    BAP     peeled     520.000   520.000      1040.000
    Records dated after 2026-04-30 are left out.
    """
  returns: List<Text> = ["R1,2026-04-10,S1,600.500", "R2,2026-05-01,S1,1479.500"]
  with_books(Folder { ..sold, returns }, () => {
    set_rows("schemes.csv", ["ASC,unlimited", "BAP,unlimited"])
    add_row("processing.csv", "P1,2026-03-10,whole,peeled,4000.000,,ASC")
    set_rows("sales.csv", ["S1,2026-04-01,ASC,peeled,2080.000"])
    expect run_command("balance books --on 2026-04-30") == CommandResult { stdout: expected + "\n" }
  })
}

test "an order can't be checked before the last return, even one that moved no credit" {
  returns: List<Text> = ["R1,2026-04-10,S2,5"]
  with_books(Folder { ..sold, returns }, () => {
    add_row("sales.csv", "S2,2026-04-02,,whole,50")
    expect run_command("check books ASC whole 1 --on 2026-04-09")
      == refusal("the history runs to 2026-04-10, which is after 2026-04-09")
  })
}

test "a return doesn't reopen its sale's order, and other orders can have its credit" {
  expected = """
    Order O2
    Yes: 2500.000 kg whole can carry the ASC claim on 2026-05-15.
    Credit held: 2500.000 kg whole
    """
  folder = Folder {
    ..sold,
    sales: ["S1,2026-04-01,ASC,whole,4000.000,O1"],
    orders: ["O1,2026-04-01,ASC,whole,4000.000", "O2,2026-05-15,ASC,whole,2500.000"],
    returns: ["R1,2026-04-10,S1,1500.000"],
  }

  with_books(folder, () => {
    expect run_command("orders books --on 2026-04-30") == CommandResult { stdout: expected + "\n" }
  })
}

test "a return is refused if several earlier sales have its sale's id, unless it's left out" {
  returns: List<Text> = ["R1,2026-04-10,S1,100.000"]
  with_books(Folder { ..sold, returns }, () => {
    add_row("sales.csv", "S1,2026-04-10,BAP,whole,5")
    expect run_command("balance books --on 2026-04-30").exit_code == 0

    add_row("sales.csv", "S1,2026-04-01,BAP,whole,500.000")
    expect run_command("balance books --on 2026-04-30")
      == refusal("returns.csv: several sales before 2026-04-10 have the id 'S1', on line 2")
    expect run_command("balance books --on 2026-04-09").exit_code == 0
  })
}

test "the README's return adds its row to the demo's journal" {
  with_books(demo, () => {
    before = run_command("journal books --on 2026-07-01").stdout
    set_rows("returns.csv", ["R1,2026-07-01,S1,600"])
    expect run_command("journal books --on 2026-07-01")
      == CommandResult { stdout: before + "2026-07-01,R1,returned,ASC,peeled,600.000,D1\n" }
  })
}

test "a return gives back the credit that repaid its sale's debt" {
  added = """
    2026-07-01,R1,returned without credit,BAP,peeled,1300.000,D3
    2026-07-01,R1,repayment undone,ASC+BAP,whole,2500.000,D2
    """
  with_books(demo, () => {
    before = run_command("journal books --on 2026-07-01").stdout
    set_rows("returns.csv", ["R1,2026-07-01,S2,1300"])
    expect run_command("journal books --on 2026-07-01")
      == CommandResult { stdout: before + added + "\n" }
    expect run_command("balance books --on 2026-07-01").stdout
      .contains("BAP     whole      8000.000")
  })
}

// Checks an order for whole shrimp, under a scheme that should owe nothing.
fn expect_short(scheme: Str, kg: Int, held_kg: Int) {
  expected = """
    No: {kg}.000 kg whole can't carry the {scheme} claim on 2026-06-01.
    Credit held: {held_kg}.000 kg whole
    Missing: {kg - held_kg}.000 kg whole
    Buy: {kg - held_kg}.000 kg whole
    """
  expect run_command("check books {scheme} whole {kg} --on 2026-06-01")
    == CommandResult { exit_code: 1, stdout: expected + "\n" }
}

test "nothing is owed for a sale that came back, even if what repaid it is withdrawn" {
  withdrawn_on = each("2026-03-15", "2026-05-01")
  with_books(demo_farms, () => {
    add_row("sales.csv", "S1,2026-02-01,ASC,whole,1000")
    add_row("deliveries.csv", "D1,2026-03-01,Ca Mau,2026-03-01,whole,1000")
    set_rows("returns.csv", ["R1,2026-04-01,S1,1000"])
    add_row("withdrawals.csv", "W1,{withdrawn_on},Ca Mau,ASC,2026-01-01,")
    expect_short("ASC", 100, held_kg: 0)
  })
}

test "a return in two rows leaves the same credit as in one" {
  rows = each("R1,2026-05-01,S1,1000", "R1,2026-05-01,S1,500\nR2,2026-05-01,S1,500")
  expected = """
    Yes: 500.000 kg whole can carry the BAP claim on 2026-06-01.
    Credit held: 500.000 kg whole
    """
  with_books(demo_farms, () => {
    add_row("deliveries.csv", "D1,2026-03-01,Ca Mau,2026-03-01,whole,500")
    add_row("deliveries.csv", "D2,2026-03-02,Guayas,2026-03-01,whole,500")
    add_row("sales.csv", "S1,2026-03-10,ASC,whole,1000")
    add_row("withdrawals.csv", "W1,2026-04-01,Ca Mau,ASC,2026-01-01,")
    set_rows("returns.csv", [rows])
    expect run_command("check books BAP whole 500 --on 2026-06-01")
      == CommandResult { stdout: expected + "\n" }
  })
}

test "a return cancels what's owed, and then undoes the latest repayment, in its form" {
  with_books(demo_farms, () => {
    add_row("deliveries.csv", "D1,2026-03-01,Ca Mau,2026-03-01,whole,400")
    add_row("sales.csv", "S1,2026-03-10,ASC,peeled,520")
    add_row("deliveries.csv", "D2,2026-03-20,Guayas,2026-03-19,whole,300")
    set_rows("returns.csv", ["R1,2026-04-01,S1,260"])
    expect_short("BAP", 300, held_kg: 200)
  })
}

test "if a repayment was withdrawn, a return undoes the debt that this made" {
  with_books(demo_farms, () => {
    add_row("sales.csv", "S1,2026-02-01,ASC,whole,1000")
    add_row("deliveries.csv", "D1,2026-03-01,Ca Mau,2026-03-01,whole,1000")
    add_row("withdrawals.csv", "W1,2026-04-01,Ca Mau,ASC,2026-01-01,")
    add_row("deliveries.csv", "D2,2026-04-10,Guayas,2026-04-09,whole,600")
    set_rows("returns.csv", ["R1,2026-05-01,S1,1000"])
    expect_short("ASC", 1000, held_kg: 600)
  })
}

test "a return gives back both its withdrawn credit's other scheme and what repaid that" {
  folder = Folder {
    schemes: demo.schemes,
    certificates: demo.certificates,
    withdrawals: ["W1,2026-04-01,Guayas,ASC,2026-01-01,"],
    deliveries: [
      "D1,2026-03-01,Guayas,2026-03-01,whole,1000",
      "D2,2026-04-10,Ca Mau,2026-04-09,whole,1000",
    ],
    sales: ["S1,2026-03-10,ASC,whole,1000"],
    returns: ["R1,2026-05-01,S1,1000"],
  }

  expected = """
    date,record,movement,schemes,form,kg,delivery
    2026-03-01,D1,earned,ASC+BAP,whole,1000.000,D1
    2026-03-10,S1,sold,ASC,whole,1000.000,D1
    2026-04-01,W1,withdrawn after use,ASC,whole,1000.000,D1
    2026-04-10,D2,earned,ASC,whole,1000.000,D2
    2026-04-10,D2,repaid,ASC,whole,1000.000,D2
    2026-05-01,R1,returned,BAP,whole,1000.000,D1
    2026-05-01,R1,repayment undone,ASC,whole,1000.000,D2
    """
  with_books(folder, () => {
    expect run_command("journal books --on 2026-06-01") == CommandResult { stdout: expected + "\n" }
  })
}

test "credit that has expired since its sale comes back only under the schemes that it still has" {
  folder = Folder {
    schemes: demo.schemes,
    certificates: demo.certificates,
    deliveries: [
      "D1,2026-01-10,Krishna,2026-01-09,whole,400", "D2,2026-01-20,Guayas,2026-01-19,whole,600",
    ],
    sales: ["S1,2026-02-01,BAP,whole,900"],
    returns: ["R1,2026-08-01,S1,700"],
  }

  expected = """
    date,record,movement,schemes,form,kg,delivery
    2026-01-10,D1,earned,BAP,whole,400.000,D1
    2026-01-20,D2,earned,ASC+BAP,whole,600.000,D2
    2026-02-01,S1,sold,BAP,whole,400.000,D1
    2026-02-01,S1,sold,BAP,whole,500.000,D2
    2026-07-19,,expired,BAP,whole,100.000,D2
    2026-08-01,R1,returned,ASC,whole,500.000,D2
    2026-08-01,R1,returned without credit,BAP,whole,200.000,D1
    """
  with_books(folder, () => {
    expect run_command("journal books --on 2026-08-01") == CommandResult { stdout: expected + "\n" }
  })
}

test "a return follows its own part of a withdrawn repayment, and leaves another sale's" {
  folder = Folder {
    schemes: demo.schemes,
    certificates: demo.certificates,
    withdrawals: ["W1,2026-03-02,Ca Mau,ASC,2026-01-01,"],
    deliveries: [
      "D1,2026-03-01,Ca Mau,2026-03-01,whole,200",
      "D2,2026-03-03,Guayas,2026-03-02,whole,130",
    ],
    sales: ["S1,2026-02-01,ASC,whole,100", "S2,2026-02-01,ASC,whole,100"],
    returns: ["R1,2026-04-01,S2,100"],
  }

  expected = """
    date,record,movement,schemes,form,kg,delivery
    2026-02-01,S1,sold without credit,ASC,whole,100.000,
    2026-02-01,S2,sold without credit,ASC,whole,100.000,
    2026-03-01,D1,earned,ASC,whole,200.000,D1
    2026-03-01,D1,repaid,ASC,whole,200.000,D1
    2026-03-02,W1,withdrawn after use,ASC,whole,200.000,D1
    2026-03-03,D2,earned,ASC+BAP,whole,130.000,D2
    2026-03-03,D2,repaid,ASC,whole,130.000,D2
    2026-04-01,R1,returned without credit,ASC,whole,100.000,
    2026-04-01,R1,debt canceled,ASC,whole,70.000,
    2026-04-01,R1,repayment undone,ASC+BAP,whole,30.000,D2
    """
  with_books(folder, () => {
    expect run_command("journal books --on 2026-04-01") == CommandResult { stdout: expected + "\n" }
  })
}
