// What `journal` prints.
import server/scenarios { CommandResult, run_command }
import ../main { Folder, add_row, asc_order, demo, set_rows, stocked, with_books }

with scenarios

test "the journal traces each kilogram to its delivery" {
  expected = """
    date,record,movement,schemes,form,kg,delivery
    2026-02-10,D1,earned,ASC,whole,12000.000,D1
    2026-02-11,P1,processed,ASC,whole,10000.000,D1
    2026-02-11,P1,produced,ASC,peeled,5100.000,D1
    2026-03-05,D2,earned,ASC+BAP,whole,8000.000,D2
    2026-03-05,D2,earned,ASC,whole,2000.000,D2
    2026-03-05,D2,over approved volume,BAP,whole,2000.000,
    2026-03-20,S1,sold,ASC,peeled,4000.000,D1
    2026-04-12,D3,earned,BAP,headless,2600.000,D3
    2026-04-13,P2,processed,BAP,headless,2600.000,D3
    2026-04-13,P2,produced,BAP,peeled,2080.000,D3
    2026-05-02,S2,sold,BAP,peeled,1300.000,D3
    2026-05-20,D4,not certified,,whole,5000.000,
    2026-06-15,W1,withdrawn,BAP,peeled,780.000,D3
    2026-06-15,W1,withdrawn after use,BAP,peeled,1300.000,D3
    2026-06-15,W1,repaid,BAP,whole,2500.000,D2
    2026-09-01,,expired,BAP,whole,5500.000,D2
    """
  with_books(demo, () => {
    expect run_command("journal books --on 2026-12-31") == CommandResult { stdout: expected + "\n" }
    expect run_command("journal books --on 2026-06-14").stderr
      == "Records dated after 2026-06-14 are left out.\n"
  })
}

test "orders change no journal row" {
  with_books(stocked, () => {
    add_row("sales.csv", "S1,2026-06-10,ASC,whole,1000.000,")
    expected = run_command("journal books")
    add_row("orders.csv", asc_order)
    set_rows("sales.csv", ["S1,2026-06-10,ASC,whole,1000.000,O1"])
    expect expected.exit_code == 0 and run_command("journal books") == expected
  })
}

test "a suspended harvest uses up volume, and a month's credit from 31 January ends in February" {
  folder = Folder {
    schemes: ["ASC,1 month"],
    certificates: ["Ca Mau,ASC,2026-01-01,2026-12-31,1000"],
    withdrawals: ["W1,2026-02-01,Ca Mau,ASC,2026-02-02,2026-02-05"],
    deliveries: [
      "D1,2026-01-31,Ca Mau,2026-01-30,headless,260",
      "D2,2026-02-04,Ca Mau,2026-02-03,whole,300",
      "D3,2026-02-10,Ca Mau,2026-02-06,peeled,208",
    ],
  }

  expected = """
    date,record,movement,schemes,form,kg,delivery
    2026-01-31,D1,earned,ASC,headless,260.000,D1
    2026-02-04,D2,certificate withdrawn,ASC,whole,300.000,
    2026-02-10,D3,earned,ASC,peeled,156.000,D3
    2026-02-10,D3,over approved volume,ASC,peeled,52.000,
    2026-02-28,,expired,ASC,headless,260.000,D1
    """
  with_books(folder, () => {
    expect run_command("journal books --on 2026-03-01") == CommandResult { stdout: expected + "\n" }
  })
}
