// An answer's warnings: about the records on its date, and about other schemes' debts.
import server/scenarios { CommandResult, run_command }
import ../main { Folder, add_row, buy_from_bali, demo, readme_check, set_rows, warning, with_books }

with scenarios

test "a run on the order's date brings a warning, since it can take the bought shrimp" {
  expected = """
    No: 3000.000 kg peeled can't carry the BAP claim on 2026-07-01.
    Credit held: 2750.000 kg peeled
    Missing: 250.000 kg peeled
    Buy: 480.770 kg whole, or 312.500 kg headless, or 250.000 kg peeled
    """
  with_books(demo, () => {
    add_row("processing.csv", "P3,2026-07-01,whole,peeled,10000,5000,BAP")
    expect run_command(readme_check)
      == CommandResult { exit_code: 1, stdout: expected + "\n" + warning }

    buy_from_bali("480.770")
    add_row("processing.csv", "P4,2026-07-01,whole,peeled,480.770,,BAP")
    expect run_command(readme_check).stdout.contains("Missing: 9.615 kg peeled")
  })
}

test "a yes has no warning" {
  expected = """
    Yes: 2750.000 kg peeled can carry the BAP claim on 2026-07-01.
    Credit held: 2750.000 kg peeled
    """
  with_books(demo, () => {
    add_row("processing.csv", "P3,2026-07-01,whole,peeled,10000,5000,BAP")
    expect run_command("check books BAP peeled 2750 --on 2026-07-01")
      == CommandResult { stdout: expected + "\n" }
  })
}

test "a run or a labeled sale brings the warning in any scheme or form, even if it used no credit" {
  (file, row) = each(
    ("sales.csv", "S4,2026-07-01,ASC,peeled,100"),
    ("sales.csv", "S4,2026-07-01,BAP,cooked,0"),
    ("processing.csv", "P3,2026-07-01,headless,cooked,100,,"),
  )
  expected = """
    Not yet: 520.000 kg peeled can carry the BAP claim on 2026-07-01 after processing.
    Credit held: 0.000 kg peeled
    Process: 1000.000 kg whole into 520.000 kg peeled
    """
  with_books(demo, () => {
    add_row(file, row)
    expect run_command("check books BAP peeled 520 --on 2026-07-01")
      == CommandResult { exit_code: 1, stdout: expected + "\n" + warning }
  })
}

test "deliveries, withdrawals and sales with no scheme bring no warning" {
  with_books(demo, () => {
    expected = run_command(readme_check)
    add_row("deliveries.csv", "D5,2026-07-01,Ca Mau,2026-06-30,whole,500")
    add_row("sales.csv", "S4,2026-07-01,,peeled,100")
    expect run_command(readme_check) == expected
    add_row("withdrawals.csv", "W2,2026-07-01,Ca Mau,ASC,2026-06-01,")
    expect run_command(readme_check) == expected
  })
}

// Nothing has been delivered. Guayas has both schemes, and Krishna has only BAP.
const asc_overdrawn = Folder {
  certificates: demo.certificates,
  sales: ["S1,2026-06-01,ASC,whole,500.000"],
}

const bap_check = "check books BAP whole 1000 --on 2026-07-01"

test "an answer warns that another scheme's debt would take what's bought" {
  expected = """
    No: 1000.000 kg whole can't carry the BAP claim on 2026-07-01.
    Credit held: 0.000 kg whole
    Missing: 1000.000 kg whole
    Buy: 1000.000 kg whole
    Warning: ASC is overdrawn by 500.000 kg of whole shrimp, and shrimp from a farm that also has ASC repays that first.
    """
  with_books(asc_overdrawn, () => {
    expect run_command(bap_check) == CommandResult { exit_code: 1, stdout: expected + "\n" }
  })
}

test "other schemes' debts are in the order of their table, before the warning about the date" {
  sales: List<Text> = [
    "S1,2026-06-01,ASC,peeled,100.000",
    "S2,2026-06-02,BAP,whole,40.000",
    "S3,2026-07-01,Organic,headless,13.000",
  ]
  expected = """
    No: 520.000 kg peeled can't carry the BAP claim on 2026-07-01.
    Credit held: 0.000 kg peeled
    Missing: 520.000 kg peeled
    Overdrawn: 40.000 kg whole
    Buy: 1040.000 kg whole, or 676.000 kg headless, or 540.800 kg peeled
    Warning: Organic is overdrawn by 20.000 kg of whole shrimp, and shrimp from a farm that also has Organic repays that first.
    Warning: ASC is overdrawn by 192.308 kg of whole shrimp, and shrimp from a farm that also has ASC repays that first.
    """
  with_books(Folder { ..asc_overdrawn, sales }, () => {
    set_rows("schemes.csv", ["Organic,12 months", "BAP,12 months", "ASC,12 months"])
    expect run_command("check books BAP peeled 520 --on 2026-07-01")
      == CommandResult { exit_code: 1, stdout: expected + "\n" + warning }
  })
}

test "an answer with nothing to buy doesn't mention another scheme's debt" {
  not_yet = """
    Not yet: 520.000 kg peeled can carry the BAP claim on 2026-07-01 after processing.
    Credit held: 0.000 kg peeled
    Process: 1000.000 kg whole into 520.000 kg peeled
    """
  yes = """
    Yes: 1000.000 kg whole can carry the BAP claim on 2026-07-01.
    Credit held: 1000.000 kg whole
    """
  with_books(asc_overdrawn, () => {
    add_row("deliveries.csv", "D1,2026-06-10,Krishna,2026-06-09,whole,1000.000")
    expect run_command("check books BAP peeled 520 --on 2026-07-01")
      == CommandResult { exit_code: 1, stdout: not_yet + "\n" }
    expect run_command(bap_check) == CommandResult { stdout: yes + "\n" }
  })
}

test "a debt that a delivery repaid on the order's date brings no warning" {
  expected = """
    No: 1000.000 kg whole can't carry the BAP claim on 2026-07-01.
    Credit held: 500.000 kg whole
    Missing: 500.000 kg whole
    Buy: 500.000 kg whole
    """
  with_books(asc_overdrawn, () => {
    add_row("deliveries.csv", "D1,2026-07-01,Guayas,2026-06-30,whole,1000.000")
    expect run_command(bap_check) == CommandResult { exit_code: 1, stdout: expected + "\n" }
    add_row("deliveries.csv", "D2,2026-07-01,Guayas,2026-06-30,whole,500.000")
    expect run_command(bap_check).exit_code == 0
  })
}
