// What `balance` prints.
import server/scenarios { CommandResult, run_command }
import ../main { Folder, add_row, demo, ordered, with_books }

with scenarios

test "the balance lists each scheme and form" {
  expected = """
    Credit in kg on 2026-07-01
    scheme  form      may sell    shared  if processed  expires next  last day
    ASC     whole     9500.000  5500.000      9500.000      2000.000  2027-02-09
    ASC     headless     0.000     0.000      6175.000
    ASC     peeled    1100.000     0.000      6040.000      1100.000  2027-02-09
    ASC     cooked       0.000     0.000      5168.846
    BAP     whole     5500.000  5500.000      5500.000      5500.000  2026-08-31
    BAP     headless     0.000     0.000      3575.000
    BAP     peeled       0.000     0.000      2860.000
    BAP     cooked       0.000     0.000      2447.500
    """
  with_books(demo, () => {
    expect run_command("balance books --on 2026-07-01") == CommandResult { stdout: expected + "\n" }
  })
}

test "the date is today unless it's given, and later records are pointed out" {
  with_books(demo, () => {
    expect run_command("balance books").stdout.starts_with("Credit in kg on 2027-03-01\n")
    expect run_command("balance books --on 2026-06-14").stdout
      .ends_with("Records dated after 2026-06-14 are left out.\n")
  })
}

test "the balance tells of debts and of sales that had too little credit" {
  with_books(demo, () => {
    add_row("sales.csv", "S4,2026-07-01,BAP,whole,6000")
    expect run_command("balance books --on 2026-07-01").stdout.ends_with(
      "BAP is overdrawn by 500.000 kg of whole shrimp.\n1 sale had too little credit. See the journal.\n"
    )
  })
}

test "a form can have several sources" {
  with_books(demo, () => {
    add_row("forms.csv", "boiled,90,whole\nrings,40,boiled; cooked")
    add_row("processing.csv", "P3,2026-07-01,peeled,rings,52,,ASC")
    expect run_command("balance books --on 2026-07-01").stdout
      .contains("ASC     rings       40.000")
  })
}

test "a balance says that open orders aren't taken out of it" {
  expected = """
    Credit in kg on 2026-07-01
    scheme  form      may sell    shared  if processed  expires next  last day
    ASC     whole     9000.000  5000.000      9000.000      4000.000  2027-05-31
    ASC     headless     0.000     0.000      5850.000
    ASC     peeled       0.000     0.000      4680.000
    BAP     whole     5000.000  5000.000      5000.000      5000.000  2026-11-28
    BAP     headless     0.000     0.000      3250.000
    BAP     peeled       0.000     0.000      2600.000
    Open orders aren't taken out of these figures.
    """
  with_books(ordered, () => {
    add_row("sales.csv", "S1,2026-06-10,ASC,whole,1000.000,O1")
    expect run_command("balance books --on 2026-07-01") == CommandResult { stdout: expected + "\n" }
  })
}

test "a balance doesn't mention orders if none is open, or if it leaves records out" {
  with_books(ordered, () => {
    add_row("sales.csv", "S1,2026-06-10,ASC,whole,8000.000,O1")
    for date in ["2026-06-09", "2026-06-10"] {
      result = run_command("balance books --on {date}")
      expect result.exit_code == 0 and not result.stdout.contains("Open orders")
    }
  })
}

test "a return takes its part off a debt that was partly repaid, and its sale is still flagged" {
  folder = Folder {
    schemes: demo.schemes,
    certificates: demo.certificates,
    deliveries: ["D1,2026-03-05,Ca Mau,2026-03-04,headless,65"],
    sales: ["S1,2026-03-01,ASC,peeled,100", "S2,2026-03-02,BAP,whole,50"],
    returns: ["R1,2026-04-01,S1,26"],
  }

  expected = """
    Credit in kg on 2026-04-01
    scheme  form      may sell  shared  if processed  expires next  last day
    ASC     whole        0.000   0.000         0.000
    ASC     headless     0.000   0.000         0.000
    ASC     peeled       0.000   0.000         0.000
    BAP     whole        0.000   0.000         0.000
    BAP     headless     0.000   0.000         0.000
    BAP     peeled       0.000   0.000         0.000
    ASC is overdrawn by 42.308 kg of whole shrimp.
    BAP is overdrawn by 50.000 kg of whole shrimp.
    2 sales had too little credit. See the journal.
    """
  with_books(folder, () => {
    expect run_command("balance books --on 2026-04-01") == CommandResult { stdout: expected + "\n" }
  })
}
