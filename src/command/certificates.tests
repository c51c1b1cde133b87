// Reissued, renewed and respelled certificates.
import server/scenarios { CommandResult, run_command }
import ../main { Folder, add_row, refusal, with_books }

with scenarios

// Ca Mau delivers 1,000 kg in March and 1,000 kg in August.
const two_harvests = Folder {
  deliveries: [
    "D1,2026-03-02,Ca Mau,2026-03-01,whole,1000.000",
    "D2,2026-08-02,Ca Mau,2026-08-01,whole,1000.000",
  ],
}

const both_deliveries_check = "check books ASC whole 2000 --on 2026-09-01"

test "a reissued certificate is refused by every command, for any date" {
  command = each("check books ASC whole 2000", "balance books", "journal books")
  date = each("2026-09-01", "2025-01-01")
  certificates: List<Text> = [
    "Ca Mau,ASC,2026-01-01,2026-12-31,1000.000",
    "Ca Mau,ASC,2026-07-01,2026-12-31,1000.000",
  ]
  with_books(Folder { ..two_harvests, certificates }, () => {
    expect run_command("{command} --on {date}") == refusal(
      "certificates.csv: 'Ca Mau' has certificates under 'ASC' for 2026-01-01 to 2026-12-31 and for 2026-07-01 to 2026-12-31, but one can't lie within the other, on line 3"
    )
  })
}

test "if the longer certificate is further down, that's the row that's refused" {
  certificates: List<Text> = [
    "Guayas,BAP,2026-07-01,2026-09-30,500.000",
    "Ca Mau,ASC,2026-01-01,2026-12-31,1000.000",
    "Guayas,BAP,2026-01-01,2026-12-31,8000.000",
  ]
  with_books(Folder { ..two_harvests, certificates }, () => {
    expect run_command("balance books --on 2026-04-01") == refusal(
      "certificates.csv: 'Guayas' has certificates under 'BAP' for 2026-07-01 to 2026-09-30 and for 2026-01-01 to 2026-12-31, but one can't lie within the other, on line 4"
    )
  })
}

test "a renewal brings its own volume, and other farms' and schemes' periods don't matter" {
  certificates: List<Text> = [
    "Ca Mau,ASC,2026-01-01,2026-12-31,1000.000",
    "Ca Mau,ASC,2026-07-01,2027-01-01,1000.000",
    "Ca Mau,BAP,2026-07-01,2026-09-30,300.000",
    "Guayas,ASC,2026-07-01,2026-09-30,300.000",
  ]
  expected = """
    Yes: 2000.000 kg whole can carry the ASC claim on 2026-09-01.
    Credit held: 2000.000 kg whole
    """
  with_books(Folder { ..two_harvests, certificates }, () => {
    expect run_command(both_deliveries_check) == CommandResult { stdout: expected + "\n" }
  })
}

test "a reissue can be entered by ending the first row the day before" {
  certificates: List<Text> = [
    "Ca Mau,ASC,2026-01-01,2026-06-30,1000.000",
    "Ca Mau,ASC,2026-07-01,2026-12-31,200.000",
  ]
  expected = """
    No: 2000.000 kg whole can't carry the ASC claim on 2026-09-01.
    Credit held: 1200.000 kg whole
    Missing: 800.000 kg whole
    Buy: 800.000 kg whole
    """
  with_books(Folder { ..two_harvests, certificates }, () => {
    expect run_command(both_deliveries_check)
      == CommandResult { exit_code: 1, stdout: expected + "\n" }
  })
}

test "a farm can't survive its withdrawal under other capitals" {
  message = "the farm 'Ca mau' differs only in capitals from an earlier certificate's 'Ca Mau'"
  certificates: List<Text> = [
    "Ca Mau,ASC,2026-01-01,2026-12-31,1000",
    "Ca mau,ASC,2026-01-01,2026-12-31,1000",
  ]
  with_books(Folder { ..two_harvests, certificates }, () => {
    add_row("deliveries.csv", "D3,2026-03-01,Ca mau,2026-03-01,whole,1000")
    add_row("withdrawals.csv", "W1,2026-04-01,Ca Mau,ASC,2026-01-01,")
    expect run_command("check books ASC whole 1000 --on 2026-09-01")
      == refusal("certificates.csv: {message}, on line 3")
  })
}
