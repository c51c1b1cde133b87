// The text that the command prints.
import printf
import time { Date }
import unicode
import ./credits/balances { Balance, balances }
import ./credits/ledger { Ledger }

pub fn balance_report(ledger: Ledger, date: Date) -> Text {
  heading: List<Text> = [
    "scheme", "form", "may sell", "shared", "if processed", "expires next", "last day",
  ]
  rows = [heading] + balances(ledger, date).map(balance_row)
  var report = "Credit in kg on {date}\n"
  report += unicode.format_table(rows, [:left, :left, :right, :right, :right, :right])
  for scheme, _ in ledger.register.schemes {
    owed = ledger.owed(scheme)
    if owed > 0 {
      report += line("{scheme} is overdrawn by {owed} kg of whole shrimp.")
    }
  }

  oversold = ledger.accounts.journal.count(entry => entry.movement == :oversold)
  if oversold > 0 {
    report += line("{oversold.with_noun("sale", "sales")} had too little credit. See the journal.")
  }

  report
}

fn balance_row(balance: Balance) -> List<Text> {
  var row: List<Text> = [
    balance.scheme,
    balance.form,
    "{balance.credit_kg}",
    "{balance.shared_kg}",
    "{balance.if_processed_kg}",
  ]
  if balance.next_expiry is some(expiry) { row += ["{expiry.kg}", "{expiry.last_day}"] }
  row
}

// Names come from other people's files, so they mustn't be able to control the terminal.
fn line(text: Str) -> Text { printf.replace_control_chars(text) + "\n" }
