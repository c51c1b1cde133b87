// The text that the command prints.
import csv
import printf
import time { Date }
import unicode
import ./credits/balances { Balance, balances }
import ./credits/journal { Entry }
import ./credits/ledger { Ledger }
import ./credits/orders { Answer, Order }
import ./credits/quotes { Quote }
import ./credits/turns { Plan, Total, Turn }

pub fn balance_report(ledger: Ledger, date: Date) -> Text {
  heading: List<Text> = [
    "scheme", "form", "may sell", "shared", "if processed", "expires next", "last day",
  ]
  rows = [heading] + balances(ledger, date).map(balance_row)
  var report = "Credit in kg on {date}\n"
  report += unicode.format_table(rows, [:left, :left, :right, :right, :right, :right])
  for scheme, _ in ledger.register.schemes {
    owed = ledger.owed(scheme)
    if owed > 0 {
      report += line("{scheme} is overdrawn by {owed} kg of whole shrimp.")
    }
  }

  oversold = ledger.accounts.journal.count(entry => entry.movement == :oversold)
  if oversold > 0 {
    report += line("{oversold.with_noun("sale", "sales")} had too little credit. See the journal.")
  }

  report
}

fn balance_row(balance: Balance) -> List<Text> {
  var row: List<Text> = [
    balance.scheme,
    balance.form,
    "{balance.credit_kg}",
    "{balance.shared_kg}",
    "{balance.if_processed_kg}",
  ]
  if balance.next_expiry is some(expiry) { row += ["{expiry.kg}", "{expiry.last_day}"] }
  row
}

pub fn left_out_note(date: Date) -> Text { "Records dated after {date} are left out." }

pub const open_orders_note = "Open orders aren't taken out of these figures."

pub fn quote_report(order: Order, quote: Quote) -> Text {
  var report = answer_lines(order, quote.answer)
  for short in quote.left_short {
    missing = "{short.missing_kg} kg {short.form}"
    report += line("Leaves short: {short.id} by {missing}, up from {short.was_missing_kg} kg")
  }

  if quote.free_kg is some(kg) { report += line("Free: {kg} kg {order.form}") }
  report + warning_lines(order, quote.answer)
}

fn answer_lines(order: Order, answer: Answer) -> Text {
  subject = "{order.kg} kg {order.form}"
  claim_text = "the {order.scheme} claim on {order.date}"
  var report = line(match answer.verdict {
    :ready => "Yes: {subject} can carry {claim_text}."
    :after_processing => "Not yet: {subject} can carry {claim_text} after processing."
    :promised =>
      "Promised: {subject} can carry {claim_text} only with credit that later orders need."
    :short => "No: {subject} can't carry {claim_text}."
  })

  report += line("Credit held: {answer.held_kg} kg {order.form}")
  for run in answer.runs {
    report += line("Process: {run.input_kg} kg {run.from} into {run.output_kg} kg {order.form}")
  }

  if answer.missing_kg > 0 {
    report += line("Missing: {answer.missing_kg} kg {order.form}")
  }

  if answer.owed_kg > 0 { report += line("Overdrawn: {answer.owed_kg} kg whole") }
  if not answer.purchases.is_empty() {
    choices = answer.purchases.map(purchase => "{purchase.kg} kg {purchase.form}")
    report += line("Buy: {choices.join(", or ")}")
  }

  report
}

fn warning_lines(order: Order, answer: Answer) -> Text {
  var report = ""
  for debt in answer.other_debts {
    overdraft = "{debt.scheme} is overdrawn by {debt.kg} kg of whole shrimp"
    effect = "shrimp from a farm that also has {debt.scheme} repays that first"
    report += line("Warning: {overdraft}, and {effect}.")
  }

  if answer.needs_recheck {
    report += recheck_line("runs or sales are already recorded on {order.date}")
  } else if answer.ships_after_another {
    report += recheck_line("another order ships first on {order.date}")
  }

  report
}

fn recheck_line(reason: Str) -> Text {
  line("Warning: {reason}, so check again after entering these steps.")
}

pub fn plan_report(plan: Plan) -> Text {
  if plan.turns.is_empty() { return line("No open orders.") }

  var parts = plan.turns.map(turn_report)
  if not plan.totals.is_empty() { parts.push(plan.totals.map(total_line).join("")) }
  parts.join("\n")
}

fn turn_report(turn: Turn) -> Text {
  line("Order {turn.id}")
    + answer_lines(turn.order, turn.answer)
    + warning_lines(turn.order, turn.answer)
}

fn total_line(total: Total) -> Text {
  line("Buy in all: {total.kg} kg whole under {total.scheme}, starting by {total.first_day}.")
}

pub fn journal_csv(entries: [Entry]) -> Text {
  var writer = csv.Writer.for_people(',', line_ending: :lf)
  writer.write_row(["date", "record", "movement", "schemes", "form", "kg", "delivery"])
  for entry in entries {
    cells: List<Text> = [
      "{entry.date}",
      entry.event else "",
      entry.movement.title(),
      entry.schemes.join("+"),
      entry.form,
      "{entry.kg}",
      entry.delivery else "",
    ]
    writer.write_row(cells.map(printf.replace_control_chars))
  }

  writer.take_text()
}

// Names come from other people's files, so they mustn't be able to control the terminal.
fn line(text: Str) -> Text { printf.replace_control_chars(text) + "\n" }
