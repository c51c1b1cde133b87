# Certified Shrimp Credits

A library and a command that work out how much shrimp a processor may still sell under each
certification claim. They earn credit from eligible harvests, convert it between product forms, and
expire or withdraw it. They say whether an order can carry a claim, and how much more must be bought.

## The command

    stet build -o tmp/shrimp
    tmp/shrimp balance demo --on 2026-07-01    # what may be sold, by scheme and form
    tmp/shrimp journal demo --on 2026-07-01    # every change to the credit, as CSV
    tmp/shrimp check demo BAP peeled 3000 --on 2026-07-01

The last one prints:

    No: 3000.000 kg peeled can't carry the BAP claim on 2026-07-01.
    Credit held: 0.000 kg peeled
    Process: 5500.000 kg whole into 2860.000 kg peeled
    Missing: 140.000 kg peeled
    Buy: 269.233 kg whole, or 175.000 kg headless, or 140.000 kg peeled

`--on` defaults to today, in UTC. In a balance, "shared" is the part that also counts under another
scheme, and "if processed" adds all the credit that could become that form, so rows don't add up.
The exit code is 0 for success, 1 if `check` doesn't say yes, 2 for bad input and 3 for lost output.

## Following an answer

Buy any one of the amounts on the "Buy" line, and make the runs on the "Process" lines. Process what
you buy too, unless it's already in the order's form.

- Date every step on the order's date, and add its row at the end of its file.
- Name the order's scheme on each run.
- Take each run straight to the order's form.

The bought shrimp can share a run with yours or have its own, and the runs can be in any order. Two
runs from one form can lose a gram between them, so the amount to buy in a form that has a "Process"
line makes one gram more than what's missing.

The amounts assume the table's yields, a farm with enough volume left under each of its schemes, and
no debt under its other schemes.

Records have no time of day, so a run or a sale that's already on the order's date can take the
shrimp that you enter afterward, and leave the order short. If that date has any run, or any sale
that names a scheme, every answer but a yes ends with this line. It changes no amount or exit code.

    Warning: runs or sales are already recorded on 2026-07-01, so check again after entering these steps.

## The files

Start from a copy of demo/. All seven files and all of their columns have to be there, but a file
needs no rows, and a cell marked `?` may be empty. Weights are in kg, to the gram.

| File | Columns | |
|-|-|-|
| schemes.csv | scheme, lifetime | A lifetime is like `90 days`, `12 months` or `unlimited`. |
| forms.csv | form, yield_percent, made_from | A yield is a percentage of `whole`, which is built in. `made_from` names earlier forms, separated by `;`. |
| certificates.csv | farm, scheme, first_day, last_day, approved_kg | The volume is whole shrimp, for the whole period. |
| withdrawals.csv | id, date, farm, scheme, first_day, last_day? | A notice, received on `date`, that those days' harvests aren't certified. |
| deliveries.csv | id, date, farm, harvested, form, kg | |
| processing.csv | id, date, from, to, input_kg, output_kg?, scheme? | An output below the table's yield shrinks the credit. With a scheme, only its credit is converted. |
| sales.csv | id, date, scheme?, form, kg | A sale with no scheme uses no credit. |

[NOTES.md](NOTES.md) has the finer rules, and any questions that are still open.

## The library

It's the folder src/credits/, which does no input or output and needs nothing else from this project.
Give `history.fold` all of the tables at once, or record events one at a time:

```stet
import time { Date }
import ./credits/events { Delivery }
import ./credits/farms { Certificate }
import ./credits/forms { Form }
import ./credits/ledger { Ledger }
import ./credits/orders { Order, check_order }
import ./credits/schemes { Scheme }

fn main() {
  date = Date { year: 2026, month: 3, day: 1 }
  var ledger = Ledger.new()
  ledger.add_scheme(Scheme { name: "ASC", lifetime: :months(12) })
  ledger.add_form(Form { name: "peeled", yield: 52, made_from: ["whole"] })
  ledger.add_certificate(
    Certificate { farm: "Ca Mau", scheme: "ASC", first_day: date, last_day: date, approved_kg: 800 },
  )
  ledger.record(
    :delivery(Delivery { id: "D1", date, farm: "Ca Mau", harvested: date, form: "whole", kg: 1000 }),
  )

  answer = check_order(ledger, Order { date, scheme: "ASC", form: "peeled", kg: 520 })
  Console.print("buy {answer.purchases[0].kg} kg whole")  // buy 200.002 kg whole
}
```

`answer.needs_recheck` says whether the warning applies. `balances.balances` lists what may be sold,
and `ledger.accounts.journal` is the audit trail.

## What's proved, and what's tested

These are proved of the functions that do each job, for calls that return:

- A delivery earns under a scheme only if a certificate covers its harvest and no withdrawal does.
  What a certificate admits comes out of its approved volume, which is never exceeded. All schemes
  together earn no more than the delivery weighs.
- Credit that's sold or processed under one scheme is gone from every scheme that it was under.
- A run never gains more credit in the new form than it gave up in the old, for any scheme.
- At the table's yields, a weight that's converted in two parts makes at most a gram less than in one.
- Credit is never held past its last day, and a withdrawal leaves none of the credit that it covers.
- Whatever a sale has no credit for is owed. After each event, a scheme that owes anything has no
  credit, and a repayment takes off no more than the credit that it uses is worth.
- An order gets a yes exactly when nothing is owed and enough credit in its form lasts until its date.
- An event that's refused leaves the ledger as it was.

The rest is only tested: that the ledger accepts good records and passes each to those functions,
that harvests and runs get all of the credit that they should, which day is a lifetime's last, which
credit is used first, what's owed when used credit is withdrawn, the runs and purchases that an
answer suggests, its warning, the balances, the journal and the command. Generated histories are
compared with a model that follows every gram, and checked for selling more than was bought under any
set of schemes. Their answers are followed with shared and separate runs, in every order.
Ranges, such as a weight's, are checked at run time.

Ten years of a very large plant, with 300,000 records, take about 3 seconds and 400 MB. An event
can take time in proportion to the number of deliveries whose credit is still held.
