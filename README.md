# Certified Shrimp Credits

This program tells a shrimp processor how much it may still sell as certified, and how much more it
has to buy to fill an order. Some certification schemes let a plant mix certified shrimp with other
shrimp, so long as it sells no more as certified than it bought. The program keeps that account from
a folder of CSV files. It's a library, with a small command that drives it.

These words are used throughout:

- A **scheme** is a certification, such as ASC or BAP. Shrimp that's sold under a scheme carries its
  **claim**. A farm can be certified under several schemes.
- A **form** is a kind of product, such as whole, headless or peeled shrimp. Its **yield** is what
  it weighs, as a percentage of the whole shrimp that it came from. A **run** processes one form
  into another.
- **Credit** is the weight that may still be sold under a scheme, in one form. A delivery from a
  certified farm earns it, a run converts it and a sale uses it up. It expires after the
  **lifetime** that its scheme allows, and is lost if the farm's certificate is **withdrawn**. A
  kilogram that's credit under two schemes can be sold under just one.
- A scheme has a **debt**, or is **overdrawn**, if a sale had too little credit or its credit was
  withdrawn afterward. The sale is still recorded. Other credit under that scheme repays the debt,
  in any form, as soon as there is some.

## Trying it

Run all of the examples from the top of the checkout. First build the command:

```sh
stet build -o tmp/shrimp
```

The folder demo/ has a small plant's records. Ask whether it can sell 3,000 kg of peeled shrimp as
BAP on 1 July:

```sh
tmp/shrimp check demo BAP peeled 3000 --on 2026-07-01
```
```text
No: 3000.000 kg peeled can't carry the BAP claim on 2026-07-01.
Credit held: 0.000 kg peeled
Process: 5500.000 kg whole into 2860.000 kg peeled
Missing: 140.000 kg peeled
Buy: 269.233 kg whole, or 175.000 kg headless, or 140.000 kg peeled
```

The plant has no BAP credit in that form. Peeling its whole shrimp would leave it 140 kg short, and
any one of the three purchases makes that up. The answer is "Yes" if the credit is already there,
and "Not yet" if processing is all that it takes.

A balance lists everything that may be sold:

```sh
tmp/shrimp balance demo --on 2026-07-01
```
```text
Credit in kg on 2026-07-01
scheme  form      may sell    shared  if processed  expires next  last day
ASC     whole     9500.000  5500.000      9500.000      2000.000  2027-02-09
ASC     headless     0.000     0.000      6175.000
ASC     peeled    1100.000     0.000      6040.000      1100.000  2027-02-09
ASC     cooked       0.000     0.000      5168.846
BAP     whole     5500.000  5500.000      5500.000      5500.000  2026-08-31
BAP     headless     0.000     0.000      3575.000
BAP     peeled       0.000     0.000      2860.000
BAP     cooked       0.000     0.000      2447.500
```

"Shared" is the part that also counts under another scheme, and "if processed" adds all the credit
that could become that form, so the rows don't add up.

The journal lists every change to the credit, as CSV, for an auditor. It begins like this:

```sh
tmp/shrimp journal demo --on 2026-07-01 | head -n 4
```
```text
date,record,movement,schemes,form,kg,delivery
2026-02-10,D1,earned,ASC,whole,12000.000,D1
2026-02-11,P1,processed,ASC,whole,10000.000,D1
2026-02-11,P1,produced,ASC,peeled,5100.000,D1
```

`--on` defaults to today, in UTC. The exit code is 0 for success, 1 if `check` doesn't say Yes or
`orders` has something to buy, 2 for bad input and 3 for lost output.

## The files

To keep your own books, copy demo/ and replace its rows. Every file but orders.csv and returns.csv
has to be there. If one of those two isn't found, but the folder has that name in other capitals,
such as Orders.csv, every command refuses until it's renamed.

A file needs all of its columns but no rows, and a cell marked `?` may be empty. Weights are in kg,
to the gram. Rows may be in any order of dates. Within a day, withdrawals count first, and then
returns, deliveries, runs and sales, each in the order of its file.

| File | Columns | Notes |
|-|-|-|
| schemes.csv | scheme, lifetime | A lifetime is like `90 days`, `12 months` or `unlimited`. |
| forms.csv | form, yield_percent, made_from | A yield is a percentage of `whole`, which is built in. `made_from` names earlier forms, separated by `;`. |
| certificates.csv | farm, scheme, first_day, last_day, approved_kg | The volume is whole shrimp, for the whole period. |
| withdrawals.csv | id, date, farm, scheme, first_day, last_day? | It's a notice, received on `date`, that those days' harvests aren't certified. |
| deliveries.csv | id, date, farm, harvested, form, kg | `harvested` is the date that a certificate has to cover. |
| processing.csv | id, date, from, to, input_kg, output_kg?, scheme? | An output below the table's yield shrinks the credit. With a scheme, only its credit is converted. |
| sales.csv | id, date, scheme?, form, kg, order? | A sale with no scheme uses no credit. The column `order` is only needed, and only read, with orders.csv. |
| orders.csv | id, due, scheme, form, kg | An order is open for its weight less the sales that name it. |
| returns.csv | id, date, sale, kg | `sale` is the id of the sale that came back. |

Two certificates of one farm under one scheme are refused if every day of one is also a day of the
other, since the files can't say whether that restates a volume or adds to it. **To enter a
reissue,** correct the first row, or end it the day before and give the new row only the volume
that's left. A certificate that both begins and ends later than another is a renewal, and brings its
own volume even if they overlap. So a reissue with a later last day is taken for a renewal.

**Spell each farm the same way everywhere.** A certificate is refused if its farm differs from an
earlier certificate's only in the case of the letters A to Z, whatever their schemes and dates. Any
other misspelling counts as another farm, which has its own volume and isn't withdrawn with the
first.

**Each row has to be on one line.** A cell that holds a line break is refused, even in a column of
your own, since a stray quotation mark, such as a ditto mark, can hide the rows below it. This also
refuses an address of several lines.

Two mistakes in the files can go unnoticed:

- A sale, a run or a return that's entered twice counts twice.
- A file that was cut short may be read as if it were whole.

[NOTES.md](NOTES.md) has the finer rules.

## Following an answer

Buy any one of the amounts on the "Buy" line, and make the runs on the "Process" lines. Process what
you buy too, unless it's already in the order's form.

- Date every step on the order's date, and add its row at the end of its file.
- Name the order's scheme on each run.
- Take each run straight to the order's form.
- If you enter a run's output, it has to reach the table's yield, rounded down to the gram. A
  "Process" line gives the credit that its run makes, which can be a little less. That will do as
  the output too, unless you also buy the form that it's made from.

The bought shrimp can share a run with yours or have its own, and the runs can be in any order. Two
runs from one form can lose a gram between them, so the amount to buy in a form that has a "Process"
line makes one gram more than what's missing.

The amounts assume the table's yields, and a farm with enough volume left under each of its schemes.

They leave out what other schemes owe. So a "Buy" line is followed by this one for each other scheme
that's overdrawn, in the order of schemes.csv. It changes no amount or exit code. The amounts still
hold for a farm that has none of those schemes.

    Warning: ASC is overdrawn by 500.000 kg of whole shrimp, and shrimp from a farm that also has ASC repays that first.

Records have no time of day, so a run or a sale that's already on the order's date can take the
shrimp that you enter afterward, and leave the order short. If that date has any run, or any sale
that names a scheme, every answer but a yes ends with this line. It changes no amount or exit code.

    Warning: runs or sales are already recorded on 2026-07-01, so check again after entering these steps.

## Open orders

An order book keeps the same credit from being promised twice. To start one, add orders.csv, and
give sales.csv a column `order`, with an empty cell in each row that's already there. This does that
in a copy of the demo:

```sh
mkdir -p tmp/orders
cp demo/*.csv tmp/orders
echo id,due,scheme,form,kg > tmp/orders/orders.csv
sed '1s/$/,order/; 2,$s/$/,/' demo/sales.csv > tmp/orders/sales.csv
```

**To accept an order,** check it for its due date. `--due` defaults to `--on`, and works with or
without an order book.

```sh
tmp/shrimp check tmp/orders BAP whole 4000 --on 2026-07-01 --due 2026-08-01
```
```text
Yes: 4000.000 kg whole can carry the BAP claim on 2026-08-01.
Credit held: 5500.000 kg whole
```

If that says Yes or Not yet, add it as the last row of orders.csv. Until you do, nothing is kept for
it. Open orders take **turns** at the credit, by due date and then by row, and `check` answers as if
its order were the last row. So an order that would take this one's credit is told so:

```sh
echo O1,2026-08-01,BAP,whole,4000 >> tmp/orders/orders.csv
tmp/shrimp check tmp/orders BAP whole 2000 --on 2026-07-01
```
```text
Promised: 2000.000 kg whole can carry the BAP claim on 2026-07-01 only with credit that later orders need.
Credit held: 5500.000 kg whole
Leaves short: O1 by 500.000 kg whole, up from 0.000 kg
Free: 1500.000 kg whole
```

"Free" is the most that would get Yes or Not yet. A No can have those last lines too.

**To ship an order,** make its runs, and name it in the last column of sales.csv. The sale needs the
order's scheme and form. The command `orders` prints each open order's answer, and then what to buy
in all under each scheme. An order that's overdue is answered for `--on`. This sale leaves 2,500 kg
open:

```sh
echo S4,2026-08-01,BAP,whole,1500,O1 >> tmp/orders/sales.csv
tmp/shrimp orders tmp/orders --on 2026-08-01
```
```text
Order O1
Yes: 2500.000 kg whole can carry the BAP claim on 2026-08-01.
Credit held: 4000.000 kg whole
```

**To cancel an order,** delete its row. If a sale names it, lower its `kg` to what was shipped.

**An answer assumes that earlier turns get filled:** that their runs and sales are made, and that
what they're told to buy is bought and used up, which also repays their scheme's debt. So run
`orders` again before you follow an answer. Even a gram left over from an earlier purchase can
change it. "Buy in all" adds up purchases that are each dated on their own order's day, and shrimp
that's bought sooner expires sooner.

Within a day, all deliveries and runs count before any sale. So if an earlier turn has the same day,
an answer with steps ends with this line, unless it already warns about that date:

    Warning: another order ships first on 2026-08-01, so check again after entering these steps.

Orders change no credit, so they aren't taken out of a balance, and aren't in the journal.

## Returns

When a customer sends shrimp back, leave the sale as it is, and add a row to returns.csv. This
returns 600 kg of the sale S1, in another copy of the demo:

```sh
mkdir -p tmp/returns
cp demo/*.csv tmp/returns
echo id,date,sale,kg > tmp/returns/returns.csv
echo R1,2026-07-01,S1,600 >> tmp/returns/returns.csv
tmp/shrimp journal tmp/returns --on 2026-07-01 | grep R1
```
```text
2026-07-01,R1,returned,ASC,peeled,600.000,D1
```

From that date the weight is credit again, in the sale's form, from the same deliveries and under
all the schemes that it had then. The credit that the sale used last comes back first, and the
journal has a row for each part.

`sale` has to be the id of exactly one sale that's dated before the return. So **if a line of an
invoice is returned, give that line its own id** in sales.csv. A sale's returns can't add up to more
than it weighed.

**A return can bring back less credit than it weighs.** Credit keeps its last day, and doesn't come
back under a scheme where it has expired or been withdrawn. A part that's left with no scheme, or
that never had any credit, is in the journal as `returned without credit`. If the sale still owes
for what comes back, that's taken off its own debt, in a row `debt canceled`.

**If credit has already repaid that debt, it comes back too,** beginning with the latest repayment.
It's in the form that repaid, and otherwise like any returned credit. If it was withdrawn meanwhile,
the debt that this made is canceled or undone in the same way. Other sales' repayments stay. The
credit for the demo's sale S2 was withdrawn and then repaid, so returning all of it gives:

```sh
echo R2,2026-07-01,S2,1300 >> tmp/returns/returns.csv
tmp/shrimp journal tmp/returns --on 2026-07-01 | grep R2
```
```text
2026-07-01,R2,returned without credit,BAP,peeled,1300.000,D3
2026-07-01,R2,repayment undone,ASC+BAP,whole,2500.000,D2
```

A return from a sale with no scheme changes no credit, and has no journal row. No return reopens an
order, so add a new one for a replacement.

## The library

The library is the folder src/credits/, which does no input or output and needs nothing else from
this project. Give `history.fold` all of the tables at once, or record events in a ledger one at a
time. To try this example, save it as src/example.stet, and run `stet run src/example.stet`.

```stet
import time { Date }
import ./credits/events { Delivery }
import ./credits/farms { Certificate }
import ./credits/forms { Form }
import ./credits/ledger { Ledger }
import ./credits/orders { Order, check_order }
import ./credits/schemes { Scheme }

fn main() {
  date = Date { year: 2026, month: 3, day: 1 }
  var ledger = Ledger.new()
  ledger.add_scheme(Scheme { name: "ASC", lifetime: :months(12) })
  ledger.add_form(Form { name: "peeled", yield: 52, made_from: ["whole"] })
  ledger.add_certificate(
    Certificate { farm: "Ca Mau", scheme: "ASC", first_day: date, last_day: date, approved_kg: 800 },
  )
  ledger.record(
    :delivery(Delivery { id: "D1", date, farm: "Ca Mau", harvested: date, form: "whole", kg: 1000 }),
  )

  answer = check_order(ledger, Order { date, scheme: "ASC", form: "peeled", kg: 520 })
  Console.print("buy {answer.purchases[0].kg} kg whole")  // buy 200.002 kg whole
}
```

An answer's warnings are in `answer.other_debts`, which lists the overdrawn schemes, and
`answer.needs_recheck`, which is about runs or sales on its date. `balances.balances` lists what may
be sold, and `ledger.accounts.journal` is the audit trail.

Record a return as `:returned(Return { id, date, sale, kg })`, or put it in a history's `returns`.

`check_order` takes no account of open orders. Give those to `ledger.add_order`, or in a history's
`orders`, and then call these:

- `turns.plan_orders(ledger, on)` gives each open order's answer, and the totals to buy. An answer's
  `ships_after_another` is the warning about an earlier turn on its day.
- `quotes.quote_order(ledger, order, on)` answers a new order that's due on `order.date`. Its
  verdict can be `:promised`, and it has `left_short` and `free_kg`.

## What's proved

These are proved of the library, for any records. Different forms are added up as whole shrimp, with
no rounding. The proofs cover the calls that return, so they don't rule out a panic. Ranges, such as
a weight's, are checked as the program runs, and so is that a return finds all of its sale's weight.

- Whatever is oversold is owed. Sales less their returns, plus the credit that's held, come to no
  more than the purchases that are still certified, plus the debt. That holds for each scheme and
  for any several together, so a kilogram can't back sales under two.
- Under each scheme, the debt and the used credit that's still certified add up to its sales less
  their returns, apart from up to a gram of rounding on each debt and repayment.
- A delivery earns no more than it weighs, and only under a scheme that certifies its harvest. A
  farm's harvests in any period earn no more than its certificates that touch that period approve.
- No certificate lies within another of its farm and scheme, and no two have farms that differ only
  in the case of A to Z.
- The calculation for a run never makes more credit than it takes, and never renews any.
- Credit is never held past its last day, and a scheme that owes anything holds none.
- A sale's returns never add up to more than it weighed. A return adds no more to the credit that's
  held than it takes off the credit that's used.
- A refused record changes nothing, and `history.fold` records each event up to its date just once.
- A balance's "may sell" is the credit that lasts until its date.
- `check_order`, which ignores open orders, says Yes exactly when nothing is owed and enough credit
  in the order's form lasts until its date. Its runs have the credit that they need, and each amount
  to buy is the least that covers the debt and what's missing, plus a gram if that form has a run.
- `plan_orders` counts no credit for two open orders, nor after its last day.

`stet prove` proves these, along with finer claims that stand beside the code.

## What's only tested

- A ledger has all the credit that it should, to the gram. Most of the proofs guard against too
  much.
- The ledger gives each calculation the right values, and accepts the right records in the right
  order.
- Credit expires on the right day, the right credit is used first, and a harvest counts toward just
  one certificate under each scheme.
- Following an answer, with its steps in any order, fills the order.
- `check` keeps a new order off credit that's already promised. It and `orders` answer from just
  what earlier turns leave, and get "Leaves short", "Free", the totals and the warnings right.
- A return gives back what this page says, and nothing that has been withdrawn. It undoes only its
  own sale's debt and repayments, and changes nothing before its date.
- The journal adds up to the balances and the debts.
- The command reads its files and prints its reports correctly.

The tests generate histories, and compare the ledger with a slow model that follows every gram.
`stet test` runs them, and `stet test --scripts` also tries the built command on very large books
and on this page's shell examples.

## Speed

Ten years of a very large plant, with 300,000 records, take about 4 seconds and 400 MB. An event can
take time in proportion to the number of deliveries whose credit is still held, so they take up to
about 15 seconds if credit never expires and much of it goes unused, whichever scheme is sold. A
thousand open orders add under a second, or up to about 4 if credit never expires. A return from
every sale adds a second or two, or up to about 20 if credit never expires.
