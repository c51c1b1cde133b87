# Certified Shrimp Credits

A library and a command that work out how much shrimp a processor may still sell under each
certification claim. They earn credit from eligible harvests, convert it between product forms,
expire or withdraw it, and give it back when shrimp is returned. They say whether an order can carry
a claim, and how much more must be bought, without promising the same credit to two orders.

## The command

    stet build -o tmp/shrimp
    tmp/shrimp balance demo --on 2026-07-01    # what may be sold, by scheme and form
    tmp/shrimp journal demo --on 2026-07-01    # every change to the credit, as CSV
    tmp/shrimp check demo BAP peeled 3000 --on 2026-07-01

The last one prints:

    No: 3000.000 kg peeled can't carry the BAP claim on 2026-07-01.
    Credit held: 0.000 kg peeled
    Process: 5500.000 kg whole into 2860.000 kg peeled
    Missing: 140.000 kg peeled
    Buy: 269.233 kg whole, or 175.000 kg headless, or 140.000 kg peeled

`--on` defaults to today, in UTC. In a balance, "shared" is the part that also counts under another
scheme, and "if processed" adds all the credit that could become that form, so rows don't add up.
The exit code is 0 for success, 1 if `check` doesn't say yes or `orders` has something to buy, 2 for
bad input and 3 for lost output.

## Following an answer

Buy any one of the amounts on the "Buy" line, and make the runs on the "Process" lines. Process what
you buy too, unless it's already in the order's form.

- Date every step on the order's date, and add its row at the end of its file.
- Name the order's scheme on each run.
- Take each run straight to the order's form.
- If you enter a run's output, it has to reach the table's yield, rounded down to the gram. A
  "Process" line gives the credit that its run makes, which can be a little less. That will do as
  the output too, unless you also buy the form that it's made from.

The bought shrimp can share a run with yours or have its own, and the runs can be in any order. Two
runs from one form can lose a gram between them, so the amount to buy in a form that has a "Process"
line makes one gram more than what's missing.

The amounts assume the table's yields, and a farm with enough volume left under each of its schemes.

They leave out what other schemes owe. So a "Buy" line is followed by this one for each other scheme
that's overdrawn, in the order of schemes.csv. It changes no amount or exit code. The amounts still
hold for a farm that has none of those schemes.

    Warning: ASC is overdrawn by 500.000 kg of whole shrimp, and shrimp from a farm that also has ASC repays that first.

Records have no time of day, so a run or a sale that's already on the order's date can take the
shrimp that you enter afterward, and leave the order short. If that date has any run, or any sale
that names a scheme, every answer but a yes ends with this line. It changes no amount or exit code.

    Warning: runs or sales are already recorded on 2026-07-01, so check again after entering these steps.

## Open orders

To keep an order book, add orders.csv with the header `id,due,scheme,form,kg`, and give sales.csv a
column `order`, with an empty cell in each row that's already there.

**To accept an order,** check it for its due date:

    tmp/shrimp check books BAP whole 4000 --on 2026-07-01 --due 2026-08-01

If that says Yes or Not yet, add it as the last row of orders.csv. Until you do, nothing is kept for
it.

    O1,2026-08-01,BAP,whole,4000

**To ship it,** make its runs, and name it in the last column of sales.csv. The sale needs the
order's scheme and form. This one leaves 2,500 kg open:

    S4,2026-08-01,BAP,whole,1500,O1

**To cancel it,** delete its row. If a sale names it, lower its `kg` to what was shipped instead.

Open orders take turns at the credit, by due date and then by row. One that's overdue is answered
for `--on`. `tmp/shrimp orders books` prints each one's answer, and then what to buy in all under
each scheme. `check` answers as if its order were the last row, and `--due` defaults to `--on`. With
O1 in the demo's books, `check books BAP whole 2000 --on 2026-07-01` prints:

    Promised: 2000.000 kg whole can carry the BAP claim on 2026-07-01 only with credit that later orders need.
    Credit held: 5500.000 kg whole
    Leaves short: O1 by 500.000 kg whole, up from 0.000 kg
    Free: 1500.000 kg whole

"Free" is the most that would get Yes or Not yet. A No can have those last lines too.

**An answer assumes that earlier turns get filled:** that their runs and sales are made, and that
what they're told to buy is bought and used up, which also repays their scheme's debt. So run
`orders` again before you follow an answer. Even a gram left over from an earlier purchase can
change it. "Buy in all" adds up purchases that are each dated on their own order's day, and shrimp
that's bought sooner expires sooner.

Within a day, all deliveries and runs count before any sale. So if an earlier turn has the same day,
an answer with steps ends with this line, unless it already warns about that date:

    Warning: another order ships first on 2026-08-01, so check again after entering these steps.

Orders change no credit, so they aren't taken out of a balance, and aren't in the journal.

## Returns

When a customer sends shrimp back, leave the sale as it is, and add a row to returns.csv:

    id,date,sale,kg
    R1,2026-07-01,S1,600

`sale` has to be the id of exactly one sale that's dated before the return. So **if a line of an
invoice is returned, give that line its own id** in sales.csv. A sale's returns can't add up to more
than it weighed.

From that date the weight is credit again, in the sale's form, from the same deliveries and under
all the schemes that it had then. The credit that the sale used last comes back first, and the
journal has a row for each part. In the demo's books, that return gives:

    2026-07-01,R1,returned,ASC,peeled,600.000,D1

**A return can bring back less credit than it weighs.** Credit keeps its last day, and doesn't come
back under a scheme where it has expired or been withdrawn. A part that's left with no scheme, or
that never had any credit, is in the journal as `returned without credit`. If the sale still owes
for what comes back, that's taken off the debt, in a row `debt canceled`.

**If credit has already repaid that debt, it comes back too,** beginning with the latest repayment.
It's in the form that repaid, and otherwise like any returned credit. If it was withdrawn meanwhile,
the debt that this made is canceled or undone in the same way. Other sales' repayments stay. In the
demo's books, returning all of S2 gives:

    2026-07-01,R1,returned without credit,BAP,peeled,1300.000,D3
    2026-07-01,R1,repayment undone,ASC+BAP,whole,2500.000,D2

A return from a sale with no scheme changes no credit, and has no journal row. No return reopens an
order, so add a new one for a replacement.

## The files

Start from a copy of demo/. Every file but orders.csv and returns.csv has to be there. A file needs
all of its columns but no rows, and a cell marked `?` may be empty. Weights are in kg, to the gram.
If orders.csv or returns.csv isn't found, but the folder has that name in other capitals, such as
Orders.csv, every command refuses until it's renamed.

| File | Columns | |
|-|-|-|
| schemes.csv | scheme, lifetime | A lifetime is like `90 days`, `12 months` or `unlimited`. |
| forms.csv | form, yield_percent, made_from | A yield is a percentage of `whole`, which is built in. `made_from` names earlier forms, separated by `;`. |
| certificates.csv | farm, scheme, first_day, last_day, approved_kg | The volume is whole shrimp, for the whole period. |
| withdrawals.csv | id, date, farm, scheme, first_day, last_day? | A notice, received on `date`, that those days' harvests aren't certified. |
| deliveries.csv | id, date, farm, harvested, form, kg | |
| processing.csv | id, date, from, to, input_kg, output_kg?, scheme? | An output below the table's yield shrinks the credit. With a scheme, only its credit is converted. |
| sales.csv | id, date, scheme?, form, kg, order? | A sale with no scheme uses no credit. The column `order` is only needed, and only read, with orders.csv. |
| orders.csv | id, due, scheme, form, kg | An order is open for its weight less the sales that name it. |
| returns.csv | id, date, sale, kg | Within a day, returns count after withdrawals and before deliveries. |

Two certificates of one farm under one scheme are refused if every day of one is also a day of the
other, since the files can't say whether that restates a volume or adds to it. **To enter a
reissue,** correct the first row, or end it the day before and give the new row only the volume
that's left. A certificate that both begins and ends later than another is a renewal, and brings its
own volume even if they overlap. So a reissue with a later last day is taken for a renewal.

**Spell each farm the same way everywhere.** A certificate is refused if its farm differs from an
earlier certificate's only in the case of the letters A to Z, whatever their schemes and dates. Any
other misspelling counts as another farm, which has its own volume and isn't withdrawn with the
first.

**Each row has to be on one line.** A cell that holds a line break is refused, even in a column of
your own, since a stray quotation mark, such as a ditto mark, can hide the rows below it. This also
refuses an address of several lines.

Two mistakes in the files can go unnoticed:

- A sale, a run or a return that's entered twice counts twice.
- A file that was cut short may be read as if it were whole.

[NOTES.md](NOTES.md) has the finer rules.

## The library

It's the folder src/credits/, which does no input or output and needs nothing else from this project.
Give `history.fold` all of the tables at once, or record events one at a time:

```stet
import time { Date }
import ./credits/events { Delivery }
import ./credits/farms { Certificate }
import ./credits/forms { Form }
import ./credits/ledger { Ledger }
import ./credits/orders { Order, check_order }
import ./credits/schemes { Scheme }

fn main() {
  date = Date { year: 2026, month: 3, day: 1 }
  var ledger = Ledger.new()
  ledger.add_scheme(Scheme { name: "ASC", lifetime: :months(12) })
  ledger.add_form(Form { name: "peeled", yield: 52, made_from: ["whole"] })
  ledger.add_certificate(
    Certificate { farm: "Ca Mau", scheme: "ASC", first_day: date, last_day: date, approved_kg: 800 },
  )
  ledger.record(
    :delivery(Delivery { id: "D1", date, farm: "Ca Mau", harvested: date, form: "whole", kg: 1000 }),
  )

  answer = check_order(ledger, Order { date, scheme: "ASC", form: "peeled", kg: 520 })
  Console.print("buy {answer.purchases[0].kg} kg whole")  // buy 200.002 kg whole
}
```

An answer's warnings are in `answer.other_debts`, which lists the overdrawn schemes, and
`answer.needs_recheck`, which is about runs or sales on its date. `balances.balances` lists what may
be sold, and `ledger.accounts.journal` is the audit trail.

Record a return as `:returned(Return { id, date, sale, kg })`, or put it in a history's `returns`.

`check_order` takes no account of open orders. Give those to `ledger.add_order`, or in a history's
`orders`, and then call these:

- `turns.plan_orders(ledger, on)` gives each open order's answer, and the totals to buy. An answer's
  `ships_after_another` is the warning about an earlier turn on its day.
- `quotes.quote_order(ledger, order, on)` answers a new order that's due on `order.date`. Its
  verdict can be `:promised`, and it has `left_short` and `free_kg`.

## What's proved, and what's tested

The proofs cover the library's calls that return. They don't rule out a panic, and ranges, such as a
weight's, are checked at run time. Different forms are added up as whole shrimp, with no rounding.

**Proved of every ledger,** whatever records it's given. Most of these rules guard against too much
credit. That a ledger has all the credit that it should is only tested.

- Whatever is oversold is owed. Sales less their returns, plus the credit that's held, come to no
  more than the purchases that are still certified, plus the debt. That holds for each scheme and
  for any several together, so a kilogram under two schemes can't be sold twice.
- Nothing more is used or owed than that. Under each scheme, the used credit that's still certified,
  plus the debt, is just its sales less their returns, apart from up to a gram of rounding on each
  debt and repayment. That a return finds all of its weight among those is checked on every call.
- Each return belongs to a sale from an earlier day, with the id that it names. A sale's returns
  never add up to more than it weighed. A return adds no more to the credit that's held than it
  takes off the credit that's used, under any schemes or until any day. One from a sale with no
  scheme adds none.
- A delivery earns no more than it weighs, and earns under a scheme only if a certificate covers its
  harvest and no withdrawal does.
- A farm's harvests in any period earn no more under a scheme than the approved volume of its
  certificates that touch that period. Where a renewal overlaps a certificate, each brings its own
  volume. That a harvest draws on just one of them is only tested.
- No certificate lies within another of its farm and scheme, in whatever order they're entered, and
  no two have farms that differ only in the case of A to Z. One is refused exactly when it would
  break one of those rules, or names an unknown scheme.
- Credit is never held past its last day. A scheme that owes anything has none.
- A record that's refused leaves the ledger as it was.
- `history.fold` takes every certificate. It records each withdrawal, return, delivery, run and sale
  once, and leaves out those after the date that's asked for. That it takes every scheme, form and
  order, and reads the right date from a row, is only tested.

**Proved of each answer and balance.** The answers meant here are those of `check_order`, which
ignores open orders. `check` and `orders` use the same calculation, but that they give it just the
credit and debts that earlier turns leave, and pass on its result, is only tested.

- An order gets a yes exactly when nothing is owed and enough credit in its form lasts until its
  date. It's refused only if it's backdated or names an unknown scheme or form.
- An answer's runs have the credit that they need, and what's missing is just what the credit in
  hand can't make.
- Each amount to buy repays the debt and makes what's missing, plus a gram if that form has a run
  too. A gram less doesn't.
- An answer with something to buy lists just the other schemes that are overdrawn, with what they
  owe, and any other answer lists none. That they come once each, in order, is only tested.
- The warning about runs or sales on its date is given exactly when the answer isn't yes and that
  date has a run or a labeled sale.
- There's a balance for each scheme and form, and its "may sell" is the credit that lasts until its
  date. Its other figures are added up correctly from that credit's parts, but how credit is divided
  into parts as it expires is only tested.

**Proved of the open orders' turns.** That the book holds each order as it was entered is only
tested.

- No credit is counted for two open orders, even across schemes or forms, nor after its last day.
  **That `check` keeps a new order off credit that's already promised is only tested.** So is that
  a turn takes no more than its runs and its sale would.
- Each open order has one turn, in order of due date, for its open weight on its day. That orders
  with the same due date go by row is only tested.
- A turn clears its own scheme's debt for later turns, and no other.
- An answer that lists an order as left short is never a Yes or a Not yet. That it lists the right
  ones is only tested.

**Proved of the function that does each job.** That the ledger gives it the right values is only
tested, beyond what the first list says.

- A certified delivery earns in full if every certificate that covers it has enough volume left.
  That earlier deliveries used up no more volume than they should is only tested.
- A run never gains more credit in the new form than it gave up in the old, for any scheme, and
  doesn't renew it. Nor does it make more credit than its output weighs. If it names a scheme and
  has no output below the table's, it makes what an answer says it will, and leaving part of the
  input for a later run loses at most a gram.
- A sale uses all the credit that it can, which is then gone from every scheme that it was under.
  The rest is owed, rounded up to a gram of whole shrimp.
- A withdrawal leaves none of the credit that it covers. What was already used of that is owed,
  once, with each use rounded up, and no other debt changes.
- The credit that a return gives its sale's scheme, plus the debt that it cancels, is no more than
  its weight is worth, apart from what rounding had added.
- A sale comes off the order that it names, down to zero, and off no other. One that names an order
  is refused exactly when that's unknown, or has another scheme or form.
- A repayment takes no more credit than the debt needs, and takes off no more than that is worth.

**Also only tested:**

- Following an answer, with its steps in any order, fills the order.
- An order that gets Yes or Not yet has the same answer once it's in the book, and leaves no other
  order missing more.
- If `orders` has no purchase or warning, following it leaves no sale with too little credit.
- A return gives back what this page and NOTES.md say, in the right order and forms, and never under
  a scheme that's been withdrawn. It cancels only its own sale's debt, undoes only that debt's
  repayments, and changes nothing before its date.
- Once all of a scheme's sales have come back, not even a gram is owed or stays used under it.
- The "Free" weight, the totals to buy, and the warning about an earlier turn.
- Which records are accepted, apart from certificates and orders, and the order of a day's records.
- Which forms lead to which, which day is a lifetime's last, and which credit is used first.
- The exact credit from a run with a poor output or no scheme, or from a delivery that's partly over
  its volume.
- The journal, and the command with its files and reports.

The tests generate histories, along with their yields, certificates and lifetimes. Both event by
event and through `history.fold`, they're compared with a model that follows every gram, and checked
for selling more than was bought. Their journals are added up and compared with the balances and the
debts, and their answers are followed with shared and separate runs, weighed or not, in every order,
and from a farm with any set of schemes that they don't warn of. Each turn in a generated order book
is compared with the answer of a ledger in which the earlier turns were really filled, and a "Free"
weight is compared with adding the order to the book at every weight, gram by gram.

Ten years of a very large plant, with 300,000 records, take about 4 seconds and 400 MB. An event can
take time in proportion to the number of deliveries whose credit is still held, so they take up to
about 15 seconds if credit never expires and much of it goes unused, whichever scheme is sold. A
thousand open orders add under a second, or up to about 4 if credit never expires. A return from
every sale adds a second or two, or up to about 20 if credit never expires.
