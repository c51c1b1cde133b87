# Notes

## Rules that must always hold
1. We never sell more under a claim than we bought under it without being told. Whatever goes over
   is owed, and nothing more may be sold under that claim until it's repaid. What a customer has
   returned no longer counts as sold.
2. A farm earns us credit only for shrimp harvested while it was certified, and only up to its
   approved volume. A certificate that lies within another of the same farm and scheme never brings
   more volume, in whatever order they're entered.
3. No credit counts twice. A kilogram that's certified under two schemes is sold under just one, and
   none is counted for two orders, even across schemes or forms.
4. Converting between forms never creates credit, however the weights are split or rounded.
5. Credit that has expired or been withdrawn never backs a sale or an order. Processing doesn't
   renew it, and a return neither renews it nor brings it back.
6. If we're told that an order can carry the claim, it can. If we follow an answer that has no
   warning, it then can, whichever other schemes the farm has, so long as it has enough volume left
   under each. That's so whether bought shrimp shares a run with ours or has its own, and in
   whatever order the runs are entered. We're never told to buy more than covers the debt, what's
   missing and one gram.
7. With open orders, rule 6 assumes that earlier turns get filled, and that their purchases are used
   up. So if `orders` has no "Buy" or warning, and we make its runs and ship each order in turn on
   its day, no sale has too little credit.
8. If `check` says Yes or Not yet and we add that order to the book, `orders` gives it the same
   answer, and no other order is missing more.
9. A sale's returns never give back more than it weighed. The repayments that they undo don't count
   toward that, and each gives back no more credit than it took, in however many rows the shrimp is
   returned. The sale's own scheme never gains more than came back, apart from rounding.
10. Once all of a sale has come back, nothing is owed for it and no credit stays used for it, even
    after a later withdrawal, apart from grams lost to rounding.
11. A return changes no credit, and no journal row, before its date.
12. A record that's refused changes nothing.
13. Every line of a file, below its header, is a record of its own, is blank, or is refused.

## Other rules

### Earning credit
- All shrimp in one ledger is interchangeable. Keep a ledger for each species or site that has to be
  kept apart.
- Only this processor's deliveries count toward an approved volume. If a farm has other buyers,
  staff have to enter this processor's share as the approved volume.
- A delivery in any form counts toward the approved volume at its weight as whole shrimp, rounded
  up. It counts under each of the farm's schemes, even if its harvest is withdrawn.
- A harvest that several of a farm's certificates under one scheme cover counts only toward the one
  that began last.
- A lifetime's first day is the day of the delivery, not of the harvest, so 12 months from 15 March
  end on 14 March. Where the month is too short, credit expires on its last day: a month from
  31 January 2026 can be used through 27 February.
- A withdrawal with no last day covers later certificates too. To reinstate a farm, give it one.
- A withdrawal leaves the credit's other schemes alone, but a kilogram that was already sold doesn't
  come back under them unless it's returned. Its debt isn't repaid by credit that we held at the
  time of the sale, if that has since expired.

### Runs and sales
- A product can't weigh more than what it's made from. Weights are of shrimp alone, without glaze,
  brine or breading, so that added weight never becomes credit.
- A run may skip forms, as from whole to peeled. If its input is more than the credit, the rest is
  taken to be uncertified. Each delivery's part of a run is rounded down by itself, so the credit
  can be a gram less than the table's output for each of them.
- A run's output shrinks its credit only if it's less than the table makes of those parts and the
  uncertified rest, each rounded down. Each part then gets at most its share of the output.
- A sale uses credit with the fewest schemes first, and then the oldest. That saves doubly certified
  credit for the other scheme, but can let it expire while newer credit is used. The choice is made
  at the sale and never revisited, so it can understate what the best choice in hindsight would have
  left, but never overstate it.
- A sale uses only credit in its own form. If the run wasn't recorded, the sale is flagged as having
  too little credit, and its debt is repaid from the unprocessed credit. A return doesn't clear that
  flag.

### Debts
- A debt is kept as whole shrimp and never expires. Schemes repay in the order of their table, from
  forms in the order of theirs, and a scheme's oldest debts are repaid first.
- If credit that repaid several sales' debts is withdrawn, each of them owes its own part again, in
  the same order.
- A repayment is rounded up once for all the debts that it covers, and so is the debt from
  withdrawing it. After a return, what stays of either is rounded as if it were all there had been.
  So a gram can come back with another sale's return, in a row of its own, but none is lost.

### Returns
- A sale's credit comes back in the reverse order of its use, even where it has expired or been
  withdrawn. It keeps its place in line, and repays debts like any other credit.
- The part of a sale that had no credit is returned first, as far as it's still owed, and otherwise
  last. A debt from withdrawing its repayment is a new one, and doesn't change that order.
- A repayment whose credit has no scheme left is undone without a `repayment undone` row.
- A withdrawal makes a debt only of what hasn't been returned.

### Answers
- An answer doesn't know which farm we'll buy from, so it warns of another scheme's debt even if no
  farm has both schemes. Once a turn has bought for a debt, later turns no longer warn of it.
- An answer has no warning about a delivery on its date. If that delivery repaid a debt, and the
  bought shrimp's row is put above it, the bought shrimp repays the debt in its place, and the runs
  may no longer match the forms that are held.
- If another scheme's volume runs out partway through the bought delivery, its two parts are rounded
  down separately, which can lose a gram.
- A "Promised" answer has the warnings of the Yes or Not yet that it would have been.
- A turn uses the credit that its runs and its sale would, even if it's a No. It doesn't look ahead,
  so it can take credit that a later order needs when other credit would have done.
- If an earlier turn's purchase leaves a gram over, a later order that's processed from that form
  can end a gram short, unless `orders` is run again once the earlier one has shipped.
- A sale may be larger than its order, or come before or after its due date. It counts in full even
  if it had too little credit.
- For `check` and `orders`, `--on` can't be before the last record, whatever `--due` is. An order's
  due date isn't a record's date. For a balance or a journal `--on` can be earlier, and then it says
  that later records are left out, and doesn't check them against the other tables, orders.csv
  included.

### Files and reports
- Names of farms, schemes and forms match exactly, including their case. A delivery from a farm with
  no certificate earns nothing, but a withdrawal for one is refused, since it's probably misspelled.
- A delivery's id is unique, and so is an order's. Neither can be blank. Other ids may repeat, as on
  an invoice with several lines, and a return matches an empty id like any other.
- Of two certificates that clash, by their periods or by the capitals in their farms, the one that's
  entered second is refused, and the message gives both periods or both spellings.
- A refused certificate stops every command, for any date. So does a mistake in orders.csv, even if
  that order is no longer open.
- One record or order holds at most a million tonnes, and a history at most a million times that, as
  whole shrimp, so that no total overflows. A "Buy in all" that's too large to count is refused.
- A file is refused if it isn't UTF-8, or if it's a link that leads out of the folder.
- A folder that lacks orders.csv or returns.csv is refused if it can't be listed, since it may have
  that name in other capitals.
- A line break is a CR or an LF. One is refused in a header too, and so is a quotation that's never
  closed, with the same message. A row whose cells are all empty counts as blank.
- The journal names only the scheme that credit was sold or repaid under, though it's gone from its
  other schemes too.
- Reports replace any control character in a name or an id, even in a journal that's saved to a
  file.
