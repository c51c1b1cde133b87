# Reviews

## 2027-01-09, at 2b61590

One bug, which is about speed. No answer differed from the rules in NOTES.md, but some of those
rules can hurt, and are listed for the owner below.

### What was tried
- 32,000 random sets of books, with returns, withdrawals, renewals and up to three schemes, through
  the built command. Their credit, debts and `returned` rows matched a separate model. Following
  `check` and `orders` (rules 6, 9 and 10), "Free" and rule 12 all held.
- The 23 examples and the ticket's 8 cases, which all pass.
- Odd weights, dates, lifetimes, headers, quotes and line endings, links, a file cut short, a row
  entered twice, and a full disk. Nothing panicked.
- Books of up to 400,000 records, with different lifetimes, debts, returns and open orders.

### Bug: sales under a scheme with no credit take minutes
The input is ten years of books in which the BAP certificates haven't been entered yet, and ASC
credit never expires. In an empty folder:

    printf 'scheme,lifetime\nASC,unlimited\nBAP,unlimited\n' > schemes.csv
    printf 'form,yield_percent,made_from\npeeled,52,whole\n' > forms.csv
    echo farm,scheme,first_day,last_day,approved_kg > certificates.csv
    echo F,ASC,2017-01-01,2026-12-31,200000000 >> certificates.csv
    echo id,date,farm,scheme,first_day,last_day > withdrawals.csv
    echo id,date,farm,harvested,form,kg > deliveries.csv
    echo id,date,from,to,input_kg,output_kg,scheme > processing.csv
    echo id,date,scheme,form,kg > sales.csv
    awk 'BEGIN { for (n = 0; n < 100800; n++) {
      d = sprintf("%d-%02d-%02d", 2017 + n / 10080, n / 840 % 12 + 1, n / 30 % 28 + 1)
      print "D" n "," d ",F," d ",whole,1000" >> "deliveries.csv"
      print "S" n "," d ",BAP,whole,500" >> "sales.csv" } }'
    shrimp balance . --on 2026-12-31

**Right:** an answer in seconds. These are 201,600 records, and README.md gives 15 to 30 seconds for
300,000 whose credit never expires. With the same sales under ASC, it takes 6 seconds.

**Seen:** the right figures, after 120 seconds on an idle machine.

The plant in test/large.sh shows it too, timed beside other jobs. With unlimited lifetimes it takes
12 seconds, but 44 if only a tenth of its BAP certificates are entered, and 175 if every sale is
under a scheme with no credit. With 12-month lifetimes, that last case takes 28 seconds against 3.

### For the owner to decide
Each was seen, with the demo's schemes, forms and certificates. Weights are whole shrimp under ASC,
unless they say otherwise. The first three come of the second open question in NOTES.md.

1. **Should a sale that has all come back still leave a debt?** Sell 1,000 kg with no credit, and
   let a delivery of 1,000 kg repay it. Return all of the sale, and withdraw that delivery, in
   either order. Nothing is sold, yet ASC is overdrawn by 1,000 kg, and an order for 100 kg is told
   to buy 1,100. The open question allows this, but NOTES.md also says that returned shrimp "no
   longer counts as sold", and that a later withdrawal "makes a debt only of what hasn't been
   returned".
2. **Should a return in two rows give less than in one?** Buy 500 kg from Ca Mau and then 500 from
   Guayas, sell 1,000, and withdraw Ca Mau. A return of 1,000 kg leaves 500 kg of credit. Two
   returns of 500 kg, even on one day, leave none: the first repays the sale's own debt, and the
   second brings nothing.
3. **Should a return bring nothing once its sale's debt is repaid?** Buy 1,000 kg, sell 520 kg
   peeled with no run recorded, and return it all the next day. There's no credit left, though the
   ticket says that its whole weight is credit again.
4. **Should expired credit come back?** This is the first open question. 1,000 kg of BAP that's sold
   on its last day and returned on the next brings nothing.
5. **Should these slips get a warning?** Each overstates what may be sold, and gets none. README.md
   names the first three.
   - A return of 400 kg that's entered twice gives 800 kg, and `check` says Yes to 800.
   - If sales.csv is cut off inside its last weight, a sale of 1,000 kg counts as 10.
   - A certificate for 20,000 kg that's reissued from July, to end a day later, earns 40,000 kg.
   - An order book that's saved as Orders.csv is ignored where names are case-sensitive, even if
     sales.csv has the column `order`. `check` then says Yes to credit that's already promised.
   - A return whose `sale` is left empty is accepted if just one earlier sale has an empty id, and
     gives back that sale's credit.
