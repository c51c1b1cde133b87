# Reviews

## 2027-01-09, at 2b61590

One bug, which is about speed. No answer differed from the rules in NOTES.md, but some of those
rules can hurt, and are listed for the owner below.

### What was tried
- 32,000 random sets of books, with returns, withdrawals, renewals and up to three schemes, through
  the built command. Their credit, debts and `returned` rows matched a separate model. Following
  `check` and `orders` (rules 6, 9 and 10), "Free" and rule 12 all held.
- The 23 examples and the ticket's 8 cases, which all pass.
- Odd weights, dates, lifetimes, headers, quotes and line endings, links, a file cut short, a row
  entered twice, and a full disk. Nothing panicked.
- Books of up to 400,000 records, with different lifetimes, debts, returns and open orders.

### Bug: sales under a scheme with no credit take minutes
The input is ten years of books in which the BAP certificates haven't been entered yet, and ASC
credit never expires. In an empty folder:

    printf 'scheme,lifetime\nASC,unlimited\nBAP,unlimited\n' > schemes.csv
    printf 'form,yield_percent,made_from\npeeled,52,whole\n' > forms.csv
    echo farm,scheme,first_day,last_day,approved_kg > certificates.csv
    echo F,ASC,2017-01-01,2026-12-31,200000000 >> certificates.csv
    echo id,date,farm,scheme,first_day,last_day > withdrawals.csv
    echo id,date,farm,harvested,form,kg > deliveries.csv
    echo id,date,from,to,input_kg,output_kg,scheme > processing.csv
    echo id,date,scheme,form,kg > sales.csv
    awk 'BEGIN { for (n = 0; n < 100800; n++) {
      d = sprintf("%d-%02d-%02d", 2017 + n / 10080, n / 840 % 12 + 1, n / 30 % 28 + 1)
      print "D" n "," d ",F," d ",whole,1000" >> "deliveries.csv"
      print "S" n "," d ",BAP,whole,500" >> "sales.csv" } }'
    shrimp balance . --on 2026-12-31

**Right:** an answer in seconds. These are 201,600 records, and README.md gives 15 to 30 seconds for
300,000 whose credit never expires. With the same sales under ASC, it takes 6 seconds.

**Seen:** the right figures, after 120 seconds on an idle machine.

The plant in test/large.sh shows it too, timed beside other jobs. With unlimited lifetimes it takes
12 seconds, but 44 if only a tenth of its BAP certificates are entered, and 175 if every sale is
under a scheme with no credit. With 12-month lifetimes, that last case takes 28 seconds against 3.

### For the owner to decide
Each was seen, with the demo's schemes, forms and certificates. Weights are whole shrimp under ASC,
unless they say otherwise. The first three come of the second open question in NOTES.md.

1. **Should a sale that has all come back still leave a debt?** Sell 1,000 kg with no credit, and
   let a delivery of 1,000 kg repay it. Return all of the sale, and withdraw that delivery, in
   either order. Nothing is sold, yet ASC is overdrawn by 1,000 kg, and an order for 100 kg is told
   to buy 1,100. The open question allows this, but NOTES.md also says that returned shrimp "no
   longer counts as sold", and that a later withdrawal "makes a debt only of what hasn't been
   returned".
2. **Should a return in two rows give less than in one?** Buy 500 kg from Ca Mau and then 500 from
   Guayas, sell 1,000, and withdraw Ca Mau. A return of 1,000 kg leaves 500 kg of credit. Two
   returns of 500 kg, even on one day, leave none: the first repays the sale's own debt, and the
   second brings nothing.
3. **Should a return bring nothing once its sale's debt is repaid?** Buy 1,000 kg, sell 520 kg
   peeled with no run recorded, and return it all the next day. There's no credit left, though the
   ticket says that its whole weight is credit again.
4. **Should expired credit come back?** This is the first open question. 1,000 kg of BAP that's sold
   on its last day and returned on the next brings nothing.
5. **Should these slips get a warning?** Each overstates what may be sold, and gets none. README.md
   names the first three.
   - A return of 400 kg that's entered twice gives 800 kg, and `check` says Yes to 800.
   - If sales.csv is cut off inside its last weight, a sale of 1,000 kg counts as 10.
   - A certificate for 20,000 kg that's reissued from July, to end a day later, earns 40,000 kg.
   - An order book that's saved as Orders.csv is ignored where names are case-sensitive, even if
     sales.csv has the column `order`. `check` then says Yes to credit that's already promised.
   - A return whose `sale` is left empty is accepted if just one earlier sale has an empty id, and
     gives back that sale's credit.

## 2027-01-09, a second review, at be80d44

This looked where the review above didn't. It found no wrong answer and no panic, and one more slow
case. The code hasn't changed since that review, so its bug and its questions are still open.

### What was tried
- 10,000 random sets of books with up to six schemes, eight forms and 70 orders, many due on one
  day. They had tied yields, yields of 0.01%, weights up to the limit, and the years 1 and 9999.
  Rule 9, "Free" and the order of turns held. No delivery was used beyond its weight, and each
  journal began with the one for an earlier date.
- Those books and the plant in test/large.sh with their days shuffled, which changed no journal.
- The library, copied into a project of its own: README.md's example, tables added late, and
  carrying on after a refused record.
- Repeated columns and headers, empty files, dangling links, odd folder names and arguments, and
  formulas and line breaks in ids.
- Large books with 500 forms, 7,200 certificates or 3,500 withdrawals for one farm, or one return
  from 100,000 deliveries. None took over 30 seconds.
- The gaps that README.md and NOTES.md name, apart from those above.

### Bug: sales under a scheme that has credit are slow too, if another's piles up
Unlike in the bug above, nothing is missing from these books, and nothing is oversold. Every
delivery earns ASC credit, which never expires, and a third earn BAP too. The plant sells BAP. In an
empty folder:

    printf 'scheme,lifetime\nASC,unlimited\nBAP,12 months\n' > schemes.csv
    printf 'form,yield_percent,made_from\npeeled,52,whole\n' > forms.csv
    echo farm,scheme,first_day,last_day,approved_kg > certificates.csv
    printf '%s,2017-01-01,2026-12-31,200000000\n' F,ASC F,BAP G,ASC >> certificates.csv
    echo id,date,farm,scheme,first_day,last_day > withdrawals.csv
    echo id,date,farm,harvested,form,kg > deliveries.csv
    echo id,date,from,to,input_kg,output_kg,scheme > processing.csv
    echo id,date,scheme,form,kg > sales.csv
    awk 'BEGIN { for (n = 0; n < 100800; n++) {
      d = sprintf("%d-%02d-%02d", 2017 + n / 10080, n / 840 % 12 + 1, n / 30 % 28 + 1)
      print "D" n "," d "," (n % 3 ? "G" : "F") "," d ",whole,1000" >> "deliveries.csv"
      print "P" n "," d ",whole,peeled,250,,BAP" >> "processing.csv"
      print "S" n "," d ",BAP,peeled,130" >> "sales.csv" } }'
    shrimp balance . --on 2026-12-31

**Right:** an answer in seconds. These are 302,400 records, and README.md gives 15 to 30 seconds for
300,000 "if credit never expires and much of it goes unused". With the same runs and sales under
ASC, it takes 11 seconds.

**Seen:** an answer after 66 to 72 seconds in three runs on an idle machine, and 138 in a fourth.

Open orders can also cost more than README.md's "several" seconds for a thousand. Take 100,000
deliveries of whole shrimp whose credit never expires, no sales, and a thousand orders for cooked
over the next year. A balance takes 3 seconds, `orders` 15, and a `check` for today about 30.

### For the owner to decide
Each was seen, and none breaks a rule in NOTES.md. They use the demo's schemes, forms and
certificates, and whole shrimp, unless they say otherwise. The first four can overstate what may be
sold.

1. **Should farms whose names differ only in case be refused?** Enter a certificate for 1,000 kg as
   both `Ca Mau` and `Ca mau`, with a delivery of 1,000 kg under each. Both earn. After `Ca Mau` is
   withdrawn for good, `check` still says Yes to 1,000 kg.
2. **Should a cell with a line break get a warning?** In a column of the staff's own, such as
   `customer`, type a ditto mark (`"`) on two sales in a row. That's valid CSV for one cell, so the
   second sale vanishes. With 1,000 kg bought and all of it sold, `check` said Yes to 800 more.
3. **Should a harvest's age matter?** Shrimp that's harvested in 2026 and delivered in 2036 earns a
   full 180 days of BAP credit, since a lifetime starts at the delivery.
4. **Should "today" be the local day?** It's in UTC. At 02:30 on 10 January in Sydney, `check` with
   no `--on` says Yes, for 9 January, to credit that ended that day. If a delivery is already
   entered for the 10th, it refuses to answer.
5. **Should the journal show what a sale takes from other schemes?** Buy 10,000 kg from Guayas, and
   sell 9,000 under ASC. The rows that name BAP show 8,000 kg earned and none used, so an auditor
   who adds them up gets 8,000. The balance has 1,000.
6. **Should `orders` say to buy when the credit in hand would do?** Hold 520 kg peeled from Guayas
   and 1,000 kg whole from Ca Mau, with orders for 520 kg peeled under ASC and then under BAP. It
   says to buy 1,000 kg of BAP. Processing Ca Mau's would fill both, but a turn doesn't look ahead.
7. **Should an answer say when it counts on an earlier order's purchase?** ASC is overdrawn by
   500 kg, and has an order open for 100. A `check` for 1,000 kg of BAP that's due a day later says
   to buy 1,000, and doesn't mention the debt. If the ASC order slips and we buy from Guayas, we're
   600 kg short.
8. **Should an overlap use the older certificate's volume first?** A certificate for 2026 and its
   renewal from July each approve 1,000 kg. A harvest of 1,000 kg in August uses up the renewal, so
   one in February 2027 earns nothing, and the first certificate is never used.
9. **Should a withdrawal count credit that we held at the time of the sale?** Buy 1,000 kg from
   Krishna and then 1,000 from Guayas, and sell 1,000 under BAP in February. If Krishna is withdrawn
   in September, BAP is overdrawn by 1,000 kg, though Guayas's BAP credit expired unused.
