// A processor's ledger. It's given the schemes, forms, certificates and orders, and then each event
// in turn.
part proofs/ledger

import time { Date }
import ./accounts { Accounts, Cover }
import ./bookings { Booking, OrderBook }
import ./events { Delivery, Event, Return, Run, Sale }
import ./farms { Certificate, Withdrawal }
import ./forms { Form, YieldTable }
import ./papers { Papers, Period, lies_within }
import ./problem { Problem }
import ./register { Register }
import ./schemes { Scheme }
import ./scopes { Scope }
import ./shipments { Shipments }
import ./stock { Origin, credit_in }
import ./trade { Invoice, Receipt, Refund, Trade }
import ./weights { Amount, Kg, Weight, exact, needed_for, whole_yield }

// Every total in a ledger is bounded by its turnover, so this limit keeps them all from
// overflowing.
const max_turnover_kg: Kg = 1_000_000_000_000_000

pub type Ledger {
  pub readonly yields: YieldTable = YieldTable.new(),
  pub readonly register: Register = Register.new(),
  pub readonly accounts: Accounts = Accounts.new(),
  pub readonly book: OrderBook = OrderBook.new(),
  // The date of the latest run or labeled sale, even if it moved no credit.
  pub readonly last_run_or_sale: Date? = none,
  shipments: Shipments = Shipments.new(),
  delivery_ids: Set<Text> = Set(),
  turnover_kg: Kg = 0,  // All that's been delivered or sold, as whole shrimp.
  pub readonly trade: ProofOnly<Trade> =
    proof_only(Trade { receipts: [], runs: [], invoices: [], refunds: [] }),
}
  // Whatever hasn't come back of a labeled sale is answered by credit that was spent and still
  // stands, or else by a debt. Nothing more is spent or owed, apart from rounding.
  claim every schemes: List<Text> { @trade.sold_under(schemes) == @accounts.backing(schemes) }

  // All the credit that's held or spent was earned, and no notice has withdrawn it.
  claim every scope: Scope {
    @accounts.credited(scope, @yields) <= @trade.earned_in(scope.without(@register.papers.notices))
  }

  claim @accounts.has_only_forms_of(@yields)

  // While anything is owed under a scheme, there's no credit to sell under it.
  claim every scheme: Text { @accounts.is_settled(scheme, @yields) }

  // No delivery earned more than it weighs, or under a scheme with no certificate for its harvest.
  claim every receipt in @trade.receipts { receipt.is_backed_by(@register.papers) }

  // All that a farm's harvests in any period have earned was counted toward its certificates for
  // that period, and so is within their approved volume.
  claim every farm: Text, scheme: Text, period: Period {
    @trade.earned_from(farm, scheme, period)
      <= exact(@register.used_kg(farm, scheme, period), whole_yield)
  }

  // The shipments are sales that were recorded, and have every return counted against them.
  claim every id: Text {
    @shipments.returned_of(id) == @trade.returned_of(id)
      and if @shipments.sale_of(id) is some(sale) {
        @trade.invoices.any(invoice => invoice.sale == sale)
      } else {
        true
      }
  }

  claim every refund in @trade.refunds {
    @shipments.sale_of(refund.returned.sale) == refund.invoice.sale
  }

  // That one date is enough to tell whether today, or any later day, has a run or a labeled sale.
  claim (@last_run_or_sale else @accounts.today) <= @accounts.today
  claim every date: Date {
    date < @accounts.today or @trade.has_run_or_labeled_sale(date) == (@last_run_or_sale == date)
  }

// Under any set of schemes, what's been sold and what may still be sold were bought, or are owed. A
// kilogram that's under several of them is bought only once, so it can't be sold under two.
pub proof fn nothing_is_oversold(ledger: Ledger, schemes: List<Text>) {
  spec (trade, papers) = (ledger.trade, ledger.register.papers)
  spec earned = trade.earned_in(Scope.of(schemes).without(papers.notices))
  claim trade.sold_under(schemes) + ledger.accounts.stocked_in(Scope.of(schemes), ledger.yields)
    <= earned + ledger.accounts.owed_under(schemes)
  claim earned <= trade.bought_under(schemes, papers)

  // The sales are backed by spent credit or debt.
  prove trade.sold_under(schemes) <= ledger.accounts.backing(schemes)

  // What's spent or held was earned.
  prove ledger.accounts.credited(Scope.of(schemes), ledger.yields) <= earned

  prove every receipt in trade.receipts {
    exact(Scope.of(schemes).without(papers.notices).credit_in(receipt.lots), receipt.yield)
      <= receipt.bought_under(schemes, papers)
  } by {
    earned_was_bought(receipt, schemes, papers)
  }
}

// A sale's returns never add up to more than it weighed.
pub proof fn returns_fit_their_sales(ledger: Ledger) {
  claim every refund in ledger.trade.refunds {
    ledger.trade.returned_of(refund.returned.sale) <= refund.invoice.sale.kg
  }
}

// For one scheme, that's the debt that the ledger reports.
pub proof fn the_debt_is_reported(ledger: Ledger, scheme: Text) {
  claim ledger.accounts.owed_under([scheme]) == exact(ledger.accounts.owed(scheme), whole_yield)
}

// A farm's harvests in any period earn no more than its certificates for that period approve.
pub proof fn volumes_are_never_exceeded(ledger: Ledger, farm: Text, scheme: Text, period: Period) {
  claim ledger.trade.earned_from(farm, scheme, period)
    <= exact(ledger.register.papers.approved_kg(farm, scheme, period), whole_yield)
}

// Certificates that lie within another bring nothing. Unless a renewal overlaps it, the harvests in
// a certificate's period earn no more than its own volume.
pub proof fn nesting_brings_no_volume(ledger: Ledger, certificate: Certificate) {
  spec (farm, scheme) = (certificate.farm, certificate.scheme)
  spec period = Period { first_day: certificate.first_day, last_day: certificate.last_day }

  require ledger.register.papers.certificates.has(certificate)
  require every other in ledger.register.papers.certificates {
    if other.farm == farm and other.scheme == scheme and period.meets(other) {
      lies_within(other, certificate)
    }
  }

  claim ledger.trade.earned_from(farm, scheme, period)
    <= exact(certificate.approved_kg, whole_yield)
}

pub fn Ledger.new() -> Ledger { Ledger {} }

pub fn Ledger.add_scheme(edit self, scheme: Scheme) {
  claim if fails { identical(self, old self) }

  @register.add_scheme(scheme)
}

pub fn Ledger.add_form(edit self, form: Form) {
  claim if fails { identical(self, old self) }

  @yields.add(form)
}

// A certificate counts for the deliveries that are recorded after it. It's refused if it lies
// within another of its farm and scheme, or another lies within it, or if its farm differs from
// another's only in its capitals.
pub fn Ledger.add_certificate(edit self, certificate: Certificate) {
  claim succeeds
    == ((old @register).schemes.has(certificate.scheme)
      and not (old @register).papers.respells(certificate.farm)
      and not (old @register).papers.nests_with(certificate))
  claim if fails { identical(self, old self) }
  claim if succeeds {
    @register.papers.certificates == (old @register).papers.certificates + [certificate]
  }

  @register.certify(certificate)
}

// An order has to be added before any sale that names it. It changes no credit.
pub fn Ledger.add_order(edit self, booking: Booking) {
  claim succeeds
    == (@register.schemes.has(booking.scheme)
      and @yields.forms.has(booking.form)
      and not (old @book).bookings.has(booking.id))
  claim if fails { identical(self, old self) }
  claim identical(@accounts, old @accounts)

  @register.require_scheme(booking.scheme)
  _ = @yields.form(booking.form)
  @book.add(booking)
}

// Records an event, which can't be dated before the last one. A sale is recorded even if it has too
// little credit, since it has already happened.
pub fn Ledger.record(edit self, event: Event) {
  claim if fails { identical(self, old self) }

  // The ledger's own claims are about just the events that it was given.
  claim if succeeds { @register.papers == (old @register).papers.after(event) }
  claim if succeeds { @trade.follows(old @trade, event, @yields) }
  claim if succeeds {
    every other: Event {
      @times_recorded(other)
        == (old self).times_recorded(other) + if other == event { 1 } else { 0 }
    }
  }

  // A delivery earns nothing under a scheme that has already withdrawn its harvest.
  claim if succeeds and event is :delivery(delivery) and @trade.receipts.last() is some(receipt) {
    every lot in receipt.lots {
      every label in lot.labels {
        @register.papers.certifies(delivery.farm, label.scheme, delivery.harvested)
      }
    }
  }

  // An event only tries to repay the schemes that it affects, so a debt that's never repaid adds no
  // work to other schemes' records.
  spec papers = (old @register).papers
  claim before Accounts.settle(_, _, settled, _) { affects(event, settled, papers) }

  @require_current(event.date())
  match event {
    :withdrawal(notice) => @withdraw(notice)
    :returned(returned) => @receive_return(returned)
    :delivery(delivery) => @deliver(delivery)
    :run(run) => @process(run)
    :sale(sale) => @sell(sale)
  }
}

// Whether an event could add to a scheme's debt, or bring credit to repay it.
spec fn affects(event: Event, scheme: Text, papers: Papers) -> Bool {
  match event {
    :withdrawal(notice) => notice.scheme == scheme
    :returned(_) => true  // It depends on the credit that its sale took, which isn't known here.
    :delivery(delivery) => papers.certifies(delivery.farm, scheme, delivery.harvested)
    :run(_) => false
    :sale(sale) => sale.scheme == scheme
  }
}

pub spec fn Ledger.times_recorded(self, event: Event) -> Int {
  match event {
    :withdrawal(notice) => @register.papers.notices.count_of(notice)
    :returned(returned) => @trade.refunds.count(refund => refund.returned == returned)
    :delivery(delivery) => @trade.receipts.count(receipt => receipt.delivery == delivery)
    :run(run) => @trade.runs.count_of(run)
    :sale(sale) => @trade.invoices.count(invoice => invoice.sale == sale)
  }
}

// Moves on to a day with no events, so that the journal shows what has expired by then.
pub fn Ledger.advance(edit self, date: Date) {
  claim if fails { identical(self, old self) }

  @require_current(date)
  @accounts.advance(date)
}

pub fn Ledger.require_current(self, date: Date) {
  if date < @accounts.today { fail Problem.out_of_order(date, @accounts.today) }
}

// The credit that's held in one form under one scheme, as of the last event.
pub fn Ledger.credit(self, scheme: Str, form: Str) -> Amount {
  @register.require_scheme(scheme)
  stock = @accounts.stocks.get(@yields.form(form).name) else return 0
  stock.credit(scheme)
}

// What has to be repaid before anything more is sold under a scheme, as whole shrimp.
pub fn Ledger.owed(self, scheme: Str) -> Amount {
  @register.require_scheme(scheme)
  @accounts.owed(scheme)
}

// Each of the functions below makes all of its checks before it changes anything.

fn Ledger.withdraw(edit self, notice: Withdrawal) {
  @register.withdraw(notice)

  @accounts.advance(notice.date)
  @accounts.withdraw(notice)
  prove every scope: Scope {
    scope.without([notice]).without((old @register).papers.notices)
      == scope.without(@register.papers.notices)
  }

  @accounts.settle(notice.id, notice.scheme, @yields)
}

fn Ledger.receive_return(edit self, returned: Return) {
  // Whatever credit comes back is no longer spent, and has no later day or other scheme than it
  // had.
  claim every scope: Scope {
    @accounts.credited(scope, @yields) <= (old @accounts).credited(scope, @yields)
  }

  // None comes back from a sale with no scheme.
  claim if succeeds and @shipments.sale_of(returned.sale) is some(sale) and sale.scheme is none {
    every form: Text, scheme: Text {
      @accounts.held(form, scheme) == (old @accounts).held_on(form, scheme, returned.date)
    }
  }

  @shipments.count_return(returned)
  shipment = @shipments.by_id[returned.sale]
  form = @yields.forms[shipment.sale.form]

  @accounts.advance(returned.date)
  if shipment.sale.scheme is some(scheme) {
    lots = @accounts.undo_sale(returned.id, scheme, form, shipment.cover, returned.kg, @yields)
    prove every scope: Scope {
      @accounts.credited(scope, @yields) <= (old @accounts).credited(scope, @yields)
    }

    prove every other: Text {
      lots.any(lot => lot.serves(other)) or @accounts.is_settled(other, @yields)
    }

    @accounts.settle_all(returned.id, @register.schemes_of(lots), @yields)
  }

  prove every scope: Scope {
    @accounts.credited(scope, @yields) <= (old @accounts).credited(scope, @yields)
  }

  prove every other: Text { @accounts.is_settled(other, @yields) }
  spec refund = Refund { returned, invoice: Invoice { sale: shipment.sale, yield: form.yield } }
  prove every schemes: List<Text> {
    @accounts.backing(schemes)
      == (old @accounts).backing(schemes) - refund.invoice.under(schemes, returned.kg)
  }

  @trade = proof_only(Trade { ..@trade, refunds: @trade.refunds + [refund] })
  prove every schemes: List<Text> {
    @trade.sold_under(schemes)
      == (old @trade).sold_under(schemes) - refund.invoice.under(schemes, returned.kg)
  }
}

fn Ledger.deliver(edit self, delivery: Delivery) {
  form = @yields.form(delivery.form)
  if @delivery_ids.has(delivery.id) { fail Problem.duplicate_delivery(delivery.id) }
  @turnover_kg = @turnover_with(delivery.kg, form)

  origin = Origin {
    number: @delivery_ids.size,
    delivery: delivery.id,
    farm: delivery.farm,
    harvested: delivery.harvested,
  }

  @delivery_ids.add(delivery.id)
  @accounts.advance(delivery.date)
  earnings = @register.admit(origin, delivery.date, delivery.kg, form.yield)
  @accounts.earn(delivery.id, form, earnings)
  @accounts.settle_all(delivery.id, @register.schemes_of(earnings.lots), @yields)

  prove every scope: Scope {
    scope.without(@register.papers.notices).credit_in(earnings.lots)
      == scope.credit_in(earnings.lots)
  }

  spec receipt = Receipt { delivery, yield: form.yield, lots: earnings.lots }
  @trade = proof_only(Trade { ..@trade, receipts: @trade.receipts + [receipt] })

  // What the delivery earned is covered by the volume that it used up.
  prove every farm: Text, scheme: Text, period: Period {
    @trade.earned_from(farm, scheme, period) - (old @trade).earned_from(farm, scheme, period)
      <= exact(@register.used_since(old @register, farm, scheme, period), whole_yield)
  }
}

fn Ledger.process(edit self, run: Run) {
  (from, to) = (@yields.form(run.from), @yields.form(run.to))
  if not to.made_from.has(from.name) { fail Problem.not_made_from(to.name, from.name) }
  if run.scheme is some(scheme) { @register.require_scheme(scheme) }

  @accounts.advance(run.date)
  @accounts.process(run, from, to)
  @last_run_or_sale = run.date
  @trade = proof_only(Trade { ..@trade, runs: @trade.runs + [run] })
}

fn Ledger.sell(edit self, sale: Sale) {
  // A sale uses the credit that lasts until its date, and adds to the debt only if that's too
  // little.
  claim if succeeds and sale.scheme is some(scheme) {
    credit = (old @accounts).held_on(sale.form, scheme, sale.date)
    @accounts.held(sale.form, scheme) == max(credit - sale.kg, 0)
      and (sale.kg > credit or @accounts.owed(scheme) <= (old @accounts).owed(scheme))
  }

  form = @yields.form(sale.form)
  if sale.scheme is some(scheme) { @register.require_scheme(scheme) }
  turnover_kg = @turnover_with(sale.kg, form)
  @book.ship(sale)
  @turnover_kg = turnover_kg

  @accounts.advance(sale.date)
  var cover = Cover {}
  if sale.scheme is some(scheme) {
    cover = @accounts.sell(sale.id, scheme, form, sale.kg)
    @accounts.settle(sale.id, scheme, @yields)
    @last_run_or_sale = sale.date
  }

  @shipments.add(sale, cover)
  spec invoice = Invoice { sale, yield: form.yield }
  @trade = proof_only(Trade { ..@trade, invoices: @trade.invoices + [invoice] })
}

fn Ledger.turnover_with(self, kg: Weight, form: Form) -> Kg {
  turnover = @turnover_kg + needed_for(kg, form.yield, whole_yield)
  if turnover > max_turnover_kg { fail Problem.too_much_shrimp }
  turnover
}
