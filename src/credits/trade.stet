// What a processor has bought, processed, sold and taken back, in the terms that the ledger's
// claims use. It exists only in proofs, and costs nothing at run time.
import time { Date }
import ./events { Delivery, Event, Return, Run, Sale }
import ./forms { YieldTable }
import ./papers { Papers, Period }
import ./scopes { Scope }
import ./stock { Lot, credit_in }
import ./weights { Kg, Yield, exact }

// A delivery, its form's yield, and the credit that it earned.
pub spec data Receipt { delivery: Delivery, yield: Yield, lots: [Lot] }

// Whether it earned no more than it weighs, and only under certificates that cover its harvest.
pub spec fn Receipt.is_backed_by(self, papers: Papers) -> Bool {
  credit_in(@lots, none) <= @delivery.kg and every lot in @lots {
    lot.origin.farm == @delivery.farm
      and lot.origin.harvested == @delivery.harvested
      and every label in lot.labels {
        papers.covers(@delivery.farm, label.scheme, @delivery.harvested)
      }
  }
}

// A sale, and its form's yield.
pub spec data Invoice { sale: Sale, yield: Yield }

// A return, and the invoice for its sale.
pub spec data Refund { returned: Return, invoice: Invoice }

// Its totals are all in exact whole shrimp.
pub spec data Trade { receipts: [Receipt], runs: [Run], invoices: [Invoice], refunds: [Refund] }

// Whether this is `earlier` with just that event added, at the table's yield for its form.
pub spec fn Trade.follows(self, earlier: Trade, event: Event, yields: YieldTable) -> Bool {
  match event {
    :delivery(delivery) => @receipts.last() is some(last)
      and self == Trade {
        ..earlier,
        receipts: earlier.receipts
          + [Receipt { delivery, yield: yields.yield_of(delivery.form), lots: last.lots }],
      }
    :sale(sale) => self == Trade {
      ..earlier,
      invoices: earlier.invoices + [Invoice { sale, yield: yields.yield_of(sale.form) }],
    }
    :returned(returned) => @refunds.last() is some(last)
      and self == Trade { ..earlier, refunds: earlier.refunds + [last] }
      and last.returned == returned
      and last.invoice.sale.id == returned.sale
      and last.invoice.sale.date < returned.date
      and earlier.invoices.any(invoice => invoice.sale == last.invoice.sale)
      and last.invoice.yield == yields.yield_of(last.invoice.sale.form)
    :run(run) => self == Trade { ..earlier, runs: earlier.runs + [run] }
    :withdrawal(_) => self == earlier
  }
}

pub spec fn Trade.has_run_or_labeled_sale(self, date: Date) -> Bool {
  @runs.any(run => run.date == date)
    or @invoices.any(invoice => invoice.sale.date == date and invoice.sale.scheme is not none)
}

// What's been sold under any of `schemes`, less what's been returned of it.
pub spec fn Trade.sold_under(self, schemes: [Text]) -> Int {
  @invoices.sum(invoice => invoice.under(schemes, invoice.sale.kg))
    - @refunds.sum(refund => refund.invoice.under(schemes, refund.returned.kg))
}

// All that's been returned of the sale with this id.
pub spec fn Trade.returned_of(self, id: Text) -> Kg {
  @refunds.sum(refund => if refund.returned.sale == id { refund.returned.kg } else { 0 })
}

// What `kg` of this sale counts for under `schemes`.
pub spec fn Invoice.under(self, schemes: [Text], kg: Kg) -> Int {
  if @sale.scheme is some(scheme) and schemes.has(scheme) { exact(kg, @yield) } else { 0 }
}

// The deliveries that are still certified under any of `schemes`, each counted once.
pub spec fn Trade.bought_under(self, schemes: [Text], papers: Papers) -> Int {
  @receipts.sum(receipt => receipt.bought_under(schemes, papers))
}

pub spec fn Receipt.bought_under(self, schemes: [Text], papers: Papers) -> Int {
  is_certified = any scheme in schemes {
    papers.certifies(@delivery.farm, scheme, @delivery.harvested)
  }

  if is_certified { exact(@delivery.kg, @yield) } else { 0 }
}

pub spec fn Trade.earned_in(self, scope: Scope) -> Int {
  @receipts.sum(receipt => exact(scope.credit_in(receipt.lots), receipt.yield))
}

// What a farm's harvests in `period` have earned under a scheme.
pub spec fn Trade.earned_from(self, farm: Text, scheme: Text, period: Period) -> Int {
  @receipts.sum(receipt => {
    if receipt.delivery.farm == farm and period.has(receipt.delivery.harvested) {
      exact(credit_in(receipt.lots, scheme), receipt.yield)
    } else {
      0
    }
  })
}
