// What a processor has bought and sold, in the terms that the ledger's claims use. It exists only
// in proofs, and costs nothing at run time.
import ./events { Delivery }
import ./papers { Papers, Period }
import ./stock { Lot, credit_in }
import ./weights { Yield, exact }

// A delivery, its form's yield, and the credit that it earned.
pub spec data Receipt { delivery: Delivery, yield: Yield, lots: [Lot] }

// Whether it earned no more than it weighs, and only under certificates that cover its harvest.
pub spec fn Receipt.is_backed_by(self, papers: Papers) -> Bool {
  credit_in(@lots, none) <= @delivery.kg and every lot in @lots {
    lot.origin.farm == @delivery.farm
      and lot.origin.harvested == @delivery.harvested
      and every label in lot.labels {
        papers.covers(@delivery.farm, label.scheme, @delivery.harvested)
      }
  }
}

pub spec data Trade { receipts: [Receipt] }

// What a farm's harvests in `period` have earned under a scheme, as exact whole shrimp.
pub spec fn Trade.earned_from(self, farm: Text, scheme: Text, period: Period) -> Int {
  @receipts.sum(receipt => {
    if receipt.delivery.farm == farm and period.has(receipt.delivery.harvested) {
      exact(credit_in(receipt.lots, scheme), receipt.yield)
    } else {
      0
    }
  })
}
