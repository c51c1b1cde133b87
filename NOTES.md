# Notes

## Open questions
SPEC.md is a short brief, so these are decisions that the owner may want to change.

- **Which credit does a sale use?** Credit with the fewest schemes goes first, and then the oldest.
  That saves doubly certified credit for the other scheme, but can let it expire while newer credit
  is used. The choice is made at the sale and never revisited, so it can understate what the best
  choice in hindsight would have left, but never overstate it.
- **When does a lifetime start?** On the day of the delivery, not of the harvest.
- **What if the history holds a sale that had too little credit, or credit is withdrawn after it
  was sold?** The sale happened, so it's recorded, and the difference is owed. Other credit under
  that scheme repays it, in any form, as soon as there is some. A stricter scheme may not allow that.
- **Whose harvest counts toward an approved volume?** Only this processor's deliveries are known.
  If a farm has other buyers, staff have to enter this processor's share as the approved volume.
- **May a product weigh more than what it's made from?** No. Weights are of shrimp alone, without
  glaze, brine or breading, so that added weight never becomes credit.

## Rules that must always hold
1. We never sell more under a claim than we bought under it without being told. Whatever goes over
   is owed, and nothing more may be sold under that claim until it's repaid.
2. A farm earns us credit only for shrimp harvested while it was certified, and only up to its
   approved volume.
3. A kilogram that's certified under two schemes is sold under just one.
4. Converting between forms never creates credit, however the weights are split or rounded.
5. Credit that has expired or been withdrawn never backs a sale, and processing doesn't renew it.
6. If we're told that an order can carry the claim, it can. If we're told to buy more, that amount
   is enough.
7. A record that's refused changes nothing.
