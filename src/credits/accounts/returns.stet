// A return undoes some of a sale. The top of debts.stet shows the links that it follows.
part of accounts

// Whether all that's happened since `earlier` is that a scheme's sales need less backing, by
// `weight` in exact whole shrimp. No credit has appeared that wasn't spent, and no debt has grown.
pub spec fn Accounts.undoes(
  self,
  earlier: Accounts,
  scheme: Text,
  weight: Int,
  yields: YieldTable,
) -> Bool {
  @adds_no_credit(earlier, yields)
    and (every schemes: List<Text> {
      @backing(schemes) == earlier.backing(schemes) - if schemes.has(scheme) { weight } else { 0 }
    })
    and (every other: Text { @owed(other) <= earlier.owed(other) })
    and @held_or_used(scheme, yields) <= earlier.held_or_used(scheme, yields)
}

// A scheme's credit that's held, or was used under it and still stands, as exact whole shrimp.
spec fn Accounts.held_or_used(self, scheme: Text, yields: YieldTable) -> Int {
  @stocked_in(Scope.of([scheme]), yields) + @uses.backing([scheme])
}

// Whether only the schemes of these lots have gained credit since `earlier`.
spec fn Accounts.gains_only(self, earlier: Accounts, lots: [Lot]) -> Bool {
  every name: Text, other: Text {
    credit_in(lots, other) > 0 or @held(name, other) == earlier.held(name, other)
  }
}

// Undoes `kg` of a sale: first what it still owes for, then its credit from the last that it used,
// and then the part whose debt has been repaid. Returns the lots that are credit again.
pub fn Accounts.take_back(
  edit self,
  id: Str,
  scheme: Str,
  form: Form,
  cover: Cover,
  kg: Weight,
  yields: YieldTable,
) -> List<Lot> {
  claim @undoes(old self, scheme, exact(kg, form.yield), yields)

  // The credit that its scheme gains and the debt that it cancels are together no more than the
  // weight is worth, apart from what rounding had added.
  spec own = Scope.of([scheme])
  claim @stocked_in(own, yields)
      - (old self).stocked_in(own, yields)
      + (old self).owed_under([scheme])
      - @owed_under([scheme])
    <= exact(kg, form.yield) + (old @debts).rounding([scheme]) - @debts.rounding([scheme])

  claim every other: Text {
    result.any(lot => lot.serves(other)) or @stays_settled(old self, other, yields)
  }

  cause = Cause { date: @today, event: id }
  var lots = List<Lot>(), left: Amount = kg
  if cover.deficit is some(deficit) {
    unpaid = min(left, @debts.deficits[deficit].unpaid_kg())
    lots += @take_back_bare(cause, scheme, form, deficit, unpaid, yields)
    left -= unpaid
  }

  for use in reverse cover.uses {
    invariant @undoes(old self, scheme, exact(kg - left, form.yield), yields)
    invariant @gains_only(old self, lots)

    if left == 0 { break }
    share = Share { use, yield: form.yield, kg: min(left, @uses.left_of(use)) }
    if share.kg == 0 { continue }
    (lot, freed) = @restore(cause, :returned, scheme, share, yields)
    lots.push(lot)
    lots += @undo_repayments(cause, scheme, freed, yields)
    left -= share.kg
  }

  if left > 0 {
    deficit = cover.deficit else panic("the rest of the sale had no credit")
    lots += @take_back_bare(cause, scheme, form, deficit, left, yields)
  }

  lots
}

// Undoes `kg` of what a sale had no credit for, and returns the credit that had repaid it.
fn Accounts.take_back_bare(
  edit self,
  cause: Cause,
  scheme: Str,
  form: Form,
  deficit: DeficitId,
  kg: Amount,
  yields: YieldTable,
) -> List<Lot> {
  claim @undoes(old self, scheme, exact(kg, form.yield), yields) and @gains_only(old self, result)

  if kg == 0 { return [] }

  @journal.push(cause.bare_entry(:returned_bare, scheme, form.name, kg))
  freed = @cancel(cause, scheme, SaleDebtId { deficit }, kg, form.yield)
  @undo_repayments(cause, scheme, freed, yields)
}

// Cancels whatever is still owed for `kg` of a deficit, and returns the shares that repaid the
// rest.
fn Accounts.cancel(
  edit self,
  cause: Cause,
  scheme: Str,
  debt: SaleDebtId,
  kg: Amount,
  yield: Yield,
) -> List<Share> {
  require @debts.deficits[debt.deficit].scheme == scheme,
    @debts.deficits[debt.deficit].yield == yield
  claim every yields: YieldTable {
    @undoes(old self, scheme, exact(kg, yield) - weight_of(result), yields)
  }

  Relief { canceled_kg, freed } = @debts.relieve(debt, kg)
  if canceled_kg > 0 {
    @journal.push(cause.bare_entry(:canceled, scheme, whole, canceled_kg))
  }

  freed
}

// Gives back these shares in order. One that was withdrawn made a debt, whose repayments come next.
// That can go on for as long as the history, so this keeps a stack and doesn't recurse.
fn Accounts.undo_repayments(
  edit self,
  cause: Cause,
  scheme: Str,
  shares: [Share],
  yields: YieldTable,
) -> List<Lot> {
  claim @undoes(old self, scheme, weight_of(shares), yields) and @gains_only(old self, result)

  var lots = List<Lot>(), waiting = shares.reversed()
  loop {
    invariant @undoes(old self, scheme, weight_of(shares) - weight_of(waiting), yields)
    invariant @gains_only(old self, lots)

    share = waiting.pop() else return lots
    (lot, freed) = @restore(cause, :undone, scheme, share, yields)
    lots.push(lot)
    waiting += freed.reversed()
  }
}

// Gives back a share, without the labels that have expired or been withdrawn. If that made a debt,
// it cancels what's owed, and also returns the shares that repaid the rest.
fn Accounts.restore(
  edit self,
  cause: Cause,
  movement: Movement,
  scheme: Str,
  share: Share,
  yields: YieldTable,
) -> (Lot, List<Share>) {
  claim @undoes(old self, scheme, exact(share.kg, share.yield) - weight_of(result.1), yields)
  claim @gains_only(old self, [result.0])

  use = @uses.take_back(share.use, share.kg)
  if use.scheme != scheme or use.yield != share.yield or yields.forms[use.form].yield != use.yield {
    panic("a use has its share's scheme, and its form's yield")
  }

  lot = Lot { ..use.lot, labels: use.lot.labels.filter(label => label.last_day >= @today) }
  prove every scope: Scope {
    exact(scope.credit_in([lot]), use.yield) <= use.credit_in(scope)
  }

  prove exact(Scope.of([scheme]).credit_in([lot]), use.yield) <= use.backing([scheme])
  @store(use.form, [lot])
  if not lot.labels.is_empty() {
    @journal.push(cause.entry(movement, use.form, lot))
  } else if movement == :returned {
    @journal.push(Entry { ..cause.entry(:returned_bare, use.form, lot), schemes: [scheme] })
  }

  if use.stands() { return (lot, []) }

  debt = SaleDebtId { deficit: use.deficit else panic("it was recalled"), at: share.at }
  (lot, @cancel(cause, scheme, debt, share.kg, share.yield))
}
