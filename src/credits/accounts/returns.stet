// A return undoes some of a sale. The top of debts.stet shows the links that it follows.
part of accounts

// Undoes `kg` of a sale: first what it still owes for, then its credit from the last that it used,
// and then the part whose debt has been repaid. Returns the lots that are credit again.
pub fn Accounts.undo_sale(
  edit self,
  id: Str,
  scheme: Str,
  form: Form,
  cover: Cover,
  kg: Weight,
  yields: YieldTable,
) -> List<Lot> {
  claim @undoes(old self, scheme, exact(kg, form.yield), yields)

  // The credit that its scheme gains and the debt that it cancels are together no more than the
  // weight is worth, apart from what rounding had added.
  spec own = Scope.of([scheme])
  claim @stocked_in(own, yields)
      - (old self).stocked_in(own, yields)
      + (old self).owed_under([scheme])
      - @owed_under([scheme])
    <= exact(kg, form.yield) + (old @debts).rounding([scheme]) - @debts.rounding([scheme])

  claim every other: Text {
    result.any(lot => lot.serves(other)) or @stays_settled(old self, other, yields)
  }

  cause = Cause { date: @today, event: id }
  var lots = List<Lot>(), left: Amount = kg
  if cover.deficit is some(deficit) {
    unpaid = min(left, @debts.deficits[deficit].unpaid_kg())
    lots += @undo_uncovered(cause, scheme, form, deficit, unpaid, yields)
    left -= unpaid
  }

  for use in reverse cover.uses {
    invariant @undoes(old self, scheme, exact(kg - left, form.yield), yields)
    invariant @gains_only(old self, lots)

    if left == 0 { break }
    part = min(left, @uses.left_of(use))
    lots += @undo_covered(cause, scheme, form, use, part, yields)
    left -= part
  }

  if left > 0 {
    deficit = cover.deficit else panic("the rest of the sale had no credit")
    lots += @undo_uncovered(cause, scheme, form, deficit, left, yields)
  }

  lots
}

// Undoes `kg` of one of a sale's uses. Returns that credit, and if it was recalled, the credit that
// had repaid it.
fn Accounts.undo_covered(
  edit self,
  cause: Cause,
  scheme: Str,
  form: Form,
  use: UseId,
  kg: Amount,
  yields: YieldTable,
) -> List<Lot> {
  claim @undoes(old self, scheme, exact(kg, form.yield), yields) and @gains_only(old self, result)

  if kg == 0 { return [] }

  Restored { lot, deficit, .. } = @restore(scheme, use, kg, form.yield, yields)
  if lot.labels.is_empty() {
    @journal.push(cause.use_entry(:returned_bare, scheme, form.name, lot))
  } else {
    @journal.push(cause.entry(:returned, form.name, lot))
  }

  some(id) = deficit else return [lot]
  freed = @cancel_debt(cause, scheme, SaleDebtId { deficit: id }, kg, form.yield)
  [lot] + @undo_repayments(cause, scheme, freed, yields)
}

// Undoes `kg` of what a sale had no credit for, and returns the credit that had repaid it.
fn Accounts.undo_uncovered(
  edit self,
  cause: Cause,
  scheme: Str,
  form: Form,
  deficit: DeficitId,
  kg: Amount,
  yields: YieldTable,
) -> List<Lot> {
  claim @undoes(old self, scheme, exact(kg, form.yield), yields) and @gains_only(old self, result)

  if kg == 0 { return [] }

  @journal.push(cause.bare_entry(:returned_bare, scheme, form.name, kg))
  freed = @cancel_debt(cause, scheme, SaleDebtId { deficit }, kg, form.yield)
  @undo_repayments(cause, scheme, freed, yields)
}

// Cancels whatever is still owed for `kg` of a deficit, and returns the shares that repaid the
// rest.
fn Accounts.cancel_debt(
  edit self,
  cause: Cause,
  scheme: Str,
  debt: SaleDebtId,
  kg: Amount,
  yield: Yield,
) -> List<Share> {
  require @debts.deficits[debt.deficit].scheme == scheme,
    @debts.deficits[debt.deficit].yield == yield
  claim every yields: YieldTable {
    @undoes(old self, scheme, exact(kg, yield) - weight_of(result), yields)
  }

  Relief { canceled_kg, freed } = @debts.relieve(debt, kg)
  if canceled_kg > 0 {
    @journal.push(cause.bare_entry(:canceled, scheme, whole, canceled_kg))
  }

  freed
}

// Gives back these shares in order. One that was withdrawn made a debt, whose repayments come next.
// That can go on for as long as the history, so this keeps a stack and doesn't recurse.
fn Accounts.undo_repayments(
  edit self,
  cause: Cause,
  scheme: Str,
  shares: [Share],
  yields: YieldTable,
) -> List<Lot> {
  claim @undoes(old self, scheme, weight_of(shares), yields) and @gains_only(old self, result)

  var lots = List<Lot>(), waiting = shares.reversed()
  loop {
    invariant @undoes(old self, scheme, weight_of(shares) - weight_of(waiting), yields)
    invariant @gains_only(old self, lots)

    share = waiting.pop() else return lots
    Restored { form, lot, deficit } = @restore(scheme, share.use, share.kg, share.yield, yields)
    if not lot.labels.is_empty() { @journal.push(cause.entry(:undone, form, lot)) }
    lots.push(lot)
    if deficit is some(id) {
      debt = SaleDebtId { deficit: id, at: share.at }
      waiting += @cancel_debt(cause, scheme, debt, share.kg, share.yield).reversed()
    }
  }
}

// Used credit that has come back. If it had been recalled, its deficit has yet to be relieved.
data Restored { form: Text, lot: Lot, deficit: DeficitId? }

// Puts `kg` of a use back in stock, without the labels that have expired or been withdrawn.
fn Accounts.restore(
  edit self,
  scheme: Str,
  id: UseId,
  kg: Amount,
  yield: Yield,
  yields: YieldTable,
) -> Restored {
  claim @undoes(old self, scheme, if result.deficit is none { exact(kg, yield) } else { 0 }, yields)
  claim @gains_only(old self, [result.lot])

  use = @uses.release(id, kg)
  if use.scheme != scheme or use.yield != yield or yields.forms[use.form].yield != use.yield {
    panic("a use has its sale's scheme, and its form's yield")
  }

  lot = Lot { ..use.lot, labels: use.lot.labels.filter(label => label.last_day >= @today) }
  prove every scope: Scope {
    exact(scope.credit_in([lot]), use.yield) <= use.credit_in(scope)
  }

  prove exact(Scope.of([scheme]).credit_in([lot]), use.yield) <= use.backing([scheme])
  @store(use.form, [lot])
  deficit: DeficitId? = if use.stands() { none } else { use.deficit else panic("it was recalled") }
  Restored { form: use.form, lot, deficit }
}
