// All of a processor's credit on one day, and the journal of how it got there. The ledger checks
// each record before it comes here, so nothing in this module fails.
part accounts/drafts, accounts/terms, proofs/accounts

import time { Date }
import ./conversion { convert, is_short }
import ./events { Run }
import ./farms { Withdrawal }
import ./forms { Form, YieldTable, whole }
import ./journal { Cause, Entry, Movement }
import ./register { Earnings }
import ./repayments { Share, weight_of }
import ./scopes { Scope }
import ./debts { Relief, DeficitId, SaleDebtId, Debts }
import ./uses { UseId, Uses, Use, recalled }
import ./stock { Lot, Stock, all_last, credit_in, made_of_all, made_of_first }
import ./weights {
  Amount, Kg, Weight, Yield, as_whole, exact, is_within, needed_for, repayment, whole_yield,
  within_is_exact, worth,
}

// What a sale drew on, which a return gives back.
pub data Cover {
  uses: List<UseId> = [],      // They're in the order in which the sale used them.
  deficit: DeficitId? = none,  // It has one if it had too little credit.
}

pub type Accounts {
  pub readonly today: Date = Date { year: 0, month: 1, day: 1 },
  pub readonly stocks: Map<Text, Stock> = Map(),  // The key is a form.
  debts: Debts = Debts.new(),
  pub readonly uses: Uses = Uses.new(),
  pub readonly journal: List<Entry> = [],
}
  // No expired credit is ever held, so none can be sold.
  claim every _, stock in @stocks { all_last(stock.lots, @today) }

pub fn Accounts.new() -> Accounts { Accounts {} }

pub fn Accounts.credit_on(self, form: Str, scheme: Str, date: Date) -> Amount {
  claim result == @held_on(form, scheme, date)

  stock = @stocks.get(form) else return 0
  stock.lots.sum(lot => {
    if lot.labels.any(label => label.scheme == scheme and date <= label.last_day) {
      lot.kg
    } else {
      0
    }
  })
}

// A copy of one form's lots, as they'll be on `date` if nothing happens before then.
pub fn Accounts.lots_on(self, form: Str, date: Date) -> List<Lot> {
  claim every scheme: Text { credit_in(result, scheme) == @held_on(form, scheme, date) }

  var stock = @stocks.get(form) else return []
  if date != @today { _ = stock.lose(:expiry(date)) }
  stock.lots
}

// What's been sold under `scheme` with no credit behind it and not yet repaid, as whole shrimp.
pub fn Accounts.owed(self, scheme: Str) -> Amount { @debts.owed(scheme) }

// Moves on to a later day, and expires the credit whose last day has passed.
pub fn Accounts.advance(edit self, date: Date) {
  require date >= @today
  claim @today == date
  claim every form: Text, scheme: Text {
    @held(form, scheme) == (old self).held_on(form, scheme, date)
  }

  // These are the very lots that an answer or a balance for that date was worked out from.
  claim every form: Text { @lots_of(form) == (old self).lots_on(form, date) }
  claim every yields: YieldTable { @conserves(old self, yields) }
  claim every scheme: Text, yields: YieldTable { @stays_settled(old self, scheme, yields) }

  if date == @today { return }

  var expiries = List<Entry>()
  for form, edit stock in @stocks {
    for lot in stock.lose(:expiry(date)) {
      for label in lot.labels {
        expiry = label.last_day.plus_days(1) else panic("its last day is before today")
        cause = Cause { date: expiry, event: none }
        expiries.push(cause.entry(:expired, form, Lot { ..lot, labels: [label] }))
      }
    }
  }

  expiries.sort_by(entry => entry.date)
  @journal.append(expiries)
  @today = date
}

pub fn Accounts.earn(edit self, id: Str, form: Form, earnings: Earnings) {
  proved require all_last(earnings.lots, @today)
  claim every name, _ in @stocks { name == form.name or (old @stocks).has(name) }
  claim every scope: Scope, yields: YieldTable {
    @credited(scope, yields)
      == (old self).credited(scope, yields)
        + exact(scope.credit_in(earnings.lots), yields.yield_of(form.name))
  }

  claim every scheme: Text, yields: YieldTable {
    earnings.lots.any(lot => lot.serves(scheme)) or @stays_settled(old self, scheme, yields)
  }

  cause = Cause { date: @today, event: id }
  @store(form.name, earnings.lots)
  @journal.append(earnings.lots.map(lot => cause.entry(:earned, form.name, lot)))
  for part in earnings.unearned {
    @journal.push(cause.bare_entry(:unearned(part.shortcoming), part.scheme, form.name, part.kg))
  }
}

// Converted credit keeps its origin and its labels, so it expires and is withdrawn as before.
pub fn Accounts.process(edit self, run: Run, from: Form, to: Form) {
  require from.name != to.name

  // No scheme gains more in the new form than it gave up in the old one, and nor do all together.
  claim every scheme: Text? {
    is_within(
      @held(to.name, scheme) - (old self).held(to.name, scheme),
      to.yield,
      (old self).held(from.name, scheme) - @held(from.name, scheme),
      from.yield,
    )
  }

  // Nor does any scope, so a run can't renew credit, or move it out of a withdrawal's reach.
  claim every scope: Scope {
    is_within(
      @held_in(to.name, scope) - (old self).held_in(to.name, scope),
      to.yield,
      (old self).held_in(from.name, scope) - @held_in(from.name, scope),
      from.yield,
    )
  }

  claim every yields: YieldTable {
    if yields.lists(from) and yields.lists(to) { @conserves(old self, yields) }
  }

  // A scheme with no credit in the old form is left as it was.
  claim every scheme: Text, form: Text {
    (old self).held(from.name, scheme) > 0 or @held(form, scheme) == (old self).held(form, scheme)
  }

  // Unless its output is short, the run's scheme gets all that its input makes. Leaving some for a
  // later run loses at most a gram.
  spec input = (old self).lots_of(from.name)
  spec had = (old self).held(to.name, run.scheme)
  spec made = made_of_first(run.input_kg, input, run.scheme, from.yield, to.yield)
  spec drawn = min(run.input_kg, (old self).held(from.name, run.scheme))
  claim if not is_short(run, drawn, made, from, to) and run.scheme is not none {
    @held(to.name, run.scheme) == had + made
      and @held(to.name, run.scheme)
          + made_of_all(@lots_of(from.name), run.scheme, from.yield, to.yield)
        >= had + made_of_all(input, run.scheme, from.yield, to.yield) - 0.001
  }

  // It never makes more credit than came out of it.
  claim if run.output_kg is some(output) {
    @held(to.name, none) - (old self).held(to.name, none) <= output
  }

  parts = @draw(from.name, run.scheme, run.input_kg)
  prove credit_in(parts, none) == drawn and made_of_all(parts, none, from.yield, to.yield) == made
  products = convert(parts, run, from, to)
  prove every scope: Scope {
    exact(scope.credit_in(products), to.yield) <= exact(scope.credit_in(parts), from.yield)
  } by {
    within_is_exact(scope.credit_in(products), to.yield, scope.credit_in(parts), from.yield)
  }

  @store(to.name, products)
  prove every scheme: Text? {
    (old self).held(from.name, scheme) - @held(from.name, scheme) == credit_in(parts, scheme)
      and @held(to.name, scheme) - (old self).held(to.name, scheme) <= credit_in(products, scheme)
  }

  cause = Cause { date: @today, event: run.id }
  @journal.append(parts.map(part => cause.entry(:processed, from.name, part)))
  @journal.append(products.map(product => cause.entry(:produced, to.name, product)))
}

pub fn Accounts.sell(edit self, id: Str, scheme: Str, form: Form, kg: Weight) -> Cover {
  // A sale uses all the credit that it can. The rest is owed in full, and nothing else is.
  spec covered = min(kg, (old self).held(form.name, scheme))
  claim @held(form.name, scheme) == (old self).held(form.name, scheme) - covered
  claim @owed(scheme) == (old self).owed(scheme) + as_whole(kg - covered, form.yield)
  claim every other: Text { other == scheme or @owed(other) == (old self).owed(other) }
  claim every schemes: List<Text> {
    @backing(schemes)
      == (old self).backing(schemes) + if schemes.has(scheme) { exact(kg, form.yield) } else { 0 }
  }

  claim every yields: YieldTable {
    if yields.lists(form) { @adds_no_credit(old self, yields) }
  }

  claim every other: Text, yields: YieldTable {
    other == scheme or @stays_settled(old self, other, yields)
  }

  // The kilograms that it uses are gone from the stock that all schemes share.
  claim @held(form.name, none) == (old self).held(form.name, none) - covered

  cause = Cause { date: @today, event: id }
  Spent { kg: covered_kg, uses } = @spend(cause, :sold, scheme, form, kg)
  uncovered = kg - covered_kg
  if uncovered == 0 { return Cover { uses } }

  @journal.push(cause.bare_entry(:oversold, scheme, form.name, uncovered))
  Cover { uses, deficit: @debts.add(scheme, form.yield, uncovered) }
}

// Whether all that's happened since `earlier` is that a scheme's sales need less backing, by
// `weight` in exact whole shrimp. No credit has appeared that wasn't spent, and no debt has grown.
pub spec fn Accounts.undoes(
  self,
  earlier: Accounts,
  scheme: Text,
  weight: Int,
  yields: YieldTable,
) -> Bool {
  @adds_no_credit(earlier, yields)
    and (every schemes: List<Text> {
      @backing(schemes) == earlier.backing(schemes) - if schemes.has(scheme) { weight } else { 0 }
    })
    and (every other: Text { @owed(other) <= earlier.owed(other) })
    and @held_or_used(scheme, yields) <= earlier.held_or_used(scheme, yields)
}

// A scheme's credit that's held, or was used under it and still stands, as exact whole shrimp.
spec fn Accounts.held_or_used(self, scheme: Text, yields: YieldTable) -> Int {
  @stocked_in(Scope.of([scheme]), yields) + @uses.backing([scheme])
}

// Whether only the schemes of these lots have gained credit since `earlier`.
spec fn Accounts.gains_only(self, earlier: Accounts, lots: [Lot]) -> Bool {
  every name: Text, other: Text {
    credit_in(lots, other) > 0 or @held(name, other) == earlier.held(name, other)
  }
}

// Undoes `kg` of a sale: first what it still owes for, then its credit from the last that it used,
// and then the part whose debt has been repaid. Returns the lots that are credit again.
pub fn Accounts.take_back(
  edit self,
  id: Str,
  scheme: Str,
  form: Form,
  cover: Cover,
  kg: Weight,
  yields: YieldTable,
) -> List<Lot> {
  claim @undoes(old self, scheme, exact(kg, form.yield), yields)

  // The credit that its scheme gains and the debt that it cancels are together no more than the
  // weight is worth, apart from what rounding had added.
  spec own = Scope.of([scheme])
  claim @stocked_in(own, yields)
      - (old self).stocked_in(own, yields)
      + (old self).owed_under([scheme])
      - @owed_under([scheme])
    <= exact(kg, form.yield) + (old @debts).rounding([scheme]) - @debts.rounding([scheme])

  claim every other: Text {
    result.any(lot => lot.serves(other)) or @stays_settled(old self, other, yields)
  }

  cause = Cause { date: @today, event: id }
  var lots = List<Lot>(), left: Amount = kg
  if cover.deficit is some(deficit) {
    unpaid = min(left, @debts.deficits[deficit].unpaid_kg())
    lots += @take_back_bare(cause, scheme, form, deficit, unpaid, yields)
    left -= unpaid
  }

  for use in reverse cover.uses {
    invariant @undoes(old self, scheme, exact(kg - left, form.yield), yields)
    invariant @gains_only(old self, lots)

    if left == 0 { break }
    share = Share { use, yield: form.yield, kg: min(left, @uses.left_of(use)) }
    if share.kg == 0 { continue }
    (lot, freed) = @restore(cause, :returned, scheme, share, yields)
    lots.push(lot)
    lots += @undo_repayments(cause, scheme, freed, yields)
    left -= share.kg
  }

  if left > 0 {
    deficit = cover.deficit else panic("the rest of the sale had no credit")
    lots += @take_back_bare(cause, scheme, form, deficit, left, yields)
  }

  lots
}

// Undoes `kg` of what a sale had no credit for, and returns the credit that had repaid it.
fn Accounts.take_back_bare(
  edit self,
  cause: Cause,
  scheme: Str,
  form: Form,
  deficit: DeficitId,
  kg: Amount,
  yields: YieldTable,
) -> List<Lot> {
  claim @undoes(old self, scheme, exact(kg, form.yield), yields) and @gains_only(old self, result)

  if kg == 0 { return [] }

  @journal.push(cause.bare_entry(:returned_bare, scheme, form.name, kg))
  freed = @cancel(cause, scheme, SaleDebtId { deficit }, kg, form.yield)
  @undo_repayments(cause, scheme, freed, yields)
}

// Cancels whatever is still owed for `kg` of a deficit, and returns the shares that repaid the
// rest.
fn Accounts.cancel(
  edit self,
  cause: Cause,
  scheme: Str,
  debt: SaleDebtId,
  kg: Amount,
  yield: Yield,
) -> List<Share> {
  require @debts.deficits[debt.deficit].scheme == scheme,
    @debts.deficits[debt.deficit].yield == yield
  claim every yields: YieldTable {
    @undoes(old self, scheme, exact(kg, yield) - weight_of(result), yields)
  }

  Relief { canceled_kg, freed } = @debts.relieve(debt, kg)
  if canceled_kg > 0 {
    @journal.push(cause.bare_entry(:canceled, scheme, whole, canceled_kg))
  }

  freed
}

// Gives back these shares in order. One that was withdrawn made a debt, whose repayments come next.
// That can go on for as long as the history, so this keeps a stack and doesn't recurse.
fn Accounts.undo_repayments(
  edit self,
  cause: Cause,
  scheme: Str,
  shares: [Share],
  yields: YieldTable,
) -> List<Lot> {
  claim @undoes(old self, scheme, weight_of(shares), yields) and @gains_only(old self, result)

  var lots = List<Lot>(), waiting = shares.reversed()
  loop {
    invariant @undoes(old self, scheme, weight_of(shares) - weight_of(waiting), yields)
    invariant @gains_only(old self, lots)

    share = waiting.pop() else return lots
    (lot, freed) = @restore(cause, :undone, scheme, share, yields)
    lots.push(lot)
    waiting += freed.reversed()
  }
}

// Gives back a share, without the labels that have expired or been withdrawn. If that made a debt,
// it cancels what's owed, and also returns the shares that repaid the rest.
fn Accounts.restore(
  edit self,
  cause: Cause,
  movement: Movement,
  scheme: Str,
  share: Share,
  yields: YieldTable,
) -> (Lot, List<Share>) {
  claim @undoes(old self, scheme, exact(share.kg, share.yield) - weight_of(result.1), yields)
  claim @gains_only(old self, [result.0])

  use = @uses.take_back(share.use, share.kg)
  if use.scheme != scheme or use.yield != share.yield or yields.forms[use.form].yield != use.yield {
    panic("a use has its share's scheme, and its form's yield")
  }

  lot = Lot { ..use.lot, labels: use.lot.labels.filter(label => label.last_day >= @today) }
  prove every scope: Scope {
    exact(scope.credit_in([lot]), use.yield) <= use.credit_in(scope)
  }

  prove exact(Scope.of([scheme]).credit_in([lot]), use.yield) <= use.backing([scheme])
  @store(use.form, [lot])
  if not lot.labels.is_empty() {
    @journal.push(cause.entry(movement, use.form, lot))
  } else if movement == :returned {
    @journal.push(Entry { ..cause.entry(:returned_bare, use.form, lot), schemes: [scheme] })
  }

  if use.stands() { return (lot, []) }

  debt = SaleDebtId { deficit: use.deficit else panic("it was recalled"), at: share.at }
  (lot, @cancel(cause, scheme, debt, share.kg, share.yield))
}

// Takes back the credit that a notice covers. Whatever has been used already is owed.
pub fn Accounts.withdraw(edit self, notice: Withdrawal) {
  claim every _, stock in @stocks {
    every lot in stock.lots {
      if lot.origin.farm == notice.farm and notice.covers(lot.origin.harvested) {
        not lot.serves(notice.scheme)
      }
    }
  }

  // The covered credit that was used under its scheme is owed in full, and nothing else is.
  spec used = (old @uses).of_farm(notice.farm)
  claim @owed(notice.scheme) == (old self).owed(notice.scheme) + recalled(used, notice)
  claim every other: Text {
    other == notice.scheme or @owed(other) == (old self).owed(other)
  }

  claim every schemes: List<Text> { @backing(schemes) == (old self).backing(schemes) }

  claim every scope: Scope, yields: YieldTable {
    @stocked_in(scope, yields) <= (old self).stocked_in(scope.without([notice]), yields)
  }

  claim every other: Text, yields: YieldTable {
    other == notice.scheme or @stays_settled(old self, other, yields)
  }

  // It no longer stands, so a second notice can't make it owed twice.
  claim every use in @uses.of_farm(notice.farm) { not use.is_recalled_by(notice) }
  claim every scope: Scope {
    @uses.credit_in(scope) == (old @uses).credit_in(scope.without([notice]))
  }

  cause = Cause { date: @today, event: notice.id }
  for form, edit stock in @stocks {
    @journal.append(stock.lose(:withdrawal(notice)).map(lot => cause.entry(:withdrawn, form, lot)))
  }

  prove every scope: Scope, yields: YieldTable {
    @stocked_in(scope, yields) <= (old self).stocked_in(scope.without([notice]), yields)
  }

  // No scheme gains credit, so one that was settled stays so unless its debt grows below.
  prove every form: Text, scheme: Text { 0 <= @held(form, scheme) <= (old self).held(form, scheme) }

  for use in @uses.withdraw(notice, edit @debts) {
    entry = cause.bare_entry(:recalled, notice.scheme, use.form, use.lot.kg)
    @journal.push(Entry { ..entry, delivery: use.lot.origin.delivery })
  }
}

// Repays what's owed under `scheme` from its credit in any form, in the order of the yield table.
pub fn Accounts.settle(edit self, id: Str, scheme: Str, yields: YieldTable) {
  claim @is_settled(scheme, yields)
  claim @conserves(old self, yields)
  claim every other: Text { @stays_settled(old self, other, yields) }
  claim @owed(scheme) <= (old self).owed(scheme)
  claim every form: Text, other: Text { 0 <= @held(form, other) <= (old self).held(form, other) }
  claim if (old self).owed(scheme) == 0 { identical(self, old self) }

  for _, form in yields.forms {
    invariant @owed(scheme) == 0
      or every name, done in yields.forms { _rest.has(name) or @held(done.name, scheme) == 0 }

    if @owed(scheme) == 0 { return }
    @repay(Cause { date: @today, event: id }, scheme, form)
  }
}

// Repays what's owed under each of these schemes in turn.
pub fn Accounts.settle_all(edit self, id: Str, schemes: [Text], yields: YieldTable) {
  claim @conserves(old self, yields)
  claim every scheme: Text {
    if (old self).is_settled(scheme, yields) or schemes.has(scheme) { @is_settled(scheme, yields) }
  }

  claim every form: Text, scheme: Text { @held(form, scheme) <= (old self).held(form, scheme) }

  for at, next in schemes {
    invariant @conserves(old self, yields)
    invariant every scheme: Text {
      if (old self).is_settled(scheme, yields) or schemes[..at].has(scheme) {
        @is_settled(scheme, yields)
      }
    }

    invariant every form: Text, scheme: Text {
      @held(form, scheme) <= (old self).held(form, scheme)
    }

    @settle(id, next, yields)
  }
}

fn Accounts.repay(edit self, cause: Cause, scheme: Str, form: Form) {
  // A debt shrinks by no more than the credit that's given up for it.
  claim is_within(
    (old self).owed(scheme) - @owed(scheme),
    whole_yield,
    (old self).held(form.name, scheme) - @held(form.name, scheme),
    form.yield,
  )

  claim every yields: YieldTable {
    if yields.lists(form) { @conserves(old self, yields) }
  }

  // It takes no more than the debt needs, and if there's that much, the debt is gone.
  spec due = repayment((old self).owed(scheme), form.yield)
  claim @held(form.name, scheme) == max((old self).held(form.name, scheme) - due, 0)
  claim @owed(scheme) == 0 or (old self).held(form.name, scheme) < due

  claim @owed(scheme) == 0 or @held(form.name, scheme) == 0
  claim every other: Text { @owed(other) <= (old self).owed(other) }
  claim every name: Text, other: Text { 0 <= @held(name, other) <= (old self).held(name, other) }

  owed = @owed(scheme)
  spent = @spend(cause, :repaid, scheme, form, needed_for(owed, whole_yield, form.yield))

  // Each use begins as a single share, and is cut up if it repays several debts.
  shares = spent.uses.map(use => Share { use, yield: form.yield, kg: @uses.left_of(use) })
  @debts.repay(scheme, form.yield, shares, min(owed, worth(spent.kg, form.yield, whole_yield)))
}

// The credit that a sale or a repayment took. It has a use for each lot.
data Spent { kg: Amount, uses: List<UseId> }

// Uses up to `wanted` of a scheme's credit.
fn Accounts.spend(
  edit self,
  cause: Cause,
  movement: Movement,
  scheme: Str,
  form: Form,
  wanted: Amount,
) -> Spent {
  claim result.kg == min(wanted, (old self).held(form.name, scheme))
  claim @held(form.name, scheme) == (old self).held(form.name, scheme) - result.kg
  claim @held(form.name, none) == (old self).held(form.name, none) - result.kg

  // All of it is remembered as spent, under the farms and harvests that it came from.
  claim every schemes: List<Text> {
    @backing(schemes)
      == (old self).backing(schemes)
        + if schemes.has(scheme) { exact(result.kg, form.yield) } else { 0 }
  }

  claim every scope: Scope, yields: YieldTable {
    if yields.lists(form) {
      @credited(scope, yields) <= (old self).credited(scope, yields)
    }
  }

  parts = @draw(form.name, scheme, wanted)
  var uses = List<UseId>()
  for at, part in parts {
    invariant every schemes: List<Text> {
      @uses.backing(schemes)
        == (old @uses).backing(schemes)
          + if schemes.has(scheme) { exact(credit_in(parts[..at], none), form.yield) } else { 0 }
    }

    invariant every scope: Scope {
      @uses.credit_in(scope) - (old @uses).credit_in(scope)
        <= exact(scope.credit_in(parts[..at]), form.yield)
    }

    @journal.push(Entry { ..cause.entry(movement, form.name, part), schemes: [scheme] })
    uses.push(@uses.add(Use { scheme, form: form.name, yield: form.yield, lot: part }))
  }

  Spent { kg: parts.sum(part => part.kg), uses }
}

fn Accounts.store(edit self, form: Str, lots: [Lot]) {
  proved require all_last(lots, @today)
  claim every name, _ in @stocks { name == form or (old @stocks).has(name) }
  claim every scope: Scope, yields: YieldTable {
    @stocked_in(scope, yields)
      == (old self).stocked_in(scope, yields) + exact(scope.credit_in(lots), yields.yield_of(form))
  }

  claim every name: Text, scheme: Text {
    @held(name, scheme)
      == (old self).held(name, scheme) + if name == form { credit_in(lots, scheme) } else { 0 }
  }

  claim @held(form, none) <= (old self).held(form, none) + credit_in(lots, none)

  @stocks.get_or_insert(form, Stock.new()).add_all(lots)
  proof exact_adds_up_in_scopes((old self).lots_of(form), lots, @lots_of(form))
}

fn Accounts.draw(edit self, form: Str, scheme: Text?, wanted: Amount) -> List<Lot> {
  claim every name, _ in @stocks { name == form or (old @stocks).has(name) }
  claim every scope: Scope, yields: YieldTable {
    @stocked_in(scope, yields)
      == (old self).stocked_in(scope, yields)
        - exact(scope.credit_in(result), yields.yield_of(form))
  }

  claim every name: Text, other: Text? {
    @held(name, other)
      == (old self).held(name, other) - if name == form { credit_in(result, other) } else { 0 }
  }

  parts = @stocks.get_or_insert(form, Stock.new()).draw(scheme, wanted)
  proof exact_adds_up_in_scopes(@lots_of(form), parts, (old self).lots_of(form))
  parts
}
