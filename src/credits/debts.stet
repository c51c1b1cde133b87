// What each scheme owes, for which sales, and which credit has repaid it. A return needs all of
// that, to cancel its own sale's debt, undo that debt's repayments, and leave the others alone.
//
// This module, uses.stet and repayments.stet keep six kinds of record:
//
// - A Use is some of one lot that was used under a scheme, by a sale or by a repayment.
// - A Deficit is weight that was used with no credit behind it. A sale makes one if it has too
//   little credit, and a withdrawal makes one for each use that it recalls.
// - A SaleDebt is one sale's part of a deficit, as whole shrimp. A deficit has several only if it
//   comes of a use that had repaid several.
// - A Repayment is credit in one form that went toward a scheme's sale debts, from the oldest.
// - An Installment is the part of a repayment that went to one sale debt, as whole shrimp.
// - A Share is the part of one use that paid for one installment, in the use's own form.
//
// They link up in a chain, which a return follows from its sale:
//
//   sale -> Deficit -> SaleDebt -> Installment -> Share -> Use
//     |        ^                                           |
//     |        +----------- if it was recalled ------------+
//     +-> Use, for the credit that it did have, which can be recalled too
//
// A deficit holds its debts, and a debt holds its installments. Every other link is an id. Nothing
// that has an id is ever removed, even if a return takes its weight down to zero.
//
// For example, with whole shrimp under one scheme:
//
// 1. S1 and S2 each sell 100 kg with no credit. Each has a deficit, with one debt of 100.
// 2. D1 delivers 200 kg. That's one repayment and one use, with an installment and a share of 100
//    for each debt.
// 3. D1 is withdrawn. Its use gets a deficit of 200, with a new debt of 100 for each share.
// 4. D2 delivers 130 kg. Its installments are 100 for S1's new debt, and 30 for S2's.
// 5. S2 is returned. Its first debt leads to its share of D1's use, and that leads to its new debt.
//    The 70 kg that are still owed there are canceled, and its share of D2, 30 kg, is credit again.
//
// repayments.tests runs this example.
import ./repayments { Installment, Repayments, Share, weight_of }
import ./uses { UseId }
import ./weights {
  Amount, Kg, Yield, apportion, as_whole, exact, exact_adds_up, needed_for, repayment, whole_yield,
  within_is_exact, worth,
}

// `kg` is what hasn't been returned of it, in the form that has this yield.
pub data Deficit { scheme: Text, yield: Yield, kg: Amount, debts: List<SaleDebt> }

// What's still owed of it, and how the rest was repaid, from the earliest.
pub data SaleDebt { owed_kg: Amount, installments: List<Installment> = [] }

pub type DeficitId = index of Debts.deficits

// `at` is its position among its deficit's debts.
pub data SaleDebtId { deficit: DeficitId, at: Size = 0 }

fn SaleDebt.is_gone(self) -> Bool { @owed_kg == 0 and @installments.is_empty() }

// What its debts add up to, owed or repaid.
fn Deficit.whole_kg(self) -> Amount { needed_for(@kg, @yield, whole_yield) }

// What rounding up added to that, as exact whole shrimp, if it's under any of `schemes`.
pub spec fn Deficit.rounding(self, schemes: [Text]) -> Int {
  claim result >= 0 by {
    within_is_exact(@kg, @yield, as_whole(@kg, @yield), whole_yield)
  }

  if not schemes.has(@scheme) { return 0 }
  exact(as_whole(@kg, @yield), whole_yield) - exact(@kg, @yield)
}

// The least of it that has to come back to cancel all that's still owed for it.
pub fn Deficit.unpaid_kg(self) -> Amount {
  repaid_kg = @whole_kg() - @debts.sum(debt => debt.owed_kg)
  @kg - worth(repaid_kg, whole_yield, @yield)
}

// What comes off a deficit's debts, as whole shrimp. The latest installment comes first.
data Unwound { canceled_kg: Amount, undone: List<Installment> }

// Takes `wanted` off the debt at `own`: first what it still owes, and then its installments.
fn unwind(edit debts: List<SaleDebt>, own: Size, wanted: Amount) -> Unwound {
  claim result.canceled_kg + result.undone.sum(part => part.kg) == wanted

  var at = own, left = wanted, canceled_kg: Amount = 0, undone = List<Installment>()
  while left > 0 {
    invariant canceled_kg + undone.sum(part => part.kg) + left == wanted

    // The rounding can free a gram more than the debt has, which is then another's.
    if debts[at].is_gone() {
      at = debts.find_last_where(debt => not debt.is_gone())
        else panic("a deficit's debts add up to its weight")
    }

    edit debt = debts[at]
    if debt.owed_kg > 0 {
      kg = min(left, debt.owed_kg)
      debt.owed_kg -= kg
      canceled_kg += kg
      left -= kg
    } else {
      var latest = debt.installments.pop() else panic("the debt isn't gone")
      part = latest.split_off(left)
      if latest.kg > 0 { debt.installments.push(latest) }
      undone.push(part)
      left -= part.kg
    }
  }

  Unwound { canceled_kg, undone }
}

pub type Debts {
  pub readonly deficits: List<Deficit> = [],
  // What each scheme's sale debts still owe. Every record and answer asks for that, and adding it
  // up would go through the whole history. It's also all that a draft needs to copy.
  totals: Map<Text, Amount> = Map(),
  // For each scheme, the debts that may still be owed, from the oldest.
  queues: Map<Text, Deque<SaleDebtId>> = Map(),
  repayments: Repayments = Repayments.new(),
}

pub fn Debts.new() -> Debts { Debts {} }

// What's owed under `scheme`, as whole shrimp.
pub fn Debts.owed(self, scheme: Str) -> Amount { @totals.get(scheme) else 0 }

// What's owed under any of `schemes`, as exact whole shrimp.
pub spec fn Debts.owed_under(self, schemes: [Text]) -> Int {
  @totals.entry_list()
    .sum(debt => if schemes.has(debt.key) { exact(debt.value, whole_yield) } else { 0 })
}

// What rounding up has added to the debts, and to the credit that repaid them.
pub spec fn Debts.rounding(self, schemes: [Text]) -> Int {
  claim result >= 0

  @deficits.sum(deficit => deficit.rounding(schemes)) + @repayments.rounding(schemes)
}

// What the debts add to the backing of these schemes' sales, with the rounding taken out.
pub spec fn Debts.backing(self, schemes: [Text]) -> Int {
  @owed_under(schemes) - @rounding(schemes)
}

// Whether `scheme` owes `kg` more than it did, which may be negative, and the others owe the same.
pub spec fn Debts.differs_by(self, earlier: Debts, scheme: Text, kg: Kg) -> Bool {
  every name: Text {
    @owed(name) == earlier.owed(name) + if name == scheme { kg } else { 0 }
  }
}

// A copy of the totals alone, for a draft of the accounts.
pub fn Debts.draft(self) -> Debts { Debts { totals: @totals } }

// Only a draft may do this, since it has no sale debts for the total to agree with.
pub fn Debts.assume_repaid(edit self, scheme: Str) { @totals[scheme] = 0 }

fn Debts.change_total(edit self, scheme: Str, kg: Kg) {
  claim @differs_by(old self, scheme, kg)
  claim every schemes: List<Text> {
    @owed_under(schemes) - (old self).owed_under(schemes)
      == if schemes.has(scheme) { exact(kg, whole_yield) } else { 0 }
  }

  proof exact_adds_up(@owed(scheme), kg, whole_yield)
  @totals.get_or_insert(scheme, 0) += kg
}

// Adds a deficit for `kg` of a form. If a withdrawal caused it, `use` is what that recalled.
pub fn Debts.add(
  edit self,
  scheme: Str,
  yield: Yield,
  kg: Amount,
  use: UseId? = none,
) -> DeficitId {
  claim @differs_by(old self, scheme, as_whole(kg, yield))
  claim every schemes: List<Text> {
    @backing(schemes) - (old self).backing(schemes)
      == if schemes.has(scheme) { exact(kg, yield) } else { 0 }
  }

  @change_total(scheme, needed_for(kg, yield, whole_yield))
  shares = if use is some(id) { @repayments.shares_of(id) else [kg] } else { [kg] }
  debts = apportion(shares, yield, whole_yield).map(owed_kg => SaleDebt { owed_kg })
  deficit = DeficitId(@deficits.size)
  edit queue = @queues.get_or_insert(scheme, Deque())
  for at in 0..debts.size { queue.push_back(SaleDebtId { deficit, at }) }
  @deficits.push(Deficit { scheme, yield, kg, debts })
  deficit
}

// Counts `shares`, which repaid `kg` of whole shrimp, toward a scheme's debts, from the oldest.
pub fn Debts.repay(edit self, scheme: Str, yield: Yield, take shares: List<Share>, kg: Amount) {
  claim @differs_by(old self, scheme, -kg)
  claim every schemes: List<Text> {
    (old self).backing(schemes) - @backing(schemes)
      == if schemes.has(scheme) { exact(repayment(kg, yield), yield) } else { 0 }
  }

  if kg == 0 { return }

  @change_total(scheme, -kg)
  edit queue = @queues[scheme]
  var ids = List<SaleDebtId>(), paid = List<Amount>(), left = kg
  while left > 0 {
    invariant paid.sum() + left == kg

    oldest = queue.first() else panic("no more is repaid than is owed")
    edit debt = @deficits[oldest.deficit].debts[oldest.at]
    part = min(left, debt.owed_kg)
    if part > 0 {
      ids.push(oldest)
      paid.push(part)
    }

    debt.owed_kg -= part
    left -= part
    if debt.owed_kg == 0 { _ = queue.pop_front() }
  }

  for at, installment in @repayments.add(scheme, yield, shares, paid) {
    @deficits[ids[at].deficit].debts[ids[at].at].installments.push(installment)
  }
}

// What a return does to a debt. It cancels what's still owed, as whole shrimp, and frees the shares
// that repaid the rest, the latest first.
pub data Relief { canceled_kg: Amount, freed: List<Share> }

// Takes `kg` off a debt's deficit. What stays is rounded up as if it were all there had been, so
// returning everything leaves no gram owed.
pub fn Debts.relieve(edit self, debt: SaleDebtId, kg: Amount) -> Relief {
  spec was = (old self).deficits[debt.deficit]
  claim @differs_by(old self, was.scheme, -result.canceled_kg)
  claim every schemes: List<Text> {
    (old self).owed_under(schemes) - @owed_under(schemes)
      == if schemes.has(was.scheme) { exact(result.canceled_kg, whole_yield) } else { 0 }
  }

  // What's canceled and freed is just what that weight is worth, and what rounding had added.
  claim every schemes: List<Text> {
    (old self).rounding(schemes) - @rounding(schemes)
      == if schemes.has(was.scheme) {
        exact(result.canceled_kg, whole_yield) + weight_of(result.freed) - exact(kg, was.yield)
      } else {
        0
      }
  }

  edit deficit = @deficits[debt.deficit]
  before = deficit.whole_kg()
  deficit.kg -= kg
  Unwound { canceled_kg, undone } = unwind(edit deficit.debts, debt.at, before - deficit.whole_kg())

  var freed = List<Share>()
  for at, part in undone {
    invariant every schemes: List<Text> {
      (old @repayments).rounding(schemes) - @repayments.rounding(schemes)
        == if schemes.has(was.scheme) {
          weight_of(freed) - exact(undone[..at].sum(done => done.kg), whole_yield)
        } else {
          0
        }
    }

    freed += @repayments.undo(deficit.scheme, part)
  }

  spec undone_kg = undone.sum(part => part.kg)
  prove canceled_kg + undone_kg == as_whole(was.kg, was.yield) - as_whole(was.kg - kg, was.yield)
  prove every schemes: List<Text> {
    (old @deficits).sum(one => one.rounding(schemes)) - @deficits.sum(one => one.rounding(schemes))
      == was.rounding(schemes) - @deficits[debt.deficit].rounding(schemes)
  }

  if canceled_kg > 0 { @change_total(deficit.scheme, -canceled_kg) }
  Relief { canceled_kg, freed }
}
