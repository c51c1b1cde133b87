// Which credit repaid which debt. The top of debts.stet explains how these records link up.
import ./uses { UseId }
import ./weights {
  Amount, Yield, apportion, exact, needed_for, repayment, whole_yield, within_is_exact,
}

// `at` is its position among its use's shares. If that use is recalled, the debt for this share has
// the same position in the new deficit.
pub data Share { use: UseId, yield: Yield, kg: Amount, at: Size = 0 }

// What these shares weigh, as exact whole shrimp.
pub spec fn weight_of(shares: [Share]) -> Int { shares.sum(share => exact(share.kg, share.yield)) }

// The shares from position `first` to just before `end`.
data ShareIds { first: Size, end: Size }

// Credit in one form that repaid `kg` of whole shrimp. Its shares are the least that's worth that.
data Repayment { scheme: Text, yield: Yield, kg: Amount, shares: ShareIds }

type RepaymentId = index of Repayments.all

fn Repayment.credit_kg(self) -> Amount { needed_for(@kg, whole_yield, @yield) }

// What rounding up added to that credit, as exact whole shrimp, if it's under any of `schemes`.
spec fn Repayment.rounding(self, schemes: [Text]) -> Int {
  claim result >= 0 by {
    within_is_exact(@kg, whole_yield, repayment(@kg, @yield), @yield)
  }

  if not schemes.has(@scheme) { return 0 }
  exact(repayment(@kg, @yield), @yield) - exact(@kg, whole_yield)
}

// Its weight is as whole shrimp.
pub type Installment { repayment: RepaymentId, shares: ShareIds, pub readonly kg: Amount }

// Takes out `wanted`, or all that's left if that's less.
pub fn Installment.split_off(edit self, wanted: Amount) -> Installment {
  kg = min(wanted, @kg)
  @kg -= kg
  Installment { ..self, kg }
}

pub type Repayments {
  all: List<Repayment> = [],
  shares: List<Share> = [],
  by_use: Map<UseId, ShareIds> = Map(),
}

pub fn Repayments.new() -> Repayments { Repayments {} }

pub spec fn Repayments.rounding(self, schemes: [Text]) -> Int {
  claim result >= 0

  @all.sum(one => one.rounding(schemes))
}

// What's left of each share of a use, if it was a repayment.
pub fn Repayments.shares_of(self, use: UseId) -> List<Amount>? {
  ids = try @by_use.get(use)
  @shares[ids.first..ids.end].map(share => share.kg)
}

// Records that `uncut`, which has one share for each use, repaid each of `paid` in turn. Returns an
// installment for each of those.
pub fn Repayments.add(
  edit self,
  scheme: Str,
  yield: Yield,
  take uncut: List<Share>,
  paid: [Amount],
) -> List<Installment> {
  claim every schemes: List<Text> {
    @rounding(schemes) - (old self).rounding(schemes)
      == if schemes.has(scheme) {
        exact(repayment(paid.sum(), yield), yield) - exact(paid.sum(), whole_yield)
      } else {
        0
      }
  }

  var installments = List<Installment>(), next = 0
  start = @shares.size
  for at, credit_kg in apportion(paid, whole_yield, yield) {
    first = @shares.size
    var left = credit_kg
    while left > 0 {
      left -= @cut_share(edit uncut[next], left)
      if uncut[next].kg == 0 { next += 1 }
    }

    shares = ShareIds { first, end: @shares.size }
    installments.push(Installment { repayment: RepaymentId(@all.size), shares, kg: paid[at] })
  }

  shares = ShareIds { first: start, end: @shares.size }
  @all.push(Repayment { scheme, yield, kg: paid.sum(), shares })
  installments
}

// Makes a share of up to `wanted` of what's left of a use, and returns its weight.
fn Repayments.cut_share(edit self, edit rest: Share, wanted: Amount) -> Amount {
  kg = min(wanted, rest.kg)
  @shares.push(Share { ..rest, kg })
  rest.kg -= kg
  rest.at += 1
  @by_use[rest.use] = ShareIds { first: @shares.size - rest.at, end: @shares.size }
  kg
}

// Returns the credit that a repayment no longer needs without this part of it, the latest first.
// What stays is rounded up as if it were all there had been, so undoing everything loses no gram.
pub fn Repayments.undo(edit self, scheme: Str, part: Installment) -> List<Share> {
  require @all[part.repayment].scheme == scheme
  claim every schemes: List<Text> {
    (old self).rounding(schemes) - @rounding(schemes)
      == if schemes.has(scheme) { weight_of(result) - exact(part.kg, whole_yield) } else { 0 }
  }

  edit undone = @all[part.repayment]
  before = undone.credit_kg()
  undone.kg -= part.kg

  // The rounding can free a gram more than the installment has, which is then another's.
  free_shares(edit @shares, [part.shares, undone.shares], undone.yield, before - undone.credit_kg())
}

// Takes `wanted` out of the shares in each group in turn, from its end.
fn free_shares(
  edit shares: List<Share>,
  groups: [ShareIds],
  yield: Yield,
  wanted: Amount,
) -> List<Share> {
  claim weight_of(result) == exact(wanted, yield)

  var freed = List<Share>(), left = wanted
  for ids in groups {
    invariant weight_of(freed) == exact(wanted - left, yield)

    for edit share in reverse shares[ids.first..ids.end] {
      invariant weight_of(freed) == exact(wanted - left, yield)

      if left == 0 { return freed }
      kg = min(left, share.kg)
      if kg == 0 { continue }
      freed.push(Share { ..share, yield, kg })
      share.kg -= kg
      left -= kg
    }
  }

  if left > 0 { panic("a repayment's shares add up to its credit") }
  freed
}
