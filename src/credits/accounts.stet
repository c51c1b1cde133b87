// All of a processor's credit on one day, and the journal of how it got there. The ledger checks
// each record before it comes here, so nothing in this module fails.
//
// This file reads the credit, expires and earns it, and has the steps that the other jobs share.
// Each of those jobs has a part in accounts/.
part accounts/runs, accounts/sales, accounts/returns, accounts/withdrawals, accounts/repaying
part accounts/drafts, accounts/terms, proofs/accounts

import time { Date }
import ./conversion { convert, is_short }
import ./debts { Debts, DeficitId, Relief, SaleDebtId }
import ./events { Run }
import ./farms { Withdrawal }
import ./forms { Form, YieldTable, whole }
import ./journal { Cause, Entry, Movement }
import ./register { Earnings }
import ./repayments { Share, weight_of }
import ./scopes { Scope }
import ./stock { Lot, Stock, all_last, credit_in, made_of_all, made_of_first }
import ./uses { Use, UseId, Uses, recalled }
import ./weights {
  Amount, Kg, Weight, Yield, as_whole, exact, is_within, needed_for, repayment, whole_yield,
  within_is_exact, worth,
}

pub type Accounts {
  pub readonly today: Date = Date { year: 0, month: 1, day: 1 },
  pub readonly stocks: Map<Text, Stock> = Map(),  // The key is a form.
  debts: Debts = Debts.new(),
  pub readonly uses: Uses = Uses.new(),
  pub readonly journal: List<Entry> = [],
}
  // No expired credit is ever held, so none can be sold.
  claim every _, stock in @stocks { all_last(stock.lots, @today) }

pub fn Accounts.new() -> Accounts { Accounts {} }

pub fn Accounts.credit_on(self, form: Str, scheme: Str, date: Date) -> Amount {
  claim result == @held_on(form, scheme, date)

  stock = @stocks.get(form) else return 0
  stock.lots.sum(lot => {
    if lot.labels.any(label => label.scheme == scheme and date <= label.last_day) {
      lot.kg
    } else {
      0
    }
  })
}

// A copy of one form's lots, as they'll be on `date` if nothing happens before then.
pub fn Accounts.lots_on(self, form: Str, date: Date) -> List<Lot> {
  claim every scheme: Text { credit_in(result, scheme) == @held_on(form, scheme, date) }

  var stock = @stocks.get(form) else return []
  if date != @today { _ = stock.lose(:expiry(date)) }
  stock.lots
}

// What's been sold under `scheme` with no credit behind it and not yet repaid, as whole shrimp.
pub fn Accounts.owed(self, scheme: Str) -> Amount { @debts.owed(scheme) }

// Moves on to a later day, and expires the credit whose last day has passed.
pub fn Accounts.advance(edit self, date: Date) {
  require date >= @today
  claim @today == date
  claim every form: Text, scheme: Text {
    @held(form, scheme) == (old self).held_on(form, scheme, date)
  }

  // These are the very lots that an answer or a balance for that date was worked out from.
  claim every form: Text { @lots_of(form) == (old self).lots_on(form, date) }
  claim every yields: YieldTable { @conserves(old self, yields) }
  claim every scheme: Text, yields: YieldTable { @stays_settled(old self, scheme, yields) }

  if date == @today { return }

  var expiries = List<Entry>()
  for form, edit stock in @stocks {
    for lot in stock.lose(:expiry(date)) {
      for label in lot.labels {
        expiry = label.last_day.plus_days(1) else panic("its last day is before today")
        cause = Cause { date: expiry, event: none }
        expiries.push(cause.entry(:expired, form, Lot { ..lot, labels: [label] }))
      }
    }
  }

  expiries.sort_by(entry => entry.date)
  @journal.append(expiries)
  @today = date
}

pub fn Accounts.earn(edit self, id: Str, form: Form, earnings: Earnings) {
  proved require all_last(earnings.lots, @today)
  claim every name, _ in @stocks { name == form.name or (old @stocks).has(name) }
  claim every scope: Scope, yields: YieldTable {
    @credited(scope, yields)
      == (old self).credited(scope, yields)
        + exact(scope.credit_in(earnings.lots), yields.yield_of(form.name))
  }

  claim every scheme: Text, yields: YieldTable {
    earnings.lots.any(lot => lot.serves(scheme)) or @stays_settled(old self, scheme, yields)
  }

  cause = Cause { date: @today, event: id }
  @store(form.name, earnings.lots)
  @journal.append(earnings.lots.map(lot => cause.entry(:earned, form.name, lot)))
  for part in earnings.unearned {
    @journal.push(cause.bare_entry(:unearned(part.shortcoming), part.scheme, form.name, part.kg))
  }
}

// The credit that a sale or a repayment took. It has a use for each lot.
data Spent { kg: Amount, uses: List<UseId> }

// Uses up to `wanted` of a scheme's credit.
fn Accounts.spend(
  edit self,
  cause: Cause,
  movement: Movement,
  scheme: Str,
  form: Form,
  wanted: Amount,
) -> Spent {
  claim result.kg == min(wanted, (old self).held(form.name, scheme))
  claim @held(form.name, scheme) == (old self).held(form.name, scheme) - result.kg
  claim @held(form.name, none) == (old self).held(form.name, none) - result.kg

  // All of it is remembered as spent, under the farms and harvests that it came from.
  claim every schemes: List<Text> {
    @backing(schemes)
      == (old self).backing(schemes)
        + if schemes.has(scheme) { exact(result.kg, form.yield) } else { 0 }
  }

  claim every scope: Scope, yields: YieldTable {
    if yields.lists(form) {
      @credited(scope, yields) <= (old self).credited(scope, yields)
    }
  }

  parts = @draw(form.name, scheme, wanted)
  var uses = List<UseId>()
  for at, part in parts {
    invariant every schemes: List<Text> {
      @uses.backing(schemes)
        == (old @uses).backing(schemes)
          + if schemes.has(scheme) { exact(credit_in(parts[..at], none), form.yield) } else { 0 }
    }

    invariant every scope: Scope {
      @uses.credit_in(scope) - (old @uses).credit_in(scope)
        <= exact(scope.credit_in(parts[..at]), form.yield)
    }

    @journal.push(cause.use_entry(movement, scheme, form.name, part))
    uses.push(@uses.add(Use { scheme, form: form.name, yield: form.yield, lot: part }))
  }

  Spent { kg: parts.sum(part => part.kg), uses }
}

fn Accounts.store(edit self, form: Str, lots: [Lot]) {
  proved require all_last(lots, @today)
  claim every name, _ in @stocks { name == form or (old @stocks).has(name) }
  claim every scope: Scope, yields: YieldTable {
    @stocked_in(scope, yields)
      == (old self).stocked_in(scope, yields) + exact(scope.credit_in(lots), yields.yield_of(form))
  }

  claim every name: Text, scheme: Text {
    @held(name, scheme)
      == (old self).held(name, scheme) + if name == form { credit_in(lots, scheme) } else { 0 }
  }

  claim @held(form, none) <= (old self).held(form, none) + credit_in(lots, none)

  @stocks.get_or_insert(form, Stock.new()).add_all(lots)
  proof exact_adds_up_in_scopes((old self).lots_of(form), lots, @lots_of(form))
}

fn Accounts.draw(edit self, form: Str, scheme: Text?, wanted: Amount) -> List<Lot> {
  claim every name, _ in @stocks { name == form or (old @stocks).has(name) }
  claim every scope: Scope, yields: YieldTable {
    @stocked_in(scope, yields)
      == (old self).stocked_in(scope, yields)
        - exact(scope.credit_in(result), yields.yield_of(form))
  }

  claim every name: Text, other: Text? {
    @held(name, other)
      == (old self).held(name, other) - if name == form { credit_in(result, other) } else { 0 }
  }

  parts = @stocks.get_or_insert(form, Stock.new()).draw(scheme, wanted)
  proof exact_adds_up_in_scopes(@lots_of(form), parts, (old self).lots_of(form))
  parts
}
