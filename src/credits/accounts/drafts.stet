// A draft is a copy of the accounts on which open orders take their turns. It only gives up credit
// and debts, and records no events, since it has none of the history that they would need.
part of accounts

// A copy of the credit and the debts, without their history.
pub fn Accounts.draft(self) -> Accounts {
  claim result.today == @today and identical(result.stocks, @stocks)
  claim every scheme: Text { result.owed(scheme) == @owed(scheme) }

  Accounts { today: @today, stocks: @stocks, debts: @debts.draft() }
}

// Takes out of a draft the credit that a run or a sale of `kg` would use.
pub fn Accounts.set_aside(edit self, form: Str, scheme: Str, kg: Amount) {
  spec used = min(kg, (old self).held(form, scheme))
  claim every name: Text {
    @held(name, scheme) == (old self).held(name, scheme) - if name == form { used } else { 0 }
  }

  claim every scope: Scope, yields: YieldTable {
    (old self).stocked_in(scope, yields) - @stocked_in(scope, yields)
      >= if scope.has_all_for(scheme, @today) { exact(used, yields.yield_of(form)) } else { 0 }
  }

  _parts = @draw(form, scheme, kg)
  prove credit_in(_parts, none) == used and all_last(_parts, @today)
  prove every scope: Scope {
    if scope.has_all_for(scheme, @today) { scope.credit_in(_parts) == used }
  } by {
    prove if scope.has_all_for(scheme, @today) {
      every part in _parts { scope.has(part) }
    }
  }
}

// Takes a debt out of a draft, since a purchase will repay it.
pub fn Accounts.assume_repaid(edit self, scheme: Str) { @debts.assume_repaid(scheme) }
