// Lemmas for the claims in accounts.stet.
part of accounts

proof fn recalling_covers_its_uses(uses: [Spent], notice: Withdrawal, schemes: [Text]) {
  spec kept = uses.filter(use => not notice.covers(use.origin.harvested))
  claim spent_of(uses, notice.farm, notice.scheme, Scope.of(schemes))
    <= spent_of(kept, notice.farm, notice.scheme, Scope.of(schemes))
      + if schemes.has(notice.scheme) { exact(recalled(uses, notice), whole_yield) } else { 0 }

  if uses.last() is some(use) {
    recalling_covers_its_uses(uses[..uses.size - 1], notice, schemes)
    within_is_exact(use.kg, use.yield, as_whole(use.kg, use.yield), whole_yield)
  }
}

proof fn recalling_spares_the_rest(uses: [Spent], notice: Withdrawal, scope: Scope) {
  spec kept = uses.filter(use => not notice.covers(use.origin.harvested))
  claim spent_of(kept, notice.farm, notice.scheme, scope.without([notice]))
    == spent_of(uses, notice.farm, notice.scheme, scope.without([notice]))
}

proof fn nothing_is_left_to_recall(accounts: Accounts, notice: Withdrawal, scope: Scope) {
  require every use in accounts.uses(notice.farm, notice.scheme) {
    not notice.covers(use.origin.harvested)
  }

  claim accounts.spent_in(scope) == accounts.spent_in(scope.without([notice]))

  prove every key, uses in accounts.spent {
    spent_of(uses, key.0, key.1, scope) == spent_of(uses, key.0, key.1, scope.without([notice]))
  }
}

proof fn exact_adds_up_in_scopes(some_lots: [Lot], others: [Lot], all: [Lot]) {
  require every scope: Scope {
    scope.credit_in(all) == scope.credit_in(some_lots) + scope.credit_in(others)
  }

  claim every scope: Scope, yield: Yield {
    exact(scope.credit_in(all), yield)
      == exact(scope.credit_in(some_lots), yield) + exact(scope.credit_in(others), yield)
  }
}

pub proof fn all_lasts_today(accounts: Accounts, form: Text, scheme: Text) {
  claim accounts.held_on(form, scheme, accounts.today) == accounts.held(form, scheme)
}
