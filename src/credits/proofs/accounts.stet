// Lemmas for the claims in accounts.stet and its parts.
part of accounts

proof fn exact_adds_up_in_scopes(some_lots: [Lot], others: [Lot], all: [Lot]) {
  require every scope: Scope {
    scope.credit_in(all) == scope.credit_in(some_lots) + scope.credit_in(others)
  }

  claim every scope: Scope, yield: Yield {
    exact(scope.credit_in(all), yield)
      == exact(scope.credit_in(some_lots), yield) + exact(scope.credit_in(others), yield)
  }
}

pub proof fn all_lasts_today(accounts: Accounts, form: Text, scheme: Text) {
  claim accounts.held_on(form, scheme, accounts.today) == accounts.held(form, scheme)
}
