// The terms in which claims speak of the accounts. None of this is compiled.
part of accounts

// The credit in one form under `scheme`. With no scheme it's all of it, with each kilogram once.
pub spec fn Accounts.held(self, form: Str, scheme: Text?) -> Kg {
  if @stocks.get(form) is some(stock) { credit_in(stock.lots, scheme) } else { 0 }
}

pub spec fn Accounts.lots_of(self, form: Str) -> [Lot] {
  if @stocks.get(form) is some(stock) { stock.lots } else { [] }
}

pub spec fn Accounts.held_in(self, form: Str, scope: Scope) -> Kg {
  if @stocks.get(form) is some(stock) { scope.credit_in(stock.lots) } else { 0 }
}

// The credit in one form whose label for `scheme` lasts until `date`.
pub spec fn Accounts.held_on(self, form: Str, scheme: Str, date: Date) -> Kg {
  some(stock) = @stocks.get(form) else return 0
  stock.lots.sum(lot => {
    if lot.labels.any(label => label.scheme == scheme and date <= label.last_day) {
      lot.kg
    } else {
      0
    }
  })
}

// The credit that `form` would have on `date` if all that can become it did, in one run per source.
pub spec fn Accounts.if_processed(
  self,
  yields: YieldTable,
  scheme: Text,
  form: Form,
  date: Date,
) -> Kg {
  sources = yields.forms.values().filter(source => form.made_from.has(source.name))
  @held_on(form.name, scheme, date) + sources.sum(source => @makes(scheme, source, form, date))
}

pub spec fn Accounts.makes(self, scheme: Text, from: Form, to: Form, date: Date) -> Kg {
  claim result >= 0

  made_of_all(@lots_on(from.name, date), scheme, from.yield, to.yield)
}

// What's owed under any of `schemes`, as exact whole shrimp.
pub spec fn Accounts.owed_under(self, schemes: [Text]) -> Int { @debts.owed_under(schemes) }

// The credit in a scope that's held in any form, as exact whole shrimp.
pub spec fn Accounts.stocked_in(self, scope: Scope, yields: YieldTable) -> Int {
  @stocks.entry_list()
    .sum(entry => exact(scope.credit_in(entry.value.lots), yields.yield_of(entry.key)))
}

// Held or spent, all of this has to have been earned.
pub spec fn Accounts.credited(self, scope: Scope, yields: YieldTable) -> Int {
  @stocked_in(scope, yields) + @uses.credit_in(scope)
}

// Whether no credit or unknown form has appeared since `earlier`.
pub spec fn Accounts.adds_no_credit(self, earlier: Accounts, yields: YieldTable) -> Bool {
  (every scope: Scope { @credited(scope, yields) <= earlier.credited(scope, yields) })
    and (@has_only_forms_of(yields) or not earlier.has_only_forms_of(yields))
}

// Whether that's so, and the sales have just the backing that they had.
pub spec fn Accounts.conserves(self, earlier: Accounts, yields: YieldTable) -> Bool {
  @adds_no_credit(earlier, yields)
    and every schemes: List<Text> { @backing(schemes) == earlier.backing(schemes) }
}

pub spec fn Accounts.has_only_forms_of(self, yields: YieldTable) -> Bool {
  every form, _ in @stocks { yields.forms.has(form) }
}

// What these schemes' sales are answered by: credit that was spent and still stands, and debt,
// before either was rounded up.
pub spec fn Accounts.backing(self, schemes: [Text]) -> Int {
  @uses.backing(schemes) + @debts.backing(schemes)
}

// Whether a scheme either owes nothing or has no credit left in any form.
pub spec fn Accounts.is_settled(self, scheme: Str, yields: YieldTable) -> Bool {
  @owed(scheme) == 0 or every _, form in yields.forms { @held(form.name, scheme) == 0 }
}

spec fn Accounts.stays_settled(self, earlier: Accounts, scheme: Str, yields: YieldTable) -> Bool {
  @is_settled(scheme, yields) or not earlier.is_settled(scheme, yields)
}

// Whether all that's happened since `earlier` is that a scheme's sales need less backing, by
// `weight` in exact whole shrimp. No credit has appeared that wasn't spent, and no debt has grown.
pub spec fn Accounts.undoes(
  self,
  earlier: Accounts,
  scheme: Text,
  weight: Int,
  yields: YieldTable,
) -> Bool {
  @adds_no_credit(earlier, yields)
    and (every schemes: List<Text> {
      @backing(schemes) == earlier.backing(schemes) - if schemes.has(scheme) { weight } else { 0 }
    })
    and (every other: Text { @owed(other) <= earlier.owed(other) })
    and @held_or_used(scheme, yields) <= earlier.held_or_used(scheme, yields)
}

// A scheme's credit that's held, or was used under it and still stands, as exact whole shrimp.
spec fn Accounts.held_or_used(self, scheme: Text, yields: YieldTable) -> Int {
  @stocked_in(Scope.of([scheme]), yields) + @uses.backing([scheme])
}

// Whether only the schemes of these lots have gained credit since `earlier`.
spec fn Accounts.gains_only(self, earlier: Accounts, lots: [Lot]) -> Bool {
  every name: Text, other: Text {
    credit_in(lots, other) > 0 or @held(name, other) == earlier.held(name, other)
  }
}
