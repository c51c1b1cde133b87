// A sale uses the credit that there is in its form, and owes for the rest.
part of accounts

// What a sale drew on, which a return gives back.
pub data Cover {
  uses: List<UseId> = [],      // They're in the order in which the sale used them.
  deficit: DeficitId? = none,  // It has one if it had too little credit.
}

pub fn Accounts.sell(edit self, id: Str, scheme: Str, form: Form, kg: Weight) -> Cover {
  // A sale uses all the credit that it can. The rest is owed in full, and nothing else is.
  spec covered = min(kg, (old self).held(form.name, scheme))
  claim @held(form.name, scheme) == (old self).held(form.name, scheme) - covered
  claim @owed(scheme) == (old self).owed(scheme) + as_whole(kg - covered, form.yield)
  claim every other: Text { other == scheme or @owed(other) == (old self).owed(other) }
  claim every schemes: List<Text> {
    @backing(schemes)
      == (old self).backing(schemes) + if schemes.has(scheme) { exact(kg, form.yield) } else { 0 }
  }

  claim every yields: YieldTable {
    if yields.lists(form) { @adds_no_credit(old self, yields) }
  }

  claim every other: Text, yields: YieldTable {
    other == scheme or @stays_settled(old self, other, yields)
  }

  // The kilograms that it uses are gone from the stock that all schemes share.
  claim @held(form.name, none) == (old self).held(form.name, none) - covered

  cause = Cause { date: @today, event: id }
  Spent { kg: covered_kg, uses } = @spend(cause, :sold, scheme, form, kg)
  uncovered = kg - covered_kg
  if uncovered == 0 { return Cover { uses } }

  @journal.push(cause.bare_entry(:oversold, scheme, form.name, uncovered))
  Cover { uses, deficit: @debts.add(scheme, form.yield, uncovered) }
}
