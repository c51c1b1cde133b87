// A scheme's credit repays its debt as soon as it has both.
part of accounts

// Repays what's owed under `scheme` from its credit in any form, in the order of the yield table.
pub fn Accounts.settle(edit self, id: Str, scheme: Str, yields: YieldTable) {
  claim @is_settled(scheme, yields)
  claim @conserves(old self, yields)
  claim every other: Text { @stays_settled(old self, other, yields) }
  claim @owed(scheme) <= (old self).owed(scheme)
  claim every form: Text, other: Text { 0 <= @held(form, other) <= (old self).held(form, other) }
  claim if (old self).owed(scheme) == 0 { identical(self, old self) }

  for _, form in yields.forms {
    invariant @owed(scheme) == 0
      or every name, done in yields.forms { _rest.has(name) or @held(done.name, scheme) == 0 }

    if @owed(scheme) == 0 { return }
    @repay(Cause { date: @today, event: id }, scheme, form)
  }
}

// Repays what's owed under each of these schemes in turn.
pub fn Accounts.settle_all(edit self, id: Str, schemes: [Text], yields: YieldTable) {
  claim @conserves(old self, yields)
  claim every scheme: Text {
    if (old self).is_settled(scheme, yields) or schemes.has(scheme) { @is_settled(scheme, yields) }
  }

  claim every form: Text, scheme: Text { @held(form, scheme) <= (old self).held(form, scheme) }

  for at, next in schemes {
    invariant @conserves(old self, yields)
    invariant every scheme: Text {
      if (old self).is_settled(scheme, yields) or schemes[..at].has(scheme) {
        @is_settled(scheme, yields)
      }
    }

    invariant every form: Text, scheme: Text {
      @held(form, scheme) <= (old self).held(form, scheme)
    }

    @settle(id, next, yields)
  }
}

fn Accounts.repay(edit self, cause: Cause, scheme: Str, form: Form) {
  // A debt shrinks by no more than the credit that's given up for it.
  claim is_within(
    (old self).owed(scheme) - @owed(scheme),
    whole_yield,
    (old self).held(form.name, scheme) - @held(form.name, scheme),
    form.yield,
  )

  claim every yields: YieldTable {
    if yields.lists(form) { @conserves(old self, yields) }
  }

  // It takes no more than the debt needs, and if there's that much, the debt is gone.
  spec due = repayment((old self).owed(scheme), form.yield)
  claim @held(form.name, scheme) == max((old self).held(form.name, scheme) - due, 0)
  claim @owed(scheme) == 0 or (old self).held(form.name, scheme) < due

  claim every other: Text { @owed(other) <= (old self).owed(other) }
  claim every name: Text, other: Text { 0 <= @held(name, other) <= (old self).held(name, other) }

  owed = @owed(scheme)
  spent = @spend(cause, :repaid, scheme, form, needed_for(owed, whole_yield, form.yield))

  // Each use begins as a single share, and is cut up if it repays several debts.
  shares = spent.uses.map(use => Share { use, yield: form.yield, kg: @uses.left_of(use) })
  @debts.repay(scheme, form.yield, shares, min(owed, worth(spent.kg, form.yield, whole_yield)))
}
