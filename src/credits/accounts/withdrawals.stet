// A withdrawal takes away the credit that its notice covers, whether that's held or was used.
part of accounts

// Whatever has been used already is owed.
pub fn Accounts.withdraw(edit self, notice: Withdrawal) {
  claim every _, stock in @stocks {
    every lot in stock.lots {
      if lot.origin.farm == notice.farm and notice.covers(lot.origin.harvested) {
        not lot.serves(notice.scheme)
      }
    }
  }

  // The covered credit that was used under its scheme is owed in full, and nothing else is.
  spec used = (old @uses).of_farm(notice.farm)
  claim @owed(notice.scheme) == (old self).owed(notice.scheme) + recalled(used, notice)
  claim every other: Text {
    other == notice.scheme or @owed(other) == (old self).owed(other)
  }

  claim every schemes: List<Text> { @backing(schemes) == (old self).backing(schemes) }

  claim every scope: Scope, yields: YieldTable {
    @stocked_in(scope, yields) <= (old self).stocked_in(scope.without([notice]), yields)
  }

  claim every other: Text, yields: YieldTable {
    other == notice.scheme or @stays_settled(old self, other, yields)
  }

  // It no longer stands, so a second notice can't make it owed twice.
  claim every use in @uses.of_farm(notice.farm) { not use.is_recalled_by(notice) }
  claim every scope: Scope {
    @uses.credit_in(scope) == (old @uses).credit_in(scope.without([notice]))
  }

  cause = Cause { date: @today, event: notice.id }
  for form, edit stock in @stocks {
    @journal.append(stock.lose(:withdrawal(notice)).map(lot => cause.entry(:withdrawn, form, lot)))
  }

  prove every scope: Scope, yields: YieldTable {
    @stocked_in(scope, yields) <= (old self).stocked_in(scope.without([notice]), yields)
  }

  // No scheme gains credit, so one that was settled stays so unless its debt grows below.
  prove every form: Text, scheme: Text { 0 <= @held(form, scheme) <= (old self).held(form, scheme) }

  for use in @uses.withdraw(notice, edit @debts) {
    @journal.push(cause.use_entry(:recalled, notice.scheme, use.form, use.lot))
  }
}
