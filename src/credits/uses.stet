// Credit that has been sold or has repaid a debt. It's kept in case its certificate is withdrawn or
// its sale is returned. The top of debts.stet explains how a use links up with the debts.
import ./debts { Debts, DeficitId }
import ./farms { Withdrawal }
import ./scopes { Scope }
import ./stock { Loss, Lot }
import ./weights { Amount, Kg, Yield, as_whole, exact }

// A lot that was used under `scheme`. It keeps all of its labels until they're withdrawn, even past
// their last days.
pub data Use {
  scheme: Text,
  form: Text,
  yield: Yield,
  lot: Lot,
  deficit: DeficitId? = none,  // It has one if it's been recalled.
}

// Whether it's still certified under the scheme that it was used for.
pub fn Use.stands(self) -> Bool { @lot.serves(@scheme) }

// Whether a notice takes away the very scheme that it was used for.
pub fn Use.is_recalled_by(self, notice: Withdrawal) -> Bool {
  @scheme == notice.scheme and notice.covers(@lot.origin.harvested) and @stands()
}

pub spec fn Use.credit_in(self, scope: Scope) -> Int {
  if scope.has(@lot) { exact(@lot.kg, @yield) } else { 0 }
}

pub spec fn Use.backing(self, schemes: [Text]) -> Int {
  if schemes.has(@scheme) and @stands() { exact(@lot.kg, @yield) } else { 0 }
}

// `at` is its position among its farm's uses.
pub data UseId { farm: Text, at: Size }

pub type Uses { by_farm: Map<Text, List<Use>> = Map() }
  claim every farm, uses in @by_farm {
    every use in uses { use.lot.origin.farm == farm }
  }

pub fn Uses.new() -> Uses { Uses {} }

pub spec fn Uses.of_farm(self, farm: Text) -> [Use] {
  if @by_farm.get(farm) is some(uses) { uses } else { [] }
}

// The spent credit that would be in a scope if it came back, as exact whole shrimp.
pub spec fn Uses.credit_in(self, scope: Scope) -> Int {
  claim result >= 0

  @by_farm.entry_list().sum(entry => credit_of(entry.value, scope))
}

spec fn credit_of(uses: [Use], scope: Scope) -> Int {
  claim result >= 0

  uses.sum(use => use.credit_in(scope))
}

// The credit that was used under any of `schemes` and still stands, as exact whole shrimp.
pub spec fn Uses.backing(self, schemes: [Text]) -> Int {
  claim result <= @credit_in(Scope.of(schemes))

  @by_farm.entry_list().sum(entry => backing_of(entry.value, schemes))
}

spec fn backing_of(uses: [Use], schemes: [Text]) -> Int {
  claim result <= credit_of(uses, Scope.of(schemes))

  uses.sum(use => use.backing(schemes))
}

// The debt for those of `uses` that a notice recalls. Each is rounded up by itself.
pub spec fn recalled(uses: [Use], notice: Withdrawal) -> Kg {
  uses.sum(use => {
    is_covered = use.scheme == notice.scheme and notice.covers(use.lot.origin.harvested)
    if is_covered and use.lot.serves(notice.scheme) { as_whole(use.lot.kg, use.yield) } else { 0 }
  })
}

pub fn Uses.add(edit self, use: Use) -> UseId {
  claim every scope: Scope {
    @credit_in(scope) == (old self).credit_in(scope) + use.credit_in(scope)
  }

  claim every schemes: List<Text> {
    @backing(schemes) == (old self).backing(schemes) + use.backing(schemes)
  }

  edit uses = @by_farm.get_or_insert(use.lot.origin.farm, [])
  uses.push(use)
  UseId { farm: use.lot.origin.farm, at: uses.size - 1 }
}

// How much of a use hasn't been given back.
pub fn Uses.left_of(self, id: UseId) -> Amount { @by_farm[id.farm][id.at].lot.kg }

// Takes `kg` out of a use, which has to have that much left.
pub fn Uses.release(edit self, id: UseId, kg: Amount) -> Use {
  claim result.lot.kg == kg
  claim every scope: Scope {
    @credit_in(scope) == (old self).credit_in(scope) - result.credit_in(scope)
  }

  claim every schemes: List<Text> {
    @backing(schemes) == (old self).backing(schemes) - result.backing(schemes)
  }

  edit uses = @by_farm[id.farm]
  spec before = uses
  part = uses[id.at].split_off(kg)
  prove every scope: Scope {
    credit_of(uses, scope) == credit_of(before, scope) - part.credit_in(scope)
  }

  prove every schemes: List<Text> {
    backing_of(uses, schemes) == backing_of(before, schemes) - part.backing(schemes)
  }

  part
}

fn Use.split_off(edit self, kg: Amount) -> Use {
  claim result.lot.kg == kg and @lot.origin == old @lot.origin
  claim every scope: Scope {
    @credit_in(scope) == (old self).credit_in(scope) - result.credit_in(scope)
  }

  claim every schemes: List<Text> {
    @backing(schemes) == (old self).backing(schemes) - result.backing(schemes)
  }

  @lot.kg -= kg
  Use { ..self, lot: Lot { ..@lot, kg } }
}

// Removes the labels that a notice takes. Each use that it recalls becomes a deficit, unless all
// of it has come back. Returns those uses.
pub fn Uses.withdraw(edit self, notice: Withdrawal, edit debts: Debts) -> List<Use> {
  spec owed = recalled((old self).of_farm(notice.farm), notice)
  claim result.sum(use => as_whole(use.lot.kg, use.yield)) == owed
  claim every use in @of_farm(notice.farm) { not use.is_recalled_by(notice) }
  claim every scope: Scope {
    @credit_in(scope) == (old self).credit_in(scope.without([notice]))
  }

  // All of that is owed. But for its rounding, it's just what no longer stands.
  claim debts.differs_by(old debts, notice.scheme, owed)
  claim every schemes: List<Text> {
    @backing(schemes) + debts.backing(schemes)
      == (old self).backing(schemes) + (old debts).backing(schemes)
  }

  proof other_farms_are_spared(self, notice)
  edit uses = @by_farm.get(notice.farm) else return []
  recall_all(edit uses, notice, edit debts)
}

proof fn other_farms_are_spared(all: Uses, notice: Withdrawal) {
  claim every farm, uses in all.by_farm {
    every scope: Scope {
      farm == notice.farm or credit_of(uses, scope) == credit_of(uses, scope.without([notice]))
    }
  }
}

fn recall_all(edit uses: List<Use>, notice: Withdrawal, edit debts: Debts) -> List<Use> {
  proved require every use in uses { use.lot.origin.farm == notice.farm }
  claim every use in uses {
    use.lot.origin.farm == notice.farm and not use.is_recalled_by(notice)
  }

  claim result.sum(use => as_whole(use.lot.kg, use.yield)) == recalled(old uses, notice)
  claim every scope: Scope {
    credit_of(uses, scope) == credit_of(old uses, scope.without([notice]))
  }

  claim debts.differs_by(old debts, notice.scheme, recalled(old uses, notice))
  claim every schemes: List<Text> {
    backing_of(uses, schemes) + debts.backing(schemes)
      == backing_of(old uses, schemes) + (old debts).backing(schemes)
  }

  var recalls = List<Use>()
  for at, edit use in uses {
    invariant every done in uses[..at] {
      done.lot.origin.farm == notice.farm and not done.is_recalled_by(notice)
    }

    invariant recalls.sum(one => as_whole(one.lot.kg, one.yield))
      == recalled((old uses)[..at], notice)
    invariant every scope: Scope {
      credit_of(uses[..at], scope) == credit_of((old uses)[..at], scope.without([notice]))
    }

    invariant debts.differs_by(old debts, notice.scheme, recalled((old uses)[..at], notice))
    invariant every schemes: List<Text> {
      backing_of(uses, schemes) + debts.backing(schemes)
        == backing_of(old uses, schemes) + (old debts).backing(schemes)
    }

    spec (was, earlier, before) = (use, debts, uses)
    spec owed = if use.is_recalled_by(notice) { as_whole(use.lot.kg, use.yield) } else { 0 }
    if use.is_recalled_by(notice) and use.lot.kg > 0 {
      recalls.push(use)
      id = UseId { farm: notice.farm, at }
      use.deficit = debts.add(use.scheme, use.yield, use.lot.kg, id)
    }

    use.lose(notice)
    prove every schemes: List<Text> {
      use.backing(schemes) + debts.backing(schemes)
        == was.backing(schemes) + earlier.backing(schemes)
    }

    prove recalled((old uses)[..at + 1], notice) == recalled((old uses)[..at], notice) + owed
    prove every schemes: List<Text> {
      backing_of(uses, schemes)
        == backing_of(before, schemes) - was.backing(schemes) + use.backing(schemes)
    }
  }

  recalls
}

fn Use.lose(edit self, notice: Withdrawal) {
  proved require @lot.origin.farm == notice.farm
  claim self == Use { ..old self, lot: Lot { ..old @lot, labels: @lot.labels } }
  claim @stands() == ((old self).stands() and not (old self).is_recalled_by(notice))
  claim every scope: Scope { scope.has(@lot) == scope.without([notice]).has(old @lot) }

  loss = Loss.withdrawal(notice)
  @lot.labels.retain(label => not loss.takes(@lot.origin, label))
}
