// Credit that has been sold or has repaid a debt. It's kept in case its certificate is withdrawn or
// its sale is returned.
import ./farms { Withdrawal }
import ./scopes { Scope }
import ./shortfalls { Shortfall, Shortfalls }
import ./stock { Loss, Lot }
import ./weights { Amount, Kg, Yield, as_whole, exact }

// A lot that was used under `scheme`. It keeps all of its labels until they're withdrawn, even past
// their last days.
pub data Spent {
  scheme: Text,
  form: Text,
  yield: Yield,
  lot: Lot,
  shortfall: Size? = none,  // If it's been recalled, this is the position of its shortfall.
}

// Whether it's still certified under the scheme that it was used for.
pub fn Spent.stands(self) -> Bool { @lot.serves(@scheme) }

// Whether a notice takes away the very scheme that it was used for.
pub fn Spent.is_recalled_by(self, notice: Withdrawal) -> Bool {
  @scheme == notice.scheme and notice.covers(@lot.origin.harvested) and @stands()
}

// Where a use is kept. Uses are never removed, so this stays right.
pub data Place { farm: Text, at: Size }

pub type Spending { by_farm: Map<Text, List<Spent>> = Map() }
  claim every farm, uses in @by_farm {
    every use in uses { use.lot.origin.farm == farm }
  }

pub fn Spending.new() -> Spending { Spending {} }

pub spec fn Spending.uses_of(self, farm: Text) -> [Spent] {
  if @by_farm.get(farm) is some(uses) { uses } else { [] }
}

// The spent credit that would be in a scope if it came back, as exact whole shrimp.
pub spec fn Spending.credit_in(self, scope: Scope) -> Int {
  claim result >= 0

  @by_farm.entry_list().sum(entry => credit_of(entry.value, scope))
}

spec fn credit_of(uses: [Spent], scope: Scope) -> Int {
  claim result >= 0

  uses.sum(use => if scope.has(use.lot) { exact(use.lot.kg, use.yield) } else { 0 })
}

// The credit that was used under any of `schemes` and still stands, as exact whole shrimp.
pub spec fn Spending.backing(self, schemes: [Text]) -> Int {
  @by_farm.entry_list().sum(entry => backing_of(entry.value, schemes))
}

pub spec fn backing_of(uses: [Spent], schemes: [Text]) -> Int {
  uses.sum(use => {
    if schemes.has(use.scheme) and use.stands() { exact(use.lot.kg, use.yield) } else { 0 }
  })
}

// The debt for those of `uses` that a notice recalls. Each is rounded up by itself.
pub spec fn recalled(uses: [Spent], notice: Withdrawal) -> Kg {
  uses.sum(use => if use.is_recalled_by(notice) { as_whole(use.lot.kg, use.yield) } else { 0 })
}

pub fn Spending.add(edit self, use: Spent) -> Place {
  edit uses = @by_farm.get_or_insert(use.lot.origin.farm, [])
  uses.push(use)
  Place { farm: use.lot.origin.farm, at: uses.size - 1 }
}

// Takes out `wanted` of a use, or all that's left of it if that's less.
pub fn Spending.take_back(edit self, place: Place, wanted: Amount) -> Spent {
  edit use = @by_farm[place.farm][place.at]
  kg = min(wanted, use.lot.kg)
  use.lot.kg -= kg
  Spent { ..use, lot: Lot { ..use.lot, kg } }
}

// Removes the labels that a notice takes. Each use that it recalls becomes a shortfall, unless all
// of it has come back. Returns those uses.
pub fn Spending.withdraw(
  edit self,
  notice: Withdrawal,
  edit shortfalls: Shortfalls,
) -> List<Spent> {
  edit uses = @by_farm.get(notice.farm) else return []
  loss = Loss.withdrawal(notice)
  var recalls = List<Spent>()
  for edit use in uses {
    if use.is_recalled_by(notice) and use.lot.kg > 0 {
      recalls.push(use)
      use.shortfall =
        shortfalls.add(Shortfall { scheme: use.scheme, yield: use.yield, kg: use.lot.kg })
    }

    use.lot.labels.retain(label => not loss.takes(use.lot.origin, label))
  }

  recalls
}
