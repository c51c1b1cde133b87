// A scope picks out some of the credit, so that one claim can be about any part of it: one scheme's
// or several together, what a withdrawal would leave, or what lasts until a date.
import time { Date }
import ./farms { Withdrawal }
import ./papers { is_withdrawn }
import ./stock { Lot }
import ./weights { Kg }

// The credit under any of `schemes` that none of `notices` covers. With a date, it's only the
// credit that could still be used on that day.
pub spec data Scope { schemes: [Text], notices: [Withdrawal], lasting_until: Date? }

pub spec fn Scope.of(schemes: [Text]) -> Scope {
  Scope { schemes, notices: [], lasting_until: none }
}

pub spec fn Scope.without(self, notices: [Withdrawal]) -> Scope {
  Scope { ..self, notices: notices + @notices }
}

pub spec fn Scope.allows(self, farm: Text, scheme: Text, harvested: Date) -> Bool {
  @schemes.has(scheme) and not is_withdrawn(@notices, farm, scheme, harvested)
}

// Whether it has all of the credit that an order under `scheme` could use on `date`.
pub spec fn Scope.has_all_for(self, scheme: Text, date: Date) -> Bool {
  @schemes.has(scheme) and @notices.size == 0 and (@lasting_until else date) <= date
}

pub spec fn Scope.has(self, lot: Lot) -> Bool {
  any label in lot.labels {
    @allows(lot.origin.farm, label.scheme, lot.origin.harvested)
      and not (@lasting_until is some(date) and label.last_day < date)
  }
}

// Each kilogram counts once, however many of the schemes it's under.
pub spec fn Scope.credit_in(self, lots: [Lot]) -> Kg {
  claim result >= 0

  lots.sum(lot => if @has(lot) { lot.kg } else { 0 })
}
