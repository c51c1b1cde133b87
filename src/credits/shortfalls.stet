// Where each debt came from, so that a return can cancel its own sale's debt and no other.
import ./weights {
  Amount, Yield, as_whole, exact, exact_adds_up, needed_for, whole_yield, within_is_exact, worth,
}

// Weight that was used under a scheme with no credit behind it, and hasn't been returned.
pub data Shortfall {
  scheme: Text,
  yield: Yield,
  kg: Amount,
  repaid: Amount = 0,  // As whole shrimp.
}

// The debt that it made, as whole shrimp.
fn Shortfall.debt(self) -> Amount { needed_for(@kg, @yield, whole_yield) }

// What rounding up added to that debt, as exact whole shrimp, if it's under any of `schemes`.
pub spec fn Shortfall.rounding(self, schemes: [Text]) -> Int {
  claim result >= 0 by {
    within_is_exact(@kg, @yield, as_whole(@kg, @yield), whole_yield)
  }

  if not schemes.has(@scheme) { return 0 }
  exact(as_whole(@kg, @yield), whole_yield) - exact(@kg, @yield)
}

fn Shortfall.unpaid(self) -> Amount { max(@debt() - @repaid, 0) }

// The least of it that has to come back to cancel what's left of its debt.
pub fn Shortfall.unpaid_kg(self) -> Amount { max(@kg - worth(@repaid, whole_yield, @yield), 0) }

pub type Shortfalls {
  pub readonly all: List<Shortfall> = [],  // None is ever removed, so their positions stay right.
  queues: Map<Text, Deque<Size>> = Map(),  // For each scheme, those that may still be owed.
}

pub fn Shortfalls.new() -> Shortfalls { Shortfalls {} }

pub spec fn Shortfalls.rounding(self, schemes: [Text]) -> Int {
  claim result >= 0

  @all.sum(shortfall => shortfall.rounding(schemes))
}

// Returns its position.
pub fn Shortfalls.add(edit self, take shortfall: Shortfall) -> Size {
  claim every schemes: List<Text> {
    @rounding(schemes) == (old self).rounding(schemes) + (old shortfall).rounding(schemes)
  }

  at = @all.size
  @queues.get_or_insert(shortfall.scheme, Deque()).push_back(at)
  @all.push(shortfall)
  at
}

// Counts `kg` of whole shrimp toward a scheme's debts, beginning with the oldest.
pub fn Shortfalls.repay(edit self, scheme: Str, kg: Amount) {
  claim every schemes: List<Text> { @rounding(schemes) == (old self).rounding(schemes) }

  edit queue = @queues.get(scheme) else return
  var left = kg
  while left > 0 and queue.first() is some(at) {
    edit oldest = @all[at]
    paid = min(left, oldest.unpaid())
    oldest.repaid += paid
    left -= paid
    if oldest.unpaid() == 0 { _ = queue.pop_front() }
  }
}

// Takes `kg` off a shortfall, and returns how much of the debt that cancels. What stays is rounded
// up as if it were all there had been, so returning everything leaves no gram owed.
pub fn Shortfalls.take_back(edit self, at: Size, kg: Amount) -> Amount {
  // It cancels no more than that weight is worth, and what rounding had added.
  spec was = (old @all)[at]
  claim every schemes: List<Text> {
    saved = (old self).rounding(schemes) - @rounding(schemes)
    if schemes.has(was.scheme) {
      exact(result, whole_yield) <= exact(kg, was.yield) + saved
    } else {
      saved == 0
    }
  }

  edit shortfall = @all[at]
  before = shortfall.unpaid()
  shortfall.kg -= kg
  canceled = before - shortfall.unpaid()

  spec (rest, yield) = (shortfall.kg, was.yield)
  spec freed = as_whole(was.kg, yield) - as_whole(rest, yield)
  prove exact(canceled, whole_yield) <= exact(freed, whole_yield)
  prove every schemes: List<Text> {
    (old self).rounding(schemes) - @rounding(schemes)
      == was.rounding(schemes) - @all[at].rounding(schemes)
  }

  canceled
}
