// Where each debt came from, so that a return can cancel its own sale's debt and no other.
import ./weights { Amount, Kg, Yield, as_whole, exact, needed_for, whole_yield, worth }

// Weight that was used under a scheme with no credit behind it, and hasn't been returned.
pub data Shortfall { scheme: Text, yield: Yield, kg: Amount }

// The debt that it made, as whole shrimp.
fn Shortfall.debt(self) -> Amount { needed_for(@kg, @yield, whole_yield) }

// They're in the order in which they arose, and are never removed.
pub type Shortfalls { all: List<Shortfall> = [] }

pub fn Shortfalls.new() -> Shortfalls { Shortfalls {} }

// Returns its position.
pub fn Shortfalls.add(edit self, take shortfall: Shortfall) -> Size {
  @all.push(shortfall)
  @all.size - 1
}

// How much of a shortfall's debt is left, if its scheme owes `owed` in all. The oldest debts count
// as repaid first.
fn Shortfalls.unpaid(self, at: Size, owed: Amount) -> Amount {
  var left = owed
  for later in reverse @all[at + 1..] {
    if left == 0 { break }
    if later.scheme == @all[at].scheme { left -= min(later.debt(), left) }
  }

  min(left, @all[at].debt())
}

// The least of a shortfall that has to come back to cancel what's left of its debt.
pub fn Shortfalls.unpaid_kg(self, at: Size, owed: Amount) -> Amount {
  shortfall = @all[at]
  shortfall.kg - worth(shortfall.debt() - @unpaid(at, owed), whole_yield, shortfall.yield)
}

// Takes `kg` off a shortfall, and returns how much of the debt that cancels. What stays is rounded
// up as if it were all there had been, so returning everything leaves no gram owed.
pub fn Shortfalls.take_back(edit self, at: Size, kg: Amount, owed: Amount) -> Amount {
  (unpaid, before) = (@unpaid(at, owed), @all[at].debt())
  @all[at].kg -= kg
  min(unpaid, before - @all[at].debt())
}
