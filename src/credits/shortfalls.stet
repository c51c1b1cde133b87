// Where each debt came from, so that a return can cancel its own sale's debt and no other.
import ./weights { Amount, Yield, needed_for, whole_yield, worth }

// Weight that was used under a scheme with no credit behind it, and hasn't been returned.
pub data Shortfall {
  scheme: Text,
  yield: Yield,
  kg: Amount,
  repaid: Amount = 0,  // As whole shrimp.
}

// The debt that it made, as whole shrimp.
fn Shortfall.debt(self) -> Amount { needed_for(@kg, @yield, whole_yield) }

fn Shortfall.unpaid(self) -> Amount { max(@debt() - @repaid, 0) }

// The least of it that has to come back to cancel what's left of its debt.
pub fn Shortfall.unpaid_kg(self) -> Amount { max(@kg - worth(@repaid, whole_yield, @yield), 0) }

pub type Shortfalls {
  pub readonly all: List<Shortfall> = [],  // None is ever removed, so their positions stay right.
  queues: Map<Text, Deque<Size>> = Map(),  // For each scheme, those that may still be owed.
}

pub fn Shortfalls.new() -> Shortfalls { Shortfalls {} }

// Returns its position.
pub fn Shortfalls.add(edit self, take shortfall: Shortfall) -> Size {
  at = @all.size
  @queues.get_or_insert(shortfall.scheme, Deque()).push_back(at)
  @all.push(shortfall)
  at
}

// Counts `kg` of whole shrimp toward a scheme's debts, beginning with the oldest.
pub fn Shortfalls.repay(edit self, scheme: Str, kg: Amount) {
  edit queue = @queues.get(scheme) else return
  var left = kg
  while left > 0 and queue.first() is some(at) {
    edit oldest = @all[at]
    paid = min(left, oldest.unpaid())
    oldest.repaid += paid
    left -= paid
    if oldest.unpaid() == 0 { _ = queue.pop_front() }
  }
}

// Takes `kg` off a shortfall, and returns how much of the debt that cancels. What stays is rounded
// up as if it were all there had been, so returning everything leaves no gram owed.
pub fn Shortfalls.take_back(edit self, at: Size, kg: Amount) -> Amount {
  edit shortfall = @all[at]
  before = shortfall.unpaid()
  shortfall.kg -= kg
  before - shortfall.unpaid()
}
