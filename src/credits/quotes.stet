// Whether we can accept a new order, given the ones that are already open.
import time { Date }
import ./accounts { Accounts }
import ./bookings { Booking }
import ./ledger { Ledger }
import ./orders { Answer, Order }
import ./problem { Problem }
import ./rehearsal { Rehearsal }
import ./turns { order_for, take_turn, take_turns }
import ./weights { Amount, Kg, Weight }

// A later order that would have more missing. The weights are in its own form.
pub data Shortfall { id: Text, form: Text, missing_kg: Amount, was_missing_kg: Amount }

pub data Quote {
  answer: Answer,
  left_short: List<Shortfall>,  // These are in turn.
  // If any is left short, the most that would be ready, or would be after processing.
  free_kg: Amount?,
}

// Answers as if the order were the book's last row, and due on its date. `on` is the day of asking,
// which can't be before the last event.
pub fn quote_order(ledger: Ledger, order: Order, on: Date) -> Quote {
  // An order that leaves another short is never told that it's ready, or will be.
  claim if succeeds and result.answer.verdict != :short {
    (result.answer.verdict == :promised) == not result.left_short.is_empty()
  }

  ledger.require_current(on)
  if order.date < on { fail Problem.due_too_early(order.date, on) }

  open = ledger.book.open_orders()
  later = open.filter(booking => booking.due > order.date)
  var before = ledger.accounts.draft()
  earlier = take_turns(ledger, edit before, open.filter(booking => booking.due <= order.date), on)

  var after = copy before
  var answer = take_turn(ledger, edit after, order, earlier.last()?.order.date)
  was_missing = missing_in_turn(ledger, before, later, on)
  var left_short = List<Shortfall>()
  for at, missing_kg in missing_in_turn(ledger, after, later, on) {
    if missing_kg <= was_missing[at] { continue }
    Booking { id, form, .. } = later[at]
    left_short.push(Shortfall { id, form, missing_kg, was_missing_kg: was_missing[at] })
  }

  if left_short.is_empty() { return Quote { answer, left_short, free_kg: none } }

  if answer.verdict != :short { answer.verdict = :promised }
  rehearsal = Rehearsal.new(before, ledger.yields)
  later_orders = later.map(booking => order_for(booking, on))
  free_kg = largest_below(order.kg, kg => {
    missing = rehearsal.missing([Order { ..order, kg }] + later_orders)
    missing[0] == 0 and missing[1..] == was_missing
  })

  Quote { answer, left_short, free_kg }
}

fn missing_in_turn(
  ledger: Ledger,
  take credit: Accounts,
  bookings: [Booking],
  on: Date,
) -> List<Amount> {
  take_turns(ledger, edit credit, bookings, on).map(turn => turn.answer.missing_kg)
}

// The most that fits, if zero does and `too_much` doesn't. Halving finds it because a smaller order
// never harms a later one more: each turn goes through the lots in an order that their weights
// don't affect, so if it starts with no less of any lot, it leaves no less of any.
fn largest_below(too_much: Weight, fits: fn(Weight) -> Bool fails Problem) -> Weight {
  var low: Weight = 0, high = too_much
  while high - low > 0.001 {
    middle = Kg.units((low.units + high.units) / 2)
    if fits(middle) { low = middle } else { high = middle }
  }

  low
}
