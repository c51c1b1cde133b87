// Open orders take turns at the credit, so that none of it is promised twice.
import time { Date }
import ./accounts { Accounts, all_lasts_today }
import ./bookings { Booking }
import ./forms { YieldTable, whole }
import ./ledger { Ledger }
import ./orders { Answer, Order, answer_from }
import ./problem { Problem }
import ./scopes { Scope }
import ./weights { Amount, exact, within_is_exact }

// An open order, for its open weight on its day. Its answer assumes that earlier turns get filled.
pub data Turn { id: Text, order: Order, answer: Answer }

// All that the turns buy under one scheme, as whole shrimp, and the day of the first that does.
pub data Total { scheme: Text, kg: Amount, first_day: Date }

pub data Plan { turns: List<Turn>, totals: List<Total> }

// The credit that an answer counts toward its order, as exact whole shrimp, if it all has to come
// from this scope.
pub spec fn counted(scope: Scope, order: Order, answer: Answer, yields: YieldTable) -> Int {
  if not scope.has_all_for(order.scheme, order.date) { return 0 }
  exact(order.kg - answer.missing_kg, yields.yield_of(order.form))
}

// Answers each open order in turn. `on` is the day of asking, which can't be before the last event.
pub fn plan_orders(ledger: Ledger, on: Date) -> Plan {
  // Take any set of schemes and any day. Their orders from that day on count no more than the
  // credit under them that lasts until then, with a kilogram that's under several of them taken
  // once.
  claim if succeeds {
    every scope: Scope {
      result.turns.sum(turn => counted(scope, turn.order, turn.answer, ledger.yields))
        <= ledger.accounts.stocked_in(scope, ledger.yields)
    }
  }

  claim if succeeds { are_turns_of(result.turns, ledger.book.open_orders(), on) }

  ledger.require_current(on)
  var credit = ledger.accounts.draft()
  turns = take_turns(ledger, edit credit, ledger.book.open_orders(), on)
  Plan { turns, totals: totals_of(ledger, turns) }
}

pub spec fn are_turns_of(turns: [Turn], bookings: [Booking], on: Date) -> Bool {
  turns.size == bookings.size and every at, turn in turns {
    Booking { id, due, scheme, form, kg } = bookings[at]
    turn.id == id
      and turn.order == Order { date: if due < on { on } else { due }, scheme, form, kg }
  }
}

// An order that's overdue ships on the day of asking.
pub fn order_for(booking: Booking, on: Date) -> Order {
  Order { date: max(booking.due, on), scheme: booking.scheme, form: booking.form, kg: booking.kg }
}

pub fn take_turns(
  ledger: Ledger,
  edit credit: Accounts,
  bookings: [Booking],
  on: Date,
) -> List<Turn> {
  claim if succeeds { are_turns_of(result, bookings, on) }
  claim if succeeds {
    every scope: Scope {
      result.sum(turn => counted(scope, turn.order, turn.answer, ledger.yields))
        <= (old credit).stocked_in(scope, ledger.yields) - credit.stocked_in(scope, ledger.yields)
    }
  }

  var turns = List<Turn>()
  for at, booking in bookings {
    invariant are_turns_of(turns, bookings[..at], on)

    order = order_for(booking, on)
    answer = take_turn(ledger, edit credit, order, turns.last()?.order.date)
    turns.push(Turn { id: booking.id, order, answer })
  }

  turns
}

// Answers an order from `credit`, and leaves that as it would be once the order was filled.
pub fn take_turn(
  ledger: Ledger,
  edit credit: Accounts,
  order: Order,
  previous_day: Date?,
) -> Answer {
  claim if succeeds {
    every scope: Scope {
      counted(scope, order, result, ledger.yields)
        <= (old credit).stocked_in(scope, ledger.yields) - credit.stocked_in(scope, ledger.yields)
    }
  }

  claim if succeeds { result.verdict != :promised }

  // A debt is bought for only once.
  claim if succeeds {
    result.owed_kg == (old credit).owed(order.scheme) and every scheme: Text {
      credit.owed(scheme) == if scheme == order.scheme { 0 } else { (old credit).owed(scheme) }
    }
  }

  credit.advance(order.date)
  var answer = answer_from(ledger, credit, order)
  answer.ships_after_another = answer.verdict != :ready and previous_day == order.date

  // The sale takes all that the runs make and all that's bought, so neither has to be stored.
  spec (start, yields) = (credit, ledger.yields)
  spec yield = yields.yield_of(order.form)
  for at, run in answer.runs {
    invariant every form: Text {
      answer.runs[..at].any(done => done.from == form)
        or credit.held(form, order.scheme) == start.held(form, order.scheme)
    }

    invariant every scope: Scope {
      start.stocked_in(scope, yields) - credit.stocked_in(scope, yields)
        >= if scope.has_all_for(order.scheme, order.date) {
          exact(answer.runs[..at].sum(done => done.output_kg), yield)
        } else {
          0
        }
    }

    proof all_lasts_today(start, run.from, order.scheme)
    proof within_is_exact(run.output_kg, yield, run.input_kg, yields.yield_of(run.from))
    prove run.input_kg <= credit.held(run.from, order.scheme)
    prove exact(run.output_kg, yield) <= exact(run.input_kg, yields.yield_of(run.from))
    credit.set_aside(run.from, order.scheme, run.input_kg)
  }

  spec (made_kg, sold_kg) = (answer.runs.sum(run => run.output_kg), min(order.kg, answer.held_kg))
  proof all_lasts_today(start, order.form, order.scheme)
  prove credit.held(order.form, order.scheme) == answer.held_kg

  // What the answer counts is what its runs make, and what's held in its own form.
  prove order.kg - answer.missing_kg == made_kg + sold_kg
  prove exact(order.kg - answer.missing_kg, yield) == exact(made_kg, yield) + exact(sold_kg, yield)
  credit.set_aside(order.form, order.scheme, order.kg)

  prove every scope: Scope {
    start.stocked_in(scope, yields) <= (old credit).stocked_in(scope, yields)
  }

  credit.assume_repaid(order.scheme)
  answer
}

fn totals_of(ledger: Ledger, turns: [Turn]) -> List<Total> {
  var totals = List<Total>()
  for scheme, _ in ledger.register.schemes {
    buyers = turns.filter(turn => turn.order.scheme == scheme and turn.answer.verdict == :short)
    first = buyers.first() else continue
    var kg: Amount = 0
    for turn in buyers {
      purchase = turn.answer.purchases.first_where(choice => choice.form == whole)
        else panic("every form can be made from whole shrimp")
      kg = kg.checked_add(purchase.kg) else fail Problem.too_much_to_buy(scheme)
    }

    totals.push(Total { scheme, kg, first_day: first.order.date })
  }

  totals
}
