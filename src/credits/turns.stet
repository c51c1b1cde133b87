// Open orders take turns at the credit, so that none of it is promised twice.
import time { Date }
import ./accounts { Accounts }
import ./bookings { Booking }
import ./forms { whole }
import ./ledger { Ledger }
import ./orders { Answer, Order, answer_from }
import ./problem { Problem }
import ./weights { Amount }

// An open order, for its open weight on its day. Its answer assumes that earlier turns get filled.
pub data Turn { id: Text, order: Order, answer: Answer }

// All that the turns buy under one scheme, as whole shrimp, and the day of the first that does.
pub data Total { scheme: Text, kg: Amount, first_day: Date }

pub data Plan { turns: List<Turn>, totals: List<Total> }

// Answers each open order in turn. `on` is the day of asking, which can't be before the last event.
pub fn plan_orders(ledger: Ledger, on: Date) -> Plan {
  ledger.require_current(on)
  var credit = ledger.accounts.draft()
  turns = take_turns(ledger, edit credit, ledger.book.open_orders(), on)
  Plan { turns, totals: totals_of(ledger, turns) }
}

// An order that's overdue ships on the day of asking.
pub fn order_for(booking: Booking, on: Date) -> Order {
  Order { date: max(booking.due, on), scheme: booking.scheme, form: booking.form, kg: booking.kg }
}

pub fn take_turns(
  ledger: Ledger,
  edit credit: Accounts,
  bookings: [Booking],
  on: Date,
) -> List<Turn> {
  var turns = List<Turn>()
  for booking in bookings {
    order = order_for(booking, on)
    answer = take_turn(ledger, edit credit, order, turns.last()?.order.date)
    turns.push(Turn { id: booking.id, order, answer })
  }

  turns
}

// Answers an order from `credit`, and leaves that as it would be once the order was filled.
pub fn take_turn(
  ledger: Ledger,
  edit credit: Accounts,
  order: Order,
  previous_day: Date?,
) -> Answer {
  credit.advance(order.date)
  var answer = answer_from(ledger, credit, order)
  answer.ships_after_another = answer.verdict != :ready and previous_day == order.date

  // The sale takes all that the runs make and all that's bought, so neither has to be stored.
  for run in answer.runs { credit.set_aside(run.from, order.scheme, run.input_kg) }
  credit.set_aside(order.form, order.scheme, order.kg)
  credit.assume_repaid(order.scheme)
  answer
}

fn totals_of(ledger: Ledger, turns: [Turn]) -> List<Total> {
  var totals = List<Total>()
  for scheme, _ in ledger.register.schemes {
    buyers = turns.filter(turn => turn.order.scheme == scheme and turn.answer.verdict == :short)
    first = buyers.first() else continue
    var kg: Amount = 0
    for turn in buyers {
      purchase = turn.answer.purchases.first_where(choice => choice.form == whole)
        else panic("every form can be made from whole shrimp")
      kg = kg.checked_add(purchase.kg) else fail Problem.too_much_to_buy(scheme)
    }

    totals.push(Total { scheme, kg, first_day: first.order.date })
  }

  totals
}
