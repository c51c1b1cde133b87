// The order book: the orders that we've accepted, and how much of each is still to be shipped.
import csv
import time { Date }
import ./events { Sale }
import ./forms { Name }
import ./problem { Problem }
import ./weights { Kg, Weight }

pub data Booking { id: Name, due: Date, scheme: Name, form: Name, kg: Weight }

pub Booking is csv.Csv

pub type OrderBook {
  // The key is an id. Each has the weight that's still open, and they're in the order of their
  // rows.
  pub readonly bookings: Map<Text, Booking> = Map(),
}

pub fn OrderBook.new() -> OrderBook { OrderBook {} }

pub fn OrderBook.add(edit self, booking: Booking) {
  claim fails == (old @bookings).has(booking.id)
  claim if fails { identical(self, old self) }

  if @bookings.has(booking.id) { fail Problem.duplicate_order(booking.id) }
  @bookings[booking.id] = booking
}

// Takes a sale off the order that it names, if it names one.
pub fn OrderBook.ship(edit self, sale: Sale) {
  claim succeeds
    == (sale.order is none
      or sale.order is some(id)
        and (old @bookings).get(id) is some(booking)
        and sale.scheme == booking.scheme
        and sale.form == booking.form)
  claim if fails { identical(self, old self) }
  claim if succeeds {
    every id, was in old @bookings {
      shipped: Kg = if sale.order == id { sale.kg } else { 0 }
      @bookings.get(id) == Booking { ..was, kg: max(was.kg - shipped, 0) }
    }
  }

  some(id) = sale.order else return
  edit booking = @bookings.get(id) else fail Problem.unknown_order(id)
  if sale.scheme != booking.scheme or sale.form != booking.form {
    fail Problem.not_as_ordered(id, booking.scheme, booking.form)
  }

  booking.kg -= min(sale.kg, booking.kg)
}

// The open orders, in the order in which they take their turns: by due date, and then by row.
pub fn OrderBook.open_orders(self) -> List<Booking> {
  claim is_permutation(result, @bookings.values().filter(booking => booking.kg > 0))
  claim every at, booking in result { result[..at].all(earlier => earlier.due <= booking.due) }

  @bookings.values().filter(booking => booking.kg > 0).sorted_by(booking => booking.due)
}
