// The order book: the orders that we've accepted, and how much of each is still to be shipped.
import csv
import time { Date }
import ./events { Sale }
import ./forms { Name }
import ./problem { Problem }
import ./weights { Weight }

pub data Booking { id: Name, due: Date, scheme: Name, form: Name, kg: Weight }

pub Booking is csv.Csv

pub type OrderBook {
  // The key is an id. Each has the weight that's still open, and they're in the order of their
  // rows.
  pub readonly bookings: Map<Text, Booking> = Map(),
}

pub fn OrderBook.new() -> OrderBook { OrderBook {} }

pub fn OrderBook.add(edit self, booking: Booking) {
  claim fails == (old @bookings).has(booking.id)
  claim if fails { identical(self, old self) }

  if @bookings.has(booking.id) { fail Problem.duplicate_order(booking.id) }
  @bookings[booking.id] = booking
}

// Takes a sale off the order that it names, if it names one.
pub fn OrderBook.ship(edit self, sale: Sale) {
  claim if fails { identical(self, old self) }

  some(id) = sale.order else return
  edit booking = @bookings.get(id) else fail Problem.unknown_order(id)
  if sale.scheme != booking.scheme or sale.form != booking.form {
    fail Problem.not_as_ordered(id, booking.scheme, booking.form)
  }

  booking.kg -= min(sale.kg, booking.kg)
}

// The open orders, in the order in which they take their turns: by due date, and then by row.
pub fn OrderBook.open_orders(self) -> List<Booking> {
  @bookings.values().filter(booking => booking.kg > 0).sorted_by(booking => booking.due)
}
