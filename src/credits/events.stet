// The things that happen to a processor, which a ledger records.
import time { Date }
import ./forms { Name }
import ./weights { Weight }

pub data Delivery { id: Name, date: Date, farm: Name, harvested: Date, form: Name, kg: Weight }
  where harvested <= date, "the harvest is after the delivery"

pub type Event = delivery(Delivery)

pub fn Event.date(self) -> Date {
  match self {
    :delivery(delivery) => delivery.date
  }
}
