// The things that happen to a processor, which a ledger records.
import csv
import time { Date }
import ./farms { Withdrawal }
import ./forms { Name }
import ./weights { Weight }

pub data Delivery { id: Name, date: Date, farm: Name, harvested: Date, form: Name, kg: Weight }
  where harvested <= date, "the harvest is after the delivery"

// A processing run. It converts as much credit as it has input, or all there is if that's less.
pub data Run {
  id: Text,
  date: Date,
  from: Name,
  to: Name,
  input_kg: Weight,
  output_kg: Weight? = none,  // If this is below the table's yield, the credit shrinks with it.
  scheme: Text? = none,       // Without one, the run converts any scheme's credit.
}

// A sale with no scheme carried no claim, and uses no credit.
pub data Sale {
  id: Text,
  date: Date,
  scheme: Text?,
  form: Name,
  kg: Weight,
  order: Text? = none,  // The id of the order that it ships.
}

// Shrimp that a customer sent back. `sale` is the id of a sale that's dated before this day.
pub data Return { id: Text, date: Date, sale: Text, kg: Weight }

pub Delivery is csv.Csv
pub Run is csv.Csv
pub Sale is csv.Csv
pub Return is csv.Csv

pub type Event =
  | withdrawal(Withdrawal)
  | returned(Return)
  | delivery(Delivery)
  | run(Run)
  | sale(Sale)

pub fn Event.date(self) -> Date {
  match self {
    :withdrawal(withdrawal) => withdrawal.date
    :returned(returned) => returned.date
    :delivery(delivery) => delivery.date
    :run(run) => run.date
    :sale(sale) => sale.date
  }
}
