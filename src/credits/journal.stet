// The audit trail: an entry for each change to the credit, and for each delivery that fell short.
import time { Date }
import ./farms { Shortcoming }
import ./stock { Lot }
import ./weights { Amount }

pub type Movement =
  | earned
  | unearned(Shortcoming)
  | processed
  | produced
  | sold
  | oversold  // It was sold with no credit behind it, and is owed.
  | repaid
  | expired    // The lot may still be credit under its other schemes.
  | withdrawn  // The same goes for this.
  | recalled   // It was withdrawn after it had been used, and is owed.
  | returned
  | returned_bare  // It was sold without credit, or its credit has expired or been withdrawn since.
  | canceled       // A debt ended because the shrimp that it was for came back.
  | undone         // It had repaid such a debt, and is credit again.

pub fn Movement.title(self) -> Str {
  match self {
    :earned => "earned"
    :unearned(:not_certified) => "not certified"
    :unearned(:withdrawn) => "certificate withdrawn"
    :unearned(:over_volume) => "over approved volume"
    :processed => "processed"
    :produced => "produced"
    :sold => "sold"
    :oversold => "sold without credit"
    :repaid => "repaid"
    :expired => "expired"
    :withdrawn => "withdrawn"
    :recalled => "withdrawn after use"
    :returned => "returned"
    :returned_bare => "returned without credit"
    :canceled => "debt canceled"
    :undone => "repayment undone"
  }
}

pub data Entry {
  date: Date,
  event: Text?,  // The id of the record that caused it. An expiry has none.
  movement: Movement,
  schemes: List<Text>,
  form: Text,
  kg: Amount,
  delivery: Text?,  // The id of the delivery that the credit came from.
}

// What the entries for one event have in common.
pub data Cause { date: Date, event: Text? }

pub fn Cause.entry(self, movement: Movement, form: Str, lot: Lot) -> Entry {
  Entry {
    date: @date,
    event: @event,
    movement,
    schemes: lot.labels.map(label => label.scheme),
    form,
    kg: lot.kg,
    delivery: lot.origin.delivery,
  }
}

// An entry that names just the scheme that a lot was used under, whatever its labels.
pub fn Cause.use_entry(self, movement: Movement, scheme: Str, form: Str, lot: Lot) -> Entry {
  Entry {
    date: @date,
    event: @event,
    movement,
    schemes: [scheme],
    form,
    kg: lot.kg,
    delivery: lot.origin.delivery,
  }
}

// An entry for weight that has no credit behind it.
pub fn Cause.bare_entry(self, movement: Movement, scheme: Text?, form: Str, kg: Amount) -> Entry {
  schemes: List<Text> = if scheme is some(name) { [name] } else { [] }
  Entry { date: @date, event: @event, movement, schemes, form, kg, delivery: none }
}
