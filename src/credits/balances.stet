// How much may still be sold under each scheme.
import time { Date }
import ./ledger { Ledger }
import ./schemes { end_of_time }
import ./stock { Lot }
import ./weights { Amount, worth }

// One scheme's credit in one form.
pub data Balance {
  scheme: Text,
  form: Text,
  credit_kg: Amount,
  shared_kg: Amount,        // The part of it that also counts under another scheme.
  if_processed_kg: Amount,  // What it would be if all the credit that can become this form did.
  next_expiry: Expiry?,
}

pub data Expiry { last_day: Date, kg: Amount }

// A balance for each scheme and form, on `date`, which can't be before the last event.
pub fn balances(ledger: Ledger, date: Date) -> List<Balance> {
  ledger.require_current(date)
  stocks = Map.of(ledger.yields.forms.keys(), form => (form, ledger.accounts.stock_on(form, date)))

  var all = List<Balance>()
  for scheme, _ in ledger.register.schemes {
    for name, form in ledger.yields.forms {
      lots = stocks[name].lots.filter(lot => lot.serves(scheme))
      credit_kg = lots.sum(lot => lot.kg)
      convertible_kg = ledger.yields.sources_of(form).sum(source => {
        usable = stocks[source.name].lots.filter(lot => lot.serves(scheme))
        usable.sum(lot => worth(lot.kg, source.yield, form.yield))
      })

      all.push(Balance {
        scheme,
        form: name,
        credit_kg,
        shared_kg: lots.sum(lot => if lot.labels.size > 1 { lot.kg } else { 0 }),
        if_processed_kg: credit_kg + convertible_kg,
        next_expiry: next_expiry(lots, scheme),
      })
    }
  }

  all
}

fn next_expiry(lots: [Lot], scheme: Str) -> Expiry? {
  labels = lots.flat_map(lot => lot.labels.filter(label => label.scheme == scheme))
  soonest = try labels.min_by(label => label.last_day)
  if soonest.last_day == end_of_time { return none }
  Expiry {
    last_day: soonest.last_day,
    kg: lots.sum(lot => if lot.labels.has(soonest) { lot.kg } else { 0 }),
  }
}
