// How much may still be sold under each scheme.
import time { Date }
import ./forms { Form }
import ./ledger { Ledger }
import ./schemes { end_of_time }
import ./stock { Label, Lot, made_of_all }
import ./weights { Amount, Kg, Yield, worth }

// One scheme's credit in one form.
pub data Balance {
  scheme: Text,
  form: Text,
  credit_kg: Amount,
  shared_kg: Amount,        // The part of it that also counts under another scheme.
  if_processed_kg: Amount,  // What it would be if all the credit that can become this form did.
  next_expiry: Expiry?,
}

pub data Expiry { last_day: Date, kg: Amount }

pub spec fn Balance.is_right(self, ledger: Ledger, date: Date) -> Bool {
  lots = ledger.accounts.lots_on(@form, date)
  @credit_kg == ledger.accounts.held_on(@form, @scheme, date)
    and @shared_kg
      == lots.sum(lot => if lot.serves(@scheme) and lot.labels.size > 1 { lot.kg } else { 0 })
    and ledger.yields.forms.get(@form) is some(form)
    and @if_processed_kg == ledger.accounts.if_processed(ledger.yields, @scheme, form, date)
    and is_next_expiry(@next_expiry, lots, @scheme)
}

// Whether some credit ends on that day, none ends sooner, and the weight is all that ends then.
pub spec fn is_next_expiry(expiry: Expiry?, lots: [Lot], scheme: Text) -> Bool {
  last_day = expiry?.last_day else end_of_time
  ending = Label { scheme, last_day }
  (every lot in lots {
    every label in lot.labels { label.scheme != scheme or label.last_day >= last_day }
  })
    and if expiry is some(next) {
      last_day != end_of_time
        and lots.any(lot => lot.labels.has(ending))
        and next.kg == lots.sum(lot => if lot.labels.has(ending) { lot.kg } else { 0 })
    } else {
      true
    }
}

// A balance for each scheme and form, on `date`, which can't be before the last event.
pub fn balances(ledger: Ledger, date: Date) -> List<Balance> {
  claim fails == (date < ledger.accounts.today)
  claim if succeeds {
    every row in result { row.is_right(ledger, date) }
  }

  claim if succeeds {
    every scheme, _ in ledger.register.schemes {
      every form, _ in ledger.yields.forms {
        result.any(row => row.scheme == scheme and row.form == form)
      }
    }
  }

  ledger.require_current(date)
  var lots_by_form = Map<Text, List<Lot>>()
  for form, _ in ledger.yields.forms { lots_by_form[form] = ledger.accounts.lots_on(form, date) }

  var all = List<Balance>()
  for scheme, _ in ledger.register.schemes {
    for _, form in ledger.yields.forms {
      all.push(balance(ledger, lots_by_form, scheme, form, date))
    }
  }

  all
}

// `lots_by_form` has the lots as they are on `date`, and every figure comes from those.
fn balance(
  ledger: Ledger,
  lots_by_form: Map<Text, List<Lot>>,
  scheme: Text,
  form: Form,
  date: Date,
) -> Balance {
  proved require ledger.yields.lists(form)
  proved require every name, _ in ledger.yields.forms {
    ledger.accounts.lots_on(name, date) returns _
      and lots_by_form.get(name) == ledger.accounts.lots_on(name, date)
  }

  claim result.scheme == scheme and result.form == form.name and result.is_right(ledger, date)

  lots = lots_by_form[form.name]
  prove lots == ledger.accounts.lots_on(form.name, date)
  credit_kg = lots.sum(lot => if lot.serves(scheme) { lot.kg } else { 0 })
  sources = ledger.yields.sources_of(form)
  var convertible_kg: Kg = 0
  for at, source in sources {
    invariant convertible_kg
      == sources[..at].sum(done => ledger.accounts.makes(scheme, done, form, date))

    convertible_kg += convertible(lots_by_form[source.name], scheme, source.yield, form.yield)
  }

  Balance {
    scheme,
    form: form.name,
    credit_kg,
    shared_kg: lots.sum(lot => if lot.serves(scheme) and lot.labels.size > 1 { lot.kg } else { 0 }),
    if_processed_kg: credit_kg + convertible_kg,
    next_expiry: next_expiry(lots, scheme),
  }
}

fn convertible(lots: [Lot], scheme: Text?, from: Yield, to: Yield) -> Amount {
  claim result == made_of_all(lots, scheme, from, to)

  var kg: Kg = 0
  for lot in lots {
    if lot.serves(scheme) { kg += worth(lot.kg, from, to) }
  }

  kg
}

fn next_expiry(lots: [Lot], scheme: Text) -> Expiry? {
  claim is_next_expiry(result, lots, scheme)

  labels = lots.flat_map(lot => lot.labels.filter(label => label.scheme == scheme))
  soonest = try labels.min_by(label => label.last_day)
  if soonest.last_day == end_of_time { return none }
  Expiry {
    last_day: soonest.last_day,
    kg: lots.sum(lot => if lot.labels.has(soonest) { lot.kg } else { 0 }),
  }
}
