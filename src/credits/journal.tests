// Reads the journal as an auditor would, with nothing else but the records and the yields.
import ./balances { Balance, balances }
import ./ledger { Ledger }
import ./setups { Plant, Setup, cut_of }
import ./small_world { Step, World, beginnings, date_of, opening, repaying, shipping }
import ./weights { Kg }

data Gram { delivery: Text?, form: Text, schemes: List<Text> }

data Audit { grams: List<Gram> = [] }

// The grams that an entry could be about. A sale names just one of a gram's schemes, and takes the
// grams that have the fewest.
fn Audit.positions(self, entry: Entry) -> List<Int> {
  var found = List<Int>()
  for at, gram in @grams {
    if gram.delivery == entry.delivery
        and gram.form == entry.form
        and entry.schemes.all(scheme => gram.schemes.has(scheme)) {
      found.push(at)
    }
  }

  expect found.size >= entry.kg.units
  found.sort_by(at => @grams[at].schemes.size)
  found.truncate(entry.kg.units)
  found
}

fn Audit.read(edit self, entry: Entry) {
  Entry { delivery, form, schemes, .. } = entry
  match entry.movement {
    :earned | :produced | :returned | :undone =>
      @grams.grow_by(entry.kg.units, Gram { delivery, form, schemes })
    :processed | :sold | :repaid => for at in reverse @positions(entry).sorted() {
      _ = @grams.remove(at)
    }
    :expired | :withdrawn => for at in @positions(entry) {
      @grams[at].schemes.retain(scheme => not schemes.has(scheme))
    }
    :oversold | :recalled | :unearned(_) | :returned_bare | :canceled => {}
  }
}

// One repayment can take from several deliveries. It has an entry for each, and is rounded once.
fn grams_owed(setup: Setup, journal: [Entry], scheme: Text) -> Int {
  own = journal.filter(entry => entry.schemes == [scheme])
  var owed = 0
  for entries in own.chunks_by(entry => (entry.event, entry.movement, entry.form)) {
    cut = cut_of(entries[0].form)
    if entries[0].movement is :oversold | :recalled {
      owed += entries.sum(entry => setup.as_whole(entry.kg.units, cut))
    } else if entries[0].movement is :repaid {
      owed -= min(owed, entries.sum(entry => entry.kg.units) * 10_000 / setup.yield(cut))
    } else if entries[0].movement is :canceled {
      owed -= entries.sum(entry => entry.kg.units)
    }
  }

  owed
}

fn expect_to_add_up(setup: Setup, ledger: Ledger) {
  journal = ledger.accounts.journal
  expect journal.map(entry => entry.date).is_sorted()

  var audit = Audit {}
  for entry in journal { audit.read(entry) }
  for Balance { scheme, form, credit_kg, shared_kg, .. } in balances(
    ledger, ledger.accounts.today,
  ) {
    held = audit.grams.filter(gram => gram.form == form and gram.schemes.has(scheme))
    expect credit_kg.units == held.size
    expect shared_kg.units == held.count(gram => gram.schemes.size > 1)
    expect ledger.owed(scheme).units == grams_owed(setup, journal, scheme)
  }
}

test "the journal adds up to the balances and the debts" (plant: Plant, steps: List<Step>) {
  var world = World.new(plant)
  for step in each(beginnings) + steps {
    world.apply(step)
    var ledger = copy world.ledger
    ledger.advance(date_of(world.day))
    expect_to_add_up(world.setup, ledger)
  }
}

fn total(entries: [Entry], counts: fn(Entry) -> Bool) -> Kg {
  entries.filter(counts).sum(entry => entry.kg)
}

test "the journal accounts for all of each delivery and each labeled sale" (
  plant: Plant,
  steps: List<Step>,
) {
  var world = World.new(plant)
  for step in opening + steps { world.apply(step) }

  journal = world.ledger.accounts.journal
  for delivery in world.history.deliveries {
    own = journal.filter(
      entry => entry.event == delivery.id and entry.movement is :earned | :unearned(_)
    )
    expect own.all(entry => entry.date == delivery.date and entry.form == delivery.form)
    for certificate in world.history.certificates {
      if certificate.farm != delivery.farm { continue }
      expect total(own, entry => entry.schemes.has(certificate.scheme)) == delivery.kg
    }
  }

  for sale in world.history.sales {
    own = journal.filter(entry => entry.event == sale.id and entry.movement is :sold | :oversold)
    some(scheme) = sale.scheme else {
      expect own.is_empty()
      continue
    }

    expect own.all(entry => entry.date == sale.date and entry.form == sale.form)
    expect total(own, entry => entry.schemes == [scheme]) == sale.kg
  }
}

test "the journal accounts for all of each return, and gives back only what its sale took" (
  plant: Plant,
  steps: List<Step>,
) {
  var world = World.new(plant)
  for step in opening + shipping + steps { world.apply(step) }

  journal = world.ledger.accounts.journal
  for sale in world.history.sales {
    var back = List<Entry>()
    for returned in world.history.returns.filter(returned => returned.sale == sale.id) {
      own = journal.filter(entry => entry.event == returned.id)
      parts = own.filter(entry => entry.movement is :returned | :returned_bare)
      expect if sale.scheme is none {
        own.is_empty()
      } else {
        total(parts, _ => true) == returned.kg
      }

      expect parts.all(entry => entry.date == returned.date and entry.form == sale.form)
      back += parts
    }

    taken = journal.filter(entry => entry.event == sale.id and entry.movement is :sold | :oversold)
    for part in back {
      expect total(back, entry => entry.delivery == part.delivery)
        <= total(taken, entry => entry.delivery == part.delivery)
    }
  }
}

test "no more of a delivery's repayments is ever undone than was made, in any form" (
  plant: Plant,
  steps: List<Step>,
) {
  var world = World.new(plant), repaid = Map<(Text?, Text), Kg>()
  for step in opening + shipping + repaying + steps { world.apply(step) }

  for entry in world.ledger.accounts.journal {
    edit kg = repaid.get_or_insert((entry.delivery, entry.form), 0)
    if entry.movement == :repaid { kg += entry.kg }
    if entry.movement == :undone { kg -= entry.kg }
    expect kg >= 0
  }
}
