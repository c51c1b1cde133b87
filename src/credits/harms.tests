// Looks for what would fail an audit, without knowing which credit the ledger chooses to use.
import random
import time { Date }
import ./balances { balances }
import ./events { Return }
import ./farms { Certificate, Withdrawal }
import ./history { History, fold }
import ./journal { Entry }
import ./ledger { Ledger }
import ./schemes { end_of_time }
import ./setups { Cut, Grower, Mark, Plant, Setup, cut_of }
import ./small_world { Grams, Step, World, beginnings, date_of, opening, repaying, shipping }
import ./weights { Kg }

// A weight as whole shrimp, in units so small that nothing is rounded.
fn Setup.exact(self, grams: Int, cut: Cut) -> Int {
  var weight = grams
  for other in Cut.all {
    if other != cut { weight *= @yield(other) }
  }

  weight
}

data Harvest { grower: Grower, day: Int, weight: Int, marks: List<Mark> }

test "what's sold and held under any set of schemes was bought under them, or is owed" (
  plant: Plant,
  steps: List<Step>,
  seed: u64,
) {
  var world = World.new(plant), harvests = List<Harvest>(), sold = [0, 0, 0]
  var bans = List<(Grower, Mark, Int, Int)>()
  setup = plant.setup()
  for step in each(beginnings) + steps {
    world.apply(step)
    match step {
      :deliver(grower, days_ago, cut, grams) => {
        day = world.day - days_ago
        valid =
          setup.grants.filter(grant => grant.grower == grower and grant.first <= day <= grant.last)
        harvests.push(Harvest {
          grower,
          day,
          weight: setup.exact(grams, cut),
          marks: valid.map(grant => grant.mark),
        })
      }
      :sell(mark, cut, grams) => sold[Int(mark)] += setup.exact(grams, cut)
      :withdraw(grower, mark, days_ago, lasting) => {
        first = world.day - days_ago
        bans.push((grower, mark, first, first + (lasting.map(days => Int(days)) else 9999)))
      }
      :send_back(_, _) => if world.allows(step) {
        returned = world.history.returns.last() else panic("it was just entered")
        sale = world.history.sales.first_where(sale => sale.id == returned.sale)
          else panic("it has a sale")
        cut = cut_of(sale.form)
        if Mark.from_name(sale.scheme else "") is some(mark) {
          sold[Int(mark)] -= setup.exact(returned.kg.units, cut)
        }
      }
      :wait(_) | :process(_, _, _, _) | :sell_unlabeled(_, _) => {}
    }

    for (grower, mark, first, last) in bans {
      for edit harvest in harvests {
        if harvest.grower == grower and first <= harvest.day <= last {
          harvest.marks.retain(own => own != mark)
        }
      }
    }

    for ledger in [world.ledger, fold(world.shuffled_history(seed))] {
      for bits in 1..8 {
        marks = Mark.all.filter(mark => ((bits >> Int(mark)) & 1) == 1)
        owed = marks.sum(mark => setup.exact(ledger.owed(mark.name).units, :whole))
        claimed = marks.sum(mark => sold[Int(mark)]) + held_under(setup, ledger, marks)
        expect claimed - owed <= bought_under(setup, harvests, marks)
      }
    }
  }
}

fn held_under(setup: Setup, ledger: Ledger, marks: [Mark]) -> Int {
  Cut.all.sum(cut => {
    stock = ledger.accounts.stocks.get(cut.name) else return 0
    stock.lots.sum(lot => if marks.any(mark => lot.serves(mark.name)) {
      setup.exact(lot.kg.units, cut)
    } else {
      0
    })
  })
}

fn bought_under(setup: Setup, harvests: [Harvest], marks: [Mark]) -> Int {
  Grower.all.sum(grower => {
    certified = harvests.filter(
      harvest => harvest.grower == grower and harvest.marks.any(own => marks.has(own))
    )
    approved = setup.grants.filter(grant => grant.grower == grower and marks.has(grant.mark))
    min(
      certified.sum(harvest => harvest.weight),
      approved.sum(grant => setup.exact(grant.grams, :whole)),
    )
  })
}

test "a return changes no credit and no journal row before its date" (
  plant: Plant,
  steps: List<Step>,
) {
  var world = World.new(plant)
  for step in opening + shipping + steps { world.apply(step) }

  for at, returned in world.history.returns {
    without = History { ..world.history, returns: world.history.returns[..at] }
    eve = returned.date.plus_days(-1) else panic("there's a day before it")
    expect balances(fold(world.history, through: eve), eve)
      == balances(fold(without, through: eve), eve)
    expect rows_before(world.history, returned.date) == rows_before(without, returned.date)
  }
}

// It folds the whole history, so that later records have had their chance to change those rows.
fn rows_before(history: History, date: Date) -> List<Entry> {
  var ledger = fold(history)
  ledger.advance(end_of_time)
  ledger.accounts.journal.filter(entry => entry.date < date)
}

test "no return brings back credit that has expired or been withdrawn" (
  plant: Plant,
  steps: List<Step>,
) {
  var world = World.new(plant)
  for step in opening + shipping + repaying + steps + [:send_back(0, 60)] {
    rows = world.ledger.accounts.journal.size
    world.apply(step)
    for entry in world.ledger.accounts.journal[rows..] {
      if entry.movement is not :returned | :undone { continue }
      History { deliveries, withdrawals, schemes, .. } = world.history
      source = deliveries.first_where(one => one.id == entry.delivery) else panic("it has one")
      for scheme in schemes.filter(scheme => entry.schemes.has(scheme.name)) {
        expect entry.date <= scheme.lifetime.last_day(source.date)
        expect not withdrawals.any(notice => {
          notice.farm == source.farm
            and notice.scheme == scheme.name
            and notice.covers(source.harvested)
        })
      }
    }
  }
}

// The withdrawals would make a debt of any credit that was still used.
test "once a scheme's sales have all come back, nothing is owed or stays used under it" (
  plant: Plant,
  steps: List<Step>,
  mark: Mark,
  row_grams: Grams,
  seed: u64,
) {
  var world = World.new(plant), rng = random.new(seed)
  for step in opening + each(shipping, shipping + repaying) + steps + [:wait(1)] {
    world.apply(step)
  }

  var rows = List<Return>()
  date = date_of(world.day)
  for sale in world.history.sales.filter(sale => sale.scheme == mark.name) {
    var left = world.not_returned(sale)
    while left > 0 {
      kg = min(left, Kg.units(row_grams + 1))
      rows.push(Return { id: "back", date, sale: sale.id, kg })
      left -= kg
    }
  }

  rng.shuffle(edit rows)
  for row in rows { world.ledger.record(:returned(row)) }
  expect world.ledger.owed(mark.name) == 0

  for Certificate { farm, scheme, first_day, .. } in world.history.certificates {
    world.ledger.record(:withdrawal(Withdrawal { id: "all", date, farm, scheme, first_day }))
  }

  expect world.ledger.owed(mark.name) == 0
}
