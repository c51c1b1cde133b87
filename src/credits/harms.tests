// Looks for what would fail an audit, without knowing which credit the ledger chooses to use.
import ./events { Delivery, Run, Sale }
import ./farms { Certificate }
import ./ledger { Ledger }
import ./orders { Answer, Order, Purchase, check_order }
import ./small_world { Cut, Grams, Grower, Mark, Step, World, date_of, grants, opening }
import ./weights { Kg }

// A gram of any form is a whole number of 1/260ths of a gram of whole shrimp, so nothing is
// rounded.
fn exact(grams: Int, cut: Cut) -> Int { grams * 26_000 / cut.percent }

data Harvest { grower: Grower, day: Int, weight: Int, marks: List<Mark> }

test "what's sold and held under any set of schemes was bought under them, or is owed" (
  steps: List<Step>,
) {
  var world = World.new(), harvests = List<Harvest>(), sold = [0, 0, 0]
  var bans = List<(Grower, Mark, Int, Int)>()
  for step in opening + steps {
    world.apply(step)
    match step {
      :deliver(grower, days_ago, cut, grams) => {
        day = world.day - days_ago
        valid = grants.filter(grant => grant.grower == grower and grant.first <= day <= grant.last)
        harvests.push(Harvest {
          grower,
          day,
          weight: exact(grams, cut),
          marks: valid.map(grant => grant.mark),
        })
      }
      :sell(mark, cut, grams) => sold[Int(mark)] += exact(grams, cut)
      :withdraw(grower, mark, days_ago, lasting) => {
        first = world.day - days_ago
        bans.push((grower, mark, first, first + (lasting.map(days => Int(days)) else 9999)))
      }
      :wait(_) | :process(_, _, _, _) => {}
    }

    for (grower, mark, first, last) in bans {
      for edit harvest in harvests {
        if harvest.grower == grower and first <= harvest.day <= last {
          harvest.marks.retain(own => own != mark)
        }
      }
    }

    for bits in 1..8 {
      marks = Mark.all.filter(mark => ((bits >> Int(mark)) & 1) == 1)
      owed = marks.sum(mark => exact(world.ledger.owed(mark.name).units, :whole))
      claimed = marks.sum(mark => sold[Int(mark)]) + held_under(world.ledger, marks)
      expect claimed - owed <= bought_under(harvests, marks)
    }
  }
}

fn held_under(ledger: Ledger, marks: [Mark]) -> Int {
  Cut.all.sum(cut => {
    stock = ledger.accounts.stocks.get(cut.name) else return 0
    stock.lots.sum(lot => if marks.any(mark => lot.serves(mark.name)) {
      exact(lot.kg.units, cut)
    } else {
      0
    })
  })
}

fn bought_under(harvests: [Harvest], marks: [Mark]) -> Int {
  Grower.all.sum(grower => {
    certified = harvests.filter(
      harvest => harvest.grower == grower and harvest.marks.any(own => marks.has(own))
    )
    approved = grants.filter(grant => grant.grower == grower and marks.has(grant.mark))
    min(certified.sum(harvest => harvest.weight), approved.sum(grant => exact(grant.grams, :whole)))
  })
}

// Makes the answer's runs and this purchase, fills the order, and says whether it had the credit.
fn is_covered(take ledger: Ledger, order: Order, runs: Answer?, purchase: Purchase?) -> Bool {
  Order { date, scheme, form, kg } = order
  if runs is some(answer) {
    for run in answer.runs {
      ledger.record(:run(Run {
        id: "P",
        date,
        from: run.from,
        to: form,
        input_kg: run.input_kg,
        scheme,
      }))
    }
  }

  if purchase is some(bought) {
    ledger.add_certificate(Certificate {
      farm: "new",
      scheme,
      first_day: date,
      last_day: date,
      approved_kg: 1000,
    })

    ledger.record(:delivery(Delivery {
      id: "new",
      date,
      farm: "new",
      harvested: date,
      form: bought.form,
      kg: bought.kg,
    }))

    if bought.form != form {
      ledger.record(:run(Run {
        id: "P",
        date,
        from: bought.form,
        to: form,
        input_kg: bought.kg,
        scheme,
      }))
    }
  }

  start = ledger.accounts.journal.size
  ledger.record(:sale(Sale { id: "S", date, scheme, form, kg }))
  ledger.owed(scheme) == 0
    and ledger.accounts.journal[start..].all(entry => entry.movement != :oversold)
}

test "following an answer fills the order, and buying a gram less doesn't" (
  steps: List<Step>,
  mark: Mark,
  cut: Cut,
  grams: Grams,
) {
  var world = World.new()
  for step in opening + steps {
    world.apply(step)
    ledger = world.ledger
    order = Order {
      date: date_of(world.day),
      scheme: mark.name,
      form: cut.name,
      kg: Kg.units(grams),
    }

    answer = check_order(ledger, order)
    expect (answer.verdict == :ready) == is_covered(ledger, order, none, none)
    expect (answer.verdict != :short) == is_covered(ledger, order, answer, none)
    expect (answer.verdict == :short) == (not answer.purchases.is_empty())
    for purchase in answer.purchases {
      expect is_covered(ledger, order, answer, purchase)
      expect not is_covered(ledger, order, answer, Purchase { ..purchase, kg: purchase.kg - 0.001 })
    }
  }
}

test "a leftover gram doesn't crowd out the shrimp that's bought" {
  var world = World.new()
  for step in opening + [:process(:dehead, 2, none, none)] { world.apply(step) }
  order = Order { date: date_of(world.day), scheme: "asc", form: "peeled", kg: 0.04 }
  answer = check_order(world.ledger, order)
  expect answer.runs[0].input_kg == 0.001 and answer.runs[0].output_kg == 0
  expect answer.purchases.size == 3
  for purchase in answer.purchases { expect is_covered(world.ledger, order, answer, purchase) }
}
