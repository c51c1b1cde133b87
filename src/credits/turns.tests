import ./events { Sale }
import ./following { planned_runs }
import ./forms { Form }
import ./history { fold }
import ./samples { accept, day, deliver, sample_ledger, sell }
import ./setups { Plant }
import ./small_world { Days, Step, Wish, World, date_of, enter }

fn missing(plan: Plan) -> List<Text> {
  plan.turns.map(turn => "{turn.id} {turn.answer.missing_kg}")
}

test "credit that one turn counts is gone from other schemes and forms" {
  var ledger = sample_ledger()
  deliver(edit ledger, "D1", "2026-03-01", "dual", 100)
  accept(edit ledger, "second", "2026-03-03", "BAP", 65, "headless")
  accept(edit ledger, "first", "2026-03-02", "ASC", 26, "peeled")
  expect missing(plan_orders(ledger, day("2026-03-01"))) == ["first 0.000", "second 32.500"]
}

test "a turn can't count credit after its last day" {
  var ledger = sample_ledger()
  deliver(edit ledger, "D1", "2026-03-01", "dual", 100)
  accept(edit ledger, "O1", "2026-08-31", "BAP", 10)
  accept(edit ledger, "O2", "2026-09-01", "BAP", 10)
  accept(edit ledger, "O3", "9999-12-31", "ASC", 10)
  expect missing(plan_orders(ledger, day("2026-03-01"))) == ["O1 0.000", "O2 10.000", "O3 10.000"]
  expect missing(plan_orders(ledger, day("2026-09-01"))) == ["O1 10.000", "O2 10.000", "O3 10.000"]
}

test "a total is of whole shrimp, even if another form weighs as much" {
  var ledger = sample_ledger()
  ledger.add_form(Form { name: "washed", yield: 100, made_from: ["whole"] })
  ledger.add_form(Form { name: "tails", yield: 50, made_from: ["washed"] })
  deliver(edit ledger, "D1", "2026-03-01", "asc", 10, "washed")
  accept(edit ledger, "O1", "2026-03-02", "ASC", 10, "tails")
  expect plan_orders(ledger, day("2026-03-01")).totals
    == [Total { scheme: "ASC", kg: 10, first_day: day("2026-03-02") }]
}

test "a total that's too large to count is refused" {
  var ledger = sample_ledger()
  ledger.add_form(Form { name: "extract", yield: 0.01, made_from: ["whole"] })
  for number in 0..1000 {
    accept(edit ledger, "O{number}", "2026-03-02", "ASC", 1_000_000_000, "extract")
  }

  expect plan_orders(ledger, day("2026-03-01")) fails :too_much_to_buy("ASC")
}

test "a plan can't be dated before the last event, even with no open orders" {
  var ledger = sample_ledger()
  sell(edit ledger, "2026-03-01", "ASC", 1)
  expect plan_orders(ledger, day("2026-02-28")) fails :out_of_order(_, _)
}

// Drops each order that brings a purchase or a warning, so that every drawn book is tried.
fn without_trouble(edit world: World, on: Date) -> Plan {
  loop {
    plan = plan_orders(fold(world.history), on)
    trouble = plan.turns.first_where(turn => {
      turn.answer.verdict == :short or turn.answer.needs_recheck or turn.answer.ships_after_another
    }) else return plan

    world.history.orders.retain(booking => booking.id != trouble.id)
  }
}

test "if a plan has no purchase or warning, following it leaves no sale with too little credit" (
  plant: Plant,
  steps: List<Step>,
  wishes: List<Wish>,
  wait: Days,
) {
  var world = World.with_orders(plant, steps, wishes)
  plan = without_trouble(edit world, date_of(world.day + wait))
  for turn in plan.turns {
    Order { date, scheme, form, kg } = turn.order
    for run in planned_runs(turn.order, turn.answer) { enter(edit world.history, run) }
    world.history.sales.push(Sale { id: "shipment", date, scheme, form, kg, order: turn.id })
  }

  ledger = fold(world.history)
  expect ledger.book.open_orders().is_empty()
  expect ledger.accounts.journal.all(entry => entry.event != "shipment" or entry.movement == :sold)
}
