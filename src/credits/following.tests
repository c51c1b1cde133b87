// Follows answers in every way that staff could, and looks at what the ledger then allows.
import ./events { Delivery, Event, Run, Sale }
import ./farms { Certificate }
import ./history { History, fold }
import ./ledger { Ledger }
import ./orders { Answer, Order, Purchase, check_order }
import ./samples { certificate }
import ./setups { Cut, Mark, Plant, Setup, cut_of }
import ./turns { plan_orders }
import ./small_world { Days, Grams, Step, Wish, World, date_of, enter, opening }
import ./weights { Amount, Kg, Weight }

fn order_in(world: World, mark: Mark, cut: Cut, grams: Grams) -> Order {
  Order { date: date_of(world.day), scheme: mark.name, form: cut.name, kg: Kg.units(grams) }
}

// For the farm that purchases come from. At the lowest yield, a few grams take over a tonne.
fn new_certificate(order: Order) -> Certificate {
  certificate("new", order.scheme, 1_000_000_000, order.date, order.date)
}

fn run_for(order: Order, from: Str, input_kg: Amount) -> Event {
  :run(Run { id: "P", date: order.date, from, to: order.form, input_kg, scheme: order.scheme })
}

pub fn planned_runs(order: Order, answer: Answer) -> List<Event> {
  answer.runs.map(run => run_for(order, run.from, run.input_kg))
}

fn permutations(events: [Event]) -> List<List<Event>> {
  if events.is_empty() { return [[]] }

  var all = List<List<Event>>()
  for rest in permutations(events[1..]) {
    for at in 0..=rest.size { all.push(rest[..at] + [events[0]] + rest[at..]) }
  }

  all
}

// The bought shrimp has its own run or shares ours, and the steps come in any order.
fn ways_to_follow(order: Order, answer: Answer, bought: Purchase) -> List<List<Event>> {
  Purchase { form, kg } = bought
  date = order.date
  delivery: Event = :delivery(Delivery { id: "new", date, farm: "new", harvested: date, form, kg })
  if form == order.form {
    return permutations(planned_runs(order, answer) + [delivery])
  }

  own_run = ways_to_process(delivery, run_for(order, form, kg), planned_runs(order, answer))
  ours = answer.runs.first_where(run => run.from == form) else return own_run
  others = planned_runs(order, answer).filter(run => run != run_for(order, form, ours.input_kg))
  own_run + ways_to_process(delivery, run_for(order, form, ours.input_kg + kg), others)
}

// Every order of these steps in which the delivery comes before its run.
fn ways_to_process(delivery: Event, its_run: Event, others: [Event]) -> List<List<Event>> {
  permutations(others + [delivery, its_run])
    .filter(way => way.first_where(event => event == delivery or event == its_run) == delivery)
}

// Every way to follow an answer, with any one of its purchases.
fn all_ways(order: Order, answer: Answer) -> List<List<Event>> {
  if answer.verdict != :short { return permutations(planned_runs(order, answer)) }
  answer.purchases.flat_map(purchase => ways_to_follow(order, answer, purchase))
}

// Records these events, fills the order, and says whether it had the credit.
fn is_covered(take ledger: Ledger, order: Order, events: [Event]) -> Bool {
  ledger.add_certificate(new_certificate(order))
  for event in events { ledger.record(event) }

  Order { date, scheme, form, kg } = order
  start = ledger.accounts.journal.size
  ledger.record(:sale(Sale { id: "S", date, scheme, form, kg }))
  ledger.owed(scheme) == 0
    and ledger.accounts.journal[start..].all(entry => entry.movement != :oversold)
}

test "following an answer in any way fills the order, and no more is bought than that takes" (
  plant: Plant,
  steps: List<Step>,
  mark: Mark,
  cut: Cut,
  grams: Grams,
) {
  var world = World.new(plant)
  for step in opening + steps {
    world.apply(step)
    ledger = world.ledger
    order = order_in(world, mark, cut, grams)
    answer = check_order(ledger, order)
    expect (answer.verdict == :ready) == is_covered(ledger, order, [])
    for runs in permutations(planned_runs(order, answer)) {
      expect (answer.verdict != :short) == is_covered(ledger, order, runs)
    }

    expect (answer.verdict == :short) == (not answer.purchases.is_empty())
    for purchase in answer.purchases {
      ways = ways_to_follow(order, answer, purchase)
      for way in ways { expect is_covered(ledger, order, way) }

      // It's the least that covers the order, and one gram more if we process that form too.
      spare_kg: Kg = if answer.runs.any(run => run.from == purchase.form) { 0.001 } else { 0 }
      target = Order { ..order, kg: order.kg + spare_kg }
      expect ways.any(way => is_covered(ledger, target, way))
      for way in ways_to_follow(order, answer, Purchase { ..purchase, kg: purchase.kg - 0.001 }) {
        expect not is_covered(ledger, target, way)
      }
    }
  }
}

// A fold puts the new rows in among the day's others, where `is_covered` records them last.
test "an answer with no warning fills the order once its steps are in the tables" (
  plant: Plant,
  steps: List<Step>,
  mark: Mark,
  cut: Cut,
  grams: Grams,
) {
  var world = World.new(plant)
  for step in opening + steps {
    world.apply(step)
    order = order_in(world, mark, cut, grams)
    answer = check_order(fold(world.history), order)
    if answer.needs_recheck { continue }

    for way in all_ways(order, answer) {
      var history = copy world.history
      history.certificates.push(new_certificate(order))
      for event in way { enter(edit history, event) }
      expect check_order(fold(history), order).verdict == :ready
    }
  }
}

// The bought shrimp then takes another place in line, among the lots that several schemes share.
test "an answer fills the order from a farm with other schemes too, if they owe nothing" (
  plant: Plant,
  steps: List<Step>,
  mark: Mark,
  cut: Cut,
  grams: Grams,
) {
  var world = World.new(plant)
  for step in opening + steps { world.apply(step) }

  order = order_in(world, mark, cut, grams)
  answer = check_order(world.ledger, order)
  for other in Mark.all {
    if other == mark or world.ledger.owed(other.name) > 0 { continue }
    world.ledger.add_certificate(Certificate { ..new_certificate(order), scheme: other.name })
    for way in all_ways(order, answer) { expect is_covered(world.ledger, order, way) }
  }
}

// The tables, with a farm that has just enough volume for a purchase under each of these schemes.
fn with_farm_for(world: World, order: Order, bought: Purchase, marks: [Mark]) -> History {
  cut = cut_of(bought.form)
  approved_kg = Kg.units(world.setup.as_whole(bought.kg.units, cut))
  added =
    marks.map(mark => Certificate { ..new_certificate(order), scheme: mark.name, approved_kg })
  History { ..world.history, certificates: world.history.certificates + added }
}

// This doesn't look at what the ledger owes, and goes only by what the answer says.
test "an answer fills the order, whichever schemes the farm has, unless it warns of that" (
  plant: Plant,
  steps: List<Step>,
  mark: Mark,
  cut: Cut,
  grams: Grams,
) {
  var world = World.new(plant)
  for step in opening + steps { world.apply(step) }

  ledger = fold(world.history)
  for day in [world.day, world.day + 1] {
    order = Order { ..order_in(world, mark, cut, grams), date: date_of(day) }
    answer = check_order(ledger, order)
    if answer.needs_recheck { continue }

    for bits in 1..8 {
      marks = Mark.all.filter(own => ((bits >> Int(own)) & 1) == 1)
      is_warned = answer.other_debts.any(debt => marks.any(own => own.name == debt.scheme))
      if is_warned or not marks.has(mark) { continue }

      for purchase in answer.purchases {
        for way in ways_to_follow(order, answer, purchase) {
          var history = with_farm_for(world, order, purchase, marks)
          for event in way { enter(edit history, event) }
          expect check_order(fold(history), order).verdict == :ready
        }
      }
    }
  }
}

fn with_outputs(way: [Event], output_of: fn(Run) -> Weight) -> List<Event> {
  way.map(event => if event is :run(run) {
    :run(Run { ..run, output_kg: output_of(run) })
  } else {
    event
  })
}

fn weighed_by_table(setup: Setup, run: Run) -> Weight {
  yields = [run.from, run.to].map(form => setup.yield(cut_of(form)))
  Kg.units(run.input_kg.units * yields[1] / yields[0])
}

test "an answer fills the order if its runs' outputs are the table's, or the ones that it gives" (
  plant: Plant,
  steps: List<Step>,
  mark: Mark,
  cut: Cut,
  grams: Grams,
) {
  var world = World.new(plant)
  for step in opening + steps { world.apply(step) }

  order = order_in(world, mark, cut, grams)
  answer = check_order(world.ledger, order)
  for way in all_ways(order, answer) {
    expect is_covered(
      world.ledger,
      order,
      with_outputs(way, run => weighed_by_table(world.setup, run)),
    )

    // Two runs from one form can swap lots, so the answer's output only fits a run that's alone.
    as_answered = with_outputs(way, run => {
      is_alone = way.count(event => event is :run(other) and other.from == run.from) == 1
      planned =
        answer.runs.first_where(own => own.from == run.from and own.input_kg == run.input_kg)
      if is_alone and planned is some(own) {
        own.output_kg
      } else {
        weighed_by_table(world.setup, run)
      }
    })

    expect is_covered(world.ledger, order, as_answered)
  }
}

test "an answer warns exactly when it isn't yes, and its date has a run or a labeled sale" (
  plant: Plant,
  steps: List<Step>,
  mark: Mark,
  cut: Cut,
  grams: Grams,
) {
  var world = World.new(plant)
  for step in opening + steps {
    world.apply(step)
    order = order_in(world, mark, cut, grams)
    is_busy = world.history.runs.any(run => run.date == order.date)
      or world.history.sales.any(sale => sale.date == order.date and sale.scheme is not none)
    for ledger in [fold(world.history), world.ledger] {
      answer = check_order(ledger, order)
      expect answer.needs_recheck == (answer.verdict != :ready and is_busy)
    }
  }
}

test "a leftover gram doesn't crowd out the shrimp that's bought" {
  var world = World.new(:usual)
  for step in opening + [:process(:dehead, 2, none, none)] { world.apply(step) }
  order = order_in(world, :asc, :peeled, 40)
  answer = check_order(world.ledger, order)
  expect answer.runs[0].input_kg == 0.001 and answer.runs[0].output_kg == 0
  expect answer.purchases.size == 3
  for purchase in answer.purchases {
    for way in ways_to_follow(order, answer, purchase) {
      expect is_covered(world.ledger, order, way)
    }
  }
}

// Makes the runs, buys just what's then lacking from a farm of its own, and ships the order.
fn fill(edit ledger: Ledger, id: Str, order: Order, answer: Answer) {
  Order { date, scheme, form, kg } = order
  ledger.add_certificate(Certificate { ..new_certificate(order), farm: id })
  for run in planned_runs(order, answer) { ledger.record(run) }

  for_debt = Delivery { id, date, farm: id, harvested: date, form: "whole", kg: answer.owed_kg }
  ledger.record(:delivery(for_debt))
  ledger.record(:delivery(Delivery { ..for_debt, id: "{id}+", form, kg: answer.missing_kg }))
  ledger.record(:sale(Sale { id: "S", date, scheme, form, kg, order: id }))
  expect ledger.owed(scheme) == 0
}

test "each turn gets the answer that the ledger gives once the earlier turns are really filled" (
  plant: Plant,
  steps: List<Step>,
  wishes: List<Wish>,
  wait: Days,
) {
  world = World.with_orders(plant, steps, wishes)
  on = date_of(world.day + wait)
  turns = plan_orders(world.ledger, on).turns
  var ledger = copy world.ledger
  for at, turn in turns {
    next = world.history.orders
        .filter(booking => booking.kg > 0 and turns[..at].all(done => done.id != booking.id))
        .min_by(booking => booking.due)
      else panic("an order is still open")
    order = Order { date: max(next.due, on), scheme: next.scheme, form: next.form, kg: next.kg }
    expect (turn.id, turn.order) == (next.id, order)

    answer = check_order(ledger, order)
    has_steps = not answer.runs.is_empty() or not answer.purchases.is_empty()
    expect turn.answer == Answer {
      ..answer,
      needs_recheck: has_steps and world.ledger.last_run_or_sale == order.date,
      ships_after_another: has_steps and turns[..at].any(done => done.order.date == order.date),
    }

    fill(edit ledger, turn.id, order, answer)
  }

  expect ledger.book.open_orders().is_empty()
}
