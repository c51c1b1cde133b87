// Generated histories in a small world, where a few grams and days are enough to reach every limit.
import random
import time { Date }
import ./bookings { Booking }
import ./events { Delivery, Event, Return, Run, Sale }
import ./farms { Certificate, Withdrawal }
import ./forms { Form }
import ./history { History, fold }
import ./ledger { Ledger }
import ./schemes { Scheme }
import ./setups { Cut, Grower, Mark, Plant, Setup }
import ./weights { Kg, Percent }

pub type Grams = Int where 0 <= it <= 60
pub type Days = Int where 0 <= it <= 4

pub table Route | from: Cut | to: Cut {
  dehead        | :whole    | :headless
  peel          | :headless | :peeled
  direct        | :whole    | :peeled
  cook_whole    | :whole    | :cooked
  cook_headless | :headless | :cooked
  cook_peeled   | :peeled   | :cooked
}

pub type Step =
  | wait(Days)
  | deliver(Grower, days_ago: Days, Cut, Grams)
  | process(Route, input: Grams, output: Grams?, Mark?)
  | sell(Mark, Cut, Grams)
  | sell_unlabeled(Cut, Grams)
  | withdraw(Grower, Mark, days_ago: Days, lasting: Days?)
  // It counts back through the sales of earlier days, and returns no more than is left of that one.
  | send_back(sales_ago: Days, Grams)

// An order that's due this many waits from now, so it may be overdue.
pub data Wish { due_in: DueIn, mark: Mark, cut: Cut, grams: Grams }

pub type DueIn = Int where -2 <= it <= 6

// Every history begins with these, so that even a short one has shared credit to work with.
pub const opening: List<Step> = [
  :wait(4),
  :deliver(:north, 0, :whole, 55),
  :deliver(:south, 1, :headless, 30),
]

// These follow the opening where a test is about returns. The sales draw on several deliveries, and
// the last has too little credit.
pub const shipping: List<Step> = [
  :deliver(:north, 1, :whole, 20),
  :deliver(:south, 0, :whole, 25),
  :sell(:asc, :whole, 30),
  :sell(:bap, :whole, 60),
  :sell(:bap, :headless, 45),
  :wait(1),
]

// Where a test is about repayments, these follow `shipping`. Several debts are repaid together, in
// other forms, and some of that credit is withdrawn and repaid in its turn.
pub const repaying: List<Step> = [
  :sell(:bap, :cooked, 7),
  :sell(:bap, :whole, 11),
  :sell(:bap, :peeled, 9),
  :deliver(:south, 0, :peeled, 50),
  :deliver(:south, 0, :headless, 25),
  :wait(1),
  :withdraw(:south, :bap, 3, 2),
  :deliver(:south, 0, :cooked, 40),
]

// A test that's about every kind of history tries each of these before its own steps.
pub const beginnings: List<List<Step>> = [
  opening,
  opening + shipping,
  opening + shipping + repaying,
]

// Days 30, 60 and 90 are at the ends of months, and the last is a leap day.
pub fn date_of(day: Int) -> Date {
  Date.from_day_number(Date { year: 2027, month: 12, day: 1 }.day_number() + day)
}

// The ledger has the events in the order of the steps, and the history has them as tables.
pub type World {
  pub setup: Setup,
  pub ledger: Ledger,
  pub history: History,
  pub day: Int = 0,
  records: Int = 0,
}

pub fn World.new(plant: Plant) -> World {
  setup = plant.setup()
  history = History {
    schemes: Mark.all.map(mark => Scheme { name: mark.name, lifetime: setup.lifetimes[Int(mark)] }),
    forms: Cut.all[1..].map(cut => Form {
      name: cut.name,
      yield: Percent.units(setup.yield(cut)),
      made_from: setup.recipes[Int(cut)].made_from.map(source => Text(source.name)),
    }),
    certificates: setup.grants.map(grant => Certificate {
      farm: grant.grower.name,
      scheme: grant.mark.name,
      first_day: date_of(grant.first),
      last_day: date_of(grant.last),
      approved_kg: Kg.units(grant.grams),
    }),
  }

  World { setup, ledger: fold(history), history }
}

// Adds an order as the book's last row.
pub fn World.accept(edit self, wish: Wish) {
  booking = Booking {
    id: "O{@history.orders.size}",
    due: date_of(@day + wish.due_in * @setup.pace),
    scheme: wish.mark.name,
    form: wish.cut.name,
    kg: Kg.units(wish.grams),
  }

  @ledger.add_order(booking)
  @history.orders.push(booking)
}

// A world with plenty of credit in several forms and schemes for its orders to compete for.
pub fn World.with_orders(plant: Plant, steps: [Step], wishes: [Wish]) -> World {
  var world = World.new(plant)
  for step in opening + restocking + steps { world.apply(step) }
  for wish in wishes { world.accept(wish) }
  world
}

const restocking: List<Step> = [
  :wait(1),
  :deliver(:south, 0, :whole, 60),
  :deliver(:north, 0, :peeled, 20),
]

// Adds a row at the end of the event's table.
pub fn enter(edit history: History, event: Event) {
  match event {
    :withdrawal(notice) => history.withdrawals.push(notice)
    :returned(returned) => history.returns.push(returned)
    :delivery(delivery) => history.deliveries.push(delivery)
    :run(run) => history.runs.push(run)
    :sale(sale) => history.sales.push(sale)
  }
}

// The tables with their days in a random order. Each day's rows keep theirs, since that matters.
pub fn World.shuffled_history(self, seed: u64) -> History {
  var rng = random.new(seed), dates = List.filled_by(@day + 1, date_of)
  rng.shuffle(edit dates)
  places = Map.of_pairs(List.filled_by(dates.size, at => (dates[at], at)))
  History {
    ..@history,
    withdrawals: @history.withdrawals.sorted_by(notice => places[notice.date]),
    returns: @history.returns.sorted_by(returned => places[returned.date]),
    deliveries: @history.deliveries.sorted_by(delivery => places[delivery.date]),
    runs: @history.runs.sorted_by(run => places[run.date]),
    sales: @history.sales.sorted_by(sale => places[sale.date]),
  }
}

fn World.earlier_sales(self) -> List<Sale> {
  @history.sales.filter(sale => sale.date < date_of(@day))
}

fn World.return_of(self, id: Str, sales_ago: Days, grams: Grams) -> Return {
  (date, sales) = (date_of(@day), @earlier_sales().reversed())
  if sales.is_empty() {
    return Return { id, date, sale: "none", kg: Kg.units(grams) }
  }

  sale = sales[sales_ago % sales.size]
  Return { id, date, sale: sale.id, kg: min(Kg.units(grams), @not_returned(sale)) }
}

pub fn World.not_returned(self, sale: Sale) -> Kg {
  sale.kg - @history.returns.filter(returned => returned.sale == sale.id).sum(other => other.kg)
}

// Whether the ledger should accept a step. One that it refuses stays out of the history.
pub fn World.allows(self, step: Step) -> Bool {
  match step {
    :process(route, _, _, _) => @setup.leads_to(route.from, route.to)
    :withdraw(grower, mark, _, _) =>
      @setup.grants.any(grant => grant.grower == grower and grant.mark == mark)
    :send_back(_, _) => not @earlier_sales().is_empty()
    :wait(_) | :deliver(_, _, _, _) | :sell(_, _, _) | :sell_unlabeled(_, _) => true
  }
}

pub fn World.apply(edit self, step: Step) {
  @records += 1
  (id, date) = ("R{@records}", date_of(@day))
  event: Event = match step {
    :wait(days) => {
      @day += days * @setup.pace
      return
    }
    :deliver(grower, days_ago, cut, grams) => :delivery(Delivery {
      id,
      date,
      farm: grower.name,
      harvested: date_of(@day - days_ago),
      form: cut.name,
      kg: Kg.units(grams),
    })
    :process(route, input, output, mark) => :run(Run {
      id,
      date,
      from: route.from.name,
      to: route.to.name,
      input_kg: Kg.units(input),
      output_kg: output.map(grams => Kg.units(grams)),
      scheme: mark.map(named => Text(named.name)),
    })
    :sell(mark, cut, grams) =>
      :sale(Sale { id, date, scheme: mark.name, form: cut.name, kg: Kg.units(grams) })
    :sell_unlabeled(cut, grams) =>
      :sale(Sale { id, date, scheme: none, form: cut.name, kg: Kg.units(grams) })
    :withdraw(grower, mark, days_ago, lasting) => :withdrawal(Withdrawal {
      id,
      date,
      farm: grower.name,
      scheme: mark.name,
      first_day: date_of(@day - days_ago),
      last_day: lasting.map(days => date_of(@day - days_ago + days)),
    })
    :send_back(sales_ago, grams) => :returned(@return_of(id, sales_ago, grams))
  }

  if not @allows(step) {
    if step is :send_back(_, _) {
      expect @ledger.record(event) fails :no_earlier_sale(_, _)
    } else {
      expect @ledger.record(event) fails :not_made_from(_, _) | :never_certified(_, _)
    }

    return
  }

  @ledger.record(event)
  enter(edit @history, event)
}
