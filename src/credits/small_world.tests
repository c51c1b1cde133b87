// Generated histories in a small world, where a few grams and days are enough to reach every limit.
import random
import time { Date }
import ./events { Delivery, Event, Run, Sale }
import ./farms { Certificate, Withdrawal }
import ./forms { Form }
import ./history { History, fold }
import ./ledger { Ledger }
import ./schemes { Scheme }
import ./weights { Kg, Percent }

pub table Mark | lifetime_days: Int {
  asc          | 6
  bap          | 3
  organic      | 9
}

pub table Cut | percent: Int {
  whole       | 100
  headless    | 65
  peeled      | 52
}

pub type Grower = north | south
pub type Grams = Int where 0 <= it <= 60
pub type Days = Int where 0 <= it <= 4

pub data Grant { grower: Grower, mark: Mark, first: Int, last: Int, grams: Int }

pub const grants: List<Grant> = [
  Grant { grower: :north, mark: :asc, first: 0, last: 20, grams: 150 },
  Grant { grower: :north, mark: :asc, first: 15, last: 99, grams: 200 },
  Grant { grower: :north, mark: :bap, first: 3, last: 99, grams: 90 },
  Grant { grower: :north, mark: :organic, first: 0, last: 12, grams: 40 },
  Grant { grower: :south, mark: :asc, first: 8, last: 99, grams: 70 },
  Grant { grower: :south, mark: :bap, first: 0, last: 99, grams: 300 },
  Grant { grower: :south, mark: :organic, first: 5, last: 99, grams: 120 },
]

pub table Route | from: Cut | to: Cut {
  dehead        | :whole    | :headless
  peel          | :headless | :peeled
  direct        | :whole    | :peeled
}

pub type Step =
  | wait(Days)
  | deliver(Grower, days_ago: Days, Cut, Grams)
  | process(Route, input: Grams, output: Grams?, Mark?)
  | sell(Mark, Cut, Grams)
  | sell_unlabeled(Cut, Grams)
  | withdraw(Grower, Mark, days_ago: Days, lasting: Days?)

// Every history begins with these, so that even a short one has shared credit to work with.
pub const opening: List<Step> = [
  :wait(4),
  :deliver(:north, 0, :whole, 55),
  :deliver(:south, 1, :headless, 30),
]

pub fn date_of(day: Int) -> Date { Date.from_day_number(20_000 + day) }

// The ledger has the events in the order of the steps, and the history has them as tables.
pub type World { pub ledger: Ledger, pub history: History, pub day: Int = 0, records: Int = 0 }

pub fn World.new() -> World {
  history = History {
    schemes: Mark.all.map(mark => Scheme { name: mark.name, lifetime: :days(mark.lifetime_days) }),
    forms: [Route.dehead, :peel].map(route => Form {
      name: route.to.name,
      yield: Percent(route.to.percent),
      made_from: [route.from.name],
    }),
    certificates: grants.map(grant => Certificate {
      farm: grant.grower.name,
      scheme: grant.mark.name,
      first_day: date_of(grant.first),
      last_day: date_of(grant.last),
      approved_kg: Kg.units(grant.grams),
    }),
  }

  World { ledger: fold(history), history }
}

// Adds a row at the end of the event's table.
pub fn enter(edit history: History, event: Event) {
  match event {
    :withdrawal(notice) => history.withdrawals.push(notice)
    :delivery(delivery) => history.deliveries.push(delivery)
    :run(run) => history.runs.push(run)
    :sale(sale) => history.sales.push(sale)
  }
}

// The tables with their days in a random order. Each day's rows keep theirs, since that matters.
pub fn World.shuffled_history(self, seed: u64) -> History {
  var rng = random.new(seed), dates = List.filled_by(@day + 1, date_of)
  rng.shuffle(edit dates)
  places = Map.of_pairs(List.filled_by(dates.size, at => (dates[at], at)))
  History {
    ..@history,
    withdrawals: @history.withdrawals.sorted_by(notice => places[notice.date]),
    deliveries: @history.deliveries.sorted_by(delivery => places[delivery.date]),
    runs: @history.runs.sorted_by(run => places[run.date]),
    sales: @history.sales.sorted_by(sale => places[sale.date]),
  }
}

pub fn World.apply(edit self, step: Step) {
  @records += 1
  (id, date) = ("R{@records}", date_of(@day))
  event: Event = match step {
    :wait(days) => {
      @day += days
      return
    }
    :deliver(grower, days_ago, cut, grams) => :delivery(Delivery {
      id,
      date,
      farm: grower.name,
      harvested: date_of(@day - days_ago),
      form: cut.name,
      kg: Kg.units(grams),
    })
    :process(route, input, output, mark) => :run(Run {
      id,
      date,
      from: route.from.name,
      to: route.to.name,
      input_kg: Kg.units(input),
      output_kg: output.map(grams => Kg.units(grams)),
      scheme: mark.map(named => Text(named.name)),
    })
    :sell(mark, cut, grams) =>
      :sale(Sale { id, date, scheme: mark.name, form: cut.name, kg: Kg.units(grams) })
    :sell_unlabeled(cut, grams) =>
      :sale(Sale { id, date, scheme: none, form: cut.name, kg: Kg.units(grams) })
    :withdraw(grower, mark, days_ago, lasting) => :withdrawal(Withdrawal {
      id,
      date,
      farm: grower.name,
      scheme: mark.name,
      first_day: date_of(@day - days_ago),
      last_day: lasting.map(days => date_of(@day - days_ago + days)),
    })
  }

  @ledger.record(event)
  enter(edit @history, event)
}
