// A slow model that follows every gram by itself, and shares no code with the ledger.
import ./balances { Balance, Expiry, balances }
import ./history { fold }
import ./ledger { Ledger }
import ./small_world { Cut, Grower, Mark, Route, Step, World, date_of, grants, opening }
import ./weights { Kg }

data Gram {
  delivery: Int,
  delivered: Int,
  grower: Grower,
  harvested: Int,
  cut: Cut,
  marks: List<Mark>,
}

data Ban { grower: Grower, mark: Mark, first: Int, last: Int? }
data Use { mark: Mark, gram: Gram, count: Int }

data Model {
  day: Int = 0,
  deliveries: Int = 0,
  grams: List<Gram> = [],
  volume_used: List<Int> = List.filled(grants.size, 0),
  bans: List<Ban> = [],
  uses: List<Use> = [],
  owed: List<Int> = [0, 0, 0],
}

fn Ban.hits(self, mark: Mark, grower: Grower, harvested: Int) -> Bool {
  mark == @mark
    and grower == @grower
    and harvested >= @first
    and (@last is none or @last is some(last) and harvested <= last)
}

fn Gram.last_day(self, mark: Mark) -> Int { @delivered + mark.lifetime_days - 1 }

fn as_whole(count: Int, cut: Cut) -> Int { (count * 100).ceil_div(cut.percent) }

fn Model.apply(edit self, step: Step) {
  match step {
    :wait(days) => @day += days
    :deliver(grower, days_ago, cut, count) => @deliver(grower, @day - days_ago, cut, count)
    :process(route, input, output, mark) => @process(route, input, output, mark)
    :sell(mark, cut, count) => {
      covered = @use(mark, cut, count)
      @owed[Int(mark)] += as_whole(count - covered, cut)
    }
    :sell_unlabeled(_, _) => {}
    :withdraw(grower, mark, days_ago, lasting) => {
      first = @day - days_ago
      ban = Ban { grower, mark, first, last: lasting.map(days => first + days) }
      @bans.push(ban)
      for use in @uses {
        if ban.hits(use.mark, use.gram.grower, use.gram.harvested) {
          @owed[Int(mark)] += as_whole(use.count, use.gram.cut)
        }
      }

      @uses.retain(use => not ban.hits(use.mark, use.gram.grower, use.gram.harvested))
    }
  }

  for edit gram in @grams {
    gram.marks = gram.marks.filter(mark => {
      @day <= gram.last_day(mark)
        and not @bans.any(ban => ban.hits(mark, gram.grower, gram.harvested))
    })
  }

  for mark in Mark.all {
    for cut in Cut.all {
      owed = @owed[Int(mark)]
      paid = @use(mark, cut, (owed * cut.percent).ceil_div(100))
      @owed[Int(mark)] = max(owed - paid * 100 / cut.percent, 0)
    }
  }
}

fn Model.deliver(edit self, grower: Grower, harvested: Int, cut: Cut, count: Int) {
  @deliveries += 1
  gram = Gram { delivery: @deliveries, delivered: @day, grower, harvested, cut, marks: [] }
  var delivered = List.filled(count, gram)
  for mark in Mark.all {
    at = grants.find_last_where(grant => {
      grant.grower == grower and grant.mark == mark and grant.first <= harvested <= grant.last
    }) else continue

    for position, edit one in delivered {
      if @volume_used[at] + as_whole(position + 1, cut) <= grants[at].grams { one.marks.push(mark) }
    }

    @volume_used[at] += as_whole(count, cut)
  }

  @grams.append(delivered)
}

fn Model.process(edit self, route: Route, input: Int, output: Int?, mark: Mark?) {
  for (gram, count) in @pick(route.from, mark, input) {
    var made = count * route.to.percent / route.from.percent
    if output is some(weighed) { made = min(made, count * weighed / input) }
    @grams.grow_by(made, Gram { ..gram, cut: route.to })
  }
}

// Removes up to `count` grams, one at a time, and says how many there were of each kind.
fn Model.pick(edit self, cut: Cut, mark: Mark?, count: Int) -> List<(Gram, Int)> {
  @grams.sort_by(gram => (gram.marks.size, gram.delivery))
  var picked = Map<Gram, Int>()
  for _ in 0..count {
    at = @grams.find_where(gram => {
      gram.cut == cut and gram.marks.any(own => mark is none or mark == own)
    }) else break

    picked.increment(@grams.remove(at))
  }

  picked.map((gram, number) => (gram, number))
}

fn Model.use(edit self, mark: Mark, cut: Cut, wanted: Int) -> Int {
  picked = @pick(cut, mark, wanted)
  for (gram, count) in picked { @uses.push(Use { mark, gram, count }) }
  picked.sum(((_, count)) => count)
}

fn Model.held(self, mark: Mark, cut: Cut) -> List<Gram> {
  @grams.filter(gram => gram.cut == cut and gram.marks.has(mark))
}

fn Model.balance(self, mark: Mark, cut: Cut) -> Balance {
  held = @held(mark, cut)
  var processed = copy self
  for route in Route.all {
    if route.to == cut { processed.process(route, @grams.size, none, mark) }
  }

  Balance {
    scheme: mark.name,
    form: cut.name,
    credit_kg: Kg.units(held.size),
    shared_kg: Kg.units(held.count(gram => gram.marks.size > 1)),
    if_processed_kg: Kg.units(processed.held(mark, cut).size),
    next_expiry: held.map(gram => gram.last_day(mark)).min().map(day => Expiry {
      last_day: date_of(day),
      kg: Kg.units(held.count(gram => gram.last_day(mark) == day)),
    }),
  }
}

fn Model.expect_same(self, ledger: Ledger) {
  expect Mark.all.map(mark => ledger.owed(mark.name).units) == @owed
  expect balances(ledger, date_of(@day))
    == Mark.all.flat_map(mark => Cut.all.map(cut => @balance(mark, cut)))
}

test "the ledger agrees with a model that follows every gram" (steps: List<Step>) {
  var world = World.new(), model = Model {}
  for step in opening + steps {
    world.apply(step)
    model.apply(step)
    model.expect_same(world.ledger)
  }
}

table place_in_day(step: Step) -> Int {
  :withdraw(_, _, _, _) => 0
  :deliver(_, _, _, _)  => 1
  :process(_, _, _, _)  => 2
  else                  => 3
}

test "a fold of rows in any order agrees with the model, through each day" (
  steps: List<Step>,
  seed: u64,
) {
  var world = World.new(), days = Map<Int, List<Step>>()
  for step in opening + steps {
    world.apply(step)
    edit of_day = days.get_or_insert(world.day, [])
    if step is not :wait(_) { of_day.push(step) }
  }

  history = world.shuffled_history(seed)
  var model = Model {}
  for day, of_day in days {
    model.apply(:wait(day - model.day))
    for step in of_day.sorted_by(place_in_day) { model.apply(step) }
    model.expect_same(fold(history, through: date_of(day)))
    expect history.goes_past(date_of(day))
      == days.any((later, others) => later > day and not others.is_empty())
  }

  model.expect_same(fold(history))
}
