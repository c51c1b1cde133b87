// A slow model that follows every gram by itself, and shares no code with the ledger.
import ./balances { Balance, Expiry, balances }
import ./history { fold }
import ./ledger { Ledger }
import ./setups { Cut, Grant, Grower, Mark, Plant, Setup }
import ./small_world { Route, Step, World, beginnings, date_of }
import ./weights { Kg }

data Gram {
  delivery: Int,
  last_days: List<Int?>,  // There's one for each Mark.
  grower: Grower,
  harvested: Int,
  cut: Cut,
  marks: List<Mark>,
}

data Ban { grower: Grower, mark: Mark, first: Int, last: Int? }

// Credit that was used for a sale, or else for a repayment. With no gram, a sale had no credit.
data Use { mark: Mark, cut: Cut, gram: Gram?, count: Int, sale: Int?, is_owed: Bool = false }

// A chain is a use by a sale, then the use that repaid its debt, and so on for each one withdrawn.
// This is some of the debt for the last of them, as whole shrimp. It's owed if it has no repayment.
data Debt { chain: List<Int>, count: Int, repayment: Int? = none }

// A gram that was used in a repayment, by the last use in its chain.
data Paid { chain: List<Int>, repayment: Int }

data Sold { day: Int, left: Int }

data Model {
  setup: Setup,
  day: Int = 0,
  deliveries: Int = 0,
  grams: List<Gram> = [],
  volume_used: Map<Grant, Int> = Map(),
  bans: List<Ban> = [],
  uses: List<Use> = [],
  sales: List<Sold> = [],
  debts: List<Debt> = [],  // The oldest comes first.
  paid: List<Paid> = [],
  repayments: Int = 0,
}

fn Ban.hits(self, mark: Mark, grower: Grower, harvested: Int) -> Bool {
  mark == @mark
    and grower == @grower
    and harvested >= @first
    and (@last is none or @last is some(last) and harvested <= last)
}

// It's none if the credit never expires. Months are counted by walking through the calendar.
fn Model.last_day(self, delivered: Int, mark: Mark) -> Int? {
  match @setup.lifetimes[Int(mark)] {
    :unlimited => none
    :days(count) => delivered + count - 1
    :months(count) => {
      var expiry = delivered, months = 0
      while months < count
          or date_of(expiry).day < date_of(delivered).day and date_of(expiry + 1).day > 1 {
        expiry += 1
        if date_of(expiry).day == 1 { months += 1 }
      }

      expiry - 1
    }
  }
}

fn Model.apply(edit self, step: Step) {
  match step {
    :wait(days) => @day += days * @setup.pace
    :deliver(grower, days_ago, cut, count) => @deliver(grower, @day - days_ago, cut, count)
    :process(route, input, output, mark) => @process(route, input, output, mark)
    :sell(mark, cut, count) => {
      sale = @sales.size
      @sales.push(Sold { day: @day, left: count })
      covered = @use(mark, cut, count, sale).size
      @uses.push(Use { mark, cut, gram: none, count: count - covered, sale })
      @owe(@uses.size - 1)
    }
    :sell_unlabeled(_, count) => @sales.push(Sold { day: @day, left: count })
    :send_back(sales_ago, count) => @take_back(sales_ago, count)
    :withdraw(grower, mark, days_ago, lasting) => {
      first = @day - days_ago
      ban = Ban { grower, mark, first, last: lasting.map(days => first + days) }
      @bans.push(ban)
      for at, use in copy @uses {
        some(gram) = use.gram else continue
        if not use.is_owed and ban.hits(use.mark, gram.grower, gram.harvested) { @owe(at) }
      }
    }
  }

  for edit gram in @grams {
    gram.marks = gram.marks.filter(mark => {
      @day <= (gram.last_days[Int(mark)] else @day)
        and not @bans.any(ban => ban.hits(mark, gram.grower, gram.harvested))
    })
  }

  for mark in Mark.all {
    for cut in Cut.all { @repay(mark, cut) }
  }
}

fn use_of(chain: [Int]) -> Int { chain[chain.size - 1] }

fn Model.is_owed(self, debt: Debt, mark: Mark) -> Bool {
  debt.repayment is none and @uses[use_of(debt.chain)].mark == mark
}

fn Model.owed(self, mark: Mark) -> Int {
  @debts.filter(debt => @is_owed(debt, mark)).sum(debt => debt.count)
}

// The grams of a cut that it takes to repay this much whole shrimp.
fn Model.price(self, count: Int, cut: Cut) -> Int { (count * @setup.yield(cut)).ceil_div(10_000) }

fn Model.repay(edit self, mark: Mark, cut: Cut) {
  grams = @use(mark, cut, @price(@owed(mark), cut), none)
  if grams.is_empty() { return }

  (repayment, worth) = (@repayments, grams.size * 10_000 / @setup.yield(cut))
  @repayments += 1
  var repaid = 0
  for debt in replace(edit @debts, []) {
    count = if @is_owed(debt, mark) { min(debt.count, worth - repaid) } else { 0 }
    for use in grams[@price(repaid, cut)..@price(repaid + count, cut)] {
      @paid.push(Paid { chain: debt.chain + [use], repayment })
    }

    repaid += count
    if count > 0 { @debts.push(Debt { ..debt, count, repayment }) }
    if count < debt.count { @debts.push(Debt { ..debt, count: debt.count - count }) }
  }
}

fn Model.owe(edit self, at: Int) {
  @uses[at].is_owed = true
  Use { cut, count, sale, .. } = @uses[at]
  if sale is not none {
    @debts.push(Debt { chain: [at], count: @setup.as_whole(count, cut) })
    return
  }

  for before, gram in @paid.filter(gram => use_of(gram.chain) == at) {
    added = @setup.as_whole(before + 1, cut) - @setup.as_whole(before, cut)
    @debts.push(Debt { chain: gram.chain, count: added })
  }
}

fn Model.take_back(edit self, sales_ago: Int, count: Int) {
  earlier = @sales.count(sold => sold.day < @day)
  sale = earlier - 1 - sales_ago % earlier
  var left = min(count, @sales[sale].left)
  @sales[sale].left -= left

  // A sale's last use is the part that had no credit. It has no uses if it had no scheme.
  bare = @uses.find_last_where(use => use.sale == sale) else return
  repaid = @debts
    .filter(debt => debt.chain == [bare] and debt.repayment is not none)
    .sum(debt => debt.count)
  var unpaid = 0
  while unpaid < left and @setup.as_whole(@uses[bare].count - unpaid, @uses[bare].cut) > repaid {
    unpaid += 1
  }

  @bring_back([bare], unpaid)
  left -= unpaid
  for at in reverse 0..bare {
    if @uses[at].sale != sale { continue }
    part = min(left, @uses[at].count)
    @bring_back([at], part)
    left -= part
  }

  @bring_back([bare], left)
}

// A gram comes back as it left. Like any other, it then loses the marks that have lapsed.
fn Model.bring_back(edit self, chain: [Int], count: Int) {
  at = use_of(chain)
  use = copy @uses[at]
  @uses[at].count -= count
  if use.gram is some(gram) { @grams.grow_by(count, gram) }
  if not use.is_owed { return }

  var left = @setup.as_whole(use.count, use.cut) - @setup.as_whole(use.count - count, use.cut)
  var freed = List<Paid>()
  while left > 0 {
    latest = @debts.find_last_where(debt => debt.count > 0 and debt.chain == chain)
      else @debts.find_last_where(debt => debt.count > 0 and use_of(debt.chain) == at)
      else panic("the use has that much debt")
    part = min(left, @debts[latest].count)
    @debts[latest].count -= part
    left -= part
    if @debts[latest].repayment is some(repayment) {
      freed += @free(repayment, copy @debts[latest].chain)
    }
  }

  for grams in freed.chunks_by(gram => copy gram.chain) { @bring_back(grams[0].chain, grams.size) }
}

// Takes out the grams that a repayment no longer needs, beginning with those for this debt.
fn Model.free(edit self, repayment: Int, chain: [Int]) -> List<Paid> {
  repaid = @debts.filter(debt => debt.repayment == repayment).sum(debt => debt.count)
  var freed = List<Paid>()
  loop {
    last = @paid.find_last_where(gram => gram.repayment == repayment) else return freed
    needed = @price(repaid, @uses[use_of(@paid[last].chain)].cut)
    if @paid.count(gram => gram.repayment == repayment) == needed { return freed }
    own = @paid.find_last_where(gram => {
      gram.repayment == repayment and gram.chain[..gram.chain.size - 1] == chain
    })

    freed.push(@paid.remove(own else last))
  }
}

fn Model.deliver(edit self, grower: Grower, harvested: Int, cut: Cut, count: Int) {
  @deliveries += 1
  last_days = Mark.all.map(mark => @last_day(@day, mark))
  gram = Gram { delivery: @deliveries, last_days, grower, harvested, cut, marks: [] }
  var delivered = List.filled(count, gram)
  for mark in Mark.all {
    covering = @setup.grants.filter(grant => {
      grant.grower == grower and grant.mark == mark and grant.first <= harvested <= grant.last
    })

    grant = covering.max_by(grant => grant.first) else continue
    edit used = @volume_used.get_or_insert(grant, 0)
    for position, edit one in delivered {
      if used + @setup.as_whole(position + 1, cut) <= grant.grams { one.marks.push(mark) }
    }

    used += @setup.as_whole(count, cut)
  }

  @grams.append(delivered)
}

fn Model.process(edit self, route: Route, input: Int, output: Int?, mark: Mark?) {
  (from, to) = (@setup.yield(route.from), @setup.yield(route.to))
  picked = @pick(route.from, mark, input)
  counts = picked.map(((_, count)) => count)
  expected = (counts + [input - counts.sum()]).sum(count => count * to / from)
  for (gram, count) in picked {
    var made = count * to / from
    if output is some(weighed) and weighed < expected { made = min(made, count * weighed / input) }
    @grams.grow_by(made, Gram { ..gram, cut: route.to })
  }
}

// Removes up to `count` grams, one at a time, and says how many there were of each kind.
fn Model.pick(edit self, cut: Cut, mark: Mark?, count: Int) -> List<(Gram, Int)> {
  @grams.sort_by(gram => (gram.marks.size, gram.delivery))
  var picked = Map<Gram, Int>()
  for _ in 0..count {
    at = @grams.find_where(gram => {
      gram.cut == cut and gram.marks.any(own => mark is none or mark == own)
    }) else break

    picked.increment(@grams.remove(at))
  }

  picked.map((gram, number) => (gram, number))
}

// Returns the position of each gram's use.
fn Model.use(edit self, mark: Mark, cut: Cut, wanted: Int, sale: Int?) -> List<Int> {
  var positions = List<Int>()
  for (gram, count) in @pick(cut, mark, wanted) {
    positions.grow_by(count, @uses.size)
    @uses.push(Use { mark, cut, gram, count, sale })
  }

  positions
}

fn Model.held(self, mark: Mark, cut: Cut) -> List<Gram> {
  @grams.filter(gram => gram.cut == cut and gram.marks.has(mark))
}

fn Model.balance(self, mark: Mark, cut: Cut) -> Balance {
  held = @held(mark, cut)
  var processed = copy self
  for route in Route.all {
    if route.to == cut and @setup.leads_to(route.from, cut) {
      processed.process(route, @grams.size, none, mark)
    }
  }

  Balance {
    scheme: mark.name,
    form: cut.name,
    credit_kg: Kg.units(held.size),
    shared_kg: Kg.units(held.count(gram => gram.marks.size > 1)),
    if_processed_kg: Kg.units(processed.held(mark, cut).size),
    next_expiry: held.filter_map(gram => gram.last_days[Int(mark)]).min().map(day => Expiry {
      last_day: date_of(day),
      kg: Kg.units(held.count(gram => gram.last_days[Int(mark)] == day)),
    }),
  }
}

fn Model.expect_same(self, ledger: Ledger) {
  expect Mark.all.map(mark => ledger.owed(mark.name).units) == Mark.all.map(mark => @owed(mark))
  expect balances(ledger, date_of(@day))
    == Mark.all.flat_map(mark => Cut.all.map(cut => @balance(mark, cut)))
}

test "the ledger agrees with a model that follows every gram" (plant: Plant, steps: List<Step>) {
  var world = World.new(plant), model = Model { setup: world.setup }
  for step in each(beginnings) + steps {
    world.apply(step)
    if world.allows(step) { model.apply(step) }
    model.expect_same(world.ledger)
  }
}

table place_in_day(step: Step) -> Int {
  :withdraw(_, _, _, _) => 0
  :send_back(_, _)      => 1
  :deliver(_, _, _, _)  => 2
  :process(_, _, _, _)  => 3
  else                  => 4
}

test "a fold of rows in any order agrees with the model, through each day" (
  plant: Plant,
  steps: List<Step>,
  seed: u64,
) {
  var world = World.new(plant), days = Map<Int, List<Step>>()
  for step in each(beginnings) + steps {
    world.apply(step)
    edit of_day = days.get_or_insert(world.day, [])
    if step is not :wait(_) and world.allows(step) { of_day.push(step) }
  }

  history = world.shuffled_history(seed)
  var model = Model { setup: world.setup }
  for day, of_day in days {
    model.apply(:wait((day - model.day) / world.setup.pace))
    for step in of_day.sorted_by(place_in_day) { model.apply(step) }
    model.expect_same(fold(history, through: date_of(day)))
    expect history.goes_past(date_of(day))
      == days.any((later, others) => later > day and not others.is_empty())
  }

  model.expect_same(fold(history))
}
