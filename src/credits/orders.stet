// Whether an order can carry a claim, and if it can't yet, what to process and how much to buy.
import time { Date }
import ./accounts { Accounts }
import ./forms { Form, YieldTable }
import ./ledger { Ledger }
import ./problem { Problem }
import ./stock { Lot, credit_in, made_of_all, made_of_first }
import ./weights {
  Amount, Kg, Weight, Yield, exact, is_within, made_of, needed_for, repayment, whole_yield,
  within_is_exact, worth,
}

pub data Order { date: Date, scheme: Text, form: Text, kg: Weight }

// Only a quote can be `promised`: it would be one of the first two, but later orders need its
// credit.
pub type Verdict = ready | after_processing | promised | short

// A run that turns credit into the order's form. It has to name the order's scheme.
pub data PlannedRun { from: Text, input_kg: Amount, output_kg: Amount }

// Whether a ledger would accept this run, and this credit is enough for it and makes its output.
pub spec fn PlannedRun.can_be_made(
  self,
  credit: Accounts,
  yields: YieldTable,
  order: Order,
  to: Form,
) -> Bool {
  lots = credit.lots_on(@from, order.date)
  to.made_from.has(@from)
    and @input_kg <= credit.held_on(@from, order.scheme, order.date)
    and @output_kg == made_of_first(@input_kg, lots, order.scheme, yields.yield_of(@from), to.yield)
}

// Whether it takes only credit that's there, from another form, and makes no more than that's
// worth.
pub spec fn PlannedRun.is_backed(self, credit: Accounts, yields: YieldTable, order: Order) -> Bool {
  @from != order.form
    and @input_kg <= credit.held_on(@from, order.scheme, order.date)
    and is_within(@output_kg, yields.yield_of(order.form), @input_kg, yields.yield_of(@from))
}

pub data Purchase { form: Text, kg: Amount }

// What a scheme is overdrawn by, as whole shrimp.
pub data Debt { scheme: Text, kg: Amount }

// The runs and purchases assume the table's yields, and that they happen on the order's date.
pub data Answer {
  verdict: Verdict,
  held_kg: Amount,  // The credit that's already in the order's form.
  runs: List<PlannedRun>,
  missing_kg: Amount,         // What the order still lacks after those runs.
  owed_kg: Amount,            // As whole shrimp.
  purchases: List<Purchase>,  // Any one of these covers both what's missing and what's owed.
  // If there's anything to buy, the other schemes that are overdrawn, in the order of their table.
  // Shrimp from a farm that also has one of them repays that first, so it may not be enough.
  other_debts: List<Debt>,
  // It isn't ready, and a run or a labeled sale is already recorded on its date. A fold would put
  // new deliveries and runs in among those, so following the answer may not be enough.
  needs_recheck: Bool,
  // It isn't ready, and an earlier turn has the same day. A fold would put this order's deliveries
  // and runs before that one's sale, so following the answer may not be enough.
  ships_after_another: Bool = false,
}

// Whether `kg` of a form repays a debt, and leaves enough to make `wanted` of the ordered form.
pub spec fn is_enough(kg: Kg, bought: Yield, owed: Kg, wanted: Kg, ordered: Yield) -> Bool {
  left = kg - repayment(owed, bought)
  left >= 0 and made_of(left, bought, ordered) >= wanted
}

// With nothing rounded, the least that's enough covers both, and is less than two grams over.
pub proof fn the_least_is_close(
  kg: Kg,
  bought: Yield,
  owed: Amount,
  wanted: Amount,
  ordered: Yield,
) {
  require is_enough(kg, bought, owed, wanted, ordered),
    not is_enough(kg - 0.001, bought, owed, wanted, ordered)
  claim exact(kg - 0.002, bought)
    < exact(owed, whole_yield) + exact(wanted, ordered)
    <= exact(kg, bought)

  spec due = repayment(owed, bought)
  within_is_exact(owed, whole_yield, due, bought)
  within_is_exact(owed, whole_yield, due - 0.001, bought)
  within_is_exact(wanted, ordered, kg - due, bought)
  within_is_exact(wanted, ordered, kg - due - 0.001, bought)
}

// Whether it's enough, with a gram to spare if its form has a run too, and a gram less isn't.
pub spec fn Purchase.is_least(
  self,
  missing: Kg,
  owed: Kg,
  runs: [PlannedRun],
  yields: YieldTable,
  ordered: Yield,
) -> Bool {
  bought = yields.yield_of(@form)
  wanted = missing + if runs.any(run => run.from == @form) { 0.001 } else { 0 }
  is_enough(@kg, bought, owed, wanted, ordered)
    and not is_enough(@kg - 0.001, bought, owed, wanted, ordered)
}

// Answers as if no order were open, so use `quote_order` if there's an order book. The order can't
// be dated before the last event, or it could count credit that's been sold since.
pub fn check_order(ledger: Ledger, order: Order) -> Answer {
  claim succeeds == (answer_from(ledger, ledger.accounts, order) returns _)
  claim if succeeds { result == answer_from(ledger, ledger.accounts, order) }

  answer_from(ledger, ledger.accounts, order)
}

// `credit` is the ledger's own accounts, or what earlier turns have left of them.
pub fn answer_from(ledger: Ledger, credit: Accounts, order: Order) -> Answer {
  require credit.today >= ledger.accounts.today
  claim succeeds
    == (order.date >= credit.today
      and ledger.register.schemes.has(order.scheme)
      and ledger.yields.forms.has(order.form))

  // It's ready exactly when nothing is owed, and enough credit in its form lasts until its date.
  claim if succeeds {
    (result.verdict == :ready)
      == (credit.owed(order.scheme) == 0
        and order.kg <= credit.held_on(order.form, order.scheme, order.date))
  }

  // Nothing is missing that the credit in hand could make.
  claim if succeeds and ledger.yields.forms.get(order.form) is some(form) {
    result.missing_kg
      == max(order.kg - credit.if_processed(ledger.yields, order.scheme, form, order.date), 0)
  }

  claim if succeeds {
    result.held_kg == credit.held_on(order.form, order.scheme, order.date)
      and result.owed_kg == credit.owed(order.scheme)
      and (result.verdict == :short) == (result.missing_kg > 0 or result.owed_kg > 0)
      and result.verdict != :promised
  }

  // The runs make the rest, each from a different form, and from credit that lasts until the date.
  claim if succeeds and ledger.yields.forms.get(order.form) is some(form) {
    min(order.kg, result.held_kg) + result.runs.sum(run => run.output_kg) + result.missing_kg
        == order.kg
      and (every run in result.runs { run.can_be_made(credit, ledger.yields, order, form) })
      and every at, run in result.runs {
        result.runs[..at].all(earlier => earlier.from != run.from)
      }
  }

  claim if succeeds {
    every run in result.runs { run.is_backed(credit, ledger.yields, order) }
  }

  // If it's short, there's an amount to buy for the order's form and for each of its sources.
  claim if succeeds and ledger.yields.forms.get(order.form) is some(form) {
    every name: Text {
      result.purchases.any(choice => choice.form == name)
        == (result.verdict == :short and (name == order.form or form.made_from.has(name)))
    }
  }

  claim if succeeds {
    every choice in result.purchases {
      choice.is_least(
        result.missing_kg,
        result.owed_kg,
        result.runs,
        ledger.yields,
        ledger.yields.yield_of(order.form),
      )
    }
  }

  // Nobody is told to buy without being told of every other debt that could take the shrimp.
  claim if succeeds {
    every debt: Debt {
      result.other_debts.has(debt)
        == (not result.purchases.is_empty()
          and debt.scheme != order.scheme
          and ledger.register.schemes.has(debt.scheme)
          and 0 < debt.kg == credit.owed(debt.scheme))
    }
  }

  claim if succeeds {
    result.needs_recheck
      == (result.verdict != :ready and ledger.trade.has_run_or_labeled_sale(order.date))
  }

  if order.date < credit.today { fail Problem.out_of_order(order.date, credit.today) }
  ledger.register.require_scheme(order.scheme)
  owed_kg = credit.owed(order.scheme)
  form = ledger.yields.form(order.form)
  sources = ledger.yields.sources_of(form)
  held_kg = credit.credit_on(order.form, order.scheme, order.date)

  var runs = List<PlannedRun>(), missing_kg = order.kg - min(order.kg, held_kg)
  for at, source in sources {
    invariant missing_kg == max(
      order.kg
        - held_kg
        - sources[..at].sum(done => credit.makes(order.scheme, done, form, order.date)),
      0,
    )
    invariant min(order.kg, held_kg) + runs.sum(run => run.output_kg) + missing_kg == order.kg
    invariant every run in runs {
      run.can_be_made(credit, ledger.yields, order, form)
        and sources[..at].any(done => done.name == run.from)
    }

    invariant every run in runs { run.is_backed(credit, ledger.yields, order) }
    invariant every i, run in runs { runs[..i].all(earlier => earlier.from != run.from) }

    if missing_kg == 0 { break }
    run = run_for(credit, order, source, form, missing_kg)
    missing_kg -= run.output_kg

    // Even crumbs that round to nothing are run, or they'd take the place of bought shrimp later.
    if run.input_kg > 0 { runs.push(run) }
  }

  var verdict: Verdict = :short, purchases = List<Purchase>()
  if missing_kg == 0 and owed_kg == 0 {
    verdict = if order.kg <= held_kg { :ready } else { :after_processing }
  } else {
    choices = sources.reversed() + [form]
    prove every name in form.made_from { choices.has(ledger.yields.forms[name]) }
    for at, bought in choices {
      invariant purchases.size == at
        and every i, choice in purchases { choice.form == choices[i].name }
      invariant every choice in purchases {
        choice.is_least(missing_kg, owed_kg, runs, ledger.yields, form.yield)
      }

      purchases.push(purchase(bought, form, missing_kg + spare_for(bought, runs), owed_kg))
    }
  }

  other_debts = if verdict == :short { debts_besides(ledger, credit, order.scheme) } else { [] }
  needs_recheck = verdict != :ready and ledger.last_run_or_sale == order.date
  Answer { verdict, held_kg, runs, missing_kg, owed_kg, purchases, other_debts, needs_recheck }
}

fn debts_besides(ledger: Ledger, credit: Accounts, own_scheme: Str) -> List<Debt> {
  ledger.register.schemes.keys()
    .filter(scheme => scheme != own_scheme and credit.owed(scheme) > 0)
    .map(scheme => Debt { scheme, kg: credit.owed(scheme) })
}

// Plans a run from the credit that lasts until the order's date.
fn run_for(credit: Accounts, order: Order, from: Form, to: Form, wanted: Amount) -> PlannedRun {
  proved require to.yield <= from.yield
  spec lots = credit.lots_on(from.name, order.date)
  claim result.from == from.name
  claim result.output_kg <= result.input_kg <= credit.held_on(from.name, order.scheme, order.date)
  claim result.output_kg == min(wanted, credit.makes(order.scheme, from, to, order.date))
  claim result.output_kg == made_of_first(result.input_kg, lots, order.scheme, from.yield, to.yield)

  // An open order's turn is on its own day, and needs no copy of the lots.
  if order.date == credit.today and credit.stocks.get(from.name) is some(stock) {
    return plan_run(stock.lots, order.scheme, from, to, wanted)
  }

  plan_run(credit.lots_on(from.name, order.date), order.scheme, from, to, wanted)
}

// The smallest run that makes `wanted`, or else as much as it can. It rounds lot by lot, as a real
// run does.
fn plan_run(lots: [Lot], scheme: Text?, from: Form, to: Form, wanted: Amount) -> PlannedRun {
  proved require to.yield <= from.yield
  claim result.from == from.name
  claim result.output_kg <= result.input_kg <= credit_in(lots, scheme)
  claim result.output_kg == min(wanted, made_of_all(lots, scheme, from.yield, to.yield))
  claim result.output_kg == made_of_first(result.input_kg, lots, scheme, from.yield, to.yield)
  claim result.output_kg == wanted or result.input_kg == credit_in(lots, scheme)

  var input_kg: Kg = 0, output_kg: Kg = 0
  for at, lot in lots {
    invariant 0 <= output_kg <= input_kg <= credit_in(lots[..at], scheme)
    invariant output_kg == min(wanted, made_of_all(lots[..at], scheme, from.yield, to.yield))
    invariant output_kg == made_of_first(input_kg, lots[..at], scheme, from.yield, to.yield)
    invariant output_kg == wanted or input_kg == credit_in(lots[..at], scheme)

    if output_kg == wanted { break }
    if not lot.serves(scheme) { continue }
    kg = min(lot.kg, needed_for(wanted - output_kg, to.yield, from.yield))
    input_kg += kg
    output_kg += worth(kg, from.yield, to.yield)
  }

  PlannedRun { from: from.name, input_kg, output_kg }
}

// Bought shrimp joins any credit that we hold in its form, and a run takes whichever is next in
// line. So if there are two runs, the first can end partway through a lot, which can lose a gram.
fn spare_for(bought: Form, runs: [PlannedRun]) -> Amount {
  if runs.any(run => run.from == bought.name) { 0.001 } else { 0 }
}

// A delivery repays the debt first, so the two parts are rounded separately.
fn purchase(bought: Form, ordered: Form, wanted_kg: Amount, owed_kg: Amount) -> Purchase {
  claim result.form == bought.name
  claim is_enough(result.kg, bought.yield, owed_kg, wanted_kg, ordered.yield)
  claim not is_enough(result.kg - 0.001, bought.yield, owed_kg, wanted_kg, ordered.yield)

  for_debt = needed_for(owed_kg, whole_yield, bought.yield)
  Purchase { form: bought.name, kg: for_debt + needed_for(wanted_kg, ordered.yield, bought.yield) }
}
