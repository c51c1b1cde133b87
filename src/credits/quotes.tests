import ./samples { accept, day, deliver, sample_ledger }
import ./setups { Plant }
import ./small_world { Step, Wish, World, date_of }
import ./turns { Turn, plan_orders }

// Adds the order to the book, and compares the two plans.
fn try_in_book(ledger: Ledger, order: Order, on: Date) -> (Turn, List<Shortfall>) {
  var booked = copy ledger
  Order { date, scheme, form, kg } = order
  booked.add_order(Booking { id: "new", due: date, scheme, form, kg })
  turns = plan_orders(booked, on).turns

  var left_short = List<Shortfall>()
  for was in plan_orders(ledger, on).turns {
    now = turns.first_where(turn => turn.id == was.id) else panic("it's still open")
    (missing_kg, was_missing_kg) = (now.answer.missing_kg, was.answer.missing_kg)
    if missing_kg > was_missing_kg {
      left_short.push(Shortfall { id: was.id, form: was.order.form, missing_kg, was_missing_kg })
    }
  }

  (turns.first_where(turn => turn.id == "new") else panic("it's open"), left_short)
}

// It's for at least a gram, since an order for nothing is never open.
fn new_order(world: World, wish: Wish) -> Order {
  date = date_of(world.day + wish.due_in.abs() / 2 * world.setup.pace)
  Order { date, scheme: wish.mark.name, form: wish.cut.name, kg: Kg.units(wish.grams + 1) }
}

test "a quote says what adding its order to the book would do" (
  plant: Plant,
  steps: List<Step>,
  wishes: List<Wish>,
  wish: Wish,
) {
  world = World.with_orders(plant, steps, wishes)
  (order, on) = (new_order(world, wish), date_of(world.day))
  quote = quote_order(world.ledger, order, on)
  (turn, left_short) = try_in_book(world.ledger, order, on)
  is_promised = turn.answer.verdict != :short and not left_short.is_empty()
  expect quote.answer
    == if is_promised { Answer { ..turn.answer, verdict: :promised } } else { turn.answer }
  expect quote.left_short == left_short
  expect (quote.free_kg is none) == left_short.is_empty()
}

// This tries every weight, so it doesn't take for granted that less is always safer.
test "what's free is the most that has its credit and leaves no order shorter" (
  plant: Plant,
  steps: List<Step>,
  wishes: [Wish; 6],
  wish: Wish,
) {
  world = World.with_orders(plant, steps, wishes)
  (order, on) = (Order { ..new_order(world, wish), kg: 1000 }, date_of(world.day))
  quote = quote_order(world.ledger, order, on)
  some(free_kg) = quote.free_kg else return
  for grams in 1..=(order.kg - quote.answer.missing_kg).units + 1 {
    kg = Kg.units(grams)
    (turn, left_short) = try_in_book(world.ledger, Order { ..order, kg }, on)
    expect (turn.answer.verdict != :short and left_short.is_empty()) == (kg <= free_kg)
  }
}

test "all that a no can make may be free, if only its crumbs are needed later" {
  var ledger = sample_ledger()
  deliver(edit ledger, "D1", "2026-03-01", "asc", 100.001)
  accept(edit ledger, "O1", "2026-04-01", "ASC", 0.001)
  on = day("2026-03-01")
  quote = quote_order(ledger, Order { date: on, scheme: "ASC", form: "peeled", kg: 60 }, on)
  expect quote.answer.missing_kg == 8 and quote.free_kg == 52
}
