import ./samples { certificate, day, deliver, sample_ledger }
import ./setups { Plant }
import ./small_world { Step, Wish, World, date_of }
import ./turns { plan_orders }

test "a rehearsal finds just what the real turns are missing" (
  plant: Plant,
  steps: List<Step>,
  wishes: List<Wish>,
) {
  world = World.with_orders(plant, steps, wishes)
  turns = plan_orders(world.ledger, date_of(world.day)).turns
  expect Rehearsal.new(world.ledger.accounts, world.ledger.yields)
      .missing(turns.map(turn => turn.order))
    == turns.map(turn => turn.answer.missing_kg)
}

test "a delivery's parts are rounded as one once an expiry has joined them" {
  // Only the first of the two grams has BAP.
  var ledger = sample_ledger()
  ledger.add_certificate(certificate("asc", "BAP", 0.001))
  deliver(edit ledger, "D1", "2026-03-01", "asc", 0.002)
  rehearsal = Rehearsal.new(ledger.accounts, ledger.yields)
  order = Order { date: day("2026-08-31"), scheme: "ASC", form: "peeled", kg: 0.001 }
  expect rehearsal.missing([order]) == [0.001]
  expect rehearsal.missing([Order { ..order, date: day("2026-09-01") }]) == [0]
}

test "a lot that loses a label doesn't take the slot of another part of its delivery" {
  world = World.with_orders(:usual, [], [])
  order = Order { date: date_of(world.day + 3), scheme: "bap", form: "whole", kg: 0.001 }
  expect Rehearsal.new(world.ledger.accounts, world.ledger.yields).missing([order]) == [0.001]
}
