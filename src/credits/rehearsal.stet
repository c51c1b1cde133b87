// A quick way to find what a list of orders would be missing, for a search that tries many lists.
// A real turn goes through every lot. Here the lots are lined up once, and only their weights
// change.
import time { Date }
import ./accounts { Accounts }
import ./forms { YieldTable }
import ./orders { Order }
import ./stock { Label, Lot, Stock }
import ./weights { Amount, needed_for, worth }

// A lot moves up the line when one of its labels expires, so it has a slot for each set of labels
// that it will have. After `last_day`, the weight in `slot` moves to `next`, or else is lost.
data Move { last_day: Date, slot: Size, next: Size? }

pub type Rehearsal {
  yields: YieldTable,
  weights: List<Amount> = [],  // There's one for each slot.
  // For a form and a scheme, the slots with that credit, in the order in which it's used.
  lines: Map<(Text, Text), List<Size>> = Map(),
  moves: List<Move> = [],  // These are in order of date.
}

pub fn Rehearsal.new(credit: Accounts, yields: YieldTable) -> Rehearsal {
  var rehearsal = Rehearsal { yields }
  for form, stock in credit.stocks { rehearsal.line_up(form, stock) }
  rehearsal.moves.sort_by(move => move.last_day)
  rehearsal
}

fn Rehearsal.line_up(edit self, form: Str, stock: Stock) {
  var stages = Map.of(stock.lots, lot => (key_of(lot), lot))
  for lot in stock.lots {
    var stage = next_stage(lot)
    while not stage.labels.is_empty() {
      _ = stages.get_or_insert(key_of(stage), stage)
      stage = next_stage(stage)
    }
  }

  // At any one time a delivery's sets of labels are nested, so no two lots in stock tie for rank.
  var slots = Map<SlotKey, Size>()
  for stage in stages.values().sorted_by(lot => lot.rank()) {
    slot = @weights.size
    slots[key_of(stage)] = slot
    @weights.push(stage.kg)
    for label in stage.labels { @lines.get_or_insert((form, label.scheme), []).push(slot) }

    // The next stage has fewer labels, so it already has its slot.
    @moves.push(Move {
      last_day: soonest_last_day(stage),
      slot,
      next: slots.get(key_of(next_stage(stage))),
    })
  }
}

// Parts of one delivery with the same labels share a slot, since a stock would join them.
type SlotKey = (Size, List<Label>)

fn key_of(lot: Lot) -> SlotKey { (lot.origin.number, lot.labels) }

fn soonest_last_day(lot: Lot) -> Date {
  lot.labels.map(label => label.last_day).min() else panic("a lot in stock has a label")
}

// What a lot becomes at its next expiry. That has no weight until then.
fn next_stage(lot: Lot) -> Lot {
  last_day = soonest_last_day(lot)
  Lot { ..lot, labels: lot.labels.filter(label => label.last_day > last_day), kg: 0 }
}

// What each order would be missing if they took their turns. They have to be in order of date.
pub fn Rehearsal.missing(self, orders: [Order]) -> List<Amount> {
  var weights = copy @weights, moved = 0, missing = List<Amount>()
  for order in orders {
    while @moves.get(moved) is some(move) and move.last_day < order.date {
      kg = replace(edit weights[move.slot], 0)
      if move.next is some(next) { weights[next] += kg }
      moved += 1
    }

    missing.push(@take_for(order, edit weights))
  }

  missing
}

// Takes the credit that an order's sale and runs would, and returns what it's then missing.
fn Rehearsal.take_for(self, order: Order, edit weights: List<Amount>) -> Amount {
  form = @yields.form(order.form)
  var missing_kg: Amount = order.kg
  for source in [form] + @yields.sources_of(form) {
    line = @lines.get((source.name, order.scheme)) else continue
    for slot in line {
      if weights[slot] == 0 { continue }
      kg = min(weights[slot], needed_for(missing_kg, form.yield, source.yield))
      weights[slot] -= kg
      missing_kg -= worth(kg, source.yield, form.yield)
      if missing_kg == 0 { return 0 }
    }
  }

  missing_kg
}
