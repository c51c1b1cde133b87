// The credit that's held in one product form. A kilogram is stored once, with a label for each
// scheme that it's certified under, so using it under one scheme takes it from them all.
part proofs/stock

import time { Date }
import ./farms { Withdrawal }
import ./scopes { Scope }
import ./signposts { Rank, Signposts }
import ./weights { Amount, Kg, Yield, is_within, made_of }

// The delivery that credit came from. `number` counts deliveries, so a lower one is older.
pub data Origin { number: Size, delivery: Text, farm: Text, harvested: Date }

// The right to sell under a scheme, through `last_day`.
pub data Label { scheme: Text, last_day: Date }

pub data Lot { origin: Origin, labels: List<Label>, kg: Amount }

// Whether this is credit under `scheme`. Any lot will do if there's no scheme.
pub fn Lot.serves(self, scheme: Text?) -> Bool {
  claim result == (scheme is none or any label in @labels { label.scheme == scheme })

  some(name) = scheme else return true
  @labels.any(label => label.scheme == name)
}

// Lots with fewer schemes are used first, to save those that another scheme could use.
pub fn Lot.rank(self) -> Rank { (@labels.size, @origin.number) }

// The weight of the lots that are credit under `scheme`, or of them all if there's none.
pub spec fn credit_in(lots: [Lot], scheme: Text?) -> Kg {
  claim result >= 0

  lots.sum(lot => if lot.serves(scheme) { lot.kg } else { 0 })
}

// What all the credit under `scheme` would make of another form, with each lot rounded down.
pub spec fn made_of_all(lots: [Lot], scheme: Text?, from: Yield, to: Yield) -> Kg {
  claim result >= 0

  lots.sum(lot => if lot.serves(scheme) { made_of(lot.kg, from, to) } else { 0 })
}

// What a run makes of the first `input` of that credit.
pub spec fn made_of_first(input: Kg, lots: [Lot], scheme: Text?, from: Yield, to: Yield) -> Kg {
  claim if input >= credit_in(lots, scheme) { result == made_of_all(lots, scheme, from, to) }
  claim is_within(result, to, min(max(input, 0), credit_in(lots, scheme)), from)

  last = lots.last() else return 0
  earlier = lots[..lots.size - 1]
  kg = if last.serves(scheme) {
    min(last.kg, max(input - credit_in(earlier, scheme), 0))
  } else {
    0
  }

  made_of_first(input, earlier, scheme, from, to) + made_of(kg, from, to)
}

// Whether none of these lots has a label that expires before `date`.
pub spec fn all_last(lots: [Lot], date: Date) -> Bool {
  every lot in lots {
    every label in lot.labels { label.last_day >= date }
  }
}

// The ways to lose a label without using it.
pub type Loss = expiry(today: Date) | withdrawal(Withdrawal)

pub fn Loss.takes(self, origin: Origin, label: Label) -> Bool {
  match self {
    :expiry(today) => label.last_day < today
    :withdrawal(notice) => notice.farm == origin.farm
      and notice.scheme == label.scheme
      and notice.covers(origin.harvested)
  }
}

fn Loss.touches(self, lot: Lot) -> Bool { lot.labels.any(label => @takes(lot.origin, label)) }

// The credit under `scheme` that this loss doesn't take.
pub spec fn Loss.spared(self, lots: [Lot], scheme: Str) -> Kg {
  lots.sum(lot => {
    if lot.labels.any(label => label.scheme == scheme and not @takes(lot.origin, label)) {
      lot.kg
    } else {
      0
    }
  })
}

// A scope that leaves out what a withdrawal takes.
pub spec fn Loss.narrow(self, scope: Scope) -> Scope {
  if self is :withdrawal(notice) { scope.without([notice]) } else { scope }
}

// The lots are in the order in which they'll be used.
pub type Stock { pub readonly lots: List<Lot> = [], signposts: Signposts = Signposts.new() }
  claim are_in_line(@lots) and are_signposted(@lots, @signposts)

spec fn are_in_line(lots: [Lot]) -> Bool {
  every i, earlier in lots {
    every j, later in lots { i > j or earlier.rank() <= later.rank() }
  }
}

spec fn are_signposted(lots: [Lot], signposts: Signposts) -> Bool {
  every lot in lots { lot.kg == 0 or signposts.point_to(lot.labels, lot.rank()) }
}

pub fn Stock.new() -> Stock { Stock {} }

pub fn Stock.credit(self, scheme: Str) -> Amount {
  claim result == credit_in(@lots, scheme)

  wanted: Text? = scheme
  @lots.sum(lot => if lot.serves(wanted) { lot.kg } else { 0 })
}

pub fn Stock.add_all(edit self, lots: [Lot]) {
  claim every scheme: Text {
    credit_in(@lots, scheme) == credit_in(old @lots, scheme) + credit_in(lots, scheme)
  }

  claim every scope: Scope {
    scope.credit_in(@lots) == scope.credit_in(old @lots) + scope.credit_in(lots)
  }

  claim every scheme: Text? {
    credit_in(@lots, scheme) <= credit_in(old @lots, scheme) + credit_in(lots, scheme)
  }

  claim every date: Date {
    if all_last(old @lots, date) and all_last(lots, date) { all_last(@lots, date) }
  }

  for at, lot in lots {
    invariant every scheme: Text? {
      credit_in(@lots, scheme) <= credit_in(old @lots, scheme) + credit_in(lots[..at], scheme)
    }

    invariant every scope: Scope {
      scope.credit_in(@lots) == scope.credit_in(old @lots) + scope.credit_in(lots[..at])
    }

    @add(lot)
  }
}

// A lot with no weight or no labels isn't credit, and isn't kept.
pub fn Stock.add(edit self, take lot: Lot) {
  claim every scope: Scope {
    scope.credit_in(@lots) == scope.credit_in(old @lots) + scope.credit_in([old lot])
  }

  claim every scheme: Text {
    credit_in(@lots, scheme) == credit_in(old @lots, scheme) + credit_in([old lot], scheme)
  }

  claim every date: Date {
    if all_last(old @lots + [old lot], date) { all_last(@lots, date) }
  }

  if lot.kg == 0 or lot.labels.is_empty() { return }

  @signposts.add(lot.labels, lot.rank())

  // Parts of one delivery are joined again, so that they're rounded once and not once each.
  at = @lots.partition_point(other => other.rank() < lot.rank())
  if at < @lots.size and @lots[at].origin == lot.origin and @lots[at].labels == lot.labels {
    @lots[at].kg += lot.kg
  } else {
    @lots.insert(at, lot)
  }
}

// Takes out `wanted` of the credit under `scheme`, or all of it if there's less.
pub fn Stock.draw(edit self, scheme: Text?, wanted: Amount) -> List<Lot> {
  claim credit_in(result, none) == min(wanted, credit_in(old @lots, scheme))
  claim every part in result { part.serves(scheme) }

  // What's drawn is gone from every scheme that it was certified under, and nothing else is.
  claim every other: Text? {
    credit_in(@lots, other) == credit_in(old @lots, other) - credit_in(result, other)
  }

  claim every scope: Scope {
    scope.credit_in(@lots) == scope.credit_in(old @lots) - scope.credit_in(result)
  }

  claim every date: Date {
    if all_last(old @lots, date) { all_last(@lots, date) and all_last(result, date) }
  }

  // It's drawn from the front, and at most one lot is split, which can lose a gram of what it
  // makes.
  claim every from: Yield, to: Yield {
    made_of_all(result, none, from, to) == made_of_first(wanted, old @lots, scheme, from, to)
  }

  claim every from: Yield, to: Yield {
    made_of_all(result, none, from, to) + made_of_all(@lots, scheme, from, to)
      >= made_of_all(old @lots, scheme, from, to) - 0.001
  }

  var parts = List<Lot>(), missing = wanted, has_emptied = false, at: Size = 0
  while at < @lots.size {
    invariant at <= @lots.size == (old @lots).size and @lots[at..] == (old @lots)[at..]
    invariant missing == 0 or every lot in @lots[..at] { lot.kg == 0 or not lot.serves(scheme) }
    invariant credit_in(parts, none) == wanted - missing
    invariant credit_in(parts, none) == min(wanted, credit_in((old @lots)[..at], scheme))
    invariant every from: Yield, to: Yield {
      made_of_all(parts, none, from, to)
        == made_of_first(wanted, (old @lots)[..at], scheme, from, to)
    }

    invariant every from: Yield, to: Yield {
      made_of_all(parts, none, from, to) + made_of_all(@lots, scheme, from, to)
        >= made_of_all(old @lots, scheme, from, to) - if missing == 0 { 0.001 } else { 0 }
    }

    if missing == 0 {
      prove every from: Yield, to: Yield {
        made_of_first(wanted, old @lots, scheme, from, to)
          == made_of_first(wanted, (old @lots)[..at], scheme, from, to)
      } by {
        later_lots_are_not_reached(wanted, old @lots, at, scheme, from, to)
      }

      break
    }

    if scheme is some(name) and not @lots[at].serves(scheme) {
      next = skip_others(@lots, edit @signposts, name, at)
      prove credit_in((old @lots)[..next], scheme) == credit_in((old @lots)[..at], scheme)
      prove every from: Yield, to: Yield {
        made_of_first(wanted, (old @lots)[..next], scheme, from, to)
          == made_of_first(wanted, (old @lots)[..at], scheme, from, to)
      } by {
        later_lots_are_not_reached(wanted, (old @lots)[..next], at, scheme, from, to)
      }

      at = next
      continue
    }

    kg = min(missing, @lots[at].kg)
    proof splitting_a_lot(@lots[at].kg, kg)
    parts.push(Lot { ..@lots[at], kg })
    @lots[at].kg -= kg
    missing -= kg
    if @lots[at].kg == 0 { has_emptied = true }
    at += 1
  }

  if has_emptied { @lots.retain(lot => lot.kg > 0) }
  parts
}

// The position of the next lot that may be credit under `scheme`, if there's none up to `at`.
fn skip_others(lots: [Lot], edit signposts: Signposts, scheme: Text, at: Size) -> Size {
  proved require at < lots.size and are_in_line(lots) and are_signposted(lots, signposts)
  proved require every lot in lots[..at + 1] { lot.kg == 0 or not lot.serves(scheme) }
  claim at < result <= lots.size and are_signposted(lots, signposts)
  claim every lot in lots[..result] { lot.kg == 0 or not lot.serves(scheme) }

  next = signposts.next_from(scheme, lots[at].rank()) else return lots.size
  max(lots.partition_point(lot => lot.rank() < next), at + 1)
}

// Removes the labels that `loss` takes. Returns each lot that lost any, with just those labels.
pub fn Stock.lose(edit self, loss: Loss) -> List<Lot> {
  claim every scope: Scope {
    scope.credit_in(@lots) <= loss.narrow(scope).credit_in(old @lots)
  }

  claim every lot in @lots { not loss.touches(lot) }
  claim if (old @lots).all(lot => not loss.touches(lot)) { @lots == old @lots }
  claim every scheme: Text { credit_in(@lots, scheme) == loss.spared(old @lots, scheme) }
  claim every date: Date {
    if all_last(old @lots, date) or loss == :expiry(date) { all_last(@lots, date) }
  }

  touched = @lots.filter(lot => loss.touches(lot))
  @lots.retain(lot => not loss.touches(lot))
  for at, lot in touched {
    invariant every scheme: Text {
      credit_in(@lots, scheme) + loss.spared(touched[at..], scheme)
        == loss.spared(old @lots, scheme)
    }

    invariant every scope: Scope {
      scope.credit_in(@lots) + loss.narrow(scope).credit_in(touched[at..])
        <= loss.narrow(scope).credit_in(old @lots)
    }

    @add(Lot { ..lot, labels: lot.labels.filter(label => not loss.takes(lot.origin, label)) })
  }

  touched.map(lot => Lot {
    ..lot,
    labels: lot.labels.filter(label => loss.takes(lot.origin, label)),
  })
}
