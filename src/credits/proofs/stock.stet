// Lemmas for the claims in stock.stet.
part of stock

proof fn later_lots_are_not_reached(
  input: Kg,
  lots: [Lot],
  count: Int,
  scheme: Text?,
  from: Yield,
  to: Yield,
) {
  require 0 <= count <= lots.size,
    min(input, credit_in(lots, scheme)) <= credit_in(lots[..count], scheme)
  claim made_of_first(input, lots, scheme, from, to)
    == made_of_first(input, lots[..count], scheme, from, to)

  if count < lots.size {
    later_lots_are_not_reached(input, lots[..lots.size - 1], count, scheme, from, to)
  }
}

proof fn splitting_a_lot(kg: Kg, part: Kg) {
  require 0 <= part <= kg
  claim every from: Yield, to: Yield {
    made_of(part, from, to) + made_of(kg - part, from, to) >= made_of(kg, from, to) - 0.001
  }
}
