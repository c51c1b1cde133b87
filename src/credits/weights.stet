// Weights, and the arithmetic that turns one form's weight into another's. All rounding happens
// here: what the processor gets is rounded down, and what it gives up is rounded up.

// Kilograms, exact to the gram.
pub type Kg = Decimal(3)

pub type Amount = Kg where it >= 0

// The weight on one record. The limit, a million tonnes, keeps conversions from overflowing.
pub type Weight = Kg where 0 <= it <= 1_000_000_000

pub type Percent = Decimal(2)

// What a form weighs, as a percentage of the whole shrimp that it came from.
pub type Yield = Percent where 0 < it <= 100

pub const whole_yield: Yield = 100

// Whether `a` of one form stands for no more whole shrimp than `b` of another, with no rounding.
pub spec fn is_within(a: Kg, a_yield: Yield, b: Kg, b_yield: Yield) -> Bool {
  a.units * b_yield.units <= b.units * a_yield.units
}

// The whole shrimp that `kg` of a form stands for, so that claims can add up different forms. Its
// unit is so small that nothing is rounded, whatever the yield.
pub spec fn exact(kg: Kg, yield: Yield) -> Int { kg.units * exact_gram(yield) }

spec fn exact_gram(yield: Yield) -> Int {
  opaque

  claim result > 0 and result * yield.units == factorial(whole_yield.units) by {
    divides_factorial(yield.units, whole_yield.units)
  }

  factorial(whole_yield.units) / yield.units
}

spec fn factorial(n: Int) -> Int {
  opaque

  claim result > 0

  if n <= 0 { 1 } else { n * factorial(n - 1) }
}

proof fn divides_factorial(divisor: Int, n: Int) {
  require 0 < divisor <= n
  claim factorial(n) / divisor * divisor == factorial(n)

  if divisor < n { divides_factorial(divisor, n - 1) }
}

pub proof fn exact_adds_up(a: Kg, b: Kg, yield: Yield) {
  claim exact(a + b, yield) == exact(a, yield) + exact(b, yield)
}

pub proof fn within_is_exact(a: Kg, a_yield: Yield, b: Kg, b_yield: Yield) {
  claim is_within(a, a_yield, b, b_yield) == (exact(a, a_yield) <= exact(b, b_yield))

  spec common = factorial(whole_yield.units)
  prove exact(a, a_yield) * (a_yield.units * b_yield.units) == a.units * b_yield.units * common
  prove exact(b, b_yield) * (a_yield.units * b_yield.units) == b.units * a_yield.units * common
}

// The whole shrimp that `kg` of a form stands for, rounded up to the gram.
pub spec fn as_whole(kg: Kg, yield: Yield) -> Kg {
  Kg.units((kg.units * whole_yield.units).ceil_div(yield.units))
}

// The least of a form that repays a debt of whole shrimp.
pub spec fn repayment(owed: Kg, yield: Yield) -> Kg {
  Kg.units((owed.units * yield.units).ceil_div(whole_yield.units))
}

// What `kg` of one form makes of another, rounded down to the gram.
pub spec fn made_of(kg: Kg, from: Yield, to: Yield) -> Kg {
  Kg.units(kg.units * to.units / from.units)
}

// The credit that `kg` of one form is worth in another.
pub fn worth(kg: Amount, from: Yield, to: Yield) -> Amount {
  // It's never more than the exact answer, and less than a gram is lost.
  claim is_within(result, to, kg, from)
  claim (result.units + 1) * from.units > kg.units * to.units
  claim result == made_of(kg, from, to)

  Kg.units(Int(i128(kg.units) * to.units / from.units))
}

// The least of one form that's worth `kg` of another.
pub fn needed_for(kg: Amount, of: Yield, from: Yield) -> Amount {
  // It's enough, and a gram less isn't.
  claim is_within(kg, of, result, from)
  claim (result.units - 1) * of.units < kg.units * from.units
  claim if from == whole_yield { result == as_whole(kg, of) }
  claim if of == whole_yield { result == repayment(kg, from) }

  Kg.units(Int((i128(kg.units) * from.units + of.units - 1) / of.units))
}

// Divides what's needed for all of `parts` among them, so that it's rounded up just once.
pub fn apportion(parts: [Amount], of: Yield, from: Yield) -> List<Amount> {
  var portions = List<Amount>(), so_far: Amount = 0
  for kg in parts {
    portions.push(needed_for(so_far + kg, of, from) - needed_for(so_far, of, from))
    so_far += kg
  }

  portions
}

// What `part` of a run's input became, if all of it lost weight at the same rate.
pub fn share_of_output(part: Amount, input: Weight, output: Weight) -> Amount {
  require 0 < input and part <= input
  claim result.units * input.units <= part.units * output.units
  claim (result.units + 1) * input.units > part.units * output.units

  Kg.units(Int(i128(part.units) * output.units / input.units))
}

// Converting in two batches gains nothing over converting in one.
pub proof fn splitting_gains_nothing(a: Weight, b: Weight, from: Yield, to: Yield) {
  claim worth(a, from, to) + worth(b, from, to) <= worth(a + b, from, to)
}

// Nor does it lose more than a gram.
pub proof fn splitting_loses_a_gram_at_most(a: Weight, b: Weight, from: Yield, to: Yield) {
  claim worth(a, from, to) + worth(b, from, to) >= worth(a + b, from, to) - 0.001
}

// Converting by way of another form gains nothing over converting directly.
pub proof fn a_detour_gains_nothing(kg: Weight, from: Yield, via: Yield, to: Yield) {
  claim worth(worth(kg, from, via), via, to) <= worth(kg, from, to)
}
