// The arithmetic of a run: what the lots that it draws become in the new form.
import time { Date }
import ./events { Run }
import ./forms { Form }
import ./scopes { Scope }
import ./stock { Lot, all_last, credit_in, made_of_all }
import ./weights { Kg, Weight, is_within, made_of, share_of_output, worth }

// Whether a run's output is less than the table makes of its input. That's `made` from the `drawn`
// credit, and the uncertified rest rounded down.
pub spec fn is_short(run: Run, drawn: Kg, made: Kg, from: Form, to: Form) -> Bool {
  opaque

  run.output_kg is some(output)
    and output < made + made_of(run.input_kg - drawn, from.yield, to.yield)
}

// Each lot is rounded down by itself, so that no fraction of a gram moves to another scheme.
pub fn convert(parts: [Lot], run: Run, from: Form, to: Form) -> List<Lot> {
  proved require credit_in(parts, none) <= run.input_kg
  claim every scheme: Text? {
    is_within(credit_in(result, scheme), to.yield, credit_in(parts, scheme), from.yield)
  }

  claim every scope: Scope {
    is_within(scope.credit_in(result), to.yield, scope.credit_in(parts), from.yield)
  }

  spec made = made_of_all(parts, none, from.yield, to.yield)
  claim if not is_short(run, credit_in(parts, none), made, from, to)
      and parts.all(part => part.serves(run.scheme)) {
    credit_in(result, run.scheme) == made
  }

  claim if run.output_kg is some(output) { credit_in(result, none) <= output }
  claim every scheme: Text {
    credit_in(parts, scheme) > 0 or credit_in(result, scheme) == 0
  }

  claim every date: Date {
    if all_last(parts, date) { all_last(result, date) }
  }

  short_kg = short_output(parts, run, from, to)
  var products = List<Lot>()
  for at, part in parts {
    invariant every scheme: Text? {
      is_within(credit_in(products, scheme), to.yield, credit_in(parts[..at], scheme), from.yield)
    }

    invariant every scope: Scope {
      is_within(scope.credit_in(products), to.yield, scope.credit_in(parts[..at]), from.yield)
    }

    invariant if short_kg is some(output) {
      credit_in(products, none).units * run.input_kg.units
        <= credit_in(parts[..at], none).units * output.units
    } else {
      credit_in(products, none) == made_of_all(parts[..at], none, from.yield, to.yield)
    }

    var kg = worth(part.kg, from.yield, to.yield)
    if short_kg is some(output) { kg = min(kg, share_of_output(part.kg, run.input_kg, output)) }
    products.push(Lot { ..part, kg })
  }

  products
}

// A run's output, if it's less than the table makes of its input. The table's figure is rounded as
// credit is, since no scale shows the fractions of a gram.
fn short_output(parts: [Lot], run: Run, from: Form, to: Form) -> Weight? {
  spec made = made_of_all(parts, none, from.yield, to.yield)
  claim result
    == if is_short(run, credit_in(parts, none), made, from, to) { run.output_kg } else { none }

  output_kg = try run.output_kg
  uncertified_kg = run.input_kg - parts.sum(part => part.kg)
  by_table = parts.sum(part => worth(part.kg, from.yield, to.yield))
    + worth(uncertified_kg, from.yield, to.yield)
  if output_kg < by_table { output_kg } else { none }
}
