// A run moves credit from one form to another. Its arithmetic is in conversion.stet.
part of accounts

// Converted credit keeps its origin and its labels, so it expires and is withdrawn as before.
pub fn Accounts.process(edit self, run: Run, from: Form, to: Form) {
  require from.name != to.name

  // No scheme gains more in the new form than it gave up in the old one, and nor do all together.
  claim every scheme: Text? {
    is_within(
      @held(to.name, scheme) - (old self).held(to.name, scheme),
      to.yield,
      (old self).held(from.name, scheme) - @held(from.name, scheme),
      from.yield,
    )
  }

  // Nor does any scope, so a run can't renew credit, or move it out of a withdrawal's reach.
  claim every scope: Scope {
    is_within(
      @held_in(to.name, scope) - (old self).held_in(to.name, scope),
      to.yield,
      (old self).held_in(from.name, scope) - @held_in(from.name, scope),
      from.yield,
    )
  }

  claim every yields: YieldTable {
    if yields.lists(from) and yields.lists(to) { @conserves(old self, yields) }
  }

  // A scheme with no credit in the old form is left as it was.
  claim every scheme: Text, form: Text {
    (old self).held(from.name, scheme) > 0 or @held(form, scheme) == (old self).held(form, scheme)
  }

  // Unless its output is short, the run's scheme gets all that its input makes. Leaving some for a
  // later run loses at most a gram.
  spec input = (old self).lots_of(from.name)
  spec had = (old self).held(to.name, run.scheme)
  spec made = made_of_first(run.input_kg, input, run.scheme, from.yield, to.yield)
  spec drawn = min(run.input_kg, (old self).held(from.name, run.scheme))
  claim if not is_short(run, drawn, made, from, to) and run.scheme is not none {
    @held(to.name, run.scheme) == had + made
      and @held(to.name, run.scheme)
          + made_of_all(@lots_of(from.name), run.scheme, from.yield, to.yield)
        >= had + made_of_all(input, run.scheme, from.yield, to.yield) - 0.001
  }

  // It never makes more credit than came out of it.
  claim if run.output_kg is some(output) {
    @held(to.name, none) - (old self).held(to.name, none) <= output
  }

  parts = @draw(from.name, run.scheme, run.input_kg)
  prove credit_in(parts, none) == drawn and made_of_all(parts, none, from.yield, to.yield) == made
  products = convert(parts, run, from, to)
  prove every scope: Scope {
    exact(scope.credit_in(products), to.yield) <= exact(scope.credit_in(parts), from.yield)
  } by {
    within_is_exact(scope.credit_in(products), to.yield, scope.credit_in(parts), from.yield)
  }

  @store(to.name, products)
  prove every scheme: Text? {
    (old self).held(from.name, scheme) - @held(from.name, scheme) == credit_in(parts, scheme)
      and @held(to.name, scheme) - (old self).held(to.name, scheme) <= credit_in(products, scheme)
  }

  cause = Cause { date: @today, event: run.id }
  @journal.append(parts.map(part => cause.entry(:processed, from.name, part)))
  @journal.append(products.map(product => cause.entry(:produced, to.name, product)))
}
