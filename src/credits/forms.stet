// The yield table. Each form's yield is given against whole shrimp, and not against the form before
// it, so no route between two forms can pay better than another.
import ./problem { Problem }
import ./weights { Yield, whole_yield }

// The form in which shrimp is harvested. Every table begins with it.
pub const whole = "whole"

pub type Name = Text where not it.is_blank(), "can't be blank"

// A product form, such as headless or peeled.
pub data Form { name: Name, yield: Yield, made_from: List<Text> }

pub type YieldTable {
  // Here `made_from` has every form that leads to this one, by any number of steps.
  pub readonly forms: Map<Text, Form>,
}
  claim every name, form in @forms { form.name == name }

  claim every name, form in @forms { not form.made_from.has(name) }

  // No form weighs more than one that it can be made from, however many steps that takes.
  claim every _, form in @forms {
    every name in form.made_from {
      @forms.get(name) is some(source) and source.yield >= form.yield
    }
  }

pub fn YieldTable.new() -> YieldTable {
  harvested = Form { name: whole, yield: whole_yield, made_from: [] }
  YieldTable { forms: Map.of([harvested], form => (Text(form.name), form)) }
}

// A form's sources have to be added before it, which also rules out cycles.
pub fn YieldTable.add(edit self, form: Form) {
  claim if fails { identical(self, old self) }

  if @forms.has(form.name) { fail Problem.duplicate_form(form.name) }
  if form.made_from.is_empty() { fail Problem.no_source(form.name) }

  var sources = Set<Text>()
  for name in form.made_from {
    invariant every known in sources {
      @forms.get(known) is some(earlier) and earlier.yield >= form.yield
    }

    source = @form(name)
    if form.yield > source.yield { fail Problem.heavier_than_source(form.name, name) }
    sources.add(name)
    sources.extend(source.made_from)
  }

  @forms[form.name] = Form { ..form, made_from: sources.keys() }
}

pub fn YieldTable.form(self, name: Str) -> read Form {
  @forms.get(name) else fail Problem.unknown_form(name)
}

// A claim needs an answer even for a form that's unknown, which the ledger never holds.
pub spec fn YieldTable.yield_of(self, name: Str) -> Yield {
  if @forms.get(name) is some(form) { form.yield } else { whole_yield }
}

pub spec fn YieldTable.lists(self, form: Form) -> Bool { @forms.get(form.name) == form }

// The forms that `form` can be made from, beginning with the one that's closest to it in yield.
pub fn YieldTable.sources_of(self, form: Form) -> List<Form> {
  claim is_permutation(result, @forms.values().filter(source => form.made_from.has(source.name)))
  claim every source in result { @lists(source) and form.made_from.has(source.name) }
  claim every name, source in @forms { result.has(source) or not form.made_from.has(name) }
  claim every at, source in result { result[..at].all(earlier => earlier.name != source.name) }

  var sources = @forms.values().filter(source => form.made_from.has(source.name))
  sources.sort_by(source => source.yield)
  sources
}
