// The reasons for which the library refuses a record or a question.
import time { Date }
import ./farms { Certificate }
import ./weights { Kg }

pub type Problem =
  | unknown_form(Text)
  | duplicate_form(Text)
  | no_source(form: Text)
  | heavier_than_source(form: Text, source: Text)
  | not_made_from(form: Text, source: Text)
  | nested_certificates(existing: Certificate, added: Certificate)
  | respelled_farm(existing: Text, added: Text)
  | never_certified(farm: Text, scheme: Text)
  | unknown_scheme(Text)
  | duplicate_scheme(Text)
  | duplicate_delivery(id: Text)
  | duplicate_order(id: Text)
  | unknown_order(id: Text)
  | not_as_ordered(id: Text, scheme: Text, form: Text)
  | no_earlier_sale(id: Text, date: Date)
  | several_sales(id: Text, date: Date)
  | returned_too_much(id: Text, left_kg: Kg)
  | out_of_order(date: Date, latest: Date)
  | due_too_early(due: Date, on: Date)
  | too_much_shrimp
  | too_much_to_buy(scheme: Text)

Problem is Shown {
  fn text(self) -> Text {
    match self {
      :unknown_form(form) => "unknown form '{form}'"
      :duplicate_form(form) => "the form '{form}' is already defined"
      :no_source(form) => "'{form}' has to be made from some other form"
      :heavier_than_source(form, source) =>
        "'{form}' can't have a higher yield than '{source}', which it's made from"
      :not_made_from(form, source) => "'{form}' can't be made from '{source}'"
      :nested_certificates(existing, added) =>
        "'{added.farm}' has certificates under '{added.scheme}' for {period_text(existing)}"
          + " and for {period_text(added)}, but one can't lie within the other"
      :respelled_farm(existing, added) =>
        "the farm '{added}' differs only in capitals from an earlier certificate's '{existing}'"
      :never_certified(farm, scheme) => "'{farm}' has no certificate under '{scheme}'"
      :unknown_scheme(scheme) => "unknown scheme '{scheme}'"
      :duplicate_scheme(scheme) => "the scheme '{scheme}' is already defined"
      :duplicate_delivery(id) => "the delivery '{id}' is already recorded"
      :duplicate_order(id) => "the order '{id}' is already in the book"
      :unknown_order(id) => "unknown order '{id}'"
      :not_as_ordered(id, scheme, form) => "the order '{id}' is for '{form}' under '{scheme}'"
      :no_earlier_sale(id, date) => "no sale before {date} has the id '{id}'"
      :several_sales(id, date) => "several sales before {date} have the id '{id}'"
      :returned_too_much(id, left_kg) => "the sale '{id}' has only {left_kg} kg left to return"
      :out_of_order(date, latest) => "the history runs to {latest}, which is after {date}"
      :due_too_early(due, on) => "the order can't be due on {due}, which is before {on}"
      :too_much_shrimp => "the history adds up to more weight than can be counted"
      :too_much_to_buy(scheme) => "the orders under '{scheme}' need more weight than can be counted"
    }
  }
}

fn period_text(certificate: Certificate) -> Text {
  "{certificate.first_day} to {certificate.last_day}"
}
