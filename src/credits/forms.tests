fn sample_table() -> YieldTable {
  var yields = YieldTable.new()
  yields.add(Form { name: "headless", yield: 65, made_from: ["whole"] })
  yields.add(Form { name: "boiled", yield: 90, made_from: ["whole"] })
  yields.add(Form { name: "peeled", yield: 52, made_from: ["headless"] })
  yields.add(Form { name: "cooked", yield: 44, made_from: ["peeled", "boiled"] })
  yields
}

fn source_names(name: Str) -> Text {
  yields = sample_table()
  yields.sources_of(yields.form(name)).map(source => Text(source.name)).join(" ")
}

test source_names {
  "whole"  => ""
  "peeled" => "headless whole"
  "cooked" => "peeled headless boiled whole"
}

test "a form is refused if it could make credit out of nothing" {
  var yields = sample_table()
  expect yields.add(Form {
    name: "breaded",
    yield: 80,
    made_from: ["whole", "peeled"],
  }) fails :heavier_than_source("breaded", "peeled")

  expect yields.add(Form { name: "whole", yield: 44, made_from: ["cooked"] }) fails :duplicate_form(
    "whole"
  )
  expect yields.add(Form { name: "rings", yield: 40, made_from: ["rings"] }) fails :unknown_form(
    "rings"
  )
  expect yields.add(Form { name: "rings", yield: 40, made_from: [] }) fails :no_source("rings")
}
