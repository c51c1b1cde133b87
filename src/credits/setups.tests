// The lifetimes, yields and certificates that a generated history runs under.
import random { Rng }
import ./schemes { Lifetime }

pub type Mark = asc | bap | organic
pub type Cut = whole | headless | peeled | cooked
pub type Grower = north | south

pub fn cut_of(form: Str) -> Cut { Cut.from_name(form) else panic("every form is a Cut") }

pub data Grant { grower: Grower, mark: Mark, first: Int, last: Int, grams: Int }

// The yield is in hundredths of a percent.
pub data Recipe { yield: Int, made_from: List<Cut> }

pub data Setup {
  lifetimes: List<Lifetime>,  // There's one for each Mark,
  recipes: List<Recipe>,      // and one of these for each Cut.
  grants: List<Grant>,
  pace: Int,  // Each wait is this many times as long, so that some histories last for months.
}

pub fn Setup.yield(self, cut: Cut) -> Int { @recipes[Int(cut)].yield }

pub fn Setup.as_whole(self, grams: Int, cut: Cut) -> Int { (grams * 10_000).ceil_div(@yield(cut)) }

pub fn Setup.leads_to(self, from: Cut, to: Cut) -> Bool {
  @recipes[Int(to)].made_from.any(source => source == from or @leads_to(from, source))
}

// A test takes one of these as a parameter.
pub type Plant = usual | drawn(seed: u32)

pub fn Plant.setup(self) -> Setup {
  :drawn(seed) = self else return usual
  var rng = random.new(seed)
  pace = pick(edit rng, [1, 1, 10, 15])
  Setup {
    lifetimes: Mark.all.map(_ => draw_lifetime(edit rng, pace)),
    recipes: draw_recipes(edit rng),
    grants: draw_grants(edit rng, pace),
    pace,
  }
}

const usual = Setup {
  lifetimes: [:days(6), :days(3), :days(9)],
  recipes: [
    Recipe { yield: 10_000, made_from: [] },
    Recipe { yield: 6500, made_from: [:whole] },
    Recipe { yield: 5200, made_from: [:headless] },
    Recipe { yield: 4450, made_from: [:headless, :peeled] },
  ],
  grants: [
    Grant { grower: :north, mark: :asc, first: 0, last: 20, grams: 150 },
    Grant { grower: :north, mark: :asc, first: 15, last: 99, grams: 200 },
    Grant { grower: :north, mark: :bap, first: 3, last: 99, grams: 90 },
    Grant { grower: :north, mark: :organic, first: 0, last: 12, grams: 40 },
    Grant { grower: :south, mark: :asc, first: 8, last: 99, grams: 70 },
    Grant { grower: :south, mark: :bap, first: 0, last: 99, grams: 300 },
    Grant { grower: :south, mark: :organic, first: 5, last: 99, grams: 120 },
  ],
  pace: 1,
}

fn pick(edit rng: Rng, choices: [Int]) -> Int { choices[rng.below(choices.size)] }

fn draw_lifetime(edit rng: Rng, pace: Int) -> Lifetime {
  match rng.below(4) {
    0 => :unlimited
    1 => :months(1 + rng.below(3))
    else => :days(1 + rng.below(9 * pace))
  }
}

// A form is made from any of the earlier ones. It may weigh as much as they do, or almost nothing.
fn draw_recipes(edit rng: Rng) -> List<Recipe> {
  var recipes: List<Recipe> = [Recipe { yield: 10_000, made_from: [] }]
  while recipes.size < Cut.all.size {
    bits = 1 + rng.below((1 << recipes.size) - 1)
    made_from = Cut.all.filter(cut => ((bits >> Int(cut)) & 1) == 1)
    most = made_from.map(cut => recipes[Int(cut)].yield).min() else panic("it has a source")
    any_yield = 1 + rng.below(most)
    yield = pick(edit rng, [most, max(most - 1, 1), any_yield, (most + any_yield) / 2])
    recipes.push(Recipe { yield, made_from })
  }

  recipes
}

// A farm has up to three certificates under a scheme, in any order. They may overlap or leave gaps,
// but each ends later than the one before it, or the ledger would refuse it.
fn draw_grants(edit rng: Rng, pace: Int) -> List<Grant> {
  var grants = List<Grant>()
  for grower in Grower.all {
    for mark in Mark.all {
      var first_days: List<Int> = [0, (3 + rng.below(3)) * pace, (6 + rng.below(9)) * pace]
      first_days.truncate(pick(edit rng, [0, 1, 1, 2, 2, 3]))
      var last = -1
      for first in first_days {
        last = max(first + pick(edit rng, [0, 4, 9, 99, 99, 99]) * pace, last + 1)
        grants.push(Grant { grower, mark, first, last, grams: rng.below(300) })
      }
    }
  }

  rng.shuffle(edit grants)
  grants
}
