import ./samples/plateau { retold }

fn budget_after(from: Str, to: Str) -> Budget {
  draw_up(plateau.survey(), year.reconstruct(plateau.survey(), retold(from, to)), people: 4)
}

test "the sample household's budget is the one that's worked out by hand" {
  found = budget_after("maize", "maize")
  expect found.seasons.map(season => season.diet.kcal_from) == [
    Energy { harvest: 900_000, animals: 60_000 },
    Energy { harvest: 1_000_000 },
    Energy { bought: 800_000, received: 160_000 },
  ]
  expect found.seasons.map(season => season.diet.percent_of_need) == [100, 100, 100]
  expect found.seasons.map(season => season.net_cash) == [4_000, -500, -3_000]
  expect found.year.diet.needed_kcal == 2_920_000 and found.year.diet.eaten_kcal == 2_920_000
  expect found.year.income
    == Income { crops: 4_000, animal_products: 0, animals: 5_000, earnings: 3_000 }
  expect found.year.spending == Spending { food: 8_000, animals: 0, other: 3_500 }
  expect found.cash_at_start == 500 and found.cash_at_end == 1_000
  expect found.valued_at_local_prices == 17_000
}

test "milk that's sold and animals that are bought have their own lines" {
  sold = budget_after(`"eaten", "amount": 400`, `"sold", "amount": 400`).year
  expect sold.income.animal_products == 4_000 and sold.diet.kcal_from.animals == 0
  expect budget_after(`"born"`, `"bought"`).year.spending.animals == 10_500
}

test "each extra bag that's sold, stored or kept for seed comes out of the diet" {
  (from, to) = each(
    (`"sold", "amount": 2`, `"sold", "amount": 3`),
    (`"stored", "amount": 1`, `"stored", "amount": 2`),
    (`"seed", "amount": 2`, `"seed", "amount": 10`),
  )
  found = budget_after(from, to)
  expect found.year.diet.eaten_kcal == 2_920_000 - 400_000
  expect found.foods[0].counted_as_eaten_kg == 615
}

test "a figure that's unknown is written as null" {
  expect json.encode(budget_after(`"seed", "amount": 2`, `"seed"`)).contains(`"seed":null`)
  expect json.encode(budget_after("1000", "null")).contains(`"cash_at_end":null`)
}
