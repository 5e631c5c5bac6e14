import ./answers { Answers }
import ./samples/plateau { family, retold }

fn budget_of(said: Answers) -> Budget {
  draw_up(plateau.survey(), year.reconstruct(plateau.survey(), said), people: 4)
}

test "the sample household's budget is the one that's worked out by hand" {
  found = budget_of(family())
  expect found.seasons.map(season => season.diet.kcal_from) == [
    Energy { harvest: 900_000, animals: 60_000 },
    Energy { harvest: 1_000_000 },
    Energy { bought: 800_000, received: 160_000 },
  ]
  expect found.seasons.map(season => season.diet.percent_of_need) == [100, 100, 100]
  expect found.seasons.map(season => season.net_cash) == [4_000, -500, -3_000]
  expect found.year.diet.needed_kcal == 2_920_000 and found.year.diet.eaten_kcal == 2_920_000
  expect found.year.income
    == Income { crops: 4_000, animal_products: 0, animals: 5_000, earnings: 3_000 }
  expect found.year.spending == Spending { food: 8_000, animals: 0, other: 3_500 }
  expect found.cash_at_start == 500 and found.cash_at_end == 1_000
  expect found.valued_at_local_prices == 17_000
}

test "milk that's sold and animals that are bought have their own lines" {
  sold = budget_of(retold("animals.food.milk eaten.event", `"sold"`)).year
  expect sold.income.animal_products == 4_000 and sold.diet.kcal_from.animals == 0
  expect budget_of(
    retold("animals.herds.goat.changes.born.event", `"bought"`)
  ).year.spending.animals == 10_500
}

test "each extra bag that's sold, stored or kept for seed comes out of the diet" {
  (use, amount) = each(
    ("sold", "3"),
    ("stored", "2"),
    ("seed", "10"),  // in tins, of which 8 make a bag
  )
  found = budget_of(retold("crops.food.{use}.amount", amount))
  expect found.year.diet.eaten_kcal == 2_920_000 - 400_000
  expect found.foods[0].counted_as_eaten_kg == 615
}

test "a figure that's unknown is written as null" {
  no_amount = `{"food": "maize", "season": "harvest", "event": "seed", "measure": "tin"}`
  expect json.encode(budget_of(retold("crops.food.seed", no_amount))).contains(`"seed":null`)
  expect json.encode(budget_of(retold("purchases.cash_at_end", "null")))
    .contains(`"cash_at_end":null`)
}
