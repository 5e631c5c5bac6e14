import ./answers { Answers }
import ./cash
import ./granary
import ./samples { edited }
import ./samples/plateau { family, retold }
import ./stories { Story }

fn estimate_of(said: Answers, shock: Shock) -> Estimate {
  estimate(plateau.survey(), year.reconstruct(plateau.survey(), said), 4, shock)
}

fn sample_under(shock: Shock) -> Estimate { estimate_of(family(), shock) }

test "without a shock, a household that ate enough is short of nothing" {
  found = sample_under(Shock {}).year
  expect found.food_short_kcal == 0 and found.cash_needed == 0
}

test "half a harvest takes half of the grain that was eaten and sold, and none of the milk" {
  found = sample_under(Shock { harvest_loss: 50 })
  expect found.seasons.map(season => season.staple_kg) == [112.5, 125, 0]
  expect found.seasons.map(season => season.income_lost) == [2_000, 0, 0]
  expect found.seasons.map(season => season.cash_needed) == [4_250, 3_750, 0]
  expect found.year.food_short_kcal == 950_000 and found.year.cash_needed == 8_000
}

test "a price rise falls on the food that was bought, and on what replaces the harvest" {
  dearer = sample_under(Shock { price_rise: 25 })
  expect dearer.seasons.map(season => season.cash_needed) == [0, 0, 2_000]

  both = sample_under(Shock { harvest_loss: 50, price_rise: 25 })
  expect both.year.staple_cost == 7_500 and both.year.cash_needed == 11_500
}

test "a poor harvest doesn't touch last year's grain" {
  carried_in = retold("crops.food.produced.event", `"carried_in"`)
  found = estimate_of(carried_in, Shock { harvest_loss: 100 })
  expect found.year.cash_needed == 0
}

test "hunger before the shock is part of the shortfall" {
  found = estimate_of(retold("purchases.food.maize.amount", "8"), Shock { harvest_loss: 10 }).year
  expect found.food_short_before_kcal == 400_000 and found.food_short_kcal == 590_000
}

test "grain or cash that's unaccounted for doesn't soften a shock" (shock: Shock) {
  (path, figure) =
    each(("crops.food.produced.amount", "80"), ("work.earnings.farm_work.cash", "300000"))
  expect estimate_of(retold(path, figure), shock) == sample_under(shock)
}

// What a failed harvest takes from a household that sold maize for 9,000, and has only these flows.
fn income_lost(lines: [(granary.Event, granary.Weight?)]) -> Money {
  local = plateau.survey()
  flows = lines.map(((event, kg)) => granary.Flow { season: 0, event, kg })
  told = Year {
    foods: [year.FoodYear { food: local.staple_food(), flows }],
    payments: [
      cash.Payment { season: 0, purpose: :crop_sale, item: "maize", sum: :remembered(9_000) },
    ],
  }

  estimate(local, told, 4, Shock { harvest_loss: 100 }).year.income_lost
}

test "a poor harvest takes no sale of grain that the household didn't harvest" {
  expect income_lost([(:carried_in, 500), (:sold, none)]) == 0
  expect income_lost([(:received_to_eat, 500), (:sold, 450)]) == 0
  expect income_lost([(:carried_in, none), (:produced, 45), (:sold, 450)]) == 900
}

test "a poor harvest takes a sale out of the harvest, even if either weight is forgotten" {
  expect income_lost([(:produced, none), (:sold, 450)]) == 9_000
  expect income_lost([(:carried_in, 25), (:produced, 800), (:seed, 25), (:sold, none)]) == 9_000
}

test "any household loses only the sales of its own crops, and forgetting a weight spares none" (
  story: Story,
) {
  told = year.reconstruct(plateau.survey(), story.answers())
  for at, short in estimate(plateau.survey(), told, 4, Shock { harvest_loss: 100 }).seasons {
    var least = Money(0), most = Money(0)
    for crop in told.foods {
      sales = cash.known(told.payments, sale => {
        sale.purpose is :crop_sale and sale.item == crop.food.name and sale.season == at
      })

      harvests = crop.flows.filter(flow => flow.event is :produced and flow.kg != 0)
      is_forgotten = crop.flows.has(granary.Flow { season: at, event: :sold, kg: none })
      if harvests.any(harvest => harvest.season <= at) { most += sales }
      if harvests.any(harvest => harvest.season == at) and is_forgotten { least += sales }
    }

    expect least <= short.income_lost <= most
  }
}

test "a rise of 1% adds 1% to the cost of a staple that's priced in cents" {
  local =
    samples.entered(edited(plateau.survey_json, "foods.maize.price_per_kg", "[0.2, 0.2, 0.2]"))
  told = year.reconstruct(local, family())
  (price_rise, cost) = each((0, Money(95)), (1, Money(95.95)), (6, Money(100.70)))
  expect estimate(local, told, 4, Shock { harvest_loss: 100, price_rise }).year.staple_cost == cost
}
