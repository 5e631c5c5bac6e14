import /src/drought { Shock }
import /src/samples { dairy_valley, dry_json, farm_json, valley }
import /src/stories { Story }

fn report_for(said: Str, under: Str) -> Report {
  visit = Interview { interviewer_id: "ian", answers: samples.said(said) }
  report_on(visit, dairy_valley(), json.decode_strict<Scenario>(under))
}

fn outlook_for(said: Str, under: Str) -> Outlook { report_for(said, under).outlook.value }

test "a drought takes the farm's maize, milk, wages and the price of its goats" {
  seasons = outlook_for(farm_json, dry_json).seasons
  expect seasons.map(season => season.food_short_kcal) == [781_200, 324_000]
  expect seasons.map(season => season.staple_kg) == [217, 90]
  expect seasons.map(season => season.staple_cost) == [6_510, 5_400]
  expect seasons.map(season => season.income_lost) == [4_200, 4_000]
  expect seasons.map(season => season.extra_food_cost) == [0, 4_800]
  expect seasons.map(season => season.cash_needed) == [10_710, 14_200]
}

test "a season's lost income is summed exactly, and rounded up once" {
  said = farm_json
    .replace(`"cash": 6000`, `"cash": 0.01`)
    .replace(`"heads": 2}]`, `"heads": 2, "cash": 0.01}]`)
  expect outlook_for(said, dry_json).seasons[1].income_lost == 0.01
}

test "any household's shortfall is that of its results, if every crop and price moves alike" (
  story: Story,
  shock: Shock,
) {
  under = Scenario {
    yield_loss: Map.of_pairs([("maize", shock.harvest_loss), ("beans", shock.harvest_loss)]),
    price_rise: Map.of(valley().foods, food => (food.name, shock.price_rise)),
  }

  visit = Interview { interviewer_id: "ian", answers: story.answers() }
  found = report_on(visit, valley(), under).outlook.value
  wanted =
    drought.estimate(valley(), year.reconstruct(valley(), visit.answers), story.people, shock)
  expect found.seasons == wanted.seasons and found.year == wanted.year
}
