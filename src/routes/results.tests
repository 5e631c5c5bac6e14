// These tests follow generated answers all the way to the results, and check them by sums of their
// own. They cover what isn't proved, and would notice a slip that the code and its claims share.
import /src/answers { Acquisition, Amount, Answers, FoodEvent, FoodLine, HerdChange, HerdLine }
import /src/herd
import /src/model { Model }
import /src/samples { interview_of }
import /src/samples/plateau { retold }
import /src/samples/readme_valley { acquired_maize, buyers, farmers, growers, maize }
import /src/stories { Story, When }
import /src/units { Kg }

type Few = Int where 0 <= it <= 4

// An interview in which every follow-up has been asked, and has come to nothing.
fn results_after_probing(change: fn(edit Answers), shock: Shock = Shock {}) -> Results {
  var visit = interview_of(farmers([], []))
  local = plateau.survey()
  visit.revise(local, change)
  while visit.next(local) is :follow_up(finding) { visit.record(local, finding.id, :unexplained) }

  results_of(visit, local, shock)
}

// In bags of maize.
data MaizeStory { own: List<(When, FoodEvent, Amount)>, bought: List<(When, Amount, Bool)> }
  where own.size <= 300 and bought.size <= 300

fn MaizeStory.results(self, shock: Shock = Shock {}) -> Results {
  own = @own.map(((season, event, amount)) => {
    FoodLine { food: "maize", season: season.name, event, amount, measure: "bag", cash: none }
  })

  bought = @bought.map(((season, amount, stocked)) => {
    Acquisition { food: "maize", season: season.name, amount, measure: "bag", cash: none, stocked }
  })

  results_after_probing(said => {
    said.crops = answers.Crops { food: own }
    said.purchases = answers.Purchases { food: bought, cash_at_end: 0 }
  }, shock)
}

test "each gram of maize is eaten, put to another use, or shown as a gap" (story: MaizeStory) {
  var net = [0; 3], said_eaten = 0  // `net` is what came in less the other uses, in each season
  for (season, bags, is_stocked) in story.bought {
    net[Int(season)] += bags.units * 100
    if not is_stocked { said_eaten += bags.units * 100 }
  }

  for (season, event, bags) in story.own {
    grams = bags.units * 100
    match event {
      :produced | :carried_in => net[Int(season)] += grams
      :eaten => said_eaten += grams
      :sold | :stored | :seed | :given | :lost => net[Int(season)] -= grams
    }
  }

  var untaken = 0
  for grams in net { untaken = max(untaken + grams, 0) }

  found = story.results()
  var shown = 0, is_overdrawn = false
  for finding in found.gaps {
    some(:kg(kg)) = finding.gap.value.size else continue
    if finding.gap.value.problem is :overdrawn {
      shown -= kg.units
      is_overdrawn = true
    } else {
      shown += kg.units
    }
  }

  expect shown == net.sum() - said_eaten

  // A gram has 4 kcal. Only what's bought to eat can escape a use, by coming after it.
  eaten_kcal = found.budget.seasons.sum(season => season.diet.eaten_kcal)
  is_all_bought = eaten_kcal == found.budget.year.diet.kcal_from.bought
  expect eaten_kcal <= 4 * min(if is_all_bought { untaken } else { net.sum() }, said_eaten)
  expect is_overdrawn or eaten_kcal == 4 * said_eaten
}

fn readme_results(own: [FoodLine], bought: [Acquisition]) -> Results {
  visit = interview_of(farmers(own, bought))
  results_of(visit, readme_valley.survey(), Shock {})
}

test "a sale at harvest doesn't cancel maize that's bought in the lean season, and is still a gap" {
  own = [maize("harvest", :produced, 100), maize("harvest", :sold, 300)]
  found = readme_results(own, [acquired_maize("lean", 400)])
  expect found.budget.foods[0].counted_as_eaten_kg == 400
  expect found.shortfall.seasons[1].staple_kg == 20
  expect found.gaps.any(gap => gap.id == "food:maize:overdrawn:harvest:200.000")
}

test "a sale from a forgotten harvest doesn't cancel maize that's bought later" {
  own = [maize("harvest", :produced, none), maize("harvest", :sold, 200)]
  found = readme_results(own, [acquired_maize("lean", 200)])
  expect found.budget.foods[0].counted_as_eaten_kg == 200
  expect found.shortfall.seasons[1].staple_kg == 220 and found.verdict == :incomplete
}

test "a crop that's sold before its harvest isn't eaten after it" {
  own = [
    maize("harvest", :produced, 100),
    maize("harvest", :sold, 300),
    maize("lean", :produced, 500),
    maize("lean", :eaten, 500),
  ]
  found = readme_results(own, [acquired_maize("lean", 400)])
  expect found.budget.foods[0].counted_as_eaten_kg == 700
  eaten = found.budget.seasons[1].diet.kcal_from
  expect eaten.bought == 400 * 3_600 and eaten.harvest == 300 * 3_600
}

test "a sale can take maize that's bought in its own season" {
  own = [maize("harvest", :produced, 100), maize("lean", :sold, 300)]
  expect readme_results(own, [acquired_maize("lean", 400)]).budget.foods[0].counted_as_eaten_kg
    == 200
}

// What a household in README.md's valley eats from stocks over the year, in kcal, and the staple
// that it lacks in each season if its whole harvest fails.
fn without_harvest(said: Answers) -> (Int, List<Kg>) {
  visit = interview_of(said)
  found = results_of(visit, readme_valley.survey(), Shock { harvest_loss: 100 })
  (found.budget.year.diet.kcal_from.stocks, found.shortfall.seasons.map(short => short.staple_kg))
}

test "a reserve or seed that's carried in and put by again isn't eaten" {
  put_by =
    each(maize("harvest", :stored, 852), maize("lean", :stored, 852), maize("harvest", :seed, 90))
  said = growers(more: [maize("harvest", :carried_in, put_by.amount), put_by])
  expect without_harvest(said) == (0, [431.667, 420])
}

test "stocks that are really run down soften a poor harvest" {
  own = [
    maize("harvest", :carried_in, 300),
    maize("harvest", :produced, 752),
    maize("harvest", :eaten, 432),
    maize("lean", :eaten, 420),
    maize("lean", :stored, 200),
  ]
  expect without_harvest(farmers(own, [])) == (360_000, [331.667, 420])
}

test "stocks are eaten before there's any produce, even if as much is stored later" {
  own = [
    maize("harvest", :carried_in, 432),
    maize("harvest", :eaten, 432),
    maize("lean", :produced, 852),
    maize("lean", :eaten, 420),
    maize("lean", :stored, 432),
  ]
  expect without_harvest(farmers(own, [])) == (1_555_200, [0, 420])
}

test "a food's tolerance is a share of all that came into its store, even an idle reserve" {
  (reserve, extra, status) = each(
    (0, 44, probing.Status.tolerated),
    (0, 45, probing.Status.open),
    (852, 89, probing.Status.tolerated),
    (852, 90, probing.Status.open),
  )
  said = growers(more: [
    maize("harvest", :produced, answers.Count(extra)),
    maize("harvest", :carried_in, answers.Count(reserve)),
    maize("lean", :stored, answers.Count(reserve)),
  ])
  visit = interview_of(said)
  gap = results_of(visit, readme_valley.survey(), Shock {}).gaps[0]
  expect gap.id == "food:maize:unaccounted:{extra}.000" and gap.status == status
}

// The growers, who start the year with 200,000.
fn savers(earned: answers.Cash, spent: answers.Cash, cash_at_end: answers.Cash) -> Interview {
  earnings = [answers.Earning { season: "harvest", kind: :trade, cash: earned }]
  expenses = [answers.Expense { season: "lean", kind: :school, cash: spent }]
  said = Answers {
    ..growers(),
    work: answers.Work { cash_at_start: 200_000, earnings },
    purchases: answers.Purchases { expenses, cash_at_end },
  }

  interview_of(said)
}

test "cash that vanishes from idle savings is asked about, and what was said about it stands" {
  (id, local) = ("cash:unaccounted:10000.00", readme_valley.survey())
  var visit = savers(earned: 0, spent: 0, cash_at_end: 190_000)
  found = results_of(visit, local, Shock {})
  expect found.gaps[0].id == id and found.gaps[0].status == :open and found.verdict == :has_gaps
  expect visit.next(local) is :follow_up(asked) and asked.id == id

  visit.outcomes[id] = :unexplained
  expect results_of(visit, local, Shock {}).gaps[0].status == :unexplained
}

test "the tolerance for cash is a share of income, or of the savings that were spent" {
  (visit, id, status) = each(
    (savers(0, 20_000, 179_000), "cash:unaccounted:1000.00", probing.Status.tolerated),
    (savers(0, 20_000, 178_999), "cash:unaccounted:1001.00", probing.Status.open),
    (savers(20_000, 0, 219_000), "cash:unaccounted:1000.00", probing.Status.tolerated),
    (savers(20_000, 0, 218_999), "cash:unaccounted:1001.00", probing.Status.open),
    (savers(20_000, 231_000, 0), "cash:overdrawn:lean:11000.00", probing.Status.tolerated),
    (savers(20_000, 231_001, 0), "cash:overdrawn:lean:11001.00", probing.Status.open),
  )
  gap = results_of(visit, readme_valley.survey(), Shock {}).gaps[0]
  expect gap.id == id and gap.status == status
}

test "a saved confirmation of an impossible diet shows as unexplained" {
  id = "diet:too_much:lean:34488000"
  var visit = interview_of(buyers(10_000))
  visit.outcomes[id] = :confirmed
  found = results_of(visit, readme_valley.survey(), Shock {})
  expect found.gaps[0].id == id and found.gaps[0].status == :unexplained
  expect found.verdict == :has_gaps
}

test "a worse shock never lowers the year's shortfall" (
  story: MaizeStory,
  one: Shock,
  other: Shock,
) {
  both = Shock {
    harvest_loss: max(one.harvest_loss, other.harvest_loss),
    price_rise: max(one.price_rise, other.price_rise),
  }

  (mild, worse) = (story.results(one).shortfall.year, story.results(both).shortfall.year)
  expect mild.food_short_before_kcal <= mild.food_short_kcal <= worse.food_short_kcal
  expect 0 <= mild.cash_needed <= worse.cash_needed
}

test "a herd is flagged exactly if its story couldn't have happened" (
  at_start: Few,
  told: [(When, herd.Event, Few); 4],
  at_end: Few,
) {
  var goats: Int = at_start, is_possible = true
  for now in When.all {
    for (season, event, heads) in told {
      if season == now {
        goats += if event is :born | :bought | :received { heads } else { -heads }
      }
    }

    if goats < 0 { is_possible = false }
  }

  changes = told.map(((season, event, heads)) => HerdChange {
    season: season.name,
    event,
    heads,
    cash: none,
  })

  found = results_after_probing(said => {
    said.animals = answers.Animals {
      herds: [HerdLine { animal: "goat", at_start, changes, at_end }],
    }
  })

  is_flagged = found.gaps.any(finding => finding.gap.value.about is :herd)
  expect is_flagged == not (is_possible and goats == at_end)
  if is_flagged { expect found.verdict == :has_gaps }
}

test "a missing figure leaves the results incomplete, and is listed first" {
  found = results_after_probing(said => said.work = answers.Work { cash_at_start: none })
  expect found.verdict == :incomplete and found.budget.cash_at_start is none
  expect found.gaps[0].id == "cash:missing_figure:cash_at_start"
}

test "any household's gaps are the model's, and are asked about from the largest down" (
  story: Story,
) {
  (plain, local) = (Model(story), plateau.survey())
  var visit = interview_of(Answers {}), asked = List<Text>()
  visit.revise(local, said => said = story.answers())
  while visit.next(local) is :follow_up(finding) {
    asked.push(finding.id)
    visit.record(local, finding.id, :unexplained)
  }

  imbalances = plain.imbalances.sorted_by(gap => -gap.worth)
  to_ask = imbalances.filter(gap => not gap.is_tolerated)
  expect Set.of(asked.first_items(plain.missing.size)) == plain.missing
  worths = asked[plain.missing.size..].map(id => to_ask.first_where(gap => gap.id == id)?.worth)
  expect worths == to_ask.map(gap => some(gap.worth))

  found = results_of(visit, local, Shock {})
  expect found.gaps.map(gap => gap.id).sorted()
    == (plain.missing.keys() + imbalances.map(gap => gap.id)).sorted()
  for gap in found.gaps {
    expect gap.status == if asked.has(gap.id) { :unexplained } else { :tolerated }
  }

  expect (found.verdict is :incomplete) == (plain.missing.size > 0)
  expect (found.verdict is :adds_up) == asked.is_empty()
}

test "any household's budget and shortfall are the model's" (story: Story, shock: Shock) {
  visit = interview_of(story.answers())
  (plain, found) = (Model(story), results_of(visit, plateau.survey(), shock))
  expect found.budget.seasons.map(season => season.diet.kcal_from) == plain.diet
  expect found.budget.year.net_cash.units == plain.income.sum() - plain.spending.sum()
  for at in 0..3 {
    (season, short) = (found.budget.seasons[at], found.shortfall.seasons[at])
    expect season.net_cash.units == plain.income[at] - plain.spending[at]
    expect season.spending.food.units == plain.food_spending[at]

    kcal =
      max(plain.unmet_kcal[at] + (plain.diet[at].harvest * shock.harvest_loss).ceil_div(100), 0)
    expect short.food_short_kcal == kcal and kcal <= season.diet.needed_kcal
    expect short.staple_kg.units == kcal.ceil_div(4)

    price = model.price_of(:maize, at) * (100 + shock.price_rise) / 100
    expect short.staple_cost.units == (kcal.ceil_div(4) * price).ceil_div(1_000)
    expect short.income_lost.units == (plain.harvest_income[at] * shock.harvest_loss).ceil_div(100)
    expect short.extra_food_cost.units == (plain.food_spending[at] * shock.price_rise).ceil_div(100)
  }

  Estimate { seasons, year: whole, .. } = found.shortfall
  expect whole.food_short_before_kcal == plain.unmet_kcal.sum(kcal => max(kcal, 0))
  expect whole.staple_kg == seasons.sum(season => season.staple_kg)
  expect whole.income_lost == seasons.sum(season => season.income_lost)
  expect whole.extra_food_cost == seasons.sum(season => season.extra_food_cost)
  expect whole.cash_needed == whole.staple_cost + whole.income_lost + whole.extra_food_cost
}

// The proofs end before the results are written as JSON. These figures were worked out by hand.
test "the reply has each figure under its own name" {
  visit = interview_of(retold("crops.food.produced.amount", "7.5"))

  reply = json.parse(json.encode(results_of(visit, plateau.survey(), Shock {
    harvest_loss: 50,
    price_rise: 25,
  })))

  expect reply.at("gaps").item(0).json() == compact(`
    {"id":"food:maize:overdrawn:dry:50.000","status":"open","about":"food","name":"maize",
    "problem":"overdrawn","season":"dry","size":{"kg":50.000},
    "question":"By the end of the dry season you had used 50 kg (4 × tin) more maize than you had. Where did it come from, or was some counted twice?"}
    `)
  expect reply.at("budget").at("year").json() == compact(`
    {"name":"year","diet":{"needed_kcal":2920000,"eaten_kcal":2720000,"percent_of_need":93,
    "kcal_from":{"harvest":1700000,"animals":60000,"stocks":0,"bought":800000,"received":160000}},
    "income":{"crops":4000.00,"animal_products":0.00,"animals":5000.00,"earnings":3000.00},
    "spending":{"food":8000.00,"animals":0.00,"other":3500.00},"net_cash":500.00}
    `)
  expect reply.at("budget").at("foods").item(0).json() == compact(`
    {"food":"maize","said_kg":{"produced":750.000,"bought_to_eat":200.000,"received_to_eat":40.000,
    "eaten":475.000,"sold":200.000,"stored":100.000,"seed":25.000},"counted_as_eaten_kg":665.000}
    `)
  expect reply.at("shortfall").at("year").json() == compact(`
    {"name":"year","food_short_before_kcal":200000,"food_short_kcal":1050000,"staple_kg":262.500,
    "staple_cost":8437.50,"income_lost":2000.00,"extra_food_cost":2000.00,"cash_needed":12437.50}
    `)
}

fn compact(text: Str) -> Text { text.lines().join("") }
