import server/private_rows { Private }
import /src/answers { Answers }
import /src/drought { Shortfall }
import /src/outlook_model { Drought }
import /src/samples { edited, interview_of }
import /src/samples/dairy_valley { coping_json, dry_json, farm_json }
import /src/samples/plateau { family, retold }
import /src/samples/readme_valley { acquired_maize, farmers, growers, maize }
import /src/stories { Story }
import /src/units { Money }

fn report_for(said: Str, under: Str) -> Report {
  visit = interview_of(samples.said(said))
  report_on(visit, dairy_valley.survey(), json.decode_strict<Scenario>(under))
}

fn outlook_for(said: Str, under: Str) -> Outlook { report_for(said, under).outlook.value }

fn Outlook.shortfalls(self) -> List<Shortfall> { @seasons.map(season => season.shortfall.value) }

fn Outlook.savings(self) -> List<Money> { @seasons.map(season => season.from_savings) }

fn Outlook.deficits(self) -> List<Money> { @seasons.map(season => season.deficit) }

fn Outlook.sold(self) -> List<Text> { @seasons.map(season => json.encode(season.animals_sold)) }

test "a drought takes the farm's maize, milk, wages and the price of its goats" {
  seasons = outlook_for(farm_json, dry_json).shortfalls()
  expect seasons.map(short => short.food_short_kcal) == [781_200, 324_000]
  expect seasons.map(short => short.staple_kg) == [217, 90]
  expect seasons.map(short => short.staple_cost) == [6_510, 5_400]
  expect seasons.map(short => short.income_lost) == [4_200, 4_000]
  expect seasons.map(short => short.extra_food_cost) == [0, 4_800]
  expect seasons.map(short => short.cash_needed) == [10_710, 14_200]
}

test "a season's lost income is summed exactly, and rounded up once" {
  tiny_wage = edited(farm_json, "work.earnings.farm_work.cash", "0.01")
  said = edited(tiny_wage, "animals.herds.goat.changes.sold.cash", "0.01")
  expect outlook_for(said, dry_json).shortfalls()[1].income_lost == 0.01
}

test "a season's lost energy is summed exactly over produce and received food, and rounded up once" {
  gift = `[{"food": "maize", "season": "harvest", "amount": 0.001, "measure": "kg"}]`
  a_gram_less = edited(farm_json, "crops.food.harvest eaten.amount", "419.999")
  said = edited(a_gram_less, "work.food", gift)

  // The maize that's eaten at harvest is 1,511,997 kcal of its own, and 3 that were received.
  under = `{"yield_loss": {"maize": 50}, "received_loss": {"maize": 50}}`
  expect outlook_for(said, under).shortfalls()[0].food_short_kcal == 756_000
}

test "any household's shortfall is that of its results, if every crop and price moves alike" (
  story: Story,
  shock: Shock,
) {
  under = Scenario {
    yield_loss: Map.of_pairs([("maize", shock.harvest_loss), ("beans", shock.harvest_loss)]),
    price_rise: Map.of(plateau.survey().foods, food => (food.name, shock.price_rise)),
  }

  visit = interview_of(story.answers())
  found = report_on(visit, plateau.survey(), under).outlook.value
  wanted = drought.estimate(
    plateau.survey(),
    year.reconstruct(plateau.survey(), visit.answers),
    story.people,
    shock,
  )
  expect found.shortfalls() == wanted.seasons and found.year.shortfall.value == wanted.year
}

test "the worst drought leaves any household only the meals that it bought or had in stock" (
  story: Story,
) {
  all_lost = Map.of(plateau.survey().foods, food => (Text(food.name), scenario.Percent(100)))
  worst = Scenario { yield_loss: all_lost, received_loss: all_lost }
  visit = interview_of(story.answers())
  shortfalls = report_on(visit, plateau.survey(), worst).outlook.value.shortfalls()
  for at, season in results.results_of(visit, plateau.survey(), Shock {}).budget.seasons {
    left = season.diet.kcal_from.bought + season.diet.kcal_from.stocks
    expect shortfalls[at].food_short_kcal == max(season.diet.needed_kcal - left, 0)
  }
}

test "a reserve or seed doesn't soften the growers' outlook" {
  put_by =
    each(maize("harvest", :stored, 852), maize("lean", :stored, 852), maize("harvest", :seed, 90))
  answers = growers(more: [maize("harvest", :carried_in, put_by.amount), put_by])
  under = json.decode<Scenario>(`{"yield_loss": {"maize": 100}}`)
  found = report_on(interview_of(answers), readme_valley.survey(), under).outlook.value
  expect found.shortfalls().map(short => short.staple_kg) == [431.667, 420]
  expect found.year.deficit == 25_433.34
}

test "no drought takes a wage in grain that was stocked" {
  wage = answers.Acquisition { ..acquired_maize("harvest", 852), stocked: true }
  said = Answers {
    ..farmers([maize("harvest", :eaten, 432), maize("lean", :eaten, 420)], []),
    work: answers.Work { cash_at_start: 0, food: [wage] },
  }

  visit = interview_of(said)
  shown = results.results_of(visit, readme_valley.survey(), Shock {})
  expect shown.verdict == :adds_up and shown.budget.year.diet.kcal_from.stocks == 3_067_200

  under = json.decode<Scenario>(`{"yield_loss": {"maize": 100}, "received_loss": {"maize": 100}}`)
  expect report_on(
    visit,
    readme_valley.survey(),
    under,
  ).outlook.value.year.shortfall.value.cash_needed == 0
}

test "lost wages are a deficit in the season when they're lost, though the hunger comes later" {
  wages = answers.Earning { season: "harvest", kind: :farm_work, cash: 16_800 }
  own = [maize("harvest", :produced, 432), maize("harvest", :eaten, 432)]
  said = Answers {
    ..farmers(own, [acquired_maize("lean", 420)]),
    work: answers.Work { cash_at_start: 0, earnings: [wages] },
  }

  visit = interview_of(said)
  under = json.decode<Scenario>(`{"earnings_loss": {"farm_work": 100}}`)
  expect report_on(visit, readme_valley.survey(), under).outlook.value.deficits() == [16_800, 0]

  totals = totals_by_id(Map.of_pairs([("a", visit)]), readme_valley.survey(), under)
  expect totals.seasons.map(season => season.people_in_deficit) == [4, 0]
}

test "a loss cuts every use by the same share, so a large store doesn't prevent a deficit" {
  said = growers(more: [maize("harvest", :produced, 2_148), maize("lean", :stored, 2_148)])
  visit = interview_of(said)
  under = json.decode<Scenario>(`{"yield_loss": {"maize": 10}}`)
  expect report_on(visit, readme_valley.survey(), under).outlook.value.deficits() == [857.34, 1_680]
}

test "the farm's savings go at harvest, and aren't there again in the lean season" {
  found = outlook_for(farm_json, dry_json)
  expect found.savings() == [2_800, 0] and found.year.animals_sold.is_empty()
  expect found.deficits() == [7_910, 14_200] and found.year.deficit == 22_110
}

test "cash that's unaccounted for isn't savings, even if it's tolerated" {
  (at_end, verdict, deficit) = each((800, Verdict.has_gaps, 9_910), (2_700, Verdict.adds_up, 8_010))
  found = report_for(edited(farm_json, "purchases.cash_at_end", "{at_end}"), dry_json)
  expect found.verdict == verdict and found.outlook.value.savings() == [Money(at_end), 0]
  expect found.outlook.value.deficits() == [Money(deficit), 14_200]
}

test "a household has no savings while any cash figure is missing" {
  missing = each("purchases.cash_at_end", "work.cash_at_start", "purchases.expenses.school.cash")
  found = report_for(edited(farm_json, missing, "null"), dry_json)
  expect found.verdict == :incomplete and found.outlook.value.savings() == [0, 0]
  expect found.outlook.value.deficits() == [10_710, 14_200]
}

test "cash that the year's payments don't explain isn't savings" {
  expect outlook_for(edited(farm_json, "purchases.cash_at_end", "50000"), dry_json).savings()
    == [2_800, 0]
}

test "spending is given up first, in its own season, and only as far as it's needed" {
  under = `{"earnings_loss": {"farm_work": 50}, "spending_cut": {"household_goods": 100}}`
  lean = outlook_for(farm_json, under).seasons[1]
  expect lean.from_spending == 3_000 and lean.from_savings == 0 and lean.deficit == 0

  early = edited(farm_json, "purchases.expenses.household_goods.season", `"harvest"`)
  found = outlook_for(early, under)
  expect found.year.from_spending == 0 and found.deficits() == [0, 200]
}

test "a season's cuts are summed exactly, and rounded down once" {
  tiny_goods = edited(farm_json, "purchases.expenses.household_goods.cash", "0.01")
  said = edited(tiny_goods, "purchases.expenses.school.cash", "0.01")
  under = `{"yield_loss": {"maize": 50}, "spending_cut": {"household_goods": 90, "school": 90}}`
  expect outlook_for(said, under).seasons[1].from_spending == 0.01
}

fn coping_with_the_cow() -> Text { edited(coping_json, "sell_down_to.cow", "0") }

test "the cow is sold only once the goats are down to those that are kept" {
  found = outlook_for(farm_json, coping_with_the_cow())
  expect found.seasons[0] == outlook_for(farm_json, coping_json).seasons[0]
  expect found.sold() == [`{"goat":4}`, `{"goat":1,"cow":1}`]
  expect found.seasons[1].from_animals == 12_200 and found.deficits() == [0, 0]
}

test "of two animals that fetch the same, the survey's first is sold first" {
  local =
    samples.entered(edited(dairy_valley.survey_json, "animals.cow.price_per_head", "[4000, 5000]"))
  visit = interview_of(samples.said(farm_json))
  under = json.decode<Scenario>(edited(coping_with_the_cow(), "animal_price_fall.cow", "50"))
  expect report_on(visit, local, under).outlook.value.sold() == [`{"cow":1,"goat":3}`, `{"goat":2}`]
}

test "an animal that would fetch nothing isn't sold" {
  found = outlook_for(farm_json, edited(coping_with_the_cow(), "animal_price_fall.goat", "100"))
  expect found.sold() == [`{"cow":1}`, `{}`]
  expect found.seasons.map(season => season.from_animals) == [7_910, 12_090]
}

test "a flagged herd is shown, and none of it is sold" {
  found = report_for(edited(farm_json, "animals.herds.goat.at_end", "7"), coping_json)
  expect found.verdict == :has_gaps and found.gaps.map(gap => gap.id) == ["herd:goat:unaccounted:1"]
  expect found.outlook.value.year.animals_sold.is_empty()
  expect found.outlook.value.deficits() == [7_910, 12_200]
}

test "a labourer can't spend wages or sell goats before they come" {
  labourer = `
    {"household": {"people": 4}, "crops": {},
    "animals": {"herds": [{"animal": "goat", "at_start": 0, "at_end": 2,
      "changes": [{"season": "lean", "event": "received", "heads": 2}]}]},
    "work": {"cash_at_start": 8640,
      "earnings": [{"season": "lean", "kind": "farm_work", "cash": 26800}]},
    "purchases": {"cash_at_end": 10000, "food": [
      {"food": "maize", "season": "harvest", "amount": 432, "measure": "kg"},
      {"food": "maize", "season": "lean", "amount": 420, "measure": "kg"}]}}
    `
  found = outlook_for(labourer, `
    {"price_rise": {"maize": 25}, "earnings_loss": {"farm_work": 30}, "sell_down_to": {"goat": 0}}
    `)
  expect found.shortfalls().map(short => short.cash_needed) == [2_160, 12_240]
  expect found.savings() == [0, 10_000] and found.sold() == [`{}`, `{"goat":1}`]
  expect found.seasons[1].from_animals == 2_240 and found.deficits() == [2_160, 0]
}

fn Story.outlook(self, dry: Drought) -> Outlook {
  (visit, under) = (interview_of(@answers()), dry.scenario())
  under.validate(plateau.survey())
  report_on(visit, plateau.survey(), under).outlook.value
}

test "any household's outlook is the model's" (told: Story, is_recounted: Bool, dry: Drought) {
  story = if is_recounted { outlook_model.recounted(told) } else { told }
  (found, plain) = (story.outlook(dry), outlook_model.seasons(story, dry))
  for at, season in found.seasons {
    (short, wanted) = (season.shortfall.value, plain[at])
    expect short.food_short_kcal == wanted.kcal and short.income_lost.units == wanted.income_lost
    expect short.extra_food_cost.units == wanted.extra_food_cost
    expect short.cash_needed.units == wanted.cash_needed
    expect season.from_spending.units == wanted.from_spending
    expect season.from_savings.units == wanted.from_savings
    expect season.from_animals.units == wanted.from_animals
    expect season.animals_sold.get("goat") == if wanted.goats > 0 { wanted.goats } else { none }
    expect season.deficit.units == wanted.deficit
  }

  expect found.year.shortfall.value.cash_needed.units == plain.sum(season => season.cash_needed)
  expect found.year.from_spending.units == plain.sum(season => season.from_spending)
  expect found.year.from_savings.units == plain.sum(season => season.from_savings)
  expect found.year.from_animals.units == plain.sum(season => season.from_animals)
  expect found.year.animals_sold.values().sum() == plain.sum(season => season.goats)
  expect found.year.deficit.units == plain.sum(season => season.deficit)
}

test "no household uses more cash or goats than it said it ended with" (told: Story, dry: Drought) {
  story = outlook_model.recounted(told)
  whole = story.outlook(dry).year
  expect whole.from_savings.units <= (stories.hundredths(story.recall(story.cash_at_end)) else 0)
  goats = whole.animals_sold.get("goat") else 0
  expect goats <= (story.recall(story.goats_at_end) else 0)
  expect whole.from_animals <= Money(2_500) * goats
}

test "a worse drought never lowers a season's deficit" (told: Story, dry: Drought, other: Drought) {
  story = outlook_model.recounted(told)
  (mild, worse) = (story.outlook(dry), story.outlook(dry.worsened_by(other)))
  for at, season in mild.seasons { expect 0 <= season.deficit <= worse.seasons[at].deficit }
}

fn totals_by_id(visits: Map<Text, Interview>, local: Survey, under: Scenario) -> Totals {
  var stored = State {}
  stored.roles.put(("valley", "ana"), :analyst)
  for id, visit in visits {
    stored.interviews.put(("valley", id), Private("valley", visit))
  }

  totals_of(stored, access.admit(stored, "ana", "valley", :see), "valley", local, under)
}

fn totals_for(heard: [Answers], under: Scenario) -> Totals {
  var visits = Map<Text, Interview>()
  for at, said in heard { visits["{at}"] = interview_of(said) }

  totals_by_id(visits, plateau.survey(), under)
}

// Every number in a reply's seasons and year, by its path and in its smallest unit. This goes by
// the JSON, so that a figure which an outlook gains can't be left out of the totals.
fn numbers_in(reply: Str) -> Map<Text, Int> {
  parsed = json.parse(reply)
  var numbers = Map<Text, Int>()
  for season in parsed.at("seasons").items() { add_numbers(edit numbers, season) }
  add_numbers(edit numbers, parsed.at("year"))
  numbers
}

fn add_numbers(edit numbers: Map<Text, Int>, period: json.Node) {
  name = period.at("name").text()
  for field in period.entries() {
    match field.name {
      "name" => {}
      "animals_sold" => for sold in field.value.entries() {
        numbers["{name} {sold.name}"] = sold.value.int()
      }
      else => numbers["{name} {field.name}"] =
        field.value.json().replace(".", "").to_int() else panic("not a number")
    }
  }
}

type Village = List<(Story, Bool)> where it.size <= 6

test "any survey's totals are what an analyst would add up by hand" (
  village: Village,
  dry: Drought,
) {
  var heard = List<Answers>(), wanted = numbers_in(json.encode(totals_for([], Scenario {})))
  var households = 0, people = 0
  for (told, is_finished) in village {
    story = outlook_model.recounted(told)
    if not is_finished {
      heard.push(Answers { ..story.answers(), purchases: none })
      continue
    }

    heard.push(story.answers())
    households += 1
    people += story.people
    for path, number in numbers_in(json.encode(story.outlook(dry))) {
      wanted.get_or_insert(path, 0) += number
    }

    var short = outlook_model.short_seasons(story, dry).map(when => Text(when.name))
    if not short.is_empty() { short.push("year") }
    for period in short {
      wanted.increment("{period} households_in_deficit")
      wanted.get_or_insert("{period} people_in_deficit", 0) += story.people
    }
  }

  found = totals_for(heard, dry.scenario())
  expect numbers_in(json.encode(found)) == wanted
  expect found.households == households and found.people == people
  expect found.unfinished == village.size - households
}

test "a neighbour with spending, savings and goats to spare changes nobody's deficit" (
  story: Story,
  dry: Drought,
) {
  rich = samples.said(`
    {"household": {"people": 1}, "crops": {},
    "animals": {"herds": [{"animal": "goat", "at_start": 10000, "at_end": 10000}]},
    "work": {"cash_at_start": 2000000000},
    "purchases": {"cash_at_end": 1000000000,
      "expenses": [{"season": "lean", "kind": "school", "cash": 1000000000}]}}
    `)
  (own, poor) = (story.outlook(dry), story.answers())
  is_short = not outlook_model.short_seasons(story, dry).is_empty()
  for heard in [[rich, poor], [poor, rich]] {
    found = totals_for(heard, dry.scenario())
    expect found.seasons.map(season => season.sums.value.deficit) == own.deficits()
    expect found.year.people_in_deficit == if is_short { story.people } else { 0 }
  }
}

// Few stories add up, so the other cases are the sample household, which does.
type Visit = told(Story) | exact | nearly | hungry | unfinished

// If it `is_probed`, each follow-up has been asked, and has been confirmed if it can be.
fn Visit.interview(self, is_probed: Bool) -> Interview {
  answers = match self {
    :told(story) => story.answers()
    :exact => family()
    :nearly => retold("work.food.maize.amount", "39")
    :hungry => retold("work.food.maize.amount", "0")
    :unfinished => Answers {}
  }

  var visit = interview_of(answers)
  while is_probed and visit.next(plateau.survey()) is :follow_up(asked) {
    visit.record(
      plateau.survey(),
      asked.id,
      if asked.gap.value.is_confirmable { :confirmed } else { :unexplained },
    )
  }

  visit
}

type Visits = List<(u8, Visit, Bool)> where it.size <= 6

test "any survey's outlook points to just the households whose own results don't add up" (
  drawn: Visits,
  dry: Drought,
) {
  visits = Map.of(drawn, ((id, visit, is_probed)) => ("{id}", visit.interview(is_probed)))
  var wanted = List<(Text, Text)>()
  for id, visit in visits {
    if not visit.unanswered().is_empty() { continue }
    own = results.results_of(visit, plateau.survey(), Shock {}).verdict
    if own is not :adds_up { wanted.push((id, own.name)) }
  }

  reply = json.parse(json.encode(totals_by_id(visits, plateau.survey(), dry.scenario())))
  listed =
    reply.at("with_gaps").items().map(item => (item.at("id").text(), item.at("verdict").text()))
  expect listed == wanted.sorted()

  verdict = reply.at("verdict").text()
  expect (verdict == "adds_up") == wanted.is_empty()
  expect (verdict == "incomplete") == wanted.any(((_, own)) => own == "incomplete")
}

// A cashless household in README.md's valley, with another staple and tolerance. In each season it
// eats some `extra` grams over the least that's tolerated, or else a kg under it.
data LeanYear { people: Int, tolerance: Int, kcal_per_kg: Int, price: Money, extra: [u8?; 2] }
  where 1 <= people <= 10
    and 0 <= tolerance <= 25
    and 500 <= kcal_per_kg <= 9_500
    and 0 < price <= 1_000

test "with no drought, a season counts a cashless household just if its hunger isn't tolerated" (
  lean: LeanYear,
) {
  var local = readme_valley.survey(), own = List<answers.FoodLine>()
  local.tolerance_percent = lean.tolerance
  local.foods[0].kcal_per_kg = lean.kcal_per_kg
  local.foods[0].price_per_kg = [lean.price, lean.price * 2]
  for at, season in local.seasons {
    least_kcal = (lean.people * 2_100 * season.days * (100 - lean.tolerance)).ceil_div(100)
    extra = if lean.extra[at] is some(grams) { Int(grams) } else { -1_001 }
    kg = answers.Count.units((least_kcal * 1_000).ceil_div(lean.kcal_per_kg) + extra)
    own.extend([maize(season.name, :produced, kg), maize(season.name, :eaten, kg)])
  }

  said = Answers { ..farmers(own, []), household: answers.Household { people: lean.people } }

  visit = interview_of(said)
  hungry = visit.findings(local)
    .filter(each => each.status is :open and each.gap.value.problem is :too_little)
    .filter_map(each => each.gap.value.season)
  found = totals_by_id(Map.of_pairs([("a", visit)]), local, Scenario {})
  for at, season in found.seasons {
    expect season.people_in_deficit
      == if hungry.has(local.seasons[at].name) { lean.people } else { 0 }
  }

  expect found.year.people_in_deficit == if hungry.is_empty() { 0 } else { lean.people }
}
