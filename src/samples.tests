// A survey that the tests share. Its figures are round, so that results can be checked by hand.
import json
import ./answers { Acquisition, Amount, Answers, FoodEvent, FoodLine }
import ./survey { Survey }
import ./units { Money }

pub const valley_json = `
  {
    "title": "Valley", "currency": "KES", "kcal_per_person_day": 2000, "staple": "maize",
    "tolerance_percent": 5,
    "seasons": [
      {"name": "harvest", "days": 120}, {"name": "dry", "days": 125}, {"name": "lean", "days": 120}
    ],
    "foods": [
      {"name": "maize", "kcal_per_kg": 4000, "kg_per_measure": {"bag": 100, "tin": 12.5},
       "price_per_kg": [20, 30, 40]},
      {"name": "beans", "kcal_per_kg": 3000, "kg_per_measure": {"tin": 15},
       "price_per_kg": [50, 60, 70]},
      {"name": "milk", "kcal_per_kg": 600, "from_animals": true, "kg_per_measure": {"cup": 0.25},
       "price_per_kg": [40, 40, 40]}
    ],
    "animals": [{"name": "goat", "price_per_head": [3500, 3000, 2500]}]
  }
  `

pub fn valley() -> Survey {
  json.decode<Survey>(valley_json) catch e { panic("{e}") }
}

pub fn said(text: Str) -> Answers {
  json.decode_strict<Answers>(text) catch e { panic("{e}") }
}

// The sample household's answers, with `from` replaced by `to`.
pub fn retold(from: Str, to: Str) -> Answers {
  text = "\{" + sections.map(((name, body)) => "\"{name}\": {body}").join(", ") + "\}"
  if not text.contains(from) { panic("the sample doesn't say that") }
  said(text.replace(from, to))
}

// The sections of a household whose year adds up exactly. Its four people need 2 kg of maize a day.
pub const sections: List<(Text, Text)> = [
  ("household", `{"people": 4}`),
  ("crops", crops_json),
  ("animals", animals_json),
  ("work", work_json),
  ("purchases", purchases_json),
]

pub const crops_json = `
  {"food": [
    {"food": "maize", "season": "harvest", "event": "produced", "amount": 8, "measure": "bag"},
    {"food": "maize", "season": "harvest", "event": "sold", "amount": 2, "measure": "bag"},
    {"food": "maize", "season": "harvest", "event": "seed", "amount": 2, "measure": "tin"},
    {"food": "maize", "season": "harvest", "event": "stored", "amount": 1, "measure": "bag"},
    {"food": "maize", "season": "harvest", "event": "eaten", "amount": 18, "measure": "tin"},
    {"food": "maize", "season": "dry", "event": "eaten", "amount": 20, "measure": "tin"}
  ]}
  `

pub const animals_json = `
  {"herds": [{"animal": "goat", "at_start": 6, "at_end": 7, "changes": [
    {"season": "harvest", "event": "born", "heads": 3},
    {"season": "lean", "event": "sold", "heads": 2}
  ]}],
  "food": [
    {"food": "milk", "season": "harvest", "event": "produced", "amount": 400, "measure": "cup"},
    {"food": "milk", "season": "harvest", "event": "eaten", "amount": 400, "measure": "cup"}
  ]}
  `

const work_json = `
  {"cash_at_start": 500, "earnings": [{"season": "dry", "kind": "farm_work", "cash": 3000}],
  "food": [{"food": "maize", "season": "lean", "amount": 40, "measure": "kg"}]}
  `

const purchases_json = `
  {"food": [{"food": "maize", "season": "lean", "amount": 16, "measure": "tin"}],
  "expenses": [{"season": "dry", "kind": "school", "cash": 3500}], "cash_at_end": 1000}
  `

// The survey in README.md. Four people need 431.667 kg of its maize at harvest, and 420 in lean.
pub const readme_valley_json = `
  {
    "title": "Valley", "currency": "KES", "staple": "maize",
    "seasons": [{"name": "harvest", "days": 185}, {"name": "lean", "days": 180}],
    "foods": [{"name": "maize", "kcal_per_kg": 3600, "kg_per_measure": {"bag": 90, "tin": 18},
               "price_per_kg": [20, 40]}],
    "animals": [{"name": "goat", "price_per_head": [3500, 2500]}]
  }
  `

pub fn readme_valley() -> Survey {
  json.decode<Survey>(readme_valley_json) catch e { panic("{e}") }
}

pub fn maize(season: Str, event: FoodEvent, kg: Amount?) -> FoodLine {
  FoodLine { food: "maize", season, event, amount: kg, measure: "kg", cash: none }
}

pub fn bought_maize(season: Str, kg: Amount) -> Acquisition {
  Acquisition { food: "maize", season, amount: kg, measure: "kg", cash: none }
}

// Four people who have no animals or work, and end the year with no cash.
pub fn farmers(own: [FoodLine], bought: [Acquisition], cash_at_start: answers.Cash = 0) -> Answers {
  Answers {
    household: answers.Household { people: 4 },
    crops: answers.Crops { food: own },
    animals: answers.Animals {},
    work: answers.Work { cash_at_start },
    purchases: answers.Purchases { food: bought, cash_at_end: 0 },
  }
}

// A household in README.md's valley that grows all its food, and has no cash. Its maize balances,
// if the `more` lines do.
pub fn growers(lean_kg: Int = 420, more: [FoodLine] = []) -> Answers {
  own: List<FoodLine> = [
    maize("harvest", :produced, answers.Count(432 + lean_kg)),
    maize("harvest", :eaten, 432),
    maize("lean", :eaten, answers.Count(lean_kg)),
  ]
  farmers(own + more, [])
}

// A household in README.md's valley that buys all its food, and has enough at harvest. Its cash
// balances.
pub fn buyers(lean_kg: Int) -> Answers {
  bought = [bought_maize("harvest", 432), bought_maize("lean", answers.Count(lean_kg))]
  farmers([], bought, cash_at_start: Money(432 * 20 + lean_kg * 40))
}

// README.md's valley, with milk and a cow.
pub const dairy_valley_json = `
  {
    "title": "Valley", "currency": "KES", "staple": "maize",
    "seasons": [{"name": "harvest", "days": 185}, {"name": "lean", "days": 180}],
    "foods": [{"name": "maize", "kcal_per_kg": 3600, "kg_per_measure": {"bag": 90, "tin": 18},
               "price_per_kg": [20, 40]},
              {"name": "milk", "kcal_per_kg": 600, "from_animals": true, "price_per_kg": [50, 50]}],
    "animals": [{"name": "cow", "price_per_head": [30000, 20000]},
                {"name": "goat", "price_per_head": [3500, 2500]}]
  }
  `

pub fn dairy_valley() -> Survey {
  json.decode<Survey>(dairy_valley_json) catch e { panic("{e}") }
}

// A farm in that valley, which has no gaps.
pub const farm_json = `
  {"household": {"people": 4},
  "crops": {"food": [
    {"food": "maize", "season": "harvest", "event": "produced", "amount": 720, "measure": "kg"},
    {"food": "maize", "season": "harvest", "event": "sold", "amount": 120, "measure": "kg"},
    {"food": "maize", "season": "harvest", "event": "eaten", "amount": 420, "measure": "kg"},
    {"food": "maize", "season": "lean", "event": "eaten", "amount": 180, "measure": "kg"}]},
  "animals": {
    "herds": [
      {"animal": "goat", "at_start": 8, "at_end": 8, "changes": [
        {"season": "harvest", "event": "born", "heads": 2},
        {"season": "lean", "event": "sold", "heads": 2}]},
      {"animal": "cow", "at_start": 1, "at_end": 1}],
    "food": [
      {"food": "milk", "season": "harvest", "event": "produced", "amount": 170, "measure": "kg"},
      {"food": "milk", "season": "harvest", "event": "eaten", "amount": 70, "measure": "kg"},
      {"food": "milk", "season": "harvest", "event": "sold", "amount": 100, "measure": "kg"}]},
  "work": {"cash_at_start": 1000,
    "earnings": [{"season": "lean", "kind": "farm_work", "cash": 6000}]},
  "purchases": {"cash_at_end": 2800,
    "food": [{"food": "maize", "season": "lean", "amount": 240, "measure": "kg"}],
    "expenses": [{"season": "lean", "kind": "household_goods", "cash": 4000},
                 {"season": "lean", "kind": "school", "cash": 3000}]}}
  `

pub const big_herd_json =
  farm_json.replace(`"at_start": 8, "at_end": 8`, `"at_start": 30, "at_end": 30`)

pub const labourers_json = `
  {"household": {"people": 6}, "crops": {}, "animals": {},
  "work": {"cash_at_start": 12950,
    "earnings": [{"season": "lean", "kind": "farm_work", "cash": 55200}]},
  "purchases": {"cash_at_end": 30000, "food": [
    {"food": "maize", "season": "harvest", "amount": 647.5, "measure": "kg"},
    {"food": "maize", "season": "lean", "amount": 630, "measure": "kg"}]}}
  `

pub const dry_json = `
  {"yield_loss": {"maize": 50, "milk": 60}, "price_rise": {"maize": 50},
  "earnings_loss": {"farm_work": 50}, "animal_price_fall": {"goat": 20}}
  `

// The same drought, for a household that would do something about it.
pub const coping_json = `
  {"yield_loss": {"maize": 50, "milk": 60}, "price_rise": {"maize": 50},
  "earnings_loss": {"farm_work": 50}, "animal_price_fall": {"goat": 20},
  "spending_cut": {"household_goods": 50}, "sell_down_to": {"goat": 3}}
  `
