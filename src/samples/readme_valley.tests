// The survey in README.md, and households there that live on maize alone. Four people need 431.667
// kg of it at harvest, and 420 in lean.
import /src/answers { Acquisition, Amount, Answers, FoodEvent, FoodLine }
import /src/samples
import /src/survey as surveys { Survey }
import /src/units { Money }

pub const survey_json = `
  {
    "title": "Valley", "currency": "KES", "staple": "maize",
    "seasons": [{"name": "harvest", "days": 185}, {"name": "lean", "days": 180}],
    "foods": [{"name": "maize", "kcal_per_kg": 3600, "kg_per_measure": {"bag": 90, "tin": 18},
               "price_per_kg": [20, 40]}],
    "animals": [{"name": "goat", "price_per_head": [3500, 2500]}]
  }
  `

pub fn survey() -> Survey { samples.entered(survey_json) }

pub fn maize(season: Str, event: FoodEvent, kg: Amount?) -> FoodLine {
  FoodLine { food: "maize", season, event, amount: kg, measure: "kg", cash: none }
}

// It's bought if it's listed under purchases, and received if it's under work.
pub fn acquired_maize(season: Str, kg: Amount) -> Acquisition {
  Acquisition { food: "maize", season, amount: kg, measure: "kg", cash: none }
}

// Four people who have no animals or work, and end the year with no cash.
pub fn farmers(own: [FoodLine], bought: [Acquisition], cash_at_start: answers.Cash = 0) -> Answers {
  Answers {
    household: answers.Household { people: 4 },
    crops: answers.Crops { food: own },
    animals: answers.Animals {},
    work: answers.Work { cash_at_start },
    purchases: answers.Purchases { food: bought, cash_at_end: 0 },
  }
}

// A household that grows all its food, and has no cash. Its maize balances, if the `more` lines do.
pub fn growers(lean_kg: Int = 420, more: [FoodLine] = []) -> Answers {
  own: List<FoodLine> = [
    maize("harvest", :produced, answers.Count(432 + lean_kg)),
    maize("harvest", :eaten, 432),
    maize("lean", :eaten, answers.Count(lean_kg)),
  ]
  farmers(own + more, [])
}

// A household that buys all its food, and has enough at harvest. Its cash balances.
pub fn buyers(lean_kg: Int) -> Answers {
  bought = [acquired_maize("harvest", 432), acquired_maize("lean", answers.Count(lean_kg))]
  farmers([], bought, cash_at_start: Money(432 * 20 + lean_kg * 40))
}
