// A survey that the tests share. Its figures are round, so that results can be checked by hand.
import json
import ./answers { Answers }
import ./survey { Survey }

pub const valley_json = `
  {
    "title": "Valley", "currency": "KES", "kcal_per_person_day": 2000, "staple": "maize",
    "tolerance_percent": 5,
    "seasons": [
      {"name": "harvest", "days": 120}, {"name": "dry", "days": 125}, {"name": "lean", "days": 120}
    ],
    "foods": [
      {"name": "maize", "kcal_per_kg": 4000, "kg_per_measure": {"bag": 100, "tin": 12.5},
       "price_per_kg": [20, 30, 40]},
      {"name": "beans", "kcal_per_kg": 3000, "kg_per_measure": {"tin": 15},
       "price_per_kg": [50, 60, 70]},
      {"name": "milk", "kcal_per_kg": 600, "from_animals": true, "kg_per_measure": {"cup": 0.25},
       "price_per_kg": [40, 40, 40]}
    ],
    "animals": [{"name": "goat", "price_per_head": [3500, 3000, 2500]}]
  }
  `

pub fn valley() -> Survey {
  json.decode<Survey>(valley_json) catch e { panic("{e}") }
}

pub fn said(text: Str) -> Answers {
  json.decode_strict<Answers>(text) catch e { panic("{e}") }
}
