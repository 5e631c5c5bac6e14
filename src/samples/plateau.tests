// A survey with three seasons and round figures, so that results can be checked by hand, and one
// family there. The households of stories.tests live there too.
import /src/answers { Answers }
import /src/samples { edited }
import /src/survey as surveys { Survey }

pub const survey_json = `
  {
    "title": "Plateau", "currency": "KES", "kcal_per_person_day": 2000, "staple": "maize",
    "tolerance_percent": 5,
    "seasons": [
      {"name": "harvest", "days": 120}, {"name": "dry", "days": 125}, {"name": "lean", "days": 120}
    ],
    "foods": [
      {"name": "maize", "kcal_per_kg": 4000, "kg_per_measure": {"bag": 100, "tin": 12.5},
       "price_per_kg": [20, 30, 40]},
      {"name": "beans", "kcal_per_kg": 3000, "kg_per_measure": {"tin": 15},
       "price_per_kg": [50, 60, 70]},
      {"name": "milk", "kcal_per_kg": 600, "from_animals": true, "kg_per_measure": {"cup": 0.25},
       "price_per_kg": [40, 40, 40]}
    ],
    "animals": [{"name": "goat", "price_per_head": [3500, 3000, 2500]}]
  }
  `

pub fn survey() -> Survey { samples.entered(survey_json) }

// The sections of the family, whose year adds up exactly. Its four people need 2 kg of maize a day.
pub const sections: List<(Text, Text)> = [
  ("household", `{"people": 4}`),
  ("crops", crops_json),
  ("animals", animals_json),
  ("work", work_json),
  ("purchases", purchases_json),
]

pub const crops_json = `
  {"food": [
    {"food": "maize", "season": "harvest", "event": "produced", "amount": 8, "measure": "bag"},
    {"food": "maize", "season": "harvest", "event": "sold", "amount": 2, "measure": "bag"},
    {"food": "maize", "season": "harvest", "event": "seed", "amount": 2, "measure": "tin"},
    {"food": "maize", "season": "harvest", "event": "stored", "amount": 1, "measure": "bag"},
    {"food": "maize", "season": "harvest", "event": "eaten", "amount": 18, "measure": "tin"},
    {"food": "maize", "season": "dry", "event": "eaten", "amount": 20, "measure": "tin"}
  ]}
  `

pub const animals_json = `
  {"herds": [{"animal": "goat", "at_start": 6, "at_end": 7, "changes": [
    {"season": "harvest", "event": "born", "heads": 3},
    {"season": "lean", "event": "sold", "heads": 2}
  ]}],
  "food": [
    {"food": "milk", "season": "harvest", "event": "produced", "amount": 400, "measure": "cup"},
    {"food": "milk", "season": "harvest", "event": "eaten", "amount": 400, "measure": "cup"}
  ]}
  `

const work_json = `
  {"cash_at_start": 500, "earnings": [{"season": "dry", "kind": "farm_work", "cash": 3000}],
  "food": [{"food": "maize", "season": "lean", "amount": 40, "measure": "kg"}]}
  `

const purchases_json = `
  {"food": [{"food": "maize", "season": "lean", "amount": 16, "measure": "tin"}],
  "expenses": [{"season": "dry", "kind": "school", "cash": 3500}], "cash_at_end": 1000}
  `

pub const family_json =
  "\{" + sections.map(((name, body)) => "\"{name}\": {body}").join(", ") + "\}"

pub fn family() -> Answers { samples.said(family_json) }

// The family's answers with one change, given as for `samples.edited`.
pub fn retold(path: Str, value: Str) -> Answers { samples.said(edited(family_json, path, value)) }
