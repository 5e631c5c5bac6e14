// README.md's survey with milk and a cow, three households there, and two scenarios for them.
import /src/samples { edited }
import /src/survey as surveys { Survey }

pub const survey_json = `
  {
    "title": "Dairy valley", "currency": "KES", "staple": "maize",
    "seasons": [{"name": "harvest", "days": 185}, {"name": "lean", "days": 180}],
    "foods": [{"name": "maize", "kcal_per_kg": 3600, "kg_per_measure": {"bag": 90, "tin": 18},
               "price_per_kg": [20, 40]},
              {"name": "milk", "kcal_per_kg": 600, "from_animals": true, "price_per_kg": [50, 50]}],
    "animals": [{"name": "cow", "price_per_head": [30000, 20000]},
                {"name": "goat", "price_per_head": [3500, 2500]}]
  }
  `

pub fn survey() -> Survey { samples.entered(survey_json) }

// A farm that has no gaps.
pub const farm_json = `
  {"household": {"people": 4},
  "crops": {"food": [
    {"food": "maize", "season": "harvest", "event": "produced", "amount": 720, "measure": "kg"},
    {"food": "maize", "season": "harvest", "event": "sold", "amount": 120, "measure": "kg"},
    {"food": "maize", "season": "harvest", "event": "eaten", "amount": 420, "measure": "kg"},
    {"food": "maize", "season": "lean", "event": "eaten", "amount": 180, "measure": "kg"}]},
  "animals": {
    "herds": [
      {"animal": "goat", "at_start": 8, "at_end": 8, "changes": [
        {"season": "harvest", "event": "born", "heads": 2},
        {"season": "lean", "event": "sold", "heads": 2}]},
      {"animal": "cow", "at_start": 1, "at_end": 1}],
    "food": [
      {"food": "milk", "season": "harvest", "event": "produced", "amount": 170, "measure": "kg"},
      {"food": "milk", "season": "harvest", "event": "eaten", "amount": 70, "measure": "kg"},
      {"food": "milk", "season": "harvest", "event": "sold", "amount": 100, "measure": "kg"}]},
  "work": {"cash_at_start": 1000,
    "earnings": [{"season": "lean", "kind": "farm_work", "cash": 6000}]},
  "purchases": {"cash_at_end": 2800,
    "food": [{"food": "maize", "season": "lean", "amount": 240, "measure": "kg"}],
    "expenses": [{"season": "lean", "kind": "household_goods", "cash": 4000},
                 {"season": "lean", "kind": "school", "cash": 3000}]}}
  `

// The same farm with 30 goats.
pub const big_herd_json =
  edited(edited(farm_json, "animals.herds.goat.at_start", "30"), "animals.herds.goat.at_end", "30")

pub const labourers_json = `
  {"household": {"people": 6}, "crops": {}, "animals": {},
  "work": {"cash_at_start": 12950,
    "earnings": [{"season": "lean", "kind": "farm_work", "cash": 55200}]},
  "purchases": {"cash_at_end": 30000, "food": [
    {"food": "maize", "season": "harvest", "amount": 647.5, "measure": "kg"},
    {"food": "maize", "season": "lean", "amount": 630, "measure": "kg"}]}}
  `

pub const dry_json = `
  {"yield_loss": {"maize": 50, "milk": 60}, "price_rise": {"maize": 50},
  "earnings_loss": {"farm_work": 50}, "animal_price_fall": {"goat": 20}}
  `

// The same drought, for a household that would do something about it.
pub const coping_json = `
  {"yield_loss": {"maize": 50, "milk": 60}, "price_rise": {"maize": 50},
  "earnings_loss": {"farm_work": 50}, "animal_price_fall": {"goat": 20},
  "spending_cut": {"household_goods": 50}, "sell_down_to": {"goat": 3}}
  `
