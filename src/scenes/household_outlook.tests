// POST /surveys/S/interviews/I/outlook, and the scenarios that both outlooks refuse.
import json
import server/scenarios
import /src/main { with_server }
import /src/samples
import /src/samples/dairy_valley { coping_json, dry_json, farm_json }
import ./helpers { column, goat_is_unexplained, hungry_dry_season, new_team, one_goat_short }

with scenarios

const bad_scenarios: List<(Text, Text)> = [
  (`{"yield_los": {}}`, "yield_los"),
  (`{"yield_loss": 10}`, "yield_loss"),
  (`{"yield_loss": {"rice": 10}}`, "yield_loss.rice"),
  (`{"yield_loss": {"Maize": 0}}`, "yield_loss.Maize"),
  (`{"yield_loss": {"maize": 101}}`, "yield_loss.maize"),
  (`{"yield_loss": {"maize": -1}}`, "yield_loss.maize"),
  (`{"yield_loss": {"maize": null}}`, "yield_loss.maize"),
  (`{"yield_loss": {"maize": "10"}}`, "yield_loss.maize"),
  (`{"yield_loss": {"maïs no. 2": 10}}`, "yield_loss.maïs no. 2"),
  (`{"yield_loss": {"maïs no. 2": 101}}`, "yield_loss.maïs no. 2"),
  (`{"received_loss": {"rice": 10}}`, "received_loss.rice"),
  (`{"received_loss": {"maize": 101}}`, "received_loss.maize"),
  (`{"price_rise": {"goat": 10}}`, "price_rise.goat"),
  (`{"price_rise": {"maize": 1001}}`, "price_rise.maize"),
  (`{"earnings_loss": {"school": 10}}`, "earnings_loss.school"),
  (`{"earnings_loss": {"trade": 101}}`, "earnings_loss.trade"),
  (`{"animal_price_fall": {"milk": 10}}`, "animal_price_fall.milk"),
  (`{"animal_price_fall": {"goat": 101}}`, "animal_price_fall.goat"),
  (`{"spending_cut": {"farm_work": 10}}`, "spending_cut.farm_work"),
  (`{"spending_cut": {"school": 101}}`, "spending_cut.school"),
  (`{"sell_down_to": {"maize": 1}}`, "sell_down_to.maize"),
  (`{"sell_down_to": {"goat": 1.5}}`, "sell_down_to.goat"),
  (`{"sell_down_to": {"goat": 10001}}`, "sell_down_to.goat"),
]

test "an analyst learns what the farm can cover, with each figure under its own name" {
  with_server(() => {
    crew = new_team("sue", dairy_valley.survey_json)
    path = crew.heard(samples.said(farm_json))
    expect crew.analyst.post("{path}/outlook", coping_json).body.trim()
      == `
        {"verdict":"adds_up","gaps":[],"people":4,"currency":"KES","seasons":[
        {"name":"harvest","food_short_before_kcal":0,"food_short_kcal":781200,"staple_kg":217.000,
        "staple_cost":6510.00,"income_lost":4200.00,"extra_food_cost":0.00,"cash_needed":10710.00,
        "from_spending":0.00,"from_savings":2800.00,"from_animals":7910.00,
        "animals_sold":{"goat":4},"deficit":0.00},
        {"name":"lean","food_short_before_kcal":0,"food_short_kcal":324000,"staple_kg":90.000,
        "staple_cost":5400.00,"income_lost":4000.00,"extra_food_cost":4800.00,"cash_needed":14200.00,
        "from_spending":2000.00,"from_savings":0.00,"from_animals":2090.00,
        "animals_sold":{"goat":1},"deficit":10110.00}],
        "year":{"name":"year","food_short_before_kcal":0,"food_short_kcal":1105200,"staple_kg":307.000,
        "staple_cost":11910.00,"income_lost":8200.00,"extra_food_cost":4800.00,"cash_needed":24910.00,
        "from_spending":2000.00,"from_savings":2800.00,"from_animals":10000.00,
        "animals_sold":{"goat":5},"deficit":10110.00}}
        `.lines()
        .join("")

    calm = crew.analyst.post("{path}/outlook", "\{\}")
    for period in ["seasons.0", "seasons.1", "year"] {
      figures = json.parse(calm.json_at(period))
      for figure in figures.root().entries() {
        match figure.name {
          "name" => {}
          "animals_sold" => expect figure.value.json() == "\{\}"
          else => expect figure.value.float() == 0
        }
      }
    }
  })
}

test "an outlook has the shortfall of the results, under the same shock" {
  with_server(() => {
    crew = new_team("sue", dairy_valley.survey_json)
    path = crew.heard(samples.said(farm_json))
    same = `{"yield_loss": {"maize": 50}, "price_rise": {"maize": 25, "milk": 25}}`
    found = crew.analyst.post("{path}/outlook", same)
    results = crew.analyst.get("{path}/results?harvest_loss=50&price_rise=25")
    expect found.json_at("seasons.0.cash_needed") == "6450.00"
    expect found.json_at("seasons.1.cash_needed") == "6900.00"
    for period in ["seasons.0", "seasons.1", "year"] {
      shortfall = json.parse(results.json_at("shortfall.{period}"))
      for figure in shortfall.root().entries() {
        expect found.json_at("{period}.{figure.name}") == figure.value.json()
      }
    }
  })
}

test "the results spare milk, and an outlook needn't" {
  with_server(() => {
    crew = new_team("sue", dairy_valley.survey_json)
    path = crew.heard(samples.said(farm_json))
    results = crew.analyst.get("{path}/results?harvest_loss=100")
    seasons = ["shortfall.seasons.0", "shortfall.seasons.1"]
    expect seasons.map(season => results.json_at("{season}.staple_kg")) == ["420.000", "180.000"]
    expect seasons.map(season => results.json_at("{season}.income_lost")) == ["2400.00", "0.00"]

    found = crew.analyst.post("{path}/outlook", `{"yield_loss": {"maize": 100, "milk": 100}}`)
    expect column(found, "staple_kg") == ["431.667", "180.000", "611.667"]
    expect column(found, "income_lost") == ["7400.00", "0.00", "7400.00"]
  })
}

test "an outlook has the gaps of the results, and changes nothing" {
  with_server(() => {
    crew = new_team("sue")
    path = crew.interviewed()
    _ = crew.interviewer.put("{path}/crops", hungry_dry_season())
    _ = crew.interviewer.put("{path}/animals", one_goat_short())
    _ = crew.interviewer.post("{path}/follow-ups", goat_is_unexplained)
    (answers, results) = (crew.analyst.get(path), crew.analyst.get("{path}/results"))
    expect results.int_at("gaps.size") == 2
    for member in [crew.supervisor, crew.interviewer, crew.analyst] {
      found = member.post("{path}/outlook", coping_json)
      for field in ["verdict", "gaps", "people", "currency"] {
        expect found.json_at(field) == results.json_at(field)
      }
    }

    expect crew.analyst.get(path).body == answers.body
    expect crew.analyst.get("{path}/results").body == results.body
  })
}

test "an outlook gives 404 or 409 where the results do, whatever the scenario" {
  with_server(() => {
    (crew, other) = (new_team("sue"), new_team("ann"))
    (path, unfinished) = (crew.interviewed(), crew.begin())
    for body in ["\{\}", `{"yield_loss": {"rice": 10}}`, `{"yield_los": {}}`] {
      for tried in [path, path.replace(crew.path, other.path)] {
        expect other.supervisor.post("{tried}/outlook", body).status() == 404
      }

      expect crew.analyst.post("{crew.path}/interviews/nobody/outlook", body).status() == 404
      refused = crew.analyst.post("{unfinished}/outlook", body)
      expect refused.status() == 409 and refused.text_at("error") == "unfinished"
    }
  })
}

test "an unknown field or name in a scenario, or a bad number, is refused by name" {
  with_server(() => {
    (crew, empty) = (new_team("sue"), new_team("ann"))
    for (analyst, path) in [
      (crew.analyst, crew.interviewed()),
      (crew.analyst, crew.path),
      (empty.analyst, empty.path),
    ] {
      for (body, field) in bad_scenarios {
        refused = analyst.post("{path}/outlook", body)
        expect refused.status() == 400 and refused.text_at("field") == field
      }

      misplaced = analyst.post("{path}/outlook?harvest_loss=50", dry_json)
      expect misplaced.status() == 400 and misplaced.text_at("field") == "harvest_loss"
    }
  })
}
