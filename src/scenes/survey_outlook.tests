// POST /surveys/S/outlook.
import json
import tasks
import server/scenarios { Reply }
import /src/answers { Answers }
import /src/main { with_server }
import /src/samples { edited }
import /src/samples/dairy_valley { big_herd_json, coping_json, farm_json, labourers_json }
import /src/samples/readme_valley { acquired_maize, farmers, growers }
import ./helpers { Team, column, new_team }

with scenarios

// Returns the paths of the farm, the big herd and the labourers.
fn Team.heard_all_three(self) -> List<Text> {
  [farm_json, big_herd_json, labourers_json].map(said => @heard(samples.said(said)))
}

fn counts(totals: Reply) -> List<Int> {
  ["households", "people", "unfinished"].map(field => totals.int_at(field))
}

// The `with_gaps` for these interviews' paths and verdicts.
fn Team.with_gaps(self, verdicts: [(Text, Text)]) -> Text {
  items = verdicts.sorted().map(((path, verdict)) => {
    json.object()
      .put("id", path.trim_prefix("{@path}/interviews/"))
      .put("verdict", verdict)
      .finish()
  })

  "[{items.join(",")}]"
}

test "a survey of one household has that household's outlook" {
  with_server(() => {
    crew = new_team("sue", dairy_valley.survey_json)
    own = crew.analyst.post("{crew.heard(samples.said(farm_json))}/outlook", coping_json)
    found = crew.totals(coping_json)
    expect counts(found) == [1, 4, 0] and found.text_at("currency") == "KES"
    figures = json.parse(own.json_at("year"))
    for figure in figures.root().entries() {
      expect column(found, figure.name) == column(own, figure.name)
    }

    expect column(found, "deficit") == ["0.00", "10110.00", "10110.00"]
    expect column(found, "households_in_deficit") == ["0", "1", "1"]
    expect column(found, "people_in_deficit") == ["0", "4", "4"]
  })
}

test "a survey's outlook adds up its households, and the big herd's goats don't help the others" {
  with_server(() => {
    crew = new_team("sue", dairy_valley.survey_json)
    _ = crew.heard_all_three()
    found = crew.totals(coping_json)
    expect counts(found) == [3, 14, 0]
    expect found.json_at("year.food_short_kcal") == "2210400"
    expect found.json_at("year.staple_kg") == "614.000"
    expect found.json_at("year.staple_cost") == "23820.00"
    expect found.json_at("year.income_lost") == "44000.00"
    expect found.json_at("year.extra_food_cost") == "28675.00"
    expect column(found, "cash_needed") == ["27895.00", "68600.00", "96495.00"]
    expect column(found, "from_spending") == ["0.00", "4000.00", "4000.00"]
    expect column(found, "from_savings") == ["5600.00", "30000.00", "35600.00"]
    expect column(found, "from_animals") == ["15820.00", "14290.00", "30110.00"]
    expect column(found, "animals_sold") == [`{"goat":8}`, `{"goat":8}`, `{"goat":16}`]
    expect column(found, "deficit") == ["6475.00", "20310.00", "26785.00"]
    expect column(found, "households_in_deficit") == ["1", "2", "2"]
    expect column(found, "people_in_deficit") == ["6", "10", "10"]
  })
}

test "a drought can take wages that are paid in food, in a household's outlook and the survey's" {
  with_server(() => {
    crew = new_team("sue", readme_valley.survey_json)
    food = [acquired_maize("harvest", 432), acquired_maize("lean", 420)]
    paid_in_maize =
      crew.heard(Answers { ..farmers([], []), work: answers.Work { cash_at_start: 0, food } })

    for path in [paid_in_maize, crew.path] {
      halved = `{"received_loss": {"maize": 50}, "price_rise": {"maize": 100}}`
      found = crew.analyst.post("{path}/outlook", halved)
      expect found.status() == 200
      expect column(found, "staple_kg") == ["215.667", "210.000", "425.667"]
      expect column(found, "deficit") == ["8626.68", "16800.00", "25426.68"]
      expect found.json_at("year.income_lost") == "0.00"

      others = `{"yield_loss": {"maize": 100}, "earnings_loss": {"farm_work": 100}}`
      expect crew.analyst.post("{path}/outlook", others).json_at("year.cash_needed") == "0.00"
    }

    grew = crew.heard(growers())
    spared = crew.analyst.post("{grew}/outlook", `{"received_loss": {"maize": 100}}`)
    expect spared.json_at("year.cash_needed") == "0.00"
  })
}

test "the year counts the households that are short in any season" {
  with_server(() => {
    crew = new_team("sue", dairy_valley.survey_json)
    _ = crew.heard_all_three()
    found = crew.totals(`{"price_rise": {"maize": 50}, "sell_down_to": {"goat": 8}}`)
    expect column(found, "deficit") == ["6475.00", "2000.00", "8475.00"]
    expect column(found, "households_in_deficit") == ["1", "1", "2"]
    expect column(found, "people_in_deficit") == ["6", "4", "10"]
    expect found.json_at("year.animals_sold") == `{"goat":1}`
  })
}

test "a season counts a household only if its deficit is above its allowance" {
  with_server(() => {
    crew = new_team("sue", readme_valley.survey_json)
    for (lean_kg, loss, deficits, households, people) in [
      (419, 0, "0.00 40.00", "0 0 0", "0 0 0"),
      (399, 0, "0.00 840.00", "0 0 0", "0 0 0"),
      (398, 0, "0.00 880.00", "0 1 1", "0 4 4"),
      (420, 5, "425.34 840.00", "0 0 0", "0 0 0"),
      (420, 6, "511.74 1008.00", "1 1 1", "4 4 4"),
    ] {
      path = crew.heard(growers(lean_kg))
      found =
        crew.totals(json.object().object("yield_loss", json.object().put("maize", loss)).finish())
      expect column(found, "deficit")[..2].join(" ") == deficits
      expect column(found, "households_in_deficit").join(" ") == households
      expect column(found, "people_in_deficit").join(" ") == people
      _ = crew.interviewer.delete(path)
    }
  })
}

test "an interview that's unfinished or removed adds nothing to a survey's outlook" {
  with_server(() => {
    crew = new_team("sue", dairy_valley.survey_json)
    labourers = crew.heard_all_three()[2]
    before = crew.totals(coping_json).body
    _ = crew.interviewer.put("{crew.begin()}/household", `{"people": 9}`)
    expect crew.totals(coping_json).body == before.replace(`"unfinished":0`, `"unfinished":1`)

    _ = crew.interviewer.delete(labourers)
    found = crew.totals(coping_json)
    expect counts(found) == [2, 8, 1] and found.json_at("year.cash_needed") == "49820.00"
    expect found.json_at("year.deficit") == "10110.00"
    expect found.int_at("year.households_in_deficit") == 1
    expect found.int_at("year.people_in_deficit") == 4
  })
}

test "a survey with no interviews has every season with zeros, whatever other surveys have" {
  with_server(() => {
    crew = new_team("sue", dairy_valley.survey_json)
    _ = crew.heard_all_three()
    second = crew.supervisor.post("/surveys", dairy_valley.survey_json).text_at("id")
    zeros = `
      "food_short_before_kcal":0,"food_short_kcal":0,"staple_kg":0.000,"staple_cost":0.00,
      "income_lost":0.00,"extra_food_cost":0.00,"cash_needed":0.00,"from_spending":0.00,
      "from_savings":0.00,"from_animals":0.00,"animals_sold":{},"deficit":0.00,
      "households_in_deficit":0,"people_in_deficit":0
      `
    wanted = `
      {"verdict":"adds_up","with_gaps":[],"currency":"KES","households":0,"people":0,"unfinished":0,
      "seasons":[{"name":"harvest",ZEROS},{"name":"lean",ZEROS}],"year":{"name":"year",ZEROS}}
      `
    found = crew.supervisor.post("/surveys/{second}/outlook", coping_json)
    expect found.status() == 200
    expect found.body.trim() == wanted.replace("ZEROS", zeros).lines().join("")
  })
}

test "a survey's outlook points to each household with gaps, until it's mended or removed" {
  with_server(() => {
    crew = new_team("sue", readme_valley.survey_json)
    no_wages = `{"earnings_loss": {"farm_work": 100}}`
    _ = crew.heard(samples.said(labourers_json))
    forgetful =
      crew.heard(samples.said(edited(labourers_json, "work.earnings.farm_work.cash", "null")))
    overspent = crew.heard(growers())
    fees = `{"cash_at_end": 0, "expenses": [{"season": "lean", "kind": "school", "cash": 9000}]}`
    asked = crew.interviewer.put("{overspent}/purchases", fees)
    _ = crew.interviewer.put("{crew.begin()}/household", `{"people": 9}`)

    found = crew.totals(no_wages)
    expect counts(found) == [3, 16, 1] and found.json_at("year.deficit") == "25200.00"
    expect found.int_at("year.people_in_deficit") == 6
    expect found.text_at("verdict") == "incomplete"
    expect found.json_at("with_gaps")
      == crew.with_gaps([(forgetful, "incomplete"), (overspent, "has_gaps")])
    expect crew.supervisor.post("{crew.path}/outlook", no_wages).body == found.body

    _ = crew.interviewer.put("{forgetful}/work", json.parse(labourers_json).at("work").json())
    mended = crew.totals(no_wages)
    expect mended.text_at("verdict") == "has_gaps"
    expect mended.json_at("with_gaps") == crew.with_gaps([(overspent, "has_gaps")])
    expect crew.follow_up(overspent, asked, "unexplained").status() == 200
    expect crew.totals(no_wages).body == mended.body

    _ = crew.interviewer.delete(overspent)
    removed = crew.totals(no_wages)
    expect removed.text_at("verdict") == "adds_up" and removed.json_at("with_gaps") == "[]"
  })
}

test "a survey's outlook is for its whole team and nobody else, and changes nothing" {
  with_server(() => {
    (crew, other) = (new_team("sue", dairy_valley.survey_json), new_team("ann"))
    paths = crew.heard_all_three()
    before = paths.map(path => crew.analyst.get(path).body)
    for member in [crew.supervisor, crew.interviewer] {
      expect member.post("{crew.path}/outlook", coping_json).body == crew.totals(coping_json).body
    }

    expect paths.map(path => crew.analyst.get(path).body) == before
    for body in [coping_json, `{"yield_loss": {"rice": 10}}`, `{"yield_los": {}}`] {
      for query in ["", "?harvest_loss=50"] {
        expect other.supervisor.post("{crew.path}/outlook{query}", body).status() == 404
      }
    }
  })
}

test "a survey's outlook is of one moment, and follows corrections that are made at the same time" {
  with_server(() => {
    crew = new_team("sue", dairy_valley.survey_json)
    labourers = crew.heard_all_three()[2]
    half_pay = `{"cash_at_start": 12950, "earnings": [{"season": "lean", "kind": "farm_work", "cash": 27600}]}`
    dearer_milk = edited(dairy_valley.survey_json, "foods.milk.price_per_kg", "[100, 100]")
    replies = simulate(only: [], () => tasks.map_index(3, at => match at {
      0 => crew.interviewer.put("{labourers}/work", half_pay)
      1 => crew.totals(coping_json)
      else => crew.supervisor.put(crew.path, dearer_milk)
    }))

    // The labourers lose 13,800 less in wages, and each farm 3,000 more on its milk.
    expect replies[1].json_at("year.income_lost") is "44000.00" | "30200.00" | "50000.00"
      | "36200.00"
    expect crew.totals(coping_json).json_at("year.income_lost") == "36200.00"
  })
}
