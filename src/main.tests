// These tests run the real server on a simulated network, disk and clock.
import json
import tasks
import server/access_test { Customer }
import server/request_search
import server/scenarios { Reply, TestClient, power_loss, start }
import server/two_worlds
import ./answers { Answers }
import ./samples {
  animals_json, big_herd_json, coping_json, crops_json, dairy_valley_json, dry_json, farm_json,
  labourers_json, readme_valley_json, sections, valley_json,
}
import ./scenes/helpers {
  Team, column, goat_is_unexplained, hungry_dry_season, new_team, one_goat_short, sign_up,
}

with scenarios

pub fn with_server(scene: fn()) { scenarios.run(main, scene) }

pub fn with_settings(given: [Str], autostart: Bool = true, scene: fn()) {
  scenarios.run(main, autostart, settings: given, scene)
}

test "an analyst learns what the farm can cover, with each figure under its own name" {
  with_server(() => {
    crew = new_team("sue", dairy_valley_json)
    path = crew.heard(samples.said(farm_json))
    expect crew.analyst.post("{path}/outlook", coping_json).body.trim()
      == `
        {"verdict":"adds_up","gaps":[],"people":4,"currency":"KES","seasons":[
        {"name":"harvest","food_short_before_kcal":0,"food_short_kcal":781200,"staple_kg":217.000,
        "staple_cost":6510.00,"income_lost":4200.00,"extra_food_cost":0.00,"cash_needed":10710.00,
        "from_spending":0.00,"from_savings":2800.00,"from_animals":7910.00,
        "animals_sold":{"goat":4},"deficit":0.00},
        {"name":"lean","food_short_before_kcal":0,"food_short_kcal":324000,"staple_kg":90.000,
        "staple_cost":5400.00,"income_lost":4000.00,"extra_food_cost":4800.00,"cash_needed":14200.00,
        "from_spending":2000.00,"from_savings":0.00,"from_animals":2090.00,
        "animals_sold":{"goat":1},"deficit":10110.00}],
        "year":{"name":"year","food_short_before_kcal":0,"food_short_kcal":1105200,"staple_kg":307.000,
        "staple_cost":11910.00,"income_lost":8200.00,"extra_food_cost":4800.00,"cash_needed":24910.00,
        "from_spending":2000.00,"from_savings":2800.00,"from_animals":10000.00,
        "animals_sold":{"goat":5},"deficit":10110.00}}
        `.lines()
        .join("")

    calm = crew.analyst.post("{path}/outlook", "\{\}")
    for period in ["seasons.0", "seasons.1", "year"] {
      figures = json.parse(calm.json_at(period))
      for figure in figures.root().entries() {
        match figure.name {
          "name" => {}
          "animals_sold" => expect figure.value.json() == "\{\}"
          else => expect figure.value.float() == 0
        }
      }
    }
  })
}

test "an outlook has the shortfall of the results, under the same shock" {
  with_server(() => {
    crew = new_team("sue", dairy_valley_json)
    path = crew.heard(samples.said(farm_json))
    same = `{"yield_loss": {"maize": 50}, "price_rise": {"maize": 25, "milk": 25}}`
    found = crew.analyst.post("{path}/outlook", same)
    results = crew.analyst.get("{path}/results?harvest_loss=50&price_rise=25")
    expect found.json_at("seasons.0.cash_needed") == "6450.00"
    expect found.json_at("seasons.1.cash_needed") == "6900.00"
    for period in ["seasons.0", "seasons.1", "year"] {
      shortfall = json.parse(results.json_at("shortfall.{period}"))
      for figure in shortfall.root().entries() {
        expect found.json_at("{period}.{figure.name}") == figure.value.json()
      }
    }
  })
}

test "the results spare milk, and an outlook needn't" {
  with_server(() => {
    crew = new_team("sue", dairy_valley_json)
    path = crew.heard(samples.said(farm_json))
    results = crew.analyst.get("{path}/results?harvest_loss=100")
    seasons = ["shortfall.seasons.0", "shortfall.seasons.1"]
    expect seasons.map(season => results.json_at("{season}.staple_kg")) == ["420.000", "180.000"]
    expect seasons.map(season => results.json_at("{season}.income_lost")) == ["2400.00", "0.00"]

    found = crew.analyst.post("{path}/outlook", `{"yield_loss": {"maize": 100, "milk": 100}}`)
    expect column(found, "staple_kg") == ["431.667", "180.000", "611.667"]
    expect column(found, "income_lost") == ["7400.00", "0.00", "7400.00"]
  })
}

test "an outlook has the gaps of the results, and changes nothing" {
  with_server(() => {
    crew = new_team("sue")
    path = crew.interviewed()
    _ = crew.interviewer.put("{path}/crops", hungry_dry_season())
    _ = crew.interviewer.put("{path}/animals", one_goat_short())
    _ = crew.interviewer.post("{path}/follow-ups", goat_is_unexplained)
    (answers, results) = (crew.analyst.get(path), crew.analyst.get("{path}/results"))
    expect results.int_at("gaps.size") == 2
    for member in [crew.supervisor, crew.interviewer, crew.analyst] {
      found = member.post("{path}/outlook", coping_json)
      for field in ["verdict", "gaps", "people", "currency"] {
        expect found.json_at(field) == results.json_at(field)
      }
    }

    expect crew.analyst.get(path).body == answers.body
    expect crew.analyst.get("{path}/results").body == results.body
  })
}

test "an outlook gives 404 or 409 where the results do, whatever the scenario" {
  with_server(() => {
    (crew, other) = (new_team("sue"), new_team("ann"))
    (path, unfinished) = (crew.interviewed(), crew.begin())
    for body in ["\{\}", `{"yield_loss": {"rice": 10}}`, `{"yield_los": {}}`] {
      for tried in [path, path.replace(crew.path, other.path)] {
        expect other.supervisor.post("{tried}/outlook", body).status() == 404
      }

      expect crew.analyst.post("{crew.path}/interviews/nobody/outlook", body).status() == 404
      refused = crew.analyst.post("{unfinished}/outlook", body)
      expect refused.status() == 409 and refused.text_at("error") == "unfinished"
    }
  })
}

const bad_scenarios: List<(Text, Text)> = [
  (`{"yield_los": {}}`, "yield_los"),
  (`{"yield_loss": 10}`, "yield_loss"),
  (`{"yield_loss": {"rice": 10}}`, "yield_loss.rice"),
  (`{"yield_loss": {"Maize": 0}}`, "yield_loss.Maize"),
  (`{"yield_loss": {"maize": 101}}`, "yield_loss.maize"),
  (`{"yield_loss": {"maize": -1}}`, "yield_loss.maize"),
  (`{"yield_loss": {"maize": null}}`, "yield_loss.maize"),
  (`{"yield_loss": {"maize": "10"}}`, "yield_loss.maize"),
  (`{"yield_loss": {"maïs no. 2": 10}}`, "yield_loss.maïs no. 2"),
  (`{"yield_loss": {"maïs no. 2": 101}}`, "yield_loss.maïs no. 2"),
  (`{"received_loss": {"rice": 10}}`, "received_loss.rice"),
  (`{"received_loss": {"maize": 101}}`, "received_loss.maize"),
  (`{"price_rise": {"goat": 10}}`, "price_rise.goat"),
  (`{"price_rise": {"maize": 1001}}`, "price_rise.maize"),
  (`{"earnings_loss": {"school": 10}}`, "earnings_loss.school"),
  (`{"earnings_loss": {"trade": 101}}`, "earnings_loss.trade"),
  (`{"animal_price_fall": {"milk": 10}}`, "animal_price_fall.milk"),
  (`{"animal_price_fall": {"goat": 101}}`, "animal_price_fall.goat"),
  (`{"spending_cut": {"farm_work": 10}}`, "spending_cut.farm_work"),
  (`{"spending_cut": {"school": 101}}`, "spending_cut.school"),
  (`{"sell_down_to": {"maize": 1}}`, "sell_down_to.maize"),
  (`{"sell_down_to": {"goat": 1.5}}`, "sell_down_to.goat"),
  (`{"sell_down_to": {"goat": 10001}}`, "sell_down_to.goat"),
]

test "an unknown field or name in a scenario, or a bad number, is refused by name" {
  with_server(() => {
    (crew, empty) = (new_team("sue"), new_team("ann"))
    for (analyst, path) in [
      (crew.analyst, crew.interviewed()),
      (crew.analyst, crew.path),
      (empty.analyst, empty.path),
    ] {
      for (body, field) in bad_scenarios {
        refused = analyst.post("{path}/outlook", body)
        expect refused.status() == 400 and refused.text_at("field") == field
      }

      misplaced = analyst.post("{path}/outlook?harvest_loss=50", dry_json)
      expect misplaced.status() == 400 and misplaced.text_at("field") == "harvest_loss"
    }
  })
}

// Returns the paths of the farm, the big herd and the labourers.
fn Team.heard_all_three(self) -> List<Text> {
  [farm_json, big_herd_json, labourers_json].map(said => @heard(samples.said(said)))
}

fn counts(totals: Reply) -> List<Int> {
  ["households", "people", "unfinished"].map(field => totals.int_at(field))
}

test "a survey of one household has that household's outlook" {
  with_server(() => {
    crew = new_team("sue", dairy_valley_json)
    own = crew.analyst.post("{crew.heard(samples.said(farm_json))}/outlook", coping_json)
    found = crew.totals(coping_json)
    expect counts(found) == [1, 4, 0] and found.text_at("currency") == "KES"
    figures = json.parse(own.json_at("year"))
    for figure in figures.root().entries() {
      expect column(found, figure.name) == column(own, figure.name)
    }

    expect column(found, "deficit") == ["0.00", "10110.00", "10110.00"]
    expect column(found, "households_in_deficit") == ["0", "1", "1"]
    expect column(found, "people_in_deficit") == ["0", "4", "4"]
  })
}

test "a survey's outlook adds up its households, and the big herd's goats don't help the others" {
  with_server(() => {
    crew = new_team("sue", dairy_valley_json)
    _ = crew.heard_all_three()
    found = crew.totals(coping_json)
    expect counts(found) == [3, 14, 0]
    expect found.json_at("year.food_short_kcal") == "2210400"
    expect found.json_at("year.staple_kg") == "614.000"
    expect found.json_at("year.staple_cost") == "23820.00"
    expect found.json_at("year.income_lost") == "44000.00"
    expect found.json_at("year.extra_food_cost") == "28675.00"
    expect column(found, "cash_needed") == ["27895.00", "68600.00", "96495.00"]
    expect column(found, "from_spending") == ["0.00", "4000.00", "4000.00"]
    expect column(found, "from_savings") == ["5600.00", "30000.00", "35600.00"]
    expect column(found, "from_animals") == ["15820.00", "14290.00", "30110.00"]
    expect column(found, "animals_sold") == [`{"goat":8}`, `{"goat":8}`, `{"goat":16}`]
    expect column(found, "deficit") == ["6475.00", "20310.00", "26785.00"]
    expect column(found, "households_in_deficit") == ["1", "2", "2"]
    expect column(found, "people_in_deficit") == ["6", "10", "10"]
  })
}

test "a drought can take wages that are paid in food, in a household's outlook and the survey's" {
  with_server(() => {
    crew = new_team("sue", readme_valley_json)
    food = [samples.bought_maize("harvest", 432), samples.bought_maize("lean", 420)]
    paid_in_maize = crew.heard(Answers {
      ..samples.farmers([], []),
      work: answers.Work { cash_at_start: 0, food },
    })

    for path in [paid_in_maize, crew.path] {
      halved = `{"received_loss": {"maize": 50}, "price_rise": {"maize": 100}}`
      found = crew.analyst.post("{path}/outlook", halved)
      expect found.status() == 200
      expect column(found, "staple_kg") == ["215.667", "210.000", "425.667"]
      expect column(found, "deficit") == ["8626.68", "16800.00", "25426.68"]
      expect found.json_at("year.income_lost") == "0.00"

      others = `{"yield_loss": {"maize": 100}, "earnings_loss": {"farm_work": 100}}`
      expect crew.analyst.post("{path}/outlook", others).json_at("year.cash_needed") == "0.00"
    }

    growers = crew.heard(samples.growers())
    spared = crew.analyst.post("{growers}/outlook", `{"received_loss": {"maize": 100}}`)
    expect spared.json_at("year.cash_needed") == "0.00"
  })
}

test "the year counts the households that are short in any season" {
  with_server(() => {
    crew = new_team("sue", dairy_valley_json)
    _ = crew.heard_all_three()
    found = crew.totals(`{"price_rise": {"maize": 50}, "sell_down_to": {"goat": 8}}`)
    expect column(found, "deficit") == ["6475.00", "2000.00", "8475.00"]
    expect column(found, "households_in_deficit") == ["1", "1", "2"]
    expect column(found, "people_in_deficit") == ["6", "4", "10"]
    expect found.json_at("year.animals_sold") == `{"goat":1}`
  })
}

test "a season counts a household only if its deficit is above its allowance" {
  with_server(() => {
    crew = new_team("sue", readme_valley_json)
    for (lean_kg, loss, deficits, households, people) in [
      (419, 0, "0.00 40.00", "0 0 0", "0 0 0"),
      (399, 0, "0.00 840.00", "0 0 0", "0 0 0"),
      (398, 0, "0.00 880.00", "0 1 1", "0 4 4"),
      (420, 5, "425.34 840.00", "0 0 0", "0 0 0"),
      (420, 6, "511.74 1008.00", "1 1 1", "4 4 4"),
    ] {
      path = crew.heard(samples.growers(lean_kg))
      found =
        crew.totals(json.object().object("yield_loss", json.object().put("maize", loss)).finish())
      expect column(found, "deficit")[..2].join(" ") == deficits
      expect column(found, "households_in_deficit").join(" ") == households
      expect column(found, "people_in_deficit").join(" ") == people
      _ = crew.interviewer.delete(path)
    }
  })
}

test "an interview that's unfinished or removed adds nothing to a survey's outlook" {
  with_server(() => {
    crew = new_team("sue", dairy_valley_json)
    labourers = crew.heard_all_three()[2]
    before = crew.totals(coping_json).body
    _ = crew.interviewer.put("{crew.begin()}/household", `{"people": 9}`)
    expect crew.totals(coping_json).body == before.replace(`"unfinished":0`, `"unfinished":1`)

    _ = crew.interviewer.delete(labourers)
    found = crew.totals(coping_json)
    expect counts(found) == [2, 8, 1] and found.json_at("year.cash_needed") == "49820.00"
    expect found.json_at("year.deficit") == "10110.00"
    expect found.int_at("year.households_in_deficit") == 1
    expect found.int_at("year.people_in_deficit") == 4
  })
}

test "a survey with no interviews has every season with zeros, whatever other surveys have" {
  with_server(() => {
    crew = new_team("sue", dairy_valley_json)
    _ = crew.heard_all_three()
    second = crew.supervisor.post("/surveys", dairy_valley_json).text_at("id")
    zeros = `
      "food_short_before_kcal":0,"food_short_kcal":0,"staple_kg":0.000,"staple_cost":0.00,
      "income_lost":0.00,"extra_food_cost":0.00,"cash_needed":0.00,"from_spending":0.00,
      "from_savings":0.00,"from_animals":0.00,"animals_sold":{},"deficit":0.00,
      "households_in_deficit":0,"people_in_deficit":0
      `
    wanted = `
      {"verdict":"adds_up","with_gaps":[],"currency":"KES","households":0,"people":0,"unfinished":0,
      "seasons":[{"name":"harvest",ZEROS},{"name":"lean",ZEROS}],"year":{"name":"year",ZEROS}}
      `
    found = crew.supervisor.post("/surveys/{second}/outlook", coping_json)
    expect found.status() == 200
    expect found.body.trim() == wanted.replace("ZEROS", zeros).lines().join("")
  })
}

// The `with_gaps` for these interviews' paths and verdicts.
fn Team.with_gaps(self, verdicts: [(Text, Text)]) -> Text {
  items = verdicts.sorted().map(((path, verdict)) => {
    json.object()
      .put("id", path.trim_prefix("{@path}/interviews/"))
      .put("verdict", verdict)
      .finish()
  })

  "[{items.join(",")}]"
}

test "a survey's outlook points to each household with gaps, until it's mended or removed" {
  with_server(() => {
    crew = new_team("sue", readme_valley_json)
    no_wages = `{"earnings_loss": {"farm_work": 100}}`
    _ = crew.heard(samples.said(labourers_json))
    forgetful = crew.heard(samples.said(labourers_json.replace("55200", "null")))
    overspent = crew.heard(samples.growers())
    fees = `{"cash_at_end": 0, "expenses": [{"season": "lean", "kind": "school", "cash": 9000}]}`
    asked = crew.interviewer.put("{overspent}/purchases", fees)
    _ = crew.interviewer.put("{crew.begin()}/household", `{"people": 9}`)

    found = crew.totals(no_wages)
    expect counts(found) == [3, 16, 1] and found.json_at("year.deficit") == "25200.00"
    expect found.int_at("year.people_in_deficit") == 6
    expect found.text_at("verdict") == "incomplete"
    expect found.json_at("with_gaps")
      == crew.with_gaps([(forgetful, "incomplete"), (overspent, "has_gaps")])
    expect crew.supervisor.post("{crew.path}/outlook", no_wages).body == found.body

    _ = crew.interviewer.put("{forgetful}/work", json.parse(labourers_json).at("work").json())
    mended = crew.totals(no_wages)
    expect mended.text_at("verdict") == "has_gaps"
    expect mended.json_at("with_gaps") == crew.with_gaps([(overspent, "has_gaps")])
    expect crew.follow_up(overspent, asked, "unexplained").status() == 200
    expect crew.totals(no_wages).body == mended.body

    _ = crew.interviewer.delete(overspent)
    removed = crew.totals(no_wages)
    expect removed.text_at("verdict") == "adds_up" and removed.json_at("with_gaps") == "[]"
  })
}

test "a survey's outlook is for its whole team and nobody else, and changes nothing" {
  with_server(() => {
    (crew, other) = (new_team("sue", dairy_valley_json), new_team("ann"))
    paths = crew.heard_all_three()
    before = paths.map(path => crew.analyst.get(path).body)
    for member in [crew.supervisor, crew.interviewer] {
      expect member.post("{crew.path}/outlook", coping_json).body == crew.totals(coping_json).body
    }

    expect paths.map(path => crew.analyst.get(path).body) == before
    for body in [coping_json, `{"yield_loss": {"rice": 10}}`, `{"yield_los": {}}`] {
      for query in ["", "?harvest_loss=50"] {
        expect other.supervisor.post("{crew.path}/outlook{query}", body).status() == 404
      }
    }
  })
}

test "a survey's outlook is of one moment, and follows corrections that are made at the same time" {
  with_server(() => {
    crew = new_team("sue", dairy_valley_json)
    labourers = crew.heard_all_three()[2]
    half_pay = `{"cash_at_start": 12950, "earnings": [{"season": "lean", "kind": "farm_work", "cash": 27600}]}`
    replies = simulate(only: [], () => tasks.map_index(3, at => match at {
      0 => crew.interviewer.put("{labourers}/work", half_pay)
      1 => crew.totals(coping_json)
      else => crew.supervisor.put(crew.path, dairy_valley_json.replace("[50, 50]", "[100, 100]"))
    }))

    // The labourers lose 13,800 less in wages, and each farm 3,000 more on its milk.
    expect replies[1].json_at("year.income_lost") is "44000.00" | "30200.00" | "50000.00"
      | "36200.00"
    expect crew.totals(coping_json).json_at("year.income_lost") == "36200.00"
  })
}

test "another survey's team can't read an interview, by either survey's path" {
  with_server(() => {
    (crew, other) = (new_team("sue"), new_team("ann"))
    path = crew.interviewed()
    for tried in [path, path.replace(crew.path, other.path)] {
      expect other.supervisor.get(tried).status() == 404
      expect other.supervisor.get("{tried}/results").status() == 404
    }
  })
}

// Each interview in the list, as `reader` gets them 7 to a page.
fn Team.listed(self, reader: TestClient) -> List<Listed> {
  var items = List<Listed>(), from = ""
  loop {
    page = json.decode<ListedPage>(reader.get("{@path}/interviews?limit=7&from={from}").body)
    items.append(page.items)
    from = page.next else return items
  }
}

data Listed { id: Text, interviewer_id: Text?? }  // A null would be some(none).
data ListedPage is json.Json { items: List<Listed>, next: Text? }

test "an analyst isn't told who did an interview, or when" {
  with_server(() => {
    crew = new_team("sue")
    interviewer_id = crew.appoint("sue-interviewer", "interviewer").replace("{crew.path}/team/", "")
    begun = List.filled_by(30, _ => crew.begin().replace("{crew.path}/interviews/", ""))
    listed = crew.listed(crew.analyst)
    expect listed.all(item => item.interviewer_id is none)

    // The ids alone give the order, and they don't start with a clock or a counter.
    ids = listed.map(item => item.id)
    expect ids == begun.sorted() and ids != begun and ids != begun.reversed()
    expect Set.of(ids.map(id => Text(id[..8]))).size == 30

    for reader in [crew.supervisor, crew.interviewer] {
      expect crew.listed(reader)
        == ids.map(id => Listed { id, interviewer_id: some(interviewer_id) })
    }

    path = crew.interviewed()
    for read in [path, "{path}/results"] {
      expect not crew.analyst.get(read).contains(interviewer_id)
    }

    expect not crew.analyst.post("{path}/outlook", dry_json).contains(interviewer_id)
  })
}

// The next test tries each word of its scene in each input, so its survey has as few as it can.
const tiny_survey = `
  {"title": "a", "currency": "a", "staple": "a", "seasons": [{"name": "a", "days": 365}],
  "foods": [{"name": "a", "kcal_per_kg": 500, "price_per_kg": [1]}]}
  `

test "nobody outside a survey's team can tell that a household was interviewed" {
  set_time_limit(5m)
  two_worlds.run(with_server, worlds => {
    (sue, ann) = (sign_up("sue"), sign_up("ann"))
    surveys =
      [sue, ann].map(owner => "/surveys/{owner.post("/surveys", tiny_survey).text_at("id")}")
    secret =
      worlds.secretly(owner: sue, outsiders: [ann], () => sue.post("{surveys[0]}/interviews", ""))
    sue_id = sue.get("{surveys[0]}/team").text_at("items.0.id")
    for survey in surveys {
      path = "{survey}/interviews/{secret.text_at("id")}"
      _ = ann.put("{path}/household", `{"people": 1}`)
      _ = ann.post("{path}/follow-ups", goat_is_unexplained)
      _ = ann.post("{path}/outlook", `{"yield_loss": {"a": 1}}`)
      _ = ann.post("{survey}/outlook", `{"yield_loss": {"a": 1}}`)
      _ = ann.put(survey, tiny_survey)
      _ = ann.post("{survey}/interviews", "")
      _ = ann.delete("{survey}/team/{sue_id}")
      worlds.also_get([path, "{path}/results"])
    }
  })
}

test "an answer that names the household, or has part of an animal, is refused and isn't saved" {
  with_server(() => {
    crew = new_team("sue")
    path = crew.interviewed()
    before = crew.analyst.get(path).body
    for (name, body) in [
      ("household", Text(`{"people": 4, "name": "Otieno"}`)),
      ("crops", crops_json.replace("dry", "Otieno")),
      ("animals", animals_json.replace(`"heads": 2`, `"heads": 1.5`)),
    ] {
      expect crew.interviewer.put("{path}/{name}", body).status() == 400
    }

    expect crew.analyst.get(path).body == before
  })
}

// This runs many times, with a crash, a power loss or a disk fault at each write in turn.
test "whatever fails, no acknowledged section is lost, even if they're all sent at once" {
  with_server(() => {
    crew = new_team("sue")
    path = crew.begin()
    replies = simulate(() => tasks.map_index(sections.size, at => {
      sender = if at % 2 == 0 { crew.interviewer } else { crew.supervisor }
      sender.put("{path}/{sections[at].0}", sections[at].1)
    }))

    unanswered = crew.analyst.get("{crew.path}/interviews").json_at("items.0.unanswered")
    for at, reply in replies {
      if reply.end is :status(200) { expect not unanswered.contains(sections[at].0) }
    }
  })
}

test "whatever fails, an acknowledged correction or follow-up is kept, and none is half saved" {
  with_server(() => {
    crew = new_team("sue")
    path = crew.interviewed()
    _ = crew.interviewer.put("{path}/animals", one_goat_short())
    crops = crew.analyst.get(path).json_at("answers.crops")
    replies = simulate(() => tasks.map_index(2, at => match at {
      0 => crew.supervisor.put("{path}/crops", crops_json.replace("harvest", "lean"))
      else => crew.interviewer.post("{path}/follow-ups", goat_is_unexplained)
    }))

    power_loss()
    start([])
    saved = crew.analyst.get(path).json_at("answers.crops")
    expect saved == crops.replace("harvest", "lean")
      or (saved == crops and replies[0].end is not :status(200))
    if replies[1].end is :status(200) {
      expect crew.analyst.get("{path}/results").body
        .contains(`"id":"herd:goat:unaccounted:1","status":"unexplained"`)
    }
  })
}

// The next two tests find each route by themselves. If they can't make one work, send it a request
// here.
fn set_up_customer(name: Str) -> Customer {
  (crew, spare) = (new_team(name), sign_up("{name}-spare"))
  seat = crew.appoint("{name}-spare", "supervisor")
  _ = crew.supervisor.put(crew.path, valley_json.replace("Valley", "{name} hills"))
  path = crew.interviewed()
  _ = crew.analyst.post("{path}/outlook", coping_json)
  _ = crew.totals(coping_json)
  _ = crew.interviewer.put("{path}/animals", one_goat_short())
  _ = crew.interviewer.post("{path}/follow-ups", goat_is_unexplained)
  _ = crew.follow_up(path, crew.interviewer.put("{path}/crops", hungry_dry_season()), "confirmed")
  for (section, body) in [("crops", crops_json), ("animals", animals_json)] {
    sales = body.replace(`"eaten"`, `"sold"`).replace(`"sold"`, `"sold", "cash": 4500`)
    _ = crew.interviewer.put("{path}/{section}", sales)
  }

  Customer {
    people: [crew.supervisor, crew.interviewer, crew.analyst],
    refused: [
      (crew.interviewer, "POST DELETE /surveys/:survey_id/team/*"),
      (
        crew.analyst,
        "POST PUT DELETE /surveys/:survey_id/* except /surveys/:survey_id/outlook /surveys/:survey_id/interviews/:id/outlook",
      ),
    ],
    leavers: [(spare, crew.supervisor.new_request("DELETE", seat, ""))],
  }
}

test "each route keeps surveys apart" {
  set_time_limit(5m)

  // An account belongs to no one survey, so any supervisor may add it to their team by its name.
  access_test.run(with_server, set_up_customer, [
    :shared_input("POST /surveys/:survey_id/team", "name"),
  ])
}

test "no sequence of requests breaks a rule" (seed: request_search.Seed) {
  request_search.run(with_server, seed, set_up_customer)
}
