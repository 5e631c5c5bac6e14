// These tests run the real server on a simulated network, disk and clock.
import json
import tasks
import server/access_test { Customer }
import server/request_search
import server/scenarios { TestClient, power_loss, start }
import server/two_worlds
import ./samples { animals_json, coping_json, crops_json, dry_json, sections, valley_json }
import ./scenes/helpers {
  Team, goat_is_unexplained, hungry_dry_season, new_team, one_goat_short, sign_up,
}

with scenarios

pub fn with_server(scene: fn()) { scenarios.run(main, scene) }

pub fn with_settings(given: [Str], autostart: Bool = true, scene: fn()) {
  scenarios.run(main, autostart, settings: given, scene)
}

test "another survey's team can't read an interview, by either survey's path" {
  with_server(() => {
    (crew, other) = (new_team("sue"), new_team("ann"))
    path = crew.interviewed()
    for tried in [path, path.replace(crew.path, other.path)] {
      expect other.supervisor.get(tried).status() == 404
      expect other.supervisor.get("{tried}/results").status() == 404
    }
  })
}

// Each interview in the list, as `reader` gets them 7 to a page.
fn Team.listed(self, reader: TestClient) -> List<Listed> {
  var items = List<Listed>(), from = ""
  loop {
    page = json.decode<ListedPage>(reader.get("{@path}/interviews?limit=7&from={from}").body)
    items.append(page.items)
    from = page.next else return items
  }
}

data Listed { id: Text, interviewer_id: Text?? }  // A null would be some(none).
data ListedPage is json.Json { items: List<Listed>, next: Text? }

test "an analyst isn't told who did an interview, or when" {
  with_server(() => {
    crew = new_team("sue")
    interviewer_id = crew.appoint("sue-interviewer", "interviewer").replace("{crew.path}/team/", "")
    begun = List.filled_by(30, _ => crew.begin().replace("{crew.path}/interviews/", ""))
    listed = crew.listed(crew.analyst)
    expect listed.all(item => item.interviewer_id is none)

    // The ids alone give the order, and they don't start with a clock or a counter.
    ids = listed.map(item => item.id)
    expect ids == begun.sorted() and ids != begun and ids != begun.reversed()
    expect Set.of(ids.map(id => Text(id[..8]))).size == 30

    for reader in [crew.supervisor, crew.interviewer] {
      expect crew.listed(reader)
        == ids.map(id => Listed { id, interviewer_id: some(interviewer_id) })
    }

    path = crew.interviewed()
    for read in [path, "{path}/results"] {
      expect not crew.analyst.get(read).contains(interviewer_id)
    }

    expect not crew.analyst.post("{path}/outlook", dry_json).contains(interviewer_id)
  })
}

// The next test tries each word of its scene in each input, so its survey has as few as it can.
const tiny_survey = `
  {"title": "a", "currency": "a", "staple": "a", "seasons": [{"name": "a", "days": 365}],
  "foods": [{"name": "a", "kcal_per_kg": 500, "price_per_kg": [1]}]}
  `

test "nobody outside a survey's team can tell that a household was interviewed" {
  set_time_limit(5m)
  two_worlds.run(with_server, worlds => {
    (sue, ann) = (sign_up("sue"), sign_up("ann"))
    surveys =
      [sue, ann].map(owner => "/surveys/{owner.post("/surveys", tiny_survey).text_at("id")}")
    secret =
      worlds.secretly(owner: sue, outsiders: [ann], () => sue.post("{surveys[0]}/interviews", ""))
    sue_id = sue.get("{surveys[0]}/team").text_at("items.0.id")
    for survey in surveys {
      path = "{survey}/interviews/{secret.text_at("id")}"
      _ = ann.put("{path}/household", `{"people": 1}`)
      _ = ann.post("{path}/follow-ups", goat_is_unexplained)
      _ = ann.post("{path}/outlook", `{"yield_loss": {"a": 1}}`)
      _ = ann.post("{survey}/outlook", `{"yield_loss": {"a": 1}}`)
      _ = ann.put(survey, tiny_survey)
      _ = ann.post("{survey}/interviews", "")
      _ = ann.delete("{survey}/team/{sue_id}")
      worlds.also_get([path, "{path}/results"])
    }
  })
}

test "an answer that names the household, or has part of an animal, is refused and isn't saved" {
  with_server(() => {
    crew = new_team("sue")
    path = crew.interviewed()
    before = crew.analyst.get(path).body
    for (name, body) in [
      ("household", Text(`{"people": 4, "name": "Otieno"}`)),
      ("crops", crops_json.replace("dry", "Otieno")),
      ("animals", animals_json.replace(`"heads": 2`, `"heads": 1.5`)),
    ] {
      expect crew.interviewer.put("{path}/{name}", body).status() == 400
    }

    expect crew.analyst.get(path).body == before
  })
}

// This runs many times, with a crash, a power loss or a disk fault at each write in turn.
test "whatever fails, no acknowledged section is lost, even if they're all sent at once" {
  with_server(() => {
    crew = new_team("sue")
    path = crew.begin()
    replies = simulate(() => tasks.map_index(sections.size, at => {
      sender = if at % 2 == 0 { crew.interviewer } else { crew.supervisor }
      sender.put("{path}/{sections[at].0}", sections[at].1)
    }))

    unanswered = crew.analyst.get("{crew.path}/interviews").json_at("items.0.unanswered")
    for at, reply in replies {
      if reply.end is :status(200) { expect not unanswered.contains(sections[at].0) }
    }
  })
}

test "whatever fails, an acknowledged correction or follow-up is kept, and none is half saved" {
  with_server(() => {
    crew = new_team("sue")
    path = crew.interviewed()
    _ = crew.interviewer.put("{path}/animals", one_goat_short())
    crops = crew.analyst.get(path).json_at("answers.crops")
    replies = simulate(() => tasks.map_index(2, at => match at {
      0 => crew.supervisor.put("{path}/crops", crops_json.replace("harvest", "lean"))
      else => crew.interviewer.post("{path}/follow-ups", goat_is_unexplained)
    }))

    power_loss()
    start([])
    saved = crew.analyst.get(path).json_at("answers.crops")
    expect saved == crops.replace("harvest", "lean")
      or (saved == crops and replies[0].end is not :status(200))
    if replies[1].end is :status(200) {
      expect crew.analyst.get("{path}/results").body
        .contains(`"id":"herd:goat:unaccounted:1","status":"unexplained"`)
    }
  })
}

// The next two tests find each route by themselves. If they can't make one work, send it a request
// here.
fn set_up_customer(name: Str) -> Customer {
  (crew, spare) = (new_team(name), sign_up("{name}-spare"))
  seat = crew.appoint("{name}-spare", "supervisor")
  _ = crew.supervisor.put(crew.path, valley_json.replace("Valley", "{name} hills"))
  path = crew.interviewed()
  _ = crew.analyst.post("{path}/outlook", coping_json)
  _ = crew.totals(coping_json)
  _ = crew.interviewer.put("{path}/animals", one_goat_short())
  _ = crew.interviewer.post("{path}/follow-ups", goat_is_unexplained)
  _ = crew.follow_up(path, crew.interviewer.put("{path}/crops", hungry_dry_season()), "confirmed")
  for (section, body) in [("crops", crops_json), ("animals", animals_json)] {
    sales = body.replace(`"eaten"`, `"sold"`).replace(`"sold"`, `"sold", "cash": 4500`)
    _ = crew.interviewer.put("{path}/{section}", sales)
  }

  Customer {
    people: [crew.supervisor, crew.interviewer, crew.analyst],
    refused: [
      (crew.interviewer, "POST DELETE /surveys/:survey_id/team/*"),
      (
        crew.analyst,
        "POST PUT DELETE /surveys/:survey_id/* except /surveys/:survey_id/outlook /surveys/:survey_id/interviews/:id/outlook",
      ),
    ],
    leavers: [(spare, crew.supervisor.new_request("DELETE", seat, ""))],
  }
}

test "each route keeps surveys apart" {
  set_time_limit(5m)

  // An account belongs to no one survey, so any supervisor may add it to their team by its name.
  access_test.run(with_server, set_up_customer, [
    :shared_input("POST /surveys/:survey_id/team", "name"),
  ])
}

test "no sequence of requests breaks a rule" (seed: request_search.Seed) {
  request_search.run(with_server, seed, set_up_customer)
}
