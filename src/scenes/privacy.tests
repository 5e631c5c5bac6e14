// What an outsider or an analyst can't find out, by any route.
import json
import server/scenarios { TestClient }
import server/two_worlds
import /src/main { with_server }
import /src/samples { edited }
import /src/samples/dairy_valley { dry_json }
import /src/samples/plateau { animals_json, crops_json }
import ./helpers { Team, goat_is_unexplained, new_team, sign_up }

with scenarios

data Listed { id: Text, interviewer_id: Text?? }  // A null would be some(none).
data ListedPage is json.Json { items: List<Listed>, next: Text? }

// Each interview in the list, as `reader` gets them 7 to a page.
fn Team.listed(self, reader: TestClient) -> List<Listed> {
  var items = List<Listed>(), from = ""
  loop {
    page = json.decode<ListedPage>(reader.get("{@path}/interviews?limit=7&from={from}").body)
    items.append(page.items)
    from = page.next else return items
  }
}

// `two_worlds` tries each word of its scene in each input, so this survey has as few as it can.
const tiny_survey = `
  {"title": "a", "currency": "a", "staple": "a", "seasons": [{"name": "a", "days": 365}],
  "foods": [{"name": "a", "kcal_per_kg": 500, "price_per_kg": [1]}]}
  `

test "another survey's team can't read an interview, by either survey's path" {
  with_server(() => {
    (crew, other) = (new_team("sue"), new_team("ann"))
    path = crew.interviewed()
    for tried in [path, path.replace(crew.path, other.path)] {
      expect other.supervisor.get(tried).status() == 404
      expect other.supervisor.get("{tried}/results").status() == 404
    }
  })
}

test "an analyst isn't told who did an interview, or when" {
  with_server(() => {
    crew = new_team("sue")
    interviewer_id = crew.appoint("sue-interviewer", "interviewer").replace("{crew.path}/team/", "")
    begun = List.filled_by(30, _ => crew.begin().replace("{crew.path}/interviews/", ""))
    listed = crew.listed(crew.analyst)
    expect listed.all(item => item.interviewer_id is none)

    // The ids alone give the order, and they don't start with a clock or a counter.
    ids = listed.map(item => item.id)
    expect ids == begun.sorted() and ids != begun and ids != begun.reversed()
    expect Set.of(ids.map(id => Text(id[..8]))).size == 30

    for reader in [crew.supervisor, crew.interviewer] {
      expect crew.listed(reader)
        == ids.map(id => Listed { id, interviewer_id: some(interviewer_id) })
    }

    path = crew.interviewed()
    for read in [path, "{path}/results"] {
      expect not crew.analyst.get(read).contains(interviewer_id)
    }

    expect not crew.analyst.post("{path}/outlook", dry_json).contains(interviewer_id)
  })
}

test "nobody outside a survey's team can tell that a household was interviewed" {
  set_time_limit(5m)
  two_worlds.run(with_server, worlds => {
    (sue, ann) = (sign_up("sue"), sign_up("ann"))
    surveys =
      [sue, ann].map(owner => "/surveys/{owner.post("/surveys", tiny_survey).text_at("id")}")
    secret =
      worlds.secretly(owner: sue, outsiders: [ann], () => sue.post("{surveys[0]}/interviews", ""))
    sue_id = sue.get("{surveys[0]}/team").text_at("items.0.id")
    for survey in surveys {
      path = "{survey}/interviews/{secret.text_at("id")}"
      _ = ann.put("{path}/household", `{"people": 1}`)
      _ = ann.post("{path}/follow-ups", goat_is_unexplained)
      _ = ann.post("{path}/outlook", `{"yield_loss": {"a": 1}}`)
      _ = ann.post("{survey}/outlook", `{"yield_loss": {"a": 1}}`)
      _ = ann.put(survey, tiny_survey)
      _ = ann.post("{survey}/interviews", "")
      _ = ann.delete("{survey}/team/{sue_id}")
      worlds.also_get([path, "{path}/results"])
    }
  })
}

test "an answer that names the household, or has part of an animal, is refused and isn't saved" {
  with_server(() => {
    crew = new_team("sue")
    path = crew.interviewed()
    before = crew.analyst.get(path).body
    for (name, body) in [
      ("household", Text(`{"people": 4, "name": "Otieno"}`)),
      ("crops", edited(crops_json, "food.dry eaten.season", `"Otieno"`)),
      ("animals", edited(animals_json, "herds.goat.changes.sold.heads", "1.5")),
    ] {
      expect crew.interviewer.put("{path}/{name}", body).status() == 400
    }

    expect crew.analyst.get(path).body == before
  })
}
