// Starting a survey, and correcting it.
import server/scenarios { anonymous }
import /src/main { with_server }
import /src/samples { edited }
import /src/samples/plateau
import /src/samples/readme_valley { growers }
import ./helpers { new_team, sign_up }

with scenarios

test "a member starts a survey, and is told which field doesn't fit" {
  with_server(() => {
    sue = sign_up("sue")
    expect anonymous().post("/surveys", plateau.survey_json).status() == 401
    expect sue.post("/surveys", plateau.survey_json).status() == 201

    refused = sue.post("/surveys", edited(plateau.survey_json, "seasons.dry.days", "100"))
    expect refused.status() == 400 and refused.text_at("field") == "seasons"
    expect refused.contains("must add up to 365 or 366 days")
  })
}

test "once a survey has an interview, it keeps every name that an answer may use" {
  with_server(() => {
    (unused, crew) = (new_team("ann"), new_team("sue"))
    _ = crew.begin()
    for (path, value) in [
      ("currency", `"USD"`),
      ("seasons.dry.name", `"wet"`),
      ("foods.beans.name", `"peas"`),
      ("foods.milk.kg_per_measure", `{"jug": 0.25}`),
      ("animals.goat.name", `"cow"`),
      ("foods.milk.from_animals", "false"),
    ] {
      changed = edited(plateau.survey_json, path, value)
      expect unused.supervisor.put(unused.path, changed).status() == 200
      expect crew.supervisor.put(crew.path, changed).status() == 409
    }

    measures = `{"bag": 90, "basket": 20, "tin": 12.5}`
    corrected = edited(plateau.survey_json, "foods.maize.kg_per_measure", measures)
    expect crew.interviewer.put(crew.path, corrected).status() == 403
    expect crew.supervisor.put(crew.path, corrected).status() == 200
  })
}

test "a corrected measure reaches an interview that's already done" {
  with_server(() => {
    crew = new_team("sue")
    path = crew.interviewed()
    lighter_bag = edited(plateau.survey_json, "foods.maize.kg_per_measure.bag", "90")
    _ = crew.supervisor.put(crew.path, lighter_bag)
    expect crew.analyst.get("{path}/results").json_at("budget.foods.0.said_kg.produced")
      == "720.000"
  })
}

test "a correction reopens confirmed hunger, and undoing it at once confirms it again" {
  with_server(() => {
    crew = new_team("sue", readme_valley.survey_json)
    path = crew.heard(growers(lean_kg: 300))
    confirmation = `{"gap": "diet:too_little:lean:432000", "outcome": "confirmed"}`
    expect crew.interviewer.post("{path}/follow-ups", confirmation).status() == 200
    for (kcal_per_kg, id, status) in [
      ("3601", "diet:too_little:lean:431700", "open"),
      ("3600", "diet:too_little:lean:432000", "confirmed"),
    ] {
      corrected = edited(readme_valley.survey_json, "foods.maize.kcal_per_kg", kcal_per_kg)
      _ = crew.supervisor.put(crew.path, corrected)
      found = crew.analyst.get("{path}/results")
      expect found.text_at("gaps.0.id") == id and found.text_at("gaps.0.status") == status
    }
  })
}
