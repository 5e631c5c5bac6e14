// Starting a survey, and correcting it.
import server/scenarios { anonymous }
import /src/main { with_server }
import /src/samples/plateau
import /src/samples/readme_valley { growers }
import ./helpers { new_team, sign_up }

with scenarios

test "a member starts a survey, and is told which field doesn't fit" {
  with_server(() => {
    sue = sign_up("sue")
    expect anonymous().post("/surveys", plateau.survey_json).status() == 401
    expect sue.post("/surveys", plateau.survey_json).status() == 201

    refused = sue.post("/surveys", plateau.survey_json.replace("125", "100"))
    expect refused.status() == 400 and refused.text_at("field") == "seasons"
    expect refused.contains("must add up to 365 or 366 days")
  })
}

test "once a survey has an interview, it keeps every name that an answer may use" {
  with_server(() => {
    (unused, crew) = (new_team("ann"), new_team("sue"))
    _ = crew.begin()
    for (from, to) in [
      ("KES", "USD"),
      ("dry", "wet"),
      ("beans", "peas"),
      ("cup", "jug"),
      ("goat", "cow"),
      ("true", "false"),
    ] {
      changed = plateau.survey_json.replace(from, to)
      expect unused.supervisor.put(unused.path, changed).status() == 200
      expect crew.supervisor.put(crew.path, changed).status() == 409
    }

    corrected = plateau.survey_json.replace(`"bag": 100`, `"bag": 90, "basket": 20`)
    expect crew.interviewer.put(crew.path, corrected).status() == 403
    expect crew.supervisor.put(crew.path, corrected).status() == 200
  })
}

test "a corrected measure reaches an interview that's already done" {
  with_server(() => {
    crew = new_team("sue")
    path = crew.interviewed()
    _ = crew.supervisor.put(crew.path, plateau.survey_json.replace(`"bag": 100`, `"bag": 90`))
    expect crew.analyst.get("{path}/results").json_at("budget.foods.0.said_kg.produced")
      == "720.000"
  })
}

test "a correction reopens confirmed hunger, and undoing it at once confirms it again" {
  with_server(() => {
    crew = new_team("sue", readme_valley.survey_json)
    path = crew.heard(growers(lean_kg: 300))
    confirmation = `{"gap": "diet:too_little:lean:432000", "outcome": "confirmed"}`
    expect crew.interviewer.post("{path}/follow-ups", confirmation).status() == 200
    for (kcal_per_kg, id, status) in [
      ("3601", "diet:too_little:lean:431700", "open"),
      ("3600", "diet:too_little:lean:432000", "confirmed"),
    ] {
      _ = crew.supervisor.put(crew.path, readme_valley.survey_json.replace("3600", kcal_per_kg))
      found = crew.analyst.get("{path}/results")
      expect found.text_at("gaps.0.id") == id and found.text_at("gaps.0.status") == status
    }
  })
}
