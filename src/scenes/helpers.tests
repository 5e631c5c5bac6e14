// What several of this folder's files use: a survey's team, and the requests that it makes.
import json
import server/scenarios { Reply, TestClient, anonymous, as_user }
import /src/answers { Answers }
import /src/samples { edited }
import /src/samples/plateau { animals_json, crops_json, sections }

pub fn sign_up(name: Str) -> TestClient {
  as_user(name).with_login(anonymous().post("/join", "name={name}&password={name}+password", :form))
}

pub fn titled(survey: Str, title: Str) -> Text { edited(survey, "title", json.quote(title)) }

// A survey's path, and a person in each role.
pub data Team { path: Text, supervisor: TestClient, interviewer: TestClient, analyst: TestClient }

pub fn new_team(name: Str, survey: Str = plateau.survey_json) -> Team {
  supervisor = sign_up(name)
  id = supervisor.post("/surveys", titled(survey, "{name} valley")).text_at("id")
  new = Team {
    path: "/surveys/{id}",
    supervisor,
    interviewer: sign_up("{name}-interviewer"),
    analyst: sign_up("{name}-analyst"),
  }

  for role in ["interviewer", "analyst"] { _ = new.appoint("{name}-{role}", role) }

  new
}

// Returns the path that dismisses them.
pub fn Team.appoint(self, name: Str, role: Str) -> Text {
  body = json.object().put("name", name).put("role", role).finish()
  "{@path}/team/{@supervisor.post("{@path}/team", body).text_at("id")}"
}

// Returns the path of a new interview.
pub fn Team.begin(self) -> Text {
  "{@path}/interviews/{@interviewer.post("{@path}/interviews", "").text_at("id")}"
}

// Returns the path of an interview with the plateau's family, whose year adds up.
pub fn Team.interviewed(self) -> Text {
  path = @begin()
  for (name, body) in sections {
    expect @interviewer.put("{path}/{name}", body).status() == 200
  }

  path
}

// The same for a household that `said` something else.
pub fn Team.heard(self, said: Answers) -> Text {
  (path, bodies) = (@begin(), json.parse(json.encode(said)))
  for (name, _) in sections {
    expect @interviewer.put("{path}/{name}", bodies.at(name).json()).status() == 200
  }

  path
}

// Records what came of the follow-up that's in the reply `asked`.
pub fn Team.follow_up(self, path: Str, asked: Reply, outcome: Str) -> Reply {
  body = json.object().put("gap", asked.text_at("next.id")).put("outcome", outcome).finish()
  @interviewer.post("{path}/follow-ups", body)
}

pub fn Team.totals(self, under: Str) -> Reply { @analyst.post("{@path}/outlook", under) }

// One field of harvest, lean and the year.
pub fn column(totals: Reply, field: Str) -> List<Text> {
  ["seasons.0", "seasons.1", "year"].map(period => totals.json_at("{period}.{field}"))
}

pub fn hungry_dry_season() -> Text {
  lost = `{"food": "maize", "season": "dry", "event": "lost", "amount": 10, "measure": "tin"}`
  samples.extended(edited(crops_json, "food.dry eaten.amount", "10"), "food", lost)
}

pub fn one_goat_short() -> Text { edited(animals_json, "herds.goat.at_end", "6") }

pub const goat_is_unexplained = `{"gap": "herd:goat:unaccounted:1", "outcome": "unexplained"}`
