// These tests run the real server on a simulated network, disk and clock.
import server/scenarios { TestClient, anonymous, as_user }
import ./samples { valley_json }

with scenarios

fn with_server(scenario: fn()) { scenarios.run(main, scenario) }

fn sign_up(name: Str) -> TestClient {
  as_user(name).with_login(anonymous().post("/join", "name={name}&password={name}+password", :form))
}

test "a member starts a survey, and is told which field doesn't fit" {
  with_server(() => {
    sue = sign_up("sue")
    expect anonymous().post("/surveys", valley_json).status() == 401
    expect sue.post("/surveys", valley_json).status() == 201

    refused = sue.post("/surveys", valley_json.replace("125", "100"))
    expect refused.status() == 400 and refused.text_at("field") == "seasons"
    expect refused.contains("must add up to 365 or 366 days")
  })
}
