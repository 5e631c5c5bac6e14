// These tests find each route by themselves. If they can't make one work, send it a request in
// `set_up_customer`.
import server/access_test { Customer }
import server/request_search
import server/scenarios
import /src/main { with_server }
import /src/samples/dairy_valley { coping_json }
import /src/samples/plateau { animals_json, crops_json }
import ./helpers {
  goat_is_unexplained, hungry_dry_season, new_team, one_goat_short, sign_up, titled,
}

with scenarios

fn set_up_customer(name: Str) -> Customer {
  (crew, spare) = (new_team(name), sign_up("{name}-spare"))
  seat = crew.appoint("{name}-spare", "supervisor")
  _ = crew.supervisor.put(crew.path, titled(plateau.survey_json, "{name} hills"))
  path = crew.interviewed()
  _ = crew.analyst.post("{path}/outlook", coping_json)
  _ = crew.totals(coping_json)
  _ = crew.interviewer.put("{path}/animals", one_goat_short())
  _ = crew.interviewer.post("{path}/follow-ups", goat_is_unexplained)
  _ = crew.follow_up(path, crew.interviewer.put("{path}/crops", hungry_dry_season()), "confirmed")
  for (section, body) in [("crops", crops_json), ("animals", animals_json)] {
    sales = body.replace(`"eaten"`, `"sold"`).replace(`"sold"`, `"sold", "cash": 4500`)
    _ = crew.interviewer.put("{path}/{section}", sales)
  }

  Customer {
    people: [crew.supervisor, crew.interviewer, crew.analyst],
    refused: [
      (crew.interviewer, "POST DELETE /surveys/:survey_id/team/*"),
      (
        crew.analyst,
        "POST PUT DELETE /surveys/:survey_id/* except /surveys/:survey_id/outlook /surveys/:survey_id/interviews/:id/outlook",
      ),
    ],
    leavers: [(spare, crew.supervisor.new_request("DELETE", seat, ""))],
  }
}

test "each route keeps surveys apart" {
  set_time_limit(5m)

  // An account belongs to no one survey, so any supervisor may add it to their team by its name.
  access_test.run(with_server, set_up_customer, [
    :shared_input("POST /surveys/:survey_id/team", "name"),
  ])
}

test "no sequence of requests breaks a rule" (seed: request_search.Seed) {
  request_search.run(with_server, seed, set_up_customer)
}
