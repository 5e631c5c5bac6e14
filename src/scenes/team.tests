// Adding people to a survey's team, and taking them off it.
import tasks
import server/scenarios
import /src/main { with_server }
import ./helpers { new_team, sign_up }

with scenarios

test "a survey is seen by its team, for as long as they're on it" {
  with_server(() => {
    (crew, bo) = (new_team("sue"), sign_up("bo"))
    expect bo.get(crew.path).status() == 404

    seat = crew.appoint("bo", "analyst")
    expect bo.get(crew.path).json_at("foods.0.kg_per_measure.tin") == "12.500"
    expect bo.get("/surveys").text_at("items.0.role") == "analyst"
    expect bo.get("{crew.path}/team").int_at("items.size") == 4
    expect bo.post("{crew.path}/team", `{"name":"bo","role":"supervisor"}`).status() == 403

    expect crew.supervisor.delete(seat).status() == 204
    expect bo.get(crew.path).status() == 404
    expect bo.get("/surveys").int_at("items.size") == 0
  })
}

test "when both supervisors step down at once, one of them stays" {
  with_server(() => {
    (crew, bo) = (new_team("sue"), sign_up("bo"))
    leaving = [
      (crew.supervisor, crew.appoint("sue", "supervisor")),
      (bo, crew.appoint("bo", "supervisor")),
    ]
    statuses = simulate(only: [], () => {
      tasks.map_index(2, at => leaving[at].0.delete(leaving[at].1).status())
    })

    expect statuses.sorted() == [204, 409]
  })
}
