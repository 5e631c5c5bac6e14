// That what the service has acknowledged outlasts crashes and disk faults.
import tasks
import server/scenarios { power_loss, start }
import /src/main { with_server }
import /src/samples/plateau { crops_json, sections }
import ./helpers { goat_is_unexplained, new_team, one_goat_short }

with scenarios

// This runs many times, with a crash, a power loss or a disk fault at each write in turn.
test "whatever fails, no acknowledged section is lost, even if they're all sent at once" {
  with_server(() => {
    crew = new_team("sue")
    path = crew.begin()
    replies = simulate(() => tasks.map_index(sections.size, at => {
      sender = if at % 2 == 0 { crew.interviewer } else { crew.supervisor }
      sender.put("{path}/{sections[at].0}", sections[at].1)
    }))

    unanswered = crew.analyst.get("{crew.path}/interviews").json_at("items.0.unanswered")
    for at, reply in replies {
      if reply.end is :status(200) { expect not unanswered.contains(sections[at].0) }
    }
  })
}

test "whatever fails, an acknowledged correction or follow-up is kept, and none is half saved" {
  with_server(() => {
    crew = new_team("sue")
    path = crew.interviewed()
    _ = crew.interviewer.put("{path}/animals", one_goat_short())
    crops = crew.analyst.get(path).json_at("answers.crops")
    replies = simulate(() => tasks.map_index(2, at => match at {
      0 => crew.supervisor.put("{path}/crops", crops_json.replace("harvest", "lean"))
      else => crew.interviewer.post("{path}/follow-ups", goat_is_unexplained)
    }))

    power_loss()
    start([])
    saved = crew.analyst.get(path).json_at("answers.crops")
    expect saved == crops.replace("harvest", "lean")
      or (saved == crops and replies[0].end is not :status(200))
    if replies[1].end is :status(200) {
      expect crew.analyst.get("{path}/results").body
        .contains(`"id":"herd:goat:unaccounted:1","status":"unexplained"`)
    }
  })
}
