// Listing, answering and removing interviews, and their follow-ups.
import server/scenarios
import /src/main { with_server }
import /src/samples/plateau { animals_json, crops_json, sections }
import /src/samples/readme_valley { buyers }
import ./helpers { goat_is_unexplained, hungry_dry_season, new_team, one_goat_short, sign_up }

with scenarios

test "interviews are listed a page at a time, and a bad `from` gives the first page" {
  with_server(() => {
    crew = new_team("sue", readme_valley.survey_json)
    list = "{crew.path}/interviews"
    ids = List.filled_by(3, _ => crew.begin().replace("{list}/", "")).sorted()
    first = crew.analyst.get("{list}?limit=2")
    expect first.int_at("items.size") == 2
    expect first.text_at("items.0.id") == ids[0] and first.text_at("items.1.id") == ids[1]

    last = crew.analyst.get("{list}?limit=2&from={first.text_at("next")}")
    expect last.int_at("items.size") == 1 and last.text_at("items.0.id") == ids[2]
    expect last.json_at("next") == "null"

    expect crew.analyst.get("{list}?limit=2&from=null").body == first.body
    for limit in [0, 201] {
      refused = crew.analyst.get("{list}?limit={limit}")
      expect refused.status() == 400 and refused.text_at("field") == "limit"
    }
  })
}

test "the interviewer is led through each section in turn" {
  with_server(() => {
    crew = new_team("sue")
    path = crew.begin()
    var reply = crew.interviewer.get(path)
    for (name, body) in sections {
      expect reply.text_at("next.section") == name
      if name == "animals" {
        expect reply.json_at("next.foods") == `[{"food":"milk","measures":["kg","cup"]}]`
      }

      reply = crew.interviewer.put("{path}/{name}", body)
    }

    expect reply.text_at("next.ask") == "nothing"
  })
}

test "a follow-up ends once the answer is corrected, or the household can't explain it" {
  with_server(() => {
    crew = new_team("sue")
    path = crew.interviewed()
    asked = crew.interviewer.put("{path}/animals", one_goat_short())
    expect asked.text_at("next.ask") == "follow_up" and asked.int_at("next.size.heads") == 1
    expect asked.text_at("next.question").starts_with("The goat herd is 1 animal short.")
    expect crew.interviewer.put("{path}/animals", animals_json).text_at("next.ask") == "nothing"
    expect crew.interviewer.post("{path}/follow-ups", goat_is_unexplained).status() == 409

    _ = crew.interviewer.put("{path}/animals", one_goat_short())
    reply = crew.interviewer.post("{path}/follow-ups", goat_is_unexplained)
    expect reply.text_at("next.ask") == "nothing"
  })
}

test "hunger that a household confirms adds up, and is still shown" {
  with_server(() => {
    crew = new_team("sue")
    path = crew.interviewed()
    asked = crew.interviewer.put("{path}/crops", hungry_dry_season())
    expect crew.follow_up(path, asked, "confirmed").text_at("next.ask") == "nothing"

    found = crew.analyst.get("{path}/results")
    expect found.text_at("verdict") == "adds_up" and found.text_at("gaps.0.problem") == "too_little"
  })
}

test "a diet of a quarter of the need, or of twice it, can be confirmed" {
  with_server(() => {
    crew = new_team("sue", readme_valley.survey_json)
    for lean_kg in [105, 840] {
      path = crew.heard(buyers(lean_kg))
      expect crew.follow_up(path, crew.interviewer.get(path), "confirmed").status() == 200
      expect crew.analyst.get("{path}/results").text_at("verdict") == "adds_up"
    }
  })
}

test "a diet beyond those limits can only be unexplained" {
  with_server(() => {
    crew = new_team("sue", readme_valley.survey_json)
    for lean_kg in [0, 104, 841, 10_000] {
      path = crew.heard(buyers(lean_kg))
      asked = crew.interviewer.get(path)
      refused = crew.follow_up(path, asked, "confirmed")
      expect refused.status() == 400 and refused.text_at("field") == "outcome"
      expect refused.contains("from a quarter of the need to twice it")
      expect crew.analyst.get("{path}/results").text_at("gaps.0.status") == "open"

      expect crew.follow_up(path, asked, "unexplained").status() == 200
      expect crew.analyst.get("{path}/results").text_at("verdict") == "has_gaps"
    }
  })
}

test "only its interviewer or a supervisor changes an interview" {
  with_server(() => {
    (crew, bo) = (new_team("sue"), sign_up("bo"))
    _ = crew.appoint("bo", "interviewer")
    path = crew.begin()
    for other in [bo, crew.analyst] {
      expect other.put("{path}/crops", crops_json).status() == 403
      expect other.delete(path).status() == 403
    }

    expect crew.supervisor.put("{path}/crops", crops_json).status() == 200
    expect crew.interviewer.delete(path).status() == 204
    expect crew.supervisor.get(path).status() == 404
  })
}
