// GET /surveys/S/interviews/I/results.
import server/scenarios { power_loss, start }
import /src/main { with_server }
import /src/samples { edited }
import /src/samples/plateau { crops_json, sections }
import ./helpers { new_team }

with scenarios

test "there are no results until every section is answered" {
  with_server(() => {
    crew = new_team("sue")
    path = crew.begin()
    for (name, body) in sections {
      expect crew.analyst.get("{path}/results").text_at("error") == "unfinished"
      _ = crew.interviewer.put("{path}/{name}", body)
    }
  })
}

test "an unexplained gap stays in the results, changes no figure, and outlasts a power loss" {
  with_server(() => {
    crew = new_team("sue")
    path = crew.interviewed()
    balanced = crew.analyst.get("{path}/results")
    expect balanced.text_at("verdict") == "adds_up" and balanced.int_at("gaps.size") == 0

    // Three more bags were harvested, and nobody knows where they went.
    asked = crew.interviewer.put("{path}/crops", edited(crops_json, "food.produced.amount", "11"))
    expect crew.analyst.get("{path}/results").text_at("gaps.0.status") == "open"
    expect crew.follow_up(path, asked, "unexplained").text_at("next.ask") == "nothing"

    power_loss()
    start([])
    found = crew.analyst.get("{path}/results")
    expect found.text_at("verdict") == "has_gaps"
      and found.text_at("gaps.0.status") == "unexplained"
    expect found.json_at("gaps.0.size") == `{"kg":300.000}`
    expect found.json_at("budget.seasons") == balanced.json_at("budget.seasons")
  })
}

test "an analyst chooses the shock" {
  with_server(() => {
    crew = new_team("sue")
    path = crew.interviewed()
    found = crew.analyst.get("{path}/results?harvest_loss=50&price_rise=25")
    expect found.json_at("shortfall.year.cash_needed") == "11500.00"
    for query in ["harvest_loss=101", "harvest_loss=0.5", "price_rise=-1"] {
      expect crew.analyst.get("{path}/results?{query}").status() == 400
    }
  })
}

test "a misspelled shock is refused" {
  with_server(() => {
    crew = new_team("sue")
    refused = crew.analyst.get("{crew.interviewed()}/results?harvest_los=50")
    expect refused.status() == 400 and refused.text_at("field") == "harvest_los"
  })
}

test "each field of the results' query is used in the shock, or else refused by name" (
  slips: [(Bool, Char); 4],
) {
  with_server(() => {
    crew = new_team("sue")
    path = crew.interviewed()
    var names: List<Text> = [
      "harvest_loss", "Harvest_Loss", "harvest loss", "harvest_loss[]", "limit",
    ]
    for (is_suffix, slip) in slips {
      names.push(if is_suffix { "harvest_loss{slip}" } else { "{slip}" })
    }

    for name in names {
      sent = name.percent_encode().replace("_", "%5F")
      for query in ["{sent}=50", "price_rise=25&{sent}=50", "{sent}=50&price_rise=25&"] {
        reply = crew.analyst.get("{path}/results?{query}")
        if name == "harvest_loss" {
          expect reply.int_at("shortfall.shock.harvest_loss") == 50
        } else {
          expect reply.status() == 400 and reply.text_at("field") == name
        }
      }
    }
  })
}
