// The routes by which an analyst asks how a household, or a whole survey, would fare in a drought.
import format
import json { Json }
import server/http { Later, Request, SignedIn }
import server/verbs { Verbs }
import /src/access
import /src/area { Totals }
import /src/drought { Shock }
import /src/input
import /src/interview { Interview }
import /src/outlook { Outlook }
import /src/probing { Finding, Verdict }
import /src/scenario { Scenario }
import /src/state { database }
import /src/survey { Survey }
import /src/year
import ./results

pub fn add_routes(edit router: http.Router<Text>) {
  router.read("POST /surveys/:survey_id/interviews/:id/outlook", show)

  // The largest survey takes about a minute, and a request would be cut off after 30 s.
  router.with(http.Options { time_limit: 10m }, group => {
    group.read("POST /surveys/:survey_id/outlook", show_totals)
  })
}

// As with the results, nobody gets the figures without their gaps.
data Report is Json {
  verdict: Verdict,
  gaps: List<Finding>,
  people: Int,
  currency: Text,
  outlook: format.Flat<Outlook>,
}

fn show(
  caller: SignedIn<Text>,
  request: Request,
  survey_id: Str,
  id: Str,
  body: Later<Scenario>,
) -> Report {
  claim before access.admit(_, member_id, _, _) { member_id == caller.id }
  claim if succeeds {
    any report_on(_, _, _) returned found { identical(found, result) }
  }

  database.read(request, state => {
    viewer = access.admit(state, caller.id, survey_id, :see)
    (visit, local) = (viewer.interview(state, id), viewer.survey(state))
    _ = visit.people()  // An unfinished interview gets its 409, whatever was sent.
    report_on(visit, local, read_scenario(request, body, local))
  })
}

fn read_scenario(request: Request, body: Later<Scenario>, local: Survey) -> Scenario {
  input.check_query_fields(request, [])
  under = body.read()
  under.validate(local)
  under
}

fn report_on(visit: Interview, local: Survey, under: Scenario) -> Report {
  spec told_year = year.reconstruct(local, visit.answers)
  claim succeeds == (visit.unanswered().is_empty() and told_year succeeds)
  claim if succeeds {
    result.outlook.value == outlook.work_out(local, told_year, result.people, under)
  }

  claim if succeeds { result.outlook.value.is_affordable(told_year, under) }

  // No gap is hidden by asking for an outlook.
  claim if succeeds and results.results_of(visit, local, Shock {}) returns shown {
    result.verdict == shown.verdict
      and result.gaps == shown.gaps
      and result.people == shown.people
      and result.currency == shown.currency
  }

  (people, ranked) = (visit.people(), probing.ranked(visit.findings(local)))
  reconstructed = year.reconstruct(local, visit.answers)
  Report {
    verdict: probing.verdict(ranked),
    gaps: ranked,
    people,
    currency: local.currency,
    outlook: format.Flat(outlook.work_out(local, reconstructed, people, under)),
  }
}

fn show_totals(
  caller: SignedIn<Text>,
  request: Request,
  survey_id: Str,
  body: Later<Scenario>,
) -> Totals {
  claim before access.admit(_, member_id, _, _) { member_id == caller.id }

  database.read(request, state => {
    viewer = access.admit(state, caller.id, survey_id, :see)
    local = viewer.survey(state)
    under = read_scenario(request, body, local)
    var totals = Totals(local)

    // One at a time, since a large survey's interviews wouldn't fit in a request's memory.
    for (_, id) in state.interviews.all().under(survey_id).keys() {
      visit = viewer.interview(state, id)
      if visit.unanswered().is_empty() {
        (people, reconstructed) = (visit.people(), year.reconstruct(local, visit.answers))
        totals.add_household(people, outlook.work_out(local, reconstructed, people, under))
      } else {
        totals.unfinished += 1
      }
    }

    totals
  })
}
