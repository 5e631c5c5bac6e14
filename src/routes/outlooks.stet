// The route by which an analyst asks how a household would fare in a drought.
import format
import json { Json }
import server/http { Later, Request, SignedIn }
import server/verbs { Verbs }
import /src/access
import /src/input
import /src/interview { Interview }
import /src/outlook { Outlook }
import /src/probing { Finding, Verdict }
import /src/scenario { Scenario }
import /src/state { database }
import /src/survey { Survey }
import /src/year

pub fn add_routes(edit router: http.Router<Text>) {
  router.read("POST /surveys/:survey_id/interviews/:id/outlook", show)
}

// As with the results, nobody gets the figures without their gaps.
data Report is Json {
  verdict: Verdict,
  gaps: List<Finding>,
  people: Int,
  currency: Text,
  outlook: format.Flat<Outlook>,
}

fn show(
  caller: SignedIn<Text>,
  request: Request,
  survey_id: Str,
  id: Str,
  body: Later<Scenario>,
) -> Report {
  claim before access.admit(_, member_id, _, _) { member_id == caller.id }

  database.read(request, state => {
    viewer = access.admit(state, caller.id, survey_id, :see)
    (visit, local) = (viewer.interview(state, id), viewer.survey(state))
    _ = visit.people()  // An unfinished interview gets its 409, whatever was sent.
    input.check_query_fields(request, [])
    under = body.read()
    under.validate(local)
    report_on(visit, local, under)
  })
}

fn report_on(visit: Interview, local: Survey, under: Scenario) -> Report {
  (people, ranked) = (visit.people(), probing.ranked(visit.findings(local)))
  reconstructed = year.reconstruct(local, visit.answers)
  Report {
    verdict: probing.verdict(ranked),
    gaps: ranked,
    people,
    currency: local.currency,
    outlook: format.Flat(outlook.work_out(local, reconstructed, people, under)),
  }
}
