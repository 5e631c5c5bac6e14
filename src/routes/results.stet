// The route by which an analyst reads what an interview found.
import json { Json }
import server/http { Request, SignedIn }
import server/verbs { Verbs }
import /src/access
import /src/budget { Budget }
import /src/drought { Estimate, Shock }
import /src/interview { Interview }
import /src/probing { Finding, Verdict }
import /src/state { database }
import /src/survey { Survey }
import /src/year

pub fn add_routes(edit router: http.Router<Text>) {
  router.read("GET /surveys/:survey_id/interviews/:id/results", show)
}

// No other reply has these figures, so nobody gets them without their gaps.
data Results is Json {
  verdict: Verdict,
  gaps: List<Finding>,
  people: Int,
  currency: Text,
  budget: Budget,
  shortfall: Estimate,
}

fn show(
  caller: SignedIn<Text>,
  request: Request,
  survey_id: Str,
  id: Str,
  shock: Shock,
) -> Results {
  database.read(request, state => {
    viewer = access.admit(state, caller.id, survey_id, :see)
    results_of(viewer.interview(state, id), viewer.survey(state), shock)
  })
}

fn results_of(visit: Interview, local: Survey, shock: Shock) -> Results {
  (people, findings) = (visit.people(), visit.findings(local))
  reconstructed = year.reconstruct(local, visit.answers)
  Results {
    verdict: probing.verdict(findings),
    gaps: findings.sorted_by(finding => finding.rank()),
    people,
    currency: local.currency,
    budget: budget.draw_up(local, reconstructed, people),
    shortfall: drought.estimate(local, reconstructed, people, shock),
  }
}
