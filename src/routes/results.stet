// The route by which an analyst reads what an interview found.
part lemmas/results

import json { Json }
import server/http { Request, SignedIn }
import server/verbs { Verbs }
import /src/access
import /src/budget { Budget }
import /src/drought { Estimate }
import /src/due
import /src/gaps
import /src/input
import /src/interview { Assessment, Interview }
import /src/probing { Finding, Verdict }
import /src/scenario { Shock }
import /src/state { database }
import /src/survey { Survey }
import /src/told
import /src/year { Year }

pub fn add_routes(edit router: http.Router<Text>) {
  router.read("GET /surveys/:survey_id/interviews/:id/results", show)
}

// Nobody gets these figures without their gaps.
internal data Results is Json {
  verdict: Verdict,
  gaps: List<Finding>,
  people: Int,
  currency: Text,
  budget: Budget,
  shortfall: Estimate,
}

fn show(
  caller: SignedIn<Text>,
  request: Request,
  survey_id: Str,
  id: Str,
  shock: Shock,
) -> Results {
  claim before access.admit(_, member_id, _, _) { member_id == caller.id }
  claim before results_of(_, _, used) { used == shock }
  claim if succeeds {
    any results_of(_, _, _) returned found { identical(found, result) }
  }

  // A misspelled shock would otherwise be no shock.
  input.check_query_fields(request, ["harvest_loss", "price_rise"])
  database.read(request, state => {
    viewer = access.admit(state, caller.id, survey_id, :see)
    results_of(viewer.interview(state, id), viewer.survey(state), shock)
  })
}

spec fn is_about_possible_diet(gap: gaps.Gap, shown: Budget) -> Bool {
  gap.about is :diet
    and any season in shown.seasons { gap.season == season.name and season.diet.is_possible() }
}

internal fn results_of(visit: Interview, local: Survey, shock: Shock) -> Results {
  // The claims are about `told_year`, which is exactly what the household said.
  spec told_year = year.reconstruct(local, visit.answers)
  claim if succeeds {
    told.is_year(told_year, local, visit.answers)
      and visit.answers.household?.people == result.people
  }

  // There are results for every finished interview whose answers fit the survey.
  claim succeeds == (visit.unanswered().is_empty() and told_year succeeds)

  // Every gap is shown, and no other, from the largest down and with what came of asking about it.
  claim if succeeds {
    due.agree(
      result.gaps.map(finding => finding.gap.value),
      due.of_year(local, told_year, result.people),
    )
  }

  claim if succeeds { probing.is_in_order(result.gaps) }
  claim if succeeds {
    every finding in result.gaps { finding.reflects(visit.outcomes) }
  }

  claim if succeeds { result.verdict == probing.due_verdict(result.gaps) }

  // No follow-up has any part in the budget or the shortfall.
  claim if succeeds { result.budget.is_of(local, told_year, result.people) }
  claim if succeeds { result.currency == local.currency }
  claim if succeeds {
    result.shortfall == drought.estimate(local, told_year, result.people, shock)
  }

  // An analyst is never shown a diet with grain that was sold, stored or kept for seed.
  claim if succeeds { result.budget.counts_no_food_twice(told_year) }

  // Nor are they told that a year adds up when it doesn't, whatever was said in its follow-ups.
  claim if succeeds and result.verdict is :adds_up { gaps.is_sound(local, told_year) }
  claim if succeeds and result.verdict is :adds_up {
    every season in result.budget.seasons { season.diet.is_possible() }
  }

  // Whatever is saved, nothing shows as confirmed but a season's diet that's possible.
  claim if succeeds {
    every finding in result.gaps {
      if finding.status is :confirmed { is_about_possible_diet(finding.gap.value, result.budget) }
    }
  }

  Assessment { people, year: reconstructed, findings, verdict } = visit.assess(local)
  ranked = probing.ranked(findings)
  spec found = gaps.find(local, reconstructed, people)
  prove every at in 0..found.size { ranked.has(findings[at]) }
  prove every gap in found {
    any finding in ranked { finding.gap.value == gap }
  }

  prove every finding in ranked { found.has(finding.gap.value) }
  drawn_up = budget.draw_up(local, reconstructed, people)
  proof diets_keep_limits(local, reconstructed, people, found, drawn_up)

  Results {
    verdict,
    gaps: ranked,
    people,
    currency: local.currency,
    budget: drawn_up,
    shortfall: drought.estimate(local, reconstructed, people, shock),
  }
}
