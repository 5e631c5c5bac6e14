// The routes by which an analyst asks how a household, or a whole survey, would fare in a drought.
import format
import json { Json }
import server/http { Later, Request, SignedIn }
import server/verbs { Verbs }
import /src/access { Viewer }
import /src/allowance
import /src/area { HouseholdOutlook, Totals }
import /src/input
import /src/interview { Assessment, Interview }
import /src/outlook { Outlook }
import /src/probing { Finding, Verdict }
import /src/scenario { Scenario, Shock }
import /src/state { State, database }
import /src/survey { Survey }
import /src/year
import ./results

pub fn add_routes(edit router: http.Router<Text>) {
  router.read("POST /surveys/:survey_id/interviews/:id/outlook", show)

  // The largest survey can take minutes, and a request would be cut off after 30 s.
  router.with(http.Options { time_limit: 10m }, group => {
    group.read("POST /surveys/:survey_id/outlook", show_totals)
  })
}

// As with the results, nobody gets the figures without their gaps.
data Report is Json {
  verdict: Verdict,
  gaps: List<Finding>,
  people: Int,
  currency: Text,
  outlook: format.Flat<Outlook>,
}

fn show(
  caller: SignedIn<Text>,
  request: Request,
  survey_id: Str,
  id: Str,
  body: Later<Scenario>,
) -> Report {
  claim before access.admit(_, member_id, _, _) { member_id == caller.id }
  claim if succeeds {
    any report_on(_, _, _) returned found { identical(found, result) }
  }

  database.read(request, state => {
    viewer = access.admit(state, caller.id, survey_id, :see)
    (visit, local) = (viewer.interview(state, id), viewer.survey(state))
    visit.check_finished()  // The 409 comes first, whatever was sent.
    report_on(visit, local, read_scenario(request, body, local))
  })
}

fn read_scenario(request: Request, body: Later<Scenario>, local: Survey) -> Scenario {
  input.check_query_fields(request, [])
  under = body.read()
  under.validate(local)
  under
}

fn report_on(visit: Interview, local: Survey, under: Scenario) -> Report {
  spec told_year = year.reconstruct(local, visit.answers)
  claim succeeds == (visit.unanswered().is_empty() and told_year succeeds)
  claim if succeeds {
    result.outlook.value == outlook.work_out(local, told_year, result.people, under)
  }

  claim if succeeds { result.outlook.value.is_affordable(told_year, under) }

  // No gap is hidden by asking for an outlook.
  claim if succeeds and results.results_of(visit, local, Shock {}) returns shown {
    result.verdict == shown.verdict
      and result.gaps == shown.gaps
      and result.people == shown.people
      and result.currency == shown.currency
  }

  assessed = visit.assess(local)
  Report {
    verdict: assessed.verdict,
    gaps: probing.ranked(assessed.findings),
    people: assessed.people,
    currency: local.currency,
    outlook: format.Flat(outlook.work_out(local, assessed.year, assessed.people, under)),
  }
}

fn show_totals(
  caller: SignedIn<Text>,
  request: Request,
  survey_id: Str,
  body: Later<Scenario>,
) -> Totals {
  claim before access.admit(_, member_id, _, _) { member_id == caller.id }
  claim if succeeds {
    any totals_of(_, _, _, _, _) returned found { identical(found, result) }
  }

  database.read(request, state => {
    viewer = access.admit(state, caller.id, survey_id, :see)
    local = viewer.survey(state)
    totals_of(state, viewer, survey_id, local, read_scenario(request, body, local))
  })
}

// This reads one interview at a time, since a large survey's wouldn't fit in a request's memory.
fn totals_of(
  state: State,
  viewer: Viewer,
  survey_id: Str,
  local: Survey,
  under: Scenario,
) -> Totals {
  spec filed = state.interviews.keys_in(:under(survey_id))
  claim if succeeds {
    result.are_of(filed.filter_map(((_, id)) => household_outlook(state, viewer, id, local, under)))
  }

  claim if succeeds {
    result.households + result.unfinished == filed.size and result.are_for(local)
  }

  keys = state.interviews.keys_in(:under(survey_id))
  var totals = Totals(local)
  for at, (_, id) in keys {
    invariant totals.are_for(local) and totals.households + totals.unfinished == at
    invariant totals.are_of(
      keys[..at].filter_map(((_, done)) => household_outlook(state, viewer, done, local, under))
    )

    match household_outlook(state, viewer, id, local, under) {
      some(finished) => totals.add(finished)
      none => totals.unfinished += 1
    }
  }

  totals
}

// Returns none if the interview is unfinished.
fn household_outlook(
  state: State,
  viewer: Viewer,
  id: Str,
  local: Survey,
  under: Scenario,
) -> HouseholdOutlook? {
  // It's just what the household's own route gives.
  claim if viewer.interview(state, id) returns visit
      and report_on(visit, local, under) returns own {
    succeeds
      and result is some(found)
      and found.id == id
      and found.verdict == own.verdict
      and found.people == own.people
      and found.outlook == own.outlook.value
  }

  claim if succeeds and result is some(found) {
    found.allowances.size == local.seasons.size and every at, allowed in found.allowances {
      allowed.units == allowance.exact_allowance(local, found.people, at)
    }
  }

  claim if succeeds {
    (result is not none) == viewer.interview(state, id).unanswered().is_empty()
  }

  visit = viewer.interview(state, id)
  if not visit.unanswered().is_empty() { return none }
  Assessment { people, year: told, verdict, .. } = visit.assess(local)
  HouseholdOutlook {
    id,
    verdict,
    people,
    outlook: outlook.work_out(local, told, people, under),
    allowances: List.filled_by(local.seasons.size, at => allowance.for_season(local, people, at)),
  }
}
