// The routes that lead an interviewer through an interview.
import codec
import error
import json { Json }
import server/http { Created, Reply, Request, Response, SignedIn }
import server/private_rows { Private }
import server/verbs { Verbs }
import /src/access
import /src/anonymity
import /src/answers { Animals, Answers, Crops, Household, Purchases, Work }
import /src/interview { Interview, Next, Section }
import /src/probing { Outcome }
import /src/state { database }
import /src/survey { Survey }
import ./paging { Page, Wanted }

pub fn add_routes(edit router: http.Router<Text>) {
  router.read("GET /surveys/:survey_id/interviews", list)
  router.write("POST /surveys/:survey_id/interviews", begin)
  router.read("GET /surveys/:survey_id/interviews/:id", show)
  router.write("DELETE /surveys/:survey_id/interviews/:id", withdraw)
  router.write("PUT /surveys/:survey_id/interviews/:id/household", put_household)
  router.write("PUT /surveys/:survey_id/interviews/:id/crops", put_crops)
  router.write("PUT /surveys/:survey_id/interviews/:id/animals", put_animals)
  router.write("PUT /surveys/:survey_id/interviews/:id/work", put_work)
  router.write("PUT /surveys/:survey_id/interviews/:id/purchases", put_purchases)
  router.write("POST /surveys/:survey_id/interviews/:id/follow-ups", record_follow_up)
}

type Caller = SignedIn<Text>

data Summary is Json { id: Text, interviewer_id: Text?, unanswered: List<Section> }
data Progress is Json { id: Text, next: Next }
data Transcript is Json { id: Text, answers: Answers, next: Next }

fn list(caller: Caller, request: Request, survey_id: Str, wanted: Wanted) -> Page<Summary> {
  claim before access.admit(_, member_id, _, _) { member_id == caller.id }

  database.read(request, state => {
    viewer = access.admit(state, caller.id, survey_id, :see)
    page = state.interviews.all().under(survey_id).page(wanted.from, wanted.limit, ((_, id), _) => {
      found = viewer.interview(state, id)
      Summary { id, interviewer_id: viewer.interviewer_of(found), unanswered: found.unanswered() }
    })

    Page { items: page.items, next: page.next }
  })
}

fn begin(caller: Caller, request: Request, survey_id: Str) -> Response {
  database.write(request, caller, (state, tx) => {
    viewer = access.admit(state, tx.user_id, survey_id, :interview)
    id = codec.hex(Random.bytes(16))  // tx.new_id() would show when the household was visited.
    new = Interview { interviewer_id: tx.user_id }
    state.interviews.insert((survey_id, id), Private(survey_id, new))
    Created(Progress { id, next: new.next(viewer.survey(state)) }).respond()
  })
}

fn show(caller: Caller, request: Request, survey_id: Str, id: Str) -> Transcript {
  claim before access.admit(_, member_id, _, _) { member_id == caller.id }

  database.read(request, state => {
    viewer = access.admit(state, caller.id, survey_id, :see)
    found = viewer.interview(state, id)
    Transcript { id, answers: found.answers, next: found.next(viewer.survey(state)) }
  })
}

// For a household that no longer wants to take part.
fn withdraw(caller: Caller, request: Request, survey_id: Str, id: Str) -> Response {
  database.write(request, caller, (state, tx) => {
    _ = access.admit(state, tx.user_id, survey_id, :interview).interview_to_change(state, id)
    state.interviews.remove((survey_id, id))
    http.empty(204)
  })
}

// Changes an interview, and replies with what to ask next.
fn update(
  caller: Caller,
  request: Request,
  survey_id: Str,
  id: Str,
  change: pure fn(edit Interview, Survey) fails error.Error,
) -> Response {
  // Whichever route this is for, it saves no new answer that could say who the household is.
  claim before Private<Interview>.new(_, saved) {
    (any access.Viewer.interview_to_change(_, _, _) returned earlier {
      identical(saved.answers, earlier.answers)
    })
      or any access.Viewer.survey(_, _) returned names {
        anonymity.uses_only_survey_names(names, saved.answers)
      }
  }

  database.write(request, caller, (state, tx) => {
    viewer = access.admit(state, tx.user_id, survey_id, :interview)
    local = viewer.survey(state)
    var found = viewer.interview_to_change(state, id)
    change(edit found, local)
    state.interviews.put((survey_id, id), Private(survey_id, found))
    http.json_of(200, Progress { id, next: found.next(local) })
  })
}

fn put_household(
  caller: Caller,
  request: Request,
  survey_id: Str,
  id: Str,
  new: Household,
) -> Response {
  update(caller, request, survey_id, id, (found, local) => {
    found.revise(local, said => said.household = new)
  })
}

fn put_crops(caller: Caller, request: Request, survey_id: Str, id: Str, new: Crops) -> Response {
  update(caller, request, survey_id, id, (found, local) => {
    found.revise(local, said => said.crops = new)
  })
}

fn put_animals(
  caller: Caller,
  request: Request,
  survey_id: Str,
  id: Str,
  new: Animals,
) -> Response {
  update(caller, request, survey_id, id, (found, local) => {
    found.revise(local, said => said.animals = new)
  })
}

fn put_work(caller: Caller, request: Request, survey_id: Str, id: Str, new: Work) -> Response {
  update(caller, request, survey_id, id, (found, local) => {
    found.revise(local, said => said.work = new)
  })
}

fn put_purchases(
  caller: Caller,
  request: Request,
  survey_id: Str,
  id: Str,
  new: Purchases,
) -> Response {
  update(caller, request, survey_id, id, (found, local) => {
    found.revise(local, said => said.purchases = new)
  })
}

data FollowUp is Json { gap: Text, outcome: Outcome }

fn record_follow_up(
  caller: Caller,
  request: Request,
  survey_id: Str,
  id: Str,
  new: FollowUp,
) -> Response {
  update(caller, request, survey_id, id, (found, local) => {
    found.record(local, new.gap, new.outcome)
  })
}
