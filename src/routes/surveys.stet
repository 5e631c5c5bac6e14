// The routes by which a supervisor sets up a survey, and its team reads it.
import json { Json }
import server/http { Created, Reply, Request, Response, SignedIn }
import server/private_rows { Private }
import server/verbs { Verbs }
import /src/access
import /src/state { database, Role }
import /src/survey { Survey }
import ./paging { Page, Wanted }

pub fn add_routes(edit router: http.Router<Text>) {
  router.read("GET /surveys", list)
  router.read("GET /surveys/:survey_id", show)

  // allow(mass-assignment): every field of a Survey is the supervisor's to set
  router.write("POST /surveys", create)

  // allow(mass-assignment): as above
  router.write("PUT /surveys/:survey_id", correct)
}

data SurveySummary is Json { id: Text, title: Text, role: Role }

fn list(caller: SignedIn<Text>, request: Request, wanted: Wanted) -> Page<SurveySummary> {
  claim before access.admit(_, member_id, _, _) { member_id == caller.id }

  database.read(request, state => {
    rows = state.roles.all_with_key(it => it.member, caller.id)
    page = rows.page(wanted.from, wanted.limit, ((id, _), role) => {
      SurveySummary {
        id,
        title: access.admit(state, caller.id, id, :see).survey(state).title,
        role,
      }
    })

    Page { items: page.items, next: page.next }
  })
}

fn show(caller: SignedIn<Text>, request: Request, survey_id: Str) -> Survey {
  claim before access.admit(_, member_id, _, _) { member_id == caller.id }

  database.read(request, state => access.admit(state, caller.id, survey_id, :see).survey(state))
}

fn create(caller: SignedIn<Text>, request: Request, new: Survey) -> Response {
  new.validate()
  database.write(request, caller, (state, tx) => {
    id = tx.new_id()
    state.surveys.insert(id, Private(id, new))
    state.roles.insert((id, tx.user_id), :supervisor)
    state.surveys_started.put(tx.user_id, (state.surveys_started.get(tx.user_id) else 0) + 1)
    Created(SurveySummary { id, title: new.title, role: :supervisor }).respond()
  })
}

// Answers are kept in the household's own measures, so a correction reaches every interview.
fn correct(caller: SignedIn<Text>, request: Request, survey_id: Str, new: Survey) -> Response {
  database.write(request, caller, (state, tx) => {
    viewer = access.admit(state, tx.user_id, survey_id, :supervise)
    new.validate()
    if state.interviews.count_under(survey_id) > 0 { new.check_extends(viewer.survey(state)) }
    state.surveys.put(survey_id, Private(survey_id, new))
    http.json_of(200, SurveySummary { id: survey_id, title: new.title, role: :supervisor })
  })
}
