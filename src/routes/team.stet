// The routes by which a supervisor chooses who works on a survey.
import error
import json { Json }
import server/http { Request, Response, SignedIn }
import server/verbs { Verbs }
import /src/access
import /src/state { database, Role }
import ./paging { Page, Wanted }

pub fn add_routes(edit router: http.Router<Text>) {
  router.read("GET /surveys/:survey_id/team", list)
  router.write("POST /surveys/:survey_id/team", appoint)
  router.write("DELETE /surveys/:survey_id/team/:member_id", dismiss)
}

data Appointment is Json { name: Text, role: Role }
data Teammate is Json { id: Text, name: Text, role: Role }

fn list(caller: SignedIn<Text>, survey_id: Str, wanted: Wanted) -> Page<Teammate> {
  claim before access.admit(_, member_id, _, _) { member_id == caller.id }

  // A team's rows aren't private, so nothing else makes this route check its caller.
  claim if succeeds { access.admit(_, caller.id, survey_id, _) returned _ }

  (state, accounts) = (database.state(), database.members())
  _ = access.admit(state, caller.id, survey_id, :see)
  page = state.roles.all().under(survey_id).page(wanted.from, wanted.limit, ((_, id), role) => {
    account = accounts.get(id) else panic("no account is ever removed")
    Teammate { id, name: account.name, role }
  })

  Page { items: page.items, next: page.next }
}

// Adds someone to the team, or changes their role.
fn appoint(caller: SignedIn<Text>, request: Request, survey_id: Str, new: Appointment) -> Response {
  database.write(request, caller, (state, tx) => {
    _ = access.admit(state, tx.user_id, survey_id, :supervise)
    account = error.check_field("name", tx.members.by_name(new.name), "isn't anyone's user name")
    key = (Text(survey_id), account.id)
    if state.roles.get(key) is some(role) and role != new.role {
      tx.withhold_stored_responses(account.id)
    }

    state.roles.put(key, new.role)
    http.json_of(200, Teammate { id: account.id, name: account.name, role: new.role })
  })
}

fn dismiss(caller: SignedIn<Text>, request: Request, survey_id: Str, member_id: Str) -> Response {
  database.write(request, caller, (state, tx) => {
    _ = access.admit(state, tx.user_id, survey_id, :supervise)
    _ = error.found(state.role(survey_id, member_id))
    state.roles.remove((survey_id, member_id))
    tx.withhold_stored_responses(member_id)
    http.empty(204)
  })
}
