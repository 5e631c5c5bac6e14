// Signing up, logging in and logging out.
import settings
import server/http { Anyone, NoLimit, Request, Response, SignedIn }
import server/members
import server/verbs { Verbs }
import /src/input { invalid }
import /src/join_code { JoinCode }
import /src/state { database }

pub fn add_routes(edit router: http.Router<Text>) {
  router.write("POST /logout", log_out)

  // These hash a password, so they get a longer time limit.
  router.with(members.slow, group => {
    group.write("POST /join", join)
    group.write("POST /login", log_in)
  })
}

// server/members limits the rate of these two itself.
fn join(_: Anyone<NoLimit>, request: Request) -> Response {
  claim before members.sign_up_by_name(_, _) { JoinCode.admit(_, _) returned _ }

  // The service sends no mail, so it couldn't confirm an address, and nobody could then add its
  // owner to a team by that name.
  if members.login_in(request, "name").name.has('@') {
    fail invalid("name", "can't have an @ in it")
  }

  // This comes first, or a 409 would tell anyone which names are taken.
  settings.Given<JoinCode>.get().admit(request)
  members.sign_up_by_name(request, database)
}

fn log_in(_: Anyone<NoLimit>, request: Request) -> Response {
  members.log_in_by_name(request, database)
}

fn log_out(caller: SignedIn<Text>, request: Request) -> Response {
  members.log_out(request, caller, database)
}
