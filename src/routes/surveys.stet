// The routes by which a supervisor sets up a survey.
import json { Json }
import server/http { Created, Reply, Request, Response, SignedIn }
import server/private_rows { Private }
import server/verbs { Verbs }
import /src/state { database }
import /src/survey { Survey }

pub fn add_routes(edit router: http.Router<Text>) {
  // allow(mass-assignment): every field of a Survey is the supervisor's to set
  router.write("POST /surveys", create)
}

data SurveySummary is Json { id: Text, title: Text }

fn create(caller: SignedIn<Text>, request: Request, new: Survey) -> Response {
  new.validate()
  database.write(request, caller, (state, tx) => {
    id = tx.new_id()
    state.surveys.insert(id, Private(id, new))
    Created(SurveySummary { id, title: new.title }).respond()
  })
}
