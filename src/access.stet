// Who may do what. Handlers look inside rows only through these functions.
import error
import server/private_rows { Reader }
import ./interview { Interview }
import ./state { Role, State }
import ./survey { Survey }

pub type Action = see | interview | supervise

table may(role: Role, action: Action) -> Bool {
  :supervisor  | _          => true
  :interviewer | :interview => true
  _            | :see       => true
  _            | _          => false
}

// Someone on a survey's team. The fields are private, so that handlers can't test a role or read a
// row themselves.
pub check Viewer { reader: Reader, member_id: Text, role: Role }

// Someone who isn't on the team gets 404, as if the survey didn't exist.
pub fn admit(state: State, member_id: Str, survey_id: Str, action: Action) -> Viewer {
  claim if succeeds { state.role(result.reader.owner, member_id) is not none }
  claim if succeeds {
    result.reader.owner == survey_id
      and result.member_id == member_id
      and state.role(survey_id, member_id) == result.role
  }

  // An outsider's refusal is the same whatever is stored.
  claim if state.role(survey_id, member_id) is none {
    fails refusal and identical(refusal, error.not_found())
  }

  claim if state.role(survey_id, member_id) is some(role) {
    succeeds == match action {
      :see => true
      :interview => role is not :analyst
      :supervise => role is :supervisor
    }
  }

  role = error.found(state.role(survey_id, member_id))
  if not may(role, action) { fail error.forbidden("your role doesn't allow that") }
  Viewer { reader: private_rows.read_as(survey_id), member_id, role }
}

pub fn Viewer.survey(self, state: State) -> Survey {
  stored = state.surveys.get(@reader.owner) else panic("every team has a survey")
  stored.read(@reader) else panic("a survey owns its own row")
}

pub fn Viewer.interview(self, state: State, id: Str) -> Interview {
  stored = error.found(state.interviews.get((@reader.owner, id)))
  stored.read(@reader) else panic("a survey owns the interviews that are filed under it")
}

// With a schedule of visits, an analyst could tell the household by its interviewer.
pub fn Viewer.interviewer_of(self, visit: Interview) -> Text? {
  claim if @role is :analyst { result is none } else { result == visit.interviewer_id }

  if may(@role, :interview) { visit.interviewer_id } else { none }
}

pub fn Viewer.interview_to_change(self, state: State, id: Str) -> Interview {
  claim if succeeds { result.interviewer_id == @member_id or @role is :supervisor }

  found = @interview(state, id)
  if found.interviewer_id != @member_id and not may(@role, :supervise) {
    fail error.forbidden("only its interviewer or a supervisor may change an interview")
  }

  found
}
