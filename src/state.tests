// These tests break each rule in `State.rules` on purpose. The routes never do, so nothing else
// would notice if a rule were weakened or removed.
import ./answers { Answers }
import ./samples { interview_of }
import ./samples/plateau

// Returns whether the rules let `user_id` make this edit to the valley survey, which Sue
// supervises. Ian interviews for it, and Ana is its analyst.
fn is_allowed(user_id: Str, make_edit: fn(edit State)) -> Bool {
  var before = State {}
  before.surveys.put("valley", Private("valley", plateau.survey()))
  before.roles.put(("valley", "sue"), :supervisor)
  before.roles.put(("valley", "ian"), :interviewer)
  before.roles.put(("valley", "ana"), :analyst)

  var after = copy before, tx = saved_state.fake_tx(user_id, Moment.epoch())
  make_edit(edit after)
  saved_state.run_rules(before, after, edit tx)
  tx.broken_rule is none
}

test "a row belongs to the survey that it's filed under" {
  expect is_allowed("sue", state => state.surveys.put("hills", Private("hills", plateau.survey())))
  expect not is_allowed(
    "sue",
    state => state.surveys.put("valley", Private("hills", plateau.survey())),
  )
}

test "only a supervisor changes a survey or its team" {
  user = each("sue", "ian", "ana", "stranger", "")
  renamed = Private("valley", Survey { ..plateau.survey(), title: "Upper valley" })
  expect is_allowed(user, state => state.surveys.put("valley", renamed)) == (user == "sue")
  expect is_allowed(user, state => state.roles.put(("valley", "bo"), :analyst)) == (user == "sue")
}

test "a survey keeps a supervisor" {
  expect not is_allowed("sue", state => state.roles.remove(("valley", "sue")))
  expect not is_allowed("sue", state => state.roles.put(("valley", "sue"), :analyst))
}

test "a team has at most 500 people" {
  size = each(500, 501)
  expect (size == 500) == is_allowed("sue", state => {
    for number in 3..size { state.roles.put(("valley", "{number}"), :analyst) }
  })
}

test "a member starts at most 100 surveys" {
  expect is_allowed("sue", state => state.surveys_started.put("sue", 100))
  expect not is_allowed("sue", state => state.surveys_started.put("sue", 101))
}

fn add_interview(edit state: State, number: Int, owner: Str = "valley") {
  state.interviews.put(("valley", "{number}"), Private(owner, interview_of(Answers {})))
}

test "only a survey's interviewers and supervisors change its interviews" {
  user = each("sue", "ian", "ana", "stranger", "")
  expect is_allowed(user, state => add_interview(edit state, 0)) == (user == "sue" or user == "ian")
  expect not is_allowed(user, state => add_interview(edit state, 0, owner: "hills"))
}

test "a survey has at most 10,000 interviews" {
  expect is_allowed("ian", state => for number in 0..10_000 { add_interview(edit state, number) })
  expect not is_allowed(
    "ian",
    state => for number in 0..=10_000 { add_interview(edit state, number) },
  )
}
