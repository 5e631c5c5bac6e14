// The stored data, and the rules that every change to it follows.
import json { Json }
import server/private_rows { Private }
import server/saved_state { Tx }
import server/store
import ./interview { Interview }
import ./survey { Survey }

pub type Role = supervisor | interviewer | analyst
pub Role is Json

pub data RoleIndexes { member: store.Index<Text>, supervised: store.Index<Text> }

pub RoleIndexes is store.Indexes<(Text, Text), Role> {
  fn add_keys(edit self, key: (Text, Text), role: Role) {
    (survey_id, member_id) = key
    @member.add(member_id)
    if role is :supervisor { @supervised.add(survey_id) }
  }
}

// The owner of each `Private` row is the id of its survey.
pub type State {
  pub surveys: store.Table<Text, Private<Survey>> = store.Table(),
  // by survey and member
  pub roles: store.Table<(Text, Text), Role, store.InMemory, RoleIndexes> = store.Table(),
  // by survey and id
  pub interviews: store.Table<(Text, Text), Private<Interview>> = store.Table(),
  // by member
  pub surveys_started: store.Table<Text, Int> = store.Table(),
}

pub State is store.Tables

pub const database = saved_state.Database<State>.new()

pub fn State.role(self, survey_id: Str, member_id: Str) -> Role? {
  @roles.get((survey_id, member_id))
}

// Whoever starts a survey sets it up before they have a role in it.
fn State.may_set_up(self, survey_id: Str, member_id: Str) -> Bool {
  not @surveys.has(survey_id) or @role(survey_id, member_id) == :supervisor
}

pub State is saved_state.Stored {
  keeps_members = true

  fn rules(before: State, after: State, edit tx: Tx) {
    // A new table won't compile until it's listed here.
    State { surveys, roles, interviews, surveys_started } = after

    true_owner = surveys.all_changes(before.surveys, (id, _, row) => row?.owner == id)
      and interviews.all_changes(
        before.interviews,
        ((id, _), _, row) => row is none or row?.owner == id,
      )
    kept_true_owner = tx.keeps_rule("a row belongs to the survey that it's filed under", true_owner)
    proved require kept_true_owner

    by_supervisor = surveys.all_changes(
      before.surveys,
      (id, _, _) => before.may_set_up(id, tx.user_id),
    ) and roles.all_changes(before.roles, ((id, _), _, _) => before.may_set_up(id, tx.user_id))
    kept_by_supervisor =
      tx.keeps_rule("only a supervisor changes a survey or its team", by_supervisor)
    proved require kept_by_supervisor

    by_interviewer = interviews.all_changes(before.interviews, ((id, _), _, _) => {
      before.role(id, tx.user_id) is some(:supervisor | :interviewer)
    })

    kept_by_interviewer = tx.keeps_rule(
      "only a survey's interviewers and supervisors change its interviews",
      by_interviewer,
    )
    proved require kept_by_interviewer

    tx.guard_rule(
      "a survey keeps a supervisor",
      roles.all_changes(
        before.roles,
        ((id, _), _, _) => roles.count_by(it => it.supervised, id) > 0,
      ),
      message: "A survey has to keep at least one supervisor.",
    )

    tx.guard_rule(
      "a team has at most 500 people",
      roles.all_changes(before.roles, ((id, _), _, _) => roles.count_under(id) <= 500),
      message: "This survey's team is full.",
    )

    tx.guard_rule(
      "a survey has at most 10,000 interviews",
      interviews.all_changes(
        before.interviews,
        ((id, _), _, _) => interviews.count_under(id) <= 10_000,
      ),
      message: "This survey has too many interviews.",
    )

    tx.guard_rule(
      "a member starts at most 100 surveys",
      (surveys_started.get(tx.user_id) else 0) <= 100,
      message: "You have started too many surveys.",
    )
  }
}
