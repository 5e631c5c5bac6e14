// What has come of asking about each gap, and which one to ask about next.
import format
import json { Json }
import ./gaps { Gap }

// What a household said, if it had no answer to correct. Only a possible diet can be `confirmed`:
// people can really go hungry, but grain, animals and cash can't really vanish.
pub type Outcome = unexplained | confirmed
pub Outcome is Json

pub type Status = open | tolerated | unexplained | confirmed

pub data Finding { id: Text, status: Status, gap: format.Flat<Gap> }
pub Finding is Json

// The id has the gap's size in it, so a gap that has changed is a new one, and is asked about
// again.
fn id_of(gap: Gap) -> Text {
  size = gap.size.map(extent => match extent {
    :kg(kg) => "{kg}"
    :cash(sum) => "{sum}"
    :heads(count) | :kcal(count) => "{count}"
  })

  parts: List<Text?> = [gap.about.name, gap.name, gap.problem.name, gap.figure, gap.season, size]
  parts.filter_map(part => part).join(":")
}

table status_of(outcome: Outcome?, is_confirmable: Bool, is_tolerated: Bool) -> Status {
  some(:confirmed) | true | _     => :confirmed
  some(_)          | _    | _     => :unexplained
  none             | _    | true  => :tolerated
  none             | _    | false => :open
}

fn finding_for(gap: Gap, outcomes: Map<Text, Outcome>) -> Finding {
  id = id_of(gap)
  status = status_of(outcomes.get(id), gap.is_confirmable, gap.is_tolerated)
  Finding { id, status, gap: format.Flat(gap) }
}

// Whether the status is what came of asking about this gap.
pub spec fn Finding.reflects(self, outcomes: Map<Text, Outcome>) -> Bool {
  (said, gap) = (outcomes.get(@id), @gap.value)
  is_confirmed = said == :confirmed and gap.is_confirmable
  match @status {
    :open => said is none and not gap.is_tolerated
    :tolerated => said is none and gap.is_tolerated
    :confirmed => is_confirmed
    :unexplained => said is not none and not is_confirmed
  }
}

// Gives each gap its status. `outcomes` is by the gap's id.
pub fn review(found: [Gap], outcomes: Map<Text, Outcome>) -> List<Finding> {
  // Whatever was said about a gap, it's still there, at its full size.
  claim result.size == found.size
  claim every at in 0..found.size { result[at].gap.value == found[at] }

  // It's open until it's been asked about, unless it's tolerated, and then shows what was said.
  claim every at in 0..found.size { result[at].id == id_of(found[at]) }
  claim every finding in result { finding.reflects(outcomes) }

  found.map(gap => finding_for(gap, outcomes))
}

// Whether `kept` has all that was `said` about these gaps, and nothing about any other.
pub spec fn are_outcomes_of(
  found: [Gap],
  kept: Map<Text, Outcome>,
  said: Map<Text, Outcome>,
) -> Bool {
  every id: Text {
    kept.get(id) == if ids_of(found).has(id) { said.get(id) } else { none }
  }
}

fn ids_of(found: [Gap]) -> Set<Text> { Set.of(found.map(id_of)) }

pub fn keep_outcomes_of(found: [Gap], edit outcomes: Map<Text, Outcome>) {
  claim are_outcomes_of(found, outcomes, old outcomes)

  current = ids_of(found)
  outcomes.retain((id, _) => current.has(id))
}

// A missing figure could be of any size, and may be the cause of other gaps, so it comes first.
fn Finding.rank(self) -> (Bool, i128) {
  (@gap.value.problem is not :missing_figure, -@gap.value.worth)
}

spec fn is_at_least(gap: Gap, other: Gap) -> Bool {
  gap.problem is :missing_figure
    or (other.problem is not :missing_figure and gap.worth >= other.worth)
}

pub spec fn is_in_order(findings: [Finding]) -> Bool {
  every later in 0..findings.size {
    every earlier in 0..later {
      is_at_least(findings[earlier].gap.value, findings[later].gap.value)
    }
  }
}

pub fn ranked(findings: [Finding]) -> List<Finding> {
  claim is_permutation(result, findings) and is_in_order(result)

  findings.sorted_by(finding => finding.rank())
}

pub spec fn is_largest_open(chosen: Finding, findings: [Finding]) -> Bool {
  findings.has(chosen) and chosen.status is :open and every other in findings {
    if other.status is :open { is_at_least(chosen.gap.value, other.gap.value) }
  }
}

pub fn follow_up(findings: [Finding]) -> Finding? {
  claim (result is none) == findings.all(finding => finding.status is not :open)
  claim if result is some(chosen) { is_largest_open(chosen, findings) }

  findings.filter(finding => finding.status is :open).min_by(finding => finding.rank())
}

// How far the results can be relied on.
pub type Verdict = adds_up | has_gaps | incomplete

pub spec fn due_verdict(findings: [Finding]) -> Verdict {
  is_complete = every finding in findings { finding.gap.value.problem is not :missing_figure }
  is_settled = every finding in findings { finding.status is :tolerated | :confirmed }
  if not is_complete { :incomplete } else if is_settled { :adds_up } else { :has_gaps }
}

pub fn verdict(findings: [Finding]) -> Verdict {
  claim result == due_verdict(findings)

  if findings.any(finding => finding.gap.value.problem is :missing_figure) { return :incomplete }
  if findings.any(finding => finding.status is :open | :unexplained) { :has_gaps } else { :adds_up }
}
