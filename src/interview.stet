// An interview with one household, and what to ask next.
import error
import json { Json }
import ./anonymity
import ./answers { Answers }
import ./gaps
import ./input { invalid }
import ./probing { Finding, Outcome, Verdict }
import ./survey { Survey }
import ./units { Name }
import ./year { Year }

pub data Interview {
  interviewer_id: Text,
  answers: Answers = Answers {},
  outcomes: Map<Text, Outcome> = Map(),  // by the gap's id
}

// In the order that they're asked.
pub type Section = household | crops | animals | work | purchases

table prompt(section: Section) -> Str {
  :household => "How many people usually ate from this household's pot during the year?"
  :crops     => "What did you harvest in each season, and what was in store when the year began? How much was eaten, sold, given away, lost, kept for seed or stored for next year?"
  :animals   => "How many of each animal did you have when the year began, and when it ended? What changed in between? What food did they give, and where did it go?"
  :work      => "How much cash did you have when the year began? What did anyone earn, borrow or receive in each season, in cash or in food?"
  :purchases => "What food did you buy in each season, and what else did you pay for? How much cash was left when the year ended?"
}

pub fn Interview.unanswered(self) -> List<Section> {
  // Other claims take an empty list to mean that the interview is finished.
  claim result.is_empty()
    == (@answers is Answers {
      household: some(_),
      crops: some(_),
      animals: some(_),
      work: some(_),
      purchases: some(_),
    })

  Section.all.filter(section => match section {
    :household => @answers.household is none
    :crops => @answers.crops is none
    :animals => @answers.animals is none
    :work => @answers.work is none
    :purchases => @answers.purchases is none
  })
}

pub data FoodChoice { food: Name, measures: List<Name> }

// A section's question, with the names that its answer may use.
pub data SectionQuestion {
  section: Section,
  question: Text,
  seasons: List<Name>,
  foods: List<FoodChoice>,
  animals: List<Name>,
}

pub type Next = section(SectionQuestion) | follow_up(Finding) | nothing
pub Next is Json { tag = :member("ask") }

pub fn Interview.next(self, local: Survey) -> Next {
  // Once the sections are answered, it's the largest open gap, for as long as there is one.
  claim if @findings(local) returns findings {
    succeeds and match result {
      :section(_) => false
      :follow_up(chosen) => probing.is_largest_open(chosen, findings)
      :nothing => every finding in findings { finding.status is not :open }
    }
  }

  if @unanswered().first() is some(section) { return :section(question_for(section, local)) }
  if probing.follow_up(@findings(local)) is some(finding) { :follow_up(finding) } else { :nothing }
}

// Fails with a 409 until every section is answered, since one that hasn't been asked isn't empty.
pub fn Interview.check_finished(self) {
  if not @unanswered().is_empty() {
    fail error.conflict("every section has to be answered first", code: "unfinished")
  }
}

// What a finished interview comes to. The results and both outlooks start from this.
pub data Assessment {
  people: Int,
  year: Year,
  findings: List<Finding>,  // not ranked, since a survey's outlook needs only the verdict
  verdict: Verdict,
}

// Fails with a 409 if the interview is unfinished.
pub fn Interview.assess(self, local: Survey) -> Assessment {
  @check_finished()
  (people, told) = (@people(), year.reconstruct(local, @answers))
  findings = probing.review(gaps.find(local, told, people), @outcomes)
  verdict = probing.verdict(findings)
  Assessment { people, year: told, findings, verdict }
}

pub fn Interview.findings(self, local: Survey) -> List<Finding> { @assess(local).findings }

fn Interview.people(self) -> Int {
  proved require @answers.household is not none

  @answers.household?.people else panic("a finished interview has its household")
}

table asks_about(section: Section, from_animals: Bool) -> Bool {
  :household          | _ => false
  :crops              | _ => not from_animals
  :animals            | _ => from_animals
  :work or :purchases | _ => true
}

fn question_for(section: Section, local: Survey) -> SectionQuestion {
  foods = local.foods.filter(food => asks_about(section, food.from_animals))
  SectionQuestion {
    section,
    question: prompt(section),
    seasons: local.season_names(),
    foods: foods.map(food => FoodChoice { food: food.name, measures: food.measures() }),
    animals: if section is :animals { local.animals.map(animal => animal.name) } else { [] },
  }
}

// Changes the answers, or fails with a 400 and keeps them if the new ones don't fit the survey.
pub fn Interview.revise(edit self, local: Survey, change: fn(edit Answers)) {
  claim if succeeds {
    anonymity.uses_only_survey_names(local, @answers)
  } else {
    identical(self, old self)
  }

  // An outcome lasts for just as long as its gap, so a later gap can't inherit it.
  claim if succeeds and @unanswered().is_empty() {
    found = gaps.find(local, year.reconstruct(local, @answers), @people())
    probing.are_outcomes_of(found, @outcomes, old @outcomes)
  }

  var revised = copy self
  change(edit revised.answers)
  told = year.reconstruct(local, revised.answers)
  if not @outcomes.is_empty() {
    revised.check_finished()
    probing.keep_outcomes_of(gaps.find(local, told, revised.people()), edit revised.outcomes)
  }

  self = revised
}

// Records what came of asking about a gap.
pub fn Interview.record(edit self, local: Survey, gap_id: Str, outcome: Outcome) {
  claim identical(@answers, old @answers)
  claim if fails { identical(self, old self) } else { @outcomes.get(gap_id) == outcome }

  // It says nothing about any other gap.
  claim every id, said in @outcomes { id == gap_id or (old @outcomes).get(id) == said }
  claim if (old self).findings(local) returns findings {
    every finding in findings {
      finding.id == gap_id or @outcomes.get(finding.id) == (old @outcomes).get(finding.id)
    }
  }

  current = Map.of(@findings(local), finding => (finding.id, finding.gap.value))
  gap = current.get(gap_id)
    else fail error.conflict("there is no such gap, or it has changed", code: "no_such_gap")
  if outcome is :confirmed and not gap.is_confirmable {
    fail if gap.about is :diet {
      invalid("outcome", "can be confirmed only for a diet from a quarter of the need to twice it")
    } else {
      invalid("outcome", "can be confirmed only for a gap in the diet")
    }
  }

  @outcomes.retain((id, _) => current.has(id))  // so that they can't grow without limit
  @outcomes[gap_id] = outcome
}
