// An interview with one household, and what to ask next.
import json { Json }
import ./answers { Answers }
import ./survey { Survey }
import ./units { Name }
import ./year

pub data Interview { interviewer_id: Text, answers: Answers = Answers {} }

// In the order that they're asked.
pub type Section = household | crops | animals | work | purchases

table prompt(section: Section) -> Str {
  :household => "How many people usually ate from this household's pot during the year?"
  :crops     => "What did you harvest in each season, and what was in store when the year began? How much was eaten, sold, given away, lost, kept for seed or stored for next year?"
  :animals   => "How many of each animal did you have when the year began, and when it ended? What changed in between? What food did they give, and where did it go?"
  :work      => "How much cash did you have when the year began? What did anyone earn, borrow or receive in each season, in cash or in food?"
  :purchases => "What food did you buy in each season, and what else did you pay for? How much cash was left when the year ended?"
}

pub fn Interview.unanswered(self) -> List<Section> {
  Section.all.filter(section => match section {
    :household => @answers.household is none
    :crops => @answers.crops is none
    :animals => @answers.animals is none
    :work => @answers.work is none
    :purchases => @answers.purchases is none
  })
}

pub data FoodChoice { food: Name, measures: List<Name> }

// A section's question, with the names that its answer may use.
pub data SectionQuestion {
  section: Section,
  question: Text,
  seasons: List<Name>,
  foods: List<FoodChoice>,
  animals: List<Name>,
}

pub type Next = section(SectionQuestion) | nothing
pub Next is Json { tag = :member("ask") }

pub fn Interview.next(self, local: Survey) -> Next {
  if @unanswered().first() is some(section) { return :section(question_for(section, local)) }
  :nothing
}

table asks_about(section: Section, from_animals: Bool) -> Bool {
  :household          | _ => false
  :crops              | _ => not from_animals
  :animals            | _ => from_animals
  :work or :purchases | _ => true
}

fn question_for(section: Section, local: Survey) -> SectionQuestion {
  foods = local.foods.filter(food => asks_about(section, food.from_animals))
  SectionQuestion {
    section,
    question: prompt(section),
    seasons: local.season_names(),
    foods: foods.map(food => FoodChoice { food: food.name, measures: food.measures() }),
    animals: if section is :animals { local.animals.map(animal => animal.name) } else { [] },
  }
}

// Changes the answers, or fails with a 400 and keeps them if the new ones don't fit the survey.
pub fn Interview.revise(edit self, local: Survey, change: fn(edit Answers)) {
  var revised = copy @answers
  change(edit revised)
  _ = year.reconstruct(local, revised)
  @answers = revised
}
