// For claims that an interview has no text of its own, which could say who the household is.
//
// Each pattern names every field, so a new one won't compile until it's been considered here.
import ./answers {
  Acquisition, Animals, Answers, Crops, Earning, Expense, FoodLine, HerdChange, HerdLine, Household,
  Purchases, Work,
}
import ./survey { Survey }
import ./units { Name }

pub spec fn uses_only_survey_names(local: Survey, said: Answers) -> Bool {
  Answers { household, crops, animals, work, purchases } = said
  Household { people: _ } = (household else Household { people: 1 })
  Crops { food: grown } = (crops else Crops {})
  Animals { herds, food: produce } = (animals else Animals {})
  Work { cash_at_start: _, earnings, food: received } = (work else Work { cash_at_start: none })
  Purchases { food: bought, expenses, cash_at_end: _ } =
    (purchases else Purchases { cash_at_end: none })
  in_food_lines(local, grown)
    and in_food_lines(local, produce)
    and in_herds(local, herds)
    and in_earnings(local, earnings)
    and in_acquisitions(local, received)
    and in_acquisitions(local, bought)
    and in_expenses(local, expenses)
}

pub spec fn in_food_lines(local: Survey, lines: [FoodLine]) -> Bool {
  every line in lines {
    FoodLine { food, season, event: _, amount: _, measure, cash: _ } = line
    is_season(local, season) and is_food(local, food, measure)
  }
}

pub spec fn in_acquisitions(local: Survey, lines: [Acquisition]) -> Bool {
  every line in lines {
    Acquisition { food, season, amount: _, measure, cash: _, stocked: _ } = line
    is_season(local, season) and is_food(local, food, measure)
  }
}

pub spec fn in_herds(local: Survey, lines: [HerdLine]) -> Bool {
  every line in lines {
    HerdLine { animal, at_start: _, changes, at_end: _ } = line
    local.animals.any(listed => listed.name == animal) and in_changes(local, changes)
  }
}

pub spec fn in_changes(local: Survey, lines: [HerdChange]) -> Bool {
  lines.all((HerdChange { season, event: _, heads: _, cash: _ }) => is_season(local, season))
}

pub spec fn in_earnings(local: Survey, lines: [Earning]) -> Bool {
  lines.all((Earning { season, kind: _, cash: _ }) => is_season(local, season))
}

pub spec fn in_expenses(local: Survey, lines: [Expense]) -> Bool {
  lines.all((Expense { season, kind: _, cash: _ }) => is_season(local, season))
}

pub spec fn is_season(local: Survey, name: Text) -> Bool {
  local.seasons.any(listed => listed.name == name)
}

spec fn is_food(local: Survey, name: Text, measure: Name?) -> Bool {
  unit = measure else "kg"
  local.foods.any(
    listed => listed.name == name and (unit == "kg" or listed.kg_per_measure.has(unit))
  )
}
