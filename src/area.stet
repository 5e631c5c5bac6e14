// The outlook for a whole survey. Each household copes alone, and only then are its figures added
// to the others', so nothing that one can spare covers another's deficit.
import error
import format
import json { Json }
import ./drought { Shortfall }
import ./outlook { Outlook, Period }
import ./survey { Survey }
import ./units { Name }

// A season, or the whole year.
pub data Total {
  sums: format.Flat<Period>,
  households_in_deficit: Int = 0,
  people_in_deficit: Int = 0,
}

pub data Totals {
  currency: Text,
  households: Int = 0,
  people: Int = 0,
  unfinished: Int = 0,
  seasons: List<Total>,
  year: Total,
}

pub Totals is Json

// The totals of no households.
pub fn Totals.new(local: Survey) -> Totals {
  Totals {
    currency: local.currency,
    seasons: local.seasons.map(season => Total(season.name)),
    year: Total("year"),
  }
}

fn Total.new(name: Str) -> Total {
  nothing = Period {
    shortfall: format.Flat(Shortfall { ..drought.whole_year([]), name }),
    from_spending: 0,
    from_savings: 0,
    from_animals: 0,
    animals_sold: Map(),
    deficit: 0,
  }

  Total { sums: format.Flat(nothing) }
}

// Fails with a 409 if a total would be too large.
pub fn Totals.add_household(edit self, people: Int, own: Outlook) {
  @households += 1
  @people += people
  for at, edit season in @seasons { season.add(people, own.seasons[at]) }
  @year.add(people, own.year)
}

fn Total.add(edit self, people: Int, own: Period) {
  @sums = format.Flat(sum_of_periods(@sums.value, own))
  if own.deficit > 0 {
    @households_in_deficit += 1
    @people_in_deficit += people
  }
}

fn sum_of_periods(a: Period, b: Period) -> Period {
  Period {
    shortfall: format.Flat(sum_of_shortfalls(a.shortfall.value, b.shortfall.value)),
    from_spending: exact(a.from_spending.checked_add(b.from_spending)),
    from_savings: exact(a.from_savings.checked_add(b.from_savings)),
    from_animals: exact(a.from_animals.checked_add(b.from_animals)),
    animals_sold: sum_by_animal(a.animals_sold, b.animals_sold),
    deficit: exact(a.deficit.checked_add(b.deficit)),
  }
}

fn sum_of_shortfalls(a: Shortfall, b: Shortfall) -> Shortfall {
  Shortfall {
    name: a.name,
    food_short_before_kcal: exact(a.food_short_before_kcal.checked_add(b.food_short_before_kcal)),
    food_short_kcal: exact(a.food_short_kcal.checked_add(b.food_short_kcal)),
    staple_kg: exact(a.staple_kg.checked_add(b.staple_kg)),
    staple_cost: exact(a.staple_cost.checked_add(b.staple_cost)),
    income_lost: exact(a.income_lost.checked_add(b.income_lost)),
    extra_food_cost: exact(a.extra_food_cost.checked_add(b.extra_food_cost)),
    cash_needed: exact(a.cash_needed.checked_add(b.cash_needed)),
  }
}

// A herd sells at most 10,000 animals, so these counts stay small, like those of people.
fn sum_by_animal(a: Map<Name, Int>, b: Map<Name, Int>) -> Map<Name, Int> {
  var both = copy a
  for animal, heads in b { both.get_or_insert(animal, 0) += heads }

  both
}

fn exact<T>(take total: T?) -> T {
  total else fail error.conflict("a total is too large to give exactly", code: "too_large")
}
