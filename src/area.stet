// The outlook for a whole survey. Each household copes alone, and only then are its figures added
// to the others', so nothing that one can spare covers another's deficit.
import error
import format
import json { Json }
import ./drought { Shortfall }
import ./outlook { Outlook, Period }
import ./probing { Verdict }
import ./survey { Survey }
import ./units { Money, Name }

// A season, or the whole year.
pub data Total {
  sums: format.Flat<Period>,
  households_in_deficit: Int = 0,
  people_in_deficit: Int = 0,
}

// An interview whose year doesn't add up. Its own results say why.
pub data WithGaps { id: Text, verdict: Verdict }

pub data Totals {
  verdict: Verdict = :adds_up,
  with_gaps: List<WithGaps> = [],
  currency: Text,
  households: Int = 0,
  people: Int = 0,
  unfinished: Int = 0,
  seasons: List<Total>,
  year: Total,
}

pub Totals is Json

// What one finished interview adds to the totals. `allowances` has the deficit that its household
// may have in each season without being counted.
pub data HouseholdOutlook {
  id: Text,
  verdict: Verdict,
  people: Int,
  outlook: Outlook,
  allowances: List<Money>,
}

pub spec fn HouseholdOutlook.is_short_in(self, season: Int) -> Bool {
  @outlook.seasons.get(season) is some(own)
    and @allowances.get(season) is some(allowed)
    and own.deficit > allowed
}

spec fn HouseholdOutlook.is_ever_short(self, season_count: Int) -> Bool {
  any season in 0..season_count { @is_short_in(season) }
}

// For claims, each number in a period.
type Figure =
  | food_short_before_kcal
  | food_short_kcal
  | staple_kg
  | staple_cost
  | income_lost
  | extra_food_cost
  | cash_needed
  | from_spending
  | from_savings
  | from_animals
  | sold(animal: Text)
  | deficit

spec fn figure_in(period: Period, figure: Figure) -> Int {
  short = period.shortfall.value
  match figure {
    :food_short_before_kcal => short.food_short_before_kcal
    :food_short_kcal => short.food_short_kcal
    :staple_kg => short.staple_kg.units
    :staple_cost => short.staple_cost.units
    :income_lost => short.income_lost.units
    :extra_food_cost => short.extra_food_cost.units
    :cash_needed => short.cash_needed.units
    :from_spending => period.from_spending.units
    :from_savings => period.from_savings.units
    :from_animals => period.from_animals.units
    :sold(animal) => period.animals_sold.get(animal) else 0
    :deficit => period.deficit.units
  }
}

// `own` gives a household's outlook for this period, and `is_short` says whether it's counted.
spec fn Total.is_of(
  self,
  households: [HouseholdOutlook],
  own: fn(Outlook) -> Period?,
  is_short: fn(HouseholdOutlook) -> Bool,
) -> Bool {
  short = households.filter(each => is_short(each))
  @households_in_deficit == short.size
    and @people_in_deficit == short.sum(each => each.people)
    and every figure: Figure {
      figure_in(@sums.value, figure) == households.sum(each => {
        if own(each.outlook) is some(period) { figure_in(period, figure) } else { 0 }
      })
    }
}

spec fn Totals.show_gaps_of(self, households: [HouseholdOutlook]) -> Bool {
  flawed = households.filter(each => each.verdict is not :adds_up)
  @with_gaps == flawed.map(each => WithGaps { id: each.id, verdict: each.verdict })
    and (@verdict is :adds_up) == flawed.is_empty()
    and (@verdict is :incomplete) == households.any(each => each.verdict is :incomplete)
}

pub spec fn Totals.are_of(self, households: [HouseholdOutlook]) -> Bool {
  @show_gaps_of(households)
    and @households == households.size
    and @people == households.sum(each => each.people)
    and @year.is_of(households, own => own.year, each => each.is_ever_short(@seasons.size))
    and every at, season in @seasons {
      season.is_of(households, own => own.seasons.get(at), each => each.is_short_in(at))
    }
}

spec fn Total.name(self) -> Text { @sums.value.shortfall.value.name }

pub spec fn Totals.are_for(self, local: Survey) -> Bool {
  @currency == local.currency
    and @seasons.size == local.seasons.size
    and every at, season in @seasons { season.name() == local.seasons[at].name }
}

pub fn Totals.new(local: Survey) -> Totals {
  claim result.are_of([]) and result.are_for(local) and result.unfinished == 0

  Totals {
    currency: local.currency,
    seasons: local.seasons.map(season => Total(season.name)),
    year: Total("year"),
  }
}

fn Total.new(name: Str) -> Total {
  no_shortfall = Shortfall {
    name,
    food_short_before_kcal: 0,
    food_short_kcal: 0,
    staple_kg: 0,
    staple_cost: 0,
    income_lost: 0,
    extra_food_cost: 0,
    cash_needed: 0,
  }

  nothing = Period {
    shortfall: format.Flat(no_shortfall),
    from_spending: 0,
    from_savings: 0,
    from_animals: 0,
    animals_sold: Map(),
    deficit: 0,
  }

  Total { sums: format.Flat(nothing) }
}

// Fails with a 409 if a total would be too large.
pub fn Totals.add(edit self, household: HouseholdOutlook) {
  claim if succeeds {
    every earlier: List<HouseholdOutlook> {
      if (old self).are_of(earlier) { @are_of(earlier + [household]) }
    }
  }

  claim every local: Survey {
    if succeeds and (old self).are_for(local) { @are_for(local) }
  }

  HouseholdOutlook { id, verdict, people, outlook: own, allowances } = household
  if verdict is not :adds_up {
    @with_gaps.push(WithGaps { id, verdict })
    if @verdict is not :incomplete { @verdict = verdict }
  }

  @households += 1
  @people += people
  var is_ever_short = false
  for at, edit season in @seasons {
    invariant is_ever_short == household.is_ever_short(at)
    invariant at <= own.seasons.size and every past in 0..at {
      @seasons[past].gained(
        (old @seasons)[past],
        people,
        own.seasons[past],
        household.is_short_in(past),
      )
    }

    is_short = own.seasons[at].deficit > allowances[at]
    season.add(people, own.seasons[at], is_short)
    is_ever_short = is_ever_short or is_short
  }

  @year.add(people, own.year, is_ever_short)
}

spec fn Total.gained(self, before: Total, people: Int, own: Period, is_short: Bool) -> Bool {
  @name() == before.name()
    and @households_in_deficit == before.households_in_deficit + (if is_short { 1 } else { 0 })
    and @people_in_deficit == before.people_in_deficit + (if is_short { people } else { 0 })
    and every figure: Figure {
      figure_in(@sums.value, figure)
        == figure_in(before.sums.value, figure) + figure_in(own, figure)
    }
}

fn Total.add(edit self, people: Int, own: Period, is_short: Bool) {
  claim if succeeds { @gained(old self, people, own, is_short) }

  @sums = format.Flat(sum_of_periods(@sums.value, own))
  if is_short {
    @households_in_deficit += 1
    @people_in_deficit += people
  }
}

fn sum_of_periods(a: Period, b: Period) -> Period {
  Period {
    shortfall: format.Flat(sum_of_shortfalls(a.shortfall.value, b.shortfall.value)),
    from_spending: exact(a.from_spending.checked_add(b.from_spending)),
    from_savings: exact(a.from_savings.checked_add(b.from_savings)),
    from_animals: exact(a.from_animals.checked_add(b.from_animals)),
    animals_sold: sum_by_animal(a.animals_sold, b.animals_sold),
    deficit: exact(a.deficit.checked_add(b.deficit)),
  }
}

fn sum_of_shortfalls(a: Shortfall, b: Shortfall) -> Shortfall {
  Shortfall {
    name: a.name,
    food_short_before_kcal: exact(a.food_short_before_kcal.checked_add(b.food_short_before_kcal)),
    food_short_kcal: exact(a.food_short_kcal.checked_add(b.food_short_kcal)),
    staple_kg: exact(a.staple_kg.checked_add(b.staple_kg)),
    staple_cost: exact(a.staple_cost.checked_add(b.staple_cost)),
    income_lost: exact(a.income_lost.checked_add(b.income_lost)),
    extra_food_cost: exact(a.extra_food_cost.checked_add(b.extra_food_cost)),
    cash_needed: exact(a.cash_needed.checked_add(b.cash_needed)),
  }
}

// A herd sells at most 10,000 animals, so these counts stay small, like those of people.
fn sum_by_animal(a: Map<Name, Int>, b: Map<Name, Int>) -> Map<Name, Int> {
  claim every animal: Text {
    (result.get(animal) else 0) == (a.get(animal) else 0) + (b.get(animal) else 0)
  }

  var both = copy a
  for animal, heads in b {
    invariant every name: Text {
      (both.get(name) else 0)
        == (a.get(name) else 0) + if _rest.has(name) { 0 } else { b.get(name) else 0 }
    }

    both.get_or_insert(animal, 0) += heads
  }

  both
}

fn exact<T>(take total: T?) -> T {
  total else fail error.conflict("a total is too large to give exactly", code: "too_large")
}
