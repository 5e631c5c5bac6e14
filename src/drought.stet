// What a drought's losses leave a household short of, in food and in cash. stakes.stet says what
// those losses are. `estimate` is the shortfall in the results, and an outlook builds on
// `Baseline.after` in the same way.
//
// The household is taken to do just as it did in the year that it described: it eats and sells the
// same share of its harvest, and buys the same food. It gets no more for what it sells.
part lemmas/drought

import json { Json }
import ./diet
import ./scenario { PriceRise, Shock }
import ./stakes { Kcal, Losses, Stake }
import ./survey { Survey }
import ./units { Kg, Money }
import ./year { Year }

pub data Shortfall {
  name: Text,  // of the season, or "year"
  food_short_before_kcal: Int,
  food_short_kcal: Int,
  staple_kg: Kg,  // what would make up `food_short_kcal`
  staple_cost: Money,
  income_lost: Money,
  extra_food_cost: Money,
  cash_needed: Money,  // the three sums above
}

pub data Estimate { shock: Shock, seasons: List<Shortfall>, year: Shortfall }
pub Estimate is Json

// A season before any drought: its diet, and the staple that would make up a shortage.
pub data Baseline {
  name: Text,
  needed_kcal: Kcal,
  eaten_kcal: Kcal,
  staple_price: Stake,
  staple_kcal_per_kg: Kcal,
} where staple_kcal_per_kg > 0

// Whatever the shock, each season is short of at least the need that its counted meals didn't meet.
spec fn Estimate.covers_hunger(self, local: Survey, year: Year, people: Int) -> Bool {
  every at, season in @seasons {
    eaten = diet.eaten_kcal(year.foods, local.seasons.size, at)
    max(local.exact_need(people, at) - eaten, 0) == season.food_short_before_kcal
      and season.food_short_before_kcal <= season.food_short_kcal
  }
}

pub fn estimate(local: Survey, year: Year, people: Int, shock: Shock) -> Estimate {
  claim result.shock == shock and result.seasons.size == local.seasons.size
  claim every at, season in result.seasons {
    lost = stakes.by_season(year, local.seasons.size)[at].shock_losses(shock)
    season.is_of(baselines(local, year, people)[at], lost)
  }

  claim result.year.is_total(result.seasons)
  claim result.covers_hunger(local, year, people)

  (usual, at_stake) = (baselines(local, year, people), stakes.by_season(year, local.seasons.size))
  seasons = List.filled_by(usual.size, at => usual[at].after(at_stake[at].shock_losses(shock)))
  Estimate { shock, seasons, year: whole_year(seasons) }
}

spec fn Shortfall.is_total(self, seasons: [Shortfall]) -> Bool {
  @food_short_kcal == seasons.sum(season => season.food_short_kcal)
    and @cash_needed.units == seasons.sum(season => season.cash_needed.units)
}

// A season in which the household ate more than it needed doesn't make up for a hungry one.
pub fn whole_year(seasons: [Shortfall]) -> Shortfall {
  Shortfall {
    name: "year",
    food_short_before_kcal: seasons.sum(season => season.food_short_before_kcal),
    food_short_kcal: seasons.sum(season => season.food_short_kcal),
    staple_kg: seasons.sum(season => season.staple_kg),
    staple_cost: seasons.sum(season => season.staple_cost),
    income_lost: seasons.sum(season => season.income_lost),
    extra_food_cost: seasons.sum(season => season.extra_food_cost),
    cash_needed: seasons.sum(season => season.cash_needed),
  }
}

pub spec fn Baseline.is_of(self, local: Survey, year: Year, people: Int, at: Int) -> Bool {
  @needed_kcal == local.exact_need(people, at)
    and @eaten_kcal == diet.eaten_kcal(year.foods, local.seasons.size, at)
    and local.food(local.staple) is some(staple)
    and staple.price_per_kg.get(at)?.units == @staple_price.units
    and staple.kcal_per_kg == @staple_kcal_per_kg
}

pub fn baselines(local: Survey, year: Year, people: Int) -> List<Baseline> {
  claim result.size == local.seasons.size
  claim every at, baseline in result { baseline.is_of(local, year, people, at) }

  (season_count, staple) = (local.seasons.size, local.staple_food())
  eaten = diet.by_season(year.foods, season_count)
  List.filled_by(season_count, at => Baseline {
    name: local.seasons[at].name,
    needed_kcal: local.kcal_needed(people, at),
    eaten_kcal: eaten[at].total(),
    staple_price: staple.price_per_kg[at],
    staple_kcal_per_kg: staple.kcal_per_kg,
  })
}

spec fn Shortfall.is_of(self, baseline: Baseline, lost: Losses) -> Bool {
  @food_short_kcal == baseline.short_after(lost)
    and @income_lost == lost.income
    and @extra_food_cost == lost.extra_food_cost
    and @cash_needed.units == baseline.cash_after(lost)
}

spec fn rounds_up(figure: Int, numerator: Int, denominator: Int) -> Bool {
  (figure - 1) * denominator < numerator <= figure * denominator
}

pub fn Baseline.after(self, lost: Losses) -> Shortfall {
  claim result.cash_needed >= 0 and result.is_of(self, lost)

  // Each figure is less than a gram or a hundredth above the exact one, whatever the prices are.
  claim rounds_up(result.staple_kg.units, result.food_short_kcal * 1_000, @staple_kcal_per_kg)
  claim rounds_up(
    result.staple_cost.units,
    result.staple_kg.units * @staple_price.units * (100 + lost.staple_rise),
    100_000,
  )

  unmet = @needed_kcal - @eaten_kcal
  food_short_kcal = max(unmet + lost.kcal, 0)
  staple_kg = weight_with(food_short_kcal, @staple_kcal_per_kg)
  staple_cost = cost_of(staple_kg, @staple_price, lost.staple_rise)
  Shortfall {
    name: @name,
    food_short_before_kcal: max(unmet, 0),
    food_short_kcal,
    staple_kg,
    staple_cost,
    income_lost: lost.income,
    extra_food_cost: lost.extra_food_cost,
    cash_needed: staple_cost + lost.income + lost.extra_food_cost,
  }
}

pub fn weight_with(kcal: Int, kcal_per_kg: Int) -> Kg {
  Kg.units(scale(kcal, Kg(1).units, kcal_per_kg))
}

pub fn cost_of(kg: Kg, price_per_kg: Money, rise: PriceRise) -> Money {
  price_per_100_kg = price_per_kg.units * (100 + rise)
  Money.units(scale(price_per_100_kg, kg.units, Kg(100).units))
}

// This rounds up, so that a shortfall is never understated.
fn scale(amount: Int, numerator: Int, denominator: Int) -> Int {
  require denominator > 0
  claim result == scaled(amount, numerator, denominator)

  amount.mul_div(numerator, denominator, :ceiling) else panic("figures and shocks are bounded")
}

// The same sums without any limit on their size, for claims.
pub spec fn scaled(amount: Int, numerator: Int, denominator: Int) -> Int {
  (amount * numerator).ceil_div(max(denominator, 1))
}

spec fn Baseline.short_after(self, lost: Losses) -> Int {
  max(@needed_kcal - @eaten_kcal + lost.kcal, 0)
}

pub spec fn Baseline.cash_after(self, lost: Losses) -> Int {
  grams = scaled(@short_after(lost), 1_000, @staple_kcal_per_kg)
  scaled(@staple_price.units * (100 + lost.staple_rise), grams, 100_000)
    + lost.income.units
    + lost.extra_food_cost.units
}

pub proof fn a_worse_shock_never_helps(
  local: Survey,
  year: Year,
  people: Int,
  mild: Shock,
  worse: Shock,
) {
  require mild.harvest_loss <= worse.harvest_loss, mild.price_rise <= worse.price_rise
  claim if estimate(local, year, people, mild) returns lesser
      and estimate(local, year, people, worse) returns greater {
    lesser.is_within(greater)
  }

  if baselines(local, year, people) returns usual
      and stakes.by_season(year, local.seasons.size) returns at_stake
      and estimate(local, year, people, mild) returns lesser
      and estimate(local, year, people, worse) returns greater {
    prove every at in 0..usual.size { lesser.seasons[at].is_within(greater.seasons[at]) } by {
      if at_stake[at].shock_losses(mild) returns few
          and at_stake[at].shock_losses(worse) returns many {
        greater_losses_never_help(usual[at], few, many)
      }
    }
  }
}

spec fn Estimate.is_within(self, other: Estimate) -> Bool {
  @year.is_within(other.year)
    and @seasons.size == other.seasons.size
    and every at, season in @seasons { season.is_within(other.seasons[at]) }
}

spec fn Shortfall.is_within(self, other: Shortfall) -> Bool {
  @food_short_kcal <= other.food_short_kcal and @cash_needed <= other.cash_needed
}
