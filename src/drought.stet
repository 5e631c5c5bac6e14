// What a poor harvest or dearer food would leave a household short of.
//
// The household is taken to do just as it did in the year that it described: it eats and sells the
// same share of its harvest, and buys the same food. It gets no more for what it sells.
part lemmas/drought

import json { Json }
import ./cash
import ./diet
import ./scenario { PriceRise, Shock }
import ./stakes { Kcal, Losses, Stake }
import ./survey { Survey }
import ./units { Kg, Money }
import ./year { Year }

pub data Shortfall {
  name: Text,  // of the season, or "year"
  food_short_before_kcal: Int,
  food_short_kcal: Int,
  staple_kg: Kg,  // what would make up `food_short_kcal`
  staple_cost: Money,
  income_lost: Money,
  extra_food_cost: Money,
  cash_needed: Money,  // the three sums above
}

pub data Estimate { shock: Shock, seasons: List<Shortfall>, year: Shortfall }
pub Estimate is Json

// What a shock could affect in one season.
pub data Exposure {
  name: Text,
  needed_kcal: Kcal,
  eaten_kcal: Kcal,
  harvest_kcal: Kcal,
  harvest_income: Stake,
  food_spending: Stake,
  staple_price: Stake,
  staple_kcal_per_kg: Kcal,
} where staple_kcal_per_kg > 0

spec fn Estimate.is_of(self, exposed: [Exposure], shock: Shock) -> Bool {
  @shock == shock
    and @seasons.size == exposed.size
    and (every at, season in @seasons {
      season.food_short_kcal == exact_food_short(exposed[at], shock)
        and season.cash_needed.units == exact_cash_needed(exposed[at], shock)
    })
    and @year.food_short_kcal == exposed.sum(exposure => exact_food_short(exposure, shock))
    and @year.cash_needed.units == exposed.sum(exposure => exact_cash_needed(exposure, shock))
}

// Whatever the shock, each season is short of at least the need that its counted meals didn't meet.
spec fn Estimate.covers_hunger(self, local: Survey, year: Year, people: Int) -> Bool {
  every at, season in @seasons {
    eaten = diet.eaten_kcal(year.foods, local.seasons.size, at)
    max(local.exact_need(people, at) - eaten, 0) == season.food_short_before_kcal
      and season.food_short_before_kcal <= season.food_short_kcal
  }
}

pub fn estimate(local: Survey, year: Year, people: Int, shock: Shock) -> Estimate {
  claim result.is_of(exposures(local, year, people), shock)
  claim result.covers_hunger(local, year, people)

  seasons = exposures(local, year, people).map(exposure => shortfall(exposure, shock))
  Estimate { shock, seasons, year: whole_year(seasons) }
}

// A season in which the household ate more than it needed doesn't make up for a hungry one.
pub fn whole_year(seasons: [Shortfall]) -> Shortfall {
  Shortfall {
    name: "year",
    food_short_before_kcal: seasons.sum(season => season.food_short_before_kcal),
    food_short_kcal: seasons.sum(season => season.food_short_kcal),
    staple_kg: seasons.sum(season => season.staple_kg),
    staple_cost: seasons.sum(season => season.staple_cost),
    income_lost: seasons.sum(season => season.income_lost),
    extra_food_cost: seasons.sum(season => season.extra_food_cost),
    cash_needed: seasons.sum(season => season.cash_needed),
  }
}

// This leaves out `harvest_income`, which is only tested.
pub spec fn Exposure.is_of(self, local: Survey, year: Year, people: Int, at: Int) -> Bool {
  @needed_kcal == local.exact_need(people, at)
    and @eaten_kcal == diet.eaten_kcal(year.foods, local.seasons.size, at)
    and @food_spending.units == year.payments.sum(payment => {
      if payment.purpose is :food_purchase and payment.season == at {
        payment.hundredths()
      } else {
        0
      }
    })
    and local.food(local.staple) is some(staple)
    and staple.price_per_kg.get(at)?.units == @staple_price.units
    and staple.kcal_per_kg == @staple_kcal_per_kg
}

pub fn exposures(local: Survey, year: Year, people: Int) -> List<Exposure> {
  claim result.size == local.seasons.size
  claim every at, exposure in result { exposure.is_of(local, year, people, at) }
  claim every at, exposure in result {
    exposure.harvest_kcal == diet.by_season(year.foods, local.seasons.size)[at].harvest
  }

  (season_count, staple) = (local.seasons.size, local.staple_food())
  (eaten, income) = (diet.by_season(year.foods, season_count), harvest_income(year, season_count))
  purchases = year.payments.filter(payment => payment.purpose is :food_purchase)
  List.filled_by(season_count, at => Exposure {
    name: local.seasons[at].name,
    needed_kcal: local.kcal_needed(people, at),
    eaten_kcal: eaten[at].total(),
    harvest_kcal: eaten[at].harvest,
    harvest_income: income[at],
    food_spending: cash.known(purchases, purchase => purchase.season == at),
    staple_price: staple.price_per_kg[at],
    staple_kcal_per_kg: staple.kcal_per_kg,
  })
}

// Each season's crop sales, without the part that came out of stocks.
fn harvest_income(year: Year, season_count: Size) -> List<Money> {
  var totals = List.filled(season_count, Money(0))
  crop_sales = year.payments.filter(payment => payment.purpose is :crop_sale)
  for food_year in year.foods {
    sales = crop_sales.filter(sale => sale.item == food_year.food.name)
    for at, part in diet.food_by_season(food_year, season_count) {
      totals[at] += part.own_sales(cash.known(sales, sale => sale.season == at))
    }
  }

  totals
}

spec fn rounds_up(figure: Int, numerator: Int, denominator: Int) -> Bool {
  (figure - 1) * denominator < numerator <= figure * denominator
}

pub fn shortfall(exposure: Exposure, shock: Shock) -> Shortfall {
  claim result.food_short_kcal == exact_food_short(exposure, shock)
  claim result.cash_needed.units == exact_cash_needed(exposure, shock)

  // Each figure is less than a gram or a hundredth above the exact one, whatever the prices are.
  claim rounds_up(
    result.staple_kg.units,
    result.food_short_kcal * 1_000,
    exposure.staple_kcal_per_kg,
  )
  claim rounds_up(
    result.staple_cost.units,
    result.staple_kg.units * exposure.staple_price.units * (100 + shock.price_rise),
    100_000,
  )
  claim rounds_up(result.income_lost.units, exposure.harvest_income.units * shock.harvest_loss, 100)
  claim rounds_up(
    result.extra_food_cost.units,
    exposure.food_spending.units * shock.price_rise,
    100,
  )

  exposure.after(Losses {
    kcal: percent_of(exposure.harvest_kcal, shock.harvest_loss),
    income: Money.units(percent_of(exposure.harvest_income.units, shock.harvest_loss)),
    extra_food_cost: Money.units(percent_of(exposure.food_spending.units, shock.price_rise)),
    staple_rise: shock.price_rise,
  })
}

pub fn Exposure.after(self, lost: Losses) -> Shortfall {
  claim result.cash_needed >= 0 and result.cash_needed.units == @cash_after(lost)

  unmet = @needed_kcal - @eaten_kcal
  food_short_kcal = max(unmet + lost.kcal, 0)
  staple_kg = weight_with(food_short_kcal, @staple_kcal_per_kg)
  staple_cost = cost_of(staple_kg, @staple_price, lost.staple_rise)
  Shortfall {
    name: @name,
    food_short_before_kcal: max(unmet, 0),
    food_short_kcal,
    staple_kg,
    staple_cost,
    income_lost: lost.income,
    extra_food_cost: lost.extra_food_cost,
    cash_needed: staple_cost + lost.income + lost.extra_food_cost,
  }
}

pub fn weight_with(kcal: Int, kcal_per_kg: Int) -> Kg {
  Kg.units(scale(kcal, Kg(1).units, kcal_per_kg))
}

pub fn cost_of(kg: Kg, price_per_kg: Money, rise: PriceRise) -> Money {
  price_per_100_kg = price_per_kg.units * (100 + rise)
  Money.units(scale(price_per_100_kg, kg.units, Kg(100).units))
}

fn percent_of(amount: Int, percent: Int) -> Int { scale(amount, percent, 100) }

// This rounds up, so that a shortfall is never understated.
fn scale(amount: Int, numerator: Int, denominator: Int) -> Int {
  require denominator > 0
  claim result == scaled(amount, numerator, denominator)

  amount.mul_div(numerator, denominator, :ceiling) else panic("figures and shocks are bounded")
}

// The same sums without any limit on their size, for claims.
pub spec fn scaled(amount: Int, numerator: Int, denominator: Int) -> Int {
  (amount * numerator).ceil_div(max(denominator, 1))
}

spec fn exact_food_short(exposure: Exposure, shock: Shock) -> Int {
  left = exposure.eaten_kcal - scaled(exposure.harvest_kcal, shock.harvest_loss, 100)
  max(exposure.needed_kcal - left, 0)
}

spec fn exact_cash_needed(exposure: Exposure, shock: Shock) -> Int {
  grams = scaled(exact_food_short(exposure, shock), 1_000, exposure.staple_kcal_per_kg)
  scaled(exposure.staple_price.units * (100 + shock.price_rise), grams, 100_000)
    + scaled(exposure.harvest_income.units, shock.harvest_loss, 100)
    + scaled(exposure.food_spending.units, shock.price_rise, 100)
}

pub spec fn Exposure.cash_after(self, lost: Losses) -> Int {
  grams = scaled(max(@needed_kcal - @eaten_kcal + lost.kcal, 0), 1_000, @staple_kcal_per_kg)
  scaled(@staple_price.units * (100 + lost.staple_rise), grams, 100_000)
    + lost.income.units
    + lost.extra_food_cost.units
}

pub proof fn a_worse_shock_never_helps(
  local: Survey,
  year: Year,
  people: Int,
  mild: Shock,
  worse: Shock,
) {
  require mild.harvest_loss <= worse.harvest_loss, mild.price_rise <= worse.price_rise
  claim if estimate(local, year, people, mild) returns lesser
      and estimate(local, year, people, worse) returns greater {
    lesser.is_within(greater)
  }

  if exposures(local, year, people) returns exposed {
    prove every exposure in exposed {
      exact_food_short(exposure, mild) <= exact_food_short(exposure, worse)
        and exact_cash_needed(exposure, mild) <= exact_cash_needed(exposure, worse)
    } by {
      a_worse_shock_never_helps_a_season(exposure, mild, worse)
    }
  }
}

spec fn Estimate.is_within(self, other: Estimate) -> Bool {
  @year.is_within(other.year)
    and @seasons.size == other.seasons.size
    and every at, season in @seasons { season.is_within(other.seasons[at]) }
}

spec fn Shortfall.is_within(self, other: Shortfall) -> Bool {
  @food_short_kcal <= other.food_short_kcal and @cash_needed <= other.cash_needed
}
