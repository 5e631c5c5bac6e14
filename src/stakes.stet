// What each of a household's livelihoods gives it in a season, and how much of that a scenario
// takes.
part lemmas/stakes

import ./cash { Payment, Purpose }
import ./diet
import ./scenario { PriceRise, Scenario }
import ./units { Money }
import ./year { Year }

// The kcal or the hundredths that depend on a food, an animal, or a kind of earnings or expense.
pub data Part { name: Text, amount: Int } where amount >= 0

// `own_meals` and `own_sales` are out of this year's produce.
pub data Stakes {
  own_meals: List<Part> = [],
  own_sales: List<Part> = [],
  received_meals: List<Part> = [],
  earnings: List<Part>,
  animal_sales: List<Part>,
  food_purchases: List<Part>,
  expenses: List<Part>,
}

pub type Kcal = Int where it >= 0
pub type Stake = Money where it >= 0

// What a drought takes in one season.
pub data Losses { kcal: Kcal, income: Stake, extra_food_cost: Stake, staple_rise: PriceRise }

pub spec fn Losses.are_within(self, other: Losses) -> Bool {
  @kcal <= other.kcal
    and @income <= other.income
    and @extra_food_cost <= other.extra_food_cost
    and @staple_rise <= other.staple_rise
}

pub spec fn Losses.are_none(self) -> Bool {
  @kcal == 0 and @income == 0 and @extra_food_cost == 0 and @staple_rise == 0
}

pub spec fn known_expenses(payments: [Payment], season: Int) -> Int {
  payments.sum(payment => if payment.purpose is :expense and payment.season == season {
    payment.hundredths()
  } else {
    0
  })
}

pub fn by_season(year: Year, season_count: Size) -> List<Stakes> {
  claim result.size == season_count
  claim every at in 0..season_count {
    result[at].expenses.sum(part => part.amount) == known_expenses(year.payments, at)
  }

  var seasons = List.filled_by(season_count, at => Stakes {
    earnings: paid(year.payments, :earning, at),
    animal_sales: paid(year.payments, :animal_sale, at),
    food_purchases: paid(year.payments, :food_purchase, at),
    expenses: paid(year.payments, :expense, at),
  })

  food_sales = year.payments.filter(payment => payment.purpose is :crop_sale | :produce_sale)
  for food_year in year.foods {
    name = food_year.food.name
    sales = food_sales.filter(sale => sale.item == name)
    for at, part in diet.food_by_season(food_year, season_count) {
      own_sales = part.own_sales(cash.known(sales, sale => sale.season == at))
      seasons[at].own_meals.push(Part { name, amount: part.eaten.harvest + part.eaten.animals })
      seasons[at].own_sales.push(Part { name, amount: own_sales.units })
      seasons[at].received_meals.push(Part { name, amount: part.eaten.received })
    }
  }

  seasons
}

// A season's known sums for one purpose.
fn paid(payments: [Payment], purpose: Purpose, season: Int) -> List<Part> {
  claim result.sum(part => part.amount)
    == payments.sum(payment => if payment.purpose == purpose and payment.season == season {
      payment.hundredths()
    } else {
      0
    })

  payments
    .filter(payment => payment.purpose == purpose and payment.season == season)
    .filter_map(payment => Part { name: payment.item, amount: (try payment.sum.amount()).units })
}

spec fn exact_sum(parts: [Part], percent: fn(Text) -> Int) -> Int {
  parts.sum(part => part.amount * percent(part.name))
}

// Each figure is summed exactly over its names, and then rounded up once.
pub spec fn Stakes.lose(self, lost: Losses, under: Scenario, staple: Text) -> Bool {
  meals = exact_sum(@own_meals, name => under.yield_loss.get(name) else 0)
    + exact_sum(@received_meals, name => under.received_loss.get(name) else 0)
  income = exact_sum(@own_sales, name => under.yield_loss.get(name) else 0)
    + exact_sum(@earnings, name => under.earnings_loss.get(name) else 0)
    + exact_sum(@animal_sales, name => under.animal_price_fall.get(name) else 0)
  extra_cost = exact_sum(@food_purchases, name => under.price_rise.get(name) else 0)
  lost.kcal == meals.ceil_div(100)
    and lost.income.units == income.ceil_div(100)
    and lost.extra_food_cost.units == extra_cost.ceil_div(100)
    and lost.staple_rise == (under.price_rise.get(staple) else 0)
}

pub spec fn Stakes.exact_cut(self, under: Scenario) -> Int {
  exact_sum(@expenses, name => under.spending_cut.get(name) else 0) / 100
}

pub fn Stakes.losses(self, under: Scenario, staple: Str) -> Losses {
  claim @lose(result, under, staple)

  meals = weighted(@own_meals, name => under.yield_loss.get(name) else 0)
    + weighted(@received_meals, name => under.received_loss.get(name) else 0)
  income = weighted(@own_sales, name => under.yield_loss.get(name) else 0)
    + weighted(@earnings, name => under.earnings_loss.get(name) else 0)
    + weighted(@animal_sales, name => under.animal_price_fall.get(name) else 0)
  extra_cost = weighted(@food_purchases, name => under.price_rise.get(name) else 0)
  Losses {
    kcal: rounded_up(meals),
    income: Money.units(rounded_up(income)),
    extra_food_cost: Money.units(rounded_up(extra_cost)),
    staple_rise: under.price_rise.get(staple) else 0,
  }
}

// The most of its expenses that the household would give up, rounded down.
pub fn Stakes.spending_cut(self, under: Scenario) -> Money {
  claim result.units == @exact_cut(under)
  claim 0 <= result.units <= @expenses.sum(part => part.amount)

  Money.units(Int(weighted(@expenses, name => under.spending_cut.get(name) else 0) / 100))
}

// The sum of each part times its percent. It isn't divided by 100 yet, so it's exact.
fn weighted(parts: [Part], percent: fn(Text) -> Int) -> i128 {
  parts.sum(part => i128(part.amount) * percent(part.name))
}

fn rounded_up(weighted_sum: i128) -> Int { Int((weighted_sum + 99) / 100) }
