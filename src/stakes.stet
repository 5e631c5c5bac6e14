// What each of a household's livelihoods gives it in a season, and how much of that a shock or a
// scenario takes.
part lemmas/stakes

import ./cash { Payment, Purpose }
import ./diet
import ./scenario { PriceRise, Scenario, Shock }
import ./units { Money }
import ./year { FoodYear, Year }

// The kcal or the hundredths that depend on a food, an animal, or a kind of earnings or expense.
// `is_crop` marks the meals and sales out of this year's harvest, which are all that a shock cuts.
pub data Part { name: Text, amount: Int, is_crop: Bool = false } where amount >= 0

// `own_meals` and `own_sales` are out of this year's produce.
pub data Stakes {
  own_meals: List<Part> = [],
  own_sales: List<Part> = [],
  received_meals: List<Part> = [],
  earnings: List<Part>,
  animal_sales: List<Part>,
  food_purchases: List<Part>,
  expenses: List<Part>,
}

pub type Kcal = Int where it >= 0
pub type Stake = Money where it >= 0

// What a drought takes in one season.
pub data Losses { kcal: Kcal, income: Stake, extra_food_cost: Stake, staple_rise: PriceRise }

pub spec fn Losses.are_within(self, other: Losses) -> Bool {
  @kcal <= other.kcal
    and @income <= other.income
    and @extra_food_cost <= other.extra_food_cost
    and @staple_rise <= other.staple_rise
}

pub spec fn Losses.are_none(self) -> Bool {
  @kcal == 0 and @income == 0 and @extra_food_cost == 0 and @staple_rise == 0
}

pub spec fn known_sum(payments: [Payment], purpose: Purpose, season: Int) -> Int {
  payments.sum(payment => if payment.purpose == purpose and payment.season == season {
    payment.hundredths()
  } else {
    0
  })
}

spec fn total(parts: [Part]) -> Int { parts.sum(part => part.amount) }

spec fn crop_total(parts: [Part]) -> Int {
  parts.sum(part => if part.is_crop { part.amount } else { 0 })
}

pub fn by_season(year: Year, season_count: Size) -> List<Stakes> {
  claim result.size == season_count
  claim every at in 0..season_count {
    total(result[at].expenses) == known_sum(year.payments, :expense, at)
      and total(result[at].food_purchases) == known_sum(year.payments, :food_purchase, at)
  }

  // The meals that a poor harvest cuts are those that the budget puts down to the harvest.
  claim every at, eaten in diet.by_season(year.foods, season_count) {
    crop_total(result[at].own_meals) == eaten.harvest
  }

  var seasons = List.filled_by(season_count, at => Stakes {
    earnings: paid(year.payments, :earning, at),
    animal_sales: paid(year.payments, :animal_sale, at),
    food_purchases: paid(year.payments, :food_purchase, at),
    expenses: paid(year.payments, :expense, at),
  })

  food_sales = year.payments.filter(payment => payment.purpose is :crop_sale | :produce_sale)
  for done, food_year in year.foods {
    invariant every at in 0..season_count {
      crop_total(seasons[at].own_meals) == diet.harvest_kcal(year.foods[..done], season_count, at)
    }

    add_food(edit seasons, food_year, food_sales.filter(sale => sale.item == food_year.food.name))
  }

  seasons
}

fn add_food(edit seasons: [Stakes], food_year: FoodYear, sales: [Payment]) {
  claim every at, season in seasons {
    was = (old seasons)[at]
    crop_total(season.own_meals)
        == crop_total(was.own_meals) + diet.harvest_part(food_year, seasons.size, at)
      and season.expenses == was.expenses
      and season.food_purchases == was.food_purchases
  }

  (name, is_crop) = (food_year.food.name, not food_year.food.from_animals)
  for at, part in diet.food_by_season(food_year, seasons.size) {
    (own, received) = (part.eaten.harvest + part.eaten.animals, part.eaten.received)
    sold = part.sources.own_sales(cash.known(sales, sale => sale.season == at)).units

    // Most of a long interview's parts would be zero, and each copies its name.
    if own != 0 {
      seasons[at].own_meals.push(Part { name, amount: own, is_crop })
    }

    if sold != 0 {
      seasons[at].own_sales.push(Part { name, amount: sold, is_crop })
    }

    if received != 0 {
      seasons[at].received_meals.push(Part { name, amount: received })
    }
  }
}

// A season's known sums for one purpose.
fn paid(payments: [Payment], purpose: Purpose, season: Int) -> List<Part> {
  claim total(result) == known_sum(payments, purpose, season)

  payments
    .filter(payment => payment.purpose == purpose and payment.season == season)
    .filter_map(payment => Part { name: payment.item, amount: (try payment.sum.amount()).units })
}

spec fn exact_sum(parts: [Part], percent: fn(Text) -> Int) -> Int {
  parts.sum(part => part.amount * percent(part.name))
}

// Each figure is summed exactly over its names, and then rounded up once.
pub spec fn Stakes.lose(self, lost: Losses, under: Scenario, staple: Text) -> Bool {
  meals = exact_sum(@own_meals, name => under.yield_loss.get(name) else 0)
    + exact_sum(@received_meals, name => under.received_loss.get(name) else 0)
  income = exact_sum(@own_sales, name => under.yield_loss.get(name) else 0)
    + exact_sum(@earnings, name => under.earnings_loss.get(name) else 0)
    + exact_sum(@animal_sales, name => under.animal_price_fall.get(name) else 0)
  extra_cost = exact_sum(@food_purchases, name => under.price_rise.get(name) else 0)
  lost.kcal == meals.ceil_div(100)
    and lost.income.units == income.ceil_div(100)
    and lost.extra_food_cost.units == extra_cost.ceil_div(100)
    and lost.staple_rise == (under.price_rise.get(staple) else 0)
}

pub spec fn Stakes.exact_cut(self, under: Scenario) -> Int {
  exact_sum(@expenses, name => under.spending_cut.get(name) else 0) / 100
}

pub fn Stakes.losses(self, under: Scenario, staple: Str) -> Losses {
  claim @lose(result, under, staple)

  meals = weighted(@own_meals, name => under.yield_loss.get(name) else 0)
    + weighted(@received_meals, name => under.received_loss.get(name) else 0)
  income = weighted(@own_sales, name => under.yield_loss.get(name) else 0)
    + weighted(@earnings, name => under.earnings_loss.get(name) else 0)
    + weighted(@animal_sales, name => under.animal_price_fall.get(name) else 0)
  extra_cost = weighted(@food_purchases, name => under.price_rise.get(name) else 0)
  rounded_losses(meals, income, extra_cost, staple_rise: under.price_rise.get(staple) else 0)
}

pub fn Stakes.shock_losses(self, shock: Shock) -> Losses {
  claim result.kcal == (crop_total(@own_meals) * shock.harvest_loss).ceil_div(100)
  claim result.income.units == (crop_total(@own_sales) * shock.harvest_loss).ceil_div(100)
  claim result.extra_food_cost.units == (total(@food_purchases) * shock.price_rise).ceil_div(100)
  claim result.staple_rise == shock.price_rise

  rounded_losses(
    meals: from_crops(@own_meals) * shock.harvest_loss,
    income: from_crops(@own_sales) * shock.harvest_loss,
    extra_cost: weighted(@food_purchases, _ => shock.price_rise),
    staple_rise: shock.price_rise,
  )
}

fn from_crops(parts: [Part]) -> i128 {
  parts.sum(part => if part.is_crop { i128(part.amount) } else { 0 })
}

// Each sum is of amounts times their percents.
fn rounded_losses(meals: i128, income: i128, extra_cost: i128, staple_rise: PriceRise) -> Losses {
  Losses {
    kcal: rounded_up(meals),
    income: Money.units(rounded_up(income)),
    extra_food_cost: Money.units(rounded_up(extra_cost)),
    staple_rise,
  }
}

// The most of its expenses that the household would give up, rounded down.
pub fn Stakes.spending_cut(self, under: Scenario) -> Money {
  claim result.units == @exact_cut(under)
  claim 0 <= result.units <= @expenses.sum(part => part.amount)

  Money.units(Int(weighted(@expenses, name => under.spending_cut.get(name) else 0) / 100))
}

// The sum of each part times its percent. It isn't divided by 100 yet, so it's exact.
fn weighted(parts: [Part], percent: fn(Text) -> Int) -> i128 {
  parts.sum(part => i128(part.amount) * percent(part.name))
}

fn rounded_up(weighted_sum: i128) -> Int { Int((weighted_sum + 99) / 100) }
