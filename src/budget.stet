// A household's food and cash in each season. Every total is of the figures that are known.
import json { Json }
import ./cash { Payment, Purpose }
import ./diet { Energy }
import ./granary
import ./survey { Survey }
import ./units { Kg, Money, Name }
import ./year { FoodYear, Year }

pub data Diet { needed_kcal: Int, eaten_kcal: Int, percent_of_need: Int, kcal_from: Energy }
pub data Income { crops: Money, animal_products: Money, animals: Money, earnings: Money }
pub data Spending { food: Money, animals: Money, other: Money }

// A season, or the whole year.
pub data Period { name: Text, diet: Diet, income: Income, spending: Spending, net_cash: Money }

// `said_kg` has the total for each event, which is none if any part of it is unknown.
pub data FoodAccount { food: Name, said_kg: Map<Text, Kg?>, counted_as_eaten_kg: Kg }

pub data Budget {
  seasons: List<Period>,
  year: Period,
  cash_at_start: Money?,
  cash_at_end: Money?,
  valued_at_local_prices: Money,  // the sales and purchases whose cash wasn't remembered
  foods: List<FoodAccount>,
}

pub Budget is Json { writes_null = true }

pub fn draw_up(local: Survey, year: Year, people: Int) -> Budget {
  var seasons = List<Period>(), year_needed = 0, year_eaten = Energy {}
  for at, eaten in diet.by_season(year.foods, local.seasons.size) {
    needed = local.kcal_needed(people, at)
    payments = year.payments.filter(payment => payment.season == at)
    seasons.push(period(local.seasons[at].name, needed, eaten, payments))
    year_needed += needed
    year_eaten = year_eaten.plus(eaten)
  }

  Budget {
    seasons,
    year: period("year", year_needed, year_eaten, year.payments),
    cash_at_start: savings(year.payments, :cash_at_start),
    cash_at_end: savings(year.payments, :cash_at_end),
    valued_at_local_prices: cash.known(year.payments, payment => payment.sum is :at_local_price(_)),
    foods: year.foods.map(food_year => account_for(food_year, local.seasons.size)),
  }
}

fn period(name: Str, needed_kcal: Int, eaten: Energy, payments: [Payment]) -> Period {
  income = Income {
    crops: total(payments, :crop_sale),
    animal_products: total(payments, :produce_sale),
    animals: total(payments, :animal_sale),
    earnings: total(payments, :earning),
  }

  spending = Spending {
    food: total(payments, :food_purchase),
    animals: total(payments, :animal_purchase),
    other: total(payments, :expense),
  }

  percent_of_need = eaten.total() * 100 / needed_kcal
  Period {
    name,
    diet: Diet { needed_kcal, eaten_kcal: eaten.total(), percent_of_need, kcal_from: eaten },
    income,
    spending,
    net_cash: income.total() - spending.total(),
  }
}

fn Income.total(self) -> Money { @crops + @animal_products + @animals + @earnings }

fn Spending.total(self) -> Money { @food + @animals + @other }

fn total(payments: [Payment], purpose: Purpose) -> Money {
  cash.known(payments, payment => payment.purpose == purpose)
}

fn savings(payments: [Payment], purpose: Purpose) -> Money? {
  (try payments.first_where(payment => payment.purpose == purpose)).sum.amount()
}

fn account_for(food_year: FoodYear, season_count: Size) -> FoodAccount {
  var said_kg = Map<Text, Kg?>()
  for event in granary.Event.all {
    flows = food_year.flows.filter(flow => flow.event == event)
    if flows.is_empty() { continue }
    is_known = flows.all(flow => flow.kg is not none)
    said_kg[event.name] = if is_known { granary.known(flows, _ => true) } else { none }
  }

  FoodAccount {
    food: food_year.food.name,
    said_kg,
    counted_as_eaten_kg: granary.counted_as_eaten(food_year.flows, season_count).sum(),
  }
}
