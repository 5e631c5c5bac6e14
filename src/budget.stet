// A household's food and cash in each season. Every total is of the figures that are known.
import json { Json }
import ./cash { Payment, Purpose }
import ./diet { Energy }
import ./granary
import ./survey { Survey }
import ./units { Kg, Money, Name }
import ./year { FoodYear, Year }

pub data Diet { needed_kcal: Int, eaten_kcal: Int, percent_of_need: Int, kcal_from: Energy }
pub data Income { crops: Money, animal_products: Money, animals: Money, earnings: Money }
pub data Spending { food: Money, animals: Money, other: Money }

// A season, or the whole year.
pub data Period { name: Text, diet: Diet, income: Income, spending: Spending, net_cash: Money }

// `said_kg` has the total for each event, which is none if any part of it is unknown.
pub data FoodAccount { food: Name, said_kg: Map<Text, Kg?>, counted_as_eaten_kg: Kg }

pub data Budget {
  seasons: List<Period>,
  year: Period,
  cash_at_start: Money?,
  cash_at_end: Money?,
  valued_at_local_prices: Money,  // the sales and purchases whose cash wasn't remembered
  foods: List<FoodAccount>,
}

pub Budget is Json { writes_null = true }

// Each figure of a budget is a total of the year's known figures, and of nothing else.
pub spec fn Budget.is_of(self, local: Survey, year: Year, people: Int) -> Bool {
  @seasons.size == local.seasons.size
    and (every at, season in @seasons { season.is_season(local, year, people, at) })
    and @year.is_total(@seasons, year.payments)
    and @cash_at_start
      == year.payments.first_where(each => each.purpose is :cash_at_start)?.exact_sum()
    and @cash_at_end == year.payments.first_where(each => each.purpose is :cash_at_end)?.exact_sum()
    and @valued_at_local_prices.units
      == year.payments.sum(each => if each.sum is :at_local_price(_) {
        each.hundredths()
      } else {
        0
      })
    and @foods.size == year.foods.size
    and every at, account in @foods { account.is_of(year.foods[at], local.seasons.size) }
}

spec fn Period.is_season(self, local: Survey, year: Year, people: Int, at: Int) -> Bool {
  eaten = diet.eaten_kcal(year.foods, local.seasons.size, at)
  local.seasons.get(at)?.name == @name
    and @diet.shows(local.exact_need(people, at), eaten)
    and @shows_cash(year.payments.filter(payment => payment.season == at))
}

spec fn Period.is_total(self, seasons: [Period], payments: [Payment]) -> Bool {
  @diet.shows(
    seasons.sum(season => season.diet.needed_kcal),
    seasons.sum(season => season.diet.eaten_kcal),
  ) and @shows_cash(payments)
}

spec fn Diet.shows(self, needed: Int, eaten: Int) -> Bool {
  @needed_kcal == needed
    and @eaten_kcal == eaten
    and @kcal_from.kcal() == eaten
    and needed != 0
    and @percent_of_need == eaten * 100 / needed
}

// Whether people could really have eaten this little or this much.
pub spec fn Diet.is_possible(self) -> Bool {
  @needed_kcal <= 4 * @eaten_kcal and @eaten_kcal <= 2 * @needed_kcal
}

spec fn Period.shows_cash(self, payments: [Payment]) -> Bool {
  opaque
  @income.crops.units == paid(payments, :crop_sale)
    and @income.animal_products.units == paid(payments, :produce_sale)
    and @income.animals.units == paid(payments, :animal_sale)
    and @income.earnings.units == paid(payments, :earning)
    and @spending.food.units == paid(payments, :food_purchase)
    and @spending.animals.units == paid(payments, :animal_purchase)
    and @spending.other.units == paid(payments, :expense)
    and @net_cash.units == payments.sum(payment => {
      if payment.purpose is :cash_at_start | :cash_at_end { 0 } else { payment.gain() }
    })
}

spec fn paid(payments: [Payment], purpose: Purpose) -> Int {
  payments.sum(payment => if payment.purpose == purpose { payment.hundredths() } else { 0 })
}

spec fn FoodAccount.is_of(self, food_year: FoodYear, season_count: Size) -> Bool {
  opaque
  @food == food_year.food.name
    and @counted_as_eaten_kg.units <= granary.most_eaten_by(food_year.flows, season_count - 1)
    and @counted_as_eaten_kg.units == diet.counted_grams(food_year, season_count)
    and every event: granary.Event { shows_said(@said_kg, food_year.flows, event) }
}

// A total that has an unknown part is shown as unknown.
spec fn shows_said(
  said_kg: Map<Text, Kg?>,
  all_flows: [granary.Flow],
  event: granary.Event,
) -> Bool {
  flows = all_flows.filter(flow => flow.event == event)
  is_known = flows.all(flow => flow.kg is not none)
  match said_kg.get(event.name) {
    none => flows.is_empty()
    some(none) => not is_known
    some(some(kg)) => is_known and kg.units == flows.sum(granary.grams)
  }
}

// At no point in the year has more been eaten than had come in and gone to no other use.
pub spec fn Budget.counts_no_food_twice(self, year: Year) -> Bool {
  every at in 0..@seasons.size {
    @seasons[..at + 1].sum(season => season.diet.eaten_kcal)
      <= year.foods.sum(food_year => diet.most_eaten_kcal(food_year, at))
  }
}

pub fn draw_up(local: Survey, year: Year, people: Int) -> Budget {
  claim result.is_of(local, year, people)
  claim result.counts_no_food_twice(year)
  claim result.seasons.map(season => season.diet.kcal_from)
    == diet.by_season(year.foods, local.seasons.size)

  diets = diet.by_season(year.foods, local.seasons.size)
  var seasons = List<Period>(), year_needed = 0, year_eaten = Energy {}
  for at, eaten in diets {
    invariant seasons.size == at
    invariant every past, season in seasons { season.is_season(local, year, people, past) }
    invariant every past, season in seasons { season.diet.kcal_from == diets[past] }
    invariant year_needed == seasons.sum(season => season.diet.needed_kcal)
    invariant year_eaten.kcal() == seasons.sum(season => season.diet.eaten_kcal)

    needed = local.kcal_needed(people, at)
    payments = year.payments.filter(payment => payment.season == at)
    seasons.push(period(local.seasons[at].name, needed, eaten, payments))
    year_needed += needed
    year_eaten = year_eaten.plus(eaten)
  }

  prove every end in 0..=seasons.size {
    seasons[..end].sum(season => season.diet.eaten_kcal) == diets[..end].sum(eaten => eaten.kcal())
  }

  foods = year.foods.map(food_year => account_for(food_year, local.seasons.size))
  prove every at, account in foods { account.is_of(year.foods[at], local.seasons.size) }
  Budget {
    seasons,
    year: period("year", year_needed, year_eaten, year.payments),
    cash_at_start: savings(year.payments, :cash_at_start),
    cash_at_end: savings(year.payments, :cash_at_end),
    valued_at_local_prices: cash.known(year.payments, payment => payment.sum is :at_local_price(_)),
    foods,
  }
}

fn period(name: Str, needed_kcal: Int, eaten: Energy, payments: [Payment]) -> Period {
  claim result.name == name and result.diet.kcal_from == eaten
  claim result.diet.shows(needed_kcal, eaten.kcal())
  claim result.shows_cash(payments)

  income = Income {
    crops: total(payments, :crop_sale),
    animal_products: total(payments, :produce_sale),
    animals: total(payments, :animal_sale),
    earnings: total(payments, :earning),
  }

  spending = Spending {
    food: total(payments, :food_purchase),
    animals: total(payments, :animal_purchase),
    other: total(payments, :expense),
  }

  percent_of_need = eaten.total() * 100 / needed_kcal
  Period {
    name,
    diet: Diet { needed_kcal, eaten_kcal: eaten.total(), percent_of_need, kcal_from: eaten },
    income,
    spending,
    net_cash: income.total() - spending.total(),
  }
}

fn Income.total(self) -> Money { @crops + @animal_products + @animals + @earnings }

fn Spending.total(self) -> Money { @food + @animals + @other }

fn total(payments: [Payment], purpose: Purpose) -> Money {
  claim result.units == paid(payments, purpose)

  cash.known(payments, payment => payment.purpose == purpose)
}

fn savings(payments: [Payment], purpose: Purpose) -> Money? {
  (try payments.first_where(payment => payment.purpose == purpose)).sum.amount()
}

fn account_for(food_year: FoodYear, season_count: Size) -> FoodAccount {
  claim result.is_of(food_year, season_count)

  var said_kg = Map<Text, Kg?>()
  for done, event in granary.Event.all {
    invariant every each: granary.Event {
      if Int(each) < done {
        shows_said(said_kg, food_year.flows, each)
      } else {
        not said_kg.has(each.name)
      }
    }

    flows = food_year.flows.filter(flow => flow.event == event)
    if flows.is_empty() { continue }
    is_known = flows.all(flow => flow.kg is not none)
    said_kg[event.name] = if is_known { granary.known(flows, _ => true) } else { none }
  }

  FoodAccount {
    food: food_year.food.name,
    said_kg,
    counted_as_eaten_kg: granary.counted_as_eaten(food_year.flows, season_count).sum(),
  }
}
