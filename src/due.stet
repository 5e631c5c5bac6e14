// The gaps that a year is due to show, for claims to compare with those that are found.
//
// This is written from the rules in NOTES.md, and shares no arithmetic with the code that it
// judges.
part lemmas/due

import ./balance
import ./cash { Payment }
import ./diet
import ./gaps { Gap, Problem, Subject }
import ./granary
import ./herd
import ./survey { Survey }
import ./units { Money }
import ./year { FoodYear, HerdYear, Year }

pub spec type Quantity = grams(Int) | heads(Int) | hundredths(Int) | kcal(Int) | unknown

// All that a gap says, but for the wording of its question.
pub spec data Due {
  about: Subject,
  name: Text? = none,
  problem: Problem = :missing_figure,
  figure: Text? = none,
  season: Text? = none,
  size: Quantity = :unknown,
  worth: Int = 0,
  is_tolerated: Bool = false,
  is_confirmable: Bool = false,
}

pub spec fn gist(gap: Gap) -> Due {
  size: Quantity = match gap.size {
    some(:kg(kg)) => :grams(kg.units)
    some(:heads(heads)) => :heads(heads)
    some(:cash(sum)) => :hundredths(sum.units)
    some(:kcal(kcal)) => :kcal(kcal)
    none => :unknown
  }

  Gap { about, name, problem, figure, season, worth, is_tolerated, is_confirmable, .. } = gap
  Due { about, name, problem, figure, season, size, worth, is_tolerated, is_confirmable }
}

// Every gap that's due was found, and no other.
pub spec fn agree(found: [Gap], wanted: [Due]) -> Bool {
  (every each in wanted {
    any gap in found { gist(gap) == each }
  }) and every gap in found { wanted.has(gist(gap)) }
}

pub proof fn both_agree(found: [Gap], wanted: [Due], more: [Gap], more_wanted: [Due]) {
  require agree(found, wanted), agree(more, more_wanted)
  claim agree(found + more, wanted + more_wanted)
}

pub spec fn of_year(local: Survey, year: Year, people: Int) -> [Due] {
  of_foods(local, year.foods)
    + of_herds(local, year.herds)
    + of_cash(local, year.payments)
    + of_diet(local, year.foods, people, local.seasons.size)
}

pub spec fn of_foods(local: Survey, foods: [FoodYear]) -> [Due] {
  foods.flat_map(food_year => of_food(local, food_year))
}

pub spec fn of_herds(local: Survey, herds: [HerdYear]) -> [Due] {
  herds.flat_map(herd_year => of_herd(local, herd_year))
}

// A food's tolerance is a share of what came into its store.
pub spec fn of_food(local: Survey, food_year: FoodYear) -> [Due] {
  claim every gap in result { not gap.is_confirmable }

  FoodYear { food, flows } = food_year
  missing_weights(local, food.name, flows)
    + imbalances(local, granary.running_balance(flows, local.seasons.size), grams => Due {
      about: :food,
      name: food.name,
      size: :grams(grams),
      worth: at_mean_price(grams, food.price_per_kg, per: 1_000),
      is_tolerated: is_small(local, grams, store_supply(flows)),
    })
}

pub spec fn store_supply(flows: [granary.Flow]) -> Int {
  flows.sum(flow => {
    if flow.event is :produced | :carried_in | :stocked { granary.grams(flow) } else { 0 }
  })
}

pub spec fn missing_weights(local: Survey, name: Text, flows: [granary.Flow]) -> [Due] {
  flows.filter(flow => flow.kg is none).map(flow => {
    Due { about: :food, name, figure: flow.event.name, season: season_name(local, flow.season) }
  })
}

// A herd has no tolerance.
pub spec fn of_herd(local: Survey, herd_year: HerdYear) -> [Due] {
  claim every gap in result { not gap.is_confirmable }

  animal = herd_year.animal
  missing_counts(local, animal.name, herd_year.herd)
    + imbalances(local, herd_year.herd.running_balance(local.seasons.size), heads => Due {
      about: :herd,
      name: animal.name,
      size: :heads(heads),
      worth: at_mean_price(heads, animal.price_per_head, per: 1),
    })
}

pub spec fn missing_counts(local: Survey, name: Text, counts: herd.Herd) -> [Due] {
  only_if(counts.at_start is none, Due { about: :herd, name, figure: "at_start" })
    + missing_changes(local, name, counts.changes)
    + only_if(counts.at_end is none, Due { about: :herd, name, figure: "at_end" })
}

pub spec fn missing_changes(local: Survey, name: Text, changes: [herd.Change]) -> [Due] {
  changes.filter(change => change.heads is none).map(change => {
    Due { about: :herd, name, figure: change.event.name, season: season_name(local, change.season) }
  })
}

// The cash's tolerance is a share of what was in use.
pub spec fn of_cash(local: Survey, payments: [Payment]) -> [Due] {
  claim every gap in result { not gap.is_confirmable }

  missing_sums(local, payments)
    + imbalances(local, cash.running_balance(payments, local.seasons.size), hundredths => Due {
      about: :cash,
      size: :hundredths(hundredths),
      worth: hundredths,
      is_tolerated: is_small(local, hundredths, cash_supply(payments)),
    })
}

// The year's income, plus any spending beyond that, up to the cash that it began with.
pub spec fn cash_supply(payments: [Payment]) -> Int {
  income =
    total(payments, purpose => purpose is :crop_sale | :produce_sale | :animal_sale | :earning)
  spending = total(payments, purpose => purpose is :food_purchase | :animal_purchase | :expense)
  income + min(max(spending - income, 0), total(payments, purpose => purpose is :cash_at_start))
}

spec fn total(payments: [Payment], is_wanted: fn(cash.Purpose) -> Bool) -> Int {
  payments.sum(payment => if is_wanted(payment.purpose) { payment.hundredths() } else { 0 })
}

pub spec fn missing_sums(local: Survey, payments: [Payment]) -> [Due] {
  payments.filter(payment => payment.sum is :unknown).map(payment => missing_sum(local, payment))
}

pub spec fn missing_sum(local: Survey, payment: Payment) -> Due {
  figure = payment.purpose.name
  if payment.purpose is :cash_at_start | :cash_at_end { return Due { about: :cash, figure } }
  Due { about: :cash, name: payment.item, figure, season: season_name(local, payment.season) }
}

// For the seasons before `end`.
pub spec fn of_diet(local: Survey, foods: [FoodYear], people: Int, end: Int) -> [Due] {
  range_list(0, end).flat_map(at => {
    eaten = diet.eaten_kcal(foods, local.seasons.size, at)
    need = local.exact_need(people, at)
    only_if(eaten != need, of_meals(local, at, eaten, need))
  })
}

// The diet's tolerance is a share of the season's need, and energy is priced as the staple. No
// other gap can be confirmed.
pub spec fn of_meals(local: Survey, at: Int, eaten: Int, need: Int) -> Due {
  kcal = (eaten - need).abs()
  Due {
    about: :diet,
    problem: if eaten < need { :too_little } else { :too_much },
    season: season_name(local, at),
    size: :kcal(kcal),
    worth: as_staple(local, kcal),
    is_tolerated: is_small(local, kcal, need),
    is_confirmable: is_possible(eaten, need),
  }
}

spec fn is_possible(eaten: Int, need: Int) -> Bool { 25 * need <= 100 * eaten <= 200 * need }

// `balances` is what should be left at the end of each season, and `sized` describes a gap in it.
spec fn imbalances(local: Survey, balances: [Int], sized: fn(Int) -> Due) -> [Due] {
  (overdrawn, left_over) = (balance.most_overdrawn(balances), balance.left_over(balances))
  season = season_name(local, balance.lowest_season(balances))
  only_if(overdrawn > 0, Due { ..sized(overdrawn), problem: :overdrawn, season })
    + only_if(left_over > 0, Due { ..sized(left_over), problem: :unaccounted })
}

pub spec fn only_if(condition: Bool, gap: Due) -> [Due] {
  if condition { [gap] } else { [] }
}

spec fn season_name(local: Survey, at: Int) -> Text? { local.seasons.get(at)?.name }

spec fn is_small(local: Survey, size: Int, whole: Int) -> Bool {
  size * 100 <= whole * local.tolerance_percent
}

spec fn as_staple(local: Survey, kcal: Int) -> Int {
  staple = local.foods.first_where(food => food.name == local.staple) else return 0
  at_mean_price(kcal, staple.price_per_kg, per: staple.kcal_per_kg)
}

pub spec fn at_mean_price(count: Int, prices: [Money], per: Int) -> Int {
  count * prices.sum(price => price.units) / max(prices.size * per, 1)
}
