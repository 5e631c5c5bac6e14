// Everything about a household's year that doesn't add up, each with the question to ask about it.
import json { Json }
import ./cash { Payment }
import ./diet
import ./due { agree }
import ./granary
import ./herd
import ./survey { Survey }
import ./units { Kg, Money, Name }
import ./year { FoodYear, HerdYear, Year }

pub type Subject = food | herd | cash | diet
pub type Problem = missing_figure | overdrawn | unaccounted | too_little | too_much
pub type Extent = kg(Kg) | heads(Int) | cash(Money) | kcal(Int)

pub data Gap {
  about: Subject,
  name: Text? = none,  // the food, the animal, or the kind of work or expense
  problem: Problem,
  figure: Text? = none,  // which figure is missing
  season: Name? = none,
  size: Extent? = none,  // A missing figure has none.
  question: Text,
  worth: i128 = 0,  // in hundredths of the currency, so that gaps of every kind can be compared
  is_tolerated: Bool = false,
  is_confirmable: Bool = false,  // whether it could really have happened
}

pub Gap is Json {
  skip worth
  skip is_tolerated
  skip is_confirmable
}

pub fn find(local: Survey, year: Year, people: Int) -> List<Gap> {
  // Every gap is found, with its size, its worth and whether it's tolerated, and none is made up.
  claim agree(result, due.of_year(local, year, people))

  // A year that isn't sound has a gap that can be neither tolerated nor confirmed.
  claim is_sound(local, year) or has_serious(result)

  // A herd balances in whole animals, or it's flagged.
  claim flags_herds(result, year.herds, local.seasons.size)

  of_foods = year.foods.flat_map(food_year => food_gaps(local, food_year))
  spec foods_due = due.of_foods(local, year.foods)

  // The gaps found so far agree with those that are due, one subject after another.
  prove agree(of_foods, foods_due)
  prove every food_year in year.foods {
    is_sound_food(local, food_year.flows) or has_serious(of_foods)
  }

  of_herds = all_herd_gaps(local, year.herds)
  spec herds_due = due.of_herds(local, year.herds)
  proof due.both_agree(of_foods, foods_due, of_herds, herds_due)

  of_cash = cash_gaps(local, year.payments)
  spec cash_due = due.of_cash(local, year.payments)
  proof due.both_agree(of_foods + of_herds, foods_due + herds_due, of_cash, cash_due)

  of_diet = diet_gaps(local, year.foods, people)
  spec diet_due = due.of_diet(local, year.foods, people, local.seasons.size)

  // With the diet's, that's the whole year.
  proof due.both_agree(
    of_foods + of_herds + of_cash,
    foods_due + herds_due + cash_due,
    of_diet,
    diet_due,
  )

  of_foods + of_herds + of_cash + of_diet
}

// Whether every figure is known, every herd is possible, and no food or cash is out by more than
// the tolerance.
pub spec fn is_sound(local: Survey, year: Year) -> Bool {
  (every food_year in year.foods { is_sound_food(local, food_year.flows) })
    and (every herd_year in year.herds { herd_year.herd.is_possible(local.seasons.size) })
    and is_sound_cash(local, year.payments)
}

spec fn is_sound_food(local: Survey, flows: [granary.Flow]) -> Bool {
  (every flow in flows { flow.kg is not none })
    and nearly_balances(
      local,
      granary.running_balance(flows, local.seasons.size),
      due.store_supply(flows),
    )
}

spec fn is_sound_cash(local: Survey, payments: [Payment]) -> Bool {
  (every payment in payments { payment.sum is not :unknown })
    and nearly_balances(
      local,
      cash.running_balance(payments, local.seasons.size),
      due.cash_supply(payments),
    )
}

spec fn nearly_balances(local: Survey, balances: [Int], supply: Int) -> Bool {
  slack = max(supply * local.tolerance_percent, 0)
  (balances.last() else 0) * 100 <= slack and every left in balances { -left * 100 <= slack }
}

spec fn is_serious(gap: Gap) -> Bool { not gap.is_tolerated and not gap.is_confirmable }

spec fn has_serious(found: [Gap]) -> Bool {
  any gap in found { is_serious(gap) }
}

spec fn flags_herds(found: [Gap], herds: [HerdYear], season_count: Int) -> Bool {
  every herd_year in herds {
    herd_year.herd.is_possible(season_count) or any gap in found { flags(gap, herd_year) }
  }
}

spec fn flags(gap: Gap, herd_year: HerdYear) -> Bool {
  gap.about is :herd and gap.name == herd_year.animal.name and is_serious(gap)
}

// What `count` of something is worth over the year, if each price is for `per` of it.
fn worth_of(count: Int, prices: [Money], per: Int) -> i128 {
  claim if per >= 0 { result == due.at_mean_price(count, prices, per) }

  i128(count) * prices.sum().units / (prices.size * per)
}

table food_phrase(event: granary.Event) -> Str {
  :produced        => "produce"
  :carried_in      => "have left from last year"
  :stocked         => "buy or receive for your store"
  :bought_to_eat   => "buy"
  :received_to_eat => "receive"
  :eaten           => "eat"
  :sold            => "sell"
  :stored          => "store for next year"
  :seed            => "keep for seed"
  :given           => "give away"
  :lost            => "lose"
}

fn food_gaps(local: Survey, food_year: FoodYear) -> List<Gap> {
  claim agree(result, due.of_food(local, food_year))
  claim is_sound_food(local, food_year.flows) or has_serious(result)

  FoodYear { food, flows } = food_year
  var found = missing_weights(local, food.name, flows)
  imbalance = granary.imbalance(flows, local.seasons.size)

  // Food that's bought to eat always balances, so it mustn't widen the tolerance.
  supply = granary.known(flows, flow => flow.event.comes_in and not flow.event.is_meal)
  prove supply.units == due.store_supply(flows)
  if imbalance.overdrawn > 0 {
    (kg, season) = (Kg.units(imbalance.overdrawn), local.seasons[imbalance.overdrawn_by].name)
    question = "By the end of the {season} season you had used {food.describe(kg)} more {food.name} than you had. Where did it come from, or was some counted twice?"
    found.push(Gap { ..food_gap(local, food, :overdrawn, kg, supply, question), season })
  }

  if imbalance.unaccounted > 0 {
    kg = Kg.units(imbalance.unaccounted)
    question = "What happened to the other {food.describe(kg)} of {food.name}? Was it eaten, sold, stored, kept for seed, given away or lost?"
    found.push(food_gap(local, food, :unaccounted, kg, supply, question))
  }

  found
}

fn missing_weights(local: Survey, name: Str, flows: [granary.Flow]) -> List<Gap> {
  claim agree(result, due.missing_weights(local, name, flows))
  claim if any flow in flows { flow.kg is none } { has_serious(result) }

  blank = Gap { about: :food, name, problem: :missing_figure, question: "" }
  var found = List<Gap>()
  for at, flow in flows {
    invariant agree(found, due.missing_weights(local, name, flows[..at]))

    if flow.kg is not none { continue }
    season = local.seasons[flow.season].name
    question = "How much {name} did you {food_phrase(flow.event)} in the {season} season?"
    found.push_unique(Gap { ..blank, figure: flow.event.name, season, question })
  }

  found
}

fn food_gap(
  local: Survey,
  food: survey.Food,
  problem: Problem,
  kg: Kg,
  supply: Kg,
  question: Str,
) -> Gap {
  Gap {
    about: :food,
    name: food.name,
    problem,
    size: :kg(kg),
    question,
    worth: worth_of(kg.units, food.price_per_kg, per: Kg(1).units),
    is_tolerated: local.tolerates(kg.units, supply.units),
  }
}

table herd_phrase(event: herd.Event) -> Str {
  :born        => "were born"
  :bought      => "were bought"
  :received    => "were given to you"
  :sold        => "were sold"
  :slaughtered => "were slaughtered"
  :died        => "died"
  :given       => "were given away"
  :lost        => "were lost"
}

fn all_herd_gaps(local: Survey, herds: [HerdYear]) -> List<Gap> {
  claim flags_herds(result, herds, local.seasons.size)
  claim agree(result, due.of_herds(local, herds))

  var found = List<Gap>()
  for at, herd_year in herds {
    invariant flags_herds(found, herds[..at], local.seasons.size)

    found.append(herd_gaps(local, herd_year))
  }

  found
}

// A herd has no tolerance, so one animal is a gap.
fn herd_gaps(local: Survey, herd_year: HerdYear) -> List<Gap> {
  claim result.is_empty() == herd_year.herd.is_possible(local.seasons.size)
  claim every gap in result { flags(gap, herd_year) }
  claim agree(result, due.of_herd(local, herd_year))

  animal = herd_year.animal
  var found = missing_counts(local, animal.name, herd_year.herd)
  imbalance = herd_year.herd.imbalance(local.seasons.size)
  if imbalance.overdrawn > 0 {
    (heads, season) = (imbalance.overdrawn, local.seasons[imbalance.overdrawn_by].name)
    question = "By the end of the {season} season, the {animal.name} herd's counts need {heads.with_noun("animal", "animals")} more than you had. Were any others born, bought or given to you?"
    found.push(Gap { ..herd_gap(animal, :overdrawn, heads, question), season })
  }

  if imbalance.unaccounted > 0 {
    heads = imbalance.unaccounted
    question = "The {animal.name} herd is {heads.with_noun("animal", "animals")} short. Did any others die, or were they sold, slaughtered, given away or lost?"
    found.push(herd_gap(animal, :unaccounted, heads, question))
  }

  found
}

fn missing_counts(local: Survey, name: Str, counts: herd.Herd) -> List<Gap> {
  claim agree(result, due.missing_counts(local, name, counts))

  blank = Gap { about: :herd, name, problem: :missing_figure, question: "" }
  var found = List<Gap>()
  if counts.at_start is none {
    question = "How large was the {name} herd when the year began?"
    found.push(Gap { ..blank, figure: "at_start", question })
  }

  spec first =
    due.only_if(counts.at_start is none, due.Due { about: :herd, name, figure: "at_start" })
  for at, change in counts.changes {
    invariant agree(found, first + due.missing_changes(local, name, counts.changes[..at]))

    if change.heads is not none { continue }
    season = local.seasons[change.season].name
    question = "In the {name} herd, how many {herd_phrase(change.event)} in the {season} season?"
    found.push_unique(Gap { ..blank, figure: change.event.name, season, question })
  }

  if counts.at_end is none {
    question = "How large was the {name} herd when the year ended?"
    found.push(Gap { ..blank, figure: "at_end", question })
  }

  found
}

fn herd_gap(animal: survey.Animal, problem: Problem, heads: Int, question: Str) -> Gap {
  worth = worth_of(heads, animal.price_per_head, per: 1)
  Gap { about: :herd, name: animal.name, problem, size: :heads(heads), question, worth }
}

fn cash_gaps(local: Survey, payments: [Payment]) -> List<Gap> {
  claim agree(result, due.of_cash(local, payments))
  claim is_sound_cash(local, payments) or has_serious(result)

  var found = missing_sums(local, payments)
  imbalance = cash.imbalance(payments, local.seasons.size)
  supply = cash_in_use(payments)
  if imbalance.overdrawn > 0 {
    (sum, season) = (Money.units(imbalance.overdrawn), local.seasons[imbalance.overdrawn_by].name)
    question = "By the end of the {season} season you had spent or saved {sum} {local.currency} more than you had. Was there other work, a sale, a gift or a loan?"
    found.push(Gap { ..cash_gap(local, :overdrawn, sum, supply, question), season })
  }

  if imbalance.unaccounted > 0 {
    sum = Money.units(imbalance.unaccounted)
    question =
      "What happened to the other {sum} {local.currency}? Did you buy, repay or save anything else?"
    found.push(cash_gap(local, :unaccounted, sum, supply, question))
  }

  found
}

// Savings count only as far as they were spent, so that idle ones can't widen the tolerance.
fn cash_in_use(payments: [Payment]) -> Money {
  claim result.units == due.cash_supply(payments)

  savings = cash.known(payments, each => each.purpose is :cash_at_start)
  income =
    cash.known(payments, each => each.purpose.comes_in and each.purpose is not :cash_at_start)
  spending =
    cash.known(payments, each => not each.purpose.comes_in and each.purpose is not :cash_at_end)
  income + min(max(spending - income, 0), savings)
}

fn missing_sums(local: Survey, payments: [Payment]) -> List<Gap> {
  claim agree(result, due.missing_sums(local, payments))
  claim if any payment in payments { payment.sum is :unknown } { has_serious(result) }

  var found = List<Gap>()
  for at, payment in payments {
    invariant agree(found, due.missing_sums(local, payments[..at]))

    if payment.sum is :unknown { found.push_unique(missing_sum(local, payment)) }
  }

  found
}

fn missing_sum(local: Survey, payment: Payment) -> Gap {
  claim due.gist(result) == due.missing_sum(local, payment)

  Payment { purpose, item, .. } = payment
  blank = Gap { about: :cash, problem: :missing_figure, figure: purpose.name, question: "" }
  match purpose {
    :cash_at_start => Gap { ..blank, question: "How much cash did you have when the year began?" }
    :cash_at_end => Gap { ..blank, question: "How much cash was left when the year ended?" }
    else => {
      season = local.seasons[payment.season].name
      verb = if purpose.comes_in { "came from" } else { "went on" }
      question = "How much cash {verb} {item.replace("_", " ")} in the {season} season?"
      Gap { ..blank, name: item, season, question }
    }
  }
}

fn cash_gap(local: Survey, problem: Problem, sum: Money, supply: Money, question: Str) -> Gap {
  is_tolerated = local.tolerates(sum.units, supply.units)
  Gap { about: :cash, problem, size: :cash(sum), question, worth: sum.units, is_tolerated }
}

// Compares each season's food with what the household's people need.
fn diet_gaps(local: Survey, foods: [FoodYear], people: Int) -> List<Gap> {
  claim agree(result, due.of_diet(local, foods, people, local.seasons.size))

  var found = List<Gap>()
  for at, eaten in diet.by_season(foods, local.seasons.size) {
    invariant agree(found, due.of_diet(local, foods, people, at))

    need = local.kcal_needed(people, at)
    if eaten.total() != need { found.push(diet_gap(local, at, eaten.total(), need)) }
  }

  found
}

fn diet_gap(local: Survey, at: Size, eaten: Int, need: Int) -> Gap {
  claim due.gist(result) == due.of_meals(local, at, eaten, need)

  staple = local.staple_food()
  (season, kcal, is_short) = (local.seasons[at].name, (eaten - need).abs(), eaten < need)
  finding = "In the {season} season your food comes to {eaten * 100 / need}% of what you need."
  probe = if is_short {
    "Did you eat anything else, or go hungry?"
  } else {
    "Was some of it sold, stored or shared?"
  }

  Gap {
    about: :diet,
    problem: if is_short { :too_little } else { :too_much },
    season,
    size: :kcal(kcal),
    question: "{finding} {probe}",
    worth: worth_of(kcal, staple.price_per_kg, per: staple.kcal_per_kg),
    is_tolerated: local.tolerates(kcal, need),
    is_confirmable: need.ceil_div(4) <= eaten <= need * 2,
  }
}
