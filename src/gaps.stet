// Everything about a household's year that doesn't add up, each with the question to ask about it.
import json { Json }
import ./cash { Payment }
import ./diet
import ./granary
import ./herd
import ./survey { Survey }
import ./units { Kg, Money, Name }
import ./year { FoodYear, HerdYear, Year }

pub type Subject = food | herd | cash | diet
pub type Problem = missing_figure | overdrawn | unaccounted | too_little | too_much
pub type Extent = kg(Kg) | heads(Int) | cash(Money) | kcal(Int)

pub data Gap {
  about: Subject,
  name: Text? = none,  // the food, the animal, or the kind of work or expense
  problem: Problem,
  figure: Text? = none,  // which figure is missing
  season: Name? = none,
  size: Extent? = none,  // A missing figure has none.
  question: Text,
  worth: i128 = 0,  // in hundredths of the currency, so that gaps of every kind can be compared
  is_tolerated: Bool = false,
}

pub Gap is Json {
  skip worth
  skip is_tolerated
}

pub fn find(local: Survey, year: Year, people: Int) -> List<Gap> {
  // A herd balances in whole animals, or it's flagged.
  claim every herd_year in year.herds {
    (herd_year.herd.is_counted() and herd_year.herd.balances())
      or any gap in result { flags(gap, herd_year) }
  }

  year.foods.flat_map(food_year => food_gaps(local, food_year))
    + year.herds.flat_map(herd_year => herd_gaps(local, herd_year))
    + cash_gaps(local, year.payments)
    + diet_gaps(local, year.foods, people)
}

spec fn shows(found: [Gap], problem: Problem, size: Extent?) -> Bool {
  any gap in found { gap.problem == problem and gap.size == size }
}

spec fn flags(gap: Gap, herd_year: HerdYear) -> Bool {
  gap.about is :herd and gap.name == herd_year.animal.name and not gap.is_tolerated
}

// What `count` of something is worth over the year, if each price is for `per` of it.
fn worth_of(count: Int, prices: [Money], per: Int) -> i128 {
  i128(count) * prices.sum().units / (prices.size * per)
}

table food_phrase(event: granary.Event) -> Str {
  :produced        => "produce"
  :carried_in      => "have left from last year"
  :stocked         => "buy or receive for your store"
  :bought_to_eat   => "buy"
  :received_to_eat => "receive"
  :eaten           => "eat"
  :sold            => "sell"
  :stored          => "store for next year"
  :seed            => "keep for seed"
  :given           => "give away"
  :lost            => "lose"
}

fn food_gaps(local: Survey, food_year: FoodYear) -> List<Gap> {
  claim if food_year.flows.any(flow => flow.kg is none) { shows(result, :missing_figure, none) }
  spec exact = granary.imbalance(food_year.flows, local.seasons.size)
  claim if exact.overdrawn > 0 { shows(result, :overdrawn, :kg(Kg.units(exact.overdrawn))) }
  claim if exact.unaccounted > 0 {
    shows(result, :unaccounted, :kg(Kg.units(exact.unaccounted)))
  }

  FoodYear { food, flows } = food_year
  blank = Gap { about: :food, name: food.name, problem: :missing_figure, question: "" }
  var found = List<Gap>()
  for flow in flows {
    if flow.kg is not none { continue }
    season = local.seasons[flow.season].name
    question = "How much {food.name} did you {food_phrase(flow.event)} in the {season} season?"
    found.push_unique(Gap { ..blank, figure: flow.event.name, season, question })
  }

  imbalance = granary.imbalance(flows, local.seasons.size)

  // Food that's bought to eat always balances, so it mustn't widen the tolerance.
  supply = granary.known(flows, flow => flow.event.comes_in and not flow.event.is_meal)
  if imbalance.overdrawn > 0 {
    (kg, season) = (Kg.units(imbalance.overdrawn), local.seasons[imbalance.overdrawn_by].name)
    question = "By the end of the {season} season you had used {food.describe(kg)} more {food.name} than you had. Where did it come from, or was some counted twice?"
    found.push(Gap { ..food_gap(local, food, :overdrawn, kg, supply, question), season })
  }

  if imbalance.unaccounted > 0 {
    kg = Kg.units(imbalance.unaccounted)
    question = "What happened to the other {food.describe(kg)} of {food.name}? Was it eaten, sold, stored, kept for seed, given away or lost?"
    found.push(food_gap(local, food, :unaccounted, kg, supply, question))
  }

  found
}

fn food_gap(
  local: Survey,
  food: survey.Food,
  problem: Problem,
  kg: Kg,
  supply: Kg,
  question: Str,
) -> Gap {
  Gap {
    about: :food,
    name: food.name,
    problem,
    size: :kg(kg),
    question,
    worth: worth_of(kg.units, food.price_per_kg, per: Kg(1).units),
    is_tolerated: local.tolerates(kg.units, supply.units),
  }
}

table herd_phrase(event: herd.Event) -> Str {
  :born        => "were born"
  :bought      => "were bought"
  :received    => "were given to you"
  :sold        => "were sold"
  :slaughtered => "were slaughtered"
  :died        => "died"
  :given       => "were given away"
  :lost        => "were lost"
}

// A herd has no tolerance, so one animal is a gap.
fn herd_gaps(local: Survey, herd_year: HerdYear) -> List<Gap> {
  claim if not herd_year.herd.is_counted() or not herd_year.herd.balances() { result.size > 0 }
  claim every gap in result { flags(gap, herd_year) }

  animal = herd_year.animal
  var found = missing_counts(local, animal.name, herd_year.herd)
  imbalance = herd_year.herd.imbalance(local.seasons.size)
  if imbalance.overdrawn > 0 {
    (heads, season) = (imbalance.overdrawn, local.seasons[imbalance.overdrawn_by].name)
    question = "By the end of the {season} season, the {animal.name} herd's counts need {heads.with_noun("animal", "animals")} more than you had. Were any others born, bought or given to you?"
    found.push(Gap { ..herd_gap(animal, :overdrawn, heads, question), season })
  }

  if imbalance.unaccounted > 0 {
    heads = imbalance.unaccounted
    question = "The {animal.name} herd is {heads.with_noun("animal", "animals")} short. Did any others die, or were they sold, slaughtered, given away or lost?"
    found.push(herd_gap(animal, :unaccounted, heads, question))
  }

  found
}

fn missing_counts(local: Survey, name: Str, counts: herd.Herd) -> List<Gap> {
  blank = Gap { about: :herd, name, problem: :missing_figure, question: "" }
  var found = List<Gap>()
  if counts.at_start is none {
    question = "How large was the {name} herd when the year began?"
    found.push(Gap { ..blank, figure: "at_start", question })
  }

  for change in counts.changes {
    if change.heads is not none { continue }
    season = local.seasons[change.season].name
    question = "In the {name} herd, how many {herd_phrase(change.event)} in the {season} season?"
    found.push_unique(Gap { ..blank, figure: change.event.name, season, question })
  }

  if counts.at_end is none {
    question = "How large was the {name} herd when the year ended?"
    found.push(Gap { ..blank, figure: "at_end", question })
  }

  found
}

fn herd_gap(animal: survey.Animal, problem: Problem, heads: Int, question: Str) -> Gap {
  worth = worth_of(heads, animal.price_per_head, per: 1)
  Gap { about: :herd, name: animal.name, problem, size: :heads(heads), question, worth }
}

fn cash_gaps(local: Survey, payments: [Payment]) -> List<Gap> {
  claim if payments.any(payment => payment.sum is :unknown) { shows(result, :missing_figure, none) }
  spec exact = cash.imbalance(payments, local.seasons.size)
  claim if exact.overdrawn > 0 {
    shows(result, :overdrawn, :cash(Money.units(exact.overdrawn)))
  }

  claim if exact.unaccounted > 0 {
    shows(result, :unaccounted, :cash(Money.units(exact.unaccounted)))
  }

  var found = List<Gap>()
  for payment in payments {
    if payment.sum is :unknown { found.push_unique(missing_sum(local, payment)) }
  }

  imbalance = cash.imbalance(payments, local.seasons.size)
  supply = cash.known(payments, payment => payment.purpose.comes_in)
  if imbalance.overdrawn > 0 {
    (sum, season) = (Money.units(imbalance.overdrawn), local.seasons[imbalance.overdrawn_by].name)
    question = "By the end of the {season} season you had spent or saved {sum} {local.currency} more than you had. Was there other work, a sale, a gift or a loan?"
    found.push(Gap { ..cash_gap(local, :overdrawn, sum, supply, question), season })
  }

  if imbalance.unaccounted > 0 {
    sum = Money.units(imbalance.unaccounted)
    question =
      "What happened to the other {sum} {local.currency}? Did you buy, repay or save anything else?"
    found.push(cash_gap(local, :unaccounted, sum, supply, question))
  }

  found
}

fn missing_sum(local: Survey, payment: Payment) -> Gap {
  Payment { purpose, item, .. } = payment
  blank = Gap { about: :cash, problem: :missing_figure, figure: purpose.name, question: "" }
  match purpose {
    :cash_at_start => Gap { ..blank, question: "How much cash did you have when the year began?" }
    :cash_at_end => Gap { ..blank, question: "How much cash was left when the year ended?" }
    else => {
      season = local.seasons[payment.season].name
      verb = if purpose.comes_in { "came from" } else { "went on" }
      question = "How much cash {verb} {item.replace("_", " ")} in the {season} season?"
      Gap { ..blank, name: item, season, question }
    }
  }
}

fn cash_gap(local: Survey, problem: Problem, sum: Money, supply: Money, question: Str) -> Gap {
  is_tolerated = local.tolerates(sum.units, supply.units)
  Gap { about: :cash, problem, size: :cash(sum), question, worth: sum.units, is_tolerated }
}

// Compares each season's food with what the household's people need.
fn diet_gaps(local: Survey, foods: [FoodYear], people: Int) -> List<Gap> {
  staple = local.staple_food()
  var found = List<Gap>()
  for at, eaten in diet.by_season(foods, local.seasons.size) {
    (season, need) = (local.seasons[at].name, local.kcal_needed(people, at))
    kcal = (eaten.total() - need).abs()
    if kcal == 0 { continue }

    is_short = eaten.total() < need
    finding =
      "In the {season} season your food comes to {eaten.total() * 100 / need}% of what you need."
    probe = if is_short {
      "Did you eat anything else, or go hungry?"
    } else {
      "Was some of it sold, stored or shared?"
    }

    found.push(Gap {
      about: :diet,
      problem: if is_short { :too_little } else { :too_much },
      season,
      size: :kcal(kcal),
      question: "{finding} {probe}",
      worth: worth_of(kcal, staple.price_per_kg, per: staple.kcal_per_kg),
      is_tolerated: local.tolerates(kcal, need),
    })
  }

  found
}
