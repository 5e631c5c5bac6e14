// One food's year in a household: what came in, where it went, and how much counts as eaten.
// food_store.stet says which of it was used first.
part lemmas/granary

import ./balance { Imbalance }
import ./units { Kg }

// Food that's bought or received is eaten in that season, unless it's `stocked`. `eaten` is out of
// the household's store, and `stored` is put by until after the year ends.
pub table Event   | comes_in: Bool | is_meal: Bool | is_set_aside: Bool {
  produced        | true           | false         | false
  carried_in      | true           | false         | false
  stocked         | true           | false         | false
  bought_to_eat   | true           | true          | false
  received_to_eat | true           | true          | false
  eaten           | false          | true          | false
  sold            | false          | false         | true
  stored          | false          | false         | true
  seed            | false          | false         | true
  given           | false          | false         | true
  lost            | false          | false         | true
}

pub type Weight = Kg where it >= 0

// `kg` is none if the household can't say how much.
pub data Flow { season: Size, event: Event, kg: Weight? }

// Adds up the known weights of some of the flows.
pub fn known(flows: [Flow], is_wanted: fn(Flow) -> Bool) -> Kg {
  flows.sum(flow => if is_wanted(flow) and flow.kg is some(kg) { kg } else { Kg(0) })
}

// The imbalance among the weights that are known, in grams.
pub fn imbalance(flows: [Flow], season_count: Size) -> Imbalance {
  claim result.is_of(running_balance(flows, season_count))

  changes = List.filled_by(season_count, season => change_in(flows, season))
  prove every end in 0..=season_count { changes[..end].sum() == left_by(flows, end - 1) }
  balance.imbalance(changes)
}

fn change_in(flows: [Flow], season: Int) -> Int {
  claim result == left_by(flows, season) - left_by(flows, season - 1)

  came_in = known(flows, flow => flow.season == season and flow.event.comes_in)
  went_out = known(flows, flow => {
    flow.season == season and (flow.event.is_meal or flow.event.is_set_aside)
  })

  (came_in - went_out).units
}

// The claims below name each event themselves, so that a slip in the table can't change them too.
pub spec fn grams(flow: Flow) -> Int {
  if flow.kg is some(kg) { kg.units } else { 0 }
}

spec fn had_by(flows: [Flow], season: Int) -> Int {
  flows.sum(flow => {
    is_source = flow.event is :produced | :carried_in | :stocked | :bought_to_eat | :received_to_eat
    if is_source and flow.season <= season { grams(flow) } else { 0 }
  })
}

spec fn not_eaten_by(flows: [Flow], season: Int) -> Int {
  flows.sum(flow => {
    is_other_use = flow.event is :sold | :stored | :seed | :given | :lost
    if is_other_use and flow.season <= season { grams(flow) } else { 0 }
  })
}

spec fn net_by(flows: [Flow], season: Int) -> Int {
  had_by(flows, season) - not_eaten_by(flows, season)
}

// What came in less what went to anything but meals, from the start of one season to the end of
// another.
spec fn gain_over(flows: [Flow], first: Int, last: Int) -> Int {
  net_by(flows, last) - net_by(flows, first - 1)
}

// What no other use had taken by the end of a season. A use can take only what has come in by then.
spec fn untaken_by(flows: [Flow], season: Int) -> Int {
  claim result >= max(net_by(flows, season), 0)

  if season < 0 { return 0 }
  max(untaken_by(flows, season - 1) + gain_over(flows, season, season), 0)
}

// The most that can have been eaten by the end of a season, in grams. It's what's left after every
// other use, but a use doesn't reach forward to food that's bought or received to eat later.
pub spec fn most_eaten_by(flows: [Flow], season: Int) -> Int {
  max(net_by(flows, season), min(untaken_by(flows, season), acquired_by(flows, season)))
}

spec fn said_eaten_by(flows: [Flow], season: Int) -> Int {
  flows.sum(flow => {
    is_eaten = flow.event is :eaten | :bought_to_eat | :received_to_eat
    if is_eaten and flow.season <= season { grams(flow) } else { 0 }
  })
}

spec fn left_by(flows: [Flow], season: Int) -> Int {
  had_by(flows, season) - not_eaten_by(flows, season) - said_eaten_by(flows, season)
}

// The grams that the known weights leave at the end of each season.
pub spec fn running_balance(flows: [Flow], season_count: Int) -> [Int] {
  range_list(0, season_count).map(season => left_by(flows, season))
}

spec fn said_eaten(flows: [Flow], season: Int) -> Int {
  flows.sum(flow => {
    is_eaten = flow.event is :eaten | :bought_to_eat | :received_to_eat
    if is_eaten and flow.season == season { grams(flow) } else { 0 }
  })
}

pub spec fn said_acquired(flows: [Flow], season: Int) -> Int {
  flows.sum(flow => {
    is_acquired = flow.event is :bought_to_eat | :received_to_eat
    if is_acquired and flow.season == season { grams(flow) } else { 0 }
  })
}

spec fn acquired_by(flows: [Flow], season: Int) -> Int {
  range_list(0, season + 1).sum(past => said_acquired(flows, past))
}

spec fn is_possible(flows: [Flow], season_count: Int) -> Bool {
  flows.all(flow => flow.kg is not none) and every season in 0..season_count {
    eaten = range_list(0, season + 1).sum(past => said_eaten(flows, past))
    eaten + not_eaten_by(flows, season) <= had_by(flows, season)
  }
}

pub spec fn has_unknown_use(flows: [Flow]) -> Bool {
  any flow in flows {
    flow.event is :sold | :stored | :seed | :given | :lost and flow.kg is none
  }
}

// Whether a use of unknown size could have taken any of the food that was there in a season.
spec fn is_in_doubt(flows: [Flow], season: Int) -> Bool {
  any flow in flows {
    flow.event is :sold | :stored | :seed | :given | :lost
      and flow.kg is none
      and flow.season >= season
  }
}

pub spec fn undoubted_acquired(flows: [Flow], season: Int) -> Int {
  if is_in_doubt(flows, season) { 0 } else { said_acquired(flows, season) }
}

// Whether the store alone had enough for every use of known size but meals.
pub spec fn store_meets_other_uses(flows: [Flow], season_count: Int) -> Bool {
  every season in 0..season_count { acquired_by(flows, season) <= net_by(flows, season) }
}

// How much counts as eaten in each season. That's what the household says it ate, as far as the
// food was there to eat: every other use comes first, even one that's later in the year. An earlier
// one comes before meals out of the store too, since a crop can be sold before it's harvested.
pub fn counted_as_eaten(flows: [Flow], season_count: Size) -> List<Kg> {
  claim result.size == season_count

  // At no point in the year is anything that was sold, stored or kept for seed also eaten.
  claim every season in 0..season_count {
    result[..season + 1].sum().units <= most_eaten_by(flows, season)
  }

  // Once a meal out of the store counts, the meals leave enough for every other use, early or late.
  claim every season in 0..season_count {
    if result[season].units > said_acquired(flows, season) {
      every later in season..season_count {
        result[..later + 1].sum().units <= net_by(flows, later)
      }
    }
  }

  // Food that's unaccounted for is never taken to have been eaten.
  claim every season in 0..season_count { 0 <= result[season].units <= said_eaten(flows, season) }

  // A household whose story is possible is believed.
  claim if is_possible(flows, season_count) {
    every season in 0..season_count { result[season].units == said_eaten(flows, season) }
  }

  // If it's overdrawn, no more is cut than that. So one gram too many costs one gram of the meals.
  claim if not has_unknown_use(flows) {
    said_eaten_by(flows, season_count - 1) - result.sum().units
      <= balance.most_overdrawn(running_balance(flows, season_count))
  }

  // A sale or another use of unknown size may have taken all of the store, so none of that counts.
  claim if has_unknown_use(flows) {
    every season in 0..season_count { result[season].units <= said_acquired(flows, season) }
  }

  // Nor does any other food that it could have taken, however the household came by it.
  claim every season in 0..season_count {
    if is_in_doubt(flows, season) { result[season] == 0 }
  }

  // Food that was bought or received to eat is cut only if the other uses may have taken it.
  // Otherwise the store's grain would be counted in its place, though that grain was sold.
  claim if store_meets_other_uses(flows, season_count) {
    every season in 0..season_count { result[season].units >= undoubted_acquired(flows, season) }
  }

  // It's never cut for a use in an earlier season. Whatever went before, it's cut only as far as
  // the uses from its own season on can't be met without it.
  claim every season in 0..season_count {
    result[season].units >= undoubted_acquired(flows, season) or any later in season..season_count {
      result[season].units >= gain_over(flows, season, later)
    }
  }

  acquired = counted_acquired(flows, season_count)
  from_store = List.filled_by(season_count, season => credible_store_meals(flows, season))
  edible = List.filled_by(season_count, season => edible_by(flows, season))
  proof acquired_adds_up(flows, acquired, season_count)
  proof meals_add_up(flows, acquired, from_store, season_count)
  counted = top_up(acquired, from_store, edible)
  spec overdrawn = balance.most_overdrawn(running_balance(flows, season_count))
  prove if not has_unknown_use(flows) {
    said_eaten_by(flows, season_count - 1) - counted.sum().units <= overdrawn
  } by {
    prove every at in 0..season_count { running_balance(flows, season_count)[at] >= -overdrawn }
    cuts_are_limited(flows, counted, edible, overdrawn, season_count)
  }

  counted
}

// How much of what was bought or received to eat counts in each season.
fn counted_acquired(flows: [Flow], season_count: Size) -> List<Kg> {
  claim result.size == season_count
  claim every at in 0..season_count { 0 <= result[at].units <= undoubted_acquired(flows, at) }
  claim every at in 0..season_count { result[..at + 1].sum().units <= untaken_by(flows, at) }
  claim every at in 0..season_count {
    result[at].units == undoubted_acquired(flows, at) or any later in at..season_count {
      result[..at + 1].sum().units >= net_by(flows, later)
        and result[at].units >= gain_over(flows, at, later)
    }
  }

  claim if store_meets_other_uses(flows, season_count) {
    every at in 0..season_count { result[at].units == undoubted_acquired(flows, at) }
  }

  meals = List.filled_by(season_count, season => credible_acquired_meals(flows, season))
  proof acquired_adds_up(flows, meals, season_count)
  proof gains_are_untaken(flows, season_count)
  fit_within(meals, untaken(flows, season_count))
}

fn Flow.is_unknown_use(self) -> Bool { @event.is_set_aside and @kg is none }

// A use of unknown size could have taken anything that had been bought or received by then.
fn credible_acquired_meals(flows: [Flow], season: Int) -> Kg {
  claim result.units == undoubted_acquired(flows, season)
  claim 0 <= result.units <= said_acquired(flows, season)

  if flows.any(flow => flow.is_unknown_use() and flow.season >= season) { return 0 }
  known(flows, flow => flow.season == season and flow.event.is_meal and flow.event.comes_in)
}

// While a sale or another use is of unknown size, it could have taken all of the store, so no meal
// out of the store can be told apart from it.
fn credible_store_meals(flows: [Flow], season: Int) -> Kg {
  claim 0 <= result.units <= said_eaten(flows, season) - said_acquired(flows, season)
  claim if has_unknown_use(flows) {
    result == 0
  } else {
    result.units == said_eaten(flows, season) - said_acquired(flows, season)
  }

  if flows.any(flow => flow.is_unknown_use()) { return 0 }
  known(flows, flow => flow.season == season and flow.event is :eaten)
}

// What had come in by the end of a season, less what had gone to anything but meals.
fn edible_by(flows: [Flow], season: Int) -> Kg {
  claim result.units == net_by(flows, season)

  known(flows, flow => flow.season <= season and flow.event.comes_in)
    - known(flows, flow => flow.season <= season and flow.event.is_set_aside)
}

// The same for each season, if what's overdrawn isn't made good out of what comes in later.
fn untaken(flows: [Flow], season_count: Size) -> List<Kg> {
  claim result.size == season_count
  claim every at in 0..season_count { result[at].units == untaken_by(flows, at) }

  var totals = List<Kg>(), overdrawn = Kg(0)
  for season in 0..season_count {
    invariant overdrawn.units == untaken_by(flows, season - 1) - net_by(flows, season - 1)

    edible = edible_by(flows, season)
    overdrawn = max(overdrawn, -edible)
    totals.push(edible + overdrawn)
  }

  totals
}

// Whether all that's edible has been counted, by the end of this season or a later one.
spec fn runs_out(counted: [Kg], edible: [Kg], season: Int) -> Bool {
  any later in max(season, 0)..min(counted.size, edible.size) {
    counted[..later + 1].sum() >= edible[later]
  }
}

// Fits the `second` meals into what the `first` leave. Returns each season's total.
fn top_up(first: [Kg], second: [Kg], edible: [Kg]) -> List<Kg> {
  require first.size == edible.size, second.size == edible.size
  proved require every at in 0..edible.size { first[at] >= 0 and second[at] >= 0 }
  claim result.size == edible.size
  claim every at in 0..edible.size { first[at] <= result[at] <= first[at] + second[at] }
  claim every at in 0..edible.size {
    result[..at + 1].sum() <= max(edible[at], first[..at + 1].sum())
  }

  claim every at in 0..edible.size {
    if result[at] > first[at] {
      every later in at..edible.size { result[..later + 1].sum() <= edible[later] }
    }
  }

  claim every at in 0..edible.size {
    result[at] == first[at] + second[at] or runs_out(result, edible, at)
  }

  claim every later in 0..edible.size {
    every at in 0..=later { first[..at + 1].sum() <= result[..later + 1].sum() }
  }

  claim if every at in 0..edible.size {
    first[..at + 1].sum() + second[..at + 1].sum() <= edible[at]
  } {
    every at in 0..edible.size { result[at] == first[at] + second[at] }
  }

  left = List.filled_by(edible.size, at => edible[at] - first[..at + 1].sum())
  of_second = fit_within(second, left)
  both = List.filled_by(edible.size, at => first[at] + of_second[at])
  proof totals_add_up(first, of_second, both, edible.size)
  proof totals_grow(first, edible.size)
  proof totals_grow(of_second, edible.size)
  prove every at in 0..edible.size { of_second[..0].sum() <= of_second[..at + 1].sum() }
  both
}

// Takes as much of each season's meals as keeps their running total within every `edible` to come.
fn fit_within(meals: [Kg], edible: [Kg]) -> List<Kg> {
  require meals.size == edible.size
  claim result.size == meals.size
  claim every season in 0..meals.size { 0 <= result[season] <= max(meals[season], 0) }
  claim every season in 0..meals.size { result[..season + 1].sum() <= max(edible[season], 0) }

  // Meals that fit are all counted.
  claim every season in 0..meals.size {
    result[season] >= meals[season] or runs_out(result, edible, season)
  }

  // None is cut to make room for a later one.
  claim every season in 0..meals.size {
    result[season] >= meals[season]
      or any later in season..meals.size { result[..season + 1].sum() >= edible[later] }
  }

  claim if every season in 0..meals.size {
    meals[season] >= 0 and meals[..season + 1].sum() <= edible[season]
  } {
    result == meals
  }

  var counted = List<Kg>(), total = Kg(0)
  for season, meal in meals {
    invariant counted.size == season and total == counted.sum()
    invariant every past in 0..season { 0 <= counted[past] <= max(meals[past], 0) }
    invariant every past in 0..season { counted[..past + 1].sum() <= max(edible[past], 0) }
    invariant every later in season..meals.size { total <= max(edible[later], 0) }
    invariant every past in 0..season {
      counted[past] >= meals[past]
        or any later in past..meals.size { counted[..past + 1].sum() >= edible[later] }
    }

    limit = edible[season..].min() else panic("this season has a limit")
    portion = max(min(meal, limit - total), 0)
    counted.push(portion)
    total += portion
  }

  proof totals_grow(counted, counted.size)
  counted
}
