// One food's year in a household: what came in, where it went, and how much counts as eaten.
import ./balance { Imbalance }
import ./units { Kg }

// Food that's bought or received is eaten in that season, unless it's `stocked`. `eaten` is out of
// the household's store, and `stored` is put by until after the year ends.
pub table Event   | comes_in: Bool | is_meal: Bool | is_set_aside: Bool {
  produced        | true           | false         | false
  carried_in      | true           | false         | false
  stocked         | true           | false         | false
  bought_to_eat   | true           | true          | false
  received_to_eat | true           | true          | false
  eaten           | false          | true          | false
  sold            | false          | false         | true
  stored          | false          | false         | true
  seed            | false          | false         | true
  given           | false          | false         | true
  lost            | false          | false         | true
}

pub type Weight = Kg where it >= 0

// `kg` is none if the household can't say how much.
pub data Flow { season: Size, event: Event, kg: Weight? }

// Adds up the known weights of some of the flows.
pub fn known(flows: [Flow], is_wanted: fn(Flow) -> Bool) -> Kg {
  flows.sum(flow => if is_wanted(flow) and flow.kg is some(kg) { kg } else { Kg(0) })
}

// The imbalance among the weights that are known, in grams.
pub fn imbalance(flows: [Flow], season_count: Size) -> Imbalance {
  claim result.is_of(stocks(flows, season_count))

  changes = List.filled_by(season_count, season => change_in(flows, season))
  prove every end in 0..=season_count { changes[..end].sum() == left_by(flows, end - 1) }
  prove balance.running_totals(changes) == stocks(flows, season_count)
  balance.imbalance(changes)
}

fn change_in(flows: [Flow], season: Int) -> Int {
  claim result == left_by(flows, season) - left_by(flows, season - 1)

  came_in = known(flows, flow => flow.season == season and flow.event.comes_in)
  went_out = known(flows, flow => {
    flow.season == season and (flow.event.is_meal or flow.event.is_set_aside)
  })

  (came_in - went_out).units
}

// The claims below name each event themselves, so that a slip in the table can't change them too.
spec fn grams(flow: Flow) -> Int {
  if flow.kg is some(kg) { kg.units } else { 0 }
}

spec fn had_by(flows: [Flow], season: Int) -> Int {
  flows.sum(flow => {
    is_source = flow.event is :produced | :carried_in | :stocked | :bought_to_eat | :received_to_eat
    if is_source and flow.season <= season { grams(flow) } else { 0 }
  })
}

spec fn not_eaten_by(flows: [Flow], season: Int) -> Int {
  flows.sum(flow => {
    is_other_use = flow.event is :sold | :stored | :seed | :given | :lost
    if is_other_use and flow.season <= season { grams(flow) } else { 0 }
  })
}

spec fn said_eaten_by(flows: [Flow], season: Int) -> Int {
  flows.sum(flow => {
    is_eaten = flow.event is :eaten | :bought_to_eat | :received_to_eat
    if is_eaten and flow.season <= season { grams(flow) } else { 0 }
  })
}

spec fn left_by(flows: [Flow], season: Int) -> Int {
  had_by(flows, season) - not_eaten_by(flows, season) - said_eaten_by(flows, season)
}

// The grams that the known weights leave at the end of each season.
pub spec fn stocks(flows: [Flow], season_count: Int) -> [Int] {
  range_list(0, season_count).map(season => left_by(flows, season))
}

spec fn said_eaten(flows: [Flow], season: Int) -> Int {
  flows.sum(flow => {
    is_eaten = flow.event is :eaten | :bought_to_eat | :received_to_eat
    if is_eaten and flow.season == season { grams(flow) } else { 0 }
  })
}

spec fn said_acquired(flows: [Flow], season: Int) -> Int {
  flows.sum(flow => {
    is_acquired = flow.event is :bought_to_eat | :received_to_eat
    if is_acquired and flow.season == season { grams(flow) } else { 0 }
  })
}

spec fn is_possible(flows: [Flow], season_count: Int) -> Bool {
  flows.all(flow => flow.kg is not none) and every season in 0..season_count {
    eaten = range_list(0, season + 1).sum(past => said_eaten(flows, past))
    eaten + not_eaten_by(flows, season) <= had_by(flows, season)
  }
}

// Whether the store alone had enough for every use but meals.
spec fn spares_acquired(flows: [Flow], season_count: Int) -> Bool {
  every season in 0..season_count {
    acquired = range_list(0, season + 1).sum(past => said_acquired(flows, past))
    acquired + not_eaten_by(flows, season) <= had_by(flows, season)
  }
}

// How much counts as eaten in each season. That's what the household says it ate, as far as the
// food was there to eat: every other use comes first, even one that's later in the year.
pub fn counted_as_eaten(flows: [Flow], season_count: Size) -> List<Kg> {
  claim result.size == season_count

  // At no point in the year is anything that was sold, stored or kept for seed also eaten.
  claim every season in 0..season_count {
    result[..season + 1].sum().units <= max(had_by(flows, season) - not_eaten_by(flows, season), 0)
  }

  // Food that's unaccounted for is never taken to have been eaten.
  claim every season in 0..season_count { 0 <= result[season].units <= said_eaten(flows, season) }

  // A household whose story is possible is believed.
  claim if is_possible(flows, season_count) {
    every season in 0..season_count { result[season].units == said_eaten(flows, season) }
  }

  // Food that was bought or received to eat is cut only if the other uses took it. Otherwise the
  // store's grain would be counted in its place, though that grain was sold.
  claim if spares_acquired(flows, season_count) {
    every season in 0..season_count { result[season].units >= said_acquired(flows, season) }
  }

  acquired = List.filled_by(season_count, season => acquired_meals(flows, season))
  from_store = List.filled_by(season_count, season => credible_store_meals(flows, season))
  edible = List.filled_by(season_count, season => edible_by(flows, season))
  proof meals_add_up(flows, acquired, from_store, season_count)
  fit_in_turn(acquired, from_store, edible)
}

proof fn meals_add_up(flows: [Flow], acquired: [Kg], from_store: [Kg], count: Int) {
  require 0 <= count <= acquired.size, acquired.size == from_store.size
  require every at in 0..acquired.size { acquired[at].units == said_acquired(flows, at) }
  claim every end in 0..=count {
    acquired[..end].sum().units == range_list(0, end).sum(past => said_acquired(flows, past))
  }

  claim if every at in 0..acquired.size {
    acquired[at].units + from_store[at].units == said_eaten(flows, at)
  } {
    every end in 0..=count {
      acquired[..end].sum().units + from_store[..end].sum().units
        == range_list(0, end).sum(past => said_eaten(flows, past))
    }
  }

  if count > 0 { meals_add_up(flows, acquired, from_store, count - 1) }
}

fn acquired_meals(flows: [Flow], season: Int) -> Kg {
  claim result.units == said_acquired(flows, season) and result >= 0

  known(flows, flow => flow.season == season and flow.event.is_meal and flow.event.comes_in)
}

// While a sale or another use is of unknown size, it could have taken all of the store, so no meal
// out of the store can be told apart from it.
fn credible_store_meals(flows: [Flow], season: Int) -> Kg {
  claim 0 <= result.units <= said_eaten(flows, season) - said_acquired(flows, season)
  claim if flows.all(flow => flow.kg is not none) {
    result.units == said_eaten(flows, season) - said_acquired(flows, season)
  }

  if flows.any(flow => flow.event.is_set_aside and flow.kg is none) { return 0 }
  known(flows, flow => flow.season == season and flow.event is :eaten)
}

// What had come in by the end of a season, less what had gone to anything but meals.
fn edible_by(flows: [Flow], season: Int) -> Kg {
  claim result.units == had_by(flows, season) - not_eaten_by(flows, season)

  known(flows, flow => flow.season <= season and flow.event.comes_in)
    - known(flows, flow => flow.season <= season and flow.event.is_set_aside)
}

// Fits the `first` meals, and then the `second` into what's left. Returns each season's total.
fn fit_in_turn(first: [Kg], second: [Kg], edible: [Kg]) -> List<Kg> {
  require first.size == edible.size, second.size == edible.size
  proved require every at in 0..edible.size { first[at] >= 0 and second[at] >= 0 }
  claim result.size == edible.size
  claim every at in 0..edible.size { 0 <= result[at] <= first[at] + second[at] }
  claim every at in 0..edible.size { result[..at + 1].sum() <= max(edible[at], 0) }
  claim if every at in 0..edible.size { first[..at + 1].sum() <= edible[at] } {
    every at in 0..edible.size { result[at] >= first[at] }
  }

  claim if every at in 0..edible.size {
    first[..at + 1].sum() + second[..at + 1].sum() <= edible[at]
  } {
    every at in 0..edible.size { result[at] == first[at] + second[at] }
  }

  of_first = fit_within(first, edible)
  left = List.filled_by(edible.size, at => edible[at] - of_first[..at + 1].sum())
  of_second = fit_within(second, left)
  both = List.filled_by(edible.size, at => of_first[at] + of_second[at])
  proof totals_add_up(of_first, of_second, both, edible.size)
  both
}

proof fn totals_add_up(first: [Kg], second: [Kg], both: [Kg], count: Int) {
  require 0 <= count <= both.size, first.size == both.size, second.size == both.size
  require every at in 0..both.size { both[at] == first[at] + second[at] }
  claim every end in 0..=count {
    both[..end].sum() == first[..end].sum() + second[..end].sum()
  }

  if count > 0 { totals_add_up(first, second, both, count - 1) }
}

// Takes as much of each season's meals as keeps their running total within every `edible` to come.
fn fit_within(meals: [Kg], edible: [Kg]) -> List<Kg> {
  require meals.size == edible.size
  claim result.size == meals.size
  claim every season in 0..meals.size { 0 <= result[season] <= max(meals[season], 0) }
  claim every season in 0..meals.size { result[..season + 1].sum() <= max(edible[season], 0) }

  // Meals that fit are all counted.
  claim if every season in 0..meals.size {
    meals[season] >= 0 and meals[..season + 1].sum() <= edible[season]
  } {
    result == meals
  }

  var counted = List<Kg>(), total = Kg(0)
  for season, meal in meals {
    invariant counted.size == season and total == counted.sum()
    invariant every past in 0..season { 0 <= counted[past] <= max(meals[past], 0) }
    invariant every past in 0..season { counted[..past + 1].sum() <= max(edible[past], 0) }
    invariant every later in season..meals.size { total <= max(edible[later], 0) }

    limit = edible[season..].min() else panic("this season has a limit")
    portion = max(min(meal, limit - total), 0)
    counted.push(portion)
    total += portion
  }

  counted
}
