// One food's year in a household: what came in, where it went, and how much counts as eaten.
import ./balance { Imbalance }
import ./units { Kg }

// Food that's bought or received is eaten in that season, unless it's `stocked`. `eaten` is out of
// the household's store, and `stored` is put by until after the year ends.
pub table Event   | comes_in: Bool | is_meal: Bool | is_set_aside: Bool {
  produced        | true           | false         | false
  carried_in      | true           | false         | false
  stocked         | true           | false         | false
  bought_to_eat   | true           | true          | false
  received_to_eat | true           | true          | false
  eaten           | false          | true          | false
  sold            | false          | false         | true
  stored          | false          | false         | true
  seed            | false          | false         | true
  given           | false          | false         | true
  lost            | false          | false         | true
}

pub type Weight = Kg where it >= 0

// `kg` is none if the household can't say how much.
pub data Flow { season: Size, event: Event, kg: Weight? }

// Adds up the known weights of some of the flows.
pub fn known(flows: [Flow], is_wanted: fn(Flow) -> Bool) -> Kg {
  flows.sum(flow => if is_wanted(flow) and flow.kg is some(kg) { kg } else { Kg(0) })
}

pub fn imbalance(flows: [Flow], season_count: Size) -> Imbalance {
  balance.imbalance(List.filled_by(season_count, season => {
    came_in = known(flows, flow => flow.season == season and flow.event.comes_in)
    went_out = known(flows, flow => {
      flow.season == season and (flow.event.is_meal or flow.event.is_set_aside)
    })

    (came_in - went_out).units
  }))
}

// How much counts as eaten in each season. That's what the household says it ate, as far as the
// food was there to eat: every other use comes first, even one that's later in the year.
pub fn counted_as_eaten(flows: [Flow], season_count: Size) -> List<Kg> {
  meals = List.filled_by(season_count, season => credible_meals(flows, season))
  edible = List.filled_by(season_count, season => edible_by(flows, season))
  fit_within(meals, edible)
}

// While a sale or another use is of unknown size, it could have taken all of the store, so no meal
// out of the store can be told apart from it.
fn credible_meals(flows: [Flow], season: Int) -> Kg {
  is_store_in_doubt = flows.any(flow => flow.event.is_set_aside and flow.kg is none)
  known(flows, flow => {
    flow.season == season
      and flow.event.is_meal
      and not (is_store_in_doubt and flow.event is :eaten)
  })
}

// What had come in by the end of a season, less what had gone to anything but meals.
fn edible_by(flows: [Flow], season: Int) -> Kg {
  known(flows, flow => flow.season <= season and flow.event.comes_in)
    - known(flows, flow => flow.season <= season and flow.event.is_set_aside)
}

// Takes as much of each season's meals as keeps their running total within every `edible` to come.
fn fit_within(meals: [Kg], edible: [Kg]) -> List<Kg> {
  require meals.size == edible.size

  var counted = List<Kg>(), total = Kg(0)
  for season, meal in meals {
    limit = edible[season..].min() else panic("this season has a limit")
    portion = max(min(meal, limit - total), 0)
    counted.push(portion)
    total += portion
  }

  counted
}
