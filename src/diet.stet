// The energy that a household ate in each season, and where it came from.
import json { Json }
import ./food_store { Sources }
import ./granary
import ./survey
import ./year { FoodYear }
import ./units { Kg }

// In kcal. `stocks` is food that was carried into the year, or was bought or received in bulk.
pub data Energy {
  harvest: Int = 0,
  animals: Int = 0,
  stocks: Int = 0,
  bought: Int = 0,
  received: Int = 0,
}

pub Energy is Json

pub fn Energy.total(self) -> Int { @harvest + @animals + @stocks + @bought + @received }

// The same for claims, in which it can't overflow.
pub spec fn Energy.kcal(self) -> Int { @harvest + @animals + @stocks + @bought + @received }

spec fn Energy.acquired(self) -> Int { @bought + @received }

pub fn Energy.plus(self, other: Energy) -> Energy {
  Energy {
    harvest: @harvest + other.harvest,
    animals: @animals + other.animals,
    stocks: @stocks + other.stocks,
    bought: @bought + other.bought,
    received: @received + other.received,
  }
}

pub data FoodSeason { sources: Sources, eaten: Energy }

// The energy in what counts as eaten of a food in one season.
spec fn counted_kcal(food_year: FoodYear, season_count: Size, season: Int) -> Int {
  weights = counted_weights(food_year, season_count) else return 0
  food_year.food.kcal_in_grams(weights.get(season)?.units else 0)
}

pub spec fn eaten_kcal(foods: [FoodYear], season_count: Size, season: Int) -> Int {
  foods.sum(food_year => counted_kcal(food_year, season_count, season))
}

// What counts as eaten of a food over the year.
pub spec fn counted_grams(food_year: FoodYear, season_count: Size) -> Int {
  weights = counted_weights(food_year, season_count) else return 0
  weights.sum(kg => kg.units)
}

// A claim can add up code's answers only through an optional, which is none if the call panics.
fn counted_weights(food_year: FoodYear, season_count: Size) -> List<Kg>? {
  granary.counted_as_eaten(food_year.flows, season_count)
}

// The energy in what had come in by the end of a season, and had gone to no other use.
pub spec fn most_eaten_kcal(food_year: FoodYear, season: Int) -> Int {
  food_year.food.kcal_in_grams(granary.most_eaten_by(food_year.flows, season))
}

// The energy in what was bought or received to eat in a season, if no forgotten use could take it.
spec fn acquired_kcal(food_year: FoodYear, season: Int) -> Int {
  food_year.food.kcal_in_grams(granary.undoubted_acquired(food_year.flows, season))
}

// The energy that a season's meals had from this year's crops.
pub spec fn harvest_kcal(foods: [FoodYear], season_count: Size, season: Int) -> Int {
  foods.sum(food_year => harvest_part(food_year, season_count, season))
}

pub spec fn harvest_part(food_year: FoodYear, season_count: Size, season: Int) -> Int {
  seasons = food_seasons(food_year, season_count) else return 0
  if seasons.get(season) is some(part) { part.eaten.harvest } else { 0 }
}

// Like `counted_weights`, this is only for claims.
fn food_seasons(food_year: FoodYear, season_count: Size) -> List<FoodSeason>? {
  food_by_season(food_year, season_count)
}

// One food's part in each season's diet.
pub fn food_by_season(food_year: FoodYear, season_count: Size) -> List<FoodSeason> {
  claim result.size == season_count
  claim every at in 0..season_count {
    result[at].eaten.kcal() == counted_kcal(food_year, season_count, at)
  }

  claim every at in 0..season_count {
    result[..at + 1].sum(part => part.eaten.kcal()) <= most_eaten_kcal(food_year, at)
  }

  claim if granary.store_meets_other_uses(food_year.flows, season_count) {
    every at in 0..season_count { result[at].eaten.acquired() == acquired_kcal(food_year, at) }
  }

  claim every part in result {
    (if food_year.food.from_animals { part.eaten.harvest } else { part.eaten.animals }) == 0
  }

  FoodYear { food, flows } = food_year
  counted = granary.counted_as_eaten(flows, season_count)
  var seasons = List<FoodSeason>()
  for season, sources in food_store.by_season(flows, counted) {
    invariant seasons.size == season

    invariant every end in 0..=season {
      seasons[..end].sum(part => part.eaten.kcal()) * 1_000
        <= counted[..end].sum().units * food.kcal_per_kg
    }

    invariant if granary.store_meets_other_uses(flows, season_count) {
      every at in 0..season { seasons[at].eaten.acquired() == acquired_kcal(food_year, at) }
    }

    seasons.push(FoodSeason { sources, eaten: by_source(food, sources) })
  }

  seasons
}

// Each source is a difference of rounded figures, so that together they're exactly what's counted.
fn by_source(food: survey.Food, sources: Sources) -> Energy {
  claim result.kcal() == food.kcal_in_grams(sources.counted.units)
  claim result.acquired() == food.kcal_in_grams(sources.bought.units + sources.received.units)

  Sources { counted, bought, received, own_share, .. } = sources
  acquired = food.kcal_in(bought + received)
  from_store = food.kcal_in(counted) - acquired
  produced = own_share.of_total(from_store)
  Energy {
    harvest: if food.from_animals { 0 } else { produced },
    animals: if food.from_animals { produced } else { 0 },
    stocks: from_store - produced,
    bought: food.kcal_in(bought),
    received: acquired - food.kcal_in(bought),
  }
}

pub fn by_season(foods: [FoodYear], season_count: Size) -> List<Energy> {
  claim result.size == season_count

  // A season has all the energy of what counts as eaten, and no other.
  claim every at in 0..season_count { result[at].kcal() == eaten_kcal(foods, season_count, at) }
  claim every at in 0..season_count { result[at].harvest == harvest_kcal(foods, season_count, at) }

  // At no point in the year does the diet have energy that was sold, stored or kept for seed.
  claim every at in 0..season_count {
    result[..at + 1].sum(eaten => eaten.kcal())
      <= foods.sum(food_year => most_eaten_kcal(food_year, at))
  }

  // Nor does such grain take the place of food that was bought or received to eat.
  claim if every food_year in foods {
    granary.store_meets_other_uses(food_year.flows, season_count)
  } {
    every at in 0..season_count {
      result[at].acquired() == foods.sum(food_year => acquired_kcal(food_year, at))
    }
  }

  var totals = List.filled(season_count, Energy {})
  for done, food_year in foods {
    // The prover can do without this, but only by its longer search.
    invariant every at in 0..season_count {
      totals[at].kcal() == eaten_kcal(foods[..done], season_count, at)
        and totals[at].harvest == harvest_kcal(foods[..done], season_count, at)
    }

    invariant every at in 0..season_count {
      totals[..at + 1].sum(eaten => eaten.kcal())
        <= foods[..done].sum(past => most_eaten_kcal(past, at))
    }

    invariant if every each in foods { granary.store_meets_other_uses(each.flows, season_count) } {
      every at in 0..season_count {
        totals[at].acquired() == foods[..done].sum(past => acquired_kcal(past, at))
      }
    }

    totals = with_parts(totals, food_by_season(food_year, season_count))
  }

  totals
}

fn with_parts(totals: [Energy], parts: [FoodSeason]) -> List<Energy> {
  require totals.size == parts.size
  claim result.size == totals.size
  claim every at in 0..totals.size {
    result[at].kcal() == totals[at].kcal() + parts[at].eaten.kcal()
      and result[at].harvest == totals[at].harvest + parts[at].eaten.harvest
  }

  claim every end in 0..=totals.size {
    result[..end].sum(eaten => eaten.kcal())
      == totals[..end].sum(eaten => eaten.kcal()) + parts[..end].sum(part => part.eaten.kcal())
  }

  List.filled_by(totals.size, at => totals[at].plus(parts[at].eaten))
}
