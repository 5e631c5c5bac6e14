// The energy that a household ate in each season, and where it came from.
import json { Json }
import ./granary { Weight, known }
import ./survey
import ./units { Kg, Money }
import ./year { FoodYear }

// In kcal. `stocks` is food that was carried into the year, or was bought or received in bulk.
pub data Energy {
  harvest: Int = 0,
  animals: Int = 0,
  stocks: Int = 0,
  bought: Int = 0,
  received: Int = 0,
}

pub Energy is Json

pub fn Energy.total(self) -> Int { @harvest + @animals + @stocks + @bought + @received }

// The same for claims, in which it can't overflow.
pub spec fn Energy.kcal(self) -> Int { @harvest + @animals + @stocks + @bought + @received }

spec fn Energy.acquired(self) -> Int { @bought + @received }

pub fn Energy.plus(self, other: Energy) -> Energy {
  Energy {
    harvest: @harvest + other.harvest,
    animals: @animals + other.animals,
    stocks: @stocks + other.stocks,
    bought: @bought + other.bought,
    received: @received + other.received,
  }
}

// Of what was taken from a food's store in a season, the part that the household produced this
// year. Only that part depends on the harvest. Stocks that went to seed or storage are left out.
pub data OwnShare { produced: Kg, taken: Kg } where 0 <= produced <= taken

pub fn OwnShare.of_total(self, total: Int) -> Int {
  if @taken == 0 { return 0 }
  total.mul_div(@produced.units, @taken.units, :half_even)
    else panic("a share is at most the whole")
}

pub data FoodSeason { eaten: Energy, own_share: OwnShare, has_unweighed_own_sale: Bool }

// The part of a season's `sales` that came from this year's produce. A sale of unknown weight can't
// be shared out, so if it may have been of that produce, they all count.
pub fn FoodSeason.own_sales(self, sales: Money) -> Money {
  if @has_unweighed_own_sale { sales } else { Money.units(@own_share.of_total(sales.units)) }
}

// The energy in what counts as eaten of a food in one season.
spec fn counted_kcal(food_year: FoodYear, season_count: Size, season: Int) -> Int {
  weights = counted_weights(food_year, season_count) else return 0
  food_year.food.kcal_in_grams(weights.get(season)?.units else 0)
}

pub spec fn eaten_kcal(foods: [FoodYear], season_count: Size, season: Int) -> Int {
  foods.sum(food_year => counted_kcal(food_year, season_count, season))
}

// What counts as eaten of a food over the year.
pub spec fn counted_grams(food_year: FoodYear, season_count: Size) -> Int {
  weights = counted_weights(food_year, season_count) else return 0
  weights.sum(kg => kg.units)
}

// A claim can add up code's answers only through an optional, which is none if the call panics.
fn counted_weights(food_year: FoodYear, season_count: Size) -> List<Kg>? {
  granary.counted_as_eaten(food_year.flows, season_count)
}

// The energy in what had come in by the end of a season, and had gone to no other use.
pub spec fn spare_kcal(food_year: FoodYear, season: Int) -> Int {
  food_year.food.kcal_in_grams(granary.spare_by(food_year.flows, season))
}

// The energy in what was bought or received to eat in a season, if no forgotten use could take it.
spec fn acquired_kcal(food_year: FoodYear, season: Int) -> Int {
  food_year.food.kcal_in_grams(granary.undoubted_acquired(food_year.flows, season))
}

// The grams of stocks that these seasons leave, if those met all that wasn't put down to produce.
// It's negative if the last season had too few.
spec fn stocks_after(flows: [granary.Flow], so_far: [FoodSeason]) -> Int {
  OwnShare { produced, taken } = so_far.last()?.own_share else return 0
  at = so_far.size - 1
  max(stocks_after(flows, so_far[..at]), 0)
    + granary.stocks_gained(flows, at)
    - (taken.units - produced.units)
}

// Whether the last of these seasons used only produce, or used it all, or left enough stocks for
// all the seed and storage to come.
spec fn keeps_back(flows: [granary.Flow], so_far: [FoodSeason]) -> Bool {
  OwnShare { produced, taken } = so_far.last()?.own_share else return true
  at = so_far.size - 1
  produced == taken
    or so_far.sum(part => part.own_share.produced.units) >= granary.produced_by(flows, at)
    or stocks_after(flows, so_far) >= granary.put_by_after(flows, at)
}

// What's known to be left in a food's store. `produce` is this year's.
data Store { stocks: Weight = 0, produce: Weight = 0 }

// Puts in what a season brought, and takes out its `meals` and other uses. Stocks first meet its
// seed and storage, and are kept back for later seasons' too. The remaining uses take the spare
// stocks, then produce, and only then what was kept back. Any more came from nobody knows where, so
// it isn't taken to be produce.
fn Store.draw(edit self, flows: [granary.Flow], season: Size, meals: Kg) -> OwnShare {
  spec from_stocks = result.taken.units - result.produced.units
  spec stocks_left = (old @stocks).units + granary.stocks_gained(flows, season) - from_stocks
  claim @stocks.units == max(stocks_left, 0)
  claim from_stocks == 0 or @produce == 0 or stocks_left >= granary.put_by_after(flows, season)

  spec harvest = granary.produced_by(flows, season) - granary.produced_by(flows, season - 1)
  spec produce_left = (old @produce).units + harvest - result.produced.units
  claim @produce.units == max(produce_left, 0)
  claim produce_left >= 0 or granary.has_unweighed_harvest(flows, season)

  @stocks += known(flows, flow => flow.season == season and flow.event is :carried_in | :stocked)
  @produce += known(flows, flow => flow.season == season and flow.event is :produced)

  put_by =
    min(@stocks, known(flows, flow => flow.season == season and flow.event is :seed | :stored))
  @stocks -= put_by
  kept_back =
    min(@stocks, known(flows, flow => flow.season > season and flow.event is :seed | :stored))

  taken = meals + known(flows, flow => flow.season == season and flow.event.is_set_aside) - put_by
  wanted = max(taken - (@stocks - kept_back), 0)

  // A harvest of unknown size can meet any other use, but it supplies no meals.
  is_enough = meals == 0 and granary.has_unweighed_harvest(flows, season)
  produced = if is_enough { wanted } else { min(wanted, @produce) }
  @produce -= min(@produce, produced)
  @stocks -= min(@stocks, taken - produced)
  OwnShare { produced, taken }
}

// One food's part in each season's diet.
pub fn food_by_season(food_year: FoodYear, season_count: Size) -> List<FoodSeason> {
  claim result.size == season_count
  claim every at in 0..season_count {
    result[at].eaten.kcal() == counted_kcal(food_year, season_count, at)
  }

  claim every at in 0..season_count {
    result[..at + 1].sum(part => part.eaten.kcal()) <= spare_kcal(food_year, at)
  }

  claim if granary.spares_acquired(food_year.flows, season_count) {
    every at in 0..season_count { result[at].eaten.acquired() == acquired_kcal(food_year, at) }
  }

  claim every part in result {
    (if food_year.food.from_animals { part.eaten.harvest } else { part.eaten.animals }) == 0
  }

  // A poor harvest can take no more than had been harvested.
  claim every at in 0..season_count {
    at_risk = result[..at + 1].sum(part => part.own_share.produced.units)
    granary.may_have_produced(food_year.flows, at, at_risk)
  }

  // Stocks that seed or the store will need are never eaten or sold while there's produce to use.
  claim every at in 0..season_count { keeps_back(food_year.flows, result[..at + 1]) }

  FoodYear { food, flows } = food_year
  var seasons = List<FoodSeason>(), store = Store {}
  for season, counted in granary.counted_as_eaten(flows, season_count) {
    invariant seasons.size == season

    invariant every end in 0..=season {
      seasons[..end].sum(part => part.eaten.kcal()) * 1_000
        <= granary.counted_as_eaten(flows, season_count)[..end].sum().units * food.kcal_per_kg
    }

    invariant store.stocks.units == max(stocks_after(flows, seasons), 0)
    invariant every at in 0..season { keeps_back(flows, seasons[..at + 1]) }

    spec used_or_left = seasons.sum(part => part.own_share.produced.units) + store.produce.units

    invariant granary.produced_by(flows, season - 1) <= used_or_left
      and granary.may_have_produced(flows, season - 1, used_or_left)
    invariant every at in 0..season {
      at_risk = seasons[..at + 1].sum(part => part.own_share.produced.units)
      granary.may_have_produced(flows, at, at_risk)
    }

    invariant if granary.spares_acquired(flows, season_count) {
      every at in 0..season { seasons[at].eaten.acquired() == acquired_kcal(food_year, at) }
    }

    (bought, received) = bought_and_received(flows, season, counted)
    own_share = store.draw(flows, season, meals: counted - bought - received)
    had_produce =
      own_share.produced + store.produce > 0 or granary.has_unweighed_harvest(flows, season)
    has_unweighed_sale = flows.has(granary.Flow { season, event: :sold, kg: none })
    seasons.push(FoodSeason {
      eaten: by_source(food, counted, bought, received, own_share),
      own_share,
      has_unweighed_own_sale: has_unweighed_sale and had_produce,
    })
  }

  seasons
}

// How much of what's `counted` as eaten in a season was bought to eat, and how much was received.
fn bought_and_received(flows: [granary.Flow], season: Int, counted: Kg) -> (Kg, Kg) {
  claim result.0.units + result.1.units == min(granary.said_acquired(flows, season), counted.units)

  bought = known(flows, flow => flow.season == season and flow.event is :bought_to_eat)
  received = known(flows, flow => flow.season == season and flow.event is :received_to_eat)
  (min(bought, counted), min(received, max(counted - bought, 0)))
}

// Each source is a difference of rounded figures, so that together they're exactly what's counted.
fn by_source(
  food: survey.Food,
  counted: Kg,
  bought: Kg,
  received: Kg,
  own_share: OwnShare,
) -> Energy {
  claim result.kcal() == food.kcal_in_grams(counted.units)
  claim result.acquired() == food.kcal_in_grams(bought.units + received.units)

  acquired = food.kcal_in(bought + received)
  from_store = food.kcal_in(counted) - acquired
  produced = own_share.of_total(from_store)
  Energy {
    harvest: if food.from_animals { 0 } else { produced },
    animals: if food.from_animals { produced } else { 0 },
    stocks: from_store - produced,
    bought: food.kcal_in(bought),
    received: acquired - food.kcal_in(bought),
  }
}

// The energy that a season's meals had from this year's crops.
pub spec fn harvest_kcal(foods: [FoodYear], season_count: Size, season: Int) -> Int {
  foods.sum(food_year => harvest_part(food_year, season_count, season))
}

pub spec fn harvest_part(food_year: FoodYear, season_count: Size, season: Int) -> Int {
  seasons = food_seasons(food_year, season_count) else return 0
  if seasons.get(season) is some(part) { part.eaten.harvest } else { 0 }
}

// Like `counted_weights`, this is only for claims.
fn food_seasons(food_year: FoodYear, season_count: Size) -> List<FoodSeason>? {
  food_by_season(food_year, season_count)
}

pub fn by_season(foods: [FoodYear], season_count: Size) -> List<Energy> {
  claim result.size == season_count

  // A season has all the energy of what counts as eaten, and no other.
  claim every at in 0..season_count { result[at].kcal() == eaten_kcal(foods, season_count, at) }
  claim every at in 0..season_count { result[at].harvest == harvest_kcal(foods, season_count, at) }

  // At no point in the year does the diet have energy that was sold, stored or kept for seed.
  claim every at in 0..season_count {
    result[..at + 1].sum(eaten => eaten.kcal()) <= foods.sum(food_year => spare_kcal(food_year, at))
  }

  // Nor does such grain take the place of food that was bought or received to eat.
  claim if every food_year in foods { granary.spares_acquired(food_year.flows, season_count) } {
    every at in 0..season_count {
      result[at].acquired() == foods.sum(food_year => acquired_kcal(food_year, at))
    }
  }

  var totals = List.filled(season_count, Energy {})
  for done, food_year in foods {
    // The prover can do without this, but only by its longer search.
    invariant every at in 0..season_count {
      totals[at].kcal() == eaten_kcal(foods[..done], season_count, at)
        and totals[at].harvest == harvest_kcal(foods[..done], season_count, at)
    }

    invariant every at in 0..season_count {
      totals[..at + 1].sum(eaten => eaten.kcal()) <= foods[..done].sum(past => spare_kcal(past, at))
    }

    invariant if every each in foods { granary.spares_acquired(each.flows, season_count) } {
      every at in 0..season_count {
        totals[at].acquired() == foods[..done].sum(past => acquired_kcal(past, at))
      }
    }

    totals = with_parts(totals, food_by_season(food_year, season_count))
  }

  totals
}

fn with_parts(totals: [Energy], parts: [FoodSeason]) -> List<Energy> {
  require totals.size == parts.size
  claim result.size == totals.size
  claim every at in 0..totals.size {
    result[at].kcal() == totals[at].kcal() + parts[at].eaten.kcal()
      and result[at].harvest == totals[at].harvest + parts[at].eaten.harvest
  }

  claim every end in 0..=totals.size {
    result[..end].sum(eaten => eaten.kcal())
      == totals[..end].sum(eaten => eaten.kcal()) + parts[..end].sum(part => part.eaten.kcal())
  }

  List.filled_by(totals.size, at => totals[at].plus(parts[at].eaten))
}
