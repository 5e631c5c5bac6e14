// The energy that a household ate in each season, and where it came from.
import json { Json }
import ./granary { known }
import ./survey
import ./units { Kg }
import ./year { FoodYear }

// In kcal. `stocks` is food that was carried into the year, or was bought or received in bulk.
pub data Energy {
  harvest: Int = 0,
  animals: Int = 0,
  stocks: Int = 0,
  bought: Int = 0,
  received: Int = 0,
}

pub Energy is Json

pub fn Energy.total(self) -> Int { @harvest + @animals + @stocks + @bought + @received }

pub fn Energy.plus(self, other: Energy) -> Energy {
  Energy {
    harvest: @harvest + other.harvest,
    animals: @animals + other.animals,
    stocks: @stocks + other.stocks,
    bought: @bought + other.bought,
    received: @received + other.received,
  }
}

// Of what was taken from a food's store in a season, the part that the household produced this
// year. Only that part depends on the harvest.
pub data OwnShare { produced: Kg, taken: Kg } where 0 <= produced <= taken

pub fn OwnShare.of_total(self, total: Int) -> Int {
  // That includes a season in which nothing of known weight was taken, though it may have a sale.
  if @produced == @taken { return total }
  total.mul_div(@produced.units, @taken.units, :half_even)
    else panic("a share is at most the whole")
}

pub data FoodSeason { eaten: Energy, own_share: OwnShare }

// One food's part in each season's diet. Stocks are taken to be used before this year's produce.
pub fn food_by_season(food_year: FoodYear, season_count: Size) -> List<FoodSeason> {
  FoodYear { food, flows } = food_year
  var seasons = List<FoodSeason>(), stocks = Kg(0)
  for season, counted in granary.counted_as_eaten(flows, season_count) {
    now = flows.filter(flow => flow.season == season)
    bought = min(known(now, flow => flow.event is :bought_to_eat), counted)
    received = min(known(now, flow => flow.event is :received_to_eat), counted - bought)
    taken = counted - bought - received + known(now, flow => flow.event.is_set_aside)

    stocks += known(now, flow => flow.event is :carried_in | :stocked)
    from_stocks = min(stocks, taken)
    stocks -= from_stocks

    own_share = OwnShare { produced: taken - from_stocks, taken }
    seasons.push(FoodSeason {
      eaten: by_source(food, counted, bought, received, own_share),
      own_share,
    })
  }

  seasons
}

// Each source is a difference of rounded figures, so that together they're exactly what's counted.
fn by_source(
  food: survey.Food,
  counted: Kg,
  bought: Kg,
  received: Kg,
  own_share: OwnShare,
) -> Energy {
  claim result.total() == food.kcal_in(counted)

  acquired = food.kcal_in(bought + received)
  from_store = food.kcal_in(counted) - acquired
  produced = own_share.of_total(from_store)
  Energy {
    harvest: if food.from_animals { 0 } else { produced },
    animals: if food.from_animals { produced } else { 0 },
    stocks: from_store - produced,
    bought: food.kcal_in(bought),
    received: acquired - food.kcal_in(bought),
  }
}

pub fn by_season(foods: [FoodYear], season_count: Size) -> List<Energy> {
  var totals = List.filled(season_count, Energy {})
  for food_year in foods {
    for season, part in food_by_season(food_year, season_count) {
      totals[season] = totals[season].plus(part.eaten)
    }
  }

  totals
}
