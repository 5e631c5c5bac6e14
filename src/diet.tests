import ./granary { Event, Flow }
import ./samples { valley }

type SmallWeight = Kg where 0 <= it <= 1_000
type SeasonNumber = Int where 0 <= it < 3

fn year_of(name: Str, lines: [(SeasonNumber, Event, SmallWeight?)]) -> FoodYear {
  local = valley()
  FoodYear {
    food: local.food(name) else panic("the valley has it"),
    flows: lines.map(((season, event, kg)) => Flow { season, event, kg }),
  }
}

test "energy is added up by its source" {
  maize = year_of("maize", [
    (0, :produced, 10),
    (0, :eaten, 10),
    (0, :bought_to_eat, 2),
    (0, :received_to_eat, 1),
  ])
  milk = year_of("milk", [(0, :produced, 5), (0, :eaten, 5)])
  expect by_season([maize, milk], 1)
    == [Energy { harvest: 40_000, animals: 3_000, bought: 8_000, received: 4_000 }]
}

test "stocks are eaten before the new harvest" {
  maize = year_of("maize", [
    (0, each(Event.carried_in, :stocked), 15),
    (0, :eaten, 10),
    (1, :produced, 15),
    (1, :eaten, 20),
  ])
  expect by_season([maize], 2)
    == [Energy { stocks: 40_000 }, Energy { stocks: 20_000, harvest: 60_000 }]
}

test "stocks are kept back for later seed, even if more are stocked by then" {
  maize = year_of("maize", [
    (0, :carried_in, 10),
    (0, :produced, 6),
    (0, :eaten, 10),
    (1, :stocked, 4),
    (1, :seed, 4),
    (1, :eaten, 6),
  ])
  expect by_season([maize], 2)
    == [Energy { stocks: 24_000, harvest: 16_000 }, Energy { stocks: 16_000, harvest: 8_000 }]
}

test "a harvest of unknown size spares the seed from a sale, but supplies no meals" {
  sale =
    year_of("maize", [(0, :carried_in, 9), (0, :produced, none), (0, :sold, 45), (1, :seed, 9)])
  expect food_by_season(sale, 2)[0].own_sales(900) == 900

  meals = year_of("maize", [
    (0, :carried_in, 9),
    (0, :produced, none),
    (0, :eaten, 9),
    (1, :produced, 9),
    (1, :seed, 9),
  ])
  expect by_season([meals], 2) == [Energy { stocks: 36_000 }, Energy {}]
}

type Lines = List<(SeasonNumber, Event, SmallWeight)> where it.size <= 10

test "while the harvest lasts, stocks that are only put by again change no meal or sale" (
  lines: Lines,
  reserve: SmallWeight,
  season: SeasonNumber,
) {
  plenty: List<(SeasonNumber, Event, SmallWeight?)> = List.filled(11, (0, :produced, 1_000))
  usual = plenty + lines.map(((at, event, kg)) => {
    (SeasonNumber(if event is :carried_in | :stocked { 0 } else { at }), event, some(kg))
  })

  var with_reserve = copy usual
  with_reserve.push((0, each(Event.carried_in, :stocked), reserve))
  with_reserve.push((season, each(Event.seed, :stored), reserve))

  wanted = food_by_season(year_of("maize", usual), 3)
  for at, found in food_by_season(year_of("maize", with_reserve), 3) {
    expect found.eaten == wanted[at].eaten
    if lines.any(line => line.0 == at and line.1 is :sold and line.2 > 0) {
      expect found.own_sales(9_000) == wanted[at].own_sales(9_000)
    }
  }
}

test "the diet has exactly the energy of what counts as eaten" (
  lines: [(SeasonNumber, Event, SmallWeight?)],
) {
  maize = year_of("maize", lines)
  counted = granary.counted_as_eaten(maize.flows, 3)
  for season, eaten in by_season([maize], 3) {
    expect eaten.total() == counted[season].units * 4
    expect [eaten.harvest, eaten.stocks, eaten.bought, eaten.received].all(kcal => kcal >= 0)
  }
}

test "a harvest that's put to another use isn't eaten in place of a later purchase" {
  maize = year_of("maize", [
    (0, :produced, 10),
    (0, :eaten, 10),
    (1, each(Event.sold, :stored, :seed), 4),
    (1, :bought_to_eat, 5),
  ])
  expect by_season([maize], 2) == [Energy { harvest: 24_000 }, Energy { bought: 20_000 }]
}

test "what was bought or received feeds a season at least as well as if the year began then" (
  lines: [(SeasonNumber, Event, SmallWeight?)],
  season: SeasonNumber,
) {
  whole = by_season([year_of("maize", lines)], 3)[season]
  fresh = by_season([year_of("maize", lines.filter(line => line.0 >= season))], 3)[season]
  expect whole.bought >= fresh.bought and whole.received >= fresh.received
}
