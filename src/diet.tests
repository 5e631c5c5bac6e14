import ./granary { Event, Flow }
import ./samples/plateau

pub type SmallWeight = Kg where 0 <= it <= 1_000
pub type SeasonNumber = Int where 0 <= it < 3

pub fn year_of(name: Str, lines: [(SeasonNumber, Event, SmallWeight?)]) -> FoodYear {
  local = plateau.survey()
  FoodYear {
    food: local.food(name) else panic("the plateau has it"),
    flows: lines.map(((season, event, kg)) => Flow { season, event, kg }),
  }
}

test "energy is added up by its source" {
  maize = year_of("maize", [
    (0, :produced, 10),
    (0, :eaten, 10),
    (0, :bought_to_eat, 2),
    (0, :received_to_eat, 1),
  ])
  milk = year_of("milk", [(0, :produced, 5), (0, :eaten, 5)])
  expect by_season([maize, milk], 1)
    == [Energy { harvest: 40_000, animals: 3_000, bought: 8_000, received: 4_000 }]
}

test "the diet has exactly the energy of what counts as eaten" (
  lines: [(SeasonNumber, Event, SmallWeight?)],
) {
  maize = year_of("maize", lines)
  counted = granary.counted_as_eaten(maize.flows, 3)
  for season, eaten in by_season([maize], 3) {
    expect eaten.total() == counted[season].units * 4
    expect [eaten.harvest, eaten.stocks, eaten.bought, eaten.received].all(kcal => kcal >= 0)
  }
}

test "a harvest that's put to another use isn't eaten in place of a later purchase" {
  maize = year_of("maize", [
    (0, :produced, 10),
    (0, :eaten, 10),
    (1, each(Event.sold, :stored, :seed), 4),
    (1, :bought_to_eat, 5),
  ])
  expect by_season([maize], 2) == [Energy { harvest: 24_000 }, Energy { bought: 20_000 }]
}

test "what was bought or received feeds a season at least as well as if the year began then" (
  lines: [(SeasonNumber, Event, SmallWeight?)],
  season: SeasonNumber,
) {
  whole = by_season([year_of("maize", lines)], 3)[season]
  fresh = by_season([year_of("maize", lines.filter(line => line.0 >= season))], 3)[season]
  expect whole.bought >= fresh.bought and whole.received >= fresh.received
}
