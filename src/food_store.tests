import ./diet { Energy, SeasonNumber, SmallWeight, year_of }
import ./granary { Event }

test "stocks are eaten before the new harvest" {
  maize = year_of("maize", [
    (0, each(Event.carried_in, :stocked), 15),
    (0, :eaten, 10),
    (1, :produced, 15),
    (1, :eaten, 20),
  ])
  expect diet.by_season([maize], 2)
    == [Energy { stocks: 40_000 }, Energy { stocks: 20_000, harvest: 60_000 }]
}

test "stocks are kept back for later seed, even if more are stocked by then" {
  maize = year_of("maize", [
    (0, :carried_in, 10),
    (0, :produced, 6),
    (0, :eaten, 10),
    (1, :stocked, 4),
    (1, :seed, 4),
    (1, :eaten, 6),
  ])
  expect diet.by_season([maize], 2)
    == [Energy { stocks: 24_000, harvest: 16_000 }, Energy { stocks: 16_000, harvest: 8_000 }]
}

test "a harvest of unknown size spares the seed from a sale, but supplies no meals" {
  sale =
    year_of("maize", [(0, :carried_in, 9), (0, :produced, none), (0, :sold, 45), (1, :seed, 9)])
  expect diet.food_by_season(sale, 2)[0].sources.own_sales(900) == 900

  meals = year_of("maize", [
    (0, :carried_in, 9),
    (0, :produced, none),
    (0, :eaten, 9),
    (1, :produced, 9),
    (1, :seed, 9),
  ])
  expect diet.by_season([meals], 2) == [Energy { stocks: 36_000 }, Energy {}]
}

type Lines = List<(SeasonNumber, Event, SmallWeight)> where it.size <= 10

test "while the harvest lasts, stocks that are only put by again change no meal or sale" (
  lines: Lines,
  reserve: SmallWeight,
  season: SeasonNumber,
) {
  plenty: List<(SeasonNumber, Event, SmallWeight?)> = List.filled(11, (0, :produced, 1_000))
  usual = plenty + lines.map(((at, event, kg)) => {
    (SeasonNumber(if event is :carried_in | :stocked { 0 } else { at }), event, some(kg))
  })

  var with_reserve = copy usual
  with_reserve.push((0, each(Event.carried_in, :stocked), reserve))
  with_reserve.push((season, each(Event.seed, :stored), reserve))

  wanted = diet.food_by_season(year_of("maize", usual), 3)
  for at, found in diet.food_by_season(year_of("maize", with_reserve), 3) {
    expect found.eaten == wanted[at].eaten
    if lines.any(line => line.0 == at and line.1 is :sold and line.2 > 0) {
      expect found.sources.own_sales(9_000) == wanted[at].sources.own_sales(9_000)
    }
  }
}
