fn flow(season: Size, event: Event, kg: Weight?) -> Flow { Flow { season, event, kg } }

test "a story that adds up is counted as it's told" {
  flows = [flow(0, :produced, 100), flow(0, :eaten, 30), flow(1, :sold, 20), flow(1, :eaten, 50)]
  expect counted_as_eaten(flows, 2) == [30, 50]
  expect imbalance(flows, 2) is Imbalance { overdrawn: 0, unaccounted: 0, .. }
}

test "grain that went to another use isn't also eaten, even if that use came later" {
  other_use = flow(each(0, 1), each(Event.sold, :stored, :seed, :given, :lost), 40)
  flows = [flow(0, :produced, 100), flow(0, :eaten, 100), other_use]
  expect counted_as_eaten(flows, 2) == [60, 0]
  expect imbalance(flows, 2).overdrawn == 40_000
}

test "grain that's bought and then sold isn't also eaten" {
  flows = [flow(0, :produced, 10), flow(0, :bought_to_eat, 5), flow(0, :sold, 12)]
  expect counted_as_eaten(flows, 1) == [3]
}

test "grain that's unaccounted for isn't taken to be eaten" {
  flows = [flow(0, :produced, 100), flow(0, :eaten, 30)]
  expect counted_as_eaten(flows, 1) == [30]
  expect imbalance(flows, 1).unaccounted == 70_000
}

test "grain can't be eaten before its harvest" {
  expect counted_as_eaten([flow(1, :produced, 100), flow(0, :eaten, 100)], 2) == [0, 0]
}

test "a sale of unknown size puts the store in doubt, but not what was bought to eat" {
  flows = [
    flow(0, :produced, 100),
    flow(0, :sold, none),
    flow(0, :eaten, 90),
    flow(1, :bought_to_eat, 5),
  ]
  expect counted_as_eaten(flows, 2) == [0, 5]
}

test "a harvest of unknown size isn't worked out from its uses" {
  expect counted_as_eaten([flow(0, :produced, none), flow(0, :eaten, 90)], 1) == [0]
}

test "a sale that took what was bought doesn't also come out of a later harvest" {
  flows = [
    flow(0, :bought_to_eat, 5),
    flow(0, :sold, 5),
    flow(1, :produced, 15),
    flow(1, :eaten, 15),
  ]
  expect counted_as_eaten(flows, 2) == [0, 15]
}

test "food aid isn't all eaten if some of it went to another use, and nobody knows how much" {
  forgotten = flow(each(0, 1), each(Event.sold, :stored, :seed, :given, :lost), none)
  acquired = flow(0, each(Event.received_to_eat, :bought_to_eat), 100)
  expect counted_as_eaten([acquired, forgotten, flow(2, :bought_to_eat, 5)], 3) == [0, 0, 5]
}

type SeasonNumber = Int where 0 <= it < 3
type FewKg = Int where 0 <= it <= 20

test "forgetting the size of a use never adds to the meals that it could have come out of" (
  lines: [(SeasonNumber, Event, FewKg); 6],
) {
  flows = lines.map(((season, event, kg)) => flow(season, event, Kg(kg)))
  remembered = counted_as_eaten(flows, 3)
  for at, use in flows {
    if use.event is not :sold | :stored | :seed | :given | :lost { continue }
    var vague = copy flows
    vague[at].kg = none
    forgotten = counted_as_eaten(vague, 3)
    for season in 0..=use.season { expect forgotten[season] <= remembered[season] }
  }
}
