fn change(season: Size, event: Event, heads: Heads?) -> Change { Change { season, event, heads } }

test "a herd balances only if every animal is accounted for" {
  changes: List<Change> = [change(0, :born, 4), change(1, :sold, 3), change(2, :died, 1)]
  (at_end, overdrawn, unaccounted) = each((10, 0, 0), (9, 0, 1), (11, 1, 0))
  found = Herd { at_start: 10, changes, at_end }.imbalance(3)
  expect found.overdrawn == overdrawn and found.unaccounted == unaccounted
}

test "an animal can't be sold before it's born" {
  goats = Herd { at_start: 0, changes: [change(2, :born, 1), change(1, :sold, 1)], at_end: 0 }
  expect goats.imbalance(3) == Imbalance { overdrawn: 1, overdrawn_by: 1, unaccounted: 1 }
}
