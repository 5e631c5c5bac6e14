fn change(season: Size, event: Event, heads: Heads?) -> Change { Change { season, event, heads } }

test "a herd balances only if every animal is accounted for" {
  changes: List<Change> = [change(0, :born, 4), change(1, :sold, 3), change(2, :died, 1)]
  (at_end, overdrawn, unaccounted) = each((10, 0, 0), (9, 0, 1), (11, 1, 0))
  found = Herd { at_start: 10, changes, at_end }.imbalance(3)
  expect found.overdrawn == overdrawn and found.unaccounted == unaccounted
}

test "an animal can't be sold before it's born" {
  goats = Herd { at_start: 0, changes: [change(2, :born, 1), change(1, :sold, 1)], at_end: 0 }
  expect goats.imbalance(3) == Imbalance { overdrawn: 1, overdrawn_by: 1, unaccounted: 1 }
}

test "a herd spares only animals that it has from then on" {
  changes: List<Change> = [change(1, :died, 4), change(2, :born, 3)]
  expect Herd { at_start: 9, changes, at_end: 8 }.spare(kept: 2, season_count: 3) == [3, 3, 6]
}

test "a flagged herd spares none" {
  flagged = each(
    Herd { at_start: 9, changes: [], at_end: 8 },
    Herd { at_start: 8, changes: [], at_end: 9 },
    Herd { at_start: 9, changes: [change(1, :born, none)], at_end: 9 },
    Herd { at_start: none, changes: [change(1, :born, 9)], at_end: 9 },
    Herd { at_start: 0, changes: [change(0, :sold, 1), change(1, :born, 9)], at_end: 8 },
  )

  expect flagged.spare(kept: 0, season_count: 2) == [0, 0]
}
