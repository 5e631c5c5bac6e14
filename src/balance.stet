// Balancing a stock over a year. Grain, animals and cash all balance in the same way: nothing can
// go out before it has come in, and by the end everything that came in has to be accounted for.

pub data Imbalance {
  overdrawn: Int,      // the most that had gone out beyond what had come in
  overdrawn_by: Size,  // the season by whose end that happened, if it did
  unaccounted: Int,    // what came in, and was never said to go anywhere
}

// `changes` has what came in less what went out, for each season. What's left at the end of the
// year counts as going out. The two gaps are kept apart so that they can't cancel each other.
pub fn imbalance(changes: [Int]) -> Imbalance {
  claim result.overdrawn >= 0 and result.unaccounted >= 0
  claim result.unaccounted - result.overdrawn == changes.sum()
  claim every season in 0..changes.size { changes[..season + 1].sum() >= -result.overdrawn }
  claim if result.overdrawn > 0 {
    result.overdrawn_by < changes.size
      and changes[..result.overdrawn_by + 1].sum() == -result.overdrawn
  }

  var stock = 0, overdrawn = 0, overdrawn_by: Size = 0
  for season, change in changes {
    invariant stock == changes[..season].sum() and stock >= -overdrawn and overdrawn >= 0

    stock += change
    if stock < -overdrawn {
      overdrawn = -stock
      overdrawn_by = season
    }
  }

  Imbalance { overdrawn, overdrawn_by, unaccounted: stock + overdrawn }
}

expect imbalance([10, -4, -6]) is Imbalance { overdrawn: 0, unaccounted: 0, .. }
expect imbalance([10, -4, -1]) is Imbalance { overdrawn: 0, unaccounted: 5, .. }
expect imbalance([10, -11, -2]) == Imbalance { overdrawn: 3, overdrawn_by: 2, unaccounted: 0 }
expect imbalance([-5, 5, 0]) == Imbalance { overdrawn: 5, overdrawn_by: 0, unaccounted: 5 }
