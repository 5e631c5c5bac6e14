// Balancing something over a year. Grain, animals and cash all balance in the same way: nothing can
// go out before it has come in, and by the end everything that came in has to be accounted for.

pub data Imbalance {
  overdrawn: Int,      // the most that had gone out beyond what had come in
  overdrawn_by: Size,  // the season by whose end that happened, if it did
  unaccounted: Int,    // what came in, and was never said to go anywhere
}

// In these four, `balances` has what should be left at the end of each season.
pub spec fn most_overdrawn(balances: [Int]) -> Int {
  claim result >= 0 and every left in balances { left >= -result }
  claim result == 0 or any left in balances { left == -result }

  last = balances.last() else return 0
  max(most_overdrawn(balances[..balances.size - 1]), -last)
}

// What would be left at the end, if whatever was overdrawn had been there from the start.
pub spec fn left_over(balances: [Int]) -> Int {
  (balances.last() else 0) + most_overdrawn(balances)
}

pub spec fn lowest_season(balances: [Int]) -> Int {
  balances.find_where(left => left == -most_overdrawn(balances)) else 0
}

pub spec fn Imbalance.is_of(self, balances: [Int]) -> Bool {
  @overdrawn == most_overdrawn(balances)
    and @unaccounted == left_over(balances)
    and (@overdrawn == 0 or @overdrawn_by == lowest_season(balances))
}

pub spec fn running_totals(changes: [Int]) -> [Int] {
  range_list(0, changes.size).map(season => changes[..season + 1].sum())
}

// `changes` has what came in less what went out, for each season. What's left at the end of the
// year counts as going out. The two gaps are kept apart so that they can't cancel each other.
pub fn imbalance(changes: [Int]) -> Imbalance {
  claim result.overdrawn >= 0 and result.unaccounted >= 0
  claim result.unaccounted - result.overdrawn == changes.sum()
  claim every season in 0..changes.size { changes[..season + 1].sum() >= -result.overdrawn }
  claim if result.overdrawn > 0 {
    result.overdrawn_by < changes.size
      and changes[..result.overdrawn_by + 1].sum() == -result.overdrawn
  }

  claim result.is_of(running_totals(changes))

  var left = 0, overdrawn = 0, overdrawn_by: Size = 0
  for season, change in changes {
    invariant left == changes[..season].sum() and left >= -overdrawn and overdrawn >= 0
    invariant overdrawn_by <= season
      and every past in 0..overdrawn_by { changes[..past + 1].sum() > -overdrawn }
    invariant every past in 0..season { changes[..past + 1].sum() >= -overdrawn }
    invariant overdrawn == 0
      or (overdrawn_by < season and changes[..overdrawn_by + 1].sum() == -overdrawn)

    left += change
    if left < -overdrawn {
      overdrawn = -left
      overdrawn_by = season
    }
  }

  spec balances = running_totals(changes)
  prove every at in 0..changes.size { balances[at] == changes[..at + 1].sum() }
  prove overdrawn == 0 or balances[overdrawn_by] == -overdrawn
  prove overdrawn == most_overdrawn(balances)
  Imbalance { overdrawn, overdrawn_by, unaccounted: left + overdrawn }
}

// Whether `kept` is still left at the end of this season and every later one, if `taken` has gone.
pub spec fn can_spare(taken: Int, balances: [Int], kept: Int, season: Int) -> Bool {
  taken <= 0 or every later in max(season, 0)..balances.size { balances[later] - taken >= kept }
}

pub spec fn is_most_spare(taken: Int, balances: [Int], kept: Int, season: Int) -> Bool {
  can_spare(taken, balances, kept, season) and not can_spare(taken + 1, balances, kept, season)
}

// Whether a running total starts at zero or more, and only grows.
pub spec fn never_falls(totals: [Int]) -> Bool {
  every at in 0..totals.size { 0 <= (totals.get(at - 1) else 0) <= totals[at] }
}

// How much can have been taken by the end of each season, if `kept` has to be left then
// and at the end of every later one.
pub fn spare(balances: [Int], kept: Int) -> List<Int> {
  claim result.size == balances.size and never_falls(result)
  claim every at in 0..balances.size { is_most_spare(result[at], balances, kept, at) }

  List.filled_by(balances.size, at => {
    least = balances[at..].min() else panic("this season has a balance")
    max(least - kept, 0)
  })
}

expect spare([9, 1, 7, 5], kept: 2) == [0, 0, 3, 3]
expect imbalance([10, -4, -6]) is Imbalance { overdrawn: 0, unaccounted: 0, .. }
expect imbalance([10, -4, -1]) is Imbalance { overdrawn: 0, unaccounted: 5, .. }
expect imbalance([10, -11, -2]) == Imbalance { overdrawn: 3, overdrawn_by: 2, unaccounted: 0 }
expect imbalance([-5, 5, 0]) == Imbalance { overdrawn: 5, overdrawn_by: 0, unaccounted: 5 }
