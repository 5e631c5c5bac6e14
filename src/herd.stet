// One kind of animal's year in a household, in whole animals.
import json { Json }
import ./balance { Imbalance }

pub table Event | sign: Int {
  born          | 1
  bought        | 1
  received      | 1
  sold          | -1
  slaughtered   | -1
  died          | -1
  given         | -1
  lost          | -1
}

pub Event is Json

pub type Heads = Int where 0 <= it <= 10_000

// Here and in a Herd, a count is none if the household can't say.
pub data Change { season: Size, event: Event, heads: Heads? }
pub data Herd { at_start: Heads?, changes: List<Change>, at_end: Heads? }

spec fn gain(change: Change) -> Int {
  heads = change.heads else 0
  if change.event is :born | :bought | :received { heads } else { -heads }
}

pub spec fn Herd.is_counted(self) -> Bool {
  @at_start is not none and @at_end is not none and @changes.all(change => change.heads is not none)
}

// Whether the known changes lead from the first count to the last.
pub spec fn Herd.balances(self) -> Bool {
  (@at_start else 0) + @changes.sum(gain) == (@at_end else 0)
}

spec fn gained_by(changes: [Change], season: Int) -> Int {
  changes.sum(change => if change.season <= season { gain(change) } else { 0 })
}

// The animals that the known counts leave at the end of each season, less those in the last count.
pub spec fn Herd.running_balance(self, season_count: Int) -> [Int] {
  range_list(0, season_count).map(season => {
    counted = if season == season_count - 1 { @at_end else 0 } else { 0 }
    (@at_start else 0) + gained_by(@changes, season) - counted
  })
}

// Whether every count is known, they balance, and no animal left before the season that it came in.
pub spec fn Herd.is_possible(self, season_count: Int) -> Bool {
  @is_counted()
    and @balances()
    and every season in 0..season_count { (@at_start else 0) + gained_by(@changes, season) >= 0 }
}

// The imbalance among the counts that are known.
pub fn Herd.imbalance(self, season_count: Size) -> Imbalance {
  require season_count > 0, @changes.all(change => change.season < season_count)
  claim result.overdrawn >= 0 and result.unaccounted >= 0
  claim @balances() == (result.overdrawn == result.unaccounted)
  claim result.is_of(@running_balance(season_count))
  claim @is_possible(season_count)
    == (@is_counted() and result.overdrawn == 0 and result.unaccounted == 0)

  var by_season = List.filled(season_count, 0)
  for at, change in @changes {
    invariant by_season.size == season_count and by_season.sum() == @changes[..at].sum(gain)
    invariant every season in 0..season_count {
      by_season[..season + 1].sum() == gained_by(@changes[..at], season)
    }

    if change.heads is some(heads) { by_season[change.season] += change.event.sign * heads }
  }

  if @at_start is some(heads) { by_season[0] += heads }
  if @at_end is some(heads) { by_season[season_count - 1] -= heads }
  prove every season in 0..season_count {
    by_season[..season + 1].sum() == @running_balance(season_count)[season]
  }

  prove balance.running_totals(by_season) == @running_balance(season_count)
  balance.imbalance(by_season)
}

// Whether this many more animals can have been sold by the end of a season.
pub spec fn Herd.can_spare(self, kept: Int, season_count: Int, season: Int, sold: Int) -> Bool {
  counts = range_list(0, season_count).map(at => (@at_start else 0) + gained_by(@changes, at))
  sold <= 0 or (@is_possible(season_count) and balance.can_spare(sold, counts, kept, season))
}

// How many animals can have been sold by the end of each season, beyond those that were, if the
// herd is never to have fewer than `kept`. A herd that's flagged has none to spare.
pub fn Herd.spare(self, kept: Heads, season_count: Size) -> List<Int> {
  claim result.size == season_count and balance.never_falls(result)
  claim every at in 0..season_count {
    @can_spare(kept, season_count, at, result[at])
      and not @can_spare(kept, season_count, at, result[at] + 1)
  }

  // The household ends the year with all that it would keep.
  claim every sold in result { sold == 0 or (@at_end is some(left) and left - sold >= kept) }

  gap = @imbalance(season_count)
  is_known = @at_start is not none
    and @at_end is not none
    and @changes.all(change => change.heads is not none)
  if not is_known or gap.overdrawn > 0 or gap.unaccounted > 0 {
    return List.filled(season_count, 0)
  }

  balance.spare(List.filled_by(season_count, season => @count_after(season)), kept)
}

// What the known counts leave at the end of a season.
fn Herd.count_after(self, season: Int) -> Int {
  claim result == (@at_start else 0) + gained_by(@changes, season)

  so_far = @changes.filter(change => change.season <= season)
  (@at_start else 0) + so_far.sum(change => change.event.sign * (change.heads else 0))
}
