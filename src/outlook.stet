// What a scenario would leave a household short of, and how much of that it could cover.
import format
import json { Json }
import ./cash
import ./coping { Cover, Means }
import ./drought { Shortfall }
import ./scenario { Scenario }
import ./stakes
import ./survey { Survey }
import ./units { Money }
import ./year { Year }

// A season, or the whole year.
pub data Period {
  shortfall: format.Flat<Shortfall>,
  from_spending: Money,
  from_savings: Money,
  deficit: Money,
}

pub data Outlook { seasons: List<Period>, year: Period }
pub Outlook is Json

pub fn work_out(local: Survey, year: Year, people: Int, under: Scenario) -> Outlook {
  season_count = local.seasons.size
  (exposed, at_stake) =
    (drought.exposures(local, year, people), stakes.by_season(year, season_count))
  shortfalls =
    List.filled_by(season_count, at => exposed[at].after(at_stake[at].losses(under, local.staple)))
  means = Means {
    cuts: at_stake.map(season => season.spending_cut(under)),
    savings: cash.spare(year.payments, season_count),
  }

  covers = coping.cover(shortfalls.map(season => season.cash_needed), means)
  Outlook {
    seasons: List.filled_by(season_count, at => period(shortfalls[at], [covers[at]])),
    year: period(drought.whole_year(shortfalls), covers),
  }
}

fn period(shortfall: Shortfall, covers: [Cover]) -> Period {
  Period {
    shortfall: format.Flat(shortfall),
    from_spending: covers.sum(cover => cover.from_spending),
    from_savings: covers.sum(cover => cover.from_savings),
    deficit: covers.sum(cover => cover.deficit),
  }
}
