// What a scenario would leave a household short of, season by season.
import json { Json }
import ./drought { Shortfall }
import ./scenario { Scenario }
import ./stakes
import ./survey { Survey }
import ./year { Year }

pub data Outlook { seasons: List<Shortfall>, year: Shortfall }
pub Outlook is Json

pub fn work_out(local: Survey, year: Year, people: Int, under: Scenario) -> Outlook {
  seasons = shortfalls(local, year, people, under)
  Outlook { seasons, year: drought.whole_year(seasons) }
}

fn shortfalls(local: Survey, year: Year, people: Int, under: Scenario) -> List<Shortfall> {
  exposed = drought.exposures(local, year, people)
  at_stake = stakes.by_season(year, local.seasons.size)
  List.filled_by(exposed.size, at => exposed[at].after(at_stake[at].losses(under, local.staple)))
}
