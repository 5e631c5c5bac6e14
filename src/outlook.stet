// What a scenario would leave a household short of, and how much of that it could cover.
import format
import json { Json }
import ./cash
import ./coping { Cover, Means, Offer, Sale }
import ./drought { Shortfall }
import ./scenario { Scenario }
import ./stakes
import ./survey { Survey }
import ./units { Money, Name }
import ./year { HerdYear, Year }

// A season, or the whole year.
pub data Period {
  shortfall: format.Flat<Shortfall>,
  from_spending: Money,
  from_savings: Money,
  from_animals: Money,
  animals_sold: Map<Name, Int>,
  deficit: Money,
}

pub data Outlook { seasons: List<Period>, year: Period }
pub Outlook is Json

pub fn work_out(local: Survey, year: Year, people: Int, under: Scenario) -> Outlook {
  season_count = local.seasons.size
  (exposed, at_stake) =
    (drought.exposures(local, year, people), stakes.by_season(year, season_count))
  shortfalls =
    List.filled_by(season_count, at => exposed[at].after(at_stake[at].losses(under, local.staple)))
  means = Means {
    cuts: at_stake.map(season => season.spending_cut(under)),
    savings: cash.spare(year.payments, season_count),
    herds: in_survey_order(local, year.herds)
      .map(herd_year => offer(herd_year, under, season_count)),
  }

  covers = coping.cover(shortfalls.map(season => season.cash_needed), means)
  Outlook {
    seasons: List.filled_by(season_count, at => period(shortfalls[at], [covers[at]])),
    year: period(drought.whole_year(shortfalls), covers),
  }
}

fn in_survey_order(local: Survey, herds: [HerdYear]) -> List<HerdYear> {
  herds.sorted_by(herd_year => {
    local.animals.find_where(animal => animal.name == herd_year.animal.name)
      else panic("each herd is of one of the survey's animals")
  })
}

fn offer(herd_year: HerdYear, under: Scenario, season_count: Size) -> Offer {
  HerdYear { animal, herd } = herd_year
  lowest = animal.price_per_head.min() else panic("an animal has a price for each season")
  fall = under.animal_price_fall.get(animal.name) else 0
  Offer {
    animal: animal.name,
    price: Money.units(lowest.units * (100 - fall) / 100),
    spare: match under.sell_down_to.get(animal.name) {
      some(kept) => herd.spare(kept, season_count)
      none => List.filled(season_count, 0)
    },
  }
}

fn period(shortfall: Shortfall, covers: [Cover]) -> Period {
  Period {
    shortfall: format.Flat(shortfall),
    from_spending: covers.sum(cover => cover.from_spending),
    from_savings: covers.sum(cover => cover.from_savings),
    from_animals: covers.sum(cover => cover.from_animals),
    animals_sold: heads_by_animal(covers.flat_map(cover => cover.sales)),
    deficit: covers.sum(cover => cover.deficit),
  }
}

fn heads_by_animal(sales: [Sale]) -> Map<Name, Int> {
  var heads = Map<Name, Int>()
  for sale in sales { heads.get_or_insert(sale.animal, 0) += sale.heads }

  heads
}
