// What a scenario would leave a household short of, and how much of that it could cover.
part lemmas/outlook

import format
import json { Json }
import ./balance
import ./cash
import ./coping { Cover, Means, Offer, Sale }
import ./drought { Shortfall }
import ./scenario { Scenario }
import ./stakes { Stakes }
import ./survey { Survey }
import ./units { Money, Name }
import ./year { HerdYear, Year, has_each_herd_once }

// A season, or the whole year.
pub data Period {
  shortfall: format.Flat<Shortfall>,
  from_spending: Money,
  from_savings: Money,
  from_animals: Money,
  animals_sold: Map<Name, Int>,
  deficit: Money,
}

pub data Outlook { seasons: List<Period>, year: Period }
pub Outlook is Json

spec fn Period.adds_up(self) -> Bool {
  (spending, savings, animals) = (@from_spending.units, @from_savings.units, @from_animals.units)
  spending + savings + animals + @deficit.units == @shortfall.value.cash_needed.units
    and spending >= 0
    and savings >= 0
    and animals >= 0
    and @deficit >= 0
}

spec fn heads_sold(seasons: [Period], animal: Text) -> Int {
  seasons.sum(season => season.animals_sold.get(animal) else 0)
}

spec fn exact_price(animal: survey.Animal, under: Scenario) -> Int {
  (animal.price_per_head.min()?.units else 0)
    * (100 - (under.animal_price_fall.get(animal.name) else 0)) / 100
}

spec fn may_sell(
  herd_year: HerdYear,
  under: Scenario,
  season_count: Int,
  at: Int,
  heads: Int,
) -> Bool {
  heads <= 0
    or (under.sell_down_to.get(herd_year.animal.name) is some(kept)
      and herd_year.herd.can_spare(kept, season_count, at, heads))
}

// Whether the seasons so far have used no cash or animal twice, or before the household had it.
spec fn stays_within(so_far: [Period], year: Year, under: Scenario, season_count: Int) -> Bool {
  at = so_far.size - 1
  cash.can_spare(year.payments, season_count, at, so_far.sum(each => each.from_savings.units))
    and (every animal: Text {
      heads_sold(so_far, animal) <= 0 or any owned in year.herds {
        owned.animal.name == animal
          and may_sell(owned, under, season_count, at, heads_sold(so_far, animal))
      }
    })
    and so_far.sum(each => each.from_animals.units) <= year.herds.sum(
      owned => exact_price(owned.animal, under) * heads_sold(so_far, owned.animal.name)
    )
}

pub spec fn Outlook.is_affordable(self, year: Year, under: Scenario) -> Bool {
  every at, season in @seasons {
    season.adds_up()
      and season.from_spending.units <= stakes.known_sum(year.payments, :expense, at)
      and stays_within(@seasons[..at + 1], year, under, @seasons.size)
  }
}

pub fn work_out(local: Survey, year: Year, people: Int, under: Scenario) -> Outlook {
  proved require has_each_herd_once(year.herds)
  claim result.seasons.size == local.seasons.size
  claim result.is_affordable(year, under)

  at_stake = stakes.by_season(year, local.seasons.size)
  shortfalls = shortfalls_under(under, local, drought.baselines(local, year, people), at_stake)
  means = means_under(under, local, year, at_stake)
  covers = coping.cover(shortfalls.map(season => season.cash_needed), means)
  seasons = List.filled_by(covers.size, at => period(shortfalls[at], [covers[at]]))

  prove every at in 0..covers.size {
    stays_within(seasons[..at + 1], year, under, covers.size)
  } by {
    within_means(seasons[..at + 1], covers[..at + 1], means, year, under, covers.size)
  }

  Outlook { seasons, year: period(drought.whole_year(shortfalls), covers) }
}

spec fn Period.shows(self, cover: Cover) -> Bool {
  @from_spending == cover.from_spending
    and @from_savings == cover.from_savings
    and @from_animals == cover.from_animals
    and @deficit == cover.deficit
    and every animal: Text {
      (@animals_sold.get(animal) else 0) == coping.heads_sold(cover.sales, animal)
    }
}

fn shortfalls_under(
  under: Scenario,
  local: Survey,
  usual: [drought.Baseline],
  at_stake: [Stakes],
) -> List<Shortfall> {
  claim result.size == usual.size and every season in result { season.cash_needed >= 0 }

  List.filled_by(usual.size, at => usual[at].after(at_stake[at].losses(under, local.staple)))
}

// Whether the savings and the herds are all that the household can spare, and no more.
spec fn are_means(means: Means, year: Year, under: Scenario, season_count: Int) -> Bool {
  means.savings.size == season_count
    and (every at, savings in means.savings {
      cash.can_spare(year.payments, season_count, at, savings.units)
        and not cash.can_spare(year.payments, season_count, at, savings.units + 1)
    })
    and means.herds.size == year.herds.size
    and every at, offered in means.herds { is_offer(offered, year.herds[at], under, season_count) }
}

spec fn is_offer(offered: Offer, owned: HerdYear, under: Scenario, season_count: Int) -> Bool {
  offered.animal == owned.animal.name
    and offered.price.units == exact_price(owned.animal, under)
    and offered.fits(season_count)
    and every at, heads in offered.spare {
      may_sell(owned, under, season_count, at, heads)
        and not may_sell(owned, under, season_count, at, heads + 1)
    }
}

fn means_under(under: Scenario, local: Survey, year: Year, at_stake: [Stakes]) -> Means {
  claim are_means(result, year, under, local.seasons.size)
  claim balance.never_falls(result.savings.map(each => each.units))
  claim result.cuts.size == at_stake.size
  claim every at, cut in result.cuts {
    0 <= cut.units <= at_stake[at].expenses.sum(part => part.amount)
  }

  Means {
    cuts: at_stake.map(season => season.spending_cut(under)),
    savings: cash.spare(year.payments, local.seasons.size),
    herds: year.herds.map(herd_year => offer(under, local, herd_year)),
  }
}

fn offer(under: Scenario, local: Survey, herd_year: HerdYear) -> Offer {
  claim is_offer(result, herd_year, under, local.seasons.size)

  HerdYear { animal, herd } = herd_year
  lowest = animal.price_per_head.min() else panic("an animal has a price for each season")
  fall = under.animal_price_fall.get(animal.name) else 0
  rank = local.animals.find_where(listed => listed.name == animal.name)
    else panic("each herd is of one of the survey's animals")
  Offer {
    animal: animal.name,
    price: Money.units(lowest.units * (100 - fall) / 100),
    rank,
    spare: match under.sell_down_to.get(animal.name) {
      some(kept) => herd.spare(kept, local.seasons.size)
      none => List.filled(local.seasons.size, 0)
    },
  }
}

fn period(shortfall: Shortfall, covers: [Cover]) -> Period {
  claim result.shortfall.value == shortfall
  claim if covers is [only] { result.shows(only) }

  Period {
    shortfall: format.Flat(shortfall),
    from_spending: covers.sum(cover => cover.from_spending),
    from_savings: covers.sum(cover => cover.from_savings),
    from_animals: covers.sum(cover => cover.from_animals),
    animals_sold: heads_by_animal(covers.flat_map(cover => cover.sales)),
    deficit: covers.sum(cover => cover.deficit),
  }
}

fn heads_by_animal(sales: [Sale]) -> Map<Name, Int> {
  claim every animal: Text {
    (result.get(animal) else 0) == coping.heads_sold(sales, animal)
  }

  var heads = Map<Name, Int>()
  for sale in sales { heads.get_or_insert(sale.animal, 0) += sale.heads }

  heads
}

pub proof fn a_worse_drought_never_helps(
  local: Survey,
  year: Year,
  people: Int,
  mild: Scenario,
  worse: Scenario,
) {
  require has_each_herd_once(year.herds), mild.is_within(worse)
  claim if work_out(local, year, people, mild) returns lesser
      and work_out(local, year, people, worse) returns greater {
    every at in 0..local.seasons.size { lesser.seasons[at].deficit <= greater.seasons[at].deficit }
  }

  if stakes.by_season(year, local.seasons.size) returns at_stake
      and drought.baselines(local, year, people) returns usual
      and shortfalls_under(mild, local, usual, at_stake) returns short
      and shortfalls_under(worse, local, usual, at_stake) returns shorter
      and means_under(mild, local, year, at_stake) returns more
      and means_under(worse, local, year, at_stake) returns less {
    needs_grow(usual, at_stake, local, mild, worse)
    means_shrink(year, at_stake, local, mild, worse)
    (needs, greater_needs) =
      (short.map(season => season.cash_needed), shorter.map(season => season.cash_needed))
    if coping.cover(needs, more) returns covers
        and coping.cover(greater_needs, less) returns worse_covers {
      coping.deficits_grow(covers, needs, more, worse_covers, greater_needs, less, needs.size)
    }
  }
}
