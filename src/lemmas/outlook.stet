// The steps from how a household copes to what its outlook shows.
part of outlook

proof fn within_means(
  so_far: [Period],
  covers: [Cover],
  means: Means,
  year: Year,
  under: Scenario,
  season_count: Int,
) {
  require has_each_herd_once(year.herds),
    are_means(means, year, under, season_count),
    means.allow(covers)
  require 0 < covers.size <= season_count, so_far.size == covers.size
  require every at in 0..covers.size { so_far[at].shows(covers[at]) }
  claim stays_within(so_far, year, under, season_count)

  at = covers.size - 1
  prove so_far.sum(each => each.from_savings.units) == coping.savings_spent(covers)
  prove so_far.sum(each => each.from_animals.units) == coping.takings_spent(covers)
  prove every animal: Text {
    heads_sold(so_far, animal) == coping.all_sold(covers, animal)
  }

  prove every animal: Text {
    heads_sold(so_far, animal) <= 0 or any owned in year.herds {
      owned.animal.name == animal
        and may_sell(owned, under, season_count, at, heads_sold(so_far, animal))
    }
  } by {
    one_herd_spares(means.herds, animal, at)
  }

  prove coping.fetched(means.herds, covers) == year.herds.sum(
    owned => exact_price(owned.animal, under) * heads_sold(so_far, owned.animal.name)
  )
}

proof fn one_herd_spares(herds: [Offer], animal: Text, season: Int) {
  require every at, each in herds {
    every earlier in 0..at { herds[earlier].animal != each.animal }
  }

  claim coping.heads_spare(herds, animal, season) == 0 or any at in 0..herds.size {
    herds[at].animal == animal
      and herds[at].spare_by(season) == coping.heads_spare(herds, animal, season)
  }
}

proof fn needs_grow(
  usual: [drought.Baseline],
  at_stake: [Stakes],
  local: Survey,
  mild: Scenario,
  worse: Scenario,
) {
  require mild.is_within(worse)
  claim if shortfalls_under(mild, local, usual, at_stake) returns lesser
      and shortfalls_under(worse, local, usual, at_stake) returns greater {
    every at in 0..usual.size { lesser[at].cash_needed <= greater[at].cash_needed }
  }

  if shortfalls_under(mild, local, usual, at_stake) returns lesser
      and shortfalls_under(worse, local, usual, at_stake) returns greater {
    prove every at in 0..usual.size { lesser[at].cash_needed <= greater[at].cash_needed } by {
      if at_stake[at].losses(mild, local.staple) returns few
          and at_stake[at].losses(worse, local.staple) returns many {
        stakes.losses_grow(at_stake[at], local.staple, mild, worse, few, many)
        drought.greater_losses_never_help(usual[at], few, many)
      }
    }
  }
}

proof fn means_shrink(
  year: Year,
  at_stake: [Stakes],
  local: Survey,
  mild: Scenario,
  worse: Scenario,
) {
  require mild.is_within(worse)
  claim if means_under(mild, local, year, at_stake) returns more
      and means_under(worse, local, year, at_stake) returns less {
    less.are_within(more)
  }
}
