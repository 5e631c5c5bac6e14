// The deficit that's too small for a survey's outlook to count a household.
part lemmas/allowance

import ./diet
import ./drought { Baseline, scaled }
import ./outlook
import ./scenario { Scenario }
import ./stakes { Losses }
import ./survey { Survey }
import ./units { Money }
import ./year { Year, has_each_herd_once }

// What the staple would cost, with no price rise, to make up the largest shortage that's tolerated
// in the season's diet.
pub fn for_season(local: Survey, people: Int, season: Size) -> Money {
  claim result.units == exact_allowance(local, people, season)

  staple = local.staple_food()
  kcal = local.kcal_needed(people, season) * local.tolerance_percent / 100
  kg = drought.weight_with(kcal, staple.kcal_per_kg)
  drought.cost_of(kg, staple.price_per_kg[season], rise: 0)
}

pub spec fn exact_allowance(local: Survey, people: Int, season: Int) -> Int {
  staple = local.food(local.staple) else return 0
  kcal = local.exact_need(people, season) * local.tolerance_percent / 100
  price = staple.price_per_kg.get(season)?.units else 0
  scaled(price * 100, scaled(kcal, 1_000, staple.kcal_per_kg), 100_000)
}

// With no drought, a season whose diet is within the tolerance never counts a household in deficit.
pub proof fn tolerated_hunger_is_allowed(
  local: Survey,
  year: Year,
  people: Int,
  under: Scenario,
  at: Size,
) {
  require has_each_herd_once(year.herds), under.is_calm(), people >= 0, at < local.seasons.size

  spec need = local.exact_need(people, at)

  require (need - diet.eaten_kcal(year.foods, local.seasons.size, at)) * 100
    <= need * local.tolerance_percent

  claim if outlook.work_out(local, year, people, under) returns own {
    own.seasons[at].deficit.units <= exact_allowance(local, people, at)
  }

  if stakes.by_season(year, local.seasons.size) returns at_stake
      and drought.baselines(local, year, people) returns usual
      and at_stake[at].losses(under, local.staple) returns lost {
    stakes.calm_takes_nothing(at_stake[at], local.staple, under, lost)
    allowance_covers(usual[at], lost, local, year, people, at)
  }
}
