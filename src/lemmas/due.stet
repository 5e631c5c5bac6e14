// Which of a year's gaps can be confirmed, for the proof of the results.
part of due

pub spec fn has_possible_diet(local: Survey, foods: [FoodYear], people: Int, at: Int) -> Bool {
  is_possible(diet.eaten_kcal(foods, local.seasons.size, at), local.exact_need(people, at))
}

// Only a possible diet can be confirmed, and any other has a gap that isn't tolerated either.
spec fn keeps_diet_limits(
  wanted: [Due],
  local: Survey,
  foods: [FoodYear],
  people: Int,
  end: Int,
) -> Bool {
  (every gap in wanted {
    if gap.is_confirmable {
      gap.about is :diet and any at in 0..end {
        gap.season == season_name(local, at) and has_possible_diet(local, foods, people, at)
      }
    }
  })
    and every at in 0..end {
      has_possible_diet(local, foods, people, at)
        or any gap in wanted { not gap.is_tolerated and not gap.is_confirmable }
    }
}

pub proof fn year_keeps_diet_limits(local: Survey, year: Year, people: Int) {
  require people >= 0
  claim keeps_diet_limits(
    of_year(local, year, people),
    local,
    year.foods,
    people,
    local.seasons.size,
  )

  prove every gap in of_foods(local, year.foods) { not gap.is_confirmable }
  prove every gap in of_herds(local, year.herds) { not gap.is_confirmable }

  seasons_keep_diet_limits(local, year.foods, people, local.seasons.size)
}

proof fn seasons_keep_diet_limits(local: Survey, foods: [FoodYear], people: Int, end: Int) {
  require people >= 0
  claim keeps_diet_limits(of_diet(local, foods, people, end), local, foods, people, end)

  if end > 0 { seasons_keep_diet_limits(local, foods, people, end - 1) }
}
