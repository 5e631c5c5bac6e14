// The step from the gaps that are due to the diets that the budget shows.
part of results

// Only a possible diet's gap can be confirmed, and any other diet has a gap that can't be settled.
proof fn diets_keep_limits(
  local: Survey,
  told_year: Year,
  people: Int,
  found: [gaps.Gap],
  shown: Budget,
) {
  require people >= 0, due.agree(found, due.of_year(local, told_year, people))
  require shown.is_of(local, told_year, people)
  claim every gap in found {
    if gap.is_confirmable { is_about_possible_diet(gap, shown) }
  }

  claim every season in shown.seasons {
    season.diet.is_possible()
      or any gap in found { not gap.is_tolerated and not gap.is_confirmable }
  }

  due.year_keeps_diet_limits(local, told_year, people)
  prove every at, season in shown.seasons {
    season.diet.is_possible() == due.has_possible_diet(local, told_year.foods, people, at)
  }
}
