// Why hunger that's tolerated costs no more than the allowance.
part of allowance

proof fn allowance_covers(
  baseline: Baseline,
  lost: Losses,
  local: Survey,
  year: Year,
  people: Int,
  at: Int,
) {
  require baseline.is_of(local, year, people, at), lost.are_none()
  require (baseline.needed_kcal - baseline.eaten_kcal) * 100
    <= baseline.needed_kcal * local.tolerance_percent
  claim baseline.cash_after(lost) <= exact_allowance(local, people, at)

  (price, kcal_per_kg) = (baseline.staple_price.units * 100, baseline.staple_kcal_per_kg)
  drought.scaled_grows(
    price,
    price,
    scaled(max(baseline.needed_kcal - baseline.eaten_kcal, 0), 1_000, kcal_per_kg),
    scaled(baseline.needed_kcal * local.tolerance_percent / 100, 1_000, kcal_per_kg),
    100_000,
  )
}
