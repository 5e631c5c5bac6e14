// Why hunger that's tolerated costs no more than the allowance.
part of allowance

proof fn allowance_covers(
  exposure: Exposure,
  lost: Losses,
  local: Survey,
  year: Year,
  people: Int,
  at: Int,
) {
  require exposure.is_of(local, year, people, at), lost.are_none()
  require (exposure.needed_kcal - exposure.eaten_kcal) * 100
    <= exposure.needed_kcal * local.tolerance_percent
  claim exposure.cash_after(lost) <= exact_allowance(local, people, at)

  (price, kcal_per_kg) = (exposure.staple_price.units * 100, exposure.staple_kcal_per_kg)
  drought.scaled_grows(
    price,
    price,
    scaled(max(exposure.needed_kcal - exposure.eaten_kcal, 0), 1_000, kcal_per_kg),
    scaled(exposure.needed_kcal * local.tolerance_percent / 100, 1_000, kcal_per_kg),
    100_000,
  )
}
