// Why greater losses never lower the cash that a season needs.
part of drought

pub proof fn greater_losses_never_help(exposure: Exposure, mild: Losses, worse: Losses) {
  require mild.are_within(worse)
  claim exposure.cash_after(mild) <= exposure.cash_after(worse)

  unmet = exposure.needed_kcal - exposure.eaten_kcal
  (price, kcal_per_kg) = (exposure.staple_price.units, exposure.staple_kcal_per_kg)
  scaled_grows(
    price * (100 + mild.staple_rise),
    price * (100 + worse.staple_rise),
    scaled(max(unmet + mild.kcal, 0), 1_000, kcal_per_kg),
    scaled(max(unmet + worse.kcal, 0), 1_000, kcal_per_kg),
    100_000,
  )
}

proof fn a_worse_shock_never_helps_a_season(exposure: Exposure, mild: Shock, worse: Shock) {
  require mild.harvest_loss <= worse.harvest_loss, mild.price_rise <= worse.price_rise
  claim exact_food_short(exposure, mild) <= exact_food_short(exposure, worse)
  claim exact_cash_needed(exposure, mild) <= exact_cash_needed(exposure, worse)

  // The staple's cost is its price times its weight, and neither of those falls.
  (before, after) = (exact_food_short(exposure, mild), exact_food_short(exposure, worse))
  (price, kcal_per_kg) = (exposure.staple_price.units, exposure.staple_kcal_per_kg)
  scaled_grows(
    price * (100 + mild.price_rise),
    price * (100 + worse.price_rise),
    scaled(before, 1_000, kcal_per_kg),
    scaled(after, 1_000, kcal_per_kg),
    100_000,
  )
}

pub proof fn scaled_grows(
  amount: Int,
  larger_amount: Int,
  numerator: Int,
  larger_numerator: Int,
  denominator: Int,
) {
  require 0 <= amount <= larger_amount, 0 <= numerator <= larger_numerator
  claim 0
    <= scaled(amount, numerator, denominator)
    <= scaled(larger_amount, larger_numerator, denominator)
}
