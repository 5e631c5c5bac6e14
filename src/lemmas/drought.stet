// Why greater losses never lower the cash that a season needs.
part of drought

pub proof fn greater_losses_never_help(baseline: Baseline, mild: Losses, worse: Losses) {
  require mild.are_within(worse)
  claim baseline.cash_after(mild) <= baseline.cash_after(worse)

  unmet = baseline.needed_kcal - baseline.eaten_kcal
  (price, kcal_per_kg) = (baseline.staple_price.units, baseline.staple_kcal_per_kg)
  scaled_grows(
    price * (100 + mild.staple_rise),
    price * (100 + worse.staple_rise),
    scaled(max(unmet + mild.kcal, 0), 1_000, kcal_per_kg),
    scaled(max(unmet + worse.kcal, 0), 1_000, kcal_per_kg),
    100_000,
  )
}

pub proof fn scaled_grows(
  amount: Int,
  larger_amount: Int,
  numerator: Int,
  larger_numerator: Int,
  denominator: Int,
) {
  require 0 <= amount <= larger_amount, 0 <= numerator <= larger_numerator
  claim 0
    <= scaled(amount, numerator, denominator)
    <= scaled(larger_amount, larger_numerator, denominator)
}
