// Why a worse scenario takes no less, and a calm one takes nothing.
part of stakes

pub proof fn losses_grow(
  at_stake: Stakes,
  staple: Text,
  mild: Scenario,
  worse: Scenario,
  lesser: Losses,
  greater: Losses,
) {
  require mild.is_within(worse),
    at_stake.lose(lesser, mild, staple),
    at_stake.lose(greater, worse, staple)
  claim lesser.are_within(greater)

  sum_grows(
    at_stake.own_meals,
    name => mild.yield_loss.get(name) else 0,
    name => worse.yield_loss.get(name) else 0,
  )
  sum_grows(
    at_stake.own_sales,
    name => mild.yield_loss.get(name) else 0,
    name => worse.yield_loss.get(name) else 0,
  )
  sum_grows(
    at_stake.received_meals,
    name => mild.received_loss.get(name) else 0,
    name => worse.received_loss.get(name) else 0,
  )
  sum_grows(
    at_stake.earnings,
    name => mild.earnings_loss.get(name) else 0,
    name => worse.earnings_loss.get(name) else 0,
  )
  sum_grows(
    at_stake.animal_sales,
    name => mild.animal_price_fall.get(name) else 0,
    name => worse.animal_price_fall.get(name) else 0,
  )
  sum_grows(
    at_stake.food_purchases,
    name => mild.price_rise.get(name) else 0,
    name => worse.price_rise.get(name) else 0,
  )
}

pub proof fn calm_takes_nothing(at_stake: Stakes, staple: Text, under: Scenario, lost: Losses) {
  require under.is_calm(), at_stake.lose(lost, under, staple)
  claim lost.are_none()
}

proof fn sum_grows(parts: [Part], percent: fn(Text) -> Int, greater: fn(Text) -> Int) {
  require every part in parts { percent(part.name) <= greater(part.name) }
  claim exact_sum(parts, percent) <= exact_sum(parts, greater)
}
