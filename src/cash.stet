// A household's cash over the year.
import ./balance { Imbalance }
import ./units { Money }

pub table Purpose | comes_in: Bool {
  cash_at_start   | true
  crop_sale       | true
  produce_sale    | true
  animal_sale     | true
  earning         | true
  food_purchase   | false
  animal_purchase | false
  expense         | false
  cash_at_end     | false
}

// Where a sum came from. One that's `at_local_price` is a remembered quantity times the survey's
// price for that season.
pub type Sum = remembered(Money) | at_local_price(Money) | unknown

pub fn Sum.amount(self) -> Money? {
  match self {
    :remembered(amount) | :at_local_price(amount) => amount
    :unknown => none
  }
}

// `item` is the food, the animal, or the kind of work or expense.
pub data Payment { season: Size, purpose: Purpose, item: Text, sum: Sum }

// Adds up the known sums of some of the payments.
pub fn known(payments: [Payment], is_wanted: fn(Payment) -> Bool) -> Money {
  payments.sum(payment => {
    if is_wanted(payment) and payment.sum.amount() is some(amount) { amount } else { Money(0) }
  })
}

// The claims name each purpose themselves, so that a slip in the table can't change them too.
spec fn Payment.is_incoming(self) -> Bool {
  @purpose is :cash_at_start | :crop_sale | :produce_sale | :animal_sale | :earning
}

pub spec fn Payment.exact_sum(self) -> Money? {
  if @sum is :remembered(amount) | :at_local_price(amount) { amount } else { none }
}

pub spec fn Payment.hundredths(self) -> Int { @exact_sum()?.units else 0 }

pub spec fn Payment.gain(self) -> Int {
  if @is_incoming() { @hundredths() } else { -@hundredths() }
}

spec fn left_by(payments: [Payment], season: Int) -> Int {
  payments.sum(payment => if payment.season <= season { payment.gain() } else { 0 })
}

// The hundredths that the known sums leave at the end of each season.
pub spec fn running_balance(payments: [Payment], season_count: Int) -> [Int] {
  range_list(0, season_count).map(season => left_by(payments, season))
}

// The imbalance among the sums that are known, in hundredths of the currency.
pub fn imbalance(payments: [Payment], season_count: Size) -> Imbalance {
  claim result.is_of(running_balance(payments, season_count))

  changes = List.filled_by(season_count, season => change_in(payments, season))
  prove every end in 0..=season_count { changes[..end].sum() == left_by(payments, end - 1) }
  balance.imbalance(changes)
}

fn change_in(payments: [Payment], season: Int) -> Int {
  claim result == left_by(payments, season) - left_by(payments, season - 1)

  came_in = known(payments, payment => payment.season == season and payment.purpose.comes_in)
  went_out = known(payments, payment => payment.season == season and not payment.purpose.comes_in)
  (came_in - went_out).units
}

spec fn held_by(payments: [Payment], season: Int) -> Int {
  payments.sum(payment => {
    if payment.season <= season and payment.purpose is not :cash_at_end {
      payment.gain()
    } else {
      0
    }
  })
}

// Whether the household can have spent this many more hundredths by the end of a season, out of
// cash that it's known to have had from then on.
pub spec fn can_spare(payments: [Payment], season_count: Int, season: Int, spent: Int) -> Bool {
  held = range_list(0, season_count).map(at => held_by(payments, at))
  unaccounted = balance.left_over(running_balance(payments, season_count))
  spent <= 0
    or ((every payment in payments { payment.sum is not :unknown })
      and balance.can_spare(spent, held, unaccounted, season))
}

pub spec fn said_left(payments: [Payment], season_count: Int) -> Int {
  payments.sum(payment => {
    if payment.season < season_count and payment.purpose is :cash_at_end {
      payment.hundredths()
    } else {
      0
    }
  })
}

// The savings that can have been spent by the end of each season. Cash that's unaccounted for may
// have gone at any time, and so may any amount while a sum is unknown.
pub fn spare(payments: [Payment], season_count: Size) -> List<Money> {
  claim result.size == season_count and balance.never_falls(result.map(each => each.units))
  claim every at in 0..season_count {
    can_spare(payments, season_count, at, result[at].units)
      and not can_spare(payments, season_count, at, result[at].units + 1)
  }

  // It's never more than the household said it ended the year with.
  claim every savings in result { savings.units <= max(said_left(payments, season_count), 0) }

  if payments.any(payment => payment.sum is :unknown) { return List.filled(season_count, Money(0)) }
  held = List.filled_by(season_count, season => held_after(payments, season).units)
  prove if season_count > 0 {
    held[season_count - 1] - left_by(payments, season_count - 1)
        == said_left(payments, season_count)
      and balance.left_over(running_balance(payments, season_count))
        >= left_by(payments, season_count - 1)
  }

  balance.spare(held, kept: imbalance(payments, season_count).unaccounted)
    .map(each => Money.units(each))
}

fn held_after(payments: [Payment], season: Int) -> Money {
  claim result.units == held_by(payments, season)

  so_far =
    payments.filter(payment => payment.season <= season and payment.purpose is not :cash_at_end)
  known(so_far, payment => payment.purpose.comes_in)
    - known(so_far, payment => not payment.purpose.comes_in)
}

test "cash balances over the sums that are known" {
  payments = [
    Payment { season: 0, purpose: :earning, item: "farm_work", sum: :remembered(100) },
    Payment { season: 1, purpose: :food_purchase, item: "maize", sum: :at_local_price(120.50) },
    Payment { season: 1, purpose: :expense, item: "school", sum: :unknown },
  ]
  expect imbalance(payments, 2) == Imbalance { overdrawn: 2_050, overdrawn_by: 1, unaccounted: 0 }
}
