// How a household meets each season's need for cash: by giving up spending, then from its savings,
// and then by selling animals.
part lemmas/coping

import ./balance { never_falls }
import ./units { Money, Name }

// A herd that could be sold from. `spare` is the most that can have been sold by each season's end.
// Of two at the same price, the one with the lower `rank` is sold first.
pub data Offer { animal: Name, price: Money, rank: Int, spare: List<Int> }

pub data Means {
  cuts: List<Money>,     // the spending that it would give up in each season
  savings: List<Money>,  // the most that it can have spent of them by each season's end
  herds: List<Offer>,
}

pub data Sale { animal: Name, heads: Int }

pub data Cover {
  from_spending: Money,
  from_savings: Money,
  from_animals: Money,
  sales: List<Sale>,
  deficit: Money,
}

data Lot { offer: Offer, sold: Int = 0 }

pub spec fn Offer.spare_by(self, season: Int) -> Int { @spare.get(season) else 0 }

pub spec fn Offer.fits(self, season_count: Int) -> Bool {
  @price >= 0 and @spare.size == season_count and never_falls(@spare)
}

pub spec fn Means.fit(self, needs: [Money]) -> Bool {
  @cuts.size == needs.size
    and @savings.size == needs.size
    and (every at in 0..needs.size { needs[at] >= 0 and @cuts[at] >= 0 })
    and never_falls(@savings.map(each => each.units))
    and every offer in @herds { offer.fits(needs.size) }
}

// What every animal that can be spared by the end of a season would fetch.
pub spec fn worth_by(herds: [Offer], season: Int) -> Int {
  herds.sum(offer => offer.price.units * offer.spare_by(season))
}

pub spec fn savings_spent(covers: [Cover]) -> Int { covers.sum(each => each.from_savings.units) }

pub spec fn takings_spent(covers: [Cover]) -> Int { covers.sum(each => each.from_animals.units) }

// Whether each source in turn gives all that it has left, up to what's still needed.
pub spec fn Cover.is_next(self, earlier: [Cover], need: Money, means: Means) -> Bool {
  at = earlier.size
  savings_left = (means.savings.get(at)?.units else 0) - savings_spent(earlier)
  worth_left = worth_by(means.herds, at) - takings_spent(earlier)
  (spending, savings, animals) = (@from_spending.units, @from_savings.units, @from_animals.units)
  spending == min(need.units, means.cuts.get(at)?.units else 0)
    and savings == min(need.units - spending, savings_left)
    and animals == min(need.units - spending - savings, worth_left)
    and @deficit.units == need.units - spending - savings - animals
}

pub spec fn are_covers(covers: [Cover], needs: [Money], means: Means) -> Bool {
  covers.size == needs.size
    and every at in 0..covers.size { covers[at].is_next(covers[..at], needs[at], means) }
}

pub spec fn Cover.is_positive(self) -> Bool {
  @from_spending >= 0
    and @from_savings >= 0
    and @from_animals >= 0
    and @deficit >= 0
    and every sale in @sales { sale.heads > 0 }
}

pub spec fn heads_sold(sales: [Sale], animal: Text) -> Int {
  sales.sum(sale => if sale.animal == animal { sale.heads } else { 0 })
}

pub spec fn heads_spare(herds: [Offer], animal: Text, season: Int) -> Int {
  herds.sum(offer => if offer.animal == animal { offer.spare_by(season) } else { 0 })
}

pub spec fn all_sold(covers: [Cover], animal: Text) -> Int {
  covers.sum(each => heads_sold(each.sales, animal))
}

pub spec fn fetched(herds: [Offer], covers: [Cover]) -> Int {
  herds.sum(offer => offer.price.units * all_sold(covers, offer.animal))
}

// Whether the seasons so far have used no savings or animals but those that were there by then,
// and spent nothing from animals that their sales hadn't brought in.
pub spec fn Means.allow(self, so_far: [Cover]) -> Bool {
  at = so_far.size - 1
  savings_spent(so_far) <= (@savings.get(at)?.units else 0)
    and (every animal: Text { all_sold(so_far, animal) <= heads_spare(@herds, animal, at) })
    and takings_spent(so_far) <= fetched(@herds, so_far)
}

spec fn heads_gone(lots: [Lot], animal: Text) -> Int {
  lots.sum(lot => if lot.offer.animal == animal { lot.sold } else { 0 })
}

spec fn raised(lots: [Lot]) -> Int { lots.sum(lot => lot.offer.price.units * lot.sold) }

// Whether the two differ only in that animals fetch no more than in `other`.
pub spec fn Means.are_within(self, other: Means) -> Bool {
  @cuts == other.cuts
    and @savings == other.savings
    and @herds.size == other.herds.size
    and every at, offer in @herds {
      offer.spare == other.herds[at].spare and offer.price <= other.herds[at].price
    }
}

pub fn cover(needs: [Money], means: Means) -> List<Cover> {
  proved require means.fit(needs)
  claim are_covers(result, needs, means)
  claim every each in result { each.is_positive() }
  claim every at in 0..needs.size { means.allow(result[..at + 1]) }

  var lots = means.herds.sorted_by(offer => (offer.price, offer.rank)).map(offer => Lot { offer })
  var covers = List<Cover>(), savings_used = Money(0), takings_left = Money(0)
  spec in_order = lots.map(lot => lot.offer)
  prove every offer in in_order { offer.fits(needs.size) }
  prove every at in 0..needs.size { worth_by(in_order, at) == worth_by(means.herds, at) }
  prove every at in 0..needs.size {
    every animal: Text {
      heads_spare(in_order, animal, at) == heads_spare(means.herds, animal, at)
    }
  }

  for at, need in needs {
    invariant covers.size == at and lots.map(lot => lot.offer) == in_order
    invariant every lot in lots {
      lot.offer.fits(needs.size) and 0 <= lot.sold <= lot.offer.spare_by(at - 1)
    }

    invariant savings_used.units == savings_spent(covers)
      and savings_used.units <= (means.savings.get(at - 1)?.units else 0)
    invariant takings_left >= 0 and raised(lots) == takings_spent(covers) + takings_left.units
    invariant every animal: Text { heads_gone(lots, animal) == all_sold(covers, animal) }

    invariant every past in 0..at { covers[past].is_next(covers[..past], needs[past], means) }
    invariant every each in covers { each.is_positive() }
    invariant every past in 0..at { means.allow(covers[..past + 1]) }

    from_spending = min(need, means.cuts[at])
    from_savings = min(need - from_spending, means.savings[at] - savings_used)
    savings_used += from_savings

    wanted = need - from_spending - from_savings
    sales = sell(edit lots, at, wanted, edit takings_left)
    from_animals = min(wanted, takings_left)
    takings_left -= from_animals
    covers.push(Cover {
      from_spending,
      from_savings,
      from_animals,
      sales,
      deficit: wanted - from_animals,
    })

    prove every lot in lots { lot.sold <= heads_gone(lots, lot.offer.animal) }
    prove every lot in lots {
      lot.offer.price.units * lot.sold <= lot.offer.price.units * all_sold(covers, lot.offer.animal)
    }

    prove raised(lots) <= fetched(in_order, covers)
    prove fetched(in_order, covers) == fetched(means.herds, covers)
    prove means.allow(covers)
  }

  covers
}

// Sells whole animals from each lot in turn, until the `takings` reach what's `wanted`.
fn sell(edit lots: [Lot], season: Size, wanted: Money, edit takings: Money) -> List<Sale> {
  proved require every lot in lots {
    lot.offer.price >= 0 and 0 <= lot.sold <= lot.offer.spare_by(season)
  }

  claim lots.map(lot => lot.offer) == (old lots).map(lot => lot.offer)
  claim every lot in lots { 0 <= lot.sold <= lot.offer.spare_by(season) }
  claim every sale in result { sale.heads > 0 }
  claim takings.units - (old takings).units == raised(lots) - raised(old lots)
    and takings >= old takings
  claim every animal: Text {
    heads_gone(lots, animal) == heads_gone(old lots, animal) + heads_sold(result, animal)
  }

  claim every animal: Text {
    heads_gone(lots, animal) <= heads_spare(lots.map(lot => lot.offer), animal, season)
  }

  claim raised(lots) <= worth_by(lots.map(lot => lot.offer), season)
  claim takings >= wanted or raised(lots) == worth_by(lots.map(lot => lot.offer), season)

  var sales = List<Sale>()
  for at, edit lot in lots {
    invariant takings >= wanted or every past in 0..at {
      lots[past].offer.price == 0 or lots[past].sold == lots[past].offer.spare_by(season)
    }

    (price, unsold) = (lot.offer.price, lot.offer.spare[season] - lot.sold)
    if takings >= wanted or price == 0 or unsold == 0 { continue }
    heads = min((wanted - takings).units.ceil_div(price.units), unsold)
    lot.sold += heads
    takings += price * heads
    sales.push(Sale { animal: lot.offer.animal, heads })
  }

  sales
}
