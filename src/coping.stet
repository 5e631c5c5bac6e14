// How a household meets each season's need for cash: by giving up spending, then from its savings,
// and then by selling animals.
import ./units { Money, Name }

// A herd that could be sold from. `spare` is the most that can have been sold by each season's end.
pub data Offer { animal: Name, price: Money, spare: List<Int> }

pub data Means {
  cuts: List<Money>,     // the spending that it would give up in each season
  savings: List<Money>,  // the most that it can have spent of them by each season's end
  herds: List<Offer>,    // Of two at the same price, the earlier is sold first.
}

pub data Sale { animal: Name, heads: Int, price: Money }

pub data Cover {
  from_spending: Money,
  from_savings: Money,
  from_animals: Money,
  sales: List<Sale>,
  deficit: Money,
}

data Lot { offer: Offer, sold: Int = 0 }

pub fn cover(needs: [Money], means: Means) -> List<Cover> {
  var lots = means.herds.sorted_by(offer => offer.price).map(offer => Lot { offer })
  var covers = List<Cover>(), savings_spent = Money(0), takings_left = Money(0)
  for at, need in needs {
    from_spending = min(need, means.cuts[at])
    from_savings = min(need - from_spending, means.savings[at] - savings_spent)
    savings_spent += from_savings

    wanted = need - from_spending - from_savings
    sales = sell(edit lots, at, wanted, edit takings_left)
    from_animals = min(wanted, takings_left)
    takings_left -= from_animals
    covers.push(Cover {
      from_spending,
      from_savings,
      from_animals,
      sales,
      deficit: wanted - from_animals,
    })
  }

  covers
}

// Sells whole animals from each lot in turn, until the `takings` reach what's `wanted`.
fn sell(edit lots: [Lot], season: Size, wanted: Money, edit takings: Money) -> List<Sale> {
  var sales = List<Sale>()
  for edit lot in lots {
    (price, unsold) = (lot.offer.price, lot.offer.spare[season] - lot.sold)
    if takings >= wanted or price == 0 or unsold == 0 { continue }
    heads = min((wanted - takings).units.ceil_div(price.units), unsold)
    lot.sold += heads
    takings += price * heads
    sales.push(Sale { animal: lot.offer.animal, heads, price })
  }

  sales
}
