// The stories have only goats, so this tries several herds, with few prices so that they often tie.

type Price = Int where 0 <= it <= 3
type Need = Int where 0 <= it <= 20

// `gains` is how many more can be spared in each season.
data Flock { price: Price, gains: [Price; 4] }

fn sales_for(needs: [Need], flocks: [Flock]) -> List<Cover> {
  nothing = List.filled(4, Money(0))
  herds = List.filled_by(flocks.size, at => Offer {
    animal: "{at}",
    price: Money(flocks[at].price),
    rank: at,
    spare: List.filled_by(4, season => flocks[at].gains[..season + 1].sum(gain => Int(gain))),
  })

  cover(needs.map(need => Money(need)), Means { cuts: nothing, savings: nothing, herds })
}

test "animals go as if they were sold one at a time, cheapest first" (
  needs: [Need; 4],
  flocks: [Flock; 3],
) {
  var pen = List<(Int, Int)>(), purse = 0  // each animal's price and flock
  for season, found in sales_for(needs, flocks) {
    for at, flock in flocks {
      if flock.price > 0 { pen.grow_by(flock.gains[season], (flock.price, at)) }
    }

    pen.sort()
    var sold = List<Text>()
    while purse < needs[season] and not pen.is_empty() {
      (price, at) = pen.remove(0)
      purse += price
      sold.push("{at}")
    }

    spent = min(purse, needs[season])
    purse -= spent
    expect found.sales.flat_map(sale => List.filled(sale.heads, Text(sale.animal))) == sold
    expect found.sales.all(sale => sale.heads > 0)
    expect found.from_animals == Money(spent) and found.deficit == Money(needs[season] - spent)
  }
}
