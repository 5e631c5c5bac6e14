// How a household meets each season's need for cash: by giving up spending, and then from savings.
import ./units { Money }

// Each list has a figure for each season.
pub data Means {
  cuts: List<Money>,     // the spending that it would give up in that season
  savings: List<Money>,  // the most that it can have spent of them by then
}

pub data Cover { from_spending: Money, from_savings: Money, deficit: Money }

pub fn cover(needs: [Money], means: Means) -> List<Cover> {
  var covers = List<Cover>(), savings_spent = Money(0)
  for at, need in needs {
    from_spending = min(need, means.cuts[at])
    from_savings = min(need - from_spending, means.savings[at] - savings_spent)
    savings_spent += from_savings
    covers.push(Cover { from_spending, from_savings, deficit: need - from_spending - from_savings })
  }

  covers
}
