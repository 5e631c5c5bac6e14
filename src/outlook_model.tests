// A slow, plain version of a story's outlook, which calls none of the service's arithmetic. Cash is
// in hundredths.
import ./answers { EarningKind, ExpenseKind }
import ./model { Model }
import ./scenario { Percent, PriceRise, Scenario }
import ./stories { Fare, Few, Story, When, hundredths }

// A scenario for the sample plateau. Each array is in the order of its names' cases.
pub data Drought {
  yield_loss: [Percent; 3],
  received_loss: [Percent; 3],
  price_rise: [PriceRise; 3],
  earnings_loss: [Percent; 7],
  goat_fall: Percent,
  spending_cut: [Percent; 6],
  goats_kept: Few?,
}

// It names only what it touches.
pub fn Drought.scenario(self) -> Scenario {
  var under = Scenario {}
  for at, fare in Fare.all {
    if @yield_loss[at] > 0 { under.yield_loss[fare.name] = @yield_loss[at] }
    if @received_loss[at] > 0 { under.received_loss[fare.name] = @received_loss[at] }
    if @price_rise[at] > 0 { under.price_rise[fare.name] = @price_rise[at] }
  }

  for at, kind in EarningKind.all {
    if @earnings_loss[at] > 0 { under.earnings_loss[kind.name] = @earnings_loss[at] }
  }

  for at, kind in ExpenseKind.all {
    if @spending_cut[at] > 0 { under.spending_cut[kind.name] = @spending_cut[at] }
  }

  if @goat_fall > 0 { under.animal_price_fall["goat"] = @goat_fall }
  if @goats_kept is some(kept) { under.sell_down_to["goat"] = kept }
  under
}

// The household would do as much to cope as before.
pub fn Drought.worsened_by(self, other: Drought) -> Drought {
  var worse = copy self
  for at, edit loss in worse.yield_loss { loss = max(loss, other.yield_loss[at]) }
  for at, edit loss in worse.received_loss { loss = max(loss, other.received_loss[at]) }
  for at, edit rise in worse.price_rise { rise = max(rise, other.price_rise[at]) }
  for at, edit loss in worse.earnings_loss { loss = max(loss, other.earnings_loss[at]) }

  worse.goat_fall = max(@goat_fall, other.goat_fall)
  worse
}

// Few generated herds balance, so this corrects the last count if it can.
pub fn recounted(story: Story) -> Story {
  Story {
    ..story,
    goats_at_end: Few.of(goats_after(story, Model(story), 2)) else story.goats_at_end,
  }
}

fn goats_after(story: Story, plain: Model, at: Int) -> Int {
  (story.recall(story.goats_at_start) else 0) + plain.goats[..at + 1].sum()
}

fn cash_after(story: Story, plain: Model, at: Int) -> Int {
  (hundredths(story.recall(story.cash_at_start)) else 0)
    + plain.income[..at + 1].sum()
    - plain.spending[..at + 1].sum()
}

fn has_missing(plain: Model, subject: Str) -> Bool {
  plain.missing.any(id => id.starts_with(subject))
}

fn unaccounted_cash(plain: Model) -> Int {
  plain.imbalances.first_where(gap => gap.id.starts_with("cash:unaccounted"))?.worth else 0
}

pub data Season {
  kcal: Int = 0,
  income_lost: Int = 0,
  extra_food_cost: Int = 0,
  cash_needed: Int = 0,
  from_spending: Int = 0,
  from_savings: Int = 0,
  from_animals: Int = 0,
  goats: Int = 0,
  deficit: Int = 0,
}

// A season in which the household has only given up spending.
fn before_savings(plain: Model, dry: Drought, at: Int) -> Season {
  var meals = 0, income = 0, extra_cost = 0, cuts = 0
  for entry in plain.entries.filter(each => each.at == at) {
    if Fare.from_name(entry.item) is some(fare) {
      match entry.purpose {
        "own_meals" => meals += entry.amount * dry.yield_loss[Int(fare)]
        "received_meals" => meals += entry.amount * dry.received_loss[Int(fare)]
        "own_sales" => income += entry.amount * dry.yield_loss[Int(fare)]
        "food_purchase" => extra_cost += entry.amount * dry.price_rise[Int(fare)]
        else => {}
      }
    } else if EarningKind.from_name(entry.item) is some(kind) {
      income += entry.amount * dry.earnings_loss[Int(kind)]
    } else if ExpenseKind.from_name(entry.item) is some(kind) {
      cuts += entry.amount * dry.spending_cut[Int(kind)]
    } else if entry.purpose == "animal_sale" {
      income += entry.amount * dry.goat_fall
    }
  }

  kcal = max(plain.unmet_kcal[at] + meals.ceil_div(100), 0)
  price = model.price_of(:maize, at) * (100 + dry.price_rise[0]) / 100
  (income_lost, extra_food_cost) = (income.ceil_div(100), extra_cost.ceil_div(100))
  cash_needed = (kcal.ceil_div(4) * price).ceil_div(1_000) + income_lost + extra_food_cost
  Season {
    kcal,
    income_lost,
    extra_food_cost,
    cash_needed,
    from_spending: min(cash_needed, cuts / 100),
  }
}

pub fn seasons(story: Story, dry: Drought) -> List<Season> {
  plain = Model(story)
  is_flagged =
    has_missing(plain, "herd:") or plain.imbalances.any(gap => gap.id.starts_with("herd:"))
  price = model.goat_prices[2] * (100 - dry.goat_fall) / 100
  var done = List<Season>(), purse = 0
  for at in 0..3 {
    var season = before_savings(plain, dry, at)
    var left = season.cash_needed - season.from_spending

    var savings = if has_missing(plain, "cash:") { 0 } else { left }
    var goats = if is_flagged or dry.goats_kept is none or price == 0 { 0 } else { Int.max_value() }
    for later in at..3 {
      savings = min(
        savings,
        cash_after(story, plain, later)
          - unaccounted_cash(plain)
          - done.sum(past => past.from_savings),
      )
      goats = min(
        goats,
        goats_after(story, plain, later) - (dry.goats_kept else 0) - done.sum(past => past.goats),
      )
    }

    season.from_savings = max(savings, 0)
    left -= season.from_savings
    while purse < left and season.goats < goats {
      season.goats += 1
      purse += price
    }

    season.from_animals = min(purse, left)
    purse -= season.from_animals
    season.deficit = left - season.from_animals
    done.push(season)
  }

  done
}

// The seasons that count the household as in deficit. Each person needs 500 g of maize a day, so
// the tolerance is 25 g.
pub fn short_seasons(story: Story, dry: Drought) -> List<When> {
  plain = seasons(story, dry)
  When.all.filter(when => {
    at = Int(when)
    allowance = (story.people * 25 * model.days[at] * model.price_of(:maize, at)).ceil_div(1_000)
    plain[at].deficit > allowance
  })
}
