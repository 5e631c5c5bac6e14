// Generated households on the sample plateau. They have few foods, seasons and amounts, so that
// their lines often meet.
import ./answers { Acquisition, Answers, EarningKind, ExpenseKind, FoodEvent, FoodLine }
import ./herd
import ./units { Money }

pub type When = harvest | dry | lean
pub type Few = Int where 0 <= it <= 8

// These repeat the plateau's figures, so that the model needs none of the code that reads a survey.
// Prices are in hundredths, for the first season, and change by `price_step` in each that follows.
pub table Fare | kcal_per_kg: Int | measure: Str | grams: Int | price: Int | price_step: Int {
  maize        | 4_000            | "bag"        | 100_000    | 20_00      | 10_00
  beans        | 3_000            | "tin"        | 15_000     | 50_00      | 10_00
  milk         | 600              | "cup"        | 250        | 40_00      | 0
}

// `halves` of the food's measure, or else of a kg.
pub data Portion { fare: Fare, halves: Few?, is_in_kg: Bool }

// Cash is in units of 250.25, and is only given for a sale or a purchase.
pub type Line =
  | own(Portion, FoodEvent, Few?)
  | bought(Portion, is_stocked: Bool, Few?)
  | received(Portion, is_stocked: Bool)
  | goats(herd.Event, heads: Few?, Few?)
  | earned(EarningKind, Few?)
  | spent(ExpenseKind, Few?)

pub data Story {
  people: answers.People,
  harvests: [Few; 3],  // of each food, in the first season, so that there's often enough of it
  lines: List<(When, Line)>,
  goats_at_start: Few?,
  goats_at_end: Few?,
  cash_at_start: Few?,
  cash_at_end: Few?,
  forgets: Bool,  // Without this, nearly every story would have a missing figure.
} where lines.size <= 100

pub fn Story.all_lines(self) -> List<(When, Line)> {
  first: List<(When, Line)> = Fare.all.map(fare => {
    (
      When.harvest,
      Line.own(Portion { fare, halves: @harvests[Int(fare)], is_in_kg: false }, :produced, none),
    )
  })

  first + @lines
}

pub fn Story.recall(self, figure: Few?) -> Few? {
  if @forgets { figure } else { figure else 1 }
}

pub fn hundredths(cash: Few?) -> Int? { (try cash) * 250_25 }

// The service refuses cash for a sale or a purchase of nothing.
pub fn paid_for(quantity: Few?, cash: Few?) -> Few? {
  if quantity == 0 { none } else { cash }
}

fn money(cash: Few?) -> answers.Cash? { Money.units(try hundredths(cash)) }

fn Story.acquisition(self, when: When, portion: Portion, stocked: Bool, cash: Few?) -> Acquisition {
  Acquisition {
    food: portion.fare.name,
    season: when.name,
    amount: @amount(portion),
    measure: if portion.is_in_kg { "kg" } else { portion.fare.measure },
    cash: money(paid_for(portion.halves, cash)),
    stocked,
  }
}

fn Story.amount(self, portion: Portion) -> answers.Amount? {
  answers.Count.units((try @recall(portion.halves)) * 500)
}

pub fn Story.answers(self) -> Answers {
  var crops = answers.Crops {}, animals = answers.Animals {}
  var goats = answers.HerdLine {
    animal: "goat",
    at_start: @recall(@goats_at_start),
    at_end: @recall(@goats_at_end),
  }

  var work = answers.Work { cash_at_start: money(@recall(@cash_at_start)) }
  var purchases = answers.Purchases { cash_at_end: money(@recall(@cash_at_end)) }
  for (when, line) in @all_lines() {
    season = when.name
    match line {
      :own(portion, event, paid) => {
        Acquisition { food, amount, measure, cash, .. } =
          @acquisition(when, portion, false, if event is :sold { paid } else { none })
        own = FoodLine { food, season, event, amount, measure, cash }
        if portion.fare is :milk { animals.food.push(own) } else { crops.food.push(own) }
      }
      :bought(portion, stocked, paid) =>
        purchases.food.push(@acquisition(when, portion, stocked, paid))
      :received(portion, stocked) => work.food.push(@acquisition(when, portion, stocked, none))
      :goats(event, heads, paid) => {
        cash = if event is :sold | :bought { money(paid_for(heads, paid)) } else { none }
        goats.changes.push(answers.HerdChange { season, event, heads: @recall(heads), cash })
      }
      :earned(kind, sum) =>
        work.earnings.push(answers.Earning { season, kind, cash: money(@recall(sum)) })
      :spent(kind, sum) =>
        purchases.expenses.push(answers.Expense { season, kind, cash: money(@recall(sum)) })
    }
  }

  animals.herds.push(goats)
  Answers { household: answers.Household { people: @people }, crops, animals, work, purchases }
}
