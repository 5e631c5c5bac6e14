// What a household says, in its own measures. There's no free text here, so nothing can say who
// the household is: each name has to be one of the survey's.
//
// A figure that's none is one that the household can't give. That's never the same as zero.
import json { Json }
import ./herd { Heads }
import ./units { Money, Name }

pub type People = Int where 1 <= it <= 100
pub type Count = Decimal(3)
pub type Amount = Count where 0 <= it <= 10_000
pub type Cash = Money where 0 <= it <= 1_000_000_000_000
type Lines<T> = List<T> where it.size <= 300
type HerdChanges = List<HerdChange> where it.size <= 100

pub data Household is Json { people: People }

pub type FoodEvent = produced | carried_in | eaten | sold | stored | seed | given | lost

// Something that happened to a crop or an animal product. `cash` is what a sale brought in.
pub data FoodLine {
  food: Name,
  season: Name,
  event: FoodEvent,
  amount: Amount?,
  measure: Name?,
  cash: Cash?,
}

// Food that was bought, earned or given to the household. It was eaten in that season, unless it
// was `stocked`, and then its uses are FoodLines. `cash` is what a purchase cost.
pub data Acquisition {
  food: Name,
  season: Name,
  amount: Amount?,
  measure: Name?,
  cash: Cash?,
  stocked: Bool = false,
}

// `cash` is for all of the animals that were sold or bought.
pub data HerdChange { season: Name, event: herd.Event, heads: Heads?, cash: Cash? }
pub data HerdLine { animal: Name, at_start: Heads?, changes: HerdChanges = [], at_end: Heads? }

pub type EarningKind = farm_work | other_work | trade | remittances | aid | loans | other_sources
pub data Earning { season: Name, kind: EarningKind, cash: Cash? }

pub type ExpenseKind = farm_inputs | household_goods | school | health | repayments | other_costs
pub data Expense { season: Name, kind: ExpenseKind, cash: Cash? }

pub data Crops is Json { food: Lines<FoodLine> = [] }
pub data Animals is Json { herds: Lines<HerdLine> = [], food: Lines<FoodLine> = [] }

pub data Work is Json {
  cash_at_start: Cash?,
  earnings: Lines<Earning> = [],
  food: Lines<Acquisition> = [],
}

pub data Purchases is Json {
  food: Lines<Acquisition> = [],
  expenses: Lines<Expense> = [],
  cash_at_end: Cash?,
}

// A section is none until it's been asked.
pub data Answers {
  household: Household? = none,
  crops: Crops? = none,
  animals: Animals? = none,
  work: Work? = none,
  purchases: Purchases? = none,
}

pub Answers is Json
