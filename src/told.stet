// What a household's answers mean in kilograms and cash, for claims to compare with its Year.
//
// This is written from README.md, and shares no arithmetic with the code that it judges. It's only
// about answers that fit the survey, so it doesn't matter what it makes of any others.
import ./answers { Acquisition, Amount, Answers, Cash, FoodLine, HerdChange, HerdLine }
import ./cash { Payment, Purpose, Sum }
import ./granary { Flow, Weight }
import ./herd { Herd }
import ./survey { Animal, Food, Survey }
import ./units { Kg, Money, Name }
import ./year { FoodYear, HerdYear, Year }

// Each line is in the year exactly once, and the year has nothing else.
pub spec fn is_year(found: Year, local: Survey, said: Answers) -> Bool {
  has_each_food_once(found.foods, local)
    and (every name: Text { flows_in(found.foods, name) == flows(local, said, name) })
    and are_herds(found.herds, local, said.animals?.herds else [])
    and found.payments == payments(local, said)
}

pub spec fn has_each_food_once(foods: [FoodYear], local: Survey) -> Bool {
  every at, each in foods {
    local.food(each.food.name) is some(food)
      and identical(food, each.food)
      and every earlier in 0..at { foods[earlier].food.name != each.food.name }
  }
}

pub spec fn flows_in(foods: [FoodYear], name: Text) -> [Flow] {
  if foods.first_where(each => each.food.name == name) is some(found) { found.flows } else { [] }
}

// All that happened to the food with this name.
pub spec fn flows(local: Survey, said: Answers, name: Text) -> [Flow] {
  own_flows(local, said.crops?.food else [], name)
    + own_flows(local, said.animals?.food else [], name)
    + acquired_flows(local, said.work?.food else [], name, :received_to_eat)
    + acquired_flows(local, said.purchases?.food else [], name, :bought_to_eat)
}

pub spec fn own_flows(local: Survey, lines: [FoodLine], name: Text) -> [Flow] {
  lines.filter(line => line.food == name).map(line => own_flow(local, line))
}

pub spec fn own_flow(local: Survey, line: FoodLine) -> Flow {
  event: granary.Event = match line.event {
    :produced => :produced
    :carried_in => :carried_in
    :eaten => :eaten
    :sold => :sold
    :stored => :stored
    :seed => :seed
    :given => :given
    :lost => :lost
  }

  Flow {
    season: season(local, line.season),
    event,
    kg: weight(local, line.food, line.amount, line.measure),
  }
}

pub spec fn acquired_flows(
  local: Survey,
  lines: [Acquisition],
  name: Text,
  meal: granary.Event,
) -> [Flow] {
  lines.filter(line => line.food == name).map(line => acquired_flow(local, line, meal))
}

pub spec fn acquired_flow(local: Survey, line: Acquisition, meal: granary.Event) -> Flow {
  Flow {
    season: season(local, line.season),
    event: if line.stocked { :stocked } else { meal },
    kg: weight(local, line.food, line.amount, line.measure),
  }
}

pub spec fn are_herds(herds: [HerdYear], local: Survey, lines: [HerdLine]) -> Bool {
  herds.size == lines.size and every at in 0..lines.size { is_herd(herds[at], local, lines[at]) }
}

pub spec fn is_herd(found: HerdYear, local: Survey, line: HerdLine) -> Bool {
  Herd { at_start, changes, at_end } = found.herd
  local.animal(line.animal) is some(animal)
    and identical(animal, found.animal)
    and at_start == line.at_start
    and at_end == line.at_end
    and changes == herd_changes(local, line.changes)
}

pub spec fn herd_changes(local: Survey, lines: [HerdChange]) -> [herd.Change] {
  lines.map(line => herd.Change {
    season: season(local, line.season),
    event: line.event,
    heads: line.heads,
  })
}

pub spec fn payments(local: Survey, said: Answers) -> [Payment] {
  food_sales(local, said.crops?.food else [], :crop_sale)
    + (if said.animals is some(animals) { for_animals(local, animals) } else { [] })
    + (if said.work is some(work) { for_work(local, work) } else { [] })
    + (if said.purchases is some(purchases) { for_purchases(local, purchases) } else { [] })
}

pub spec fn for_animals(local: Survey, said: answers.Animals) -> [Payment] {
  herd_trades(local, said.herds) + food_sales(local, said.food, :produce_sale)
}

pub spec fn for_work(local: Survey, said: answers.Work) -> [Payment] {
  [in_cash(0, :cash_at_start, "", said.cash_at_start)] + earnings(local, said.earnings)
}

pub spec fn for_purchases(local: Survey, said: answers.Purchases) -> [Payment] {
  food_purchases(local, said.food)
    + expenses(local, said.expenses)
    + [in_cash(local.seasons.size - 1, :cash_at_end, "", said.cash_at_end)]
}

pub spec fn earnings(local: Survey, lines: [answers.Earning]) -> [Payment] {
  lines.map(line => in_cash(season(local, line.season), :earning, line.kind.name, line.cash))
}

pub spec fn expenses(local: Survey, lines: [answers.Expense]) -> [Payment] {
  lines.map(line => in_cash(season(local, line.season), :expense, line.kind.name, line.cash))
}

pub spec fn food_sales(local: Survey, lines: [FoodLine], purpose: Purpose) -> [Payment] {
  lines
    .filter(line => line.event is :sold)
    .map(line => for_food(local, purpose, line.food, own_flow(local, line), line.cash))
}

pub spec fn food_purchases(local: Survey, lines: [Acquisition]) -> [Payment] {
  lines.map(
    line => for_food(
      local,
      :food_purchase,
      line.food,
      acquired_flow(local, line, :bought_to_eat),
      line.cash,
    )
  )
}

pub spec fn herd_trades(local: Survey, lines: [HerdLine]) -> [Payment] {
  lines.flat_map(line => trades(local, line.animal, line.changes))
}

pub spec fn trades(local: Survey, name: Text, lines: [HerdChange]) -> [Payment] {
  lines.filter(line => line.event is :sold | :bought).map(line => trade(local, name, line))
}

pub spec fn trade(local: Survey, name: Text, line: HerdChange) -> Payment {
  purpose: Purpose = if line.event is :sold { :animal_sale } else { :animal_purchase }
  payment = in_cash(season(local, line.season), purpose, name, line.cash)
  if line.cash is none
      and line.heads is some(heads)
      and local.animal(name) is some(animal)
      and animal.price_per_head.get(payment.season) is some(price) {
    return Payment { ..payment, sum: :at_local_price(Money.units(price.units * heads)) }
  }

  payment
}

pub spec fn for_food(
  local: Survey,
  purpose: Purpose,
  name: Text,
  flow: Flow,
  paid: Cash?,
) -> Payment {
  payment = in_cash(flow.season, purpose, name, paid)
  if paid is none
      and flow.kg is some(kg)
      and kg <= heaviest_line
      and local.food(name) is some(food)
      and food.price_per_kg.get(flow.season) is some(price) {
    return Payment { ..payment, sum: :at_local_price(Money.units(rounded(price.units * kg.units))) }
  }

  payment
}

pub spec fn in_cash(at: Size, purpose: Purpose, item: Text, paid: Cash?) -> Payment {
  sum: Sum = if paid is some(amount) { :remembered(amount) } else { :unknown }
  Payment { season: at, purpose, item, sum }
}

pub spec fn season(local: Survey, name: Text) -> Size {
  local.seasons.find_where(each => each.name == name) else 0
}

// The largest amount, of the largest measure.
const heaviest_line: Kg = 10_000_000

spec fn weight(local: Survey, name: Text, amount: Amount?, measure: Name?) -> Weight? {
  weight_of(try local.food(name), amount, measure)
}

pub spec fn weight_of(food: Food, amount: Amount?, measure: Name?) -> Weight? {
  claim if result is some(kg) { kg <= heaviest_line }

  name = try measure
  grams = if name == "kg" { 1_000 } else { (try food.kg_per_measure.get(name)).units }
  Kg.units(rounded(grams * (try amount).units))
}

// To the nearest whole number, or the even one in a tie.
pub spec fn rounded(thousandths: Int) -> Int {
  (whole, rest) = (thousandths / 1_000, thousandths % 1_000)
  if rest > 500 or (rest == 500 and whole % 2 == 1) { whole + 1 } else { whole }
}
