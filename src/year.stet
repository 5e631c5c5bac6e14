// Converts a household's answers from local measures to kilograms and cash.
import ./anonymity
import ./answers { Acquisition, Amount, Answers, Cash, FoodEvent, FoodLine }
import ./cash { Payment, Purpose, Sum }
import ./granary { Flow, Weight }
import ./herd { Herd }
import ./input { invalid }
import ./survey { Animal, Food, Survey }
import ./told
import ./units { Money, Name }

// Everything that happened to one food, from whichever section of the interview.
pub data FoodYear { food: Food, flows: List<Flow> = [] }

pub data HerdYear { animal: Animal, herd: Herd }

pub data Year {
  foods: List<FoodYear> = [],
  herds: List<HerdYear> = [],
  payments: List<Payment> = [],
}

pub spec fn has_each_herd_once(herds: [HerdYear]) -> Bool {
  every at, each in herds {
    every earlier in 0..at { herds[earlier].animal.name != each.animal.name }
  }
}

// Converts the sections that have been answered. Fails with a 400 at the first line that doesn't
// fit the survey. Each `path` below is that of the line in its section.
pub fn reconstruct(local: Survey, said: Answers) -> Year {
  claim if succeeds { told.is_year(result, local, said) }
  claim if succeeds { anonymity.uses_only_survey_names(local, said) }
  claim if succeeds { has_each_herd_once(result.herds) }

  var year = Year {}
  if said.crops is some(crops) { year.add_food_lines(local, crops.food, from_animals: false) }
  if said.animals is some(animals) {
    year.add_herds(local, animals.herds)
    year.add_food_lines(local, animals.food, from_animals: true)
  }

  if said.work is some(work) {
    year.add_cash(0, :cash_at_start, "", work.cash_at_start)
    year.add_earnings(local, work.earnings)
    year.add_acquisitions(local, work.food, is_bought: false)
  }

  if said.purchases is some(purchases) {
    year.add_acquisitions(local, purchases.food, is_bought: true)
    year.add_expenses(local, purchases.expenses)
    year.add_cash(local.seasons.size - 1, :cash_at_end, "", purchases.cash_at_end)
  }

  year
}

// Whether each food has gained just the flows that are `added` for its name.
spec fn Year.gained(self, before: Year, local: Survey, added: fn(Text) -> [Flow]) -> Bool {
  (told.has_each_food_once(@foods, local) or not told.has_each_food_once(before.foods, local))
    and every name: Text {
      told.flows_in(@foods, name) == told.flows_in(before.foods, name) + added(name)
    }
}

spec fn Year.gained_lines(
  self,
  before: Year,
  local: Survey,
  lines: [FoodLine],
  from_animals: Bool,
) -> Bool {
  sales = told.food_sales(local, lines, if from_animals { :produce_sale } else { :crop_sale })
  @gained(before, local, name => told.own_flows(local, lines, name))
    and @payments == before.payments + sales
}

spec fn Year.gained_acquisitions(
  self,
  before: Year,
  local: Survey,
  lines: [Acquisition],
  is_bought: Bool,
) -> Bool {
  meal: granary.Event = if is_bought { :bought_to_eat } else { :received_to_eat }
  @gained(before, local, name => told.acquired_flows(local, lines, name, meal))
    and @payments
      == before.payments + if is_bought { told.food_purchases(local, lines) } else { [] }
}

fn Year.add_food_lines(edit self, local: Survey, lines: [FoodLine], from_animals: Bool) {
  claim if succeeds { @gained_lines(old self, local, lines, from_animals) }
  claim if succeeds { anonymity.in_food_lines(local, lines) }

  for at, line in lines {
    invariant @gained_lines(old self, local, lines[..at], from_animals)

    @add_food_line(local, "food[{at}]", line, from_animals)
  }
}

fn Year.add_acquisitions(edit self, local: Survey, lines: [Acquisition], is_bought: Bool) {
  claim if succeeds { @gained_acquisitions(old self, local, lines, is_bought) }
  claim if succeeds { anonymity.in_acquisitions(local, lines) }

  for at, line in lines {
    invariant @gained_acquisitions(old self, local, lines[..at], is_bought)

    @add_acquisition(local, "food[{at}]", line, is_bought)
  }
}

fn Year.add_herds(edit self, local: Survey, lines: [answers.HerdLine]) {
  proved require @herds.is_empty()
  claim if succeeds {
    told.are_herds(@herds, local, lines) and has_each_herd_once(@herds)
  }

  claim if succeeds { @payments == old @payments + told.herd_trades(local, lines) }
  claim if succeeds { anonymity.in_herds(local, lines) }

  for at, line in lines { @add_herd(local, "herds[{at}]", line) }
}

fn Year.add_earnings(edit self, local: Survey, lines: [answers.Earning]) {
  claim if succeeds { @payments == old @payments + told.earnings(local, lines) }
  claim if succeeds { anonymity.in_earnings(local, lines) }

  for at, line in lines {
    season = find_season(local, "earnings[{at}]", line.season)
    @add_cash(season, :earning, line.kind.name, line.cash)
  }
}

fn Year.add_expenses(edit self, local: Survey, lines: [answers.Expense]) {
  claim if succeeds { @payments == old @payments + told.expenses(local, lines) }
  claim if succeeds { anonymity.in_expenses(local, lines) }

  for at, line in lines {
    season = find_season(local, "expenses[{at}]", line.season)
    @add_cash(season, :expense, line.kind.name, line.cash)
  }
}

fn Year.add_cash(edit self, season: Size, purpose: Purpose, item: Str, remembered: Cash?) {
  @payments.push(Payment { season, purpose, item, sum: sum_for(remembered, local_value: none) })
}

fn Year.add_herd(edit self, local: Survey, path: Str, line: answers.HerdLine) {
  claim if succeeds { anonymity.in_herds(local, [line]) }
  claim if succeeds {
    every each in old @herds { each.animal.name != line.animal }
  }

  claim if succeeds {
    @herds.last() is some(added)
      and told.is_herd(added, local, line)
      and identical(@herds, old @herds + [added])
  }

  claim if succeeds {
    @payments == old @payments + told.trades(local, line.animal, line.changes)
  }

  animal = local.animal(line.animal)
    else fail invalid("{path}.animal", "isn't one of the survey's animals")
  if @herds.any(seen => seen.animal.name == animal.name) {
    fail invalid("{path}.animal", "already has a herd")
  }

  var changes = List<herd.Change>()
  for at, change in line.changes {
    invariant anonymity.in_changes(local, line.changes[..at])
    invariant changes == told.herd_changes(local, line.changes[..at])
    invariant @payments == old @payments + told.trades(local, line.animal, line.changes[..at])

    change_path = "{path}.changes[{at}]"
    season = find_season(local, change_path, change.season)
    changes.push(herd.Change { season, event: change.event, heads: change.heads })
    is_trade = change.event is :sold | :bought
    check_cash(change_path, change.cash, is_trade, is_of_nothing: change.heads == 0)
    if is_trade {
      purpose: Purpose = if change.event is :sold { :animal_sale } else { :animal_purchase }
      local_value = change.heads.map(heads => animal.price_per_head[season] * heads)
      sum = sum_for(change.cash, local_value)
      @payments.push(Payment { season, purpose, item: animal.name, sum })
    }
  }

  @herds.push(HerdYear {
    animal,
    herd: Herd { at_start: line.at_start, changes, at_end: line.at_end },
  })
}

table granary_event(event: FoodEvent) -> granary.Event {
  :produced   => :produced
  :carried_in => :carried_in
  :eaten      => :eaten
  :sold       => :sold
  :stored     => :stored
  :seed       => :seed
  :given      => :given
  :lost       => :lost
}

fn Year.add_food_line(edit self, local: Survey, path: Str, line: FoodLine, from_animals: Bool) {
  claim if succeeds { @gained_lines(old self, local, [line], from_animals) }
  claim if succeeds { anonymity.in_food_lines(local, [line]) }

  food = find_food(local, path, line.food)
  if food.from_animals != from_animals {
    fail invalid(
      "{path}.food",
      "belongs under animals if it comes from them, and under crops if not",
    )
  }

  season = find_season(local, path, line.season)
  kg = weigh(food, path, line.amount, line.measure)
  flow = Flow { season, event: granary_event(line.event), kg }
  @add_flow(food, flow)
  check_cash(path, line.cash, is_trade: line.event is :sold, is_of_nothing: line.amount == 0)
  if line.event is :sold {
    @add_food_payment(if from_animals { :produce_sale } else { :crop_sale }, food, flow, line.cash)
  }
}

fn Year.add_acquisition(edit self, local: Survey, path: Str, line: Acquisition, is_bought: Bool) {
  claim if succeeds { @gained_acquisitions(old self, local, [line], is_bought) }
  claim if succeeds { anonymity.in_acquisitions(local, [line]) }

  food = find_food(local, path, line.food)
  flow = Flow {
    season: find_season(local, path, line.season),
    event: if line.stocked {
      :stocked
    } else if is_bought {
      :bought_to_eat
    } else {
      :received_to_eat
    },
    kg: weigh(food, path, line.amount, line.measure),
  }

  @add_flow(food, flow)
  check_cash(path, line.cash, is_trade: is_bought, is_of_nothing: line.amount == 0)
  if is_bought { @add_food_payment(:food_purchase, food, flow, line.cash) }
}

fn Year.add_flow(edit self, food: Food, flow: Flow) {
  claim every name: Text {
    told.flows_in(@foods, name)
      == told.flows_in(old @foods, name) + if name == food.name { [flow] } else { [] }
  }

  claim every local: Survey {
    if told.has_each_food_once(old @foods, local)
        and local.food(food.name) is some(listed)
        and identical(listed, food) {
      told.has_each_food_once(@foods, local)
    }
  }

  if edit @foods.first_where(seen => seen.food.name == food.name) is some(seen) {
    seen.flows.push(flow)
  } else {
    @foods.push(FoodYear { food, flows: [flow] })
  }
}

fn Year.add_food_payment(edit self, purpose: Purpose, food: Food, flow: Flow, paid: Cash?) {
  sum = sum_for(paid, flow.kg.map(kg => food.cost(kg, flow.season)))
  @payments.push(Payment { season: flow.season, purpose, item: food.name, sum })
}

fn find_food(local: Survey, path: Str, name: Str) -> read Food {
  local.food(name) else fail invalid("{path}.food", "isn't one of the survey's foods")
}

fn find_season(local: Survey, path: Str, name: Str) -> Size {
  claim if succeeds { result == told.season(local, name) }
  claim if succeeds { anonymity.is_season(local, name) }

  local.seasons.find_where(season => season.name == name)
    else fail invalid("{path}.season", "isn't one of the survey's seasons")
}

fn weigh(food: Food, path: Str, amount: Amount?, measure: Name?) -> Weight? {
  // An amount that the household can't give stays unknown.
  claim if succeeds { (result is none) == (amount is none) }
  claim if succeeds { result == told.weight_of(food, amount, measure) }

  name = measure else {
    if amount is none { return none }
    fail invalid("{path}.measure", "is needed with an amount")
  }

  unit = food.kg_in(name) else fail invalid("{path}.measure", "isn't one of this food's measures")
  unit.mul(try amount, :half_even) else panic("a line has at most 10,000 tonnes")
}

// What the household remembers comes before what the quantity is worth at the survey's price.
fn sum_for(remembered: Cash?, local_value: Money?) -> Sum {
  claim result.amount() == (remembered else local_value)

  if remembered is some(amount) { return :remembered(amount) }
  if local_value is some(amount) { :at_local_price(amount) } else { :unknown }
}

// This goes by what was said, and not by a converted figure, which a correction to the survey could
// round to zero after the answer has been saved.
fn check_cash(path: Str, given: Cash?, is_trade: Bool, is_of_nothing: Bool) {
  amount = given else return
  if not is_trade {
    fail invalid("{path}.cash", "is only for a sale or a purchase")
  }

  // Otherwise the cash would count, and so would eating what was sold for it.
  if is_of_nothing and amount > 0 {
    fail invalid("{path}.cash", "can't be for nothing. Leave out a quantity that isn't known")
  }
}
