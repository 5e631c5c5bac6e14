// A slow, plain version of the results of a story, which calls none of the service's arithmetic.
// Weights are in grams, and cash is in hundredths.
import ./diet { Energy }
import ./stories { Fare, Few, Portion, Story, When, hundredths, paid_for }
import ./units { Kg, Money }

type BySeason = [Int; 3]

pub const days: BySeason = [120, 125, 120]
pub const goat_prices: BySeason = [3_500_00, 3_000_00, 2_500_00]
const more_than_any_use = 1_000_000_000

data FoodBook {
  produced: BySeason = [0; 3],
  stocked: BySeason = [0; 3],  // or carried in
  bought: BySeason = [0; 3],
  received: BySeason = [0; 3],
  eaten: BySeason = [0; 3],
  other_uses: BySeason = [0; 3],
  put_by: BySeason = [0; 3],  // those that are seed or storage
  sales: BySeason = [0; 3],
  forgotten_uses: BySeason = [0; 3],
  forgotten_sales: BySeason = [0; 3],
  forgotten_harvests: BySeason = [0; 3],
}

pub data Imbalance { id: Text, worth: Int, is_tolerated: Bool }

pub data Entry { at: Int, purpose: Text, item: Text, amount: Int }

pub type Model {
  foods: [FoodBook; 3] = [FoodBook {}; 3],
  pub goats: BySeason = [0; 3],
  pub income: BySeason = [0; 3],
  pub spending: BySeason = [0; 3],
  pub food_spending: BySeason = [0; 3],
  pub harvest_income: BySeason = [0; 3],
  pub diet: [Energy; 3] = [Energy {}; 3],
  pub unmet_kcal: BySeason = [0; 3],
  pub entries: List<Entry> = [],  // each sum, and what a drought could take of each food
  pub missing: Set<Text> = Set(),
  pub imbalances: List<Imbalance> = [],
}

pub fn Model.new(story: Story) -> Model {
  var model = Model {}
  for (when, line) in story.all_lines() { model.enter(story, when, line) }
  for fare in Fare.all {
    model.balance_food(fare)
    model.eat(fare)
  }

  model.balance_goats(story)
  model.balance_cash(story)
  model.balance_diet(story.people)
  model
}

pub fn price_of(fare: Fare, at: Int) -> Int { fare.price + fare.price_step * at }

// A figure that's missing adds nothing, and is noted by its gap's id.
fn Model.known(edit self, figure: Int?, id: Str) -> Int {
  if figure is none { @missing.add(id) }
  figure else 0
}

fn grams_in(story: Story, portion: Portion) -> Int? {
  (try story.recall(portion.halves)) * (if portion.is_in_kg { 1_000 } else { portion.fare.grams })
    / 2
}

fn cost_of(story: Story, when: When, portion: Portion, cash: Few?) -> Int? {
  hundredths(paid_for(portion.halves, cash))
    else ((try grams_in(story, portion)) * price_of(portion.fare, Int(when)) / 1_000)
}

fn Model.weigh(edit self, story: Story, when: When, portion: Portion, event: Str) -> Int {
  @known(grams_in(story, portion), "food:{portion.fare.name}:missing_figure:{event}:{when.name}")
}

fn Model.count_cash(edit self, sum: Int?, when: When, item: Str, purpose: Str) -> Int {
  amount = @known(sum, "cash:{item}:missing_figure:{purpose}:{when.name}")
  @entries.push(Entry { at: Int(when), purpose, item, amount })
  amount
}

fn Model.enter(edit self, story: Story, when: When, line: stories.Line) {
  at = Int(when)
  match line {
    :own(portion, event, cash) => {
      (food, grams) = (Int(portion.fare), @weigh(story, when, portion, event.name))
      match event {
        :produced => @foods[food].produced[at] += grams
        :carried_in => @foods[food].stocked[at] += grams
        :eaten => @foods[food].eaten[at] += grams
        :sold | :stored | :seed | :given | :lost => {
          @foods[food].other_uses[at] += grams
          if event is :stored | :seed { @foods[food].put_by[at] += grams }
          if grams_in(story, portion) is none { @foods[food].forgotten_uses[at] += 1 }
        }
      }

      if grams_in(story, portion) is none {
        if event is :produced { @foods[food].forgotten_harvests[at] += 1 }
        if event is :sold { @foods[food].forgotten_sales[at] += 1 }
      }

      if event is :sold {
        purpose = if portion.fare is :milk { "produce_sale" } else { "crop_sale" }
        sum = @count_cash(cost_of(story, when, portion, cash), when, portion.fare.name, purpose)
        @foods[food].sales[at] += sum
        @income[at] += sum
      }
    }
    :bought(portion, is_stocked, cash) => {
      grams = @weigh(story, when, portion, if is_stocked { "stocked" } else { "bought_to_eat" })
      edit book = @foods[Int(portion.fare)]
      if is_stocked { book.stocked[at] += grams } else { book.bought[at] += grams }
      sum = @count_cash(
        cost_of(story, when, portion, cash),
        when,
        portion.fare.name,
        "food_purchase",
      )
      @food_spending[at] += sum
      @spending[at] += sum
    }
    :received(portion, is_stocked) => {
      grams = @weigh(story, when, portion, if is_stocked { "stocked" } else { "received_to_eat" })
      edit book = @foods[Int(portion.fare)]
      if is_stocked { book.stocked[at] += grams } else { book.received[at] += grams }
    }
    :goats(event, said, cash) => {
      heads = @known(story.recall(said), "herd:goat:missing_figure:{event.name}:{when.name}")
      @goats[at] += if event is :born | :bought | :received { heads } else { -heads }
      sum = hundredths(paid_for(said, cash))
        else story.recall(said).map(count => count * goat_prices[at])
      if event is :sold { @income[at] += @count_cash(sum, when, "goat", "animal_sale") }
      if event is :bought {
        @spending[at] += @count_cash(sum, when, "goat", "animal_purchase")
      }
    }
    :earned(kind, cash) =>
      @income[at] += @count_cash(hundredths(story.recall(cash)), when, kind.name, "earning")
    :spent(kind, cash) =>
      @spending[at] += @count_cash(hundredths(story.recall(cash)), when, kind.name, "expense")
  }
}

// `describe` takes the start of a gap's id, and its size.
fn Model.balance(edit self, subject: Str, changes: [Int], describe: fn(Str, Int) -> Imbalance) {
  balances = When.all.map(when => (changes[..Int(when) + 1].sum(), when))
  (lowest, when) = balances.min_by(left => left.0) else panic("there are three seasons")
  if lowest < 0 {
    @imbalances.push(describe("{subject}:overdrawn:{when.name}", -lowest))
  }

  left = changes.sum() - min(lowest, 0)
  if left > 0 { @imbalances.push(describe("{subject}:unaccounted", left)) }
}

fn Model.balance_food(edit self, fare: Fare) {
  book = @foods[Int(fare)]
  changes = List.filled_by(
    3,
    at => book.produced[at] + book.stocked[at] - book.eaten[at] - book.other_uses[at],
  )
  @balance("food:{fare.name}", changes, (id, grams) => Imbalance {
    id: "{id}:{Kg.units(grams)}",
    worth: grams * price_of(fare, 1) / 1_000,
    is_tolerated: grams * 20 <= book.produced.sum() + book.stocked.sum(),
  })
}

fn Model.balance_goats(edit self, story: Story) {
  var changes = copy @goats
  changes[0] += @known(story.recall(story.goats_at_start), "herd:goat:missing_figure:at_start")
  changes[2] -= @known(story.recall(story.goats_at_end), "herd:goat:missing_figure:at_end")
  @balance("herd:goat", changes, (id, heads) => {
    Imbalance { id: "{id}:{heads}", worth: heads * goat_prices[1], is_tolerated: false }
  })
}

fn Model.balance_cash(edit self, story: Story) {
  at_start =
    @known(hundredths(story.recall(story.cash_at_start)), "cash:missing_figure:cash_at_start")
  supply = @spending.sum().clamp(@income.sum(), @income.sum() + at_start)
  var changes = List.filled_by(3, at => @income[at] - @spending[at])
  changes[0] += at_start
  changes[2] -= @known(
    hundredths(story.recall(story.cash_at_end)),
    "cash:missing_figure:cash_at_end",
  )
  @balance("cash", changes, (id, sum) => {
    Imbalance { id: "{id}:{Money.units(sum)}", worth: sum, is_tolerated: sum * 20 <= supply }
  })
}

fn Model.balance_diet(edit self, people: Int) {
  for at, when in When.all {
    Energy { harvest, animals, stocks, bought, received } = @diet[at]
    need = people * 2_000 * days[at]
    unmet = need - (harvest + animals + stocks + bought + received)
    @unmet_kcal[at] = unmet
    if unmet == 0 { continue }
    problem = if unmet > 0 { "too_little" } else { "too_much" }
    @imbalances.push(Imbalance {
      id: "diet:{problem}:{when.name}:{unmet.abs()}",
      worth: unmet.abs() * price_of(:maize, 1) / Fare.maize.kcal_per_kg,
      is_tolerated: unmet.abs() * 20 <= need,
    })
  }
}

// Wherever the meals so far come to more than there was, this cuts the latest of them.
fn cut_to_fit(take meals: BySeason, available: [Int]) -> BySeason {
  for end in 1..=3 {
    for at in reverse 0..end {
      excess = meals[..end].sum() - available[..end].sum()
      meals[at] -= excess.clamp(0, meals[at])
    }
  }

  meals
}

fn Model.eat(edit self, fare: Fare) {
  book = @foods[Int(fare)]
  var acquired: BySeason = [0; 3], available: BySeason = [0; 3]
  for at in 0..3 {
    acquired[at] = book.bought[at] + book.received[at]
    available[at] = book.produced[at] + book.stocked[at] + acquired[at] - book.other_uses[at]
    if book.forgotten_uses[at..].sum() > 0 { acquired[at] = 0 }
  }

  // A season's uses can take all that has come in by then, but no food that's bought later.
  var on_hand: BySeason = [0; 3]
  for at in 0..3 { on_hand[at] = max(available[at], -on_hand.sum()) }
  acquired = cut_to_fit(acquired, on_hand)
  for at in 0..3 { available[at] -= acquired[at] }
  from_store =
    cut_to_fit(if book.forgotten_uses.sum() > 0 { [0; 3] } else { book.eaten }, available)

  var stocks = 0, harvest = 0, unweighed = 0
  for at, edit eaten in @diet {
    stocks += book.stocked[at]
    harvest += book.produced[at]
    unweighed += book.forgotten_harvests[at] * more_than_any_use
    has_produce = harvest + unweighed > 0

    taken = from_store[at] + book.other_uses[at] - take_from(edit stocks, book.put_by[at])
    var kept_back = take_from(edit stocks, book.put_by[at + 1..].sum())
    spare = take_from(edit stocks, taken)
    var own = take_from(edit harvest, taken - spare)
    if from_store[at] == 0 { own += take_from(edit unweighed, taken - spare - own) }
    _ = take_from(edit kept_back, taken - spare - own)
    stocks += kept_back

    bought = min(book.bought[at], acquired[at])
    eaten.bought += kcal_in(fare, bought)
    received = kcal_in(fare, acquired[at] - bought)
    eaten.received += received
    own_kcal = share(kcal_in(fare, from_store[at]), own, taken)
    eaten.stocks += kcal_in(fare, from_store[at]) - own_kcal
    own_sales = if book.forgotten_sales[at] > 0 and has_produce {
      book.sales[at]
    } else {
      share(book.sales[at], own, taken)
    }

    @entries.push(Entry { at, purpose: "own_meals", item: fare.name, amount: own_kcal })
    @entries.push(Entry { at, purpose: "own_sales", item: fare.name, amount: own_sales })
    @entries.push(Entry { at, purpose: "received_meals", item: fare.name, amount: received })
    if fare is :milk {
      eaten.animals += own_kcal
    } else {
      eaten.harvest += own_kcal
      @harvest_income[at] += own_sales
    }
  }
}

fn take_from(edit pile: Int, wanted: Int) -> Int {
  got = min(pile, wanted)
  pile -= got
  got
}

fn kcal_in(fare: Fare, grams: Int) -> Int { grams * fare.kcal_per_kg / 1_000 }

fn share(total: Int, part: Int, whole: Int) -> Int {
  if whole == 0 { return 0 }
  total.mul_div(part, whole, :half_even) else panic("the part is at most the whole")
}
