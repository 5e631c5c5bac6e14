// A drought as an analyst describes it: a shock for the results, or a scenario for an outlook.
import json { Json }
import server/http
import ./answers { EarningKind, ExpenseKind }
import ./herd { Heads }
import ./input { invalid }
import ./survey { Survey }

pub type Percent = Int where 0 <= it <= 100
pub type PriceRise = Int where 0 <= it <= 1_000  // in percent

// Every crop is cut by the same share, and every food is dearer by the same share.
pub data Shock { harvest_loss: Percent = 0, price_rise: PriceRise = 0 }
pub Shock is Json
pub Shock is http.Query

// What isn't named is untouched.
pub data Scenario {
  yield_loss: Map<Text, Percent> = Map(),         // by food
  received_loss: Map<Text, Percent> = Map(),      // by food
  price_rise: Map<Text, PriceRise> = Map(),       // by food
  earnings_loss: Map<Text, Percent> = Map(),      // by kind
  animal_price_fall: Map<Text, Percent> = Map(),  // by animal
  spending_cut: Map<Text, Percent> = Map(),       // by kind: the most that it would give up
  sell_down_to: Map<Text, Heads> = Map(),         // by animal: how many it would keep
}

pub Scenario is Json

// Whether no loss, rise or fall is greater than in `worse`, where the household does as much to
// cope.
pub spec fn Scenario.is_within(self, worse: Scenario) -> Bool {
  @spending_cut == worse.spending_cut and @sell_down_to == worse.sell_down_to and every name: Text {
    (@yield_loss.get(name) else 0) <= (worse.yield_loss.get(name) else 0)
      and (@received_loss.get(name) else 0) <= (worse.received_loss.get(name) else 0)
      and (@price_rise.get(name) else 0) <= (worse.price_rise.get(name) else 0)
      and (@earnings_loss.get(name) else 0) <= (worse.earnings_loss.get(name) else 0)
      and (@animal_price_fall.get(name) else 0) <= (worse.animal_price_fall.get(name) else 0)
  }
}

// Whether there's no drought, whatever the household would do to cope.
pub spec fn Scenario.is_calm(self) -> Bool {
  every name: Text {
    (@yield_loss.get(name) else 0) == 0
      and (@received_loss.get(name) else 0) == 0
      and (@price_rise.get(name) else 0) == 0
      and (@earnings_loss.get(name) else 0) == 0
      and (@animal_price_fall.get(name) else 0) == 0
  }
}

// Fails with a 400 at the first unknown name, which would otherwise be no shock.
pub fn Scenario.validate(self, local: Survey) {
  check_names("yield_loss", @yield_loss.keys(), name => local.food(name) is not none)
  check_names("received_loss", @received_loss.keys(), name => local.food(name) is not none)
  check_names("price_rise", @price_rise.keys(), name => local.food(name) is not none)
  check_names(
    "earnings_loss",
    @earnings_loss.keys(),
    name => EarningKind.from_name(name) is not none,
  )
  check_names(
    "animal_price_fall",
    @animal_price_fall.keys(),
    name => local.animal(name) is not none,
  )
  check_names("spending_cut", @spending_cut.keys(), name => ExpenseKind.from_name(name) is not none)
  check_names("sell_down_to", @sell_down_to.keys(), name => local.animal(name) is not none)
}

fn check_names(field: Str, names: [Text], is_known: fn(Str) -> Bool) {
  if names.first_where(name => not is_known(name)) is some(unknown) {
    fail invalid("{field}.{unknown}", "isn't a name that this field takes")
  }
}
