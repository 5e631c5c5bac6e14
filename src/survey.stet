// What a supervisor enters for one place and one year: its seasons, foods, measures and prices.
//
// The upper limits here and on an interview's answers are far above any household's figures. They
// keep each household's totals within an Int.
import error
import json { Json }
import unicode
import ./input { invalid }
import ./units { Kg, Money, Name }

type Title = Text
  where not it.is_blank() and it.char_count() <= 200, "must have 1 to 200 characters"

type DailyKcal = Int where 1_000 <= it <= 5_000
type Tolerance = Int where 0 <= it <= 25
type Days = Int where 1 <= it <= 366
type KcalPerKg = Int where 0 <= it <= 9_500
type MeasureWeight = Kg where 0 < it <= 1_000
type FoodPrice = Money where 0 < it <= 1_000_000
type AnimalPrice = Money where 0 < it <= 1_000_000_000

type Seasons = List<Season> where 1 <= it.size <= 12
type Foods = List<Food> where it.size <= 200
type Animals = List<Animal> where it.size <= 20
type Measures = Map<Name, MeasureWeight> where it.size <= 20

pub data Season { name: Name, days: Days }

// Each food has its own measures, since a tin of beans weighs more than a tin of groundnuts.
pub data Food {
  name: Name,
  kcal_per_kg: KcalPerKg,
  from_animals: Bool = false,
  kg_per_measure: Measures = Map(),
  price_per_kg: List<FoodPrice>,  // one for each season
}

pub data Animal { name: Name, price_per_head: List<AnimalPrice> }

pub data Survey {
  title: Title,
  currency: Name,
  kcal_per_person_day: DailyKcal = 2_100,
  tolerance_percent: Tolerance = 5,  // A gap within this is shown, but isn't asked about.
  staple: Name,                      // the food that a hungry household would buy
  seasons: Seasons,                  // in order
  foods: Foods,
  animals: Animals = [],
}

pub Survey is Json

// Every food has this measure, without the supervisor entering it.
const kilogram = "kg"

// A shortfall is given as a weight of the staple, which is absurd for a food with little energy.
const least_staple_kcal = 500

pub fn Survey.season_names(self) -> List<Name> { @seasons.map(season => season.name) }

// Whether a gap is too small a part of the whole to be worth asking about.
pub fn Survey.tolerates(self, gap: Int, whole: Int) -> Bool {
  i128(gap) * 100 <= i128(whole) * @tolerance_percent
}

pub fn Survey.food(self, name: Str) -> read Food? {
  claim if result is some(found) {
    found.name == name
  } else {
    @foods.all(food => food.name != name)
  }

  @foods.first_where(food => food.name == name)
}

pub fn Survey.staple_food(self) -> read Food {
  @food(@staple) else panic("a saved survey has its staple")
}

pub fn Survey.kcal_needed(self, people: Int, season: Size) -> Int {
  claim result == @exact_need(people, season)

  people * @kcal_per_person_day * @seasons[season].days
}

pub spec fn Survey.exact_need(self, people: Int, season: Int) -> Int {
  people * @kcal_per_person_day * (@seasons.get(season)?.days else 0)
}

pub fn Survey.animal(self, name: Str) -> read Animal? {
  claim if result is some(found) {
    found.name == name
  } else {
    @animals.all(animal => animal.name != name)
  }

  @animals.first_where(animal => animal.name == name)
}

// Fails with a 400 unless the parts of the survey agree with each other.
pub fn Survey.validate(self) {
  check_distinct("seasons", @season_names())
  check_distinct("foods", @foods.map(food => food.name))
  check_distinct("animals", @animals.map(animal => animal.name))
  if @seasons.sum(season => season.days) is not 365..=366 {
    fail invalid("seasons", "must add up to 365 or 366 days")
  }

  for at, food in @foods {
    check_distinct("foods[{at}].kg_per_measure", food.measures())
    @check_each_season("foods[{at}].price_per_kg", food.price_per_kg.size)
  }

  for at, animal in @animals {
    @check_each_season("animals[{at}].price_per_head", animal.price_per_head.size)
  }

  staple = @food(@staple) else fail invalid("staple", "must be one of the foods")
  if staple.kcal_per_kg < least_staple_kcal {
    fail invalid("staple", "must have at least 500 kcal per kg")
  }
}

// Fails with a 409 unless every answer that fits `earlier` means the same in this survey.
pub fn Survey.check_extends(self, earlier: Survey) {
  keeps_names = @currency == earlier.currency
    and @season_names() == earlier.season_names()
    and earlier.animals.all(was => @animal(was.name) is not none)
    and earlier.foods.all(was => @food(was.name) is some(food) and food.extends(was))
  if not keeps_names {
    fail error.conflict(
      "a survey with interviews has to keep its currency, seasons, foods, measures and animals",
      code: "in_use",
    )
  }
}

fn Food.extends(self, earlier: Food) -> Bool {
  @from_animals == earlier.from_animals and earlier.measures().all(name => @kg_in(name) is not none)
}

pub fn Food.measures(self) -> List<Name> { [kilogram] + @kg_per_measure.keys() }

pub fn Food.kg_in(self, measure: Str) -> Kg? {
  if measure == kilogram { Kg(1) } else { try @kg_per_measure.get(measure) }
}

// A weight as the household would know it, in the largest of its measures that it fills.
pub fn Food.describe(self, kg: Kg) -> Text {
  weight = "{kg.text().without_trailing_zeros()} kg"
  filled = @kg_per_measure.entry_list().filter(measure => measure.value <= kg)
  largest = filled.max_by(measure => measure.value) else return weight
  count = (F64(kg) / F64(largest.value)).to_fixed(1).without_trailing_zeros()
  "{weight} ({count} × {largest.key})"
}

pub fn Food.kcal_in(self, kg: Kg) -> Int {
  claim result == @kcal_in_grams(kg.units)

  (kg * @kcal_per_kg).to_int(:down)
}

pub spec fn Food.kcal_in_grams(self, grams: Int) -> Int { grams * @kcal_per_kg / 1_000 }

pub fn Food.cost(self, kg: Kg, season: Size) -> Money {
  @price_per_kg[season].mul(kg, :half_even) else panic("prices and weights are bounded")
}

// Names that differ only by case are refused too, since the same grain could be sold as "Maize"
// and eaten as "maize".
fn check_distinct(field: Str, names: [Name]) {
  if Set.of(names.map(name => unicode.name_key(name))).size < names.size {
    fail invalid(field, "has a name that is already in use")
  }
}

fn Survey.check_each_season(self, field: Str, price_count: Int) {
  if price_count != @seasons.size { fail invalid(field, "must have one price for each season") }
}
