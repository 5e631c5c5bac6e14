import error
import ./samples { edited }
import ./samples/plateau

// Returns the field that's refused once `value` is put at `path` in the sample survey.
fn refused_field(path: Str, value: Str) -> Text? {
  changed = json.decode<Survey>(edited(plateau.survey_json, path, value)) catch e { return e.path }
  changed.validate() catch e { return error.field_of(e) }
  none
}

test "the sample survey is valid, in a leap year too" {
  plateau.survey().validate()
  expect refused_field("seasons.dry.days", "126") is none
}

test "the seasons make up one year" {
  expect refused_field("seasons.dry.days", each("124", "127")) == "seasons"
}

test "no name is used twice, even in another case" {
  expect refused_field("seasons.dry.name", `"lean"`) == "seasons"
  expect refused_field("foods.beans.name", `"Maize "`) == "foods"
  measures = each(`{"kg": 100, "tin": 12.5}`, `{"TIN": 100, "tin": 12.5}`)
  expect refused_field("foods.maize.kg_per_measure", measures) == "foods[0].kg_per_measure"
}

test "everything has a price in every season" {
  expect refused_field("foods.beans.price_per_kg", "[50, 60]") == "foods[1].price_per_kg"
  expect refused_field("foods.beans.price_per_kg", "[50, 0, 70]") == "foods[1].price_per_kg[1]"
  expect refused_field("animals.goat.price_per_head", "[3500, 3000, 2500, 1]")
    == "animals[0].price_per_head"
}

test "the staple is a food that people could live on" {
  expect refused_field("staple", `"rice"`) == "staple"
  expect refused_field("foods.maize.kcal_per_kg", "499") == "staple"
}
