import error
import ./samples/plateau

// Returns the field that's refused once `from` is replaced by `to` in the sample survey.
fn refused_field(from: Str, to: Str) -> Text? {
  changed = json.decode<Survey>(plateau.survey_json.replace(from, to)) catch e { return e.path }
  changed.validate() catch e { return error.field_of(e) }
  none
}

test "the sample survey is valid, in a leap year too" {
  plateau.survey().validate()
  expect refused_field("125", "126") is none
}

test "the seasons make up one year" { expect refused_field("125", each("124", "127")) == "seasons" }

test "no name is used twice, even in another case" {
  expect refused_field(`"dry"`, `"lean"`) == "seasons"
  expect refused_field(`"beans"`, `"Maize "`) == "foods"
  expect refused_field(`"bag"`, each(`"kg"`, `"TIN"`)) == "foods[0].kg_per_measure"
}

test "everything has a price in every season" {
  expect refused_field("[50, 60, 70]", "[50, 60]") == "foods[1].price_per_kg"
  expect refused_field("[50, 60, 70]", "[50, 0, 70]") == "foods[1].price_per_kg[1]"
  expect refused_field("2500]", "2500, 1]") == "animals[0].price_per_head"
}

test "the staple is a food that people could live on" {
  expect refused_field(`"staple": "maize"`, `"staple": "rice"`) == "staple"
  expect refused_field("4000", "499") == "staple"
}
