import ./samples/readme_valley

// A household whose figures are all zero but one, which is the same in each period.
fn household_with(field: Str, figure: Str) -> HouseholdOutlook {
  zeros = json.encode(Totals(readme_valley.survey()))
  zero = json.parse(zeros).at("year").at(field).json()
  own = json.decode<Outlook>(zeros.replace("\"{field}\":{zero}", "\"{field}\":{figure}"))
  HouseholdOutlook { id: "a", verdict: :adds_up, people: 1, outlook: own, allowances: [0, 0] }
}

test "each total is exact up to the largest that can be given, and then refused" {
  kcal = ("9223372036854775806", "1", "9223372036854775807")
  kg = ("9223372036854775.806", "0.001", "9223372036854775.807")
  money = ("92233720368547758.06", "0.01", "92233720368547758.07")
  (field, (nearly, least, largest)) = each(
    ("food_short_before_kcal", kcal),
    ("food_short_kcal", kcal),
    ("staple_kg", kg),
    ("staple_cost", money),
    ("income_lost", money),
    ("extra_food_cost", money),
    ("cash_needed", money),
    ("from_spending", money),
    ("from_savings", money),
    ("from_animals", money),
    ("deficit", money),
  )

  var totals = Totals(readme_valley.survey())
  totals.add(household_with(field, nearly))
  totals.add(household_with(field, least))
  expect json.encode(totals).count("\"{field}\":{largest},") == 3
  expect totals.add(household_with(field, least)) fails error.Error { status: 409, .. }
}
