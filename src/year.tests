import error
import json
import ./samples { edited, said }
import ./samples/plateau

// The year of a household with one line of food, which has these fields.
fn with_line(section: Str, fields: Str) -> Year {
  reconstruct(plateau.survey(), said("\{\"{section}\": \{\"food\": [\{{fields}\}]\}\}"))
}

fn with_maize_sale(fields: Str) -> Year {
  with_line("crops", `"food": "maize", "season": "dry", "event": "sold", ` + fields)
}

fn refused_field(convert: fn() -> Year fails error.Error) -> Text? {
  _ = convert() catch e { return error.field_of(e) }
  none
}

test "a measure weighs what it does for that food" {
  (food, measure, kg) = each(
    ("maize", "tin", units.Kg(31.25)),
    ("beans", "tin", units.Kg(37.5)),
    ("beans", "kg", units.Kg(2.5)),
  )
  names = "\"food\": \"{food}\", \"measure\": \"{measure}\""
  flows = with_line("work", names + `, "season": "lean", "amount": 2.5`).foods[0].flows
  expect flows == [Flow { season: 2, event: :received_to_eat, kg }]
}

test "a sale brings in what's remembered, or else the season's price" {
  expect with_maize_sale(`"amount": 2, "measure": "bag", "cash": 5000`).payments[0].sum
    == :remembered(5_000)
  expect with_maize_sale(`"amount": 2, "measure": "bag"`).payments[0].sum == :at_local_price(6_000)
  expect with_maize_sale(`"amount": null`).payments[0].sum == :unknown
}

test "a quantity isn't guessed from the cash that it brought in" {
  expect with_maize_sale(`"cash": 5000`).foods[0].flows[0].kg is none
}

test "a purchase that's stocked is paid for, but isn't yet eaten" {
  stocked = with_line(
    "purchases",
    `"food": "maize", "season": "harvest", "amount": 1, "measure": "bag", "stocked": true`,
  )
  expect stocked.foods[0].flows == [Flow { season: 0, event: :stocked, kg: 100 }]
  expect stocked.payments[0].sum == :at_local_price(2_000)
}

test "a line that doesn't fit the survey is refused by its field" {
  (fields, field) = each(
    (`"food": "rice", "season": "dry", "event": "sold"`, "food"),
    (`"food": "milk", "season": "dry", "event": "sold"`, "food"),
    (`"food": "maize", "season": "wet", "event": "sold"`, "season"),
    (`"food": "maize", "season": "dry", "event": "sold", "amount": 1`, "measure"),
    (`"food": "beans", "season": "dry", "event": "sold", "amount": 1, "measure": "bag"`, "measure"),
    (`"food": "maize", "season": "dry", "event": "sold", "measure": "Mrs Otieno's tin"`, "measure"),
    (`"food": "maize", "season": "dry", "event": "eaten", "cash": 1`, "cash"),
  )
  expect refused_field(() => with_line("crops", fields)) == "food[0].{field}"
}

test "cash for a sale of nothing is refused" {
  expect refused_field(() => with_maize_sale(`"amount": 0, "measure": "kg", "cash": 900`))
    == "food[0].cash"
}

fn with_herds(herds: Str) -> Year {
  reconstruct(plateau.survey(), said(`{"animals": {"herds": [` + herds + `]}}`))
}

test "only the animals that are sold or bought change the cash" {
  payments = with_herds(`
    {"animal": "goat", "changes": [
      {"season": "lean", "event": "sold", "heads": 2},
      {"season": "dry", "event": "died", "heads": 1},
      {"season": "harvest", "event": "bought", "heads": 1, "cash": 4000}
    ]}
    `).payments
  expect payments == [
    Payment { season: 2, purpose: :animal_sale, item: "goat", sum: :at_local_price(5_000) },
    Payment { season: 0, purpose: :animal_purchase, item: "goat", sum: :remembered(4_000) },
  ]
}

test "each herd is of a different one of the survey's animals" {
  expect refused_field(() => with_herds(`{"animal": "camel"}`)) == "herds[0].animal"
  expect refused_field(() => with_herds(`{"animal": "goat"}, {"animal": "goat"}`))
    == "herds[1].animal"
}

test "savings that aren't given are unknown, and not zero" {
  year = reconstruct(plateau.survey(), said(`{"work": {"cash_at_start": 0}, "purchases": {}}`))
  expect year.payments == [
    Payment { season: 0, purpose: :cash_at_start, item: "", sum: :remembered(0) },
    Payment { season: 2, purpose: :cash_at_end, item: "", sum: :unknown },
  ]
}

test "an answer that fitted still fits once a correction rounds it to nothing" {
  corrected =
    json.decode<Survey>(edited(plateau.survey_json, "foods.maize.kg_per_measure.tin", "0.001"))
  year = reconstruct(corrected, said(`
    {"crops": {"food": [
      {"food": "maize", "season": "dry", "event": "sold", "amount": 0.1, "measure": "tin", "cash": 5}
    ]}}
    `))
  expect year.payments[0].sum == :remembered(5)
}
