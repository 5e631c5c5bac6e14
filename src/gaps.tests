import ./answers
import ./samples/plateau { retold }
import ./stories { Story }

// The gaps about one subject, once `from` is replaced by `to` in the sample household's answers.
fn gaps_after(about: Subject, from: Str, to: Str) -> List<Gap> {
  find(plateau.survey(), year.reconstruct(plateau.survey(), retold(from, to)), people: 4)
    .filter(gap => gap.about == about)
}

test "a year that adds up has no gaps" {
  expect gaps_after(each(Subject.food, :herd, :cash, :diet), "maize", "maize") == []
}

test "missing grain is asked about in the household's own measures" {
  [gap] = gaps_after(:food, `"amount": 8,`, `"amount": 10.5,`) else panic("not one gap")
  expect gap.problem == :unaccounted and gap.size == :kg(250) and not gap.is_tolerated
  expect gap.question.starts_with("What happened to the other 250 kg (2.5 × bag) of maize?")
  expect gap.worth == 7_500_00
}

test "grain that's used twice is found in the season that it runs out" {
  [gap] = gaps_after(:food, `"amount": 8,`, `"amount": 7.5,`) else panic("not one gap")
  expect gap.problem == :overdrawn and gap.size == :kg(50) and gap.season == "dry"
  expect gap.question.contains("50 kg (4 × tin) more maize")
}

test "a small gap in a food is tolerated, but is still listed" {
  (bags, is_tolerated) = each(("8.42", true), ("8.43", false))
  found = gaps_after(:food, `"amount": 8,`, "\"amount\": {bags},")
  expect found.map(gap => gap.is_tolerated) == [is_tolerated]
}

test "one animal in thousands is a gap" {
  (counts, problem) = each(
    (`"at_start": 6000, "at_end": 6000`, Problem.unaccounted),
    (`"at_start": 6000, "at_end": 6002`, Problem.overdrawn),
  )
  [gap] = gaps_after(:herd, `"at_start": 6, "at_end": 7`, counts) else panic("not one gap")
  expect gap.problem == problem and gap.size == :heads(1) and not gap.is_tolerated
  expect gap.worth == 3_000_00
}

test "a forgotten count is a gap, and isn't worked out from the others" {
  found = gaps_after(:herd, `"heads": 3`, `"heads": null`)
  expect found.map(gap => (gap.problem, gap.size))
    == [(:missing_figure, none), (:overdrawn, some(:heads(3)))]
  expect found[0].question == "In the goat herd, how many were born in the harvest season?"
}

test "a forgotten weight is a gap, and isn't worked out from the others" {
  found = gaps_after(:food, `"seed", "amount": 2`, `"seed", "amount": null`)
  expect found.map(gap => (gap.problem, gap.size))
    == [(:missing_figure, none), (:unaccounted, some(:kg(25)))]
  expect found[0].question == "How much maize did you keep for seed in the harvest season?"
}

test "cash that's overspent is found in the season that it runs out" {
  found = gaps_after(
    :cash,
    `"dry", "kind": "school", "cash": 3500}], "cash_at_end": 1000`,
    `"harvest", "kind": "school", "cash": 4500.01}], "cash_at_end": 0`,
  )
  expect found.map(gap => (gap.problem, gap.size)) == [(:overdrawn, some(:cash(0.01)))]
  expect found[0].season == "harvest" and found[0].is_tolerated
}

test "cash that goes nowhere isn't taken to be saved" {
  [gap] = gaps_after(:cash, "3500", "1500") else panic("not one gap")
  expect gap.size == :cash(2_000) and gap.worth == 2_000_00 and not gap.is_tolerated
  expect gap.question.starts_with("What happened to the other 2000.00 KES?")
}

test "more savings that are never spent change no gap in any household's cash" (
  story: Story,
  idle: answers.Cash,
) {
  told = year.reconstruct(plateau.survey(), story.answers()).payments
  spent = cash.known(told, payment => not payment.purpose.comes_in)
  expect cash_gaps(plateau.survey(), with_savings(told, spent + idle))
    == cash_gaps(plateau.survey(), with_savings(told, spent))
}

// The same year, with this much more cash both when it began and when it ended.
fn with_savings(payments: [Payment], savings: Money) -> List<Payment> {
  payments + [
    Payment { season: 0, purpose: :cash_at_start, item: "", sum: :remembered(savings) },
    Payment { season: 2, purpose: :cash_at_end, item: "", sum: :remembered(savings) },
  ]
}

test "a forgotten wage is a gap" {
  expect gaps_after(:cash, "3000", "null")[0].question
    == "How much cash came from farm work in the dry season?"
}

test "the limits on confirming a diet are exact to the kcal" {
  (eaten, is_confirmable) = each((250, false), (251, true), (2_002, true), (2_003, false))
  expect diet_gap(plateau.survey(), 0, eaten, need: 1_001).is_confirmable == is_confirmable
}

test "a season's food is compared with what the people need" {
  (tins, problem, percent) =
    each(("8", Problem.too_little, "58%"), ("24", Problem.too_much, "141%"))
  [gap] = gaps_after(:diet, `"amount": 16`, "\"amount\": {tins}") else panic("not one gap")
  expect gap.problem == problem and gap.season == "lean" and gap.size == :kcal(400_000)
  expect gap.worth == 3_000_00 and gap.question.contains(percent)
}
