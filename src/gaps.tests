import ./answers
import ./samples { edited }
import ./samples/plateau { family, family_json, retold }
import ./stories { Story }

fn gaps_about(about: Subject, said: answers.Answers) -> List<Gap> {
  find(plateau.survey(), year.reconstruct(plateau.survey(), said), people: 4)
    .filter(gap => gap.about == about)
}

test "a year that adds up has no gaps" {
  expect gaps_about(each(Subject.food, :herd, :cash, :diet), family()) == []
}

test "missing grain is asked about in the household's own measures" {
  [gap] = gaps_about(:food, retold("crops.food.produced.amount", "10.5")) else panic("not one gap")
  expect gap.problem == :unaccounted and gap.size == :kg(250) and not gap.is_tolerated
  expect gap.question.starts_with("What happened to the other 250 kg (2.5 × bag) of maize?")
  expect gap.worth == 7_500_00
}

test "grain that's used twice is found in the season that it runs out" {
  [gap] = gaps_about(:food, retold("crops.food.produced.amount", "7.5")) else panic("not one gap")
  expect gap.problem == :overdrawn and gap.size == :kg(50) and gap.season == "dry"
  expect gap.question.contains("50 kg (4 × tin) more maize")
}

test "a small gap in a food is tolerated, but is still listed" {
  (bags, is_tolerated) = each(("8.42", true), ("8.43", false))
  found = gaps_about(:food, retold("crops.food.produced.amount", bags))
  expect found.map(gap => gap.is_tolerated) == [is_tolerated]
}

test "one animal in thousands is a gap" {
  (at_end, problem) = each(("6000", Problem.unaccounted), ("6002", Problem.overdrawn))
  thousands = edited(family_json, "animals.herds.goat.at_start", "6000")
  said = samples.said(edited(thousands, "animals.herds.goat.at_end", at_end))
  [gap] = gaps_about(:herd, said) else panic("not one gap")
  expect gap.problem == problem and gap.size == :heads(1) and not gap.is_tolerated
  expect gap.worth == 3_000_00
}

test "a forgotten count is a gap, and isn't worked out from the others" {
  found = gaps_about(:herd, retold("animals.herds.goat.changes.born.heads", "null"))
  expect found.map(gap => (gap.problem, gap.size))
    == [(:missing_figure, none), (:overdrawn, some(:heads(3)))]
  expect found[0].question == "In the goat herd, how many were born in the harvest season?"
}

test "a forgotten weight is a gap, and isn't worked out from the others" {
  found = gaps_about(:food, retold("crops.food.seed.amount", "null"))
  expect found.map(gap => (gap.problem, gap.size))
    == [(:missing_figure, none), (:unaccounted, some(:kg(25)))]
  expect found[0].question == "How much maize did you keep for seed in the harvest season?"
}

test "cash that's overspent is found in the season that it runs out" {
  found = gaps_about(
    :cash,
    retold(
      "purchases",
      `
        {"food": [{"food": "maize", "season": "lean", "amount": 16, "measure": "tin"}],
        "expenses": [{"season": "harvest", "kind": "school", "cash": 4500.01}], "cash_at_end": 0}
        `,
    ),
  )
  expect found.map(gap => (gap.problem, gap.size)) == [(:overdrawn, some(:cash(0.01)))]
  expect found[0].season == "harvest" and found[0].is_tolerated
}

test "cash that goes nowhere isn't taken to be saved" {
  [gap] =
    gaps_about(:cash, retold("purchases.expenses.school.cash", "1500")) else panic("not one gap")
  expect gap.size == :cash(2_000) and gap.worth == 2_000_00 and not gap.is_tolerated
  expect gap.question.starts_with("What happened to the other 2000.00 KES?")
}

test "more savings that are never spent change no gap in any household's cash" (
  story: Story,
  idle: answers.Cash,
) {
  told = year.reconstruct(plateau.survey(), story.answers()).payments
  spent = cash.known(told, payment => not payment.purpose.comes_in)
  expect cash_gaps(plateau.survey(), with_savings(told, spent + idle))
    == cash_gaps(plateau.survey(), with_savings(told, spent))
}

// The same year, with this much more cash both when it began and when it ended.
fn with_savings(payments: [Payment], savings: Money) -> List<Payment> {
  payments + [
    Payment { season: 0, purpose: :cash_at_start, item: "", sum: :remembered(savings) },
    Payment { season: 2, purpose: :cash_at_end, item: "", sum: :remembered(savings) },
  ]
}

test "a forgotten wage is a gap" {
  expect gaps_about(:cash, retold("work.earnings.farm_work.cash", "null"))[0].question
    == "How much cash came from farm work in the dry season?"
}

test "the limits on confirming a diet are exact to the kcal" {
  (eaten, is_confirmable) = each((250, false), (251, true), (2_002, true), (2_003, false))
  expect diet_gap(plateau.survey(), 0, eaten, need: 1_001).is_confirmable == is_confirmable
}

test "a season's food is compared with what the people need" {
  (tins, problem, percent) =
    each(("8", Problem.too_little, "58%"), ("24", Problem.too_much, "141%"))
  [gap] = gaps_about(:diet, retold("purchases.food.maize.amount", tins)) else panic("not one gap")
  expect gap.problem == problem and gap.season == "lean" and gap.size == :kcal(400_000)
  expect gap.worth == 3_000_00 and gap.question.contains(percent)
}
