import ./samples { interview_of }
import ./samples/plateau { family, retold }

fn Interview.asked(self) -> Finding {
  :follow_up(finding) = @next(plateau.survey()) else panic("there's no follow-up")
  finding
}

test "gaps are asked about from the largest down, after any missing figure" {
  var visit = interview_of(retold("crops.food.produced.amount", "10"))
  visit.answers.animals = retold("animals.herds.goat.at_end", "4").animals
  visit.answers.purchases = retold("purchases.expenses.school.cash", "null").purchases
  for id in [
    "cash:school:missing_figure:expense:dry",
    "herd:goat:unaccounted:3",         // worth 9,000
    "food:maize:unaccounted:200.000",  // worth 6,000
    "cash:unaccounted:3500.00",
  ] {
    expect visit.asked().id == id
    visit.record(plateau.survey(), id, :unexplained)
  }

  expect visit.next(plateau.survey()) is :nothing
  expect visit.findings(plateau.survey()).count(finding => finding.status is :unexplained) == 4
}

test "a gap is asked about again only if it changes" {
  var visit = interview_of(retold("animals.herds.goat.at_end", "6"))
  first = visit.asked().id
  visit.record(plateau.survey(), first, :unexplained)
  visit.revise(
    plateau.survey(),
    said => said.purchases = retold("purchases.expenses.school.kind", `"health"`).purchases,
  )
  expect visit.next(plateau.survey()) is :nothing

  visit.revise(
    plateau.survey(),
    said => said.animals = retold("animals.herds.goat.at_end", "5").animals,
  )
  expect visit.asked().id == "herd:goat:unaccounted:2"
  expect visit.record(plateau.survey(), first, :unexplained) fails error.Error { status: 409, .. }
}

test "a herd that doesn't balance can't be confirmed" {
  var visit = interview_of(retold("animals.herds.goat.at_end", "6"))
  id = visit.asked().id
  expect visit.record(plateau.survey(), id, :confirmed) fails error.Error { status: 400, .. }
}

test "a new gap is asked about, even if it's the size of one that was resolved" {
  var visit = interview_of(retold("animals.herds.goat.at_end", "6"))
  visit.record(plateau.survey(), visit.asked().id, :unexplained)
  visit.revise(plateau.survey(), said => said.animals = family().animals)
  expect visit.findings(plateau.survey()).is_empty()

  // The household remembers another birth.
  visit.revise(
    plateau.survey(),
    said => said.animals = retold("animals.herds.goat.changes.born.heads", "4").animals,
  )
  expect visit.next(plateau.survey()) is :follow_up(Finding { id: "herd:goat:unaccounted:1", .. })
}
