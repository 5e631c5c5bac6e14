import ./samples { retold, valley }

fn Interview.asked(self) -> Finding {
  :follow_up(finding) = @next(valley()) else panic("there's no follow-up")
  finding
}

test "gaps are asked about from the largest down, after any missing figure" {
  var visit = Interview { interviewer_id: "ian", answers: retold(`"amount": 8,`, `"amount": 10,`) }
  visit.answers.animals = retold(`"at_end": 7`, `"at_end": 4`).animals
  visit.answers.purchases = retold("3500", "null").purchases
  for id in [
    "cash:school:missing_figure:expense:dry",
    "herd:goat:unaccounted:3",         // worth 9,000
    "food:maize:unaccounted:200.000",  // worth 6,000
    "cash:unaccounted:3500.00",
  ] {
    expect visit.asked().id == id
    visit.record(valley(), id, :unexplained)
  }

  expect visit.next(valley()) is :nothing
  expect visit.findings(valley()).count(finding => finding.status is :unexplained) == 4
}

test "a gap is asked about again only if it changes" {
  var visit = Interview { interviewer_id: "ian", answers: retold(`"at_end": 7`, `"at_end": 6`) }
  first = visit.asked().id
  visit.record(valley(), first, :unexplained)
  visit.revise(valley(), said => said.purchases = retold("school", "health").purchases)
  expect visit.next(valley()) is :nothing

  visit.revise(valley(), said => said.animals = retold(`"at_end": 7`, `"at_end": 5`).animals)
  expect visit.asked().id == "herd:goat:unaccounted:2"
  expect visit.record(valley(), first, :unexplained) fails error.Error { status: 409, .. }
}

test "a herd that doesn't balance can't be confirmed" {
  var visit = Interview { interviewer_id: "ian", answers: retold(`"at_end": 7`, `"at_end": 6`) }
  id = visit.asked().id
  expect visit.record(valley(), id, :confirmed) fails error.Error { status: 400, .. }
}

test "a new gap is asked about, even if it's the size of one that was resolved" {
  var visit = Interview { interviewer_id: "ian", answers: retold(`"at_end": 7`, `"at_end": 6`) }
  visit.record(valley(), visit.asked().id, :unexplained)
  visit.revise(valley(), said => said.animals = retold("goat", "goat").animals)
  expect visit.findings(valley()).is_empty()

  // The household remembers another birth.
  visit.revise(valley(), said => said.animals = retold(`"heads": 3`, `"heads": 4`).animals)
  expect visit.next(valley()) is :follow_up(Finding { id: "herd:goat:unaccounted:1", .. })
}
