// Reading and editing the tests' samples. Each file in samples/ has a survey, and its households.
import json
import ./answers { Answers }
import ./interview { Interview }
import ./survey { Survey }

pub fn entered(text: Str) -> Survey {
  json.decode_strict<Survey>(text) catch e { panic("{e}") }
}

pub fn said(text: Str) -> Answers {
  json.decode_strict<Answers>(text) catch e { panic("{e}") }
}

pub fn interview_of(take told: Answers) -> Interview {
  Interview { interviewer_id: "ian", answers: told }
}

// A sample's JSON, with the JSON `value` put at a path such as "expenses.school.cash". A step into
// a list names its item by one or more of that item's words, as in "food.dry eaten.amount".
pub fn edited(sample: Str, path: Str, value: Str) -> Text {
  var tree = tree_of(sample)
  steps = steps_to(tree, path)
  if not tree.put_at(steps, tree_of(value)) { panic("the sample has no such place") }
  tree.json()
}

// The same with one more `item` in the list at `path`.
pub fn extended(sample: Str, path: Str, item: Str) -> Text {
  var tree = tree_of(sample)
  steps = steps_to(tree, path)
  if not tree.push_at(steps, tree_of(item)) { panic("the sample has no such list") }
  tree.json()
}

fn tree_of(text: Str) -> json.Tree { json.Tree.read_json(text) else panic("that isn't JSON") }

fn steps_to(tree: json.Tree, path: Str) -> List<Text> {
  var steps = List<Text>(), node = tree.root()
  for step in path.split('.') {
    if node.as_list() is some(items) {
      at = only_item_with(step, items.list())
      steps.push("{at}")
      node = node.item(at)
    } else {
      steps.push(step)
      node = node.at(step)
    }
  }

  steps
}

fn only_item_with(words: Str, items: [json.Node]) -> Int {
  fits = items.map(item => words.words().all(word => item.json().contains(json.quote(word))))
  if fits.count(each => each) > 1 { panic("several of the list's items have those words") }
  fits.find(true) else panic("none of the list's items has those words")
}

test "an edit changes just the figure that its path names" {
  sample = `{"fees":[{"when":"dry","cash":5},{"when":"lean","cash":5}]}`
  expect edited(sample, "fees.lean.cash", "0.10")
    == `{"fees":[{"when":"dry","cash":5},{"when":"lean","cash":0.10}]}`
}
