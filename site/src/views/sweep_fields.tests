import test_tabs { BrowserTab, css }
import ../page_helpers { open_study }
import ../rules/experiment { Label }
import ../rules/helpers { answer, evidence_of }
import ../rules/study { Study }

with test_tabs

// Begins a claim that the first method beats others. A result is its method, dataset, metric and
// score. Its runs are that score, 1 less and 1 more, and it's judged to match.
fn begin_claim(results: [(Str, Str, Str, Int)]) -> BrowserTab {
  var study = Study()
  for (method, dataset, metric, score) in results {
    evidence = evidence_of("{score}.0", "{score - 1} {score} {score + 1}")
    id = study.add_experiment(Label { method, dataset, metric }, evidence)
    answer(edit study, id, :matches)
  }

  tab = open_study(study, "/?screen=claims")
  tab.click("Add a claim")
  tab.type("What the paper claims", "Ours wins.")
  tab.click("One method beats others")
  tab
}

fn enter(tab: BrowserTab, field: Str, name: Str, key: Str = "enter") {
  tab.type(field, name)
  tab.press(key)
}

// Saves the claim, and returns its status and then its comparisons.
fn save(tab: BrowserTab) -> List<Text> {
  tab.click("Save claim")
  tab.texts(css("article .stamp")) + tab.texts(css(".sentence"))
}

test "a dataset that's typed in full isn't taken for a longer one" {
  tab = begin_claim([
    ("Ours", "CIFAR-100", "", 80),
    ("Ours", "CIFAR-10", "", 90),
    ("Base", "CIFAR-100", "", 70),
    ("Base", "CIFAR-10", "", 95),
  ])
  tab.click("Beats: all")
  for name in ["CIFAR-10", "CIFAR-100"] { enter(tab, "On each of", name) }

  expect save(tab) == [
    "Not supported",
    "Ours on CIFAR-10 is higher than Base on CIFAR-10",
    "Ours on CIFAR-100 is higher than Base on CIFAR-100",
  ]
  expect tab.texts(css(".outcome")) == ["Fails", "Holds"]
}

// Ours beats `other`, which was entered first, and loses to BERT.
fn begin_against_bert(other: Str) -> BrowserTab {
  tab = begin_claim([("Ours", "RTE", "", 80), (other, "RTE", "", 70), ("BERT", "RTE", "", 85)])
  tab.click("On each of: all")
  tab
}

test "a rival that's typed in full is chosen once, in either case" {
  tab = begin_against_bert("RoBERTa")
  key = each("enter", "tab")
  for name in ["bert", "BERT"] { enter(tab, "Beats", name, key: key) }

  expect save(tab) == ["Not supported", "Ours on RTE is higher than BERT on RTE"]
}

test "part of a name takes the highlighted one, and another can be clicked" {
  tab = begin_against_bert("RoBERTa")
  if each(true, false) {
    enter(tab, "Beats", "Rob")
  } else {
    tab.type("Beats", "BERT")
    tab.click(css("[role=option]", text: "RoBERTa"))
  }

  expect save(tab) == ["Supported", "Ours on RTE is higher than RoBERTa on RTE"]
}

test "a name with a comma is one name" {
  tab = begin_against_bert("BERT, frozen")
  enter(tab, "Beats", "BERT, frozen", key: each("enter", "tab"))
  expect save(tab) == ["Supported", "Ours on RTE is higher than BERT, frozen on RTE"]
}

// Each is part of another, or differs from one only beyond A to Z.
const plain_names: List<Text> = ["RoBERTa", "BERT-L", "BERT", "Élan", "élan"]
const punctuated_names: List<Text> = ["RoBERTa", "BERT, L", "BERT", "L; BERT", "L"]

type Position = Int where 0 <= it <= 4
type Spelling = as_entered | small | capitals | spaced
type Way = enter | leave | paste

data Naming { name: Position, spelling: Spelling, way: Way }

// Gives each name to a field, and returns the different ones, in order.
fn name_each(tab: BrowserTab, field: Str, names: [Text], namings: [Naming]) -> List<Text> {
  var named = List<Text>()
  for naming in namings {
    name = names[naming.name]
    typed = match naming.spelling {
      :as_entered => name
      :small => name.lower_ascii()
      :capitals => name.upper_ascii()
      :spaced => " {name} "
    }

    if naming.way == :paste { tab.paste(field, typed) } else { tab.type(field, typed) }
    tab.press(if naming.way == :leave { "tab" } else { "enter" })
    if not named.has(name) { named.push(name) }
  }

  named
}

test "a claim compares the methods and datasets that she named, and no others" (
  is_punctuated: Bool,
  first: Position,
  rivals: [Naming; 3],
  datasets: [Naming; 3],
) {
  set_time_limit(120s)
  all = if is_punctuated { punctuated_names } else { plain_names }
  names = all[first..] + all[..first]
  var results = List<(Str, Str, Str, Int)>()
  for dataset in names { results.push(("Ours", dataset, "", 80)) }

  for method in names {
    for dataset in names { results.push((method, dataset, "", 70)) }
  }

  tab = begin_claim(results)
  named_rivals = name_each(tab, "Beats", names, rivals)
  named_datasets = name_each(tab, "On each of", names, datasets)
  var expected: List<Text> = ["Supported"]
  for rival in named_rivals {
    for dataset in named_datasets {
      expected.push("Ours on {dataset} is higher than {rival} on {dataset}")
    }
  }

  expect save(tab) == expected
}
