import test_tabs { BrowserTab, css }
import ../page_helpers { open_study }
import ../rules/experiment { Label }
import ../rules/helpers { answer, evidence_of }
import ../rules/study { Study }

with test_tabs

// Begins a claim that the first method beats others. A result is its method, dataset, metric and
// score. Its runs are that score, 1 less and 1 more, and it's judged to match.
fn begin_claim(results: [(Str, Str, Str, Int)]) -> BrowserTab {
  var study = Study()
  for (method, dataset, metric, score) in results {
    evidence = evidence_of("{score}.0", "{score - 1} {score} {score + 1}")
    id = study.add_experiment(Label { method, dataset, metric }, evidence)
    answer(edit study, id, :matches)
  }

  tab = open_study(study, "/?screen=claims")
  tab.click("Add a claim")
  tab.type("What the paper claims", "Ours wins.")
  tab.click("One method beats others")
  tab
}

fn enter(tab: BrowserTab, field: Str, name: Str, key: Str = "enter") {
  tab.type(field, name)
  tab.press(key)
}

// Saves the claim, and returns its status and then its comparisons.
fn save(tab: BrowserTab) -> List<Text> {
  tab.click("Save claim")
  tab.texts(css("article .stamp")) + tab.texts(css(".sentence"))
}

test "a dataset that's typed in full isn't taken for a longer one" {
  tab = begin_claim([
    ("Ours", "CIFAR-100", "", 80),
    ("Ours", "CIFAR-10", "", 90),
    ("Base", "CIFAR-100", "", 70),
    ("Base", "CIFAR-10", "", 95),
  ])
  tab.click("Beats: all")
  for name in ["CIFAR-10", "CIFAR-100"] { enter(tab, "On each of", name) }

  expect save(tab) == [
    "Not supported",
    "Ours on CIFAR-10 is higher than Base on CIFAR-10",
    "Ours on CIFAR-100 is higher than Base on CIFAR-100",
  ]
  expect tab.texts(css(".outcome")) == ["Fails", "Holds"]
}

// Ours beats `other`, which was entered first, and loses to BERT.
fn begin_against_bert(other: Str) -> BrowserTab {
  tab = begin_claim([("Ours", "RTE", "", 80), (other, "RTE", "", 70), ("BERT", "RTE", "", 85)])
  tab.click("On each of: all")
  tab
}

test "a rival that's typed in full is chosen once, in either case" {
  tab = begin_against_bert("RoBERTa")
  key = each("enter", "tab")
  for name in ["bert", "BERT"] { enter(tab, "Beats", name, key: key) }

  expect save(tab) == ["Not supported", "Ours on RTE is higher than BERT on RTE"]
}

test "part of a name takes the highlighted one, and another can be clicked" {
  tab = begin_against_bert("RoBERTa")
  if each(true, false) {
    enter(tab, "Beats", "Rob")
  } else {
    tab.type("Beats", "BERT")
    tab.click(css("[role=option]", text: "RoBERTa"))
  }

  expect save(tab) == ["Supported", "Ours on RTE is higher than RoBERTa on RTE"]
}

test "a name with a comma is one name" {
  tab = begin_against_bert("BERT, frozen")
  enter(tab, "Beats", "BERT, frozen", key: each("enter", "tab"))
  expect save(tab) == ["Supported", "Ours on RTE is higher than BERT, frozen on RTE"]
}
