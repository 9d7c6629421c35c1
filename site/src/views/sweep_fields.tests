// "One method beats others", with the fields in names_field.stet.
import test_tabs { BrowserTab, css, open_tab }
import ../page_helpers { begin_claim, open_study, paste_table, pick, start_study }
import ../rules/experiment { Label }
import ../rules/helpers { answer, evidence_of }
import ../rules/study { Study }

with test_tabs

// Begins a claim that the first method beats others. A result is its method, dataset, metric and
// score. Its runs are that score, 1 less and 1 more, and it's judged to match.
fn begin_sweep(results: [(Str, Str, Str, Int)]) -> BrowserTab {
  var study = Study()
  for (method, dataset, metric, score) in results {
    evidence = evidence_of("{score}.0", "{score - 1} {score} {score + 1}")
    id = study.add_experiment(Label { method, dataset, metric }, evidence)
    answer(edit study, id, :matches)
  }

  tab = open_study(study, "/?screen=claims")
  begin_claim(tab, "Ours wins.")
  tab.click("One method beats others")
  tab
}

fn enter(tab: BrowserTab, field: Str, name: Str, key: Str = "enter") {
  tab.type(field, name)
  tab.press(key)
}

// The rivals that are chosen, and then the datasets.
fn chips(tab: BrowserTab) -> List<Text> {
  tab.texts(css(".chip")).map(text => Text(text.replace("×", "").trim()))
}

// Saves the claim, and returns its status and then its comparisons.
fn save(tab: BrowserTab) -> List<Text> {
  tab.click("Save claim")
  tab.texts(css("article .stamp")) + tab.texts(css(".sentence"))
}

test "a method can beat another on several datasets, where lower is better" {
  tab = open_tab("/?screen=claims")
  begin_claim(tab, "Full tuning scores less.")
  tab.click("One method beats others")
  tab.type("This method", "Full tuning")
  tab.type("Where", "lower is better")
  pick(tab, "Beats", ["Tern"])
  pick(tab, "On each of", ["Reviews", "Patents"])
  expect tab.is_visible("That makes 2 comparisons.")
  tab.click("Save claim")
  expect tab.texts(css("article:last-child .sentence")) == [
    "Full tuning on Reviews (accuracy) is lower than Tern on Reviews (accuracy)",
    "Full tuning on Patents (accuracy) is lower than Tern on Patents (accuracy)",
  ]
  expect tab.texts(css("article .stamp")).last() == "Supported"
}

test "a method can beat all of the others on all of the datasets" {
  tab = open_tab("/")
  start_study(tab)
  paste_table(tab, "M,X,Y,Z\nOurs,9,9,9\nA,1,2,3\nB,4,5,6\nC,7,8,0")
  tab.click("Add these results")
  tab.click("Claims")
  begin_claim(tab, "Ours always wins.")
  tab.click("One method beats others")
  tab.click("Beats: all")
  tab.click("On each of: all")
  tab.click("Save claim")

  // They're all still there after the form has been opened and saved again.
  tab.click("Edit claim 1")
  tab.click("Save claim")
  expect tab.texts(css(".numbers mark")) == [1, 2, 3, 4, 5, 6, 7, 8, 0].map(it => "9 vs {it}")
}

test "a dataset that a rival has no result on isn't skipped" {
  tab = open_tab("/?screen=claims")
  tab.click("Edit claim 2")
  tab.click("One method beats others")
  pick(tab, "Beats", ["Ungated Tern"])
  pick(tab, "On each of", ["Patents", "Tickets"])
  tab.click("Save claim")
  expect tab.is_visible("There's no result for Ungated Tern on Tickets (accuracy).")
}

test "all of the datasets means all, though two tables capitalize their names differently" {
  tab = open_tab("/")
  start_study(tab)
  tab.click("Results")
  for (pasted, metric) in [
    ("M,X,Y\nOurs,9,8\nA,1,2", "accuracy"), ("M,Z\nours,3\na,7", "Accuracy"),
  ] {
    paste_table(tab, pasted)
    tab.type("What it measures", metric)
    tab.click("Add these results")
  }

  tab.click("Claims")
  begin_claim(tab, "Ours wins on all three.")
  tab.click("One method beats others")
  tab.click("Beats: all")
  tab.click("On each of: all")
  tab.click("Save claim")
  expect tab.texts(css(".numbers mark")) == ["9 vs 1", "8 vs 2", "3 vs 7"]
}

// Begins a claim that Tern beats full tuning on Reviews.
fn begin_against_tuning() -> BrowserTab {
  tab = open_tab("/?screen=claims")
  begin_claim(tab, "Tern wins on both.")
  tab.click("One method beats others")
  pick(tab, "Beats", ["Full tuning"])
  pick(tab, "On each of", ["Reviews"])
  tab
}

test "a dataset that's typed in full counts, though it wasn't picked from the list" {
  tab = begin_against_tuning()
  tab.type("On each of", "Tickets")
  tab.press(each("tab", "enter"))
  tab.click("Save claim")
  expect tab.texts(css("article:last-child .numbers mark")) == ["91.40 vs 90.10", "84.7 vs 83.2"]
  expect tab.texts(css("article .stamp")).last() == "Open"
}

test "a name that's typed and fits no result holds up the claim" {
  (field, missing) = each(("Beats", "Poems on Reviews"), ("On each of", "Tern on Poems"))
  tab = begin_against_tuning()
  tab.type(field, "Poems")
  tab.click("Save claim")
  expect tab.is_visible("There's no result for {missing} (accuracy).")
}

test "a dataset that's typed in full isn't taken for a longer one" {
  tab = begin_sweep([
    ("Ours", "CIFAR-100", "", 80),
    ("Ours", "CIFAR-10", "", 90),
    ("Base", "CIFAR-100", "", 70),
    ("Base", "CIFAR-10", "", 95),
  ])
  tab.click("Beats: all")
  for name in ["CIFAR-10", "CIFAR-100"] { enter(tab, "On each of", name) }

  expect save(tab) == [
    "Not supported",
    "Ours on CIFAR-10 is higher than Base on CIFAR-10",
    "Ours on CIFAR-100 is higher than Base on CIFAR-100",
  ]
  expect tab.texts(css(".outcome")) == ["Fails", "Holds"]
}

// Ours beats `other`, which was entered first, and loses to BERT.
fn begin_against_bert(other: Str) -> BrowserTab {
  tab = begin_sweep([("Ours", "RTE", "", 80), (other, "RTE", "", 70), ("BERT", "RTE", "", 85)])
  tab.click("On each of: all")
  tab
}

test "a rival that's typed in full is chosen once, in either case" {
  tab = begin_against_bert("RoBERTa")
  key = each("enter", "tab")
  for name in ["bert", "BERT"] { enter(tab, "Beats", name, key: key) }

  expect save(tab) == ["Not supported", "Ours on RTE is higher than BERT on RTE"]
}

test "part of a name takes the highlighted one, and another can be clicked" {
  tab = begin_against_bert("RoBERTa")
  if each(true, false) {
    enter(tab, "Beats", "Rob")
  } else {
    tab.type("Beats", "BERT")
    tab.click(css("[role=option]", text: "RoBERTa"))
  }

  expect save(tab) == ["Supported", "Ours on RTE is higher than RoBERTa on RTE"]
}

test "a name with a comma is one name" {
  tab = begin_against_bert("BERT, frozen")
  enter(tab, "Beats", "BERT, frozen", key: each("enter", "tab"))
  expect save(tab) == ["Supported", "Ours on RTE is higher than BERT, frozen on RTE"]
}

// Each is part of another, or differs from one only beyond A to Z.
const plain_names: List<Text> = ["RoBERTa", "BERT-L", "BERT", "Élan", "élan"]
const punctuated_names: List<Text> = ["RoBERTa", "BERT, L", "BERT", "L; BERT", "L"]

type Way = enter | leave | paste

// Gives a field each name, and then the same name again. It has to gain that name, once.
fn name_each(tab: BrowserTab, field: Str, names: [Text], way: Way) {
  (before, shift) = (chips(tab), Int(way))
  for i, name in names {
    spellings: List<Text> = [name, name.lower_ascii(), name.upper_ascii(), " {name} "]
    for typed in [spellings[(i + shift) % 4], spellings[(i + shift + 2) % 4]] {
      if way == :paste { tab.paste(field, typed) } else { tab.type(field, typed) }
      tab.press(if way == :leave { "tab" } else { "enter" })
      expect chips(tab) == before + names[..=i]
    }
  }
}

test "a claim compares the methods and datasets that she named, and no others" {
  set_time_limit(120s)
  (names, way) = (each(plain_names, punctuated_names), each(Way.enter, Way.leave, Way.paste))
  entered = each(names, names.reversed())
  var results = List<(Str, Str, Str, Int)>()
  for dataset in entered { results.push(("Ours", dataset, "", 80)) }

  for method in entered {
    for dataset in entered { results.push((method, dataset, "", 70)) }
  }

  tab = begin_sweep(results)
  (rivals, datasets) = (names[1..], names.reversed()[1..])
  name_each(tab, "Beats", rivals, way)
  name_each(tab, "On each of", datasets, way)
  var expected: List<Text> = ["Supported"]
  for rival in rivals {
    for dataset in datasets {
      expected.push("Ours on {dataset} is higher than {rival} on {dataset}")
    }
  }

  expect save(tab) == expected
}

test "she can arrow past a name that's typed in full, even one that's already chosen" {
  tab = begin_against_bert("RoBERTa")
  is_chosen = each(false, true)
  if is_chosen { enter(tab, "Beats", "BERT") }
  tab.type("Beats", "bert")
  expect tab.texts(css("[role=option]"))
    == [if is_chosen { "BERT (already chosen)" } else { "BERT" }, "RoBERTa"]
  tab.press("down")
  tab.press("enter")
  expect save(tab).last() == "Ours on RTE is higher than RoBERTa on RTE"
  expect tab.count(css(".sentence")) == if is_chosen { 2 } else { 1 }
}

test "a name that's typed in full and isn't on offer holds up the claim" {
  (field, name, refusal) = each(
    ("Beats", "ours", "Ours can't beat itself."),
    ("On each of", "SST", "There's no result for Ours on SST (F1)."),
  )
  tab = begin_sweep([
    ("Ours", "SST-2", "F1", 80), ("Ours-small", "SST-2", "F1", 70), ("Ours", "SST", "error", 9),
  ])
  for each_field in ["Beats", "On each of"] {
    if each_field == field { enter(tab, field, name) } else { tab.click("{each_field}: all") }
  }

  expect save(tab).is_empty() and tab.texts(css("dialog .alert")) == [refusal]
}

test "a name that's typed and not picked counts, whether or not another has a comma" {
  set_time_limit(120s)
  tab = begin_against_bert(each("RoBERTa", "BERT, frozen"))
  tab.type("Beats", "bert")
  if each(false, true) {
    // Escape closes the list, so Enter has nothing to pick.
    for key in ["escape", "enter"] { tab.press(key) }

    expect tab.is_focused("Beats") and tab.value("Beats") == ""
  }

  expect save(tab) == ["Not supported", "Ours on RTE is higher than BERT on RTE"]
}

test "a name that fits no result holds up the claim, where another has a comma" {
  set_time_limit(120s)
  tab = begin_against_bert("BERT, frozen")
  for name in ["BERT", "Wren"] { enter(tab, "Beats", name, key: each("enter", "tab")) }

  expect save(tab).is_empty() and tab.is_visible("There's no result for Wren on RTE.")
}

test "commas still separate names where none has one" {
  tab = begin_against_bert("RoBERTa")
  enter(tab, "Beats", "bert, roberta", key: each("enter", "tab"))
  expect save(tab)[1..]
    == ["Ours on RTE is higher than BERT on RTE", "Ours on RTE is higher than RoBERTa on RTE"]
}

test "a chosen name that's put back in the field and entered again is still chosen" {
  tab = begin_against_bert("RoBERTa")
  enter(tab, "Beats", "BERT")
  for key in ["backspace", each("enter", "tab")] { tab.press(key) }

  expect save(tab) == ["Not supported", "Ours on RTE is higher than BERT on RTE"]
}

// F1 has a dataset that accuracy doesn't, and Ours loses there.
const two_metrics: List<(Str, Str, Str, Int)> = [
  ("Ours", "A", "accuracy", 80),
  ("Base", "A", "accuracy", 70),
  ("Ours", "A", "F1", 80),
  ("Base", "A", "F1", 70),
  ("Ours", "B", "F1", 60),
  ("Base", "B", "F1", 75),
]

fn press_both_alls(tab: BrowserTab) {
  for field in ["Beats", "On each of"] { tab.click("{field}: all") }
}

test "choosing another metric has her pick the rivals and datasets again" {
  tab = begin_sweep(two_metrics)
  press_both_alls(tab)
  expect chips(tab) == ["Base", "A"]
  tab.type("Measured by", "F1")
  expect chips(tab).is_empty() and tab.is_visible("That makes 0 comparisons.")
  expect tab.value("What the paper claims") == "Ours wins."
  expect save(tab).is_empty() and tab.is_visible("Choose the methods that Ours beats.")

  press_both_alls(tab)
  expect save(tab) == [
    "Not supported",
    "Ours on B (F1) is higher than Base on B (F1)",
    "Ours on A (F1) is higher than Base on A (F1)",
  ]
}

type Step = accuracy | f1 | all_rivals | all_datasets | winner | lower

test "the form only holds names that she picked for its metric, and keeps all else" {
  set_time_limit(120s)
  steps: List<Step> = [:all_rivals, :all_datasets, each(Step.all), each(Step.all)]
  tab = begin_sweep(two_metrics)
  var metric = "accuracy", winner = "Ours", better = "higher"
  var rivals = List<Text>(), datasets = List<Text>()
  for step in steps {
    match step {
      :accuracy | :f1 => {
        next = if step == :f1 { "F1" } else { "accuracy" }
        tab.type("Measured by", next)
        if next != metric { (metric, rivals, datasets) = (next, [], []) }
      }
      :all_rivals => {
        tab.click("Beats: all")
        rivals = [if winner == "Ours" { "Base" } else { "Ours" }]
      }
      :all_datasets => {
        tab.click("On each of: all")
        datasets = if metric == "F1" { ["A", "B"] } else { ["A"] }
      }
      :winner => {
        winner = "Base"
        tab.type("This method", winner)
      }
      :lower => {
        better = "lower"
        tab.type("Where", "lower is better")
      }
    }

    expect chips(tab) == rivals + datasets
    expect ["This method", "Measured by", "Where"].map(it => tab.value(it))
      == [winner, metric, better]
  }
}

test "choosing another winner keeps the rivals, until All is pressed again" {
  tab = begin_sweep([("Base", "X", "", 70), ("Big", "X", "", 60), ("Ours", "X", "", 80)])
  press_both_alls(tab)
  tab.type("This method", "Ours")
  expect chips(tab) == ["Big", "Ours", "X"]
  expect save(tab).is_empty() and tab.texts(css("dialog .alert")) == ["Ours can't beat itself."]

  tab.click("Beats: all")
  expect save(tab)
    == ["Supported", "Ours on X is higher than Base on X", "Ours on X is higher than Big on X"]
  expect tab.texts(css(".reason")) == ["Both comparisons hold in the runs."]
}

test "results with no dataset can be compared" {
  tab = begin_sweep([("Ours", "", "", 80), ("Base", "", "", 70)])
  press_both_alls(tab)
  expect chips(tab) == ["Base", "(unnamed)"]
  expect save(tab) == ["Supported", "Ours is higher than Base"]
}

test "a typed name is spelled as it's offered, though another metric spelled it first" {
  tab = begin_sweep([
    ("Ours", "X", "F1", 80), ("BASE", "law", "error", 9), ("Base", "Law", "F1", 70),
  ])
  key = each("enter", "tab")
  enter(tab, "Beats", "base", key: key)
  enter(tab, "On each of", "LAW", key: key)
  expect chips(tab) == ["Base", "Law"]
}
