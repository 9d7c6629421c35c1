import test_tabs { css, open_tab, wait }
import ../page_helpers { choose_in_menu, heading, start_study }

with test_tabs

test "the paper's details head the report" {
  tab = open_tab("/?screen=report")
  choose_in_menu(tab, "Paper details")
  tab.type("Your name", "Ada")
  tab.click("Save details")
  expect tab.is_visible("A made-up paper, 2026 · Rerun by Ada")
}

test "a form that was left open can't erase details that another tab has entered" {
  (first, second) = (open_tab("/?screen=report"), open_tab("/?screen=report"))
  for tab in [first, second] { choose_in_menu(tab, "Paper details") }

  first.type("Authors and year", "Wren, 2025")
  second.type("Your name", "Ada")
  second.click("Save details")
  wait(1s)
  first.click("Save details")
  wait(1s)
  expect second.is_visible("A made-up paper, 2026 · Rerun by Ada")
  expect first.has_text(css(".toasts"), "changed in another tab")
  expect first.value("Authors and year") == "Wren, 2025"
}

test "a study can be started with no title" {
  tab = open_tab("/")
  start_study(tab)
  tab.click("Report")
  expect heading(tab) == "An untitled paper" and tab.texts(css(".study-title")) == ["Study"]
  tab.click("Download Markdown")
  expect tab.downloads()[0].text().starts_with("# Did it reproduce? An untitled paper\n")
}
