// A reprint is a job for a design that's already in the rack.
import test_tabs { BrowserTab, css, open_tab }
import ./steps {
  add_reprint, cell, edit_cell, filter_by, jobs_shown, lines_shown, row_text, shortfalls,
  slots_shown, totals,
}

with test_tabs

test "a reprint loses its marks, one Undo brings them back, and the plan goes round it" {
  set_time_limit(3m)
  tab = open_tab("/")
  tab.click("Mark for me")
  expect totals(tab) == ["17", "0", "3"]
  add_reprint(tab, "moth & lantern tour")
  expect lines_shown(tab, "Moth & Lantern Tour")
    == ["White 156 on A03", "Gold 230 on A11", "Purple 230 on B04", "Black 305 on D02"]
  expect totals(tab) == ["13", "4", "2"] and tab.count(css(".edge.listed")) == 4

  filter_by(tab, "Standing", "Tomorrow")
  expect slots_shown(tab) == ["A03", "A11", "B04", "D02"]
  expect slots_shown(tab).all(slot => row_text(tab, slot).ends_with("Tomorrow"))

  tab.click("Undo")
  expect jobs_shown(tab).is_empty() and totals(tab) == ["17", "0", "3"]
  for target in ["Redo", "Clear marks", "Mark for me"] { tab.click(target) }
  expect tab.texts(css(".spoiled h3")).sorted()
    == ["Pumpkin Dash 5K", "Rollergirls", "Saltmarsh Folk Fest"]
}

test "a held set can be listed too, and ending one doesn't end the other" {
  set_time_limit(3m)
  tab = open_tab("/")
  add_reprint(tab, "Harbor Half Marathon")
  expect row_text(tab, "A01").ends_with("Held 200 finisher shirts")
  edit_cell(tab, "A02", :condition, "Torn")
  expect lines_shown(tab, "Harbor Half Marathon") == [
    "White 110 on A01",
    "Navy 156 to burn, no screen",
    "Orange 156 on B09",
    "Sky Blue 230 on C14",
  ]
  expect shortfalls(tab)[1] == "7 short"

  tab.click("Remove Harbor Half Marathon")
  expect shortfalls(tab)[1] == "6 short"
    and row_text(tab, "A01").ends_with("Held but has only 3 of 4")

  tab.click("Undo")
  tab.double_click(cell("A01", :standing))
  tab.click("Release")
  tab.click("Close")
  tab.click(css(".rack [aria-label='Slot A01']"))
  expect tab.is_visible("Harbor Half Marathon is on tomorrow's list, so it can't be washed.")
  expect row_text(tab, "A01").ends_with("Tomorrow") and totals(tab)[0] == "0"
  expect not tab.is_visible("Reclaim A01") and tab.texts(css(".struck")).has("Harbor Half Marathon")
}

test "the offered lines follow the name, but never replace lines that were typed" {
  set_time_limit(3m)
  tab = open_tab("/")
  tab.click("Add job")
  for (design, ink) in [("Ace Plumbing", "Navy"), ("Ace Plumbing 2", ""), ("Dot's Diner", "Red")] {
    tab.type("Design to print", design)
    expect tab.value("Ink of line 1") == ink
  }

  tab.type("Ink of line 1", "Pink")
  tab.type("Design to print", "Ace Plumbing")
  expect tab.value("Ink of line 1") == "Pink"
  tab.click("Use the rack's lines")
  tab.click("Save the job")
  expect lines_shown(tab, "Ace Plumbing") == ["Navy 110 on A18"]

  tab.click("Edit Ace Plumbing")
  tab.type("Design to print", "Ace Heating")
  tab.click("Save the job")
  expect lines_shown(tab, "Ace Heating") == ["Navy 110 to burn, no screen"]
}
