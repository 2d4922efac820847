// What becomes of a mark when its screen is edited.
import test_tabs { css, open_tab }
import ./steps { edit_cell, paste_at, row_text, totals }

with test_tabs

test "a new design doesn't inherit the old one's mark, and one Undo brings both back" {
  tab = open_tab("/")
  for slot in ["A10", "A12"] { tab.click("Reclaim {slot}") }
  edit_cell(tab, "A12", :design, "Fox Run")
  expect not tab.is_checked("Reclaim A12") and row_text(tab, "A12").ends_with("Complete set of 1")
  expect totals(tab) == ["1", "16", "0"]

  tab.click("Undo")
  expect row_text(tab, "A12").starts_with("A12 Kowalski Reunion") and tab.is_checked("Reclaim A12")

  tab.click("Redo")
  tab.click("Confirm reclaim")
  expect tab.texts(css(".lines tbody .slot")) == ["A10"]
  tab.click("Close")
  expect row_text(tab, "A12").starts_with("A12 Fox Run")
}

test "marks outlast another case or ink, but not a paste that swaps their designs" {
  tab = open_tab("/")
  for slot in ["A04", "A05"] { tab.click("Reclaim {slot}") }
  edit_cell(tab, "A04", :design, "DOT'S DINER")
  edit_cell(tab, "A04", :ink, "Navy")
  expect tab.is_checked("Reclaim A04") and tab.is_checked("Reclaim A05")

  paste_at(tab, "A04", :design, ["Otter Creek Camp", "Dot's Diner"])
  expect not tab.is_checked("Reclaim A04") and not tab.is_checked("Reclaim A05")
  expect row_text(tab, "A04").ends_with("Complete set of 3")
  expect row_text(tab, "A05").ends_with("Complete set of 2")
}

test "a set of one keeps its mark when its name takes another case" {
  tab = open_tab("/")
  tab.click("Reclaim A12")
  edit_cell(tab, "A12", :design, " KOWALSKI  reunion")
  expect row_text(tab, "A12").starts_with("A12 KOWALSKI reunion") and tab.is_checked("Reclaim A12")
}

test "an edit that's left open takes off the mark that another tab makes meanwhile" {
  (first, second) = (open_tab("/"), open_tab("/"))
  first.double_click(steps.cell("A12", :design))
  first.type(steps.cell_editor(), "Fox Run")
  second.click("Reclaim A12")
  first.press("enter")
  expect row_text(second, "A12").starts_with("A12 Fox Run") and totals(second) == ["0", "17", "0"]
}
