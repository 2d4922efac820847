// Typing and pasting in the register's cells.
import test_tabs { BrowserTab, css, open_tab }
import ./steps { cell, edit_cell, paste_at, row_text, shortfalls, slots_shown, totals }

with test_tabs

test "each of a screen's cells can be edited in place" {
  tab = open_tab("/")
  edit_cell(tab, "A04", :design, "Elk Lodge")
  edit_cell(tab, "A04", :mesh, "86")
  edit_cell(tab, "A04", :ink, "navy")
  edit_cell(tab, "A04", :last_use, "2027-02-03")
  edit_cell(tab, "A04", :slot, "a17")
  expect row_text(tab, "A17") == "A17 Elk Lodge 86 Navy Worn Feb 3, 2027 Complete set of 1"
  expect shortfalls(tab)[..2] == ["Not needed", "4 short"]
  expect tab.texts(css(".strays .frame b")).has("C03")
}

test "a marked screen that's found to be torn stops counting" {
  tab = open_tab("/")
  tab.click("Reclaim A03")
  edit_cell(tab, "A03", :condition, "Torn")
  expect totals(tab) == ["0", "17", "0"]
  expect row_text(tab, "A11").ends_with("Stray set has 3 of 4")
}

test "burning a design again makes its set complete" {
  tab = open_tab("/")
  steps.reclaim(tab, ["A03"])
  tab.click("Close")
  edit_cell(tab, "A03", :design, "moth & lantern tour")
  expect row_text(tab, "A11").ends_with("Complete set of 4") and shortfalls(tab)[1] == "6 short"
}

test "clearing a block that has a held screen in it changes none of it" {
  tab = open_tab("/")
  tab.click(cell("A07", :design))
  tab.press("shift+down")
  tab.press("delete")
  expect tab.is_visible("Westside Wolves is held for a reorder, so it can't lose a screen.")
  expect row_text(tab, "A07").contains("Lucky Cat Ramen") and tab.is_disabled("Undo")
  expect not tab.is_visible("Changed 2 cells")

  tab.click(cell("A06", :design))
  tab.press("shift+down")
  tab.press("delete")
  expect tab.is_visible("Changed 2 cells") and shortfalls(tab)[1] == "4 short"
}

test "a slot that's taken is refused" {
  tab = open_tab("/")
  edit_cell(tab, "A03", :slot, "A4")
  expect tab.is_visible("There's already a screen in A04.")
  expect slots_shown(tab)[2..4] == ["A03", "A04"]
}

test "a mesh that makes no sense is refused, and Escape gives up the edit" {
  tab = open_tab("/")
  edit_cell(tab, "A03", :mesh, "1560")
  expect tab.has_text(css(".register"), "10 to 600")
  tab.press("escape")
  expect row_text(tab, "A03").contains(" 156 ") and tab.is_disabled("Undo")
}

test "an edit that's left open doesn't bring back a design that another tab reclaims" {
  (first, second) = (open_tab("/"), open_tab("/"))
  first.double_click(cell("A03", :mesh))
  first.type(steps.cell_editor(), "200")
  steps.reclaim(second, ["A03"])
  first.press("enter")
  expect row_text(first, "A03") == "A03 200 Good Feb 6, 2026 Clean"
}

test "a paste that swaps two screens' designs leaves both sets complete" {
  tab = open_tab("/")
  paste_at(tab, "A04", :design, ["Otter Creek Camp|110|White", "Dot's Diner|110|Red"])
  expect row_text(tab, "A04").ends_with("Complete set of 3")
  expect row_text(tab, "A05").ends_with("Complete set of 2")
}

test "a paste can swap two screens' slots" {
  tab = open_tab("/")
  paste_at(tab, "A04", :slot, ["A05", "A04"])
  expect row_text(tab, "A04").starts_with("A04 Otter Creek Camp")
  expect row_text(tab, "A05").starts_with("A05 Dot's Diner")
}

test "retyping a stray's design in another case doesn't mend its set" {
  tab = open_tab("/")
  edit_cell(tab, "A04", :design, "")
  tab.type("Search", "diner")
  edit_cell(tab, "C03", :design, "DOT'S DINER")
  expect row_text(tab, "C03").ends_with("Stray set has 1 of 2")
}

test "giving a stray the ink of its set's torn screen doesn't mend the set" {
  tab = open_tab("/")
  edit_cell(tab, "A10", :ink, "Black")
  expect row_text(tab, "A10").ends_with("Stray set has 1 of 2")
}
