import test_tabs { open_tab }
import ../../steps { cell, cell_editor, news, open_after_reclaiming, paste_at, row_text }

with test_tabs

const two_screen_set: List<Str> = ["New Tee|156|Red", "New Tee|110|Black"]

test "a pasted design keeps its inks, and one Undo takes it all back" {
  tab = open_after_reclaiming(["A03", "A04"])
  paste_at(tab, "A03", :design, two_screen_set)
  expect row_text(tab, "A03") == "A03 New Tee 156 Red Good Mar 1, 2027 Complete set of 2"
  expect row_text(tab, "A04") == "A04 New Tee 110 Black Worn Mar 1, 2027 Complete set of 2"
  expect news(tab) == "Changed 4 cells"
  tab.click("Undo")
  expect row_text(tab, "A03") == "A03 156 Good Feb 6, 2026 Clean"
  expect row_text(tab, "A04") == "A04 110 Worn Nov 24, 2026 Clean"
}

test "a pasted design that runs onto a held screen is refused whole" {
  tab = open_after_reclaiming(["A07"])
  paste_at(tab, "A07", :design, two_screen_set)
  expect tab.is_visible("Westside Wolves is held for a reorder, so it can't lose a screen.")
  expect row_text(tab, "A07") == "A07 156 Good Dec 28, 2026 Clean"
  expect row_text(tab, "A08").starts_with("A08 Westside Wolves 110 White") and news(tab) == ""
}

test "a clean screen takes no ink, whether it's pasted or typed" {
  tab = open_after_reclaiming(["A03"])
  paste_at(tab, "A03", :ink, ["Red"])
  expect row_text(tab, "A03") == "A03 156 Good Feb 6, 2026 Clean"
  expect news(tab) == "Changed 0 cells. 1 cell can't be edited."
  tab.double_click(cell("A03", :ink))
  expect tab.count(cell_editor()) == 0
}

test "a paste doesn't count the inks of the screens that it leaves with no design" {
  tab = open_after_reclaiming(["A03", "A04"])
  paste_at(tab, "A03", :design, ["New Tee|156|Red", "\u{a0}|110|Black", "|110|Blue", "|156|"])
  expect row_text(tab, "A03") == "A03 New Tee 156 Red Good Mar 1, 2027 Complete set of 1"
  expect row_text(tab, "A04") == "A04 110 Worn Nov 24, 2026 Clean"
  expect row_text(tab, "A05") == "A05 110 Good Aug 8, 2026 Clean"
  expect row_text(tab, "A06") == "A06 156 Good Aug 8, 2026 Clean"

  // Those are the designs of A03, A05 and A06, the ink of A03, and the ink that's cleared from A06.
  expect news(tab) == "Changed 5 cells. 2 cells can't be edited."
  tab.click("Undo")
  expect row_text(tab, "A03") == "A03 156 Good Feb 6, 2026 Clean"
  expect row_text(tab, "A05").ends_with("White Good Aug 8, 2026 Complete set of 3")
}

test "a clean screen takes no typed ink in a block with its design, and then takes a pasted design and ink" {
  tab = open_after_reclaiming(["A03"])
  tab.click(cell("A03", :design))
  for key in ["shift+right", "shift+right", "r", "enter"] { tab.press(key) }
  expect row_text(tab, "A03") == "A03 156 Good Feb 6, 2026 Clean" and news(tab) == ""
  paste_at(tab, "A03", :design, ["New Tee|156|Red"])
  expect row_text(tab, "A03") == "A03 New Tee 156 Red Good Mar 1, 2027 Complete set of 1"
}

test "an ink that's being typed when another tab washes its screen isn't reported as changed" {
  (first, second) = (open_tab("/"), open_tab("/"))
  first.double_click(cell("A03", :ink))
  first.type(cell_editor(), "Red")
  steps.reclaim(second, ["A03"])
  first.press("enter")
  expect row_text(first, "A03") == "A03 156 Good Feb 6, 2026 Clean" and news(first) == ""
}

// A03 is clean and A05 isn't. Each paste changes the mesh, so that there's always a step to undo.
test "whatever a screen had, it takes a pasted ink just if it's left with a design" {
  set_time_limit(3m)
  tab = open_after_reclaiming(["A03"])
  (slot, had_design) = each(("A03", false), ("A05", true))
  for (design, ink) in [("Elk", "Red"), ("Elk", ""), ("", "Red"), ("", "")] {
    cells = "{design}|86|{ink}"
    for (column, row) in [(steps.Column.design, cells), (steps.Column.slot, "{slot}|{cells}")] {
      paste_at(tab, slot, column, [row])
      kept = if design == "" { "" } else { ink }
      expect tab.texts(cell(slot, :design)).join("") == design
      expect tab.texts(cell(slot, :ink)).join("") == kept

      changes = [had_design or design != "", true, kept == ink and (had_design or ink != "")]
      expect news(tab).starts_with("Changed {changes.count(it => it)} cell")
      tab.press("control+z")
    }
  }
}

test "a set is pasted onto the clean rows that a search shows, though they then move" {
  tab = open_after_reclaiming(["A03", "A07"])
  tab.type("Group by", "Mesh")
  tab.type("Search", "clean")
  paste_at(tab, "A03", :design, two_screen_set)
  tab.type("Search", "new tee")
  expect row_text(tab, "A03") == "A03 New Tee 156 Red Good Mar 1, 2027 Complete set of 2"
  expect row_text(tab, "A07") == "A07 New Tee 110 Black Good Mar 1, 2027 Complete set of 2"
}
