// Writing new designs onto the screens that a reclaim has left clean.
import test_tabs { BrowserTab, css, open_tab }
import ./steps {
  cell, cell_editor, edit_cell, enter_need, news, paste_at, row_found, row_text, totals,
}

with test_tabs

fn after_reclaiming(slots: [Str]) -> BrowserTab {
  tab = open_tab("/")
  steps.reclaim(tab, slots)
  tab.click("Close")
  tab
}

const lucky_cat_slots = ["A07", "B01", "B02", "D11"]

test "a design that's typed by mistake and cleared leaves its set complete" {
  tab = after_reclaiming(["A03"])
  edit_cell(tab, "A03", :design, "Lucky Cat Ramen")
  edit_cell(tab, "A03", :design, "")
  expect lucky_cat_slots.all(slot => row_found(tab, slot).ends_with("Complete set of 4"))
  tab.reload()
  expect lucky_cat_slots.all(slot => row_found(tab, slot).ends_with("Complete set of 4"))
  tab.click("Reclaim A07")
  expect row_text(tab, "A07").ends_with("breaks a set of 4")
}

test "a design that's typed by mistake and typed over leaves its set complete" {
  tab = after_reclaiming(["A03"])
  edit_cell(tab, "A03", :design, "Lucky Cat Ramen")
  edit_cell(tab, "A03", :design, "Lucky Cat Back")
  expect lucky_cat_slots.all(slot => row_found(tab, slot).ends_with("Complete set of 4"))
  expect row_text(tab, "A03").ends_with("Complete set of 1")
}

test "a set that lacked a screen before a slip lacks it still" {
  tab = after_reclaiming(["A03"])
  edit_cell(tab, "A03", :design, "Moth & Lantern Tour")
  expect row_text(tab, "A11").ends_with("Complete set of 4")
  edit_cell(tab, "A03", :design, "")
  expect row_text(tab, "A11").ends_with("Stray set has 3 of 4")
}

test "a slip that's only noticed after a reclaim and a reload leaves no gap of its own" {
  tab = after_reclaiming(["A03"])
  edit_cell(tab, "A03", :design, "Otter Creek Camp")
  steps.reclaim(tab, ["A05"])
  tab.reload()
  edit_cell(tab, "A03", :design, "")
  expect row_text(tab, "A06").ends_with("Stray set has 2 of 3")
}

test "a slip doesn't lower a size that was entered" {
  tab = after_reclaiming(["A12"])
  tab.double_click(cell("A04", :standing))
  tab.type(css(".full-size input"), "4")
  tab.press("tab")
  tab.click("Close")
  edit_cell(tab, "A12", :design, "Dot's Diner")
  expect row_text(tab, "A04").ends_with("Stray set has 3 of 4")
  edit_cell(tab, "A12", :design, "")
  expect row_text(tab, "A04").ends_with("Stray set has 2 of 4")
}

test "typing over a screen that has an ink leaves a gap, and keeps its date" {
  tab = open_tab("/")
  edit_cell(tab, "A04", :design, "Elk Lodge")
  expect row_text(tab, "A04") == "A04 Elk Lodge 110 Red Worn Nov 24, 2026 Complete set of 1"
  expect row_found(tab, "C03").ends_with("Stray set has 1 of 2")
}

test "a new design is dated today, so the plan spares it" {
  set_time_limit(2m)
  tab = after_reclaiming(["A15"])
  tab.type("Search", "110")
  steps.reclaim(tab, ["B10"])
  tab.click("Close")
  edit_cell(tab, "A15", :design, "Elk Lodge")
  edit_cell(tab, "B10", :design, "Spring Fair")
  expect row_text(tab, "A15") == "A15 Elk Lodge 110 Good Mar 1, 2027 Complete set of 1"
  expect row_text(tab, "B10") == "B10 Spring Fair 110 Good Mar 1, 2027 Complete set of 1"

  enter_need(tab, 110, "1")
  for mesh in [156, 200, 230, 305] { enter_need(tab, mesh, "0") }
  tab.click("Mark for me")
  expect tab.is_checked("Reclaim A12") and totals(tab) == ["1", "0", "1"]
}

test "a new design's date can be edited, and outlasts a design that's typed over it" {
  tab = after_reclaiming(["A03"])
  edit_cell(tab, "A03", :design, "Elk Lodge")
  edit_cell(tab, "A03", :last_use, "2027-01-05")
  edit_cell(tab, "A03", :design, "Spring Fair")
  expect row_text(tab, "A03") == "A03 Spring Fair 156 Good Jan 5, 2027 Complete set of 1"
}

test "a pasted design is dated today if its date is blank, or is the washed design's" {
  tab = after_reclaiming(["A03", "A04"])
  paste_at(tab, "A03", :design, ["New Tee|156||Good|2026-02-06", "New Tee|110||Worn|"])
  expect row_text(tab, "A03") == "A03 New Tee 156 Good Mar 1, 2027 Complete set of 2"
  expect row_text(tab, "A04") == "A04 New Tee 110 Worn Mar 1, 2027 Complete set of 2"
}

const two_screen_set: List<Str> = ["New Tee|156|Red", "New Tee|110|Black"]

test "a pasted design keeps its inks, and one Undo takes it all back" {
  tab = after_reclaiming(["A03", "A04"])
  paste_at(tab, "A03", :design, two_screen_set)
  expect row_text(tab, "A03") == "A03 New Tee 156 Red Good Mar 1, 2027 Complete set of 2"
  expect row_text(tab, "A04") == "A04 New Tee 110 Black Worn Mar 1, 2027 Complete set of 2"
  expect news(tab) == "Changed 4 cells"
  tab.click("Undo")
  expect row_text(tab, "A03") == "A03 156 Good Feb 6, 2026 Clean"
  expect row_text(tab, "A04") == "A04 110 Worn Nov 24, 2026 Clean"
}

test "a pasted design keeps its own date" {
  tab = after_reclaiming(["A03"])
  paste_at(tab, "A03", :design, ["New Tee|156|Red|Good|2027-01-05"])
  expect row_text(tab, "A03") == "A03 New Tee 156 Red Good Jan 5, 2027 Complete set of 1"
}

test "a pasted design that runs onto a held screen is refused whole" {
  tab = after_reclaiming(["A07"])
  paste_at(tab, "A07", :design, two_screen_set)
  expect tab.is_visible("Westside Wolves is held for a reorder, so it can't lose a screen.")
  expect row_text(tab, "A07") == "A07 156 Good Dec 28, 2026 Clean"
  expect row_text(tab, "A08").starts_with("A08 Westside Wolves 110 White") and news(tab) == ""
}

test "a held set doesn't give up a screen that joined it by a slip" {
  tab = after_reclaiming(["A03"])
  edit_cell(tab, "A03", :design, "Westside Wolves")
  edit_cell(tab, "A03", :design, "")
  expect tab.is_visible("Westside Wolves is held for a reorder, so it can't lose a screen.")
  expect row_text(tab, "A03").starts_with("A03 Westside Wolves")
}

test "a clean screen takes no ink, whether it's pasted or typed" {
  tab = after_reclaiming(["A03"])
  paste_at(tab, "A03", :ink, ["Red"])
  expect row_text(tab, "A03") == "A03 156 Good Feb 6, 2026 Clean"
  expect news(tab) == "Changed 0 cells. 1 cell can't be edited."
  tab.double_click(cell("A03", :ink))
  expect tab.count(cell_editor()) == 0
}

test "a paste doesn't count the inks of the screens that it leaves with no design" {
  tab = after_reclaiming(["A03", "A04"])
  paste_at(tab, "A03", :design, ["New Tee|156|Red", "\u{a0}|110|Black", "|110|Blue", "|156|"])
  expect row_text(tab, "A03") == "A03 New Tee 156 Red Good Mar 1, 2027 Complete set of 1"
  expect row_text(tab, "A04") == "A04 110 Worn Nov 24, 2026 Clean"
  expect row_text(tab, "A05") == "A05 110 Good Aug 8, 2026 Clean"
  expect row_text(tab, "A06") == "A06 156 Good Aug 8, 2026 Clean"

  // Those are the designs of A03, A05 and A06, the ink of A03, and the ink that's cleared from A06.
  expect news(tab) == "Changed 5 cells. 2 cells can't be edited."
  tab.click("Undo")
  expect row_text(tab, "A03") == "A03 156 Good Feb 6, 2026 Clean"
  expect row_text(tab, "A05").ends_with("White Good Aug 8, 2026 Complete set of 3")
}

test "a clean screen takes no typed ink in a block with its design, and then takes a pasted design and ink" {
  tab = after_reclaiming(["A03"])
  tab.click(cell("A03", :design))
  for key in ["shift+right", "shift+right", "r", "enter"] { tab.press(key) }
  expect row_text(tab, "A03") == "A03 156 Good Feb 6, 2026 Clean" and news(tab) == ""
  paste_at(tab, "A03", :design, ["New Tee|156|Red"])
  expect row_text(tab, "A03") == "A03 New Tee 156 Red Good Mar 1, 2027 Complete set of 1"
}

test "an ink that's being typed when another tab washes its screen isn't reported as changed" {
  (first, second) = (open_tab("/"), open_tab("/"))
  first.double_click(cell("A03", :ink))
  first.type(cell_editor(), "Red")
  steps.reclaim(second, ["A03"])
  first.press("enter")
  expect row_text(first, "A03") == "A03 156 Good Feb 6, 2026 Clean" and news(first) == ""
}

// A03 is clean and A05 isn't. Each paste changes the mesh, so that there's always a step to undo.
test "whatever a screen had, it takes a pasted ink just if it's left with a design" {
  set_time_limit(3m)
  tab = after_reclaiming(["A03"])
  (slot, had_design) = each(("A03", false), ("A05", true))
  for (design, ink) in [("Elk", "Red"), ("Elk", ""), ("", "Red"), ("", "")] {
    cells = "{design}|86|{ink}"
    for (column, row) in [(steps.Column.design, cells), (steps.Column.slot, "{slot}|{cells}")] {
      paste_at(tab, slot, column, [row])
      kept = if design == "" { "" } else { ink }
      expect tab.texts(cell(slot, :design)).join("") == design
      expect tab.texts(cell(slot, :ink)).join("") == kept

      changes = [had_design or design != "", true, kept == ink and (had_design or ink != "")]
      expect news(tab).starts_with("Changed {changes.count(it => it)} cell")
      tab.press("control+z")
    }
  }
}

test "a set is pasted onto the clean rows that a search shows, though they then move" {
  tab = after_reclaiming(["A03", "A07"])
  tab.type("Group by", "Mesh")
  tab.type("Search", "clean")
  paste_at(tab, "A03", :design, two_screen_set)
  tab.type("Search", "new tee")
  expect row_text(tab, "A03") == "A03 New Tee 156 Red Good Mar 1, 2027 Complete set of 2"
  expect row_text(tab, "A07") == "A07 New Tee 110 Black Good Mar 1, 2027 Complete set of 2"
}
