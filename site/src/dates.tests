// What Last use becomes when a design is written on a clean screen.
import test_tabs { BrowserTab, css, open_tab }
import ./steps { edit_cell, enter_need, open_after_reclaiming, paste_at, row_text, totals }

with test_tabs

test "a new design is dated today, so the plan spares it" {
  set_time_limit(2m)
  tab = open_after_reclaiming(["A15"])
  tab.type("Search", "110")
  steps.reclaim(tab, ["B10"])
  tab.click("Close")
  edit_cell(tab, "A15", :design, "Elk Lodge")
  edit_cell(tab, "B10", :design, "Spring Fair")
  expect row_text(tab, "A15") == "A15 Elk Lodge 110 Good Mar 1, 2027 Complete set of 1"
  expect row_text(tab, "B10") == "B10 Spring Fair 110 Good Mar 1, 2027 Complete set of 1"

  enter_need(tab, 110, "1")
  for mesh in [156, 200, 230, 305] { enter_need(tab, mesh, "0") }
  tab.click("Mark for me")
  expect tab.is_checked("Reclaim A12") and totals(tab) == ["1", "0", "1"]
}

test "a new design's date can be edited, and outlasts a design that's typed over it" {
  tab = open_after_reclaiming(["A03"])
  edit_cell(tab, "A03", :design, "Elk Lodge")
  edit_cell(tab, "A03", :last_use, "2027-01-05")
  edit_cell(tab, "A03", :design, "Spring Fair")
  expect row_text(tab, "A03") == "A03 Spring Fair 156 Good Jan 5, 2027 Complete set of 1"
}

test "a pasted design is dated today if its date is blank, or is the washed design's" {
  tab = open_after_reclaiming(["A03", "A04"])
  paste_at(tab, "A03", :design, ["New Tee|156||Good|2026-02-06", "New Tee|110||Worn|"])
  expect row_text(tab, "A03") == "A03 New Tee 156 Good Mar 1, 2027 Complete set of 2"
  expect row_text(tab, "A04") == "A04 New Tee 110 Worn Mar 1, 2027 Complete set of 2"
}

test "a pasted design keeps its own date" {
  tab = open_after_reclaiming(["A03"])
  paste_at(tab, "A03", :design, ["New Tee|156|Red|Good|2027-01-05"])
  expect row_text(tab, "A03") == "A03 New Tee 156 Red Good Jan 5, 2027 Complete set of 1"
}
