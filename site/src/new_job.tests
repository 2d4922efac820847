// Writing new jobs onto the screens that a reclaim has left clean.
import test_tabs { BrowserTab, open_tab }
import ./steps { edit_cell, enter_need, paste_at, row_text, totals }

with test_tabs

fn after_reclaiming(slots: [Str]) -> BrowserTab {
  tab = open_tab("/")
  steps.reclaim(tab, slots)
  tab.click("Close")
  tab
}

// The grid only draws the rows that are in view, so this searches for them.
fn is_lucky_cat_complete(tab: BrowserTab) -> Bool {
  tab.type("Search", "lucky cat")
  ["A07", "B01", "B02", "D11"].all(slot => row_text(tab, slot).ends_with("Complete set of 4"))
}

test "a design that's typed by mistake and cleared leaves its set complete" {
  tab = after_reclaiming(["A03"])
  edit_cell(tab, "A03", :design, "Lucky Cat Ramen")
  edit_cell(tab, "A03", :design, "")
  expect is_lucky_cat_complete(tab)
  tab.reload()
  expect is_lucky_cat_complete(tab)
  tab.click("Reclaim A07")
  expect row_text(tab, "A07").ends_with("breaks a set of 4")
}

test "a design that's typed by mistake and typed over leaves its set complete" {
  tab = after_reclaiming(["A03"])
  edit_cell(tab, "A03", :design, "Lucky Cat Ramen")
  edit_cell(tab, "A03", :design, "Lucky Cat Back")
  expect is_lucky_cat_complete(tab)
  expect row_text(tab, "A03").ends_with("Complete set of 1")
}

test "a set that lacked a screen before a slip lacks it still" {
  tab = after_reclaiming(["A03"])
  edit_cell(tab, "A03", :design, "Moth & Lantern Tour")
  expect row_text(tab, "A11").ends_with("Complete set of 4")
  edit_cell(tab, "A03", :design, "")
  expect row_text(tab, "A11").ends_with("Stray set has 3 of 4")
}

test "a slip that's only noticed after a reclaim and a reload leaves no gap of its own" {
  tab = after_reclaiming(["A03"])
  edit_cell(tab, "A03", :design, "Otter Creek Camp")
  steps.reclaim(tab, ["A05"])
  tab.reload()
  edit_cell(tab, "A03", :design, "")
  expect row_text(tab, "A06").ends_with("Stray set has 2 of 3")
}

test "typing over a screen that has an ink leaves a gap, and keeps its date" {
  tab = open_tab("/")
  edit_cell(tab, "A04", :design, "Elk Lodge")
  expect row_text(tab, "A04") == "A04 Elk Lodge 110 Red Worn Nov 24, 2026 Complete set of 1"
  tab.type("Search", "diner")
  expect row_text(tab, "C03").ends_with("Stray set has 1 of 2")
}

test "a new job is dated today, so the plan spares it" {
  tab = after_reclaiming(["A15"])
  tab.type("Search", "110")
  steps.reclaim(tab, ["B10"])
  tab.click("Close")
  edit_cell(tab, "A15", :design, "Elk Lodge")
  edit_cell(tab, "B10", :design, "Spring Fair")
  expect row_text(tab, "A15") == "A15 Elk Lodge 110 Good Mar 1, 2027 Complete set of 1"
  expect row_text(tab, "B10") == "B10 Spring Fair 110 Good Mar 1, 2027 Complete set of 1"

  enter_need(tab, 110, "1")
  for mesh in [156, 200, 230, 305] { enter_need(tab, mesh, "0") }
  tab.click("Mark for me")
  expect tab.is_checked("Reclaim A12") and totals(tab) == ["1", "0", "1"]
}

test "a new job's date can be edited, and outlasts a design that's typed over it" {
  tab = after_reclaiming(["A03"])
  edit_cell(tab, "A03", :design, "Elk Lodge")
  edit_cell(tab, "A03", :last_use, "2027-01-05")
  edit_cell(tab, "A03", :design, "Spring Fair")
  expect row_text(tab, "A03") == "A03 Spring Fair 156 Good Jan 5, 2027 Complete set of 1"
}

test "a pasted job is dated today if its date is blank, or is the washed design's" {
  tab = after_reclaiming(["A03", "A04"])
  paste_at(tab, "A03", :design, ["New Job|156||Good|2026-02-06", "New Job|110||Worn|"])
  expect row_text(tab, "A03") == "A03 New Job 156 Good Mar 1, 2027 Complete set of 2"
  expect row_text(tab, "A04") == "A04 New Job 110 Worn Mar 1, 2027 Complete set of 2"
}
