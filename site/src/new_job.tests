// Writing new jobs onto the screens that a reclaim has left clean.
import test_tabs { BrowserTab, open_tab }
import ./steps { edit_cell, row_text }

with test_tabs

fn after_reclaiming(slots: [Str]) -> BrowserTab {
  tab = open_tab("/")
  steps.reclaim(tab, slots)
  tab.click("Close")
  tab
}

// The grid only draws the rows that are in view, so this searches for them.
fn is_lucky_cat_complete(tab: BrowserTab) -> Bool {
  tab.type("Search", "lucky cat")
  ["A07", "B01", "B02", "D11"].all(slot => row_text(tab, slot).ends_with("Complete set of 4"))
}

test "a design that's typed by mistake and cleared leaves its set complete" {
  tab = after_reclaiming(["A03"])
  edit_cell(tab, "A03", :design, "Lucky Cat Ramen")
  edit_cell(tab, "A03", :design, "")
  expect is_lucky_cat_complete(tab)
  tab.reload()
  expect is_lucky_cat_complete(tab)
  tab.click("Reclaim A07")
  expect row_text(tab, "A07").ends_with("breaks a set of 4")
}

test "a design that's typed by mistake and typed over leaves its set complete" {
  tab = after_reclaiming(["A03"])
  edit_cell(tab, "A03", :design, "Lucky Cat Ramen")
  edit_cell(tab, "A03", :design, "Lucky Cat Back")
  expect is_lucky_cat_complete(tab)
  expect row_text(tab, "A03").ends_with("Complete set of 1")
}

test "a set that lacked a screen before a slip lacks it still" {
  tab = after_reclaiming(["A03"])
  edit_cell(tab, "A03", :design, "Moth & Lantern Tour")
  expect row_text(tab, "A11").ends_with("Complete set of 4")
  edit_cell(tab, "A03", :design, "")
  expect row_text(tab, "A11").ends_with("Stray set has 3 of 4")
}

test "a slip that's only noticed after a reclaim and a reload leaves no gap of its own" {
  tab = after_reclaiming(["A03"])
  edit_cell(tab, "A03", :design, "Otter Creek Camp")
  steps.reclaim(tab, ["A05"])
  tab.reload()
  edit_cell(tab, "A03", :design, "")
  expect row_text(tab, "A06").ends_with("Stray set has 2 of 3")
}

test "typing over a screen that has an ink leaves a gap, and keeps its date" {
  tab = open_tab("/")
  edit_cell(tab, "A04", :design, "Elk Lodge")
  expect row_text(tab, "A04") == "A04 Elk Lodge 110 Red Worn Nov 24, 2026 Complete set of 1"
  tab.type("Search", "diner")
  expect row_text(tab, "C03").ends_with("Stray set has 1 of 2")
}
