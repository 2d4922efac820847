// Replacing a torn screen that has no ink.
import test_tabs { BrowserTab, css, open_tab }
import ./steps { edit_cell, row_found }

with test_tabs

// The grid only draws the rows that are in view, so this searches for the slot first.
fn edit_at(tab: BrowserTab, slot: Str, column: steps.Column, typed: Str) {
  tab.type("Search", slot)
  edit_cell(tab, slot, column, typed)
}

fn with_fox_run_on(slots: [Str]) -> BrowserTab {
  tab = open_tab("/")
  for slot in ["A03", "A11", "B04", "D02"] { tab.click(css(".rack [aria-label='Slot {slot}']")) }
  tab.click("Confirm reclaim")
  tab.click("Close")
  for slot in slots { edit_at(tab, slot, :design, "Fox Run") }
  tab
}

test "a new screen replaces a torn one with no ink, which can then be removed" {
  set_time_limit(3m)
  tab = with_fox_run_on(["A03", "A11"])
  edit_at(tab, "A11", :condition, "Torn")
  expect row_found(tab, "A03").ends_with("Stray set has 1 of 2")
  tab.reload()
  edit_at(tab, "B04", :design, "Fox Run")
  expect ["A03", "B04"].all(slot => row_found(tab, slot).ends_with("Complete set of 2"))
  tab.type("Search", "fox run")
  tab.click("More for A11")
  tab.click("Remove from the rack")
  expect steps.slots_shown(tab) == ["A03", "B04"]
  expect ["A03", "B04"].all(slot => row_found(tab, slot).ends_with("Complete set of 2"))
}

test "one new screen replaces only one of two torn ones" {
  set_time_limit(3m)
  tab = with_fox_run_on(["A03", "A11", "B04"])
  for slot in ["A11", "B04"] { edit_at(tab, slot, :condition, "Torn") }
  edit_at(tab, "D02", :design, "Fox Run")
  expect ["A03", "D02"].all(slot => row_found(tab, slot).ends_with("Stray set has 2 of 3"))
}

test "clearing a replaced torn screen's ink, and then its design, leaves no gap" {
  set_time_limit(3m)
  tab = open_tab("/")
  steps.reclaim(tab, ["A12"])
  tab.click("Close")
  edit_at(tab, "A04", :condition, "Torn")
  edit_at(tab, "A12", :design, "Dot's Diner")
  edit_at(tab, "A12", :ink, "Red")
  expect row_found(tab, "C03").ends_with("Complete set of 2")
  edit_at(tab, "A04", :ink, "")
  expect row_found(tab, "C03").ends_with("Complete set of 2")
  edit_at(tab, "A04", :design, "")
  expect row_found(tab, "C03").ends_with("Complete set of 2")
}
