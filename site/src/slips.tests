// Correcting a design that was typed on a screen by mistake.
import test_tabs { BrowserTab, css, open_tab }
import ./steps { cell, edit_cell, open_after_reclaiming, row_found, row_text }

with test_tabs

const lucky_cat_slots = ["A07", "B01", "B02", "D11"]

test "a design that's typed by mistake and cleared leaves its set complete" {
  set_time_limit(2m)
  tab = open_after_reclaiming(["A03"])
  edit_cell(tab, "A03", :design, "Lucky Cat Ramen")
  edit_cell(tab, "A03", :design, "")
  expect lucky_cat_slots.all(slot => row_found(tab, slot).ends_with("Complete set of 4"))
  tab.reload()
  expect lucky_cat_slots.all(slot => row_found(tab, slot).ends_with("Complete set of 4"))
  tab.click("Reclaim A07")
  expect row_text(tab, "A07").ends_with("breaks a set of 4")
}

test "a design that's typed by mistake and typed over leaves its set complete" {
  set_time_limit(2m)
  tab = open_after_reclaiming(["A03"])
  edit_cell(tab, "A03", :design, "Lucky Cat Ramen")
  edit_cell(tab, "A03", :design, "Lucky Cat Back")
  expect lucky_cat_slots.all(slot => row_found(tab, slot).ends_with("Complete set of 4"))
  expect row_text(tab, "A03").ends_with("Complete set of 1")
}

test "a set that lacked a screen before a slip lacks it still" {
  tab = open_after_reclaiming(["A03"])
  edit_cell(tab, "A03", :design, "Moth & Lantern Tour")
  expect row_text(tab, "A11").ends_with("Complete set of 4")
  edit_cell(tab, "A03", :design, "")
  expect row_text(tab, "A11").ends_with("Stray set has 3 of 4")
}

test "a slip that's only noticed after a reclaim and a reload leaves no gap of its own" {
  set_time_limit(2m)
  tab = open_after_reclaiming(["A03"])
  edit_cell(tab, "A03", :design, "Otter Creek Camp")
  steps.reclaim(tab, ["A05"])
  tab.reload()
  edit_cell(tab, "A03", :design, "")
  expect row_text(tab, "A06").ends_with("Stray set has 2 of 3")
}

test "a slip doesn't lower a size that was entered" {
  tab = open_after_reclaiming(["A12"])
  tab.double_click(cell("A04", :standing))
  tab.type(css(".full-size input"), "4")
  tab.press("tab")
  tab.click("Close")
  edit_cell(tab, "A12", :design, "Dot's Diner")
  expect row_text(tab, "A04").ends_with("Stray set has 3 of 4")
  edit_cell(tab, "A12", :design, "")
  expect row_text(tab, "A04").ends_with("Stray set has 2 of 4")
}

test "typing over a screen that has an ink leaves a gap, and keeps its date" {
  tab = open_tab("/")
  edit_cell(tab, "A04", :design, "Elk Lodge")
  expect row_text(tab, "A04") == "A04 Elk Lodge 110 Red Worn Nov 24, 2026 Complete set of 1"
  expect row_found(tab, "C03").ends_with("Stray set has 1 of 2")
}

test "a held set doesn't give up a screen that joined it by a slip" {
  tab = open_after_reclaiming(["A03"])
  edit_cell(tab, "A03", :design, "Westside Wolves")
  edit_cell(tab, "A03", :design, "")
  expect tab.is_visible("Westside Wolves is held for a reorder, so it can't lose a screen.")
  expect row_text(tab, "A03").starts_with("A03 Westside Wolves")
}
