import test_tabs { BrowserTab, css, open_tab }
import ../steps { add_screen, begin_screen, row_text, shortfalls, totals }

with test_tabs

test "a new clean screen cuts the shortfall" {
  tab = open_tab("/")
  add_screen(tab, "a17", 305)
  expect row_text(tab, "A17") == "A17 305 Good Clean" and shortfalls(tab)[4] == "Covered"
}

test "a new screen with a torn one's ink mends its set" {
  tab = open_tab("/")
  begin_screen(tab, "A17", "230")
  tab.type("Design on it", "pedal")
  for key in ["down", "enter"] { tab.press(key) }
  tab.type("Ink color", "black")
  tab.type("Last printed", "2026-05-31")
  tab.click("Add to the rack")
  expect row_text(tab, "A17").starts_with("A17 Pedal Pushers 230 Black Good May 31, 2026")
  expect row_text(tab, "A10").ends_with("Complete set of 2")
  tab.click("Reclaim A10")
  expect tab.texts(css(".spoiled .frame b")) == ["A10", "A17"]
}

test "a form with a taken slot, or with no mesh, adds nothing" {
  tab = open_tab("/")
  begin_screen(tab, "A3", "")
  expect tab.is_visible("There's already a screen in A03.") and tab.is_disabled("Add to the rack")
  tab.type("Rack slot", "A17")
  tab.click("Add to the rack")
  tab.click("Cancel")
  expect tab.is_visible("70 screens, 25 designs")
}

test "removing a screen breaks its set, and a held one can't be removed" {
  tab = open_tab("/")
  tab.click("Reclaim A03")
  for slot in ["A03", "A01"] {
    tab.click("More for {slot}")
    tab.click("Remove from the rack")
  }

  expect tab.is_visible("69 screens, 25 designs") and totals(tab) == ["0", "17", "0"]
  expect row_text(tab, "A11").ends_with("Stray set has 3 of 4")
  expect tab.is_visible("Harbor Half Marathon is held for a reorder, so it can't lose a screen.")
}
