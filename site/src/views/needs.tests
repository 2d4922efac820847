import test_tabs { css, open_tab }
import ../steps { opening_shortfalls, shortfalls, slots_shown }

with test_tabs

test "a mark takes one off its own mesh's shortfall, whatever the search hides" {
  tab = open_tab("/")
  expect shortfalls(tab) == opening_shortfalls
  tab.click("Reclaim A04")
  tab.type("Search", "tidepool")
  expect not slots_shown(tab).has("A04")
  expect shortfalls(tab) == ["3 short", "6 short", "2 short", "4 short", "1 short"]
  expect tab.attribute(css(".need:first-child .gauge div"), "style") == "width: 25%;"
  tab.click("Show all")
  tab.click("Reclaim A04")
  expect shortfalls(tab) == opening_shortfalls
}

test "a need can be met, passed or left blank" {
  tab = open_tab("/")
  tab.click("Reclaim A04")
  tab.click("Reclaim A05")
  tab.type("110 mesh", "1")
  expect shortfalls(tab)[0] == "Covered"
  expect tab.texts(css(".need small"))[0] == "2 marked, 1 spare"
  tab.type("110 mesh", "")
  expect shortfalls(tab)[0] == "Not needed"
}

// Of the ten screens of 305 mesh, one is torn and one is held.
test "a need that the rack can't meet says by how much" {
  tab = open_tab("/")
  tab.type("305 mesh", "11")
  expect tab.texts(css(".need small"))[4] == "0 marked, 3 can't be had"
}

// The shortfall follows each key, so what counts is the last whole number that the field held.
test "a need that isn't a count goes back to the one that the shortfall is for" {
  tab = open_tab("/")
  for (typed, kept) in [("-1", "4"), ("2.5", "2"), ("1000", "100")] {
    tab.type("110 mesh", typed)
    tab.press("tab")
    expect tab.value("110 mesh") == kept and shortfalls(tab)[0] == "{kept} short"
  }
}
