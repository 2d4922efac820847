import test_tabs { css, open_tab }
import ../steps { enter_need, opening_shortfalls, shortfalls, slots_shown }

with test_tabs

test "a mark takes one off its own mesh's shortfall, whatever the search hides" {
  tab = open_tab("/")
  expect shortfalls(tab) == opening_shortfalls
  tab.click("Reclaim A04")
  tab.type("Search", "tidepool")
  expect not slots_shown(tab).has("A04")
  expect shortfalls(tab) == ["3 short", "6 short", "2 short", "4 short", "1 short"]
  expect tab.attribute(css(".need:first-child .gauge div"), "style") == "width: 25%;"
  tab.click("Show all")
  tab.click("Reclaim A04")
  expect shortfalls(tab) == opening_shortfalls
}

test "a need can be met, passed or left blank" {
  tab = open_tab("/")
  tab.click("Reclaim A04")
  tab.click("Reclaim A05")
  enter_need(tab, 110, "1")
  expect shortfalls(tab)[0] == "Covered"
  expect tab.texts(css(".need small"))[0] == "2 marked, 1 spare"
  enter_need(tab, 110, "")
  expect shortfalls(tab)[0] == "Not needed"
}

// Of the ten screens of 305 mesh, one is torn and one is held.
test "a need that the rack can't meet says by how much" {
  tab = open_tab("/")
  enter_need(tab, 305, "11")
  expect tab.texts(css(".need small"))[4] == "0 marked, 3 can't be had"
}

test "a need that isn't a count is refused whole" {
  tab = open_tab("/")
  for typed in ["-1", "2.5", "1000"] {
    enter_need(tab, 110, typed)
    expect tab.value("110 mesh") == "4" and shortfalls(tab) == opening_shortfalls
  }
}
