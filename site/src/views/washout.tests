import test_tabs { css, open_tab }
import ../steps { enter_need, slots_shown, totals }

with test_tabs

test "a mark brings its companions forward, even those that the search hides" {
  tab = open_tab("/")
  expect totals(tab) == ["0", "17", "0"]
  tab.type("Search", "A03")
  expect slots_shown(tab) == ["A03"]
  tab.click("Reclaim A03")
  expect totals(tab) == ["1", "16", "1"]
  expect tab.texts(css(".spoiled h3")) == ["Moth & Lantern Tour"]
  expect tab.texts(css(".spoiled .wanted")) == ["A11 230", "B04 230", "D02 305"]

  tab.click("A11, 230 mesh")
  expect totals(tab) == ["2", "15", "1"]
  expect tab.is_visible("2 of 4 marked. Last printed Feb 6, 2026.")
}

test "a companion isn't pressed on the printer once its mesh is covered" {
  tab = open_tab("/")
  tab.click("Reclaim A03")
  enter_need(tab, 230, "0")
  expect tab.texts(css(".spoiled .wanted")) == ["D02 305"]
}

test "the newest broken set is first, and goes with its last mark" {
  tab = open_tab("/")
  tab.click("Reclaim A03")
  tab.click("Reclaim A04")
  tab.click("A11, 230 mesh")
  expect tab.texts(css(".spoiled h3")) == ["Dot's Diner", "Moth & Lantern Tour"]
  tab.click("A04, 110 mesh")
  expect tab.texts(css(".spoiled h3")) == ["Moth & Lantern Tour"]
}

test "the strays leave out torn screens, and marking one breaks no set" {
  tab = open_tab("/")
  expect tab.texts(css(".strays .frame b")) == ["A10", "A15", "B07", "B10", "C01", "C15", "D16"]
  tab.click("B10, 110 mesh")
  expect totals(tab) == ["1", "16", "0"]
}
