import test_tabs { BrowserTab, css, open_tab }
import ../steps { add_reprint, cell, filter_by, paste_at, row_text, slots_shown }

with test_tabs

test "a click on a heading sorts by that column" {
  tab = open_tab("/")
  tab.click("Last use")
  expect slots_shown(tab)[..3] == ["B10", "B11", "A12"]
}

test "a sort holds through a search, and after Show all" {
  tab = open_tab("/")
  for _ in 0..2 { tab.click("Mesh") }
  expect slots_shown(tab)[..4] == ["B08", "B13", "B14", "C02"]
  tab.type("Search", "Moth")
  expect slots_shown(tab) == ["D02", "A11", "B04", "A03"]
  tab.click("Show all")
  expect slots_shown(tab)[..4] == ["B08", "B13", "B14", "C02"]
}

test "a set is still broken when the search hides its torn screen" {
  tab = open_tab("/")
  tab.type("Search", "heron white")
  expect slots_shown(tab) == ["A15"]
  expect row_text(tab, "A15").ends_with("Stray set has 3 of 4")
  expect tab.is_visible("Showing 1 of 70. Sets and shortfalls still count the whole rack.")
  tab.click("Show all")
  expect slots_shown(tab)[0] == "A01"
}

test "a filter's rows can be grouped by mesh or by design" {
  tab = open_tab("/")
  filter_by(tab, "Condition", "Torn")
  expect slots_shown(tab) == ["B11", "C02", "C13", "D07"]
  tab.type("Group by", "Mesh")
  expect slots_shown(tab) == ["B11", "C13", "D07", "C02"]
  tab.type("Group by", "Design")
  expect slots_shown(tab) == ["C13", "C02", "D07", "B11"]
}

test "a mark says what it breaks, and the rest of the set become companions" {
  tab = open_tab("/")
  tab.click("Reclaim A03")
  expect row_text(tab, "A03").ends_with("Marked breaks a set of 4")
  expect row_text(tab, "A11").ends_with("Companion no extra cost")
  tab.click("Reclaim A10")
  expect row_text(tab, "A10").ends_with("Marked breaks nothing")
}

test "a group's heading judges the whole set or mesh, whatever the search hides" {
  tab = open_tab("/")
  tab.click("Reclaim A03")
  tab.type("Search", "230 gold")
  tab.type("Group by", "Design")
  expect tab.texts(css(".summary")) == ["Your marks break this set"]
  tab.type("Search", "156 teal")
  expect tab.texts(css(".summary")) == ["Broken, with 1 of 2"]
  tab.type("Group by", "Mesh")
  expect tab.texts(css(".summary")) == ["6 needed, 5 short"]
}

test "a design's heading says if it's listed or held, and whether it's complete" {
  set_time_limit(3m)
  tab = open_tab("/")
  add_reprint(tab, "Pedal Pushers")
  tab.type("Group by", "Design")
  tab.type("Search", "Pedal Pushers")
  expect tab.texts(css(".summary")) == ["Tomorrow. Broken, with 1 of 2"]
  tab.type("Search", "Harbor Half Marathon")
  expect tab.texts(css(".summary")) == ["Held. Complete set of 4"]
}

test "Enter marks a row in the first column, and opens its menu in the last" {
  tab = open_tab("/")
  tab.click("Reclaim A03")
  for key in ["down", "enter"] { tab.press(key) }
  expect tab.is_checked("Reclaim A04")
  for key in ["end", "enter", "end", "enter"] { tab.press(key) }
  expect slots_shown(tab)[2..4] == ["A03", "A05"]
}

test "a double click on a box marks it and unmarks it" {
  tab = open_tab("/")
  tab.double_click("Reclaim A03")
  expect not tab.is_checked("Reclaim A03") and tab.is_enabled("Undo")
}

test "a design is struck through if it's broken, or the marks break it" {
  tab = open_tab("/")
  tab.click("Reclaim A03")
  tab.type("Search", "305")
  expect tab.texts(css(".struck")) == ["Blue Heron Brewing", "Moth & Lantern Tour"]
}

test "a paste that's refused names the row by its slot" {
  tab = open_tab("/")
  paste_at(tab, "A04", :mesh, ["110", "1560"])
  expect tab.has_text(css(".register [role=status]"), "Nothing was changed. In A05, Mesh")
}

test "a search starts from the top, and one that finds nothing says so and can be cleared" {
  tab = open_tab("/")
  tab.scroll_by(css(".ledger"), 0.0, 200.0)
  expect not tab.bounding_box(cell("A01", :slot)).overlaps(tab.bounding_box(css(".ledger")))
  tab.type("Search", " o")
  expect tab.bounding_box(cell("A01", :slot)).overlaps(tab.bounding_box(css(".ledger")))
  expect tab.value("Search") == " o"
  tab.type("Search", "zebra")
  expect tab.is_visible("No results")
  tab.click("Clear filters")
  expect slots_shown(tab)[0] == "A01" and tab.value("Search") == "" and tab.is_focused("Search")
}

test "each new search puts the cursor back on the first row" {
  tab = open_tab("/")
  for (search, first) in [("o", "A01"), ("ot", "A03")] {
    tab.click(cell("A06", :ink))
    tab.type("Search", search)
    expect steps.cursor_slot(tab) == first
  }
}
