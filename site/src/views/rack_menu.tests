import test_tabs { BrowserTab, css, open_tab }
import ../steps { choose, open_backup, row_text, totals }

with test_tabs

test "a backup brings back an emptied rack, with its holds and marks" {
  tab = open_tab("/")
  tab.click("Reclaim A03")
  choose(tab, "Download a backup")
  choose(tab, "Start an empty rack…")
  tab.click("Switch")
  expect tab.is_visible("The rack is empty.") and totals(tab) == ["0", "17", "0"]

  open_backup(tab, tab.downloads()[0].body)
  tab.click("Switch")
  expect totals(tab) == ["1", "16", "1"]
  expect row_text(tab, "A01").ends_with("Held 200 finisher shirts")
}

test "declining, or opening some other file, leaves the rack alone" {
  tab = open_tab("/")
  choose(tab, "Start an empty rack…")
  tab.click("Cancel")
  open_backup(tab, `{"name": "not a rack"}`)
  expect tab.is_visible("There's no rack in that file.")
  expect tab.is_visible("70 screens, 25 designs") and tab.is_disabled("Undo")
}
