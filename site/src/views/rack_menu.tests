import test_tabs { BrowserTab, css, open_tab }
import ../steps {
  add_reprint, choose, edit_cell, enter_need, jobs_shown, lines_shown, open_backup, reclaim,
  row_found, row_text, shortfalls, totals,
}

with test_tabs

test "a backup brings back an emptied rack, with its holds and marks" {
  tab = open_tab("/")
  tab.click("Reclaim A03")
  choose(tab, "Download a backup")
  choose(tab, "Start an empty rack…")
  tab.click("Switch")
  expect tab.is_visible("The rack is empty.") and totals(tab) == ["0", "17", "0"]

  open_backup(tab, tab.downloads()[0].body)
  tab.click("Switch")
  expect totals(tab) == ["1", "16", "1"]
  expect row_text(tab, "A01").ends_with("Held 200 finisher shirts")
}

test "declining, or opening some other file, leaves the rack alone" {
  tab = open_tab("/")
  choose(tab, "Start an empty rack…")
  tab.click("Cancel")
  open_backup(tab, `{"name": "not a rack"}`)
  expect tab.is_visible("There's no rack in that file.")
  expect tab.is_visible("70 screens, 25 designs") and tab.is_disabled("Undo")
}

test "bringing back the sample rack keeps the jobs, the needs and the sheets, and can be undone" {
  set_time_limit(3m)
  tab = open_tab("/")
  add_reprint(tab, "Dot's Diner")
  reclaim(tab, ["A12"])
  tab.click("Close")
  enter_need(tab, 110, "7")
  choose(tab, "Bring back the sample rack…")
  expect tab.is_visible("Switch to the sample rack?")
  tab.click("Switch")
  expect row_found(tab, "A12").starts_with("A12 Kowalski Reunion")
  expect row_text(tab, "A04").ends_with("Tomorrow") and totals(tab) == ["0", "20", "0"]
  tab.click("Pull sheets")
  expect tab.texts(css(".lines tbody .slot")) == ["A12"]
  tab.click("Close")
  tab.click("Undo")
  expect row_found(tab, "A12").ends_with("Clean") and totals(tab) == ["0", "19", "0"]
}

test "the jobs aren't in a backup, and are judged on whatever rack there is" {
  set_time_limit(3m)
  tab = open_tab("/")
  tab.click("Reclaim A04")
  choose(tab, "Download a backup")
  add_reprint(tab, "Dot's Diner")
  open_backup(tab, tab.downloads()[0].body)
  tab.click("Switch")
  expect jobs_shown(tab) == ["Dot's Diner"]
  expect row_text(tab, "A04").ends_with("Tomorrow") and totals(tab)[0] == "0"

  edit_cell(tab, "A04", :design, "Fox Run")
  expect lines_shown(tab, "Dot's Diner") == ["Red 110 to burn, no screen", "Cream 156 on C03"]
  expect shortfalls(tab)[..2] == ["5 short", "6 short"]

  choose(tab, "Start an empty rack…")
  tab.click("Switch")
  expect lines_shown(tab, "Dot's Diner")
    == ["Red 110 to burn, no screen", "Cream 156 to burn, no screen"]
  expect shortfalls(tab)[..2] == ["5 short", "7 short"]
  choose(tab, "Download a backup")
  expect tab.downloads().map(file => file.body.contains("Dot's Diner")) == [true, false]
}
