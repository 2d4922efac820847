// Curly quotes and apostrophes in names.
import test_tabs { BrowserTab, css, open_tab }
import ./steps {
  add_reprint, edit_cell, enter_need, jobs_shown, lines_shown, reclaim, rename, row_text,
  slots_shown, totals,
}

with test_tabs

test "a job that's typed with a curly apostrophe keeps the set that has a straight one" {
  set_time_limit(3m)
  tab = open_tab("/")
  for mesh in [110, 156, 200, 230, 305] { enter_need(tab, mesh, "0") }
  tab.type("Search", "choir")
  tab.click("Reclaim C17")
  add_reprint(tab, "St. Anne’s Choir")
  expect lines_shown(tab, "St. Anne's Choir") == ["Maroon 156 on C17", "Gold 110 on C18"]
  expect row_text(tab, "C17").ends_with("Tomorrow") and totals(tab) == ["0", "0", "0"]
  add_reprint(tab, "St. Anne's Choir")
  expect tab.is_visible("St. Anne's Choir is already on the list.")
  expect jobs_shown(tab) == ["St. Anne's Choir"]
}

test "a curly apostrophe joins a set and can't start another, but a rename can respell it" {
  set_time_limit(3m)
  tab = open_tab("/")
  rename(tab, "A12", "Dot’s Diner")
  expect tab.texts(css(".rename-form [role=alert]"))
    == ["There's already a set called Dot's Diner."]
  tab.click("Cancel")

  reclaim(tab, ["A04"])
  tab.click("Close")
  edit_cell(tab, "A04", :design, "Dot’s Diner")
  tab.type("Search", "diner")
  expect row_text(tab, "A04") == "A04 Dot's Diner 110 Worn Mar 1, 2027 Complete set of 2"
  expect row_text(tab, "C03").ends_with("Complete set of 2")

  tab.click("Reclaim C03")
  rename(tab, "C03", "Dot’s Diner")
  expect ["A04", "C03"].all(slot => row_text(tab, slot).starts_with("{slot} Dot’s Diner"))
  expect tab.is_checked("Reclaim C03")
}

test "a search with a curly apostrophe finds the set that has a straight one" {
  tab = open_tab("/")
  tab.type("Search", "Dot’s")
  expect slots_shown(tab) == ["A04", "C03"]
}
