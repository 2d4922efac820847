// Opening what an earlier version of the page saved. rules/old_saves.stet has the kinds.
import test_tabs { BrowserTab, css, open_tab }
import ./steps { add_job, lines_shown, reclaim, rename, row_text, totals }

with test_tabs

// A page that told curly quotes apart took these names for new ones, as this one does once their
// apostrophes are gone.
fn curl_saved_names(tab: BrowserTab) {
  saved = tab.stored(:local, "book") else panic("nothing was saved")
  tab.store(:local, "book", saved.replace("Annes", "Anne’s").replace("Dots", "Dot’s"))
  tab.reload()
}

test "a rack that told the apostrophes apart opens with all its sets, less a listed one's mark" {
  set_time_limit(3m)
  tab = open_tab("/")
  add_job(tab, "St. Annes Choir", ["Maroon|156", "Gold|110"])
  tab.click("Reclaim C17")
  rename(tab, "A12", "Dots Diner")
  curl_saved_names(tab)
  expect tab.is_visible("70 screens, 25 designs") and tab.count(css(".alert")) == 0
  expect ["A01", "A08", "A13"].all(slot => row_text(tab, slot).contains("Held"))
  expect lines_shown(tab, "St. Anne’s Choir") == ["Maroon 156 on C17", "Gold 110 on C18"]
  expect totals(tab)[0] == "0"
  expect row_text(tab, "A12") == "A12 Dot’s Diner 110 Royal Blue Worn Sep 7, 2025 Complete set of 1"
  expect row_text(tab, "A04") == "A04 Dot's Diner 110 Red Worn Nov 24, 2026 Complete set of 2"
}

test "an old save's last reclaim can be undone, though it washed a design that's now listed" {
  set_time_limit(3m)
  tab = open_tab("/")
  add_job(tab, "Dots Diner", ["Red|110"])
  reclaim(tab, ["A03", "A04"])
  curl_saved_names(tab)
  tab.click("Undo")
  expect lines_shown(tab, "Dot’s Diner") == ["Red 110 on A04"]
  expect tab.is_checked("Reclaim A03") and totals(tab)[0] == "1"
}
