import test_tabs { BrowserTab, css, open_tab }
import ../steps { enter_need, totals }

with test_tabs

fn advice(tab: BrowserTab) -> Text { tab.texts(css(".advice p")).join("") }

// Trying every combination shows that no two sets will do. Of the 21 threes that will, this one's
// most recently printed set is the oldest.
test "the page can make all the marks" {
  tab = open_tab("/")
  expect advice(tab) == "The best plan breaks 3 sets."
  tab.click("Mark for me")
  expect totals(tab) == ["17", "0", "3"]
  expect tab.texts(css(".spoiled h3")) == ["Moth & Lantern Tour", "Otter Creek Camp", "Rollergirls"]
  expect advice(tab) == "No plan breaks fewer sets than this."
  tab.click("Undo")
  expect totals(tab) == ["0", "17", "0"]
}

test "marking the rest keeps the printer's own mark, and then offers a better plan" {
  tab = open_tab("/")
  tab.click("Reclaim A12")
  tab.click("Mark the rest")
  expect totals(tab) == ["17", "0", "4"] and tab.is_checked("Reclaim A12")
  tab.click("Use that plan")
  expect totals(tab) == ["17", "0", "3"] and not tab.is_checked("Reclaim A12")
}

// Ten of the 70 screens are held, and four are torn.
test "needs beyond the rack take no held or torn screen, and the sheet has all the rest" {
  tab = open_tab("/")
  for mesh in [110, 156, 200, 230, 305] { enter_need(tab, mesh, "20") }
  tab.click("Mark for me")
  expect totals(tab) == ["56", "44", "18"]
  expect advice(tab).starts_with("Even at best you'll be 44 short.")
  tab.click("Confirm reclaim")
  expect tab.count(css(".lines tbody tr")) == 56
}

test "with no needs there's nothing to wash" {
  tab = open_tab("/")
  for mesh in [110, 156, 200, 230, 305] { enter_need(tab, mesh, "0") }
  expect advice(tab) == "There's nothing to wash for tomorrow."
}
