import test_tabs { css, open_tab }
import ./steps { reclaim, totals }

with test_tabs

test "one undo reverses a whole reclaim, and one redo makes it again" {
  tab = open_tab("/")
  expect tab.is_disabled("Undo")
  for slot in ["A03", "A04", "A10"] { tab.click("Reclaim {slot}") }
  before = tab.texts(css(".ledger tbody tr"))
  tab.click("Confirm reclaim")
  tab.click("Close")
  after = tab.texts(css(".ledger tbody tr"))
  expect after != before

  tab.click("Undo")
  expect tab.is_visible("Undid the reclaim.")
  expect tab.texts(css(".ledger tbody tr")) == before
  expect totals(tab) == ["3", "14", "2"] and tab.is_disabled("Pull sheets")

  tab.click("Redo")
  expect tab.texts(css(".ledger tbody tr")) == after
  expect tab.is_enabled("Pull sheets")
}

test "the keys undo and redo a step at a time" {
  tab = open_tab("/")
  for slot in ["A03", "A04"] { tab.click("Reclaim {slot}") }
  tab.press("control+z")
  expect tab.is_checked("Reclaim A03") and not tab.is_checked("Reclaim A04")
  tab.press("control+shift+z")
  expect totals(tab) == ["2", "15", "2"]
  tab.click("Clear marks")
  expect totals(tab) == ["0", "17", "0"]
  tab.press("control+z")
  expect totals(tab) == ["2", "15", "2"]
}
