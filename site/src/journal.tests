import test_tabs { css, open_tab }
import ./steps { enter_need, reclaim, totals }

with test_tabs

test "one undo reverses a whole reclaim, and one redo makes it again" {
  tab = open_tab("/")
  expect tab.is_disabled("Undo")
  for slot in ["A03", "A04", "A10"] { tab.click("Reclaim {slot}") }
  before = tab.texts(css(".ledger tbody tr"))
  tab.click("Confirm reclaim")
  tab.click("Close")
  after = tab.texts(css(".ledger tbody tr"))
  expect after != before

  tab.click("Undo")
  expect tab.is_visible("Undid the reclaim.")
  expect tab.texts(css(".ledger tbody tr")) == before
  expect totals(tab) == ["3", "14", "2"] and tab.is_disabled("Pull sheets")

  tab.click("Redo")
  expect tab.texts(css(".ledger tbody tr")) == after
  expect tab.is_enabled("Pull sheets")
}

test "the keys undo and redo a step at a time" {
  tab = open_tab("/")
  for slot in ["A03", "A04"] { tab.click("Reclaim {slot}") }
  tab.press("control+z")
  expect tab.is_checked("Reclaim A03") and not tab.is_checked("Reclaim A04")
  tab.press("control+shift+z")
  expect totals(tab) == ["2", "15", "2"]
  tab.click("Clear marks")
  expect totals(tab) == ["0", "17", "0"]
  tab.press("control+z")
  expect totals(tab) == ["2", "15", "2"]
}

test "the rack and the needs outlast a reload, and so does the undo of a reclaim" {
  tab = open_tab("/")
  enter_need(tab, 110, "5")
  reclaim(tab, ["A03", "A04"])
  tab.reload()
  expect totals(tab) == ["0", "16", "0"] and tab.is_enabled("Pull sheets")
  tab.click("Undo")
  expect totals(tab) == ["2", "16", "2"]
  expect tab.is_disabled("Undo") and tab.is_disabled("Pull sheets")
}

test "two tabs share one rack, and neither undoes the other's marks" {
  (first, second) = (open_tab("/"), open_tab("/"))
  first.click("Reclaim A03")
  second.click("Reclaim A04")
  expect totals(first) == ["2", "15", "2"] and first.is_disabled("Undo")
  second.click("Undo")
  expect first.is_checked("Reclaim A03") and not first.is_checked("Reclaim A04")
}

test "a saved rack that has a mark on a held screen isn't believed" {
  tab = open_tab("/")
  tab.click("Reclaim A03")
  text = tab.stored(:local, "book") else panic("nothing was saved")
  tab.store(:local, "book", text.replace("Moth & Lantern Tour", "Westside Wolves"))
  tab.reload()
  expect tab.has_text(css(".alert"), "couldn't be read") and totals(tab)[0] == "0"
}

test "the printer is told if the rack can't be saved" {
  tab = open_tab("/")
  tab.set_storage_full(true)
  tab.click("Reclaim A03")
  expect tab.has_text(css(".alert"), "wouldn't save") and totals(tab)[0] == "1"
}

test "after a reload, Undo can't skip a later change to reach a reclaim" {
  tab = open_tab("/")
  reclaim(tab, ["A03"])
  tab.click("Close")
  tab.click("Reclaim A04")
  tab.reload()
  expect totals(tab) == ["1", "15", "1"] and tab.is_disabled("Undo")
}
