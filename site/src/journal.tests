import test_tabs { css, open_tab }
import ./steps { enter_need, reclaim, totals }

with test_tabs

test "one undo reverses a whole reclaim, and one redo makes it again" {
  tab = open_tab("/")
  expect tab.is_disabled("Undo")
  for slot in ["A03", "A04", "A10"] { tab.click("Reclaim {slot}") }
  before = tab.texts(css(".ledger tbody tr"))
  tab.click("Confirm reclaim")
  tab.click("Close")
  after = tab.texts(css(".ledger tbody tr"))
  expect after != before

  tab.click("Undo")
  expect tab.is_visible("Undid the reclaim.")
  expect tab.texts(css(".ledger tbody tr")) == before
  expect totals(tab) == ["3", "14", "2"] and tab.is_disabled("Pull sheets")

  tab.click("Redo")
  expect tab.texts(css(".ledger tbody tr")) == after
  expect tab.is_enabled("Pull sheets")
}

test "the keys undo and redo a step at a time" {
  tab = open_tab("/")
  for slot in ["A03", "A04"] { tab.click("Reclaim {slot}") }
  tab.press("control+z")
  expect tab.is_checked("Reclaim A03") and not tab.is_checked("Reclaim A04")
  tab.press("control+shift+z")
  expect totals(tab) == ["2", "15", "2"]
  tab.click("Clear marks")
  expect totals(tab) == ["0", "17", "0"]
  tab.press("control+z")
  expect totals(tab) == ["2", "15", "2"]
}

test "the rack and the needs outlast a reload, and so does the undo of a reclaim" {
  tab = open_tab("/")
  enter_need(tab, 110, "5")
  reclaim(tab, ["A03", "A04"])
  tab.reload()
  expect totals(tab) == ["0", "16", "0"] and tab.is_enabled("Pull sheets")
  tab.click("Undo")
  expect totals(tab) == ["2", "16", "2"]
  expect tab.is_disabled("Undo") and tab.is_disabled("Pull sheets")
}

test "two tabs share one rack, and neither undoes the other's marks" {
  (first, second) = (open_tab("/"), open_tab("/"))
  first.click("Reclaim A03")
  second.click("Reclaim A04")
  expect totals(first) == ["2", "15", "2"] and first.is_disabled("Undo")
  second.click("Undo")
  expect first.is_checked("Reclaim A03") and not first.is_checked("Reclaim A04")
}

test "a saved rack that has a mark on a held screen isn't believed" {
  tab = open_tab("/")
  tab.click("Reclaim A03")
  text = tab.stored(:local, "book") else panic("nothing was saved")
  tab.store(:local, "book", text.replace("Moth & Lantern Tour", "Westside Wolves"))
  tab.reload()
  expect tab.has_text(css(".alert"), "couldn't be read") and totals(tab)[0] == "0"
}

test "the printer is told if the rack can't be saved" {
  tab = open_tab("/")
  tab.set_storage_full(true)
  tab.click("Reclaim A03")
  expect tab.has_text(css(".alert"), "wouldn't save") and totals(tab)[0] == "1"
}

test "after a reload, Undo can't skip a later change to reach a reclaim" {
  tab = open_tab("/")
  reclaim(tab, ["A03"])
  tab.click("Close")
  tab.click("Reclaim A04")
  tab.reload()
  expect totals(tab) == ["1", "15", "1"] and tab.is_disabled("Undo")
}

test "after a reload, Undo brings back the sheet that an eleventh reclaim pushed out" {
  set_time_limit(3m)
  tab = open_tab("/")
  for slot in ["A03", "A06", "A07", "A10", "B03", "B07", "B12", "B17", "C03", "C04", "C12"] {
    tab.click(css(".rack [aria-label='Slot {slot}']"))
    tab.click("Confirm reclaim")
    tab.press("escape")
  }

  tab.reload()
  tab.click("Undo")
  tab.click("Pull sheets")
  expect tab.texts(css(".lines tbody .slot")) == ["C04"]
  tab.type("Sheet", "No. 1, Mar 1, 2027")
  expect tab.texts(css(".lines tbody .slot")) == ["A03"]
}

test "one tab can undo the whole of a reclaim that another has just made" {
  (first, second) = (open_tab("/"), open_tab("/"))
  reclaim(second, ["A03", "A04"])
  first.click("Undo")
  expect totals(first) == ["2", "15", "2"] and first.is_disabled("Pull sheets")
  expect second.is_visible("That reclaim has been undone.")
}

test "all that's undone can be redone, even past a reclaim from before a reload" {
  tab = open_tab("/")
  reclaim(tab, ["A03"])
  tab.reload()
  tab.click("Reclaim A04")
  for _ in 0..2 { tab.press("control+z") }
  expect tab.is_checked("Reclaim A03") and tab.is_disabled("Undo")
  for _ in 0..2 { tab.press("control+shift+z") }
  expect tab.is_checked("Reclaim A04") and tab.is_enabled("Pull sheets")
}

test "Undo leaves the needs alone" {
  tab = open_tab("/")
  tab.click("Reclaim A03")
  enter_need(tab, 110, "9")
  tab.click("Undo")
  expect totals(tab) == ["0", "22", "0"]
}
