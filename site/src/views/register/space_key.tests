import test_tabs { css, open_tab }
import ../../steps { cell, row_text, slots_shown, totals }

with test_tabs

test "Space marks the cursor's row, unless it's held" {
  tab = open_tab("/")
  tab.click("Reclaim A03")
  tab.press("space")
  expect not tab.is_checked("Reclaim A03")
  tab.press("down")
  tab.press("space")
  expect tab.is_checked("Reclaim A04") and not tab.is_checked("Reclaim A03")
  for key in ["up", "up", "space"] { tab.press(key) }
  expect tab.is_visible("Harbor Half Marathon is held for a reorder, so it can't lose a screen.")
}

test "Space on a heading sorts, and marks nothing" {
  tab = open_tab("/")
  tab.click("Reclaim A03")
  tab.press_in("Last use", "space")
  expect slots_shown(tab)[0] == "B10" and tab.is_checked("Reclaim A03")
}

test "Space and then a click elsewhere erases nothing" {
  tab = open_tab("/")
  for column in [steps.Column.design, :ink, :last_use] {
    tab.click(cell("A04", column))
    tab.press("space")
    tab.click(cell("A05", :design))
    expect row_text(tab, "A04") == "A04 Dot's Diner 110 Red Worn Nov 24, 2026 Complete set of 2"
    expect totals(tab) == ["0", "17", "0"] and tab.is_disabled("Undo")
  }
}

test "Space is still typed inside an edit, and Delete still clears a cell" {
  tab = open_tab("/")
  tab.click(cell("A12", :design))
  for key in ["F", "o", "x", "space", "R", "u", "n", "enter"] { tab.press(key) }
  expect row_text(tab, "A12").starts_with("A12 Fox Run 110")
  tab.click(cell("A04", :design))
  tab.press("delete")
  expect row_text(tab, "A04") == "A04 110 Worn Nov 24, 2026 Clean"
}

// Option and Space types a no-break space on a Mac.
test "no kind of space begins an edit, in any column" {
  set_time_limit(3m)
  tab = open_tab("/")
  for column in steps.Column.all[1..] {
    for key in ["space", "shift+space", "\u{a0}", "\u{3000}"] {
      tab.click(cell("A04", column))
      tab.press(key)
      expect tab.count(steps.cell_editor()) == 0 and tab.is_focused(css("[role=grid]"))
    }
  }

  expect tab.is_disabled("Undo")
}
