import test_tabs { BrowserTab, css, open_tab }
import ../steps { add_screen, cell, edit_cell, paste_at, row_text, totals }

with test_tabs

test "holding a set takes its marks off, and the plan goes round it" {
  tab = open_tab("/")
  tab.click("Reclaim A03")
  tab.click("More for A11")
  tab.click("Hold or release its set…")
  expect tab.texts(css(".set-card li b")) == ["A03", "A11", "B04", "D02"]
  tab.type("Promised reorder", "Spring tour")
  tab.click("Hold this set")
  expect row_text(tab, "A03").ends_with("Held Spring tour") and totals(tab) == ["0", "17", "0"]
  tab.click("Mark for me")
  expect totals(tab)[1] == "0" and not tab.texts(css(".spoiled h3")).has("Moth & Lantern Tour")
}

test "a released set can be marked" {
  tab = open_tab("/")
  tab.double_click(cell("A01", :standing))
  tab.click("Release")
  tab.click("Close")
  tab.click("Reclaim A01")
  expect tab.texts(css(".spoiled h3")) == ["Harbor Half Marathon"]
}

test "releasing a set releases no other" {
  tab = open_tab("/")
  tab.double_click(cell("A01", :standing))
  tab.click("Release")
  tab.click("Close")
  expect row_text(tab, "A01").ends_with("Complete set of 4")
  expect row_text(tab, "A08").ends_with("Held Playoff hoodies")
  expect row_text(tab, "A13").ends_with("Held Monthly tote order")
}

test "a held set stays held when its size is entered" {
  tab = open_tab("/")
  tab.double_click(cell("A01", :standing))
  tab.type(css(".full-size input"), "5")
  tab.press("tab")
  tab.click("Close")
  tab.click(css(".rack [aria-label='Slot A01']"))
  expect row_text(tab, "A01").ends_with("Held but has only 4 of 5")
  expect not tab.is_visible("Reclaim A01") and totals(tab)[0] == "0"
}

test "a tear in a held set is shown on the rest of it" {
  tab = open_tab("/")
  edit_cell(tab, "A01", :condition, "Torn")
  expect row_text(tab, "A01").ends_with("Torn in a held set")
  expect row_text(tab, "A02").ends_with("Held but has only 3 of 4")
}

test "a set's full size can be corrected, but not to less than it has" {
  tab = open_tab("/")
  tab.double_click(cell("A04", :standing))
  for (typed, standing) in [("3", "Stray set has 2 of 3"), ("1", "Complete set of 2")] {
    tab.type(css(".full-size input"), typed)
    tab.press("tab")
    expect row_text(tab, "A04").ends_with(standing)
  }
}

test "a card that closed when another tab took its set away stays closed" {
  set_time_limit(3m)
  (first, second) = (open_tab("/"), open_tab("/"))
  first.double_click(cell("A12", :standing))
  expect first.is_visible(css(".set-card"))
  clicks: List<Text> = each(
    ["Reclaim A12", "Confirm reclaim", "Close"],
    ["More for A12", "Remove from the rack"],
    ["More", "Start an empty rack…", "Switch"],
  )

  for target in clicks + ["Undo"] { second.click(target) }
  expect row_text(first, "A12").contains("Kowalski") and not first.is_visible(css(".set-card"))
}

fn holds_kept(tab: BrowserTab) -> Bool {
  promises = [
    ("A01", "200 finisher shirts"),
    ("A08", "Playoff hoodies"),
    ("A13", "Monthly tote order"),
  ]

  promises.all(((slot, note)) => row_text(tab, slot).ends_with("Held {note}"))
}

test "marks, reclaims, edits, additions and removals end no hold, even in the held set" {
  set_time_limit(3m)
  tab = open_tab("/")
  runs: List<List<Text>> = [
    ["Reclaim A03", "Reclaim A03", "Reclaim A04", "Clear marks"],
    ["Mark for me", "Confirm reclaim", "Close"],
    ["More for A02", "Remove from the rack", "More for A03", "Remove from the rack"],
  ]

  for targets in runs {
    for target in targets { tab.click(target) }
    expect holds_kept(tab)
  }

  edit_cell(tab, "A01", :ink, "Gray")
  paste_at(tab, "A07", :design, ["Westside Wolves", "WESTSIDE WOLVES"])
  expect holds_kept(tab)

  add_screen(tab, "A17", 110, design: "Night Owl Coffee")
  expect holds_kept(tab) and row_text(tab, "A17").ends_with("Held Monthly tote order")

  edit_cell(tab, "A12", :design, "Fox Run")
  tab.double_click(cell("A12", :standing))
  tab.click("Hold this set")
  expect holds_kept(tab) and row_text(tab, "A12").ends_with("Held")
}
