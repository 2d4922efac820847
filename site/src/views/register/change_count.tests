import test_tabs { BrowserTab, css, open_tab }
import ../../steps { cell, news, paste_at, row_text }

with test_tabs

fn inks(tab: BrowserTab) -> List<Text> {
  tab.texts(cell("A03", :ink)) + tab.texts(cell("A04", :ink))
}

test "an undone paste isn't reported, until it's pasted again" {
  tab = open_tab("/")
  paste_at(tab, "A03", :ink, ["Red", "Blue"])
  expect news(tab) == "Changed 2 cells"
  tab.click("Undo")
  expect inks(tab) == ["White", "Red"] and news(tab) == ""
  paste_at(tab, "A03", :ink, ["Red", "Blue"])
  expect inks(tab) == ["Red", "Blue"] and news(tab) == "Changed 2 cells"
  tab.press("control+z")
  expect inks(tab) == ["White", "Red"] and news(tab) == ""
}

test "the line only counts changes that still stand, whatever follows the Undo" {
  set_time_limit(3m)
  tab = open_tab("/")
  for is_pasted in [true, false] {
    tab.click(cell("A03", :ink))
    tab.press("shift+down")
    if is_pasted { tab.paste(css("[role=grid]"), "Lime") } else { tab.press("delete") }
    tab.click("Reclaim A05")
    expect news(tab) == "Changed 2 cells"
    for _ in 0..2 { tab.press("control+z") }
    expect inks(tab) == ["White", "Red"] and news(tab) == ""
    tab.click("Reclaim A06")
    expect news(tab) == ""
  }

  // What the grid says next still shows, though it changes nothing.
  paste_at(tab, "A03", :standing, ["Clean"])
  expect news(tab) == "Changed 0 cells. 1 cell can't be edited."
  paste_at(tab, "A03", :mesh, ["1560"])
  expect news(tab).starts_with("Nothing was changed.")
}

test "a paste that leaves a set's name as it was isn't reported as a change" {
  tab = open_tab("/")
  paste_at(tab, "A04", :design, ["DOT'S DINER"])
  expect row_text(tab, "A04").starts_with("A04 Dot's Diner")
    and not tab.is_visible("Changed 1 cell")
  paste_at(tab, "A04", :design, ["Elk Lodge"])
  expect tab.is_visible("Changed 1 cell")
}
