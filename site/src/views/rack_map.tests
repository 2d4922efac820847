import test_tabs { css, open_tab }
import ../steps { reclaim, totals }

with test_tabs

test "the picture has each screen in its slot, and a click there marks it" {
  tab = open_tab("/")
  expect tab.texts(css(".bay b")) == ["A", "B", "C", "D"]
  tab.click(css(".edge[aria-label='Slot D15']"))
  expect totals(tab)[0] == "0"

  // D14 is empty, so D17 is the sixteenth screen in its bay.
  tab.click(css(".edge[aria-label='Slot D17']"))
  expect totals(tab) == ["1", "16", "1"]
  expect (tab.attribute(css(".edge.marked"), "style") else "").contains("grid-column-start: 17")
  expect tab.attribute(css(".edge.companion"), "data-tip")
    == "D18: Static Bloom, 230 mesh. Companion."
  expect ["held", "torn", "stray", "costly"].map(name => tab.count(css(".edge.{name}")))
    == [10, 4, 7, 47]
}

test "pointing at a screen picks out just its set" {
  tab = open_tab("/")
  tab.hover(css(".edge[aria-label='Slot A04']"))
  expect tab.count(css(".edge.related")) == 2
  expect ["A04", "C03"].all(slot => tab.count(css(".related[aria-label='Slot {slot}']")) == 1)
}

test "a click on a torn or a clean screen says why it isn't marked" {
  tab = open_tab("/")
  reclaim(tab, ["A12"])
  tab.click("Close")
  tab.click(css(".edge[aria-label='Slot D07']"))
  expect tab.is_visible("That screen is torn, so washing it won't help.")
  tab.click(css(".edge[aria-label='Slot A12']"))
  expect tab.is_visible("That screen is clean already.") and totals(tab) == ["0", "16", "0"]
}
