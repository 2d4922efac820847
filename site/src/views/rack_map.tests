import test_tabs { css, open_tab }
import ../steps { totals }

with test_tabs

test "the picture has each screen in its slot, and a click there marks it" {
  tab = open_tab("/")
  expect tab.texts(css(".bay b")) == ["A", "B", "C", "D"]
  tab.click(css(".edge[aria-label='Slot D15']"))
  expect totals(tab)[0] == "0"

  // D14 is empty, so D17 is the sixteenth screen in its bay.
  tab.click(css(".edge[aria-label='Slot D17']"))
  expect totals(tab) == ["1", "16", "1"]
  expect (tab.attribute(css(".edge.marked"), "style") else "").contains("grid-column-start: 17")
  expect tab.attribute(css(".edge.companion"), "data-tip")
    == "D18: Static Bloom, 230 mesh. Companion."
  expect ["held", "torn", "stray", "costly"].map(name => tab.count(css(".edge.{name}")))
    == [10, 4, 7, 47]
}
