import test_tabs { css, open_tab }
import ../steps { reclaim, row_text, shortfalls, totals }

with test_tabs

test "the sheet has every marked screen in rack order, however the register is shown" {
  tab = open_tab("/")
  for target in ["D16, 156 mesh", "Reclaim A11", "Reclaim A04", "Reclaim A03"] { tab.click(target) }
  tab.click("Design")
  tab.type("Search", "tidepool")
  tab.click("Confirm reclaim")
  expect tab.texts(css(".lines tbody tr")) == [
    "A03 Moth & Lantern Tour White 156",
    "A04 Dot's Diner Red 110",
    "A11 Moth & Lantern Tour Gold 230",
    "D16 Big Sur Surf Club Yellow 156",
  ]
  expect tab.texts(css(".sums p")) == [
    "4 screens: 1 of 110 mesh, 2 of 156 mesh, 1 of 230 mesh",
    "Sets broken: Moth & Lantern Tour, Dot's Diner",
  ]
}

test "reclaimed screens are clean and still count, and their companions become strays" {
  tab = open_tab("/")
  expect tab.is_disabled("Confirm reclaim")
  reclaim(tab, ["A03"])
  tab.click("Close")
  expect row_text(tab, "A03") == "A03 156 Good Feb 6, 2026 Clean"
  expect row_text(tab, "A11").ends_with("Stray set has 3 of 4")
  expect shortfalls(tab)[1] == "5 short" and totals(tab) == ["0", "16", "0"]
  expect tab.is_disabled("Confirm reclaim")
}

test "an earlier sheet can be opened again" {
  tab = open_tab("/")
  for slot in ["A03", "A04"] {
    reclaim(tab, [slot])
    tab.press("escape")
  }

  tab.click("Pull sheets")
  expect tab.texts(css(".lines tbody .slot")) == ["A04"]
  tab.type("Sheet", "No. 1, Mar 1, 2027")
  expect tab.texts(css(".lines tbody .slot")) == ["A03"]
}

test "the sheet prints without the register behind it" {
  tab = open_tab("/")
  reclaim(tab, ["A03"])
  expect tab.is_visible(css(".ledger")) and tab.is_visible("Print")
  tab.set_printing(true)
  expect tab.is_visible("Pull sheet no. 1") and not tab.is_visible("Print")
  expect not tab.is_visible(css(".ledger"))
}

test "a phone shows every column of the sheet" {
  tab = open_tab("/")
  tab.click("Mark for me")
  tab.click("Confirm reclaim")
  tab.resize(390, 800)
  expect not tab.overflows_horizontally(css(".lines"))
}
