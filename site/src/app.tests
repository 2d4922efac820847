import test_tabs { css, open_tab }
import ./steps {
  add_job, add_reprint, add_screen, choose, clear_needs, row_text, slots_shown, totals,
}

with test_tabs

test "the register opens with a row for each screen, in rack order" {
  tab = open_tab("/")
  expect tab.is_visible("70 screens, 25 designs")
  expect slots_shown(tab)[..3] == ["A01", "A02", "A03"]
  expect row_text(tab, "A01")
    == "A01 Harbor Half Marathon 110 White Good Jan 19, 2027 Held 200 finisher shirts"
  expect row_text(tab, "A04") == "A04 Dot's Diner 110 Red Worn Nov 24, 2026 Complete set of 2"
  expect row_text(tab, "A10") == "A10 Pedal Pushers 156 Teal Good May 31, 2026 Stray set has 1 of 2"
}

test "the page fits a phone, and a laptop shows every column" {
  tab = open_tab("/")
  tab.resize(390, 800)
  expect not tab.overflows_horizontally(css("html"))
  tab.resize(1280, 800)
  expect not tab.overflows_horizontally(css(".ledger"))
}

test "the page stands up to random use" {
  set_time_limit(3m)
  tab = open_tab("/")
  tab.click("Mark for me")
  tab.run_random_steps(60)
}

test "a page that has jobs stands up to random use" {
  set_time_limit(4m)
  tab = open_tab("/")
  add_reprint(tab, "Pedal Pushers")
  add_job(tab, "Fox Run", ["White|110", "|355"])
  tab.click("Mark for me")
  tab.click("Edit Fox Run")
  tab.run_random_steps(40)
}

test "README.md's example runs as shown" {
  tab = open_tab("/")
  expect totals(tab) == ["0", "17", "0"]
  tab.click("Mark for me")
  expect totals(tab) == ["17", "0", "3"] and tab.is_visible("No plan breaks fewer sets than this.")
  tab.click("Confirm reclaim")
  expect tab.texts(css(".lines tbody .slot")).join(" ")
    == "A03 A05 A06 A10 A11 A15 B04 B07 B10 B15 B17 B18 C01 C15 C16 D02 D16"
  expect tab.texts(css(".sums p")).last()
    == "Sets broken: Moth & Lantern Tour, Otter Creek Camp, Rollergirls"
}

test "an empty rack asks for a screen, and then counts and advises on a rack of one" {
  set_time_limit(3m)
  tab = open_tab("/")
  clear_needs(tab)
  choose(tab, "Start an empty rack…")
  tab.click("Switch")
  expect tab.is_visible("Add a screen, and its mesh will show here.")
  add_screen(tab, "A01", 110, design: "Fox Run")
  tab.click("Reclaim A01")
  expect tab.is_visible("1 screen, 1 design")
  expect tab.texts(css(".spoiled :is(h3, p)"))
    == ["Fox Run", "1 of 1 marked. No record of its last use."]
  expect tab.texts(css(".advice p")) == ["The best plan breaks no set."]
}
