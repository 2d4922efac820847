import test_tabs { css, open_tab }
import ./steps { add_job, add_reprint, row_text, slots_shown }

with test_tabs

test "the register opens with a row for each screen, in rack order" {
  tab = open_tab("/")
  expect tab.is_visible("70 screens, 25 designs")
  expect slots_shown(tab)[..3] == ["A01", "A02", "A03"]
  expect row_text(tab, "A01")
    == "A01 Harbor Half Marathon 110 White Good Jan 19, 2027 Held 200 finisher shirts"
  expect row_text(tab, "A04") == "A04 Dot's Diner 110 Red Worn Nov 24, 2026 Complete set of 2"
  expect row_text(tab, "A10") == "A10 Pedal Pushers 156 Teal Good May 31, 2026 Stray set has 1 of 2"
}

test "the page fits a phone, and a laptop shows every column" {
  tab = open_tab("/")
  tab.resize(390, 800)
  expect not tab.overflows_horizontally(css("html"))
  tab.resize(1280, 800)
  expect not tab.overflows_horizontally(css(".ledger"))
}

test "the page stands up to random use" {
  set_time_limit(3m)
  tab = open_tab("/")
  tab.click("Mark for me")
  tab.run_random_steps(60)
}

test "and so does one that has jobs" {
  set_time_limit(4m)
  tab = open_tab("/")
  add_reprint(tab, "Pedal Pushers")
  add_job(tab, "Fox Run", ["White|110", "|355"])
  tab.click("Mark for me")
  tab.click("Edit Fox Run")
  tab.run_random_steps(40)
}
