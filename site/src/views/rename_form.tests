import test_tabs { BrowserTab, css, open_blank_tab, open_tab }
import ../steps {
  add_job, add_reprint, begin_rename, cell, edit_cell, jobs_shown, lines_shown, reclaim, rename,
  row_text, shortfalls, slots_shown, totals,
}

with test_tabs

fn rows_shown(tab: BrowserTab) -> List<Text> { tab.texts(css(".ledger tbody tr")) }

fn slots_named(tab: BrowserTab, design: Str) -> List<Text> {
  designs = tab.texts(css(".ledger tbody tr > :nth-child(3)"))
  slots = slots_shown(tab)
  var named = List<Text>()
  for at, shown in designs {
    if shown == design { named.push(slots[at]) }
  }

  named
}

fn problems(tab: BrowserTab) -> List<Text> { tab.texts(css(".rename-form [role=alert]")) }

test "a whole set is renamed in one step of Undo, which outlasts a reload" {
  set_time_limit(3m)
  tab = open_tab("/")
  before = rows_shown(tab)
  rename(tab, "A11", " Lantern   Tour ")
  expect slots_named(tab, "Lantern Tour") == ["A03", "A11", "B04", "D02"]
  expect row_text(tab, "A11") == "A11 Lantern Tour 230 Gold Good Feb 6, 2026 Complete set of 4"
  after = before.map(row => row.replace("Moth & Lantern Tour", "Lantern Tour"))
  expect rows_shown(tab) == after and tab.is_visible("70 screens, 25 designs")

  tab.click("Undo")
  expect rows_shown(tab) == before and tab.is_disabled("Undo")
  expect tab.is_visible("Undid renaming Moth & Lantern Tour to Lantern Tour.")
  tab.click("Redo")
  tab.reload()
  expect rows_shown(tab) == after
  tab.click("Mark for me")
  expect tab.texts(css(".spoiled h3")).sorted()
    == ["Lantern Tour", "Otter Creek Camp", "Rollergirls"]
}

test "a gap goes with the set, the old name is free, and a pull sheet keeps it" {
  set_time_limit(3m)
  tab = open_tab("/")
  reclaim(tab, ["A03"])
  tab.click("Close")
  tab.click("More for A03")
  expect tab.is_visible("Remove from the rack") and not tab.is_visible("Rename its set…")
  tab.press("escape")

  rename(tab, "A11", "Lantern Tour")
  stray = "A11 Lantern Tour 230 Gold Good Feb 6, 2026 Stray set has 3 of 4"
  expect row_text(tab, "A11") == stray
  tab.click("Pull sheets")
  expect tab.texts(css(".lines tbody tr")) == ["A03 Moth & Lantern Tour White 156"]
  tab.click("Close")

  edit_cell(tab, "A03", :design, "Moth & Lantern Tour")
  expect row_text(tab, "A03").ends_with("Complete set of 1") and row_text(tab, "A11") == stray
  tab.click("Undo")
  edit_cell(tab, "A03", :design, "lantern tour")
  expect ["A03", "A11"].all(slot => row_text(tab, slot).ends_with("Complete set of 4"))
}

test "screens that are torn or hidden are renamed too" {
  set_time_limit(3m)
  tab = open_tab("/")
  tab.type("Search", "A15")
  tab.press("enter")
  expect slots_shown(tab) == ["A15"]
  rename(tab, "A15", "Heron Ales")
  tab.click("Show all")
  expect slots_named(tab, "Heron Ales") == ["A15", "B07", "C01", "C02"]
  expect row_text(tab, "A15").ends_with("Stray set has 3 of 4") and totals(tab) == ["0", "17", "0"]
}

test "a refusal says why, and neither it, the same name nor Cancel is a step of Undo" {
  set_time_limit(3m)
  tab = open_tab("/")
  before = rows_shown(tab)
  rename(tab, "A04", " ")
  expect problems(tab) == ["A set needs a name."]
  tab.type("New name", "ACE  plumbing")
  expect problems(tab).is_empty()
  tab.click("Save the name")
  expect problems(tab) == ["There's already a set called Ace Plumbing."]
  tab.type("New name", "Dot's Diner")
  tab.click("Save the name")
  expect not tab.is_visible("New name")

  begin_rename(tab, "A04")
  tab.type("New name", "Dot's Cafe")
  tab.click("Cancel")
  expect rows_shown(tab) == before and tab.is_disabled("Undo")
  begin_rename(tab, "A04")
  expect tab.value("New name") == "Dot's Diner" and tab.is_focused("New name")
}

test "a new case keeps the marks, and one Undo brings back those that a new name took off" {
  set_time_limit(3m)
  tab = open_tab("/")
  tab.click("Reclaim A04")
  expect totals(tab) == ["1", "16", "1"]
  rename(tab, "A04", "DOT'S DINER")
  expect slots_named(tab, "DOT'S DINER") == ["A04", "C03"] and tab.is_checked("Reclaim A04")
  rename(tab, "A04", "Dot's Cafe")
  expect not tab.is_checked("Reclaim A04") and totals(tab) == ["0", "17", "0"]
  tab.click("Undo")
  expect slots_named(tab, "DOT'S DINER") == ["A04", "C03"] and tab.is_checked("Reclaim A04")
}

test "the set that was just broken stays at the top when its case is corrected" {
  set_time_limit(3m)
  tab = open_tab("/")
  for slot in ["A03", "A04"] { tab.click("Reclaim {slot}") }
  rename(tab, "A04", "DOT'S DINER")
  expect tab.texts(css(".spoiled h3")) == ["DOT'S DINER", "Moth & Lantern Tour"]
}

test "an entered size goes with the set" {
  set_time_limit(3m)
  tab = open_tab("/")
  tab.double_click(cell("A04", :standing))
  tab.type(css(".full-size input"), "3")
  tab.press("tab")
  tab.click("Close")
  rename(tab, "A04", "Dot's Cafe")
  stray = "A04 Dot's Cafe 110 Red Worn Nov 24, 2026 Stray set has 2 of 3"
  expect row_text(tab, "A04") == stray
  tab.reload()
  expect row_text(tab, "A04") == stray
}

test "a torn screen that was replaced stays replaced" {
  set_time_limit(3m)
  tab = open_tab("/")
  edit_cell(tab, "D07", :ink, "")
  reclaim(tab, ["C01"])
  tab.click("Close")
  edit_cell(tab, "C01", :design, "Pedal Pushers")
  expect row_text(tab, "A10").ends_with("Complete set of 2")
  rename(tab, "D07", "Pedal Club")
  complete = "A10 Pedal Club 156 Teal Good May 31, 2026 Complete set of 2"
  expect row_text(tab, "A10") == complete
  tab.click("More for D07")
  tab.click("Remove from the rack")
  expect row_text(tab, "A10") == complete and row_text(tab, "D07") == ""
}

test "a hold and a job go with the set, and one Undo brings their name back" {
  set_time_limit(3m)
  tab = open_tab("/")
  add_reprint(tab, "Westside Wolves")
  add_job(tab, "Fox Run", ["White|110"])
  (lines, short) = (lines_shown(tab, "Westside Wolves"), shortfalls(tab))
  rename(tab, "A08", "fox run")
  expect problems(tab) == ["Fox Run is already on the list."]
  tab.type("New name", "Wolves")
  tab.press("enter")
  expect row_text(tab, "C08") == "C08 Wolves 156 Silver Good Feb 10, 2027 Held Playoff hoodies"
  expect jobs_shown(tab) == ["Wolves", "Fox Run"]
  expect lines_shown(tab, "Wolves") == lines and shortfalls(tab) == short
  tab.click("Undo")
  expect jobs_shown(tab) == ["Westside Wolves", "Fox Run"]
  expect row_text(tab, "C08").ends_with("Held Playoff hoodies")
}

test "a rename is judged on what another tab has done since the form opened" {
  set_time_limit(3m)
  (first, second) = (open_tab("/"), open_tab("/"))
  begin_rename(first, "A04")
  first.type("New name", "Elk")
  rename(second, "A18", "ELK")
  first.click("Save the name")
  expect problems(first) == ["There's already a set called ELK."]
  rename(second, "C03", "Dot's Cafe")
  first.click("Save the name")
  expect problems(first) == ["That set is no longer in the rack."]
  expect slots_named(second, "Dot's Cafe") == ["A04", "C03"]
}

test "a set can be renamed on a phone" {
  set_time_limit(3m)
  tab = open_blank_tab()
  tab.add_touch_screen()
  tab.resize(390, 800)
  tab.visit("/")
  for target in ["More for A04", "Rename its set…"] { tab.tap(target) }
  form = tab.bounding_box(css(".rename-form"))
  expect form.x >= 0.0 and form.x + form.width <= 390.0
  expect not tab.overflows_horizontally(css(".rename-form"))
  tab.type("New name", "Dot's Cafe")
  tab.tap("Save the name")
  expect slots_named(tab, "Dot's Cafe") == ["A04", "C03"]
}
