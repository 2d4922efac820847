// Burn and Printed.
import test_tabs { BrowserTab, css, open_tab }
import ./steps {
  add_job, add_reprint, clear_needs, jobs_shown, lines_shown, reclaim, row_found, row_text,
  shortfalls, totals,
}

with test_tabs

fn open_with_no_needs() -> BrowserTab {
  tab = open_tab("/")
  clear_needs(tab)
  tab
}

test "a broken set is mended by a wash and a burn, and Printed dates it" {
  set_time_limit(3m)
  tab = open_with_no_needs()
  expect tab.texts(css(".strays .frame b")).has("A10")
  add_reprint(tab, "Pedal Pushers")
  expect lines_shown(tab, "Pedal Pushers") == ["Teal 156 on A10", "Black 230 to burn, no screen"]
  expect not tab.texts(css(".strays .frame b")).has("A10") and shortfalls(tab)[3] == "1 short"

  tab.click("Mark for me")
  tab.click("Confirm reclaim")
  sheet: List<Text> = ["C01 Blue Heron Brewing Sky Blue 230 Pedal Pushers, Black"]
  expect tab.texts(css(".lines tbody tr")) == sheet
  tab.click("Close")
  tab.click("Burn Pedal Pushers")
  tab.click("Printed Pedal Pushers")
  expect jobs_shown(tab).is_empty() and totals(tab) == ["0", "0", "0"]
  expect ["A10", "C01", "D07"].map(slot => row_found(tab, slot)) == [
    "A10 Pedal Pushers 156 Teal Good Mar 1, 2027 Complete set of 2",
    "C01 Pedal Pushers 230 Black Good Mar 1, 2027 Complete set of 2",
    "D07 Pedal Pushers 230 Black Torn May 31, 2026 Torn never counts",
  ]

  tab.click("Pull sheets")
  expect tab.texts(css(".lines tbody tr")) == sheet
  tab.click("Close")
  tab.click("Undo")
  expect lines_shown(tab, "Pedal Pushers") == ["Teal 156 on A10", "Black 230 on C01"]
  expect row_found(tab, "A10").ends_with("May 31, 2026 Tomorrow")
}

test "marked screens are given out, and can be burned in any order once they're washed" {
  set_time_limit(3m)
  tab = open_with_no_needs()
  add_job(tab, "Fox Run", ["White|110", "Red|110"])
  add_job(tab, "Gull Bay", ["Black|110"])
  for slot in ["A04", "A12", "B10"] { tab.click(css(".rack [aria-label='Slot {slot}']")) }
  fox_run: List<Text> = ["White 110 to burn on B10", "Red 110 to burn on A04"]
  expect lines_shown(tab, "Fox Run") == fox_run and tab.count(css(".unwashed")) == 3
  expect lines_shown(tab, "Gull Bay") == ["Black 110 to burn on A12"]
  for (design, slot) in [("Fox Run", "B10"), ("Gull Bay", "A12")] {
    tab.click("Burn {design}")
    expect tab.is_visible(
      "Nothing was burned, since {slot} is only marked. Confirm the reclaim first."
    )
  }

  tab.click("Confirm reclaim")
  expect tab.texts(css(".lines tbody tr")) == [
    "A04 Dot's Diner Red 110 Fox Run, Red",
    "A12 Kowalski Reunion Royal Blue 110 Gull Bay, Black",
    "B10 Vote Marisol Red 110 Fox Run, White",
  ]

  tab.click("Close")
  tab.click("Burn Gull Bay")
  expect lines_shown(tab, "Gull Bay") == ["Black 110 on A12"]
  expect lines_shown(tab, "Fox Run") == fox_run and tab.count(css(".unwashed")) == 0
  tab.click("Burn Fox Run")
  expect row_found(tab, "B10") == "B10 Fox Run 110 White Good Mar 1, 2027 Tomorrow"
  expect row_found(tab, "A04") == "A04 Fox Run 110 Red Worn Mar 1, 2027 Tomorrow"
  expect totals(tab) == ["0", "0", "0"]
}

test "a repeated ink needs two screens, and one Undo takes back the whole burn" {
  set_time_limit(3m)
  tab = open_with_no_needs()
  reclaim(tab, ["A12"])
  tab.click("Close")
  add_job(tab, "Fox Run", ["White|110", "White|110"])
  expect lines_shown(tab, "Fox Run") == ["White 110 to burn on A12", "White 110 to burn, no screen"]
  expect shortfalls(tab)[0] == "1 short"
  tab.click("Burn Fox Run")
  expect tab.is_visible("Nothing was burned, since Fox Run has no screen for White 110.")
  tab.click("Printed Fox Run")
  expect tab.is_visible("Fox Run still has a line to burn.")
  expect row_found(tab, "A12") == "A12 110 Worn Sep 7, 2025 Clean"

  tab.click("B10, 110 mesh")
  tab.click("Confirm reclaim")
  tab.click("Close")
  expect lines_shown(tab, "Fox Run") == ["White 110 to burn on B10", "White 110 to burn on A12"]
  tab.click("Burn Fox Run")
  expect ["A12", "B10"].map(slot => row_found(tab, slot)) == [
    "A12 Fox Run 110 White Worn Mar 1, 2027 Tomorrow",
    "B10 Fox Run 110 White Good Mar 1, 2027 Tomorrow",
  ]

  tab.click("Undo")
  expect ["A12", "B10"].map(slot => row_found(tab, slot))
    == ["A12 110 Worn Sep 7, 2025 Clean", "B10 110 Good Dec 26, 2024 Clean"]
}

test "the form says how many lines a set lacks, and burning them completes it" {
  set_time_limit(3m)
  tab = open_with_no_needs()
  reclaim(tab, ["A03"])
  tab.click("Close")
  tab.click("Add job")
  tab.type("Design to print", "Moth & Lantern Tour")
  expect [1, 2, 3].map(n => "{tab.value("Ink of line {n}")} {tab.value("Mesh of line {n}")}")
    == ["Gold 230", "Purple 230", "Black 305"]
  expect tab.texts(css(".offer [role=status]")) == ["Its set has 4, so 1 line is missing."]

  tab.click("Add line")
  tab.type("Ink of line 4", "White")
  tab.type("Mesh of line 4", "156")
  expect tab.count(css(".offer [role=status]")) == 0
  tab.click("Save the job")
  expect lines_shown(tab, "Moth & Lantern Tour")[3] == "White 156 to burn on A03"
  expect totals(tab) == ["0", "0", "0"]
  tab.click("Burn Moth & Lantern Tour")
  tab.click("Printed Moth & Lantern Tour")
  expect row_text(tab, "A03").ends_with("Complete set of 4")
}

test "a job that's all on the rack has nothing to burn, and Printed can be undone and redone" {
  set_time_limit(3m)
  tab = open_tab("/")
  add_reprint(tab, "Ace Plumbing")
  tab.click("Burn Ace Plumbing")
  expect tab.is_visible("Ace Plumbing has no line to burn.")
  tab.click("Printed Ace Plumbing")
  expect tab.is_visible("Ace Plumbing is off the list, and its screens are dated today.")
  for target in ["Undo", "Redo"] { tab.click(target) }
  expect tab.is_visible("Redid printing Ace Plumbing.")
  expect row_found(tab, "A18") == "A18 Ace Plumbing 110 Navy Good Mar 1, 2027 Complete set of 1"
}
