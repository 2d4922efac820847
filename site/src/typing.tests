// What's typed goes to the screen that the cursor was put on, however the list changes.
import test_tabs { BrowserTab, css, open_tab }
import ./steps { cell, reclaim, row_text, slots_shown }

with test_tabs

fn press_keys(tab: BrowserTab, keys: [Str]) {
  for key in keys { tab.press(key) }
}

fn type_word(tab: BrowserTab, word: Str) {
  for letter in word.chars { tab.press("{letter}") }
}

fn cursor_slot(tab: BrowserTab) -> Text {
  id = tab.attribute(css("[role=grid]"), "aria-activedescendant") else ""
  tab.texts(css("tr:has([id='{id}']) .slot")).join("")
}

fn filter(tab: BrowserTab, column: Str, choice: Str) {
  tab.click("Filter by {column}")
  tab.click(css("[role=menuitemcheckbox], label", showing: choice))
  tab.press("escape")
}

// This leaves the cursor on the row's mesh.
fn type_fox(tab: BrowserTab, slot: Str) {
  tab.click(cell(slot, :design))
  type_word(tab, "Fox")
  tab.press("tab")
}

fn type_lime(tab: BrowserTab) {
  tab.press("right")
  type_word(tab, "Lime")
  tab.press("enter")
}

test "a row that the search no longer finds takes the rest of its typing, and then goes" {
  tab = open_tab("/")
  tab.type("Search", "Moth")
  type_fox(tab, "A03")
  type_lime(tab)
  expect row_text(tab, "A11").starts_with("A11 Moth & Lantern Tour 230 Gold")
  expect slots_shown(tab) == ["A11", "B04", "D02"] and cursor_slot(tab) == "A11"
  tab.click("Show all")
  expect row_text(tab, "A03").starts_with("A03 Fox 156 Lime")
}

test "a design can be typed down the rows that a search finds" {
  tab = open_tab("/")
  tab.type("Search", "Moth")
  tab.click(cell("A03", :design))
  for _ in 0..4 { press_keys(tab, ["F", "o", "x", "enter"]) }
  tab.type("Search", "Fox")
  expect slots_shown(tab) == ["A03", "A11", "B04", "D02"]
}

test "a clean screen takes its design and its ink while only clean ones are shown" {
  set_time_limit(3m)
  tab = open_tab("/")
  reclaim(tab, ["A10", "A12"])
  tab.click("Close")
  filter(tab, "Standing", "Clean")
  type_fox(tab, "A10")
  type_lime(tab)
  expect slots_shown(tab) == ["A12"] and row_text(tab, "A12") == "A12 110 Worn Sep 7, 2025 Clean"
  tab.click("Show all")
  expect row_text(tab, "A10").starts_with("A10 Fox 156 Lime")
}
