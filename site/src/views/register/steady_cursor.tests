// What's typed goes to the screen that the cursor was put on, however the list changes.
import json
import test_tabs { BrowserTab, css, open_blank_tab, open_tab }
import ../../rules/book { Book }
import ../../rules/helpers { rack_of, screen_at }
import ../../steps {
  cell, cell_editor, cursor_slot, filter_by, paste_at, reclaim, row_text, slots_shown,
}

with test_tabs

fn press_keys(tab: BrowserTab, keys: [Str]) {
  for key in keys { tab.press(key) }
}

fn type_word(tab: BrowserTab, word: Str) {
  for letter in word.chars { tab.press("{letter}") }
}

// This leaves the cursor on the row's mesh.
fn type_fox(tab: BrowserTab, slot: Str) {
  tab.click(cell(slot, :design))
  type_word(tab, "Fox")
  tab.press("tab")
}

fn type_lime(tab: BrowserTab) {
  tab.press("right")
  type_word(tab, "Lime")
  tab.press("enter")
}

test "a row that the search no longer finds takes the rest of its typing, and then goes" {
  tab = open_tab("/")
  tab.type("Search", "Moth")
  type_fox(tab, "A03")
  type_lime(tab)
  expect row_text(tab, "A11").starts_with("A11 Moth & Lantern Tour 230 Gold")
  expect slots_shown(tab) == ["A11", "B04", "D02"] and cursor_slot(tab) == "A11"
  tab.click("Show all")
  expect row_text(tab, "A03").starts_with("A03 Fox 156 Lime")
}

test "a design can be typed down the rows that a search finds" {
  tab = open_tab("/")
  tab.type("Search", "Moth")
  tab.click(cell("A03", :design))
  for _ in 0..4 { press_keys(tab, ["F", "o", "x", "enter"]) }
  tab.type("Search", "Fox")
  expect slots_shown(tab) == ["A03", "A11", "B04", "D02"]
}

test "a clean screen takes its design and its ink while only clean ones are shown" {
  set_time_limit(3m)
  tab = open_tab("/")
  reclaim(tab, ["A10", "A12"])
  tab.click("Close")
  filter_by(tab, "Standing", "Clean")
  type_fox(tab, "A10")
  type_lime(tab)
  expect slots_shown(tab) == ["A12"] and row_text(tab, "A12") == "A12 110 Worn Sep 7, 2025 Clean"
  tab.click("Show all")
  expect row_text(tab, "A10").starts_with("A10 Fox 156 Lime")
}

test "a row stays after a paste, until the cursor leaves it or the search or a filter changes" {
  set_time_limit(3m)
  tab = open_tab("/")
  tab.type("Search", "Moth")
  paste_at(tab, "A03", :design, ["Fox", "Fox"])
  expect slots_shown(tab) == ["A03", "B04", "D02"] and cursor_slot(tab) == "A03"
  tab.click("Last use")
  expect slots_shown(tab) == ["A03", "B04", "D02"]
  tab.type("Search", "Moth Tour")
  expect slots_shown(tab) == ["B04", "D02"]

  type_fox(tab, "B04")
  filter_by(tab, "Condition", "Good")
  expect slots_shown(tab) == ["D02"]
  tab.press("control+z")
  type_fox(tab, "B04")
  press_keys(tab, ["down", "up"])
  expect slots_shown(tab) == ["D02"] and cursor_slot(tab) == "D02"
}

test "a click on another row's box marks it, though the row above it then goes" {
  tab = open_tab("/")
  tab.type("Search", "Moth")
  type_fox(tab, "A03")
  tab.click("Reclaim A11")
  expect slots_shown(tab) == ["A11", "B04", "D02"] and tab.is_checked("Reclaim A11")
}

test "a row that's only marked leaves a filtered list at once" {
  tab = open_tab("/")
  filter_by(tab, "Standing", "Stray")
  steps.edit_cell(tab, "A10", :mesh, "200")
  press_keys(tab, ["home", "space"])
  expect slots_shown(tab)[..2] == ["A10", "B07"]
}

test "a row stays while it's edited, whatever another tab does to it" {
  (first, second) = (open_tab("/"), open_tab("/"))
  first.type("Search", "Moth")
  first.click(cell("A03", :ink))
  type_word(first, "Li")
  steps.edit_cell(second, "A03", :design, "Fox")
  press_keys(first, ["m", "e", "enter"])
  expect row_text(second, "A03").starts_with("A03 Fox 156 Lime")
  expect slots_shown(first) == ["A11", "B04", "D02"] and cursor_slot(first) == "A11"
}

type Arrangement = searched | filtered | sorted | searched_and_sorted | folded

// A set of five, and then a set of one that comes after it in any order.
fn open_small_rack(arrangement: Arrangement) -> BrowserTab {
  screens = List.filled_by(5, at => screen_at("A{at + 1}", "Moth")) + [screen_at("B1", "Yak")]
  tab = open_blank_tab()
  tab.store(:local, "book", json.encode(Book { rack: rack_of(screens) }))
  tab.visit("/")
  if arrangement is :searched | :searched_and_sorted { tab.type("Search", "moth") }
  if arrangement is :sorted | :searched_and_sorted { tab.click("Design") }
  if arrangement == :filtered { filter_by(tab, "Standing", "Complete set") }
  if arrangement == :folded { tab.type("Group by", "Design") }
  tab
}

type Way =
  | tab
  | enter
  | paste
  | delete
  | click
  | double_click
  | tab_and_click
  | tab_and_double_click

// A hand seldom holds the mouse quite still.
fn click_unsteadily(tab: BrowserTab, target: Str) {
  (box, page) = (tab.bounding_box(target), tab.bounding_box(css("main")))
  tab.point_at(target, 10.0, 10.0)
  tab.pointer_down()
  tab.point_at(css("main"), box.x - page.x + 11.0, box.y - page.y + 10.0)
  tab.pointer_up()
}

// Takes A02 out of its set, and ends on a Mesh cell. Returns the slot that the cursor was put on.
fn change_design(tab: BrowserTab, way: Way, other: Str) -> Text {
  tab.click(cell("A02", :design))
  match way {
    :paste => tab.paste(css("[role=grid]"), "Yak")
    :delete => tab.press("delete")
    else => type_word(tab, "Yak")
  }

  if way is :tab | :tab_and_click | :tab_and_double_click { tab.press("tab") }
  if way == :enter { tab.press("enter") }
  match way {
    :tab => {}
    :enter | :paste | :delete => tab.press("right")
    :click | :tab_and_click => click_unsteadily(tab, cell(other, :mesh))
    :double_click | :tab_and_double_click => tab.double_click(cell(other, :mesh))
  }

  match way {
    :tab | :paste | :delete => "A02"
    :enter => "A03"
    else => other
  }
}

fn slots_of_mesh(tab: BrowserTab, mesh: Int) -> List<Text> {
  book = json.decode<Book>(tab.stored(:local, "book") else panic("nothing was saved"))
  book.rack.screens.filter(screen => screen.mesh == mesh).map(screen => "{screen.slot}")
}

// The change moves A02 or hides it, and in the filtered list it hides the rest of its set too.
test "typing goes only to the screen that the cursor was put on, however the list then changes" {
  set_time_limit(5m)
  arrangement = each(Arrangement.all)
  tab = open_small_rack(arrangement)
  for way in Way.all {
    if arrangement == :folded and slots_shown(tab).has("B01") {
      tab.click(css(".ledger tbody button", showing: "Yak"))
    }

    // When the filter has hidden the set, only B01 is left to click.
    has_set_gone = arrangement == :filtered and way is :tab_and_click | :tab_and_double_click
    meant = change_design(tab, way, if has_set_gone { "B01" } else { "A05" })
    if way is :double_click | :tab_and_double_click {
      tab.type(cell_editor(), "200")
    } else {
      type_word(tab, "200")
    }

    tab.press("enter")
    expect (way, slots_of_mesh(tab, 200)) == (way, [meant])
    for _ in 0..2 { tab.press("control+z") }
  }
}
