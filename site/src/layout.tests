// The register's rows can be reached, whatever stands above them.
import json
import test_tabs { BrowserTab, css, open_blank_tab, open_tab, wait }
import ./rules/book { Book }
import ./rules/helpers { job_of, list_of, rack_of, screen_at }
import ./steps { add_job, add_screen, cell, cursor_slot, row_text, slots_shown }

with test_tabs

// How many whole rows are in the window, and aren't cut off or under the totals.
fn rows_in_view(tab: BrowserTab, window_height: Int) -> Int {
  (work, ledger) = (tab.bounding_box(css(".work")), tab.bounding_box(css(".ledger")))
  totals = tab.bounding_box(css(".totals"))
  top = max(0.0, work.y)
  bottom = min(F64(window_height), min(work.y + work.height, ledger.y + ledger.height))
  tab.bounding_boxes(css(".ledger tbody tr")).count(row => {
    top <= row.y and row.y + row.height <= bottom and not row.overlaps(totals)
  })
}

// Turns the wheel until the register's headings are at the top, or it will go no further.
fn scroll_to_rows(tab: BrowserTab) {
  tab.hover("Search")
  top = max(0.0, tab.bounding_box(css(".work")).y)
  tab.scroll_by("Search", 0.0, tab.bounding_box(css(".ledger")).y - top)
}

test "the sample rack shows six rows on a small laptop, without scrolling" {
  tab = open_tab("/")
  tab.resize(1366, 650)
  expect rows_in_view(tab, 650) == 6
}

test "four more bays and meshes leave a laptop five rows, with a job or without" {
  set_time_limit(4m)
  (width, height) = each((1366, 650), (1280, 600), (1024, 700))
  tab = open_tab("/")
  tab.resize(width, height)
  for (slot, mesh) in [("E01", 86), ("F01", 125), ("G01", 180), ("H01", 280)] {
    add_screen(tab, slot, mesh)
    wait(10s)  // A pile of toasts would cover the form.
  }

  scroll_to_rows(tab)
  expect rows_in_view(tab, height) >= 5
  add_job(tab, "Fox Run", ["White|110"])
  scroll_to_rows(tab)
  expect rows_in_view(tab, height) >= 5
  tab.click("Remove Fox Run")
  scroll_to_rows(tab)
  expect rows_in_view(tab, height) >= 5

  tab.scroll_by(css(".ledger"), 0.0, 5000.0)
  tab.click("More for H01")
  expect tab.is_visible("Remove from the rack")
  tab.press("escape")

  tab.type("Search", "Dot")
  scroll_to_rows(tab)
  expect slots_shown(tab) == ["A04", "C03"] and rows_in_view(tab, height) == 2
  steps.reclaim(tab, ["A04"])
  tab.click("Close")
  tab.click("Show all")
  expect row_text(tab, "A04").ends_with("Clean")
}

// Each bay has six screens and a mesh of its own, and the first screen is marked.
fn saved_book(bays: Int, jobs: Int) -> Text {
  var rack = rack_of(List.filled_by(6 * bays, at => {
    screen_at("{Char(u8(65 + at / 6))}{1 + at % 6}", "Fox", mesh: 100 + at / 6)
  }))

  rack.set_mark(1, true)
  rack.set_jobs(list_of(List.filled_by(jobs, at => job_of("Job {at}", [("Red", 300 + at)]))))
  json.encode(Book { rack })
}

// The windows are on each side of the sizes where the layout changes, and the phones are held both
// ways. A search adds a line above the rows.
test "five rows and Confirm reclaim can be reached, whatever the window and the rack" {
  set_time_limit(5m)
  is_touched = each(false, true)
  (bays, jobs) = each((1, 0), (26, 0), (26, 12))
  tab = open_blank_tab()
  if is_touched { tab.add_touch_screen() }
  tab.store(:local, "book", saved_book(bays, jobs))
  tab.visit("/")
  tab.type("Search", "fox")
  for (width, height) in [
    (1366, 650), (1024, 544), (1024, 543), (1023, 544), (320, 480), (844, 352), (568, 240),
  ] {
    tab.resize(width, height)
    scroll_to_rows(tab)
    expect rows_in_view(tab, height) >= 5
    tab.hover("Confirm reclaim")
  }
}

test "a click stays on its row while the register is only partly in view" {
  set_time_limit(3m)
  (width, height) = each((1366, 650), (800, 600))
  tab = open_blank_tab()
  tab.resize(width, height)
  tab.store(:local, "book", saved_book(26, 0))
  tab.visit("/")
  for way in ["tick", "double click", "tick in an edit"] {
    tab.click("Search")
    if way == "tick in an edit" { tab.double_click(cell("A01", :ink)) }
    row = tab.bounding_box(cell("A02", :slot))
    tab.scroll_by("Search", 0.0, row.y - F64(height - 130))
    if way == "double click" {
      tab.double_click(cell("A02", :ink))
    } else {
      tab.click("Reclaim A02")
    }

    expect cursor_slot(tab) == "A02" and tab.is_checked("Reclaim A02") == (way != "tick in an edit")
  }
}
