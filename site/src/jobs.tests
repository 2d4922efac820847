// Listing tomorrow's jobs, and what that does to the rest of the page.
import test_tabs { css, open_tab }
import ./steps {
  add_job, begin_job, cell, jobs_shown, lines_shown, opening_shortfalls, shortfalls, totals,
}

with test_tabs

test "a job's lines add to the typed needs, outlast a reload, and go when it's removed" {
  set_time_limit(3m)
  tab = open_tab("/")
  expect jobs_shown(tab).is_empty()
  add_job(tab, "Fox Run", ["White|110", "Navy|156", "Gold|156", "Black|355"])
  for _ in 0..2 {
    expect tab.texts(css(".need label b")) == ["110", "156", "200", "230", "305", "355"]
    expect shortfalls(tab) == ["5 short", "8 short", "2 short", "4 short", "1 short", "1 short"]
    expect [110, 156, 200, 230, 305, 355].map(mesh => tab.value("{mesh} mesh"))
      == ["4", "6", "2", "4", "1", ""]
    expect tab.texts(css(".need .parts"))
      == ["4 + 1 to burn = 5", "6 + 2 to burn = 8", "0 + 1 to burn = 1"]
    expect tab.is_visible("1 job, 4 lines to burn")
    tab.reload()
  }

  tab.click("Mark for me")
  expect totals(tab) == ["20", "1", "4"]
  expect lines_shown(tab, "Fox Run")[3] == "Black 355 to burn, no screen"
  tab.click("Clear marks")
  tab.click("Remove Fox Run")
  expect shortfalls(tab) == opening_shortfalls and totals(tab) == ["0", "17", "0"]
  tab.click("Undo")
  expect jobs_shown(tab) == ["Fox Run"]
}

test "a job that's refused says why, and changes nothing" {
  set_time_limit(3m)
  tab = open_tab("/")
  add_job(tab, "Fox Run", ["|110"])
  refused: List<(Text, List<Text>, Text)> = [
    (" ", ["Red|110"], "A job needs a design."),
    ("Gull Bay", [], "A job needs at least one line."),
    ("Gull Bay", ["Red|9"], "The mesh of line 1 must be from 10 to 600."),
    ("Gull Bay", ["Red|110", "Red|601"], "The mesh of line 2 must be from 10 to 600."),
    ("FOX  RUN", ["Red|110"], "Fox Run is already on the list."),
  ]

  for (design, lines, reason) in refused {
    begin_job(tab, design, lines)
    tab.click("Save the job")
    expect tab.texts(css(".job-form [role=alert]")) == [reason]
    tab.click("Add line")
    expect tab.count(css(".job-form [role=alert]")) == 0
    tab.click("Cancel")
  }

  expect jobs_shown(tab) == ["Fox Run"]
    and lines_shown(tab, "Fox Run") == ["No ink 110 to burn, no screen"]
  tab.click("Undo")
  expect jobs_shown(tab).is_empty() and tab.is_disabled("Undo")
}

test "an edited job keeps its place, and one Undo brings back the marks that the edit took off" {
  set_time_limit(3m)
  tab = open_tab("/")
  add_job(tab, "Fox Run", ["White|156", "Red|110"])
  add_job(tab, "Gull Bay", ["Black|110"])
  tab.click("Reclaim A04")
  tab.click("Edit Fox Run")
  tab.type("Design to print", "DOT'S DINER")
  tab.click("Remove line 1")
  tab.click("Save the job")
  expect jobs_shown(tab) == ["Dot's Diner", "Gull Bay"]
  expect lines_shown(tab, "Dot's Diner") == ["Red 110 on A04"] and totals(tab) == ["0", "18", "0"]

  // Saving it as it is isn't a step.
  tab.click("Edit Gull Bay")
  tab.click("Save the job")
  tab.click("Undo")
  expect jobs_shown(tab) == ["Fox Run", "Gull Bay"] and tab.is_checked("Reclaim A04")
}

test "two tabs share one list, and a form that's left open can't bring back or repeat a job" {
  set_time_limit(3m)
  (first, second) = (open_tab("/"), open_tab("/"))
  begin_job(first, "fox run", ["Red|110"])
  add_job(second, "Fox Run", ["White|110"])
  first.click("Save the job")
  expect first.is_visible("Fox Run is already on the list.")
  first.click("Cancel")

  first.click("Edit Fox Run")
  second.click("Remove Fox Run")
  first.click("Save the job")
  expect first.is_visible("That job is no longer on the list.") and jobs_shown(second).is_empty()
}

test "eight jobs leave the register on the first screen, and work on a phone" {
  set_time_limit(5m)
  tab = open_tab("/")
  tab.resize(1440, 900)
  for number in 1..=8 {
    add_job(tab, "Saint Bartholomew's Spring Fair {number}", ["Forest Green|110", "|355"])
  }

  sixth_row = tab.bounding_box(cell("A06", :slot))
  expect sixth_row.y + sixth_row.height < 900.0

  tab.resize(390, 800)
  expect not tab.overflows_horizontally(css("html"))
  expect not tab.overflows_horizontally(css(".job-table"))
  tab.click("Edit Saint Bartholomew's Spring Fair 8")
  expect not tab.overflows_horizontally(css(".job-form"))
  tab.type("Design to print", "Elk")
  tab.click("Save the job")
  expect jobs_shown(tab)[7] == "Elk"
}
