import test_tabs { css, open_tab }
import ../steps { add_job, jobs_shown, lines_shown, reclaim, row_text, shortfalls, totals }

with test_tabs

test "the sheet has every marked screen in rack order, however the register is shown" {
  tab = open_tab("/")
  for target in ["D16, 156 mesh", "Reclaim A11", "Reclaim A04", "Reclaim A03"] { tab.click(target) }
  tab.click("Design")
  tab.type("Search", "tidepool")
  tab.click("Confirm reclaim")
  expect tab.texts(css(".lines tbody tr")) == [
    "A03 Moth & Lantern Tour White 156",
    "A04 Dot's Diner Red 110",
    "A11 Moth & Lantern Tour Gold 230",
    "D16 Big Sur Surf Club Yellow 156",
  ]
  expect tab.texts(css(".sums p")) == [
    "4 screens: 1 of 110 mesh, 2 of 156 mesh, 1 of 230 mesh",
    "Sets broken: Moth & Lantern Tour, Dot's Diner",
  ]
}

test "reclaimed screens are clean and still count, and their companions become strays" {
  tab = open_tab("/")
  expect tab.is_disabled("Confirm reclaim")
  reclaim(tab, ["A03"])
  tab.click("Close")
  expect row_text(tab, "A03") == "A03 156 Good Feb 6, 2026 Clean"
  expect row_text(tab, "A11").ends_with("Stray set has 3 of 4")
  expect shortfalls(tab)[1] == "5 short" and totals(tab) == ["0", "16", "0"]
  expect tab.is_disabled("Confirm reclaim")
}

test "an earlier sheet can be opened again" {
  tab = open_tab("/")
  for slot in ["A03", "A04"] {
    reclaim(tab, [slot])
    tab.press("escape")
  }

  tab.click("Pull sheets")
  expect tab.texts(css(".lines tbody .slot")) == ["A04"]
  tab.type("Sheet", "No. 1, Mar 1, 2027")
  expect tab.texts(css(".lines tbody .slot")) == ["A03"]
}

test "the sheet prints without the register behind it" {
  tab = open_tab("/")
  reclaim(tab, ["A03"])
  expect tab.is_visible(css(".ledger")) and tab.is_visible("Print")
  tab.set_printing(true)
  expect tab.is_visible("Pull sheet no. 1") and not tab.is_visible("Print")
  expect not tab.is_visible(css(".ledger"))
}

test "a phone shows every column of the sheet" {
  tab = open_tab("/")
  tab.click("Mark for me")
  tab.click("Confirm reclaim")
  tab.resize(390, 800)
  expect not tab.overflows_horizontally(css(".lines"))
}

test "a sheet from before there were jobs opens as it was, beside one that says what's for a job" {
  set_time_limit(3m)
  tab = open_tab("/")
  saved = `{"rack":{"screens":[{"id":1,"slot":"A01","mesh":110},`
    + `{"id":2,"slot":"A02","mesh":156,"design":"Moth & Lantern Tour","ink":"Forest Green","is_marked":true},`
    + `{"id":3,"slot":"A03","mesh":156,"design":"Owl","ink":"Red","is_marked":true}]},`
    + `"sheets":[{"number":1,"day":"2027-01-04","broken":["Elk"],`
    + `"screens":[{"id":1,"slot":"A01","mesh":110,"design":"Elk","ink":"Navy","is_marked":true}]}]}`
  tab.store(:local, "book", saved)
  tab.reload()
  expect jobs_shown(tab).is_empty() and totals(tab)[0] == "2"

  add_job(tab, "Saint Bartholomew's Spring Fair", ["Gold|110", "|156"])
  tab.click("Confirm reclaim")
  tab.reload()
  tab.click("Pull sheets")
  tab.resize(390, 800)
  expect tab.texts(css(".lines tbody tr")) == [
    "A02 Moth & Lantern Tour Forest Green 156 Saint Bartholomew's Spring Fair",
    "A03 Owl Red 156",
  ]
  expect tab.texts(css(".lines th")).has("For") and not tab.overflows_horizontally(css(".lines"))

  tab.type("Sheet", "No. 1, Jan 4, 2027")
  expect tab.texts(css(".lines tbody tr")) == ["A01 Elk Navy 110"]
  expect not tab.texts(css(".lines th")).has("For")

  // The job outlasts the undo of a reclaim from before a reload.
  tab.click("Close")
  tab.click("Undo")
  expect totals(tab)[0] == "2" and lines_shown(tab, "Saint Bartholomew's Spring Fair").size == 2
}
