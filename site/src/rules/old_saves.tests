import json
import ./entry { tidied }
import ./helpers { job_of, list_of, rack_of, screen_at, screen_in, today, update }
import ./rack { Rack }
import ./refusal { Refusal }
import ./reprint { reprint_of }
import ./rows { Row, RowEdit, rows_of, write_back }
import ./sets { set_of }

test "a rack with bare sizes keeps its gaps when a slip is cleared" {
  saved = `{"screens":[{"id":1,"slot":"A01","mesh":156,"design":"Fox","ink":"Red"},`
    + `{"id":2,"slot":"A02","mesh":156,"design":"Fox"}],"holds":{},"sizes":{"Fox":2}}`
  var rack = json.decode<Rack>(saved)
  update(edit rack, screen_in(rack, 2).washed())
  expect rack.full_size("Fox") == 2
}

test "a peak that was saved without keepers keeps its gap, and still lets a slip go" {
  saved = `{"screens":[{"id":1,"slot":"A01","mesh":156,"design":"Fox","ink":"Red"},`
    + `{"id":2,"slot":"A02","mesh":156,"design":"Fox"}],`
    + `"peaks":{"Fox":[{"size":3,"counted":[1,2]}]}}`
  var rack = json.decode<Rack>(saved)
  expect rack.full_size("Fox") == 3
  update(edit rack, screen_in(rack, 2).washed())
  expect rack.full_size("Fox") == 2
}

test "a rename takes a bare size with it, and can part namesakes" {
  saved = `{"screens":[{"id":1,"slot":"A01","mesh":156,"design":"Fox  Run"},`
    + `{"id":2,"slot":"A02","mesh":156,"design":"fox run"}],"sizes":{"Fox  Run":3,"Owl":9}}`
  var rack = json.decode<Rack>(saved)
  rack.rename("Fox  Run", "Fox  Run")
  expect rack.rename("Fox  Run", "Fox Run") fails Refusal.name_taken("fox run")
  rack.rename("Fox  Run", "Elk")
  rack.rename("fox run", "Owl")
  expect designs_of(rack) == [some("Elk"), some("Owl")]
  expect ["Elk", "Owl", "Fox  Run"].map(design => rack.full_size(design)) == [3, 1, 0]
}

test "a set that was saved with a no-break space keeps its name" {
  saved = rack_of([screen_at("A1", "Red\u{a0}Fox"), screen_at("A2", "Red\u{a0}Fox")])
  expect tidied(saved.screens[0], saved.screens).design == "Red\u{a0}Fox"
  expect tidied(screen_at("A3", "red fox"), saved.screens).design == "Red\u{a0}Fox"
}

// The rack as a page that told curly quotes apart would have saved it, if each ^ had been typed as
// ’.
fn reopened(rack: Rack) -> Rack { json.decode<Rack>(json.encode(rack).replace("^", "’")) }

test "an old rack's jobs that differ only in quotes become one, with all their lines" {
  var rack = Rack()
  rack.set_jobs(list_of([
    job_of("Al^s", [("Red", 110)]),
    job_of("Owl", [(none, 200)]),
    job_of("AL'S", [("Red", 110), ("Gold", 156)]),
  ]))

  expect reopened(rack).jobs.all
    == [job_of("Al’s", [("Red", 110), ("Red", 110), ("Gold", 156)]), job_of("Owl", [(none, 200)])]
}

test "an old rack's inks that differ only in quotes become one, so one replaces the other" {
  rack = rack_of([
    screen_at("A1", "Fox", condition: :torn, ink: "Hunter's Green"),
    screen_at("A2", "Fox", ink: "Hunter^s Green"),
  ])

  expect set_of(rack, "Fox").state() == :broken
  expect set_of(reopened(rack), "Fox").state() == :complete
}

// An old rack, whose curly set has one screen or two.
fn two_sets(curly_size: Int) -> Rack {
  rack_of(
    [screen_at("A1", "Al's"), screen_at("A2", "Al's"), screen_at("A3", none)]
      + List.filled_by(curly_size, at => screen_at("B{at + 1}", "Al’s", mesh: 110))
  )
}

fn designs_of(rack: Rack) -> List<Text?> { rack.screens.map(screen => screen.design) }

test "two sets that differ only in quotes stay two, whichever rows and cells are edited" {
  var rack = two_sets(each(1, 2))
  if each(false, true) { rack.hold("Al’s", "") }
  before = designs_of(rack)
  (first, fields) = (each(0, 3), each<List<Text>>(["mesh"], ["design", "mesh"]))
  edits = rows_of(rack)[first..].map(row => RowEdit { row: Row { ..row, mesh: 200 }, fields })
  write_back(edit rack, edits, today)
  expect designs_of(rack) == before
}

test "of two namesakes, a name goes to the one that's spelled as it's typed" {
  var rack = two_sets(1)
  (name, size) = each(("Al's", 2), ("Al’s", 1))
  expect reprint_of(rack, name)?.size == size
  row = Row { ..rows_of(rack)[2], design: name }
  write_back(edit rack, [RowEdit { row, fields: ["design"] }], today)
  expect rack.members(name).size == size + 1
}

test "retyping a screen's own name with the other quotes doesn't break its set" {
  var rack = two_sets(2)
  edits = rows_of(rack)[1..4].map(row => RowEdit {
    row: Row { ..row, design: row.design.map(it => if it == "Al's" { "Al’s" } else { "Al's" }) },
    fields: ["design"],
  })

  write_back(edit rack, edits, today)
  expect designs_of(rack) == designs_of(two_sets(2))
}
