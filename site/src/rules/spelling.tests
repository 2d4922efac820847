// One name, typed in different ways.
import json
import ./entry { tidied }
import ./helpers { busy_rack, job_of, list_of, rack_of, screen_at, today }
import ./jobs { JobEntry, JobList, LineEntry }
import ./names { is_same_name }
import ./placing { placings_of }
import ./rack { Rack }
import ./refusal { Refusal }
import ./reprint { reprint_of }
import ./rows { Row, RowEdit, rows_of, write_back }
import ./sets { set_of }

table Piece  | spellings: List<Text> {
  letter     | ["a", "A", "a"]
  accented   | ["é", "É", "e\u{301}"]
  apostrophe | ["'", "‘", "’"]
  quote      | ["\"", "“", "”"]
  gap        | ["- -", "-  -", "-\u{a0}-"]
}

type Choice = Int where 0 <= it <= 2
data Typed { piece: Piece, first: Choice, second: Choice }

fn names_of(typed: [Typed]) -> (Text, Text) {
  first = typed.map(it => it.piece.spellings[it.first]).join("")
  second = typed.map(it => it.piece.spellings[it.second]).join("")
  ("x{first}", "x{second}")
}

test "two names are the same just if they're spellings of the same pieces" (
  one: List<Typed>,
  other: List<Typed>,
) {
  expect is_same_name(names_of(one).0, names_of(one).1)
  expect is_same_name(names_of(one).0, names_of(other).1)
    == (one.map(it => it.piece) == other.map(it => it.piece))
}

test "no reclaim washes a listed design, however it was typed" (typed: List<Typed>) {
  (name, retyped) = names_of(typed)
  var rack = rack_of([screen_at("A1", name, ink: name)])
  rack.mark_all([1])

  // The job is listed before its screens are known, so it keeps its own spelling.
  entry = JobEntry { design: retyped, lines: [LineEntry { ink: retyped, mesh: "156" }] }
  rack.set_jobs(JobList().adding(entry.to_job([])))
  rack.mark_all([1])
  expect rack.reclaim().is_empty()
  expect placings_of(rack).map(it => (it.is_to_burn, it.screen?.id)) == [(false, some(1))]
  expect rack.jobs.adding(JobEntry { ..entry, design: name }.to_job([])) fails Refusal.listed_twice(
    _
  )
}

test "no spelling starts a second set or a second ink" (typed: List<Typed>) {
  (name, retyped) = names_of(typed)
  var rack = rack_of([screen_at("A1", name, ink: name), screen_at("A2", "Owl")])
  screen = tidied(screen_at("A3", retyped, ink: retyped), rack.screens)
  expect screen.design == name and screen.ink == name
  expect rack.rename("Owl", retyped) fails Refusal.name_taken(_)
}

// The rack as an older page would have saved it, if each ^ had been typed as ’.
fn reopened(rack: Rack) -> Rack { json.decode<Rack>(json.encode(rack).replace("^", "’")) }

test "a rack reads back as it was saved" (seed: u64) {
  expect reopened(busy_rack(seed)) == busy_rack(seed)
}

test "an old rack's jobs that differ only in quotes become one, with all their lines" {
  var rack = Rack()
  rack.set_jobs(list_of([
    job_of("Al^s", [("Red", 110)]),
    job_of("Owl", [(none, 200)]),
    job_of("AL'S", [("Red", 110), ("Gold", 156)]),
  ]))

  expect reopened(rack).jobs.all
    == [job_of("Al’s", [("Red", 110), ("Red", 110), ("Gold", 156)]), job_of("Owl", [(none, 200)])]
}

test "an old rack's inks that differ only in quotes become one, so one replaces the other" {
  rack = rack_of([
    screen_at("A1", "Fox", condition: :torn, ink: "Hunter's Green"),
    screen_at("A2", "Fox", ink: "Hunter^s Green"),
  ])

  expect set_of(rack, "Fox").state() == :broken
  expect set_of(reopened(rack), "Fox").state() == :complete
}

test "a saved rack is refused for a shared id or slot, or a mark on a held, torn or clean screen" {
  saved = `{"screens":[{"id":1,"slot":"A01","mesh":156,"design":"Fox","is_marked":true},`
    + `{"id":2,"slot":"A02","mesh":156}],"holds":{"Owl":""}}`
  expect json.try_decode<Rack>(saved) is not none
  (sound, spoiled) = each(
    (`"id":2`, `"id":1`),
    ("A02", "A01"),
    ("Owl", "Fox"),
    (`"design":"Fox"`, `"design":"Fox","condition":"torn"`),
    (`"design":"Fox",`, ""),
  )

  expect json.try_decode<Rack>(saved.replace(sound, spoiled)) is none
}

// An old rack, whose curly set has one screen or two.
fn two_sets(curly_size: Int) -> Rack {
  rack_of(
    [screen_at("A1", "Al's"), screen_at("A2", "Al's"), screen_at("A3", none)]
      + List.filled_by(curly_size, at => screen_at("B{at + 1}", "Al’s", mesh: 110))
  )
}

fn designs_of(rack: Rack) -> List<Text?> { rack.screens.map(screen => screen.design) }

test "two sets that differ only in quotes stay two, whichever rows and cells are edited" {
  var rack = two_sets(each(1, 2))
  if each(false, true) { rack.hold("Al’s", "") }
  before = designs_of(rack)
  (first, fields) = (each(0, 3), each<List<Text>>(["mesh"], ["design", "mesh"]))
  edits = rows_of(rack)[first..].map(row => RowEdit { row: Row { ..row, mesh: 200 }, fields })
  write_back(edit rack, edits, today)
  expect designs_of(rack) == before
}

test "of two such sets, a name goes to the one that's spelled as it's typed" {
  var rack = two_sets(1)
  (name, size) = each(("Al's", 2), ("Al’s", 1))
  expect reprint_of(rack, name)?.size == size
  row = Row { ..rows_of(rack)[2], design: name }
  write_back(edit rack, [RowEdit { row, fields: ["design"] }], today)
  expect rack.members(name).size == size + 1
}

test "retyping a screen's own name with the other quotes doesn't break its set" {
  var rack = two_sets(2)
  edits = rows_of(rack)[1..4].map(row => RowEdit {
    row: Row { ..row, design: row.design.map(it => if it == "Al's" { "Al’s" } else { "Al's" }) },
    fields: ["design"],
  })

  write_back(edit rack, edits, today)
  expect designs_of(rack) == designs_of(two_sets(2))
}
