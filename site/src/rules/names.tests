// One name, typed in different ways.
import ./entry { tidied }
import ./helpers { rack_of, screen_at }
import ./jobs { JobEntry, JobList, LineEntry }
import ./names { is_same_name }
import ./placing { placings_of }
import ./refusal { Refusal }

table Piece  | spellings: List<Text> {
  letter     | ["a", "A", "a"]
  accented   | ["é", "É", "e\u{301}"]
  apostrophe | ["'", "‘", "’"]
  quote      | ["\"", "“", "”"]
  gap        | ["- -", "-  -", "-\u{a0}-"]
}

type Choice = Int where 0 <= it <= 2
data Typed { piece: Piece, first: Choice, second: Choice }

fn names_of(typed: [Typed]) -> (Text, Text) {
  first = typed.map(it => it.piece.spellings[it.first]).join("")
  second = typed.map(it => it.piece.spellings[it.second]).join("")
  ("x{first}", "x{second}")
}

test "two names are the same just if they're spellings of the same pieces" (
  one: List<Typed>,
  other: List<Typed>,
) {
  expect is_same_name(names_of(one).0, names_of(one).1)
  expect is_same_name(names_of(one).0, names_of(other).1)
    == (one.map(it => it.piece) == other.map(it => it.piece))
}

test "no reclaim washes a listed design, however it was typed" (typed: List<Typed>) {
  (name, retyped) = names_of(typed)
  var rack = rack_of([screen_at("A1", name, ink: name)])
  rack.mark_all([1])

  // The job is listed before its screens are known, so it keeps its own spelling.
  entry = JobEntry { design: retyped, lines: [LineEntry { ink: retyped, mesh: "156" }] }
  rack.set_jobs(JobList().adding(entry.to_job([])))
  rack.mark_all([1])
  expect rack.reclaim().is_empty()
  expect placings_of(rack).map(it => (it.is_to_burn, it.screen?.id)) == [(false, some(1))]
  expect rack.jobs.adding(JobEntry { ..entry, design: name }.to_job([])) fails Refusal.listed_twice(
    _
  )
}

test "no spelling starts a second set or a second ink" (typed: List<Typed>) {
  (name, retyped) = names_of(typed)
  var rack = rack_of([screen_at("A1", name, ink: name), screen_at("A2", "Owl")])
  screen = tidied(screen_at("A3", retyped, ink: retyped), rack.screens)
  expect screen.design == name and screen.ink == name
  expect rack.rename("Owl", retyped) fails Refusal.name_taken(_)
}
