// Giving a whole set another name.
import json
import ../helpers { busy_rack, job_of, list_of, rack_of, screen_at, screen_in, update, used_rack }
import ../placing { placings_of }
import ../rack { Rack }
import ../refusal { Refusal }
import ../screen { Screen }
import ../sets { set_of }

fn small_rack() -> Rack {
  rack_of([
    screen_at("A1", "Fox"),
    screen_at("A2", "Fox", condition: :torn),
    screen_at("A3", "Barn Owl"),
    screen_at("A4", none),
  ])
}

fn designs_of(rack: Rack) -> List<Text> { rack.screens.map(screen => screen.design else "clean") }

test "the whole set takes the name as it's typed, less its extra spaces" {
  var rack = small_rack()
  rack.rename("Fox", " red \t FOX ")
  expect designs_of(rack) == ["red FOX", "red FOX", "Barn Owl", "clean"]
}

test "a refusal changes nothing, and nor does the name that the set has" {
  var rack = small_rack()
  rack.mark_all([1])
  before = copy rack
  expect rack.rename("Fox", each("", " \u{a0} ")) fails Refusal.no_name
  expect rack.rename("Fox", " barn  OWL") fails Refusal.name_taken("Barn Owl")
  expect rack.rename("Elk", "Moose") fails Refusal.no_such_set
  rack.rename("Fox", each("Fox", " Fox "))
  expect rack == before
}

test "just the set's own marks come off, unless only the case changed" {
  var rack = small_rack()
  rack.mark_all([1, 3])
  rack.rename("Fox", "FOX")
  expect rack.marked().map(screen => screen.design else "") == ["FOX", "Barn Owl"]
  rack.rename("FOX", "Elk")
  expect rack.marked().map(screen => screen.id) == [3]
}

test "a held set is held under its new name, and the old one starts a new set" {
  var rack = small_rack()
  rack.hold("Fox", "Spring tour")
  rack.rename("Fox", "Elk")
  expect rack.set_mark(1, true) fails Refusal.held("Elk")
  update(edit rack, Screen { ..screen_in(rack, 4), design: "Fox" })
  expect (set_of(rack, "Elk").hold, rack.full_size("Elk")) == (some("Spring tour"), 2)
  expect set_of(rack, "Fox").state() == :complete and rack.full_size("Fox") == 1
}

// The saved text has every place where the name is kept, whatever `rename` knows of.
test "a renamed rack is the one that had that name all along" (seed: u64) {
  var rack = used_rack(seed, 3, 30)
  design = rack.screens.filter_map(screen => screen.design).first() else return
  name = design.upper_ascii()
  model = json.decode<Rack>(json.encode(rack).replace(design, name))
  rack.rename(design, name)
  expect rack == model
}

fn jobs_of(rack: Rack) -> List<Text> { rack.jobs.all.map(job => job.design) }

fn list(edit rack: Rack, designs: [Str]) {
  rack.set_jobs(list_of(designs.map(design => job_of(design, [("Red", 156)]))))
}

test "a listed set's job takes the name and keeps its place, so the set still can't be washed" {
  var rack = small_rack()
  list(edit rack, ["Cod", "fox", "Barn Owl"])
  name = each("Elk", "FOX")
  rack.rename("Fox", name)
  expect jobs_of(rack) == ["Cod", name, "Barn Owl"]
  expect rack.set_mark(1, true) fails Refusal.listed(_)
}

test "a set can take the name of a job that has no screens, unless it has a job already" {
  var rack = small_rack()
  list(edit rack, ["Cod", "Fox"])
  rack.mark_all([3])
  before = copy rack
  expect rack.rename("Fox", "COD") fails Refusal.listed_twice("Cod")
  expect rack == before
  rack.rename("Barn Owl", "COD")
  expect jobs_of(rack) == ["Cod", "Fox"] and rack.marked().is_empty()
  expect set_of(rack, "COD").state() == :listed
}

test "of two sets that differ only in spelling, a job goes with the one that it's spelled as" {
  var rack = rack_of([screen_at("A1", "Fox"), screen_at("A2", "fox")])
  list(edit rack, ["Fox"])
  (design, job) = each(("Fox", "Elk"), ("fox", "Fox"))
  rack.rename(design, "Elk")
  expect jobs_of(rack) == [job]
}

test "a rename leaves each line its screen" (seed: u64) {
  var rack = busy_rack(seed)
  rack.clear_marks()
  shown = placings_of(rack).map(it => (it.line, it.is_to_burn, it.screen?.id))
  for design in Set.of(rack.screens.filter_map(screen => screen.design)) {
    rack.rename(design, "New {design}")
    expect placings_of(rack).map(it => (it.line, it.is_to_burn, it.screen?.id)) == shown
  }
}
