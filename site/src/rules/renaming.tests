// Giving a whole set another name.
import json
import ./helpers { rack_of, screen_at, screen_in, update, used_rack }
import ./rack { Rack, Refusal }
import ./screen { Screen }
import ./sets { set_of }

fn small_rack() -> Rack {
  rack_of([
    screen_at("A1", "Fox"),
    screen_at("A2", "Fox", condition: :torn),
    screen_at("A3", "Barn Owl"),
    screen_at("A4", none),
  ])
}

fn designs_of(rack: Rack) -> List<Text> { rack.screens.map(screen => screen.design else "clean") }

test "the whole set takes the name as it's typed, less its extra spaces" {
  var rack = small_rack()
  rack.rename("Fox", " red \t FOX ")
  expect designs_of(rack) == ["red FOX", "red FOX", "Barn Owl", "clean"]
}

test "a refusal changes nothing, and nor does the name that the set has" {
  var rack = small_rack()
  rack.mark_all([1])
  before = copy rack
  expect rack.rename("Fox", each("", " \u{a0} ")) fails Refusal.no_name
  expect rack.rename("Fox", " barn  OWL") fails Refusal.name_taken("Barn Owl")
  expect rack.rename("Elk", "Moose") fails Refusal.no_such_set
  rack.rename("Fox", each("Fox", " Fox "))
  expect rack == before
}

test "just the set's own marks come off, unless only the case changed" {
  var rack = small_rack()
  rack.mark_all([1, 3])
  rack.rename("Fox", "FOX")
  expect rack.marked().map(screen => screen.design else "") == ["FOX", "Barn Owl"]
  rack.rename("FOX", "Elk")
  expect rack.marked().map(screen => screen.id) == [3]
}

test "a held set is held under its new name, and the old one starts a new set" {
  var rack = small_rack()
  rack.hold("Fox", "Spring tour")
  rack.rename("Fox", "Elk")
  expect rack.set_mark(1, true) fails Refusal.held("Elk")
  update(edit rack, Screen { ..screen_in(rack, 4), design: "Fox" })
  expect (set_of(rack, "Elk").hold, rack.full_size("Elk")) == (some("Spring tour"), 2)
  expect set_of(rack, "Fox").state() == :complete and rack.full_size("Fox") == 1
}

test "an old rack's sizes go with the name, and it can part sets that differ only in spelling" {
  saved = `{"screens":[{"id":1,"slot":"A01","mesh":156,"design":"Fox  Run"},`
    + `{"id":2,"slot":"A02","mesh":156,"design":"fox run"}],"sizes":{"Fox  Run":3,"Owl":9}}`
  var rack = json.decode<Rack>(saved)
  rack.rename("Fox  Run", "Fox  Run")
  expect rack.rename("Fox  Run", "Fox Run") fails Refusal.name_taken("fox run")
  rack.rename("Fox  Run", "Elk")
  rack.rename("fox run", "Owl")
  expect designs_of(rack) == ["Elk", "Owl"]
  expect ["Elk", "Owl", "Fox  Run"].map(design => rack.full_size(design)) == [3, 1, 0]
}

// The saved text has every place where the name is kept, whatever `rename` knows of.
test "a renamed rack is the one that had that name all along" (seed: u64) {
  var rack = used_rack(seed, 3, 30)
  design = rack.screens.filter_map(screen => screen.design).first() else return
  name = design.upper_ascii()
  model = json.decode<Rack>(json.encode(rack).replace(design, name))
  rack.rename(design, name)
  expect rack == model
}
