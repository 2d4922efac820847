import ./helpers { Sketch, rack_from, rack_of, screen_at }
import ./screen { Condition }

fn standings(rack: Rack) -> List<Standing> {
  sets = sets_of(rack)
  rack.screens.map(screen => standing_of(screen, sets))
}

test "one mark spoils a complete set, and makes the rest of it companions" {
  var rack = rack_of([screen_at("A1", "Fox"), screen_at("A2", "Owl"), screen_at("A3", "Fox")])
  expect standings(rack) == [:costly, :costly, :costly]
  rack.set_mark(1, true)
  expect standings(rack) == [:marked, :costly, :companion]
  expect spoiled_sets(rack).map(set => set.design) == ["Fox"]
  _ = rack.reclaim()
  expect standings(rack) == [:clean, :costly, :stray]
}

test "a set with a torn screen is broken already, so a mark spoils nothing" {
  var rack = rack_of([screen_at("A1", "Fox"), screen_at("A2", "Fox", condition: :torn)])
  expect standings(rack) == [:stray, :torn]
  rack.set_mark(1, true)
  expect spoiled_sets(rack).is_empty()
}

test "a new screen mends a set only if it has the torn one's ink" {
  var rack = rack_of([screen_at("A1", "Fox", condition: :torn, ink: "Red")])
  rack.add(screen_at("A2", "Fox", ink: "Blue"))
  expect set_of(rack, "Fox").state() == :broken
  rack.add(screen_at("A3", "Fox", ink: "Red"))
  expect set_of(rack, "Fox").state() == :complete
}

fn complete_designs(rack: Rack) -> List<Text> {
  sets_of(rack).values().filter(set => set.is_complete()).map(set => set.design)
}

test "the sets that are called spoiled are just those that a reclaim breaks" (sketch: Sketch) {
  var rack = rack_from(sketch)
  warned = spoiled_sets(rack).map(set => set.design)
  before = complete_designs(rack)
  _ = rack.reclaim()
  after = complete_designs(rack)
  expect warned == before.filter(design => not after.has(design))
  expect after.all(design => before.has(design))
}

test "a tear breaks a set that prints the same ink from two screens" {
  var rack = rack_of([screen_at("A1", "Fox", ink: "White"), screen_at("A2", "Fox", ink: "White")])
  rack.update(Screen { ..rack.screens[0], condition: :torn })
  expect standings(rack) == [:torn, :stray]
}

// Each design's sound screens, and how many it needs.
fn judged(rack: Rack) -> Map<Text, (Int, Int)> {
  Map.of(sets_of(rack).values(), set => (set.design, (set.sound_count(), set.size)))
}

fn write_design(edit rack: Rack, id: Int, design: Text?) {
  screen = rack.screen(id)
  rack.update(if design is none { screen.washed() } else { Screen { ..screen, design } })
}

fn write_ink(edit rack: Rack, id: Int, ink: Text?) {
  screen = rack.screen(id)
  if screen.design is not none { rack.update(Screen { ..screen, ink }) }
}

fn write_condition(edit rack: Rack, id: Int, condition: Condition) {
  rack.update(Screen { ..rack.screen(id), condition })
}

fn wash(edit rack: Rack, id: Int) {
  rack.mark_all([id])
  _ = rack.reclaim()
}

// Of ten screens, 1 to 5 are worked on, 6 to 8 get the slips, and 9 and 10 keep the sets going.
type Job = fox | owl
type Color = red | blue
type WorkedOn = Int where 1 <= it <= 5
type SlippedOn = Int where 6 <= it <= 8

type Work =
  | design(WorkedOn, Job?)
  | ink(WorkedOn, Color?)
  | condition(WorkedOn, Condition)
  | wash(WorkedOn)
  | resize(Job, WorkedOn)

type Step = work(Work) | slip(SlippedOn, Job?)

fn Work.do_to(self, edit rack: Rack) {
  match self {
    :design(id, job) => write_design(edit rack, id, job.map(it => "{it.name}"))
    :ink(id, color) => write_ink(edit rack, id, color.map(it => "{it.name}"))
    :condition(id, condition) => write_condition(edit rack, id, condition)
    :wash(id) => wash(edit rack, id)
    :resize(job, size) => rack.set_full_size(job.name, size)
  }
}

fn working_rack() -> Rack {
  designs: List<Text?> = ["fox", "fox", "fox", "owl", none, none, none, none, "fox", "owl"]
  rack_of(List.filled_by(designs.size, i => {
    screen = screen_at("A{i + 1}", designs[i])
    if screen.design is none { screen.washed() } else { screen }
  }))
}

test "once its slips are cleared, a rack is judged like one that never had them" (
  steps: List<Step>,
) {
  var careful = working_rack(), careless = working_rack()
  for step in steps {
    match step {
      :work(work) => {
        work.do_to(edit careful)
        work.do_to(edit careless)
      }
      :slip(id, job) => write_design(edit careless, id, job.map(it => "{it.name}"))
    }

    var corrected = copy careless
    for id in 6..=8 { write_design(edit corrected, id, none) }
    expect judged(corrected) == judged(careful)
  }
}

test "a design that's written on any blank screen and cleared at once changes no set" (
  history: List<Work>,
  job: Job,
) {
  var rack = working_rack()
  for work in history { work.do_to(edit rack) }
  before = judged(rack)
  for screen in rack.screens.filter(it => it.design is none) {
    write_design(edit rack, screen.id, job.name)
    write_design(edit rack, screen.id, none)
    expect judged(rack) == before
  }
}

type Loss = cleared_with_ink | washed | removed | torn | torn_and_cleared

test "any other way to lose a screen leaves a gap" (history: List<Work>, loss: Loss) {
  var rack = working_rack()
  for work in history { work.do_to(edit rack) }
  write_design(edit rack, 6, "fox")
  (sound, size) = judged(rack)["fox"]
  match loss {
    :cleared_with_ink => write_ink(edit rack, 6, "green")
    :washed => wash(edit rack, 6)
    :removed => rack.remove(6)
    :torn | :torn_and_cleared => write_condition(edit rack, 6, :torn)
  }

  if loss is :cleared_with_ink | :torn_and_cleared { write_design(edit rack, 6, none) }
  expect judged(rack)["fox"] == (sound - 1, size)
}

test "no loss changes a set's size, whatever its inks and tears" (
  drawn: [(Color?, Condition); 4],
  loss: Loss,
) {
  for id in 1..=4 {
    var rack = rack_of(List.filled_by(4, i => {
      (color, condition) = drawn[i]
      Screen { ..screen_at("A{i + 1}", "fox"), ink: color.map(it => "{it.name}"), condition }
    }))

    if loss == :cleared_with_ink and rack.screen(id).ink is none { write_ink(edit rack, id, "red") }
    size = rack.full_size("fox")
    match loss {
      :cleared_with_ink => {}
      :washed => wash(edit rack, id)
      :removed => rack.remove(id)
      :torn | :torn_and_cleared => write_condition(edit rack, id, :torn)
    }

    if loss is :cleared_with_ink | :torn_and_cleared { write_design(edit rack, id, none) }
    expect rack.full_size("fox") == size
  }
}

test "a screen whose ink is cleared first leaves no gap, beside the one that its set has" {
  var rack = working_rack()
  wash(edit rack, 1)
  write_ink(edit rack, 2, none)
  write_design(edit rack, 2, none)
  expect judged(rack)["fox"] == (2, 3)
}

test "a slip that stood in for a torn screen doesn't take that one's gap with it" {
  var rack = rack_of([
    screen_at("A1", "Fox"),
    screen_at("A2", "Fox", condition: :torn, ink: "Red"),
    screen_at("A3", "Fox", ink: "Red"),
  ])

  rack.remove(2)
  write_ink(edit rack, 3, none)
  write_design(edit rack, 3, none)
  expect judged(rack)["Fox"] == (1, 2)
}

test "a screen that came torn with its set leaves a gap, even with its ink cleared" {
  var rack = rack_of([screen_at("A1", "Fox"), screen_at("A2", "Fox", condition: :torn)])
  write_ink(edit rack, 2, none)
  write_design(edit rack, 2, none)
  expect judged(rack)["Fox"] == (1, 2)
}

test "correcting the size closes the gap of a slip that had an ink" {
  var rack = working_rack()
  write_design(edit rack, 6, "fox")
  write_ink(edit rack, 6, "green")
  write_design(edit rack, 6, none)
  expect judged(rack)["fox"] == (4, 5)
  rack.set_full_size("fox", 4)
  expect judged(rack)["fox"] == (4, 4)
}

test "a set is complete again after a torn screen's replacement tears and is replaced too" {
  var rack = rack_of([screen_at("A1", "Fox"), screen_at("A2", "Fox", ink: "Red")])
  write_condition(edit rack, 2, :torn)
  rack.add(screen_at("A3", "Fox", ink: "Red"))
  write_condition(edit rack, 3, :torn)
  for id in [2, 3] { rack.remove(id) }
  rack.add(screen_at("A4", "Fox", ink: "Red"))
  expect judged(rack)["Fox"] == (2, 2)
}
