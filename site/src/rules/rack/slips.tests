// Which losses leave a gap in a set, and that a corrected slip leaves none.
import ../helpers { rack_of, screen_at, screen_in, update }
import ../screen { Condition }
import ../sets { sets_of }

// Each design's sound screens, and how many it needs.
fn judged(rack: Rack) -> Map<Text, (Int, Int)> {
  Map.of(sets_of(rack).values(), set => (set.design, (set.sound_count(), set.size)))
}

fn write_design(edit rack: Rack, id: Int, design: Text?) {
  screen = screen_in(rack, id)
  update(edit rack, if design is none { screen.washed() } else { Screen { ..screen, design } })
}

fn write_ink(edit rack: Rack, id: Int, ink: Text?) {
  screen = screen_in(rack, id)
  if screen.design is not none { update(edit rack, Screen { ..screen, ink }) }
}

fn write_condition(edit rack: Rack, id: Int, condition: Condition) {
  update(edit rack, Screen { ..screen_in(rack, id), condition })
}

fn wash(edit rack: Rack, id: Int) {
  rack.mark_all([id])
  _ = rack.reclaim()
}

// Of ten slots, 1 to 5 are worked on, and 6 to 8 get the slips. 9 and 10 keep the sets going until
// they're made to run out.
type Design = fox | owl
type Color = red | blue
type WorkedOn = Int where 1 <= it <= 5
type SlippedOn = Int where 6 <= it <= 8

type Work =
  | design(WorkedOn, Design?)
  | ink(WorkedOn, Color?)
  | condition(WorkedOn, Condition)
  | wash(WorkedOn)
  | remove(WorkedOn)
  | resize(Design, WorkedOn)

type Step =
  | work(Work)
  | slip(SlippedOn, Design?)
  | paste([Design?; 8])
  | run_out(Design, Loss, burns_again: Bool)

type Loss = cleared_with_ink | washed | removed | torn | torn_and_cleared

fn id_in(rack: Rack, slot: Int) -> Int {
  rack.screens.first_where(screen => screen.slot.number == slot)?.id else panic("an empty slot")
}

fn real_screens(rack: Rack, design: Design) -> List<Screen> {
  rack.members(design.name).filter(screen => screen.slot.number is not 6..=8)
}

// A clean screen takes the slot of one that's removed, and sometimes its id too.
fn lose(edit rack: Rack, id: Int, loss: Loss) {
  screen = screen_in(rack, id)
  match loss {
    :cleared_with_ink => if screen.ink is none { write_ink(edit rack, id, "green") }
    :washed => wash(edit rack, id)
    :removed => {
      rack.remove(id)
      rack.add(Screen { ..screen.washed(), condition: :good })
    }
    :torn | :torn_and_cleared => write_condition(edit rack, id, :torn)
  }

  if loss is :cleared_with_ink | :torn_and_cleared { write_design(edit rack, id, none) }
}

fn Work.do_to(self, edit rack: Rack) {
  match self {
    :design(slot, design) =>
      write_design(edit rack, id_in(rack, slot), design.map(it => "{it.name}"))
    :ink(slot, color) => write_ink(edit rack, id_in(rack, slot), color.map(it => "{it.name}"))
    :condition(slot, condition) => write_condition(edit rack, id_in(rack, slot), condition)
    :wash(slot) => lose(edit rack, id_in(rack, slot), :washed)
    :remove(slot) => lose(edit rack, id_in(rack, slot), :removed)

    // The page has nowhere to enter the size of a set that has no screens.
    :resize(design, size) => if not real_screens(rack, design).is_empty() {
      rack.set_full_size(design.name, size)
    }
  }
}

fn Step.do_to(self, edit rack: Rack, makes_slips: Bool) {
  match self {
    :work(work) => work.do_to(edit rack)
    :slip(id, design) => if makes_slips {
      write_design(edit rack, id, design.map(it => "{it.name}"))
    }
    :paste(designs) => rack.update(rack.screens.map(screen => {
      if screen.slot.number > (if makes_slips { 8 } else { 5 }) { return screen }
      design = designs[screen.slot.number - 1] else return screen.washed()
      Screen { ..screen, design: design.name }
    }))
    :run_out(design, loss, _) => for screen in real_screens(rack, design) {
      lose(edit rack, screen.id, loss)
    }
  }
}

// Left to chance, a design would seldom come back while its slip was still there.
fn Step.spelled_out(self) -> List<Step> {
  if self is :run_out(design, _, true) { [self, :work(:design(5, design))] } else { [self] }
}

fn working_rack() -> Rack {
  designs: List<Text?> = ["fox", "fox", "fox", "owl", none, none, none, none, "fox", "owl"]
  rack_of(List.filled_by(designs.size, i => {
    screen = screen_at("A{i + 1}", designs[i])
    if screen.design is none { screen.washed() } else { screen }
  }))
}

test "once its slips are cleared, a rack is judged like one that never had them" (
  steps: List<Step>,
) {
  var careful = working_rack()
  if each(false, true) {
    for id in 1..=4 { write_ink(edit careful, id, none) }
    for id in 1..=2 { write_condition(edit careful, id, :torn) }
  }

  var careless = copy careful
  for step in steps.flat_map(it => it.spelled_out()) {
    step.do_to(edit careful, makes_slips: false)
    step.do_to(edit careless, makes_slips: true)

    var corrected = copy careless
    for id in 6..=8 { write_design(edit corrected, id, none) }
    expect judged(corrected) == judged(careful)
  }
}

// README.md says to put such a slip right by clearing its ink before its design.
test "slips that had inks, or were on torn screens, leave no trace in a loss that they overlapped" (
  real: [(Color?, Condition); 3],
  slips: [(Color, Condition); 3],
  loss: Loss,
) {
  var careful = working_rack()
  for i, (color, condition) in real {
    write_ink(edit careful, i + 1, color.map(it => "{it.name}"))
    write_condition(edit careful, i + 1, condition)
  }

  // This drops the peaks of those tears, which could hide a wrong one.
  careful.set_full_size("fox", 1)

  var careless = copy careful
  for i, (color, condition) in slips {
    write_condition(edit careless, i + 6, condition)
    write_design(edit careless, i + 6, "fox")
    write_ink(edit careless, i + 6, color.name)
  }

  for id in 1..=3 {
    lose(edit careful, id, loss)
    lose(edit careless, id, loss)
    var corrected = copy careless
    clear_as_slips(edit corrected, [6, 7, 8])
    expect judged(corrected) == judged(careful)
  }
}

test "a design that's written on any blank screen and cleared at once changes no set" (
  history: List<Work>,
  design: Design,
) {
  var rack = working_rack()
  for work in history { work.do_to(edit rack) }
  before = judged(rack)
  for screen in rack.screens.filter(it => it.design is none) {
    write_design(edit rack, screen.id, design.name)
    write_design(edit rack, screen.id, none)
    expect judged(rack) == before
  }
}

test "a screen that's washed, removed, torn or cleared with its ink leaves a gap" (
  history: List<Work>,
  loss: Loss,
) {
  var rack = working_rack()
  for work in history { work.do_to(edit rack) }
  write_design(edit rack, 6, "fox")
  (sound, size) = judged(rack)["fox"]
  lose(edit rack, 6, loss)
  expect judged(rack)["fox"] == (sound - 1, size)
}

test "no loss changes a set's size, whatever its inks and tears" (
  drawn: [(Color?, Condition); 4],
  loss: Loss,
) {
  for id in 1..=4 {
    var rack = rack_of(List.filled_by(4, i => {
      (color, condition) = drawn[i]
      Screen { ..screen_at("A{i + 1}", "fox"), ink: color.map(it => "{it.name}"), condition }
    }))

    // It's the ink, and not the loss, that asks for more if the screen is torn and was replaced.
    if loss == :cleared_with_ink and drawn[id - 1] is (none, :torn) {
      write_ink(edit rack, id, "green")
    }

    size = rack.full_size("fox")
    lose(edit rack, id, loss)
    expect rack.full_size("fox") == size
  }
}

test "a screen whose ink is cleared first leaves no gap, beside the one that its set has" {
  var rack = working_rack()
  wash(edit rack, 1)
  write_ink(edit rack, 2, none)
  write_design(edit rack, 2, none)
  expect judged(rack)["fox"] == (2, 3)
}

test "a slip that outlasts its set doesn't pass that set's size on to the next one" {
  var rack = working_rack()
  write_design(edit rack, 6, "fox")
  rack.mark_all([1, 2, 3, 9])
  _ = rack.reclaim()
  for id in [1, 2] { write_design(edit rack, id, "fox") }
  expect judged(rack)["fox"] == (3, 5)

  // If it's washed instead, it was one of the set after all.
  var washed = copy rack
  wash(edit washed, 6)
  expect judged(washed)["fox"] == (2, 5)

  write_design(edit rack, 6, none)
  expect judged(rack)["fox"] == (2, 2)
}

test "a slip that outlasts its set doesn't pass an entered size on to the next one" {
  var rack = working_rack()
  rack.set_full_size("fox", 5)
  write_design(edit rack, 6, "fox")
  for id in [1, 2, 3, 9] { wash(edit rack, id) }
  for id in [1, 2] { write_design(edit rack, id, "fox") }
  write_design(edit rack, 6, none)
  expect judged(rack)["fox"] == (2, 2)
}

test "a slip that outlasts its set doesn't take away the next set's gaps" {
  var rack = working_rack()
  write_design(edit rack, 6, "fox")
  for id in [1, 2, 3, 9] { wash(edit rack, id) }
  for id in [1, 2, 3] { write_design(edit rack, id, "fox") }
  for id in [1, 2] { wash(edit rack, id) }
  write_design(edit rack, 9, "fox")
  wash(edit rack, 3)
  write_design(edit rack, 6, none)
  expect judged(rack)["fox"] == (1, 3)
}

test "a slip that stood in for a torn screen doesn't take that one's gap with it" {
  var rack = rack_of([
    screen_at("A1", "Fox"),
    screen_at("A2", "Fox", condition: :torn, ink: "Red"),
    screen_at("A3", "Fox", ink: "Red"),
  ])

  rack.remove(2)
  write_ink(edit rack, 3, none)
  write_design(edit rack, 3, none)
  expect judged(rack)["Fox"] == (1, 2)
}

fn rack_with_two_stand_ins() -> Rack {
  rack_of([
    screen_at("A1", "Fox"),
    screen_at("A2", "Fox", condition: :torn, ink: "Red"),
    screen_at("A3", "Fox", ink: "Red"),
    screen_at("A4", "Fox", ink: "Red"),
  ])
}

fn clear_as_slips(edit rack: Rack, ids: [Int]) {
  for id in ids {
    write_ink(edit rack, id, none)
    write_design(edit rack, id, none)
  }
}

test "two slips that stood in for one torn screen don't take its gap with them" {
  var rack = rack_with_two_stand_ins()
  rack.remove(2)
  clear_as_slips(edit rack, [3, 4])
  expect judged(rack)["Fox"] == (1, 2)
}

test "two slips that later stood in for a torn screen each don't take those gaps with them" {
  var rack = rack_with_two_stand_ins()
  rack.remove(2)
  write_ink(edit rack, 4, "Blue")
  rack.add(screen_at("A5", "Fox", condition: :torn, ink: "Red"))
  rack.add(screen_at("A6", "Fox", condition: :torn, ink: "Blue"))
  for id in [5, 6] { rack.remove(id) }
  clear_as_slips(edit rack, [3, 4])
  expect judged(rack)["Fox"] == (1, 3)
}

test "a slip on a stand-in that was washed doesn't close the gap that the washing left" {
  var rack = rack_with_two_stand_ins()
  wash(edit rack, 3)
  write_design(edit rack, 3, "Fox")
  clear_as_slips(edit rack, [3])
  expect judged(rack)["Fox"] == (2, 3)
}

test "a screen that came torn with its set leaves a gap, even with its ink cleared" {
  var rack = rack_of([screen_at("A1", "Fox"), screen_at("A2", "Fox", condition: :torn)])
  write_ink(edit rack, 2, none)
  write_design(edit rack, 2, none)
  expect judged(rack)["Fox"] == (1, 2)
}

test "correcting the size closes the gap of a slip that had an ink" {
  var rack = working_rack()
  write_design(edit rack, 6, "fox")
  write_ink(edit rack, 6, "green")
  write_design(edit rack, 6, none)
  expect judged(rack)["fox"] == (4, 5)
  rack.set_full_size("fox", 4)
  expect judged(rack)["fox"] == (4, 4)
}

test "a set is complete again after a torn screen's replacement tears and is replaced too" {
  var rack = rack_of([screen_at("A1", "Fox"), screen_at("A2", "Fox", ink: "Red")])
  write_condition(edit rack, 2, :torn)
  rack.add(screen_at("A3", "Fox", ink: "Red"))
  write_condition(edit rack, 3, :torn)
  for id in [2, 3] { rack.remove(id) }
  rack.add(screen_at("A4", "Fox", ink: "Red"))
  expect judged(rack)["Fox"] == (2, 2)
}
