// A design's screens are only useful together. This judges each set, always on the whole rack.
import time { Date }
import ./lineup { is_mended, present_size, renaming_keeps_size }
import ./rack { Rack, remembers }
import ./screen { Screen, in_rack_order }

// A spoiled set is complete today, and won't be once its marked screens are washed. A listed
// one is to be printed tomorrow, whether or not it's complete yet.
pub type SetState = held | listed | complete | spoiled | broken

// `size` is how many screens it takes to print the design, and `hold` is the note of a promise.
pub data ScreenSet {
  key design: Text,
  screens: List<Screen>,
  size: Int,
  hold: Text?,
  is_listed: Bool,
}

// Each torn screen has been replaced, and there are as many sound ones as the set is known to need.
pub spec fn can_print(rack: Rack, design: Str) -> Bool {
  own = rack.screens.filter(screen => screen.design == design)
  own.size > 0
    and is_mended(own, rack.succession)
    and own.count(screen => screen.condition != :torn) >= rack.remembered_size(design)
}

pub spec fn state_in(rack: Rack, design: Str) -> SetState {
  if rack.holds.has(design) { return :held }
  if rack.jobs.has_job_for(design) { return :listed }
  if not can_print(rack, design) { return :broken }
  if has_mark(rack, design) { :spoiled } else { :complete }
}

pub spec fn has_mark(rack: Rack, design: Str) -> Bool {
  any screen in rack.screens { screen.is_marked and screen.design == design }
}

pub proof fn washing_breaks_just_marked_sets(before: Rack, after: Rack, design: Str) {
  require after.screens
    == before.screens.map(screen => if screen.is_marked { screen.washed() } else { screen })
  require identical(after.succession, before.succession)
  require remembers(before, after, design, has_mark(before, design))
  claim can_print(after, design) == (can_print(before, design) and not has_mark(before, design))

  washing_takes_sound_screens(before.screens, design)
}

proof fn washing_takes_sound_screens(screens: [Screen], design: Str) {
  spec washed = screens.map(screen => if screen.is_marked { screen.washed() } else { screen })
  spec own = screens.filter(screen => screen.design == design)
  spec left = washed.filter(screen => screen.design == design)
  spec taken = screens.count(screen => screen.is_marked and screen.design == design)

  require every screen in screens { not screen.is_marked or screen.condition != :torn }

  claim if taken == 0 { left == own }
  claim left.count(screen => screen.condition != :torn) + taken
    == own.count(screen => screen.condition != :torn)

  if screens.size > 0 {
    washing_takes_sound_screens(screens[..screens.size - 1], design)
  }
}

// The set that was called `was` is called `now`, and is as large and as printable as it was.
pub spec fn is_judged_alike(before: Rack, was: Str, after: Rack, now: Str) -> Bool {
  after.full_size(now) == before.full_size(was) and can_print(after, now) == can_print(before, was)
}

pub proof fn renaming_keeps_sets(
  before: Rack,
  after: Rack,
  design: Str,
  name: Str,
  keeps_marks: Bool,
  other: Str,
) {
  spec now = if other == design { name } else { other }

  require after.screens
    == before.screens.map(it => if it.carries(design) { it.renamed(name, keeps_marks) } else { it })
  require not before.has_design(name) and other != name
  require identical(after.succession, before.succession)
  require after.remembered_size(now) == before.remembered_size(other)

  claim is_judged_alike(before, other, after, now)

  renaming_keeps_members(before.screens, design, name, keeps_marks, other)
  if other == design {
    renaming_keeps_size(
      before.members(design),
      after.members(name),
      after.succession,
      name,
      keeps_marks,
    )
  }
}

proof fn renaming_keeps_members(
  screens: [Screen],
  design: Str,
  name: Str,
  keeps_marks: Bool,
  other: Str,
) {
  spec next = screens.map(it => if it.carries(design) { it.renamed(name, keeps_marks) } else { it })
  spec own = screens.filter(it => it.design == other)

  require other != name and every it in screens { it.design != name }

  claim if other == design {
    next.filter(it => it.design == name) == own.map(it => it.renamed(name, keeps_marks))
  } else {
    next.filter(it => it.design == other) == own
  }

  if screens.size > 0 {
    renaming_keeps_members(screens[..screens.size - 1], design, name, keeps_marks, other)
  }
}

// What `set_of` gives, in a form that a proof can use without knowing that it returns.
pub spec fn is_set_in(rack: Rack, set: ScreenSet) -> Bool {
  set.screens == rack.screens.filter(screen => screen.design == set.design)
    and set.size
      == max(present_size(set.screens, rack.succession), rack.remembered_size(set.design))
    and set.hold == rack.holds.get(set.design)
    and set.is_listed == rack.jobs.has_job_for(set.design)
    and if rack.has_design(set.design) {
      set.is_complete() == can_print(rack, set.design) and set.state() == state_in(rack, set.design)
    }
}

pub fn set_of(rack: Rack, design: Str) -> ScreenSet {
  claim result.design == design and is_set_in(rack, result)

  spec own = rack.members(design)
  prove has_mark(rack, design) == (own.count(screen => screen.is_marked) > 0)

  ScreenSet {
    design,
    screens: rack.members(design),
    size: rack.full_size(design),
    hold: rack.holds.get(design),
    is_listed: rack.jobs.lists(design),
  }
}

// Every set in the rack, by its design.
pub fn sets_of(rack: Rack) -> Map<Text, ScreenSet> {
  claim every design: Text { result.has(design) == rack.has_design(design) }
  claim every design, set in result { set.design == design and is_set_in(rack, set) }
  claim every screen in rack.screens { standing_of(screen, result) == standing_in(rack, screen) }

  var sets = Map<Text, ScreenSet>()
  screens = in_rack_order(rack.screens)
  for done, screen in screens {
    invariant every seen in screens[..done] {
      if seen.design is some(name) { sets.has(name) }
    }

    invariant every name, set in sets {
      rack.has_design(name) and set.design == name and is_set_in(rack, set)
    }

    design = screen.design else continue
    if not sets.has(design) { sets[design] = set_of(rack, design) }
  }

  sets
}

pub fn ScreenSet.last_used(self) -> Date? { @screens.filter_map(screen => screen.last_used).max() }

pub fn ScreenSet.sound_screens(self) -> List<Screen> {
  @screens.filter(screen => screen.is_sound())
}

pub fn ScreenSet.sound_count(self) -> Int { @screens.count(screen => screen.is_sound()) }

pub fn ScreenSet.marked_count(self) -> Int { @screens.count(screen => screen.is_marked) }

pub fn ScreenSet.is_complete(self) -> Bool { @sound_count() >= @size }

pub fn ScreenSet.state(self) -> SetState {
  if @hold is not none { return :held }
  if @is_listed { return :listed }
  if not @is_complete() { return :broken }
  if @marked_count() > 0 { :spoiled } else { :complete }
}

// What it would cost to wash a screen, with the cheapest choices first. A companion is in a set
// that the marks have spoiled, and a stray is in one that was broken already.
pub table Standing | label: Str {
  marked           | "Marked"
  companion        | "Companion"
  stray            | "Stray"
  costly           | "Complete set"
  listed           | "Tomorrow"
  held             | "Held"
  torn             | "Torn"
  clean            | "Clean"
}

pub spec fn standing_in(rack: Rack, screen: Screen) -> Standing {
  if screen.condition == :torn { return :torn }
  design = screen.design else return :clean
  if screen.is_marked { return :marked }
  match state_in(rack, design) {
    :held => :held
    :listed => :listed
    :complete => :costly
    :spoiled => :companion
    :broken => :stray
  }
}

pub fn standing_of(screen: Screen, sets: Map<Text, ScreenSet>) -> Standing {
  if not screen.is_sound() { return :torn }
  design = screen.design else return :clean
  if screen.is_marked { return :marked }
  match sets[design].state() {
    :held => :held
    :listed => :listed
    :complete => :costly
    :spoiled => :companion
    :broken => :stray
  }
}

pub fn sets_that_are(rack: Rack, state: SetState) -> List<ScreenSet> {
  claim every set in result { is_set_in(rack, set) }
  claim result.all_distinct(set => set.design)
  claim every design: Text {
    is_in_result = any set in result { set.design == design }
    is_in_result == (rack.has_design(design) and state_in(rack, design) == state)
  }

  sets_of(rack).values().filter(set => set.state() == state)
}

pub fn spoiled_sets(rack: Rack) -> List<ScreenSet> { sets_that_are(rack, :spoiled) }

// The sound screens of the sets that were broken before any mark was made.
pub fn strays_of(rack: Rack) -> List<Screen> {
  claim every screen in result { rack.screens.has(screen) }
  claim every screen in rack.screens {
    result.has(screen)
      == (screen.condition != :torn
        and screen.design is some(design)
        and state_in(rack, design) == :broken)
  }

  sound_screens_of(sets_that_are(rack, :broken))
}

pub fn sound_screens_of(sets: [ScreenSet]) -> List<Screen> {
  claim every screen in result {
    screen.condition != :torn and any set in sets { set.screens.has(screen) }
  }

  claim every set in sets {
    every screen in set.screens { screen.condition == :torn or result.has(screen) }
  }

  sets.flat_map(set => set.sound_screens())
}
