// A design's screens are only useful together. This judges each set, always on the whole rack.
import time { Date }
import ./rack { Rack }
import ./screen { Screen, in_rack_order }

// A spoiled set is complete today, and won't be once its marked screens are washed.
pub type SetState = held | complete | spoiled | broken

// `size` is how many screens it takes to print the design, and `hold` is the note of a promise.
pub data ScreenSet { key design: Text, screens: List<Screen>, size: Int, hold: Text? }

pub fn set_of(rack: Rack, design: Str) -> ScreenSet {
  ScreenSet {
    design,
    screens: rack.members(design),
    size: rack.full_size(design),
    hold: rack.holds.get(design),
  }
}

// Every set in the rack, by its design.
pub fn sets_of(rack: Rack) -> Map<Text, ScreenSet> {
  var sets = Map<Text, ScreenSet>()
  for screen in in_rack_order(rack.screens) {
    design = screen.design else continue
    if not sets.has(design) { sets[design] = set_of(rack, design) }
  }

  sets
}

pub fn ScreenSet.last_used(self) -> Date? { @screens.filter_map(screen => screen.last_used).max() }

pub fn ScreenSet.sound_screens(self) -> List<Screen> {
  @screens.filter(screen => screen.is_sound())
}

pub fn ScreenSet.sound_count(self) -> Int { @screens.count(screen => screen.is_sound()) }

pub fn ScreenSet.marked_count(self) -> Int { @screens.count(screen => screen.is_marked) }

pub fn ScreenSet.is_complete(self) -> Bool { @sound_count() >= @size }

pub fn ScreenSet.state(self) -> SetState {
  if @hold is not none { return :held }
  if not @is_complete() { return :broken }
  if @marked_count() > 0 { :spoiled } else { :complete }
}

// What it would cost to wash a screen, with the cheapest choices first. A companion is in a set
// that the marks have spoiled, and a stray is in one that was broken already.
pub table Standing | label: Str {
  marked           | "Marked"
  companion        | "Companion"
  stray            | "Stray"
  costly           | "Complete set"
  held             | "Held"
  torn             | "Torn"
  clean            | "Clean"
}

pub fn standing_of(screen: Screen, sets: Map<Text, ScreenSet>) -> Standing {
  if not screen.is_sound() { return :torn }
  design = screen.design else return :clean
  if screen.is_marked { return :marked }
  match sets[design].state() {
    :held => :held
    :complete => :costly
    :spoiled => :companion
    :broken => :stray
  }
}

pub fn spoiled_sets(rack: Rack) -> List<ScreenSet> {
  sets_of(rack).values().filter(set => set.state() == :spoiled)
}

// The sound screens of the sets that were broken before any mark was made.
pub fn strays_of(rack: Rack) -> List<Screen> {
  sets_of(rack).values().filter(set => set.state() == :broken).flat_map(set => set.sound_screens())
}
