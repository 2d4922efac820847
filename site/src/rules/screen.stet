import fields
import time { Date }
import ./slot { Slot }

// Threads to the inch. The range takes in everything from glitter mesh to the finest halftone mesh.
pub type Mesh = Int where 10 <= it <= 600, "must be from 10 to 600"

pub table Condition | label: Str {
  good              | "Good"
  worn              | "Worn"
  torn              | "Torn"
}

// A screen with no design is clean. A marked one is waiting to be reclaimed.
pub data Screen {
  key id: Int,
  slot: Slot,
  mesh: Mesh,
  design: Text? = none,
  ink: Text? = none,
  condition: Condition = :good,
  last_used: Date? = none,
  is_marked: Bool = false,
}

pub Screen is fields.Fields

pub fn Screen.is_sound(self) -> Bool { @condition != :torn }

pub fn Screen.carries(self, design: Str) -> Bool { @design is some(own) and own == design }

// Whether a new design could be burned on it now.
pub fn Screen.is_ready(self) -> Bool { @design is none and @is_sound() }

// Whether it takes the place in its set of a torn screen. One new screen would replace all the torn
// ones that have its ink, so the last of those stands for the rest.
pub fn Screen.replaces(self, torn: Screen) -> Bool {
  @ink is not none and @ink == torn.ink and (@is_sound() or @id > torn.id)
}

pub fn Screen.washed(self) -> Screen {
  Screen { ..self, design: none, ink: none, is_marked: false }
}

pub fn Screen.renamed(self, design: Str, keeps_mark: Bool) -> Screen {
  Screen { ..self, design, is_marked: @is_marked and keeps_mark }
}

// One screen, before and after a change.
pub data Edit { was: Screen, now: Screen }

pub fn Edit.leaves(self) -> Bool { @now.design != @was.design }

pub fn Edit.tears(self) -> Bool { @was.is_sound() and not @now.is_sound() }

pub fn in_rack_order(screens: [Screen]) -> List<Screen> {
  claim is_permutation(result, screens)
  claim is_in_rack_order(result)

  screens.sorted_by(screen => screen.slot.position())
}

pub spec fn is_in_rack_order(screens: [Screen]) -> Bool {
  every i in 1..screens.size {
    (a, b) = (screens[i - 1].slot, screens[i].slot)
    a.bay < b.bay or (a.bay == b.bay and a.number <= b.number)
  }
}
