// How large each set is. A set is complete if it has as many sound screens as its `full_size`,
// which is the larger of these two:
//
// - Its `present_size` goes by the screens that it has now (lineup.stet). A torn screen and its
//   replacement mustn't both count. If the torn one has an ink, a screen with that ink replaces it.
//   If not, its successors can, which are the sound screens that joined the set later. So the
//   screens are taken in lineups, each of which made up the set at one time, and the present size
//   is the largest `lineup_size`.
// - Its `remembered_size` goes by what it has lost (peak.stet). At each loss, the size of each
//   lineup is kept as a peak. A size that the printer enters is a peak too, and replaces the
//   others. The remembered size is the `highest_peak_size`. Correcting a slip takes that screen
//   back out of the peaks (slips.stet).
//
// Here is a set whose screens have no inks. sizes.tests runs this example.
//
//                          Lineups       Present   Remembered   Full   Sound
//   A and B are added      A B           2         0            2      2
//   B tears                A B           2         2            2      1
//   C joins, to succeed B  A C and A B   2         2            2      2
//   B is removed           A C           2         2            2      2
//   A is washed            C             1         2            2      1
part of rack

pub type SetSize = Int where 1 <= it <= 99, "Enter a whole number from 1 to 99."

// How many screens it takes to print a design.
pub fn Rack.full_size(self, design: Str) -> Int {
  max(present_size(@members(design), @succession), @remembered_size(design))
}

// How large a set is known to be, whatever screens it has now.
pub fn Rack.remembered_size(self, design: Str) -> Int {
  bare = @sizes.get(design) else 0  // Old saves, bare sizes.
  max(bare, highest_peak_size(@peaks.get(design) else []))
}

spec fn Rack.peaks_of(self, design: Str) -> [Peak] { @peaks.get(design) else [] }

// The size still can't be less than the screens that the set has.
pub fn Rack.set_full_size(edit self, design: Str, size: SetSize) {
  claim @screens == old @screens and identical(@holds, old @holds)
  claim identical(@succession, old @succession)
  claim every name: Text {
    @remembered_size(name) == if name == design { size } else { (old self).remembered_size(name) }
  }

  claim every screen in @screens, least: Int {
    @keeps_size(screen, least)
      == if screen.design == design { least <= size } else { (old self).keeps_size(screen, least) }
  }

  @sizes.swap_remove(design)  // Old saves, bare sizes.
  @peaks[design] = [entered_peak(size, @members(design))]
}

// Whether a screen keeps its set at least as large as a size that was entered. All of the set's
// screens do when it's entered, and the size can only go once each that does has proved to be a
// slip.
pub spec fn Rack.keeps_size(self, screen: Screen, size: Int) -> Bool {
  claim if result and screen.design is some(design) { @remembered_size(design) >= size }

  screen.design is some(design) and is_keeper(screen.id, size, @peaks_of(design))
}

// A screen keeps an entered size for as long as it's in its set. If it leaves other than by a slip,
// all the screens that the set then has keep it.
pub spec fn keeps_entered_sizes(before: Rack, after: Rack) -> Bool {
  every was in before.screens, now in after.screens, size: Int {
    if before.keeps_size(was, size) and now.design == was.design {
      if now.id == was.id or is_lost(was, before, after) { after.keeps_size(now, size) }
    }
  }
}

spec fn is_lost(was: Screen, before: Rack, after: Rack) -> Bool {
  every now in after.screens {
    now.id != was.id or (now.design != was.design and not corrects_slip(before, was, now))
  }
}

// A set that has a loss remembers the size that it was, until its last screen has gone.
pub spec fn remembers(before: Rack, after: Rack, design: Str, had_loss: Bool) -> Bool {
  after.remembered_size(design)
    == if not after.has_design(design) {
      0
    } else if had_loss {
      before.full_size(design)
    } else {
      before.remembered_size(design)
    }
}

// A set has a loss if one of its screens tears or leaves, unless that only corrects a slip. A slip
// adds nothing to the size that's remembered, and takes nothing from an old save's bare size.
pub spec fn remembers_edits(before: Rack, after: Rack, design: Str) -> Bool {
  had_loss = has_loss(before, after.screens, design)
  if has_slip(before, after.screens, design) and after.has_design(design) {
    (before.sizes.get(design) else 0)
      <= after.remembered_size(design)
      <= if had_loss { before.full_size(design) } else { before.remembered_size(design) }
  } else {
    remembers(before, after, design, had_loss)
  }
}

spec fn remembers_the_same(before: Rack, after: Rack) -> Bool {
  identical(after.sizes, before.sizes)
    and identical(after.peaks, before.peaks)
    and after.torn_when_blank == before.torn_when_blank
    and identical(after.succession, before.succession)
}

spec fn has_loss(rack: Rack, next: [Screen], design: Str) -> Bool {
  any i, was in rack.screens {
    now = next[i]
    was.design == design
      and (now.design != design or (was.condition != :torn and now.condition == :torn))
      and not corrects_slip(rack, was, now)
  }
}

// `next` is what the screens are about to be. Those of `lost` that aren't `gone` have only torn.
fn Rack.remember_losses(edit self, lost: [Screen], gone: [Int], next: [Screen]) {
  claim identical(self, Rack { ..old self, peaks: @peaks })
  claim every design: Text {
    @remembered_size(design)
      == if lost.any(screen => screen.design == design) {
        (old self).full_size(design)
      } else {
        (old self).remembered_size(design)
      }
  }

  claim every design: Text {
    if lost.any(screen => screen.design == design) {
      keepers_outlast_loss(
        (old self).peaks_of(design),
        @peaks_of(design),
        gone,
        ids_in(next, design),
      )
    } else {
      @peaks_of(design) == (old self).peaks_of(design)
    }
  }

  designs = Set.of(lost.filter_map(screen => screen.design))
  for design in designs {
    invariant every name: Text {
      @remembered_size(name)
        == if designs.has(name) and not _rest.has(name) {
          (old self).full_size(name)
        } else {
          (old self).remembered_size(name)
        }
    }

    invariant every name: Text {
      if designs.has(name) and not _rest.has(name) {
        keepers_outlast_loss((old self).peaks_of(name), @peaks_of(name), gone, ids_in(next, name))
      } else {
        @peaks_of(name) == (old self).peaks_of(name)
      }
    }

    @remember_size(design, gone, next)
  }
}

fn Rack.remember_size(edit self, design: Str, gone: [Int], next: [Screen]) {
  claim identical(self, Rack { ..old self, peaks: @peaks })
  claim @remembered_size(design) == (old self).full_size(design)
  claim every other: Text {
    other == design or @peaks.get(other) == (old @peaks).get(other)
  }

  claim keepers_outlast_loss(
    (old self).peaks_of(design),
    @peaks_of(design),
    gone,
    ids_in(next, design),
  )

  left = ids_in(next, design)
  lineups = lineups_of(@members(design), @succession)
  @peaks[design] = peaks_after_loss(@peaks.get(design) else [], lineups, gone, left)
}

fn ids_in(screens: [Screen], design: Str) -> List<Int> {
  claim every screen in screens {
    if screen.design == design { result.has(screen.id) }
  }

  screens.filter(screen => screen.carries(design)).map(screen => screen.id)
}

// A design that comes back after its last screen has gone starts as a new set.
fn Rack.forget_empty_sets(edit self) {
  claim identical(self, Rack { ..old self, sizes: @sizes, peaks: @peaks })
  claim every design: Text { remembers(old self, self, design, false) }
  claim every design: Text {
    if @has_design(design) { @peaks_of(design) == (old self).peaks_of(design) }
  }

  @peaks.retain((design, _) => @screens.any(screen => screen.carries(design)))

  // Old saves, bare sizes.
  @sizes = @sizes.filter((design, _) => @screens.any(screen => screen.carries(design)))
}
