// The whole rack, with its screens, marks and holds. Other modules can't write its fields, so the
// only code that can change a rack is in this file and in its parts, which are in rack/.
import json { Json }
import ./jobs { Job, JobList }
import ./lineup { Succession, lineups_of, present_size, succession_after }
import ./names { is_blank_name, is_same_name, names_match, usual_spelling }
import ./old_saves
import ./peak {
  Peak, entered_peak, highest_peak_size, is_keeper, keepers_outlast_loss, peaks_after_loss,
  peaks_after_slip,
}
import ./refusal { Refusal }
import ./screen { Edit, Screen, in_rack_order, is_in_rack_order }
import ./sets { is_judged_alike, renaming_keeps_sets }
import ./slot { Slot }

part rack/renaming, rack/saved, rack/sizes, rack/slips

pub type Rack {
  pub readonly screens: List<Screen> = [],
  // A note of the promise, for each design that's held.
  pub readonly holds: Map<Text, Text> = Map(),
  // Old saves, bare sizes: a set is at least this large.
  sizes: Map<Text, Int> = Map(),
  // How large each set has been.
  peaks: Map<Text, List<Peak>> = Map(),
  // The ids of the screens that were already torn when they got a design.
  torn_when_blank: List<Int> = [],
  // Which screens can take the place of each torn one.
  pub readonly succession: Succession = Map(),
  // Tomorrow's jobs are here because they decide, as the holds do, what may be washed.
  pub readonly jobs: JobList = JobList(),
}
  // No two screens share an id or a slot.
  // allow(slow-guard): a rack has room for only 26 bays of 99 screens.
  claim every i, a in @screens {
    every j, b in @screens { i == j or (a.id != b.id and a.slot != b.slot) }
  }
  // A mark is never on a screen that's held, listed, torn or clean.
  claim every screen in @screens {
    if screen.is_marked { can_wash(screen, @holds, @jobs) }
  }
  // No change takes a screen from a held set, even one that's added later. This goes by the set's
  // name, so `rename` claims it for itself.
  claim every method except [release, rename] { keeps_promises(old self, self) }
  // No change passes a mark on to another design, so a reclaim only washes what was marked.
  claim every method { passes_on_no_mark(old self, self) }
  // No slip lowers an entered size, unless slips were for a while the set's only screens.
  claim every pub method except [set_full_size] { keeps_entered_sizes(old self, self) }
  // No work on the screens or the holds changes the list, but a job follows its set's name.
  claim every method except [set_jobs, rename] { identical(@jobs, old @jobs) }

pub fn Rack.new() -> Rack { Rack {} }

pub spec fn is_washable(screen: Screen, holds: Map<Text, Text>, jobs: JobList) -> Bool {
  match screen.design {
    some(design) =>
      screen.condition != :torn and holds.get(design) is none and not jobs.has_job_for(design)
    none => false
  }
}

fn can_wash(screen: Screen, holds: Map<Text, Text>, jobs: JobList) -> Bool {
  claim result == is_washable(screen, holds, jobs)

  screen.is_sound()
    and screen.design is some(design)
    and not holds.has(design)
    and not jobs.lists(design)
}

pub spec fn Rack.is_markable(self, screen: Screen) -> Bool {
  not screen.is_marked and is_washable(screen, @holds, @jobs)
}

pub fn Rack.can_mark(self, screen: Screen) -> Bool {
  claim result == @is_markable(screen)

  not screen.is_marked and can_wash(screen, @holds, @jobs)
}

pub fn Rack.is_held(self, screen: Screen) -> Bool {
  screen.design is some(design) and @holds.has(design)
}

// Every screen that was held is still in the rack, with its design on it, and is still held.
pub spec fn keeps_promises(before: Rack, after: Rack) -> Bool {
  every screen in before.screens {
    if screen.design is some(design) and before.holds.has(design) {
      after.holds.has(design)
        and any kept in after.screens { kept.id == screen.id and kept.design == screen.design }
    }
  }
}

// Each screen that's marked already had its design before the change.
pub spec fn passes_on_no_mark(before: Rack, after: Rack) -> Bool {
  every now in after.screens {
    if now.is_marked {
      any was in before.screens { was.id == now.id and is_same_name(was.design, now.design) }
    }
  }
}

pub fn Rack.position_of(self, id: Int) -> Int {
  @screens.find_where(screen => screen.id == id) else fail Refusal.no_such_screen
}

pub fn Rack.members(self, design: Str) -> List<Screen> {
  claim result == @screens.filter(screen => screen.design == design)

  @screens.filter(screen => screen.carries(design))
}

pub fn Rack.has_design(self, design: Str) -> Bool { @screens.any(screen => screen.carries(design)) }

// Puts a new screen in the rack, under an id of its own.
pub fn Rack.add(edit self, screen: Screen) {
  claim fails == (old @screens).any(other => other.slot == screen.slot)
  claim if fails { identical(self, old self) }
  claim if succeeds {
    @screens.last() is some(added)
      and @screens == old @screens + [Screen { ..screen, id: added.id, is_marked: false }]
  }

  claim identical(self, Rack { ..old self, screens: @screens, succession: @succession })

  if @screens.any(other => other.slot == screen.slot) { fail Refusal.slot_taken(screen.slot) }
  added = Screen { ..screen, id: @unused_id(), is_marked: false }
  unchanged = @screens.map(other => Edit { was: other, now: other })
  @succession =
    succession_after(@succession, unchanged + [Edit { was: added.washed(), now: added }])
  @screens.push(added)
}

// A backup can have any ids, even the largest that there is.
fn Rack.unused_id(self) -> Int {
  ids = @screens.map(screen => screen.id)
  var id = (ids.max() else 0).checked_add(1) else 1
  while ids.has(id) { id += 1 }
  id
}

// Corrects any number of screens at once, so no set is judged by how it stood halfway through a
// paste. Each screen keeps its mark only if it keeps its design, and can still be washed.
pub fn Rack.update(edit self, screens: [Screen]) {
  proved require are_same_screens(@screens, screens)

  spec keeps_held_designs = every i, was in old @screens {
    was.design == screens[i].design or not (old self).is_held(was)
  }

  claim succeeds == (screens.all_distinct(screen => screen.slot) and keeps_held_designs)
  claim if fails { identical(self, old self) }
  claim @screens.size == old @screens.size and identical(@holds, old @holds)
  claim if succeeds {
    every i, was in old @screens {
      keeps_mark = was.is_marked
        and is_same_name(was.design, screens[i].design)
        and is_washable(screens[i], @holds, @jobs)
      @screens[i] == Screen { ..screens[i], is_marked: keeps_mark }
    }
  }

  claim if succeeds {
    every design: Text { remembers_edits(old self, self, design) }
  }

  // A screen is known to have been torn first for as long as it stays torn and has some design.
  claim if succeeds {
    every i, was in old @screens {
      was_torn_first = (old @torn_when_blank).has(was.id) or was.design is none
      @torn_when_blank.has(was.id)
        == (screens[i].condition == :torn and screens[i].design is not none and was_torn_first)
    }
  }

  if shared_slot(screens) is some(slot) { fail Refusal.slot_taken(slot) }
  edits = List.filled_by(screens.size, at => Edit { was: @screens[at], now: screens[at] })
  if edits.first_where(it => it.leaves() and @is_held(it.was))?.was.design is some(design) {
    fail Refusal.held(design)
  }

  slips = edits.filter(it => @is_slip(it)).map(it => it.was)
  losses = edits.filter(it => (it.leaves() or it.tears()) and not @is_slip(it))
  gone = losses.filter(it => it.leaves()).map(it => it.was.id)
  lost = losses.map(it => it.was)
  prove every design: Text {
    slips.any(screen => screen.design == design) == has_slip(self, screens, design)
  }

  prove every design: Text {
    lost.any(screen => screen.design == design) == has_loss(self, screens, design)
  }

  prove every i, was in @screens {
    if screens[i].design != was.design and not corrects_slip(self, was, screens[i]) {
      gone.has(was.id) and lost.has(was)
    }
  }

  prove every now in screens, slip in slips { slip.id != now.id or slip.design != now.design }
  @remember_losses(lost, gone, screens)
  @forget_slips(slips)

  @torn_when_blank = edits.filter(it => @was_torn_first(it)).map(it => it.was.id)
  @succession = succession_after(@succession, edits)
  @screens = edits.map(it => Screen { ..it.now, is_marked: @keeps_mark(it) })
  prove every design: Text {
    has_slip(old self, @screens, design) == has_slip(old self, screens, design)
      and has_loss(old self, @screens, design) == has_loss(old self, screens, design)
  }

  @forget_empty_sets()
}

pub spec fn are_same_screens(before: [Screen], after: [Screen]) -> Bool {
  after.size == before.size and every i, was in before { after[i].id == was.id }
}

fn shared_slot(screens: [Screen]) -> Slot? {
  claim (result is none) == screens.all_distinct(screen => screen.slot)

  var taken = Set<Slot>()
  for screen in screens {
    if not taken.add(screen.slot) { return screen.slot }
  }

  none
}

// A set of one can take a new spelling, which is still the design that was marked.
fn Rack.keeps_mark(self, change: Edit) -> Bool {
  change.was.is_marked
    and is_same_name(change.was.design, change.now.design)
    and can_wash(change.now, @holds, @jobs)
}

pub fn Rack.remove(edit self, id: Int) {
  claim succeeds
    == any screen in old @screens { screen.id == id and not (old self).is_held(screen) }
  claim if fails { identical(self, old self) }
  claim if succeeds { @screens == (old @screens).filter(screen => screen.id != id) }

  // The next screen that's added may get this id.
  claim if succeeds {
    @torn_when_blank == (old @torn_when_blank).filter(other => other != id)
      and not @succession.has(id)
  }

  claim identical(@holds, old @holds)
  claim if succeeds {
    every design: Text {
      had_loss = any screen in old @screens { screen.id == id and screen.design == design }
      remembers(old self, self, design, had_loss)
    }
  }

  at = @position_of(id)
  if @screens[at].design is some(design) {
    if @holds.has(design) { fail Refusal.held(design) }
    @remember_size(design, [id], @screens.filter(screen => screen.id != id))
  }

  _ = @screens.remove(at)
  @torn_when_blank.retain(other => other != id)
  @succession.swap_remove(id)
  @forget_empty_sets()
}

pub spec fn differs_only_in_marks(before: Rack, after: Rack) -> Bool {
  identical(after.holds, before.holds)
    and remembers_the_same(before, after)
    and after.screens.size == before.screens.size
    and every i, was in before.screens {
      after.screens[i] == Screen { ..was, is_marked: after.screens[i].is_marked }
    }
}

pub fn Rack.set_mark(edit self, id: Int, is_marked: Bool) {
  claim succeeds == any screen in old @screens {
    screen.id == id and (not is_marked or is_washable(screen, @holds, @jobs))
  }

  claim if fails { identical(self, old self) }
  claim if succeeds {
    every i, screen in old @screens {
      @screens[i] == if screen.id == id { Screen { ..screen, is_marked } } else { screen }
    }
  }

  claim differs_only_in_marks(old self, self)

  at = @position_of(id)
  if is_marked {
    design = @screens[at].design else fail Refusal.already_clean
    if @holds.has(design) { fail Refusal.held(design) }
    if not @screens[at].is_sound() { fail Refusal.torn }
    if @jobs.lists(design) { fail Refusal.listed(design) }
  }

  @screens[at].is_marked = is_marked
}

// Marks those of the screens that can be marked, and passes over the rest.
pub fn Rack.mark_all(edit self, ids: [Int]) {
  claim differs_only_in_marks(old self, self)
  claim every i, was in old @screens {
    @screens[i].is_marked
      == (was.is_marked or (ids.has(was.id) and is_washable(was, @holds, @jobs)))
  }

  @screens = @screens.map(screen => {
    Screen { ..screen, is_marked: screen.is_marked or (ids.has(screen.id) and @can_mark(screen)) }
  })
}

pub fn Rack.clear_marks(edit self) {
  claim every screen in @screens { not screen.is_marked }
  claim differs_only_in_marks(old self, self)

  @screens = @screens.map(screen => Screen { ..screen, is_marked: false })
}

// Holding a set takes the marks off its screens.
pub fn Rack.hold(edit self, design: Str, note: Str) {
  claim @holds.get(design) == note
  claim every other: Text {
    other == design or @holds.get(other) == (old @holds).get(other)
  }

  claim @screens.size == old @screens.size and remembers_the_same(old self, self)
  claim every i, was in old @screens {
    @screens[i] == if was.carries(design) { Screen { ..was, is_marked: false } } else { was }
  }

  @screens = @screens.map(screen => {
    Screen { ..screen, is_marked: screen.is_marked and not screen.carries(design) }
  })

  @holds[design] = note
}

pub fn Rack.release(edit self, design: Str) {
  claim @screens == old @screens and not @holds.has(design)
  claim every other, _ in old @holds { other == design or @holds.has(other) }
  claim every other, note in @holds { (old @holds).get(other) == note }
  claim remembers_the_same(old self, self)

  @holds.swap_remove(design)
}

// Listing a design takes the marks off its screens.
pub fn Rack.set_jobs(edit self, jobs: JobList) {
  claim identical(@jobs, jobs) and differs_only_in_marks(old self, self)
  claim every i, was in old @screens {
    @screens[i].is_marked == (was.is_marked and not jobs.has_job_for(was.design))
  }

  @screens = @screens.map(screen => {
    Screen { ..screen, is_marked: screen.is_marked and not jobs.lists(screen.design) }
  })

  @jobs = jobs
  prove every now in @screens {
    any was in old @screens { was.id == now.id and was.design == now.design }
  }

  prove every was in old @screens { not is_lost(was, old self, self) }
}

// The marked screens, in the order that they'll be pulled.
pub fn Rack.marked(self) -> List<Screen> {
  in_rack_order(@screens.filter(screen => screen.is_marked))
}

// Washes out the marked screens, and returns them as they were, for the pull sheet.
pub fn Rack.reclaim(edit self) -> List<Screen> {
  claim @screens.size == old @screens.size
  claim identical(@holds, old @holds) and identical(@succession, old @succession)
  claim every i, was in old @screens {
    @screens[i]
      == if was.is_marked {
        Screen { ..was, design: none, ink: none, is_marked: false }
      } else {
        was
      }
  }

  claim is_permutation(result, (old @screens).filter(screen => screen.is_marked))
  claim is_in_rack_order(result)
  claim every design: Text {
    had_loss = any screen in old @screens { screen.is_marked and screen.design == design }
    remembers(old self, self, design, had_loss)
  }

  // Nobody is sent to pull a promised screen, or one that washing won't make usable.
  claim every screen in result { not @is_held(screen) and screen.condition != :torn }

  // No screen loses a design that's to be printed tomorrow.
  claim every i, was in old @screens {
    if @jobs.has_job_for(was.design) { @screens[i] == was }
  }

  pulled = @marked()
  washed = @screens.map(screen => if screen.is_marked { screen.washed() } else { screen })
  @remember_losses(pulled, pulled.map(screen => screen.id), washed)
  @screens = washed
  @forget_empty_sets()
  pulled
}
