// The whole rack, and the only code that can change it.
import json { Json }
import ./entry { with_usual_inks }
import ./jobs { Job, JobList }
import ./lineup { Succession, lineups_of, size_with, succession_after }
import ./names { is_blank_name, is_same_name, names_match, usual_spelling }
import ./peak {
  Peak, entered_peak, height_of, is_keeper, keepers_outlast_loss, peaks_after_loss,
  peaks_after_slip,
}
import ./refusal { Refusal }
import ./screen { Edit, Screen, in_rack_order, is_in_rack_order }
import ./sets { is_judged_alike, renaming_keeps_sets }
import ./slot { Slot }

pub type SetSize = Int where 1 <= it <= 99, "Enter a whole number from 1 to 99."

// `holds` has a note of the promise for each design that's held. A set is at least as large as each
// of its `peaks`, and as its entry in `sizes`, which only an older version of the page wrote.
// `torn_when_blank` has the ids of the screens that were already torn when they got a design.
// `succession` says which screens can take the place of each torn one. `jobs` are tomorrow's, and
// are here because they decide, as the holds do, what may be washed.
pub type Rack {
  pub readonly screens: List<Screen> = [],
  pub readonly holds: Map<Text, Text> = Map(),
  sizes: Map<Text, Int> = Map(),
  peaks: Map<Text, List<Peak>> = Map(),
  torn_when_blank: List<Int> = [],
  pub readonly succession: Succession = Map(),
  pub readonly jobs: JobList = JobList(),
}
  // No two screens share an id or a slot.
  // allow(slow-guard): a rack has room for only 26 bays of 99 screens.
  claim every i, a in @screens {
    every j, b in @screens { i == j or (a.id != b.id and a.slot != b.slot) }
  }
  // A mark is never on a screen that's held, listed, torn or clean.
  claim every screen in @screens {
    if screen.is_marked { can_wash(screen, @holds, @jobs) }
  }
  // No change takes a screen from a held set, even one that's added later. This goes by the set's
  // name, so `rename` claims it for itself.
  claim every method except [release, rename] { keeps_promises(old self, self) }
  // No change passes a mark on to another design, so a reclaim only washes what was marked.
  claim every method { passes_on_no_mark(old self, self) }
  // No slip lowers an entered size, unless slips were for a while the set's only screens.
  claim every pub method except [set_full_size] { keeps_entered_sizes(old self, self) }
  // No work on the screens or the holds changes the list, but a job follows its set's name.
  claim every method except [set_jobs, rename] { identical(@jobs, old @jobs) }

// An older version of the page told ’ from ', so it could mark a screen that now counts as listed,
// or spell one ink in two ways. `Rack` would refuse the first, so a rack is read as this.
pub data SavedRack {
  screens: List<Screen> = [],
  holds: Map<Text, Text> = Map(),
  sizes: Map<Text, Int> = Map(),
  peaks: Map<Text, List<Peak>> = Map(),
  torn_when_blank: List<Int> = [],
  succession: Succession = Map(),
  jobs: JobList = JobList(),
}

pub SavedRack is Json

pub Rack is StandIn {
  rejection = "must have one screen to a slot, and no mark on one that's held, torn or clean"

  fn stand_in(self) -> SavedRack {
    SavedRack {
      screens: @screens,
      holds: @holds,
      sizes: @sizes,
      peaks: @peaks,
      torn_when_blank: @torn_when_blank,
      succession: @succession,
      jobs: @jobs,
    }
  }

  fn from_stand_in(take saved: SavedRack) -> Rack? { saved.opened() }
}

fn SavedRack.opened(self) -> Rack? {
  spec is_sane = @screens.all_distinct(it => it.id)
    and @screens.all_distinct(it => it.slot)
    and every it in @screens {
      if it.is_marked {
        it.condition != :torn and it.design is some(design) and not @holds.has(design)
      }
    }

  claim (result is not none) == is_sane
  claim if result is some(rack) {
    identical(rack.holds, @holds)
      and identical(rack.jobs, @jobs)
      and identical(rack.sizes, @sizes)
      and identical(rack.peaks, @peaks)
      and rack.torn_when_blank == @torn_when_blank
      and identical(rack.succession, @succession)
      and rack.screens.size == @screens.size
      and every i, was in @screens {
        (now, is_marked) = (rack.screens[i], was.is_marked and not @jobs.has_job_for(was.design))
        now == Screen { ..was, ink: now.ink, is_marked } and names_match(now.ink, was.ink)
      }
  }

  var ids = Set<Int>()
  for screen in @screens {
    if not ids.add(screen.id) { return none }
    if screen.is_marked and not can_wash(screen, @holds, JobList()) { return none }
  }

  if shared_slot(@screens) is not none { return none }
  screens = with_usual_inks(@screens).map(screen => {
    Screen { ..screen, is_marked: screen.is_marked and not @jobs.lists(screen.design) }
  })

  Rack {
    screens,
    holds: @holds,
    sizes: @sizes,
    peaks: @peaks,
    torn_when_blank: @torn_when_blank,
    succession: @succession,
    jobs: @jobs,
  }
}

pub fn Rack.new() -> Rack { Rack {} }

pub spec fn is_washable(screen: Screen, holds: Map<Text, Text>, jobs: JobList) -> Bool {
  match screen.design {
    some(design) =>
      screen.condition != :torn and holds.get(design) is none and not jobs.has_job_for(design)
    none => false
  }
}

fn can_wash(screen: Screen, holds: Map<Text, Text>, jobs: JobList) -> Bool {
  claim result == is_washable(screen, holds, jobs)

  screen.is_sound()
    and screen.design is some(design)
    and not holds.has(design)
    and not jobs.lists(design)
}

pub spec fn Rack.is_markable(self, screen: Screen) -> Bool {
  not screen.is_marked and is_washable(screen, @holds, @jobs)
}

pub fn Rack.can_mark(self, screen: Screen) -> Bool {
  claim result == @is_markable(screen)

  not screen.is_marked and can_wash(screen, @holds, @jobs)
}

pub fn Rack.is_held(self, screen: Screen) -> Bool {
  screen.design is some(design) and @holds.has(design)
}

// Every screen that was held is still in the rack, with its design on it, and is still held.
pub spec fn keeps_promises(before: Rack, after: Rack) -> Bool {
  every screen in before.screens {
    if screen.design is some(design) and before.holds.has(design) {
      after.holds.has(design)
        and any kept in after.screens { kept.id == screen.id and kept.design == screen.design }
    }
  }
}

// Each screen that's marked already had its design before the change.
pub spec fn passes_on_no_mark(before: Rack, after: Rack) -> Bool {
  every now in after.screens {
    if now.is_marked {
      any was in before.screens { was.id == now.id and is_same_name(was.design, now.design) }
    }
  }
}

pub fn Rack.position_of(self, id: Int) -> Int {
  @screens.find_where(screen => screen.id == id) else fail Refusal.no_such_screen
}

pub fn Rack.members(self, design: Str) -> List<Screen> {
  claim result == @screens.filter(screen => screen.design == design)

  @screens.filter(screen => screen.carries(design))
}

pub fn Rack.has_design(self, design: Str) -> Bool { @screens.any(screen => screen.carries(design)) }

// How many screens it takes to print a design.
pub fn Rack.full_size(self, design: Str) -> Int {
  max(size_with(@members(design), @succession), @remembered_size(design))
}

// How large a set is known to be, whatever screens it has now.
pub fn Rack.remembered_size(self, design: Str) -> Int {
  max(@sizes.get(design) else 0, height_of(@peaks.get(design) else []))
}

// A set that has a loss remembers the size that it was, until its last screen has gone.
pub spec fn remembers(before: Rack, after: Rack, design: Str, had_loss: Bool) -> Bool {
  after.remembered_size(design)
    == if not after.has_design(design) {
      0
    } else if had_loss {
      before.full_size(design)
    } else {
      before.remembered_size(design)
    }
}

// Whether a screen keeps its set at least as large as a size that was entered. All of the set's
// screens do when it's entered, and the size can only go once each that does has proved to be a
// slip.
pub spec fn Rack.keeps_size(self, screen: Screen, size: Int) -> Bool {
  claim if result and screen.design is some(design) { @remembered_size(design) >= size }

  screen.design is some(design) and is_keeper(screen.id, size, @peaks_of(design))
}

spec fn Rack.peaks_of(self, design: Str) -> [Peak] { @peaks.get(design) else [] }

// A screen keeps an entered size for as long as it's in its set. If it leaves other than by a slip,
// all the screens that the set then has keep it.
pub spec fn keeps_entered_sizes(before: Rack, after: Rack) -> Bool {
  every was in before.screens, now in after.screens, size: Int {
    if before.keeps_size(was, size) and now.design == was.design {
      if now.id == was.id or is_lost(was, before, after) { after.keeps_size(now, size) }
    }
  }
}

spec fn is_lost(was: Screen, before: Rack, after: Rack) -> Bool {
  every now in after.screens {
    now.id != was.id or (now.design != was.design and not corrects_slip(before, was, now))
  }
}

// The size still can't be less than the screens that the set has.
pub fn Rack.set_full_size(edit self, design: Str, size: SetSize) {
  claim @screens == old @screens and identical(@holds, old @holds)
  claim identical(@succession, old @succession)
  claim every name: Text {
    @remembered_size(name) == if name == design { size } else { (old self).remembered_size(name) }
  }

  claim every screen in @screens, least: Int {
    @keeps_size(screen, least)
      == if screen.design == design { least <= size } else { (old self).keeps_size(screen, least) }
  }

  claim keeps_promises(old self, self)

  @sizes.swap_remove(design)
  @peaks[design] = [entered_peak(size, @members(design))]
}

// Puts a new screen in the rack, under an id of its own.
pub fn Rack.add(edit self, screen: Screen) {
  claim fails == (old @screens).any(other => other.slot == screen.slot)
  claim if fails { identical(self, old self) }
  claim if succeeds {
    @screens.last() is some(added)
      and @screens == old @screens + [Screen { ..screen, id: added.id, is_marked: false }]
  }

  claim identical(self, Rack { ..old self, screens: @screens, succession: @succession })
  claim keeps_promises(old self, self)

  if @screens.any(other => other.slot == screen.slot) { fail Refusal.slot_taken(screen.slot) }
  added = Screen { ..screen, id: @unused_id(), is_marked: false }
  unchanged = @screens.map(other => Edit { was: other, now: other })
  @succession =
    succession_after(@succession, unchanged + [Edit { was: added.washed(), now: added }])
  @screens.push(added)
}

// A backup can have any ids, even the largest that there is.
fn Rack.unused_id(self) -> Int {
  ids = @screens.map(screen => screen.id)
  var id = (ids.max() else 0).checked_add(1) else 1
  while ids.has(id) { id += 1 }
  id
}

// Corrects any number of screens at once, so no set is judged by how it stood halfway through a
// paste. Each screen keeps its mark only if it keeps its design, and can still be washed.
pub fn Rack.update(edit self, screens: [Screen]) {
  proved require are_same_screens(@screens, screens)

  spec keeps_held_designs = every i, was in old @screens {
    was.design == screens[i].design or not (old self).is_held(was)
  }

  claim succeeds == (screens.all_distinct(screen => screen.slot) and keeps_held_designs)
  claim if fails { identical(self, old self) }
  claim @screens.size == old @screens.size and identical(@holds, old @holds)
  claim if succeeds {
    every i, was in old @screens {
      keeps_mark = was.is_marked
        and is_same_name(was.design, screens[i].design)
        and is_washable(screens[i], @holds, @jobs)
      @screens[i] == Screen { ..screens[i], is_marked: keeps_mark }
    }
  }

  claim if succeeds {
    every design: Text { remembers_edits(old self, self, design) }
  }

  // A screen is known to have been torn first for as long as it stays torn and has some design.
  claim if succeeds {
    every i, was in old @screens {
      was_torn_first = (old @torn_when_blank).has(was.id) or was.design is none
      @torn_when_blank.has(was.id)
        == (screens[i].condition == :torn and screens[i].design is not none and was_torn_first)
    }
  }

  claim keeps_promises(old self, self)

  if shared_slot(screens) is some(slot) { fail Refusal.slot_taken(slot) }
  edits = List.filled_by(screens.size, at => Edit { was: @screens[at], now: screens[at] })
  if edits.first_where(it => it.leaves() and @is_held(it.was))?.was.design is some(design) {
    fail Refusal.held(design)
  }

  slips = edits.filter(it => @is_slip(it)).map(it => it.was)
  losses = edits.filter(it => (it.leaves() or it.tears()) and not @is_slip(it))
  gone = losses.filter(it => it.leaves()).map(it => it.was.id)
  lost = losses.map(it => it.was)
  prove every design: Text {
    slips.any(screen => screen.design == design) == has_slip(self, screens, design)
  }

  prove every design: Text {
    lost.any(screen => screen.design == design) == has_loss(self, screens, design)
  }

  prove every i, was in @screens {
    if screens[i].design != was.design and not corrects_slip(self, was, screens[i]) {
      gone.has(was.id) and lost.has(was)
    }
  }

  prove every now in screens, slip in slips { slip.id != now.id or slip.design != now.design }
  @remember_losses(lost, gone, screens)
  @forget_slips(slips)

  @torn_when_blank = edits.filter(it => @was_torn_first(it)).map(it => it.was.id)
  @succession = succession_after(@succession, edits)
  @screens = edits.map(it => Screen { ..it.now, is_marked: @keeps_mark(it) })
  prove every design: Text {
    has_slip(old self, @screens, design) == has_slip(old self, screens, design)
      and has_loss(old self, @screens, design) == has_loss(old self, screens, design)
  }

  @forget_empty_sets()
}

pub spec fn are_same_screens(before: [Screen], after: [Screen]) -> Bool {
  after.size == before.size and every i, was in before { after[i].id == was.id }
}

fn shared_slot(screens: [Screen]) -> Slot? {
  claim (result is none) == screens.all_distinct(screen => screen.slot)

  var taken = Set<Slot>()
  for screen in screens {
    if not taken.add(screen.slot) { return screen.slot }
  }

  none
}

// A set has a loss if one of its screens tears or leaves, unless that only corrects a slip. A slip
// adds nothing to the size that's remembered, and takes nothing from one in `sizes`.
pub spec fn remembers_edits(before: Rack, after: Rack, design: Str) -> Bool {
  had_loss = has_loss(before, after.screens, design)
  if has_slip(before, after.screens, design) and after.has_design(design) {
    (before.sizes.get(design) else 0)
      <= after.remembered_size(design)
      <= if had_loss { before.full_size(design) } else { before.remembered_size(design) }
  } else {
    remembers(before, after, design, had_loss)
  }
}

spec fn has_slip(rack: Rack, next: [Screen], design: Str) -> Bool {
  any i, was in rack.screens { was.design == design and corrects_slip(rack, was, next[i]) }
}

spec fn has_loss(rack: Rack, next: [Screen], design: Str) -> Bool {
  any i, was in rack.screens {
    now = next[i]
    was.design == design
      and (now.design != design or (was.condition != :torn and now.condition == :torn))
      and not corrects_slip(rack, was, now)
  }
}

spec fn corrects_slip(rack: Rack, was: Screen, now: Screen) -> Bool {
  is_torn = was.condition == :torn or now.condition == :torn
  now.design != was.design and was.ink is none and (not is_torn or rack.torn_when_blank.has(was.id))
}

// Whether an edit takes a screen's design off only to correct a slip, so that its set is to be
// judged as if the screen had never joined it. A tear is a loss, unless it came before the design.
fn Rack.is_slip(self, change: Edit) -> Bool {
  change.leaves()
    and change.was.ink is none
    and ((change.was.is_sound() and change.now.is_sound()) or @torn_when_blank.has(change.was.id))
}

// A set of one can take a new spelling, which is still the design that was marked.
fn Rack.keeps_mark(self, change: Edit) -> Bool {
  change.was.is_marked
    and is_same_name(change.was.design, change.now.design)
    and can_wash(change.now, @holds, @jobs)
}

fn Rack.was_torn_first(self, change: Edit) -> Bool {
  not change.now.is_sound()
    and change.now.design is not none
    and (change.was.design is none or @torn_when_blank.has(change.was.id))
}

fn Rack.forget_slips(edit self, slips: [Screen]) {
  claim identical(self, Rack { ..old self, peaks: @peaks })
  claim every design: Text {
    if slips.any(screen => screen.design == design) {
      @remembered_size(design) <= (old self).remembered_size(design)
    } else {
      @remembered_size(design) == (old self).remembered_size(design)
    }
  }

  claim every design: Text, id: Int, size: Int {
    is_slip = slips.any(screen => screen.id == id and screen.design == design)
    if is_keeper(id, size, (old self).peaks_of(design)) and not is_slip {
      is_keeper(id, size, @peaks_of(design))
    }
  }

  for slip in slips {
    design = slip.design else continue
    if edit @peaks.get(design) is some(peaks) { peaks = peaks_after_slip(peaks, slip.id) }
  }
}

pub fn Rack.remove(edit self, id: Int) {
  claim succeeds
    == any screen in old @screens { screen.id == id and not (old self).is_held(screen) }
  claim if fails { identical(self, old self) }
  claim if succeeds { @screens == (old @screens).filter(screen => screen.id != id) }

  // The next screen that's added may get this id.
  claim if succeeds {
    @torn_when_blank == (old @torn_when_blank).filter(other => other != id)
      and not @succession.has(id)
  }

  claim identical(@holds, old @holds)
  claim if succeeds {
    every design: Text {
      had_loss = any screen in old @screens { screen.id == id and screen.design == design }
      remembers(old self, self, design, had_loss)
    }
  }

  claim keeps_promises(old self, self)

  at = @position_of(id)
  if @screens[at].design is some(design) {
    if @holds.has(design) { fail Refusal.held(design) }
    @remember_size(design, [id], @screens.filter(screen => screen.id != id))
  }

  _ = @screens.remove(at)
  @torn_when_blank.retain(other => other != id)
  @succession.swap_remove(id)
  @forget_empty_sets()
}

pub spec fn differs_only_in_marks(before: Rack, after: Rack) -> Bool {
  identical(after.holds, before.holds)
    and remembers_the_same(before, after)
    and after.screens.size == before.screens.size
    and every i, was in before.screens {
      after.screens[i] == Screen { ..was, is_marked: after.screens[i].is_marked }
    }
}

spec fn remembers_the_same(before: Rack, after: Rack) -> Bool {
  identical(after.sizes, before.sizes)
    and identical(after.peaks, before.peaks)
    and after.torn_when_blank == before.torn_when_blank
    and identical(after.succession, before.succession)
}

pub fn Rack.set_mark(edit self, id: Int, is_marked: Bool) {
  claim succeeds == any screen in old @screens {
    screen.id == id and (not is_marked or is_washable(screen, @holds, @jobs))
  }

  claim if fails { identical(self, old self) }
  claim if succeeds {
    every i, screen in old @screens {
      @screens[i] == if screen.id == id { Screen { ..screen, is_marked } } else { screen }
    }
  }

  claim differs_only_in_marks(old self, self)
  claim keeps_promises(old self, self)

  at = @position_of(id)
  if is_marked {
    design = @screens[at].design else fail Refusal.already_clean
    if @holds.has(design) { fail Refusal.held(design) }
    if not @screens[at].is_sound() { fail Refusal.torn }
    if @jobs.lists(design) { fail Refusal.listed(design) }
  }

  @screens[at].is_marked = is_marked
}

// Marks those of the screens that can be marked, and passes over the rest.
pub fn Rack.mark_all(edit self, ids: [Int]) {
  claim differs_only_in_marks(old self, self)
  claim every i, was in old @screens {
    @screens[i].is_marked
      == (was.is_marked or (ids.has(was.id) and is_washable(was, @holds, @jobs)))
  }

  claim keeps_promises(old self, self)

  @screens = @screens.map(screen => {
    Screen { ..screen, is_marked: screen.is_marked or (ids.has(screen.id) and @can_mark(screen)) }
  })
}

pub fn Rack.clear_marks(edit self) {
  claim every screen in @screens { not screen.is_marked }
  claim differs_only_in_marks(old self, self)
  claim keeps_promises(old self, self)

  @screens = @screens.map(screen => Screen { ..screen, is_marked: false })
}

// Holding a set takes the marks off its screens.
pub fn Rack.hold(edit self, design: Str, note: Str) {
  claim @holds.get(design) == note
  claim every other: Text {
    other == design or @holds.get(other) == (old @holds).get(other)
  }

  claim @screens.size == old @screens.size and remembers_the_same(old self, self)
  claim every i, was in old @screens {
    @screens[i] == if was.carries(design) { Screen { ..was, is_marked: false } } else { was }
  }

  claim keeps_promises(old self, self)

  @screens = @screens.map(screen => {
    Screen { ..screen, is_marked: screen.is_marked and not screen.carries(design) }
  })

  @holds[design] = note
}

pub fn Rack.release(edit self, design: Str) {
  claim @screens == old @screens and not @holds.has(design)
  claim every other, _ in old @holds { other == design or @holds.has(other) }
  claim every other, note in @holds { (old @holds).get(other) == note }
  claim remembers_the_same(old self, self)

  @holds.swap_remove(design)
}

// It's still the same set, so all that's kept under its name goes with it. Returns the name
// that it then has.
pub fn Rack.rename(edit self, design: Str, typed: Str) -> ignorable Text {
  spec meant = usual_spelling(typed, [])
  spec is_new = typed != design and meant != design
  spec is_taken = any it in old @screens { it.design != design and names_match(it.design, meant) }

  claim fails
    == (not (old self).has_design(design)
      or is_blank_name(typed)
      or (is_new and (is_taken or (old self).jobs_clash(design, meant))))
  claim if fails or not is_new { identical(self, old self) }
  claim if succeeds {
    if is_new { meant == result } else { result == design }
  }

  // All of the set's screens are renamed, and no other screen changes.
  claim @screens.size == old @screens.size
  claim if succeeds {
    every i, was in old @screens {
      is_marked = was.is_marked and names_match(design, result) and not @holds.has(result)
      @screens[i]
        == if was.design == design { Screen { ..was, design: result, is_marked } } else { was }
    }
  }

  // No set changes its size, or whether it can be printed.
  claim if succeeds {
    every was: Text {
      if (old self).has_design(was) {
        is_judged_alike(old self, was, self, if was == design { result } else { was })
      }
    }
  }

  // It has the same past, so it's judged as before when a screen next comes or goes.
  claim identical(@succession, old @succession) and @torn_when_blank == old @torn_when_blank
  claim if succeeds {
    @peaks_of(result) == (old self).peaks_of(design)
      and @sizes.get(result) == (old @sizes).get(design)
  }

  // No hold ends, and the old name is free.
  claim if succeeds {
    every held, note in old @holds {
      if held == design { @holds.get(result) == note } else { @holds.has(held) }
    }
  }

  claim every i, was in old @screens {
    if was.design is some(held) and (old @holds).has(held) {
      @screens[i].design is some(now) and @holds.get(now) == (old @holds).get(held)
    }
  }

  claim if succeeds and is_new {
    not @has_design(design) and not @holds.has(design) and @remembered_size(design) == 0
  }

  // Only the set's own job changes, and only in its name.
  claim if succeeds and is_new {
    @jobs.all == (old @jobs).all.map(job => {
      if (old self).is_job_of(job, design) { Job { ..job, design: result } } else { job }
    })
  }

  // No screen that's needed tomorrow is freed to be washed.
  claim every i, was in old @screens {
    has_namesake = any it in old @screens {
      it.design != was.design and names_match(it.design, was.design)
    }

    if (old @jobs).has_job_for(was.design) and not has_namesake {
      @jobs.has_job_for(@screens[i].design)
    }
  }

  if not @has_design(design) { fail Refusal.no_such_set }
  name = usual_spelling(typed, []) else fail Refusal.no_name
  if typed == design or name == design { return design }
  namesake = @screens.first_where(it => not it.carries(design) and is_same_name(it.design, name))
  if namesake?.design is some(other) { fail Refusal.name_taken(other) }

  @jobs = @jobs_after_rename(design, name)
  @sizes.swap_remove(name)
  @peaks.swap_remove(name)
  if @sizes.swap_remove(design) is some(size) { @sizes[name] = size }
  if @peaks.swap_remove(design) is some(peaks) { @peaks[name] = peaks }
  if @holds.swap_remove(design) is some(note) { @holds[name] = note }

  keeps_marks = is_same_name(design, name) and not @holds.has(name)
  @screens = @screens.map(screen => {
    if screen.carries(design) { screen.renamed(name, keeps_marks) } else { screen }
  })

  prove every was: Text {
    was == name or is_judged_alike(old self, was, self, if was == design { name } else { was })
  } by {
    if was != name {
      renaming_keeps_sets(old self, self, design, name, keeps_marks, was)
    }
  }

  name
}

fn Rack.jobs_after_rename(self, design: Str, name: Str) -> JobList {
  claim fails == @jobs_clash(design, name)
  claim if succeeds {
    result.all == @jobs.all.map(job => if @is_job_of(job, design) {
      Job { ..job, design: name }
    } else {
      job
    })
  }

  job = @jobs.all.first_where(it => @is_job_of(it, design)) else return copy @jobs
  @jobs.replacing(job.design, Job { ..job, design: name })
}

// The set has a job, and another job has the name.
spec fn Rack.jobs_clash(self, design: Str, name: Text?) -> Bool {
  any own in @jobs.all, other in @jobs.all {
    @is_job_of(own, design) and other.design != own.design and names_match(other.design, name)
  }
}

// An old rack may have two sets that differ only in spelling. A job that's spelled as one of them
// isn't the other's.
fn Rack.is_job_of(self, job: Job, design: Str) -> Bool {
  job.design == design or (is_same_name(job.design, design) and not @has_design(job.design))
}

// Listing a design takes the marks off its screens.
pub fn Rack.set_jobs(edit self, jobs: JobList) {
  claim identical(@jobs, jobs) and differs_only_in_marks(old self, self)
  claim every i, was in old @screens {
    @screens[i].is_marked == (was.is_marked and not jobs.has_job_for(was.design))
  }

  claim keeps_promises(old self, self)

  @screens = @screens.map(screen => {
    Screen { ..screen, is_marked: screen.is_marked and not jobs.lists(screen.design) }
  })

  @jobs = jobs
  prove every now in @screens {
    any was in old @screens { was.id == now.id and was.design == now.design }
  }

  prove every was in old @screens { not is_lost(was, old self, self) }
}

// The marked screens, in the order that they'll be pulled.
pub fn Rack.marked(self) -> List<Screen> {
  in_rack_order(@screens.filter(screen => screen.is_marked))
}

// Washes out the marked screens, and returns them as they were, for the pull sheet.
pub fn Rack.reclaim(edit self) -> List<Screen> {
  claim @screens.size == old @screens.size
  claim identical(@holds, old @holds) and identical(@succession, old @succession)
  claim every i, was in old @screens {
    @screens[i]
      == if was.is_marked {
        Screen { ..was, design: none, ink: none, is_marked: false }
      } else {
        was
      }
  }

  claim is_permutation(result, (old @screens).filter(screen => screen.is_marked))
  claim is_in_rack_order(result)
  claim every design: Text {
    had_loss = any screen in old @screens { screen.is_marked and screen.design == design }
    remembers(old self, self, design, had_loss)
  }

  // Nobody is sent to pull a promised screen, or one that washing won't make usable.
  claim every screen in result { not @is_held(screen) and screen.condition != :torn }

  // No screen loses a design that's to be printed tomorrow.
  claim every i, was in old @screens {
    if @jobs.has_job_for(was.design) { @screens[i] == was }
  }

  claim keeps_promises(old self, self)

  pulled = @marked()
  washed = @screens.map(screen => if screen.is_marked { screen.washed() } else { screen })
  @remember_losses(pulled, pulled.map(screen => screen.id), washed)
  @screens = washed
  @forget_empty_sets()
  pulled
}

// `next` is what the screens are about to be. Those of `lost` that aren't `gone` have only torn.
fn Rack.remember_losses(edit self, lost: [Screen], gone: [Int], next: [Screen]) {
  claim identical(self, Rack { ..old self, peaks: @peaks })
  claim every design: Text {
    @remembered_size(design)
      == if lost.any(screen => screen.design == design) {
        (old self).full_size(design)
      } else {
        (old self).remembered_size(design)
      }
  }

  claim every design: Text {
    if lost.any(screen => screen.design == design) {
      keepers_outlast_loss(
        (old self).peaks_of(design),
        @peaks_of(design),
        gone,
        ids_in(next, design),
      )
    } else {
      @peaks_of(design) == (old self).peaks_of(design)
    }
  }

  designs = Set.of(lost.filter_map(screen => screen.design))
  for design in designs {
    invariant every name: Text {
      @remembered_size(name)
        == if designs.has(name) and not _rest.has(name) {
          (old self).full_size(name)
        } else {
          (old self).remembered_size(name)
        }
    }

    invariant every name: Text {
      if designs.has(name) and not _rest.has(name) {
        keepers_outlast_loss((old self).peaks_of(name), @peaks_of(name), gone, ids_in(next, name))
      } else {
        @peaks_of(name) == (old self).peaks_of(name)
      }
    }

    @remember_size(design, gone, next)
  }
}

fn Rack.remember_size(edit self, design: Str, gone: [Int], next: [Screen]) {
  claim identical(self, Rack { ..old self, peaks: @peaks })
  claim @remembered_size(design) == (old self).full_size(design)
  claim every other: Text {
    other == design or @peaks.get(other) == (old @peaks).get(other)
  }

  claim keepers_outlast_loss(
    (old self).peaks_of(design),
    @peaks_of(design),
    gone,
    ids_in(next, design),
  )

  left = ids_in(next, design)
  lineups = lineups_of(@members(design), @succession)
  @peaks[design] = peaks_after_loss(@peaks.get(design) else [], lineups, gone, left)
}

fn ids_in(screens: [Screen], design: Str) -> List<Int> {
  claim every screen in screens {
    if screen.design == design { result.has(screen.id) }
  }

  screens.filter(screen => screen.carries(design)).map(screen => screen.id)
}

// A design that comes back after its last screen has gone starts as a new set.
fn Rack.forget_empty_sets(edit self) {
  claim identical(self, Rack { ..old self, sizes: @sizes, peaks: @peaks })
  claim every design: Text { remembers(old self, self, design, false) }
  claim every design: Text {
    if @has_design(design) { @peaks_of(design) == (old self).peaks_of(design) }
  }

  @sizes = @sizes.filter((design, _) => @screens.any(screen => screen.carries(design)))
  @peaks.retain((design, _) => @screens.any(screen => screen.carries(design)))
}
