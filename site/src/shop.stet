// The page's state. The table's filters aren't here, so no figure below can depend on them.
import storage
import widgets/toasts
import ./journal
import ./rules/entry { tidied }
import ./rules/jobs { JobEntry, JobList }
import ./rules/names { is_same_name }
import ./rules/placing { placings_of }
import ./rules/plan { plan_for }
import ./rules/rack { Rack, SetSize }
import ./rules/refusal { Refusal }
import ./rules/rows { Row, RowEdit, rows_of, write_back }
import ./rules/sample
import ./rules/screen { Mesh, Screen }
import ./rules/sets { sets_of, spoiled_sets, standing_of, strays_of }
import ./rules/supply { Need, tallies_of }
import ./rules/work
import ./wording

// The needs aren't in the book, since Undo is for what was done to the rack.
live saved_needs = storage.slot("needs", sample.needs)
live needs = @saved_needs.value

pub var newest_spoiled: Text? = none

pub live rack = journal.book.rack
pub live rows = rows_of(@rack)
pub live sets = sets_of(@rack)
pub live placings = placings_of(@rack)
pub live tallies = tallies_of(@rack, @needs)
pub live shortfall = @tallies.sum(tally => tally.shortfall())
pub live marked = @rack.marked()
pub live strays = strays_of(@rack)

pub live spoiled =
  spoiled_sets(@rack).sorted_by(set => not is_same_name(set.design, @newest_spoiled))

// The best plan starts from no marks, so marking a screen doesn't set off another search.
live unmarked_rack = without_marks(@rack)
pub live best_plan = plan_for(@unmarked_rack, @needs)

fn without_marks(take marked_rack: Rack) -> Rack {
  marked_rack.clear_marks()
  marked_rack
}

pub fn is_short_of(mesh: Mesh) -> Bool {
  @tallies.any(tally => tally.mesh == mesh and tally.shortfall() > 0)
}

pub fn set_need(mesh: Mesh, need: Need) { @saved_needs.change(it => it[mesh] = need) }

pub fn toggle_mark(id: Int) {
  screen = @rack.screens.first_where(it => it.id == id) else return
  if standing_of(screen, @sets) == :costly { @newest_spoiled = screen.design }
  verb = if screen.is_marked { "unmarking" } else { "marking" }
  change("{verb} {screen.slot}", it => it.set_mark(id, not screen.is_marked))
}

pub fn clear_marks() { change("clearing the marks", it => it.clear_marks()) }

pub fn mark_the_rest() {
  marks = plan_for(@rack, @needs).marks
  change("the suggested marks", it => it.mark_all(marks))
}

pub fn use_best_plan() {
  change("the suggested marks", it => {
    it.clear_marks()
    it.mark_all(@best_plan.marks)
  })
}

pub fn save_rows(edits: [RowEdit]) -> Bool {
  name = if edits is [only] { "{only.row.slot}" } else { "{edits.size} screens" }
  change("the edit to {name}", it => write_back(edit it, edits, journal.today()))
}

pub fn add(screen: Screen) -> Bool {
  change("adding {screen.slot}", it => it.add(tidied(screen, @rack.screens)))
}

pub fn remove(row: Row) {
  if change("removing {row.slot}", it => it.remove(row.id)) {
    toasts.show("Removed the screen in {row.slot}.")
  }
}

pub fn hold(design: Str, note: Str) { change("holding {design}", it => it.hold(design, note)) }

pub fn release(design: Str) {
  claim before Rack.release(_, released) { released == design }

  change("releasing {design}", it => it.release(design))
}

pub fn set_full_size(design: Str, size: SetSize) {
  change("the change to {design}", it => it.set_full_size(design, size))
}

// It doesn't use `change`, since the form shows a refusal itself.
pub fn rename(design: Str, typed: Str) {
  var renamed = copy @rack
  name = renamed.rename(design, typed)
  record("renaming {design} to {name}", renamed)
}

// `listed` is the design of the job that's being edited, if any. The form shows a refusal itself.
pub fn save_job(entry: JobEntry, listed: Text?) {
  job = entry.to_job(@rack.screens)
  if listed is some(design) {
    change_jobs("the edit to the job {design}", @rack.jobs.replacing(design, job))
  } else {
    change_jobs("adding the job {job.design}", @rack.jobs.adding(job))
  }
}

pub fn remove_job(design: Str) {
  change_jobs("removing the job {design}", @rack.jobs.without(design))
}

fn change_jobs(name: Str, list: JobList) { change(name, it => it.set_jobs(list)) }

pub fn burn(design: Str) {
  change("burning {design}", it => work.burn(edit it, design, journal.today()))
}

pub fn finish_printing(design: Str) {
  if change("printing {design}", it => work.finish_printing(edit it, design, journal.today())) {
    toasts.show("{design} is off the list, and its screens are dated today.")
  }
}

// Returns false if nothing was marked.
pub fn reclaim() -> Bool {
  if @marked.is_empty() { return false }
  journal.write(journal.book.reclaimed(journal.today()))
  true
}

// Makes all of a change, or else none of it, in which case it says why. Returns whether the rack is
// any different.
fn change(name: Str, make_change: fn(edit Rack) fails Refusal) -> ignorable Bool {
  var changed = copy @rack
  make_change(edit changed) catch refusal {
    toasts.show(wording.reason(refusal), kind: :warning)
    return false
  }

  record(name, changed)
}

// Saves a changed rack as one step for Undo. Returns false if it's no different.
fn record(name: Str, changed: Rack) -> ignorable Bool {
  if changed == @rack { return false }
  journal.write(journal.book.with_rack(changed, name))
  true
}
