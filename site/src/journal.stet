// Keeps the book in the browser's storage, and its earlier versions for Undo.
import locale
import storage
import time { Date }
import extra/undo as undoing
import widgets/toasts
import ./rules/book { Book }
import ./rules/sample

var first_book = Book { rack: sample.crowded_rack(today()) }

live saved =
  storage.slot("book", @first_book, shows_notice: false, on.outside_change: @history.clear())

var history = undoing.History<Book>.new(max_steps: 200)

// It lets a view drop what it said of a change, once that may have been taken back.
pub var undo_count = 0

pub live book = @saved.value
pub live is_unreadable = @saved.is_unreadable
pub live is_unsaved = @saved.has_failed
pub live can_undo = @history.can_undo() or @book.rack_before_reclaim is not none
pub live can_redo = @history.can_redo()

pub fn today() -> Date { locale.local_date(Clock.now()) else time.date(Clock.now()) }

// Each call is one step for Undo.
pub fn write(next: Book) {
  recall_reclaim()
  @history.record(@book)
  @saved.set(next)
}

// The history doesn't outlast a reload, but the book can still take back its own reclaim.
fn recall_reclaim() {
  if not @history.can_undo() { @history.record(@book.before_reclaim() else return) }
}

pub fn undo() {
  recall_reclaim()
  if not @history.can_undo() { return }

  var earlier = copy @book
  toasts.show("Undid {earlier.last_change}.")
  @history.undo(edit earlier)
  @saved.set(earlier)
  @undo_count += 1
}

pub fn redo() {
  var later = copy @book
  if not @history.redo(edit later) { return }
  toasts.show("Redid {later.last_change}.")
  @saved.set(later)
}
