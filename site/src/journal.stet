// Keeps the book, and its earlier versions for Undo.
import locale
import time { Date }
import extra/undo as undoing
import widgets/toasts
import ./rules/book { Book }
import ./rules/sample

pub var book = Book { rack: sample.crowded_rack(today()) }
var history = undoing.History<Book>.new(max_steps: 200)

pub live can_undo = @history.can_undo()
pub live can_redo = @history.can_redo()

pub fn today() -> Date { locale.local_date(Clock.now()) else time.date(Clock.now()) }

// Each call is one step for Undo.
pub fn write(next: Book) {
  @history.record(@book)
  @book = next
}

pub fn undo() {
  undone = copy @book.last_change
  if @history.undo(edit @book) { toasts.show("Undid {undone}.") }
}

pub fn redo() {
  if @history.redo(edit @book) { toasts.show("Redid {@book.last_change}.") }
}
