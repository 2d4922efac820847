// The line under the grid says "Changed 2 cells" without knowing whether the rack took the change,
// or still has it. Only the grid can reword that line, so this hides it while it's wrong.
import extra/data_table/grid
import ../../journal
import ../../rules/rows { Row }

pub helper change_count(cursor: grid.cursor<Row>) {
  var change_stands = false

  // The grid says "Changed 0 cells" without sending an edit, and that's always true.
  pub live is_wrong = not @change_stands
    and cursor.news.starts_with("Changed")
    and not cursor.news.starts_with("Changed 0 ")

  task follow_undo {
    restart on journal.undo_count

    @change_stands = false
  }

  // This is told what became of each edit that the grid sends.
  pub fn follow(is_saved: Bool) { @change_stands = is_saved }
}

// It goes round the grid, and takes no room of its own.
pub view CountCover(count: change_count, children: view()) {
  <div class="cover" class.wrong={count.is_wrong}>children()</div>
}
