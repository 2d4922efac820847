import widgets/dialog
import widgets/shortcuts
import widgets/toasts
import widgets/tooltips
import ./journal
import ./rules/book { Book }
import ./rules/rack { Rack }
import ./shop
import ./views/job_list { Jobs }
import ./views/masthead { Masthead }
import ./views/needs { Needs }
import ./views/pull_sheet { PullSheets }
import ./views/rack_map { RackMap }
import ./views/rack_menu
import ./views/register { Register }
import ./views/set_card
import ./views/washout { Washout }

// No handler can save a book of its own making.
claim never uses journal.write except [shop.record, shop.reclaim, rack_menu.switch_to]

// Short of a switch, no step ends a set's hold unless it releases that set, which only a set's card
// can ask for. A set that's renamed is held under its new name.
claim before journal.write(next) {
  Book.switched returned _ or every design, _ in journal.book.rack.holds {
    next.rack.holds.has(design)
      or (any Rack.release(_, released) returned _ { released == design })
      or any Rack.rename(_, renamed, _) returned name {
        renamed == design and next.rack.holds.has(name)
      }
  }
}

claim never uses Rack.release except [shop.release]
claim never uses shop.release except [set_card.Hold]

// A switch takes the held screens with it, so it never happens unasked.
claim before rack_menu.switch_to(_, _) { dialog.confirm returned true }
claim never uses Book.switched except [rack_menu.switch_to]

type Shortcut = undo | redo

const commands = [
  shortcuts.Command { id: Shortcut.undo, label: "Undo", keys: "mod+z" },
  shortcuts.Command { id: Shortcut.redo, label: "Redo", keys: "mod+shift+z" },
]

view Page() {
  var shows_sheets = false
  var listener = shortcuts.Listener()

  fn press(key: KeyEvent) {
    shortcut = @listener.press(key, commands) else return
    match shortcut {
      :undo => journal.undo()
      :redo => journal.redo()
    }
  }

  <main class="desk" on.keydown={press(event)}>
    <Masthead on.show_sheets={@shows_sheets = true}/>
    <RackMap/>
    <div class="work">
      <Jobs/>
      <Needs/>
      <Register/>
    </div>
    <Washout on.reclaim={@shows_sheets = true}/>
    if @shows_sheets {
      <PullSheets sheets={journal.book.sheets} on.close={@shows_sheets = false}/>
    }
    <dialog.ConfirmDialog/>
    <tooltips.Tooltips/>
    <toasts.ToastList/>
  </main>
}
