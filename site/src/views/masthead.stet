import icons { Icon }
import ../journal
import ../shop
import ./new_screen { NewScreen }
import ./rack_menu { RackMenu }

pub view Masthead(on.show_sheets) {
  var is_adding = false

  <header class="masthead">
    <h1>"Screen Rack Register"</h1>
    screens = shop.rows.size.with_noun("screen", "screens")
    <p>"{screens}, {shop.sets.size.with_noun("design", "designs")}"</p>
    <div class="actions">
      <button
        class="ghost"
        disabled={not journal.can_undo}
        data-tip="Undo {journal.book.last_change}"
        on.click={journal.undo()}
      >
        <Icon name={icons.undo_2}/> "Undo"
      </button>
      <button class="ghost" disabled={not journal.can_redo} on.click={journal.redo()}>
        <Icon name={icons.redo_2}/> "Redo"
      </button>
      <button class="ghost" disabled={journal.book.sheets.is_empty()} on.click={on.show_sheets()}>
        <Icon name={icons.clipboard_list}/> "Pull sheets"
      </button>
      <button class="ghost" on.click={@is_adding = true}>
        <Icon name={icons.plus}/> "Add screen"
      </button>
      <RackMenu/>
    </div>
    if journal.is_unreadable {
      <div class="alert warning" role="alert">
        "The register that was saved in this browser couldn't be read. Your next change saves this one in its place."
      </div>
    }
    if journal.is_unsaved {
      <div class="alert danger" role="alert">
        "This browser wouldn't save the register, so your changes will be lost when the page closes."
      </div>
    }
  </header>
  if @is_adding { <NewScreen on.close={@is_adding = false}/> }
}
