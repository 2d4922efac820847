// The form that adds a screen to the rack.
import time { Date }
import widgets/dialog
import widgets/toasts
import ../rules/screen { Mesh, Screen }
import ../rules/slot { Slot }
import ../shop
import ../wording
import ./design_picker { DesignPicker }

pub view NewScreen(on.close) {
  var slot: Slot? = none
  var mesh: Mesh? = none
  var design = ""
  var ink = ""
  var last_used: Date? = none

  live is_taken = shop.rack.screens.any(screen => screen.slot == @slot)

  fn add() {
    (some(place), some(count)) = (@slot, @mesh) else return
    screen = Screen {
      id: 0,
      slot: place,
      mesh: count,
      design: @design,
      ink: @ink,
      last_used: @last_used,
    }

    if shop.add(screen) {
      toasts.show("Added a screen in {place}.")
      on.close()
    }
  }

  <dialog.AlertDialog aria-label="New screen" on.close={on.close()}>
    <h2>"Add a screen"</h2>
    <form on.submit={add()}>
      <label>"Rack slot" <input required placeholder="B07" value={edit @slot}/></label>
      if @is_taken and @slot is some(taken) {
        <p class="danger" role="alert">{wording.reason(:slot_taken(taken))}</p>
      }
      <label>
        "Mesh count" <input required inputmode="numeric" placeholder="156" value={edit @mesh}/>
      </label>
      <label>
        "Design on it"
        <DesignPicker
          placeholder="Leave blank if it's clean"
          typed={@design}
          offers_typed_name={true}
          on.name={@design = value}
        />
      </label>
      <label>"Ink color" <input disabled={@design.is_blank()} value={edit @ink}/></label>
      <label>"Last printed" <input type="date" value={edit @last_used}/></label>
      <footer>
        <button type="button" on.click={on.close()}>"Cancel"</button>
        <button class="primary" disabled={@is_taken}>"Add to the rack"</button>
      </footer>
    </form>
  </dialog.AlertDialog>
}
