// One design's set, where it's held for a reorder or released.
import icons { Icon }
import widgets/dialog
import ../rules/rack { SetSize }
import ../rules/screen { in_rack_order }
import ../rules/sets { ScreenSet }
import ../shop
import ../wording
import ./ink { Ink }

pub view SetCard(set: ScreenSet, on.close) {
  <dialog.Dialog aria-label="Set" class="set-card" on.close={on.close()}>
    <hgroup>
      <h2 tabindex="-1" autofocus>{set.design}</h2>
      <p>"{wording.completeness(set)}. {wording.last_printed(set)}"</p>
    </hgroup>
    <ul>
      for screen in in_rack_order(set.screens) {
        <li>
          <b>"{screen.slot} "</b>
          <span><Ink ink={screen.ink}/></span>
          <small class.danger={not screen.is_sound()}>
            " {screen.mesh} mesh, {screen.condition.name}"
          </small>
        </li>
      }
    </ul>
    <Hold set={set} on.hold={on.close()}/>
    <FullSize set={set}/>
    <footer><button on.click={on.close()}>"Close"</button></footer>
  </dialog.Dialog>
}

view Hold(set: ScreenSet, on.hold) {
  var note = ""

  fn hold() {
    shop.hold(set.design, @note.trim())
    on.hold()
  }

  if set.hold is some(promise) {
    <div class="hold">
      <p><b>"Held for a reorder"</b> <br/> {promise}</p>
      <button on.click={shop.release(set.design)}><Icon name={icons.lock_open}/> "Release"</button>
    </div>
  } else {
    <form class="hold" on.submit={hold()}>
      <label>
        "Promised reorder" <input placeholder="Who it's for, or when" value={edit @note}/>
      </label>
      <button class="primary"><Icon name={icons.lock}/> "Hold this set"</button>
    </form>
  }
}

view FullSize(set: ScreenSet) {
  <label class="full-size">
    "Screens in a full set"
    <input
      type="number"
      min="1"
      max="99"
      value={SetSize.of(set.size)}
      on.change={if value is some(size) { shop.set_full_size(set.design, size) }}
    />
    <small>"Correct this if one is missing, or is no longer needed."</small>
  </label>
}
