// The form that gives a whole set another name.
import widgets/dialog
import ../shop
import ./refusable_form { RefusableForm }

pub view RenameForm(design: Text, on.close) {
  var name = design

  <dialog.AlertDialog aria-label="Rename the set" class="rename-form" on.close={on.close()}>
    <h2>"Rename the set"</h2>
    <RefusableForm
      typed={@name}
      save={() => shop.rename(design, @name)}
      save_label="Save the name"
      on.close={on.close()}
    >
      <label>"New name" <input autocomplete="off" value={edit @name}/></label>
    </RefusableForm>
  </dialog.AlertDialog>
}
