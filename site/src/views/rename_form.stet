// The form that gives a whole set another name.
import widgets/dialog
import ../shop
import ../wording

pub view RenameForm(design: Text, on.close) {
  var name = design
  var problem: Text? = none

  task forget_problem {
    restart on @name

    @problem = none
  }

  fn save() {
    shop.rename(design, @name) catch refusal {
      @problem = wording.reason(refusal)
      return
    }

    on.close()
  }

  <dialog.AlertDialog aria-label="Rename the set" class="rename-form" on.close={on.close()}>
    <h2>"Rename the set"</h2>
    <form on.submit={save()}>
      <label>"New name" <input autocomplete="off" value={edit @name}/></label>
      if @problem is some(reason) { <p class="danger" role="alert">{reason}</p> }
      <footer>
        <button type="button" on.click={on.close()}>"Cancel"</button>
        <button class="primary">"Save the name"</button>
      </footer>
    </form>
  </dialog.AlertDialog>
}
