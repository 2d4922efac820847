// A form that closes once it's saved, or else shows why the rack refused it.
import ../rules/refusal { Refusal }
import ../wording

// The reason stays until what's `typed` changes.
pub view RefusableForm<T: Equal + Copy + Owned>(
  typed: T,
  save: later nonblocking fn() fails Refusal,
  save_label: Str,
  children: view(),
  on.close,
) {
  var problem: Text? = none

  task forget_problem {
    restart on typed

    @problem = none
  }

  fn submit() {
    save() catch refusal {
      @problem = wording.reason(refusal)
      return
    }

    on.close()
  }

  <form on.submit={submit()}>
    children()
    if @problem is some(reason) { <p class="danger" role="alert">{reason}</p> }
    <footer>
      <button type="button" on.click={on.close()}>"Cancel"</button>
      <button class="primary">{save_label}</button>
    </footer>
  </form>
}
