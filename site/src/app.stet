import icons { Icon }
import widgets/toasts
import widgets/tooltips
import ./shop
import ./views/needs { Needs }
import ./views/pull_sheet { PullSheets }
import ./views/register { Register }
import ./views/washout { Washout }

view Page() {
  var shows_sheets = false

  <main class="desk">
    <header class="masthead">
      <h1>"Screen Rack Register"</h1>
      <p>
        "{shop.rows.size.with_noun("screen", "screens")}, {shop.sets.size.with_noun("design", "designs")}"
      </p>
      <button class="ghost" disabled={shop.book.sheets.is_empty()} on.click={@shows_sheets = true}>
        <Icon name={icons.clipboard_list}/> "Pull sheets"
      </button>
    </header>
    <div class="work">
      <Needs/>
      <Register/>
    </div>
    <Washout on.reclaim={@shows_sheets = true}/>
    if @shows_sheets {
      <PullSheets sheets={shop.book.sheets} on.close={@shows_sheets = false}/>
    }
    <tooltips.Tooltips/>
    <toasts.ToastList/>
  </main>
}
