import widgets/toasts
import widgets/tooltips
import ./shop
import ./views/needs { Needs }
import ./views/register { Register }
import ./views/washout { Washout }

view Page() {
  <main class="desk">
    <header class="masthead">
      <h1>"Screen Rack Register"</h1>
      <p>
        "{shop.rows.size.with_noun("screen", "screens")}, {shop.sets.size.with_noun("design", "designs")}"
      </p>
    </header>
    <div class="work">
      <Needs/>
      <Register/>
    </div>
    <Washout/>
    <tooltips.Tooltips/>
    <toasts.ToastList/>
  </main>
}
