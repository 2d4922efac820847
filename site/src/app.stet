import widgets/toasts
import ./shop
import ./views/needs { Needs }
import ./views/register { Register }

view Page() {
  <main class="desk">
    <header class="masthead">
      <h1>"Screen Rack Register"</h1>
      <p>
        "{shop.rows.size.with_noun("screen", "screens")}, {shop.sets.size.with_noun("design", "designs")}"
      </p>
    </header>
    <Needs/>
    <Register/>
    <toasts.ToastList/>
  </main>
}
