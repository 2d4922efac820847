// The panel beside the register: what the marks cost so far, and the cheapest ways to go on.
import ../rules/sets { ScreenSet }
import ../shop
import ../wording
import ./advice { Advice }
import ./frames { Frames }

pub view Washout(on.reclaim) {
  <aside class="washout" aria-label="Washout">
    <dl class="totals" aria-live="polite">
      <div><dt>"Marked"</dt><dd>"{shop.marked.size}"</dd></div>
      <div><dt>"Still short"</dt><dd class.danger={shop.shortfall > 0}>"{shop.shortfall}"</dd></div>
      <div><dt>"Sets broken"</dt><dd>"{shop.spoiled.size}"</dd></div>
    </dl>
    <Choices/>
    <footer>
      <Advice/>
      <div class="buttons">
        <button disabled={shop.marked.is_empty()} on.click={shop.clear_marks()}>
          "Clear marks"
        </button>
        <button
          class="primary"
          disabled={shop.marked.is_empty()}
          on.click={if shop.reclaim() { on.reclaim() }}
        >
          "Confirm reclaim"
        </button>
      </div>
    </footer>
  </aside>
}

view Choices() {
  // The set that was just broken is at the top, which may have been scrolled away.
  task show_newest {
    restart on shop.newest_spoiled

    Window.scroll("choices", 0, 0)
  }

  <div id="choices" class="choices" tabindex="-1">
    <section>
      <h2>"Sets your marks break"</h2>
      if shop.spoiled.is_empty() {
        <p>
          "None. Mark one screen of a complete set, and its companions come forward here, since they then cost nothing more."
        </p>
      }
      for set in shop.spoiled { <SpoiledSet set={set}/> }
    </section>
    <section class="strays">
      <h2>"Strays"</h2>
      if shop.strays.is_empty() {
        <p>"There are no screens left over from broken sets."</p>
      } else {
        <p>
          "Their sets are broken already, so they cost nothing. The green ones would cut the shortfall."
        </p>
        <Frames screens={shop.strays}/>
      }
    </section>
  </div>
}

view SpoiledSet(set: ScreenSet) {
  <article class="spoiled">
    <h3>{set.design}</h3>
    <p>"{set.marked_count()} of {set.size} marked. {wording.last_printed(set)}"</p>
    <Frames screens={set.sound_screens()}/>
  </article>
}
