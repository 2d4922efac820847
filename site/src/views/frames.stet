// Screens drawn as little frames, which can be pressed to mark them.
import icons { Icon }
import ../rules/screen { Screen, in_rack_order }
import ../shop
import ./ink { color_of }

pub view Frames(screens: [Screen]) {
  <div class="frames">
    for screen in in_rack_order(screens) { <Frame screen={screen}/> }
  </div>
}

view Frame(screen: Screen) {
  <button
    class="frame plain"
    class.wanted={not screen.is_marked and shop.is_short_of(screen.mesh)}
    aria-pressed={screen.is_marked}
    aria-label="{screen.slot}, {screen.mesh} mesh"
    data-tip="{screen.design else ""}, {screen.ink else "no ink"}"
    on.click={shop.toggle_mark(screen.id)}
  >
    <span class="stencil" style.--ink={color_of(screen.ink)}>
      if screen.is_marked { <Icon name={icons.droplets}/> }
    </span>
    <b>"{screen.slot}"</b>
    " "
    <small>"{screen.mesh}"</small>
  </button>
}
