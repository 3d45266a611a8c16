// The cows and the carts, as they stand on the map.
import ../art/cow { Body }
import ../art/layout
import ../art/props { Wagon, heart, sparkle }
import ../rules/carts { Cart, Stop }
import ../scenes { Figure }
import ../state
import ../words

pub view CartOnMap(cart: Cart, stop: Stop) {
  live at = layout.of_cart(cart, stop)
  live label = if state.scene.is_homeward and stop != :home {
    "The {cart.title} is on its way home."
  } else {
    words.cart_report(cart, stop, state.scene.herd)
  }

  <g class="cart" style.translate="{@at.x}px {@at.y}px" role="img" aria-label={@label}>
    <g class.mirrored={state.scene.faces_left(cart)}><Wagon cart={cart}/></g>
  </g>
}

pub view CowOnMap(figure: Figure) {
  live cow = figure.cow

  <g
    class="cow"
    class.away={figure.pose == :indoors}
    style.translate="{figure.at.x}px {figure.at.y}px"
    role="button"
    tabindex="0"
    aria-label="{@cow.title}, at {state.scene.herd.place(@cow).phrase}"
    aria-pressed={state.selected == @cow}
    on.click={state.select(@cow)}
    on.keydown.enter={state.select(@cow)}
    on.keydown.space.prevent={state.select(@cow)}
  >
    <ellipse class="halo" cy="-4" rx="60" ry="19"/>
    <g class.mirrored={figure.faces_left}><Body cow={@cow} pose={figure.pose}/></g>
    <text class="name" y="22">{@cow.title}</text>
    if figure.pose == :sleeping { <Snores/> }
    if figure.pose is :grazing | :grooming { <g transform="translate(0 -40)"><Fondness/></g> }
    if state.shown_care.brushed == @cow { <Shine/> }
  </g>
}

pub view Fondness() {
  for delay in 0..3 {
    <g transform="translate({delay * 16 - 22} -20)">
      <path class="drifting heart" d={heart} style.animation-delay="{-delay}s"/>
    </g>
  }
}

view Snores() {
  <g transform="translate(34 -44)" aria-hidden="true">
    for delay in 0..3 {
      <text class="drifting snore" style.animation-delay="{-delay}s">"z"</text>
    }
  </g>
}

view Shine() {
  for delay, at in [(-36, -44), (-8, -54), (-54, -20)] key delay {
    <g transform="translate({at.0} {at.1})">
      <path class="shine" d={sparkle} style.animation-delay="{-400 * delay}ms"/>
    </g>
  }
}
