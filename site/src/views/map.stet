// The village as it is now. The player can pick a cow on it, or a place to shade.
import extra/zoomable { Zoom, Zoomable }
import ../art/closures { Closure }
import ../art/festival { Festival }
import ../art/layout
import ../art/props { Parasol }
import ../art/scenery { Scenery }
import ../rules/carts { Cart }
import ../rules/resting { Move, Pasture }
import ../rules/village { Place }
import ../state
import ../words
import ./figures { CartOnMap, CowOnMap, Fondness }
import ./taps { tap_to_shade }

pub view VillageMap() {
  var zoom = Zoom()
  live taps = tap_to_shade()

  // A story begins on the whole map. The player's view comes back unless they've zoomed in since.
  task show_the_whole_map {
    run while state.is_acting_out

    earlier = replace(edit @zoom, Zoom())
    on_exit(() => if @zoom.scale == 1.0 { @zoom = earlier })
    await sleep(forever)
  }

  <Zoomable
    label="The map"
    zoom={edit @zoom}
    most={3.0}
    on.pointerdown={@taps.press(event)}
    on.pointerup={@taps.lift(event)}
    on.pointercancel={@taps.cancel(event)}
    on.pointerleave={@taps.cancel(event)}
  >
    <Village on.pick={@taps.click_on(value)}/>
  </Zoomable>
}

view Village(on.pick: Pasture) {
  <svg
    class="map at-{state.scene.light.name} {state.game.weather().name}"
    viewBox="0 0 {layout.width} {layout.height}"
    role="group"
    aria-label="The village"
  >
    <Scenery/>
    for pasture in state.game.open_pastures() {
      <Shade pasture={pasture} on.pick={on.pick(pasture)}/>
    }
    if state.game.closed is some(pasture) { <Closed pasture={pasture}/> }
    for move in state.temptations key move.cow { <Trail move={move}/> }
    <g class="sign" transform="translate(1140 160)"><text>"Market"</text></g>
    for place in Place.all { <Sign place={place}/> }
    if state.game.phase == :won { <Festival/> }
    <g key={state.jumps}>
      for cart in Cart.all {
        <CartOnMap cart={cart} stop={state.scene.carts[Int(cart)]}/>
      }
      for figure in state.scene.figures { <CowOnMap figure={figure}/> }
    </g>
    <rect class="sky" width={layout.width} height={layout.height}/>
    if state.scene.light == :night {
      <g transform="{layout.barn_door.translation()} scale(1.6)"><Fondness/></g>
    }
    for move in state.temptations key move.cow { <Daydream move={move}/> }
  </svg>
}

// The planner has buttons that do the same, for people who don't use a pointer.
view Shade(pasture: Pasture, on.pick) {
  live is_shaded = state.shown_care.shaded == pasture

  <g
    class="pasture pasture-{pasture.name}"
    class.open={state.can_give_care}
    class.shaded={@is_shaded}
    role="presentation"
    on.click={on.pick()}
  >
    <ellipse transform={layout.middle(pasture).translation()} cy="6" rx="150" ry="84"/>
    if @is_shaded {
      <g transform={layout.parasol(pasture).translation()}><g class="pop"><Parasol/></g></g>
    }
  </g>
}

view Closed(pasture: Pasture) {
  <g
    class="closure"
    transform={layout.middle(pasture).translation()}
    role="img"
    aria-label="Closed for {words.closed_for(pasture)}: {pasture.phrase}"
  >
    <Closure pasture={pasture}/>
    <rect class="inked" x="-68" y="14" width="136" height="48" rx="6"/>
    <text y="35">"Closed for"</text>
    <text y="54">{words.closed_for(pasture)}</text>
  </g>
}

view Sign(place: Place) {
  <g class="sign" transform={layout.sign(place).translation()}>
    <text>{place.title}</text>
    <text class="ground" y="17">"{place.ground.name}, fits {place.room}"</text>
  </g>
}

view Trail(move: Move) {
  (from, to) = (layout.of_spot(state.scene.herd.spot(move.cow)), layout.of_spot(move.to))

  <g class="trail">
    <path d="M{from.x} {from.y - 10}L{to.x} {to.y - 10}"/>
    <ellipse cx={to.x} cy={to.y - 10} rx="36" ry="15"/>
  </g>
}

view Daydream(move: Move) {
  <g
    class="daydream"
    transform={layout.of_spot(state.scene.herd.spot(move.cow)).translation()}
    role="img"
    aria-label="{move.cow.title} is tempted by {move.to.place.phrase}"
  >
    <g class="pop inked">
      <circle cy="-47" r="4"/>
      <rect x="-56" y="-84" width="112" height="29" rx="14.5"/>
      <text y="-64">"{move.to.place.title}?"</text>
    </g>
  </g>
}
