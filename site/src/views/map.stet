import ../art/cow { Body }
import ../art/layout
import ../art/props { Wagon }
import ../art/scenery { Scenery }
import ../rules/carts { Cart, Stop }
import ../rules/village { Place }
import ../scenes { Figure, Scene }

pub view VillageMap(scene: Scene) {
  <svg
    class="map"
    viewBox="0 0 {layout.width} {layout.height}"
    role="group"
    aria-label="The village"
  >
    <Scenery/>
    for place in Place.all { <Sign place={place}/> }
    for cart in Cart.all { <CartOnMap cart={cart} stop={scene.carts[Int(cart)]}/> }
    for figure in scene.figures { <CowOnMap figure={figure}/> }
  </svg>
}

view Sign(place: Place) {
  <g class="sign" transform={layout.sign(place).translation()}><text>{place.title}</text></g>
}

view CartOnMap(cart: Cart, stop: Stop) {
  live at = layout.of_cart(cart, stop)

  <g class="cart" style.translate="{@at.x}px {@at.y}px">
    <g class.mirrored={cart == :flour and stop != :market}><Wagon cart={cart}/></g>
  </g>
}

view CowOnMap(figure: Figure) {
  <g class="cow" style.translate="{figure.at.x}px {figure.at.y}px">
    <g class.mirrored={figure.faces_left}><Body cow={figure.cow} pose={figure.pose}/></g>
    <text class="name" y="22">{figure.cow.title}</text>
  </g>
}
