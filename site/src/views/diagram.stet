// The diagram of the herd's bonds.
import math { tau }
import ../art/cow { Head }
import ../art/layout { Point }
import ../art/props { heart }
import ../ring
import ../rules/bonds { Bond }
import ../rules/cows { Cow, herd_size }
import ../state

// The ring is ordered by the week's first friendships, so that no cow jumps about as bonds grow.
live points = ring.positions(state.start.bonds.friendships()).map(position => on_ring(position))

fn on_ring(position: Int) -> Point {
  angle = tau * (F64(position) + 0.5) / F64(herd_size)
  Point {
    x: (162.0 * angle.sin()).to_int_clamped(-200, 200),
    y: (-122.0 * angle.cos()).to_int_clamped(-200, 200),
  }
}

pub view Diagram() {
  live friendships = state.outlook.bonds.friendships()

  <section class="panel" aria-label="Friendships">
    <header>
      <h2>"Friendships"</h2>
      <small class="road-key">"in the road"</small>
      if state.outlook.bonds != state.scene.bonds {
        <small class="tonight-key">"after tonight"</small>
      }
    </header>
    <svg viewBox="-186 -156 372 312" role="group" aria-label="Who likes whom">
      for bond in @friendships key (bond.a, bond.b) { <Tie bond={bond}/> }
      for cow in Cow.all { <Node cow={cow}/> }
      for bond in @friendships key (bond.a, bond.b) { <HeartCount bond={bond}/> }
    </svg>
  </section>
}

fn is_hers(bond: Bond) -> Bool { state.selected == bond.a or state.selected == bond.b }

fn grows_tonight(bond: Bond) -> Bool { bond.hearts > state.scene.bonds.between(bond.a, bond.b) }

view Tie(bond: Bond) {
  (from, to) = (@points[Int(bond.a)], @points[Int(bond.b)])

  <path
    class="tie"
    class.hers={is_hers(bond)}
    class.tonight={grows_tonight(bond)}
    d="M{from.x} {from.y}L{to.x} {to.y}"
    stroke-width={2 * bond.hearts}
  />
}

view HeartCount(bond: Bond) {
  <g
    class="count"
    class.hers={is_hers(bond)}
    class.tonight={grows_tonight(bond)}
    transform={along(@points[Int(bond.a)], @points[Int(bond.b)]).translation()}
    role="img"
    aria-label="{bond.a.title} and {bond.b.title}: {bond.hearts.with_noun("heart", "hearts")}"
  >
    <path d={heart} transform="translate(0 1) scale(1.3)"/>
    <text y="5">"{bond.hearts}"</text>
  </g>
}

// A count goes halfway along its line, except on the lines that all meet in the center.
fn along(from: Point, to: Point) -> Point {
  crosses_center = (from.x + to.x).abs() + (from.y + to.y).abs() < 4
  percent = if crosses_center { 28 } else { 50 }
  Point { x: from.x + (to.x - from.x) * percent / 100, y: from.y + (to.y - from.y) * percent / 100 }
}

view Node(cow: Cow) {
  live at = @points[Int(cow)]

  <g
    class="node"
    class.in-road={state.scene.herd.place(cow).is_road}
    transform={@at.translation()}
    role="button"
    tabindex="0"
    aria-label="About {cow.title}"
    aria-pressed={state.selected == cow}
    on.click={state.select(cow)}
    on.keydown.enter={state.select(cow)}
    on.keydown.space.prevent={state.select(cow)}
  >
    <circle r="25"/>
    <g transform="scale(0.86)"><Head cow={cow}/></g>
    <text y={if @at.y < 0 { -30 } else { 39 }}>
      {cow.title}
    </text>
  </g>
}
