// What goes on in a closed pasture. It's all drawn around the pasture's middle.
import ../rules/resting { Pasture }
import ./buildings { Hayrick, MarketStall }

const posts = [(-122, 0), (-84, 44), (-30, 60), (30, 60), (84, 44), (122, 0)]

pub view Closure(pasture: Pasture) {
  <g class="inked" aria-hidden="true">
    match pasture {
      :green => <Fete/>
      :rickyard => <Haymaking/>
      :pond => <DuckShow/>
      else => <Sandcastles/>
    }
    <path
      fill="none"
      stroke="#b5533c"
      stroke-width="3"
      d="M-122-18q14 34 38 44q26 20 54 16q30 12 60 0q28 4 54-16q24-10 38-44"
    />
    for (x, y) in posts key x { <path fill="#8d6c48" d="M{x - 3} {y}v-24h6v24z"/> }
  </g>
}

view Fete() {
  <MarketStall x={-72} y={-8} color="#8f6bb8"/>
  <MarketStall x={72} y={-8} color="#d4604a"/>
  <g fill="none" stroke-width="3">
    <path stroke="#d4604a" d="M0-78q-8 50-30 82"/>
    <path stroke="#5b8fb0" d="M0-78q8 50 30 82"/>
    <path stroke="#f2c14e" d="M0-78q-2 50-14 88M0-78q2 50 14 88"/>
  </g>
  <path fill="#fffaf0" d="M-3 8v-86h6v86z"/>
  <circle fill="#f2c14e" cy="-82" r="7"/>
}

view Haymaking() {
  <Hayrick x={-68} y={4}/>
  <Hayrick x={0} y={-6}/>
  <g fill="#e7bd55">
    <path d="M46 6v-22h34v22zM80 6v-22h34v22zM63-16v-22h34v22z"/>
    <path fill="none" d="M57 6v-22M69 6v-22M91 6v-22M103 6v-22M74-16v-22M86-16v-22"/>
  </g>
  <path fill="none" stroke-width="3" d="M32 8l8-58M33-68l-1 16l15 2l3-16M42-68l-2 18"/>
}

view DuckShow() {
  for (x, y) in [(-72, -4), (0, -24), (72, -4)] key x {
    <g transform="translate({x} {y}) scale(1.5)">
      <path fill="#c39a66" d="M-17 10v-10h34v10z"/>
      <path fill="#e9a23b" d="M12-15l8 2-8 3z"/>
      <path fill="#fffaf0" d="M-14-9q8 4 16 0a6 6 0 1 1 9 0q3 10-11 10q-12 0-14-10z"/>
    </g>
  }
}

view Sandcastles() {
  for (x, y) in [(-68, 6), (0, -10), (68, 6)] key x {
    <g transform="translate({x} {y})">
      <path fill="#d4604a" d="M0-42v-22l16 6-16 6"/>
      <path fill="#e2b873" d="M-28 0l3-30h7v6h7v-20h6v5h10v-5h6v20h7v-6h7l3 30z"/>
      <path fill="#a8824a" d="M-6 0v-10a6 6 0 0 1 12 0v10z"/>
    </g>
  }
}
