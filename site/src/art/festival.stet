// The village turns out when the road is clear.

const colors: [Literal; 5] = ["#d4604a", "#f2c14e", "#5b8fb0", "#fffaf0", "#8f6bb8"]

const crowd = [
  (912, 176), (946, 184), (1180, 214), (858, 262), (826, 296), (868, 304), (762, 326), (790, 336),
  (700, 364), (618, 392), (574, 416),
]

pub view Festival() {
  <g class="festival inked" aria-hidden="true">
    <Bunting from_x={470} to_x={812} y={44}/>
    <Bunting from_x={816} to_x={1200} y={14}/>
    for at, (x, y) in crowd key at {
      <g transform="translate({x} {y})"><Villager number={at}/></g>
    }
  </g>
}

view Bunting(from_x: Int, to_x: Int, y: Int) {
  <path fill="none" d="M{from_x} {y}Q{(from_x + to_x) / 2} {y + 48} {to_x} {y}"/>
  for flag in 1..12 {
    <path
      fill={colors[flag % colors.size]}
      d="M{from_x + (to_x - from_x) * flag / 12 - 10} {y + flag * (12 - flag) * 2 / 3}h20l-10 20z"
    />
  }
}

view Villager(number: Int) {
  <ellipse class="shadow" rx="13" ry="4"/>
  <g class="cheering" style.animation-delay="{-170 * number}ms">
    <path fill="none" stroke-width="3" d="M-4 0v-10M4 0v-10M-6-26l-9-11M6-26l9-11"/>
    <path fill={colors[number % colors.size]} d="M-10-8q1-23 10-23t10 23z"/>
    <circle fill={if number % 3 == 0 { "#b07d55" } else { "#eebf9a" }} cy="-37" r="7.5"/>
    <path fill="none" stroke-width="1.4" d="M-3-35q3 3 6 0M-3-39h0M3-39h0"/>
  </g>
}
