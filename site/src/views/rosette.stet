import ../rules/progress { Ribbon }

pub view Rosette(ribbon: Ribbon) {
  <svg
    class="rosette inked ribbon-{ribbon.name}"
    viewBox="-22 -22 44 60"
    role="img"
    aria-label={if ribbon == :unearned { "no ribbon yet" } else { "{ribbon.name} ribbon" }}
  >
    <path d="M-8 8l-8 25 8-3 5 6 5-26zM8 8l8 25-8-3-5 6-5-26z"/>
    for petal in 0..10 { <circle cy="-14" r="5.5" transform="rotate({petal * 36})"/> }
    <circle r="14" stroke="none"/>
    <circle r="9" fill="#fffaf0"/>
  </svg>
}
