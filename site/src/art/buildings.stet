// The village's buildings and trees. Each is drawn standing on the point that it's given.

pub view Barn(x: Int, y: Int) {
  <g class="inked" transform="translate({x} {y})">
    <ellipse class="shadow" rx="92" ry="10"/>
    <path fill="#b5533c" d="M-72 0v-58l22-36 50-22 50 22 22 36v58z"/>
    <path class="planks" d="M-54 0v-84M-36 0v-98M36 0v-98M54 0v-84M-18-52v-54M18-52v-54"/>
    <path fill="#6b5548" d="M-82-54l26-46 56-25 56 25 26 46-9 4-24-41-49-22-49 22-24 41z"/>
    <path class="window" d="M-26 0v-50h52v50z"/>
    <path fill="#f4e8cf" d="M-48 0v-50h22v50zM26 0v-50h22v50zM-48 0l22-50M48 0l-22-50"/>
    <circle class="window" cy="-80" r="10"/>
  </g>
}

pub view Cottage(x: Int, y: Int, wall: Literal, roof: Literal) {
  <g class="inked" transform="translate({x} {y})">
    <ellipse class="shadow" rx="58" ry="8"/>
    <path fill="#a8705a" d="M20-60v-22h12v22z"/>
    <path fill={wall} d="M-44 0v-40h88v40z"/>
    <path fill={roof} d="M-52-34q4-26 16-36h72q12 10 16 36q-52 6-104 0z"/>
    <path fill="#5d7f78" d="M-8 0v-19a8 8 0 0 1 16 0v19z"/>
    <path class="window" d="M-33-25h15v13h-15zM18-25h15v13h-15z"/>
  </g>
}

pub view Church(x: Int, y: Int) {
  <g class="inked" transform="translate({x} {y})">
    <ellipse class="shadow" rx="66" ry="8"/>
    <path fill="#ddd5c4" d="M-16 0v-42h70v42zM-52 0v-84h36v84z"/>
    <path fill="#6f7f92" d="M-16-40v-26h62l14 26zM-57-84l23-44 23 44z"/>
    <path fill="#7a5a44" d="M-43 0v-19a9 9 0 0 1 18 0v19z"/>
    <path class="window" d="M0-12v-14a5 5 0 0 1 10 0v14zM28-12v-14a5 5 0 0 1 10 0v14z"/>
    <circle fill="#fffaf0" cx="-34" cy="-64" r="9"/>
    <path fill="none" d="M-34-70v6h5"/>
  </g>
}

pub view Windmill(x: Int, y: Int) {
  <g class="inked" transform="translate({x} {y})">
    <ellipse class="shadow" rx="40" ry="7"/>
    <path fill="#f4e8cf" d="M-28 0l10-62h36l10 62z"/>
    <path fill="#b5533c" d="M-22-60q22-38 44 0zM-7 0v-14a7 7 0 0 1 14 0v14z"/>
    <g transform="translate(0 -62)">
      <g class="sails">
        for turn in [20, 110, 200, 290] {
          <path fill="#fffaf0" transform="rotate({turn})" d="M0 0v-46h13v34h-13M0-35h13M0-23h13"/>
        }
      </g>
      <circle fill="#6b5548" r="4"/>
    </g>
  </g>
}

pub view MarketStall(x: Int, y: Int, color: Literal) {
  <g class="inked" transform="translate({x} {y})">
    <path fill="none" d="M-32 0v-48M32 0v-48"/>
    for across in [-22, -11, 0, 11, 22] {
      <circle fill={if across % 2 == 0 { "#e9a23b" } else { color }} cx={across} cy="-21" r="5"/>
    }
    <path fill="#c39a66" d="M-34 0v-19h68v19z"/>
    <path
      fill="#fffaf0"
      d="M-40-44l10-22h60l10 22q-8 9-16 0q-8 9-16 0q-8 9-16 0q-8 9-16 0q-8 9-16 0z"
    />
    <path
      fill={color}
      d="M-40-44l10-22h12l-6 22q-8 9-16 0zM-8-44l2-22h12l2 22q-8 9-16 0zM24-44l-6-22h12l10 22q-8 9-16 0z"
    />
  </g>
}

pub view Hayrick(x: Int, y: Int) {
  <g class="inked" transform="translate({x} {y})">
    <ellipse class="shadow" rx="36" ry="6"/>
    <path fill="#e7bd55" d="M-28 0q-6-38 28-60q34 22 28 60q-28 6-56 0z"/>
    <path class="planks" d="M-25-27q25 9 50 0M-8-45l-5 12M7-45l5 12M-15-15v9M0-12v9M15-15v9"/>
  </g>
}

pub view Tree(x: Int, y: Int, has_apples: Bool = false) {
  <g class="inked" transform="translate({x} {y})">
    <ellipse class="shadow" rx="32" ry="7"/>
    <path fill="#86613f" d="M-6 0l2-30h8l2 30z"/>
    <path
      fill={if has_apples { "#79a552" } else { "#5f9150" }}
      d="M-18-24a17 17 0 0 1-11-29a20 20 0 0 1 29-19a19 19 0 0 1 29 19a17 17 0 0 1-11 29q-18 7-36 0z"
    />
    <path class="leaves" d="M-19-56q4-9 13-8M8-42q8 1 11-6"/>
    if has_apples {
      <path class="apples" d="M-18-38h0M-2-50h0M14-60h0M20-34h0M0-31h0"/>
    }
  </g>
}

pub view Fence(x: Int, y: Int, slope: Int) {
  <path
    class="fence"
    transform="translate({x} {y}) skewY({slope})"
    d="M-6-7h112M-6-16h112M0 0v-22M25 0v-22M50 0v-22M75 0v-22M100 0v-22"
  />
}
