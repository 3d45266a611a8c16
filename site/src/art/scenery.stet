// The parts of the village that never change.
import ./buildings { Barn, Church, Cottage, Fence, Hayrick, MarketStall, Tree, Windmill }
import ./layout

const roads =
  "M-60 118Q130 216 265 260T600 400T935 540T1260 682M-60 682Q130 584 265 540T600 400T1030 215"

const green = "M420 640q-4-92 130-112q150-22 210 50q56 84-30 138q-110 44-240 10q-66-22-70-86z"
const rickyard = "M448 180q6-66 120-72q150-14 186 50q26 70-60 124q-90 46-180-8q-68-40-66-94z"
const pond_bank = "M-20 320q120-50 250-10q150 26 152 96q-6 44-130 72q-150 34-272 0z"
const sandpit = "M836 400q16-56 130-80q130-22 170 50q30 84-56 118q-90 18-190-30q-58-24-54-58z"
const market = "M866 200q0-66 110-84h240v170q-160 20-270-8q-80-24-80-78z"

pub view Scenery() {
  <g aria-hidden="true">
    <Textures/>
    <Patch outline="M0 0H{layout.width}V{layout.height}H0z" color="#b4cd7f" texture="tufts"/>
    <Patch outline={green} color="#8dbb68" texture="clover"/>
    <Patch outline={rickyard} color="#ecd383" texture="straw"/>
    <Patch outline={pond_bank} color="#ad9068" texture="mud"/>
    <Patch outline={sandpit} color="#f3d5a5" texture="sand"/>
    <Roads/>
    <Water/>
    <Buildings/>
    <Trees/>
  </g>
}

view Patch(outline: Str, color: Literal, texture: Literal) {
  <path d={outline} fill={color} stroke={color} stroke-opacity="0.45" stroke-width="14"/>
  <path d={outline} fill="url(#{texture})"/>
}

view Textures() {
  <defs fill="none" stroke-width="2" stroke-linecap="round">
    <pattern id="tufts" width="130" height="110" patternUnits="userSpaceOnUse">
      <path stroke="#97b765" d="M20 30l-4-7m8 7v-10m4 10l4-7M86 84l-3-7m7 7l3-8"/>
      <path stroke="#fbf7dc" stroke-width="4" d="M96 22h0M104 28h0M40 88h0"/>
    </pattern>
    <pattern id="clover" width="58" height="46" patternUnits="userSpaceOnUse">
      <path
        stroke="#71a455"
        stroke-width="5"
        d="M10 12h0M15 12h0M12.5 8h0M40 36h0M45 36h0M42.5 32h0"
      />
      <path stroke="#f7d9e6" stroke-width="5" d="M42 12h0M16 34h0"/>
    </pattern>
    <pattern id="straw" width="48" height="36" patternUnits="userSpaceOnUse">
      <path stroke="#cfa848" d="M4 10l13-4M10 14l11 2M28 28l14-5M34 6l8 4"/>
    </pattern>
    <pattern id="mud" width="70" height="46" patternUnits="userSpaceOnUse">
      <path stroke="#967850" stroke-width="6" d="M8 12h16M44 34h12M54 10h0"/>
    </pattern>
    <pattern id="sand" width="54" height="38" patternUnits="userSpaceOnUse">
      <path stroke="#dbb277" d="M4 12q7-5 14 0t14 0M40 28h0M46 24h0M14 30h0"/>
    </pattern>
    <pattern id="cobbles" width="22" height="24" patternUnits="userSpaceOnUse">
      <path stroke="#dad3c6" stroke-width="9" d="M6 6h10M-5 18h10M17 18h10"/>
    </pattern>
  </defs>
}

view Roads() {
  <g fill="none" stroke-linecap="round">
    <path d={roads} stroke="#c3b285" stroke-width="78"/>
    <path d={roads} stroke="#efe4c6" stroke-width="70"/>
    <path d={roads} stroke="#e2d3ad" stroke-width="30"/>
    <path d={roads} stroke="#efe4c6" stroke-width="22"/>
  </g>
  <Patch
    outline="M150 208q14-18 70 2l140 58q36 24 18 44q-20 14-70-4l-130-54q-40-22-28-46z"
    color="#ecd383"
    texture="straw"
  />
  <Patch
    outline="M150 592q14 18 70-2l140-58q36-24 18-44q-20-14-70 4l-130 54q-40 22-28 46z"
    color="#ad9068"
    texture="mud"
  />
  <Patch
    outline="M1050 592q-14 18-70-2l-140-58q-36-24-18-44q20-14 70 4l130 54q40 22 28 46z"
    color="#f3d5a5"
    texture="sand"
  />
  <Patch outline="M512 400a88 50 0 0 1 176 0a88 50 0 0 1-176 0z" color="#b9b0a0" texture="cobbles"/>
  <Patch outline={market} color="#c8bfae" texture="cobbles"/>
}

view Water() {
  <g fill="none" stroke-linecap="round">
    <path stroke="#8ec3cf" stroke-width="20" d="M70 450q20 52 110 58t92 56t-10 100t30 110"/>
    <path fill="#8ec3cf" d="M-10 334q70-24 118 10q36 44 14 96q-40 44-132 22z"/>
    <path
      stroke="#d9f0f2"
      stroke-width="2.5"
      d="M16 444h22M74 436h26M14 352h16M270 556l4 16M261 676v18"
    />
  </g>
  <g class="inked" transform="translate(66 364)">
    <path fill="#e9a23b" d="M12-15l8 2-8 3z"/>
    <path fill="#fffaf0" d="M-14-9q8 4 16 0a6 6 0 1 1 9 0q3 10-11 10q-12 0-14-10z"/>
  </g>
}

view Buildings() {
  <Fence x={20} y={110} slope={23}/>
  <Fence x={1080} y={548} slope={23}/>
  <Cottage x={215} y={112} wall="#fbf1dc" roof="#cfa85c"/>
  <Barn x={layout.barn_door.x} y={layout.barn_door.y}/>
  <Hayrick x={548} y={118}/>
  <Hayrick x={668} y={122}/>
  <Church x={850} y={142}/>
  <MarketStall x={970} y={128} color="#d4604a"/>
  <MarketStall x={1060} y={122} color="#5b8fb0"/>
  <MarketStall x={1150} y={128} color="#7aa352"/>
  <Cottage x={850} y={738} wall="#f6dcd0" roof="#a8705a"/>
  <Windmill x={980} y={748}/>
}

view Trees() {
  for (x, y) in [
    (40, 66), (108, 84), (300, 78), (756, 92), (925, 52), (1015, 44), (1105, 42), (1185, 48),
    (44, 296), (1182, 362), (362, 748), (1085, 772),
  ]
      key x {
    <Tree x={x} y={y}/>
  }
  for (x, y) in [(196, 712), (116, 752), (36, 784)] key x {
    <Tree x={x} y={y} has_apples={true}/>
  }
}
