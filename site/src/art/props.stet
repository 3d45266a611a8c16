// The things that come and go in the village.
import ../rules/carts { Cart }

// A cart and its donkey, which face right and stand on the origin.
pub view Wagon(cart: Cart) {
  <g class="inked">
    <ellipse class="shadow" rx="58" ry="7"/>
    <Load cart={cart}/>
    <Driver/>
    <Donkey/>
    <path fill="#b98652" d="M-56-34h58l-3 19h-52z"/>
    <path fill="none" d="M0-22h28"/>
    <circle fill="#f0dcb4" cx="-28" cy="-13" r="13"/>
    <path d="M-41-13h26M-28-26v26M-37-22l18 18M-19-22l-18 18"/>
  </g>
}

view Load(cart: Cart) {
  match cart {
    :hay => <path fill="#e7bd55" d="M-57-33q-2-28 21-28t21 28zM-44-50l-3 8M-34-53v9M-26-46l2 7"/>
    :apples => for (x, y) in [(-43, -47), (-31, -47), (-49, -37), (-37, -37), (-25, -37)] key x {
      <circle fill="#d8503c" cx={x} cy={y} r="6.5"/>
    }
    :flour => for x in [-54, -36] {
      <path fill="#fffaf0" d="M{x}-32q-3-16 6-20l-3-6h12l-3 6q9 4 6 20z"/>
    }
  }
}

view Driver() {
  <path fill="#5b7fa0" d="M-16-33q0-17 8-17t8 17z"/>
  <circle fill="#eebf9a" cx="-8" cy="-55" r="6.5"/>
  <path fill="#d9b25f" d="M-19-58h22l-6-2q-5-12-10 0z"/>
}

view Donkey() {
  <g fill="#a79e98">
    <path d="M15-20v20h5v-20zM33-20v20h5v-20zM40-44l-4-16q7 3 8 15zM45-45l1-16q5 6 3 17z"/>
    <path d="M12-24q0-9 10-9h12l5-12q8-4 13 3l8 9q0 7-8 6l-7-3q-2 17-12 17h-12q-9 0-9-11z"/>
    <path stroke-width="3" d="M48-39h0"/>
    <path stroke="#b5533c" stroke-width="3.5" d="M35-34l8 9"/>
  </g>
}

pub view Parasol() {
  <g class="inked">
    <path stroke-width="4" d="M0 0v-130"/>
    <path
      fill="#fffaf0"
      d="M-75-84q20-40 75-42q55 2 75 42q-15 9-30 0q-15 9-30 0q-15 9-30 0q-15 9-30 0q-15 9-30 0z"
    />
    <path
      fill="#3f8f8a"
      d="M-75-84q20-40 75-42q-33 8-45 42q-15 9-30 0zM75-84q-20-40-75-42q33 8 45 42q15 9 30 0z"
    />
    <path fill="#3f8f8a" d="M-15-84q3-30 15-42q12 12 15 42q-15 9-30 0z"/>
  </g>
}

pub const heart = "M0 8c-17-9-8-21 0-14c8-7 17 5 0 14z"
pub const sparkle = "M0-9q1 8 9 9q-8 1-9 9q-1-8-9-9q8-1 9-9z"
