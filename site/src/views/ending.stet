import ../rules/progress { ChapterIndex, Ribbon, ribbon_for }
import ../state
import ../words

pub view Ending() {
  <div class="ending" role="status">
    if state.game.phase == :won { <Won/> } else { <Lost/> }
  </div>
}

view Won() {
  live ribbon = ribbon_for(state.game, state.week)
  live next = if state.choice is :chapter(index) { ChapterIndex.of(index + 1) } else { none }

  <Rosette ribbon={@ribbon}/>
  <div class="verdict">
    <h3>"The market can open!"</h3>
    <p>
      "You cleared the road in {(state.game.day + 1).with_noun("day", "days")}, and earn a {@ribbon.name} ribbon."
      if @ribbon == :red { " Do it in {state.week.par()} for the blue." }
    </p>
  </div>
  <button on.click={state.begin(state.choice)}>"Play it again"</button>
  if @next is some(index) {
    <button class="primary" on.click={state.begin(:chapter(index))}>"Next week"</button>
  }
}

view Lost() {
  <div class="verdict">
    <h3>"The market will have to wait."</h3>
    <p>"Friday is over, with {words.names(state.game.herd.in_the_road())} still in the road."</p>
  </div>
  if state.game.day > 0 {
    <button on.click={state.begin(state.choice)}>"Start the week again"</button>
  }
  <button class="primary" on.click={state.go_back()}>"Try Friday again"</button>
}

pub view Rosette(ribbon: Ribbon) {
  <svg
    class="rosette inked ribbon-{ribbon.name}"
    viewBox="-22 -22 44 60"
    role="img"
    aria-label={if ribbon == :unearned { "no ribbon yet" } else { "{ribbon.name} ribbon" }}
  >
    <path d="M-8 8l-8 25 8-3 5 6 5-26zM8 8l8 25-8-3-5 6-5-26z"/>
    for petal in 0..10 { <circle cy="-14" r="5.5" transform="rotate({petal * 36})"/> }
    <circle r="14" stroke="none"/>
    <circle r="9" fill="#fffaf0"/>
  </svg>
}
