import ../rules/progress { ChapterIndex, ribbon_for }
import ../state
import ../words
import ./rosette { Rosette }
import ./weeks { SurpriseButton }

pub view Ending() {
  <div class="ending" role="status">
    if state.game.phase == :won { <Won/> } else { <Lost/> }
  </div>
}

view Won() {
  live ribbon = ribbon_for(state.game, state.week)
  live next = if state.choice is :chapter(index) { ChapterIndex.of(index + 1) } else { none }

  <Rosette ribbon={@ribbon}/>
  <div class="verdict">
    <h3>"The market can open!"</h3>
    <p>
      "You cleared the road in {(state.game.day + 1).with_noun("day", "days")}, and earn a {@ribbon.name} ribbon."
      if @ribbon == :red { " Do it in {state.week.par()} for the blue." }
    </p>
  </div>
  <button on.click={state.begin(state.choice)}>"Play it again"</button>
  if @next is some(index) {
    <button class="primary" on.click={state.begin(:chapter(index))}>"Next week"</button>
  } else {
    <SurpriseButton/>
  }
}

view Lost() {
  <div class="verdict">
    <h3>"The market will have to wait."</h3>
    <p>{words.loss_report(state.game)}</p>
  </div>
  if state.game.day > 0 {
    <button on.click={state.begin(state.choice)}>"Start the week again"</button>
  }
  <button class="primary" on.click={state.go_back()}>"Try Friday again"</button>
}
