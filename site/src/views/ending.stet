// The verdict on a week that's over, and where the player can go from it.
import ../rules/summer { Summer }
import ../rules/week { SetWeekIndex, Week }
import ../state
import ../words
import ./rosette { Rosette }
import ./weeks { SurpriseButton }

pub view Ending() {
  live ribbon = state.on_show.ribbon(state.game)

  <div class="ending" role="status">
    if @ribbon != :unearned { <Rosette ribbon={@ribbon}/> }
    <div class="verdict">
      <h3>{words.verdict_title(state.on_show, state.game)}</h3>
      <p>{words.verdict_detail(state.on_show, state.game, @ribbon)}</p>
    </div>
    match state.on_show {
      :week(week) => <AfterWeek week={week}/>
      :summer(summer) => <AfterSummerWeek summer={summer}/>
    }
  </div>
}

view AfterWeek(week: Week) {
  live next = if week.kind is :set(index) { SetWeekIndex.of(index + 1) } else { none }

  if state.game.phase == :won {
    <button on.click={state.go(:begin_week(week.kind))}>"Play it again"</button>
    if @next is some(index) {
      <button class="primary" on.click={state.go(:begin_week(:set(index)))}>"Next week"</button>
    } else {
      <SurpriseButton/>
    }
  } else {
    // A week of one day has only its Friday to try again.
    if state.game.day > 0 {
      <button on.click={state.go(:begin_week(week.kind))}>"Start the week again"</button>
    }
    <button class="primary" on.click={state.go_back()}>"Try Friday again"</button>
  }
}

view AfterSummerWeek(summer: Summer) {
  live is_won = state.game.phase == :won

  <div class="row">
    <button on.click={state.go(:replay_week)}>
      if @is_won { "Play the week again" } else { "Start the week again" }
    </button>
    if not @is_won {
      <button on.click={state.go_back()}>"Try Friday again"</button>
    }
    if summer.is_over() {
      <button class="primary" on.click={state.go(:begin_summer)}>"Start a new summer"</button>
    } else {
      <button class="primary" on.click={state.go(:next_week)}>"Next week"</button>
    }
  </div>
}
