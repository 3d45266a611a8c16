import ../rules/almanac { week_count }
import ../rules/progress { ribbon_for, ribbon_for_summer }
import ../rules/week { SetWeekIndex }
import ../state
import ../words
import ./rosette { Rosette }
import ./weeks { SurpriseButton }

pub view Ending() {
  <div class="ending" role="status">
    if state.is_summer {
      <SummerEnding/>
    } else if state.game.phase == :won {
      <Won/>
    } else {
      <Lost/>
    }
  </div>
}

view Won() {
  live ribbon = ribbon_for(state.game, state.puzzle)
  live next = if state.kind is :set(index) { SetWeekIndex.of(index + 1) } else { none }

  <Rosette ribbon={@ribbon}/>
  <div class="verdict">
    <h3>{words.market_report(state.game)}</h3>
    <p>
      "You cleared the road in {(state.game.day + 1).with_noun("day", "days")}, and earn a {@ribbon.name} ribbon."
      if @ribbon == :red { " Do it in {state.puzzle.par()} for the blue." }
    </p>
  </div>
  <button on.click={state.go(:begin_week(state.kind))}>"Play it again"</button>
  if @next is some(index) {
    <button class="primary" on.click={state.go(:begin_week(:set(index)))}>"Next week"</button>
  } else {
    <SurpriseButton/>
  }
}

view Lost() {
  <div class="verdict">
    <h3>{words.market_report(state.game)}</h3>
    <p>{words.loss_report(state.game)}</p>
  </div>
  if state.game.day > 0 {
    <button on.click={state.go(:begin_week(state.kind))}>"Start the week again"</button>
  }
  <button class="primary" on.click={state.go_back()}>"Try Friday again"</button>
}

// Only the last of a summer's weeks can bring a ribbon, which is for all five.
view SummerEnding() {
  live is_won = state.game.phase == :won
  live is_last = state.summer.is_over()
  live ribbon = ribbon_for_summer(state.summer)

  if @ribbon != :unearned { <Rosette ribbon={@ribbon}/> }
  <div class="verdict">
    <h3>
      if @is_last {
        "You opened {state.summer.markets_opened()} of {week_count} markets."
      } else {
        {words.market_report(state.game)}
      }
    </h3>
    <p>
      if @is_won {
        "You cleared the road on {state.game.weekday(state.game.day)}."
      } else {
        {words.loss_report(state.game)}
      }
      if @ribbon != :unearned { " The summer earns a {@ribbon.name} ribbon." }
    </p>
  </div>
  <div class="row">
    <button on.click={state.go(:replay_week)}>
      if @is_won { "Play the week again" } else { "Start the week again" }
    </button>
    if not @is_won {
      <button on.click={state.go_back()}>"Try Friday again"</button>
    }
    if @is_last {
      <button class="primary" on.click={state.go(:begin_summer)}>"Start a new summer"</button>
    } else {
      <button class="primary" on.click={state.go(:next_week)}>"Next week"</button>
    }
  </div>
}
