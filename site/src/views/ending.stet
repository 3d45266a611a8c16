import ../rules/almanac { week_count }
import ../rules/progress { ribbon_for, ribbon_for_summer }
import ../rules/summer { Summer }
import ../rules/week { SetWeekIndex, Week }
import ../state
import ../words
import ./rosette { Rosette }
import ./weeks { SurpriseButton }

pub view Ending() {
  <div class="ending" role="status">
    match state.on_show {
      :week(week) if state.game.phase == :won => <Won week={week}/>
      :week(week) => <Lost week={week}/>
      :summer(summer) => <SummerEnding summer={summer}/>
    }
  </div>
}

view Won(week: Week) {
  live ribbon = ribbon_for(state.game, week.puzzle())
  live next = if week.kind is :set(index) { SetWeekIndex.of(index + 1) } else { none }

  <Rosette ribbon={@ribbon}/>
  <div class="verdict">
    <h3>{words.market_report(state.game)}</h3>
    <p>
      "You cleared the road in {(state.game.day + 1).with_noun("day", "days")}, and earn a {@ribbon.name} ribbon."
      if @ribbon == :red { " Do it in {week.puzzle().par()} for the blue." }
    </p>
  </div>
  <button on.click={state.go(:begin_week(week.kind))}>"Play it again"</button>
  if @next is some(index) {
    <button class="primary" on.click={state.go(:begin_week(:set(index)))}>"Next week"</button>
  } else {
    <SurpriseButton/>
  }
}

view Lost(week: Week) {
  <div class="verdict">
    <h3>{words.market_report(state.game)}</h3>
    <p>{words.loss_report(state.game)}</p>
  </div>
  if state.game.day > 0 {
    <button on.click={state.go(:begin_week(week.kind))}>"Start the week again"</button>
  }
  <button class="primary" on.click={state.go_back()}>"Try Friday again"</button>
}

// Only the last of a summer's weeks can bring a ribbon, which is for all five.
view SummerEnding(summer: Summer) {
  live is_won = state.game.phase == :won
  live is_last = summer.is_over()
  live ribbon = ribbon_for_summer(summer)

  if @ribbon != :unearned { <Rosette ribbon={@ribbon}/> }
  <div class="verdict">
    <h3>
      if @is_last {
        "You opened {summer.markets_opened()} of {week_count} markets."
      } else {
        {words.market_report(state.game)}
      }
    </h3>
    <p>
      if @is_won {
        "You cleared the road on {state.game.weekday(state.game.day)}."
      } else {
        {words.loss_report(state.game)}
      }
      if @ribbon != :unearned { " The summer earns a {@ribbon.name} ribbon." }
    </p>
  </div>
  <div class="row">
    <button on.click={state.go(:replay_week)}>
      if @is_won { "Play the week again" } else { "Start the week again" }
    </button>
    if not @is_won {
      <button on.click={state.go_back()}>"Try Friday again"</button>
    }
    if @is_last {
      <button class="primary" on.click={state.go(:begin_summer)}>"Start a new summer"</button>
    } else {
      <button class="primary" on.click={state.go(:next_week)}>"Next week"</button>
    }
  </div>
}
