// The list of weeks, with the ribbons won so far.
import icons { Icon }
import ../rules/progress { Change }
import ../rules/puzzle { find_surprise }
import ../rules/season { set_week_count, set_weeks }
import ../rules/week { SetWeekIndex }
import ../state
import ./rosette { Rosette }

pub view Weeks(on.choose) {
  live shows_summer = state.progress.shows_summer

  fn choose(change: Change) {
    state.go(change)
    on.choose()
  }

  <ol>
    for index in 0..set_week_count {
      <li><SetWeekButton index={index} on.choose={on.choose()}/></li>
    }
  </ol>
  <div class="surprise">
    <p>"Or meet the herd with new friendships. Every surprise week can be won."</p>
    <SurpriseButton on.begin={on.choose()}/>
  </div>
  if @shows_summer and state.progress.week().kind is :surprise(_) {
    <button on.click={choose(:show_week)}>"Go back to your surprise week"</button>
  }
  <section class="summer" aria-label="The summer" aria-current={@shows_summer}>
    <div>
      <b>"A Whole Summer"</b>
      <small>"Keep one herd for five weeks, from strangers to old friends."</small>
      <div class="row">
        if @shows_summer or state.progress.summer.has_begun() {
          <button on.click={if @shows_summer { on.choose() } else { choose(:show_summer) }}>
            "Go on with the summer"
          </button>
          <button on.click={choose(:begin_summer)}>"Start afresh"</button>
        } else {
          <button on.click={choose(:show_summer)}>"Start a summer"</button>
        }
      </div>
    </div>
    <Rosette ribbon={state.progress.summer_ribbon}/>
  </section>
}

view SetWeekButton(index: SetWeekIndex, on.choose) {
  live puzzle = set_weeks[index].puzzle
  live is_saved = state.progress.week().kind == :set(index)

  fn choose() {
    // Picking the week that's under way goes back to it, and doesn't throw it away.
    if @is_saved and state.progress.shows_summer {
      state.go(:show_week)
    } else if not @is_saved or state.game.is_over() {
      state.go(:begin_week(:set(index)))
    }

    on.choose()
  }

  <button
    class="plain set-week"
    aria-current={@is_saved and not state.progress.shows_summer}
    on.click={choose()}
  >
    <span>
      <b>"{index + 1}. {set_weeks[index].title}"</b>
      <small>
        "{@puzzle.herd.in_the_road().size} cows to move, {@puzzle.forecast.size.with_noun("day", "days")}"
      </small>
    </span>
    <Rosette ribbon={state.progress.ribbons[index]}/>
  </button>
}

// The search is this button's task, so it stops if the player goes elsewhere.
pub view SurpriseButton(on.begin) {
  var is_searching = false

  task find_week {
    run while @is_searching

    loop {
      await sleep(10ms)
      surprise = find_surprise(Random.below(1_000_000_000)) else continue
      state.go(:begin_week(:surprise(surprise)))
      on.begin()
      @is_searching = false
      return
    }
  }

  <button class="primary" aria-busy={@is_searching} on.click={@is_searching = true}>
    <Icon name={icons.dices}/>"Surprise me"
  </button>
}
