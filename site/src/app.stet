import widgets/dialog
import ./art/layout
import ./bells
import ./rules/season { set_weeks }
import ./rules/week { Week }
import ./state
import ./views/calendar { Calendar }
import ./views/diagram { Diagram }
import ./views/map_and_planner { MapAndPlanner }
import ./views/markets { SummerSoFar }
import ./views/thoughts { Thoughts }
import ./views/toolbar { Toolbar }

// Nothing else may change what's saved, since it could lose a week or a ribbon.
claim never uses Storage.set except [state.save, bells.toggle]

// An unfinished week or summer is only thrown away if the player has said so, whether or not it's
// on show. The claim on `would_abandon` says just which changes those are.
claim before state.save(change, shown) {
  if shown.would_abandon(change) { dialog.confirm returned true }
}

view Page() {
  <div class="page" style.--map-width={layout.width} style.--map-height={layout.height}>
    <header>
      <h1>"Where the Cows Lie Down"</h1>
      <Calendar game={state.game}/>
      <Toolbar/>
    </header>
    <main>
      <div class="stage">
        <Introduction/>
        <MapAndPlanner/>
      </div>
      <aside><Diagram/><Thoughts/></aside>
    </main>
    <dialog.ConfirmDialog/>
  </div>
}

view Introduction() {
  <div class="introduction">
    match state.on_show {
      :week(week) => <AboutWeek week={week}/>
      :summer(summer) => <SummerSoFar summer={summer}/>
    }
  </div>
}

view AboutWeek(week: Week) {
  if week.kind is :set(index) {
    <h2>"Week {index + 1}: {set_weeks[index].title}"</h2>
    <p>{set_weeks[index].introduction}</p>
  } else {
    <h2>"A Surprise Week"</h2>
    <p>
      "The herd has made new friends. Clear the road in {week.puzzle().par().with_noun("day", "days")} for a blue ribbon."
    </p>
  }
}
