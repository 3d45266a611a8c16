import widgets/dialog
import ./bells
import ./rules/season { set_weeks }
import ./rules/week { Week }
import ./state
import ./views/calendar { Calendar }
import ./views/diagram { Diagram }
import ./views/map { VillageMap }
import ./views/markets { SummerSoFar }
import ./views/planner { Planner }
import ./views/thoughts { Thoughts }
import ./views/toolbar { Toolbar }
import ./words

// Nothing else may change what's saved, since it could lose a week or a ribbon.
claim never uses Storage.set except [state.save, bells.toggle]

// An unfinished week or summer is only thrown away if the player has said so, whether or not it's
// on show. The claim on `would_abandon` says just which changes those are.
claim before state.save(change, shown) {
  if shown.would_abandon(change) { dialog.confirm returned true }
}

view Page() {
  <div class="page">
    <header>
      <h1>"Where the Cows Lie Down"</h1>
      <Calendar game={state.game}/>
      <Toolbar/>
    </header>
    <main>
      <div class="stage">
        <Introduction/>
        <MapAndPlanner/>
      </div>
      <aside><Diagram/><Thoughts/></aside>
    </main>
    <dialog.ConfirmDialog/>
  </div>
}

// While a story is acted out, app.css makes these two fit the window, and this scrolls to them.
view MapAndPlanner() {
  task show_the_story {
    run while state.is_acting_out

    loop {
      Window.scroll_into_view("map-and-planner")
      await new_window_size()
    }
  }

  <div class="map-and-planner" class.story={state.is_acting_out} id="map-and-planner">
    <div class="frame">
      <VillageMap/>
      if not state.scene.is_herd_indoors() { <RoadReport/> }
    </div>
    <Planner/>
  </div>
}

// On a phone only the width counts, since the address bar changes the height as the player scrolls.
fn new_window_size() {
  (width, _) = Window.size()
  loop {
    await Window.wait_for(["resize"])
    if Window.size().0 != width or not Window.matches_media("(pointer: coarse)") { return }
  }
}

view RoadReport() {
  <p class="road-report" class.clear={state.is_road_cleared}>
    {words.road_report(state.scene.herd, state.is_road_cleared)}
  </p>
}

view Introduction() {
  <div class="introduction">
    match state.on_show {
      :week(week) => <AboutWeek week={week}/>
      :summer(summer) => <SummerSoFar summer={summer}/>
    }
  </div>
}

view AboutWeek(week: Week) {
  if week.kind is :set(index) {
    <h2>"Week {index + 1}: {set_weeks[index].title}"</h2>
    <p>{set_weeks[index].introduction}</p>
  } else {
    <h2>"A Surprise Week"</h2>
    <p>
      "The herd has made new friends. Clear the road in {week.puzzle().par().with_noun("day", "days")} for a blue ribbon."
    </p>
  }
}
