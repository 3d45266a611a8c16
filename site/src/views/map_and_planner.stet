// The map, and the planner under it. While a story is acted out, map_and_planner.css makes the two
// fit the window, and this scrolls to them.
import ../state
import ../words
import ./map { VillageMap }
import ./planner { Planner }

pub view MapAndPlanner() {
  task show_the_story {
    run while state.is_acting_out

    loop {
      Window.scroll_into_view("map-and-planner")
      await new_window_size()
    }
  }

  <div class="map-and-planner" class.story={state.is_acting_out} id="map-and-planner">
    <div class="frame">
      <VillageMap/>
      if not state.scene.is_herd_indoors() { <RoadReport/> }
    </div>
    <Planner/>
  </div>
}

// On a phone only the width counts, since the address bar changes the height as the player scrolls.
fn new_window_size() {
  (width, _) = Window.size()
  loop {
    await Window.wait_for(["resize"])
    if Window.size().0 != width or not Window.matches_media("(pointer: coarse)") { return }
  }
}

view RoadReport() {
  <p class="road-report" class.clear={state.is_road_cleared}>
    {words.road_report(state.scene.herd, state.is_road_cleared)}
  </p>
}
