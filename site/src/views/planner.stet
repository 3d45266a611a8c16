// The panel under the map, where the player makes each choice.
import icons { Icon }
import ../art/cow { Portrait }
import ../rules/cows { Cow }
import ../rules/game { stall_hearts }
import ../rules/resting { pastures }
import ../rules/stalls { stall_count }
import ../state
import ./ending { Ending }

pub view Planner() {
  <section class="planner panel" aria-label="Your plans" tabindex="-1">
    match state.game.phase {
      _ if state.caption is some(caption) => <Narration caption={caption}/>
      :morning => <Morning/>
      :evening => <Evening/>
      :won | :lost => <Ending/>
    }
  </section>
}

view Narration(caption: Str) {
  <div class="narration">
    <p role="status">{caption}</p>
    <button class="ghost small" on.click={state.jump_to_present()}>
      <Icon name={icons.fast_forward}/>"Skip ahead"
    </button>
  </div>
}

view Morning() {
  <div class="choice" role="group" aria-label="Brush">
    <h3>
      <Icon name={icons.brush_cleaning}/>
      "Brush one cow"
      <small>"She'll want to keep her coat clean today."</small>
    </h3>
    <div class="tiles herd">
      for cow in Cow.all {
        <button
          class="plain tile"
          aria-label="Brush {cow.title}"
          aria-pressed={state.care.brushed == cow}
          on.click={state.toggle_brush(cow)}
        >
          <Portrait cow={cow}/>
          {cow.title}
          <i class="favorite ground-{cow.favorite.name}"></i>
        </button>
      }
    </div>
  </div>
  <div class="choice" role="group" aria-label="Shade">
    <h3>
      <Icon name={icons.umbrella}/>
      "Shade one place"
      <small>"+{state.game.weather().shade_worth} today"</small>
    </h3>
    <div class="tiles">
      for pasture in pastures {
        <button
          class="plain tile"
          aria-label="Shade {pasture.phrase}"
          aria-pressed={state.care.shaded == pasture}
          disabled={state.game.closed == pasture}
          on.click={state.toggle_shade(pasture)}
        >
          <span class="patch ground-{pasture.ground.name}"></span>
          {pasture.title}
          if state.game.closed == pasture { <small>"closed"</small> }
        </button>
      }
    </div>
  </div>
  <button class="primary go" on.click={state.play(:day(state.care))}>
    <Icon name={icons.sun}/>"Let the day pass"
  </button>
}

view Evening() {
  <div class="choice" role="group" aria-label="Stalls" on.keydown.escape={state.drop_host()}>
    <h3>
      <Icon name={icons.warehouse}/>"Who shares a stall?"
      <small role="status">
        if state.host is some(first) {
          "Now pick a stallmate for {first.title}."
        } else {
          "Pick two cows to put them together. Stallmates gain {stall_hearts} hearts."
        }
      </small>
    </h3>
    <div class="barn">
      for stall in 0..stall_count {
        <div class="tiles stall" role="group" aria-label="Stall {stall + 1}">
          for berth, cow in state.stalls.cows_in(stall) key berth {
            <button
              class="plain tile"
              aria-label="Pair {cow.title}"
              aria-pressed={state.host == cow}
              on.click={state.pick_for_stall(cow)}
            >
              <Portrait cow={cow}/>
              {cow.title}
            </button>
          }
        </div>
      }
    </div>
  </div>
  <button class="primary go night" on.click={state.play(:night(state.stalls))}>
    <Icon name={icons.moon}/>"Say good night"
  </button>
}
