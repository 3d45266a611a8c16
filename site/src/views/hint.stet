import random
import ../art/cow { Portrait }
import ../rules/advice { clue_to, resume }
import ../rules/game { Game, Step }
import ../rules/search { find_plan }
import ../state

const search_rounds = 30
const tries_per_round = 120

type Answer = thinking | found(List<Step>) | stumped

// This is kept so that one hint follows on from the last.
var last_plan = List<Step>()

// The search pauses between rounds, so that the page keeps moving.
fn think(game: Game) -> Answer {
  if (resume(game, state.week.solution) else resume(game, @last_plan)) is some(plan) {
    return :found(plan)
  }

  var rng = random.new(Random.below(1_000_000))
  for _ in 0..search_rounds {
    await sleep(10ms)
    @last_plan = find_plan(game, edit rng, tries_per_round) else continue
    return :found(@last_plan)
  }

  :stumped
}

pub view Hint(on.done) {
  var answer = Answer.thinking

  task ask {
    restart on state.game

    @answer = :thinking
    @answer = await think(state.game)
  }

  <div class="stack" role="status">
    match @answer {
      :thinking => <p>"He leans on the gate, and has a think…"</p>
      :found(plan) => <Advice plan={plan} on.done={on.done()}/>
      :stumped => <p class="saying">
        "“I can't see a way from here. There may be one, but I'd undo a day or two.”"
      </p>
    }
  </div>
}

view Advice(plan: List<Step>, on.done) {
  fn accept() {
    state.prepare(plan[0])
    on.done()
  }

  if clue_to(state.game, plan) is some(clue) {
    time = if clue.day == state.game.day { "today" } else { "by {state.game.weekday(clue.day)}" }
    <p class="saying">
      <Portrait cow={clue.cow}/>
      "“Keep your eye on {clue.cow.title}. I'd have her at {clue.place.phrase} {time}.”"
    </p>
  }
  <footer>
    <button on.click={accept()}>
      if state.game.phase == :morning { "Set up today for me" } else { "Set up tonight for me" }
    </button>
    <button class="primary" on.click={on.done()}>"I'll work it out"</button>
  </footer>
}
